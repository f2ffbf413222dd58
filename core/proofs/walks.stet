part of walks

spec fn is_stage_for(graph: Graph, at: Int, stage: Stage, indexes: [i128]) -> Bool {
  0 <= at < graph.stages.size and stage == graph.stages[at] and have_deals(graph, indexes)
}

// Before this stage, the deal is at this node, with this way to finish.
spec fn is_walked(
  graph: Graph,
  deal: [Cards],
  at: Int,
  node: u32,
  rest: u64,
  wide_rest: i128,
) -> Bool {
  opaque
  way = graph.way(deal, at)
  node == graph.paths.node_at(deal, at).first_edge
    and rest == way % (1 << 64)
    and (wide_rest == way
      or not graph.totals.is_wide(max(first_edge_of(graph.paths.layers, at), 0)))
}

spec fn Walks.is_at(self, lane: Int, graph: Graph, index: Int, at: Int) -> Bool {
  0 <= lane < max_lanes
    and is_walked(graph, deal_at(graph, index), at, @nodes[lane], @rests[lane], @wide_rests[lane])
}

spec fn Walks.are_at(self, graph: Graph, indexes: [i128], at: Int) -> Bool {
  indexes.size <= max_lanes and every lane, index in indexes { @is_at(lane, graph, index, at) }
}

spec fn Walks.has_crossed(self, lane: Int, graph: Graph, index: Int, at: Int) -> Bool {
  deal = deal_at(graph, index)
  0 <= lane < max_lanes
    and 0 <= at < graph.stages.size
    and @edges[lane] == graph.paths.edge_at(deal, at)
    and (graph.stages[at].role is not :picks
      or @ranks[lane] == rank_in(graph.stages[at].step, deal))
}

spec fn Walks.have_crossed(self, graph: Graph, indexes: [i128], at: Int) -> Bool {
  every lane, index in indexes { @has_crossed(lane, graph, index, at) }
}

// The deal takes this edge to this node, and this is its way's number within the edge.
spec fn is_on_edge(
  graph: Graph,
  deal: [Cards],
  at: Int,
  node: u32,
  edge: u32,
  within: u64,
) -> Bool {
  opaque
  edge == graph.paths.edge_at(deal, at)
    and edge < graph.paths.edges.size
    and node == graph.paths.edges[edge].target
    and within == graph.way(deal, at) - graph.totals.before(graph.paths.edges, edge)
}

proof fn edge_is_found(graph: Graph, deal: [Cards], at: Int) {
  require graph.has(deal), 0 <= at < graph.stages.size

  (paths, totals, step) = (graph.paths, graph.totals, graph.stages[at].step)
  (node, number, way) = (paths.node_at(deal, at), paths.edge_at(deal, at), graph.way(deal, at))
  (edge, within) = (paths.edges[number], way - totals.before(paths.edges, number))
  claim graph.stages[at].first_edge == first_edge_of(paths.layers, at)
  claim graph.stages[at].first_edge
    <= node.first_edge
    <= number
    < first_edge_of(paths.layers, at + 1)
    <= paths.edges.size
  claim way < totals.at(number),
    every earlier in Int(node.first_edge)..number { totals.at(earlier) <= way }
  claim edge.opens_node == (number == node.first_edge), paths.node_at(deal, at + 1) == edge.node()
  claim within >= 0, edge.choices(step) > 0
  claim within / edge.choices(step) == graph.way(deal, at + 1),
    within % edge.choices(step) == rank_in(step, deal)

  stage_at(graph, at)
  deal_edge(paths, deal, at)
  way_is_in_range(paths, totals, deal, at)
  way_has_digits(paths, totals, deal, at)
}

proof fn walk_goes_on(graph: Graph, deal: [Cards], at: Int, node: u32, rest: u64, wide_rest: i128) {
  require graph.has(deal),
    0 <= at < graph.stages.size,
    is_walked(graph, deal, at, node, rest, wide_rest)
  claim node == graph.paths.node_at(deal, at).first_edge
  claim if graph.totals.is_wide(graph.stages[at].first_edge) {
    wide_rest == graph.way(deal, at)
  } else {
    rest == graph.way(deal, at) and not graph.totals.is_wide(node)
  }

  edge_is_found(graph, deal, at)
}

proof fn walk_arrives(graph: Graph, deal: [Cards], at: Int, node: u32, rest: u64, wide_rest: i128) {
  require graph.has(deal), 0 <= at < graph.stages.size

  (number, way) = (graph.paths.edge_at(deal, at), graph.way(deal, at + 1))

  require 0 <= number < graph.paths.edges.size, node == graph.paths.edges[number].target
  require if graph.totals.is_wide(graph.stages[at].first_edge) {
    wide_rest == way and rest == u64.wrap(wide_rest)
  } else {
    rest == way
  }

  claim is_walked(graph, deal, at + 1, node, rest, wide_rest)

  edge_is_found(graph, deal, at)
}

proof fn edge_has_digits(
  graph: Graph,
  deal: [Cards],
  at: Int,
  node: u32,
  number: u32,
  within: u64,
) {
  require graph.has(deal),
    0 <= at < graph.stages.size,
    is_on_edge(graph, deal, at, node, number, within)

  (stage, edge) = (graph.stages[at], graph.paths.edges[number])
  choices = choose(edge.pool, edge.share)
  claim number == graph.paths.edge_at(deal, at),
    number < graph.paths.edges.size,
    node == edge.target
  claim if stage.role is :picks {
    choices > 0
      and within / choices == graph.way(deal, at + 1)
      and within % choices == rank_in(stage.step, deal)
  } else {
    within == graph.way(deal, at + 1)
  }

  edge_is_found(graph, deal, at)
  turns.only_picks_have_choices(graph, deal, at)
}

// The seat has been given the hand's single cards from the stages before this one.
spec fn is_singled(graph: Graph, deal: [Cards], at: Int, hand: Int, singles: Cards) -> Bool {
  opaque
  singles | (held_by(deal, hand) & singles_from(graph.stages, at))
    == held_by(deal, hand) & singles_from(graph.stages, 0)
}

spec fn are_singled<seats, max_lanes>(
  graph: Graph,
  indexes: [i128],
  at: Int,
  singles: [[Cards; max_lanes]; seats],
) -> Bool {
  indexes.size <= max_lanes and graph.paths.seating.size <= seats and every lane, index in indexes {
    every seat, hand in graph.paths.seating {
      is_singled(graph, deal_at(graph, index), at, hand, singles[seat][lane])
    }
  }
}

// The same for its picks. The first hand's are in their places, and the others' move up as more
// come.
spec fn is_picked(
  graph: Graph,
  layout: Layout,
  deal: [Cards],
  at: Int,
  hand: Int,
  picks: u64,
) -> Bool {
  opaque
  placed = if hand == 0 { picks } else { picks.rotate_left(width_ahead(graph, deal, at, hand)) }
  placed | layout.picks_ahead(graph, deal, at, hand) == layout.picks_ahead(graph, deal, 0, hand)
}

spec fn is_row<max_lanes>(
  graph: Graph,
  layout: Layout,
  indexes: [i128],
  at: Int,
  hand: Int,
  picks: [u64; max_lanes],
) -> Bool {
  indexes.size <= max_lanes and every lane, index in indexes {
    is_picked(graph, layout, deal_at(graph, index), at, hand, picks[lane])
  }
}

spec fn are_picked<seats, max_lanes>(
  graph: Graph,
  layout: Layout,
  indexes: [i128],
  at: Int,
  picks: [[u64; max_lanes]; seats],
) -> Bool {
  graph.paths.seating.size <= seats and every seat, hand in graph.paths.seating {
    is_row(graph, layout, indexes, at, hand, picks[seat])
  }
}

proof fn single_is_found(graph: Graph, deal: [Cards], at: Int, seat: Int, was: Cards, now: Cards) {
  (paths, number) = (graph.paths, graph.paths.edge_at(deal, at))

  require graph.has(deal), 0 <= at < graph.stages.size, 0 <= seat < paths.seating.size
  require is_singled(graph, deal, at, paths.seating[seat], was)

  is_given = graph.stages[at].role is :chooses_owner
    and 0 <= number < paths.edges.size
    and paths.edges[number].share == seat

  require now == if is_given { was | graph.stages[at].step.group } else { was }

  claim is_singled(graph, deal, at + 1, paths.seating[seat], now)

  single_is_given(graph, deal, at, paths.seating[seat])
  if graph.stages[at].role is :chooses_owner {
    seats_differ(graph, seat, paths.edges[number].share)
  }

  part_moves(
    was,
    graph.stages[at].step.group,
    held_by(deal, paths.seating[seat]) & singles_from(graph.stages, at + 1),
  )
}

proof fn singles_pass<seats, max_lanes>(
  graph: Graph,
  indexes: [i128],
  at: Int,
  singles: [[Cards; max_lanes]; seats],
) {
  require have_deals(graph, indexes),
    0 <= at < graph.stages.size,
    graph.stages[at].role is not :chooses_owner
  require are_singled(graph, indexes, at, singles)
  claim are_singled(graph, indexes, at + 1, singles)
}

proof fn rotation_splits(a: u64, b: u64, turn: Int) {
  require 0 <= turn < 64
  claim (a | b).rotate_left(turn) == a.rotate_left(turn) | b.rotate_left(turn)
}

// A part moves from what's ahead to what's found.
proof fn part_moves(found: u64, part: u64, ahead: u64) {
  claim (found | part) | ahead == found | (ahead | part)
}

proof fn rotations_add(picks: u64, pattern: u64, width: Int, later: Int) {
  require 0 <= width, 0 <= later < 64, width + later <= 64, fits_in(pattern, width)
  claim (picks.rotate_left(width) | pattern).rotate_left(later)
    == picks.rotate_left(width + later) | (pattern <<% later)

  prove pattern.rotate_left(later) == pattern <<% later by bits

  rotation_splits(picks.rotate_left(width), pattern, later)
  prove picks.rotate_left(width).rotate_left(later) == picks.rotate_left(width + later)
}

proof fn pick_is_found(graph: Graph, layout: Layout, deal: [Cards], at: Int, picks: u64) {
  require layout.is_for(graph),
    graph.has(deal),
    0 <= at < graph.stages.size,
    graph.stages[at].role is :picks

  step = graph.stages[at].step

  require is_picked(graph, layout, deal, at, step.hand, picks)

  (pattern, pool) = (pattern_in(step, deal), step.pool_in(deal).count_ones())
  more = if step.hand == 0 {
    picks | (pattern <<% layout.first_shift(step))
  } else {
    picks.rotate_left(pool) | pattern
  }

  claim is_picked(graph, layout, deal, at + 1, step.hand, more)

  picks_grow(layout, graph, deal, at)
  unfold is_picked(graph, layout, deal, at, step.hand, picks)
  (shift, ahead) =
    (layout.shift_at(graph, deal, at, step), layout.picks_ahead(graph, deal, at + 1, step.hand))
  if step.hand == 0 {
    part_moves(picks, pattern <<% shift, ahead)
  } else {
    part_moves(picks.rotate_left(pool + shift), pattern <<% shift, ahead)
    pattern_is_chosen(graph, deal, at, 64)
    rotations_add(picks, pattern, pool, width_ahead(graph, deal, at + 1, step.hand))
  }
}

proof fn other_picks_pass<seats, max_lanes>(
  graph: Graph,
  layout: Layout,
  indexes: [i128],
  at: Int,
  was: [[u64; max_lanes]; seats],
  picks: [[u64; max_lanes]; seats],
) {
  require 0 <= at < graph.stages.size, are_picked(graph, layout, indexes, at, was)

  stage = graph.stages[at]

  require every seat in 0..seats {
    (stage.role is :picks and seat == stage.step.seat) or picks[seat] == was[seat]
  }

  require if stage.role is :picks {
    stage.step.seat < seats
      and is_row(graph, layout, indexes, at + 1, stage.step.hand, picks[stage.step.seat])
  }

  claim are_picked(graph, layout, indexes, at + 1, picks)

  stage_at(graph, at)
  prove every seat, hand in graph.paths.seating {
    is_row(graph, layout, indexes, at + 1, hand, picks[seat])
  } by {
    seats_differ(graph, seat, stage.step.seat)
    if not is_picked_by(stage, hand) {
      prove every lane, index in indexes {
        is_picked(graph, layout, deal_at(graph, index), at + 1, hand, was[seat][lane])
      } by {
        picks_pass(layout, graph, deal_at(graph, index), at, hand)
      }
    }
  }
}

proof fn picks_are_found<seats, max_lanes>(
  graph: Graph,
  layout: Layout,
  indexes: [i128],
  picks: [[u64; max_lanes]; seats],
) {
  require layout.is_for(graph), have_deals(graph, indexes), indexes.size <= max_lanes
  require are_picked(graph, layout, indexes, graph.stages.size, picks)
  claim layout.has_picks(graph, indexes, picks)

  prove every lane, index in indexes {
    every seat, hand in graph.paths.seating {
      picks[seat][lane] == layout.picks_ahead(graph, deal_at(graph, index), 0, hand)
    }
  } by {
    prove is_row(graph, layout, indexes, graph.stages.size, hand, picks[seat])
    picks_run_out(layout, graph, deal_at(graph, index), hand)
  }
}

// These are the hand's cards, but for some of its single ones.
spec fn lacks_singles(graph: Graph, deal: [Cards], hand: Int, cards: Cards) -> Bool {
  opaque
  cards | (held_by(deal, hand) & singles_from(graph.stages, 0)) == held_by(deal, hand)
}

spec fn is_held(graph: Graph, deal: [Cards], seat: Int, deals: [Cards], lane: Int) -> Bool {
  seating = graph.paths.seating
  0 <= seat < seating.size
    and cell(deals, graph.paths.holdings.known.size, lane, seating[seat])
      == held_by(deal, seating[seat])
}

proof fn only_singles_are_left(graph: Graph, deal: [Cards], hand: Int) {
  require graph.has(deal), 0 <= hand < graph.paths.holdings.known.size
  claim lacks_singles(
    graph,
    deal,
    hand,
    graph.paths.holdings.known[hand] | dealt_to(graph, deal, hand),
  )

  hand_is_whole(graph, deal, hand)
}

proof fn singles_are_added(graph: Graph, deal: [Cards], hand: Int, cards: Cards, singles: Cards) {
  require lacks_singles(graph, deal, hand, cards),
    is_singled(graph, deal, graph.stages.size, hand, singles)
  claim cards | singles == held_by(deal, hand), lacks_singles(graph, deal, hand, cards | singles)
}

proof fn lane_is_whole(graph: Graph, deal: [Cards], deals: [Cards], lane: Int) {
  hand_count = graph.paths.holdings.known.size

  require graph.has(deal),
    every hand in 0..hand_count {
      lacks_singles(graph, deal, hand, cell(deals, hand_count, lane, hand))
    }

  require every seat in 0..graph.paths.seating.size { is_held(graph, deal, seat, deals, lane) }

  claim cells.is_in_lane(deals, lane, deal)

  prove every hand in 0..hand_count {
    cell(deals, hand_count, lane, hand) == held_by(deal, hand)
  } by {
    if every seated in graph.paths.seating { seated != hand } {
      singles_are_seated(graph, deal, 0, hand)
    }
  }
}
