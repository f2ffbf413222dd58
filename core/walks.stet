// Turns indexes into deals by walking the graph, which undoes `ways.way_at` a step at a time.
part proofs/walks

must only panic explicitly

import ./cards { Cards, SmallCount }
import ./cells { cell, get, put }
import ./graph { Graph, Stage }
import ./holdings { held_by }
import ./layout {
  Layout, dealt_to, hand_is_whole, pattern_in, pattern_is_chosen, picks_grow, picks_pass,
  picks_run_out, width_ahead,
}
import ./paths { deal_edge, first_edge_of }
import ./patterns { fits_in, low_bits, pattern_at }
import ./steps { Step }
import ./subsets { choose, divide }
import ./totals { Narrow, search_width }
import ./proofs/numbering { are_written, deal_at, have_deals, index_has_a_deal }
import ./proofs/turns {
  is_picked_by, seats_differ, single_is_given, singles_are_seated, singles_from, stage_at,
}
import ./proofs/ways { rank_in, way_has_digits, way_is_in_range }

// How far each lane has got. A rest is the number of the way to finish from the lane's node, and
// `wide_rests` is only kept up through the wide layers. The edge and the rank are the last step's.
type Walks<max_lanes> {
  nodes: [u32; max_lanes],
  rests: [u64; max_lanes] = [0; max_lanes],
  wide_rests: [i128; max_lanes] = [0; max_lanes],
  edges: [u32; max_lanes] = [0; max_lanes],
  ranks: [u64; max_lanes] = [0; max_lanes],
}

// Walks the graph once for each index, and writes their deals end to end.
pub inline fn write_deals<seats, max_lanes>(
  graph: Graph,
  layout: Layout,
  indexes: [i128],
  edit deals: [Cards],
) {
  require indexes.size <= max_lanes, graph.paths.seating.size <= seats
  proved require deals.size == indexes.size * graph.hand_count()
  proved require layout.is_for(graph), every index in indexes { 0 <= index < graph.count }
  claim are_written(graph, indexes, deals)

  prove every index in indexes {
    graph.has(deal_at(graph, index)) and graph.index(deal_at(graph, index)) == index
  } by {
    index_has_a_deal(graph, index)
  }

  var walks = start<max_lanes>(graph, indexes)
  var picks = [[u64(0); max_lanes]; seats], singles = [[Cards(0); max_lanes]; seats]
  for at, stage in graph.stages {
    // Each lane is on the path of its index's deal, and has found that deal's choices so far.
    invariant walks.are_at(graph, indexes, at)
    invariant are_picked(graph, layout, indexes, at, picks),
      are_singled(graph, indexes, at, singles)

    walks.go_on(graph, at, stage, indexes)
    spec was = picks
    if stage.role is :chooses_owner {
      walks.add_singles(graph, at, stage, edit singles, indexes)
    } else {
      proof singles_pass(graph, indexes, at, singles)
    }

    if stage.role is :picks {
      // The usual widths get loops of their own, which don't test the width.
      proof stage_at(graph, at)
      edit row = picks[stage.step.seat]
      if stage.largest_pool <= low_bits {
        walks.add_picks(graph, layout, at, stage, low_bits, edit row, indexes)
      } else if stage.largest_pool <= low_bits + 8 {
        walks.add_picks(graph, layout, at, stage, low_bits + 8, edit row, indexes)
      } else {
        walks.add_picks(graph, layout, at, stage, stage.largest_pool, edit row, indexes)
      }
    }

    proof other_picks_pass(graph, layout, indexes, at, was, picks)
  }

  proof picks_are_found(graph, layout, indexes, picks)
  layout.write_deals(
    indexes.size,
    picks,
    (_, hand) => graph.paths.holdings.known.get(hand) else 0,
    edit deals,
    proof_only(graph),
    proof_only(indexes),
  )
  write_singles(graph, singles, edit deals, indexes)
}

inline fn start<max_lanes>(graph: Graph, indexes: [i128]) -> Walks<max_lanes> {
  proved require have_deals(graph, indexes), indexes.size <= max_lanes
  claim result.are_at(graph, indexes, 0)

  var walks = Walks<max_lanes> { nodes: [graph.paths.start.first_edge; max_lanes] }
  for lane, index in indexes {
    (walks.wide_rests[lane], walks.rests[lane]) = (index, u64.wrap(index))
  }

  walks
}

// Takes every lane across a stage.
inline fn Walks.go_on(edit self, graph: Graph, at: Size, stage: Stage, indexes: [i128]) {
  proved require is_stage_for(graph, at, stage, indexes), @are_at(graph, indexes, at)
  claim @are_at(graph, indexes, at + 1), @have_crossed(graph, indexes, at)

  if graph.totals.is_wide(stage.first_edge) {
    for lane in 0..indexes.size {
      proof walk_goes_on(
        graph,
        deal_at(graph, indexes[lane]),
        at,
        @nodes[lane],
        @rests[lane],
        @wide_rests[lane],
      )
      (edge, rest, rank) = cross_wide(
        graph,
        stage.step,
        @nodes[lane],
        @wide_rests[lane],
        proof_only(at),
        proof_only(indexes[lane]),
      )

      // By the first layer that isn't wide, the low half is all of the rest.
      (@wide_rests[lane], @rests[lane]) = (rest, u64.wrap(rest))
      (@nodes[lane], @edges[lane], @ranks[lane]) = (graph.paths.edges[edge].target, u32(edge), rank)
      proof walk_arrives(
        graph,
        deal_at(graph, indexes[lane]),
        at,
        @nodes[lane],
        @rests[lane],
        @wide_rests[lane],
      )
    }

    return
  }

  for lane in 0..indexes.size {
    invariant every done in 0..lane {
      is_on_edge(graph, deal_at(graph, indexes[done]), at, @nodes[done], @edges[done], @rests[done])
    }

    proof walk_goes_on(
      graph,
      deal_at(graph, indexes[lane]),
      at,
      @nodes[lane],
      @rests[lane],
      @wide_rests[lane],
    )
    (@nodes[lane], @edges[lane], @rests[lane]) =
      cross(graph, @nodes[lane], @rests[lane], proof_only(at), proof_only(indexes[lane]))
  }

  if stage.role is not :picks {
    prove every lane in 0..indexes.size {
      @is_at(lane, graph, indexes[lane], at + 1) and @has_crossed(lane, graph, indexes[lane], at)
    } by {
      edge_has_digits(
        graph,
        deal_at(graph, indexes[lane]),
        at,
        @nodes[lane],
        @edges[lane],
        @rests[lane],
      )
      walk_arrives(
        graph,
        deal_at(graph, indexes[lane]),
        at,
        @nodes[lane],
        @rests[lane],
        @wide_rests[lane],
      )
    }

    return
  }

  for lane in 0..indexes.size {
    invariant every done in 0..lane {
      @is_at(done, graph, indexes[done], at + 1) and @has_crossed(done, graph, indexes[done], at)
    }

    proof edge_has_digits(
      graph,
      deal_at(graph, indexes[lane]),
      at,
      @nodes[lane],
      @edges[lane],
      @rests[lane],
    )
    edge = graph.paths.edges[@edges[lane]]
    choices = choose(edge.pool, edge.share)
    (@rests[lane], @ranks[lane]) = (@rests[lane] / choices, @rests[lane] % choices)
    proof walk_arrives(
      graph,
      deal_at(graph, indexes[lane]),
      at,
      @nodes[lane],
      @rests[lane],
      @wide_rests[lane],
    )
  }
}

// Returns the edge that has this way to finish, the way on from there, and the rank of the choice.
inline fn cross_wide(
  graph: Graph,
  step: Step,
  node: u32,
  way: i128,
  at: ProofOnly<Size>,
  index: ProofOnly<i128>,
) -> (Size, i128, u64) {
  spec deal = deal_at(graph, index)

  proved require graph.has(deal), at < graph.stages.size, step == graph.stages[at].step
  proved require node == graph.paths.node_at(deal, at).first_edge, way == graph.way(deal, at)
  claim result.0 == graph.paths.edge_at(deal, at),
    result.1 == graph.way(deal, at + 1),
    result.2 == rank_in(step, deal)

  proof edge_is_found(graph, deal, at)
  var number = Int(node)
  while way >= graph.totals.get(number) {
    invariant node <= number <= graph.paths.edge_at(deal, at)
    decreases graph.paths.edges.size - number

    number += 1
  }

  choices = graph.paths.edges[number].choices(step)
  (rest, rank) = divide(way - graph.totals.skipped(graph.paths.edges, number), choices)
  proof ways.digits_come_back(rank, choices, Int(rest))
  (number, rest, rank)
}

// Returns the next node, the edge that has this way to finish, and the way's number within that.
inline fn cross(
  graph: Graph,
  node: u32,
  way: u64,
  at: ProofOnly<Size>,
  index: ProofOnly<i128>,
) -> (u32, u32, u64) {
  spec deal = deal_at(graph, index)

  proved require graph.has(deal), at < graph.stages.size, not graph.totals.is_wide(node)
  proved require node == graph.paths.node_at(deal, at).first_edge, way == graph.way(deal, at)
  claim is_on_edge(graph, deal, at, result.0, result.1, result.2)

  proof edge_is_found(graph, deal, at)
  number = find_edge(graph.totals.narrow, node, way, proof_only(graph.paths.edge_at(deal, at)))
  prove number == graph.paths.edge_at(deal, at)
  edge = graph.paths.edges[number]

  // A node's first edge skips nothing. This is a mask, since a branch would be mispredicted.
  skipped = graph.totals.narrow[number - 1] & (u64(edge.opens_node) -% 1)
  (edge.target, u32(number), way - skipped)
}

// Returns the first edge from this one on whose total is above `way`. There's one by `last`.
inline fn find_edge(narrow: [Narrow], node: Size, way: u64, last: ProofOnly<Size>) -> Size {
  proved require node <= last, last + search_width <= narrow.size, narrow[last] > way
  claim node <= result < narrow.size, narrow[result] > way
  claim every at in node..result { narrow[at] <= way }

  var first = node
  loop {
    // No total so far is above the way.
    invariant node <= first <= last, every at in node..first { narrow[at] <= way }
    decreases narrow.size - first

    totals = narrow[first..first + search_width]
    var is_past: u32 = 0
    for lane in 0..search_width {
      invariant every each in 0..32 {
        has_bit(is_past, each) == (each < lane and totals[each] > way)
      }

      is_past |= if totals[lane] > way { u32(1) << lane } else { 0 }
    }

    if is_past != 0 { return first + is_past.trailing_zeros() }
    first += search_width
  }
}

inline fn Walks.add_singles<max_lanes, seats>(
  self,
  graph: Graph,
  at: Size,
  stage: Stage,
  edit singles: [[Cards; max_lanes]; seats],
  indexes: [i128],
) {
  proved require is_stage_for(graph, at, stage, indexes), stage.role is :chooses_owner
  proved require @have_crossed(graph, indexes, at), are_singled(graph, indexes, at, singles)
  claim are_singled(graph, indexes, at + 1, singles)

  for lane in 0..indexes.size {
    invariant every each, index in indexes {
      every seat, hand in graph.paths.seating {
        is_singled(graph, deal_at(graph, index), at + Int(each < lane), hand, singles[seat][each])
      }
    }

    spec was = singles
    singles[graph.paths.edges[@edges[lane]].share][lane] |= stage.step.group
    prove every seat, hand in graph.paths.seating {
      is_singled(graph, deal_at(graph, indexes[lane]), at + 1, hand, singles[seat][lane])
    } by {
      single_is_found(
        graph,
        deal_at(graph, indexes[lane]),
        at,
        seat,
        was[seat][lane],
        singles[seat][lane],
      )
    }
  }
}

inline fn Walks.add_picks(
  self,
  graph: Graph,
  layout: Layout,
  at: Size,
  stage: Stage,
  width: SmallCount,
  edit picks: [u64; max_lanes],
  indexes: [i128],
) {
  proved require is_stage_for(graph, at, stage, indexes),
    stage.role is :picks,
    stage.largest_pool <= width
  proved require layout.is_for(graph),
    @have_crossed(graph, indexes, at),
    is_row(graph, layout, indexes, at, stage.step.hand, picks)
  claim is_row(graph, layout, indexes, at + 1, stage.step.hand, picks)

  step = stage.step
  first_shift = layout.first_shift(step)
  for lane in 0..indexes.size {
    invariant every each, index in indexes {
      is_picked(graph, layout, deal_at(graph, index), at + Int(each < lane), step.hand, picks[each])
    }

    spec deal = deal_at(graph, indexes[lane])
    proof pattern_is_chosen(graph, deal, at, width)
    proof picks_grow(layout, graph, deal, at)
    proof pick_is_found(graph, layout, deal, at, picks[lane])
    edge = graph.paths.edges[@edges[lane]]
    pattern = pattern_at(width, edge.share, @ranks[lane], proof_only(pattern_in(step, deal)))
    picks[lane] = if step.hand == 0 {
      picks[lane] | (pattern <<% first_shift)
    } else {
      picks[lane].rotate_left(edge.pool) | pattern
    }
  }
}

inline fn write_singles<seats, max_lanes>(
  graph: Graph,
  singles: [[Cards; max_lanes]; seats],
  edit deals: [Cards],
  indexes: [i128],
) {
  spec known = graph.paths.holdings.known

  proved require have_deals(graph, indexes), are_singled(graph, indexes, graph.stages.size, singles)
  proved require every lane, index in indexes {
    every hand in 0..known.size {
      cell(deals, known.size, lane, hand)
        == known[hand] | dealt_to(graph, deal_at(graph, index), hand)
    }
  }

  proved require deals.size == indexes.size * known.size
  claim are_written(graph, indexes, deals)

  hand_count = graph.paths.holdings.known.size
  prove every lane, index in indexes {
    every hand in 0..hand_count {
      lacks_singles(graph, deal_at(graph, index), hand, cell(deals, hand_count, lane, hand))
    }
  } by {
    only_singles_are_left(graph, deal_at(graph, index), hand)
  }

  for seat, hand in graph.paths.seating {
    proof seats_differ(graph, seat, seat)
    prove every done in 0..seat {
      graph.paths.seating[done] != hand and graph.paths.seating[done] < hand_count
    }

    for lane in 0..indexes.size {
      invariant every each, index in indexes {
        every any_hand in 0..hand_count {
          lacks_singles(
            graph,
            deal_at(graph, index),
            any_hand,
            cell(deals, hand_count, each, any_hand),
          )
        }
      }

      invariant every each, index in indexes {
        every done in 0..seat + Int(each < lane) {
          is_held(graph, deal_at(graph, index), done, deals, each)
        }
      }

      proof singles_are_added(
        graph,
        deal_at(graph, indexes[lane]),
        hand,
        cell(deals, hand_count, lane, hand),
        singles[seat][lane],
      )
      put(
        edit deals,
        hand_count,
        lane,
        hand,
        get(deals, hand_count, lane, hand) | singles[seat][lane],
      )
    }
  }

  prove every lane, index in indexes { cells.is_in_lane(deals, lane, deal_at(graph, index)) } by {
    lane_is_whole(graph, deal_at(graph, index), deals, lane)
  }
}
