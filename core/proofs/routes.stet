part of routes

// The indexes of a route's deals.
spec data Span { first: Int, end: Int }

spec fn span_of(graph: Graph, firsts: [u64], number: Int) -> Span {
  if not (0 <= number < firsts.size - 1) { return Span { first: 0, end: 0 } }
  Span { first: Int(firsts[number]), end: min(Int(firsts[number + 1]), Int(graph.count)) }
}

spec fn has_room(graph: Graph) -> Bool {
  graph.count < 1 << 63
    and graph.paths.holdings.known.size <= max_hands
    and graph.paths.seating.size <= max_hands
}

spec fn are_firsts(firsts: [u64], count: Int) -> Bool {
  opaque
  count > 0
    and firsts.size == count + search_width
    and firsts[0] == 0
    and (every at in count..firsts.size { firsts[at] == u64.max_value() })
    and every a in 0..firsts.size {
      every b in 0..a { firsts[b] <= firsts[a] }
    }
}

// The spans are those of the whole paths.
spec fn are_spans(graph: Graph, prefixes: [Prefix], first_path: Int, firsts: [u64]) -> Bool {
  0 <= first_path <= prefixes.size and every number in 0..prefixes.size - first_path {
    path = prefixes[first_path + number]
    path.length == graph.stages.size
      and span_of(graph, firsts, number) == Span { first: Int(path.first), end: path.end(graph) }
  }
}

// What each hand has for certain, counting the single cards from this stage on.
spec fn are_certain(graph: Graph, deal: [Cards], at: Int, certain: [Cards; max_hands]) -> Bool {
  opaque
  every hand, known in graph.paths.holdings.known {
    hand < max_hands
      and certain[hand] == known | (held_by(deal, hand) & singles_from(graph.stages, at))
  }
}

spec fn are_filled(graph: Graph, deal: [Cards], at: Int, filled: [u8; max_hands]) -> Bool {
  opaque
  every seat, hand in graph.paths.seating {
    seat < max_hands and filled[seat] == width_ahead(graph, deal, at, hand)
  }
}

spec fn Draft.is_at(self, graph: Graph, prefixes: [Prefix], span: Span, at: Int) -> Bool {
  opaque
  @prefix < prefixes.size
    and prefixes[@prefix].length == at
    and prefixes[@prefix].first <= span.first < span.end
    and span.end <= prefixes[@prefix].end(graph)
    and every index in span.first..span.end {
      are_certain(graph, deal_at(graph, index), at, @certain)
        and are_filled(graph, deal_at(graph, index), at, @picks_filled)
    }
}

spec fn are_drafts(
  graph: Graph,
  prefixes: [Prefix],
  firsts: [u64],
  at: Int,
  drafts: [Draft],
) -> Bool {
  every number, draft in drafts {
    draft.is_at(graph, prefixes, span_of(graph, firsts, number), at)
  }
}

spec fn Digit.fits(self, graph: Graph, layout: Layout, deal: [Cards], at: Int) -> Bool {
  opaque
  number = graph.paths.edge_at(deal, at)
  0 <= at < graph.stages.size
    and 0 <= number < graph.paths.edges.size
    and @choices == choices_at(graph, deal, at)
    and @share == graph.paths.edges[number].share
    and @shift == layout.shift_at(graph, deal, at, graph.stages[at].step)
}

spec fn Digit.is_for(self, graph: Graph, layout: Layout, span: Span, at: Int) -> Bool {
  opaque
  every index in span.first..span.end { @fits(graph, layout, deal_at(graph, index), at) }
}

spec fn Column.has_digit(self, graph: Graph, layout: Layout, number: Int, span: Span) -> Bool {
  0 <= number < @digits.size and @digits[number].is_for(graph, layout, span, @stage)
}

spec fn Column.fits(self, graph: Graph, layout: Layout, number: Int, deal: [Cards]) -> Bool {
  0 <= number < @digits.size and @digits[number].fits(graph, layout, deal, @stage)
}

spec fn have_digits(
  graph: Graph,
  layout: Layout,
  firsts: [u64],
  count: Int,
  columns: [Column],
) -> Bool {
  every column in columns {
    every number in 0..count {
      column.has_digit(graph, layout, number, span_of(graph, firsts, number))
    }
  }
}

spec fn Column.is_of(self, graph: Graph) -> Bool {
  @stage < graph.stages.size
    and graph.stages[@stage].role is :picks
    and @largest_pool == graph.stages[@stage].largest_pool
    and @seat == graph.stages[@stage].step.seat
}

// The first stage that the columns before this one have read.
spec fn stage_after(graph: Graph, columns: [Column], number: Int) -> Int {
  if 0 < number <= columns.size { columns[number - 1].stage } else { graph.stages.size }
}

spec fn none_pick(graph: Graph, first: Int, end: Int) -> Bool {
  opaque
  0 <= first <= end <= graph.stages.size
    and every at in first..end { graph.stages[at].role is not :picks }
}

// There's a column for each stage from this one on at which a hand picks.
spec fn are_columns(graph: Graph, columns: [Column], first: Int) -> Bool {
  opaque
  none_pick(graph, first, stage_after(graph, columns, columns.size))
    and every number, column in columns {
      column.is_of(graph)
        and none_pick(graph, column.stage + 1, stage_after(graph, columns, number))
    }
}

spec fn Route.is_for(self, graph: Graph, span: Span) -> Bool {
  opaque
  every index in span.first..span.end {
    deal = deal_at(graph, index)
    are_certain(graph, deal, 0, @certain)
      and is_reciprocal(@reciprocal, combinations_at(graph, deal, graph.stages.size))
      and index == span.first + offset_at(graph, deal, graph.stages.size)
  }
}

spec fn Routes.is_on(self, graph: Graph, index: Int, number: Int) -> Bool {
  span = span_of(graph, @first_indexes, number)
  0 <= number < @routes.size and span.first <= index < span.end
}

spec fn Routes.is_found(self, graph: Graph, index: Int, number: Int, fraction: u64) -> Bool {
  @is_on(graph, index, number)
    and is_fraction_at(graph, deal_at(graph, index), graph.stages.size, fraction)
}

spec fn are_fractions<max_lanes>(
  graph: Graph,
  indexes: [i128],
  at: Int,
  fractions: [u64; max_lanes],
) -> Bool {
  indexes.size <= max_lanes and every lane, index in indexes {
    is_fraction_at(graph, deal_at(graph, index), at, fractions[lane])
  }
}

spec fn is_row<max_lanes>(
  graph: Graph,
  layout: Layout,
  indexes: [i128],
  at: Int,
  hand: Int,
  picks: [u64; max_lanes],
) -> Bool {
  indexes.size <= max_lanes and every lane, index in indexes {
    picks[lane] == layout.picks_ahead(graph, deal_at(graph, index), at, hand)
  }
}

spec fn are_picks<max_lanes>(
  graph: Graph,
  layout: Layout,
  indexes: [i128],
  at: Int,
  picks: [[u64; max_lanes]; max_hands],
) -> Bool {
  graph.paths.seating.size <= max_hands and every seat, hand in graph.paths.seating {
    is_row(graph, layout, indexes, at, hand, picks[seat])
  }
}

proof fn seats_are_few(graph: Graph, count: Int) {
  seating = graph.paths.seating

  require 0 <= count <= seating.size

  claim count <= graph.paths.holdings.known.size, count == 0 or count - 1 <= seating[count - 1]

  if count > 0 { seats_are_few(graph, count - 1) }
}

proof fn paths_are_listed(graph: Graph, prefixes: [Prefix], first_path: Int) {
  require share_out(graph, prefixes, first_path, prefixes.size, graph.stages.size, Int(graph.count))
  claim 0 <= first_path < prefixes.size
}

proof fn paths_rise(graph: Graph, prefixes: [Prefix], first_path: Int, a: Int, b: Int) {
  require are_prefixes(graph, prefixes),
    share_out(graph, prefixes, first_path, prefixes.size, graph.stages.size, Int(graph.count))
  require 0 <= first_path <= a <= b < prefixes.size
  claim prefixes[a].first <= prefixes[b].first

  if a < b {
    paths_rise(graph, prefixes, first_path, a, b - 1)
    prefix_is_within(graph, prefixes, b - 1)
  }
}

proof fn firsts_are_listed(graph: Graph, prefixes: [Prefix], first_path: Size, firsts: [u64]) {
  count = prefixes.size - first_path

  require are_prefixes(graph, prefixes),
    share_out(graph, prefixes, first_path, prefixes.size, graph.stages.size, Int(graph.count))
  require graph.count < 1 << 63, firsts.size == count + search_width
  require every at, first in firsts {
    first == if at < count { prefixes[first_path + at].first } else { u64.max_value() }
  }

  claim are_firsts(firsts, count), are_spans(graph, prefixes, first_path, firsts)

  prove every a in 0..firsts.size {
    every b in 0..a { firsts[b] <= firsts[a] }
  } by {
    if a < count {
      paths_rise(graph, prefixes, first_path, first_path + b, first_path + a)
    }
  }
}

proof fn draft_starts(graph: Graph, prefixes: [Prefix], span: Span, draft: Draft) {
  require has_room(graph),
    are_prefixes(graph, prefixes),
    draft.prefix < prefixes.size,
    every filled in draft.picks_filled { filled == 0 }

  (path, end) = (prefixes[draft.prefix], graph.stages.size)

  require path.length == end, span == Span { first: Int(path.first), end: path.end(graph) }
  require every hand, known in graph.paths.holdings.known { draft.certain[hand] == known }

  claim draft.is_at(graph, prefixes, span, end)
}

// What's known of a deal on a draft's route.
proof fn draft_has_deal(
  graph: Graph,
  prefixes: [Prefix],
  span: Span,
  at: Int,
  draft: Draft,
  index: Int,
) {
  require are_prefixes(graph, prefixes),
    draft.is_at(graph, prefixes, span, at),
    span.first <= index < span.end

  deal = deal_at(graph, index)
  claim graph.has(deal),
    are_certain(graph, deal, at, draft.certain),
    are_filled(graph, deal, at, draft.picks_filled)
  claim draft.prefix < prefixes.size,
    at == 0 or prefixes[draft.prefix].edge == graph.paths.edge_at(deal, at - 1)

  prefix_is_within(graph, prefixes, draft.prefix)
  index_has_a_deal(graph, index)
  deal_has_prefix(graph, prefixes, draft.prefix, deal)
}

// A draft's numbers are in range, since its route has a deal.
proof fn draft_has_edge(
  graph: Graph,
  layout: Layout,
  prefixes: [Prefix],
  span: Span,
  at: Size,
  draft: Draft,
) {
  require layout.is_for(graph),
    has_room(graph),
    are_prefixes(graph, prefixes),
    at < graph.stages.size
  require draft.is_at(graph, prefixes, span, at + 1)

  (stage, edge) = (graph.stages[at], graph.paths.edges[prefixes[draft.prefix].edge])
  (step, seating) = (stage.step, graph.paths.seating)
  claim draft.prefix < prefixes.size,
    prefixes[draft.prefix].edge < graph.paths.edges.size,
    step.seat < max_hands
  claim if stage.role is :chooses_owner {
    edge.share < seating.size and seating[edge.share] < max_hands
  }

  claim if stage.role is :picks {
    draft.picks_filled[step.seat] <= 64
      and (if step.hand == 0 { layout.first_shift(step) } else { draft.picks_filled[step.seat] })
        < 64
  }

  deal = deal_at(graph, span.first)
  draft_has_deal(graph, prefixes, span, at + 1, draft, span.first)
  stage_at(graph, at)
  single_is_given(graph, deal, at, 0)
  if stage.role is :chooses_owner { seats_differ(graph, edge.share, edge.share) }
  if stage.role is :picks { picks_grow(layout, graph, deal, at) }
}

spec fn is_given_back(
  graph: Graph,
  stage: Stage,
  edge: Edge,
  was: [Cards; max_hands],
  now: [Cards; max_hands],
) -> Bool {
  seating = graph.paths.seating
  every hand in 0..max_hands {
    is_given =
      stage.role is :chooses_owner and edge.share < seating.size and seating[edge.share] == hand
    now[hand] == if is_given { was[hand] | stage.step.group } else { was[hand] }
  }
}

spec fn is_filled_back(
  stage: Stage,
  edge: Edge,
  was: [u8; max_hands],
  now: [u8; max_hands],
) -> Bool {
  every seat in 0..max_hands {
    now[seat]
      == was[seat] + if stage.role is :picks and seat == stage.step.seat { edge.pool } else { 0 }
  }
}

proof fn single_goes_back(
  graph: Graph,
  deal: [Cards],
  at: Int,
  was: [Cards; max_hands],
  now: [Cards; max_hands],
) {
  number = graph.paths.edge_at(deal, at)

  require graph.has(deal),
    0 <= at < graph.stages.size,
    0 <= number < graph.paths.edges.size,
    has_room(graph)
  require are_certain(graph, deal, at + 1, was),
    is_given_back(graph, graph.stages[at], graph.paths.edges[number], was, now)

  claim are_certain(graph, deal, at, now)

  prove every hand, known in graph.paths.holdings.known {
    now[hand] == known | (held_by(deal, hand) & singles_from(graph.stages, at))
  } by {
    later = held_by(deal, hand) & singles_from(graph.stages, at + 1)
    single_is_given(graph, deal, at, hand)
    cards_join(known, later, graph.stages[at].step.group)
  }
}

proof fn cards_join(a: Cards, b: Cards, c: Cards) { claim (a | b) | c == a | (b | c) }

proof fn width_goes_back(
  graph: Graph,
  layout: Layout,
  deal: [Cards],
  at: Int,
  was: [u8; max_hands],
  now: [u8; max_hands],
) {
  number = graph.paths.edge_at(deal, at)

  require layout.is_for(graph),
    graph.has(deal),
    0 <= at < graph.stages.size,
    0 <= number < graph.paths.edges.size,
    has_room(graph)
  require are_filled(graph, deal, at + 1, was),
    is_filled_back(graph.stages[at], graph.paths.edges[number], was, now)

  claim are_filled(graph, deal, at, now)

  stage_at(graph, at)
  prove every seat, hand in graph.paths.seating {
    now[seat] == width_ahead(graph, deal, at, hand)
  } by {
    seats_differ(graph, seat, graph.stages[at].step.seat)
    if is_picked_by(graph.stages[at], hand) {
      picks_grow(layout, graph, deal, at)
      pattern_is_chosen(graph, deal, at, 64)
    } else {
      picks_pass(layout, graph, deal, at, hand)
    }
  }
}

proof fn draft_goes_back(
  graph: Graph,
  layout: Layout,
  prefixes: [Prefix],
  span: Span,
  at: Size,
  was: Draft,
  now: Draft,
) {
  require layout.is_for(graph),
    has_room(graph),
    are_prefixes(graph, prefixes),
    at < graph.stages.size
  require was.is_at(graph, prefixes, span, at + 1),
    was.prefix < prefixes.size,
    prefixes[was.prefix].edge < graph.paths.edges.size

  (stage, edge) = (graph.stages[at], graph.paths.edges[prefixes[was.prefix].edge])

  require now.prefix == prefixes[was.prefix].before
  require is_given_back(graph, stage, edge, was.certain, now.certain),
    is_filled_back(stage, edge, was.picks_filled, now.picks_filled)

  claim now.is_at(graph, prefixes, span, at)

  prove every index in span.first..span.end {
    are_certain(graph, deal_at(graph, index), at, now.certain)
      and are_filled(graph, deal_at(graph, index), at, now.picks_filled)
  } by {
    draft_has_deal(graph, prefixes, span, at + 1, was, index)
    single_goes_back(graph, deal_at(graph, index), at, was.certain, now.certain)
    width_goes_back(graph, layout, deal_at(graph, index), at, was.picks_filled, now.picks_filled)
  }

  prefix_is_within(graph, prefixes, was.prefix)
}

proof fn digit_is_read(
  graph: Graph,
  layout: Layout,
  prefixes: [Prefix],
  span: Span,
  at: Size,
  draft: Draft,
  digit: Digit,
) {
  require has_room(graph),
    are_prefixes(graph, prefixes),
    at < graph.stages.size,
    graph.stages[at].role is :picks
  require draft.is_at(graph, prefixes, span, at + 1),
    draft.prefix < prefixes.size,
    prefixes[draft.prefix].edge < graph.paths.edges.size

  (step, edge) = (graph.stages[at].step, graph.paths.edges[prefixes[draft.prefix].edge])

  require digit.choices == choose(edge.pool, edge.share),
    digit.share == edge.share,
    step.seat < max_hands
  require digit.shift
    == if step.hand == 0 { layout.first_shift(step) } else { draft.picks_filled[step.seat] }

  claim digit.is_for(graph, layout, span, at)

  stage_at(graph, at)
  prove every index in span.first..span.end {
    digit.fits(graph, layout, deal_at(graph, index), at)
  } by {
    draft_has_deal(graph, prefixes, span, at + 1, draft, index)
  }
}

proof fn column_is_added(graph: Graph, was: [Column], now: [Column], at: Size) {
  require at < graph.stages.size, are_columns(graph, was, at + 1)
  require now.size == was.size + Int(graph.stages[at].role is :picks),
    every number, column in was { now[number] == column }
  require now.size == was.size or (now[was.size].stage == at and now[was.size].is_of(graph))
  claim are_columns(graph, now, at)
}

proof fn route_is_done(
  graph: Graph,
  prefixes: [Prefix],
  number: Size,
  span: Span,
  draft: Draft,
  route: Route,
) {
  require are_prefixes(graph, prefixes),
    number < prefixes.size,
    draft.is_at(graph, prefixes, span, 0)

  (path, end) = (prefixes[number], graph.stages.size)

  require path.length == end, span == Span { first: Int(path.first), end: path.end(graph) }
  require route.certain == draft.certain, is_reciprocal(route.reciprocal, path.combinations)

  claim route.is_for(graph, span)

  prefix_is_within(graph, prefixes, number)
  prove every index in span.first..span.end {
    deal = deal_at(graph, index)
    are_certain(graph, deal, 0, route.certain)
      and is_reciprocal(route.reciprocal, combinations_at(graph, deal, end))
      and index == span.first + offset_at(graph, deal, end)
  } by {
    index_has_a_deal(graph, index)
    deal_has_prefix(graph, prefixes, number, deal_at(graph, index))
    unfold ways.way_at(graph.paths, graph.totals, deal_at(graph, index), end)
  }
}

proof fn index_is_on_route(routes: Routes, graph: Graph, layout: Layout, number: Int, index: Int) {
  require routes.are_for(graph, layout), routes.is_on(graph, index, number)

  (route, deal, end) = (routes.routes[number], deal_at(graph, index), graph.stages.size)
  claim graph.has(deal),
    are_certain(graph, deal, 0, route.certain),
    is_reciprocal(route.reciprocal, combinations_at(graph, deal, end))
  claim index - routes.first_indexes[number] == offset_at(graph, deal, end),
    offset_at(graph, deal, end) < combinations_at(graph, deal, end)

  index_has_a_deal(graph, index)
  offset_is_in_range(graph, deal, end)
}

proof fn column_fits(
  routes: Routes,
  graph: Graph,
  layout: Layout,
  at: Size,
  number: Int,
  index: Int,
) {
  require routes.are_for(graph, layout),
    routes.is_on(graph, index, number),
    at < routes.columns.size

  (column, span) = (routes.columns[at], span_of(graph, routes.first_indexes, number))
  claim column.fits(graph, layout, number, deal_at(graph, index))

  prove column.has_digit(graph, layout, number, span) by { unfold routes.are_for(graph, layout) }
}

proof fn column_is_next(graph: Graph, columns: [Column], number: Size) {
  require are_columns(graph, columns, 0), number < columns.size

  column = columns[number]
  claim column.is_of(graph), none_pick(graph, column.stage + 1, stage_after(graph, columns, number))
  claim column.seat < graph.paths.seating.size,
    graph.paths.seating[column.seat] == graph.stages[column.stage].step.hand

  stage_at(graph, column.stage)
}

proof fn reading_starts<max_lanes>(
  graph: Graph,
  layout: Layout,
  indexes: [i128],
  picks: [[u64; max_lanes]; max_hands],
) {
  require has_room(graph),
    indexes.size <= max_lanes,
    every seat in 0..max_hands {
      every lane in 0..max_lanes { picks[seat][lane] == 0 }
    }

  claim are_picks(graph, layout, indexes, graph.stages.size, picks)

  prove every hand in graph.paths.seating {
    every index in indexes {
      layout.picks_ahead(graph, deal_at(graph, index), graph.stages.size, hand) == 0
    }
  } by {
    picks_run_out(layout, graph, deal_at(graph, index), hand)
  }
}

proof fn nothing_is_picked(
  graph: Graph,
  layout: Layout,
  deal: [Cards],
  first: Int,
  end: Int,
  hand: Int,
) {
  require graph.has(deal), none_pick(graph, first, end)
  claim layout.picks_ahead(graph, deal, first, hand) == layout.picks_ahead(graph, deal, end, hand)
  claim combinations_at(graph, deal, first) == combinations_at(graph, deal, end),
    offset_at(graph, deal, first) == offset_at(graph, deal, end)
  decreases end - first

  if first < end {
    nothing_is_picked(graph, layout, deal, first + 1, end, hand)
    picks_pass(layout, graph, deal, first, hand)
    digit_is_skipped(graph, deal, first)
  }
}

proof fn stages_are_skipped<max_lanes>(
  graph: Graph,
  layout: Layout,
  indexes: [i128],
  first: Int,
  end: Int,
  fractions: [u64; max_lanes],
  picks: [[u64; max_lanes]; max_hands],
) {
  require have_deals(graph, indexes), none_pick(graph, first, end)
  require are_fractions(graph, indexes, end, fractions),
    are_picks(graph, layout, indexes, end, picks)
  claim are_fractions(graph, indexes, first, fractions),
    are_picks(graph, layout, indexes, first, picks)

  prove every lane, index in indexes {
    is_fraction_at(graph, deal_at(graph, index), first, fractions[lane])
  } by {
    nothing_is_picked(graph, layout, deal_at(graph, index), first, end, 0)
  }

  prove every seat, hand in graph.paths.seating {
    every lane, index in indexes {
      picks[seat][lane] == layout.picks_ahead(graph, deal_at(graph, index), first, hand)
    }
  } by {
    nothing_is_picked(graph, layout, deal_at(graph, index), first, end, hand)
  }
}

proof fn other_picks_pass<max_lanes>(
  graph: Graph,
  layout: Layout,
  indexes: [i128],
  at: Size,
  was: [[u64; max_lanes]; max_hands],
  picks: [[u64; max_lanes]; max_hands],
) {
  require at < graph.stages.size, are_picks(graph, layout, indexes, at + 1, was)

  step = graph.stages[at].step

  require step.seat < max_hands, is_row(graph, layout, indexes, at, step.hand, picks[step.seat])
  require every seat in 0..max_hands { seat == step.seat or picks[seat] == was[seat] }

  claim are_picks(graph, layout, indexes, at, picks)

  stage_at(graph, at)
  prove every seat, hand in graph.paths.seating {
    is_row(graph, layout, indexes, at, hand, picks[seat])
  } by {
    seats_differ(graph, seat, step.seat)
    if seat != step.seat {
      prove every lane, index in indexes {
        was[seat][lane] == layout.picks_ahead(graph, deal_at(graph, index), at, hand)
      } by {
        picks_pass(layout, graph, deal_at(graph, index), at, hand)
      }
    }
  }
}

proof fn lane_is_whole(
  routes: Routes,
  graph: Graph,
  layout: Layout,
  number: Int,
  index: Int,
  deals: [Cards],
  lane: Int,
) {
  (deal, hand_count) = (deal_at(graph, index), graph.paths.holdings.known.size)

  require routes.are_for(graph, layout), routes.is_on(graph, index, number), hand_count <= max_hands
  require every hand in 0..hand_count {
    cell(deals, hand_count, lane, hand)
      == routes.routes[number].certain[hand] | dealt_to(graph, deal, hand)
  }

  claim cells.is_in_lane(deals, lane, deal)

  index_is_on_route(routes, graph, layout, number, index)
  prove every hand in 0..hand_count { cell(deals, hand_count, lane, hand) == deal[hand] } by {
    hand_is_whole(graph, deal, hand)
  }
}
