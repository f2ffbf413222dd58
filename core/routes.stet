// Keeps a table of every path through the graph, if it has few, so that a draw needn't walk it.
//
// The deals along one path have consecutive indexes, and differ only in which cards each hand
// picks. Those picks' ranks are the digits of the index, once the path's first index is taken off.
part proofs/routes

must only panic explicitly

import u128 { U128 }
import ./cards { Cards, Shift, SmallCount }
import ./cells { cell }
import ./fractions {
  choices_at, digit_is_skipped, fraction_of, is_fraction_at, is_reciprocal, offset_at,
  offset_is_in_range, reciprocal_of, combinations_at, take_digit,
}
import ./graph { Graph, Stage }
import ./holdings { held_by }
import ./layout {
  Layout, dealt_to, hand_is_whole, pattern_in, pattern_is_chosen, picks_grow, picks_pass,
  picks_run_out, width_ahead,
}
import ./paths { Edge }
import ./patterns { low_bits, pattern_at }
import ./prefixes {
  Prefix, are_prefixes, deal_has_prefix, list_prefixes, prefix_is_within, share_out,
}
import ./steps
import ./subsets { choose }
import ./totals { search_width }
import ./proofs/numbering { are_written, deal_at, have_deals, index_has_a_deal }
import ./proofs/turns { is_picked_by, seats_differ, single_is_given, singles_from, stage_at }
import ./proofs/ways

// Beyond this many paths, listing them takes longer than it saves in a thousand draws.
const max_routes = 512

// A graph with more edges than this seldom has so few paths, so they aren't looked for.
const max_edges = 4096

// A route has room for this many hands. A game with more has its graph walked.
const max_hands = 8

// A step's choice of `share` cards, and where it goes in its seat's picks.
data Digit { choices: u64 = 0, share: SmallCount = 0, shift: Shift = 0 }

// A stage that has a digit in every route.
data Column {
  stage: Size,
  largest_pool: SmallCount,
  seat: u8 where it < max_hands,
  digits: List<Digit>,
}

data Route {
  // This is of the number of the route's deals.
  reciprocal: U128,
  // The cards that each hand has in all of those deals.
  certain: [Cards; max_hands],
}

pub type Routes {
  routes: List<Route>,
  first_indexes: List<u64>,
  // These are from the last step back.
  columns: List<Column>,
}

// A route that's being read back from its end.
data Draft {
  prefix: Size,
  certain: [Cards; max_hands],
  picks_filled: [u8; max_hands] = [0; max_hands],
}

pub spec fn Routes.are_for(self, graph: Graph, layout: Layout) -> Bool {
  opaque
  layout.is_for(graph)
    and has_room(graph)
    and @routes.size <= max_routes
    and are_firsts(@first_indexes, @routes.size)
    and are_columns(graph, @columns, 0)
    and every number, route in @routes {
      span = span_of(graph, @first_indexes, number)
      route.is_for(graph, span)
        and every column in @columns { column.has_digit(graph, layout, number, span) }
    }
}

// Returns none if the graph is better walked.
pub simd fn Routes.of(graph: Graph, layout: Layout) -> Routes? {
  proved require layout.is_for(graph)
  claim if result is some(routes) { routes.are_for(graph, layout) and graph.count < 1 << 63 }

  known = graph.paths.holdings.known
  if graph.count >= 1 << 63 or graph.paths.edges.size > max_edges or known.size > max_hands {
    return none
  }

  proof seats_are_few(graph, graph.paths.seating.size)
  (prefixes, first_path) = try list_prefixes(graph, max_routes)
  proof paths_are_listed(graph, prefixes, first_path)
  first_indexes = first_indexes_of(graph, prefixes, first_path)
  var drafts = start_drafts(graph, prefixes, first_path, proof_only(first_indexes))
  var columns = List<Column>()
  proof unfold are_columns(graph, columns, graph.stages.size)
  for at, stage in reverse graph.stages {
    invariant drafts.size == prefixes.size - first_path,
      are_drafts(graph, prefixes, first_indexes, at, drafts)
    invariant are_columns(graph, columns, at),
      have_digits(graph, layout, first_indexes, drafts.size, columns)

    spec was = columns
    proof stage_at(graph, at)
    if stage.role is :picks {
      digits = read_digits(graph, layout, prefixes, at, edit drafts, proof_only(first_indexes))
      columns.push(Column {
        stage: at,
        largest_pool: stage.largest_pool,
        seat: stage.step.seat,
        digits,
      })
    } else {
      read_others(graph, layout, prefixes, at, edit drafts, proof_only(first_indexes))
    }

    proof column_is_added(graph, was, columns, at)
  }

  var routes = List<Route>()
  routes.reserve_exact(drafts.size)
  for number, draft in drafts {
    invariant routes.size == number
    invariant every done, route in routes {
      route.is_for(graph, span_of(graph, first_indexes, done))
    }

    proof prefix_is_within(graph, prefixes, first_path + number)
    route = Route {
      reciprocal: reciprocal_of(prefixes[first_path + number].combinations),
      certain: draft.certain,
    }

    proof route_is_done(
      graph,
      prefixes,
      first_path + number,
      span_of(graph, first_indexes, number),
      draft,
      route,
    )
    routes.push(route)
  }

  Routes { routes, first_indexes, columns }
}

inline fn first_indexes_of(graph: Graph, prefixes: [Prefix], first_path: Size) -> List<u64> {
  proved require are_prefixes(graph, prefixes), graph.count < 1 << 63
  proved require share_out(
    graph,
    prefixes,
    first_path,
    prefixes.size,
    graph.stages.size,
    Int(graph.count),
  )
  claim are_firsts(result, prefixes.size - first_path),
    are_spans(graph, prefixes, first_path, result)

  // A search reads a whole vector of these, even at the last route.
  count = prefixes.size - first_path
  var firsts = List.filled(count + search_width, u64.max_value())
  for number in 0..count { firsts[number] = prefixes[first_path + number].first }

  proof firsts_are_listed(graph, prefixes, first_path, firsts)
  firsts
}

inline fn start_drafts(
  graph: Graph,
  prefixes: [Prefix],
  first_path: Size,
  firsts: ProofOnly<List<u64>>,
) -> List<Draft> {
  proved require has_room(graph),
    are_prefixes(graph, prefixes),
    are_spans(graph, prefixes, first_path, firsts)
  claim result.size == prefixes.size - first_path,
    are_drafts(graph, prefixes, firsts, graph.stages.size, result)

  var known = [Cards(0); max_hands]
  for hand, cards in graph.paths.holdings.known { known[hand] = cards }

  drafts = List.filled_by(prefixes.size - first_path, number => Draft {
    prefix: first_path + number,
    certain: known,
  })

  prove every number, draft in drafts {
    draft.is_at(graph, prefixes, span_of(graph, firsts, number), graph.stages.size)
  } by {
    draft_starts(graph, prefixes, span_of(graph, firsts, number), draft)
  }

  drafts
}

// Takes every draft back over a stage at which a hand picks, and returns their digits.
inline fn read_digits(
  graph: Graph,
  layout: Layout,
  prefixes: [Prefix],
  at: Size,
  edit drafts: [Draft],
  firsts: ProofOnly<List<u64>>,
) -> List<Digit> {
  proved require layout.is_for(graph),
    has_room(graph),
    are_prefixes(graph, prefixes),
    at < graph.stages.size
  proved require graph.stages[at].role is :picks,
    are_drafts(graph, prefixes, firsts, at + 1, drafts)
  claim are_drafts(graph, prefixes, firsts, at, drafts), result.size == drafts.size
  claim every number, digit in result {
    digit.is_for(graph, layout, span_of(graph, firsts, number), at)
  }

  step = graph.stages[at].step
  first_shift = layout.first_shift(step)
  var digits = List.filled(drafts.size, Digit {})
  for number in 0..drafts.size {
    invariant every each, draft in drafts {
      draft.is_at(graph, prefixes, span_of(graph, firsts, each), at + Int(each >= number))
    }

    invariant every done in 0..number {
      digits[done].is_for(graph, layout, span_of(graph, firsts, done), at)
    }

    spec was = drafts[number]
    proof draft_has_edge(graph, layout, prefixes, span_of(graph, firsts, number), at, was)
    edit draft = drafts[number]
    prefix = prefixes[draft.prefix]
    Edge { share, pool, .. } = graph.paths.edges[prefix.edge]
    shift = if step.hand == 0 { first_shift } else { draft.picks_filled[step.seat] }
    digits[number] = Digit { choices: choose(pool, share), share, shift: u8(shift) }
    draft.picks_filled[step.seat] += pool
    draft.prefix = prefix.before
    proof draft_goes_back(graph, layout, prefixes, span_of(graph, firsts, number), at, was, draft)
    proof digit_is_read(
      graph,
      layout,
      prefixes,
      span_of(graph, firsts, number),
      at,
      was,
      digits[number],
    )
  }

  digits
}

// The same for any other stage, which has no digits.
inline fn read_others(
  graph: Graph,
  layout: Layout,
  prefixes: [Prefix],
  at: Size,
  edit drafts: [Draft],
  firsts: ProofOnly<List<u64>>,
) {
  proved require layout.is_for(graph),
    has_room(graph),
    are_prefixes(graph, prefixes),
    at < graph.stages.size
  proved require graph.stages[at].role is not :picks,
    are_drafts(graph, prefixes, firsts, at + 1, drafts)
  claim are_drafts(graph, prefixes, firsts, at, drafts)

  Stage { step, role, .. } = graph.stages[at]
  for number in 0..drafts.size {
    invariant every each, draft in drafts {
      draft.is_at(graph, prefixes, span_of(graph, firsts, each), at + Int(each >= number))
    }

    spec was = drafts[number]
    proof draft_has_edge(graph, layout, prefixes, span_of(graph, firsts, number), at, was)
    edit draft = drafts[number]
    prefix = prefixes[draft.prefix]
    if role is :chooses_owner {
      draft.certain[graph.paths.seating[graph.paths.edges[prefix.edge].share]] |= step.group
    }

    draft.prefix = prefix.before
    proof draft_goes_back(graph, layout, prefixes, span_of(graph, firsts, number), at, was, draft)
  }
}

// Writes these indexes' deals end to end.
pub inline fn Routes.write_deals<max_lanes>(
  self,
  layout: Layout,
  indexes: [u64],
  edit deals: [Cards],
  graph: ProofOnly<Graph>,
) {
  require indexes.size <= max_lanes
  proved require deals.size == indexes.size * graph.hand_count()
  proved require @are_for(graph, layout), every index in indexes { index < graph.count }
  claim every lane, index in indexes { cells.is_in_lane(deals, lane, deal_at(graph, index)) }

  wanted: ProofOnly<List<i128>> = proof_only(indexes.map(index => i128(index)))
  var fractions = [u64(0); max_lanes]
  if @routes.size == 1 {
    for lane, index in indexes {
      fractions[lane] = @fraction(0, index, index, graph, proof_only(layout))
    }

    @follow(layout, indexes.size, _ => 0, edit fractions, edit deals, graph, wanted)
  } else {
    var numbers = [u16(0); max_lanes]
    for lane, index in indexes {
      number = find(@first_indexes, @routes.size, index)
      numbers[lane] = u16(number)
      fractions[lane] =
        @fraction(number, index, index - @first_indexes[number], graph, proof_only(layout))
    }

    @follow(layout, indexes.size, lane => numbers[lane], edit fractions, edit deals, graph, wanted)
  }
}

// Returns the number of the index's route. Which half has it is a coin toss, so this doesn't branch
// on that.
inline fn find(firsts: [u64], count: Size, index: u64) -> Size {
  proved require are_firsts(firsts, count), index < 1 << 63
  claim result < count, firsts[result] <= index < firsts[result + 1]

  var number = 0, candidates = count
  while candidates > search_width {
    invariant number >= 0,
      candidates > 0,
      number + candidates <= count,
      firsts[number] <= index < firsts[number + candidates]
    decreases candidates

    half = candidates / 2
    number += half & -Int(firsts[number + half] <= index)
    candidates -= half
  }

  nexts = firsts[number + 1..number + 1 + search_width]
  var is_reached: u32 = 0
  spec var reached = 0
  for lane in 0..search_width {
    invariant 0 <= reached <= lane,
      is_reached == (1 << reached) - 1,
      firsts[number + reached] <= index
    invariant reached == lane or index < firsts[number + reached + 1]

    is_reached |= if nexts[lane] <= index { u32(1) << lane } else { 0 }
    spec reached = if nexts[lane] <= index { lane + 1 } else { reached }
  }

  prove is_reached.count_ones() == reached
  number + is_reached.count_ones()
}

// Returns how far through its route an index is.
inline fn Routes.fraction(
  self,
  number: Size,
  index: u64,
  offset: u64,
  graph: ProofOnly<Graph>,
  layout: ProofOnly<Layout>,
) -> u64 {
  proved require @are_for(graph, layout),
    number < @routes.size,
    number + 1 < @first_indexes.size,
    index < graph.count
  proved require offset == index - @first_indexes[number], index < @first_indexes[number + 1]
  claim @is_found(graph, index, number, result)

  proof index_is_on_route(self, graph, layout, number, index)
  fraction_of(
    offset,
    @routes[number].reciprocal,
    proof_only(combinations_at(graph, deal_at(graph, index), graph.stages.size)),
  )
}

inline fn Routes.follow<max_lanes>(
  self,
  layout: Layout,
  lanes: Size,
  route_of: readonly fn(Size) -> Size,
  edit fractions: [u64; max_lanes],
  edit deals: [Cards],
  graph: ProofOnly<Graph>,
  indexes: ProofOnly<List<i128>>,
) {
  proved require @are_for(graph, layout), indexes.size == lanes, lanes <= max_lanes
  proved require deals.size == lanes * graph.hand_count()
  proved require every lane, index in indexes {
    @is_found(graph, index, route_of(lane), fractions[lane])
  }

  claim are_written(graph, indexes, deals)

  prove every index in indexes {
    graph.has(deal_at(graph, index)) and graph.index(deal_at(graph, index)) == index
  } by {
    index_has_a_deal(graph, index)
  }

  var picks = [[u64(0); max_lanes]; max_hands]
  proof reading_starts(graph, layout, indexes, picks)
  for number, column in @columns {
    // The picks have the later stages' patterns, and the fractions have the earlier stages' ranks.
    invariant are_fractions(graph, indexes, stage_after(graph, @columns, number), fractions)
    invariant are_picks(graph, layout, indexes, stage_after(graph, @columns, number), picks)

    spec was = picks
    proof column_is_next(graph, @columns, number)
    proof stages_are_skipped(
      graph,
      layout,
      indexes,
      column.stage + 1,
      stage_after(graph, @columns, number),
      fractions,
      picks,
    )
    prove every lane, index in indexes {
      column.fits(graph, layout, route_of(lane), deal_at(graph, index))
    } by {
      column_fits(self, graph, layout, number, route_of(lane), index)
    }

    // The usual widths get loops of their own, which don't test the width.
    edit row = picks[column.seat]
    if column.largest_pool <= low_bits {
      column.add_picks(
        low_bits,
        lanes,
        route_of,
        edit fractions,
        edit row,
        graph,
        proof_only(layout),
        indexes,
      )
    } else if column.largest_pool <= low_bits + 8 {
      column.add_picks(
        low_bits + 8,
        lanes,
        route_of,
        edit fractions,
        edit row,
        graph,
        proof_only(layout),
        indexes,
      )
    } else {
      column.add_picks(
        column.largest_pool,
        lanes,
        route_of,
        edit fractions,
        edit row,
        graph,
        proof_only(layout),
        indexes,
      )
    }

    proof other_picks_pass(graph, layout, indexes, column.stage, was, picks)
  }

  proof stages_are_skipped(
    graph,
    layout,
    indexes,
    0,
    stage_after(graph, @columns, @columns.size),
    fractions,
    picks,
  )
  layout.write_deals(
    lanes,
    picks,
    (lane, hand) => @certain(route_of(lane), hand),
    edit deals,
    graph,
    indexes,
  )
  prove every lane, index in indexes { cells.is_in_lane(deals, lane, deal_at(graph, index)) } by {
    lane_is_whole(self, graph, layout, route_of(lane), index, deals, lane)
  }
}

// This is defined for any numbers, so that a claim can call it.
inline fn Routes.certain(self, number: Size, hand: Size) -> Cards {
  if number < @routes.size and hand < max_hands { @routes[number].certain[hand] } else { 0 }
}

inline fn Column.add_picks<max_lanes>(
  self,
  width: SmallCount,
  lanes: Size,
  route_of: readonly fn(Size) -> Size,
  edit fractions: [u64; max_lanes],
  edit picks: [u64; max_lanes],
  graph: ProofOnly<Graph>,
  layout: ProofOnly<Layout>,
  indexes: ProofOnly<List<i128>>,
) {
  proved require layout.is_for(graph),
    @is_of(graph),
    @largest_pool <= width,
    indexes.size == lanes,
    have_deals(graph, indexes)
  spec step = graph.stages[@stage].step

  proved require every lane, index in indexes {
    @fits(graph, layout, route_of(lane), deal_at(graph, index))
  }

  proved require are_fractions(graph, indexes, @stage + 1, fractions),
    is_row(graph, layout, indexes, @stage + 1, step.hand, picks)
  claim are_fractions(graph, indexes, @stage, fractions),
    is_row(graph, layout, indexes, @stage, step.hand, picks)

  proof stage_at(graph, @stage)
  for lane in 0..lanes {
    spec deal = deal_at(graph, indexes[lane])
    digit = @digits[route_of(lane)]
    proof unfold digit.fits(graph, layout, deal, @stage)
    proof pattern_is_chosen(graph, deal, @stage, width)
    proof picks_grow(layout, graph, deal, @stage)
    rank =
      take_digit(edit fractions[lane], digit.choices, graph, proof_only(deal), proof_only(@stage))
    picks[lane] |= pattern_at(width, digit.share, rank, proof_only(pattern_in(step, deal)))
      <<% digit.shift
  }
}
