// Lists every path through the graph, if it has few, so that a draw needn't walk it.
//
// The deals along one path have consecutive indexes, and differ only in which cards each hand
// picks. Those picks' ranks are the digits of the index, once the path's first index is taken off.
import u128 { U128 }
import ./cards { Cards, Shift, SmallCount }
import ./paths { Edge, root }
import ./graph { Graph, Stage, is_live }
import ./totals { search_width }
import ./layout { Layout }
import ./patterns { pattern_at }
import ./subsets { choose }

// Beyond this many paths, listing them takes longer than it saves in a thousand draws.
const max_routes = 512

// A graph with more edges than this seldom has so few paths, so they aren't looked for.
const max_edges = 4096

// A route has room for this many hands. A game with more has its graph walked.
const max_hands = 8

// A step's choice of `share` cards, and where it goes in its seat's picks.
data Digit { choices: u64, share: SmallCount, shift: Shift }

// A step that has a digit in every route.
data Column { largest_pool: SmallCount, seat: u8 where it < max_hands, digits: List<Digit> }

data Route {
  // This is (2^128 - 1) over the number of the route's deals.
  reciprocal: U128,
  // The cards that each hand has in all of those deals.
  certain: [Cards; max_hands],
}

pub type Routes {
  routes: List<Route>,
  first_indexes: List<u64>,
  // These are from the last step back.
  columns: List<Column>,
}

// The start of a path, as its last edge and the number of the prefix before that.
data Prefix { edge: u32, before: u32 }

// A route that's being read back from its end.
data Draft { prefix: u32, deals: u64 = 1, picks_filled: [u8; max_hands] = [0; max_hands] }

// Returns none if the graph is better walked.
pub simd fn Routes.of(graph: Graph, layout: Layout) -> Routes? {
  if graph.totals.is_wide(root)
      or graph.paths.edges.size > max_edges
      or graph.paths.holdings.known.size > max_hands {
    return none
  }

  (prefixes, path_count) = try list_prefixes(graph)
  var known = [Cards(0); max_hands]
  for hand, cards in graph.paths.holdings.known { known[hand] = cards }

  var routes = List.filled(path_count, Route { reciprocal: u128.zero, certain: known })
  var drafts =
    List.filled_by(path_count, at => Draft { prefix: u32(prefixes.size - path_count + at) })
  var columns = List<Column>(), placed = 0
  for Stage { step, role, largest_pool, .. } in reverse graph.stages {
    if role is :chooses_owner {
      for at, draft in drafts {
        seat = graph.paths.edges[prefixes[draft.prefix].edge].share
        routes[at].certain[graph.paths.hands[seat]] |= step.group
      }
    } else if role is :picks {
      is_first_hand = step.hand == 0
      var digits = List.filled(path_count, Digit { choices: 0, share: 0, shift: 0 })
      for at, edit draft in drafts {
        Edge { share, pool, .. } = graph.paths.edges[prefixes[draft.prefix].edge]
        shift = if is_first_hand { placed } else { draft.picks_filled[step.seat] }
        digits[at] = Digit { choices: choose(pool, share), share, shift: u8(shift * Int(pool > 0)) }
        draft.picks_filled[step.seat] += pool
        draft.deals *= digits[at].choices
      }

      columns.push(Column { largest_pool, seat: step.seat, digits })
    }

    if step.opens_group() and step.group & layout.places.cards != 0 {
      placed += step.group.count_ones()
    }

    for edit draft in drafts { draft.prefix = prefixes[draft.prefix].before }
  }

  // A search reads a whole vector of these, even at the last route.
  var first_indexes = List.filled(path_count + search_width, u64.max_value()), count: u64 = 0
  for at, Draft { deals, .. } in drafts {
    first_indexes[at] = count
    count += deals
    (low, _) = (u64.max_value() % deals).div_wide(u64.max_value(), deals)
    routes[at].reciprocal = U128 { high: u64.max_value() / deals, low }
  }

  Routes { routes, first_indexes, columns }
}

// Lists the prefixes that can lead to a deal, by length and then in order, so that the whole paths
// come last. Also returns how many of those there are, or none if there are too many.
inline fn list_prefixes(graph: Graph) -> (List<Prefix>, Size)? {
  var prefixes = List<Prefix>(), first = 0
  prefixes.reserve(4 * graph.stages.size + 1)
  prefixes.push(Prefix { edge: 0, before: 0 })
  for stage in graph.stages {
    next_first = prefixes.size
    for before in first..next_first {
      edge = graph.paths.edges[prefixes[before].edge]
      (node, end) = if before == 0 {
        (root, stage.end_edge)
      } else {
        (Int(edge.target), edge.target + edge.target_span + 1)
      }

      for at in node..end {
        if is_live(graph.totals, graph.paths.edges[at]) {
          prefixes.push(Prefix { edge: u32(at), before: u32(before) })
        }
      }
    }

    first = next_first
    if prefixes.size - first > max_routes { return none }
  }

  path_count = prefixes.size - first
  (prefixes, path_count)
}

// Writes these indexes' deals end to end.
pub inline fn Routes.write_deals<max_lanes>(
  self,
  layout: Layout,
  indexes: [u64],
  graph: ProofOnly<Graph>,
  edit deals: [Cards],
) {
  require indexes.size <= max_lanes

  var fractions = [u64(0); max_lanes]
  if @routes.size == 1 {
    for lane, index in indexes { fractions[lane] = @routes[0].fraction(index) }
    @follow(layout, indexes.size, _ => 0, edit fractions, graph, edit deals)
  } else {
    var numbers = [u16(0); max_lanes]
    for lane, index in indexes {
      number = @find(index)
      numbers[lane] = u16(number)
      fractions[lane] = @routes[number].fraction(index - @first_indexes[number])
    }

    @follow(layout, indexes.size, lane => numbers[lane], edit fractions, graph, edit deals)
  }
}

// Returns the number of the index's route. Which half has it is a coin toss, so this doesn't branch
// on that.
inline fn Routes.find(self, index: u64) -> Size {
  var number = 0, candidates = @routes.size
  while candidates > search_width {
    half = candidates / 2
    number += half & -Int(@first_indexes[number + half] <= index)
    candidates -= half
  }

  firsts = @first_indexes[number + 1..number + 1 + search_width]
  var is_reached: u32 = 0
  for lane in 0..search_width {
    is_reached |= if firsts[lane] <= index { u32(1) << lane } else { 0 }
  }

  number + is_reached.count_ones()
}

// Returns how far through the route a deal is, in units of 2^-64. That's over the true figure by at
// most 2, which is less than one deal's part. So multiplying by each digit's choices in turn, from
// the highest down, gives the digits exactly, and there's no need to divide.
inline fn Route.fraction(self, offset: u64) -> u64 {
  offset * @reciprocal.high + offset.mul_high(@reciprocal.low) + 2
}

inline fn Routes.follow<max_lanes>(
  self,
  layout: Layout,
  lanes: Size,
  route_of: readonly fn(Size) -> Size,
  edit fractions: [u64; max_lanes],
  graph: ProofOnly<Graph>,
  edit deals: [Cards],
) {
  var picks = [[u64(0); max_lanes]; max_hands]
  for Column { largest_pool, seat, digits } in @columns {
    for lane in 0..lanes {
      digit = digits[route_of(lane)]
      U128 { high: rank, low } = u128.mul_wide(fractions[lane], digit.choices)
      fractions[lane] = low
      picks[seat][lane] |= pattern_at(largest_pool, digit.share, rank, proof_only(0))
        <<% digit.shift
    }
  }

  layout.write_deals(
    lanes,
    picks,
    (lane, hand) => @routes[route_of(lane)].certain[hand],
    edit deals,
    graph,
    proof_only([]),
  )
}
