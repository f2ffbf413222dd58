// Lists every path through the graph, if it has few, so that a draw needn't walk it.
//
// The deals along one path have consecutive indexes, and differ only in which cards each hand
// picks. Those picks' ranks are the digits of the index, once the path's first index is taken off.
import u128 { U128 }
import ./cards { Cards, SmallCount }
import ./explore { end, root }
import ./graph { Graph, Stage }
import ./layout { Layout }
import ./subsets { Shift, choose, find_patterns }

// Listing this many paths takes about as long as they save in a few hundred draws.
const max_routes = 512

// A graph with more edges than this seldom has so few paths, so they aren't counted.
const max_edges = 4096

const max_hands = 8
const search_width = 8

// A step's choice of `share` cards, and where it goes in its seat's picks.
data Digit { choices: u64, share: SmallCount, shift: Shift }

// A step that has a digit in every route.
data Column { largest_pool: SmallCount, seat: u8 where it < max_hands, digits: List<Digit> }

data Route {
  // This is (2^128 - 1) over the number of the route's deals.
  reciprocal: U128,
  // The cards that each hand has in all of those deals.
  certain: [Cards; max_hands],
}

pub type Routes {
  pub readonly count: u64 where 1 <= it <= Int.max_value(),
  routes: List<Route> = [],
  first_indexes: List<u64> = [],
  // These are from the last step back.
  columns: List<Column> = [],
}

// Returns none if the graph is better walked.
pub fn Routes.of(graph: Graph, layout: Layout) -> Routes? {
  if graph.edges.size > max_edges or graph.known.size > max_hands { return none }
  count = try Int.of(graph.count)
  path_count = count_paths(graph)
  if path_count > max_routes { return none }
  var routes = Routes { count: u64(count) }
  routes.routes.reserve_exact(path_count)
  routes.first_indexes.reserve_exact(path_count + search_width)
  for Stage { step, role, largest_pool, .. } in reverse graph.stages {
    if role is not :picks { continue }
    var digits = List<Digit>()
    digits.reserve_exact(path_count)
    routes.columns.push(Column { largest_pool, seat: step.seat, digits })
  }

  // This counts through the paths as an odometer does. It has an edge for each stage.
  var path = List.filled(graph.stages.size, 0), changed = 0, index: u64 = 0
  loop {
    for at in changed..path.size {
      path[at] = if at == 0 { root } else { graph.edges[path[at - 1]].target }
      while not graph.is_live(graph.edges[path[at]]) { path[at] += 1 }
    }

    routes.first_indexes.push(index)
    index += routes.add(graph, layout, path)
    if index == count { break }
    changed = path.size
    while is_last_live(graph, path[changed - 1]) { changed -= 1 }
    path[changed - 1] += 1
    while not graph.is_live(graph.edges[path[changed - 1]]) { path[changed - 1] += 1 }
  }

  // A search reads a whole vector of these, even at the last route.
  routes.first_indexes.grow_by(search_width, u64.max_value())
  routes
}

// There are no more paths than deals, so the sums fit.
fn count_paths(graph: Graph) -> Int {
  if graph.stages.is_empty() { return 1 }
  var paths = List.filled(graph.edges.size, 0), later = 0
  paths[end] = 1
  for at in reverse root..graph.edges.size {
    edge = graph.edges[at]
    paths[at] = later + paths[edge.target]
    later = if edge.opens_node { 0 } else { paths[at] }
  }

  paths[root]
}

// Whether none of the node's later edges can lead to a deal.
fn is_last_live(graph: Graph, edge: Size) -> Bool {
  for later in graph.edges[edge + 1..] {
    if later.opens_node { break }
    if graph.is_live(later) { return false }
  }

  true
}

// Adds a path's route, and returns the number of deals along it.
inline fn Routes.add(edit self, graph: Graph, layout: Layout, path: [Int]) -> u64 {
  var certain = [Cards(0); max_hands]
  for hand, known in graph.known { certain[hand] = known }
  var deals: u64 = 1, filled = [0; max_hands], placed = 0, column = 0
  for at, Stage { step, role, .. } in reverse graph.stages {
    edge = graph.edges[path[at]]
    width = step.group.count_ones()
    if role is :chooses_owner {
      certain[graph.hands[edge.share]] |= step.group
    } else if role is :picks {
      choices = choose(edge.pool, edge.share)
      below = if graph.hands[step.seat] == 0 { placed } else { filled[step.seat] }
      shift = u8(if edge.pool == 0 { 0 } else { below })
      @columns[column].digits.push(Digit { choices, share: edge.share, shift })
      column += 1
      filled[step.seat] += edge.pool
      deals *= choices
    }

    if step.opens_group and step.group & layout.cards != 0 { placed += width }
  }

  (low, _) = (u64.max_value() % deals).div_wide(u64.max_value(), deals)
  @routes.push(Route { reciprocal: U128 { high: u64.max_value() / deals, low }, certain })
  deals
}

// Writes these indexes' deals end to end.
pub inline fn Routes.write_deals<max_lanes>(
  self,
  layout: Layout,
  indexes: [u64],
  edit deals: [Cards],
) {
  require indexes.size <= max_lanes

  var fractions = [u64(0); max_lanes]
  if @routes.size == 1 {
    for lane, index in indexes { fractions[lane] = @routes[0].fraction(index) }
    @follow(layout, indexes.size, _ => 0, edit fractions, edit deals)
  } else {
    var numbers = [u16(0); max_lanes]
    for lane, index in indexes {
      number = @find(index)
      numbers[lane] = u16(number)
      fractions[lane] = @routes[number].fraction(index - @first_indexes[number])
    }

    @follow(layout, indexes.size, lane => numbers[lane], edit fractions, edit deals)
  }
}

// Returns the number of the index's route. Which half has it is a coin toss, so this doesn't branch
// on that.
inline fn Routes.find(self, index: u64) -> Size {
  var number = 0, candidates = @routes.size
  while candidates > search_width {
    half = candidates / 2
    number += half & -Int(@first_indexes[number + half] <= index)
    candidates -= half
  }

  firsts = @first_indexes[number + 1..number + 1 + search_width]
  var is_reached: u32 = 0
  for lane in 0..search_width {
    is_reached |= if firsts[lane] <= index { u32(1) << lane } else { 0 }
  }

  number + is_reached.count_ones()
}

// Returns how far through the route a deal is, in units of 2^-64. That's over the true figure by at
// most 2, which is less than one deal's part. So multiplying by each digit's choices in turn, from
// the highest down, gives the digits exactly, and there's no need to divide.
inline fn Route.fraction(self, offset: u64) -> u64 {
  offset * @reciprocal.high + offset.mul_high(@reciprocal.low) + 2
}

inline fn Routes.follow<max_lanes>(
  self,
  layout: Layout,
  lanes: Size,
  route_of: readonly fn(Size) -> Size,
  edit fractions: [u64; max_lanes],
  edit deals: [Cards],
) {
  var picks = [[u64(0); max_lanes]; max_hands]
  for Column { largest_pool, seat, digits } in @columns {
    find_patterns(
      largest_pool,
      lanes,
      lane => {
        digit = digits[route_of(lane)]
        U128 { high: rank, low } = u128.mul_wide(fractions[lane], digit.choices)
        fractions[lane] = low
        (digit.share, rank)
      },
      (lane, pattern) => {
        picks[seat][lane] |= pattern <<% digits[route_of(lane)].shift
      },
    )
  }

  layout.write_deals(
    lanes,
    picks,
    (lane, hand) => @routes[route_of(lane)].certain[hand],
    edit deals,
  )
}
