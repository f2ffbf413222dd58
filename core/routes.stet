// Lists every path through the graph, if it has few, so that a draw needn't walk it.
//
// The deals along one path have consecutive indexes, and differ only in which cards each hand
// picks. Those picks' ranks are the digits of the index, once the path's first index is taken off.
import u128 { U128 }
import ./cards { Cards, SmallCount }
import ./graph { Graph, Stage }
import ./layout { Layout }
import ./subsets { Shift, choose, divide, pattern_at }

// Listing this many paths takes about as long as they save in a few hundred draws.
const max_routes = 512

const max_hands = 8
const search_width = 8

// A step's choice of `share` cards from at most `width`, and where it goes in its hand's picks.
data Digit {
  choices: u64,
  share: SmallCount,
  width: SmallCount,
  hand: u8 where it < max_hands,
  shift: Shift,
}

data Route {
  // This is (2^128 - 1) over the number of the route's deals.
  reciprocal: U128,
  // The cards that each hand has in all of those deals.
  certain: [Cards; max_hands],
  first_digit: u32,
  end_digit: u32,
}

pub type Routes {
  routes: List<Route> = [],
  first_indexes: List<u64> = [],
  wide_first_indexes: List<i128> = [],
  // Each route's are from its last step back.
  digits: List<Digit> = [],
}

// Returns none if the graph is better walked.
pub fn Routes.of(graph: Graph, layout: Layout) -> Routes? {
  if graph.path_count > max_routes or graph.known.size > max_hands { return none }
  var routes = Routes {}
  routes.routes.reserve_exact(graph.path_count)
  routes.first_indexes.reserve_exact(graph.path_count + search_width)
  routes.digits.reserve_exact(graph.path_count * graph.stages.count(stage => stage.role is :picks))

  // This counts through the paths as an odometer does. It has an edge for each stage.
  var path = List.filled(graph.stages.size, 0), changed = 0, index: i128 = 0
  loop {
    for at in changed..path.size {
      path[at] = if at == 0 { graph.root() } else { graph.edges[path[at - 1]].target }
    }

    if graph.count <= Int.max_value() {
      routes.first_indexes.push(u64(index))
    } else {
      routes.wide_first_indexes.push(index)
    }

    index += routes.add(graph, layout, path)
    turned = path.find_last_where(edge => not graph.edges[edge + 1].opens_node) else break
    path[turned] += 1
    changed = turned + 1
  }

  routes.first_indexes.grow_by(search_width, u64.max_value())
  routes
}

// Adds a path's route, and returns the number of deals along it.
inline fn Routes.add(edit self, graph: Graph, layout: Layout, path: [Int]) -> i128 {
  first_digit = u32(@digits.size)
  var certain = [Cards(0); max_hands]
  for hand, known in graph.known { certain[hand] = known }
  var deals: i128 = 1, filled = [0; max_hands], placed = 0
  for at, Stage { step, role, .. } in reverse graph.stages {
    edge = graph.edges[path[at]]
    width = step.group.count_ones()
    if role is :chooses_owner {
      certain[graph.hands[edge.share]] |= step.group
    } else if role is :picks {
      // No places have gone before hand 0 picks, so its picks can go straight into them.
      hand = graph.hands[step.seat]
      choices = choose(edge.pool, edge.share)
      below = if hand == 0 { placed } else { filled[hand] }
      shift = u8(if edge.pool == 0 { 0 } else { below })
      @digits.push(Digit { choices, share: edge.share, width: u8(width), hand: u8(hand), shift })
      filled[hand] += edge.pool
      deals *= choices
    }

    if step.opens_group and step.group & layout.cards != 0 { placed += width }
  }

  @routes.push(Route {
    reciprocal: reciprocal(deals),
    certain,
    first_digit,
    end_digit: u32(@digits.size),
  })

  deals
}

fn reciprocal(deals: i128) -> U128 {
  by = u64.of(deals) else return u128.zero
  (low, _) = (u64.max_value() % by).div_wide(u64.max_value(), by)
  U128 { high: u64.max_value() / by, low }
}

pub inline fn Routes.write_three_hands(self, layout: Layout, index: u64, edit deal: [Cards]) {
  match layout.byte_count() {
    1 => @write_three<1>(layout, index, edit deal)
    2 => @write_three<2>(layout, index, edit deal)
    3 => @write_three<3>(layout, index, edit deal)
    4 => @write_three<4>(layout, index, edit deal)
    5 => @write_three<5>(layout, index, edit deal)
    else => @write_deal(layout, index, edit deal)
  }
}

simd fn Routes.write_three<bytes>(self, layout: Layout, index: u64, edit deal: [Cards]) {
  require deal.size == 3

  var first: u64 = 0, second: u64 = 0
  route = @each_pick(index, (hand, bits) => {
    first |= bits & (u64(hand) -% 1)
    second |= bits & (0 -% u64(hand))
  })

  picked = layout.three_hands<bytes>(first, second)
  for hand in 0..3 { deal[hand] = route.certain[hand] | picked[hand] }
}

pub simd fn Routes.write_deal(self, layout: Layout, index: u64, edit deal: [Cards]) {
  var picks = [u64(0); max_hands]
  route = @each_pick(index, (hand, bits) => { picks[hand] |= bits })
  layout.write_deal(
    (hand, _) => picks[hand],
    is_first_in_place: true,
    hand => route.certain[hand],
    edit deal,
  )
}

// The count has to be under 2^63.
inline fn Routes.each_pick(self, index: u64, visit: fn(u8, u64)) -> read Route {
  var number = 0, offset = index
  if @routes.size > 1 {
    number = @find(index)
    offset -= @first_indexes[number]
  }

  route = @routes[number]

  // This is how far through the route the index is, in units of 2^-64. It's over the true figure by
  // at most 2, which is less than one deal's part. So each multiplication gives the next digit
  // exactly, from the highest down, and there's no need to divide.
  var fraction = offset * route.reciprocal.high + offset.mul_high(route.reciprocal.low) + 2
  for digit in @digits[route.first_digit..route.end_digit] {
    U128 { high: rank, low } = u128.mul_wide(fraction, digit.choices)
    visit(digit.hand, digit.bits(rank))
    fraction = low
  }

  route
}

pub simd fn Routes.write_wide_deal(self, layout: Layout, index: i128, edit deal: [Cards]) {
  number = @wide_first_indexes.partition_point(first => first <= index) - 1
  route = @routes[number]
  var picks = [u64(0); max_hands], rest = index - @wide_first_indexes[number]
  for digit in reverse @digits[route.first_digit..route.end_digit] {
    (quotient, rank) = divide(rest, digit.choices)
    picks[digit.hand] |= digit.bits(rank)
    rest = quotient
  }

  layout.write_deal(
    (hand, _) => picks[hand],
    is_first_in_place: true,
    hand => route.certain[hand],
    edit deal,
  )
}

// Returns the number of the index's route. Which half has it is a coin toss, so this doesn't branch
// on that.
inline fn Routes.find(self, index: u64) -> Size {
  var number = 0, candidates = @routes.size
  while candidates > search_width {
    half = candidates / 2
    number += half & -Int(@first_indexes[number + half] <= index)
    candidates -= half
  }

  firsts = @first_indexes[number + 1..number + 1 + search_width]
  var is_reached: u32 = 0
  for lane in 0..search_width {
    is_reached |= if firsts[lane] <= index { u32(1) << lane } else { 0 }
  }

  number + is_reached.count_ones()
}

inline fn Digit.bits(self, rank: u64) -> u64 { pattern_at(@width, @share, rank) <<% @shift }
