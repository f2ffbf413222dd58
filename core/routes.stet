// Lists every path through the graph, if it has few, so that a draw needn't walk it.
//
// The deals along one path have consecutive indexes, and differ only in which cards each hand
// picks. Those picks' ranks are the digits of the index, once the path's first index is taken off.
import ./cards { Cards, SmallCount }
import ./graph { Graph, Stage }
import ./layout { Layout }
import ./subsets { Divisor, Shift, divisor_of, pattern_at }

// Listing this many paths takes about as long as they save in a few hundred draws.
const max_routes = 512

// With more seats than this, the picks would take longer to clear.
const max_seats = 8

// A step's choice of `share` cards from at most `width`, and where it goes in its seat's picks.
data Digit {
  choices: Divisor,
  share: SmallCount,
  width: SmallCount,
  seat: u8 where it < max_seats,
  shift: Shift,
}

pub type Routes {
  first_indexes: List<i128> = [],
  // There are `digit_count` of these for each route, from its last step back.
  digits: List<Digit> = [],
  digit_count: Size,
  // For each route, the cards that each hand has in all of its deals.
  certain: List<Cards> = [],
}

// Returns none if the graph is better walked.
pub fn Routes.of(graph: Graph, layout: Layout) -> Routes? {
  if graph.path_count > max_routes or graph.hands.size > max_seats { return none }
  var routes = Routes { digit_count: graph.stages.count(stage => stage.role is :picks) }
  routes.first_indexes.reserve_exact(graph.path_count)
  routes.digits.reserve_exact(graph.path_count * routes.digit_count)
  routes.certain.reserve_exact(graph.path_count * layout.certain.size)

  // This counts through the paths as an odometer does. It has an edge for each stage.
  var path = List.filled(graph.stages.size, 0), changed = 0, index: i128 = 0
  loop {
    for at in changed..path.size {
      path[at] = if at == 0 { graph.root() } else { graph.edges[path[at - 1]].target }
    }

    routes.first_indexes.push(index)
    index += routes.add(graph, layout, path)
    turned = path.find_last_where(edge => not graph.edges[edge + 1].opens_node) else return routes
    path[turned] += 1
    changed = turned + 1
  }
}

// Returns the number of deals along the path.
inline fn Routes.add(edit self, graph: Graph, layout: Layout, path: [Int]) -> i128 {
  first_hand = @certain.size
  @certain.extend(layout.certain)
  var deals: i128 = 1, filled = [0; max_seats], placed = 0
  for at, Stage { step, role, .. } in reverse graph.stages {
    edge = graph.edges[path[at]]
    width = step.group.count_ones()
    if role is :chooses_owner {
      @certain[first_hand + graph.hands[edge.share]] |= step.group
    } else if role is :picks {
      choices = divisor_of(edge.pool, edge.share)
      shift = u8(if edge.pool == 0 { 0 } else { filled[step.seat] })
      @digits.push(Digit { choices, share: edge.share, width: u8(width), seat: step.seat, shift })
      filled[step.seat] += edge.pool
      deals *= choices.value
    }

    // No places have gone before the first seat picks, so its picks can go straight into them.
    if step.opens_group and step.group & layout.cards != 0 {
      placed += width
      filled[layout.first_seat] = placed
    }
  }

  deals
}

// The count has to be under 2^63.
pub inline fn Routes.write_deal(self, layout: Layout, index: u64, edit deal: [Cards]) {
  route = @find(first => u64.wrap(first) <= index)
  var picks = [u64(0); max_seats], rest = index - u64.wrap(@first_indexes[route])
  for digit in reverse @digits_of(route) {
    (quotient, rank) = digit.choices.divide(rest)
    digit.pick(rank, edit picks)
    rest = quotient
  }

  @finish(layout, route, picks, edit deal)
}

pub inline fn Routes.write_wide_deal(self, layout: Layout, index: i128, edit deal: [Cards]) {
  route = @find(first => first <= index)
  var picks = [u64(0); max_seats], rest = index - @first_indexes[route]
  for digit in reverse @digits_of(route) {
    (quotient, rank) = digit.choices.divide_wide(rest)
    digit.pick(rank, edit picks)
    rest = quotient
  }

  @finish(layout, route, picks, edit deal)
}

// Returns the last route whose first index has been reached. Which half has it is a coin toss, so
// this doesn't branch on that.
inline fn Routes.find(self, is_reached: fn(i128) -> Bool) -> Size {
  var route = 0, candidates = @first_indexes.size
  while candidates > 1 {
    half = candidates / 2
    route += half & -Int(is_reached(@first_indexes[route + half]))
    candidates -= half
  }

  route
}

inline fn Routes.digits_of(self, route: Size) -> [Digit] {
  @digits[route * @digit_count..][..@digit_count]
}

inline fn Digit.pick(self, rank: u64, edit picks: [u64; max_seats]) {
  picks[@seat] |= pattern_at(@width, @share, rank) <<% @shift
}

inline fn Routes.finish(self, layout: Layout, route: Size, picks: [u64], edit deal: [Cards]) {
  certain = @certain[route * deal.size..][..deal.size]
  for hand, edit held in deal { held = certain[hand] }
  layout.add_cards(picks, is_first_in_place: true, edit deal)
}
