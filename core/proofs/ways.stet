// Says which index each deal has. Nothing here is compiled.
//
// A node's ways to finish are numbered edge by edge. Within an edge, the number is the rank of the
// chosen cards, plus the number of such choices times the number of the way to finish from there.
import ../cards { Cards }
import ../paths { Node, Paths, dead_end, deal_edge }
import ../steps { Step, step_divides_pool }
import ../subsets { choose_is_binomial, rank, rank_is_in_range }
import ../totals { Totals, totals_at }

pub spec fn are_counted(paths: Paths, totals: Totals) -> Bool {
  paths.is_sound() and totals.are_of(paths)
}

// The number of the deal's way to finish, from the node that it has reached before this step.
// Before the first step, that's its index.
pub spec fn way_at(paths: Paths, totals: Totals, deal: [Cards], at: Int) -> Int {
  opaque

  claim result >= 0
  decreases paths.steps.size - at

  edge = paths.edge_at(deal, at)
  if not (0 <= at < paths.steps.size and edge < paths.edges.size) { return 0 }
  step = paths.steps[at]
  totals.before(paths.edges, edge)
    + rank_in(step, deal)
    + paths.edges[edge].choices(step) * way_at(paths, totals, deal, at + 1)
}

// The rank of the cards that a step's hand chooses.
pub spec fn rank_in(step: Step, deal: [Cards]) -> Int {
  if step.is_single_card { 0 } else { rank(step.pool_in(deal), step.taken_in(deal)) }
}

// A node's ways to finish are its edges', one after another.
pub proof fn ways_add_up(
  paths: Paths,
  totals: Totals,
  at: Int,
  node: Node,
  left: Int,
  number: Int,
) {
  require are_counted(paths, totals), 0 <= at < paths.steps.size, paths.is_node(at, node, left)
  require node != dead_end, node.first_edge <= number <= node.last_edge()

  edge = paths.edges[number]
  claim number < paths.edges.size
  claim totals.before(paths.edges, number)
    == if number == node.first_edge { 0 } else { totals.at(number - 1) }
  claim totals.at(number)
    == totals.before(paths.edges, number) + edge.choices(paths.steps[at]) * totals.from(edge.node())
  claim totals.before(paths.edges, number) <= totals.at(number)
  claim every earlier in Int(node.first_edge)..number {
    totals.at(earlier) <= totals.before(paths.edges, number)
  }

  decreases number

  totals_at(totals, paths, at, number)
  if number > node.first_edge { ways_add_up(paths, totals, at, node, left, number - 1) }
}

pub proof fn rank_is_a_choice(paths: Paths, deal: [Cards], at: Int) {
  require paths.is_sound(), paths.lead_to(deal), 0 <= at < paths.steps.size

  (step, number) = (paths.steps[at], paths.edge_at(deal, at))
  claim 0 <= number < paths.edges.size, 0 <= rank_in(step, deal) < paths.edges[number].choices(step)
  claim if not step.is_single_card {
    step.taken_in(deal) & step.pool_in(deal) == step.taken_in(deal)
      and paths.edges[number].share == step.taken_in(deal).count_ones()
  }

  deal_edge(paths, deal, at)
  if not step.is_single_card {
    edge = paths.edges[number]
    step_divides_pool(paths.holdings, paths.seating, step, deal)
    prove step.taken_in(deal) & step.pool_in(deal) == step.taken_in(deal)
    rank_is_in_range(step.pool_in(deal), step.taken_in(deal))
    choose_is_binomial(edge.pool, edge.share)
  }
}

pub proof fn products_rise(a: Int, b: Int, factor: Int) {
  require factor >= 0
  claim if a <= b { a * factor <= b * factor }
}

pub proof fn digits_are_in_range(digit: Int, base: Int, rest: Int, bound: Int) {
  require 0 <= digit < base, 0 <= rest < bound
  claim 0 <= digit + base * rest < base * bound
}

pub proof fn digits_come_back(digit: Int, base: Int, rest: Int) {
  require 0 <= digit < base, 0 <= rest
  claim (digit + base * rest) / base == rest, (digit + base * rest) % base == digit
}

// A deal's way is one of those of the edge that it takes.
pub proof fn way_is_in_range(paths: Paths, totals: Totals, deal: [Cards], at: Int) {
  require are_counted(paths, totals), paths.lead_to(deal), 0 <= at <= paths.steps.size

  (node, number, way) =
    (paths.node_at(deal, at), paths.edge_at(deal, at), way_at(paths, totals, deal, at))
  claim way < totals.from(node)
  claim if at < paths.steps.size {
    way < totals.at(number)
      and every earlier in Int(node.first_edge)..number { totals.at(earlier) <= way }
  }

  decreases paths.steps.size - at

  if at < paths.steps.size {
    deal_edge(paths, deal, at)
    rank_is_a_choice(paths, deal, at)
    way_is_in_range(paths, totals, deal, at + 1)
    ways_add_up(paths, totals, at, node, paths.left_at(deal, at), number)
    ways_add_up(paths, totals, at, node, paths.left_at(deal, at), node.last_edge())
  }
}

// The first of these edges whose total is above the way, or the last if none is.
pub spec fn edge_with(totals: Totals, first: Int, last: Int, way: Int) -> Int {
  claim first <= result, result <= last or result == first
  claim result >= last or totals.at(result) > way
  claim every earlier in first..result { totals.at(earlier) <= way }
  decreases last - first

  if first >= last or totals.at(first) > way {
    first
  } else {
    edge_with(totals, first + 1, last, way)
  }
}

// A deal's way tells which edge it takes, which cards it chooses, and its way from there on.
pub proof fn way_has_digits(paths: Paths, totals: Totals, deal: [Cards], at: Int) {
  require are_counted(paths, totals), paths.lead_to(deal), 0 <= at < paths.steps.size

  (step, node, number) = (paths.steps[at], paths.node_at(deal, at), paths.edge_at(deal, at))
  way = way_at(paths, totals, deal, at)
  (within, choices) =
    (way - totals.before(paths.edges, number), Int(paths.edges[number].choices(step)))
  claim 0 <= number < paths.edges.size, choices > 0, within >= 0
  claim within == rank_in(step, deal) + choices * way_at(paths, totals, deal, at + 1)
  claim within / choices == way_at(paths, totals, deal, at + 1),
    within % choices == rank_in(step, deal)
  claim edge_with(totals, node.first_edge, node.last_edge(), way) == number

  rank_is_a_choice(paths, deal, at)
  way_is_in_range(paths, totals, deal, at)
}
