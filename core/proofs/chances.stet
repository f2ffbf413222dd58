// Shows that a group's cards are interchangeable, so that a card's odds follow from the sizes of
// the shares. Nothing here is compiled.
//
// A *goal* follows one group's cards up to one of its steps. Those that are *kept* are the ones
// that are still in the pool after that step, or for a single card, the card if a certain seat
// takes it.
import ../cards { Cards, counts_add, no_cards }
import ../graph { Graph }
import ../holdings { held_by }
import ../paths { Edge, Node, dead_end, deal_edge, key_of, node_edge, path_step }
import ../steps { Step, one_card_is_whole, one_hand_has_card, step_divides_pool }
import ../subsets {
  binomial_edges, rank_comes_back, subset_at, subset_comes_back, subsets_are_fair, subsets_without,
}
import ../totals
import ./numbering { deal_at, index_has_a_deal }
import ./turns { seats_differ, stage_at }
import ./ways { digits_come_back, edge_with, rank_is_a_choice, way_has_digits, ways_add_up }

pub spec data Goal { stage: Int, seat: Int }

pub spec fn Goal.is_in(self, graph: Graph) -> Bool { 0 <= @stage < graph.paths.steps.size }

pub spec fn Goal.group(self, graph: Graph) -> Cards {
  if @is_in(graph) { graph.paths.steps[@stage].group } else { 0 }
}

pub spec fn Goal.weight(self, step: Step, key: Int) -> Int {
  if step.is_single_card { Int(key == @seat) } else { key }
}

// The cards that the goal keeps of a deal.
pub spec fn Goal.kept_of(self, graph: Graph, deal: [Cards]) -> Cards {
  if not @is_in(graph) { return 0 }
  step = graph.paths.steps[@stage]
  if not step.is_single_card { return step.pool_in(deal) & ~step.taken_in(deal) }
  if 0 <= @seat < graph.paths.seating.size {
    held_by(deal, graph.paths.seating[@seat]) & step.group
  } else {
    0
  }
}

// How many of the first deals have the card among those.
pub spec fn Goal.deals_keeping(self, graph: Graph, card: Cards, count: Int) -> Int {
  opaque
  if count <= 0 { return 0 }
  @deals_keeping(graph, card, count - 1)
    + Int(@kept_of(graph, deal_at(graph, count - 1)) & card != 0)
}

// The number of cards kept, summed over the ways to finish by this edge and the later ones of its
// node. It's 0 unless the edge opens its node, or doesn't, as `opens` says.
pub spec fn Goal.sum_from(self, graph: Graph, at: Int, number: Int, opens: Bool) -> Int {
  opaque

  decreases (graph.stages.size - at, graph.paths.edges.size - number)

  if not (0 <= at < graph.stages.size and is_in_layer(graph, at, number)) { return 0 }
  edge = graph.paths.edges[number]
  if edge.opens_node != opens { return 0 }
  @sum_on(graph, at, edge, @sum_from(graph, at + 1, edge.target, true))
    + @sum_from(graph, at, number + 1, false)
}

pub spec fn is_in_layer(graph: Graph, at: Int, number: Int) -> Bool {
  0 <= at < graph.stages.size
    and graph.stages[at].first_edge <= number < graph.stages[at].end_edge
    and number < graph.paths.edges.size
}

// The same for one edge, given the sum from the node that it leads to.
pub spec fn Goal.sum_on(self, graph: Graph, at: Int, edge: Edge, later: Int) -> Int {
  finishes = graph.totals.from(edge.node())
  if not (0 <= at < graph.stages.size) or finishes == 0 { return 0 }
  step = graph.stages[at].step
  edge.choices(step)
    * if at == @stage { @weight(step, key_of(step, edge)) * finishes } else { later }
}

// The cards that are still followed after an edge, if this is the rank of its choice.
spec fn Goal.kept_by(self, graph: Graph, at: Int, edge: Edge, kept: Cards, rank: Int) -> Cards {
  opaque
  if not (0 <= at < graph.paths.steps.size) or graph.paths.steps[at].group != @group(graph) {
    return kept
  }

  if graph.paths.steps[at].is_single_card {
    return if edge.share == @seat { kept } else { 0 }
  }

  kept & ~subset_at(kept, edge.share, rank)
}

// Where dealing stands, for a goal and one card.
spec data Spot { at: Int, node: Node, kept: Cards }

spec fn Spot.after(self, graph: Graph, goal: Goal, edge: Edge, rank: Int) -> Spot {
  Spot { at: @at + 1, node: edge.node(), kept: goal.kept_by(graph, @at, edge, @kept, rank) }
}

// Whether this way to finish keeps the card.
spec fn Spot.keeps(self, graph: Graph, goal: Goal, card: Cards, way: Int) -> Bool {
  opaque

  decreases graph.paths.steps.size - @at

  paths = graph.paths
  if not (0 <= @at <= goal.stage < paths.steps.size) { return @kept & card != 0 }
  number = edge_with(graph.totals, @node.first_edge, @node.last_edge(), way)
  if number >= paths.edges.size { return false }
  (edge, within) = (paths.edges[number], way - graph.totals.before(paths.edges, number))
  choices = max(Int(edge.choices(paths.steps[@at])), 1)
  @after(graph, goal, edge, within % choices).keeps(graph, goal, card, within / choices)
}

// How many of the first ways do.
spec fn Spot.ways_keeping(self, graph: Graph, goal: Goal, card: Cards, count: Int) -> Int {
  opaque
  if count <= 0 {
    0
  } else {
    @ways_keeping(graph, goal, card, count - 1) + Int(@keeps(graph, goal, card, count - 1))
  }
}

// The same from an edge on, over its first ranks. Each has `rests` ways, and the first `extra` have
// one more.
spec fn Spot.ways_by(
  self,
  graph: Graph,
  goal: Goal,
  card: Cards,
  edge: Edge,
  ranks: Int,
  rests: Int,
  extra: Int,
) -> Int {
  opaque
  if ranks <= 0 { return 0 }
  @ways_by(graph, goal, card, edge, ranks - 1, rests, extra)
    + @after(graph, goal, edge, ranks - 1)
      .ways_keeping(graph, goal, card, rests + Int(ranks <= extra))
}

spec fn Spot.ranks_keeping(
  self,
  graph: Graph,
  goal: Goal,
  card: Cards,
  edge: Edge,
  ranks: Int,
) -> Int {
  opaque
  if ranks <= 0 { return 0 }
  @ranks_keeping(graph, goal, card, edge, ranks - 1)
    + Int(goal.kept_by(graph, @at, edge, @kept, ranks - 1) & card != 0)
}

// The node makes sense, and its pool is what's kept if it's partway through the goal's group.
spec fn Spot.is_sound(self, graph: Graph, goal: Goal, left: Int) -> Bool {
  opaque
  steps = graph.paths.steps
  0 <= @at <= goal.stage < steps.size
    and graph.paths.is_node(@at, @node, left)
    and if steps[@at].group == goal.group(graph) and not steps[@at].opens_group() {
      @kept.count_ones() == left
    } else {
      @kept == goal.group(graph)
    }
}

// Of `sum` cards kept in all, each of these cards has an even part.
spec fn is_even(kept: Cards, card: Cards, ways: Int, sum: Int) -> Bool {
  opaque
  (if kept & card != 0 { kept.count_ones() * ways == sum } else { ways == 0 })
    and (kept != 0 or sum == 0)
}

// A group's steps are consecutive.
proof fn goal_is_ahead(graph: Graph, goal: Goal, at: Int) {
  require goal.is_in(graph), 0 <= at <= goal.stage

  (steps, group) = (graph.paths.steps, goal.group(graph))
  claim group != 0, steps[at].group == group or group & ~steps[at].later == 0
  claim if at < goal.stage {
    if steps[at].group == group {
      not steps[at].closes_group
        and not steps[at].is_single_card
        and steps[at + 1].group == group
        and steps[at + 1].first_hand == steps[at].end_hand > 0
    } else {
      steps[at + 1].group != group or steps[at + 1].opens_group()
    }
  }

  decreases goal.stage - at

  path_step(graph.paths, at)
  if at < goal.stage {
    goal_is_ahead(graph, goal, at + 1)
    path_step(graph.paths, at + 1)
    group_comes_later(
      group,
      steps[at].group,
      steps[at].later,
      steps[at + 1].group,
      steps[at + 1].later,
    )
  }
}

proof fn group_comes_later(
  goal: Cards,
  group: Cards,
  later: Cards,
  next: Cards,
  next_later: Cards,
) {
  require goal != 0,
    group & later == 0,
    next & next_later == 0,
    next == goal or goal & ~next_later == 0
  claim if later == next | next_later { goal & ~later == 0 and goal != group }
  claim if group == next and group | later == next | next_later { later == next_later }
}

// What's known of an edge from a sound spot.
proof fn spot_has_edge(graph: Graph, goal: Goal, spot: Spot, left: Int, number: Int) {
  require spot.is_sound(graph, goal, left),
    spot.node != dead_end,
    spot.node.first_edge <= number <= spot.node.last_edge()

  (paths, totals) = (graph.paths, graph.totals)
  (step, edge, skipped) =
    (paths.steps[spot.at], paths.edges[number], totals.before(paths.edges, number))
  claim 0 <= spot.at <= goal.stage < paths.steps.size,
    is_in_layer(graph, spot.at, number),
    graph.stages[spot.at].step == step
  claim edge.choices(step) > 0, edge.opens_node == (number == spot.node.first_edge)
  claim skipped == if number == spot.node.first_edge { 0 } else { totals.at(number - 1) }
  claim totals.at(number) == skipped + edge.choices(step) * totals.from(edge.node())
  claim every earlier in Int(spot.node.first_edge)..number { totals.at(earlier) <= skipped }
  claim paths.is_node(spot.at + 1, edge.node(), edge.left_after(step))
  claim step.is_single_card
    or (edge.share <= edge.pool and edge.choices(step) == subsets.binomial(edge.pool, edge.share))
  claim if step.group == goal.group(graph) {
    edge.pool == spot.kept.count_ones()
  } else {
    spot.kept == goal.group(graph)
  }

  claim if step.group == goal.group(graph) and step.is_single_card { edge.pool == 1 }
  claim goal.sum_from(graph, spot.at, spot.node.last_edge() + 1, false) == 0

  stage_at(graph, spot.at)
  node_edge(paths, spot.at, spot.node, left, number)
  ways_add_up(paths, totals, spot.at, spot.node, left, number)
  binomial_edges(edge.pool, edge.share)
}

proof fn one_more_way(
  graph: Graph,
  goal: Goal,
  card: Cards,
  spot: Spot,
  edge: Edge,
  ranks: Int,
  rests: Int,
  extra: Int,
) {
  require rests >= 0, extra >= 0
  claim spot.ways_by(graph, goal, card, edge, ranks, rests, extra + 1)
    == spot.ways_by(graph, goal, card, edge, ranks, rests, extra)
      + Int(extra < ranks and spot.after(graph, goal, edge, extra).keeps(graph, goal, card, rests))
  claim extra < ranks
    or spot.ways_by(graph, goal, card, edge, ranks, rests, extra)
      == spot.ways_by(graph, goal, card, edge, ranks, rests + 1, 0)
  claim spot.ways_by(graph, goal, card, edge, ranks, 0, 0) == 0
  decreases max(ranks, 0)

  if ranks > 0 {
    one_more_way(graph, goal, card, spot, edge, ranks - 1, rests, extra)
  }
}

// An edge's ways can be counted rank by rank, though they're numbered rest by rest.
proof fn ways_regroup(
  graph: Graph,
  goal: Goal,
  card: Cards,
  spot: Spot,
  left: Int,
  number: Int,
  rests: Int,
  extra: Int,
) {
  require spot.is_sound(graph, goal, left),
    spot.node != dead_end,
    spot.node.first_edge <= number <= spot.node.last_edge()
  require 0 <= spot.at < graph.paths.steps.size, number < graph.paths.edges.size

  (edge, skipped) = (graph.paths.edges[number], graph.totals.before(graph.paths.edges, number))
  (choices, finishes) =
    (Int(edge.choices(graph.paths.steps[spot.at])), graph.totals.from(edge.node()))

  require 0 <= extra <= choices, 0 <= rests, rests + Int(extra > 0) <= finishes

  claim spot.ways_keeping(graph, goal, card, skipped + extra + choices * rests)
    == spot.ways_keeping(graph, goal, card, skipped)
      + spot.ways_by(graph, goal, card, edge, choices, rests, extra)

  decreases (rests, extra)

  spot_has_edge(graph, goal, spot, left, number)
  if extra > 0 {
    ways_regroup(graph, goal, card, spot, left, number, rests, extra - 1)
    one_more_way(graph, goal, card, spot, edge, choices, rests, extra - 1)
    ways.digits_are_in_range(extra - 1, choices, rests, finishes)
    digits_come_back(extra - 1, choices, rests)
  } else if rests > 0 {
    ways_regroup(graph, goal, card, spot, left, number, rests - 1, choices)
    one_more_way(graph, goal, card, spot, edge, choices, rests - 1, choices)
  }
}

// How many cards are still followed after an edge.
spec fn Spot.size_after(self, graph: Graph, goal: Goal, step: Step, edge: Edge) -> Int {
  if step.group == goal.group(graph) {
    goal.weight(step, key_of(step, edge))
  } else {
    @kept.count_ones()
  }
}

proof fn spot_moves_on(graph: Graph, goal: Goal, spot: Spot, left: Int, number: Int, rank: Int) {
  require spot.is_sound(graph, goal, left),
    spot.node != dead_end,
    spot.node.first_edge <= number <= spot.node.last_edge()
  require 0 <= spot.at < graph.paths.steps.size, number < graph.paths.edges.size

  (step, edge) = (graph.paths.steps[spot.at], graph.paths.edges[number])

  require 0 <= rank < edge.choices(step)

  next = spot.after(graph, goal, edge, rank)
  claim next.kept.count_ones() == spot.size_after(graph, goal, step, edge)
  claim spot.at == goal.stage or next.is_sound(graph, goal, edge.left_after(step))

  spot_has_edge(graph, goal, spot, left, number)
  goal_is_ahead(graph, goal, spot.at)
  if step.group == goal.group(graph) and not step.is_single_card {
    rank_comes_back(spot.kept, edge.share, rank)
    counts_add(subset_at(spot.kept, edge.share, rank), next.kept, spot.kept)
  }
}

proof fn ranks_count(graph: Graph, goal: Goal, card: Cards, spot: Spot, edge: Edge, ranks: Int) {
  require 0 <= spot.at < graph.paths.steps.size, ranks >= 0, card.count_ones() == 1

  step = graph.paths.steps[spot.at]
  claim spot.ranks_keeping(graph, goal, card, edge, ranks)
    == if spot.kept & card == 0 {
      0
    } else if step.group != goal.group(graph) {
      ranks
    } else if step.is_single_card {
      if edge.share == goal.seat { ranks } else { 0 }
    } else {
      subsets_without(spot.kept, edge.share, card, ranks)
    }

  if ranks > 0 {
    ranks_count(graph, goal, card, spot, edge, ranks - 1)
    card_stays(card, spot.kept, subset_at(spot.kept, edge.share, ranks - 1))
  }
}

proof fn card_stays(card: Cards, kept: Cards, taken: Cards) {
  require card.count_ones() == 1
  claim (kept & ~taken & card != 0) == (kept & card != 0 and taken & card == 0)

  one_card_is_whole(card, taken)
}

// Each rank that keeps the card has the same number of ways that do.
proof fn ranks_add_up(
  graph: Graph,
  goal: Goal,
  card: Cards,
  spot: Spot,
  edge: Edge,
  ranks: Int,
  rests: Int,
  size: Int,
  sum: Int,
) {
  require ranks >= 0,
    every rank in 0..ranks {
      next = spot.after(graph, goal, edge, rank)
      next.kept.count_ones() == size
        and is_even(next.kept, card, next.ways_keeping(graph, goal, card, rests), sum)
    }

  (ways, keeping) = (
    spot.ways_by(graph, goal, card, edge, ranks, rests, 0),
    spot.ranks_keeping(graph, goal, card, edge, ranks),
  )
  claim size * ways == keeping * sum,
    keeping >= 0,
    keeping > 0 or ways == 0,
    size > 0 or ranks == 0 or (sum == 0 and keeping == 0)

  unfold spot.ranks_keeping(graph, goal, card, edge, ranks)
  if ranks > 0 {
    next = spot.after(graph, goal, edge, ranks - 1)
    ranks_add_up(graph, goal, card, spot, edge, ranks - 1, rests, size, sum)
    unfold is_even(next.kept, card, next.ways_keeping(graph, goal, card, rests), sum)
  }
}

proof fn every_way_ends(graph: Graph, goal: Goal, card: Cards, spot: Spot, count: Int) {
  require spot.at > goal.stage, count >= 0
  claim spot.ways_keeping(graph, goal, card, count) == if spot.kept & card != 0 { count } else { 0 }

  if count > 0 { every_way_ends(graph, goal, card, spot, count - 1) }
}

proof fn parts_cancel(pool: Int, size: Int, ways: Int, keeping: Int, choices: Int, sum: Int) {
  require size > 0, size * ways == keeping * sum, pool * keeping == size * choices
  claim pool * ways == choices * sum
}

// If the cards are kept evenly after each of an edge's ranks, then they are over the whole edge.
proof fn edge_is_even(
  graph: Graph,
  goal: Goal,
  card: Cards,
  spot: Spot,
  left: Int,
  number: Int,
  sum: Int,
) {
  require spot.is_sound(graph, goal, left),
    spot.node != dead_end,
    spot.node.first_edge <= number <= spot.node.last_edge()
  require 0 <= spot.at < graph.paths.steps.size,
    number < graph.paths.edges.size,
    card.count_ones() == 1

  (step, edge) = (graph.paths.steps[spot.at], graph.paths.edges[number])
  (choices, finishes) = (Int(edge.choices(step)), graph.totals.from(edge.node()))

  require every rank in 0..choices {
    next = spot.after(graph, goal, edge, rank)
    is_even(next.kept, card, next.ways_keeping(graph, goal, card, finishes), sum)
  }

  ways = spot.ways_by(graph, goal, card, edge, choices, finishes, 0)
  claim is_even(spot.kept, card, ways, choices * sum)

  (size, keeping) =
    (spot.size_after(graph, goal, step, edge), spot.ranks_keeping(graph, goal, card, edge, choices))
  spot_has_edge(graph, goal, spot, left, number)
  prove every rank in 0..choices {
    spot.after(graph, goal, edge, rank).kept.count_ones() == size
  } by {
    spot_moves_on(graph, goal, spot, left, number, rank)
  }

  ranks_add_up(graph, goal, card, spot, edge, choices, finishes, size, sum)
  ranks_count(graph, goal, card, spot, edge, choices)
  no_cards(spot.kept)
  if spot.kept & card != 0 and size > 0 {
    if step.group == goal.group(graph) and not step.is_single_card {
      subsets_are_fair(spot.kept, edge.share, card)
    }

    parts_cancel(spot.kept.count_ones(), size, ways, keeping, choices, sum)
  }
}

// The cards are kept evenly over the ways to finish by a node's edges from this one on.
proof fn node_is_even(graph: Graph, goal: Goal, card: Cards, spot: Spot, left: Int, number: Int) {
  require spot.is_sound(graph, goal, left),
    spot.node != dead_end,
    spot.node.first_edge <= number <= spot.node.last_edge()
  require card.count_ones() == 1

  (totals, edges) = (graph.totals, graph.paths.edges)
  ways = spot.ways_keeping(graph, goal, card, totals.from(spot.node))
    - spot.ways_keeping(graph, goal, card, totals.before(edges, number))
  claim is_even(
    spot.kept,
    card,
    ways,
    goal.sum_from(graph, spot.at, number, number == spot.node.first_edge),
  )

  decreases (goal.stage - spot.at, spot.node.last_edge() - number)

  spot_has_edge(graph, goal, spot, left, number)
  (step, edge) = (graph.paths.steps[spot.at], edges[number])
  (choices, finishes) = (Int(edge.choices(step)), totals.from(edge.node()))
  later = goal.sum_from(graph, spot.at + 1, edge.target, true)
  sum = if finishes == 0 {
    0
  } else if spot.at == goal.stage {
    goal.weight(step, key_of(step, edge)) * finishes
  } else {
    later
  }

  prove every rank in 0..choices {
    next = spot.after(graph, goal, edge, rank)
    is_even(next.kept, card, next.ways_keeping(graph, goal, card, finishes), sum)
  } by {
    after = spot.after(graph, goal, edge, rank)
    spot_moves_on(graph, goal, spot, left, number, rank)
    if finishes > 0 and spot.at < goal.stage {
      spot_has_edge(graph, goal, after, edge.left_after(step), edge.target)
      node_is_even(graph, goal, card, after, edge.left_after(step), edge.target)
    } else {
      if finishes > 0 { every_way_ends(graph, goal, card, after, finishes) }
    }
  }

  edge_is_even(graph, goal, card, spot, left, number, sum)
  ways_regroup(graph, goal, card, spot, left, number, finishes, 0)
  unfold goal.sum_from(graph, spot.at, number, number == spot.node.first_edge)
  prove goal.sum_on(graph, spot.at, edge, later) == choices * sum
  if number < spot.node.last_edge() {
    spot_has_edge(graph, goal, spot, left, number + 1)
    node_is_even(graph, goal, card, spot, left, number + 1)
  }
}

spec fn spot_of(graph: Graph, goal: Goal, deal: [Cards], at: Int) -> Spot {
  steps = graph.paths.steps
  kept = if not (0 <= at <= goal.stage < steps.size) {
    goal.kept_of(graph, deal)
  } else if steps[at].group == goal.group(graph) {
    steps[at].pool_in(deal)
  } else {
    goal.group(graph)
  }

  Spot { at, node: graph.paths.node_at(deal, at), kept }
}

proof fn deal_is_followed(graph: Graph, goal: Goal, deal: [Cards], at: Int) {
  require graph.has(deal), goal.is_in(graph), 0 <= at <= goal.stage

  (paths, step, number) = (graph.paths, graph.paths.steps[at], graph.paths.edge_at(deal, at))
  claim 0 <= number < paths.edges.size
  claim spot_of(graph, goal, deal, at)
      .after(graph, goal, paths.edges[number], ways.rank_in(step, deal))
    == spot_of(graph, goal, deal, at + 1)

  edge = paths.edges[number]
  deal_edge(paths, deal, at)
  goal_is_ahead(graph, goal, at)
  if step.group == goal.group(graph) {
    if step.is_single_card {
      if 0 <= goal.seat < paths.seating.size {
        seats_differ(graph, goal.seat, edge.share)
        one_hand_has_card(
          paths.holdings,
          deal,
          step.group,
          paths.seating[edge.share],
          paths.seating[goal.seat],
        )
      }
    } else {
      rank_is_a_choice(paths, deal, at)
      subset_comes_back(step.pool_in(deal), step.taken_in(deal))
      step_divides_pool(paths.holdings, paths.seating, step, deal)
    }
  }
}

proof fn way_keeps_card(graph: Graph, goal: Goal, card: Cards, deal: [Cards], at: Int) {
  require graph.has(deal), goal.is_in(graph), 0 <= at <= goal.stage + 1
  claim spot_of(graph, goal, deal, at).keeps(graph, goal, card, graph.way(deal, at))
    == (goal.kept_of(graph, deal) & card != 0)
  decreases goal.stage + 1 - at

  if at <= goal.stage {
    way_keeps_card(graph, goal, card, deal, at + 1)
    deal_is_followed(graph, goal, deal, at)
    way_has_digits(graph.paths, graph.totals, deal, at)
  }
}

spec fn first_spot(graph: Graph, goal: Goal) -> Spot {
  Spot { at: 0, node: graph.paths.start, kept: goal.group(graph) }
}

proof fn ways_are_deals(graph: Graph, goal: Goal, card: Cards, count: Int) {
  require goal.is_in(graph), 0 <= count <= graph.count
  claim first_spot(graph, goal).ways_keeping(graph, goal, card, count)
    == goal.deals_keeping(graph, card, count)

  if count > 0 {
    deal = deal_at(graph, count - 1)
    ways_are_deals(graph, goal, card, count - 1)
    index_has_a_deal(graph, count - 1)
    way_keeps_card(graph, goal, card, deal, 0)
    prove spot_of(graph, goal, deal, 0) == first_spot(graph, goal) by { path_step(graph.paths, 0) }
  }
}

// The number of cards kept, summed over all the deals.
pub spec fn Goal.sum(self, graph: Graph) -> Int {
  @sum_from(graph, 0, graph.paths.start.first_edge, true)
}

proof fn start_is_sound(graph: Graph, goal: Goal) {
  require goal.is_in(graph)
  claim first_spot(graph, goal).is_sound(graph, goal, 0), graph.paths.start != dead_end

  path_step(graph.paths, 0)
}

// Each of the group's cards is kept in the same number of deals.
pub proof fn cards_are_alike(graph: Graph, goal: Goal, card: Cards) {
  require goal.is_in(graph), card.count_ones() == 1, goal.group(graph) & card != 0
  claim goal.group(graph).count_ones() * goal.deals_keeping(graph, card, Int(graph.count))
    == goal.sum(graph)

  (spot, first) = (first_spot(graph, goal), Int(graph.paths.start.first_edge))
  start_is_sound(graph, goal)
  spot_has_edge(graph, goal, spot, 0, first)
  node_is_even(graph, goal, card, spot, 0, first)
  ways_are_deals(graph, goal, card, Int(graph.count))
}
