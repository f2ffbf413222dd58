part of odds

spec fn item(items: [i128], at: Int) -> Int {
  if 0 <= at < items.size { Int(items[at]) } else { 0 }
}

spec fn widened<N: Tally + Addable>(items: [N]) -> [i128] {
  opaque

  claim result.size == items.size, every at, each in items { result[at] == each.widen() }

  items.map(each => each.widen())
}

spec fn first_of(graph: Graph, at: Int) -> Int {
  if 0 <= at < graph.stages.size { graph.stages[at].first_edge } else { 0 }
}

// The goal's sum over the deals that go through the layer's nodes from this edge on.
spec fn sum_through(graph: Graph, goal: Goal, at: Int, arrivals: [i128], number: Int) -> Int {
  opaque

  decreases graph.paths.edges.size - number

  if not is_in_layer(graph, at, number) { return 0 }
  item(arrivals, number - first_of(graph, at) + 1) * goal.sum_from(graph, at, number, true)
    + sum_through(graph, goal, at, arrivals, number + 1)
}

// The goal's sum over the deals whose keys at its step are below `end`.
spec fn weighted(goal: Goal, step: Step, deals: [i128], end: Int) -> Int {
  opaque
  if end <= 0 {
    0
  } else {
    weighted(goal, step, deals, end - 1) + goal.weight(step, end - 1) * item(deals, end - 1)
  }
}

// Every deal goes through one of the layer's nodes, as far as any goal can tell.
spec fn are_arrivals(graph: Graph, at: Int, arrivals: [i128]) -> Bool {
  opaque
  every stage in at..graph.stages.size {
    every seat in 0..64 {
      Goal { stage, seat }.sum(graph)
        == sum_through(graph, Goal { stage, seat }, at, arrivals, first_of(graph, at))
    }
  }
}

spec fn are_sums(graph: Graph, at: Int, deals: [i128]) -> Bool {
  opaque
  0 <= at < graph.stages.size and every seat in 0..64 {
    Goal { stage: at, seat }.sum(graph)
      == weighted(Goal { stage: at, seat }, graph.stages[at].step, deals, 65)
  }
}

// What the layer's edges before this one have passed on, and what's yet to be passed on.
spec fn sum_at(
  graph: Graph,
  goal: Goal,
  at: Int,
  number: Int,
  node: Int,
  arrivals: [i128],
  next: [i128],
  deals: [i128],
) -> Int {
  opaque
  if not (0 <= at < graph.stages.size) { return 0 }
  passed = if goal.stage == at {
    weighted(goal, graph.stages[at].step, deals, 65)
  } else {
    sum_through(graph, goal, at + 1, next, first_of(graph, at + 1))
  }

  passed
    + item(arrivals, node) * goal.sum_from(graph, at, number, false)
    + sum_through(graph, goal, at, arrivals, number)
}

spec fn is_flow(
  graph: Graph,
  at: Int,
  number: Int,
  node: Int,
  arrivals: [i128],
  next: [i128],
  deals: [i128],
) -> Bool {
  opaque
  every stage in at..graph.stages.size {
    every seat in 0..64 {
      Goal { stage, seat }.sum(graph)
        == sum_at(graph, Goal { stage, seat }, at, number, node, arrivals, next, deals)
    }
  }
}

spec fn is_added(was: [i128], now: [i128], at: Int, more: Int) -> Bool {
  0 <= at < now.size and was.size == now.size and every each, value in now {
    value == was[each] + if each == at { more } else { 0 }
  }
}

proof fn layer_is(graph: Graph, at: Int) {
  require 0 <= at < graph.stages.size

  stage = graph.stages[at]
  claim stage.first_edge <= stage.end_edge <= graph.paths.edges.size
  claim at + 1 == graph.stages.size or graph.stages[at + 1].first_edge == stage.end_edge
}

// The sum changes with one node's arrivals, if those in the layer are otherwise the same.
proof fn arrivals_grow(
  graph: Graph,
  goal: Goal,
  at: Int,
  was: [i128],
  now: [i128],
  target: Int,
  more: Int,
  number: Int,
) {
  require 0 <= at < graph.stages.size, graph.stages[at].first_edge <= number

  first = graph.stages[at].first_edge

  require every each in first..graph.stages[at].end_edge {
    item(now, each - first + 1)
      == item(was, each - first + 1) + if each == target { more } else { 0 }
  }

  claim sum_through(graph, goal, at, now, number)
    == sum_through(graph, goal, at, was, number)
      + if number <= target { more * goal.sum_from(graph, at, target, true) } else { 0 }

  decreases graph.paths.edges.size - number

  if is_in_layer(graph, at, number) {
    arrivals_grow(graph, goal, at, was, now, target, more, number + 1)
  }
}

proof fn none_arrive(graph: Graph, goal: Goal, at: Int, number: Int) {
  claim sum_through(graph, goal, at, [], number) == 0
  decreases graph.paths.edges.size - number

  if is_in_layer(graph, at, number) { none_arrive(graph, goal, at, number + 1) }
}

proof fn deals_grow(
  goal: Goal,
  step: Step,
  was: [i128],
  now: [i128],
  key: Int,
  more: Int,
  end: Int,
) {
  require key >= 0,
    every each in 0..end {
      item(now, each) == item(was, each) + if each == key { more } else { 0 }
    }

  claim weighted(goal, step, now, end)
    == weighted(goal, step, was, end) + if key < end { goal.weight(step, key) * more } else { 0 }
  claim weighted(goal, step, [], end) == 0
  decreases max(end, 0)

  if end > 0 { deals_grow(goal, step, was, now, key, more, end - 1) }
}

proof fn flow_starts(graph: Graph, arrivals: [i128]) {
  start = graph.paths.start.first_edge - first_of(graph, 0) + 1

  require graph.stages.size == 0
    or (start < arrivals.size and every at, value in arrivals { value == Int(at == start) })

  claim are_arrivals(graph, 0, arrivals)

  prove every stage in 0..graph.stages.size {
    every seat in 0..64 {
      Goal { stage, seat }.sum(graph)
        == sum_through(graph, Goal { stage, seat }, 0, arrivals, first_of(graph, 0))
    }
  } by {
    none_arrive(graph, Goal { stage, seat }, 0, first_of(graph, 0))
    arrivals_grow(
      graph,
      Goal { stage, seat },
      0,
      [],
      arrivals,
      graph.paths.start.first_edge,
      1,
      first_of(graph, 0),
    )
  }
}

proof fn layer_starts(
  graph: Graph,
  at: Size,
  arrived: [i128],
  arrivals: [i128],
  next: [i128],
  deals: [i128],
) {
  require at < graph.stages.size,
    are_arrivals(graph, at, arrived),
    arrivals.size == arrived.size,
    every count in deals { count == 0 }
  require every each, value in arrivals {
    value == if each == 0 { 0 } else { arrived[each] }
  }

  require if graph.stages.get(at + 1) is some(stage) {
    every each in 0..stage.end_edge - stage.first_edge + 1 { item(next, each) == 0 }
  }

  first = graph.stages[at].first_edge
  claim is_flow(graph, at, first, 0, arrivals, next, deals)

  prove every stage in at..graph.stages.size {
    every seat in 0..64 {
      Goal { stage, seat }.sum(graph)
        == sum_at(graph, Goal { stage, seat }, at, first, 0, arrivals, next, deals)
    }
  } by {
    goal = Goal { stage, seat }

    arrivals_grow(graph, goal, at, arrived, arrivals, -1, 0, first)
    if stage > at {
      none_arrive(graph, goal, at + 1, first_of(graph, at + 1))
      arrivals_grow(graph, goal, at + 1, [], next, -1, 0, first_of(graph, at + 1))
    }
  }
}

proof fn flow_goes_on(
  graph: Graph,
  at: Size,
  number: Size,
  was_node: Int,
  node: Int,
  through: i128,
  arrivals: [i128],
  was_next: [i128],
  next: [i128],
  was_deals: [i128],
  deals: [i128],
) {
  require is_in_layer(graph, at, number),
    is_flow(graph, at, number, was_node, arrivals, was_next, was_deals),
    deals.size == 65

  (stage, edge) = (graph.stages[at], graph.paths.edges[number])
  (key, finishes) = (key_of(stage.step, edge), graph.totals.from(edge.node()))

  require node == if edge.opens_node { number - stage.first_edge + 1 } else { was_node }
  require through == if finishes == 0 { 0 } else { item(arrivals, node) * edge.choices(stage.step) }
  require is_added(was_deals, deals, key, through * finishes),
    is_added(was_next, next, max(edge.target - stage.end_edge + 1, 0), through)

  claim is_flow(graph, at, number + 1, node, arrivals, next, deals)

  layer_is(graph, at)
  prove every later in at..graph.stages.size {
    every seat in 0..64 {
      Goal { stage: later, seat }.sum(graph)
        == sum_at(graph, Goal { stage: later, seat }, at, number + 1, node, arrivals, next, deals)
    }
  } by {
    goal = Goal { stage: later, seat }
    prove goal.sum(graph)
      == sum_at(graph, goal, at, number, was_node, arrivals, was_next, was_deals)

    edge_is_passed(graph, goal, at, number, was_node, node, arrivals)
    if later == at {
      deals_grow(goal, stage.step, was_deals, deals, key, through * finishes, 65)
    } else {
      arrivals_grow(graph, goal, at + 1, was_next, next, edge.target, through, stage.end_edge)
    }
  }
}

proof fn edge_is_passed(
  graph: Graph,
  goal: Goal,
  at: Size,
  number: Size,
  was_node: Int,
  node: Int,
  arrivals: [i128],
) {
  require is_in_layer(graph, at, number)

  edge = graph.paths.edges[number]

  require node == if edge.opens_node { number - graph.stages[at].first_edge + 1 } else { was_node }

  claim item(arrivals, was_node) * goal.sum_from(graph, at, number, false)
      + sum_through(graph, goal, at, arrivals, number)
    == item(arrivals, node) * goal.sum_on(
      graph,
      at,
      edge,
      goal.sum_from(graph, at + 1, edge.target, true),
    )
      + item(arrivals, node) * goal.sum_from(graph, at, number + 1, false)
      + sum_through(graph, goal, at, arrivals, number + 1)
}

proof fn layer_ends(
  graph: Graph,
  at: Size,
  node: Int,
  arrivals: [i128],
  next: [i128],
  deals: [i128],
) {
  require at < graph.stages.size,
    is_flow(graph, at, graph.stages[at].end_edge, node, arrivals, next, deals)
  claim are_arrivals(graph, at + 1, next), are_sums(graph, at, deals)

  end = graph.stages[at].end_edge
  prove every stage in at..graph.stages.size {
    every seat in 0..64 {
      goal = Goal { stage, seat }
      goal.sum(graph)
        == if stage == at {
          weighted(goal, graph.stages[at].step, deals, 65)
        } else {
          sum_through(graph, goal, at + 1, next, first_of(graph, at + 1))
        }
    }
  } by {
    unfold is_flow(graph, at, end, node, arrivals, next, deals)
  }
}

// In how many of the first deals no hand before this one holds the card.
spec fn deals_leaving(graph: Graph, hand: Int, card: Card, count: Int) -> Int {
  opaque
  if count <= 0 { return 0 }
  deals_leaving(graph, hand, card, count - 1)
    + Int(not has(held_before(deal_at(graph, count - 1), hand), card))
}

// The odds are right for the cards that each hand has had its share of, and 0 for the others.
spec fn Odds.are_settled(self, graph: Graph, at: Int) -> Bool {
  opaque
  @total == graph.count
    and @ways_by_hand.size == graph.hand_count()
    and every hand, row in @ways_by_hand {
      every card in 0..64 { row[card] == settled_ways(graph, at, hand, card) }
    }
}

spec fn settled_ways(graph: Graph, at: Int, hand: Int, card: Card) -> Int {
  opaque
  if has(ahead_at(graph, at, hand), card) {
    0
  } else {
    deals_with(graph, hand, card, Int(graph.count))
  }
}

spec fn is_unclaimed(graph: Graph, at: Int, unclaimed: i128) -> Bool {
  opaque
  progress = progress_at(graph.paths.holdings, graph.paths.steps, at)
  progress.next_hand == 0 or every card in 0..64 {
    if has(progress.group, card) {
      unclaimed == deals_leaving(graph, progress.next_hand, card, Int(graph.count))
    }
  }
}

spec fn is_per_card(step: Step, deals: [i128], ways: i128) -> Bool {
  size = step.group.count_ones()
  size * ways <= weighted(Goal { stage: 0, seat: 0 }, step, deals, 65) < size * ways + size
}

spec fn Odds.is_changed_in(self, was: Odds, graph: Graph, group: Cards) -> Bool {
  @total == was.total
    and @ways_by_hand.size == was.ways_by_hand.size
    and every hand, row in @ways_by_hand {
      every card in 0..64 {
        row[card] == was.ways_by_hand[hand][card]
          or (has(group, card) and row[card] == deals_with(graph, hand, card, Int(graph.count)))
      }
    }
}

spec fn Odds.is_right_in(self, graph: Graph, hand: Size, group: Cards) -> Bool {
  hand >= @ways_by_hand.size or every card in 0..64 {
    if has(group, card) {
      @ways_by_hand[hand][card] == deals_with(graph, hand, card, Int(graph.count))
    }
  }
}

proof fn card_is_in(a: Cards, b: Cards, card: Card) {
  claim only(card).count_ones() == 1, has(a, card) == (a & only(card) != 0), not has(0, card)
  claim has(a & b, card) == (has(a, card) and has(b, card)),
    has(a | b, card) == (has(a, card) or has(b, card))
  claim has(a & ~b, card) == (has(a, card) and not has(b, card))
}

proof fn known_has_odds(graph: Graph, hand: Size, card: Card, count: Int) {
  holdings = graph.paths.holdings

  require hand < graph.hand_count(), 0 <= count <= graph.count, not has(holdings.contested, card)

  claim deals_with(graph, hand, card, count)
    == if has(holdings.known[hand], card) { count } else { 0 }

  if count > 0 {
    deal = deal_at(graph, count - 1)
    known_has_odds(graph, hand, card, count - 1)
    index_has_a_deal(graph, count - 1)

    card_is_in(deal[hand], holdings.contested, card)
  }
}

proof fn known_are_settled(graph: Graph, odds: Odds) {
  holdings = graph.paths.holdings

  require odds.total == graph.count, odds.ways_by_hand.size == graph.hand_count()
  require every hand, known in holdings.known {
    every card in 0..64 {
      odds.ways_by_hand[hand][card] == if has(known, card) { graph.count } else { 0 }
    }
  }

  claim odds.are_settled(graph, 0), is_unclaimed(graph, 0, 0)

  prove every hand, row in odds.ways_by_hand {
    every card in 0..64 { row[card] == settled_ways(graph, 0, hand, card) }
  } by {
    prove holdings.known[hand] & holdings.contested == 0 by { unfold graph.paths.is_sound() }

    if not has(holdings.contested, card) { known_has_odds(graph, hand, card, Int(graph.count)) }
  }
}

proof fn all_are_settled(graph: Graph, odds: Odds) {
  require odds.are_settled(graph, graph.stages.size)
  claim are_exact(odds, graph)
}

// A stage settles its group's cards for the hands that it passes.
proof fn ways_are_settled(graph: Graph, at: Size, hand: Size, card: Card) {
  require at < graph.stages.size, hand < graph.hand_count()

  step = graph.stages[at].step
  claim if step.first_hand <= hand < step.end_hand and has(step.group, card) {
    settled_ways(graph, at, hand, card) == 0
      and settled_ways(graph, at + 1, hand, card) == deals_with(graph, hand, card, Int(graph.count))
  } else {
    settled_ways(graph, at + 1, hand, card) == settled_ways(graph, at, hand, card)
  }

  stage_at(graph, at)
  stage_is_ahead(graph, at, hand)
}

proof fn single_has_odds(graph: Graph, at: Size, seat: Size, card: Card, count: Int) {
  require at < graph.stages.size, seat < graph.paths.seating.size, 0 <= count <= graph.count

  (step, goal) = (graph.stages[at].step, Goal { stage: at, seat })

  require step.is_single_card, has(step.group, card)

  claim goal.deals_keeping(graph, only(card), count)
    == deals_with(graph, graph.paths.seating[seat], card, count)

  unfold goal.deals_keeping(graph, only(card), count)
  if count > 0 {
    held = held_by(deal_at(graph, count - 1), graph.paths.seating[seat])
    single_has_odds(graph, at, seat, card, count - 1)
    card_is_in(held, step.group, card)
    card_is_in(held & step.group, 0, card)
  }
}

proof fn one_key_counts(goal: Goal, step: Step, deals: [i128], end: Int) {
  require step.is_single_card, goal.seat >= 0
  claim weighted(goal, step, deals, end) == if goal.seat < end { item(deals, goal.seat) } else { 0 }
  decreases max(end, 0)

  if end > 0 { one_key_counts(goal, step, deals, end - 1) }
}

proof fn seat_has_odds(graph: Graph, at: Size, seat: Size, card: Card, deals: [i128]) {
  require at < graph.stages.size, seat < graph.paths.seating.size, are_sums(graph, at, deals)

  (step, goal) = (graph.stages[at].step, Goal { stage: at, seat })

  require step.is_single_card, has(step.group, card)

  claim item(deals, seat) == deals_with(graph, graph.paths.seating[seat], card, Int(graph.count))

  stage_at(graph, at)
  prove step.group.count_ones() == 1

  cards_are_alike(graph, goal, only(card))
  single_has_odds(graph, at, seat, card, Int(graph.count))
  one_key_counts(goal, step, deals, 65)
}

proof fn unseated_has_none(graph: Graph, at: Size, hand: Size, card: Card, count: Int) {
  require at < graph.stages.size,
    0 <= count <= graph.count,
    every seated in graph.paths.seating { seated != hand }
  require graph.stages[at].step.is_single_card, has(graph.stages[at].step.group, card)
  claim deals_with(graph, hand, card, count) == 0

  if count > 0 {
    deal = deal_at(graph, count - 1)
    unseated_has_none(graph, at, hand, card, count - 1)
    index_has_a_deal(graph, count - 1)
    turns.singles_are_seated(graph, deal, at, hand)
  }
}

proof fn card_is_settled(graph: Graph, at: Size, was: Odds, now: Odds) {
  require at < graph.stages.size, was.are_settled(graph, at), graph.stages[at].step.is_single_card

  group = graph.stages[at].step.group

  require now.is_changed_in(was, graph, group),
    every hand in graph.paths.seating { now.is_right_in(graph, hand, group) }

  claim now.are_settled(graph, at + 1)

  stage_at(graph, at)
  prove every hand, row in now.ways_by_hand {
    every card in 0..64 { row[card] == settled_ways(graph, at + 1, hand, card) }
  } by {
    ways_are_settled(graph, at, hand, card)
    if has(group, card) and every seated in graph.paths.seating { seated != hand } {
      unseated_has_none(graph, at, hand, card, Int(graph.count))
    }
  }
}

proof fn nothing_is_unclaimed(graph: Graph, at: Size, unclaimed: i128) {
  require at < graph.stages.size, graph.stages[at].step.is_single_card
  claim is_unclaimed(graph, at + 1, unclaimed)

  stage_at(graph, at)
}

// Where a step puts one of its group's cards.
proof fn card_is_shared(graph: Graph, deal: [Cards], at: Size, hand: Size, card: Card) {
  require graph.has(deal), at < graph.stages.size

  step = graph.stages[at].step

  require not step.is_single_card, has(step.group, card), step.first_hand <= hand < step.end_hand

  is_kept = Goal { stage: at, seat: 0 }.kept_of(graph, deal) & only(card) != 0
  is_pooled = not has(held_before(deal, step.first_hand), card)
  claim is_pooled or not is_kept, is_pooled or step.first_hand > 0
  claim has(held_by(deal, hand), card)
    == if hand == step.hand {
      is_pooled and not is_kept
    } else {
      step.last_hand == hand and is_kept
    }

  claim step.end_hand == graph.hand_count()
    or has(held_before(deal, step.end_hand), card) != is_kept

  (pool, taken) = (step.pool_in(deal), step.taken_in(deal))
  stage_at(graph, at)
  turns.stage_describes(graph, deal, at)
  step_divides_pool(graph.paths.holdings, graph.paths.seating, step, deal)
  prove step.last_hand is none or step.end_hand == graph.hand_count()

  card_is_in(pool & ~taken, 0, card)
  card_is_in(pool, taken, card)
  card_is_in(taken, pool, card)
  card_is_in(step.group, held_before(deal, step.first_hand), card)
  card_is_in(step.group, held_before(deal, step.end_hand), card)
}

proof fn share_has_odds(graph: Graph, at: Size, hand: Size, card: Card, count: Int) {
  require at < graph.stages.size, 0 <= count <= graph.count

  (step, goal) = (graph.stages[at].step, Goal { stage: at, seat: 0 })

  require not step.is_single_card, has(step.group, card), step.first_hand <= hand < step.end_hand

  (kept, pooled) = (
    goal.deals_keeping(graph, only(card), count),
    deals_leaving(graph, step.first_hand, card, count),
  )
  claim deals_with(graph, hand, card, count)
    == if hand == step.hand { pooled - kept } else if step.last_hand == hand { kept } else { 0 }
  claim step.first_hand > 0 or pooled == count
  claim step.end_hand == graph.hand_count()
    or deals_leaving(graph, step.end_hand, card, count) == kept

  if count > 0 {
    share_has_odds(graph, at, hand, card, count - 1)
    index_has_a_deal(graph, count - 1)
    card_is_shared(graph, deal_at(graph, count - 1), at, hand, card)
  }
}

proof fn rest_are_none(goal: Goal, step: Step, deals: [i128], first: Int, end: Int) {
  require 0 <= first <= end, every key in first..end { item(deals, key) == 0 }
  claim weighted(goal, step, deals, end) == weighted(goal, step, deals, first)

  if end > first { rest_are_none(goal, step, deals, first, end - 1) }
}

proof fn weights_agree(a: Goal, b: Goal, step: Step, deals: [i128], end: Int) {
  require not step.is_single_card
  claim weighted(a, step, deals, end) == weighted(b, step, deals, end)
  decreases max(end, 0)

  if end > 0 { weights_agree(a, b, step, deals, end - 1) }
}

proof fn left_is_kept(graph: Graph, at: Size, card: Card, left: i128, deals: [i128]) {
  require at < graph.stages.size, are_sums(graph, at, deals)

  (step, goal) = (graph.stages[at].step, Goal { stage: at, seat: 0 })

  require not step.is_single_card, has(step.group, card), is_per_card(step, deals, left)

  kept = goal.deals_keeping(graph, only(card), Int(graph.count))
  claim left == kept

  stage_at(graph, at)
  cards_are_alike(graph, goal, only(card))
  weights_agree(goal, Goal { stage: 0, seat: 0 }, step, deals, 65)
  ways.products_rise(left + 1, kept, step.group.count_ones())
  ways.products_rise(kept + 1, left, step.group.count_ones())
}

proof fn share_is_settled(
  graph: Graph,
  at: Size,
  unclaimed: i128,
  left: i128,
  deals: [i128],
  was: Odds,
  now: Odds,
) {
  require at < graph.stages.size,
    was.are_settled(graph, at),
    is_unclaimed(graph, at, unclaimed),
    are_sums(graph, at, deals)

  step = graph.stages[at].step
  pooled = if step.opens_group() { graph.count } else { unclaimed }

  require not step.is_single_card,
    is_per_card(step, deals, left),
    now.total == was.total,
    now.ways_by_hand.size == was.ways_by_hand.size
  require every hand, row in now.ways_by_hand {
    every card in 0..64 {
      row[card]
        == if has(step.group, card) and hand == step.hand {
          pooled - left
        } else if has(step.group, card) and step.last_hand == hand {
          left
        } else {
          was.ways_by_hand[hand][card]
        }
    }
  }

  claim now.are_settled(graph, at + 1), is_unclaimed(graph, at + 1, left)

  stage_at(graph, at)
  path_step(graph.paths, at)
  unfold was.are_settled(graph, at)
  prove every hand, row in now.ways_by_hand {
    every card in 0..64 { row[card] == settled_ways(graph, at + 1, hand, card) }
  } by {
    ways_are_settled(graph, at, hand, card)
    if has(step.group, card) and step.first_hand <= hand < step.end_hand {
      share_has_odds(graph, at, hand, card, Int(graph.count))
      left_is_kept(graph, at, card, left, deals)
    }
  }

  prove every card in 0..64 {
    if has(step.group, card) {
      step.end_hand == graph.hand_count()
        or left == deals_leaving(graph, step.end_hand, card, Int(graph.count))
    }
  } by {
    if has(step.group, card) {
      share_has_odds(graph, at, step.hand, card, Int(graph.count))
      left_is_kept(graph, at, card, left, deals)
    }
  }
}
