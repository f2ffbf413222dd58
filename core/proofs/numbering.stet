// Shows that each index below the count is the index of exactly one deal, by dealing it out.
// Nothing here is compiled.
import ../cards { Cards }
import ../cells { is_in_lane }
import ../graph { Graph }
import ../holdings { Holdings, held_before, held_by, misses_held_before }
import ../paths {
  Node, dead_end, deal_edge, end, gives, is_share, node_edge, one_share_is_given, path_step,
}
import ../steps {
  Progress, Step, cards_ahead, is_step, one_hand_has_card, pool_at, progress_at, step_divides_pool,
}
import ../subsets { binomial, rank, rank_comes_back, subset_at, subset_comes_back }
import ../totals
import ./ways { edge_with, rank_in, rank_is_a_choice, way_has_digits, ways_add_up }

// The deal that has this index.
pub spec fn deal_at(graph: Graph, index: Int) -> [Cards] {
  opaque
  deal_on(graph, 0, graph.paths.start, index, graph.paths.holdings.known)
}

pub proof fn index_has_a_deal(graph: Graph, index: Int) {
  require 0 <= index < graph.count

  deal = deal_at(graph, index)
  claim graph.has(deal), graph.index(deal) == index, deal.size == graph.paths.holdings.known.size

  start_is_dealt(graph)
  dealing_ends(graph, 0, graph.paths.start, index, graph.paths.holdings.known)
}

pub proof fn deal_has_an_index(graph: Graph, deal: [Cards]) {
  require graph.has(deal)
  claim 0 <= graph.index(deal) < graph.count, deal_at(graph, graph.index(deal)) == deal

  ways.way_is_in_range(graph.paths, graph.totals, deal, 0)
  dealing_finds(graph, 0, graph.paths.holdings.known, deal)
}

// Deals the rest of the cards, by this way to finish from a node.
spec fn deal_on(graph: Graph, at: Int, node: Node, way: Int, dealt: [Cards]) -> [Cards] {
  opaque

  decreases graph.paths.steps.size - at

  number = edge_with(graph.totals, node.first_edge, node.last_edge(), way)
  if not (0 <= at < graph.paths.steps.size and number < graph.paths.edges.size) { return dealt }
  (step, edge) = (graph.paths.steps[at], graph.paths.edges[number])
  (within, choices) =
    (way - graph.totals.before(graph.paths.edges, number), max(Int(edge.choices(step)), 1))
  more = deal_step(graph.paths.seating, step, edge.share, within % choices, dealt)
  deal_on(graph, at + 1, edge.node(), within / choices, more)
}

// Gives out a share, with the choice of cards that has this rank.
spec fn deal_step(seating: [Size], step: Step, share: Int, chosen: Int, dealt: [Cards]) -> [Cards] {
  opaque
  if step.is_single_card { return give(dealt, taker(seating, share), step.group) }
  pool = step.pool_in(dealt)
  taken = subset_at(pool, share, chosen)
  more = give(dealt, step.hand, taken)
  if step.last_hand is some(last) { give(more, last, pool & ~taken) } else { more }
}

spec fn taker(seating: [Size], seat: Int) -> Int {
  if 0 <= seat < seating.size { seating[seat] } else { 0 }
}

spec fn give(dealt: [Cards], hand: Int, cards: Cards) -> [Cards] {
  if 0 <= hand < dealt.size { dealt.with_item_at(hand, dealt[hand] | cards) } else { dealt }
}

// What `deal_step` gives one hand.
spec fn gift(
  seating: [Size],
  step: Step,
  pool: Cards,
  share: Int,
  chosen: Int,
  hand: Int,
) -> Cards {
  opaque
  if step.is_single_card {
    return if taker(seating, share) == hand { step.group } else { 0 }
  }

  taken = subset_at(pool, share, chosen)
  if hand == step.hand { taken } else if step.last_hand == hand { pool & ~taken } else { 0 }
}

// Some of the contested cards have gone, each to one hand that may hold it.
spec fn is_partial(holdings: Holdings, dealt: [Cards]) -> Bool {
  opaque
  dealt.size == holdings.known.size
    and (every a in 0..dealt.size {
      every b in 0..a { dealt[a] & dealt[b] & holdings.contested == 0 }
    })
    and every hand in 0..dealt.size {
      dealt[hand] & ~holdings.contested == holdings.known[hand]
        and dealt[hand] & holdings.contested & ~holdings.open[hand] == 0
    }
}

spec fn is_dealt_to(holdings: Holdings, progress: Progress, dealt: [Cards]) -> Bool {
  is_partial(holdings, dealt)
    and holdings.contested & ~progress.left & ~held_before(dealt, dealt.size) == 0
    and every hand, held in dealt { held & progress.ahead_of(hand) == 0 }
}

// The cards that had been dealt by then are the deal's.
spec fn is_start_of(dealt: [Cards], progress: Progress, deal: [Cards]) -> Bool {
  dealt.size == deal.size
    and every hand, held in dealt { held == deal[hand] & ~progress.ahead_of(hand) }
}

proof fn start_is_dealt(graph: Graph) {
  holdings = graph.paths.holdings
  claim is_dealt_to(holdings, progress_at(holdings, graph.paths.steps, 0), holdings.known)
  claim graph.paths.is_node(0, graph.paths.start, 0)
}

proof fn gift_is_held(dealt: [Cards], hand: Int, cards: Cards, past: Int) {
  require 0 <= hand < dealt.size
  claim held_before(give(dealt, hand, cards), past)
    == held_before(dealt, past) | if hand < past { cards } else { 0 }

  if past > 0 {
    gift_is_held(dealt, hand, cards, past - 1)
    prove held_by(give(dealt, hand, cards), past - 1)
      == held_by(dealt, past - 1) | if hand == past - 1 { cards } else { 0 }
    gift_can_come_last(held_before(dealt, past - 1), held_by(dealt, past - 1), cards)
  }
}

proof fn gift_can_come_last(a: Cards, b: Cards, cards: Cards) {
  claim (a | cards) | b == (a | b) | cards, a | (b | cards) == (a | b) | cards
}

proof fn gift_is_partial(holdings: Holdings, dealt: [Cards], hand: Int, cards: Cards) {
  require is_partial(holdings, dealt),
    0 <= hand < holdings.known.size,
    cards & held_before(dealt, dealt.size) == 0
  require cards & ~holdings.contested == 0, cards & ~holdings.open[hand] == 0

  more = give(dealt, hand, cards)
  claim is_partial(holdings, more), more.size == dealt.size == holdings.known.size
  claim held_before(more, dealt.size) == held_before(dealt, dealt.size) | cards

  gift_is_held(dealt, hand, cards, dealt.size)
  misses_held_before(dealt, dealt.size, cards)
  prove every a in 0..dealt.size {
    every b in 0..a { more[a] & more[b] & holdings.contested == 0 }
  } by {
    gift_keeps_apart(dealt[a], dealt[b], holdings.contested, cards)
  }

  prove more[hand] & holdings.contested & ~holdings.open[hand] == 0
}

proof fn gift_keeps_apart(a: Cards, b: Cards, contested: Cards, cards: Cards) {
  require a & b & contested == 0, a & cards == 0, b & cards == 0
  claim (a | cards) & b & contested == 0, a & (b | cards) & contested == 0
}

proof fn pools_agree(a: [Cards], b: [Cards], group: Cards, past: Int) {
  require every hand in 0..past { held_by(a, hand) & group == held_by(b, hand) & group }
  claim pool_at(a, group, past) == pool_at(b, group, past)

  if past > 0 {
    pools_agree(a, b, group, past - 1)
    pool_loses(group, held_before(a, past - 1), held_by(a, past - 1))
    pool_loses(group, held_before(b, past - 1), held_by(b, past - 1))
  }
}

proof fn pool_loses(group: Cards, gone: Cards, held: Cards) {
  claim group & ~(gone | held) == (group & ~gone) & ~(held & group)
}

proof fn pool_stays(dealt: [Cards], group: Cards, first: Int, past: Int) {
  require 0 <= first <= past, every hand in first..past { held_by(dealt, hand) & group == 0 }
  claim pool_at(dealt, group, past) == pool_at(dealt, group, first)

  if past > first { pool_stays(dealt, group, first, past - 1) }
}

// The share and the rank are among those that the step has to choose from.
spec fn is_choice(
  holdings: Holdings,
  seating: [Size],
  step: Step,
  pool: Cards,
  share: Int,
  chosen: Int,
) -> Bool {
  is_step(holdings, seating, step)
    and is_share(holdings, seating, step, pool.count_ones(), share)
    and (step.is_single_card or 0 <= chosen < binomial(pool.count_ones(), share))
}

proof fn step_gives(
  holdings: Holdings,
  seating: [Size],
  step: Step,
  share: Int,
  chosen: Int,
  dealt: [Cards],
) {
  require is_step(holdings, seating, step), dealt.size == holdings.known.size

  more = deal_step(seating, step, share, chosen, dealt)
  claim more.size == dealt.size
  claim every hand in 0..dealt.size {
    more[hand] == dealt[hand] | gift(seating, step, step.pool_in(dealt), share, chosen, hand)
  }
}

proof fn pool_is_free(holdings: Holdings, seating: [Size], step: Step, dealt: [Cards]) {
  require is_step(holdings, seating, step), is_dealt_to(holdings, step.progress_before(), dealt)
  claim dealt.size == holdings.known.size,
    step.pool_in(dealt) == pool_at(dealt, step.group, dealt.size)
  claim every hand in step.first_hand..dealt.size { held_by(dealt, hand) & step.group == 0 }

  prove every hand in step.first_hand..dealt.size { held_by(dealt, hand) & step.group == 0 } by {
    prove dealt[hand] & (step.group | step.later) == 0
  }

  pool_stays(dealt, step.group, step.first_hand, dealt.size)
}

proof fn step_is_partial(
  holdings: Holdings,
  seating: [Size],
  step: Step,
  share: Int,
  chosen: Int,
  dealt: [Cards],
) {
  pool = step.pool_in(dealt)

  require is_choice(holdings, seating, step, pool, share, chosen),
    is_dealt_to(holdings, step.progress_before(), dealt)

  more = deal_step(seating, step, share, chosen, dealt)
  claim is_partial(holdings, more)
  claim held_before(dealt, dealt.size) & ~held_before(more, dealt.size) == 0
  claim if step.closes_group { step.group & ~held_before(more, dealt.size) == 0 }

  pool_is_free(holdings, seating, step, dealt)
  unfold is_step(holdings, seating, step)
  unfold is_share(holdings, seating, step, pool.count_ones(), share)
  unfold deal_step(seating, step, share, chosen, dealt)
  gone = held_before(dealt, dealt.size)
  if step.is_single_card {
    gift_is_partial(holdings, dealt, seating[share], step.group)
  } else {
    taken = subset_at(pool, share, chosen)
    rank_comes_back(pool, share, chosen)
    pool_is_parted(step.group, gone, pool, taken)
    part_is_within(taken, step.group, holdings.open[step.hand])
    cards.within_both(step.group, step.later, holdings.contested)
    part_is_within(taken, step.group, holdings.contested)
    gift_is_partial(holdings, dealt, step.hand, taken)
    if step.last_hand is some(last) {
      part_is_within(pool & ~taken, step.group, holdings.open[last])
      part_is_within(pool & ~taken, step.group, holdings.contested)
      gift_is_partial(holdings, give(dealt, step.hand, taken), last, pool & ~taken)
    }
  }
}

// A share and the rest of the pool are all of the group that hadn't gone.
proof fn pool_is_parted(group: Cards, gone: Cards, pool: Cards, taken: Cards) {
  require pool == group & ~gone, taken & ~pool == 0

  rest = pool & ~taken
  claim taken & ~group == 0, taken & gone == 0, rest & ~group == 0, rest & (gone | taken) == 0
  claim gone & ~(gone | taken) == 0, gone & ~(gone | taken | rest) == 0
  claim group & ~(gone | taken | rest) == 0
  claim if taken.count_ones() == pool.count_ones() { group & ~(gone | taken) == 0 }

  cards.counts_add(taken, rest, pool)
  cards.no_cards(rest)
}

proof fn part_is_within(part: Cards, group: Cards, all: Cards) {
  require part & ~group == 0, group & ~all == 0
  claim part & ~all == 0
}

proof fn gift_is_in_group(
  holdings: Holdings,
  seating: [Size],
  step: Step,
  pool: Cards,
  share: Int,
  chosen: Int,
  hand: Int,
) {
  require is_choice(holdings, seating, step, pool, share, chosen), pool & ~step.group == 0

  given = gift(seating, step, pool, share, chosen, hand)
  claim given & ~step.group == 0, step.first_hand <= hand < step.end_hand or given == 0
  claim step.group & step.later == 0, step.first_hand < step.end_hand <= holdings.known.size

  unfold is_step(holdings, seating, step)
  unfold is_share(holdings, seating, step, pool.count_ones(), share)
  unfold gift(seating, step, pool, share, chosen, hand)
  if not step.is_single_card {
    taken = subset_at(pool, share, chosen)
    rank_comes_back(pool, share, chosen)
    part_is_within(taken, pool, step.group)
    part_is_within(pool & ~taken, pool, step.group)
  }
}

// A step moves its group from the cards that are ahead of a hand to those that it has been dealt.
proof fn hand_moves_on(
  holdings: Holdings,
  seating: [Size],
  step: Step,
  hand: Int,
  dealt: Cards,
  given: Cards,
  held: Cards,
) {
  (was, now) =
    (step.progress_before().ahead_of(hand), step.progress_after(holdings.known.size).ahead_of(hand))
  settled = if step.first_hand <= hand < step.end_hand { step.group } else { 0 }

  require is_step(holdings, seating, step),
    0 <= hand < holdings.known.size,
    dealt & was == 0,
    given & ~settled == 0

  claim (dealt | given) & now == 0
  claim (dealt | given == held & ~now) == (dealt == held & ~was and given == held & settled)

  cards_ahead(holdings, seating, step, hand)
  prove was == now | settled and now & settled == 0
  cards_move_on(was, now, settled, dealt, given, held)
}

proof fn cards_move_on(
  was: Cards,
  now: Cards,
  settled: Cards,
  dealt: Cards,
  given: Cards,
  held: Cards,
) {
  require was == now | settled, now & settled == 0, dealt & was == 0, given & ~settled == 0
  claim (dealt | given) & now == 0
  claim (dealt | given == held & ~now) == (dealt == held & ~was and given == held & settled)
}

proof fn step_is_dealt(
  holdings: Holdings,
  seating: [Size],
  step: Step,
  share: Int,
  chosen: Int,
  dealt: [Cards],
) {
  pool = step.pool_in(dealt)

  require is_choice(holdings, seating, step, pool, share, chosen),
    is_dealt_to(holdings, step.progress_before(), dealt)
  require seating.size <= 1 << 48,
    dealt.size <= 1 << 48,
    0 <= share <= 64,
    0 <= chosen <= Int.max_value()

  (more, after) =
    (deal_step(seating, step, share, chosen, dealt), step.progress_after(holdings.known.size))
  claim is_dealt_to(holdings, after, more)

  step_is_partial(holdings, seating, step, share, chosen, dealt)
  step_gives(holdings, seating, step, share, chosen, dealt)
  prove every hand, held in more { held & after.ahead_of(hand) == 0 } by {
    gift_is_in_group(holdings, seating, step, pool, share, chosen, hand)
    hand_moves_on(
      holdings,
      seating,
      step,
      hand,
      dealt[hand],
      gift(seating, step, pool, share, chosen, hand),
      0,
    )
  }

  group_is_gone(
    holdings.contested,
    step,
    held_before(dealt, dealt.size),
    held_before(more, dealt.size),
  )
}

proof fn group_is_gone(contested: Cards, step: Step, was: Cards, now: Cards) {
  require contested & ~(step.group | step.later) & ~was == 0, was & ~now == 0
  claim contested & ~(step.group | step.later) & ~now == 0
  claim if step.group & ~now == 0 { contested & ~step.later & ~now == 0 }
}

// A deal that starts with a step's outcome made that step's choice.
proof fn start_has_gifts(
  holdings: Holdings,
  seating: [Size],
  step: Step,
  share: Int,
  chosen: Int,
  dealt: [Cards],
  deal: [Cards],
) {
  pool = step.pool_in(dealt)

  require is_choice(holdings, seating, step, pool, share, chosen),
    is_dealt_to(holdings, step.progress_before(), dealt)
  require is_start_of(
    deal_step(seating, step, share, chosen, dealt),
    step.progress_after(holdings.known.size),
    deal,
  )

  claim is_start_of(dealt, step.progress_before(), deal)
  claim every hand in step.first_hand..step.end_hand {
    held_by(deal, hand) & step.group == gift(seating, step, pool, share, chosen, hand)
  }

  step_gives(holdings, seating, step, share, chosen, dealt)
  prove every hand in 0..dealt.size {
    dealt[hand] == deal[hand] & ~step.progress_before().ahead_of(hand)
      and if step.first_hand <= hand < step.end_hand {
        deal[hand] & step.group == gift(seating, step, pool, share, chosen, hand)
      }
  } by {
    gift_is_in_group(holdings, seating, step, pool, share, chosen, hand)
    hand_moves_on(
      holdings,
      seating,
      step,
      hand,
      dealt[hand],
      gift(seating, step, pool, share, chosen, hand),
      deal[hand],
    )
  }
}

proof fn start_has_pool(
  holdings: Holdings,
  seating: [Size],
  step: Step,
  dealt: [Cards],
  deal: [Cards],
) {
  require is_step(holdings, seating, step),
    is_start_of(dealt, step.progress_before(), deal),
    deal.size == holdings.known.size
  claim step.pool_in(dealt) == step.pool_in(deal)

  prove every hand in 0..step.first_hand {
    held_by(dealt, hand) & step.group == held_by(deal, hand) & step.group
  } by {
    cards_ahead(holdings, seating, step, hand)
  }

  pools_agree(dealt, deal, step.group, step.first_hand)
}

proof fn start_makes_choice(
  holdings: Holdings,
  seating: [Size],
  step: Step,
  share: Int,
  chosen: Int,
  dealt: [Cards],
  deal: [Cards],
) {
  pool = step.pool_in(dealt)

  require is_choice(holdings, seating, step, pool, share, chosen),
    is_dealt_to(holdings, step.progress_before(), dealt)
  require is_start_of(
    deal_step(seating, step, share, chosen, dealt),
    step.progress_after(holdings.known.size),
    deal,
  )

  claim is_start_of(dealt, step.progress_before(), deal), gives(seating, step, share, deal)
  claim step.is_single_card or rank_in(step, deal) == chosen

  start_has_gifts(holdings, seating, step, share, chosen, dealt, deal)
  start_has_pool(holdings, seating, step, dealt, deal)
  unfold is_step(holdings, seating, step)
  if not step.is_single_card {
    rank_comes_back(pool, share, chosen)
    unfold gift(seating, step, pool, share, chosen, step.hand)
  }
}

proof fn step_leaves_pool(
  holdings: Holdings,
  seating: [Size],
  step: Step,
  share: Int,
  chosen: Int,
  dealt: [Cards],
) {
  pool = step.pool_in(dealt)

  require is_choice(holdings, seating, step, pool, share, chosen),
    is_dealt_to(holdings, step.progress_before(), dealt)

  (more, after) =
    (deal_step(seating, step, share, chosen, dealt), step.progress_after(holdings.known.size))
  claim pool_at(more, after.group, after.next_hand).count_ones()
    == step.left_after(pool.count_ones(), share)

  unfold is_step(holdings, seating, step)
  if not step.closes_group {
    taken = subset_at(pool, share, chosen)
    pool_is_free(holdings, seating, step, dealt)
    unfold deal_step(seating, step, share, chosen, dealt)
    rank_comes_back(pool, share, chosen)
    gift_is_held(dealt, step.hand, taken, step.end_hand)
    pool_stays(dealt, step.group, step.first_hand, step.end_hand)
    prove more == give(dealt, step.hand, taken)
    prove pool == pool_at(dealt, step.group, step.end_hand)
    pool_shrinks(
      step.group,
      held_before(dealt, step.end_hand),
      taken,
      held_before(more, step.end_hand),
    )
  }
}

proof fn pool_shrinks(group: Cards, was: Cards, taken: Cards, now: Cards) {
  require taken & ~(group & ~was) == 0, now == was | taken
  claim (group & ~now).count_ones() == (group & ~was).count_ones() - taken.count_ones()

  cards.counts_add(taken, group & ~now, group & ~was)
}

proof fn quotient_is_in_range(within: Int, choices: Int, bound: Int) {
  require 0 <= within < choices * bound, choices >= 0
  claim choices > 0, 0 <= within / choices < bound, 0 <= within % choices < choices
  claim within == within % choices + choices * (within / choices)
}

// Any way to finish from a node is the way of the deal that it leads to.
proof fn dealing_ends(graph: Graph, at: Int, node: Node, way: Int, dealt: [Cards]) {
  (paths, totals) = (graph.paths, graph.totals)
  progress = progress_at(paths.holdings, paths.steps, at)

  require 0 <= at <= paths.steps.size, 0 <= way < totals.from(node)
  require paths.is_node(at, node, paths.left_at(dealt, at)),
    is_dealt_to(paths.holdings, progress, dealt)

  deal = deal_on(graph, at, node, way, dealt)
  claim paths.holdings.admits(deal), is_start_of(dealt, progress, deal)
  claim if paths.node_at(deal, at) == node {
    paths.node_at(deal, paths.steps.size) == end and graph.way(deal, at) == way
  }

  decreases paths.steps.size - at

  if at < paths.steps.size {
    (left, number) =
      (paths.left_at(dealt, at), edge_with(totals, node.first_edge, node.last_edge(), way))
    path_step(paths, at)
    node_edge(paths, at, node, left, number)
    ways_add_up(paths, totals, at, node, left, number)
    (step, edge) = (paths.steps[at], paths.edges[number])
    (within, choices) = (way - totals.before(paths.edges, number), Int(edge.choices(step)))
    quotient_is_in_range(within, choices, totals.from(edge.node()))
    (chosen, rest) = (within % choices, within / choices)
    prove edge.pool == step.pool_in(dealt).count_ones()
    prove is_choice(paths.holdings, paths.seating, step, step.pool_in(dealt), edge.share, chosen)
    step_is_dealt(paths.holdings, paths.seating, step, edge.share, chosen, dealt)
    step_leaves_pool(paths.holdings, paths.seating, step, edge.share, chosen, dealt)
    dealing_ends(
      graph,
      at + 1,
      edge.node(),
      rest,
      deal_step(paths.seating, step, edge.share, chosen, dealt),
    )
    start_makes_choice(paths.holdings, paths.seating, step, edge.share, chosen, dealt, deal)
    deal_takes_edge(graph, at, node, left, number, deal)
  }
}

proof fn deal_takes_edge(graph: Graph, at: Int, node: Node, left: Int, number: Int, deal: [Cards]) {
  paths = graph.paths

  require 0 <= at < paths.steps.size, paths.is_node(at, node, left), node != dead_end
  require node.first_edge <= number <= node.last_edge(),
    number < paths.edges.size,
    paths.holdings.admits(deal)
  require gives(paths.seating, paths.steps[at], paths.edges[number].share, deal)

  claim paths.edge_from(node, paths.steps[at], deal) == number

  path_step(paths, at)
  found = paths.edge_from(node, paths.steps[at], deal)
  one_share_is_given(
    paths.holdings,
    paths.seating,
    paths.steps[at],
    paths.edges[found].share,
    paths.edges[number].share,
    deal,
  )
}

proof fn deal_has_gift(graph: Graph, at: Int, deal: [Cards], hand: Int) {
  paths = graph.paths

  require graph.has(deal), 0 <= at < paths.steps.size, 0 <= hand < deal.size

  (step, number) = (paths.steps[at], paths.edge_at(deal, at))
  claim 0 <= number < paths.edges.size
  claim gift(
    paths.seating,
    step,
    step.pool_in(deal),
    paths.edges[number].share,
    rank_in(step, deal),
    hand,
  ) == if step.first_hand <= hand < step.end_hand { deal[hand] & step.group } else { 0 }

  deal_edge(paths, deal, at)
  rank_is_a_choice(paths, deal, at)
  share = paths.edges[number].share
  unfold is_step(paths.holdings, paths.seating, step)
  if step.is_single_card {
    one_hand_has_card(paths.holdings, deal, step.group, paths.seating[share], hand)
  } else {
    step_divides_pool(paths.holdings, paths.seating, step, deal)
    subset_comes_back(step.pool_in(deal), step.taken_in(deal))
  }
}

// Dealing by a deal's way gives that deal.
proof fn dealing_finds(graph: Graph, at: Int, dealt: [Cards], deal: [Cards]) {
  (paths, totals) = (graph.paths, graph.totals)

  require graph.has(deal), 0 <= at <= paths.steps.size
  require is_start_of(dealt, progress_at(paths.holdings, paths.steps, at), deal)

  claim deal_on(graph, at, paths.node_at(deal, at), graph.way(deal, at), dealt) == deal

  decreases paths.steps.size - at

  if at == paths.steps.size {
    unfold paths.is_sound()
  } else {
    path_step(paths, at)
    deal_edge(paths, deal, at)
    way_has_digits(paths, totals, deal, at)
    (step, share) = (paths.steps[at], paths.edges[paths.edge_at(deal, at)].share)
    more = deal_step(paths.seating, step, share, rank_in(step, deal), dealt)
    start_has_pool(paths.holdings, paths.seating, step, dealt, deal)
    step_gives(paths.holdings, paths.seating, step, share, rank_in(step, deal), dealt)
    prove every hand, held in more {
      held == deal[hand] & ~step.progress_after(deal.size).ahead_of(hand)
    } by {
      deal_has_gift(graph, at, deal, hand)
      given = gift(paths.seating, step, step.pool_in(deal), share, rank_in(step, deal), hand)
      prove dealt[hand] == deal[hand] & ~step.progress_before().ahead_of(hand)
      hand_moves_on(paths.holdings, paths.seating, step, hand, dealt[hand], given, deal[hand])
    }

    dealing_finds(graph, at + 1, more, deal)
  }
}

// The list has these indexes' deals, end to end.
pub spec fn are_written(graph: Graph, indexes: [i128], deals: [Cards]) -> Bool {
  every lane, index in indexes { is_in_lane(deals, lane, deal_at(graph, index)) }
}

pub spec fn have_deals(graph: Graph, indexes: [i128]) -> Bool {
  every index in indexes {
    graph.has(deal_at(graph, index)) and graph.index(deal_at(graph, index)) == index
  }
}
