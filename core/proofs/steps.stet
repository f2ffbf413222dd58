part of steps

// What `are_steps` says about one of them.
pub proof fn step_at(holdings: Holdings, seating: [Size], steps: [Step], at: Int) {
  require are_steps(holdings, seating, steps), 0 <= at < steps.size
  claim holdings.is_sound(), are_seated(holdings, seating), is_step(holdings, seating, steps[at])
  claim progress_at(holdings, steps, at) == steps[at].progress_before()
}

// Hands that may hold none of a group leave its pool as it was.
pub proof fn pool_passes(holdings: Holdings, deal: [Cards], group: Cards, first: Int, end: Int) {
  require holdings.admits(deal), group & ~holdings.contested == 0, 0 <= first <= end <= deal.size
  require none_may_hold(holdings, group, first, end)
  claim pool_at(deal, group, end) == pool_at(deal, group, first)
  claim every hand in first..end { deal[hand] & group == 0 }

  if end > first {
    pool_passes(holdings, deal, group, first, end - 1)
    prove deal[end - 1] & holdings.contested & ~holdings.open[end - 1] == 0
    prove deal[end - 1] & group == 0
  }
}

// A hand's cards of a group come out of the pool.
pub proof fn pool_gives(holdings: Holdings, deal: [Cards], group: Cards, hand: Int) {
  require holdings.admits(deal), group & ~holdings.contested == 0, 0 <= hand < deal.size

  (pool, taken) = (pool_at(deal, group, hand), deal[hand] & group)
  claim taken & ~pool == 0, pool_at(deal, group, hand + 1) == pool & ~taken
  claim pool.count_ones() == taken.count_ones() + pool_at(deal, group, hand + 1).count_ones()

  prove every other in 0..hand { deal[other] & taken == 0 }

  misses_held_before(deal, hand, taken)
}

pub proof fn pool_runs_out(holdings: Holdings, deal: [Cards], group: Cards, first: Int) {
  require holdings.admits(deal), group & ~holdings.contested == 0, 0 <= first <= deal.size
  require none_may_hold(holdings, group, first, deal.size)
  claim pool_at(deal, group, first) == 0

  pool_passes(holdings, deal, group, first, deal.size)
}

// How a step that isn't for a single card divides its pool.
pub proof fn step_divides_pool(holdings: Holdings, seating: [Size], step: Step, deal: [Cards]) {
  require is_step(holdings, seating, step), holdings.admits(deal), not step.is_single_card

  (pool, taken) = (step.pool_in(deal), step.taken_in(deal))
  left = pool & ~taken
  claim step.hand < step.end_hand <= deal.size
  claim pool == pool_at(deal, step.group, step.hand), taken & ~pool == 0
  claim pool.count_ones() == taken.count_ones() + left.count_ones()
  claim left == pool_at(deal, step.group, step.hand + 1)
  claim if step.last_hand is some(last) {
    held_by(deal, last) & step.group == left and pool_at(deal, step.group, last) == left
  } else {
    pool_at(deal, step.group, step.end_hand) == left and (step.end_hand < deal.size or left == 0)
  }

  claim every hand in step.first_hand..step.end_hand {
    hand == step.hand or step.last_hand == hand or held_by(deal, hand) & step.group == 0
  }

  unfold is_step(holdings, seating, step)
  pool_passes(holdings, deal, step.group, step.first_hand, step.hand)
  pool_gives(holdings, deal, step.group, step.hand)
  if step.last_hand is some(last) {
    pool_passes(holdings, deal, step.group, step.hand + 1, last)
    pool_gives(holdings, deal, step.group, last)
    pool_passes(holdings, deal, step.group, last + 1, deal.size)
    pool_runs_out(holdings, deal, step.group, last + 1)
    last_takes_all(left, held_by(deal, last) & step.group)
  } else {
    pool_passes(holdings, deal, step.group, step.hand + 1, step.end_hand)
  }
}

proof fn last_takes_all(pool: Cards, taken: Cards) {
  require taken & ~pool == 0, pool & ~taken == 0
  claim taken == pool
}

pub proof fn one_card_is_whole(card: Cards, cards: Cards) {
  require card.count_ones() == 1
  claim cards & card == 0 or cards & card == card
  claim (cards & card).count_ones() == Int(cards & card != 0)
}

// A single card is in just one hand.
pub proof fn one_hand_has_card(
  holdings: Holdings,
  deal: [Cards],
  card: Cards,
  hand: Int,
  other: Int,
) {
  require holdings.admits(deal), card.count_ones() == 1, card & ~holdings.contested == 0
  require held_by(deal, hand) & card != 0
  claim held_by(deal, other) & card == if other == hand { card } else { 0 }
  claim card & ~holdings.open[hand] == 0

  one_card_is_whole(card, deal[hand])
  prove deal[hand] & holdings.contested & ~holdings.open[hand] == 0
  if other != hand and 0 <= other < deal.size {
    prove deal[hand] & deal[other] & holdings.contested == 0
  }
}

// The first hand that has any of these cards.
pub spec fn holder_of(deal: [Cards], cards: Cards) -> Int {
  claim 0 <= result <= deal.size

  deal.find_where(held => held & cards != 0) else deal.size
}

pub proof fn card_has_holder(holdings: Holdings, deal: [Cards], cards: Cards) {
  require holdings.admits(deal), cards != 0, cards & ~holdings.contested == 0
  claim holder_of(deal, cards) < deal.size, held_by(deal, holder_of(deal, cards)) & cards != 0

  misses_held_before(deal, deal.size, cards)
}

// The cards of which a hand is yet to get its share, before a step and after it.
pub proof fn cards_ahead(holdings: Holdings, seating: [Size], step: Step, hand: Int) {
  require is_step(holdings, seating, step), 0 <= hand < holdings.known.size
  claim step.progress_before().ahead_of(hand)
    == if hand < step.first_hand { step.later } else { step.group | step.later }
  claim step.progress_after(holdings.known.size).ahead_of(hand)
    == if hand < step.end_hand { step.later } else { step.group | step.later }

  prove (step.group | step.later) & ~step.group == step.later
}
