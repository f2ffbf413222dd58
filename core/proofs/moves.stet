part of moves

// The step settles this hand's share, and it may hold some of the group.
spec fn acts(plan: Plan, step: Step, hand: Int) -> Bool {
  step.first_hand <= hand < step.end_hand
    and hand < plan.terms.holdings.open.size
    and plan.terms.holdings.open[hand] & step.group != 0
}

spec fn cards_for(plan: Plan, step: Step, here: State, share: Int, hand: Int) -> Int {
  if step.is_single_card {
    return Int(0 <= share < plan.seating.size and plan.seating[share] == hand)
  }

  if hand == step.hand { share } else { here.pool - share }
}

// The owners between the step's own and this one take from `fewest` to `most` in all.
spec fn others_take(
  plan: Plan,
  step: Step,
  here: State,
  at: Int,
  fewest: Int,
  most: Int,
  is_stuck: Bool,
) -> Bool {
  opaque
  fewest >= 0
    and (at != step.first_owner + 1 or (fewest == 0 and most == 0))
    and (at != step.first_owner + 2
      or plan.terms.are_shares(
        step.turn(),
        hand_after(plan, step, at) - 1,
        here.words,
        fewest,
        most,
      ))
    and every deal: List<Cards> {
      if is_on_course(plan, step, here, deal) {
        not is_stuck and fewest <= taken_by_others(plan, step, at, deal) <= most
      }
    }
}

spec fn taken_by_others(plan: Plan, step: Step, at: Int, deal: [Cards]) -> Int {
  pool_at(deal, step.group, hand_after(plan, step, step.first_owner + 1)).count_ones()
    - pool_at(deal, step.group, hand_after(plan, step, at)).count_ones()
}

// Whether one owner's own limits let it take the single card, and whether they make it.
spec fn is_wish(plan: Plan, step: Step, here: State, at: Int, can: Bool, must: Bool) -> Bool {
  opaque
  hand = hand_after(plan, step, at + 1) - 1
  (not can or plan.terms.permit(step.turn(), hand, here.words, 1))
    and (must or plan.terms.permit(step.turn(), hand, here.words, 0))
    and every deal: List<Cards> {
      if is_on_course(plan, step, here, deal) {
        if choice_in(step, deal) == hand { can } else { not must }
      }
    }
}

spec fn any_of(bits: [u16; 64], first: Int, end: Int) -> u16 {
  if 0 <= first < end <= 64 { any_of(bits, first, end - 1) | bits[end - 1] } else { 0 }
}

// What a plan says about one of a step's owners.
pub proof fn owner_at(plan: Plan, step: Step, at: Int) {
  require is_planned(plan, step), at == step.first_owner or step.first_owner <= at < step.end_owner

  holdings = plan.terms.holdings
  hand_count = holdings.known.size
  owner = plan.owners[at]
  claim step.first_owner < step.end_owner <= plan.owners.size
  claim plan.terms.suit(step.turn()), plan.terms.is_sound()
  claim is_step(holdings, plan.seating, step), are_seated(holdings, plan.seating)
  claim step.first_hand <= hand_after(plan, step, at) <= owner.hand < hand_count
  claim owner.seat < plan.seating.size, plan.seating[owner.seat] == owner.hand
  claim step.group & ~holdings.open[owner.hand] == 0, holdings.open[owner.hand] & step.group != 0
  claim none_may_hold(holdings, step.group, hand_after(plan, step, at), owner.hand)
  claim if at + 1 == step.end_owner {
    none_may_hold(holdings, step.group, owner.hand + 1, hand_count)
  }

  claim owner.first_counter <= owner.end_counter <= plan.counters.size
  claim plan.terms.are_counters(
    step.turn(),
    owner.hand,
    plan.counters[owner.first_counter..owner.end_counter],
  )
  claim plan.owners[step.first_owner].hand == step.hand
  claim if step.is_single_card {
    step.first_hand == 0 and step.end_hand == hand_count and step.group.count_ones() == 1
  } else {
    step.closes_group == (step.end_owner - step.first_owner <= 2)
      and step.last_hand
        == if step.end_owner - step.first_owner == 2 {
          plan.owners[step.first_owner + 1].hand
        } else {
          none
        }
  }

  claim step.closes_group == (step.end_hand == hand_count), step.group & ~holdings.contested == 0

  unfold has_owners(plan.terms, plan.seating, plan.owners, plan.counters, step)
  prove is_owner(plan.terms, plan.seating, plan.counters, step.turn(), owner)
  if at > step.first_owner { owner_at(plan, step, at - 1) }
}

// A deal that's on course gives an owner a share in its range.
proof fn course_is_in_range(
  plan: Plan,
  step: Step,
  here: State,
  at: Int,
  fewest: Int,
  most: Int,
  deal: [Cards],
) {
  hand = hand_after(plan, step, at + 1) - 1

  require is_planned(plan, step), step.first_owner <= at < step.end_owner, deal.size <= 1 << 48
  require is_on_course(plan, step, here, deal),
    plan.terms.are_shares(step.turn(), hand, here.words, fewest, most)

  claim fewest <= (held_by(deal, hand) & step.group).count_ones() <= most
  claim plan.terms.holdings.admits(deal), here.pool == step.pool_in(deal).count_ones()

  owner_at(plan, step, at)
  unfold is_on_course(plan, step, here, deal)
}

proof fn owner_takes(plan: Plan, step: Step, at: Int, deal: [Cards]) {
  hand = hand_after(plan, step, at + 1) - 1

  require is_planned(plan, step),
    step.first_owner <= at < step.end_owner,
    plan.terms.holdings.admits(deal)

  claim pool_at(deal, step.group, hand_after(plan, step, at)).count_ones()
    == (held_by(deal, hand) & step.group).count_ones()
      + pool_at(deal, step.group, hand + 1).count_ones()
  claim if at + 1 == step.end_owner { pool_at(deal, step.group, hand + 1) == 0 }

  owner_at(plan, step, at)
  steps.pool_passes(plan.terms.holdings, deal, step.group, hand_after(plan, step, at), hand)
  steps.pool_gives(plan.terms.holdings, deal, step.group, hand)
  if at + 1 == step.end_owner {
    steps.pool_runs_out(plan.terms.holdings, deal, step.group, hand + 1)
  }
}

proof fn one_more_takes(
  plan: Plan,
  step: Step,
  here: State,
  at: Int,
  fewest_left: Int,
  most_left: Int,
  is_stuck: Bool,
  fewest: Int,
  most: Int,
) {
  require is_planned(plan, step), step.first_owner < at < step.end_owner, fewest >= 0
  require others_take(plan, step, here, at, fewest_left, most_left, is_stuck)
  require plan.terms.are_shares(
    step.turn(),
    hand_after(plan, step, at + 1) - 1,
    here.words,
    fewest,
    most,
  )
  claim others_take(
    plan,
    step,
    here,
    at + 1,
    fewest_left + fewest,
    most_left + most,
    is_stuck or fewest > most,
  )

  prove every deal: List<Cards> {
    if is_on_course(plan, step, here, deal) {
      fewest
        <= taken_by_others(plan, step, at + 1, deal) - taken_by_others(plan, step, at, deal)
        <= most
    }
  } by {
    course_is_in_range(plan, step, here, at, fewest, most, deal)
    owner_takes(plan, step, at, deal)
  }
}

// In a step that isn't for a single card, only its own hand acts, and any last one.
proof fn who_acts(plan: Plan, step: Step) {
  require is_planned(plan, step), not step.is_single_card
  claim every hand in 0..plan.terms.holdings.known.size {
    acts(plan, step, hand) == (hand == step.hand or step.last_hand == hand)
  }

  claim step.hand < plan.terms.holdings.known.size
  claim if step.last_hand is some(last) { step.hand < last < plan.terms.holdings.known.size }

  owner_at(plan, step, step.first_owner)
  if step.last_hand is not none { owner_at(plan, step, step.first_owner + 1) }
}

proof fn range_is_left(
  plan: Plan,
  step: Step,
  here: State,
  fewest_left: Int,
  most_left: Int,
  is_stuck: Bool,
  fewest: Int,
  most: Int,
) {
  require is_planned(plan, step), not step.is_single_card, fewest >= 0
  require others_take(plan, step, here, step.end_owner, fewest_left, most_left, is_stuck)
  require plan.terms.are_shares(step.turn(), step.hand, here.words, fewest, most)

  (lowest, highest) = (max(fewest, here.pool - most_left), min(most, here.pool - fewest_left))
  count = if is_stuck { 0 } else { max(highest - lowest + 1, 0) }
  claim is_range(plan, step, here, lowest, count)

  owner_at(plan, step, step.first_owner)
  who_acts(plan, step)
  unfold others_take(plan, step, here, step.end_owner, fewest_left, most_left, is_stuck)
  prove every share in lowest..lowest + count { is_allowed(plan, step, here, share) } by {
    counters.shares_are_permitted(
      plan.terms,
      step.turn(),
      step.hand,
      here.words,
      fewest,
      most,
      share,
    )
  }

  prove every deal: List<Cards> {
    if is_on_course(plan, step, here, deal) { lowest <= choice_in(step, deal) < lowest + count }
  } by {
    course_is_in_range(plan, step, here, step.first_owner, fewest, most, deal)
    owner_takes(plan, step, step.first_owner, deal)
    owner_takes(plan, step, step.end_owner - 1, deal)
    prove here.pool == choice_in(step, deal) + taken_by_others(plan, step, step.end_owner, deal)
  }
}

proof fn share_has_outcome(
  plan: Plan,
  step: Step,
  here: State,
  share: Int,
  between: [u64],
  words: [u64],
) {
  require is_planned(plan, step), not step.is_single_card
  require plan.terms.is_advanced(step.turn(), step.hand, here.words, share, here.words, between)
  require if step.last_hand is some(last) {
    plan.terms.is_advanced(step.turn(), last, here.words, here.pool - share, between, words)
  } else {
    words == between
  }

  claim is_outcome(plan, step, here, share, words)

  who_acts(plan, step)
}

// A single card goes to the hand that the deal chooses, and to no other.
pub proof fn choice_has_card(plan: Plan, step: Step, deal: [Cards], hand: Int) {
  require is_planned(plan, step), step.is_single_card, plan.terms.holdings.admits(deal)
  claim (held_by(deal, hand) & step.group).count_ones() == Int(choice_in(step, deal) == hand)
  claim 0 <= choice_in(step, deal) < deal.size
  claim plan.terms.holdings.open[choice_in(step, deal)] & step.group != 0

  owner_at(plan, step, step.first_owner)
  steps.card_has_holder(plan.terms.holdings, deal, step.group)
  steps.one_hand_has_card(plan.terms.holdings, deal, step.group, holder_of(deal, step.group), hand)
}

proof fn shares_are_wish(plan: Plan, step: Step, here: State, at: Int, fewest: Int, most: Int) {
  hand = hand_after(plan, step, at + 1) - 1

  require is_planned(plan, step), step.is_single_card, step.first_owner <= at < step.end_owner
  require plan.terms.are_shares(step.turn(), hand, here.words, fewest, most)

  (can, must) = (fewest <= 1 <= most, not (fewest <= 0 <= most))
  claim is_wish(plan, step, here, at, can, must)

  if can {
    counters.shares_are_permitted(plan.terms, step.turn(), hand, here.words, fewest, most, 1)
  }

  prove every deal: List<Cards> {
    if is_on_course(plan, step, here, deal) { fewest <= Int(choice_in(step, deal) == hand) <= most }
  } by {
    course_is_in_range(plan, step, here, at, fewest, most, deal)
    choice_has_card(plan, step, deal, hand)
  }
}

// The owners from `first` up to `end` either can all pass the card up, or one of them takes it.
proof fn wishes_add_up(
  plan: Plan,
  step: Step,
  here: State,
  can: [u16; 64],
  must: [u16; 64],
  lane: Int,
  first: Int,
  end: Int,
) {
  require is_planned(plan, step), step.is_single_card, 0 <= lane < row_size
  require 0 <= first <= end <= step.end_owner - step.first_owner <= 64
  require every at in 0..step.end_owner - step.first_owner {
    is_wish(
      plan,
      step,
      here,
      step.first_owner + at,
      has_bit(can[at], lane),
      has_bit(must[at], lane),
    )
  }

  (low, high) = (
    hand_after(plan, step, step.first_owner + first),
    hand_after(plan, step, step.first_owner + end),
  )
  claim low <= high
  claim if has_bit(any_of(must, first, end), lane) {
    every deal: List<Cards> {
      if is_on_course(plan, step, here, deal) { low <= choice_in(step, deal) < high }
    }
  } else {
    every hand in low..high {
      if acts(plan, step, hand) { plan.terms.permit(step.turn(), hand, here.words, 0) }
    }
  }

  if end > first {
    at = step.first_owner + end - 1
    wishes_add_up(plan, step, here, can, must, lane, first, end - 1)
    owner_at(plan, step, at)
    prove has_bit(any_of(must, first, end), lane)
      == (has_bit(any_of(must, first, end - 1), lane) or has_bit(must[end - 1], lane))
  }
}

proof fn wishes_give_verdict(
  plan: Plan,
  step: Step,
  here: State,
  can: [u16; 64],
  must: [u16; 64],
  lane: Int,
  at: Int,
) {
  count = step.end_owner - step.first_owner

  require is_planned(plan, step), step.is_single_card, 0 <= lane < row_size, 0 <= at < count <= 64
  require every each in 0..count {
    is_wish(
      plan,
      step,
      here,
      step.first_owner + each,
      has_bit(can[each], lane),
      has_bit(must[each], lane),
    )
  }

  (before, after) = (any_of(must, 0, at), any_of(must, at + 1, count))
  can_take = has_bit(can[at] & ~(before | after), lane)
  claim is_verdict(plan, step, here, step.first_owner + at, can_take)

  owner_at(plan, step, step.first_owner + at)
  owner_at(plan, step, step.end_owner - 1)
  owner = plan.owners[step.first_owner + at]
  wishes_add_up(plan, step, here, can, must, lane, 0, at)
  wishes_add_up(plan, step, here, can, must, lane, at + 1, count)
  prove can_take
    == (has_bit(can[at], lane) and not has_bit(before, lane) and not has_bit(after, lane))
  prove is_wish(
    plan,
    step,
    here,
    step.first_owner + at,
    has_bit(can[at], lane),
    has_bit(must[at], lane),
  )
  if can_take { prove is_allowed(plan, step, here, owner.seat) }
}

proof fn one_more_passes(plan: Plan, step: Step, from: [u64], at: Int, was: [u64], now: [u64]) {
  require is_planned(plan, step), step.is_single_card, step.first_owner <= at < step.end_owner
  require have_passed(plan, step, from, at, was)
  require plan.terms.is_advanced(step.turn(), hand_after(plan, step, at + 1) - 1, from, 0, was, now)
  claim have_passed(plan, step, from, at + 1, now)

  owner_at(plan, step, at)
}

proof fn card_has_outcome(
  plan: Plan,
  step: Step,
  here: State,
  at: Int,
  passed: [u64],
  words: [u64],
) {
  require is_planned(plan, step), step.is_single_card, step.first_owner <= at < step.end_owner
  require at < plan.owners.size, have_passed(plan, step, here.words, step.end_owner, passed)
  require plan.terms.is_advanced(step.turn(), plan.owners[at].hand, here.words, 1, passed, words)
  claim is_outcome(plan, step, here, plan.owners[at].seat, words)

  owner_at(plan, step, at)
  owner_at(plan, step, step.end_owner - 1)
}

// A deal that takes an allowed share is still tracked by the state that follows.
pub proof fn move_is_tracked(
  plan: Plan,
  step: Step,
  here: State,
  share: Int,
  words: [u64],
  deal: [Cards],
) {
  (terms, hand_count) = (plan.terms, plan.terms.holdings.known.size)
  after = step.progress_after(hand_count)

  require is_planned(plan, step),
    terms.holdings.admits(deal),
    gives(plan.seating, step, share, deal)
  require is_tracked(terms, step.progress_before(), here.words, deal),
    here.pool == step.pool_in(deal).count_ones()
  require is_allowed(plan, step, here, share), is_outcome(plan, step, here, share, words)

  claim is_tracked(terms, after, words, deal)

  prove every hand in 0..hand_count {
    terms.track(hand, after.ahead_of(hand), words, held_by(deal, hand))
  } by {
    hand_is_tracked(plan, step, here, share, words, deal, hand)
  }
}

proof fn hand_is_tracked(
  plan: Plan,
  step: Step,
  here: State,
  share: Int,
  words: [u64],
  deal: [Cards],
  hand: Size,
) {
  (terms, hand_count) = (plan.terms, plan.terms.holdings.known.size)
  (held, left) = (held_by(deal, hand), step.progress_before().ahead_of(hand))

  require is_planned(plan, step),
    terms.holdings.admits(deal),
    gives(plan.seating, step, share, deal)
  require is_tracked(terms, step.progress_before(), here.words, deal),
    here.pool == step.pool_in(deal).count_ones()
  require is_allowed(plan, step, here, share),
    is_outcome(plan, step, here, share, words),
    hand < hand_count

  claim terms.track(hand, step.progress_after(hand_count).ahead_of(hand), words, held)

  steps.cards_ahead(terms.holdings, plan.seating, step, hand)

  if acts(plan, step, hand) {
    share_is_given(plan, step, here, share, deal, hand)
    counters.taker_is_tracked(terms, step.turn(), hand, here.words, words, held)
  } else {
    counters.waiter_is_tracked(terms, step.turn(), hand, left, here.words, words, held)
    if step.first_hand <= hand < step.end_hand {
      counters.outsider_is_tracked(terms, step.turn(), hand, words, held)
    }
  }
}

proof fn share_is_given(
  plan: Plan,
  step: Step,
  here: State,
  share: Int,
  deal: [Cards],
  hand: Size,
) {
  require is_planned(plan, step),
    plan.terms.holdings.admits(deal),
    gives(plan.seating, step, share, deal)
  require here.pool == step.pool_in(deal).count_ones(), acts(plan, step, hand)
  claim (held_by(deal, hand) & step.group).count_ones() == cards_for(plan, step, here, share, hand)

  owner_at(plan, step, step.first_owner)
  if step.is_single_card {
    steps.one_hand_has_card(plan.terms.holdings, deal, step.group, plan.seating[share], hand)
  } else {
    who_acts(plan, step)
    steps.step_divides_pool(plan.terms.holdings, plan.seating, step, deal)
  }
}

pub proof fn step_is_planned(plan: Plan, at: Int) {
  require plan.is_sound(), 0 <= at < plan.steps.size
  claim is_planned(plan, plan.steps[at])
  claim steps.progress_at(plan.terms.holdings, plan.steps, at) == plan.steps[at].progress_before()
}

// Each of a group's owners has a later seat than the one before.
pub proof fn owners_are_few(plan: Plan, step: Step, at: Int) {
  require is_planned(plan, step), step.first_owner <= at < step.end_owner
  claim at < plan.owners.size, at - step.first_owner <= plan.owners[at].seat
  decreases at

  owner_at(plan, step, at)
  if at > step.first_owner {
    owners_are_few(plan, step, at - 1)
    owner_at(plan, step, at - 1)
  }
}
