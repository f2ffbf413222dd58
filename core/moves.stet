// Works out the shares that a step can give and the states that they lead to, for a row of states.
part proofs/moves

must only panic explicitly

import masks
import ./cards { Cards }
import ./counters { Terms }
import ./fields { Counts, Group, are_pools, are_small }
import ./holdings { held_by }
import ./paths { gives, is_share }
import ./plan { Plan, has_owners, is_owner }
import ./states { Row, State, lane_of, row_size }
import ./steps { Progress, Step, are_seated, holder_of, is_step, none_may_hold, pool_at }

pub spec fn is_planned(plan: Plan, step: Step) -> Bool {
  opaque
  plan.terms.is_sound()
    and are_seated(plan.terms.holdings, plan.seating)
    and is_step(plan.terms.holdings, plan.seating, step)
    and has_owners(plan.terms, plan.seating, plan.owners, plan.counters, step)
}

// The words have all that matters about the deal's cards that have been dealt by then.
pub spec fn is_tracked(terms: Terms, progress: Progress, words: [u64], deal: [Cards]) -> Bool {
  opaque
  every hand in 0..terms.holdings.known.size {
    terms.track(hand, progress.ahead_of(hand), words, held_by(deal, hand))
  }
}

// The deal fits, and is in this state as the step begins.
pub spec fn is_on_course(plan: Plan, step: Step, here: State, deal: [Cards]) -> Bool {
  opaque
  plan.terms.accept(deal)
    and is_tracked(plan.terms, step.progress_before(), here.words, deal)
    and here.pool == step.pool_in(deal).count_ones()
}

// What a step decides: how many cards its hand takes, or which hand takes its single card.
pub spec fn choice_in(step: Step, deal: [Cards]) -> Int {
  opaque
  if step.is_single_card { holder_of(deal, step.group) } else { step.taken_in(deal).count_ones() }
}

// No deal that fits makes a choice from `low` up to `high` in this state.
pub spec fn are_needless(plan: Plan, step: Step, here: State, low: Int, high: Int) -> Bool {
  every deal: List<Cards> {
    if is_on_course(plan, step, here, deal) { not (low <= choice_in(step, deal) < high) }
  }
}

// The step can give this share without breaking a limit.
pub spec fn is_allowed(plan: Plan, step: Step, here: State, share: Int) -> Bool {
  opaque
  is_share(plan.terms.holdings, plan.seating, step, here.pool, share)
    and every hand in 0..plan.terms.holdings.known.size {
      if acts(plan, step, hand) {
        plan.terms.permit(step.turn(), hand, here.words, cards_for(plan, step, here, share, hand))
      }
    }
}

// These are the state's words once the step has given this share.
pub spec fn is_outcome(plan: Plan, step: Step, here: State, share: Int, words: [u64]) -> Bool {
  opaque
  every hand in 0..plan.terms.holdings.known.size {
    view = plan.terms.view(step.turn(), hand, words)
    if acts(plan, step, hand) {
      plan.terms.record(
        step.turn(),
        hand,
        here.words,
        cards_for(plan, step, here, share, hand),
        view,
      )
    } else {
      view == plan.terms.view(step.turn(), hand, here.words)
    }
  }
}

// The `count` shares from `lowest` on are allowed, and no deal needs another.
pub spec fn is_range(plan: Plan, step: Step, here: State, lowest: Int, count: Int) -> Bool {
  opaque
  (every share in lowest..lowest + count { is_allowed(plan, step, here, share) })
    and every deal: List<Cards> {
      if is_on_course(plan, step, here, deal) { lowest <= choice_in(step, deal) < lowest + count }
    }
}

pub spec fn state_in(rows: [Row], pools: Counts, lane: Int) -> State {
  require 0 <= lane < row_size

  State { words: lane_of(rows, lane), pool: pools[lane] }
}

// Returns the lowest share that the step's hand can take from each pool, and how many shares it can
// choose from.
pub inline fn share_ranges(
  plan: Plan,
  step: Step,
  before: [Row],
  pools: Counts,
) -> (Counts, Counts) {
  proved require is_planned(plan, step), not step.is_single_card
  proved require are_pools(pools)
  claim every lane in 0..row_size { 0 <= result.0[lane] <= 300_000 and 0 <= result.1[lane] <= 65 }
  claim every lane in 0..row_size {
    is_range(plan, step, state_in(before, pools, lane), result.0[lane], result.1[lane])
  }

  // The share has to leave a pool that the other owners can take between them.
  var fewest_left = [i32(0); row_size]
  var most_left = [i32(0); row_size]
  var is_stuck = [i32(0); row_size]
  proof owner_at(plan, step, step.first_owner)

  proof owners_are_few(plan, step, step.end_owner - 1)
  for at in step.first_owner + 1..step.end_owner {
    invariant every lane in 0..row_size {
      0 <= fewest_left[lane] <= 4096 * (at - step.first_owner)
        and -4096 * (at - step.first_owner) <= most_left[lane] <= 255 * (at - step.first_owner)
    }

    invariant every lane in 0..row_size {
      others_take(
        plan,
        step,
        state_in(before, pools, lane),
        at,
        fewest_left[lane],
        most_left[lane],
        is_stuck[lane] != 0,
      )
    }

    (fewest, most) = shares_of(plan, step, at, before)
    spec (was_fewest, was_most, was_stuck) = (fewest_left, most_left, is_stuck)
    for lane in 0..row_size {
      fewest_left[lane] += fewest[lane]
      most_left[lane] += most[lane]
      is_stuck[lane] = if fewest[lane] > most[lane] { 1 } else { is_stuck[lane] }
    }

    prove every lane in 0..row_size {
      others_take(
        plan,
        step,
        state_in(before, pools, lane),
        at + 1,
        fewest_left[lane],
        most_left[lane],
        is_stuck[lane] != 0,
      )
    } by {
      one_more_takes(
        plan,
        step,
        state_in(before, pools, lane),
        at,
        was_fewest[lane],
        was_most[lane],
        was_stuck[lane] != 0,
        fewest[lane],
        most[lane],
      )
    }
  }

  (own_fewest, own_most) = shares_of(plan, step, step.first_owner, before)
  var lowest = [i32(0); row_size], counts = [i32(0); row_size]
  for lane in 0..row_size {
    lowest[lane] = max(own_fewest[lane], pools[lane] - most_left[lane])
    highest = min(own_most[lane], pools[lane] - fewest_left[lane])
    counts[lane] = if is_stuck[lane] == 0 { max(highest - lowest[lane] + 1, 0) } else { 0 }
    proof range_is_left(
      plan,
      step,
      state_in(before, pools, lane),
      fewest_left[lane],
      most_left[lane],
      is_stuck[lane] != 0,
      own_fewest[lane],
      own_most[lane],
    )
  }

  (lowest, counts)
}

// Writes the states that follow once the step's hand has taken these shares.
pub inline fn take_shares(
  plan: Plan,
  step: Step,
  before: [Row],
  pools: Counts,
  shares: Counts,
  edit after: [Row],
) {
  require before.size == after.size
  proved require is_planned(plan, step), not step.is_single_card
  proved require are_pools(pools), every share in shares { 0 <= share <= 350_000 }
  claim every lane in 0..row_size {
    is_outcome(plan, step, state_in(before, pools, lane), shares[lane], lane_of(after, lane))
  }

  proof owner_at(plan, step, step.first_owner)
  copy_rows(before, edit after)
  advance(plan, step, step.first_owner, before, shares, edit after)
  spec between = after
  if step.last_hand is not none {
    var left = [i32(0); row_size]
    for lane in 0..row_size { left[lane] = pools[lane] - shares[lane] }
    advance(plan, step, step.first_owner + 1, before, left, edit after)
  }

  prove every lane in 0..row_size {
    is_outcome(plan, step, state_in(before, pools, lane), shares[lane], lane_of(after, lane))
  } by {
    share_has_outcome(
      plan,
      step,
      state_in(before, pools, lane),
      shares[lane],
      lane_of(between, lane),
      lane_of(after, lane),
    )
  }
}

// Returns a mask for each of a single card's owners, with a bit for each state in which it can take
// the card.
pub inline fn card_takers(plan: Plan, step: Step, before: [Row], pools: Counts) -> [u16; 64] {
  proved require is_planned(plan, step), step.is_single_card
  claim step.end_owner - step.first_owner <= 64
  claim every at in step.first_owner..step.end_owner {
    every lane in 0..row_size {
      is_verdict(
        plan,
        step,
        state_in(before, pools, lane),
        at,
        has_bit(result[at - step.first_owner], lane),
      )
    }
  }

  proof owner_at(plan, step, step.first_owner)
  proof owners_are_few(plan, step, step.end_owner - 1)
  owner_count = step.end_owner - step.first_owner
  var can_take = [u16(0); 64], must_take = [u16(0); 64]
  for at in 0..owner_count {
    invariant at <= 64
    invariant every done in 0..at {
      every lane in 0..row_size {
        is_wish(
          plan,
          step,
          state_in(before, pools, lane),
          step.first_owner + done,
          has_bit(can_take[done], lane),
          has_bit(must_take[done], lane),
        )
      }
    }

    (fewest, most) = shares_of(plan, step, step.first_owner + at, before)
    can = masks.bitmask_x16(lane => (fewest[lane] <= 1) & (most[lane] >= 1))
    must = masks.bitmask_x16(lane => (fewest[lane] > 0) | (most[lane] < 0))
    prove every lane in 0..row_size {
      is_wish(
        plan,
        step,
        state_in(before, pools, lane),
        step.first_owner + at,
        has_bit(can, lane),
        has_bit(must, lane),
      )
    } by {
      shares_are_wish(
        plan,
        step,
        state_in(before, pools, lane),
        step.first_owner + at,
        fewest[lane],
        most[lane],
      )
    }

    (can_take[at], must_take[at]) = (can, must)
  }

  spec could_take = can_take
  yield_to_others(owner_count, must_take, edit can_take)
  prove every at in step.first_owner..step.end_owner {
    every lane in 0..row_size {
      is_verdict(
        plan,
        step,
        state_in(before, pools, lane),
        at,
        has_bit(can_take[at - step.first_owner], lane),
      )
    }
  } by {
    wishes_give_verdict(
      plan,
      step,
      state_in(before, pools, lane),
      could_take,
      must_take,
      lane,
      at - step.first_owner,
    )
  }

  can_take
}

// An owner can't take the card in a state where another has to.
inline fn yield_to_others(count: Size, must_take: [u16; 64], edit can_take: [u16; 64]) {
  require count <= 64
  claim every at in 0..count {
    can_take[at]
      == (old can_take)[at] & ~(any_of(must_take, 0, at) | any_of(must_take, at + 1, count))
  }

  var one_must: u16 = 0, two_must: u16 = 0
  for at in 0..count {
    invariant one_must == any_of(must_take, 0, at), two_must & ~one_must == 0
    invariant every done in 0..at {
      any_of(must_take, 0, done) | any_of(must_take, done + 1, at)
          == two_must | (one_must & ~must_take[done])
        and must_take[done] & ~one_must == 0
    }

    two_must |= one_must & must_take[at]
    one_must |= must_take[at]
  }

  for at in 0..count { can_take[at] &= ~(two_must | (one_must & ~must_take[at])) }
}

// Whether the owner can take the single card. If not, no deal gives it to that hand.
pub spec fn is_verdict(plan: Plan, step: Step, here: State, at: Int, can_take: Bool) -> Bool {
  opaque
  if not (0 <= at < plan.owners.size) { return false }
  owner = plan.owners[at]
  if can_take {
    is_allowed(plan, step, here, owner.seat)
  } else {
    are_needless(plan, step, here, owner.hand, owner.hand + 1)
  }
}

// Writes the states that follow if every owner passes up the single card.
pub inline fn pass_card(plan: Plan, step: Step, before: [Row], edit passed: [Row]) {
  require before.size == passed.size
  proved require is_planned(plan, step), step.is_single_card
  claim every lane in 0..row_size {
    have_passed(plan, step, lane_of(before, lane), step.end_owner, lane_of(passed, lane))
  }

  copy_rows(before, edit passed)

  for at in step.first_owner..step.end_owner {
    spec was = passed
    advance(plan, step, at, before, [0; row_size], edit passed)
    prove every lane in 0..row_size {
      have_passed(plan, step, lane_of(before, lane), at + 1, lane_of(passed, lane))
    } by {
      one_more_passes(
        plan,
        step,
        lane_of(before, lane),
        at,
        lane_of(was, lane),
        lane_of(passed, lane),
      )
    }
  }
}

// The words record that the owners before this one each get nothing.
pub spec fn have_passed(plan: Plan, step: Step, from: [u64], at: Int, words: [u64]) -> Bool {
  opaque
  every hand in 0..plan.terms.holdings.known.size {
    view = plan.terms.view(step.turn(), hand, words)
    if hand < hand_after(plan, step, at) and acts(plan, step, hand) {
      plan.terms.record(step.turn(), hand, from, 0, view)
    } else {
      view == plan.terms.view(step.turn(), hand, from)
    }
  }
}

// Writes the states that follow if this owner takes the card after all.
pub inline fn take_card(
  plan: Plan,
  step: Step,
  at: Size,
  before: [Row],
  pools: Counts,
  passed: [Row],
  edit after: [Row],
) {
  require passed.size == after.size
  proved require is_planned(plan, step),
    step.is_single_card,
    step.first_owner <= at < step.end_owner
  proved require every lane in 0..row_size {
    have_passed(plan, step, lane_of(before, lane), step.end_owner, lane_of(passed, lane))
  }

  claim at < plan.owners.size
  claim every lane in 0..row_size {
    is_outcome(
      plan,
      step,
      state_in(before, pools, lane),
      plan.owners[at].seat,
      lane_of(after, lane),
    )
  }

  copy_rows(passed, edit after)
  advance(plan, step, at, before, [1; row_size], edit after)
  prove every lane in 0..row_size {
    is_outcome(
      plan,
      step,
      state_in(before, pools, lane),
      plan.owners[at].seat,
      lane_of(after, lane),
    )
  } by {
    card_has_outcome(
      plan,
      step,
      state_in(before, pools, lane),
      at,
      lane_of(passed, lane),
      lane_of(after, lane),
    )
  }
}

inline fn shares_of(plan: Plan, step: Step, at: Size, states: [Row]) -> (Counts, Counts) {
  proved require is_planned(plan, step), step.first_owner <= at < step.end_owner
  claim at < plan.owners.size
  claim every lane in 0..row_size {
    0 <= result.0[lane] <= 4096 and -4096 <= result.1[lane] <= 64
  }

  claim every lane in 0..row_size {
    plan.terms.are_shares(
      step.turn(),
      plan.owners[at].hand,
      lane_of(states, lane),
      result.0[lane],
      result.1[lane],
    )
  }

  owner = plan.owners[at]
  own = plan.counters[owner.first_counter..owner.end_counter]
  counters.shares(
    plan.terms,
    Group { cards: step.group, later: step.later },
    owner.hand,
    own,
    states,
  )
}

inline fn advance(
  plan: Plan,
  step: Step,
  at: Size,
  before: [Row],
  shares: Counts,
  edit after: [Row],
) {
  proved require is_planned(plan, step), step.first_owner <= at < step.end_owner, are_small(shares)
  claim at < plan.owners.size
  claim every lane in 0..row_size {
    plan.terms.is_advanced(
      step.turn(),
      plan.owners[at].hand,
      lane_of(before, lane),
      shares[lane],
      lane_of(old after, lane),
      lane_of(after, lane),
    )
  }

  owner = plan.owners[at]
  own = plan.counters[owner.first_counter..owner.end_counter]
  group = Group { cards: step.group, later: step.later }
  counters.advance(plan.terms, group, owner.hand, own, before, shares, edit after)
}

inline fn copy_rows(from: [Row], edit to: [Row]) {
  require from.size == to.size
  claim to == from

  for word, row in from { to[word] = row }
}

// The first hand after those of the owners before this one.
pub spec fn hand_after(plan: Plan, step: Step, at: Int) -> Int {
  if step.first_owner < at <= plan.owners.size {
    plan.owners[at - 1].hand + 1
  } else {
    step.first_hand
  }
}
