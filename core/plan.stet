// Works out what each hand has to keep track of as it takes its share of each group.
//
// Between shares, all that matters about the cards dealt so far is how many have counted toward
// each limit, including each hand's size. Those counts are packed into a few words, called a state.
part proofs/plan

must only panic explicitly

import ./cards { Cards, lowest }
import ./counters { Counter, Terms, add_counters }
import ./evidence { Contradiction }
import ./fields { Group, assign_fields, have_fields, in_turn, left_at }
import ./grouping { Grouping }
import ./groups
import ./holdings { Holdings, OpenLimit, misses_held_before }
import ./limits { are_by_hand }
import ./steps { Progress, Seat, Step, are_seated, are_steps, is_step, none_may_hold, progress_at }

// The lists are flat, so that a plan takes few allocations.
pub data Plan {
  terms: Terms,
  // The hand that's in each seat.
  seating: List<Size> where it.size <= 64,
  steps: List<Step> = [],
  owners: List<Owner> = [],
  counters: List<Counter> = [],
  state_size: Size,
}

// A hand that may get some of a group, and the limits that its share counts toward. The hands from
// `first_hand` up to it may not.
pub data Owner { seat: Seat, hand: Size, first_hand: Size, first_counter: Size, end_counter: Size }

// A hand's seat if it has one, and where its limits are.
data Run { seat: Seat, start: Size, end: Size }

pub spec fn Plan.is_sound(self) -> Bool {
  opaque
  @terms.is_sound()
    and are_steps(@terms.holdings, @seating, @steps)
    and every step in @steps { has_owners(@terms, @seating, @owners, @counters, step) }
}

pub fn plan(take grouping: Grouping) -> Plan fails Contradiction {
  proved require grouping.is_sound(), are_by_hand(grouping.limits)
  claim if succeeds { result.is_sound() }
  claim if succeeds { result.terms.holdings.known == grouping.holdings.known }
  claim every deal: List<Cards> {
    grouping.accepts(deal) == (succeeds and result.terms.accept(deal))
  }

  spec sound = grouping
  Grouping { holdings, groups, limits } = take grouping
  turns = in_turn(groups, holdings.contested)

  (fields, state_size) = assign_fields(limits, turns, holdings.contested)
  (seating, runs) = seat_hands(holdings, limits)
  terms = Terms { holdings, limits, fields }
  var steps = List<Step>(), owners = List<Owner>(), counters = List<Counter>()
  for at, group in turns {
    invariant are_steps_to(terms.holdings, seating, steps, Progress {
      left: left_at(turns, at, sound.holdings.contested),
    })

    invariant left_at(turns, at, sound.holdings.contested) & ~sound.holdings.contested == 0
    invariant every step in steps { has_owners(terms, seating, owners, counters, step) }

    proof group_suits(sound, terms, group, at)
    spec (was_owners, was_counters) = (owners, counters)
    first_owner = owners.size
    add_owners(terms, proof_only(seating), runs, group, edit owners, edit counters)
    prove every step in steps { has_owners(terms, seating, owners, counters, step) } by {
      owners_are_kept(terms, seating, was_owners, was_counters, owners, counters, step)
    }

    if owners.size == first_owner {
      prove every deal: List<Cards> { not terms.holdings.admits(deal) } by {
        cards_need_owners(terms.holdings, group.cards, deal)
      }

      fail :card_has_no_owner(lowest(group.cards))
    }

    add_steps(
      terms,
      proof_only(seating),
      owners,
      proof_only(counters),
      group,
      first_owner,
      edit steps,
    )
  }

  Plan { terms, seating, steps, owners, counters, state_size }
}

// Returns the hand that's in each seat, and a run for each hand.
fn seat_hands(holdings: Holdings, limits: [OpenLimit]) -> (List<Size>, List<Run>) {
  proved require are_by_hand(limits)
  claim result.0.size <= 64,
    are_seated(holdings, result.0),
    are_runs(holdings, result.0, limits, result.1)

  var seating = List<Size>(), runs = List<Run>(), end: Size = 0
  runs.reserve_exact(holdings.open.size)
  for hand, open in holdings.open {
    invariant seating.size <= 64, runs.size == hand, end <= limits.size
    invariant every at, limit in limits { (limit.hand < hand) == (at < end) }

    start = end
    while end < limits.size and limits[end].hand == hand { end += 1 }

    if open != 0 and seating.size == 64 { panic("each seat needs one of 64 cards") }
    runs.push(Run { seat: if open == 0 { 0 } else { u8(seating.size) }, start, end })
    if open != 0 { seating.push(hand) }
  }

  (seating, runs)
}

fn add_owners(
  terms: Terms,
  seating: ProofOnly<List<Size>>,
  runs: [Run],
  group: Group,
  edit owners: List<Owner>,
  edit counters: List<Counter>,
) {
  proved require terms.is_sound(), terms.suit(group)
  proved require are_runs(terms.holdings, seating, terms.limits, runs)
  claim (old owners).is_prefix_of(owners), (old counters).is_prefix_of(counters)
  claim are_owners(terms, seating, counters, group, owners[(old owners).size..], 0, runs.size)

  var first_hand: Size = 0
  for hand, run in runs {
    spec added = owners[(old owners).size..]

    invariant first_hand == after_owners(added, added.size, 0), first_hand <= hand

    if terms.holdings.open[hand] & group.cards == 0 { continue }
    first_counter = counters.size
    add_counters(terms, group, hand, run.start, run.end, edit counters)
    owner = Owner { seat: run.seat, hand, first_hand, first_counter, end_counter: counters.size }
    owners.push(owner)
    first_hand = hand + 1
  }
}

// Adds the steps of a group, whose owners are the last ones.
fn add_steps(
  terms: Terms,
  seating: ProofOnly<List<Size>>,
  owners: [Owner],
  counters: ProofOnly<List<Counter>>,
  group: Group,
  first_owner: Size,
  edit steps: List<Step>,
) {
  require first_owner < owners.size
  spec holdings = terms.holdings

  proved require terms.suit(group)
  proved require are_owners(
    terms,
    seating,
    counters,
    group,
    owners[first_owner..],
    0,
    holdings.known.size,
  )
  proved require are_steps_to(holdings, seating, steps, Progress {
    left: group.cards | group.later,
  })

  proved require every step in steps { has_owners(terms, seating, owners, counters, step) }
  claim are_steps_to(holdings, seating, steps, Progress { left: group.later })
  claim every step in steps { has_owners(terms, seating, owners, counters, step) }

  hand_count = terms.holdings.known.size
  var at = first_owner
  loop {
    decreases owners.size - at

    step = step_for(group, owners, at, hand_count)
    proof step_is_sound(
      terms,
      seating,
      owners,
      counters,
      group,
      at,
      after_owners(owners[first_owner..], at - first_owner, 0),
    )
    proof one_more_step(holdings, seating, steps, step)
    steps.push(step)
    if step.closes_group { return }
    at += 1
  }
}

fn step_for(group: Group, owners: [Owner], at: Size, hand_count: Size) -> Step {
  require at < owners.size

  Owner { seat, hand, first_hand, .. } = owners[at]
  is_single_card = group.cards.count_ones() == 1
  closes_group = is_single_card or at + 2 >= owners.size
  Step {
    group: group.cards,
    later: group.later,
    is_single_card,
    seat,
    hand,
    last_hand: if not is_single_card and at + 2 == owners.size {
      owners[at + 1].hand
    } else {
      none
    },
    first_hand,
    end_hand: if closes_group { hand_count } else { min(hand + 1, hand_count) },
    closes_group,
    first_owner: at,
    end_owner: owners.size,
  }
}

// These are all the hands from `first` up to `end` that may get some of the group, in order.
pub spec fn are_owners(
  terms: Terms,
  seating: [Size],
  counters: [Counter],
  group: Group,
  owners: [Owner],
  first: Int,
  end: Int,
) -> Bool {
  (every at, owner in owners {
    is_owner(terms, seating, counters, group, owner)
      and owner.first_hand == after_owners(owners, at, first)
  }) and none_may_hold(terms.holdings, group.cards, after_owners(owners, owners.size, first), end)
}

// The hand that comes after the first `count` of the owners.
pub spec fn after_owners(owners: [Owner], count: Int, first: Int) -> Int {
  if 0 < count <= owners.size { owners[count - 1].hand + 1 } else { first }
}

pub spec fn is_owner(
  terms: Terms,
  seating: [Size],
  counters: [Counter],
  group: Group,
  owner: Owner,
) -> Bool {
  opaque
  owner.first_hand <= owner.hand < terms.holdings.open.size
    and owner.seat < seating.size
    and seating[owner.seat] == owner.hand
    and group.cards & ~terms.holdings.open[owner.hand] == 0
    and none_may_hold(terms.holdings, group.cards, owner.first_hand, owner.hand)
    and owner.first_counter <= owner.end_counter <= counters.size
    and terms.are_counters(group, owner.hand, counters[owner.first_counter..owner.end_counter])
}

pub spec fn has_owners(
  terms: Terms,
  seating: [Size],
  all: [Owner],
  counters: [Counter],
  step: Step,
) -> Bool {
  opaque
  if not (step.first_owner < step.end_owner <= all.size) { return false }
  owners = all[step.first_owner..step.end_owner]
  hand_count = terms.holdings.known.size
  terms.suit(step.turn())
    and are_owners(terms, seating, counters, step.turn(), owners, step.first_hand, hand_count)
    and owners[0].hand == step.hand
    and (step.is_single_card
      or (step.end_hand == (if owners.size <= 2 { hand_count } else { step.hand + 1 })
        and (owners.size <= 2 or step.end_hand < hand_count)
        and step.last_hand == if owners.size == 2 { owners[1].hand } else { none }))
}
