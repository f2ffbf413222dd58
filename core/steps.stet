// The order of dealing. A step gives one hand its share of a group, and the group's cards that
// aren't dealt yet are called the pool. A group of one card has just one step, which chooses its
// owner.
part proofs/steps

import ./cards { Cards }
import ./fields { Group }
import ./holdings { Holdings, held_before, held_by, misses_held_before }

// The hands that still need cards are numbered in order. Each needs at least one, so there can't be
// more than 64, however many hands there are.
pub type Seat = u8 where it < 64

pub data Step {
  group: Cards,
  // The cards of the groups after this one.
  later: Cards,
  is_single_card: Bool,
  seat: Seat,
  hand: Size,
  // In a group's last step, its last owner, who gets the rest of the pool.
  last_hand: Size?,
  // The step settles what these hands get of the group. For most of them that's nothing.
  first_hand: Size,
  end_hand: Size,
  closes_group: Bool,
  // Where the plan has the group's owners that haven't had their share.
  first_owner: Size,
  end_owner: Size,
}

pub inline fn Step.opens_group(self) -> Bool { @first_hand == 0 }

pub spec fn Step.turn(self) -> Group { Group { cards: @group, later: @later } }

// `seating` has the hand that's in each seat.
pub spec fn are_seated(holdings: Holdings, seating: [Size]) -> Bool {
  (every hand in seating { hand < holdings.known.size }) and every a in 0..seating.size {
    every b in 0..a { seating[b] < seating[a] }
  }
}

// The steps deal every contested card, and offer it to every hand that may hold it.
pub spec fn are_steps(holdings: Holdings, seating: [Size], steps: [Step]) -> Bool {
  opaque
  holdings.is_sound()
    and are_seated(holdings, seating)
    and progress_at(holdings, steps, steps.size) == Progress { left: 0 }
    and every at, step in steps {
      is_step(holdings, seating, step) and step.goes_on_from(progress_at(holdings, steps, at))
    }
}

pub spec fn is_step(holdings: Holdings, seating: [Size], step: Step) -> Bool {
  opaque
  hand_count = holdings.known.size
  step.group != 0
    and step.group & step.later == 0
    and (step.group | step.later) & ~holdings.contested == 0
    and step.is_single_card == (step.group.count_ones() == 1)
    and step.first_hand <= step.hand < step.end_hand <= hand_count
    and step.closes_group == (step.end_hand == hand_count)
    and step.seat < seating.size
    and seating[step.seat] == step.hand
    and step.group & ~holdings.open[step.hand] == 0
    and if step.is_single_card {
      step.first_hand == 0 and step.end_hand == hand_count and step.last_hand is none
    } else {
      none_may_hold(holdings, step.group, step.first_hand, step.hand)
        and if step.last_hand is some(last) {
          step.hand < last < step.end_hand == hand_count
            and step.group & ~holdings.open[last] == 0
            and none_may_hold(holdings, step.group, step.hand + 1, last)
            and none_may_hold(holdings, step.group, last + 1, hand_count)
        } else {
          none_may_hold(holdings, step.group, step.hand + 1, step.end_hand)
        }
    }
}

pub spec fn none_may_hold(holdings: Holdings, group: Cards, first: Int, end: Int) -> Bool {
  every hand, open in holdings.open {
    if first <= hand < end { open & group == 0 }
  }
}

// How far dealing has got. The hands before `next_hand` have had their shares of `group`, which is
// among the cards that are `left`. Between groups, both of those are 0.
pub spec data Progress { left: Cards, group: Cards = 0, next_hand: Int = 0 }

pub spec fn progress_at(holdings: Holdings, steps: [Step], at: Int) -> Progress {
  if 0 < at <= steps.size {
    steps[at - 1].progress_after(holdings.known.size)
  } else {
    Progress { left: holdings.contested }
  }
}

pub spec fn Step.progress_after(self, hand_count: Int) -> Progress {
  if @end_hand == hand_count { return Progress { left: @later } }
  Progress { left: @group | @later, group: @group, next_hand: @end_hand }
}

pub spec fn Step.progress_before(self) -> Progress {
  Progress {
    left: @group | @later,
    group: if @first_hand == 0 { 0 } else { @group },
    next_hand: @first_hand,
  }
}

pub spec fn Step.goes_on_from(self, progress: Progress) -> Bool { progress == @progress_before() }

// The cards of which the hand is yet to get its share.
pub spec fn Progress.ahead_of(self, hand: Int) -> Cards {
  if hand < @next_hand { @left & ~@group } else { @left }
}

// The group's cards that no earlier hand has.
pub spec fn pool_at(deal: [Cards], group: Cards, hand: Int) -> Cards {
  group & ~held_before(deal, hand)
}

pub spec fn Step.pool_in(self, deal: [Cards]) -> Cards { pool_at(deal, @group, @first_hand) }

pub spec fn Step.taken_in(self, deal: [Cards]) -> Cards { held_by(deal, @hand) & @group }

// The size of the step's pool, if the step before it left this many cards of its group.
pub spec fn Step.pool_size(self, left: Int) -> Int {
  if @opens_group() { @group.count_ones() } else { left }
}

pub spec fn Step.left_after(self, pool: Int, share: Int) -> Int {
  if @closes_group { 0 } else { pool - share }
}
