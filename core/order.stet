// Chooses the order in which groups are dealt. Any order gives the same count, but a limit only
// multiplies the number of states while some of its cards have been dealt and some haven't.
import ./cards { Cards }
import ./groups { is_partition, splits_none }
import ./holdings { OpenLimit }
import ./scales { Points }

// Comparing every goal under every limit would take too long if there were thousands.
const most_goals = 64

// `open` has the contested cards that each hand may hold.
pub fn order_groups(edit groups: [Cards], limits: [OpenLimit], open: [Cards]) {
  claim is_reordered(groups, old groups)

  if limits.all(limit => limit.scale is none) {
    order_by_goals(edit groups, limits, open)
  } else {
    order_by_blocks(edit groups, limits)
  }
}

pub spec fn is_reordered(groups: [Cards], before: [Cards]) -> Bool {
  every cards: Cards {
    (if is_partition(before, cards) { is_partition(groups, cards) })
      and if splits_none(cards, before) { splits_none(cards, groups) }
  }
}

// Finishes one limit at a time. The rest of that limit's cards are the *goal*, and among its groups
// the next is the one that leaves the fewest states, by a rough estimate. Where limits on suits and
// on ranks cross, the estimate alone would take the kings of every suit first, which leaves all the
// suits' limits open at once.
fn order_by_goals(edit groups: [Cards], limits: [OpenLimit], open: [Cards]) {
  claim is_reordered(groups, old groups)

  var dealt: Cards = 0, goal: Cards = 0
  for at in 0..groups.size - 1 {
    if goal & ~dealt == 0 { goal = next_goal(limits, open, dealt) }
    dealt |= take_next(edit groups, at, group => rank_toward(goal, limits, dealt, group))
  }
}

// The best goal is the one that leaves the fewest states. Once only the hands' sizes are left to
// meet, it's all of the remaining cards.
fn next_goal(limits: [OpenLimit], open: [Cards], dealt: Cards) -> Cards {
  var goals = List<Cards>()
  for limit in limits {
    is_size = open.get(limit.hand) == limit.cards
    rest = limit.cards & ~dealt
    if rest != 0 and not is_size and goals.size < most_goals { goals.push_unique(rest) }
  }

  goals.min_by(goal => (estimate_states(limits, dealt | goal), goal)) else ~dealt
}

fn rank_toward(goal: Cards, limits: [OpenLimit], dealt: Cards, group: Cards) -> (Bool, F64, Cards) {
  if group & goal == 0 { return (true, 0.0, group) }
  (false, estimate_states(limits, dealt | group), group)
}

// Finishes one *block* at a time, which is what a group would be without points. The next block is
// the one that leaves the fewest states, by an estimate that ignores points. Points split each suit
// into small groups, and an estimate for each would take a few from every suit, which leaves all
// the suits' limits open at once.
fn order_by_blocks(edit groups: [Cards], limits: [OpenLimit]) {
  claim is_reordered(groups, old groups)

  on_numbers = limits.filter(limit => limit.scale is none)
  var dealt: Cards = 0
  for at in 0..groups.size - 1 {
    dealt |= take_next(edit groups, at, group => rank_by_block(limits, on_numbers, dealt, group))
  }
}

// A block's cheapest cards go first, so that its large group of plain cards multiplies the fewest
// states.
fn rank_by_block(
  limits: [OpenLimit],
  on_numbers: [OpenLimit],
  dealt: Cards,
  group: Cards,
) -> (Bool, F64, Points, Cards) {
  var block = u64.max_value(), worth: Points = 0
  for limit in limits {
    if limit.scale is some(scale) {
      worth = max(worth, scale.points(group & (0 -% group)))
    } else {
      block &= if limit.cards & group != 0 { limit.cards } else { ~limit.cards }
    }
  }

  (block & dealt == 0, estimate_states(on_numbers, dealt | block), worth, group)
}

// Swaps the lowest ranked of the groups from `at` on into that place, and returns it.
inline fn take_next<Rank: Ordered>(
  edit groups: [Cards],
  at: Size,
  rank: fn(Cards) -> Rank,
) -> Cards {
  require at < groups.size
  claim is_reordered(groups, old groups)

  best = groups[at..].find_min_by(rank) else panic("a group is left")
  groups.swap(at, at + best)
  groups[at]
}

// None of the limits may be on points.
fn estimate_states(limits: [OpenLimit], dealt: Cards) -> F64 {
  var states = 1.0
  for limit in limits { states *= F64(distinct_counts(limit, dealt)) }
  states
}

// How many values the limit's counter can have once these cards have been dealt.
fn distinct_counts(limit: OpenLimit, dealt: Cards) -> Int {
  later = (limit.cards & ~dealt).count_ones()
  lowest = max(limit.at_least - later, 0)
  highest = min(limit.at_most, (limit.cards & dealt).count_ones())

  // The counts that settle the limit are all stored as one.
  merged = max(min(highest, limit.at_most - later) - limit.at_least, 0)
  highest - lowest + 1 - merged
}
