// Chooses the order in which groups are dealt. Any order gives the same count, but a limit only
// multiplies the number of states while some of its cards have been dealt and some haven't.
import ./cards { Cards }
import ./groups { is_partition, splits_none }
import ./holdings { OpenLimit }

// Takes next whichever group leaves the fewest states, by a rough estimate.
pub fn order_groups(edit groups: [Cards], limits: [OpenLimit]) {
  claim is_reordered(groups, old groups)

  var dealt: Cards = 0
  for at in 0..groups.size - 1 {
    invariant is_reordered(groups, old groups)

    best = groups[at..].find_min_by(group => estimate_states(limits, dealt | group))
      else panic("a group is left")
    groups.swap(at, at + best)
    dealt |= groups[at]
  }
}

pub spec fn is_reordered(groups: [Cards], before: [Cards]) -> Bool {
  every cards: Cards {
    (if is_partition(before, cards) { is_partition(groups, cards) })
      and if splits_none(cards, before) { splits_none(cards, groups) }
  }
}

fn estimate_states(limits: [OpenLimit], dealt: Cards) -> F64 {
  var states = 1.0
  for limit in limits { states *= F64(distinct_counts(limit, dealt)) }
  states
}

// How many values the limit's counter can have once these cards have been dealt.
fn distinct_counts(limit: OpenLimit, dealt: Cards) -> Int {
  later = limit.count(~dealt)
  lowest = max(limit.at_least - later, 0)
  highest = min(limit.at_most, limit.count(dealt))

  // The counts that settle the limit are all stored as one.
  merged = max(min(highest, limit.at_most - later) - limit.at_least, 0)
  highest - lowest + 1 - merged
}
