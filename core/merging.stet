// Merges the limits that ask about the same contested cards of one hand. They may have been
// recorded on different cards, as when one counts a card that was received after the other.

must only panic explicitly

import ./cards { Cards }
import ./holdings { OpenLimit, meets }

type Subject = (Size, Cards, Cards, Cards, Cards, Cards, Cards)

// The result is sorted, so that nothing later can depend on the order of recording.
pub fn merge(take limits: List<OpenLimit>) -> List<OpenLimit> {
  claim every deal: List<Cards> { meets(deal, result) == meets(deal, old limits) }
  claim every one in result { has_minimum_among(one, old limits) }

  limits.sort_by(subject)
  var merged = List<OpenLimit>()
  merged.reserve_exact(limits.size)
  for at, limit in limits {
    invariant every deal: List<Cards> { meets(deal, merged) == meets(deal, limits[..at]) }

    if edit merged.last() is some(one) and are_alike(one, limit) {
      one.at_least = max(one.at_least, limit.at_least)
      one.at_most = min(one.at_most, limit.at_most)
    } else {
      merged.push(limit)
    }
  }

  merged
}

// A hand's size is on all of its cards, and so comes before its other limits.
fn subject(limit: OpenLimit) -> Subject {
  digits = if limit.scale is some(scale) { scale.digits } else { [0; 5] }
  (limit.hand, ~limit.cards, digits[0], digits[1], digits[2], digits[3], digits[4])
}

fn are_alike(a: OpenLimit, b: OpenLimit) -> Bool {
  a.hand == b.hand and a.cards == b.cards and a.scale == b.scale
}

pub spec fn has_minimum_among(one: OpenLimit, limits: [OpenLimit]) -> Bool {
  any limit in limits { are_alike(one, limit) and one.at_least == limit.at_least }
}
