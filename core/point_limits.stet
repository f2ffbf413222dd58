// Combines the point limits that are on the same hand and the same scale, as limits.stet does for
// limits on numbers of cards.

must only panic explicitly

import ./cards { Cards }
import ./evidence { PointLimit, have_point_clash, obeys_points }

type Subject = (Size, Cards, Cards, Cards, Cards, Cards)

// The result is sorted, so that a limit that adds nothing can't change which one is named.
pub fn combine(limits: [PointLimit]) -> List<PointLimit> {
  claim every limit in limits {
    any one in result { implies(one, limit) }
  }

  claim every one in result { has_ends_among(one, limits) }
  claim every deal: List<Cards> { obeys_points(deal, result) == obeys_points(deal, limits) }
  claim if have_point_clash(limits) {
    any one in result { one.at_least > one.at_most }
  }

  var combined = Map<Subject, PointLimit>()
  for at, limit in limits {
    invariant every key, one in combined { key == subject(one) and has_ends_among(one, limits) }
    invariant every done in limits[..at] {
      combined.get(subject(done)) is some(one) and implies(one, done)
    }

    edit one = combined.get_or_insert(subject(limit), limit)
    one.at_least = max(one.at_least, limit.at_least)
    one.at_most = min(one.at_most, limit.at_most)
  }

  combined.values().sorted_by(subject)
}

fn subject(limit: PointLimit) -> Subject {
  digits = limit.scale.digits
  (limit.hand, digits[0], digits[1], digits[2], digits[3], digits[4])
}

spec fn implies(one: PointLimit, other: PointLimit) -> Bool {
  subject(one) == subject(other) and one.at_least >= other.at_least and one.at_most <= other.at_most
}

spec fn has_ends_among(one: PointLimit, limits: [PointLimit]) -> Bool {
  (any limit in limits {
    subject(limit) == subject(one) and limit.at_least == one.at_least
  })
    and any limit in limits {
      subject(limit) == subject(one) and limit.at_most == one.at_most
    }
}
