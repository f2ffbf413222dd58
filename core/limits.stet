// Combines the limits that are on the same hand and the same cards. If no deal can meet them,
// they're then named as one.

must only panic explicitly

import ./cards { Cards }
import ./evidence { Limit, have_clash, obeys }

pub fn combine(limits: [Limit]) -> List<Limit> {
  claim every a in 0..result.size {
    every b in 0..a { subject(result[a]) != subject(result[b]) }
  }

  claim every limit in limits {
    any one in result { implies(one, limit) }
  }

  claim every one in result { has_ends_among(one, limits) }
  claim every deal: List<Cards> { obeys(deal, result) == obeys(deal, limits) }
  claim if have_clash(limits) {
    any one in result { one.at_least > one.at_most }
  }

  var combined = Map<(Size, Cards), Limit>()
  combined.reserve(limits.size)
  for at, limit in limits {
    invariant every key, one in combined { key == subject(one) and has_ends_among(one, limits) }
    invariant every done in limits[..at] {
      combined.get(subject(done)) is some(one) and implies(one, done)
    }

    edit one = combined.get_or_insert(subject(limit), limit)
    one.at_least = max(one.at_least, limit.at_least)
    one.at_most = min(one.at_most, limit.at_most)
  }

  combined.values()
}

fn subject(limit: Limit) -> (Size, Cards) { (limit.hand, limit.cards) }

spec fn implies(one: Limit, other: Limit) -> Bool {
  subject(one) == subject(other) and one.at_least >= other.at_least and one.at_most <= other.at_most
}

spec fn has_ends_among(one: Limit, limits: [Limit]) -> Bool {
  (any limit in limits {
    subject(limit) == subject(one) and limit.at_least == one.at_least
  })
    and any limit in limits {
      subject(limit) == subject(one) and limit.at_most == one.at_most
    }
}
