// Makes one limit of those that have the same subject, and puts limits in order.
//
// There are two rounds of combining. The first is of the limits as they were recorded, so that a
// clash can be named in the caller's own terms. The second comes once the known cards are set
// aside. More limits are alike by then, as when one counts a card that was received after the
// other, but none is one that the caller would know, so a clash only says that no deal fits.
//
// No order changes which deals fit, but each decides something that a caller sees:
// - The first round's decides which limit is named, if several are at fault.
// - The second round's is the one in which groups are split and ordered. It goes by subject, so
//   that no index, draw or size of table can depend on the order of recording.
// - `sort_for_counting` then gives the order in which each hand's limits are followed, which
//   decides how soon a dead end is seen, and so the size of the table.
part proofs/limits

must only panic explicitly

import ./cards { Cards, Count }
import ./evidence { Limit, PointLimit, have_clash, have_point_clash, obeys, obeys_points }
import ./holdings { OpenLimit, meets }
import ./scales { Points, Scale }

// The first round, for limits on numbers of cards. They stay in the order of recording.
pub fn combine_recorded(limits: [Limit]) -> List<Limit> {
  claim are_combined(result, limits), have_own_subjects(result)
  claim every deal: List<Cards> { obeys(deal, result) == obeys(deal, limits) }
  claim if have_clash(limits) {
    any one in result { one.at_least > one.at_most }
  }

  combine(limits)
}

// The first round, for point limits. They're sorted, so that one that adds nothing can't change
// which is named.
pub fn combine_points(limits: [PointLimit]) -> List<PointLimit> {
  claim are_combined(result, limits)
  claim every deal: List<Cards> { obeys_points(deal, result) == obeys_points(deal, limits) }
  claim if have_point_clash(limits) {
    any one in result { one.at_least > one.at_most }
  }

  var combined = combine(limits)
  combined.sort_by(limit => limit.subject())

  // Without this step, the proof takes a long search, which importers have to repeat.
  prove every deal: List<Cards> { obeys_points(deal, combined) == obeys_points(deal, limits) } by {
    combining_keeps_points(combined, limits, deal)
  }

  combined
}

// The second round. A hand's size is on all of its cards, and so is sorted before its other limits.
pub fn combine_open(take limits: List<OpenLimit>) -> List<OpenLimit> {
  claim are_combined(result, old limits)
  claim every deal: List<Cards> { meets(deal, result) == meets(deal, old limits) }

  limits.sort_by(limit => (limit.hand, ~limit.cards, limit.scale?.digits else [0; 5]))

  // There's seldom anything to combine, and finding that out by a Map would slow every count.
  for at in 1..limits.size {
    if limits[at].subject() == limits[at - 1].subject() { return combine(limits) }
  }

  limits
}

// Brings each hand's limits together, with the most demanding first and its points last. The sort
// is stable, so the hand's size stays ahead of any limit that demands as much.
pub fn sort_for_counting(edit limits: [OpenLimit]) {
  claim are_by_hand(limits)

  limits.sort_by(limit => (limit.hand, limit.scale is not none, -limit.at_least))
}

pub spec fn are_by_hand(limits: [OpenLimit]) -> Bool {
  every a in 0..limits.size {
    every b in 0..a { limits[b].hand <= limits[a].hand }
  }
}

// Any kind of limit. Its subject is the hand, and what's counted in it.
trait Ranged: Plain {
  type Subject: Plain + Key
  type End: Plain + Ordered
  subject(self) -> Self.Subject
  lowest(self) -> Self.End
  highest(self) -> Self.End
  set_range(edit self, low: Self.End, high: Self.End)
}

Limit is Ranged {
  fn subject(self) -> (Size, Cards) { (@hand, @cards) }
  fn lowest(self) -> Count { @at_least }
  fn highest(self) -> Count { @at_most }
  fn set_range(edit self, low: Count, high: Count) { (@at_least, @at_most) = (low, high) }
}

PointLimit is Ranged {
  // As a key, a tuple is quicker to compare than the scale's array.
  fn subject(self) -> (Size, Cards, Cards, Cards, Cards, Cards) {
    digits = @scale.digits
    (@hand, digits[0], digits[1], digits[2], digits[3], digits[4])
  }

  fn lowest(self) -> Points { @at_least }
  fn highest(self) -> Points { @at_most }
  fn set_range(edit self, low: Points, high: Points) { (@at_least, @at_most) = (low, high) }
}

OpenLimit is Ranged {
  fn subject(self) -> (Size, Cards, Scale?) { (@hand, @cards, @scale) }
  fn lowest(self) -> Points { @at_least }
  fn highest(self) -> Points { @at_most }
  fn set_range(edit self, low: Points, high: Points) { (@at_least, @at_most) = (low, high) }
}

// Returns a limit for each subject, in the order that they first come, with their highest minimum
// and lowest maximum.
inline fn combine<L: Ranged>(limits: [L]) -> List<L> {
  claim are_combined(result, limits), have_own_subjects(result)

  var combined = Map<L.Subject, L>()
  combined.reserve(limits.size)
  for at, limit in limits {
    invariant every key, one in combined { key == one.subject() and has_ends_among(one, limits) }
    invariant every done in limits[..at] {
      combined.get(done.subject()) is some(one) and implies(one, done)
    }

    edit one = combined.get_or_insert(limit.subject(), limit)
    one.set_range(max(one.lowest(), limit.lowest()), min(one.highest(), limit.highest()))
  }

  combined.values()
}

// No limit is lost or loosened, and no end is made up.
spec fn are_combined<L: Ranged>(combined: [L], limits: [L]) -> Bool {
  (every limit in limits {
    any one in combined { implies(one, limit) }
  }) and every one in combined { has_ends_among(one, limits) }
}

spec fn have_own_subjects<L: Ranged>(limits: [L]) -> Bool {
  every a in 0..limits.size {
    every b in 0..a { limits[a].subject() != limits[b].subject() }
  }
}

spec fn implies<L: Ranged>(one: L, other: L) -> Bool {
  one.subject() == other.subject()
    and one.lowest() >= other.lowest()
    and one.highest() <= other.highest()
}

spec fn has_ends_among<L: Ranged>(one: L, limits: [L]) -> Bool {
  (any limit in limits {
    limit.subject() == one.subject() and limit.lowest() == one.lowest()
  })
    and any limit in limits {
      limit.subject() == one.subject() and limit.highest() == one.highest()
    }
}
