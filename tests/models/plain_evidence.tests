// A plain model of what the evidence comes to, once full hands and repeated limits are allowed for.
// It only reads the evidence's fields.
import deals { Cards, Evidence, Limit }

// The cards that a hand may hold, given the hands' sizes and no limits.
pub fn possible(evidence: Evidence, hand: Size) -> Cards {
  var known = evidence.hands[hand].possible
  for other, each in evidence.hands {
    if other != hand { known &= ~each.possible }
  }

  if known.count_ones() == evidence.hands[hand].size {
    known
  } else {
    evidence.hands[hand].possible
  }
}

// Limits on the same hand and cards act as one.
pub fn acting_limits(evidence: Evidence) -> List<Limit> { as_one(evidence.limits) }

pub fn as_one(limits: [Limit]) -> List<Limit> {
  var acting = List<Limit>()
  for Limit { hand, cards, .. } in limits {
    alike = limits.filter(other => other.hand == hand and other.cards == cards)
    at_least = alike.map(other => other.at_least).max() else panic("a limit is like itself")
    at_most = alike.map(other => other.at_most).min() else panic("a limit is like itself")
    acting.push_unique(Limit { hand, cards, at_least, at_most })
  }

  acting
}
