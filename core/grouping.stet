// The way from evidence to the groups that are dealt. `group_cards` has all of its stages.
part proofs/grouping

must only panic explicitly

import ./cards { Cards }
import ./evidence { Contradiction, Evidence, have_clash, have_point_clash }
import ./groups { is_partition, split_into_groups, splits_none, tells_none_apart }
import ./holdings { Holdings, OpenLimit, find_holdings, held_by, is_met, meets, weigh }
import ./limits { are_by_hand, sort_for_counting }
import ./open_limits { open_limits }
import ./order { order_groups }

pub data Grouping {
  holdings: Holdings,
  // The contested cards, in the order that they're dealt.
  groups: List<Cards>,
  // What the groups' cards still have to meet. Each hand's size is one of these.
  limits: List<OpenLimit>,
}

pub spec fn Grouping.accepts(self, deal: [Cards]) -> Bool {
  @holdings.admits(deal) and meets(deal, @limits)
}

// The groups share out the contested cards, and no fact tells two cards of a group apart.
pub spec fn Grouping.is_sound(self) -> Bool {
  @holdings.is_sound()
    and @holdings.has_room_for(@limits)
    and is_partition(@groups, @holdings.contested)
    and (every open in @holdings.open { splits_none(open, @groups) })
    and every limit in @limits { tells_none_apart(limit, @groups) }
}

// Fails if one card, one hand or one limit is enough to show that no deal fits.
pub fn group_cards(evidence: Evidence) -> Grouping fails Contradiction {
  claim if succeeds {
    result.is_sound()
      and are_by_hand(result.limits)
      and result.holdings.known.size == evidence.hands.size
  }

  claim every deal: List<Cards> { evidence.fits(deal) == (succeeds and result.accepts(deal)) }
  claim if have_clash(evidence.limits) or have_point_clash(evidence.point_limits) { fails }

  holdings = find_holdings(evidence)
  limits = open_limits(evidence, holdings)
  var groups = split_into_groups(holdings, limits)
  order_groups(edit groups, limits, holdings.open)
  var grouping = Grouping { holdings, groups, limits }
  sort_limits(edit grouping)
  remove_barred_cards(edit grouping)
  grouping
}

fn sort_limits(edit grouping: Grouping) {
  proved require grouping.is_sound()
  claim grouping.is_sound(), are_by_hand(grouping.limits)
  claim grouping.holdings == (old grouping).holdings
  claim every deal: List<Cards> { grouping.accepts(deal) == (old grouping).accepts(deal) }

  sort_for_counting(edit grouping.limits)
}

// A limit of none is as good as a void, so its hand is left out of those groups. Doing this any
// earlier would be sound, but would change the groups and their order, and so every index.
fn remove_barred_cards(edit grouping: Grouping) fails Contradiction {
  proved require grouping.is_sound(), are_by_hand(grouping.limits)
  claim if succeeds { grouping.is_sound() and are_by_hand(grouping.limits) }
  claim grouping.holdings.known == (old grouping).holdings.known
  claim every deal: List<Cards> {
    (old grouping).accepts(deal) == (succeeds and grouping.accepts(deal))
  }

  for at in 0..grouping.limits.size {
    OpenLimit { hand, cards: barred, at_most, .. } = grouping.limits[at]
    if at_most > 0 or barred == 0 { continue }
    spec was = grouping
    grouping.holdings.open[hand] &= ~barred
    for edit limit in grouping.limits {
      if limit.hand == hand { limit.cards &= ~barred }
    }

    prove every deal: List<Cards> { was.accepts(deal) == grouping.accepts(deal) } by {
      barring_keeps_deals(was, grouping, at, deal)
    }

    if grouping.limits.any(limit => limit.at_least > limit.total()) {
      prove every deal: List<Cards> { not meets(deal, grouping.limits) } by {
        too_few_are_unmet(grouping.limits, deal)
      }

      fail :no_deal_fits
    }

    proof barring_is_sound(was, grouping, at)
  }
}
