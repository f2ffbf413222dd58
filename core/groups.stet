// Splits the contested cards into groups. No evidence tells two cards of a group apart, so a count
// only has to follow how many of them each hand gets.
part proofs/groups

must only panic explicitly

import ./cards { Cards }
import ./holdings { Holdings, OpenLimit }
import ./scales { Scale }

pub fn split_into_groups(holdings: Holdings, limits: [OpenLimit]) -> List<Cards> {
  claim is_partition(result, holdings.contested)
  claim every open in holdings.open { splits_none(open, result) }
  claim every limit in limits { tells_none_apart(limit, result) }

  var groups: List<Cards> = if holdings.contested == 0 { [] } else { [holdings.contested] }
  for at, open in holdings.open {
    invariant is_partition(groups, holdings.contested)
    invariant every done in 0..at { splits_none(holdings.open[done], groups) }

    split(edit groups, open)
  }

  for at, limit in limits {
    invariant is_partition(groups, holdings.contested)
    invariant every open in holdings.open { splits_none(open, groups) }
    invariant every done in 0..at { tells_none_apart(limits[done], groups) }

    split(edit groups, limit.cards)
    if limit.scale is some(scale) { split_by_worth(edit groups, scale) }
  }

  groups
}

pub spec fn is_partition(groups: [Cards], cards: Cards) -> Bool {
  opaque
  groups.sum() == cards
    and (every group in groups { group != 0 and group & ~cards == 0 })
    and every a in 0..groups.size {
      every b in 0..groups.size { a == b or groups[a] & groups[b] == 0 }
    }
}

pub spec fn splits_none(cards: Cards, groups: [Cards]) -> Bool {
  every group in groups { is_whole(cards, group) }
}

// The cards include all of the group or none of it.
pub spec fn is_whole(cards: Cards, group: Cards) -> Bool {
  cards & group == 0 or group & ~cards == 0
}

pub spec fn tells_none_apart(limit: OpenLimit, groups: [Cards]) -> Bool {
  splits_none(limit.cards, groups)
    and if limit.scale is some(scale) {
      every digit in scale.digits { splits_none(digit, groups) }
    }
}

fn split_by_worth(edit groups: List<Cards>, scale: Scale) {
  claim every all: Cards {
    if is_partition(old groups, all) { is_partition(groups, all) }
  }

  claim every digit in scale.digits { splits_none(digit, groups) }
  claim every other: Cards {
    if splits_none(other, old groups) { splits_none(other, groups) }
  }

  for digit in scale.digits { split(edit groups, digit) }
}

// Splits each group that's partly inside the cards and partly outside.
fn split(edit groups: List<Cards>, cards: Cards) {
  claim every all: Cards {
    if is_partition(old groups, all) { is_partition(groups, all) }
  }

  claim splits_none(cards, groups)
  claim every other: Cards {
    if splits_none(other, old groups) { splits_none(other, groups) }
  }

  count = groups.size
  for at in 0..count {
    invariant count <= groups.size
    invariant every all: Cards {
      if is_partition(old groups, all) { is_partition(groups, all) }
    }

    invariant every other: Cards {
      if splits_none(other, old groups) { splits_none(other, groups) }
    }

    invariant every done in 0..groups.size { at <= done < count or is_whole(cards, groups[done]) }

    inside = groups[at] & cards
    if inside != 0 and inside != groups[at] {
      prove every all: Cards {
        if is_partition(groups, all) {
          is_partition(groups.with_item_at(at, groups[at] & ~inside) + [inside], all)
        }
      } by {
        split_keeps_partition(groups, all, at, inside)
      }

      groups[at] &= ~inside
      groups.push(inside)
    }
  }
}
