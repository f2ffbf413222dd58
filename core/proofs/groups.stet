part of groups

proof fn split_keeps_partition(groups: [Cards], all: Cards, at: Size, inside: Cards) {
  require is_partition(groups, all), at < groups.size
  require inside != 0, inside != groups[at], inside & ~groups[at] == 0
  claim is_partition(groups.with_item_at(at, groups[at] & ~inside) + [inside], all)

  prove (groups[at] & ~inside) + inside == groups[at]
  prove inside & ~all == 0 and (groups[at] & ~inside) & ~all == 0
  prove every other in 0..groups.size {
    if other != at {
      groups[other] & inside == 0 and groups[other] & (groups[at] & ~inside) == 0
    }
  }
}
