part of open_limits

// The hand has its known cards, and any others are open to it.
spec fn Holding.permits(self, held: Cards) -> Bool {
  @known & @open == 0 and held & ~(@known | @open) == 0 and @known & ~held == 0
}

spec fn is_within(holdings: Holdings, deal: [Cards]) -> Bool {
  deal.size == holdings.known.size
    and every hand, held in deal { holding_of(holdings, hand).permits(held) }
}

spec fn is_open(limit: OpenLimit, hand: Size, open: Cards) -> Bool {
  limit.hand == hand
    and limit.cards & ~open == 0
    and all_count(limit.scale, limit.cards)
    and limit.at_least <= weigh(limit.scale, limit.cards)
}

// A hand's points are those of its known cards and of its contested ones.
proof fn points_are_split(scale: Scale, holding: Holding, held: Cards) {
  require holding.permits(held)

  (known, open) = (holding.known, holding.open)
  part = scale.within(open)
  claim scale.points(held) == scale.points(known) + part.points(held & open)
  claim weigh(part, held & part.scoring()) == part.points(held & open)
  claim part.points(open) == part.points(held & open) + part.points(open & ~held)
  claim (held & open).count_ones() == held.count_ones() - known.count_ones()
  claim (open & ~held).count_ones() == (known | open).count_ones() - held.count_ones()

  scales.points_add(scale, known, held & open, held)
  scales.points_add(part, held & open, open & ~held, open)
  scales.points_within(scale, open, held & open, held & open)
  scales.points_within(scale, open, held, held & open)
  scales.only_scoring_count(part, held, held & part.scoring())
}

proof fn open_is_total(scale: Scale, open: Cards) {
  part = scale.within(open)
  claim weigh(part, part.scoring()) == part.points(open),
    part.points(u64.max_value()) == part.points(open)

  scales.only_scoring_count(part, open, part.scoring())
  scales.only_scoring_count(part, u64.max_value(), part.scoring())
}
