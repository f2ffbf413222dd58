part of holdings

pub proof fn misses_held_before(deal: [Cards], hand: Int, cards: Cards) {
  require 0 <= hand <= deal.size
  claim (held_before(deal, hand) & cards == 0)
    == every other in 0..hand { deal[other] & cards == 0 }

  if hand > 0 {
    misses_held_before(deal, hand - 1, cards)
    misses_both(held_before(deal, hand - 1), deal[hand - 1], held_before(deal, hand), cards)
  }
}

proof fn misses_both(a: Cards, b: Cards, both: Cards, cards: Cards) {
  require both == a | b
  claim (both & cards == 0) == (a & cards == 0 and b & cards == 0)
}

pub proof fn held_before_is_union(deal: [Cards], hand: Int) {
  require 0 <= hand <= deal.size
  claim held_before(deal, hand) == evidence.union(deal[..hand])

  if hand > 0 { held_before_is_union(deal, hand - 1) }
}

pub proof fn weights_add(scale: Scale?, a: Cards, b: Cards, both: Cards) {
  require a & b == 0, a | b == both
  claim weigh(scale, both) == weigh(scale, a) + weigh(scale, b)

  if scale is some(worths) { scales.points_add(worths, a, b, both) }
}

pub proof fn part_weighs_less(scale: Scale?, counted: Cards, held: Cards) {
  claim weigh(scale, held & counted) <= weigh(scale, counted)

  weights_add(scale, held & counted, ~held & counted, counted)
}

pub proof fn no_weight(scale: Scale?, counted: Cards, held: Cards) {
  require all_count(scale, counted)
  claim (weigh(scale, held & counted) == 0) == (held & counted == 0)

  if scale is some(worths) { scales.no_points(worths, held & counted) }
}
