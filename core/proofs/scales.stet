part of scales

pub proof fn points_add(scale: Scale, a: Cards, b: Cards, both: Cards) {
  require a & b == 0, a | b == both
  claim scale.points(both) == scale.points(a) + scale.points(b)

  digit_adds(scale.digits[0], a, b, both)
  digit_adds(scale.digits[1], a, b, both)
  digit_adds(scale.digits[2], a, b, both)
  digit_adds(scale.digits[3], a, b, both)
  digit_adds(scale.digits[4], a, b, both)
}

proof fn digit_adds(digit: Cards, a: Cards, b: Cards, both: Cards) {
  require a & b == 0, a | b == both
  claim (both & digit).count_ones() == (a & digit).count_ones() + (b & digit).count_ones()
}

pub proof fn points_gain(scale: Scale, held: Cards, card: Card) {
  require not has(held, card)
  claim scale.points(held | only(card)) == scale.points(held) + scale.worth(card)

  digit_gains(scale.digits[0], held, card)
  digit_gains(scale.digits[1], held, card)
  digit_gains(scale.digits[2], held, card)
  digit_gains(scale.digits[3], held, card)
  digit_gains(scale.digits[4], held, card)
}

proof fn digit_gains(digit: Cards, held: Cards, card: Card) {
  require not has(held, card)
  claim ((held | only(card)) & digit).count_ones()
    == (held & digit).count_ones() + Int(has(digit, card))
}

pub proof fn points_within(scale: Scale, cards: Cards, held: Cards, inside: Cards) {
  require inside == held & cards
  claim scale.within(cards).points(held) == scale.points(inside)

  same_digits(scale.within(cards), held, scale, inside)
}

// Adding up bits is slow to reason about, so the steps go a digit at a time.
proof fn same_digits(a: Scale, a_held: Cards, b: Scale, b_held: Cards) {
  require every place in 0..5 { a_held & a.digits[place] == b_held & b.digits[place] }
  claim a.points(a_held) == b.points(b_held)

  prove a_held & a.digits[0] == b_held & b.digits[0]
  prove a_held & a.digits[1] == b_held & b.digits[1]
  prove a_held & a.digits[2] == b_held & b.digits[2]
  prove a_held & a.digits[3] == b_held & b.digits[3]
  prove a_held & a.digits[4] == b_held & b.digits[4]
}

pub proof fn scoring_within(scale: Scale, cards: Cards) {
  claim scale.within(cards).scoring() == scale.scoring() & cards
  claim if scale.scoring() & ~cards == 0 { scale.within(cards) == scale }
}

pub proof fn within_twice(scale: Scale, cards: Cards) {
  claim scale.within(cards).within(cards) == scale.within(cards)
}

pub proof fn only_scoring_count(scale: Scale, held: Cards, scoring: Cards) {
  require scoring == held & scale.scoring()
  claim scale.points(scoring) == scale.points(held)

  same_digits(scale, scoring, scale, held)
}

pub proof fn no_points(scale: Scale, held: Cards) {
  claim (scale.points(held) == 0) == (held & scale.scoring() == 0)

  cards.no_cards(held & scale.digits[0])
  cards.no_cards(held & scale.digits[1])
  cards.no_cards(held & scale.digits[2])
  cards.no_cards(held & scale.digits[3])
  cards.no_cards(held & scale.digits[4])
}

// Cards that are all worth the same have that many points each.
pub proof fn points_of_alike(scale: Scale, group: Cards, card: Card, part: Cards) {
  require has(group, card), part & ~group == 0
  require every digit in scale.digits { digit & group == 0 or group & ~digit == 0 }
  claim scale.points(part) == scale.worth(card) * part.count_ones()

  digit_of_alike(scale.digits[0], group, card, part)
  digit_of_alike(scale.digits[1], group, card, part)
  digit_of_alike(scale.digits[2], group, card, part)
  digit_of_alike(scale.digits[3], group, card, part)
  digit_of_alike(scale.digits[4], group, card, part)
}

pub proof fn alike_are_worth(scale: Scale, group: Cards) {
  require group != 0, group & ~scale.scoring() == 0
  claim has(group, cards.lowest(group)), scale.worth(cards.lowest(group)) >= 1
}

proof fn digit_of_alike(digit: Cards, group: Cards, card: Card, part: Cards) {
  require has(group, card), part & ~group == 0, digit & group == 0 or group & ~digit == 0
  claim (part & digit).count_ones() == Int(has(digit, card)) * part.count_ones()
}

proof fn none_are_worth(scale: Scale) {
  require every card in 0..64 { scale.worth(card) == 0 }
  claim every held: Cards { scale.points(held) == 0 } by { no_points(scale, held) }

  if scale.scoring() != 0 { alike_are_worth(scale, scale.scoring()) }
}

proof fn one_is_taken(scale: Scale, held: Cards) {
  claim scale.points(held) == scale.less_one().points(held) + (held & scale.scoring()).count_ones()

  (digits, first) = (scale.digits, scale.scoring())
  digit_borrows(digits[0], first, held)
  digit_borrows(digits[1], first & ~digits[0], held)
  digit_borrows(digits[2], first & ~digits[0] & ~digits[1], held)
  digit_borrows(digits[3], first & ~digits[0] & ~digits[1] & ~digits[2], held)
  digit_borrows(digits[4], first & ~digits[0] & ~digits[1] & ~digits[2] & ~digits[3], held)
  prove held & (first & ~digits[0] & ~digits[1] & ~digits[2] & ~digits[3] & ~digits[4]) == 0
}

proof fn digit_borrows(digit: Cards, borrow: Cards, held: Cards) {
  claim (held & (digit ^ borrow)).count_ones() + (held & borrow).count_ones()
    == (held & digit).count_ones() + 2 * (held & (borrow & ~digit)).count_ones()

  (kept, lent, lacked) = (held & digit & ~borrow, held & digit & borrow, held & (borrow & ~digit))
  cards.counts_add(kept, lacked, held & (digit ^ borrow))
  cards.counts_add(lent, lacked, held & borrow)
  cards.counts_add(kept, lent, held & digit)
}
