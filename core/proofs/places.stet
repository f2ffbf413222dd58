part of places

spec fn card_in(below: Below, place: Int) -> Cards {
  if 0 <= place < 64 { below[place + 1] & ~below[place] } else { 0 }
}

spec fn is_place(below: Below, place: Int) -> Bool {
  0 <= place < 64
    and below[place] & ~below[place + 1] == 0
    and card_in(below, place).count_ones() == 1
}

spec fn are_places(below: Below, cards: Cards) -> Bool {
  opaque
  below[0] == 0
    and below[cards.count_ones()] == cards
    and every place in 0..cards.count_ones() { is_place(below, place) }
}

spec fn places_below(below: Below, cards: Cards, end: Int) -> u64 {
  opaque
  if not (0 < end <= 64) { return 0 }
  places_below(below, cards, end - 1) | (u64(card_in(below, end - 1) & cards != 0) <<% (end - 1))
}

// The place's card is the lowest so far of a group, which has these cards under it.
spec fn is_in_group(below: Below, place: Int, group: Cards, under: Cards) -> Bool {
  0 <= place < 64
    and below[place] & ~group == under
    and card_in(below, place) == lowest_of(below[place + 1] & group)
}

spec fn is_laid_out(below: Below, cards: Cards, step: Step) -> Bool {
  opaque
  every place in 0..cards.count_ones() {
    card_in(below, place) & step.group == 0
      or is_in_group(below, place, step.group, step.later & cards)
  }
}

// The first places are as they were, and the others have cards of the group.
spec fn are_added(
  was: Below,
  was_placed: Cards,
  below: Below,
  placed: Cards,
  group: Cards,
) -> Bool {
  opaque
  are_places(below, placed)
    and was_placed.count_ones() <= placed.count_ones()
    and (every place in 0..was_placed.count_ones() + 1 { below[place] == was[place] })
    and every place in was_placed.count_ones()..placed.count_ones() {
      is_in_group(below, place, group, was_placed)
    }
}

spec fn is_above(high: Cards, low: Cards) -> Bool { high == 0 or low < lowest_of(high) }

spec fn are_placed_from(
  holdings: Holdings,
  steps: [Step],
  first: Int,
  below: Below,
  placed: Cards,
  cards: Cards,
) -> Bool {
  opaque
  left = progress_at(holdings, steps, first).left
  are_places(below, placed) and placed == cards & left and every at, step in steps {
    if at >= first {
      is_laid_out(below, placed, step) and (step.group | step.later) & ~left == 0
    }
  }
}

spec fn cards_below(below: Below, count: Int, end: Int) -> Cards {
  below[min(max(min(end, count), 0), 64)]
}

spec fn Places.below_byte(self, byte: Int) -> Cards {
  cards_below(@below, @cards.count_ones(), 8 * byte)
}

spec fn from_byte(bits: u64, byte: Int) -> u64 {
  if 0 <= byte < 8 { bits >> (8 * byte) } else { 0 }
}

// The table has the cards for any set of the byte's first places.
spec fn is_table(table: ByteCards, below: Below, count: Int, byte: Int, bits: Int) -> Bool {
  opaque
  every cards: Cards {
    table[from_byte(places_below(below, cards, count), byte) & low_mask(bits) & 255]
      == cards & cards_below(below, count, 8 * byte + bits) & ~cards_below(below, count, 8 * byte)
  }
}

proof fn one_card_splits(card: Cards, cards: Cards) {
  require card.count_ones() == 1
  claim card != 0, cards & card == 0 or cards & card == card
}

proof fn place_has_card(below: Below, all: Cards, place: Int, cards: Cards) {
  require are_places(below, all), 0 <= place < all.count_ones()

  card = card_in(below, place)
  claim card.count_ones() == 1, card != 0, cards & card == 0 or cards & card == card
  claim below[place + 1] == below[place] | card, below[place] & card == 0

  unfold are_places(below, all)
  one_card_splits(card, cards)
}

proof fn places_rise(below: Below, all: Cards, place: Int, higher: Int) {
  require are_places(below, all), 0 <= place <= higher <= all.count_ones()
  claim below[place] & ~below[higher] == 0

  if place < higher { places_rise(below, all, place, higher - 1) }
}

proof fn bit_is_added(bits: u64, at: Int, is_set: Bool, low: Int) {
  require 0 <= at < 64, bits & ~low_mask(at) == 0, 0 <= low <= at

  more = bits | (u64(is_set) <<% at)
  claim more & ~low_mask(at + 1) == 0,
    has_bit(more, at) == is_set,
    more & low_mask(low) == bits & low_mask(low) by bits
  claim more.count_ones() == bits.count_ones() + Int(is_set)

  counts_add(bits, u64(is_set) <<% at, more)
}

proof fn places_are_low(below: Below, cards: Cards, end: Int, low: Int) {
  require 0 <= low <= end <= 64
  claim places_below(below, cards, end) & ~low_mask(end) == 0
  claim places_below(below, cards, end) & low_mask(low) == places_below(below, cards, low)

  if end > 0 {
    places_are_low(below, cards, end - 1, min(low, end - 1))
    bit_is_added(
      places_below(below, cards, end - 1),
      end - 1,
      card_in(below, end - 1) & cards != 0,
      min(low, end - 1),
    )
  }
}

proof fn place_has_bit(below: Below, cards: Cards, end: Int, place: Int) {
  require 0 <= place < end <= 64
  claim has_bit(places_below(below, cards, end), place) == (card_in(below, place) & cards != 0)

  places_are_low(below, cards, end, place + 1)
  places_are_low(below, cards, place, place)
  unfold places_below(below, cards, place + 1)
  bit_is_added(places_below(below, cards, place), place, card_in(below, place) & cards != 0, place)
  low_bit_is_kept(places_below(below, cards, end), place)
}

proof fn low_bit_is_kept(bits: u64, at: Int) {
  require 0 <= at < 64
  claim has_bit(bits & low_mask(at + 1), at) == has_bit(bits, at) by bits
}

proof fn places_count(below: Below, all: Cards, cards: Cards, end: Int) {
  require are_places(below, all), 0 <= end <= all.count_ones()
  claim places_below(below, cards, end).count_ones() == (cards & below[end]).count_ones()

  if end > 0 {
    card = card_in(below, end - 1)
    places_count(below, all, cards, end - 1)
    place_has_card(below, all, end - 1, cards)
    places_are_low(below, cards, end - 1, 0)
    bit_is_added(places_below(below, cards, end - 1), end - 1, card & cards != 0, 0)
    counts_add(cards & below[end - 1], cards & card, cards & below[end])
  }
}

proof fn bits_combine(a: u64, b: u64, has_a: Bool, has_b: Bool, at: Int) {
  require 0 <= at < 64, (a | b) & ~low_mask(at) == 0

  (more_a, more_b) = (a | (u64(has_a) <<% at), b | (u64(has_b) <<% at))
  claim more_a | more_b == (a | b) | (u64(has_a or has_b) <<% at) by bits
  claim more_a & ~more_b == (a & ~b) | (u64(has_a and not has_b) <<% at) by bits
}

proof fn places_combine(below: Below, all: Cards, a: Cards, b: Cards, end: Int) {
  require are_places(below, all), 0 <= end <= all.count_ones()

  (of_a, of_b) = (places_below(below, a, end), places_below(below, b, end))
  claim places_below(below, a | b, end) == of_a | of_b,
    places_below(below, a & ~b, end) == of_a & ~of_b

  if end > 0 {
    card = card_in(below, end - 1)
    places_combine(below, all, a, b, end - 1)
    place_has_card(below, all, end - 1, b)
    places_are_low(below, a, end - 1, 0)
    places_are_low(below, b, end - 1, 0)
    prove (card & (a | b) != 0) == (card & a != 0 or card & b != 0)
    prove (card & (a & ~b) != 0) == (card & a != 0 and not card & b != 0)
    bits_combine(
      places_below(below, a, end - 1),
      places_below(below, b, end - 1),
      card & a != 0,
      card & b != 0,
      end - 1,
    )
  }
}

// Sets of places combine as their sets of cards do.
pub proof fn places_follow_cards(places: Places, a: Cards, b: Cards) {
  claim places.of(a | b) == places.of(a) | places.of(b),
    places.of(a & ~b) == places.of(a) & ~places.of(b)

  places_combine(places.below, places.cards, a, b, places.cards.count_ones())
}

pub proof fn no_cards_have_no_places(places: Places) {
  claim places.of(0) == 0

  places_follow_cards(places, 0, 0)
}

pub proof fn fewer_cards_have_fewer_places(places: Places, some_cards: Cards, more: Cards) {
  require some_cards & ~more == 0
  claim places.of(some_cards) & ~places.of(more) == 0

  places_follow_cards(places, some_cards, more)
  no_cards_have_no_places(places)
}

proof fn full_mask(bits: u64, count: Int) {
  require 0 <= count <= 64, bits & ~low_mask(count) == 0, bits.count_ones() == count
  claim bits == low_mask(count)

  low_bits_are_few(bits, count)
}

// Gathering over every place changes nothing.
pub proof fn all_places_are_gathered(places: Places, cards: Cards) {
  claim gather(places.of(cards), places.of(places.cards)) == places.of(cards)

  count = places.cards.count_ones()
  unfold places.of(cards)
  unfold places.of(places.cards)
  unfold are_places(places.below, places.cards)
  places_count(places.below, places.cards, places.cards, count)
  places_are_low(places.below, places.cards, count, 0)
  places_are_low(places.below, cards, count, 0)
  full_mask(places.of(places.cards), count)
  gathering_all(places.of(cards), count)
}

proof fn pattern_grows(pattern: u64, bit: Bool, width: Int, shift: Int) {
  require 0 <= width, 0 <= shift, width + shift < 64
  claim (pattern | (u64(bit) <<% width)) <<% shift
    == (pattern <<% shift) | (u64(bit) <<% (width + shift)) by bits
}

proof fn lowest_of_part(cards: Cards, pool: Cards, others: Cards, card: Cards) {
  require card == lowest_of(cards),
    card != 0,
    card & ~pool == 0,
    cards == others | card,
    others & card == 0
  claim lowest_of(pool & cards) == card, without_lowest(pool & cards) == pool & others by bits
}

proof fn group_is_gathered_below(
  below: Below,
  all: Cards,
  step: Step,
  pool: Cards,
  taken: Cards,
  end: Int,
) {
  (count, shift) = (all.count_ones(), (pool & step.later).count_ones())

  require are_places(below, all), is_laid_out(below, all, step), 0 <= end <= count
  require pool & ~all == 0, taken & ~step.group == 0, shift < 64

  claim gather(places_below(below, taken, count), places_below(below, pool, end))
    == pattern_of(pool & (below[end] & step.group), taken) <<% shift

  (bits, mask) = (places_below(below, taken, count), places_below(below, pool, count))
  if end > 0 {
    place = end - 1
    card = card_in(below, place)
    (was, now) = (pool & (below[place] & step.group), pool & (below[end] & step.group))
    group_is_gathered_below(below, all, step, pool, taken, place)
    gathering_grows(bits, mask, place)
    places_are_low(below, pool, count, place)
    places_are_low(below, pool, count, end)
    place_has_bit(below, taken, count, place)
    place_has_bit(below, pool, count, place)
    places_count(below, all, pool, place)
    place_joins_pattern(below, all, step, pool, taken, place)
    if card & step.group != 0 and card & pool != 0 {
      pattern_grows(pattern_of(was, taken), card & taken != 0, was.count_ones(), shift)
    }
  }
}

proof fn place_joins_pattern(
  below: Below,
  all: Cards,
  step: Step,
  pool: Cards,
  taken: Cards,
  place: Int,
) {
  require are_places(below, all), is_laid_out(below, all, step), 0 <= place < all.count_ones()
  require pool & ~all == 0, taken & ~step.group == 0

  card = card_in(below, place)
  (was, now) = (pool & (below[place] & step.group), pool & (below[place + 1] & step.group))
  claim if card & step.group != 0 and card & pool != 0 {
    was.count_ones() < 64
      and pattern_of(now, taken)
        == pattern_of(was, taken) | (u64(card & taken != 0) <<% was.count_ones())
      and (pool & below[place]).count_ones() == was.count_ones() + (pool & step.later).count_ones()
  } else {
    now == was and (card & taken == 0 or card & pool == 0)
  }

  place_has_card(below, all, place, pool)
  place_has_card(below, all, place, step.group)
  if card & step.group != 0 and card & pool != 0 {
    prove is_in_group(below, place, step.group, step.later & all) by {
      unfold is_laid_out(below, all, step)
    }

    lowest_of_part(below[place + 1] & step.group, pool, below[place] & step.group, card)
    unfold pattern_of(now, taken)
    counts_add(was, card, now)
    counts_add(was, pool & step.later, pool & below[place])
  }
}

// In a hand's picks, its pattern for a group lies just above those for the later groups.
pub proof fn group_is_gathered(places: Places, step: Step, pool: Cards, taken: Cards) {
  require places.lay_out(step), step.group != 0, step.group & step.later == 0
  require pool & ~places.cards == 0, taken & ~step.group == 0

  shift = (pool & step.later).count_ones()
  claim shift < 64,
    gather(places.of(taken), places.of(pool)) == pattern_of(pool & step.group, taken) <<% shift

  no_cards(step.group)
  group_is_gathered_below(places.below, places.cards, step, pool, taken, places.cards.count_ones())
  prove pool & (places.cards & step.group) == pool & step.group
}

proof fn card_is_added(
  first: Below,
  first_placed: Cards,
  below: Below,
  placed: Cards,
  group: Cards,
  rest: Cards,
) {
  require rest != 0,
    rest & ~group == 0,
    group & first_placed == 0,
    placed == first_placed | (group & ~rest)
  require is_above(group & ~rest, rest), are_added(first, first_placed, below, placed, group)

  card = u64(1) << (rest.bit_width() - 1)
  more = placed | card
  claim rest & (card - 1) == rest & ~card,
    rest & ~card < rest,
    more == first_placed | (group & ~(rest & ~card))
  claim is_above(group & ~(rest & ~card), rest & ~card)
  claim every now: Below {
    if now == below.with_item_at(more.count_ones(), more) {
      are_added(first, first_placed, now, more, group)
    }
  }

  highest_card(group, rest)
  prove card & placed == 0 and more & group == (group & ~rest) | card and more & ~placed == card
  prove placed & ~group == first_placed
  counts_add(placed, card, more)
  prove every now: Below {
    if now == below.with_item_at(more.count_ones(), more) {
      are_added(first, first_placed, now, more, group)
    }
  } by {
    place_is_added(first, first_placed, below, placed, group, now, more)
  }
}

proof fn highest_card(group: Cards, rest: Cards) {
  require rest != 0, rest & ~group == 0, is_above(group & ~rest, rest)

  card = u64(1) << (rest.bit_width() - 1)
  claim card.count_ones() == 1
  claim rest & (card - 1) == rest & ~card by bits
  claim card & ~rest == 0, rest & ~card < card, card <= rest by bits
  claim lowest_of((group & ~rest) | card) == card,
    group & ~(rest & ~card) == (group & ~rest) | card by bits
}

proof fn place_is_added(
  first: Below,
  first_placed: Cards,
  below: Below,
  placed: Cards,
  group: Cards,
  now: Below,
  more: Cards,
) {
  count = placed.count_ones()

  require are_added(first, first_placed, below, placed, group), more.count_ones() == count + 1
  require now == below.with_item_at(count + 1, more),
    placed & ~more == 0,
    (more & ~placed).count_ones() == 1
  require placed & ~group == first_placed, more & ~placed == lowest_of(more & group)

  claim are_added(first, first_placed, now, more, group)

  prove every place in 0..count + 1 { is_place(now, place) } by {
    if place < count { prove is_place(below, place) }
  }

  prove every place in first_placed.count_ones()..count + 1 {
    is_in_group(now, place, group, first_placed)
  } by {
    if place < count { prove is_in_group(below, place, group, first_placed) }
  }
}

proof fn step_is_unplaced(
  holdings: Holdings,
  seating: [Size],
  steps: [Step],
  at: Size,
  below: Below,
  placed: Cards,
  cards: Cards,
) {
  require are_steps(holdings, seating, steps),
    at < steps.size,
    are_placed_from(holdings, steps, at + 1, below, placed, cards)

  step = steps[at]
  claim are_places(below, placed), step.group & step.later == 0
  claim placed == cards & if step.closes_group { step.later } else { step.group | step.later }

  step_at(holdings, seating, steps, at)
}

proof fn layout_is_kept(
  was: Below,
  was_placed: Cards,
  below: Below,
  placed: Cards,
  group: Cards,
  step: Step,
) {
  require are_added(was, was_placed, below, placed, group), is_laid_out(was, was_placed, step)
  require group & (step.group | step.later) == 0, placed == was_placed | group
  claim is_laid_out(below, placed, step)

  unfold are_added(was, was_placed, below, placed, group)
  prove step.later & placed == step.later & was_placed
  prove every place in 0..placed.count_ones() {
    card_in(below, place) & step.group == 0
      or is_in_group(below, place, step.group, step.later & placed)
  } by {
    if place < was_placed.count_ones() {
      prove card_in(was, place) & step.group == 0
        or is_in_group(was, place, step.group, step.later & was_placed)
    } else {
      prove card_in(below, place) & ~group == 0
    }
  }
}

proof fn group_is_laid_out(
  was: Below,
  was_placed: Cards,
  below: Below,
  placed: Cards,
  cards: Cards,
  step: Step,
) {
  group = step.group & cards

  require are_added(was, was_placed, below, placed, group), step.group & step.later == 0
  require was_placed == cards & step.later,
    placed == was_placed | group,
    are_places(was, was_placed)

  claim is_laid_out(below, placed, step)

  unfold are_added(was, was_placed, below, placed, group)
  prove every place in 0..placed.count_ones() {
    card_in(below, place) & step.group == 0
      or is_in_group(below, place, step.group, step.later & placed)
  } by {
    if place < was_placed.count_ones() {
      places_rise(was, was_placed, place + 1, was_placed.count_ones())
      unfold are_places(was, was_placed)
      prove below[place + 1] & step.group == 0
    } else {
      prove is_in_group(below, place, group, was_placed)
      prove below[place + 1] & step.group == below[place + 1] & group
      prove below[place] & ~step.group == below[place] & ~group
        and step.later & placed == was_placed
    }
  }
}

proof fn rests_are_equal(group: Cards, a: Cards, b: Cards) {
  require group & a == 0, group & b == 0, group | a == group | b
  claim a == b
}

proof fn step_is_placed(
  holdings: Holdings,
  seating: [Size],
  steps: [Step],
  at: Size,
  was: Below,
  was_placed: Cards,
  below: Below,
  placed: Cards,
  cards: Cards,
) {
  require are_steps(holdings, seating, steps),
    at < steps.size,
    are_placed_from(holdings, steps, at + 1, was, was_placed, cards)

  step = steps[at]
  group = step.group & cards

  require if step.closes_group {
    placed == was_placed | group and are_added(was, was_placed, below, placed, group)
  } else {
    placed == was_placed and below == was
  }

  claim are_placed_from(holdings, steps, at, below, placed, cards)

  step_at(holdings, seating, steps, at)
  unfold is_step(holdings, seating, step)
  if step.closes_group {
    group_is_laid_out(was, was_placed, below, placed, cards, step)
    prove every next in at + 1..steps.size {
      is_laid_out(below, placed, steps[next])
        and (steps[next].group | steps[next].later) & ~(step.group | step.later) == 0
    } by {
      prove (steps[next].group | steps[next].later) & ~step.later == 0
      layout_is_kept(was, was_placed, below, placed, group, steps[next])
    }
  } else {
    step_at(holdings, seating, steps, at + 1)
    rests_are_equal(step.group, step.later, steps[at + 1].later)
  }
}

proof fn byte_grows(places: u64, byte: Size, bit: Size) {
  require byte < 8, bit < 8

  low = from_byte(places, byte) & low_mask(bit) & 255
  claim low < 1 << bit by bits
  claim from_byte(places, byte) & low_mask(bit + 1) & 255
    == low + if has_bit(places, 8 * byte + bit) { 1 << bit } else { 0 }
}

proof fn card_is_joined(cards: Cards, skipped: Cards, below: Cards, card: Cards) {
  require skipped & ~below == 0, below & card == 0

  (was, now) = (cards & below & ~skipped, cards & (below | card) & ~skipped)
  claim if cards & card == 0 { now == was }
  claim if cards & card == card { now == was | card }
}

proof fn table_doubles(
  was: ByteCards,
  table: ByteCards,
  below: Below,
  all: Cards,
  byte: Size,
  bit: Size,
) {
  (count, place) = (all.count_ones(), 8 * byte + bit)

  require byte < 8,
    bit < 8,
    are_places(below, all),
    place < count,
    is_table(was, below, count, byte, bit)
  require every set in 0..1 << bit {
    table[set] == was[set] and table[set + (1 << bit)] == was[set] | card_in(below, place)
  }

  claim is_table(table, below, count, byte, bit + 1)

  places_rise(below, all, 8 * byte, place)
  prove every cards: Cards {
    table[from_byte(places_below(below, cards, count), byte) & low_mask(bit + 1) & 255]
      == cards & below[place + 1] & ~below[8 * byte]
  } by {
    places = places_below(below, cards, count)
    byte_grows(places, byte, bit)
    place_has_bit(below, cards, count, place)
    place_has_card(below, all, place, cards)
    card_is_joined(cards, below[8 * byte], below[place], card_in(below, place))
  }
}

proof fn table_ends(table: ByteCards, below: Below, all: Cards, byte: Size, bits: Int) {
  count = all.count_ones()

  require byte < 8,
    8 * byte < count,
    bits == min(count - 8 * byte, 8),
    is_table(table, below, count, byte, bits)

  claim is_table(table, below, count, byte, 8)

  prove every cards: Cards {
    from_byte(places_below(below, cards, count), byte) & low_mask(bits) & 255
      == from_byte(places_below(below, cards, count), byte) & low_mask(8) & 255
  } by {
    places_are_low(below, cards, count, 0)
    top_byte_is_short(places_below(below, cards, count), count, byte, bits)
  }
}

proof fn top_byte_is_short(places: u64, count: Int, byte: Size, bits: Int) {
  require byte < 8,
    8 * byte < count <= 64,
    bits == min(count - 8 * byte, 8),
    places & ~low_mask(count) == 0
  claim from_byte(places, byte) & low_mask(bits) & 255
    == from_byte(places, byte) & low_mask(8) & 255 by bits
}

proof fn bytes_start(places: Places, cards: Cards) {
  claim places.below_byte(0) == 0, places.below_byte(places.tables.size) == places.cards
  claim places.of(cards) & low_mask(8 * places.tables.size) == places.of(cards)

  places_are_low(places.below, cards, places.cards.count_ones(), 0)
  wider_mask(places.of(cards), places.cards.count_ones(), 8 * places.tables.size)
}

proof fn wider_mask(bits: u64, width: Int, wider: Int) {
  require 0 <= width <= wider <= 64, bits & ~low_mask(width) == 0
  claim bits & low_mask(wider) == bits by bits
}

proof fn byte_has_cards(places: Places, byte: Size, cards: Cards) {
  require byte < places.tables.size
  claim (cards & places.below_byte(byte))
      | places.tables[byte][from_byte(places.of(cards), byte) & 255]
    == cards & places.below_byte(byte + 1)
  claim from_byte(places.of(cards), byte) >> 8 == from_byte(places.of(cards), byte + 1)

  count = places.cards.count_ones()
  prove places.tables[byte][from_byte(places.of(cards), byte) & low_mask(8) & 255]
    == cards & places.below_byte(byte + 1) & ~places.below_byte(byte)

  places_rise(places.below, places.cards, min(8 * byte, count), min(8 * byte + 8, count))
}

proof fn byte_has_places(places: u64, pool: u64, byte: Size) {
  require byte < 8, places & ~pool == 0

  picked = from_byte(places, byte) & 255
  claim from_byte(places, byte) & from_byte(pool, byte) & 255 == picked
  claim (places & low_mask(8 * byte)) | (picked << (8 * byte)) == places & low_mask(8 * byte + 8)
  claim from_byte(places, byte) >> 8 == from_byte(places, byte + 1),
    from_byte(pool, byte) >> 8 == from_byte(pool, byte + 1)
}
