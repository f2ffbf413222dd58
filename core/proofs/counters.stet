part of counters

spec fn are_met(limits: [OpenLimit], held: Cards) -> Bool {
  every limit in limits { is_met(limit, held) }
}

spec fn touches(limit: OpenLimit, group: Group) -> Bool { limit.cards & group.cards != 0 }

spec fn Terms.seen(self, group: Group, hand: Int, words: [u64], at: Int) -> Int {
  if 0 <= at < @limits.size and @limits[at].hand == hand and is_live(@limits[at], group) {
    @fields[at].value(words)
  } else {
    0
  }
}

// A limit's count, given the value in its field. That means nothing until the limit has begun.
spec fn count_of(limit: OpenLimit, value: Int, left: Cards) -> Int {
  if limit.cards & ~left == 0 { 0 } else { value }
}

spec fn to_come(limit: OpenLimit, left: Cards, held: Cards) -> Int {
  weigh(limit.scale, held & (limit.cards & left))
}

// What each of the group's cards adds to the limit's count.
spec fn weight_in(limit: OpenLimit, group: Group) -> Int {
  opaque
  if limit.scale is some(scale) and group.cards != 0 { scale.worth(lowest(group.cards)) } else { 1 }
}

// How many cards of this weight fit in the room, and how many it takes to make up what's needed.
spec fn most_within(room: Int, weight: Int) -> Int {
  opaque
  if weight > 1 { room.floor_div(weight) } else { room }
}

spec fn fewest_to(needed: Int, weight: Int) -> Int { -most_within(-needed, weight) }

// The count may not be the true one, but it decides the limit in the same way.
spec fn tracks(limit: OpenLimit, value: Int, left: Cards, held: Cards) -> Bool {
  opaque
  if limit.cards & left == 0 { return is_met(limit, held) }
  count = count_of(limit, value, left)
  0 <= count <= weigh(limit.scale, limit.cards & ~left)
    and is_met(limit, held)
      == (limit.at_least <= count + to_come(limit, left, held) <= limit.at_most)
}

spec fn permits(limit: OpenLimit, group: Group, value: Int, fewest: Int, most: Int) -> Bool {
  count = count_of(limit, value, group.cards | group.later)
  weight = weight_in(limit, group)
  most <= most_within(limit.at_most - count, weight)
    and (limit.cards & group.later != 0 or fewest >= fewest_to(limit.at_least - count, weight))
}

spec fn records(limit: OpenLimit, group: Group, value: Int, share: Int, stored: Int) -> Bool {
  opaque
  count = count_of(limit, value, group.cards | group.later) + weight_in(limit, group) * share
  count_left = weigh(limit.scale, limit.cards & group.later)
  if limit.cards & group.later != 0
      and 0 <= count <= min(limit.at_most, weigh(limit.scale, limit.cards & ~group.later)) {
    stored == if count + count_left <= limit.at_most { min(count, limit.at_least) } else { count }
  }
}

spec fn Counter.stored(self, count: Int) -> Int {
  if count <= @highest_settled { min(count, @settled) } else { count }
}

spec fn Terms.is_counter(self, group: Group, counter: Counter) -> Bool {
  opaque
  if counter.limit >= @limits.size { return false }
  limit = @limits[counter.limit]
  count_left = weigh(limit.scale, limit.cards & group.later)
  counter.field == @fields[counter.limit]
    and counter.source
      == (if limit.cards & ~(group.cards | group.later) == 0 { Field {} } else { counter.field })
    and counter.weight == weight_in(limit, group)
    and counter.highest <= limit.at_most
    and counter.lowest >= limit.at_least - count_left
    and (limit.cards & group.later == 0 or counter.settled == limit.at_least)
    and counter.highest_settled == limit.at_most - count_left
    and every deal: List<Cards> {
      if meets(deal, @limits) {
        later = to_come(limit, group.later, held_by(deal, limit.hand))
        counter.lowest + later <= limit.at_least and counter.highest + later >= limit.at_most
      }
    }
}

spec fn after_counters(counters: [Counter], count: Int) -> Int {
  if 0 < count <= counters.size { counters[count - 1].limit + 1 } else { 0 }
}

spec fn Terms.is_counted(self, group: Group, hand: Int, at: Int) -> Bool {
  0 <= at < @limits.size and @limits[at].hand == hand and touches(@limits[at], group)
}

spec fn Terms.count_none(self, group: Group, hand: Int, first: Int, end: Int) -> Bool {
  first <= end and every at in first..end { not @is_counted(group, hand, at) }
}

spec fn Terms.are_counters_to(
  self,
  group: Group,
  hand: Int,
  counters: [Counter],
  end: Int,
) -> Bool {
  (every at, counter in counters {
    @is_counter(group, counter)
      and @is_counted(group, hand, counter.limit)
      and @count_none(group, hand, after_counters(counters, at), counter.limit)
  }) and @count_none(group, hand, after_counters(counters, counters.size), end)
}

spec fn Terms.permit_to(
  self,
  group: Group,
  hand: Int,
  end: Int,
  words: [u64],
  fewest: Int,
  most: Int,
) -> Bool {
  every at, limit in @limits {
    if at < end and @is_counted(group, hand, at) {
      permits(limit, group, @fields[at].value(words), fewest, most)
    }
  }
}

spec fn Terms.are_shares_to(
  self,
  group: Group,
  hand: Int,
  end: Int,
  words: [u64],
  fewest: Int,
  most: Int,
) -> Bool {
  opaque
  fewest >= 0 and @permit_to(group, hand, end, words, fewest, most) and every deal: List<Cards> {
    held = held_by(deal, hand)
    if meets(deal, @limits) and @track(hand, group.cards | group.later, words, held) {
      fewest <= (held & group.cards).count_ones() <= most
    }
  }
}

spec fn Terms.is_advanced_to(
  self,
  group: Group,
  hand: Int,
  end: Int,
  from: [u64],
  share: Int,
  was: [u64],
  now: [u64],
) -> Bool {
  opaque
  every at, limit in @limits {
    if is_live(limit, group) {
      field = @fields[at]
      if at < end and @is_counted(group, hand, at) {
        records(limit, group, field.value(from), share, field.value(now))
      } else {
        field.value(now) == field.value(was)
      }
    }
  }
}

proof fn demands_add_up(limit: OpenLimit, later: Cards, demanded: Cards, held: Cards) {
  require limit.scale is none, is_met(limit, held), limit.cards & later & demanded == 0
  claim (held & (demanded | (limit.cards & later))).count_ones()
    >= (held & demanded).count_ones() + limit.at_least - (limit.cards & ~later).count_ones()
}

proof fn refusals_add_up(limit: OpenLimit, later: Cards, capped: Cards, held: Cards) {
  require limit.scale is none, is_met(limit, held), limit.cards & later & capped == 0
  claim ((capped | (limit.cards & later)) & ~held).count_ones()
    >= (capped & ~held).count_ones() + (limit.cards & later).count_ones() - limit.at_most
}

proof fn parts_of_later(later: Cards, demanded: Cards, capped: Cards, held: Cards) {
  require demanded & ~later == 0, capped & ~later == 0
  claim (held & demanded).count_ones() <= (held & later).count_ones()
  claim (held & later).count_ones() + (capped & ~held).count_ones() <= later.count_ones()
}

// How a group that counts toward a limit divides the limit's cards.
proof fn group_counts(limit: OpenLimit, group: Group, held: Cards) {
  left = group.cards | group.later

  require group.cards != 0, group.cards & group.later == 0, group.cards & ~limit.cards == 0

  claim is_live(limit, group), limit.cards & left != 0, limit.cards & ~group.later != 0
  claim to_come(limit, left, held)
    == weigh(limit.scale, held & group.cards) + to_come(limit, group.later, held)
  claim weigh(limit.scale, limit.cards & ~group.later)
    == weigh(limit.scale, limit.cards & ~left) + weigh(limit.scale, group.cards)
  claim weigh(limit.scale, limit.cards)
    == weigh(limit.scale, limit.cards & ~group.later)
      + weigh(limit.scale, limit.cards & group.later)
  claim to_come(limit, group.later, held) <= weigh(limit.scale, limit.cards & group.later)

  weights_add(
    limit.scale,
    held & group.cards,
    held & (limit.cards & group.later),
    held & (limit.cards & left),
  )
  part_weighs_less(limit.scale, limit.cards & group.later, held)
  weights_add(limit.scale, limit.cards & ~group.later, limit.cards & group.later, limit.cards)
  weights_add(limit.scale, limit.cards & ~left, group.cards, limit.cards & ~group.later)
}

// What a hand's share of the group adds to a limit's count.
proof fn share_weighs(limit: OpenLimit, group: Group, held: Cards) {
  require weighs_evenly(limit, group), touches(limit, group)

  (weight, taken) = (weight_in(limit, group), held & group.cards)
  claim 1 <= weight <= 31, weigh(limit.scale, taken) == weight * taken.count_ones()
  claim weigh(limit.scale, taken) <= weigh(limit.scale, group.cards)

  part_weighs_less(limit.scale, group.cards, held)
  if limit.scale is some(scale) {
    scales.alike_are_worth(scale, group.cards)
    scales.points_of_alike(scale, group.cards, lowest(group.cards), taken)
  }
}

proof fn division_is_exact(room: Int, weight: Int, share: Int) {
  require weight >= 1
  claim (share <= most_within(room, weight)) == (weight * share <= room)
  claim (share >= fewest_to(room, weight)) == (weight * share >= room)
}

proof fn division_rises(less: Int, more: Int, weight: Int) {
  require less <= more
  claim most_within(less, weight) <= most_within(more, weight)
}

proof fn counter_reads_count(
  terms: Terms,
  group: Group,
  hand: Int,
  counter: Counter,
  words: [u64],
) {
  require terms.suit(group),
    terms.is_counter(group, counter),
    terms.is_counted(group, hand, counter.limit)

  limit = terms.limits[counter.limit]
  claim group.cards != 0, group.cards & group.later == 0, group.cards & ~limit.cards == 0
  claim counter.field == terms.fields[counter.limit]
  claim weighs_evenly(limit, group), counter.weight == weight_in(limit, group)
  claim counter.source.value(words)
    == count_of(limit, counter.field.value(words), group.cards | group.later)
}

proof fn counter_bounds_share(
  terms: Terms,
  group: Group,
  hand: Int,
  counter: Counter,
  words: [u64],
  deal: [Cards],
) {
  held = held_by(deal, hand)

  require terms.suit(group),
    terms.is_counter(group, counter),
    terms.is_counted(group, hand, counter.limit)
  require meets(deal, terms.limits),
    terms.track(hand, group.cards | group.later, words, held),
    deal.size <= 1 << 48

  (count, share) = (counter.source.value(words), (held & group.cards).count_ones())
  claim fewest_to(counter.lowest - count, counter.weight)
    <= share
    <= most_within(counter.highest - count, counter.weight)

  limit = terms.limits[counter.limit]
  counter_reads_count(terms, group, hand, counter, words)
  group_counts(limit, group, held)
  prove tracks(limit, counter.field.value(words), group.cards | group.later, held)
  share_weighs(limit, group, held)
  division_is_exact(counter.lowest - count, counter.weight, share)
  division_is_exact(counter.highest - count, counter.weight, share)
}

proof fn shares_narrow(
  terms: Terms,
  group: Group,
  hand: Int,
  counters: [Counter],
  at: Size,
  words: [u64],
  fewest: Int,
  most: Int,
) {
  require terms.suit(group),
    terms.are_counters_to(group, hand, counters, terms.limits.size),
    at < counters.size
  require terms.are_shares_to(group, hand, after_counters(counters, at), words, fewest, most)

  counter = counters[at]
  count = counter.source.value(words)
  (low, high) = (
    max(fewest, fewest_to(counter.lowest - count, counter.weight)),
    min(most, most_within(counter.highest - count, counter.weight)),
  )
  claim terms.are_shares_to(group, hand, counter.limit + 1, words, low, high)

  counter_reads_count(terms, group, hand, counter, words)
  limit = terms.limits[counter.limit]
  division_rises(counter.highest - count, limit.at_most - count, counter.weight)
  if limit.cards & group.later == 0 {
    division_rises(count - counter.lowest, count - limit.at_least, counter.weight)
  }

  prove permits(limit, group, counter.field.value(words), low, high)

  prove every deal: List<Cards> {
    if meets(deal, terms.limits)
        and terms.track(hand, group.cards | group.later, words, held_by(deal, hand)) {
      low <= (held_by(deal, hand) & group.cards).count_ones() <= high
    }
  } by {
    counter_bounds_share(terms, group, hand, counter, words, deal)
  }
}

proof fn shares_are_final(
  terms: Terms,
  group: Group,
  hand: Int,
  counters: [Counter],
  words: [u64],
  fewest: Int,
  most: Int,
) {
  end = after_counters(counters, counters.size)

  require terms.count_none(group, hand, end, terms.limits.size)
  require terms.are_shares_to(group, hand, end, words, fewest, most)

  claim terms.are_shares(group, hand, words, fewest, most)
}

proof fn counter_records(
  terms: Terms,
  group: Group,
  hand: Int,
  counter: Counter,
  from: [u64],
  share: Int,
  was: [u64],
  now: [u64],
) {
  require terms.suit(group),
    terms.is_counter(group, counter),
    terms.is_counted(group, hand, counter.limit)
  require counter.field.is_written(
    was,
    counter.stored(counter.source.value(from) + counter.weight * share),
    now,
  )

  limit = terms.limits[counter.limit]
  claim records(limit, group, counter.field.value(from), share, counter.field.value(now))

  counter_reads_count(terms, group, hand, counter, from)
  group_counts(limit, group, 0)
  count = counter.source.value(from) + counter.weight * share
  if limit.cards & group.later != 0
      and 0 <= count <= min(limit.at_most, weigh(limit.scale, limit.cards & ~group.later)) {
    prove counter.field.can_hold(largest_stored(limit))
  }
}

proof fn advance_goes_on(
  terms: Terms,
  group: Group,
  hand: Int,
  counters: [Counter],
  at: Size,
  from: [u64],
  share: Int,
  first: [u64],
  was: [u64],
  now: [u64],
) {
  require terms.suit(group),
    terms.are_counters_to(group, hand, counters, terms.limits.size),
    at < counters.size
  require terms.is_advanced_to(group, hand, after_counters(counters, at), from, share, first, was)

  counter = counters[at]

  require counter.field.is_written(
    was,
    counter.stored(counter.source.value(from) + counter.weight * share),
    now,
  )

  claim terms.is_advanced_to(group, hand, counter.limit + 1, from, share, first, now)

  counter_records(terms, group, hand, counter, from, share, was, now)
  group_counts(terms.limits[counter.limit], group, 0)
  prove have_fields(terms.limits, terms.fields, group)
}

proof fn advance_is_final(
  terms: Terms,
  group: Group,
  hand: Int,
  counters: [Counter],
  from: [u64],
  share: Int,
  was: [u64],
  now: [u64],
) {
  end = after_counters(counters, counters.size)

  require terms.count_none(group, hand, end, terms.limits.size)
  require terms.is_advanced_to(group, hand, end, from, share, was, now)

  claim terms.is_advanced(group, hand, from, share, was, now)
}

pub proof fn shares_are_permitted(
  terms: Terms,
  group: Group,
  hand: Int,
  words: [u64],
  fewest: Int,
  most: Int,
  share: Int,
) {
  require terms.are_shares(group, hand, words, fewest, most), fewest <= share <= most
  claim terms.permit(group, hand, words, share)
}

proof fn share_is_tracked(limit: OpenLimit, group: Group, value: Int, stored: Int, held: Cards) {
  share = (held & group.cards).count_ones()

  require group.cards != 0, group.cards & group.later == 0, group.cards & ~limit.cards == 0
  require weighs_evenly(limit, group), tracks(limit, value, group.cards | group.later, held)
  require permits(limit, group, value, share, share), records(limit, group, value, share, stored)

  claim tracks(limit, stored, group.later, held)

  group_counts(limit, group, held)
  share_weighs(limit, group, held)
  (count, weight) = (count_of(limit, value, group.cards | group.later), weight_in(limit, group))
  division_is_exact(limit.at_most - count, weight, share)
  division_is_exact(limit.at_least - count, weight, share)
}

proof fn idle_is_tracked(limit: OpenLimit, group: Group, value: Int, stored: Int, held: Cards) {
  require not touches(limit, group), tracks(limit, value, group.cards | group.later, held)
  require stored == value or not is_live(limit, group)
  claim tracks(limit, stored, group.later, held)

  left = group.cards | group.later
  prove limit.cards & left == limit.cards & group.later
  prove limit.cards & ~left == limit.cards & ~group.later
}

// A hand that takes its share of the group is still tracked.
pub proof fn taker_is_tracked(
  terms: Terms,
  group: Group,
  hand: Int,
  from: [u64],
  to: [u64],
  held: Cards,
) {
  share = (held & group.cards).count_ones()
  view = terms.view(group, hand, to)

  require terms.suit(group), terms.track(hand, group.cards | group.later, from, held)
  require terms.permit(group, hand, from, share), terms.record(group, hand, from, share, view)

  claim terms.track(hand, group.later, to, held)

  prove every at, limit in terms.limits {
    if limit.hand == hand { tracks(limit, terms.fields[at].value(to), group.later, held) }
  } by {
    (value, stored) = (terms.fields[at].value(from), terms.fields[at].value(to))
    if touches(limit, group) {
      prove is_whole(limit.cards, group.cards) and weighs_evenly(limit, group)
      share_is_tracked(limit, group, value, stored, held)
    } else {
      idle_is_tracked(limit, group, value, stored, held)
    }
  }
}

// So is one whose turn it isn't.
pub proof fn waiter_is_tracked(
  terms: Terms,
  group: Group,
  hand: Int,
  left: Cards,
  from: [u64],
  to: [u64],
  held: Cards,
) {
  require left == group.later or left == group.cards | group.later
  require terms.track(hand, left, from, held),
    terms.view(group, hand, to) == terms.view(group, hand, from)
  claim terms.track(hand, left, to, held)

  unfold terms.track(hand, left, from, held)
}

// And so is one that may hold none of the group.
pub proof fn outsider_is_tracked(
  terms: Terms,
  group: Group,
  hand: Size,
  words: [u64],
  held: Cards,
) {
  require terms.is_sound(),
    hand < terms.holdings.open.size,
    terms.holdings.open[hand] & group.cards == 0
  require terms.track(hand, group.cards | group.later, words, held)
  claim terms.track(hand, group.later, words, held)

  prove every at, limit in terms.limits {
    if limit.hand == hand {
      tracks(limit, terms.fields[at].value(words), group.later, held)
    }
  } by {
    idle_is_tracked(
      limit,
      group,
      terms.fields[at].value(words),
      terms.fields[at].value(words),
      held,
    )
  }
}

// Before any card is dealt, every state tracks every hand.
pub proof fn start_is_tracked(terms: Terms, hand: Size, words: [u64], held: Cards) {
  require terms.is_sound()
  claim terms.track(hand, terms.holdings.contested, words, held)

  contested = terms.holdings.contested
  prove every at, limit in terms.limits {
    tracks(limit, terms.fields[at].value(words), contested, held)
  } by {
    prove terms.holdings.open[limit.hand] & ~contested == 0
    prove limit.cards & contested == limit.cards and limit.cards & ~contested == 0
    unfold tracks(limit, terms.fields[at].value(words), contested, held)
  }
}

// Once every card is dealt, a deal that's tracked meets the limits.
pub proof fn end_is_met(terms: Terms, words: [u64], deal: [Cards]) {
  require terms.is_sound()
  require every hand in 0..terms.holdings.known.size {
    terms.track(hand, 0, words, held_by(deal, hand))
  }

  claim meets(deal, terms.limits)

  prove every at, limit in terms.limits { is_met(limit, held_by(deal, limit.hand)) } by {
    prove tracks(limit, terms.fields[at].value(words), 0, held_by(deal, limit.hand))
  }
}
