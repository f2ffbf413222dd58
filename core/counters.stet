// Follows a hand's limits as it takes its share of a group, for a row of states at a time.
part proofs/counters

must only panic explicitly

import ./cards { Cards, lowest }
import ./fields { Counts, Field, Group, are_small, have_fields, is_live, largest_stored }
import ./groups { is_whole }
import ./holdings {
  Holdings, OpenLimit, held_by, is_met, meets, part_weighs_less, weigh, weights_add,
}
import ./scales
import ./states { Row, lane_of, row_size }

// What a deal has to meet, and where a state has each limit's count.
pub data Terms { holdings: Holdings, limits: List<OpenLimit>, fields: List<Field> }
  where limits.size == fields.size

pub spec fn Terms.accept(self, deal: [Cards]) -> Bool {
  @holdings.admits(deal) and meets(deal, @limits)
}

pub spec fn Terms.is_sound(self) -> Bool {
  @holdings.is_sound() and @holdings.has_room_for(@limits)
}

// No fact tells two of the group's cards apart, and a state has room for its counts.
pub spec fn Terms.suit(self, group: Group) -> Bool {
  opaque
  group.cards != 0
    and group.cards & group.later == 0
    and (group.cards | group.later) & ~@holdings.contested == 0
    and have_fields(@limits, @fields, group)
    and (every open in @holdings.open { is_whole(open, group.cards) })
    and every limit in @limits {
      is_whole(limit.cards, group.cards) and weighs_evenly(limit, group)
    }
}

// If the group counts toward the limit, its cards each add the same, and that's something.
pub spec fn weighs_evenly(limit: OpenLimit, group: Group) -> Bool {
  opaque
  if limit.scale is some(scale) and limit.cards & group.cards != 0 {
    group.cards & ~scale.scoring() == 0
      and every digit in scale.digits { is_whole(digit, group.cards) }
  }
}

// A limit, as one share sees it.
pub data Counter {
  limit: ProofOnly<Size>,
  // Where the count is before the share and after it. Before a limit's first, it has no bits.
  source: Field,
  field: Field,
  // What each card of the share adds to the count.
  weight: Weight,
  // After this share, a count outside this range can't lead to a deal.
  lowest: End,
  highest: End,
  // A count from `settled` to `highest_settled` will meet the limit whatever happens. All of those
  // are stored as `settled`, which merges their states.
  settled: End,
  highest_settled: End,
}

type Weight = i32 where 1 <= it <= 31
type End = i16 where -2000 <= it <= 2000

pub spec fn is_run_of(limits: [OpenLimit], hand: Int, start: Int, end: Int) -> Bool {
  0 <= start <= end <= limits.size
    and every at, limit in limits { (limit.hand == hand) == (start <= at < end) }
}

// There's one for each of the hand's limits that the group counts toward, in order.
pub spec fn Terms.are_counters(self, group: Group, hand: Int, counters: [Counter]) -> Bool {
  opaque
  @are_counters_to(group, hand, counters, @limits.size)
}

// Adds a hand's counters for a group. Its limits are those from `start` to `end`.
pub fn add_counters(
  terms: Terms,
  group: Group,
  hand: Size,
  start: Size,
  end: Size,
  edit counters: List<Counter>,
) {
  require start <= end <= terms.limits.size
  proved require terms.suit(group)
  proved require is_run_of(terms.limits, hand, start, end)
  claim (old counters).is_prefix_of(counters)
  claim terms.are_counters(group, hand, counters[(old counters).size..])

  for at in start..end {
    invariant terms.are_counters_to(group, hand, counters[(old counters).size..], at)

    if terms.limits[at].cards & group.cards == 0 { continue }

    // The hand's size is sorted first. It counts all of the hand's cards, so every other limit says
    // something of how many are still to come. Checking each limit against the rest would be sound,
    // but would take time in the square of their number.
    is_size = at == start
    others: [OpenLimit] = if is_size { terms.limits[start + 1..end] } else { [] }
    added = counter(terms, group, at, others)
    counters.push(added)
  }
}

// `others` has more limits of the same hand, which may show sooner that this one can't be met.
fn counter(terms: Terms, group: Group, at: Size, others: [OpenLimit]) -> Counter {
  require at < terms.limits.size
  proved require terms.suit(group), touches(terms.limits[at], group)
  proved require every other in others {
    other.hand == terms.limits[at].hand and terms.limits.has(other)
  }

  claim result.limit == at, terms.is_counter(group, result)

  (limit, field) = (terms.limits[at], terms.fields[at])
  count_left = limit.count(group.later)
  (fewest_later, most_later) = if limit.scale is none {
    range_to_come(limit.cards & group.later, others)
  } else {
    (0, count_left)
  }

  prove every deal: List<Cards> {
    if meets(deal, terms.limits) { are_met(others, held_by(deal, limit.hand)) }
  }

  prove every held: Cards { to_come(limit, group.later, held) <= count_left } by {
    part_weighs_less(limit.scale, limit.cards & group.later, held)
  }

  Counter {
    limit: proof_only(at),
    source: if limit.cards & ~(group.cards | group.later) == 0 { Field {} } else { field },
    field,
    weight: weight_of(limit, group),
    lowest: i16(limit.at_least - most_later),
    highest: i16(limit.at_most - fewest_later),
    // A limit that has ended leaves its field clear for another.
    settled: if limit.cards & group.later == 0 { 0 } else { i16(limit.at_least) },
    highest_settled: i16(limit.at_most - count_left),
  }
}

// What each of the group's cards adds to the limit's count.
fn weight_of(limit: OpenLimit, group: Group) -> Weight {
  proved require weighs_evenly(limit, group), touches(limit, group)
  claim result == weight_in(limit, group)

  if limit.scale is some(scale) { i32(scale.worth(lowest(group.cards))) } else { 1 }
}

// Returns bounds on how many of the later cards a hand with these limits can get. Limits on
// different cards add up, so each bound uses as many as it can that don't overlap.
fn range_to_come(later: Cards, limits: [OpenLimit]) -> (Int, Int) {
  claim 0 <= result.0 <= 64, 0 <= result.1 <= later.count_ones()
  claim every held: Cards {
    if are_met(limits, held) { result.0 <= (held & later).count_ones() <= result.1 }
  }

  var fewest = 0, refusals = 0, demanded: Cards = 0, capped: Cards = 0
  for limit in limits {
    invariant fewest >= 0, 0 <= refusals <= capped.count_ones()
    invariant every held: Cards {
      if are_met(limits, held) {
        fewest <= (held & demanded).count_ones() and refusals <= (capped & ~held).count_ones()
      }
    }

    if limit.scale is not none { continue }
    cards = limit.cards & later
    needed = limit.at_least - (limit.cards & ~later).count_ones()
    if needed > 0 and cards & demanded == 0 {
      prove every held: Cards {
        if are_met(limits, held) { fewest + needed <= (held & (demanded | cards)).count_ones() }
      } by {
        demands_add_up(limit, later, demanded, held)
      }

      fewest += needed
      demanded |= cards
    }

    refused = cards.count_ones() - limit.at_most
    if refused > 0 and cards & capped == 0 {
      prove every held: Cards {
        if are_met(limits, held) {
          refusals + refused <= ((capped | cards) & ~held).count_ones()
        }
      } by {
        refusals_add_up(limit, later, capped, held)
      }

      refusals += refused
      capped |= cards
    }
  }

  prove every held: Cards {
    (held & demanded).count_ones() <= (held & later).count_ones()
      and (held & later).count_ones() + (capped & ~held).count_ones() <= later.count_ones()
  } by {
    parts_of_later(later, demanded, capped, held)
  }

  (min(fewest, 64), later.count_ones() - refusals)
}

// Returns the fewest and the most cards that a hand can take from the group, so that each of its
// limits can still be met. Where it can't take any number, the first is larger.
pub inline fn shares(
  terms: Terms,
  group: Group,
  hand: Size,
  counters: [Counter],
  states: [Row],
) -> (Counts, Counts) {
  proved require terms.suit(group), terms.are_counters(group, hand, counters)
  claim every lane in 0..row_size {
    0 <= result.0[lane] <= 4096 and -4096 <= result.1[lane] <= group.cards.count_ones()
  }

  claim every lane in 0..row_size {
    terms.are_shares(group, hand, lane_of(states, lane), result.0[lane], result.1[lane])
  }

  var fewest = [i32(0); row_size], most = [i32(group.cards.count_ones()); row_size]

  for at, counter in counters {
    invariant every lane in 0..row_size {
      terms.are_shares_to(
        group,
        hand,
        after_counters(counters, at),
        lane_of(states, lane),
        fewest[lane],
        most[lane],
      )
    }

    (lows, highs) = counter.shares(counter.source.read(states))
    spec (was_fewest, was_most) = (fewest, most)
    for lane in 0..row_size {
      fewest[lane] = max(fewest[lane], lows[lane])
      most[lane] = min(most[lane], highs[lane])
    }

    prove every lane in 0..row_size {
      terms.are_shares_to(
        group,
        hand,
        counter.limit + 1,
        lane_of(states, lane),
        fewest[lane],
        most[lane],
      )
    } by {
      shares_narrow(
        terms,
        group,
        hand,
        counters,
        at,
        lane_of(states, lane),
        was_fewest[lane],
        was_most[lane],
      )
    }
  }

  prove every lane in 0..row_size {
    terms.are_shares(group, hand, lane_of(states, lane), fewest[lane], most[lane])
  } by {
    shares_are_final(terms, group, hand, counters, lane_of(states, lane), fewest[lane], most[lane])
  }

  (fewest, most)
}

// Writes the hand's counts to `after`, as they are once it has taken these shares. A state is only
// meaningful if `shares` allows its share.
pub inline fn advance(
  terms: Terms,
  group: Group,
  hand: Size,
  counters: [Counter],
  before: [Row],
  taken: Counts,
  edit after: [Row],
) {
  proved require terms.suit(group), terms.are_counters(group, hand, counters)
  proved require are_small(taken)
  claim every lane in 0..row_size {
    terms.is_advanced(
      group,
      hand,
      lane_of(before, lane),
      taken[lane],
      lane_of(old after, lane),
      lane_of(after, lane),
    )
  }

  for at, counter in counters {
    invariant every lane in 0..row_size {
      terms.is_advanced_to(
        group,
        hand,
        after_counters(counters, at),
        lane_of(before, lane),
        taken[lane],
        lane_of(old after, lane),
        lane_of(after, lane),
      )
    }

    counts = counter.source.read(before)
    var stored = [i32(0); row_size]

    // Only points need the multiplication, which slows every count.
    if counter.weight == 1 {
      for lane in 0..row_size { stored[lane] = counter.store(counts[lane] + taken[lane]) }
    } else {
      for lane in 0..row_size {
        stored[lane] = counter.store(counts[lane] + counter.weight * taken[lane])
      }
    }

    spec was = after
    counter.field.write(edit after, stored)
    prove every lane in 0..row_size {
      terms.is_advanced_to(
        group,
        hand,
        counter.limit + 1,
        lane_of(before, lane),
        taken[lane],
        lane_of(old after, lane),
        lane_of(after, lane),
      )
    } by {
      advance_goes_on(
        terms,
        group,
        hand,
        counters,
        at,
        lane_of(before, lane),
        taken[lane],
        lane_of(old after, lane),
        lane_of(was, lane),
        lane_of(after, lane),
      )
    }
  }

  prove every lane in 0..row_size {
    terms.is_advanced(
      group,
      hand,
      lane_of(before, lane),
      taken[lane],
      lane_of(old after, lane),
      lane_of(after, lane),
    )
  } by {
    advance_is_final(
      terms,
      group,
      hand,
      counters,
      lane_of(before, lane),
      taken[lane],
      lane_of(old after, lane),
      lane_of(after, lane),
    )
  }
}

// Returns the fewest and the most cards that take each count into the counter's range.
inline fn Counter.shares(self, counts: Counts) -> (Counts, Counts) {
  proved require every count in counts { 0 <= count < 2048 }
  claim every lane in 0..row_size {
    result.0[lane] == fewest_to(@lowest - counts[lane], @weight)
      and result.1[lane] == most_within(@highest - counts[lane], @weight)
      and result.0[lane] <= 4096
      and result.1[lane] >= -4096
  }

  var fewest = [i32(0); row_size], most = [i32(0); row_size]
  for lane in 0..row_size {
    (fewest[lane], most[lane]) = (@lowest - counts[lane], @highest - counts[lane])
  }

  // Dividing is slow, and only points need it.
  if @weight > 1 {
    for lane in 0..row_size {
      fewest[lane] = -(-fewest[lane]).floor_div(@weight)
      most[lane] = most[lane].floor_div(@weight)
    }
  }

  (fewest, most)
}

inline fn Counter.store(self, count: i32) -> i32 {
  if count <= @highest_settled { min(count, @settled) } else { count }
}

// What a state says of one hand during a group: the count of each of its limits that's live.
pub spec fn Terms.view(self, group: Group, hand: Int, words: [u64]) -> [Int] {
  opaque

  claim result.size == @limits.size
  claim every at in 0..@limits.size { result[at] == @seen(group, hand, words, at) }

  range_list(0, @limits.size).map(at => @seen(group, hand, words, at))
}

// The state has all that matters about the hand's cards, apart from those that are `left` to deal.
pub spec fn Terms.track(self, hand: Int, left: Cards, words: [u64], held: Cards) -> Bool {
  opaque
  every at, limit in @limits {
    if limit.hand == hand { tracks(limit, @fields[at].value(words), left, held) }
  }
}

// A share in this range breaks no limit, and every deal that the state can lead to has one.
pub spec fn Terms.are_shares(
  self,
  group: Group,
  hand: Int,
  words: [u64],
  fewest: Int,
  most: Int,
) -> Bool {
  opaque
  @are_shares_to(group, hand, @limits.size, words, fewest, most)
}

// The view has the hand's counts from `words`, with the share added to those that it counts toward.
pub spec fn Terms.record(
  self,
  group: Group,
  hand: Int,
  words: [u64],
  share: Int,
  view: [Int],
) -> Bool {
  opaque
  view.size == @limits.size and every at, limit in @limits {
    if limit.hand == hand and is_live(limit, group) {
      value = @fields[at].value(words)
      if touches(limit, group) {
        records(limit, group, value, share, view[at])
      } else {
        view[at] == value
      }
    }
  }
}

// Going from `was` to `now` records the hand's share, in place of none, and changes no other
// hand's.
pub spec fn Terms.is_advanced(
  self,
  group: Group,
  hand: Int,
  from: [u64],
  share: Int,
  was: [u64],
  now: [u64],
) -> Bool {
  own = @view(group, hand, was)
  (if own == @view(group, hand, from) or @record(group, hand, from, 0, own) {
    @record(group, hand, from, share, @view(group, hand, now))
  })
    and every other in 0..@holdings.known.size {
      other == hand or @view(group, other, now) == @view(group, other, was)
    }
}

// The share breaks none of the hand's limits.
pub spec fn Terms.permit(self, group: Group, hand: Int, words: [u64], share: Int) -> Bool {
  opaque
  share >= 0 and @permit_to(group, hand, @limits.size, words, share, share)
}
