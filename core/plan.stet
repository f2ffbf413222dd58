// Works out what each hand has to keep track of as it takes its share of each group.
//
// Between shares, all that matters about the cards dealt so far is how many have counted toward
// each limit, including each hand's size. Those counts are packed into a few words, called a state.
import ./cards { Cards, Count }
import ./evidence { Contradiction, Limit }
import ./fields { Counts, Field, assign_fields }
import ./states { Row, row_size }

// The lists are flat, so that a plan takes few allocations.
pub type Plan {
  // The hand that's in each seat.
  pub readonly hands: List<Size>,
  pub readonly groups: List<Group>,
  pub readonly owners: List<Owner>,
  pub readonly counters: List<Counter>,
  pub readonly state_size: Size,
}

// The hands that still need cards are numbered in order. Each needs at least one, so there can't be
// more than 64, however many hands there are.
pub type Seat = u8 where it < 64

pub data Group { cards: Cards, first_owner: Size, end_owner: Size }

// A hand that may get some of a group, and the limits that its share counts toward.
pub data Owner { seat: Seat, first_counter: Size, end_counter: Size }

// A limit, as one share sees it.
pub data Counter {
  field: Field,
  // After this share, a count outside this range can't lead to a deal.
  lowest: i8,
  highest: i8,
  // A count from `settled` to `highest_settled` will meet the limit whatever happens. All of those
  // are stored as `settled`, which merges their states.
  settled: i8,
  highest_settled: i8,
}

pub fn plan(ordered_groups: [Cards], take limits: List<Limit>) -> Plan fails Contradiction {
  // Each hand's limits are brought together, with its size first and then the most demanding.
  limits.sort_by(limit => (limit.hand, -limit.at_least))
  remove_barred_cards(edit limits)

  // These are the seats, each with its hand's run of limits.
  var hands = List<Size>(), runs = List<(Size, Size)>()
  for at, limit in limits {
    if hands.last() == limit.hand {
      runs[runs.size - 1].1 = at + 1
    } else if limit.cards != 0 {
      hands.push(limit.hand)
      runs.push((at, at + 1))
    }
  }

  var groups = List<Group>(), owners = List<Owner>(), counters = List<Counter>()
  all = ordered_groups.sum()
  in_turn = fields.in_turn(ordered_groups, all)
  (assigned, state_size) = assign_fields(limits, in_turn, all)
  for fields.Group { cards, later } in in_turn {
    first_owner = owners.size
    for seat, (start, end) in runs {
      first_counter = counters.size
      for at in start..end {
        limit = limits[at]
        if limit.cards & cards == 0 { continue }
        others: [Limit] = if at == start { limits[start + 1..end] } else { [] }
        counters.push(counter(limit, assigned[at], later, others))
      }

      if counters.size > first_counter {
        owners.push(Owner { seat: u8(seat), first_counter, end_counter: counters.size })
      }
    }

    if owners.size == first_owner { fail :no_deal_fits }
    groups.push(Group { cards, first_owner, end_owner: owners.size })
  }

  Plan { hands, groups, owners, counters, state_size }
}

// A limit of none is as good as a void, so its hand is left out of those groups.
fn remove_barred_cards(edit limits: [Limit]) fails Contradiction {
  for at in 0..limits.size {
    Limit { hand, cards: barred, at_most, .. } = limits[at]
    if at_most > 0 or barred == 0 { continue }
    for edit limit in limits {
      if limit.hand == hand { limit.cards &= ~barred }
      if limit.at_least > limit.cards.count_ones() { fail :no_deal_fits }
    }
  }
}

// `others` has more limits of the same hand, which may show sooner that this one can't be met.
fn counter(limit: Limit, field: Field, later: Cards, others: [Limit]) -> Counter {
  cards_left = (limit.cards & later).count_ones()
  (fewest_later, most_later) = range_to_come(limit.cards & later, others)
  Counter {
    field,
    lowest: i8(limit.at_least - most_later),
    highest: i8(limit.at_most - fewest_later),
    // A limit that has ended leaves its field clear for another.
    settled: if cards_left == 0 { 0 } else { i8(limit.at_least) },
    highest_settled: i8(limit.at_most - cards_left),
  }
}

// Returns bounds on how many of the later cards a hand with these limits can get. Limits on
// different cards add up, so each bound uses as many as it can that don't overlap.
fn range_to_come(later: Cards, limits: [Limit]) -> (Int, Int) {
  var fewest = 0, most = later.count_ones(), demanded: Cards = 0, capped: Cards = 0
  for limit in limits {
    cards = limit.cards & later
    needed = limit.at_least - (limit.cards & ~later).count_ones()
    if needed > 0 and cards & demanded == 0 {
      fewest += needed
      demanded |= cards
    }

    refused = cards.count_ones() - limit.at_most
    if refused > 0 and cards & capped == 0 {
      most -= refused
      capped |= cards
    }
  }

  (fewest, most)
}

// Returns the fewest and the most cards that an owner can take from a group of this size, so that
// each of its limits can still be met. Where it can't take any number, the first is larger.
pub inline fn Plan.shares(
  self,
  owner: Owner,
  states: [Row],
  group_size: Count,
) -> (Counts, Counts) {
  var fewest = [i32(0); row_size], most = [i32(group_size); row_size]
  for counter in @counters[owner.first_counter..owner.end_counter] {
    counts = counter.field.read(states)
    for lane in 0..row_size {
      fewest[lane] = max(fewest[lane], counter.lowest - counts[lane])
      most[lane] = min(most[lane], counter.highest - counts[lane])
    }
  }

  (fewest, most)
}

// Writes the owner's counts to `after`, as they are once it has taken these shares. A state is only
// meaningful if `shares` allows its share.
pub inline fn Plan.advance(self, owner: Owner, before: [Row], shares: Counts, edit after: [Row]) {
  for counter in @counters[owner.first_counter..owner.end_counter] {
    var counts = counter.field.read(before)
    for lane in 0..row_size {
      count = counts[lane] + shares[lane]
      counts[lane] = if count <= counter.highest_settled {
        min(count, counter.settled)
      } else {
        count
      }
    }

    counter.field.write(edit after, counts)
  }
}
