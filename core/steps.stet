// Breaks dealing into steps, each of which gives one hand its share of one group.
//
// Between steps, all that matters about the cards dealt so far is how many have counted toward each
// limit, including each hand's size. Those counts are packed into a few words, called a state.
import ./cards { Cards, Count }
import ./evidence { Limit }
import ./groups { Grouping }

pub data Step {
  group: Cards,
  // Whether this is the group's first step. Its cards that aren't dealt yet are called the pool.
  opens_group: Bool,
  hand: Size,
  // In a group's last step, its last owner, who gets the rest of the pool.
  last_hand: Size?,
  // The limits that the hand's share counts toward, and those that the last hand's does.
  counters: List<Counter>,
  last_counters: List<Counter>,
}

// A limit, as one step sees it. `later` is how many of its cards are in later groups.
pub data Counter { field: Field, at_least: Count, at_most: Count, later: Count }

// Where a count is in a state.
pub data Field { word: Size, shift: Shift, mask: u64 }

type Shift = Int where 0 <= it < 64

pub data Plan { steps: List<Step>, state_size: Size }

pub fn plan(grouping: Grouping) -> Plan {
  fields = pack(grouping.limits)
  var steps = List<Step>(), later: Cards = 0
  for group in grouping.groups { later |= group.cards }

  for group in grouping.groups {
    later &= ~group.cards
    last = group.owners.size - 1
    for at, hand in group.owners[..last] {
      last_hand = if at == last - 1 { some(group.owners[last]) } else { none }
      steps.push(Step {
        group: group.cards,
        opens_group: at == 0,
        hand,
        last_hand,
        counters: counters_of(grouping.limits, fields, hand, group.cards, later),
        last_counters: last_hand.map(
          owner => counters_of(grouping.limits, fields, owner, group.cards, later)
        ) else [],
      })
    }
  }

  Plan { steps, state_size: (fields.last()?.word else 0) + 1 }
}

// Gives each limit a field that's just wide enough, and that doesn't cross from one word to the
// next.
fn pack(limits: [Limit]) -> List<Field> {
  var fields = List<Field>(), word = 0, shift = 0
  for limit in limits {
    width = u64(limit.at_most).bit_width()
    if shift + width > 63 { (word, shift) = (word + 1, 0) }
    fields.push(Field { word, shift, mask: (u64(1) << width) - 1 })
    shift += width
  }

  fields
}

fn counters_of(
  limits: [Limit],
  fields: [Field],
  hand: Size,
  group: Cards,
  later: Cards,
) -> List<Counter> {
  var counters = List<Counter>()
  for at, limit in limits {
    if limit.hand != hand or limit.cards & group == 0 { continue }
    counters.push(Counter {
      field: fields[at],
      at_least: limit.at_least,
      at_most: limit.at_most,
      later: (limit.cards & later).count_ones(),
    })
  }

  counters
}

// Returns the fewest and the most cards that the hand can take from a pool of this size, so that
// each limit can still be met. If it can't take any number, the first is larger.
pub fn Step.shares(self, state: [u64], pool: Count) -> (Int, Int) {
  var fewest = 0, most: Int = pool
  for counter in @counters {
    count = counter.field.read(state)
    fewest = max(fewest, counter.at_least - counter.later - count)
    most = min(most, counter.at_most - count)
  }

  for counter in @last_counters {
    count = counter.field.read(state)
    fewest = max(fewest, pool - (counter.at_most - count))
    most = min(most, pool - (counter.at_least - counter.later - count))
  }

  (fewest, most)
}

// Changes the state to the one after the hand takes its share, which has to be one that `shares`
// allows.
pub fn Step.advance(self, edit state: [u64], pool: Count, share: Count) {
  for counter in @counters { counter.add(edit state, share) }
  for counter in @last_counters { counter.add(edit state, pool - share) }
}

inline fn Counter.add(self, edit state: [u64], cards: Int) {
  count = @field.read(state) + cards

  // Once a limit will be met whatever happens, its exact count no longer matters. Storing one value
  // for all such counts merges their states, and leaves only one state after the last step.
  is_settled = count >= @at_least and count + @later <= @at_most
  @field.write(edit state, if is_settled { @at_least } else { count })
}

inline fn Field.read(self, state: [u64]) -> Count { Int((state[@word] >> @shift) & @mask) }

inline fn Field.write(self, edit state: [u64], count: Count) {
  state[@word] = (state[@word] & ~(@mask << @shift)) | (u64(count) << @shift)
}
