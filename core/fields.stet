// Gives each limit a few bits of a state, for as long as some of its cards have been dealt and some
// haven't.
part proofs/fields

import ./cards { Cards, Shift }
import ./groups { is_partition }
import ./holdings { OpenLimit }
import ./scales { Points }
import ./states { Row, lane_of, row_size }

// A group, and all the cards that are dealt after it.
pub data Group { cards: Cards, later: Cards }

// Each group is taken from the cards that were left after the last.
pub spec fn are_in_turn(groups: [Group], all: Cards) -> Bool {
  left_at(groups, groups.size, all) == 0
    and every at, group in groups { is_taken_from(group, left_at(groups, at, all)) }
}

pub spec fn is_taken_from(group: Group, left: Cards) -> Bool {
  opaque
  group.cards != 0 and group.cards & group.later == 0 and group.cards | group.later == left
}

pub spec fn left_at(groups: [Group], at: Int, all: Cards) -> Cards {
  if 0 < at <= groups.size { groups[at - 1].later } else { all }
}

// Pairs each group with the cards that are left after it.
pub fn in_turn(groups: [Cards], all: Cards) -> List<Group> {
  claim result.size == groups.size
  claim every at, group in result { group.cards == groups[at] }
  claim if is_partition(groups, all) { are_in_turn(result, all) }

  var later = all, paired = List<Group>()
  paired.reserve_exact(groups.size)
  for at, group in groups {
    invariant paired.size == at and later == left_at(paired, at, all)
    invariant if is_partition(groups, all) { later == groups[at..].sum() }
    invariant if is_partition(groups, all) {
      every next in at..groups.size { groups[next] & ~later == 0 }
    }

    prove if is_partition(groups, all) {
      (later & ~group) + group == later
        and group != 0
        and every next in at + 1..groups.size { groups[next] & group == 0 }
    }

    prove if is_partition(groups, all) {
      is_taken_from(Group { cards: group, later: later & ~group }, later)
    }

    later &= ~group
    paired.push(Group { cards: group, later })
  }

  paired
}

// Where a count is in a state. A limit that lies within one group needs no bits.
pub data Field { word: u32 = 0, shift: Shift = 0, mask: Mask = 0 }

type Mask = u16 where it < 2048

pub spec fn Field.value(self, words: [u64]) -> Int {
  opaque

  claim 0 <= result <= @mask

  if @word < words.size { Int((words[@word] >> @shift) & @mask) } else { 0 }
}

pub spec fn Field.can_hold(self, count: Int) -> Bool {
  opaque
  count <= @mask and u64(@mask) & (u64(@mask) +% 1) == 0 and @bits() >> @shift == @mask
}

pub spec fn Field.misses(self, other: Field) -> Bool {
  opaque
  @word != other.word or @bits() & other.bits() == 0
}

// Dealing has begun on the limit's cards by the end of this group, and hadn't ended before it.
pub spec fn is_live(limit: OpenLimit, group: Group) -> Bool {
  opaque
  limit.cards & (group.cards | group.later) != 0 and limit.cards & ~group.later != 0
}

// The limits that are live during this group have fields of their own, which are wide enough.
pub spec fn have_fields(limits: [OpenLimit], fields: [Field], group: Group) -> Bool {
  opaque
  limits.size == fields.size
    and (every at, limit in limits {
      if is_live(limit, group) and limit.cards & group.later != 0 {
        fields[at].can_hold(largest_stored(limit))
      }
    })
    and every a in 0..limits.size {
      every b in 0..limits.size {
        if a != b and is_live(limits[a], group) and is_live(limits[b], group) {
          fields[a].misses(fields[b])
        }
      }
    }
}

// Returns a field for each limit, and the number of words in a state.
pub fn assign_fields(limits: [OpenLimit], groups: [Group], all: Cards) -> (List<Field>, Size) {
  proved require are_in_turn(groups, all)
  proved require every limit in limits { limit.cards & ~all == 0 }
  claim result.0.size == limits.size
  claim every group in groups { have_fields(limits, result.0, group) }

  var fields = List.filled(limits.size, Field {}), free = FreeBits {}
  for done, group in groups {
    invariant are_claimed(limits, fields, free, left_at(groups, done, all))
    invariant are_wide(limits, fields, left_at(groups, done, all))
    invariant every at in 0..done {
      have_fields(limits, fields, groups[at])
        and left_at(groups, done, all) & ~groups[at].later == 0
    }

    spec before = fields
    free.claim_fields(limits, group, edit fields)
    proof claimed_are_fields(limits, fields, free, group)
    prove every at in 0..done { have_fields(limits, fields, groups[at]) } by {
      fields_are_kept(limits, before, fields, groups[at], group)
    }

    prove every at in 0..done { group.later & ~groups[at].later == 0 } by {
      cards.within_both(group.cards, group.later, groups[at].later)
    }

    free.release_fields(limits, group, fields)
  }

  (fields, free.words.size)
}

// A limit with no real maximum is settled as soon as it reaches its minimum.
pub fn largest_stored(limit: OpenLimit) -> Points {
  if limit.at_most >= limit.total() { limit.at_least } else { limit.at_most }
}

// The bits of a state that no limit is using.
type FreeBits { words: List<u64> where it.size >= 1 = [u64.max_value()] }

// Gives a field to each limit that begins in this group and goes on after it.
fn FreeBits.claim_fields(edit self, limits: [OpenLimit], group: Group, edit fields: [Field]) {
  require fields.size == limits.size
  spec left = group.cards | group.later

  proved require are_claimed(limits, fields, self, left), are_wide(limits, fields, left)
  claim are_claimed(limits, fields, self, left), are_wide(limits, fields, group.later)
  claim only_begun_differ(limits, old fields, fields, left)

  for at, limit in limits {
    if begins_in(limit, group) {
      field = @claim_field(largest_stored(limit))
      fields[at] = field
    }

    prove is_wide(limit, fields[at], group.later)
  }
}

fn begins_in(limit: OpenLimit, group: Group) -> Bool {
  limit.cards & group.cards != 0
    and limit.cards & ~(group.cards | group.later) == 0
    and limit.cards & group.later != 0
}

fn FreeBits.release_fields(edit self, limits: [OpenLimit], group: Group, fields: [Field]) {
  require fields.size == limits.size
  proved require are_claimed(limits, fields, self, group.cards | group.later)
  claim are_claimed(limits, fields, self, group.later)

  proof fewer_are_claimed(limits, fields, self, group)
  for at, limit in limits {
    if limit.cards & group.cards != 0 and limit.cards & group.later == 0 {
      spec was = self
      @release(fields[at])
      proof one_is_released(limits, fields, old self, was, self, group, at)
    }
  }
}

// Returns a field that's just wide enough, and that doesn't cross from one word to the next.
fn FreeBits.claim_field(edit self, largest: Points) -> Field {
  claim result.can_hold(largest), is_carved_from(result, old self, self)

  width = u64(largest).bit_width()
  if width == 0 { return Field {} }

  word = @words.find_where(bits => run_starts(bits, width) != 0) else @words.size
  if word == @words.size { @words.push(u64.max_value()) }
  shift = run_starts(@words[word], width).trailing_zeros()
  field = Field { word: u32(word), shift: u8(shift), mask: u16((1 << width) - 1) }
  proof run_is_field(@words[word], largest, field)
  @words[word] &= ~field.bits()
  proof field_is_carved(field, old self, self)
  field
}

fn FreeBits.release(edit self, field: Field) {
  claim every other: Field {
    if (old self).lacks(other) and other.misses(field) { @lacks(other) }
  }

  @words[field.word] |= field.bits()
}

// Marks the lowest bit of each run of `width` set bits.
fn run_starts(bits: u64, width: Int) -> u64 {
  var starts = bits
  for shift in 1..11 {
    if shift < width { starts &= bits >> shift }
  }

  starts
}

// A number of cards for each state in a row.
pub type Counts = [i32; row_size]

// A lane that has no state can have counts that make no sense, but they're never near overflowing.
pub spec fn are_small(counts: Counts) -> Bool {
  every count in counts { -400_000 <= count <= 400_000 }
}

pub spec fn are_pools(counts: Counts) -> Bool {
  every count in counts { 0 <= count <= 255 }
}

inline fn Field.bits(self) -> u64 { u64(@mask) <<% @shift }

pub inline fn Field.read(self, states: [Row]) -> Counts {
  claim every lane in 0..row_size { result[lane] == @value(lane_of(states, lane)) }

  row = states[@word]
  var counts = [i32(0); row_size]
  for lane in 0..row_size { counts[lane] = i32((row[lane] >> @shift) & @mask) }

  counts
}

// A count that isn't allowed may not fit, so it's kept from spilling into the next field.
pub inline fn Field.write(self, edit states: [Row], counts: Counts) {
  claim every lane in 0..row_size {
    @is_written(lane_of(old states, lane), counts[lane], lane_of(states, lane))
  }

  edit row = states[@word]
  for lane in 0..row_size {
    invariant every each in 0..row_size {
      row[each]
        == if each < lane {
          @put((old states)[@word][each], counts[each])
        } else {
          (old states)[@word][each]
        }
    }

    row[lane] = @put(row[lane], counts[lane])
  }

  prove every lane in 0..row_size {
    @is_written(lane_of(old states, lane), counts[lane], lane_of(states, lane))
  } by {
    put_writes(self, lane_of(old states, lane), counts[lane], lane_of(states, lane))
  }
}

inline fn Field.put(self, word: u64, count: i32) -> u64 {
  (word & ~@bits()) | ((u64.wrap(count) <<% @shift) & @bits())
}

// The field now has the count, if that fits, and no other field has changed.
pub spec fn Field.is_written(self, was: [u64], count: Int, now: [u64]) -> Bool {
  opaque
  (if count >= 0 and @can_hold(count) { @value(now) == count }) and every other: Field {
    if other.misses(self) { other.value(now) == other.value(was) }
  }
}
