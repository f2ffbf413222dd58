part of fields

spec fn FreeBits.lacks(self, field: Field) -> Bool {
  opaque
  field.word < @words.size and @words[field.word] & field.bits() == 0
}

// The limits that have cards left each have bits of their own, which aren't free.
spec fn are_claimed(limits: [OpenLimit], fields: [Field], free: FreeBits, left: Cards) -> Bool {
  opaque
  limits.size == fields.size
    and (every at, limit in limits {
      if has_left(limit, left) { free.lacks(fields[at]) }
    })
    and every a in 0..limits.size {
      every b in 0..limits.size {
        if a != b and has_left(limits[a], left) and has_left(limits[b], left) {
          fields[a].misses(fields[b])
        }
      }
    }
}

spec fn has_left(limit: OpenLimit, left: Cards) -> Bool {
  opaque
  limit.cards & left != 0
}

spec fn is_wide(limit: OpenLimit, field: Field, left: Cards) -> Bool {
  opaque
  if limit.cards & left != 0 and limit.cards & ~left != 0 { field.can_hold(largest_stored(limit)) }
}

spec fn are_wide(limits: [OpenLimit], fields: [Field], left: Cards) -> Bool {
  limits.size == fields.size and every at, limit in limits { is_wide(limit, fields[at], left) }
}

spec fn only_begun_differ(limits: [OpenLimit], was: [Field], now: [Field], left: Cards) -> Bool {
  limits.size == was.size == now.size
    and every at, limit in limits { limit.cards & ~left == 0 or now[at] == was[at] }
}

// The field's bits were free and now aren't, and no other bits have been freed.
spec fn is_carved_from(field: Field, was: FreeBits, now: FreeBits) -> Bool {
  opaque
  now.lacks(field) and every other: Field {
    if was.lacks(other) {
      now.lacks(other) and other.misses(field) and field.misses(other)
    }
  }
}

proof fn run_is_field(bits: u64, largest: Points, field: Field) {
  width = u64(largest).bit_width()

  require largest > 0, field.mask == (1 << width) - 1
  require field.shift == run_starts(bits, width).trailing_zeros()

  claim field.can_hold(largest), field.bits() & ~bits == 0

  prove largest <= field.mask and u64(field.mask) & (u64(field.mask) +% 1) == 0 by { cases width }
  prove field.bits() & ~bits == 0 and field.bits() >> field.shift == field.mask by { cases width }
}

proof fn field_is_carved(field: Field, was: FreeBits, now: FreeBits) {
  require was.words.size <= now.words.size, now.lacks(field)
  require every at, bits in was.words {
    now.words[at] == if at == field.word { bits & ~field.bits() } else { bits }
  }

  require if field.word < was.words.size { field.bits() & ~was.words[field.word] == 0 }
  claim is_carved_from(field, was, now)
}

proof fn claimed_are_fields(limits: [OpenLimit], fields: [Field], free: FreeBits, group: Group) {
  require are_claimed(limits, fields, free, group.cards | group.later)
  require are_wide(limits, fields, group.later)
  claim have_fields(limits, fields, group)
}

proof fn fields_are_kept(
  limits: [OpenLimit],
  was: [Field],
  now: [Field],
  earlier: Group,
  group: Group,
) {
  require have_fields(limits, was, earlier), (group.cards | group.later) & ~earlier.later == 0
  require only_begun_differ(limits, was, now, group.cards | group.later)
  claim have_fields(limits, now, earlier)
}

proof fn fewer_are_claimed(limits: [OpenLimit], fields: [Field], free: FreeBits, group: Group) {
  require are_claimed(limits, fields, free, group.cards | group.later)
  claim are_claimed(limits, fields, free, group.later)
}

proof fn one_is_released(
  limits: [OpenLimit],
  fields: [Field],
  first: FreeBits,
  was: FreeBits,
  now: FreeBits,
  group: Group,
  at: Size,
) {
  require are_claimed(limits, fields, first, group.cards | group.later)
  require are_claimed(limits, fields, was, group.later), at < limits.size == fields.size
  require limits[at].cards & group.cards != 0, limits[at].cards & group.later == 0
  require every other: Field {
    if was.lacks(other) and other.misses(fields[at]) { now.lacks(other) }
  }

  claim are_claimed(limits, fields, now, group.later)
}

proof fn put_writes(field: Field, was: [u64], count: i32, now: [u64]) {
  require field.word < was.size == now.size
  require every at, word in was {
    now[at] == if at == field.word { field.put(word, count) } else { word }
  }

  claim field.is_written(was, count, now)

  word = was[field.word]
  if count >= 0 and field.can_hold(count) { put_reads_back(field, word, count) }
  prove every other: Field {
    if other.misses(field) { other.value(now) == other.value(was) }
  } by {
    if other.word == field.word { put_leaves_others(field, word, count, other) }
  }
}

proof fn put_reads_back(field: Field, word: u64, count: i32) {
  require count >= 0, field.can_hold(count)
  claim (field.put(word, count) >> field.shift) & field.mask == count

  prove (field.put(word, count) >> field.shift) & field.mask == u64.wrap(count) by bits
}

proof fn put_leaves_others(field: Field, word: u64, count: i32, other: Field) {
  require other.bits() & field.bits() == 0
  claim (field.put(word, count) >> other.shift) & other.mask == (word >> other.shift) & other.mask

  same_field(field.put(word, count), word, other)
}

proof fn same_field(a: u64, b: u64, field: Field) {
  require (a ^ b) & field.bits() == 0
  claim (a >> field.shift) & field.mask == (b >> field.shift) & field.mask by bits
}
