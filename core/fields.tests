test "fields don't overlap, however many there are" (sizes: List<Points>) {
  counts = sizes + sizes + sizes
  var free = FreeBits {}
  fields = counts.map(size => free.claim_field(size))
  var state = List.filled(free.words.size, [u64(0); row_size])
  for at, field in fields { field.write(edit state, [i32(counts[at]); row_size]) }
  expect fields.map(field => Int(field.read(state)[0])) == counts
}

test "a field is used again once its limit has ended" {
  var free = FreeBits {}
  first = free.claim_field(7)
  _ = free.claim_field(7)
  free.release(first)
  expect free.claim_field(15).shift == 6
  expect free.claim_field(7) == first
}
