type Word = u64 where it < 4

test "states are numbered as a Map's keys are" (batches: List<List<(Word, Word)>>) {
  var states = States.new(2)
  for batch in batches {
    var model = Map<(u64, u64), Int>()
    for (low, high) in batch {
      number = model.get_or_insert((low, high), model.size)
      expect states.number_of([low, high]) == number
      expect states.get(number) == [low, high]
    }

    expect states.size == model.size
    states.clear()
  }
}

test "states keep their numbers as the table grows" {
  var states = States.new(2)
  for _ in 0..2 {
    for n in 0..3000 { expect states.number_of([u64(n % 7), u64(n) << 48]) == n }
  }
}
