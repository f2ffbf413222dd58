type Word = u64 where it < 4

fn States.number_of(edit self, low: u64, high: u64, lane: Size) -> Int {
  var rows = [[u64.max_value(); row_size]; 2]
  rows[0][lane] = low
  rows[1][lane] = high
  @make_room()
  @add(rows, lane, 0)
}

fn States.get(self, number: Size) -> (u64, u64) {
  var rows = [[u64(0); row_size]; 2]
  _ = @read(number - number % row_size, edit rows)
  (rows[0][number % row_size], rows[1][number % row_size])
}

test "states are numbered as a Map's keys are" (batches: List<List<(Word, Word)>>) {
  var states = States.new(2)
  for batch in batches {
    var model = Map<(u64, u64), Int>()
    for at, (low, high) in batch {
      number = model.get_or_insert((low, high), model.size)
      expect states.number_of(low, high, at % row_size) == number
    }

    states.end_step()
    expect states.count() == model.size
    for state, number in model { expect states.get(number) == state }
  }
}

test "states keep their numbers as the table grows" {
  var states = States.new(2)
  for _ in 0..2 {
    for n in 0..3000 { expect states.number_of(u64(n % 7), u64(n) << 48, 0) == n }
  }
}

test "a state that's twice in one row is only added once" {
  var states = States.new(1), numbers = List<u32>()
  row: Row = [5, 9, 5, 7, 9, 0, 0, 0, 0, 0, 0, 0, 0, 0, 0, 0]
  for lane in [0, 1, 2, 4] { numbers.push(states.add([row], lane, 0)) }
  expect numbers == [0, 1, 0, 1] and states.next_count() == 2
}
