// The packed states before a step, and a set of those after it, numbered in the order they were
// added. States are read and written a row at a time, so that vector code can work on them.

pub const row_size = 16

// One word of each of several states.
pub type Row = [u64; row_size]

// The words of the state that's in one lane.
pub spec fn lane_of(rows: [Row], lane: Int) -> [u64] {
  opaque

  require 0 <= lane < row_size
  claim result.size == rows.size
  claim every word in 0..rows.size { result[word] == rows[word][lane] }

  rows.map(row => row[lane])
}

const vacant = u32.max_value()
const slots_per_state = 4

// In both lists, all of the states' first words come before all of their second words, and so on.
// There's room for `capacity` states, which is a power of two.
pub type States {
  pub readonly state_size: Size,
  capacity: Size,
  pub readonly count: Size = 1,
  words: List<u64>,
  pub readonly next_count: Size = 0,
  next_words: List<u64>,
  // A hash table of the next states' numbers.
  slots: List<u32>,
}

// Starts with the one state in which nothing has been dealt.
pub fn States.new(state_size: Size) -> States {
  capacity = 2 * row_size
  States {
    state_size,
    capacity,
    words: List.filled(state_size * capacity, 0),
    next_words: List.filled(state_size * capacity, 0),
    slots: List.filled(slots_per_state * capacity, vacant),
  }
}

// Reads a row of states, from `first` on. Any that are past the last have no meaning.
pub inline fn States.read(self, first: Size, edit rows: [Row]) {
  for word, edit row in rows {
    words = @words[word * @capacity + first..][..row_size]
    for lane in 0..row_size { row[lane] = words[lane] }
  }
}

// For each lane whose bit is set, adds that state if it's new, and passes its number to `found`.
pub inline fn States.add(edit self, rows: [Row], lanes: u16, found: fn(Size, u32)) {
  if @next_count + row_size > @capacity { @grow() }
  if rows.size == 1 { @add_each(rows[..1], lanes, found) } else { @add_each(rows, lanes, found) }
}

inline fn States.add_each(edit self, rows: [Row], lanes: u16, found: fn(Size, u32)) {
  var rest = lanes, count = @next_count
  while rest != 0 {
    lane = rest.trailing_zeros()
    rest &= rest - 1

    // Whether a state is new is a coin toss. So it's always written after the last one, and a
    // vacant slot is taken to point there, which leaves nothing to branch on but a collision.
    for word, row in rows { @next_words[word * @capacity + count] = row[lane] }
    var slot = @first_slot(rows.size, word => rows[word][lane])
    var number = min(@slots[slot], u32(count))
    while @differs(number, rows, lane) {
      slot = (slot + 1) & (@slots.size - 1)
      number = min(@slots[slot], u32(count))
    }

    @slots[slot] = number
    count += Int(number == count)
    found(lane, number)
  }

  @next_count = count
}

inline fn States.differs(self, number: Size, rows: [Row], lane: Size) -> Bool {
  var difference: u64 = 0
  for word, row in rows {
    difference |= @next_words[word * @capacity + number] ^ row[lane]
  }

  difference != 0
}

// The factor is 2^64 over the golden ratio. Each bit of a word affects the product's highest bits,
// so those choose the slot.
inline fn States.first_slot(self, state_size: Size, word_at: fn(Size) -> u64) -> Size {
  var mixed: u64 = 0
  for word in 0..state_size {
    mixed = (mixed.rotate_left(32) ^ word_at(word)) *% 0x9e37_79b9_7f4a_7c15
  }

  Int(mixed.mul_high(u64(@slots.size)))
}

fn States.grow(edit self) {
  @words = spread_out(@words, @capacity)
  @next_words = spread_out(@next_words, @capacity)
  @capacity *= 2
  @slots = List.filled(slots_per_state * @capacity, vacant)
  for number in 0..@next_count {
    var slot = @first_slot(@state_size, word => @next_words[word * @capacity + number])
    while @slots[slot] != vacant { slot = (slot + 1) & (@slots.size - 1) }
    @slots[slot] = u32(number)
  }
}

fn spread_out(words: [u64], capacity: Size) -> List<u64> {
  var wider = List.filled(2 * words.size, u64(0))
  for start in 0..words.size by capacity {
    wider[2 * start..][..capacity].copy_from(words[start..][..capacity])
  }

  wider
}

// Moves on to the next step, which starts from the states that were added.
pub fn States.end_step(edit self) {
  swap(edit @words, edit @next_words)
  @count = replace(edit @next_count, 0)
  @slots.fill(vacant)
}
