// A set of packed states, numbered in the order they were added. They lie end to end in one list,
// so that adding one doesn't allocate, as it would in a Map with lists for keys.

const vacant = u32.max_value()
const initial_slots = 64

pub type States {
  state_size: Size,
  words: List<u64>,
  pub readonly size: Size,
  // A hash table of states' numbers. Its size is a power of two, and at least half of it is vacant.
  slots: List<u32>,
}

pub fn States.new(state_size: Size) -> States {
  States { state_size, words: [], size: 0, slots: List.filled(initial_slots, vacant) }
}

pub fn States.get(self, number: Size) -> [u64] {
  @words[number * @state_size..(number + 1) * @state_size]
}

// Returns the state's number, adding it if it's new.
pub fn States.number_of(edit self, state: [u64]) -> Size {
  require state.size == @state_size

  slot = @find_slot(state)
  if @slots[slot] != vacant { return @slots[slot] }
  @slots[slot] = u32(@size)
  for word in state { @words.push(word) }
  @size += 1
  if @size > @slots.size / 2 { @grow() }
  @size - 1
}

// The table keeps its size, so filling it again is cheaper.
pub fn States.clear(edit self) {
  @words.clear()
  @slots.fill(vacant)
  @size = 0
}

fn States.grow(edit self) {
  @slots = List.filled(4 * @slots.size, vacant)
  for number in 0..@size {
    slot = @find_slot(@get(number))
    @slots[slot] = u32(number)
  }
}

// Returns the slot that has the state's number, or else the vacant one where it belongs.
inline fn States.find_slot(self, state: [u64]) -> Size {
  var slot = Int(hash(state) & u64(@slots.size - 1))
  while @slots[slot] != vacant and @get(@slots[slot]) != state {
    slot = (slot + 1) & (@slots.size - 1)
  }

  slot
}

// The factor is 2^64 over the golden ratio. The product's high half carries a word's upper fields
// down to the bits that choose a slot.
inline fn hash(state: [u64]) -> u64 {
  factor = u64(0x9e37_79b9_7f4a_7c15)
  var mixed: u64 = 0
  for word in state {
    mixed = ((mixed ^ word) *% factor) ^ (mixed ^ word).mul_high(factor)
  }

  mixed
}
