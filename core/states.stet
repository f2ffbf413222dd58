// The packed states before a step, and a set of those after it, numbered in the order they were
// added. States are read and written a row at a time, so that vector code can work on them.

pub const row_size = 16

// One word of each of several states.
pub type Row = [u64; row_size]

// The words of the state that's in one lane.
pub spec fn lane_of(rows: [Row], lane: Int) -> [u64] {
  opaque

  require 0 <= lane < row_size
  claim result.size == rows.size
  claim every word in 0..rows.size { result[word] == rows[word][lane] }

  rows.map(row => row[lane])
}

// Where dealing stands between two steps. The size of the pool follows from the words, and is only
// kept to save working it out. It's 0 between groups.
pub spec data State { words: List<u64>, pool: Int }

const vacant = u32.max_value()
const slots_per_state = 4

// A list for each word of a state, and one for the pools. Any items past `count` have no meaning.
type Store { words: List<List<u64>>, pools: List<u8>, count: Size, stored: ProofOnly<List<State>> }
  claim @stored.size == @count
  claim every number, state in @stored { is_stored(@words, @pools, number, state) }

spec fn is_stored(words: [List<u64>], pools: [u8], number: Int, state: State) -> Bool {
  0 <= number < pools.size
    and pools[number] == state.pool
    and state.words.size == words.size
    and every word, list in words { number < list.size and list[number] == state.words[word] }
}

// Each store has room for a quarter as many states as there are slots, which is a power of two.
pub type States {
  now: Store,
  next: Store,
  // A hash table of the next states' numbers.
  slots: List<u32>,
}

pub spec fn States.before(self) -> [State] {
  claim result.size == @count()

  @now.stored
}

pub spec fn States.after(self) -> [State] {
  claim result.size == @next_count()

  @next.stored
}

pub inline fn States.count(self) -> Size { @now.count }

pub inline fn States.next_count(self) -> Size { @next.count }

// Starts with the one state in which nothing has been dealt.
pub fn States.new(state_size: Size) -> States {
  claim result.before().size == 1, result.before()[0].pool == 0, result.after().size == 0

  capacity = 2 * row_size
  words = List.filled(state_size, List.filled(capacity, u64(0)))
  pools = List.filled(capacity, u8(0))
  spec blank = State { words: words.map(_ => u64(0)), pool: 0 }
  States {
    now: Store { words, pools, count: 1, stored: proof_only([blank]) },
    next: Store { words, pools, count: 0, stored: proof_only([]) },
    slots: List.filled(slots_per_state * capacity, vacant),
  }
}

// Reads a row of states, from `first` on, and returns their pools. Any that are past the last have
// no meaning.
pub inline fn States.read(self, first: Size, edit rows: [Row]) -> [u8; row_size] {
  require rows.size == @now.words.size
  claim every lane in 0..row_size {
    if first + lane < @count() {
      @before()[first + lane] == State { words: lane_of(rows, lane), pool: result[lane] }
    }
  }

  for word, list in @now.words {
    invariant every done in 0..word {
      every lane in 0..row_size { @now.words[done].get(first + lane) == rows[done][lane] }
    }

    rows[word] = row_at(list, first)
  }

  row_at(@now.pools, first)
}

inline fn row_at<T: Plain + Copy>(items: [T], first: Size) -> [T; row_size] {
  require first + row_size <= items.size

  var row = [items[first]; row_size]
  for lane in 0..row_size { row[lane] = items[first + lane] }
  row
}

// Makes sure that a whole row of states can be added.
pub inline fn States.make_room(edit self) {
  claim @before() == (old self).before(), @after() == (old self).after()

  if @next.count + row_size > @next.pools.size { @grow() }
}

// Adds the state in this lane if it's new, and returns its number.
pub inline fn States.add(edit self, rows: [Row], lane: Size, pool: u8) -> u32 {
  require lane < row_size, rows.size == @next.words.size
  claim @before() == (old self).before(), (old self).after().is_prefix_of(@after())
  claim result < @after().size, @after()[result] == State { words: lane_of(rows, lane), pool }

  if rows.size == 1 {
    @next.add(edit @slots, rows[..1], lane, pool)
  } else {
    @next.add(edit @slots, rows, lane, pool)
  }
}

inline fn Store.add(edit self, edit slots: [u32], rows: [Row], lane: Size, pool: u8) -> u32 {
  require lane < row_size, rows.size == @words.size
  spec state = State { words: lane_of(rows, lane), pool }

  claim (old @stored).is_prefix_of(@stored), result < @stored.size, @stored[result] == state

  // Whether a state is new is a coin toss. So it's always written after the last one, and a
  // vacant slot is taken to point there, which leaves nothing to branch on but a collision.
  count = u32(@count)
  put_state(edit @words, edit @pools, count, rows, lane, pool)
  var slot = first_slot(slots.size, rows.size, word => rows[word][lane])
  var number = min(slots[slot], count)
  while not is_at(@words, @pools, number, rows, lane, pool) {
    slot = (slot + 1) & (slots.size - 1)
    number = min(slots[slot], count)
  }

  slots[slot] = number
  @count += Int(number == count)
  @stored = proof_only(if number == count { @stored + [state] } else { @stored })
  number
}

inline fn put_state(
  edit words: [List<u64>],
  edit pools: [u8],
  number: Size,
  rows: [Row],
  lane: Size,
  pool: u8,
) {
  require lane < row_size, rows.size == words.size
  claim pools == (old pools).with_item_at(number, pool), number < pools.size
  claim every word, list in words {
    number < list.size and list == (old words)[word].with_item_at(number, rows[word][lane])
  }

  for word, row in rows {
    invariant every at, list in words {
      if at < word {
        number < list.size and list == (old words)[at].with_item_at(number, rows[at][lane])
      } else {
        list == (old words)[at]
      }
    }

    words[word][number] = row[lane]
  }

  pools[number] = pool
}

inline fn is_at(
  words: [List<u64>],
  pools: [u8],
  number: Size,
  rows: [Row],
  lane: Size,
  pool: u8,
) -> Bool {
  require lane < row_size, rows.size == words.size
  claim if result {
    is_stored(words, pools, number, State { words: lane_of(rows, lane), pool })
  }

  var difference = u64(pools[number] ^ pool)
  for word, row in rows {
    invariant if difference == 0 {
      pools[number] == pool
        and every done in 0..word { words[done].get(number) == rows[done][lane] }
    }

    difference |= words[word][number] ^ row[lane]
  }

  difference == 0
}

// The factor is 2^64 over the golden ratio. Each bit of a word affects the product's highest bits,
// so those choose the slot.
inline fn first_slot(slot_count: Size, state_size: Size, word_at: fn(Size) -> u64) -> Size {
  var mixed: u64 = 0
  for word in 0..state_size {
    mixed = (mixed.rotate_left(32) ^ word_at(word)) *% 0x9e37_79b9_7f4a_7c15
  }

  Int(mixed.mul_high(u64(slot_count)))
}

fn States.grow(edit self) {
  claim @before() == (old self).before(), @after() == (old self).after()

  capacity = 2 * @next.pools.size
  @now.grow_to(capacity)
  @next.grow_to(capacity)
  @slots = List.filled(slots_per_state * capacity, vacant)
  for number in 0..@next.count {
    var slot = first_slot(@slots.size, @next.words.size, word => @next.words[word][number])
    while @slots[slot] != vacant { slot = (slot + 1) & (@slots.size - 1) }
    @slots[slot] = u32(number)
  }
}

fn Store.grow_to(edit self, capacity: Size) {
  claim @stored == old @stored

  for word in 0..@words.size { @words[word].grow_to(capacity, 0) }

  @pools.grow_to(capacity, 0)
}

// Moves on to the next step, which starts from the states that were added.
pub fn States.end_step(edit self) {
  claim @before() == (old self).after(), @after().size == 0

  swap(edit @now, edit @next)
  (@next.count, @next.stored) = (0, proof_only([]))
  @slots.fill(vacant)
}
