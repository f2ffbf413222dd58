// Finds the states that dealing can reach, a step at a time, and the moves between them.
import ./cards { Cards, Count, SmallCount }
import ./plan { Owner, Plan, Seat }
import ./states { States }

// A limit on the number of moves, and on the words in one layer's states. Moves are numbered by
// u32s.
pub type TableSize = Int where 0 <= it <= 4_000_000_000

// The evidence may be sound, but its deals can't be counted.
pub type TooLarge = too_many_deals | table_is_full(TableSize)

TooLarge is Shown {
  fn text(self) -> Text {
    match self {
      :too_many_deals => "2^127 or more deals fit the evidence"
      :table_is_full(size) => "counting the deals needs a max_table_size of more than {size}"
    }
  }
}

// A step gives one hand its share of a group. The group's cards that aren't dealt yet are called
// the pool. A group of one card has just one step, which chooses its owner.
pub data Step {
  group: Cards,
  is_single_card: Bool = false,
  opens_group: Bool = true,
  seat: Seat = 0,
  // In a group's last step, its last owner, who gets the rest of the pool.
  last_seat: Seat? = none,
}

// A step, with the number of states before it and of moves from them.
pub data Layer { step: Step, state_count: Size, move_count: Size }

pub data Node { move_count: u8, pool: SmallCount }

// Each layer's nodes follow the last layer's, and each node's moves follow the last node's. Some of
// the moves lead to dead ends.
pub data Moves {
  layers: List<Layer> = [],
  nodes: List<Node> = [],
  // For each move, the number of its state in the next layer.
  targets: List<u32> = [],
  // For each move, the number of cards taken, or the seat that takes a single card.
  shares: List<SmallCount> = [],
}

// The size of a pool, and the fewest and the most cards that its remaining owners can take. These
// follow from the state, and are only kept to save working them out again.
data Pool { size: SmallCount, fewest: i16, most: i16 }

type Explorer {
  max_size: TableSize,
  moves: Moves = Moves {},
  states: States,
  next_states: States,
  pools: List<Pool> = [],
  next_pools: List<Pool> = [],
  // Scratch space for a state.
  after: List<u64>,
  passed: List<u64>,
}

pub fn explore(plan: Plan, max_size: TableSize) -> Moves fails TooLarge {
  var explorer = Explorer {
    max_size,
    states: States.new(plan.state_size),
    next_states: States.new(plan.state_size),
    after: List.filled(plan.state_size, u64(0)),
    passed: List.filled(plan.state_size, u64(0)),
  }

  _ = explorer.states.number_of(explorer.after)
  for group in plan.groups {
    owners = plan.owners[group.first_owner..group.end_owner]
    if group.cards.count_ones() == 1 {
      explorer.give_card(plan, group.cards, owners)
    } else {
      for at in 0..max(owners.size - 1, 1) { explorer.give_share(plan, group.cards, owners, at) }
    }
  }

  if explorer.states.size > 1 { panic("every limit is settled after the last step") }
  take explorer.moves
}

fn Explorer.give_share(edit self, plan: Plan, group: Cards, owners: [Owner], at: Size)
    fails TooLarge {
  first_move = @moves.targets.size
  size = group.count_ones()
  owner = owners[at]
  last = if at + 2 == owners.size { some(owners[at + 1]) } else { none }
  for number in 0..@states.size {
    before = @states.get(number)
    pool = if at == 0 { whole_pool(plan, owners, before, size) } else { @pools[number] }
    (own_fewest, own_most) = plan.shares(owner, before, size)
    (rest_fewest, rest_most) = (pool.fewest - own_fewest, pool.most - own_most)
    fewest = max(own_fewest, pool.size - rest_most)
    most = min(own_most, pool.size - rest_fewest)
    for share in fewest..=most {
      @after.copy_from(before)
      plan.advance(owner, before, share, edit @after)
      if last is some(other) { plan.advance(other, before, pool.size - share, edit @after) }
      target = @next_states.number_of(@after)
      if target == @next_pools.size {
        @next_pools.push(Pool {
          size: u8(pool.size - share),
          fewest: i16(rest_fewest),
          most: i16(rest_most),
        })
      }

      @moves.targets.push(u32(target))
      @moves.shares.push(u8(share))
    }

    @end_node(max(most - fewest + 1, 0), pool.size)
  }

  @end_layer(
    Step { group, opens_group: at == 0, seat: owner.seat, last_seat: last?.seat },
    first_move,
  )
}

// If some owner can't take any share, this returns a pool that can't be shared out.
inline fn whole_pool(plan: Plan, owners: [Owner], state: [u64], size: Count) -> Pool {
  var fewest = 0, most = 0
  for owner in owners {
    (own_fewest, own_most) = plan.shares(owner, state, size)
    if own_fewest > own_most { return Pool { size: u8(size), fewest: 0, most: -1 } }
    fewest += own_fewest
    most += own_most
  }

  Pool { size: u8(size), fewest: i16(fewest), most: i16(most) }
}

// The last owner's move comes first, which is the order that a step for each owner would give.
fn Explorer.give_card(edit self, plan: Plan, card: Cards, owners: [Owner]) fails TooLarge {
  first_move = @moves.targets.size
  for number in 0..@states.size {
    before = @states.get(number)

    // These have a bit for each owner. `passed` is the state if they all pass the card up.
    var can_take: u64 = 0, must_take: u64 = 0
    @passed.copy_from(before)
    for at, owner in reverse owners {
      (fewest, most) = plan.shares(owner, before, 1)
      can_take |= u64((fewest <= 1) & (most == 1)) << (owners.size - 1 - at)
      must_take |= u64((fewest > 0) | (most < 0)) << (owners.size - 1 - at)
      plan.advance(owner, before, 0, edit @passed)
    }

    var takers = match must_take.count_ones() {
      0 => can_take
      1 => can_take & must_take
      else => 0
    }

    move_count = takers.count_ones()
    while takers != 0 {
      owner = owners[owners.size - 1 - takers.trailing_zeros()]
      takers &= takers - 1
      @after.copy_from(@passed)
      plan.advance(owner, before, 1, edit @after)
      @moves.targets.push(u32(@next_states.number_of(@after)))
      @moves.shares.push(owner.seat)
    }

    @end_node(move_count, 1)
  }

  @end_layer(Step { group: card, is_single_card: true }, first_move)
}

inline fn Explorer.end_node(edit self, move_count: Int, pool: SmallCount) fails TooLarge {
  @moves.nodes.push(Node { move_count: u8(move_count), pool })

  // With hundreds of limits, a layer's states can take more memory than the moves do.
  if max(@moves.targets.size, @next_states.size * @after.size) > @max_size {
    fail :table_is_full(@max_size)
  }
}

fn Explorer.end_layer(edit self, step: Step, first_move: Size) {
  move_count = @moves.targets.size - first_move
  @moves.layers.push(Layer { step, state_count: @states.size, move_count })
  swap(edit @states, edit @next_states)
  swap(edit @pools, edit @next_pools)
  @next_states.clear()
  @next_pools.clear()
}
