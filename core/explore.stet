// Finds the states that dealing can reach, a step at a time, and the edges between them.
import masks
import ./cards { Cards, SmallCount }
import ./fields { Counts, Group }
import ./counters
import ./plan { Owner, Plan }
import ./steps { Step }
import ./states { Row, States, row_size }
import ./subsets { choose }

// A limit on the number of edges, and on the words in one layer's states. Edges are numbered by
// u32s.
pub type TableSize = Int where 0 <= it <= 4_000_000_000

// The evidence may be sound, but its deals can't be counted.
pub type TooLarge = too_many_deals | table_is_full(TableSize)

TooLarge is Shown {
  fn text(self) -> Text {
    match self {
      :too_many_deals => "2^127 or more deals fit the evidence"
      :table_is_full(size) => "counting the deals needs a max_table_size of more than {size}"
    }
  }
}

// The number of ways to choose the cards that an edge gives.
pub inline fn Edge.choices(self, step: Step) -> u64 {
  if step.is_single_card { 1 } else { choose(@pool, @share) }
}

// A node's edges are consecutive, and a node is known by the number of its first.
pub data Edge {
  target: u32 = 0,
  // How many edges the target has after its first.
  target_span: u8 = 0,
  // For a single card, this is the seat that takes it.
  share: SmallCount = 0,
  pool: SmallCount = 0,
  opens_node: Bool = true,
}

// The first two edges stand for every state that has no way on, and for the end of the deal.
const dead_end = 0
pub const end = 1

// The node that every deal starts from.
pub const root = 2

// A step, and the edges of the nodes before it.
pub data Layer { step: Step, first_edge: Size, end_edge: Size }

// Each layer's edges follow the last layer's. Some of them can't lead to a deal.
pub data Explored { layers: List<Layer> = [], edges: List<Edge> = [Edge {}, Edge {}] }

data Node { first_edge: u32, span: u8 }

type Explorer {
  max_size: TableSize,
  found: Explored = Explored {},
  states: States,
  // This has an item for each state.
  nodes: List<Node> = [],
}

// A row of states from the `first` on, and scratch space for what they become.
data Rows { first: Size = 0, before: List<Row>, passed: List<Row>, after: List<Row> }

pub simd fn explore(plan: Plan, max_size: TableSize) -> Explored fails TooLarge {
  var explorer = Explorer { max_size, states: States.new(plan.state_size) }
  blank = List.filled(plan.state_size, [u64(0); row_size])
  var rows = Rows { before: blank, passed: blank, after: blank }
  for step in plan.steps {
    explorer.take_step(plan, step, plan.owners[step.first_owner..step.end_owner], edit rows)
  }

  if explorer.states.count() > 1 { panic("every limit is settled after the last step") }
  explorer.nodes.push(Node { first_edge: end, span: 0 })
  explorer.link_last_layer()
  take explorer.found
}

// Adds a layer. `owners` are those that haven't had their share of the step's group.
inline fn Explorer.take_step(edit self, plan: Plan, step: Step, owners: [Owner], edit rows: Rows)
    fails TooLarge {
  first_edge = @found.edges.size
  for first in 0..@states.count() by row_size {
    rows.first = first
    sizes = @states.read(first, edit rows.before)
    if step.is_single_card {
      @give_card(plan, step, owners, edit rows)
    } else {
      @give_share(plan, step, owners, sizes, edit rows)
    }

    // With hundreds of limits, a layer's states can take more memory than the edges do.
    size = max(@found.edges.size - root, @states.next_count() * plan.state_size)
    if size > @max_size { fail :table_is_full(@max_size) }
  }

  @link_last_layer()
  @found.layers.push(Layer { step, first_edge, end_edge: @found.edges.size })
  @states.end_step()
  @nodes.clear()
}

// Gives the first of a group's remaining owners its share, in a row of states.
inline fn Explorer.give_share(
  edit self,
  plan: Plan,
  step: Step,
  owners: [Owner],
  sizes: [u8; row_size],
  edit rows: Rows,
) {
  group_size = step.group.count_ones()
  var pools = [i32(group_size); row_size]
  if not step.opens_group() {
    for lane in 0..row_size { pools[lane] = sizes[lane] }
  }

  // The share has to leave a pool that the other owners can take between them.
  var fewest_left = [i32(0); row_size]
  var most_left = [i32(0); row_size]
  var is_stuck = [i32(0); row_size]
  for other in owners[1..] {
    (fewest, most) = shares_of(plan, step, other, rows.before)
    for lane in 0..row_size {
      fewest_left[lane] += fewest[lane]
      most_left[lane] += most[lane]
      is_stuck[lane] |= i32(fewest[lane] > most[lane])
    }
  }

  (own_fewest, own_most) = shares_of(plan, step, owners[0], rows.before)
  var shares = [i32(0); row_size], edge_counts = [i32(0); row_size], left = [i32(0); row_size]
  for lane in 0..row_size {
    shares[lane] = max(own_fewest[lane], pools[lane] - most_left[lane])
    most = min(own_most[lane], pools[lane] - fewest_left[lane])
    edge_counts[lane] = if is_stuck[lane] == 0 { max(most - shares[lane] + 1, 0) } else { 0 }
  }

  first_edges = @add_nodes(rows.first, edge_counts)
  for offset in 0..=group_size {
    lanes = @real_lanes(rows.first) & masks.bitmask_x16(lane => edge_counts[lane] > offset)
    if lanes == 0 { break }
    for lane in 0..row_size { left[lane] = pools[lane] - shares[lane] }
    copy_rows(rows.before, edit rows.after)
    advance(plan, step, owners[0], rows.before, shares, edit rows.after)
    if owners.size == 2 {
      advance(plan, step, owners[1], rows.before, left, edit rows.after)
    }

    @states.make_room()
    var rest = lanes
    while rest != 0 {
      lane = rest.trailing_zeros()
      rest &= rest - 1
      target = @states.add(rows.after, lane, if owners.size <= 2 { 0 } else { u8(left[lane]) })
      @found.edges[first_edges[lane] + offset] = Edge {
        target,
        share: u8(shares[lane]),
        pool: u8(pools[lane]),
        opens_node: offset == 0,
      }
    }

    for lane in 0..row_size { shares[lane] += 1 }
  }
}

// Gives a single card to each owner that can take it, in a row of states. The last owner's edge
// comes first, which is the order that a step for each owner would give.
inline fn Explorer.give_card(edit self, plan: Plan, step: Step, owners: [Owner], edit rows: Rows) {
  // `passed` is the state if they all pass the card up. The masks have a bit for each lane.
  var can_take = [u16(0); 64], must_take = [u16(0); 64], one_must: u16 = 0, two_must: u16 = 0
  copy_rows(rows.before, edit rows.passed)
  for at, owner in owners {
    (fewest, most) = shares_of(plan, step, owner, rows.before)
    can_take[at] = masks.bitmask_x16(lane => (fewest[lane] <= 1) & (most[lane] == 1))
    must_take[at] = masks.bitmask_x16(lane => (fewest[lane] > 0) | (most[lane] < 0))
    two_must |= one_must & must_take[at]
    one_must |= must_take[at]
    advance(plan, step, owner, rows.before, [0; row_size], edit rows.passed)
  }

  var edge_counts = [i32(0); row_size]
  for at in 0..owners.size {
    lanes = can_take[at] & @real_lanes(rows.first) & ~two_must & (must_take[at] | ~one_must)
    can_take[at] = lanes
    for lane in 0..row_size { edge_counts[lane] += i32((lanes >> lane) & 1) }
  }

  first_edges = @add_nodes(rows.first, edge_counts)
  var next_edges = copy first_edges
  for at, owner in reverse owners {
    if can_take[at] == 0 { continue }
    copy_rows(rows.passed, edit rows.after)
    advance(plan, step, owner, rows.before, [1; row_size], edit rows.after)
    @states.make_room()
    var rest = can_take[at]
    while rest != 0 {
      lane = rest.trailing_zeros()
      rest &= rest - 1
      target = @states.add(rows.after, lane, 0)
      edge = next_edges[lane]
      @found.edges[edge] = Edge {
        target,
        share: owner.seat,
        pool: 1,
        opens_node: edge == first_edges[lane],
      }

      next_edges[lane] += 1
    }
  }
}

inline fn copy_rows(from: [Row], edit to: [Row]) {
  for word, row in from {
    edit copied = to[word]
    for lane in 0..row_size { copied[lane] = row[lane] }
  }
}

// Returns a bit for each lane of this row that has a state.
inline fn Explorer.real_lanes(self, first: Size) -> u16 {
  u16.max_value() >> max(first + row_size - @states.count(), 0)
}

// Makes room for the edges of a row of states, and returns where each one's start.
inline fn Explorer.add_nodes(edit self, first: Size, edge_counts: Counts) -> [u32; row_size] {
  var first_edges = [u32(0); row_size], next_edge = u32(@found.edges.size)
  @nodes.grow_to(first + row_size, Node { first_edge: 0, span: 0 })
  edit nodes = @nodes[first..first + row_size]
  for lane in 0..min(@states.count() - first, row_size) {
    count = u8(edge_counts[lane])
    first_edges[lane] = next_edge
    nodes[lane] = Node {
      first_edge: if count > 0 { next_edge } else { dead_end },
      span: max(count, 1) - 1,
    }

    next_edge += count
  }

  @found.edges.grow_to(next_edge, Edge {})
  first_edges
}

// Until the next layer's nodes are known, an edge's target is just the number of a state.
fn Explorer.link_last_layer(edit self) {
  Layer { first_edge, end_edge, .. } = @found.layers.last() else return
  for edit edge in @found.edges[first_edge..end_edge] {
    node = @nodes[edge.target]
    (edge.target, edge.target_span) = (node.first_edge, node.span)
  }
}

inline fn shares_of(plan: Plan, step: Step, owner: Owner, states: [Row]) -> (Counts, Counts) {
  own = plan.counters[owner.first_counter..owner.end_counter]
  counters.shares(
    plan.terms,
    Group { cards: step.group, later: step.later },
    owner.hand,
    own,
    states,
  )
}

inline fn advance(
  plan: Plan,
  step: Step,
  owner: Owner,
  before: [Row],
  shares: Counts,
  edit after: [Row],
) {
  own = plan.counters[owner.first_counter..owner.end_counter]
  group = Group { cards: step.group, later: step.later }
  counters.advance(plan.terms, group, owner.hand, own, before, shares, edit after)
}
