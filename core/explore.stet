// Finds the states that dealing can reach, a step at a time, and the edges between them.
import masks
import ./fields { Counts }
import ./moves
import ./plan { Plan }
import ./steps { Step }
import ./states { Row, States, row_size }
import ./paths { Edge, Layer, Node, Paths, dead_end, end, root }

// A limit on the number of edges, and on the words in one layer's states. Edges are numbered by
// u32s.
pub type TableSize = Int where 0 <= it <= 4_000_000_000

// The evidence may be sound, but its deals can't be counted.
pub type TooLarge = too_many_deals | table_is_full(TableSize)

TooLarge is Shown {
  fn text(self) -> Text {
    match self {
      :too_many_deals => "2^127 or more deals fit the evidence"
      :table_is_full(size) => "counting the deals needs a max_table_size of more than {size}"
    }
  }
}

type Explorer {
  max_size: TableSize,
  layers: List<Layer> = [],
  edges: List<Edge> = [Edge {}, Edge {}],
  start: Node = end,
  states: States,
  // This has an item for each state.
  nodes: List<Node> = [],
}

// A row of states from the `first` on, and scratch space for what they become.
data Rows { first: Size = 0, before: List<Row>, passed: List<Row>, after: List<Row> }

pub simd fn explore(take plan: Plan, max_size: TableSize) -> Paths fails TooLarge {
  proved require plan.is_sound()

  var explorer = Explorer { max_size, states: States.new(plan.state_size) }
  blank = List.filled(plan.state_size, [u64(0); row_size])
  var rows = Rows { before: blank, passed: blank, after: blank }
  for at, step in plan.steps {
    proof moves.step_is_planned(plan, at)
    explorer.take_step(plan, step, edit rows)
  }

  if explorer.states.count() > 1 { panic("every limit is settled after the last step") }
  explorer.nodes.push(end)
  explorer.link_last_layer()
  Paths {
    holdings: take plan.terms.holdings,
    hands: take plan.hands,
    steps: take plan.steps,
    layers: take explorer.layers,
    edges: take explorer.edges,
    start: explorer.start,
  }
}

// Adds a layer.
inline fn Explorer.take_step(edit self, plan: Plan, step: Step, edit rows: Rows) fails TooLarge {
  first_edge = @edges.size
  for first in 0..@states.count() by row_size {
    rows.first = first
    sizes = @states.read(first, edit rows.before)
    var pools = [i32(step.group.count_ones()); row_size]
    if not step.opens_group() {
      for lane in 0..row_size { pools[lane] = sizes[lane] }
    }

    if step.is_single_card {
      @give_card(plan, step, pools, edit rows)
    } else {
      @give_share(plan, step, pools, edit rows)
    }

    // With hundreds of limits, a layer's states can take more memory than the edges do.
    size = max(@edges.size - root, @states.next_count() * plan.state_size)
    if size > @max_size { fail :table_is_full(@max_size) }
  }

  @link_last_layer()
  @layers.push(Layer { first_edge, end_edge: @edges.size })
  @states.end_step()
  @nodes.clear()
}

// Gives the first of a group's remaining owners its share, in a row of states.
inline fn Explorer.give_share(edit self, plan: Plan, step: Step, pools: Counts, edit rows: Rows) {
  (lowest, edge_counts) = moves.share_ranges(plan, step, rows.before, pools)
  var shares = copy lowest
  first_edges = @add_nodes(rows.first, edge_counts)
  for offset in 0..=64 {
    lanes = @real_lanes(rows.first) & masks.bitmask_x16(lane => edge_counts[lane] > offset)
    if lanes == 0 { break }
    moves.take_shares(plan, step, rows.before, pools, shares, edit rows.after)
    @states.make_room()
    var rest = lanes
    while rest != 0 {
      lane = rest.trailing_zeros()
      rest &= rest - 1
      target = @states.add(
        rows.after,
        lane,
        if step.closes_group { 0 } else { u8(pools[lane] - shares[lane]) },
      )
      @edges[first_edges[lane] + offset] = Edge {
        target,
        share: u8(shares[lane]),
        pool: u8(pools[lane]),
        opens_node: offset == 0,
      }
    }

    for lane in 0..row_size { shares[lane] += 1 }
  }
}

// Gives a single card to each owner that can take it, in a row of states. The last owner's edge
// comes first, which is the order that a step for each owner would give.
inline fn Explorer.give_card(edit self, plan: Plan, step: Step, pools: Counts, edit rows: Rows) {
  owners = plan.owners[step.first_owner..step.end_owner]
  var can_take = moves.card_takers(plan, step, rows.before, pools)
  moves.pass_card(plan, step, rows.before, edit rows.passed)
  var edge_counts = [i32(0); row_size]
  for at in 0..owners.size {
    lanes = can_take[at] & @real_lanes(rows.first)
    can_take[at] = lanes
    for lane in 0..row_size { edge_counts[lane] += i32((lanes >> lane) & 1) }
  }

  first_edges = @add_nodes(rows.first, edge_counts)
  var next_edges = copy first_edges
  for at, owner in reverse owners {
    if can_take[at] == 0 { continue }
    moves.take_card(
      plan,
      step,
      step.first_owner + at,
      rows.before,
      pools,
      rows.passed,
      edit rows.after,
    )
    @states.make_room()
    var rest = can_take[at]
    while rest != 0 {
      lane = rest.trailing_zeros()
      rest &= rest - 1
      target = @states.add(rows.after, lane, 0)
      edge = next_edges[lane]
      @edges[edge] = Edge {
        target,
        share: owner.seat,
        pool: 1,
        opens_node: edge == first_edges[lane],
      }

      next_edges[lane] += 1
    }
  }
}

// Returns a bit for each lane of this row that has a state.
inline fn Explorer.real_lanes(self, first: Size) -> u16 {
  u16.max_value() >> max(first + row_size - @states.count(), 0)
}

// Makes room for the edges of a row of states, and returns where each one's start.
inline fn Explorer.add_nodes(edit self, first: Size, edge_counts: Counts) -> [u32; row_size] {
  var first_edges = [u32(0); row_size], next_edge = u32(@edges.size)
  @nodes.grow_to(first + row_size, Node { first_edge: 0, span: 0 })
  edit nodes = @nodes[first..first + row_size]
  for lane in 0..min(@states.count() - first, row_size) {
    count = u8(edge_counts[lane])
    first_edges[lane] = next_edge
    nodes[lane] = Node {
      first_edge: if count > 0 { next_edge } else { dead_end.first_edge },
      span: max(count, 1) - 1,
    }

    next_edge += count
  }

  @edges.grow_to(next_edge, Edge {})
  first_edges
}

// Until the next layer's nodes are known, an edge's target is just the number of a state.
fn Explorer.link_last_layer(edit self) {
  Layer { first_edge, end_edge } = @layers.last() else {
    @start = @nodes[0]
    return
  }

  for edit edge in @edges[first_edge..end_edge] {
    node = @nodes[edge.target]
    (edge.target, edge.target_span) = (node.first_edge, node.span)
  }
}
