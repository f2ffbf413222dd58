// Finds the states that dealing can reach, a step at a time, and the edges between them.
import ./edges { give_card, give_share }
import ./moves
import ./plan { Plan }
import ./steps { Step }
import ./states { Row, States, row_size }
import ./paths { Edge, Layer, Node, Paths, dead_end, end, root }

// A limit on the number of edges, and on the words in one layer's states. Edges are numbered by
// u32s.
pub type TableSize = Int where 0 <= it <= 4_000_000_000

// The evidence may be sound, but its deals can't be counted.
pub type TooLarge = too_many_deals | table_is_full(TableSize)

TooLarge is Shown {
  fn text(self) -> Text {
    match self {
      :too_many_deals => "2^127 or more deals fit the evidence"
      :table_is_full(size) => "counting the deals needs a max_table_size of more than {size}"
    }
  }
}

type Explorer {
  max_size: TableSize,
  layers: List<Layer> = [],
  edges: List<Edge> = [Edge {}, Edge {}],
  start: Node = end,
  states: States,
  // This has an item for each state.
  nodes: List<Node> = [],
}

// A row of states, and scratch space for what they become.
data Rows { before: List<Row>, passed: List<Row>, after: List<Row> }

pub simd fn explore(take plan: Plan, max_size: TableSize) -> Paths fails TooLarge {
  proved require plan.is_sound()

  var explorer = Explorer { max_size, states: States.new(plan.state_size) }
  blank = List.filled(plan.state_size, [u64(0); row_size])
  var rows = Rows { before: blank, passed: blank, after: blank }
  for at, step in plan.steps {
    proof moves.step_is_planned(plan, at)
    explorer.take_step(plan, step, edit rows)
  }

  if explorer.states.count() > 1 { panic("every limit is settled after the last step") }
  explorer.nodes.push(end)
  explorer.link_last_layer()
  Paths {
    holdings: take plan.terms.holdings,
    hands: take plan.hands,
    steps: take plan.steps,
    layers: take explorer.layers,
    edges: take explorer.edges,
    start: explorer.start,
  }
}

// Adds a layer.
inline fn Explorer.take_step(edit self, plan: Plan, step: Step, edit rows: Rows) fails TooLarge {
  first_edge = @edges.size
  for first in 0..@states.count() by row_size {
    count = min(@states.count() - first, row_size)
    sizes = @states.read(first, edit rows.before)
    var pools = [i32(step.group.count_ones()); row_size]
    if not step.opens_group() {
      for lane in 0..row_size { pools[lane] = sizes[lane] }
    }

    starts = if step.is_single_card {
      give_card(
        plan,
        step,
        count,
        pools,
        rows.before,
        edit rows.passed,
        edit rows.after,
        edit @states,
        edit @edges,
      )
    } else {
      give_share(plan, step, count, pools, rows.before, edit rows.after, edit @states, edit @edges)
    }

    for lane in 0..count { @nodes.push(node_between(starts[lane], starts[lane + 1])) }

    // With hundreds of limits, a layer's states can take more memory than the edges do.
    size = max(@edges.size - root, @states.next_count() * plan.state_size)
    if size > @max_size { fail :table_is_full(@max_size) }
  }

  @link_last_layer()
  @layers.push(Layer { first_edge, end_edge: @edges.size })
  @states.end_step()
  @nodes.clear()
}

inline fn node_between(first: u32, next: u32) -> Node {
  Node {
    first_edge: if next > first { first } else { dead_end.first_edge },
    span: u8(max(next - first, 1) - 1),
  }
}

// Until the next layer's nodes are known, an edge's target is just the number of a state.
fn Explorer.link_last_layer(edit self) {
  Layer { first_edge, end_edge } = @layers.last() else {
    @start = @nodes[0]
    return
  }

  for edit edge in @edges[first_edge..end_edge] {
    node = @nodes[edge.target]
    (edge.target, edge.target_span) = (node.first_edge, node.span)
  }
}
