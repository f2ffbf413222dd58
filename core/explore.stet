// Finds the states that dealing can reach, a step at a time, and the edges between them.
part proofs/explore

import ./cards { Cards }
import ./counters
import ./edges { Starts, are_all_moves, between, give_card, give_share, leads_on }
import ./holdings { held_by, meets }
import ./moves { is_on_course, is_planned, is_tracked, state_in }
import ./paths {
  Edge, Layer, Node, Paths, are_layers, are_node_edges, dead_end, end, gives, is_boundary,
  layers_rise, root, share_leaves_pool,
}
import ./plan { Plan }
import ./states { Row, State, States, row_size }
import ./steps { Step, pool_at, progress_at }

// A limit on the number of edges, and on the words in one layer's states. Edges are numbered by
// u32s.
pub type TableSize = Int where 0 <= it <= 4_000_000_000

// The evidence may be sound, but its deals can't be counted.
pub type TooLarge = too_many_deals | table_is_full(TableSize)

TooLarge is Shown {
  fn text(self) -> Text {
    match self {
      :too_many_deals => "2^127 or more deals fit the evidence"
      :table_is_full(size) => "counting the deals needs a max_table_size of more than {size}"
    }
  }
}

// A row of states, and scratch space for what they become.
data Rows { before: List<Row>, passed: List<Row>, after: List<Row> }

pub simd fn explore(take plan: Plan, max_size: TableSize) -> Paths fails TooLarge {
  proved require plan.is_sound()
  claim if succeeds { result.is_sound() and result.holdings == plan.terms.holdings }
  claim if succeeds {
    every deal: List<Cards> { result.lead_to(deal) == plan.terms.accept(deal) }
  }

  var states = States.new(plan.state_size), nodes = List<Node>(), start = end
  var layers = List<Layer>(), edges: List<Edge> = [Edge {}, Edge {}]
  blank = List.filled(plan.state_size, [u64(0); row_size])
  var rows = Rows { before: blank, passed: blank, after: blank }
  spec var sheets = List<Sheet>()
  for step in plan.steps {
    spec (was, was_start) = (edges, start)
    first_edge = edges.size
    nodes.clear()
    add_layer(plan, step, max_size, edit rows, edit states, edit nodes, edit edges)
    spec sheet = Sheet { states: states.before(), nodes, edges, next: states.after() }
    link_last_layer(layers, nodes, edit edges, edit start)
    proof one_more_sheet(plan, sheets, layers, was, was_start, sheet, edges, start)
    spec sheets = sheets + [sheet]
    layers.push(Layer { first_edge, end_edge: edges.size })
    states.end_step()
  }

  spec (was, was_start, whole_plan) = (edges, start, plan)
  nodes.clear()
  nodes.grow_to(states.count(), end)
  link_last_layer(layers, nodes, edit edges, edit start)
  spec last = Sheet { states: states.before(), nodes, edges: was, next: [] }
  proof sheets_are_linked(plan, sheets, layers, was, was_start, last, edges, start)
  found = Paths {
    holdings: take plan.terms.holdings,
    seating: take plan.seating,
    steps: take plan.steps,
    layers,
    edges,
    start,
  }

  proof sheets_are_paths(whole_plan, sheets + [last], found)
  found
}

// Adds a node and its edges for each of the states before a step.
inline fn add_layer(
  plan: Plan,
  step: Step,
  max_size: TableSize,
  edit rows: Rows,
  edit states: States,
  edit nodes: List<Node>,
  edit edges: List<Edge>,
) fails TooLarge {
  proved require is_planned(plan, step), nodes.size == 0, edges.size >= root
  claim states.before() == (old states).before(), (old edges).is_prefix_of(edges)
  claim if succeeds {
    nodes.size == states.count()
      and are_nodes(plan, step, states.before(), nodes, (old edges).size, edges, states.after())
  }

  while nodes.size < states.count() {
    invariant are_nodes(plan, step, states.before(), nodes, (old edges).size, edges, states.after())
    decreases states.count() - nodes.size

    count = min(states.count() - nodes.size, row_size)
    left = states.read(nodes.size, edit rows.before)
    var pools = [i32(step.group.count_ones()); row_size]
    if not step.opens_group() {
      for lane in 0..row_size { pools[lane] = left[lane] }
    }

    spec (was, was_next, was_nodes) = (edges, states.after(), nodes)
    starts = if step.is_single_card {
      give_card(
        plan,
        step,
        count,
        pools,
        rows.before,
        edit rows.passed,
        edit rows.after,
        edit states,
        edit edges,
      )
    } else {
      give_share(plan, step, count, pools, rows.before, edit rows.after, edit states, edit edges)
    }

    for lane in 0..count {
      invariant nodes.size == was_nodes.size + lane, was_nodes.is_prefix_of(nodes)
      invariant every done in 0..lane {
        is_node_between(nodes[was_nodes.size + done], starts[done], starts[done + 1])
      }

      nodes.push(node_between(starts[lane], starts[lane + 1]))
    }

    prove every lane in 0..count { opens_run(edges, starts[lane], starts[lane + 1]) } by {
      moves_open_node(
        plan,
        step,
        state_in(rows.before, pools, lane),
        edges,
        starts[lane],
        starts[lane + 1],
        states.after(),
      )
    }

    prove every at, node in nodes {
      has_node(plan, step, states.before()[at], node, (old edges).size, edges, states.after())
    } by {
      lane = at - was_nodes.size
      starts_are_boundaries(edges, starts, count, max(lane + 1, 0))
      if lane < 0 {
        node_is_kept(
          plan,
          step,
          states.before()[at],
          node,
          (old edges).size,
          was,
          was_next,
          edges,
          states.after(),
        )
      } else {
        moves_are_node(
          plan,
          step,
          states.before()[at],
          node,
          starts[lane],
          starts[lane + 1],
          (old edges).size,
          edges,
          states.after(),
        )
      }
    }

    // With hundreds of limits, a layer's states can take more memory than the edges do.
    size = max(edges.size - root, states.next_count() * plan.state_size)
    if size > max_size { fail :table_is_full(max_size) }
  }
}

inline fn node_between(first: u32, next: u32) -> Node {
  Node {
    first_edge: if next > first { first } else { dead_end.first_edge },
    span: u8(max(next - first, 1) - 1),
  }
}

// Until the next layer's nodes are known, an edge's target is just the number of a state.
fn link_last_layer(layers: [Layer], nodes: [Node], edit edges: [Edge], edit start: Node) {
  claim is_link(layers, nodes, old edges, old start, edges, start)

  Layer { first_edge, end_edge } = layers.last() else {
    start = nodes[0]
    return
  }

  for at in first_edge..end_edge {
    edit edge = edges[at]
    node = nodes[edge.target]
    (edge.target, edge.target_span) = (node.first_edge, node.span)
  }
}
