// Counts deals by dynamic programming, and keeps the table as a graph.
//
// There's a layer of nodes before each step, with a node for each state that dealing can reach. A
// node has an edge for each number of cards that the step's hand can take from the pool. So a deal
// is a path from node 0 to the last layer, with a choice of that many cards at each edge.
import ./cards { Cards }
import ./evidence { Contradiction, Evidence }
import ./groups { group_cards }
import ./order { order_groups }
import ./states { States }
import ./steps { Plan, Step, plan }
import ./subsets { choose }

// A limit on the graph's edges, and on the words in one layer's states. Edges are numbered by u32s.
pub type TableSize = Int where 0 <= it <= 4_000_000_000

// The evidence may be sound, but its deals can't be counted.
pub type TooLarge = too_many_deals | table_is_full(TableSize)

TooLarge is Shown {
  fn text(self) -> Text {
    match self {
      :too_many_deals => "2^127 or more deals fit the evidence"
      :table_is_full(size) => "counting the deals needs a max_table_size of more than {size}"
    }
  }
}

// A node's edges are consecutive, and are for the shares from `fewest` up.
pub data Node { first_edge: u32, edge_count: u8, fewest: u8, pool: u8 }

pub type Graph {
  pub readonly known: List<Cards>,
  pub readonly steps: List<Step>,
  pub readonly nodes: List<Node> = [],
  // For each step, the number of nodes in its layer.
  pub readonly layer_sizes: List<Size> = [],
  // For each edge, the node that it leads to.
  pub readonly targets: List<u32> = [],
  // For each edge, the ways to finish the deal by it or by an earlier edge of its node.
  pub readonly totals: List<i128> = [],
  pub readonly count: i128 = 0,
}

pub fn Graph.new(evidence: Evidence, max_size: TableSize) -> Graph fails Contradiction | TooLarge {
  var grouping = group_cards(evidence)
  order_groups(edit grouping.groups, grouping.limits)
  Plan { steps, state_size } = plan(grouping)
  var graph = Graph { known: grouping.known, steps }
  graph.explore(state_size, max_size)
  graph.add_up()
  if graph.count == 0 { fail Contradiction.no_deal_fits }
  graph
}

// Finds the nodes and edges, a layer at a time. The last layer's state isn't given a Node.
fn Graph.explore(edit self, state_size: Size, max_size: TableSize) fails TooLarge {
  var layer = States.new(state_size), next_layer = States.new(state_size)
  var state = List.filled(state_size, u64(0))
  _ = layer.number_of(state)

  // The pool's size in each state of a layer. It follows from the hands' sizes in that state.
  var pools: List<u8> = [0], next_pools = List<u8>()
  for step in @steps {
    @layer_sizes.push(layer.size)
    next_start = @nodes.size + layer.size
    for number in 0..layer.size {
      pool = if step.opens_group { step.group.count_ones() } else { Int(pools[number]) }
      (fewest, most) = step.shares(layer.get(number), pool)
      edge_count = max(most - fewest + 1, 0)
      if @targets.size + edge_count > max_size { fail :table_is_full(max_size) }
      @nodes.push(Node {
        first_edge: u32(@targets.size),
        edge_count: u8(edge_count),
        fewest: u8(fewest),
        pool: u8(pool),
      })

      for share in fewest..=most {
        state.copy_from(layer.get(number))
        step.advance(edit state, pool, share)
        target = next_layer.number_of(state)
        if target == next_pools.size { next_pools.push(u8(pool - share)) }
        @targets.push(u32(next_start + target))
      }

      // With hundreds of limits, a layer's states take more memory than the edges do.
      if next_layer.size * state_size > max_size { fail :table_is_full(max_size) }
    }

    swap(edit layer, edit next_layer)
    swap(edit pools, edit next_pools)
    next_layer.clear()
    next_pools.clear()
  }

  if layer.size > 1 { panic("every limit is settled after the last step") }
}

// Works back from the end. Every node can be reached, so none has more ways to finish than node 0,
// and an overflow here means that the count itself is too large.
fn Graph.add_up(edit self) fails TooLarge {
  @totals = List.filled(@targets.size, i128(0))
  var ways = List.filled(@nodes.size + 1, i128(1))
  for at, node in reverse @nodes {
    var total: i128 = 0
    for offset in 0..Int(node.edge_count) {
      edge = node.first_edge + offset
      choices = choose(node.pool, node.fewest + offset)
      through_edge = ways[@targets[edge]].checked_mul(choices) else fail :too_many_deals
      total = total.checked_add(through_edge) else fail :too_many_deals
      @totals[edge] = total
    }

    ways[at] = total
  }

  @count = ways[0]
}
