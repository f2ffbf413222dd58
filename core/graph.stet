// Counts deals by dynamic programming, and keeps the table as a graph.
//
// There's a layer of nodes before each step, with a node for each state that dealing can reach. A
// node has an edge for each number of cards that the step's hand can take from the pool. So a deal
// is a path from node 0 to the last layer, with a choice of that many cards at each edge.
import ./cards { Cards, Count }
import ./evidence { Contradiction, Evidence }
import ./groups { Grouping, group_cards }
import ./order { order_groups }
import ./states { States }
import ./plan { Owner, Plan, plan }
import ./subsets { choose }

// A limit on the graph's edges, and on the words in one layer's states. Edges are numbered by u32s.
pub type TableSize = Int where 0 <= it <= 4_000_000_000

// The evidence may be sound, but its deals can't be counted.
pub type TooLarge = too_many_deals | table_is_full(TableSize)

TooLarge is Shown {
  fn text(self) -> Text {
    match self {
      :too_many_deals => "2^127 or more deals fit the evidence"
      :table_is_full(size) => "counting the deals needs a max_table_size of more than {size}"
    }
  }
}

pub data Step {
  group: Cards,
  // Whether this is the group's first step. Its cards that aren't dealt yet are called the pool.
  opens_group: Bool,
  hand: Size,
  // In a group's last step, its last owner, who gets the rest of the pool.
  last_hand: Size?,
}

// A node's edges are consecutive, and are for the shares from `fewest` up.
pub data Node { first_edge: u32, edge_count: u8, fewest: u8, pool: u8 }

pub type Graph {
  pub readonly known: List<Cards>,
  pub readonly steps: List<Step> = [],
  pub readonly nodes: List<Node> = [],
  // For each step, the number of nodes in its layer.
  pub readonly layer_sizes: List<Size> = [],
  // For each edge, the node that it leads to.
  pub readonly targets: List<u32> = [],
  // For each edge, the ways to finish the deal by it or by an earlier edge of its node.
  pub readonly totals: List<i128> = [],
  pub readonly count: i128 = 0,
}

pub fn Graph.new(evidence: Evidence, max_size: TableSize) -> Graph fails Contradiction | TooLarge {
  Grouping { known, groups, limits } = group_cards(evidence)
  var ordered = groups
  order_groups(edit ordered, limits)
  var graph = Graph { known }
  graph.explore(plan(ordered, limits), max_size)
  graph.add_up()
  if graph.count == 0 { fail Contradiction.no_deal_fits }
  graph
}

// What's left of a group, and the fewest and the most cards that its remaining owners can take.
// These follow from the state, and are only kept to save working them out again.
data Pool { size: u8, fewest: i16, most: i16 }

// Finds the nodes and edges, a layer at a time. The last layer's state isn't given a Node.
fn Graph.explore(edit self, plan: Plan, max_size: TableSize) fails TooLarge {
  var layer = States.new(plan.state_size), next_layer = States.new(plan.state_size)
  var state = List.filled(plan.state_size, u64(0))
  _ = layer.number_of(state)

  var pools = List<Pool>(), next_pools = List<Pool>()
  for group in plan.groups {
    owners = plan.owners[group.first_owner..group.end_owner]
    size = group.cards.count_ones()
    for at, owner in owners[..max(owners.size - 1, 1)] {
      last = if at + 2 == owners.size { some(owners[at + 1]) } else { none }
      @steps.push(Step {
        group: group.cards,
        opens_group: at == 0,
        hand: owner.hand,
        last_hand: last?.hand,
      })

      @layer_sizes.push(layer.size)
      next_start = @nodes.size + layer.size
      for number in 0..layer.size {
        before = layer.get(number)
        pool = if at == 0 { whole_pool(plan, owners, before, size) } else { pools[number] }
        (own_fewest, own_most) = plan.shares(owner, before, size)
        (rest_fewest, rest_most) = (pool.fewest - own_fewest, pool.most - own_most)
        fewest = max(own_fewest, pool.size - rest_most)
        most = min(own_most, pool.size - rest_fewest)
        edge_count = max(most - fewest + 1, 0)
        if @targets.size + edge_count > max_size { fail :table_is_full(max_size) }
        @nodes.push(Node {
          first_edge: u32(@targets.size),
          edge_count: u8(edge_count),
          fewest: u8(if edge_count == 0 { 0 } else { fewest }),
          pool: pool.size,
        })

        for share in fewest..=most {
          state.copy_from(before)
          plan.advance(owner, before, share, edit state)
          if last is some(other) { plan.advance(other, before, pool.size - share, edit state) }
          target = next_layer.number_of(state)
          if target == next_pools.size {
            next_pools.push(Pool {
              size: u8(pool.size - share),
              fewest: i16(rest_fewest),
              most: i16(rest_most),
            })
          }

          @targets.push(u32(next_start + target))
        }

        // With hundreds of limits, a layer's states take more memory than the edges do.
        if next_layer.size * plan.state_size > max_size { fail :table_is_full(max_size) }
      }

      swap(edit layer, edit next_layer)
      swap(edit pools, edit next_pools)
      next_layer.clear()
      next_pools.clear()
    }
  }

  if layer.size > 1 { panic("every limit is settled after the last step") }
}

// If some owner can't take any share, the pool is one that can't be shared out.
fn whole_pool(plan: Plan, owners: [Owner], state: [u64], size: Count) -> Pool {
  var fewest = 0, most = 0
  for owner in owners {
    (own_fewest, own_most) = plan.shares(owner, state, size)
    if own_fewest > own_most { return Pool { size: u8(size), fewest: 0, most: -1 } }
    fewest += own_fewest
    most += own_most
  }

  Pool { size: u8(size), fewest: i16(fewest), most: i16(most) }
}

// Works back from the end. Every node can be reached, so none has more ways to finish than node 0,
// and an overflow here means that the count itself is too large.
fn Graph.add_up(edit self) fails TooLarge {
  @totals = List.filled(@targets.size, i128(0))
  var ways = List.filled(@nodes.size + 1, i128(1))
  for at, node in reverse @nodes {
    var total: i128 = 0
    for offset in 0..Int(node.edge_count) {
      edge = node.first_edge + offset
      choices = choose(node.pool, node.fewest + offset)
      through_edge = ways[@targets[edge]].checked_mul(choices) else fail :too_many_deals
      total = total.checked_add(through_edge) else fail :too_many_deals
      @totals[edge] = total
    }

    ways[at] = total
  }

  @count = ways[0]
}
