// Counts deals by dynamic programming, and keeps the table as a graph.
//
// There's a layer of nodes before each step, with a node for each state that can lead to a deal. A
// node has an edge for each share that the step's hand can take from the pool, or for each hand
// that can take a single card. So a deal is a path from the root to the end, with a choice of that
// many cards at each edge.
import u128 { U128 }
import ./cards { Cards, SmallCount }
import ./evidence { Contradiction, Evidence }
import ./explore { Layer, Moves, Step, TableSize, TooLarge, explore }
import ./groups { Grouping, group_cards }
import ./order { order_groups }
import ./plan { plan }
import ./subsets { choose }

// A node's edges are consecutive, and a node is known by the number of its first.
pub data Edge {
  target: u32,
  // For a single card, this is the seat that takes it.
  share: SmallCount,
  pool: SmallCount,
  opens_node: Bool,
}

// A step, and the edges of the layer before it.
pub data Stage {
  step: Step,
  role: Role,
  largest_pool: SmallCount,
  first_edge: Size,
  end_edge: Size,
}

// What a step's hand does, over all of the deals.
pub type Role = takes_none | takes_pool | picks | chooses_owner

pub type Graph {
  pub readonly known: List<Cards>,
  // The hand that's in each seat.
  pub readonly hands: List<Size>,
  pub readonly stages: List<Stage> = [],
  // These are stored from the last layer back to the first. Edge 0 stands for the end.
  pub readonly edges: List<Edge> = [],
  // For each edge, the ways to finish the deal by it or by an earlier edge of its node. These are
  // the low 64 bits, which is all that most edges need.
  pub readonly totals: List<u64> = [],
  // The high bits, for the edges from the first whose total is 2^63 or more.
  high_totals: List<u64> = [],
  pub readonly first_wide_edge: Size = 0,
  pub readonly count: i128 = 0,
  // This stops at the largest u32.
  pub readonly path_count: u32 = 0,
}

pub fn Graph.new(evidence: Evidence, max_size: TableSize) -> Graph fails Contradiction | TooLarge {
  var grouping = group_cards(evidence)
  order_groups(edit grouping.groups, grouping.limits)
  planned = plan(grouping.groups, take grouping.limits)
  moves = explore(planned, max_size)
  var graph = Graph { known: take grouping.known, hands: planned.hands }
  graph.add_up(moves)
  if graph.count == 0 { fail Contradiction.no_deal_fits }
  graph
}

// The ways to finish from a state, and its node if there are any.
data Finish { ways: i128, paths: u32, node: u32 }

// Works back from the end, and leaves out the dead ends. Every state can be reached, so none has
// more ways to finish than the root, and an overflow here means that the count itself is too large.
fn Graph.add_up(edit self, moves: Moves) fails TooLarge {
  end = Edge { target: 0, share: 0, pool: 0, opens_node: true }
  @edges.push(end)
  @totals.push(1)
  var next: List<Finish> = [Finish { ways: 1, paths: 1, node: 0 }], finishes = List<Finish>()
  var first_node = moves.nodes.size, first_move = moves.targets.size
  for Layer { step, state_count, move_count } in reverse moves.layers {
    first_node -= state_count
    first_move -= move_count
    first_edge = @edges.size
    var move = first_move
    for node in moves.nodes[first_node..first_node + state_count] {
      var finish = Finish { ways: 0, paths: 0, node: u32(@edges.size) }
      for _ in 0..Int(node.move_count) {
        (target, share) = (next[moves.targets[move]], moves.shares[move])
        move += 1
        if target.ways == 0 { continue }
        @edges.push(Edge {
          target: target.node,
          share,
          pool: node.pool,
          opens_node: finish.ways == 0,
        })

        ways = if step.is_single_card {
          target.ways
        } else {
          target.ways.checked_mul(choose(node.pool, share)) else fail :too_many_deals
        }

        finish.ways = finish.ways.checked_add(ways) else fail :too_many_deals
        finish.paths = finish.paths.saturating_add(target.paths)
        @push_total(finish.ways)
      }

      finishes.push(finish)
    }

    @stages.push(Stage {
      step,
      role: role_of(step, @edges[first_edge..]),
      largest_pool: @edges[first_edge..].max_by(edge => edge.pool)?.pool else 0,
      first_edge,
      end_edge: @edges.size,
    })

    swap(edit next, edit finishes)
    finishes.clear()
  }

  @stages.reverse()
  @first_wide_edge = @edges.size - @high_totals.size
  (@count, @path_count) = (next[0].ways, next[0].paths)

  // These mark where the root's edges end, and let a search there read a whole vector of totals.
  @edges.push(end)
  @totals.grow_by(search_width, 0)
}

fn role_of(step: Step, edges: [Edge]) -> Role {
  if step.is_single_card { return :chooses_owner }
  if edges.all(edge => edge.share == 0) { return :takes_none }
  if edges.all(edge => edge.share == edge.pool) { :takes_pool } else { :picks }
}

inline fn Graph.push_total(edit self, total: i128) {
  U128 { high, low } = u128.wrap(total)
  @totals.push(low)
  if total > Int.max_value() or not @high_totals.is_empty() { @high_totals.push(high) }
}

const search_width = 8

// Returns the node's edge that has this way to finish. The node's totals have to be under 2^63.
pub inline fn Graph.find_edge(self, node: Size, way: u64) -> Size {
  var first = node
  loop {
    totals = @totals[first..first + search_width]
    var is_past: u32 = 0
    for lane in 0..search_width {
      is_past |= if totals[lane] > way { u32(1) << lane } else { 0 }
    }

    if is_past != 0 { return first + is_past.trailing_zeros() }
    first += search_width
  }
}

pub fn Graph.root(self) -> Size { @stages.first()?.first_edge else 0 }

// The ways to finish the deal by this edge or by an earlier one of its node.
pub inline fn Graph.total(self, edge: Size) -> i128 {
  high = if edge < @first_wide_edge { 0 } else { @high_totals[edge - @first_wide_edge] }
  U128 { high, low: @totals[edge] }.wrap_to_i128()
}

// The ways to finish the deal by the earlier edges of this one's node.
pub inline fn Graph.skipped(self, edge: Size) -> i128 {
  if @edges[edge].opens_node { 0 } else { @total(edge - 1) }
}
