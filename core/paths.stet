// The ways to deal, as a graph.
//
// There's a layer of nodes before each step, with a node for each state that dealing can reach. A
// node has an edge for each share that the step's hand can take from the pool, or for each hand
// that can take a single card. So a deal is a path from the root to the end, with a choice of that
// many cards at each edge.
part proofs/paths

import ./cards { Cards, SmallCount }
import ./holdings { Holdings, held_by }
import ./steps {
  Step, are_seated, are_steps, is_step, one_hand_has_card, pool_at, progress_at, step_divides_pool,
}
import ./subsets { choose }

// A node's edges are consecutive, and `span` is how many it has after its first.
pub data Node { first_edge: u32 = 0, span: u8 = 0 }

pub inline fn Node.last_edge(self) -> Size { Int(@first_edge) + @span }

// The first two edges stand for every state that has no way on, and for the end of the deal.
pub const dead_end = Node { first_edge: 0 }
pub const end = Node { first_edge: 1 }

// The first edge of the first layer.
pub const root = 2

pub data Edge {
  // These are the fields of the node that it leads to, which pack better this way.
  target: u32 = 0,
  target_span: u8 = 0,
  // For a single card, this is the seat that takes it.
  share: SmallCount = 0,
  pool: SmallCount = 0,
  opens_node: Bool = true,
}

pub inline fn Edge.node(self) -> Node { Node { first_edge: @target, span: @target_span } }

// The number of ways to choose the cards that an edge gives.
pub inline fn Edge.choices(self, step: Step) -> u64 {
  if step.is_single_card { 1 } else { choose(@pool, @share) }
}

// What the odds add a step's edges up by: the seat that takes a single card, and otherwise how many
// cards are left in the pool.
pub inline fn key_of(step: Step, edge: Edge) -> Int {
  if step.is_single_card { edge.share } else { max(Int(edge.pool) - edge.share, 0) }
}

// The edges of the nodes before a step.
pub data Layer { first_edge: Size, end_edge: Size }

// Some of the edges can't lead to a deal.
pub data Paths {
  holdings: Holdings,
  // The hand that's in each seat.
  seating: List<Size> where it.size <= 64,
  steps: List<Step>,
  layers: List<Layer>,
  edges: List<Edge> where it.size < 1 << 32,
  // The node that every deal starts from.
  start: Node,
}

pub spec fn Paths.is_sound(self) -> Bool {
  opaque
  are_steps(@holdings, @seating, @steps)
    and @layers.size == @steps.size
    and are_layers(@layers, @edges.size)
    and @is_node(0, @start, 0)
}

// Each layer's edges follow the last layer's.
pub spec fn are_layers(layers: [Layer], edge_count: Int) -> Bool {
  first_edge_of(layers, layers.size) == edge_count
    and root <= edge_count
    and every at, layer in layers {
      layer.first_edge == first_edge_of(layers, at)
        and root <= layer.first_edge <= layer.end_edge <= edge_count
    }
}

pub spec fn first_edge_of(layers: [Layer], at: Int) -> Int {
  if 0 < at <= layers.size { layers[at - 1].end_edge } else { root }
}

// The node comes before this step, with `left` cards of a group still to deal, and all the edges
// from it on make sense.
pub spec fn Paths.is_node(self, at: Int, node: Node, left: Int) -> Bool {
  opaque

  decreases @steps.size - at

  if node == dead_end { return true }
  if not (0 <= at < @steps.size == @layers.size) { return node == end }
  (step, layer) = (@steps[at], @layers[at])
  root <= layer.first_edge <= node.first_edge
    and node.last_edge() < layer.end_edge <= @edges.size
    and is_boundary(@edges, node.last_edge() + 1, layer.end_edge)
    and are_node_edges(@holdings, @seating, step, step.pool_size(left), node.edges_in(@edges))
    and every edge in node.edges_in(@edges) { @is_node(at + 1, edge.node(), edge.left_after(step)) }
}

// No node's edges run on past this number, among those up to `past`.
pub spec fn is_boundary(edges: [Edge], number: Int, past: Int) -> Bool {
  number == past or (0 <= number < edges.size and edges[number].opens_node)
}

pub spec fn Node.edges_in(self, edges: [Edge]) -> [Edge] {
  if root <= @first_edge and @last_edge() < edges.size {
    edges[@first_edge..@last_edge() + 1]
  } else {
    []
  }
}

// Each gives a different share, and one that the step could give.
pub spec fn are_node_edges(
  holdings: Holdings,
  seating: [Size],
  step: Step,
  pool: Int,
  edges: [Edge],
) -> Bool {
  opaque
  (every at, edge in edges {
    edge.opens_node == (at == 0)
      and edge.pool == pool
      and is_share(holdings, seating, step, pool, edge.share)
  })
    and every a in 0..edges.size {
      every b in 0..a { edges[a].share != edges[b].share }
    }
}

pub spec fn is_share(
  holdings: Holdings,
  seating: [Size],
  step: Step,
  pool: Int,
  share: Int,
) -> Bool {
  opaque
  if step.is_single_card {
    0 <= share < seating.size
      and seating[share] < holdings.open.size
      and step.group & ~holdings.open[seating[share]] == 0
  } else {
    0 <= share <= pool
      and (share == pool or step.end_hand < holdings.known.size or step.last_hand is not none)
  }
}

// How many of the group's cards are left for its next step, if it has one.
pub spec fn Edge.left_after(self, step: Step) -> Int { step.left_after(@pool, @share) }

// Whether the step gives this share in the deal.
pub spec fn gives(seating: [Size], step: Step, share: Int, deal: [Cards]) -> Bool {
  opaque
  if step.is_single_card {
    0 <= share < seating.size and held_by(deal, seating[share]) & step.group != 0
  } else {
    step.taken_in(deal).count_ones() == share
  }
}

// The node that the deal has reached before this step.
pub spec fn Paths.node_at(self, deal: [Cards], at: Int) -> Node {
  opaque
  if at <= 0 or at > @steps.size { return @start }
  edge = @edge_from(@node_at(deal, at - 1), @steps[at - 1], deal)
  if root <= edge < @edges.size { @edges[edge].node() } else { dead_end }
}

// The node's edge that the deal takes, or 0 if it has none.
pub spec fn Paths.edge_from(self, node: Node, step: Step, deal: [Cards]) -> Int {
  opaque

  claim result == 0 or (root <= node.first_edge <= result <= node.last_edge() < @edges.size)
  claim if result == 0 {
    every edge in node.edges_in(@edges) { not gives(@seating, step, edge.share, deal) }
  } else {
    gives(@seating, step, @edges[result].share, deal)
  }

  at = node.edges_in(@edges).find_where(edge => gives(@seating, step, edge.share, deal))
    else return 0
  node.first_edge + at
}

// Whether the deal has a path all the way to the end.
pub spec fn Paths.lead_to(self, deal: [Cards]) -> Bool {
  opaque
  @holdings.admits(deal) and @node_at(deal, @steps.size) == end
}

// The edge that the deal takes at this step, or 0 if it has none.
pub spec fn Paths.edge_at(self, deal: [Cards], at: Int) -> Int {
  if 0 <= at < @steps.size { @edge_from(@node_at(deal, at), @steps[at], deal) } else { 0 }
}
