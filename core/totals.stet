// Counts the ways to finish a deal from each edge, by dynamic programming from the last layer back.
part proofs/totals

import ./explore { TooLarge }
import ./paths { Edge, Layer, Node, Paths, are_layers, end, first_edge_of, root }
import ./steps { Step }

// How many numbers a search compares at once.
pub const search_width = 8

pub type Narrow = u64 where it < 1 << 63
type Wide = i128 where it >= 0

// For each edge, the ways to finish the deal by it or by an earlier edge of its node. The first
// layers use `wide`, up to the last that has a total of 2^63 or more.
pub type Totals { pub readonly narrow: List<Narrow>, wide: List<Wide> = [] }

pub inline fn Totals.is_wide(self, edge: Size) -> Bool { edge < @wide.size }

pub inline fn Totals.get(self, edge: Size) -> Wide {
  require edge < @narrow.size
  claim result == @at(edge)

  if @is_wide(edge) { @wide[edge] } else { @narrow[edge] }
}

// The ways to finish the deal by the earlier edges of this one's node.
pub inline fn Totals.skipped(self, edges: [Edge], edge: Size) -> Wide {
  require 0 < edge < edges.size, edge < @narrow.size
  claim result == @before(edges, edge)

  if edges[edge].opens_node { 0 } else { @get(edge - 1) }
}

// Whether an edge can lead to a deal.
pub inline fn Totals.is_live(self, edge: Edge) -> Bool { @get(edge.node().last_edge()) > 0 }

pub spec fn Totals.at(self, edge: Int) -> Int {
  claim result >= 0

  if 0 <= edge < @wide.size { return Int(@wide[edge]) }
  if 0 <= edge < @narrow.size { Int(@narrow[edge]) } else { 0 }
}

pub spec fn Totals.before(self, edges: [Edge], edge: Int) -> Int {
  if 0 <= edge < edges.size and not edges[edge].opens_node { @at(edge - 1) } else { 0 }
}

// The ways to finish the deal from a node.
pub spec fn Totals.from(self, node: Node) -> Int { @at(node.last_edge()) }

pub spec fn Totals.are_of(self, paths: Paths) -> Bool {
  opaque
  @are_from(paths, 0)
}

// The edge's total is that of the edge before it, plus its own ways to finish.
pub spec fn Totals.add_up_at(self, edges: [Edge], step: Step, layer: Layer, at: Int) -> Bool {
  if not (0 <= at < edges.size) { return false }
  edge = edges[at]
  is_sound = (edge.opens_node or at > layer.first_edge)
    and not (root <= edge.node().last_edge() < layer.end_edge)
  if is_sound {
    @at(at) == @before(edges, at) + edge.choices(step) * @from(edge.node())
  }
}

pub fn Totals.of(paths: Paths) -> Totals fails TooLarge {
  proved require paths.is_sound()
  claim if succeeds { result.are_of(paths) }

  // A search reads a whole vector of totals, even at the last node.
  var totals = Totals { narrow: List.filled(paths.edges.size + search_width, 0) }
  totals.narrow[end.first_edge] = 1
  for at in reverse 0..paths.steps.size {
    invariant totals.are_from(paths, at)

    (step, layer) = (paths.steps[at], paths.layers[at])
    spec was = totals
    if not totals.wide.is_empty() or not totals.add_up(paths.edges, step, layer) {
      totals.add_up_wide(paths.edges, step, layer)
    }

    proof one_more_layer(paths, was, totals, at)
  }

  totals
}

// Works out a layer's totals from the next layer's. Returns false if one of them needs to be wide.
fn Totals.add_up(edit self, edges: [Edge], step: Step, layer: Layer) -> Bool {
  require layer.end_edge <= edges.size, edges.size < @narrow.size
  proved require @wide.is_empty(), root <= layer.first_edge
  claim @wide.is_empty(), @keep(old self, layer)
  claim if result { @add_up_in(edges, step, layer, layer.end_edge) }

  var total: u64 = 0
  for at in layer.first_edge..layer.end_edge {
    invariant @wide.is_empty(), @keep(old self, layer), @add_up_in(edges, step, layer, at)
    invariant at == layer.first_edge or total == @at(at - 1)

    edge = edges[at]
    ways = @narrow[edge.node().last_edge()].checked_mul(edge.choices(step)) else return false
    total = (total & (u64(edge.opens_node) -% 1)).checked_add(ways) else return false
    if total > Int.max_value() { return false }
    spec was = self
    @narrow[at] = total
    proof one_more_edge(was, self, edges, step, layer, at)
  }

  true
}

// Every node can be reached, so none has more ways to finish than the root, and an overflow here
// means that the count itself is too large.
fn Totals.add_up_wide(edit self, edges: [Edge], step: Step, layer: Layer) fails TooLarge {
  require root <= layer.first_edge <= layer.end_edge <= edges.size, edges.size < @narrow.size
  proved require @at(0) == 0, @at(1) == 1
  proved require @wide.is_empty() or layer.end_edge <= @wide.size
  claim @wide.size == if (old @wide).is_empty() { layer.end_edge } else { (old @wide).size }
  claim @keep(old self, layer)
  claim if succeeds { @add_up_in(edges, step, layer, layer.end_edge) }

  if @wide.is_empty() {
    @wide = List.filled(layer.end_edge, 0)
    @wide[end.first_edge] = 1
  }

  for at in layer.first_edge..layer.end_edge {
    invariant @keep(old self, layer), @add_up_in(edges, step, layer, at)

    edge = edges[at]
    ways = @get(edge.node().last_edge()).checked_mul(edge.choices(step)) else fail :too_many_deals
    total = @skipped(edges, at).checked_add(ways) else fail :too_many_deals
    @wide[at] = total
  }
}
