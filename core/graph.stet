// Counts deals by dynamic programming, and keeps the table as a graph.
import ./cards { SmallCount }
import ./evidence { Contradiction, Evidence }
import ./explore { TableSize, TooLarge, explore }
import ./paths { Edge, Layer, Paths, end }
import ./groups { group_cards }
import ./order { order_groups }
import ./plan { plan }
import ./steps { Step }

// A step, and the edges of the layer before it.
pub data Stage {
  step: Step,
  role: Role,
  largest_pool: SmallCount,
  first_edge: Size,
  end_edge: Size,
}

// What a step's hand does, over all of the deals.
pub type Role = takes_none | takes_pool | picks | chooses_owner

// A number of deals. Evidence that none fit is refused, so there's always one.
pub type DealCount = i128 where it >= 1

pub type Graph {
  pub readonly paths: Paths,
  pub readonly stages: List<Stage> = [],
  // For each edge, the ways to finish the deal by it or by an earlier edge of its node. The first
  // layers use `wide_totals`, up to the last that has a total of 2^63 or more.
  pub readonly totals: List<u64>,
  pub readonly wide_totals: List<i128> = [],
  pub readonly count: DealCount = 1,
}

pub fn Graph.new(evidence: Evidence, max_size: TableSize) -> Graph fails Contradiction | TooLarge {
  var grouping = group_cards(evidence)
  spec unordered = grouping.groups
  order_groups(edit grouping.groups, grouping.limits)
  prove order.is_reordered(grouping.groups, unordered)
  paths = explore(plan(grouping), max_size)

  // A search reads a whole vector of totals, even at the last node.
  totals = List.filled(paths.edges.size + search_width, u64(0))
  var graph = Graph { paths, totals }
  graph.totals[end.first_edge] = 1
  graph.stages.reserve_exact(graph.paths.steps.size)
  for at in reverse 0..graph.paths.steps.size {
    (step, layer) = (graph.paths.steps[at], graph.paths.layers[at])
    if graph.is_wide(layer.first_edge) or not graph.add_up(step, layer) {
      graph.add_up_wide(step, layer)
    }

    graph.stages.push(graph.stage_of(step, layer))
  }

  graph.stages.reverse()
  graph.count =
    DealCount.of(graph.total(graph.paths.start.last_edge())) else fail Contradiction.no_deal_fits
  graph
}

// Works out a layer's totals from the next layer's. Returns false if one of them needs to be wide.
fn Graph.add_up(edit self, step: Step, layer: Layer) -> Bool {
  var total: u64 = 0
  for at in layer.first_edge..layer.end_edge {
    edge = @paths.edges[at]
    ways = @totals[edge.target + edge.target_span].checked_mul(edge.choices(step)) else return false
    total = (total & (u64(edge.opens_node) -% 1)).checked_add(ways) else return false
    if total > Int.max_value() { return false }
    @totals[at] = total
  }

  true
}

// Every node can be reached, so none has more ways to finish than the root, and an overflow here
// means that the count itself is too large.
fn Graph.add_up_wide(edit self, step: Step, layer: Layer) fails TooLarge {
  if @wide_totals.is_empty() {
    @wide_totals = List.filled(layer.end_edge, 0)
    @wide_totals[end.first_edge] = 1
  }

  for at in layer.first_edge..layer.end_edge {
    edge = @paths.edges[at]
    ways = @total(edge.target + edge.target_span).checked_mul(edge.choices(step))
      else fail :too_many_deals
    @wide_totals[at] = @skipped(at).checked_add(ways) else fail :too_many_deals
  }
}

fn Graph.stage_of(self, step: Step, layer: Layer) -> Stage {
  Layer { first_edge, end_edge } = layer
  if step.is_single_card {
    return Stage { step, role: :chooses_owner, largest_pool: 1, first_edge, end_edge }
  }

  var takes_some = false, leaves_some = false, largest_pool: SmallCount = 0
  for edge in @paths.edges[first_edge..end_edge] {
    is_live = @is_live(edge)
    takes_some |= is_live & (edge.share > 0)
    leaves_some |= is_live & (edge.share < edge.pool)
    largest_pool = max(largest_pool, edge.pool)
  }

  role: Role = if not takes_some { :takes_none } else if leaves_some { :picks } else { :takes_pool }
  Stage { step, role, largest_pool, first_edge, end_edge }
}

// Whether an edge can lead to a deal.
pub inline fn Graph.is_live(self, edge: Edge) -> Bool { @total(edge.target + edge.target_span) > 0 }

pub inline fn Graph.is_wide(self, edge: Size) -> Bool { edge < @wide_totals.size }

// How many numbers a search compares at once.
pub const search_width = 8

// Returns the node's edge that has this way to finish. The node's totals have to be under 2^63.
pub inline fn Graph.find_edge(self, node: Size, way: u64) -> Size {
  var first = node
  loop {
    totals = @totals[first..first + search_width]
    var is_past: u32 = 0
    for lane in 0..search_width {
      is_past |= if totals[lane] > way { u32(1) << lane } else { 0 }
    }

    if is_past != 0 { return first + is_past.trailing_zeros() }
    first += search_width
  }
}

// The ways to finish the deal by this edge or by an earlier one of its node.
pub inline fn Graph.total(self, edge: Size) -> i128 {
  if @is_wide(edge) { @wide_totals[edge] } else { @totals[edge] }
}

// The ways to finish the deal by the earlier edges of this one's node.
pub inline fn Graph.skipped(self, edge: Size) -> i128 {
  if @paths.edges[edge].opens_node { 0 } else { @total(edge - 1) }
}
