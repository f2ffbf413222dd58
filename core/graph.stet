// Counts deals by dynamic programming, and keeps the table as a graph.
import ./cards { SmallCount }
import ./evidence { Contradiction, Evidence }
import ./explore { TableSize, TooLarge, explore }
import ./paths { Edge, Layer, Paths }
import ./groups { group_cards }
import ./order { order_groups }
import ./plan { plan }
import ./steps { Step }
import ./totals { Totals }

// A step, and the edges of the layer before it.
pub data Stage {
  step: Step,
  role: Role,
  largest_pool: SmallCount,
  first_edge: Size,
  end_edge: Size,
}

// What a step's hand does, over all of the deals.
pub type Role = takes_none | takes_pool | picks | chooses_owner

// A number of deals. Evidence that none fit is refused, so there's always one.
pub type DealCount = i128 where it >= 1

pub type Graph {
  pub readonly paths: Paths,
  pub readonly totals: Totals,
  pub readonly stages: List<Stage>,
  pub readonly count: DealCount,
}

pub fn Graph.new(evidence: Evidence, max_size: TableSize) -> Graph fails Contradiction | TooLarge {
  var grouping = group_cards(evidence)
  order_groups(edit grouping.groups, grouping.limits)
  paths = explore(plan(grouping), max_size)
  totals = Totals.of(paths)
  count = DealCount.of(totals.get(paths.start.last_edge())) else fail Contradiction.no_deal_fits
  stages = List.filled_by(paths.steps.size, at => stage_of(paths, totals, at))
  Graph { paths, totals, stages, count }
}

fn stage_of(paths: Paths, totals: Totals, at: Size) -> Stage {
  step = paths.steps[at]
  Layer { first_edge, end_edge } = paths.layers[at]
  if step.is_single_card {
    return Stage { step, role: :chooses_owner, largest_pool: 1, first_edge, end_edge }
  }

  var takes_some = false, leaves_some = false, largest_pool: SmallCount = 0
  for edge in paths.edges[first_edge..end_edge] {
    leads_on = is_live(totals, edge)
    takes_some |= leads_on & (edge.share > 0)
    leaves_some |= leads_on & (edge.share < edge.pool)
    largest_pool = max(largest_pool, edge.pool)
  }

  role: Role = if not takes_some { :takes_none } else if leaves_some { :picks } else { :takes_pool }
  Stage { step, role, largest_pool, first_edge, end_edge }
}

// Whether an edge can lead to a deal.
pub inline fn is_live(totals: Totals, edge: Edge) -> Bool {
  totals.get(edge.node().last_edge()) > 0
}
