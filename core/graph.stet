// Counts deals by dynamic programming, and keeps the table as a graph.

must only panic explicitly

import ./cards { Cards, SmallCount }
import ./evidence { Contradiction, Evidence, have_clash, have_point_clash }
import ./explore { TableSize, TooLarge, explore }
import ./grouping { group_cards }
import ./paths { Edge, Layer, Paths, deal_edge, path_step }
import ./plan { plan }
import ./steps { Step }
import ./totals { Totals, search_width }
import ./proofs/ways { are_counted, way_at }

// A step, and the edges of the layer before it.
pub data Stage {
  step: Step,
  role: Role,
  largest_pool: SmallCount,
  first_edge: Size,
  end_edge: Size,
}

// What a step's hand does, over all of the deals.
pub type Role = takes_none | takes_pool | picks | chooses_owner

// A number of deals. Evidence that none fit is refused, so there's always one.
pub type DealCount = i128 where it >= 1

pub type Graph {
  pub readonly paths: Paths,
  pub readonly totals: Totals,
  pub readonly stages: List<Stage>,
  pub readonly count: DealCount,
}
  claim are_counted(@paths, @totals), @count == @totals.from(@paths.start)
  claim @totals.narrow.size == @paths.edges.size + search_width
  claim @stages.size == @paths.steps.size
  claim every at, stage in @stages { is_stage(@paths, at, stage) }

pub inline fn Graph.hand_count(self) -> Size { @paths.holdings.known.size }

pub spec fn Graph.has(self, deal: [Cards]) -> Bool { @paths.lead_to(deal) }

// The number of the deal's way to finish, before this step.
pub spec fn Graph.way(self, deal: [Cards], at: Int) -> Int { way_at(@paths, @totals, deal, at) }

pub spec fn Graph.index(self, deal: [Cards]) -> Int { @way(deal, 0) }

pub spec fn is_stage(paths: Paths, at: Int, stage: Stage) -> Bool {
  opaque
  0 <= at < paths.steps.size
    and at < paths.layers.size
    and stage.step == paths.steps[at]
    and paths.layers[at] == Layer { first_edge: stage.first_edge, end_edge: stage.end_edge }
    and (stage.role is :chooses_owner) == stage.step.is_single_card
    and every deal: List<Cards> {
      if paths.lead_to(deal) { stage.describes(deal) }
    }
}

pub spec fn Stage.describes(self, deal: [Cards]) -> Bool {
  (pool, taken) = (@step.pool_in(deal), @step.taken_in(deal))
  match @role {
    :takes_none => taken == 0
    :takes_pool => taken == pool
    :picks => pool.count_ones() <= @largest_pool
    :chooses_owner => true
  }
}

pub simd fn Graph.new(evidence: Evidence, max_size: TableSize) -> Graph
    fails Contradiction | TooLarge {
  claim if succeeds { result.paths.holdings.known.size == evidence.hands.size }
  claim if succeeds {
    every deal: List<Cards> { result.has(deal) == evidence.fits(deal) }
  }

  claim if fails Contradiction(_) {
    every deal: List<Cards> { not evidence.fits(deal) }
  }

  claim if have_clash(evidence.limits) or have_point_clash(evidence.point_limits) {
    fails Contradiction(_)
  }

  paths = explore(plan(group_cards(evidence)), max_size)
  totals = Totals.of(paths)
  prove every deal: List<Cards> {
    if paths.lead_to(deal) { totals.from(paths.start) > 0 }
  } by {
    ways.way_is_in_range(paths, totals, deal, 0)
  }

  count = DealCount.of(totals.get(paths.start.last_edge())) else fail Contradiction.no_deal_fits
  var stages = List<Stage>()
  stages.reserve_exact(paths.steps.size)
  for at in 0..paths.steps.size { stages.push(stage_of(paths, totals, at)) }
  Graph { paths, totals, stages, count }
}

fn stage_of(paths: Paths, totals: Totals, at: Size) -> Stage {
  require at < paths.steps.size
  proved require are_counted(paths, totals)
  claim is_stage(paths, at, result)

  proof path_step(paths, at)
  step = paths.steps[at]
  Layer { first_edge, end_edge } = paths.layers[at]
  if step.is_single_card {
    return Stage { step, role: :chooses_owner, largest_pool: 1, first_edge, end_edge }
  }

  var takes_some = false, leaves_some = false, largest_pool: SmallCount = 0
  for number in first_edge..end_edge {
    edge = paths.edges[number]
    leads_on = totals.is_live(edge)
    takes_some |= leads_on & (edge.share > 0)
    leaves_some |= leads_on & (edge.share < edge.pool)
    largest_pool = max(largest_pool, edge.pool)
  }

  role: Role = if not takes_some { :takes_none } else if leaves_some { :picks } else { :takes_pool }
  stage = Stage { step, role, largest_pool, first_edge, end_edge }
  prove every deal: List<Cards> {
    if paths.lead_to(deal) { stage.describes(deal) }
  } by {
    deal_edge(paths, deal, at)
    ways.rank_is_a_choice(paths, deal, at)
    ways.way_is_in_range(paths, totals, deal, at + 1)
    steps.step_divides_pool(paths.holdings, paths.seating, step, deal)
    prove is_covered(
      totals,
      paths.edges[paths.edge_at(deal, at)],
      takes_some,
      leaves_some,
      largest_pool,
    )
    cards.no_cards(step.taken_in(deal))
    prove leaves_some or step.pool_in(deal) & ~step.taken_in(deal) == 0
  }

  stage
}

spec fn is_covered(
  totals: Totals,
  edge: Edge,
  takes_some: Bool,
  leaves_some: Bool,
  largest_pool: Int,
) -> Bool {
  edge.pool <= largest_pool
    and if totals.from(edge.node()) > 0 {
      (takes_some or edge.share == 0) and (leaves_some or edge.share >= edge.pool)
    }
}
