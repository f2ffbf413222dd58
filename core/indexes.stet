// Turns an index into its deal, and a deal into its index.
//
// A node's ways to finish are numbered edge by edge. Within an edge, the number is the rank of the
// chosen cards, plus the number of such choices times the number of the way to finish from there.
import ./cards { Cards }
import ./graph { Edge, Graph, Stage }
import ./layout { Layout }
import ./subsets { choose, divide, pattern_at, rank_of }

pub simd fn write_deal(graph: Graph, layout: Layout, index: i128, edit deal: [Cards]) {
  require 0 <= index < graph.count, deal.size == graph.known.size

  var singles = [Cards(0); 64]
  var picks = [u64(0); 64], at = graph.root(), wide_rest = index, done = 0
  while done < graph.stages.size and graph.stages[done].end_edge > graph.first_wide_edge {
    stage = graph.stages[done]
    while wide_rest >= graph.total(at) { at += 1 }
    edge = graph.edges[at]
    wide_rest -= graph.skipped(at)
    if stage.role is :picks {
      (quotient, rank) = divide(wide_rest, choose(edge.pool, edge.share))
      wide_rest = quotient
      add_pick(stage, edge, rank, edit picks)
    } else if stage.role is :chooses_owner {
      singles[edge.share] |= stage.step.group
    }

    at = edge.target
    done += 1
  }

  var rest = u64(wide_rest)
  for stage in graph.stages[done..] {
    found = graph.find_edge(at, rest)
    edge = graph.edges[found]
    rest -= graph.totals[found - 1] & (u64(edge.opens_node) -% 1)
    if stage.role is :picks {
      choices = choose(edge.pool, edge.share)
      add_pick(stage, edge, rest % choices, edit picks)
      rest /= choices
    } else if stage.role is :chooses_owner {
      singles[edge.share] |= stage.step.group
    }

    at = edge.target
  }

  layout.write_deal(
    (_, seat) => picks[seat],
    is_first_in_place: false,
    hand => graph.known[hand],
    edit deal,
  )
  for seat, hand in graph.hands { deal[hand] |= singles[seat] }
}

inline fn add_pick(stage: Stage, edge: Edge, rank: u64, edit picks: [u64; 64]) {
  pattern = pattern_at(u8(stage.step.group.count_ones()), edge.share, rank)
  seat = stage.step.seat
  picks[seat] = picks[seat].rotate_left(edge.pool) | pattern
}

// The deal has to fit the evidence that the graph was made from.
pub fn index_of(graph: Graph, deal: [Cards]) -> i128 {
  var at = graph.root(), index: i128 = 0, scale: i128 = 1, pool: Cards = 0
  for Stage { step, .. } in graph.stages {
    if step.opens_group { pool = step.group }
    taken = deal[graph.hands[step.seat]] & pool
    share = if step.is_single_card {
      graph.hands.find_where(hand => deal[hand] & pool != 0) else panic("each card is in a hand")
    } else {
      taken.count_ones()
    }

    while graph.edges[at].share != share {
      at += 1
      if graph.edges[at].opens_node { panic("a deal that fits has a path") }
    }

    index += scale * graph.skipped(at)
    at = graph.edges[at].target
    if step.is_single_card { continue }
    index += scale * rank_of(pool, taken)
    scale *= choose(pool.count_ones(), share)
    pool &= ~taken
  }

  index
}
