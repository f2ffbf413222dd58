// Turns an index into its deal, and a deal into its index.
//
// A node's ways to finish are numbered edge by edge. Within an edge, the number is the rank of the
// chosen cards, plus the number of such choices times the number of the way to finish from there.
import u128 { U128 }
import ./cards { Cards }
import ./graph { Graph, Stage }
import ./subsets { choose, rank_of, subset_at }

pub fn write_deal(graph: Graph, index: i128, edit deal: [Cards]) {
  require 0 <= index < graph.count, deal.size == graph.known.size

  deal.copy_from(graph.known)
  var at = graph.root(), rest = index, pool: Cards = 0
  for Stage { step, .. } in graph.stages {
    while rest >= graph.total(at) { at += 1 }
    edge = graph.edges[at]
    rest -= graph.skipped(at)
    at = edge.target
    if step.is_single_card {
      deal[graph.hands[edge.share]] |= step.group
      continue
    }

    if step.opens_group { pool = step.group }
    (quotient, rank) = divide(rest, choose(edge.pool, edge.share))
    rest = quotient
    taken = subset_at(pool, edge.share, rank)
    deal[graph.hands[step.seat]] |= taken
    pool &= ~taken
    if step.last_seat is some(seat) { deal[graph.hands[seat]] |= pool }
  }
}

// Returns the quotient and the remainder. An i128's own `/` and `%` would each be a call.
inline fn divide(number: i128, by: u64) -> (i128, u64) {
  require number >= 0, by > 0

  U128 { high, low } = u128.wrap(number)
  (high_quotient, carry) = if high < by { (u64(0), high) } else { (high / by, high % by) }
  (low_quotient, remainder) = carry.div_wide(low, by)
  (U128 { high: high_quotient, low: low_quotient }.wrap_to_i128(), remainder)
}

// The deal has to fit the evidence that the graph was made from.
pub fn index_of(graph: Graph, deal: [Cards]) -> i128 {
  var at = graph.root(), index: i128 = 0, scale: i128 = 1, pool: Cards = 0
  for Stage { step, .. } in graph.stages {
    if step.opens_group { pool = step.group }
    taken = deal[graph.hands[step.seat]] & pool
    share = if step.is_single_card {
      graph.hands.find_where(hand => deal[hand] & pool != 0) else panic("each card is in a hand")
    } else {
      taken.count_ones()
    }

    while graph.edges[at].share != share {
      at += 1
      if graph.edges[at].opens_node { panic("a deal that fits has a path") }
    }

    index += scale * graph.skipped(at)
    at = graph.edges[at].target
    if step.is_single_card { continue }
    index += scale * rank_of(pool, taken)
    scale *= choose(pool.count_ones(), share)
    pool &= ~taken
  }

  index
}
