// Turns an index into its deal, and a deal into its index.
//
// A node's ways to finish are numbered edge by edge. Within an edge, the number is the rank of the
// chosen cards, plus the number of such choices times the number of the way to finish from there.
import u128 { U128 }
import ./cards { Cards }
import ./graph { Graph }
import ./subsets { choose, rank_of, subset_at }

pub fn write_deal(graph: Graph, index: i128, edit deal: [Cards]) {
  require 0 <= index < graph.count, deal.size == graph.known.size

  deal.copy_from(graph.known)
  var at = 0, rest = index, pool: Cards = 0
  for step in graph.steps {
    if step.opens_group { pool = step.group }
    node = graph.nodes[at]
    var edge = Int(node.first_edge), skipped: i128 = 0
    while rest >= graph.totals[edge] {
      skipped = graph.totals[edge]
      edge += 1
    }

    share = node.fewest + (edge - node.first_edge)
    (quotient, rank) = divide(rest - skipped, choose(node.pool, share))
    rest = quotient
    taken = subset_at(pool, share, rank)
    at = graph.targets[edge]

    deal[step.hand] |= taken
    pool &= ~taken
    if step.last_hand is some(hand) { deal[hand] |= pool }
  }
}

// Returns the quotient and the remainder. An i128's own `/` and `%` would each be a call.
inline fn divide(number: i128, by: u64) -> (i128, u64) {
  require number >= 0, by > 0

  U128 { high, low } = u128.wrap(number)
  (high_quotient, carry) = if high < by { (u64(0), high) } else { (high / by, high % by) }
  (low_quotient, remainder) = carry.div_wide(low, by)
  (U128 { high: high_quotient, low: low_quotient }.wrap_to_i128(), remainder)
}

// The deal has to fit the evidence that the graph was made from.
pub fn index_of(graph: Graph, deal: [Cards]) -> i128 {
  var at = 0, index: i128 = 0, scale: i128 = 1, pool: Cards = 0
  for step in graph.steps {
    if step.opens_group { pool = step.group }
    node = graph.nodes[at]
    taken = deal[step.hand] & pool
    share = taken.count_ones()
    offset = share - node.fewest
    if not (0 <= offset < node.edge_count) { panic("a deal that fits has a path") }

    edge = node.first_edge + offset
    skipped = if offset == 0 { 0 } else { graph.totals[edge - 1] }
    index += scale * (skipped + rank_of(pool, taken))
    scale *= choose(node.pool, share)
    at = graph.targets[edge]
    pool &= ~taken
  }

  index
}
