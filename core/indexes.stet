// Turns a deal into its index.
part proofs/indexes

must only panic explicitly

import ./cards { Cards }
import ./graph { Graph }
import ./paths { Node, Paths, deal_edge, gives, path_step }
import ./steps { Step, pool_at, progress_at }
import ./subsets { rank_of }
import ./proofs/numbering
import ./proofs/ways { products_rise }

pub fn index_of(graph: Graph, deal: [Cards]) -> i128 {
  proved require graph.has(deal)
  claim result == graph.index(deal)

  paths = graph.paths
  var node = paths.start, index: i128 = 0, combinations: i128 = 1, left: Cards = 0
  for at, step in paths.steps {
    spec progress = progress_at(paths.holdings, paths.steps, at)

    invariant node == paths.node_at(deal, at)
    invariant Int(index) + Int(combinations) * graph.way(deal, at) == graph.index(deal)

    // This is why nothing overflows.
    invariant index >= 0,
      combinations > 0,
      Int(combinations) * graph.totals.from(node) <= graph.count
    invariant progress.next_hand == 0 or left == pool_at(deal, progress.group, progress.next_hand)

    proof step_is_read(graph, deal, at)
    pool = if step.opens_group() { step.group } else { left }
    taken = deal[step.hand] & step.group
    number = edge_taken(paths, step, node, deal)
    chosen = if step.is_single_card { 0 } else { rank_of(pool, taken) }
    edge = paths.edges[number]
    prove pool == step.pool_in(deal) and taken == step.taken_in(deal)
    prove chosen == ways.rank_in(step, deal) and number == paths.edge_at(deal, at)
    proof digit_fits(graph, deal, at, Int(index), Int(combinations))
    index += combinations * (graph.totals.skipped(paths.edges, number) + chosen)
    combinations *= edge.choices(step)
    node = edge.node()
    left = pool & ~taken
  }

  index
}

fn edge_taken(paths: Paths, step: Step, node: Node, deal: [Cards]) -> Size {
  proved require paths.edge_from(node, step, deal) != 0
  claim result == paths.edge_from(node, step, deal)

  edges = paths.edges[node.first_edge..node.last_edge() + 1]
  at = edges.find_where(edge => is_given(paths.seating, step, edge.share, deal))
    else panic("a deal that fits has a path")
  node.first_edge + at
}

fn is_given(seating: [Size], step: Step, share: Size, deal: [Cards]) -> Bool {
  claim result == gives(seating, step, share, deal)

  hand = if step.is_single_card { seating.get(share) else return false } else { step.hand }
  taken = (deal.get(hand) else 0) & step.group
  if step.is_single_card { taken != 0 } else { taken.count_ones() == share }
}
