part of indexes

proof fn step_is_read(graph: Graph, deal: [Cards], at: Size) {
  paths = graph.paths

  require graph.has(deal), at < paths.steps.size

  (step, number) = (paths.steps[at], paths.edge_at(deal, at))
  claim 0 < number < paths.edges.size,
    step.hand < deal.size,
    paths.node_at(deal, at + 1) == paths.edges[number].node()
  claim progress_at(paths.holdings, paths.steps, at) == step.progress_before()
  claim graph.way(deal, at)
    == graph.totals.before(paths.edges, number)
      + ways.rank_in(step, deal)
      + paths.edges[number].choices(step) * graph.way(deal, at + 1)
  claim step.end_hand == paths.holdings.known.size
    or pool_at(deal, step.group, step.end_hand) == step.pool_in(deal) & ~step.taken_in(deal)
  claim step.is_single_card or step.taken_in(deal) & ~step.pool_in(deal) == 0

  path_step(paths, at)
  deal_edge(paths, deal, at)
  unfold steps.is_step(paths.holdings, paths.seating, step)
  if not step.is_single_card {
    steps.step_divides_pool(paths.holdings, paths.seating, step, deal)
  }
}

// No number on the way is larger than the count.
proof fn digit_fits(graph: Graph, deal: [Cards], at: Size, index: Int, combinations: Int) {
  (paths, totals) = (graph.paths, graph.totals)

  require graph.has(deal),
    at < paths.steps.size,
    index >= 0,
    combinations > 0,
    index + combinations * graph.way(deal, at) == graph.index(deal)
  require combinations * totals.from(paths.node_at(deal, at)) <= graph.count

  (node, number, step) = (paths.node_at(deal, at), paths.edge_at(deal, at), paths.steps[at])
  (digit, edge) =
    (totals.before(paths.edges, number) + ways.rank_in(step, deal), paths.edges[number])
  claim 0 <= number < paths.edges.size,
    0 <= combinations * digit,
    index + combinations * digit < graph.count
  claim 0 < combinations * edge.choices(step) <= graph.count,
    (combinations * edge.choices(step)) * totals.from(edge.node()) <= graph.count

  deal_edge(paths, deal, at)
  numbering.deal_has_an_index(graph, deal)
  ways.way_has_digits(paths, totals, deal, at)
  ways.way_is_in_range(paths, totals, deal, at + 1)
  ways.ways_add_up(paths, totals, at, node, paths.left_at(deal, at), number)
  ways.ways_add_up(paths, totals, at, node, paths.left_at(deal, at), node.last_edge())
  products_rise(digit, graph.way(deal, at), combinations)
  products_rise(edge.choices(step) * totals.from(edge.node()), totals.from(node), combinations)
}
