part of paths

// What a share leaves of the pool is what the deal leaves.
pub proof fn share_leaves_pool(
  holdings: Holdings,
  seating: [Size],
  step: Step,
  share: Int,
  deal: [Cards],
) {
  require is_step(holdings, seating, step), holdings.admits(deal), gives(seating, step, share, deal)

  after = step.progress_after(holdings.known.size)
  claim step.left_after(step.pool_in(deal).count_ones(), share)
    == pool_at(deal, after.group, after.next_hand).count_ones()

  if not step.is_single_card { step_divides_pool(holdings, seating, step, deal) }
}

pub proof fn layers_rise(layers: [Layer], edge_count: Int, at: Int, later: Int) {
  require are_layers(layers, edge_count), 0 <= at < later < layers.size
  claim layers[at].end_edge <= layers[later].first_edge

  if at + 1 < later { layers_rise(layers, edge_count, at, later - 1) }
}

// What sound paths say about one step.
pub proof fn path_step(paths: Paths, at: Int) {
  require paths.is_sound(), 0 <= at < paths.steps.size
  claim paths.layers.size == paths.steps.size, are_layers(paths.layers, paths.edges.size)
  claim paths.holdings.is_sound(), are_seated(paths.holdings, paths.seating)
  claim is_step(paths.holdings, paths.seating, paths.steps[at])
  claim progress_at(paths.holdings, paths.steps, at) == paths.steps[at].progress_before()

  unfold paths.is_sound()
}

// What a node says about one of its edges.
pub proof fn node_edge(paths: Paths, at: Int, node: Node, left: Int, number: Int) {
  require paths.is_sound(),
    0 <= at < paths.steps.size,
    paths.is_node(at, node, left),
    node != dead_end
  require node.first_edge <= number <= node.last_edge()

  (step, layer, edge) = (paths.steps[at], paths.layers[at], paths.edges[number])
  claim at < paths.layers.size
  claim root <= layer.first_edge <= node.first_edge,
    node.last_edge() < layer.end_edge <= paths.edges.size
  claim is_boundary(paths.edges, node.last_edge() + 1, layer.end_edge)
  claim edge.opens_node == (number == node.first_edge), edge.pool == step.pool_size(left)
  claim is_share(paths.holdings, paths.seating, step, edge.pool, edge.share)
  claim paths.is_node(at + 1, edge.node(), edge.left_after(step))
  claim not (root <= edge.node().last_edge() < layer.end_edge)
  claim every other in Int(node.first_edge)..node.last_edge() + 1 {
    other == number or paths.edges[other].share != edge.share
  }
}

// A step gives just one share in a deal.
pub proof fn one_share_is_given(
  holdings: Holdings,
  seating: [Size],
  step: Step,
  a: Int,
  b: Int,
  deal: [Cards],
) {
  require is_step(holdings, seating, step), are_seated(holdings, seating), holdings.admits(deal)
  require gives(seating, step, a, deal), gives(seating, step, b, deal)
  claim a == b

  if step.is_single_card {
    one_hand_has_card(holdings, deal, step.group, seating[a], seating[b])
  }
}

// How many cards of a group the deal has left before this step.
pub spec fn Paths.left_at(self, deal: [Cards], at: Int) -> Int {
  progress = progress_at(@holdings, @steps, at)
  pool_at(deal, progress.group, progress.next_hand).count_ones()
}

pub proof fn deal_reaches_node(paths: Paths, deal: [Cards], at: Int) {
  require paths.is_sound(), paths.holdings.admits(deal), 0 <= at <= paths.steps.size
  claim paths.is_node(at, paths.node_at(deal, at), paths.left_at(deal, at))

  if at > 0 {
    deal_reaches_node(paths, deal, at - 1)
    path_step(paths, at - 1)
    (step, edge) = (paths.steps[at - 1], paths.edge_at(deal, at - 1))
    if edge != 0 {
      node_edge(paths, at - 1, paths.node_at(deal, at - 1), paths.left_at(deal, at - 1), edge)
      prove paths.edges[edge].pool == step.pool_in(deal).count_ones()
      share_leaves_pool(paths.holdings, paths.seating, step, paths.edges[edge].share, deal)
    }
  }
}

proof fn deal_goes_through(paths: Paths, deal: [Cards], at: Int) {
  require paths.lead_to(deal), 0 <= at <= paths.steps.size
  claim paths.node_at(deal, at) != dead_end, at == paths.steps.size or paths.edge_at(deal, at) != 0
  decreases paths.steps.size - at

  if at < paths.steps.size { deal_goes_through(paths, deal, at + 1) }
}

// What's known of the edge that a deal takes on its way to the end.
pub proof fn deal_edge(paths: Paths, deal: [Cards], at: Int) {
  require paths.is_sound(), paths.lead_to(deal), 0 <= at < paths.steps.size

  (step, node, number) = (paths.steps[at], paths.node_at(deal, at), paths.edge_at(deal, at))
  edge = paths.edges[number]
  claim paths.holdings.admits(deal),
    at < paths.layers.size,
    is_step(paths.holdings, paths.seating, step)
  claim node != dead_end, paths.is_node(at, node, paths.left_at(deal, at))
  claim root <= paths.layers[at].first_edge <= node.first_edge <= number <= node.last_edge()
  claim node.last_edge() < paths.layers[at].end_edge <= paths.edges.size
  claim gives(paths.seating, step, edge.share, deal), edge.pool == step.pool_in(deal).count_ones()
  claim paths.node_at(deal, at + 1) == edge.node(), edge.opens_node == (number == node.first_edge)

  path_step(paths, at)
  deal_goes_through(paths, deal, at)
  deal_reaches_node(paths, deal, at)
  node_edge(paths, at, node, paths.left_at(deal, at), number)
}
