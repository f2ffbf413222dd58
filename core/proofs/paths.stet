part of paths

// What a share leaves of the pool is what the deal leaves.
pub proof fn share_leaves_pool(
  holdings: Holdings,
  hands: [Size],
  step: Step,
  share: Int,
  deal: [Cards],
) {
  require is_step(holdings, hands, step), holdings.admits(deal), gives(hands, step, share, deal)

  after = step.progress_after(holdings.known.size)
  claim step.left_after(step.pool_in(deal).count_ones(), share)
    == pool_at(deal, after.group, after.next_hand).count_ones()

  unfold is_step(holdings, hands, step)
  unfold gives(hands, step, share, deal)
  if not step.is_single_card { step_divides_pool(holdings, hands, step, deal) }
}

pub proof fn layers_rise(layers: [Layer], edge_count: Int, at: Int, later: Int) {
  require are_layers(layers, edge_count), 0 <= at < later < layers.size
  claim layers[at].end_edge <= layers[later].first_edge

  if at + 1 < later { layers_rise(layers, edge_count, at, later - 1) }
}
