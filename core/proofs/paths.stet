part of paths

// What a share leaves of the pool is what the deal leaves.
pub proof fn share_leaves_pool(
  holdings: Holdings,
  hands: [Size],
  step: Step,
  share: Int,
  deal: [Cards],
) {
  require is_step(holdings, hands, step), holdings.admits(deal), gives(hands, step, share, deal)

  after = step.progress_after(holdings.known.size)
  claim step.left_after(step.pool_in(deal).count_ones(), share)
    == pool_at(deal, after.group, after.next_hand).count_ones()

  unfold is_step(holdings, hands, step)
  unfold gives(hands, step, share, deal)
  if not step.is_single_card { step_divides_pool(holdings, hands, step, deal) }
}
