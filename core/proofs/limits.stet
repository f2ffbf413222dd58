part of limits

proof fn combining_keeps_points(combined: [PointLimit], limits: [PointLimit], deal: [Cards]) {
  require are_combined(combined, limits)
  claim obeys_points(deal, combined) == obeys_points(deal, limits)

  if obeys_points(deal, combined) {
    prove every limit in limits { is_true_in(limit, deal) } by {
      looser_is_true(combined, limit, deal)
    }
  }

  if obeys_points(deal, limits) {
    prove every one in combined { is_true_in(one, deal) } by { ends_are_true(one, limits, deal) }
  }
}

spec fn is_true_in(limit: PointLimit, deal: [Cards]) -> Bool {
  limit.hand < deal.size and evidence.is_in_range(limit, deal[limit.hand])
}

proof fn looser_is_true(combined: [PointLimit], limit: PointLimit, deal: [Cards]) {
  require obeys_points(deal, combined), any one in combined { implies(one, limit) }
  claim is_true_in(limit, deal)
}

proof fn ends_are_true(one: PointLimit, limits: [PointLimit], deal: [Cards]) {
  require obeys_points(deal, limits), has_ends_among(one, limits)
  claim is_true_in(one, deal)
}
