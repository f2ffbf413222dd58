part of edges

// The choice that an edge with this share stands for.
spec fn choice_of(plan: Plan, step: Step, share: Int) -> Int {
  if step.is_single_card and 0 <= share < plan.seating.size { plan.seating[share] } else { share }
}

// These are the edges that the state needs for the choices from `low` up to `high`.
spec fn are_moves(
  plan: Plan,
  step: Step,
  here: State,
  low: Int,
  high: Int,
  edges: [Edge],
  next: [State],
) -> Bool {
  opaque
  are_node_edges(plan.terms.holdings, plan.seating, step, here.pool, edges)
    and (every edge in edges {
      leads_on(plan, step, here, edge, next) and low <= choice_of(plan, step, edge.share) < high
    })
    and every deal: List<Cards> {
      if is_on_course(plan, step, here, deal) and low <= choice_in(step, deal) < high {
        any edge in edges { gives(plan.seating, step, edge.share, deal) }
      }
    }
}

spec fn is_entry(
  step: Step,
  edge: Edge,
  is_first: Bool,
  share: Int,
  pool: Int,
  words: [u64],
  next: [State],
) -> Bool {
  edge.opens_node == is_first
    and edge.share == share
    and edge.pool == pool
    and edge.target < next.size
    and next[edge.target] == State { words, pool: step.left_after(pool, share) }
}

spec fn is_extended(
  step: Step,
  was: [Edge],
  is_added: Bool,
  share: Int,
  pool: Int,
  words: [u64],
  now: [Edge],
  next: [State],
) -> Bool {
  was.is_prefix_of(now)
    and now.size == was.size + Int(is_added)
    and if is_added {
      is_entry(step, now[was.size], was.size == 0, share, pool, words, next)
    }
}

spec fn takers_before(can_take: [u16; 64], end: Int, lane: Int) -> Int {
  claim 0 <= result <= max(end, 0)

  if 0 < end <= 64 {
    takers_before(can_take, end - 1, lane) + Int(has_bit(can_take[end - 1], lane))
  } else {
    0
  }
}

proof fn lowest_lane(lanes: u16) {
  require lanes != 0
  claim lanes.trailing_zeros() < row_size, has_bit(lanes, lanes.trailing_zeros())
  claim every lane in 0..row_size {
    has_bit(lanes & (lanes - 1), lane) == (has_bit(lanes, lane) and lane != lanes.trailing_zeros())
  }
}

proof fn moves_grow(
  plan: Plan,
  step: Step,
  here: State,
  was_range: (Int, Int),
  was: [Edge],
  was_next: [State],
  is_added: Bool,
  share: Int,
  words: [u64],
  range: (Int, Int),
  now: [Edge],
  next: [State],
) {
  choice = choice_of(plan, step, share)

  require are_moves(plan, step, here, was_range.0, was_range.1, was, was_next),
    was_next.is_prefix_of(next)
  require range.0 <= was_range.0, was_range.1 <= range.1
  require is_extended(step, was, is_added, share, here.pool, words, now, next)
  require if is_added {
    is_allowed(plan, step, here, share)
      and is_outcome(plan, step, here, share, words)
      and range.0 <= choice < range.1
      and not (was_range.0 <= choice < was_range.1)
  }

  require every deal: List<Cards> {
    if is_on_course(plan, step, here, deal) and range.0 <= choice_in(step, deal) < range.1 {
      was_range.0 <= choice_in(step, deal) < was_range.1
        or (is_added and gives(plan.seating, step, share, deal))
    }
  }

  claim are_moves(plan, step, here, range.0, range.1, now, next)
}

proof fn share_is_added(
  plan: Plan,
  step: Step,
  here: State,
  lowest: Int,
  count: Int,
  offset: Int,
  words: [u64],
  was: [Edge],
  was_next: [State],
  now: [Edge],
  next: [State],
) {
  (share, was_end) = (lowest + offset, lowest + min(offset, count))
  end = lowest + min(offset + 1, count)

  require not step.is_single_card, offset >= 0, is_range(plan, step, here, lowest, count)
  require are_moves(plan, step, here, lowest, was_end, was, was_next), was_next.is_prefix_of(next)
  require is_outcome(plan, step, here, share, words)
  require is_extended(step, was, offset < count, share, here.pool, words, now, next)

  claim are_moves(plan, step, here, lowest, end, now, next)

  moves_grow(
    plan,
    step,
    here,
    (lowest, was_end),
    was,
    was_next,
    offset < count,
    share,
    words,
    (lowest, end),
    now,
    next,
  )
}

proof fn shares_are_all(
  plan: Plan,
  step: Step,
  here: State,
  lowest: Int,
  count: Int,
  edges: [Edge],
  next: [State],
) {
  require is_range(plan, step, here, lowest, count),
    are_moves(plan, step, here, lowest, lowest + count, edges, next)
  claim are_all_moves(plan, step, here, edges, next)
}

// A deal that's on course gives a single card to one of its owners.
proof fn choice_is_owner(plan: Plan, step: Step, here: State, deal: [Cards]) {
  require is_planned(plan, step), step.is_single_card, is_on_course(plan, step, here, deal)

  choice = choice_in(step, deal)
  claim 0 <= choice < plan.terms.holdings.known.size,
    plan.terms.holdings.open[choice] & step.group != 0
  claim holdings.held_by(deal, choice) & step.group != 0

  moves.choice_has_card(plan, step, deal, choice)
}

proof fn no_later_takers(plan: Plan, step: Step, here: State, next: [State]) {
  require is_planned(plan, step), step.is_single_card

  (low, high) = (hand_after(plan, step, step.end_owner), plan.terms.holdings.known.size)
  claim are_moves(plan, step, here, low, high, [], next)

  owner_at(plan, step, step.end_owner - 1)
  prove every deal: List<Cards> {
    if is_on_course(plan, step, here, deal) { choice_in(step, deal) < low }
  } by {
    choice_is_owner(plan, step, here, deal)
  }
}

proof fn taker_is_added(
  plan: Plan,
  step: Step,
  here: State,
  at: Int,
  is_added: Bool,
  words: [u64],
  was: [Edge],
  was_next: [State],
  now: [Edge],
  next: [State],
) {
  (low, was_low) = (hand_after(plan, step, at), hand_after(plan, step, at + 1))
  high = plan.terms.holdings.known.size

  require is_planned(plan, step), step.is_single_card, step.first_owner <= at < step.end_owner
  require at < plan.owners.size, is_verdict(plan, step, here, at, is_added)

  seat = plan.owners[at].seat

  require are_moves(plan, step, here, was_low, high, was, was_next), was_next.is_prefix_of(next)
  require if is_added { is_outcome(plan, step, here, seat, words) }
  require is_extended(step, was, is_added, seat, here.pool, words, now, next)

  claim are_moves(plan, step, here, low, high, now, next)

  owner_at(plan, step, at)
  prove every deal: List<Cards> {
    if is_on_course(plan, step, here, deal) and low <= choice_in(step, deal) < was_low {
      is_added and gives(plan.seating, step, seat, deal)
    }
  } by {
    choice_is_owner(plan, step, here, deal)
  }

  moves_grow(
    plan,
    step,
    here,
    (was_low, high),
    was,
    was_next,
    is_added,
    seat,
    words,
    (low, high),
    now,
    next,
  )
}

proof fn takers_are_all(plan: Plan, step: Step, here: State, edges: [Edge], next: [State]) {
  high = plan.terms.holdings.known.size

  require is_planned(plan, step), step.is_single_card
  require are_moves(plan, step, here, step.first_hand, high, edges, next)

  claim are_all_moves(plan, step, here, edges, next)

  prove every deal: List<Cards> {
    if is_on_course(plan, step, here, deal) { 0 <= choice_in(step, deal) < high }
  } by {
    choice_is_owner(plan, step, here, deal)
  }
}
