// Writes the edges of a row of states, and adds the states that they lead to.
part proofs/edges

import masks
import ./cards { Cards }
import ./fields { Counts, are_pools }
import ./holdings
import ./moves {
  choice_in, hand_after, is_allowed, is_on_course, is_outcome, is_planned, is_range, is_verdict,
  owner_at, state_in,
}
import ./paths { Edge, are_node_edges, gives }
import ./plan { Plan }
import ./states { Row, State, States, lane_of, row_size }
import ./steps { Step }

// Where each lane's edges start, and so where the last lane's end.
pub type Starts = [u32; row_size + 1]

// These are all the edges that the state needs, and each leads to the right one of the next states.
pub spec fn are_all_moves(
  plan: Plan,
  step: Step,
  here: State,
  edges: [Edge],
  next: [State],
) -> Bool {
  opaque
  are_node_edges(plan.terms.holdings, plan.seating, step, here.pool, edges)
    and (every edge in edges { leads_on(plan, step, here, edge, next) })
    and every deal: List<Cards> {
      if is_on_course(plan, step, here, deal) {
        any edge in edges { gives(plan.seating, step, edge.share, deal) }
      }
    }
}

// Until the next layer's nodes are known, an edge's target is just the number of a state.
pub spec fn leads_on(plan: Plan, step: Step, here: State, edge: Edge, next: [State]) -> Bool {
  edge.target < next.size
    and is_allowed(plan, step, here, edge.share)
    and is_outcome(plan, step, here, edge.share, next[edge.target].words)
    and next[edge.target].pool == step.left_after(here.pool, edge.share)
}

pub spec fn between(edges: [Edge], first: Int, end: Int) -> [Edge] {
  if 0 <= first <= end <= edges.size { edges[first..end] } else { [] }
}

// The first `count` lanes' edges lie end to end, from `first` up to `end`.
pub spec fn are_starts(starts: Starts, count: Int, first: Int, end: Int) -> Bool {
  0 <= count <= row_size
    and starts[0] == first
    and starts[count] == end
    and every a in 0..count + 1 {
      every b in 0..a { starts[b] <= starts[a] }
    }
}

// Gives the first of a group's remaining owners its share.
pub inline fn give_share(
  plan: Plan,
  step: Step,
  count: Size,
  pools: Counts,
  before: [Row],
  edit after: [Row],
  edit states: States,
  edit edges: List<Edge>,
) -> Starts {
  require count <= row_size, before.size == after.size
  proved require is_planned(plan, step), not step.is_single_card, are_pools(pools)
  claim states.before() == (old states).before(), (old states).after().is_prefix_of(states.after())
  claim (old edges).is_prefix_of(edges), are_starts(result, count, (old edges).size, edges.size)
  claim every lane in 0..count {
    are_all_moves(
      plan,
      step,
      state_in(before, pools, lane),
      between(edges, result[lane], result[lane + 1]),
      states.after(),
    )
  }

  (lowest, edge_counts) = moves.share_ranges(plan, step, before, pools)
  starts = make_room(count, edge_counts, edit edges)
  var ends = copy starts, offset: i32 = 0

  loop {
    invariant every lane in 0..count { ends[lane] == starts[lane] + min(offset, edge_counts[lane]) }
    invariant every lane in 0..count {
      are_moves(
        plan,
        step,
        state_in(before, pools, lane),
        lowest[lane],
        lowest[lane] + min(offset, edge_counts[lane]),
        between(edges, starts[lane], ends[lane]),
        states.after(),
      )
    }

    decreases 65 - offset

    lanes = masks.bitmask_x16(lane => (lane < count) & (edge_counts[lane] > offset))

    if lanes == 0 { break }
    var shares = [i32(0); row_size]
    for lane in 0..row_size { shares[lane] = lowest[lane] + offset }
    moves.take_shares(plan, step, before, pools, shares, edit after)
    spec (was, was_ends, was_next) = (edges, ends, states.after())
    add_edges(step, count, lanes, starts, shares, pools, after, edit ends, edit states, edit edges)
    prove every lane in 0..count {
      are_moves(
        plan,
        step,
        state_in(before, pools, lane),
        lowest[lane],
        lowest[lane] + min(offset + 1, edge_counts[lane]),
        between(edges, starts[lane], ends[lane]),
        states.after(),
      )
    } by {
      share_is_added(
        plan,
        step,
        state_in(before, pools, lane),
        lowest[lane],
        edge_counts[lane],
        offset,
        lane_of(after, lane),
        between(was, starts[lane], was_ends[lane]),
        was_next,
        between(edges, starts[lane], ends[lane]),
        states.after(),
      )
    }

    offset += 1
  }

  prove every lane in 0..count {
    are_all_moves(
      plan,
      step,
      state_in(before, pools, lane),
      between(edges, starts[lane], starts[lane + 1]),
      states.after(),
    )
  } by {
    shares_are_all(
      plan,
      step,
      state_in(before, pools, lane),
      lowest[lane],
      edge_counts[lane],
      between(edges, starts[lane], ends[lane]),
      states.after(),
    )
  }

  starts
}

// Gives a single card to each owner that can take it. The last owner's edge comes first, which is
// the order that a step for each owner would give.
pub inline fn give_card(
  plan: Plan,
  step: Step,
  count: Size,
  pools: Counts,
  before: [Row],
  edit passed: [Row],
  edit after: [Row],
  edit states: States,
  edit edges: List<Edge>,
) -> Starts {
  require count <= row_size, before.size == passed.size, passed.size == after.size
  spec hand_count = plan.terms.holdings.known.size

  proved require is_planned(plan, step), step.is_single_card
  claim states.before() == (old states).before(), (old states).after().is_prefix_of(states.after())
  claim (old edges).is_prefix_of(edges), are_starts(result, count, (old edges).size, edges.size)
  claim every lane in 0..count {
    are_all_moves(
      plan,
      step,
      state_in(before, pools, lane),
      between(edges, result[lane], result[lane + 1]),
      states.after(),
    )
  }

  owner_count = step.end_owner - step.first_owner
  can_take = moves.card_takers(plan, step, before, pools)
  moves.pass_card(plan, step, before, edit passed)
  starts = make_room(count, count_takers(can_take, owner_count), edit edges)
  real_lanes = masks.bitmask_x16(lane => lane < count)
  var ends = copy starts
  prove every lane in 0..count {
    are_moves(
      plan,
      step,
      state_in(before, pools, lane),
      hand_after(plan, step, step.end_owner),
      hand_count,
      between(edges, starts[lane], ends[lane]),
      states.after(),
    )
  } by {
    no_later_takers(plan, step, state_in(before, pools, lane), states.after())
  }

  for at in reverse 0..owner_count {
    invariant every lane in 0..count {
      starts[lane] <= ends[lane]
        and ends[lane] + takers_before(can_take, at, lane) == starts[lane + 1]
    }

    invariant every lane in 0..count {
      are_moves(
        plan,
        step,
        state_in(before, pools, lane),
        hand_after(plan, step, step.first_owner + at),
        hand_count,
        between(edges, starts[lane], ends[lane]),
        states.after(),
      )
    }

    owner = step.first_owner + at
    lanes = can_take[at] & real_lanes
    prove every lane in 0..row_size {
      has_bit(lanes, lane) == (lane < count and has_bit(can_take[at], lane))
    }

    prove every lane in 0..count {
      takers_before(can_take, at + 1, lane)
        == takers_before(can_take, at, lane) + Int(has_bit(lanes, lane))
    }

    spec (was, was_ends, was_next) = (edges, ends, states.after())
    if lanes != 0 {
      moves.take_card(plan, step, owner, before, pools, passed, edit after)
      seats = [i32(plan.owners[owner].seat); row_size]
      add_edges(step, count, lanes, starts, seats, pools, after, edit ends, edit states, edit edges)
    }

    prove every lane in 0..count {
      are_moves(
        plan,
        step,
        state_in(before, pools, lane),
        hand_after(plan, step, owner),
        hand_count,
        between(edges, starts[lane], ends[lane]),
        states.after(),
      )
    } by {
      prove is_verdict(
        plan,
        step,
        state_in(before, pools, lane),
        owner,
        has_bit(can_take[at], lane),
      )
      taker_is_added(
        plan,
        step,
        state_in(before, pools, lane),
        owner,
        has_bit(lanes, lane),
        lane_of(after, lane),
        between(was, starts[lane], was_ends[lane]),
        was_next,
        between(edges, starts[lane], ends[lane]),
        states.after(),
      )
    }
  }

  prove every lane in 0..count {
    are_all_moves(
      plan,
      step,
      state_in(before, pools, lane),
      between(edges, starts[lane], starts[lane + 1]),
      states.after(),
    )
  } by {
    takers_are_all(
      plan,
      step,
      state_in(before, pools, lane),
      between(edges, starts[lane], ends[lane]),
      states.after(),
    )
  }

  starts
}

inline fn count_takers(can_take: [u16; 64], owner_count: Size) -> Counts {
  require owner_count <= 64
  claim every lane in 0..row_size { result[lane] == takers_before(can_take, owner_count, lane) }

  var counts = [i32(0); row_size]
  for at in 0..owner_count {
    for lane in 0..row_size { counts[lane] += i32((can_take[at] >> lane) & 1) }
  }

  counts
}

// Makes room for each lane's edges.
inline fn make_room(count: Size, edge_counts: Counts, edit edges: List<Edge>) -> Starts {
  require count <= row_size
  claim (old edges).is_prefix_of(edges), are_starts(result, count, (old edges).size, edges.size)
  claim every lane in 0..count { result[lane + 1] == result[lane] + edge_counts[lane] }

  var starts = [u32(edges.size); row_size + 1], end = u32(edges.size)
  for lane in 0..count {
    invariant are_starts(starts, lane, edges.size, end)
    invariant every done in 0..lane { starts[done + 1] == starts[done] + edge_counts[done] }

    end += u32(edge_counts[lane])
    starts[lane + 1] = end
  }

  edges.grow_to(end, Edge {})
  starts
}

// Adds an edge to each lane whose bit is set, which leads to that lane's state in `after`.
inline fn add_edges(
  step: Step,
  count: Size,
  lanes: u16,
  starts: Starts,
  shares: Counts,
  pools: Counts,
  after: [Row],
  edit ends: Starts,
  edit states: States,
  edit edges: [Edge],
) {
  proved require are_starts(starts, count, starts[0], edges.size)
  proved require every lane in 0..row_size {
    if lane < count {
      starts[lane] <= ends[lane] and ends[lane] + Int(has_bit(lanes, lane)) <= starts[lane + 1]
    } else {
      not has_bit(lanes, lane)
    }
  }

  claim states.before() == (old states).before(), (old states).after().is_prefix_of(states.after())
  claim every at in 0..starts[0] { edges[at] == (old edges)[at] }
  claim every lane in 0..count { ends[lane] == (old ends)[lane] + Int(has_bit(lanes, lane)) }
  claim every lane in 0..count {
    is_extended(
      step,
      between(old edges, starts[lane], (old ends)[lane]),
      has_bit(lanes, lane),
      shares[lane],
      pools[lane],
      lane_of(after, lane),
      between(edges, starts[lane], ends[lane]),
      states.after(),
    )
  }

  states.make_room()
  var rest = lanes
  while rest != 0 {
    invariant every each in 0..row_size { not has_bit(rest, each) or has_bit(lanes, each) }
    invariant every each in 0..count {
      every at in starts[each]..ends[each] { edges[at] == (old edges)[at] }
    }

    invariant every each in 0..count {
      if has_bit(lanes, each) and not has_bit(rest, each) {
        is_entry(
          step,
          edges[ends[each]],
          ends[each] == starts[each],
          shares[each],
          pools[each],
          lane_of(after, each),
          states.after(),
        )
      }
    }

    decreases rest

    proof lowest_lane(rest)
    lane = rest.trailing_zeros()
    rest &= rest - 1

    (share, pool) = (u8(shares[lane]), u8(pools[lane]))
    target = states.add(after, lane, if step.closes_group { 0 } else { pool - share })
    edges[ends[lane]] = Edge { target, share, pool, opens_node: ends[lane] == starts[lane] }
  }

  prove every lane in 0..count {
    is_extended(
      step,
      between(old edges, starts[lane], ends[lane]),
      has_bit(lanes, lane),
      shares[lane],
      pools[lane],
      lane_of(after, lane),
      between(edges, starts[lane], ends[lane] + Int(has_bit(lanes, lane))),
      states.after(),
    )
  }

  for lane in 0..row_size {
    invariant every each in 0..row_size {
      ends[each] == (old ends)[each] + Int(each < lane and has_bit(lanes, each))
    }

    ends[lane] += (lanes >> lane) & 1
  }
}
