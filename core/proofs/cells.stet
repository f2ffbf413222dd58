part of cells

pub proof fn lane_has_deal(deals: [Cards], lanes: Int, lane: Int, deal: [Cards]) {
  require 0 <= lane < lanes, deals.size == lanes * deal.size
  claim is_in_lane(deals, lane, deal) == (deal_in(deals, deal.size, lane) == deal)
}

pub proof fn chunks_are_lanes(deals: [Cards], hand_count: Size, lanes: Size) {
  require hand_count > 0, deals.size == lanes * hand_count, deals.size <= Size.max_items()

  chunks = deals.chunks(hand_count).remaining()
  claim chunks.size == lanes
  claim every lane in 0..lanes { chunks[lane] == deal_in(deals, hand_count, lane) }

  chunks_are_full(deals, hand_count, lanes)
}

proof fn chunks_are_full(deals: [Cards], hand_count: Size, lanes: Size) {
  require hand_count > 0, deals.size == lanes * hand_count, deals.size <= Size.max_items()
  claim every chunk in deals.chunks(hand_count).remaining() { chunk.size == hand_count }
  decreases lanes

  if lanes > 0 { chunks_are_full(deals[hand_count..], hand_count, lanes - 1) }
}

// Writing a block of lanes leaves the earlier ones as they were.
pub proof fn block_is_written(
  was: [Cards],
  now: [Cards],
  hand_count: Size,
  first: Size,
  lanes: Size,
) {
  (start, end) = (first * hand_count, (first + lanes) * hand_count)

  require start <= end <= now.size,
    was.size == now.size,
    every at in 0..start { now[at] == was[at] }

  claim every lane in 0..first {
    deal_in(now, hand_count, lane) == deal_in(was, hand_count, lane)
  }

  claim every lane in first..first + lanes {
    deal_in(now, hand_count, lane) == deal_in(now[start..end], hand_count, lane - first)
  }
}
