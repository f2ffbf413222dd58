part of cells

pub proof fn lane_has_deal(deals: [Cards], lanes: Int, lane: Int, deal: [Cards]) {
  require 0 <= lane < lanes, deals.size == lanes * deal.size
  claim is_in_lane(deals, lane, deal) == (deal_in(deals, deal.size, lane) == deal)
}

pub proof fn chunks_are_lanes(deals: [Cards], hands: Size, lanes: Size) {
  require hands > 0, deals.size == lanes * hands, deals.size <= Size.max_items()

  chunks = deals.chunks(hands).remaining()
  claim chunks.size == lanes
  claim every lane in 0..lanes { chunks[lane] == deal_in(deals, hands, lane) }

  chunks_are_full(deals, hands, lanes)
}

proof fn chunks_are_full(deals: [Cards], hands: Size, lanes: Size) {
  require hands > 0, deals.size == lanes * hands, deals.size <= Size.max_items()
  claim every chunk in deals.chunks(hands).remaining() { chunk.size == hands }
  decreases lanes

  if lanes > 0 { chunks_are_full(deals[hands..], hands, lanes - 1) }
}

// Writing a block of lanes leaves the earlier ones as they were.
pub proof fn block_is_written(was: [Cards], now: [Cards], hands: Size, first: Size, lanes: Size) {
  (start, end) = (first * hands, (first + lanes) * hands)

  require start <= end <= now.size,
    was.size == now.size,
    every at in 0..start { now[at] == was[at] }

  claim every lane in 0..first { deal_in(now, hands, lane) == deal_in(was, hands, lane) }
  claim every lane in first..first + lanes {
    deal_in(now, hands, lane) == deal_in(now[start..end], hands, lane - first)
  }
}
