part of dealer

proof fn lanes_have_deals(graph: Graph, drawn: [u64], deals: [Cards]) {
  require are_indexes(graph, drawn), deals.size == drawn.size * graph.hand_count()
  require every lane, index in drawn { is_in_lane(deals, lane, deal_at(graph, index)) }
  claim every lane, index in drawn {
    deal_in(deals, graph.hand_count(), lane) == deal_at(graph, index)
  } by {
    index_has_a_deal(graph, index)
  }
}

proof fn lanes_have_indexes(graph: Graph, indexes: [Int], deals: [Cards]) {
  require every lane, index in indexes {
    0 <= index < graph.count and deal_in(deals, graph.hand_count(), lane) == deal_at(graph, index)
  }

  claim are_dealt(graph, deals, indexes.size), indexes_in(graph, deals, indexes.size) == indexes

  prove every index in indexes {
    graph.has(deal_at(graph, index)) and graph.index(deal_at(graph, index)) == index
  } by {
    index_has_a_deal(graph, index)
  }
}

// A block's indexes follow those of the lanes before it.
proof fn indexes_are_added(graph: Graph, was: [Cards], now: [Cards], first: Size, lanes: Size) {
  (start, end) = (first * graph.hand_count(), (first + lanes) * graph.hand_count())

  require start <= end <= now.size,
    was.size == now.size,
    every at in 0..start { now[at] == was[at] }

  claim indexes_in(graph, now, first + lanes)
    == indexes_in(graph, was, first) + indexes_in(graph, now[start..end], lanes)
}
