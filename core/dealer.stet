// Turns indexes into deals, by the quickest way that suits the graph.
//
// One deal is a long chain of lookups, each waiting for the last. So the work is done for many
// deals side by side, a step at a time, and each of those is called a lane.
part proofs/dealer

must only panic explicitly

import random { Rng }
import ./cards { Cards }
import ./cells { block_is_written, cell, deal_in, get, has_lane, is_in_lane, lane_has_deal, put }
import ./graph { Graph }
import ./layout { Layout }
import ./routes { Routes }
import ./uniform { are_drawn, as_ints, more_are_drawn, none_are_drawn, one_more_is_drawn }
import ./walks
import ./proofs/numbering { deal_at, index_has_a_deal }

// A block's scratch space has to fit in the fastest cache.
const block_lanes = 128
const block_seats = 8

// Late in a game there are so few deals that it's quicker to work each one out just once.
const max_listed = 256

pub type Dealer { pub readonly graph: Graph, layout: Layout, shortcut: Shortcut }
  claim @layout.is_for(@graph)
  claim if @shortcut is :listed(listed) { is_listed(@graph, listed) }
  claim if @shortcut is :routes(routes) { routes.are_for(@graph, @layout) }
  claim @shortcut is :walk or @graph.count < 1 << 63

// `listed` has every deal, end to end.
type Shortcut = listed(List<Cards>) | routes(Routes) | walk

spec fn is_listed(graph: Graph, listed: [Cards]) -> Bool {
  opaque
  graph.count <= max_listed
    and listed.size == Int(graph.count) * graph.hand_count()
    and every index in 0..Int(graph.count) {
      deal_in(listed, graph.hand_count(), index) == deal_at(graph, index)
    }
}

// Each of the first lanes has one of the graph's deals.
pub spec fn are_dealt(graph: Graph, deals: [Cards], lanes: Int) -> Bool {
  every lane in 0..lanes { graph.has(deal_in(deals, graph.hand_count(), lane)) }
}

// The indexes of the deals in the first lanes.
pub spec fn indexes_in(graph: Graph, deals: [Cards], lanes: Int) -> [Int] {
  range_list(0, lanes).map(lane => graph.index(deal_in(deals, graph.hand_count(), lane)))
}

pub fn Dealer.new(take graph: Graph) -> Dealer {
  claim identical(result.graph, old graph)

  layout = Layout.new(graph)
  shortcut: Shortcut = match Routes.of(graph, layout) {
    some(routes) if graph.count <= max_listed => :listed(list_deals(routes, layout, graph))
    some(routes) => :routes(routes)
    none => :walk
  }

  Dealer { graph, layout, shortcut }
}

fn list_deals(routes: Routes, layout: Layout, graph: Graph) -> List<Cards> {
  require graph.count <= max_listed
  proved require routes.are_for(graph, layout)
  claim is_listed(graph, result)

  (count, hand_count) = (Int(graph.count), graph.hand_count())
  var deals = List.filled(count * hand_count, Cards(0)), numbers = [u64(0); block_lanes]
  for first in 0..count by block_lanes {
    invariant every index in 0..min(first, count) {
      deal_in(deals, hand_count, index) == deal_at(graph, index)
    }

    lanes = min(count - first, block_lanes)
    for lane in 0..lanes {
      invariant every done in 0..lane { numbers[done] == first + done }

      numbers[lane] = u64(first + lane)
    }

    spec was = deals
    write_on_routes(
      routes,
      layout,
      graph,
      numbers[..lanes],
      edit deals[first * hand_count..(first + lanes) * hand_count],
    )
    proof block_is_written(was, deals, hand_count, first, lanes)
  }

  deals
}

inline fn copy_listed(
  listed: [Cards],
  hand_count: Size,
  drawn: [u64],
  edit deals: [Cards],
  graph: ProofOnly<Graph>,
) {
  proved require is_listed(graph, listed),
    hand_count == graph.hand_count(),
    are_indexes(graph, drawn)
  proved require deals.size == drawn.size * hand_count
  claim every lane, index in drawn { is_in_lane(deals, lane, deal_at(graph, index)) }

  // Most games hide three hands, so that gets a loop that's unrolled.
  if hand_count == 3 {
    copy_each(listed, 3, drawn, edit deals)
  } else {
    copy_each(listed, hand_count, drawn, edit deals)
  }
}

inline fn copy_each(listed: [Cards], hand_count: Size, drawn: [u64], edit deals: [Cards]) {
  proved require deals.size == drawn.size * hand_count
  proved require every index in drawn { index < max_listed and has_lane(listed, hand_count, index) }
  claim every lane, index in drawn {
    every hand in 0..hand_count {
      cell(deals, hand_count, lane, hand) == cell(listed, hand_count, index, hand)
    }
  }

  for lane, index in drawn {
    for hand in 0..hand_count {
      put(edit deals, hand_count, lane, hand, get(listed, hand_count, Int(index), hand))
    }
  }
}

pub fn Dealer.write_at(self, index: i128, edit deal: [Cards]) {
  require 0 <= index < @graph.count
  proved require deal.size == @graph.hand_count()
  claim deal == deal_at(@graph, index)

  if @shortcut is :walk { return write_by_walk(@graph, @layout, index, edit deal) }
  @write_by_shortcut(u64(index), edit deal)
}

pub inline fn Dealer.draw_one(self, edit rng: Rng, edit deal: [Cards]) {
  proved require deal.size == @graph.hand_count()
  claim @graph.has(deal), uniform.is_drawn(@graph.index(deal), @graph.count, old rng, rng)

  if @shortcut is :walk {
    index = uniform.below(edit rng, @graph.count)
    write_by_walk(@graph, @layout, index, edit deal)
    proof index_has_a_deal(@graph, index)
  } else {
    index = uniform.narrow_below(edit rng, u64(@graph.count))
    @write_by_shortcut(index, edit deal)
    proof index_has_a_deal(@graph, index)
  }
}

inline fn Dealer.write_by_shortcut(self, index: u64, edit deal: [Cards]) {
  proved require @shortcut is not :walk, index < @graph.count, deal.size == @graph.hand_count()
  claim deal == deal_at(@graph, index)

  if @shortcut is :listed(listed) {
    copy_listed(listed, deal.size, [index], edit deal, proof_only(@graph))
    proof index_has_a_deal(@graph, index)
  } else if @shortcut is :routes(routes) {
    write_on_route(routes, @layout, @graph, index, edit deal)
  }
}

// Writes deals end to end, which are those that as many calls of `draw_one` would give.
pub simd fn Dealer.draw_many(self, edit rng: Rng, count: Size, edit deals: [Cards]) {
  proved require deals.size == count * @graph.hand_count()
  claim are_dealt(@graph, deals, count)
  claim are_drawn(indexes_in(@graph, deals, count), @graph.count, old rng, rng)

  hand_count = @graph.hand_count()
  var drawn = [u64(0); block_lanes]
  for first in 0..count by block_lanes {
    // The earlier blocks have the deals that single draws would have given.
    invariant are_dealt(@graph, deals, min(first, count))
    invariant are_drawn(indexes_in(@graph, deals, min(first, count)), @graph.count, old rng, rng)

    lanes = min(count - first, block_lanes)
    spec (was, between) = (deals, rng)
    @draw_block(
      edit rng,
      edit drawn[..lanes],
      edit deals[first * hand_count..(first + lanes) * hand_count],
    )
    proof block_is_written(was, deals, hand_count, first, lanes)
    proof indexes_are_added(@graph, was, deals, first, lanes)
    spec added = indexes_in(@graph, deals[first * hand_count..(first + lanes) * hand_count], lanes)
    proof more_are_drawn(indexes_in(@graph, was, first), added, @graph.count, old rng, between, rng)
  }
}

// `drawn` is scratch space, with room for an index for each deal.
inline fn Dealer.draw_block(self, edit rng: Rng, edit drawn: [u64], edit deals: [Cards]) {
  proved require drawn.size <= block_lanes, deals.size == drawn.size * @graph.hand_count()
  claim are_dealt(@graph, deals, drawn.size)
  claim are_drawn(indexes_in(@graph, deals, drawn.size), @graph.count, old rng, rng)

  (lanes, hand_count) = (drawn.size, @graph.hand_count())
  if @shortcut is :walk {
    if @graph.paths.seating.size <= block_seats {
      return draw_by_walks(@graph, @layout, edit rng, lanes, edit deals)
    }

    proof none_are_drawn(@graph.count, rng)
    for lane in 0..lanes {
      invariant are_dealt(@graph, deals, lane)
      invariant are_drawn(indexes_in(@graph, deals, lane), @graph.count, old rng, rng)

      spec (was, between) = (deals, rng)
      @draw_one(edit rng, edit deals[lane * hand_count..(lane + 1) * hand_count])
      proof block_is_written(was, deals, hand_count, lane, 1)
      spec index = @graph.index(deals[lane * hand_count..(lane + 1) * hand_count])
      prove indexes_in(@graph, deals, lane + 1) == indexes_in(@graph, was, lane) + [index]
      proof one_more_is_drawn(
        indexes_in(@graph, was, lane),
        index,
        @graph.count,
        old rng,
        between,
        rng,
      )
    }

    return
  }

  uniform.fill_below(edit rng, u64(@graph.count), edit drawn)
  if @shortcut is :listed(listed) {
    copy_listed(listed, hand_count, drawn, edit deals, proof_only(@graph))
    proof lanes_have_deals(@graph, drawn, deals)
  } else if @shortcut is :routes(routes) {
    write_on_routes(routes, @layout, @graph, drawn, edit deals)
  }

  proof lanes_have_indexes(@graph, as_ints(drawn), deals)
}

// These are the copies of the code for one lane and for a block.
simd fn write_on_route(
  routes: Routes,
  layout: Layout,
  graph: Graph,
  index: u64,
  edit deal: [Cards],
) {
  proved require routes.are_for(graph, layout), index < graph.count, deal.size == graph.hand_count()
  claim deal == deal_at(graph, index)

  routes.write_deals<1>(layout, [index], edit deal, proof_only(graph))
  proof index_has_a_deal(graph, index)
}

simd fn write_on_routes(
  routes: Routes,
  layout: Layout,
  graph: Graph,
  drawn: [u64],
  edit deals: [Cards],
) {
  proved require routes.are_for(graph, layout),
    are_indexes(graph, drawn),
    deals.size == drawn.size * graph.hand_count()
  require drawn.size <= block_lanes
  claim every lane, index in drawn {
    deal_in(deals, graph.hand_count(), lane) == deal_at(graph, index)
  }

  routes.write_deals<block_lanes>(layout, drawn, edit deals, proof_only(graph))
  proof lanes_have_deals(graph, drawn, deals)
}

simd fn write_by_walk(graph: Graph, layout: Layout, index: i128, edit deal: [Cards]) {
  proved require layout.is_for(graph), 0 <= index < graph.count, deal.size == graph.hand_count()
  claim deal == deal_at(graph, index)

  walks.write_deals<64, 1>(graph, layout, [index], edit deal)
  proof index_has_a_deal(graph, index)
}

simd fn draw_by_walks(
  graph: Graph,
  layout: Layout,
  edit rng: Rng,
  lanes: Size,
  edit deals: [Cards],
) {
  require lanes <= block_lanes, graph.paths.seating.size <= block_seats
  proved require layout.is_for(graph), deals.size == lanes * graph.hand_count()
  claim are_dealt(graph, deals, lanes)
  claim are_drawn(indexes_in(graph, deals, lanes), graph.count, old rng, rng)

  var drawn = [i128(0); block_lanes]
  spec var indexes = List<Int>()
  for lane in 0..lanes {
    invariant indexes.size == lane, are_drawn(indexes, graph.count, old rng, rng)

    drawn[lane] = uniform.below(edit rng, graph.count)
    spec indexes = indexes + [Int(drawn[lane])]
  }

  walks.write_deals<block_seats, block_lanes>(graph, layout, drawn[..lanes], edit deals)
  prove every lane in 0..lanes {
    deal_in(deals, graph.hand_count(), lane) == deal_at(graph, indexes[lane])
  } by {
    index_has_a_deal(graph, drawn[lane])
    lane_has_deal(deals, lanes, lane, deal_at(graph, drawn[lane]))
  }
}

spec fn are_indexes(graph: Graph, drawn: [u64]) -> Bool {
  every index in drawn { index < graph.count }
}
