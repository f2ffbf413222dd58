// Turns indexes into deals, by the quickest way that suits the graph.
//
// One deal is a long chain of lookups, each waiting for the last. So the work is done for many
// deals side by side, a step at a time, and each of those is called a lane.
import random { Rng }
import ./cards { Cards }
import ./graph { Graph }
import ./layout { Layout }
import ./routes { Routes }
import ./uniform
import ./walks

// A block's scratch space has to fit in the fastest cache.
const block_lanes = 128
const block_seats = 8

// Late in a game there are so few deals that it's quicker to work each one out just once.
const max_listed = 256

pub type Dealer { pub readonly graph: Graph, layout: Layout, shortcut: Shortcut }
  claim @layout.is_for(@graph)

// `listed` has every deal, end to end.
type Shortcut = listed(List<Cards>) | routes(Routes) | walk

pub fn Dealer.new(take graph: Graph) -> Dealer {
  layout = Layout.new(graph)
  shortcut: Shortcut = match Routes.of(graph, layout) {
    some(routes) if graph.count <= max_listed =>
      :listed(list_deals(routes, layout, graph, Int(graph.count), graph.paths.holdings.known.size))
    some(routes) => :routes(routes)
    none => :walk
  }

  Dealer { graph, layout, shortcut }
}

fn list_deals(
  routes: Routes,
  layout: Layout,
  graph: Graph,
  count: Size,
  hands: Size,
) -> List<Cards> {
  var deals = List.filled(count * hands, Cards(0)), numbers = [u64(0); block_lanes]
  for first in 0..count by block_lanes {
    lanes = min(count - first, block_lanes)
    for lane in 0..lanes { numbers[lane] = u64(first + lane) }
    edit block = deals[first * hands..(first + lanes) * hands]
    write_on_routes(routes, layout, graph, numbers[..lanes], edit block)
  }

  deals
}

inline fn copy_listed(listed: [Cards], hands: Size, drawn: [u64], edit deals: [Cards]) {
  // Most games hide three hands, so that gets a loop that's unrolled.
  if hands == 3 {
    copy_each(listed, 3, drawn, edit deals)
  } else {
    copy_each(listed, hands, drawn, edit deals)
  }
}

inline fn copy_each(listed: [Cards], hands: Size, drawn: [u64], edit deals: [Cards]) {
  for lane, index in drawn {
    for hand in 0..hands {
      deals[lane * hands + hand] = listed[Int(index) * hands + hand]
    }
  }
}

pub fn Dealer.write_at(self, index: i128, edit deal: [Cards]) {
  require 0 <= index < @graph.count, deal.size == @graph.paths.holdings.known.size

  match @shortcut {
    :listed(listed) => deal.copy_from(listed.chunk(Int(index), deal.size))
    :routes(routes) => write_on_route(routes, @layout, @graph, u64(index), edit deal)
    :walk => write_by_walk(@graph, @layout, index, edit deal)
  }
}

pub inline fn Dealer.draw_one(self, edit rng: Rng, edit deal: [Cards]) {
  if @shortcut is :walk {
    return write_by_walk(@graph, @layout, uniform.below(edit rng, @graph.count), edit deal)
  }

  index = uniform.narrow_below(edit rng, u64(@graph.count))
  if @shortcut is :listed(listed) {
    copy_listed(listed, deal.size, [index], edit deal)
  } else if @shortcut is :routes(routes) {
    write_on_route(routes, @layout, @graph, index, edit deal)
  }
}

// Writes deals end to end, which are those that as many calls of `draw_one` would give.
pub simd fn Dealer.draw_many(self, edit rng: Rng, count: Size, edit deals: [Cards]) {
  require deals.size == count * @graph.paths.holdings.known.size

  hands = @graph.paths.holdings.known.size
  var drawn = [u64(0); block_lanes]
  for first in 0..count by block_lanes {
    lanes = min(count - first, block_lanes)
    edit block = deals[first * hands..(first + lanes) * hands]
    if @shortcut is not :walk {
      uniform.fill_below(edit rng, u64(@graph.count), edit drawn[..lanes])
    }

    match @shortcut {
      :listed(listed) => copy_listed(listed, hands, drawn[..lanes], edit block)
      :routes(routes) => write_on_routes(routes, @layout, @graph, drawn[..lanes], edit block)
      :walk if @graph.paths.hands.size <= block_seats =>
        draw_by_walks(@graph, @layout, edit rng, lanes, edit block)
      :walk => {
        for lane in 0..lanes { @draw_one(edit rng, edit block.chunk(lane, hands)) }
      }
    }
  }
}

// These are the copies of the code for one lane and for a block.
simd fn write_on_route(
  routes: Routes,
  layout: Layout,
  graph: Graph,
  index: u64,
  edit deal: [Cards],
) {
  routes.write_deals<1>(layout, [index], proof_only(graph), edit deal)
}

simd fn write_on_routes(
  routes: Routes,
  layout: Layout,
  graph: Graph,
  drawn: [u64],
  edit deals: [Cards],
) {
  routes.write_deals<block_lanes>(layout, drawn, proof_only(graph), edit deals)
}

simd fn write_by_walk(graph: Graph, layout: Layout, index: i128, edit deal: [Cards]) {
  proved require layout.is_for(graph), 0 <= index < graph.count

  walks.write_deals<64, 1>(graph, layout, [index], edit deal)
}

simd fn draw_by_walks(
  graph: Graph,
  layout: Layout,
  edit rng: Rng,
  lanes: Size,
  edit deals: [Cards],
) {
  proved require layout.is_for(graph)

  var drawn = [i128(0); block_lanes]
  for lane in 0..lanes {
    invariant every done in 0..lane { 0 <= drawn[done] < graph.count }

    drawn[lane] = uniform.below(edit rng, graph.count)
  }

  walks.write_deals<block_seats, block_lanes>(graph, layout, drawn[..lanes], edit deals)
}
