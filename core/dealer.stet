// Turns indexes into deals, by the quickest way that suits the graph.
//
// One deal is a long chain of lookups, each waiting for the last. So the work is done for many
// deals side by side, a step at a time, and each of those is called a lane.
import random { Rng }
import ./cards { Cards }
import ./graph { Graph }
import ./indexes
import ./layout { Layout }
import ./routes { Routes }
import ./uniform

// A block's scratch space has to fit in the fastest cache.
const block_lanes = 128
const block_seats = 8

pub type Dealer { pub readonly graph: Graph, layout: Layout, shortcut: Shortcut }

type Shortcut = walk | routes(Routes)

pub fn Dealer.new(take graph: Graph) -> Dealer {
  layout = Layout.new(graph)
  shortcut: Shortcut = if Routes.of(graph, layout) is some(routes) {
    :routes(routes)
  } else {
    :walk
  }

  Dealer { graph, layout, shortcut }
}

pub simd fn Dealer.write_at(self, index: i128, edit deal: [Cards]) {
  require 0 <= index < @graph.count, deal.size == @graph.known.size

  match @shortcut {
    :routes(routes) => routes.write_deals<1>(@layout, [u64(index)], edit deal)
    :walk => indexes.write_deals<64, 1>(@graph, @layout, [index], edit deal)
  }
}

pub inline fn Dealer.draw_one(self, edit rng: Rng, edit deal: [Cards]) {
  match @shortcut {
    :routes(routes) =>
      write_on_route(routes, @layout, uniform.narrow_below(edit rng, routes.count), edit deal)
    :walk => @write_at(uniform.below(edit rng, @graph.count), edit deal)
  }
}

simd fn write_on_route(routes: Routes, layout: Layout, index: u64, edit deal: [Cards]) {
  routes.write_deals<1>(layout, [index], edit deal)
}

// Writes deals end to end, which are those that as many calls of `draw_one` would give.
pub simd fn Dealer.draw_many(self, edit rng: Rng, count: Size, edit deals: [Cards]) {
  require deals.size == count * @graph.known.size

  hands = @graph.known.size
  for first in 0..count by block_lanes {
    lanes = min(count - first, block_lanes)
    edit block = deals[first * hands..(first + lanes) * hands]
    match @shortcut {
      :routes(routes) => {
        var drawn = [u64(0); block_lanes]
        uniform.fill_below(edit rng, routes.count, edit drawn[..lanes])
        routes.write_deals<block_lanes>(@layout, drawn[..lanes], edit block)
      }
      :walk if @graph.hands.size <= block_seats => {
        var drawn = [i128(0); block_lanes]
        for edit index in drawn[..lanes] { index = uniform.below(edit rng, @graph.count) }
        indexes.write_deals<block_seats, block_lanes>(@graph, @layout, drawn[..lanes], edit block)
      }
      :walk => {
        for lane in 0..lanes { @draw_one(edit rng, edit block.chunk(lane, hands)) }
      }
    }
  }
}
