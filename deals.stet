// Counts and samples the hidden hands that fit everything seen in a card game.

pub module

import random { Rng }
import ./core/cards
import ./core/evidence
import ./core/explore
import ./core/graph { Graph }
import ./core/indexes
import ./core/layout { Layout }
import ./core/odds
import ./core/routes { Routes }
import ./core/uniform

pub type Card = cards.Card
pub type Cards = cards.Cards
pub type Count = cards.Count
pub type Contradiction = evidence.Contradiction
pub type Evidence = evidence.Evidence
pub type Hand = evidence.Hand
pub type Limit = evidence.Limit
pub type Odds = odds.Odds
pub type TableSize = explore.TableSize
pub type TooLarge = explore.TooLarge

// Many limits that overlap can make the table grow exponentially. This stops it at a few hundred
// MB.
pub const default_max_table_size = 10_000_000

// All the deals that fit some evidence. There's always at least one.
pub type Deals {
  pub readonly evidence: Evidence,
  graph: Graph,
  layout: Layout,
  routes: Routes?,
  narrow_count: Int,
}

// Counts the deals that fit the evidence as it is now. Later changes to it need a new Deals.
pub fn Deals.new(
  take evidence: Evidence,
  max_table_size: TableSize = default_max_table_size,
) -> Deals fails Contradiction | TooLarge {
  claim if succeeds { identical(result.evidence, old evidence) }

  graph = Graph.new(evidence, max_table_size)
  layout = Layout.new(graph)
  routes = Routes.of(graph, layout)
  Deals { evidence, graph, layout, routes, narrow_count: Int.of(graph.count) else 0 }
}

pub fn Deals.count(self) -> i128 { @graph.count }

// Works out the odds of every card in every hand at once, so keep the result if you need several.
pub fn Deals.odds(self) -> Odds { odds.of(@graph) }

// Returns the deal that has this index, as a set of cards for each hand.
pub fn Deals.at(self, index: i128) -> List<Cards> {
  require 0 <= index < @count()
  claim @evidence.fits(result)

  var deal = List.filled(@evidence.hands.size, Cards(0))
  @write_at(index, edit deal)

  // The graph isn't proved right, and a player that was given a false deal would never notice.
  if not @evidence.allows(deal) { panic("an index led to a deal that doesn't fit") }
  deal
}

// Returns one of the deals, each equally likely.
pub fn Deals.draw(self, edit rng: Rng) -> List<Cards> {
  tested claim @evidence.fits(result)

  var deal = List.filled(@evidence.hands.size, Cards(0))
  @draw_into(edit rng, edit deal)
  deal
}

// Like `draw`, but overwrites a deal that you already have, and so doesn't allocate.
pub inline fn Deals.draw_into(self, edit rng: Rng, edit deal: [Cards]) {
  require deal.size == @evidence.hands.size
  tested claim @evidence.fits(deal)
  claim never allocates

  if @narrow_count > 0 {
    @write_narrow(uniform.narrow_below(edit rng, u64(@narrow_count)), edit deal)
  } else {
    @write_at(uniform.below(edit rng, @count()), edit deal)
  }
}

inline fn Deals.write_narrow(self, index: u64, edit deal: [Cards]) {
  match @routes {
    some(routes) if deal.size == 3 => routes.write_three_hands(@layout, index, edit deal)
    some(routes) => routes.write_deal(@layout, index, edit deal)
    none => indexes.write_deal(@graph, @layout, index, edit deal)
  }
}

fn Deals.write_at(self, index: i128, edit deal: [Cards]) {
  if @narrow_count > 0 { return @write_narrow(u64(index), edit deal) }
  match @routes {
    some(routes) => routes.write_wide_deal(@layout, index, edit deal)
    none => indexes.write_deal(@graph, @layout, index, edit deal)
  }
}

// Returns a deal's index, or none if the deal doesn't fit the evidence.
pub fn Deals.index_of(self, deal: [Cards]) -> i128? {
  claim (result is not none) == @evidence.fits(deal)

  if not @evidence.allows(deal) { return none }
  indexes.index_of(@graph, deal)
}
