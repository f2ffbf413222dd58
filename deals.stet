// Counts and samples the hidden hands that fit everything seen in a card game.

pub module

import random { Rng }
import ./core/cards
import ./core/cells
import ./core/dealer { Dealer, indexes_in }
import ./core/evidence { have_clash, have_point_clash }
import ./core/explore
import ./core/graph { Graph }
import ./core/indexes
import ./core/odds
import ./core/scales
import ./core/uniform { are_drawn, is_drawn }
import ./core/proofs/numbering { deal_at, deal_has_an_index, index_has_a_deal }

pub type Card = cards.Card
pub type Cards = cards.Cards
pub type Count = cards.Count
pub type Contradiction = evidence.Contradiction
pub type DealCount = graph.DealCount
pub type Evidence = evidence.Evidence
pub type Hand = evidence.Hand
pub type Limit = evidence.Limit
pub type Odds = odds.Odds
pub type PointLimit = evidence.PointLimit
pub type Points = scales.Points
pub type Scale = scales.Scale
pub type TableSize = explore.TableSize
pub type TooLarge = explore.TooLarge
pub type Worth = scales.Worth

// Many limits that overlap can make the table grow exponentially. This stops it at a few hundred
// MB.
pub const default_max_table_size = 10_000_000

// All the deals that fit some evidence. There's always at least one.
pub type Deals { pub readonly evidence: Evidence, dealer: Dealer }
  claim @dealer.graph.hand_count() == @evidence.hands.size
  claim every deal: List<Cards> { @dealer.graph.has(deal) == @evidence.fits(deal) }

// Counts the deals that fit the evidence as it is now. Later changes to it need a new Deals.
pub fn Deals.new(
  take evidence: Evidence,
  max_table_size: TableSize = default_max_table_size,
) -> Deals fails Contradiction | TooLarge {
  claim if succeeds { identical(result.evidence, old evidence) }
  claim if succeeds { result.evidence.fits(result.numbered(0)) }
  claim if fails Contradiction(_) {
    every deal: List<Cards> { not (old evidence).fits(deal) }
  }

  claim if have_clash((old evidence).limits) { fails Contradiction(_) }
  claim if have_point_clash((old evidence).point_limits) { fails Contradiction(_) }

  dealer = Dealer.new(Graph.new(evidence, max_table_size))
  proof index_has_a_deal(dealer.graph, 0)
  Deals { evidence, dealer }
}

pub fn Deals.count(self) -> DealCount { @dealer.graph.count }

// Works out the odds of every card in every hand at once, so keep the result if you need several.
pub fn Deals.odds(self) -> Odds {
  claim result.total == @count(),
    every hand in 0..@evidence.hands.size {
      every card in 0..64 { result.ways(hand, card) == @count_with(hand, card) }
    }

  odds.of(@dealer.graph)
}

// Returns the deal that has this index, as a set of cards for each hand.
pub fn Deals.at(self, index: i128) -> List<Cards> {
  require 0 <= index < @count()
  claim result.size == @evidence.hands.size
  claim @evidence.fits(result), result == @numbered(index), @number_of(result) == index

  var deal = List.filled(@evidence.hands.size, Cards(0))
  @dealer.write_at(index, edit deal)
  proof index_has_a_deal(@dealer.graph, index)
  deal
}

// Returns one of the deals, each equally likely.
pub fn Deals.draw(self, edit rng: Rng) -> List<Cards> {
  claim result.size == @evidence.hands.size
  claim @evidence.fits(result), is_drawn(@number_of(result), @count(), old rng, rng)

  var deal = List.filled(@evidence.hands.size, Cards(0))
  @draw_into(edit rng, edit deal)
  deal
}

// Like `draw`, but overwrites a deal that you already have, and so doesn't allocate.
pub fn Deals.draw_into(self, edit rng: Rng, edit deal: [Cards]) {
  require deal.size == @evidence.hands.size
  claim @evidence.fits(deal), is_drawn(@number_of(deal), @count(), old rng, rng)
  claim never allocates

  @dealer.draw_one(edit rng, edit deal)
}

// Fills `deals` with deals, end to end, so that `deals.chunks(hand_count)` has each one. They're
// the deals that as many calls of `draw` would return, but this is about twice as fast.
pub fn Deals.draw_many(self, edit rng: Rng, edit deals: [Cards]) {
  require deals.is_empty() or deals.size % @evidence.hands.size == 0
  claim if not deals.is_empty() {
    every deal in deals.chunks(@evidence.hands.size) { @evidence.fits(deal) }
  }

  claim if deals.is_empty() {
    rng == old rng
  } else {
    are_drawn(
      deals.chunks(@evidence.hands.size).map(deal => @number_of(deal)),
      @count(),
      old rng,
      rng,
    )
  }

  claim never allocates

  if deals.is_empty() { return }
  @dealer.draw_many(edit rng, deals.size / @evidence.hands.size, edit deals)
  proof cells.chunks_are_lanes(deals, @evidence.hands.size, deals.size / @evidence.hands.size)
  prove deals.chunks(@evidence.hands.size).map(deal => @number_of(deal))
    == indexes_in(@dealer.graph, deals, deals.size / @evidence.hands.size)
}

// Returns a deal's index, or none if the deal doesn't fit the evidence.
pub fn Deals.index_of(self, deal: [Cards]) -> i128? {
  claim (result is not none) == @evidence.fits(deal)
  claim if result is some(index) {
    index == @number_of(deal) and 0 <= index < @count() and @numbered(index) == deal
  }

  if not @evidence.allows(deal) { return none }
  proof deal_has_an_index(@dealer.graph, deal)
  indexes.index_of(@dealer.graph, deal)
}

// What `at` and `index_of` return, for proofs.
pub spec fn Deals.numbered(self, index: Int) -> [Cards] { deal_at(@dealer.graph, index) }

pub spec fn Deals.number_of(self, deal: [Cards]) -> Int { @dealer.graph.index(deal) }

// The number of indexes whose deals have the card in the hand.
pub spec fn Deals.count_with(self, hand: Size, card: Card) -> Int {
  odds.deals_with(@dealer.graph, hand, card, Int(@count()))
}
