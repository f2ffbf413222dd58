// Counts and samples the hidden hands that fit everything seen in a card game.

pub module

import ./core/cards
import ./core/evidence
import ./core/graph { Graph }

pub type Card = cards.Card
pub type Cards = cards.Cards
pub type Count = cards.Count
pub type Contradiction = evidence.Contradiction
pub type Evidence = evidence.Evidence
pub type Hand = evidence.Hand
pub type Limit = evidence.Limit
pub type TableSize = graph.TableSize
pub type TooLarge = graph.TooLarge

// Many limits that overlap can make the table grow exponentially. This stops it at a few hundred
// MB.
pub const default_max_table_size = 10_000_000

// All the deals that fit some evidence. There's always at least one.
pub type Deals { pub readonly evidence: Evidence, graph: Graph }

// Counts the deals that fit the evidence as it is now. Later changes to it need a new Deals.
pub fn Deals.new(
  take evidence: Evidence,
  max_table_size: TableSize = default_max_table_size,
) -> Deals fails Contradiction | TooLarge {
  claim if succeeds { identical(result.evidence, old evidence) }

  graph = Graph.new(evidence, max_table_size)
  Deals { evidence, graph }
}

pub fn Deals.count(self) -> i128 { @graph.count }
