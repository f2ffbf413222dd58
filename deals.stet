// Counts and samples the hidden hands that fit everything seen in a card game.

pub module

import ./core/cards
import ./core/evidence

pub type Card = cards.Card
pub type Cards = cards.Cards
pub type Count = cards.Count
pub type Contradiction = evidence.Contradiction
pub type Evidence = evidence.Evidence
pub type Hand = evidence.Hand
pub type Limit = evidence.Limit
