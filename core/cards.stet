// Cards, and sets of them. What a card's number means is up to the game.
part proofs/cards

pub type Card = Int where 0 <= it < 64

// A set of cards, in which card n is bit n.
pub type Cards = u64

// A number of cards.
pub type Count = Int where 0 <= it <= 64

// The same, for tables that have many.
pub type SmallCount = u8 where it <= 64

// A position in a word.
pub type Shift = u8 where it < 64

pub fn only(card: Card) -> Cards { u64(1) << card }

pub fn has(cards: Cards, card: Card) -> Bool { (cards >> card) & 1 == 1 }

pub fn lowest(cards: Cards) -> Card {
  require cards != 0

  cards.trailing_zeros()
}
