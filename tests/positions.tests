// The sets of cards and the positions that several files of tests start from.
import deals { Cards, Evidence, Scale }
import deals/standard { cards, clubs, deck, diamonds, hearts, spades }

pub const suits = [clubs, diamonds, hearts, spades]
pub const aces: Cards = 0x8_0040_0200_1000
pub const kings: Cards = aces >> 1
pub const queens: Cards = aces >> 2

// Card n is worth n.
pub const by_number: Scale = Scale.new([0, 1, 2, 3, 4, 5])

// These are cards 0 to 5.
pub fn two_hands_of_three() -> Evidence { Evidence.new(0b11_1111, [3, 3]) }

pub const my_bridge_hand = "AS 9S 4S KH 8H 3H QD 7D 5D 2D JC 6C 3C"

// Three hands share the 39 cards that I don't hold.
pub fn bridge_position() -> Evidence { Evidence.new(deck & ~cards(my_bridge_hand), [13, 13, 13]) }

pub fn four_hands() -> Evidence { Evidence.new(deck, [13, 13, 13, 13]) }

// Gives each hand 2 to 5 of every suit.
pub fn balanced(take evidence: Evidence) -> Evidence {
  for hand in 0..evidence.hands.size {
    for suit in suits { evidence.holds_between(hand, suit, 2, 5) }
  }

  evidence
}
