// One way to number the standard deck of 52 cards, with names such as QS and TH. Nothing else in
// the package depends on it, so a game that has its own numbering can keep that.

pub module

import ./deals { Card, Cards, Scale }

// A card's number is 13 times its suit's position here, plus its rank's.
const suit_letters = "CDHS"
const rank_letters = "23456789TJQKA"

pub const clubs: Cards = 0x1fff
pub const diamonds: Cards = clubs << 13
pub const hearts: Cards = clubs << 26
pub const spades: Cards = clubs << 39
pub const deck: Cards = clubs | diamonds | hearts | spades

// An ace is worth 4, a king 3, a queen 2 and a jack 1.
pub const high_card_points: Scale = Scale.new(List.filled_by(52, card => max(card % 13 - 8, 0)))

pub type NameError = not_a_card(Text) | repeated(Text)

NameError is Shown {
  fn text(self) -> Text {
    match self {
      :not_a_card(name) => "{name} isn't the name of a card, such as QS or TH"
      :repeated(name) => "{name} is listed twice"
    }
  }
}

// Reads a card's name, which is its rank and then its suit.
pub fn card(name: Str) -> Card fails NameError {
  [rank_letter, suit_letter] = name.bytes else fail :not_a_card(name)
  rank = rank_letters.bytes.find(rank_letter) else fail :not_a_card(name)
  suit = suit_letters.bytes.find(suit_letter) else fail :not_a_card(name)
  13 * suit + rank
}

// Reads names that are separated by spaces. One that's repeated is probably a slip for another
// card.
pub fn cards(names: Str) -> Cards fails NameError {
  var found: Cards = 0
  for name in names.words() {
    one = u64(1) << card(name)
    if found & one != 0 { fail :repeated(name) }
    found |= one
  }

  found
}

// Lists the cards' names, from the ace of spades down.
pub fn text(set: Cards) -> Text {
  require set & ~deck == 0

  var names = List<Text>()
  for number in reverse 0..52 {
    if (set >> number) & 1 == 0 { continue }
    names.push("{Char(rank_letters[number % 13])}{Char(suit_letters[number / 13])}")
  }

  names.join(" ")
}
