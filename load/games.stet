// Deals games at random and plays them legally, recording what one player sees.
import deals { Cards, Evidence }
import random { Rng }
import deals/standard { clubs, deck, diamonds, hearts, spades }

// `times` is how many games of the kind are in the load.
pub table Game | times: Int {
  hearts       | 100
  spades       | 100
  bridge_three | 100
  bridge_four  | 20
  oh_hell      | 10
  clue         | 20
}

const suits = [clubs, diamonds, hearts, spades]
const aces: Cards = 0x8_0040_0200_1000
const kings: Cards = aces >> 1

// Clue's suspects, weapons and rooms.
const clue_kinds: [Cards; 3] = [0x3f, 0xfc0, 0x1f_f000]

// Plays one game, and calls `think` at every turn. The hidden hands come first in each deal, and
// the player's own comes last.
pub fn play<E>(game: Game, edit rng: Rng, think: fn(Evidence) fails E) {
  if game is :clue { return play_clue(edit rng, think) }
  sizes: List<Int> = if game is :oh_hell { [7, 7, 7, 7, 7, 10, 7] } else { [13, 13, 13, 13] }
  hidden = if game is :bridge_four { sizes.size } else { sizes.size - 1 }
  var hands = shuffle_and_deal(edit rng, deck, sizes)
  var evidence = Evidence.new(hands[..hidden].sum(), sizes[..hidden])
  seats: List<Int> = if game is :oh_hell { [0, 1, 2, 3, 4, 6] } else { [0, 1, 2, 3] }
  for hand in seats.filter(seat => seat < hidden) {
    promised: List<Cards> = match game {
      :hearts | :clue => []
      :spades | :oh_hell => [spades]
      :bridge_three | :bridge_four => [clubs, diamonds, hearts, spades, aces, kings]
    }

    for cards in promised {
      width = 1 + rng.below(3)
      at_least = max((hands[hand] & cards).count_ones() - rng.below(width), 0)
      evidence.holds_between(hand, cards, at_least, at_least + width - 1)
    }
  }

  if game is :hearts {
    hand = rng.below(3)
    evidence.holds(hand, shuffle_and_deal(edit rng, hands[hand], [3])[0])
  }

  play_tricks(edit rng, hands, seats, if game is :hearts { 0 } else { spades }, evidence, think)
}

fn play_tricks<E>(
  edit rng: Rng,
  take hands: List<Cards>,
  seats: [Int],
  trumps: Cards,
  take evidence: Evidence,
  think: fn(Evidence) fails E,
) {
  var leader = rng.below(seats.size)
  while hands[seats[0]] != 0 {
    var led = deck, best = 0, winner = leader
    for turn in 0..seats.size {
      hand = seats[(leader + turn) % seats.size]
      follows = hands[hand] & led != 0
      card = any_card(edit rng, if follows { hands[hand] & led } else { hands[hand] })
      hands[hand] &= ~(u64(1) << card)
      if hand < evidence.hands.size {
        if not follows { evidence.lacks(hand, led) }
        evidence.play(hand, card)
      }

      if turn == 0 { led = suits[card / 13] }
      strength = if suits[card / 13] == trumps { 64 + card } else if follows { card } else { -1 }
      if turn == 0 or strength > best { (best, winner) = (strength, (leader + turn) % seats.size) }
      think(evidence)
    }

    leader = winner
  }
}

// Hands 0 to 4 are the other players', and hand 5 is the envelope.
fn play_clue<E>(edit rng: Rng, think: fn(Evidence) fails E) {
  envelope = one_of_each_kind(edit rng)
  players = shuffle_and_deal(edit rng, clue_kinds[..].sum() & ~envelope, [3; 6])
  var evidence = Evidence.new(players[..5].sum() | envelope, [3; 6])
  for kind in clue_kinds { evidence.holds_between(5, kind, 1, 1) }

  for turn in 0..30 {
    suggestion = one_of_each_kind(edit rng)
    for after in 1..6 {
      asked = (turn + after) % 6
      can_show = players[asked] & suggestion != 0
      if asked < 5 {
        if can_show {
          evidence.holds_between(asked, suggestion, 1, 3)
        } else {
          evidence.lacks(asked, suggestion)
        }
      }

      if can_show { break }
    }

    think(evidence)
  }
}

fn one_of_each_kind(edit rng: Rng) -> Cards {
  var cards: Cards = 0
  for kind in clue_kinds { cards |= u64(1) << any_card(edit rng, kind) }
  cards
}

fn shuffle_and_deal(edit rng: Rng, cards: Cards, sizes: [Int]) -> List<Cards> {
  var rest = cards, hands = List.filled(sizes.size, Cards(0))
  for hand, size in sizes {
    for _ in 0..size {
      hands[hand] |= u64(1) << any_card(edit rng, rest)
      rest &= ~hands[hand]
    }
  }

  hands
}

fn any_card(edit rng: Rng, cards: Cards) -> Int {
  var rest = cards
  for _ in 0..rng.below(cards.count_ones()) { rest &= rest - 1 }
  rest.trailing_zeros()
}
