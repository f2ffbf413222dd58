// South, in a game of spades, thinks about the other three hands after two tricks.
import deals { Deals, Evidence }
import random
import deals/standard { card, cards, deck, diamonds, spades }

const west = 0
const north = 1
const east = 2
const seats = ["West", "North", "East"]

fn what_south_has_seen() -> Evidence {
  south = cards("AS 9S 4S KH 8H 3H QD 7D 5D 2D JC 6C 3C")
  var evidence = Evidence.new(deck & ~south, [13, 13, 13])

  // South passed two cards to North, and East's bid promised five or six trumps.
  evidence.holds(north, cards("AH KC"))
  evidence.holds_between(east, spades, 5, 6)

  // Everyone follows to the first diamond.
  evidence.play(west, card("AD"))
  evidence.play(north, card("3D"))
  evidence.play(east, card("9D"))

  // East trumps the second, and so has no more.
  evidence.play(west, card("KD"))
  evidence.play(north, card("4D"))
  evidence.play(east, card("2S"))
  evidence.lacks(east, diamonds)
  evidence
}

fn print_odds(fitting: Deals) {
  odds = fitting.odds()
  Console.print("  {seats.map(seat => seat.pad_start(8)).join("")}")
  for name in ["KS", "AH", "QH", "JD"] {
    var line = "{name}"
    for hand in 0..seats.size {
      line.add("{(100.0 * odds.chance(hand, card(name))).to_fixed(1)}%".pad_start(8))
    }

    Console.print(line)
  }
}

fn main() {
  var evidence = what_south_has_seen()
  fitting = Deals.new(evidence)
  Console.print("{fitting.count()} deals fit what South has seen.\n")
  print_odds(fitting)

  var rng = random.new(2027)
  deal = fitting.draw(edit rng)
  Console.print("\nOne of them, at random:")
  for hand, held in deal {
    Console.print("{seats[hand].pad_end(6)}{standard.text(held)}")
  }

  // There are nine trumps out, and East has at least four.
  Console.print("\nCould West have six trumps?")
  evidence.holds_between(west, spades, 6, 6)
  _ = Deals.new(evidence) catch problem {
    Console.print("No: {problem}.")
    return
  }

  Console.print("Yes.")
}
