# deals

A package that counts and samples the hidden hands that fit everything seen in a card game, so that a computer player can imagine its opponents' cards without peeking. It never deals at random and throws failures away. It counts the deals exactly and gives each one an index, so evidence that one deal in a trillion fits is as easy to draw from as any other.

Add it with `stet add PATH/TO/deals games/deals`, and then:

```stet
import random
import games/deals { Deals, Evidence }
import games/deals/standard { card, cards, deck, diamonds, spades }

fn main() {
  // Hands 0, 1 and 2 share the 39 cards that I can't see.
  mine = cards("AS 9S 4S KH 8H 3H QD 7D 5D 2D JC 6C 3C")
  var evidence = Evidence.new(deck & ~mine, [13, 13, 13])

  evidence.holds(1, cards("AH KC"))  // I passed these to hand 1.
  evidence.holds_between(2, spades, 5, 6)  // Hand 2 promised five or six trumps.
  evidence.play(2, card("2S"))  // It trumped a diamond,
  evidence.lacks(2, diamonds)  // and so has none.

  fitting = Deals.new(evidence)  // This fails if no deal fits.
  odds = fitting.odds()
  Console.print("Hand 2 has the KS in {odds.ways(2, card("KS"))} of {fitting.count()} deals.")

  var rng = random.new(1)
  for hand in fitting.draw(edit rng) { Console.print(standard.text(hand)) }
}
```
demo/main.stet is a longer example. To run it, build it with `stet build demo/main.stet -o tmp/demo`.

## The calls
A card is a number from 0 to 63, and a set of cards is a u64 in which card n is bit n. Any numbering works, and the module `standard` has one for the usual 52. A deal is a set for each hidden hand, and a stock or a kitty is a hand too.

| Evidence | What it records |
|-|-|
| `Evidence.new(unseen, hand_sizes)` | The cards that you can't see, and how many each hand has |
| `lacks(hand, cards)` | The hand has none of these |
| `holds(hand, cards)` | The hand has all of these |
| `holds_between(hand, cards, at_least, at_most)` | The hand now has that many of these. For no maximum, pass 64 |
| `play(hand, card)` | The card left the hand face up. Sizes and limits are adjusted for you |
| `receive(hand, card)` | A card that had been seen went into the hand |

| Deals | What it returns |
|-|-|
| `Deals.new(evidence)` | All the deals that fit. Make a new one when the evidence changes |
| `count()` | How many there are, as an i128 |
| `odds()` | Every card's odds: `ways(hand, card)` out of `total` exactly, or `chance(hand, card)` as a float |
| `draw(edit rng)` | One deal, each equally likely. `draw_into(edit rng, edit deal)` reuses a deal's memory |
| `at(index)` | The deal that has this index, from 0 to `count() - 1` |
| `index_of(deal)` | The deal's index, or none if it doesn't fit. `evidence.allows(deal)` only asks if it fits |

A call that meets impossible evidence fails with a `Contradiction`, and changes nothing. Some only show when the facts are put together, in `Deals.new`. That can also fail with `TooLarge`, if 2^127 or more deals fit, or if counting them outgrows its `max_table_size`, which by default allows several hundred MB. It never approximates.

## How it works
Cards that have the same possible owners, and count toward the same limits, form a group. Dealing goes a step at a time, and each step gives one hand its share of one group. All that matters between steps is how many cards have counted toward each hand's size and each limit. Those counts are packed into a state, and dynamic programming finds the number of ways to finish from each state. An index then picks a path through the states, and a choice of cards at each step.

bench/main.stet gave about these times on one core of a Xeon server:

| Position | `Deals.new` | `odds` | Deals drawn a second |
|-|-:|-:|-:|
| Three hidden hands, with voids, passed cards and a bid | 0.04 ms | 0.01 ms | 3,000,000 |
| Four, with a limit on every suit in every hand | 0.4 ms | 0.05 ms | 1,500,000 |
| The same, with limits on aces and kings too | 50 ms | 5 ms | 600,000 |
| 64 cards in four hands, with scattered voids | 5 ms | 1 ms | 1,200,000 |
| Ten poker players, with limits on two | 40 ms | 9 ms | 350,000 |

The table grows exponentially with the number of hands, and of limits that cut across each other. Four hidden hands that each have limits on both suits and ranks can take a second to count, or outgrow the default size.

## How far you can trust it
**Proved**
- Recording a fact keeps exactly the deals that agree with it, so nothing is relaxed and no possible deal is lost. That includes how `play` and `receive` adjust what was known before.
- A fact that's refused leaves the evidence as it was, and `play` refuses a card only if no deal that fits has it in that hand.
- `allows` accepts exactly the deals that fit, and `index_of` returns none for exactly those that don't.
- A deal that fits has each unseen card in exactly one hand, and no other card.
- `draw_into` doesn't allocate.

**Checked on every call**
- Each deal from `at`, `draw` and `draw_into` passes `allows` before you get it. One that didn't would be a panic.

**Only tested**
- The count and the odds are exact, each deal has exactly one index, and `Deals.new` reports a contradiction just when no deal fits. Small random games are compared with a list of every deal. Full-size counts are compared with a plain version and with known figures, and whole games are played to see that the real deal always has an index.
- Draws are uniform, by how often each deal and each range of indexes comes up.
- Calls with valid arguments don't panic.
