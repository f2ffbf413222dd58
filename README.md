# deals

A fair computer card player has to imagine its opponents' hands without peeking. You tell this package what play has revealed, and it counts the deals that fit, gives the exact odds of every card, and draws those deals evenly, usually at millions a second. It never deals at random and throws failures away, so evidence that one deal in a trillion fits is as easy to draw from as any other.

## An example

Add the package to your program with `stet add PATH/TO/deals games/deals`. That can take a few minutes the first time on a machine, and so can your first release, which proves the package's claims again.

In this hand of bridge, the declarer wants to know who has the queen of trumps.

```stet
import random
import games/deals { Deals, Evidence }
import games/deals/standard { card, cards, deck, hearts, high_card_points }

const west = 0
const east = 1

fn main() {
  // I'm South, playing four spades, so I can see my own hand and the dummy.
  mine = cards("AS KS JS TS 4S 8H 3H AD 7D 5D KC 6C 3C")
  dummy = cards("9S 6S 3S QH 7H 5H 2H KD QD 4D AC 7C 2C")
  var evidence = Evidence.new(deck & ~(mine | dummy), [13, 13])

  // West's bid of two hearts promised 10 to 16 points, and five hearts or more.
  evidence.has_points(west, high_card_points, 10, 16)
  evidence.holds_between(west, hearts, 5, 13)

  // West leads the top two hearts. East follows once, and then discards a club.
  evidence.play(west, card("AH"))
  evidence.play(east, card("4H"))
  evidence.play(west, card("KH"))
  evidence.play(east, card("4C"))
  evidence.lacks(east, hearts)

  fitting = Deals.new(evidence)  // This fails if no deal fits.
  with_queen = fitting.odds().ways(west, card("QS"))
  Console.print("West has the queen of spades in {with_queen} of {fitting.count()} deals.")

  var rng = random.new(1)
  deal = fitting.draw(edit rng)
  Console.print("West might hold {standard.text(deal[west])}.")
  Console.print("East would then hold {standard.text(deal[east])}.")
}
```

It prints:

```text
West has the queen of spades in 12376 of 22386 deals.
West might hold 7S 5S JH TH 9H 6H TD 6D 3D QC TC.
East would then hold QS 8S 2S JD 9D 8D 2D JC 9C 8C 5C.
```

Keep one `Evidence` for the whole game, and make a new `Deals` from it whenever you've learned something. demo/main.stet is a longer example, which `stet run demo/main.stet` runs.

## The calls

A card is a number from 0 to 63, and a set of cards is a u64 in which card n is bit n. Any numbering works, and the module `standard` has one for the usual 52. The hidden hands are numbered from 0, and a stock or a kitty is a hand too. A deal is a list that has a set of cards for each hand.

| Evidence | What it records |
|-|-|
| `Evidence.new(unseen, hand_sizes)` | These are the cards that you can't see, and how many each hand has. |
| `lacks(hand, cards)` | The hand has none of these. |
| `holds(hand, cards)` | The hand has all of these. |
| `holds_between(hand, cards, at_least, at_most)` | The hand now has that many of these. For no maximum, use 64. |
| `has_points(hand, scale, at_least, at_most)` | The hand now has that many points. For no maximum, use 2000. |
| `was_dealt_between` and `was_dealt_points` | These take the same arguments, but speak of the hand as it was at `Evidence.new`, whatever it has played since. |
| `play(hand, card)` | The card left the hand face up. Its size and limits are adjusted for you. |
| `receive(hand, card)` | A card that had been seen went into the hand. |

A range of cards or points is called a *limit*. You can record limits in any order, repeat them or narrow them, and get the same answers. A `Scale` says what each card is worth. `standard.high_card_points` is the one for bridge, and `Scale.new(worths)` makes one in which card n is worth `worths[n]`, and any card past the list's end nothing. `scale.worth(card)` and `scale.points(cards)` read one.

| Deals | What it gives |
|-|-|
| `Deals.new(evidence)` | It counts the deals that fit the evidence as it is now. |
| `count()` | This is how many there are, as an i128 that's at least 1. |
| `odds()` | It has every card's odds, as `ways(hand, card)` out of `total`, or as the float `chance(hand, card)`. |
| `draw(edit rng)` | It returns one deal, each equally likely. `draw_into(edit rng, edit deal)` reuses a deal's memory. |
| `draw_many(edit rng, edit deals)` | It fills a list with deals, end to end, and is the quickest way to draw a lot of them. |
| `at(index)` | It returns the deal that has this index, from 0 to `count() - 1`. |
| `index_of(deal)` | It returns the deal's index, or none if the deal doesn't fit. `evidence.allows(deal)` only asks if it fits. |

Impossible evidence fails with a `Contradiction`, which names the card, hand or limit at fault if one is enough to show it. `play` and `holds` refuse a card that the hand is known not to have, and then change nothing. Most other contradictions show when `Deals.new` puts the facts together. NOTES.md has the fine print on what's refused and named, and on cards that change hands.

## Limits of the package

- There can be at most 64 cards, so a game with a larger deck has to number just its unseen ones. A card is worth from 0 to 31 points.
- A card that goes face down from one hidden hand to another can't be recorded.
- `Deals.new` never approximates. It fails with `TooLarge` if 2^127 or more deals fit, as they do for 52 cards in seven even hands.
- It also fails with `TooLarge` if its table outgrows `max_table_size`, which by default allows several hundred MB. The table grows exponentially with the number of hands, and of limits that cut across each other.
- Three hidden bridge hands fit the default table with a range of high-card points and limits on single suits for each. The worst such auction that a search found needs under half of it, and about 0.3 s. The default may be too small for a limit on two suits together, for four hidden hands with points on two of them or limits on both suits and ranks, or for large hands on a scale with many different worths.
- An index only has a meaning for the evidence that it came from. Within a version of the package, the same calls give the same deals. A later version may give another deal for an index or a seed, or need another size of table, so to keep a deal, save its cards.
- A hand, a card, a worth, a limit's end or an index that's out of range panics. So does a list for `draw_many` that doesn't hold a whole number of deals.

## Speed

These are rough times from bench/main.stet, on one core of a Xeon server.

| Position | `Deals.new` | Deals a second by `draw_many` |
|-|-:|-:|
| Three hidden hands, with voids, known cards and a bid | 0.04 ms | 23,000,000 |
| A bridge auction that gives all three points and limits on suits | 7 ms | 5,000,000 |
| Ten poker players, with limits on two | 35 ms | 500,000 |
| Four hidden hands, one with 15 to 17 points and 2 to 5 of each suit | 230 ms | 1,100,000 |

load/main.stet plays 350 whole games. It counts the deals, reads the odds and draws 1,000 deals at each of 17,660 turns, in about 0.7 s and 4 MB in all. To time either program, build it with `stet build`.

## What is proved

The proofs are about the code that runs, and hold for any evidence, points included.

- Recording a fact keeps exactly the deals that agree with it, and so do `play` and `receive`. A hand's points are the sum of the worths that you listed.
- A limit on what a hand was dealt judges it as it was at `Evidence.new`. The same deals fit whether you record it before a card moves or after, so long as the move isn't refused. Until a card has moved, it records just what a limit on the hand as it is would.
- A fact that's refused changes nothing. `play` refuses a card only if no deal that fits has it in that hand, and `holds` refuses just the cards that `play` would.
- Each deal that fits has exactly one index below `count()`, and each of those indexes has one deal, so the count is exact. `at` and `index_of` undo each other, and `allows` and `index_of` accept exactly the deals that fit.
- `odds().ways(hand, card)` is exactly the number of deals that fit and have the card in that hand.
- `Deals.new` reports a contradiction only if no deal fits, and never succeeds if none does. However small the table, it reports an empty range, or two ranges that don't overlap on the same hand and the same unseen cards or scale.
- Every deal that you're given fits all the evidence. So it has each unseen card in exactly one hand, and no other card.
- A draw takes bits from the generator until they make a number below the count, and gives the deal that has that index, so draws are as even as the generator is. `draw_many` gives the deals that repeated `draw`s would, and leaves the generator where they would. Neither it nor `draw_into` allocates.

The claims to read are in deals.stet, proved.stet, core/evidence.stet and core/scales.stet. core/meaning.stet says what it is for a deal to fit, and core/uniform.stet what a draw takes from the generator.

## Where the proofs stop

- They're about calls that return. The code that turns an index into a deal has its bounds and its arithmetic proved too, but the code that counts and works out odds keeps about 55 guards. One of those that failed would be a panic, and never a wrong answer.
- They don't say when `Deals.new` may fail with `TooLarge`, so only tests show that it ever succeeds. Nor do they say what a contradiction blames.
- They take the standard library and its generator on trust. A draw tries again until its number is in range, so it has no limit on its time, though each try succeeds more often than not.
- They rely on some constant tables, which are checked as they're built. Three assumptions are checked on each call that needs them, and would panic: a hand never has more than 64 cards, no more than 64 hands still need cards, and `index_of` finds a path for a deal that fits.

## What is only tested

- Calls with valid arguments end, and don't panic. Small random games are compared with a list of every deal, and full-size ones with a plain count and known figures. Odd and untrue evidence is tried too.
- Draws are even with the standard generator.
- Each index and seed gives the deal that a plain numbering does, on evidence without points. One bridge auction's deals and the load's answers are compared with recorded ones.
- The order and repetition of limits change no index, draw or size of table. That they change no count or odds follows from the proofs, provided that `Deals.new` succeeds both times.
- `TooLarge` comes only from 2^127 deals or a full table, and three-hand bridge auctions fit the default one.
- `play` and `holds` do refuse the cards that NOTES.md lists, and a contradiction names something that's at fault, with the range that's left after play.
- The errors' messages, `chance` and the module `standard` are right.
- A program that uses the package can be released, and `stet check` warns it of no guard or loop, though `stet add` reports those that the package has. slow/release.sh and slow/importer.sh check that, and aren't part of `stet test --scripts`.

To work on the package itself, begin with core/README.md.
