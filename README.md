# deals

A package that counts and samples the hidden hands that fit everything seen in a card game, so that a computer player can imagine its opponents' cards without peeking. It never deals at random and throws failures away. It counts the deals exactly and gives each one an index, so evidence that one deal in a trillion fits is as easy to draw from as any other.

Add it with `stet add PATH/TO/deals games/deals`, which can take a few minutes the first time on a machine, and then:

```stet
import random
import games/deals { Deals, Evidence }
import games/deals/standard { card, cards, deck, diamonds, high_card_points, spades }

fn main() {
  // Hands 0, 1 and 2 share the 39 cards that I can't see.
  mine = cards("AS 9S 4S KH 8H 3H QD 7D 5D 2D JC 6C 3C")
  var evidence = Evidence.new(deck & ~mine, [13, 13, 13])

  evidence.has_points(0, high_card_points, 15, 17)  // Hand 0 opened one no-trump.
  evidence.holds(1, cards("AH KC"))  // I passed these to hand 1.
  evidence.holds_between(2, spades, 5, 6)  // Hand 2 promised five or six trumps.
  evidence.play(2, card("2S"))  // It trumped a diamond,
  evidence.lacks(2, diamonds)  // and so has none.
  evidence.was_dealt_points(2, high_card_points, 0, 11)  // It had passed at first.

  fitting = Deals.new(evidence)  // This fails if no deal fits.
  odds = fitting.odds()
  Console.print("Hand 2 has the KS in {odds.ways(2, card("KS"))} of {fitting.count()} deals.")

  var rng = random.new(1)
  for hand in fitting.draw(edit rng) { Console.print(standard.text(hand)) }

  // This is the quickest way to draw a lot of them.
  var imagined = List.filled(1000 * 3, u64(0))
  fitting.draw_many(edit rng, edit imagined)
  void_count = imagined.chunks(3).list().count(deal => deal[0] & spades == 0)
  Console.print("Hand 0 had no trumps in {void_count} of 1000 deals.")
}
```
A release of your program proves the package's claims again, which also takes a few minutes the first time.

demo/main.stet is a longer example. To run it, build it with `stet build demo/main.stet -o tmp/demo`.

## The calls
A card is a number from 0 to 63, and a set of cards is a u64 in which card n is bit n. Any numbering works, and the module `standard` has one for the usual 52. A deal is a set for each hidden hand, and a stock or a kitty is a hand too.

| Evidence | What it records |
|-|-|
| `Evidence.new(unseen, hand_sizes)` | The cards that you can't see, and how many each hand has |
| `lacks(hand, cards)` | The hand has none of these |
| `holds(hand, cards)` | The hand has all of these. If `play` would refuse one of them, none is recorded |
| `holds_between(hand, cards, at_least, at_most)` | The hand now has that many of these. For no maximum, pass 64 |
| `has_points(hand, scale, at_least, at_most)` | The hand now has that many points. Both ends are from 0 to 2000, so for no maximum, pass 2000 |
| `was_dealt_between(hand, cards, at_least, at_most)` | The hand had that many of these when the evidence began, whatever it has played since |
| `was_dealt_points(hand, scale, at_least, at_most)` | The hand had that many points when the evidence began |
| `play(hand, card)` | The card left the hand face up. Sizes and limits are adjusted for you |
| `receive(hand, card)` | A card that had been seen went into the hand |

| Deals | What it returns |
|-|-|
| `Deals.new(evidence)` | All the deals that fit. Make a new one when the evidence changes |
| `count()` | How many there are, as an i128 that's at least 1 |
| `odds()` | Every card's odds: `ways(hand, card)` out of `total` exactly, or `chance(hand, card)` as a float |
| `draw(edit rng)` | One deal, each equally likely. `draw_into(edit rng, edit deal)` reuses a deal's memory |
| `draw_many(edit rng, edit deals)` | Fills a list with deals, end to end. They're the ones that repeated `draw`s would give, usually in about half the time of `draw_into` |
| `at(index)` | The deal that has this index, from 0 to `count() - 1` |
| `index_of(deal)` | The deal's index, or none if it doesn't fit. `evidence.allows(deal)` only asks if it fits |

A call that meets impossible evidence fails with a `Contradiction`, and changes nothing. Some only show when the facts are put together, in `Deals.new`. That can also fail with `TooLarge`, if 2^127 or more deals fit, or if counting them outgrows its `max_table_size`, which by default allows several hundred MB. It never approximates.

The order in which you record limits changes no count, odds, index or seeded draw, nor the size of table that they need.

Limits on the same hand and the same unseen cards act as one, with the highest minimum and the lowest maximum, even if their cards only became the same through play. So you can repeat a limit or narrow it in steps, and they give the indexes and draws that one limit would, in the same table. A looser one changes nothing, whether it comes first or last. If they leave no number between them, `Deals.new` fails with `limit_cannot_be_met`. Limits that differ only in received cards that are still hidden act as one too, but a clash between those is reported as `no_deal_fits`.

A hand is *full* if it's known to have as many cards as its size, as a bridge dummy is. That may be because it holds them, it received them, or every other hand lacks them. A full hand is taken to lack every other card, so `play` and `holds` refuse those, and `Deals.new` names a limit that this makes impossible.

### Points
A `Scale` gives each card from 0 to 31 points. `standard.high_card_points` has ace 4, king 3, queen 2 and jack 1, and `Scale.new(worths)` makes your own, in which card n is worth `worths[n]` and any card past the list's end nothing. `scale.worth(card)` and `scale.points(cards)` read one. A hand may have limits on several scales.

- A card that the hand plays comes off both ends of its range. `play` and `holds` refuse a card that alone is worth more than the maximum.
- A card that the hand receives counts nothing toward earlier point limits, even when it's played again. It does count toward later ones.
- Point limits on one hand act as one, as above, if their scales agree on every unseen card, apart from received ones.
- `Deals.new` fails with `point_limit_cannot_be_met`, however small the table, if a range is empty, or is wholly below the least or above the most that the hand could have, given its size, what it holds and lacks, and which hands are full. Other contradictions with points may only be reported as `no_deal_fits`, or as `TooLarge`.

### What a hand was dealt
`holds_between` and `has_points` speak of the hand as it is now. `was_dealt_between` and `was_dealt_points` take the same numbers, but speak of the hand as it was at `Evidence.new`, and you can call them at any time. They subtract what the hand has played, and record a limit like any other. So if a hand has played two aces and was dealt 0 to 11 points, its limit is 0 to 3, and that's the range that a message gives.

- A card counts once, for the hand that had it at the start, however it's played and received afterward. One that had been seen by then counts for no hand.
- If the hand has already played more than the maximum, no range is left. The call still succeeds, and `Deals.new` then reports the limit as the empty range from 1 to 0.

### Keeping a deal
Within a version of this package, the same calls give the same deals. An index or a seed may mean another deal in a later version, so to keep a deal, save its cards.

## How it works
Cards that have the same possible owners, and count the same toward the same limits, form a group. Dealing goes a step at a time, and each step gives one hand its share of one group. All that matters between steps is how many cards or points have counted toward each hand's size and each limit. Those counts are packed into a state, and dynamic programming finds the number of ways to finish from each state. An index then picks a path through the states, and a choice of cards at each step.

A choice of cards is looked up in tables. Most positions have only a few paths, and those are listed once, so that a draw goes straight to its own. Late in a game, the deals themselves are listed.

## Speed
load/main.stet plays 350 games of Hearts, Spades, bridge, Oh Hell and Clue. At each of their 17,660 turns it counts the deals, reads every card's odds and draws 1,000 deals. On one core of a Xeon server that takes about 0.7 s, or 1.15 s with `draw_into`, and its peak is 4 MB. To run it, build it with `stet build load/main.stet -o tmp/load`.

bench/main.stet gave about these times for single positions:

| Position | `Deals.new` | `odds` | Deals a second by `draw_into` | By `draw_many` |
|-|-:|-:|-:|-:|
| Three hidden hands, with voids, passed cards and a bid | 0.04 ms | 0.004 ms | 12,000,000 | 23,000,000 |
| Four, with a limit on every suit in every hand | 0.06 ms | 0.03 ms | 2,500,000 | 5,000,000 |
| The same, with limits on aces and kings too | 5 ms | 2 ms | 1,400,000 | 3,000,000 |
| 64 cards in four hands, with scattered voids | 3 ms | 2 ms | 1,900,000 | 2,500,000 |
| Ten poker players, with limits on two | 35 ms | 12 ms | 500,000 | 500,000 |
| Three hidden hands, one with 15 to 17 points | 0.12 ms | 0.03 ms | 3,300,000 | 8,000,000 |
| An auction that gives all three points and limits on suits | 7 ms | 1 ms | 1,300,000 | 5,000,000 |
| Four hidden hands, one with 15 to 17 points and 2 to 5 of each suit | 230 ms | 65 ms | 240,000 | 1,100,000 |

The table grows exponentially with the number of hands, and of limits that cut across each other. Four hidden hands that each have limits on both suits and ranks can take a second to count, or outgrow the default size.

Three hidden bridge hands that each have a range of high-card points and limits on single suits fit the default size. The worst such auction that a search found needs under half of it, and takes about 0.3 s. That doesn't cover a limit on two suits together. With four hidden hands, points on just two of them can outgrow it, as one no-trump and a pass do. So can large hands on a scale with many different worths.

## How far you can trust it
The proofs are about the code that runs, and hold for any evidence, points included.

**Proved of recording**
- Recording a fact keeps exactly the deals that agree with it, so nothing is relaxed and no possible deal is lost. That includes how `play` and `receive` adjust what was known before.
- A hand's points are the sum of its cards' worths, and `Scale.new` gives each card the worth that you listed.
- `was_dealt_between` and `was_dealt_points` judge the hand as it was at `Evidence.new`, whatever has been played or received since.
- The same deals fit whether you record one of those before a card moves or after, so long as the move isn't refused. So a true one gives the same count and odds early or late, provided that `Deals.new` succeeds both times.
- Until a card has moved, those two record just what `holds_between` and `has_points` would, and so give the same indexes and draws.
- A fact that's refused changes nothing. `play` refuses a card only if no deal that fits has it in that hand. `holds` refuses its cards exactly when `play` would refuse one of them.

**Proved of counting**
- Each deal that fits has exactly one index below `count()`, and each of those indexes has one deal, so the count is exact. It's never 0, which a caller's proofs can use.
- `at` and `index_of` undo each other. `allows` accepts exactly the deals that fit, and `index_of` returns none for exactly those that don't.
- `odds().ways(hand, card)` is exactly the number of deals that fit and have the card in that hand.
- `Deals.new` reports a contradiction only if no deal fits, and never succeeds if none does.
- It reports an empty range as a contradiction, however small the table. It does the same for two ranges that don't overlap, if their limits are on the same hand and the same unseen cards or scale.

**Proved of drawing**
- Each deal from `draw`, `draw_into`, `draw_many` and `at` fits all the evidence. So it has each unseen card in exactly one hand, and no other card.
- `draw` and `draw_into` take random bits from the generator until they make a number below the count, and give the deal that has that index. So they're as even as the generator is.
- `draw_many` gives the deals that repeated `draw`s would, and leaves the generator where they would.
- `draw_into` and `draw_many` don't allocate.

The claims to read are in deals.stet, proved.stet, core/evidence.stet, core/scales.stet, core/limits.stet, core/point_limits.stet and core/merging.stet. core/meaning.stet says what it is for a deal to fit and what a hand was dealt, and core/uniform.stet what a draw takes from the generator. core/proofs/ has only lemmas.

**Where the proofs stop**
- They're about calls that return. The code that turns an index into a deal has its bounds and its arithmetic proved too, but the code that counts and works out odds keeps about 55 guards. One of those that failed would be a panic, and never a wrong answer.
- They don't say when `Deals.new` may fail with `TooLarge`, so only tests show that it ever succeeds.
- The proofs don't say which card, hand or limit a contradiction blames.
- They take the standard library and its generator on trust. A draw tries again until its number is in range, so it has no limit on its time, though each try succeeds more often than not.

**Checked as the package is built or run**
- The constant tables that find a choice of cards are checked as they're built, and the proofs rely on those checks.
- Three assumptions are checked on each call that needs them, and would panic: a hand never has more than 64 cards, no more than 64 hands still need cards, and `index_of` finds an edge at each step for a deal that fits.

**Only tested**
- Draws are even with the standard generator, by how often each deal and each range of indexes comes up.
- Which deal each index and each seed has. They're compared with a plain version of the numbering on random evidence without points, and the load's counts, odds and draws match recorded checksums.
- Limits and point limits give the same indexes and draws, in the same size of table, whatever their order and however they're repeated or narrowed. Random games, in which cards are played and received, are compared with their limits recorded once at the start. The steps that combine, merge and sort them are proved to keep the same deals.
- After cards have moved, a limit on what was dealt is listed, combined and named as the range that's left. Through whole games, it's left with the same cards and range as if it had been recorded at the start.
- A point limit is named if its range is empty or out of the hand's reach, and only then. Small random evidence is compared with a list of every hand.
- Bridge auctions with three hidden hands fit the default table. That's tried on random ones, and on the worst that a search found.
- Evidence is refused as `TooLarge` only if it has 2^127 deals or outgrows the table. Random decks on both sides of 2^127 are compared with a formula.
- A contradiction names a card, a hand or a limit that's at fault, if one is enough to show it. Small random evidence is compared with a list of every hand.
- `play` and `holds` do refuse a card that the hand is known to lack, that it's full without or that's worth more than its maximum, and `holds` names the lowest.
- `chance`, which divides the exact odds as floats, the errors' messages, and the module `standard`, with its high-card points.
- A program that imports the package and calls `has_points`, `was_dealt_between`, `was_dealt_points`, `at(0)`, `odds` and the three draws is warned of no guard or loop by `stet check`, though `stet add` reports those that the package has. slow/importer.sh checks that, and isn't part of `stet test --scripts`.
- A program with the example above can be released, and so can one that makes every call. slow/release.sh checks that, and isn't part of `stet test --scripts` either. Run it after changing a claim or a proof, since a caller's release can miss a proof that the package's own run finds.
- Calls with valid arguments come to an end and don't panic. Small random games are compared with a list of every deal, full-size counts with a plain version and with known figures, and whole games are played to see that the real deal always has an index. Odd and untrue evidence is tried at full size too.
