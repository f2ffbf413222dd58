# Reviews

## 2027-01-08, of commit 600324c
I found two bugs. In each, evidence that should be counted is refused as too large. I saw no wrong count, odds or deal, and no panic.

### Bugs
Both start from the standard 52 cards in four hands of 13. For each hand from 0 to 3, record `holds_between(hand, suit, 2, 5)` for clubs, diamonds, hearts and spades, in that order. `Deals.new` has its default table. Both took a search to find, and I saw neither with three hidden hands.

**1. A limit on what a hand was dealt is counted if it's recorded early, and refused if it's recorded a trick later.**
```stet
// Early: evidence.was_dealt_between(1, queens, 1, 3)
evidence.holds_between(0, kings, 0, 1)
evidence.holds_between(1, kings, 0, 1)
evidence.holds_between(1, aces, 0, 1)
evidence.holds_between(2, aces, 0, 1)
evidence.holds_between(3, queens, 0, 1)
for hand, name in ["2C", "3C", "4C", "5C"] { evidence.play(hand, card(name)) }
// Late: evidence.was_dealt_between(1, queens, 1, 3)
```
- **Right answer:** 7180684972491963982770000 deals either way. The ticket's must-hold 1, which is rule 12 in NOTES.md, promises the same count and odds however many tricks later the limit is recorded.
- **What it did:** the early one gives that count, even with a `max_table_size` of 4,500,000. The late one fails with `table_is_full(10000000)`, and is counted at 12,000,000. It also fails if the limit is recorded just before the trick, after the other five.

**2. Repeating limits gets the evidence refused, once a card has passed between two other hands.**
```stet
evidence.holds_between(0, kings, 0, 1)
evidence.holds_between(1, kings, 1, 2)
evidence.holds_between(1, aces, 1, 3)
evidence.holds_between(2, aces, 1, 2)
evidence.holds_between(3, queens, 1, 3)
evidence.holds_between(3, aces, 1, 2)
evidence.play(1, card("AC"))
evidence.receive(3, card("AC"))
// Count here, and again after these two repeats.
evidence.holds_between(0, clubs, 2, 5)
evidence.holds_between(2, clubs, 2, 5)
```
- **Right answer:** 209729792761048270465020000 deals both times. Hands 0 and 2 haven't changed, so the repeats add nothing. Rule 7 in NOTES.md is "Recording a limit again never gets my evidence refused", and README.md says that a repeat needs no more table.
- **What it did:** the first count is right, even with a `max_table_size` of 3,000,000. The second fails with `table_is_full(10000000)`, and gives the same count at 12,000,000.

### For the owner to decide
- **Should ordinary auctions fit when all four hands are hidden?** With 52 cards in four hands, give hand 0 15 to 17 high-card points and 2 to 5 of each suit, and hand 1 0 to 11 points. That's `table_is_full`, and needs three times the default. Of 60 random auctions with points and some suits for just two of the four hands, 42 were refused. README.md warns only of four hands "that all have both".
- **Should a limit that play has already disproved be refused at once?** If a hand has played two aces and I record that it was dealt 0 to 7 points, the call is accepted. Every later `Deals.new` says "hand 0 can't have from 1 to 0 points", which are numbers that I never gave, and `play` refuses that hand's king. Only a copy of the earlier evidence gets me back. This is the open question in NOTES.md.
- **Should a hidden received card keep limits apart?** NOTES.md says that a limit on what was dealt doesn't act as one with a limit that counts such a card. The ticket makes no exception for limits on "the same scale", and bug 2 shows what limits that are kept apart can cost.

### What I tried
All of it was through a new program that added the package, and which also ran README.md's example.
- 20,000 small games, with every kind of fact, untrue limits, and cards that are played, received and played again. At 174,494 positions, the count, odds and draws agreed with my own list of every deal and how it began.
- 40,000 games of up to 64 cards and 70 hands, some empty, with worths up to 31 and a table of 300,000. True evidence was never called contradictory. In the 30,847 that weren't too large, each card's odds added up, `at` undid `index_of`, and `draw_many` matched `draw`.
- Games of bridge, Skat, Hearts, Oh Hell, Clue, Go Fish and Literature. None took over about 2 s. Apart from the auctions above, only Literature for eight players was refused, in 3 games of 60.
- A search for the worst auction with three hidden hands. It needed 43% of the default table, which agrees with README.md.
- Up to 20,000 different limits on 64 cards. They were refused in under a second, in 350 MB.
- The same limit recorded early and late, and limits repeated after a card was received, which found the bugs.

## 2027-01-08, of commit 6f86508
A second review of the same code, which looked where the one above didn't. I found two more bugs. I saw no wrong count or odds, no deal that broke its evidence, and no panic.

### Bugs
**1. A program that imports the package can't be released.**
```sh
stet new player tool empty
cd player
stet add PATH/TO/deals games/deals
# Put README.md's example in src/main.stet.
stet release
```
- **Right answer:** a release in out/. SPEC.md asks for "a package that other programs import", and a release is how a Stet program ships. An empty program from the same starter is released.
- **What it did:** `stet add` and `stet build` pass, and the example runs. But the release ends with `release: FAILED: 6 claims aren't proved`, and builds nothing. With `--fresh`, that takes about six minutes on four cores. The six are all in the package: core/cells.stet:23, core/numbering.stet:118 and 469, core/proofs/holdings.stet:5, core/proofs/subsets.stet:8 and core/proofs/groups.stet:112. In each, "the search reached its limit", and none is called false.
- A second caller failed on the same six. So did `stet release --thorough --fresh`, with the package's proofs/found/ copied into the program.
- In a clean clone of the package itself, `stet prove --thorough --fresh` and `stet release` both pass. slow/importer.sh only adds and checks, so it doesn't try this.

**2. A limit that adds nothing changes the indexes and seeded draws, and can get the evidence refused, if it's narrowed later.** No card is played or received. Start from the ticket's bridge position:
```stet
// With or without: evidence.holds_between(1, hearts, 0, 64)
evidence.holds_between(2, spades, 5, 6)
evidence.holds_between(1, hearts, 5, 6)
```
- **Right answer:** the same deals either way, since every hand has 0 to 64 hearts. README.md says that a limit "that adds nothing changes no count, odds, index or seeded draw".
- **What it did:** the count is 3519072570494880 both ways, but `at(0)` and the draws differ. In the first draw from seed 1, hand 0 has KS QS JS 2S AH 9H 9D 6D 3D TC 5C 4C 2C without that line, and 5S 2S AH QH JH 2H 9D 6D 3D TC 5C 4C 2C with it. Recorded last, the line changes nothing.

The refusal took a search, and I only looked for it with four hidden hands. Start from the standard 52 cards in four hands of 13:
```stet
// With or without: evidence.holds_between(0, queens, 0, 64)
for hand in 0..4 {
  for suit in [clubs, diamonds, hearts, spades] { evidence.holds_between(hand, suit, 2, 5) }
}
evidence.holds_between(1, kings, 2, 2)
evidence.holds_between(3, aces, 1, 1)
evidence.holds_between(0, aces, 1, 3)
evidence.holds_between(2, queens, 0, 1)
evidence.holds_between(0, queens, 0, 1)
evidence.holds_between(0, kings, 1, 2)
```
- **Right answer:** 155691413011757666206800000 deals either way. README.md says that you can narrow a limit in steps, "and they need no more table than that one limit would".
- **What it did:** without that line it gives that count, even with a `max_table_size` of 4,300,000. With it, it fails with `table_is_full(10000000)`, and is counted at 12,000,000.

### For the owner to decide
- **Should a hand whose cards are all known stop a limit from being named?** In the bridge position, record the dummy with `holds(2, cards("8S 7S 6S AH 9H 2H KD 9D 3D AC 8C 4C 2C"))`, and that hand 1 lacks spades. Hand 0 then has the other seven. If it also has 0 to 5 points, or 5 to 6 spades, the message is only "no deal fits all of the evidence at once". With the dummy's cards left out of the unseen ones, each limit is named. NOTES.md promises a name "given the hands' sizes and what `lacks` and `holds` recorded", but lets off "several limits or hands together".
- **Should `play` refuse a card from such a hand?** After that `holds`, `play(2, card("KS"))` is accepted, though the dummy is known not to have it. `Deals.new` then fails with "hand 2 can't have the right number of cards", and no call undoes a play. NOTES.md allows this.
- **Does "limits on their suits" include two suits together?** If so, three hidden hands don't always fit the default table. A search found this one. I hold TS 9S 8S 7S 2S TH 7H 6H 2H KD JD 9C 5C, and the hands have 8 to 19, 7 to 21 and 7 to 21 points. Hand 1 has 4 to 10 clubs and diamonds together, and 2 to 4 hearts. Hand 2 has 2 to 7 hearts, 2 to 10 clubs and diamonds together, and 0 to 7 diamonds. That's `table_is_full`, and is counted at 11,000,000.

### What I tried
I used new programs that added the package. The bridge games and the searches used a scratch copy that reports its table's size, and I ran each input above on the package as it's committed.
- 6,000 positions of up to 64 cards and 30 hands, built five ways: plain, `--no-avx512`, `--dev`, JavaScript and Wasm. Their counts, odds, chances, draws and messages were the same in all five.
- 3,849 positions made from a known deal, with up to 33 hands and 1,000 facts, in the default table. None was called contradictory, and the known deal had an index in each that wasn't too large. The slowest took 3.4 s, and the largest about 600 MB, which agrees with README.md.
- About 10,000 bridge auctions with three hidden hands, each followed for four tricks. Beside points and suits, they had limits on aces, kings, a suit's top cards or a second scale. None needed over 27% of the default table.
- Searches for the worst such auction on single suits, which also varied the order of recording, voids, plays and cards that a hand lacks. The worst needed 44%.
- Sixteen tasks that drew from one `Deals`, which got the draws that they'd get in turn. The first draws from 200,000 seeds in a row had the KS in hand 0 as often as `chance` says.
- Releasing a program that imports the package, and recording a loose limit before other facts, which found the bugs.
