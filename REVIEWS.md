# Reviews

## 2027-01-08, of commit 600324c
I found two bugs. In each, evidence that should be counted is refused as too large. I saw no wrong count, odds or deal, and no panic.

### Bugs
Both start from the standard 52 cards in four hands of 13. For each hand from 0 to 3, record `holds_between(hand, suit, 2, 5)` for clubs, diamonds, hearts and spades, in that order. `Deals.new` has its default table. Both took a search to find, and I saw neither with three hidden hands.

**1. A limit on what a hand was dealt is counted if it's recorded early, and refused if it's recorded a trick later.**
```stet
// Early: evidence.was_dealt_between(1, queens, 1, 3)
evidence.holds_between(0, kings, 0, 1)
evidence.holds_between(1, kings, 0, 1)
evidence.holds_between(1, aces, 0, 1)
evidence.holds_between(2, aces, 0, 1)
evidence.holds_between(3, queens, 0, 1)
for hand, name in ["2C", "3C", "4C", "5C"] { evidence.play(hand, card(name)) }
// Late: evidence.was_dealt_between(1, queens, 1, 3)
```
- **Right answer:** 7180684972491963982770000 deals either way. The ticket's must-hold 1, which is rule 12 in NOTES.md, promises the same count and odds however many tricks later the limit is recorded.
- **What it did:** the early one gives that count, even with a `max_table_size` of 4,500,000. The late one fails with `table_is_full(10000000)`, and is counted at 12,000,000. It also fails if the limit is recorded just before the trick, after the other five.

**2. Repeating limits gets the evidence refused, once a card has passed between two other hands.**
```stet
evidence.holds_between(0, kings, 0, 1)
evidence.holds_between(1, kings, 1, 2)
evidence.holds_between(1, aces, 1, 3)
evidence.holds_between(2, aces, 1, 2)
evidence.holds_between(3, queens, 1, 3)
evidence.holds_between(3, aces, 1, 2)
evidence.play(1, card("AC"))
evidence.receive(3, card("AC"))
// Count here, and again after these two repeats.
evidence.holds_between(0, clubs, 2, 5)
evidence.holds_between(2, clubs, 2, 5)
```
- **Right answer:** 209729792761048270465020000 deals both times. Hands 0 and 2 haven't changed, so the repeats add nothing. Rule 7 in NOTES.md is "Recording a limit again never gets my evidence refused", and README.md says that a repeat needs no more table.
- **What it did:** the first count is right, even with a `max_table_size` of 3,000,000. The second fails with `table_is_full(10000000)`, and gives the same count at 12,000,000.

### For the owner to decide
- **Should ordinary auctions fit when all four hands are hidden?** With 52 cards in four hands, give hand 0 15 to 17 high-card points and 2 to 5 of each suit, and hand 1 0 to 11 points. That's `table_is_full`, and needs three times the default. Of 60 random auctions with points and some suits for just two of the four hands, 42 were refused. README.md warns only of four hands "that all have both".
- **Should a limit that play has already disproved be refused at once?** If a hand has played two aces and I record that it was dealt 0 to 7 points, the call is accepted. Every later `Deals.new` says "hand 0 can't have from 1 to 0 points", which are numbers that I never gave, and `play` refuses that hand's king. Only a copy of the earlier evidence gets me back. This is the open question in NOTES.md.
- **Should a hidden received card keep limits apart?** NOTES.md says that a limit on what was dealt doesn't act as one with a limit that counts such a card. The ticket makes no exception for limits on "the same scale", and bug 2 shows what limits that are kept apart can cost.

### What I tried
All of it was through a new program that added the package, and which also ran README.md's example.
- 20,000 small games, with every kind of fact, untrue limits, and cards that are played, received and played again. At 174,494 positions, the count, odds and draws agreed with my own list of every deal and how it began.
- 40,000 games of up to 64 cards and 70 hands, some empty, with worths up to 31 and a table of 300,000. True evidence was never called contradictory. In the 30,847 that weren't too large, each card's odds added up, `at` undid `index_of`, and `draw_many` matched `draw`.
- Games of bridge, Skat, Hearts, Oh Hell, Clue, Go Fish and Literature. None took over about 2 s. Apart from the auctions above, only Literature for eight players was refused, in 3 games of 60.
- A search for the worst auction with three hidden hands. It needed 43% of the default table, which agrees with README.md.
- Up to 20,000 different limits on 64 cards. They were refused in under a second, in 350 MB.
- The same limit recorded early and late, and limits repeated after a card was received, which found the bugs.
