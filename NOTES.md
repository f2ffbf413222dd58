# Notes

## Open questions about the spec
None.

## Rules that must always hold
1. No deal that I'm given breaks any of the evidence.
2. Every deal that I'm given has each unseen card in exactly one hand, and no other card.
3. Each deal that fits the evidence has exactly one index, and each index below the count has one deal.
4. Every deal that fits is equally likely to be drawn, and a card's odds are its exact share of those deals.
5. If no deal fits my evidence, I'm told so. Nothing that I recorded is dropped or loosened to make one fit.
6. Recording a fact never rules out a deal that agrees with it, so the real deal is always among those counted.
7. The same limits give the same count, odds, indexes and seeded draws, in the same size of table, whatever their order and however often I repeat them.
8. A card is refused only if no deal that fits has it in that hand, and a refusal changes nothing.
9. Every deal that I'm given has each hand's points within every range that I recorded, as adjusted by play.
10. Every deal that fits, points included, has exactly one index and is equally likely to be drawn.
11. Recording points, and playing or receiving cards afterward, keeps exactly the deals that agree.
12. A true limit on what a hand was dealt gives the same count and odds, however many tricks later I record it.
13. Until a card has moved, a limit on what a hand was dealt gives the same indexes and seeded draws as one on the hand as it is, with the same numbers.
14. A program that uses the package can be released, with no special options and no files copied by hand.

## Other rules
- There are at most 64 cards. A game with a larger deck has to number just its unseen cards, and can't have more than 64 of those.
- Counts and indexes are exact up to 2^127 - 1, and evidence that more deals fit is refused. A fresh 52-card deck in seven or more even hands is such a case.
- A passed card is one whose face was seen. A card that goes face down from one hidden hand to another can't be recorded.
- A fact is about the hand as it is when the fact is recorded, unless it's a limit on what the hand was dealt. Cards that have already been seen don't count toward a limit on the hand as it is, and `lacks` ignores them, but `holds` refuses them.
- What a hand was dealt is what it had at `Evidence.new`. So a card counts only for the hand that had it then, and only once, however often it's played and received afterward. One that had been seen by then counts for no hand, even after it's received.
- A limit on what a hand was dealt is kept, listed and named as the limit that's left on the cards that have never moved.
- `play` and `holds` refuse an unseen card if the hand is empty, lacks it, is full without it, or has a limit of none that includes it, if the card alone is worth more than the maximum of one of the hand's point limits, or if another hand holds it. Any other contradiction is left to `Deals.new`.
- Whether a hand is full is judged only by what was recorded of the other hands with `lacks`, `holds` and `receive`. Their limits don't count, and nor does their being full or empty. A hand that's known to have more cards than its size isn't full, and is a contradiction that `Deals.new` reports.
- If any card given to `holds` isn't unseen, it fails with `card_is_not_hidden`, and otherwise with `hand_cannot_hold`. Either names the lowest such card.
- What was known of a hand doesn't apply to a card that it receives later. So that card counts nothing toward earlier point limits, even when it's played again.
- A card that a hand plays takes its points off both ends of the hand's point limits, and the minimum stops at 0. That includes a maximum of 2,000, which stays above all the points that are left.
- A limit whose minimum is above its maximum is a contradiction, which `Deals.new` reports. For limits that are named as one, it gives their highest minimum and lowest maximum, as in "from 6 to 5".
- `evidence.limits` lists every limit that was recorded, including repeats, and `evidence.hands` doesn't show what a full hand is taken to lack.
- Limits on one hand are named as one only if their unseen cards are the same. If they differ just in cards that the hand is known to have or to lack, they're counted as one, but a clash between them only says that no deal fits.
- Point limits on one hand are named as one if their scales agree on every unseen card, and are never combined with limits on numbers of cards. `evidence.point_limits` lists every one that was recorded.
- `Deals.new` names a point limit, however small the table, if its range is empty or lies wholly below the least or above the most that the hand could have, given its size, what `lacks` and `holds` recorded, and which hands are full. If a card, a hand or a limit on a number of cards is at fault too, that may be named instead. Any other contradiction that involves points may only say that no deal fits, or that the evidence is too large.
- A contradiction names the card, hand or limit at fault if one is enough to show it, given the hands' sizes, what `lacks` and `holds` recorded, and which hands are full. If several are at fault, it may name any of them. If it takes several limits or hands together, it may only say that no deal fits.
- Evidence that outgrows the table is reported as too large, even if it's also contradictory, unless one card, hand or limit shows that. So a contradiction that takes several different limits may be reported as too large. How large a table some evidence needs may change between versions.
- An index only has a meaning for the evidence that it came from. Within a version, the same evidence gives the same indexes, and the same draws from the same seed. In a later version, either may mean another deal.
- `draw_many` leaves the generator where as many single draws would. A list that doesn't hold a whole number of deals is the caller's mistake, and panics.
- A hand, a card, a card's points, a limit's end or an index that's out of range is the caller's mistake, and panics.
