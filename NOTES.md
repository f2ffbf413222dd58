# Notes

## Open questions about the spec
None.

## Rules that must always hold
1. No deal that I'm given breaks any of the evidence.
2. Every deal that I'm given has each unseen card in exactly one hand, and no other card.
3. Each deal that fits the evidence has exactly one index, and each index below the count has one deal.
4. Every deal that fits is equally likely to be drawn, and a card's odds are its exact share of those deals.
5. If no deal fits my evidence, I'm told so. Nothing that I recorded is dropped or loosened to make one fit.
6. Recording a fact never rules out a deal that agrees with it, so the real deal is always among those counted.
7. Recording a limit again never gets my evidence refused.
8. `holds` refuses only cards that no fitting deal has together in that hand, and a refusal changes nothing.

## Other rules
- There are at most 64 cards. A game with a larger deck has to number just its unseen cards, and can't have more than 64 of those.
- Counts and indexes are exact up to 2^127 - 1, and evidence that more deals fit is refused. A fresh 52-card deck in seven or more even hands is such a case.
- A passed card is one whose face was seen. A card that goes face down from one hidden hand to another can't be recorded.
- A fact is about the hand as it is when the fact is recorded. Cards that have already been seen don't count toward a limit, and `lacks` ignores them, but `holds` refuses them.
- `play` and `holds` refuse an unseen card if the hand is empty, lacks it, or has a limit of none that includes it, or if another hand holds it. Any other contradiction is left to `Deals.new`.
- If any card given to `holds` isn't unseen, it fails with `card_is_not_hidden`, and otherwise with `hand_cannot_hold`. Either names the lowest such card.
- What was known of a hand doesn't apply to a card that it receives later.
- A limit whose minimum is above its maximum is a contradiction, which `Deals.new` reports. For limits that act as one, it names their highest minimum and lowest maximum, as in "from 6 to 5".
- `evidence.limits` lists every limit that was recorded, including repeats. Limits act as one only if their unseen cards are the same, even where the hand is known to lack the cards that differ.
- A contradiction names the card, hand or limit at fault if one is enough to show it, given the hands' sizes and what `lacks` and `holds` recorded. If it takes several limits or hands together, it may only say that no deal fits.
- Evidence that outgrows the table is reported as too large, even if it's also contradictory, unless one card, hand or limit shows that. So a contradiction that takes several different limits may be reported as too large. How large a table some evidence needs may shrink between versions.
- An index only has a meaning for the evidence that it came from. Within a version, the same calls in the same order give the same indexes, and the same draws from the same seed. In a later version, either may mean another deal.
- `draw_many` leaves the generator where as many single draws would. A list that doesn't hold a whole number of deals is the caller's mistake, and panics.
- A hand, a card, a limit's end or an index that's out of range is the caller's mistake, and panics.
