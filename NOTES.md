# Notes

## Open questions about the spec
None.

## Rules that must always hold
1. Every deal that I'm given fits all of the evidence, points included. It has each unseen card in exactly one hand, and no other card.
2. Each deal that fits has exactly one index, and each index below the count has one deal.
3. Every deal that fits is equally likely to be drawn, and a card's odds are its exact share of those deals.
4. If no deal fits my evidence, I'm told so. Nothing that I recorded is dropped or loosened to make one fit.
5. Recording a fact, a play or a received card keeps exactly the deals that agree with it, so the real deal is always among those counted.
6. A card is refused only if no deal that fits has it in that hand, and a refusal changes nothing.
7. The same limits give the same count, odds, indexes and seeded draws, in the same size of table, whatever their order and however often I repeat them.
8. A true limit on what a hand was dealt gives the same count and odds, however many tricks later I record it. Until a card has moved, it also gives the indexes and seeded draws that the same limit on the hand as it is would.
9. A program that uses the package can be released, with no special options and no files copied by hand.

## Other rules

### Recording
- Cards that have already been seen don't count toward a limit on the hand as it is, and `lacks` ignores them.
- A card that a hand plays comes off both ends of each limit that counts it, and the minimum stops at 0. That includes a maximum of 2,000 points, which stays above all the points that are left.
- What was known of a hand doesn't apply to a card that it receives later, even when that card is played again. The card does count toward later limits.
- A card counts toward what was dealt only for the hand that had it at `Evidence.new`, and only once. One that had been seen by then counts for no hand, even after it's received.
- A limit on what a hand was dealt is kept, listed and named as the limit that's left on the cards that have never moved. So 0 to 11 points becomes 0 to 3 after two aces. If the hand has played more than the maximum, the call succeeds, and leaves the empty range from 1 to 0.
- `evidence.limits` and `evidence.point_limits` list every limit that was recorded, including repeats.

### Full hands and refusals
- A hand is *full* if exactly as many cards as its size can be in no other hand, as with a bridge dummy. It's then taken to lack every other card, though `evidence.hands` doesn't show that. Only `lacks`, `holds` and `receive` make a hand full, and not a limit, or another hand's being full or empty.
- `play` and `holds` refuse an unseen card if the hand is empty, lacks it, is full without it, or has a limit of none that includes it, if the card alone is worth more than the maximum of one of the hand's point limits, or if another hand holds it. Any other contradiction is left to `Deals.new`, such as an empty range, or a hand that's known to have more cards than its size.
- If any card given to `holds` isn't unseen, it fails with `card_is_not_hidden`, and otherwise with `hand_cannot_hold`. Either names the lowest such card, and none of the cards is recorded.

### What `Deals.new` names
- A contradiction names the card, hand or limit at fault, however small the table, if one is enough to show it, given the hands' sizes, what `lacks` and `holds` recorded, and which hands are full. If several are at fault, it may name any of them. If it takes several limits or hands together, it may only say that no deal fits, or that the evidence is too large.
- A point limit is at fault in that sense just if its range is empty, or lies wholly below the least or above the most that the hand could have.
- Limits on one hand are named as one if their unseen cards are the same, even if they only became so through play. So are point limits whose scales agree on every unseen card, but the two kinds are never combined. The range that's named has their highest minimum and lowest maximum, as in "from 6 to 5".
- Limits that differ only in cards that the hand is known to have or to lack, such as a received one, are counted as one, but a clash between them only says that no deal fits.
