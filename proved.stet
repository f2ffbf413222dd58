// Laws in a player's words, which hold of every deal that the package returns, since each one fits
// its evidence. This file is only here for its proofs.
import ./core/cards { Card, Cards, has }
import ./core/evidence { Evidence, union }

// No card is lost, and none that has been seen turns up again.
pub proof fn a_card_is_dealt_just_if_unseen(known: Evidence, deal: [Cards], card: Card) {
  require known.allows(deal)
  claim has(known.unseen, card) == any held in deal { has(held, card) }

  union_has(deal, card)
}

pub proof fn no_card_is_in_two_hands(known: Evidence, deal: [Cards], card: Card, a: Size, b: Size) {
  require known.allows(deal), a < deal.size, b < deal.size
  claim if has(deal[a], card) and has(deal[b], card) { a == b }
}

proof fn union_has(deal: [Cards], card: Card) {
  claim has(union(deal), card) == any held in deal { has(held, card) }

  if deal.size > 0 { union_has(deal[..deal.size - 1], card) }
}
