// Laws in a player's words. This file is only here for its proofs.
import ./core/cards { Card, Cards, has, only }
import ./core/evidence { Evidence, union }
import ./core/scales { Scale }
import ./deals { Deals }

// These two make the count exact, since they pair the deals that fit with the numbers below it.
pub proof fn a_deal_that_fits_has_an_index(fitting: Deals, deal: List<Cards>) {
  require fitting.evidence.allows(deal)
  claim if fitting.index_of(deal) returns found {
    found is some(index)
      and 0 <= index < fitting.count()
      and if fitting.at(index) returns same { same == deal }
  }
}

pub proof fn each_index_has_its_own_deal(fitting: Deals, index: i128) {
  require 0 <= index < fitting.count()
  claim if fitting.at(index) returns deal {
    fitting.evidence.fits(deal) and if fitting.index_of(deal) returns found { found == index }
  }
}

// These hold of every deal that the package returns, since each one fits its evidence.
// No card is lost, and none that has been seen turns up again.
pub proof fn a_card_is_dealt_just_if_unseen(known: Evidence, deal: [Cards], card: Card) {
  require known.allows(deal)
  claim has(known.unseen, card) == any held in deal { has(held, card) }

  union_has(deal, card)
}

pub proof fn no_card_is_in_two_hands(known: Evidence, deal: [Cards], card: Card, a: Size, b: Size) {
  require known.allows(deal), a < deal.size, b < deal.size
  claim if has(deal[a], card) and has(deal[b], card) { a == b }
}

// The points that the claims speak of are the sum of what each card is worth.
pub proof fn points_add_up(scale: Scale, held: Cards, card: Card) {
  require not has(held, card)
  claim scale.points(0) == 0,
    scale.points(held | only(card)) == scale.points(held) + scale.worth(card)

  scales.points_gain(scale, held, card)
}

proof fn union_has(deal: [Cards], card: Card) {
  claim has(union(deal), card) == any held in deal { has(held, card) }

  if deal.size > 0 { union_has(deal[..deal.size - 1], card) }
}
