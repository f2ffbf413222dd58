// Games with a whole deck, in which the evidence is true of one real deal.
import deals { Cards, Deals, Evidence, Scale }
import random { Rng }
import deals/standard { clubs, deck, high_card_points, spades }
import ./models/plain_count { Rule }
import ./positions { four_hands, suits }

fn card_list(cards: Cards) -> List<Int> {
  List.filled_by(64, card => card).filter(card => (cards >> card) & 1 == 1)
}

fn shuffle_and_deal(edit rng: Rng) -> List<Cards> {
  var cards = card_list(deck), hands = List.filled(4, u64(0))
  rng.shuffle(edit cards)
  for at, card in cards { hands[at % 4] |= u64(1) << card }
  hands
}

// A rule that the hand meets, with up to one card to spare at each end.
fn true_rule(edit rng: Rng, hands: [Cards], hand: Int, cards: Cards) -> Rule {
  held = (hands[hand] & cards).count_ones()
  Rule { hand, cards, at_least: max(held - rng.below(2), 0), at_most: held + rng.below(2) }
}

fn check_position(edit rng: Rng, evidence: Evidence, real: [Cards]) {
  fitting = Deals.new(evidence)
  index = fitting.index_of(real) else panic("the real deal was ruled out")
  expect fitting.at(index) == real

  drawn = fitting.draw(edit rng)
  expect fitting.index_of(drawn) is some(drawn_index) and fitting.at(drawn_index) == drawn

  // A card's odds are the count that would be left if it were shown.
  hand = rng.below(real.size)
  card = rng.choice(card_list(drawn[hand])) else return
  var shown = copy evidence
  shown.holds(hand, u64(1) << card)
  expect fitting.odds().ways(hand, card) == Deals.new(shown).count()
}

// Plays the hands out at random, and checks the position before each trick.
fn play_tricks(edit rng: Rng, edit evidence: Evidence, edit hands: [Cards]) {
  for _ in 0..13 {
    check_position(edit rng, evidence, hands)
    var led = deck
    leader = rng.below(hands.size)
    for turn in 0..hands.size {
      hand = (leader + turn) % hands.size
      follows = hands[hand] & led != 0
      playable = card_list(if follows { hands[hand] & led } else { hands[hand] })
      card = playable[rng.below(playable.size)]
      if not follows { evidence.lacks(hand, led) }
      evidence.play(hand, card)
      hands[hand] &= ~(u64(1) << card)
      if turn == 0 { led = suits[card / 13] }
    }
  }
}

test "a spectator never loses the real deal through 13 tricks" (seed: u64) {
  var rng = random.new(seed)
  var hands = shuffle_and_deal(edit rng), evidence = four_hands()
  for hand in 0..4 {
    bid = true_rule(edit rng, hands, hand, suits[rng.below(4)])
    evidence.holds_between(hand, bid.cards, bid.at_least, bid.at_most)
  }

  evidence.holds(1, rng.sample(card_list(hands[1]), 3).sum(card => u64(1) << card))
  play_tricks(edit rng, edit evidence, edit hands)
  expect Deals.new(evidence).at(0) == [0, 0, 0, 0]
}

test "a player who knows the others' points and suits never loses the real deal" (seed: u64) {
  set_time_limit(120s)
  var rng = random.new(seed)
  var hands = copy shuffle_and_deal(edit rng)[..3]
  var evidence = Evidence.new(hands.sum(), [13, 13, 13])
  for hand, held in hands {
    points = high_card_points.points(held)
    evidence.has_points(
      hand,
      high_card_points,
      max(points - rng.below(3), 0),
      points + rng.below(3),
    )
    for suit in suits {
      bid = true_rule(edit rng, hands, hand, suit)
      evidence.holds_between(hand, suit, bid.at_least, bid.at_most)
    }
  }

  play_tricks(edit rng, edit evidence, edit hands)
  expect Deals.new(evidence).at(0) == [0, 0, 0]
}

// A range of points, and a rule on one suit, that are true of a hand as it was dealt.
data Bid { points: (Int, Int), suit: Rule }

fn true_bid(edit rng: Rng, hands: [Cards], hand: Int) -> Bid {
  points = high_card_points.points(hands[hand])
  Bid {
    points: (max(points - rng.below(6), 0), points + rng.below(3)),
    suit: true_rule(edit rng, hands, hand, suits[rng.below(4)]),
  }
}

fn with_dealt(take evidence: Evidence, bids: [Bid]) -> Evidence {
  for hand, Bid { points, suit } in bids {
    evidence.was_dealt_points(hand, high_card_points, points.0, points.1)
    evidence.was_dealt_between(hand, suit.cards, suit.at_least, suit.at_most)
  }

  evidence
}

// Each hand plays a card, and now and then one picks up a card that has been seen. Every observer
// is told.
fn move_cards(edit rng: Rng, edit hands: [Cards], edit observers: [Evidence]) {
  for hand in 0..hands.size {
    card = rng.choice(card_list(hands[hand])) else continue
    for edit evidence in observers { evidence.play(hand, card) }
    hands[hand] &= ~(u64(1) << card)
  }

  if rng.chance(0.3) and rng.choice(card_list(deck & ~hands.sum())) is some(card) {
    hand = rng.below(hands.size)
    for edit evidence in observers { evidence.receive(hand, card) }
    hands[hand] |= u64(1) << card
  }
}

// Equal evidence has the same count, odds, indexes and draws.
test "limits on what was dealt, however late, leave what plain ones at the start would" (
  seed: u64,
) {
  var rng = random.new(seed)
  var hands = copy shuffle_and_deal(edit rng)[..3]
  bids = [0, 1, 2].map(hand => true_bid(edit rng, hands, hand))

  // Only the first observer heard the bids.
  var observers = List.filled(2, Evidence.new(hands.sum(), [13, 13, 13]))
  for hand, Bid { points, suit } in bids {
    observers[0].has_points(hand, high_card_points, points.0, points.1)
    observers[0].holds_between(hand, suit.cards, suit.at_least, suit.at_most)
  }

  for _ in 0..=15 {
    late = with_dealt(observers[1], bids)
    expect late == observers[0]

    // Recording them again changes no index.
    index = Deals.new(late).index_of(hands) else panic("the real deal was ruled out")
    expect Deals.new(with_dealt(late, bids)).at(index) == hands
    move_cards(edit rng, edit hands, edit observers)
  }
}

test "three hidden hands are counted as the plain version counts them" (seed: u64) {
  var rng = random.new(seed)
  hands = shuffle_and_deal(edit rng)
  unseen = deck & ~hands[3]
  var evidence = Evidence.new(unseen, [13, 13, 13]), rules = List<Rule>()
  for hand in 0..3 {
    lacked = suits[rng.below(4)] & rng.next() & ~hands[hand]
    evidence.lacks(hand, lacked)
    rules.push(Rule { hand, cards: lacked, at_least: 0, at_most: 0 })
    rules.push(Rule { hand, cards: deck, at_least: 13, at_most: 13 })

    // One limit is on cards from all the suits, so that it overlaps the others.
    cards = if hand == 0 { rng.next() & rng.next() } else { suits[rng.below(4)] }
    rule = true_rule(edit rng, hands, hand, cards)
    evidence.holds_between(hand, cards, rule.at_least, rule.at_most)
    rules.push(rule)
  }

  expect Deals.new(evidence).count() == plain_count.count(unseen, 3, rules)
}

test "limits that need several words to pack are counted as the plain version counts them" (
  seed: u64,
) {
  var rng = random.new(seed)
  unseen: Cards = 0x3ff
  real = [u64(0x00f), 0x070, 0x380]
  var evidence = Evidence.new(unseen, [4, 3, 3]), rules = List<Rule>()
  for hand, held in real {
    rules.push(Rule {
      hand,
      cards: unseen,
      at_least: held.count_ones(),
      at_most: held.count_ones(),
    })
  }

  for _ in 0..60 {
    hand = rng.below(3)
    cards = (rng.next() | rng.next()) & unseen
    rule = Rule { hand, cards, at_least: min((real[hand] & cards).count_ones(), 1), at_most: 4 }
    evidence.holds_between(hand, cards, rule.at_least, rule.at_most)
    rules.push(rule)
  }

  check_position(edit rng, evidence, real)
  expect Deals.new(evidence).count() == plain_count.count(unseen, 3, rules)
}

test "points on any scale are counted as the plain version counts them" (seed: u64) {
  var rng = random.new(seed)
  hands = shuffle_and_deal(edit rng)[..3].map(held => held & (clubs | spades))
  var evidence = Evidence.new(hands.sum(), hands.map(held => held.count_ones()))
  var rules = List<Rule>()
  for hand, held in hands {
    rules.push(Rule { hand, cards: deck, at_least: held.count_ones(), at_most: held.count_ones() })
  }

  // A few worths that many cards share make large groups with large weights.
  var worths = [0; 64]
  kinds = [0, rng.below(32), rng.below(32)]
  for edit worth in worths { worth = kinds[rng.below(3)] }
  for hand in 0..2 {
    points = card_list(hands[hand]).sum(card => worths[card])
    (at_least, at_most) = (max(points - rng.below(40), 0), points + rng.below(40))
    evidence.has_points(hand, Scale.new(worths), at_least, at_most)
    rules.push(Rule { hand, cards: deck, at_least, at_most, worths })
  }

  check_position(edit rng, evidence, hands)
  expect Deals.new(evidence).count() == plain_count.count(hands.sum(), 3, rules)
}
