// Plays random small games in both the package and the model, and compares them after each fact.
import deals { Cards, Contradiction, Deals, Evidence, Scale }
import random { Rng }
import ./models/every_deal { Deal, Fact, Owners }

// The card at each of the model's places. They include both ends of a mask.
const card_at = [63, 0, 17, 32, 31, 5, 62, 40]

fn mask(places: [Int]) -> Cards { places.sum(place => u64(1) << card_at[place]) }

fn scale(worths: [Int]) -> Scale {
  Scale.new(List.filled_by(64, card => if card_at.find(card) is some(place) {
    worths[place]
  } else {
    31
  }))
}

fn record(edit evidence: Evidence, fact: Fact) {
  match fact {
    :lacks(hand, places) => evidence.lacks(hand, mask(places))
    :holds(hand, places) => evidence.holds(hand, mask(places))
    :holds_between(hand, places, at_least, at_most) =>
      evidence.holds_between(hand, mask(places), at_least, at_most)
    :has_points(hand, worths, at_least, at_most) =>
      evidence.has_points(hand, scale(worths), at_least, at_most)
    :was_dealt_between(hand, places, at_least, at_most) =>
      evidence.was_dealt_between(hand, mask(places), at_least, at_most)
    :was_dealt_points(hand, worths, at_least, at_most) =>
      evidence.was_dealt_points(hand, scale(worths), at_least, at_most)
    :play(hand, place) => evidence.play(hand, card_at[place])
    :receive(hand, place) => evidence.receive(hand, card_at[place])
  }
}

fn any_fact(edit rng: Rng, hand_count: Int) -> Fact {
  hand = rng.below(hand_count)
  places = rng.sample([0, 1, 2, 3, 4, 5, 6, 7], 1 + rng.below(6))
  match rng.below(9) {
    0 | 1 => :lacks(hand, places)
    2 => :holds(hand, places)
    3 => :play(hand, places[0])
    4 => :receive(hand, places[0])
    else => :holds_between(hand, places, rng.below(3), rng.below(4))
  }
}

// Its ends are near the points that the hand has in the real deal, or aren't real bounds at all.
fn point_fact(edit rng: Rng, hand_count: Int, real: Owners, worths: List<Int>) -> Fact {
  hand = rng.below(hand_count)
  held = every_deal.points(real, hand, worths)
  spread = [2, 6, 40][rng.below(3)]
  at_least = if rng.chance(0.2) {
    0
  } else {
    max(held - rng.below(spread) + Int(rng.chance(0.05)), 0)
  }

  at_most = if rng.chance(0.2) { 2000 } else { held + rng.below(spread) }
  :has_points(hand, worths, at_least, at_most)
}

// Most facts are chosen to agree with some deal, or few games would last.
fn next_fact(edit rng: Rng, hand_count: Int, listed: [Deal], scales: [List<Int>]) -> Fact {
  real = listed[rng.below(listed.size)]
  if not scales.is_empty() and rng.chance(0.4) {
    return point_fact(edit rng, hand_count, real.now, scales[rng.below(scales.size)])
  }

  loop {
    fact = any_fact(edit rng, hand_count)
    if rng.chance(0.08) or every_deal.after(real, fact) is not none { return fact }
  }
}

// Most facts move a card, so that many are played, picked up and played again before a limit on
// what was dealt. A limit's ends are near the truth.
fn late_fact(edit rng: Rng, hand_count: Int, listed: [Deal], scales: [List<Int>]) -> Fact {
  real = listed[rng.below(listed.size)]
  (hand, place) = (rng.below(hand_count), rng.below(card_at.size))
  if rng.chance(0.6) {
    return if real.now[place] is some(owner) { :play(owner, place) } else { :receive(hand, place) }
  }

  if rng.chance(0.2) { return next_fact(edit rng, hand_count, listed, scales) }
  if rng.chance(0.5) {
    worths = scales[rng.below(scales.size)]
    (at_least, at_most) = ends_near(edit rng, every_deal.points(real.first, hand, worths), 2000)
    return :was_dealt_points(hand, worths, at_least, at_most)
  }

  places = rng.sample([0, 1, 2, 3, 4, 5, 6, 7], rng.below(9))
  (at_least, at_most) = ends_near(edit rng, places.count(at => real.first[at] == hand), 64)
  :was_dealt_between(hand, places, at_least, at_most)
}

// A range that now and then misses the number, on either side.
fn ends_near(edit rng: Rng, number: Int, no_maximum: Int) -> (Int, Int) {
  at_least = max(number - rng.below(3) + Int(rng.chance(0.1)), 0)
  at_most = max(number + rng.below(2) - Int(rng.chance(0.2)), 0)
  (at_least, if rng.chance(0.1) { no_maximum } else { at_most })
}

fn as_masks(owners: Owners, hand_count: Int) -> List<Cards> {
  var deal = List.filled(hand_count, u64(0))
  for place, owner in owners {
    if owner is some(hand) { deal[hand] |= mask([place]) }
  }

  deal
}

fn compare(fitting: Deals, hand_count: Int, listed: [Owners]) {
  expect fitting.count() == listed.size

  // There are as many indexes as deals, so if each deal comes back from one, none is left over.
  for owners in listed {
    deal = as_masks(owners, hand_count)
    index = fitting.index_of(deal) else panic("a deal that fits has no index")
    expect fitting.at(index) == deal
  }

  odds = fitting.odds()
  for hand in 0..hand_count {
    for place, card in card_at {
      expect odds.ways(hand, card) == listed.count(owners => owners[place] == hand)
    }
  }
}

fn play_game(edit rng: Rng, scales: [List<Int>], is_late: Bool = false) {
  var sizes = List.filled(1 + rng.below(5), 0)
  dealt = rng.between(4, if sizes.size == 5 { 6 } else { 8 })
  for _ in 0..dealt { sizes[rng.below(sizes.size)] += 1 }

  var listed = every_deal.all_deals(card_at.size, sizes)
  var evidence = Evidence.new(mask(List.filled_by(dealt, place => place)), sizes)
  for _ in 0..if is_late { 25 } else { 10 } {
    fact = if is_late {
      late_fact(edit rng, sizes.size, listed, scales)
    } else {
      next_fact(edit rng, sizes.size, listed, scales)
    }

    listed = listed.filter_map(deal => every_deal.after(deal, fact))
    fitting = {
      record(edit evidence, fact)
      Deals.new(evidence)
    } catch Contradiction(_) {
      expect listed.is_empty()
      return
    }

    compare(fitting, sizes.size, listed.map(deal => deal.now))
  }
}

test "the package agrees with a list of every deal" (seed: u64) {
  var rng = random.new(seed)
  play_game(edit rng, [])
}

test "points on small worths and large ones agree with a list of every deal" (seed: u64) {
  var rng = random.new(seed)
  scales = [4, 32].map(bound => List.filled_by(card_at.size, _ => rng.below(bound)))
  play_game(edit rng, scales)
}

test "limits on what was dealt agree with a list of every deal, as cards come and go" (seed: u64) {
  var rng = random.new(seed)
  scales = [4, 32].map(bound => List.filled_by(card_at.size, _ => rng.below(bound)))
  for _ in 0..3 { play_game(edit rng, scales, is_late: true) }
}
