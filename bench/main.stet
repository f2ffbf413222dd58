// Times counting, odds and drawing, from an ordinary position up to hard ones. Build it optimized.
import deals { Deals, Evidence }
import random
import deals/standard { cards, clubs, deck, diamonds, hearts, high_card_points, spades }

const suits = [clubs, diamonds, hearts, spades]

fn bridge_position() -> Evidence {
  Evidence.new(deck & ~cards("AS 9S 4S KH 8H 3H QD 7D 5D 2D JC 6C 3C"), [13, 13, 13])
}

fn three_hidden_hands() -> Evidence {
  var evidence = bridge_position()
  evidence.holds(1, cards("AH KC"))
  evidence.holds_between(2, spades, 5, 6)
  evidence.lacks(2, diamonds)
  evidence.lacks(0, clubs)
  evidence
}

fn every_suit_limited() -> Evidence {
  var evidence = Evidence.new(deck, [13, 13, 13, 13])
  for hand in 0..4 {
    for suit in suits { evidence.holds_between(hand, suit, 2, 5) }
  }

  evidence
}

// Limits on aces and kings cut across the limits on suits.
fn crossing_limits() -> Evidence {
  var evidence = every_suit_limited()
  evidence.holds_between(0, cards("AS AH AD AC"), 2, 3)
  evidence.holds_between(2, cards("KS KH KD KC"), 1, 2)
  evidence
}

// All 64 cards, with a group for nearly every set of owners.
fn scattered_voids() -> Evidence {
  var evidence = Evidence.new(u64.max_value(), [16, 16, 16, 16]), rng = random.new(1)
  for hand in 0..4 {
    evidence.lacks(hand, rng.next() & rng.next() & ~(u64(0xffff) << (16 * hand)))
  }

  evidence
}

// Nine opponents of two cards each, the board and the stock.
fn poker_table() -> Evidence {
  var evidence = Evidence.new(deck & ~cards("AS KS"), [2, 2, 2, 2, 2, 2, 2, 2, 2, 5, 27])
  evidence.holds_between(0, cards("AH AD AC KH KD KC"), 1, 2)
  evidence.holds_between(4, hearts, 2, 2)
  evidence
}

fn with_15_to_17(take evidence: Evidence) -> Evidence {
  evidence.has_points(0, high_card_points, 15, 17)
  evidence
}

fn with_one_no_trump(take evidence: Evidence) -> Evidence {
  for suit in suits { evidence.holds_between(0, suit, 2, 5) }
  with_15_to_17(evidence)
}

fn auction() -> Evidence {
  var evidence = with_one_no_trump(bridge_position())
  evidence.has_points(1, high_card_points, 8, 11)
  evidence.holds_between(1, spades, 5, 6)
  evidence.has_points(2, high_card_points, 0, 7)
  evidence.holds_between(2, hearts, 5, 7)
  evidence
}

fn most_points() -> Evidence {
  var evidence = Evidence.new(deck, [13, 13, 13, 13])
  evidence.has_points(0, high_card_points, 37, 2000)
  evidence
}

// Returns the mean time of a call in microseconds, over about a third of a second.
fn microseconds<E>(batch: Int, work: fn() fails E) -> F64 fails E {
  start = Clock.monotonic()
  var calls = 0
  while Clock.monotonic() - start < 300ms {
    for _ in 0..batch { work() }
    calls += batch
  }

  (Clock.monotonic() - start).float_seconds() * 1e6 / F64(calls)
}

fn report(name: Str, evidence: Evidence) {
  fitting = Deals.new(evidence) catch problem {
    Console.print("{name}: {problem}")
    return
  }

  var rng = random.new(1), deal = fitting.at(0), checksum: u64 = 0
  counting = microseconds(1, () => { checksum +%= u64.wrap(Deals.new(evidence).count()) })
  odds = microseconds(1, () => { checksum +%= u64.wrap(fitting.odds().ways(0, 0)) })
  drawing = microseconds(1000, () => {
    fitting.draw_into(edit rng, edit deal)
    checksum +%= deal[0]
  })

  var many = List.filled(1000 * deal.size, u64(0))
  drawing_many = microseconds(1, () => {
    fitting.draw_many(edit rng, edit many)
    checksum +%= many[0]
  })

  rates = [1e6 / drawing, 1e9 / drawing_many].map(rate => rate.to_fixed(0))
  columns = [counting.to_fixed(1), odds.to_fixed(1), rates[0], rates[1], checksum.hex(16)]
  Console.print("{name.pad_end(20)}{columns.map(column => column.pad_start(18)).join("")}")
}

fn main() {
  // The checksum is only printed so that the compiler can't drop the work.
  titles = ["count (us)", "odds (us)", "deals a second", "by draw_many", "checksum"]
  Console.print("{"".pad_end(20)}{titles.map(title => title.pad_start(18)).join("")}")
  report("three hidden hands", three_hidden_hands())
  report("fresh bridge deal", Evidence.new(deck, [13, 13, 13, 13]))
  report("every suit limited", every_suit_limited())
  report("crossing limits", crossing_limits())
  report("scattered voids", scattered_voids())
  report("poker table", poker_table())
  report("15 to 17 points", with_15_to_17(bridge_position()))
  report("auction", auction())
  report("no-trump, four hands", with_one_no_trump(Evidence.new(deck, [13, 13, 13, 13])))
  report("37 points", most_points())
}
