// Ways to read what the package answers for some evidence.
import deals { Cards, Deals, Evidence, TooLarge, default_max_table_size }
import random

// What hand 0 has in each of the deals.
pub fn first_hands(evidence: Evidence) -> List<Cards> {
  fitting = Deals.new(evidence)
  List.filled_by(Int(fitting.count()), index => fitting.at(index)[0]).sorted()
}

// The first draws from seed 1.
pub fn first_draws(fitting: Deals, count: Int) -> List<List<Cards>> {
  var rng = random.new(1)
  List.filled_by(count, _ => fitting.draw(edit rng))
}

// `ways` has every card's odds in every hand, and `indexed` has the deals at a few indexes.
pub data Answers {
  count: i128,
  ways: List<i128>,
  indexed: List<List<Cards>>,
  draws: List<List<Cards>>,
}

pub fn answers(evidence: Evidence, max_table_size: Int = default_max_table_size) -> Answers {
  fitting = Deals.new(evidence, max_table_size)
  odds = fitting.odds()
  Answers {
    count: fitting.count(),
    ways: List.filled_by(64 * evidence.hands.size, at => odds.ways(at / 64, at % 64)),
    indexed: [0, fitting.count() / 2, 123_456_789 % fitting.count()].map(at => fitting.at(at)),
    draws: first_draws(fitting, 100),
  }
}

// Expects the same answers or the same failure, in tables of every size. It counts many times, and
// so only suits a small table.
pub fn expect_alike(evidence: Evidence, expected: Evidence) {
  expect smallest_table(evidence) == smallest_table(expected)
  for size in [0, 5, 10, 20, 40, 80, 160, 100_000] {
    expect outcome(evidence, size) == outcome(expected, size)
  }
}

type Outcome = counted(Answers) | refused(Text)

fn outcome(evidence: Evidence, max_table_size: Int) -> Outcome {
  :counted(answers(evidence, max_table_size) catch failure { return :refused("{failure}") })
}

fn smallest_table(evidence: Evidence) -> Int {
  var too_small = -1, enough = 1 << 16
  while enough - too_small > 1 {
    middle = (too_small + enough) / 2
    if fits_table(evidence, middle) { enough = middle } else { too_small = middle }
  }

  enough
}

fn fits_table(evidence: Evidence, max_table_size: Int) -> Bool {
  _ = Deals.new(evidence, max_table_size) catch failure { return failure is not TooLarge(_) }
  true
}
