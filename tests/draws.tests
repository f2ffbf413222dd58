import deals { Deals, Evidence, Scale }
import random
import sim
import tasks

// Dealing these cards one at a time, each to any hand that may have it, would favor some deals.
fn lopsided() -> Deals {
  var evidence = Evidence.new(0b11_1111, [2, 2, 2])
  evidence.lacks(0, 0b00_0011)
  evidence.holds_between(1, 0b00_1110, 1, 2)
  Deals.new(evidence)
}

fn lopsided_with_points() -> Deals {
  var evidence = copy lopsided().evidence
  evidence.has_points(2, Scale.new([0, 3, 3, 1, 7, 3]), 3, 7)
  Deals.new(evidence)
}

test "every deal that fits is drawn about equally often" {
  fitting = if each(false, true) { lopsided_with_points() } else { lopsided() }
  var rng = random.new(1), times = Map<List<u64>, Int>()
  for _ in 0..300 * Int(fitting.count()) { times.increment(fitting.draw(edit rng)) }

  // That's four standard deviations.
  expect times.size == fitting.count()
  expect times.all((_, drawn) => 230 <= drawn <= 370)
}

test "drawing into a deal gives what drawing a new one does" (seed: u64) {
  fitting = lopsided()
  var first = random.new(seed), second = random.new(seed), deal = [u64.max_value(); 3]
  for _ in 0..5 {
    fitting.draw_into(edit first, edit deal)
    expect deal[..] == fitting.draw(edit second)
  }
}

test "drawing no deals, or deals of no hands, is fine" {
  var rng = random.new(1), nothing = List<u64>()
  lopsided().draw_many(edit rng, edit nothing)
  no_hands = Deals.new(Evidence.new(0, []))
  no_hands.draw_many(edit rng, edit nothing)
  expect no_hands.draw(edit rng).is_empty()
}

fn draw_sets(fitting: Deals, size: Int) -> List<u64> {
  var rng = random.new(1), drawn = List.filled(size, u64(0))
  fitting.draw_many(edit rng, edit drawn)
  drawn
}

test "drawing many panics unless the list holds a whole number of deals" {
  fitting = Deals.new(Evidence.new(0b1111, [2, 2]))
  expect draw_sets(fitting, 4).chunks(2).all(deal => fitting.evidence.allows(deal))
  sim.allow_panics(1)
  expect tasks.isolated(() => draw_sets(fitting, 3)) fails tasks.StopReport { .. }
}
