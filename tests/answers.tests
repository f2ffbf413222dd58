// Ways to read what the package answers for some evidence.
import deals { Cards, Deals, Evidence }
import random

// What hand 0 has in each of the deals.
pub fn first_hands(evidence: Evidence) -> List<Cards> {
  fitting = Deals.new(evidence)
  List.filled_by(Int(fitting.count()), index => fitting.at(index)[0]).sorted()
}

// The first draws from seed 1.
pub fn first_draws(fitting: Deals, count: Int) -> List<List<Cards>> {
  var rng = random.new(1)
  List.filled_by(count, _ => fitting.draw(edit rng))
}
