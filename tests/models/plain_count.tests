// A plain model of the count, for decks that are too large to list. It deals a card at a time, with
// no groups, packing or merging of states, and calls nothing of the package's.

// Of the cards, the hand holds from `at_least` to `at_most`. Card n counts `worths[n]` times.
pub data Rule { hand: Int, cards: u64, at_least: Int, at_most: Int, worths: [Int; 64] = [1; 64] }

// The hands' sizes have to be among the rules.
pub fn count(unseen: u64, hand_count: Int, rules: [Rule]) -> i128 {
  var ways = Map<List<Int>, i128>()
  ways[List.filled(rules.size, 0)] = 1
  for card in 0..64 {
    if (unseen >> card) & 1 == 0 { continue }
    var next = Map<List<Int>, i128>()
    for counts, so_far in ways {
      for hand in 0..hand_count {
        after = List.filled_by(
          rules.size,
          at => counts[at]
            + rules[at].worths[card] * Int(
              rules[at].hand == hand and (rules[at].cards >> card) & 1 == 1
            ),
        )
        if every_rule(rules, after, (rule, held) => held <= rule.at_most) {
          next.get_or_insert(after, 0) += so_far
        }
      }
    }

    ways = next
  }

  var total: i128 = 0
  for counts, so_far in ways {
    if every_rule(rules, counts, (rule, held) => held >= rule.at_least) { total += so_far }
  }

  total
}

fn every_rule(rules: [Rule], counts: [Int], is_met: fn(Rule, Int) -> Bool) -> Bool {
  for at, rule in rules {
    if not is_met(rule, counts[at]) { return false }
  }

  true
}
