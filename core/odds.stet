// Works out in how many deals each hand holds each card.
import ./cards { Card, Cards, Count, lowest }
import ./graph { Graph }
import ./subsets { choose }

pub type Odds {
  // The number of deals that fit.
  pub readonly total: i128,
  ways_by_hand: List<[i128; 64]>,
}

// The number of deals in which the hand holds the card. Its exact odds are that many in `total`.
pub fn Odds.ways(self, hand: Size, card: Card) -> i128 { @ways_by_hand[hand][card] }

// The same odds as a float. That's rounded, so ask `ways` whether a card is certain.
pub fn Odds.chance(self, hand: Size, card: Card) -> F64 { F64(@ways(hand, card)) / F64(@total) }

pub fn of(graph: Graph) -> Odds {
  var odds = Odds { total: graph.count, ways_by_hand: List.filled(graph.known.size, [i128(0); 64]) }
  for hand, known in graph.known { odds.set(hand, known, graph.count) }

  // For each node, the ways to deal the cards that come before it.
  var arrivals = List.filled(graph.nodes.size + 1, i128(0))
  arrivals[0] = 1

  // The deals in which a given card of the group is still in the pool.
  var first_node = 0, unclaimed: i128 = 0
  for at, step in graph.steps {
    end_node = first_node + graph.layer_sizes[at]
    deals_by_share = cross_layer(graph, first_node, end_node, edit arrivals)
    ways = ways_per_card(deals_by_share, step.group.count_ones())
    odds.set(step.hand, step.group, ways)
    unclaimed = (if step.opens_group { graph.count } else { unclaimed }) - ways
    if step.last_hand is some(hand) { odds.set(hand, step.group, unclaimed) }
    first_node = end_node
  }

  odds
}

// Carries the arrivals on to the next layer, and returns the number of deals in which the step's
// hand takes each number of cards.
fn cross_layer(
  graph: Graph,
  first_node: Size,
  end_node: Size,
  edit arrivals: [i128],
) -> [i128; 65] {
  var deals_by_share = [i128(0); 65]
  for at in first_node..end_node {
    node = graph.nodes[at]
    var skipped: i128 = 0
    for offset in 0..Int(node.edge_count) {
      edge = node.first_edge + offset
      finishes = graph.totals[edge] - skipped
      skipped = graph.totals[edge]

      // A dead end can have more arrivals than there are deals, and so could overflow.
      if finishes == 0 { continue }
      share = node.fewest + offset
      deals_by_share[share] += arrivals[at] * finishes
      arrivals[graph.targets[edge]] += arrivals[at] * choose(node.pool, share)
    }
  }

  deals_by_share
}

// A group's cards are interchangeable, so each choice of a share is in equally many deals. Dividing
// first is therefore exact, and keeps every product within the count.
fn ways_per_card(deals_by_share: [i128; 65], group_size: Count) -> i128 {
  var ways: i128 = 0
  for share in 1..=group_size {
    ways += deals_by_share[share] / choose(group_size, share) * choose(group_size - 1, share - 1)
  }

  ways
}

fn Odds.set(edit self, hand: Size, cards: Cards, ways: i128) {
  var rest = cards
  while rest != 0 {
    @ways_by_hand[hand][lowest(rest)] = ways
    rest &= rest - 1
  }
}
