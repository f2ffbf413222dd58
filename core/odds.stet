// Works out in how many deals each hand holds each card.
import ./cards { Card, Cards, Count, lowest }
import ./explore { root }
import ./graph { Graph, Stage }
import ./subsets { choose }

pub type Odds {
  // The number of deals that fit.
  pub readonly total: i128,
  ways_by_hand: List<[i128; 64]>,
}

// The number of deals in which the hand holds the card. Its exact odds are that many in `total`.
pub fn Odds.ways(self, hand: Size, card: Card) -> i128 { @ways_by_hand[hand][card] }

// The same odds as a float. That's rounded, so ask `ways` whether a card is certain.
pub fn Odds.chance(self, hand: Size, card: Card) -> F64 { F64(@ways(hand, card)) / F64(@total) }

pub fn of(graph: Graph) -> Odds {
  var odds = Odds { total: graph.count, ways_by_hand: List.filled(graph.known.size, [i128(0); 64]) }
  for hand, known in graph.known { odds.set(hand, known, graph.count) }

  // For each node, the ways to deal the cards that come before it.
  var arrivals = List.filled(graph.edges.size + 1, i128(0))
  arrivals[root] = 1

  // The deals in which a given card of the group is still in the pool.
  var unclaimed: i128 = 0
  for stage in graph.stages {
    step = stage.step
    deals_by_share = cross_layer(graph, stage, edit arrivals)
    if step.is_single_card {
      for seat, hand in graph.hands { odds.set(hand, step.group, deals_by_share[seat]) }
      continue
    }

    ways = ways_per_card(deals_by_share, step.group.count_ones())
    odds.set(graph.hands[step.seat], step.group, ways)
    unclaimed = (if step.opens_group { graph.count } else { unclaimed }) - ways
    if step.last_seat is some(seat) { odds.set(graph.hands[seat], step.group, unclaimed) }
  }

  odds
}

// Carries the arrivals on to the next layer, and returns the number of deals that have each share.
fn cross_layer(graph: Graph, stage: Stage, edit arrivals: [i128]) -> [i128; 65] {
  var deals_by_share = [i128(0); 65], arrived: i128 = 0
  for at in stage.first_edge..stage.end_edge {
    edge = graph.edges[at]
    if edge.opens_node { arrived = arrivals[at] }

    // A dead end can have more arrivals than there are deals, and so could overflow.
    if not graph.is_live(edge) { continue }
    deals_by_share[edge.share] += arrived * (graph.total(at) - graph.skipped(at))
    choices = if stage.step.is_single_card { 1 } else { choose(edge.pool, edge.share) }
    arrivals[edge.target] += arrived * choices
  }

  deals_by_share
}

// A group's cards are interchangeable, so each choice of a share is in equally many deals. Dividing
// first is therefore exact, and keeps every product within the count.
fn ways_per_card(deals_by_share: [i128; 65], group_size: Count) -> i128 {
  var ways: i128 = 0
  for share in 1..=group_size {
    ways += deals_by_share[share] / choose(group_size, share) * choose(group_size - 1, share - 1)
  }

  ways
}

fn Odds.set(edit self, hand: Size, cards: Cards, ways: i128) {
  var rest = cards
  while rest != 0 {
    @ways_by_hand[hand][lowest(rest)] = ways
    rest &= rest - 1
  }
}
