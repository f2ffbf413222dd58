// Works out in how many deals each hand holds each card.
import ./cards { Card, Cards, Count, lowest }
import ./paths { root }
import ./graph { DealCount, Graph, Stage }
import ./subsets { choose, divide }

pub type Odds {
  // The number of deals that fit.
  pub readonly total: DealCount,
  ways_by_hand: List<[i128; 64]>,
}

// The number of deals in which the hand holds the card. Its exact odds are that many in `total`.
pub fn Odds.ways(self, hand: Size, card: Card) -> i128 { @ways_by_hand[hand][card] }

// The same odds as a float. That's rounded, so ask `ways` whether a card is certain.
pub fn Odds.chance(self, hand: Size, card: Card) -> F64 { F64(@ways(hand, card)) / F64(@total) }

pub simd fn of(graph: Graph) -> Odds {
  // No number on the way is larger than the count, so most positions need only 64 bits.
  if graph.totals.is_wide(root) {
    add_up<i128>(graph, edge => graph.totals.get(edge), (a, b) => a * b, n => n, n => n)
  } else {
    add_up<u64>(graph, edge => graph.totals.narrow[edge], (a, b) => a * b, n => n, n => n)
  }
}

// Works forward through the graph in numbers of type N, whose arithmetic the closures supply.
inline fn add_up<N: Addable>(
  graph: Graph,
  total: fn(Size) -> N,
  times: fn(N, N) -> N,
  from_u64: fn(u64) -> N,
  widen: fn(N) -> i128,
) -> Odds {
  var odds = Odds {
    total: graph.count,
    ways_by_hand: List.filled(graph.paths.holdings.known.size, [i128(0); 64]),
  }

  for hand, known in graph.paths.holdings.known { odds.set(hand, known, graph.count) }

  // For each node of a layer, the ways to deal the cards that come before it. These are counted
  // from 1, and item 0 takes what goes to the ends.
  widest = graph.stages.map(stage => stage.end_edge - stage.first_edge).max() else 1
  var arrivals = List<N>.filled(widest + 1, 0), next_arrivals = List<N>.filled(widest + 1, 0)
  arrivals[1] = from_u64(1)

  // The deals in which a given card of the group is still in the pool.
  var unclaimed: i128 = 0
  for Stage { step, first_edge, end_edge, .. } in graph.stages {
    var deals_by_share: [N; 65] = [0; 65], node = 0
    for offset, edge in graph.paths.edges[first_edge..end_edge] {
      node = max(node, (offset + 1) * Int(edge.opens_node))
      finishes = total(edge.target + edge.target_span)

      // A dead end can have more arrivals than there are deals, and so could overflow.
      through = times(arrivals[node], from_u64(edge.choices(step) * u64(finishes != 0)))
      deals_by_share[edge.share] += times(through, finishes)
      next_arrivals[max(edge.target - end_edge + 1, 0)] += through
    }

    arrivals[..end_edge - first_edge + 1].fill(0)
    swap(edit arrivals, edit next_arrivals)
    if step.is_single_card {
      for seat, hand in graph.paths.hands {
        odds.set(hand, step.group, widen(deals_by_share[seat]))
      }

      continue
    }

    ways = ways_per_card(share => widen(deals_by_share[share]), step.group.count_ones())
    odds.set(step.hand, step.group, ways)
    unclaimed = (if step.opens_group() { graph.count } else { unclaimed }) - ways
    if step.last_hand is some(hand) { odds.set(hand, step.group, unclaimed) }
  }

  odds
}

// A group's cards are interchangeable, so each choice of a share is in equally many deals. Dividing
// first is therefore exact, and keeps every product within the count.
inline fn ways_per_card(deals_with: fn(Count) -> i128, group_size: Count) -> i128 {
  var ways: i128 = 0
  for share in 1..=group_size {
    deals = deals_with(share)
    if deals == 0 { continue }
    ways += divide(deals, choose(group_size, share)).0 * choose(group_size - 1, share - 1)
  }

  ways
}

fn Odds.set(edit self, hand: Size, cards: Cards, ways: i128) {
  var rest = cards
  while rest != 0 {
    @ways_by_hand[hand][lowest(rest)] = ways
    rest &= rest - 1
  }
}
