// Works out in how many deals each hand holds each card.
part proofs/odds

import ./cards { Card, Cards, Count, has, lowest, only }
import ./graph { DealCount, Graph, Stage }
import ./holdings { held_before, held_by }
import ./paths { key_of, path_step }
import ./steps { Step, progress_at, step_divides_pool }
import ./subsets { divide }
import ./totals { Totals }
import ./proofs/chances { Goal, cards_are_alike, is_in_layer }
import ./proofs/numbering { deal_at, index_has_a_deal }
import ./proofs/turns { ahead_at, stage_at, stage_is_ahead }
import ./proofs/ways

pub type Odds {
  // The number of deals that fit.
  pub readonly total: DealCount,
  ways_by_hand: List<[i128; 64]>,
}

// The number of deals in which the hand holds the card. Its exact odds are that many in `total`.
pub fn Odds.ways(self, hand: Size, card: Card) -> i128 { @ways_by_hand[hand][card] }

// The same odds as a float. That's rounded, so ask `ways` whether a card is certain.
pub fn Odds.chance(self, hand: Size, card: Card) -> F64 { F64(@ways(hand, card)) / F64(@total) }

// In how many of the first deals the hand holds the card.
pub spec fn deals_with(graph: Graph, hand: Int, card: Card, count: Int) -> Int {
  opaque
  if count <= 0 { return 0 }
  deals_with(graph, hand, card, count - 1)
    + Int(has(held_by(deal_at(graph, count - 1), hand), card))
}

pub spec fn are_exact(odds: Odds, graph: Graph) -> Bool {
  odds.total == graph.count
    and odds.ways_by_hand.size == graph.hand_count()
    and every hand in 0..graph.hand_count() {
      every card in 0..64 {
        odds.ways(hand, card) == deals_with(graph, hand, card, Int(graph.count))
      }
    }
}

// A kind of number that deals are counted in.
trait Tally {
  can_hold(totals: Totals) -> Bool
  total(totals: Totals, edge: Size) -> Self
  from_u64(number: u64) -> Self
  times(self, other: Self) -> Self
  widen(self) -> i128
}

u64 is Tally {
  fn can_hold(totals: Totals) -> Bool { not totals.is_wide(0) }
  fn total(totals: Totals, edge: Size) -> u64 { totals.narrow[edge] }
  fn from_u64(number: u64) -> u64 { number }
  fn times(self, other: u64) -> u64 { self * other }
  fn widen(self) -> i128 { self }
}

i128 is Tally {
  fn can_hold(_totals: Totals) -> Bool { true }
  fn total(totals: Totals, edge: Size) -> i128 { totals.get(edge) }
  fn from_u64(number: u64) -> i128 { number }
  fn times(self, other: i128) -> i128 { self * other }
  fn widen(self) -> i128 { self }
}

pub simd fn of(graph: Graph) -> Odds {
  claim are_exact(result, graph)

  // No number on the way is larger than the count, so most positions need only 64 bits.
  if graph.totals.is_wide(0) { add_up<i128>(graph) } else { add_up<u64>(graph) }
}

// Works forward through the graph in numbers of type N.
inline fn add_up<N: Tally + Addable>(graph: Graph) -> Odds {
  proved require N.can_hold(graph.totals)
  claim are_exact(result, graph)

  var odds = Odds.of_known_cards(graph)

  // For each node of a layer, the ways to deal the cards that come before it. These are counted
  // from 1, and item 0 takes what goes to the ends.
  widest = graph.stages.map(stage => stage.end_edge - stage.first_edge).max() else 1
  var arrivals = List<N>.filled(widest + 1, 0), next_arrivals = List<N>.filled(widest + 1, 0)
  if not graph.stages.is_empty() {
    arrivals[graph.paths.start.first_edge - graph.stages[0].first_edge + 1] = N.from_u64(1)
  }

  proof flow_starts(graph, widened(arrivals))

  // The deals in which a given card of the group is still in the pool.
  var unclaimed: i128 = 0
  for at, Stage { step, first_edge, end_edge, .. } in graph.stages {
    invariant are_arrivals(graph, at, widened(arrivals)),
      odds.are_settled(graph, at),
      is_unclaimed(graph, at, unclaimed)

    next_size = graph.stages.get(at + 1).map(next => next.end_edge - next.first_edge) else 0
    next_arrivals[..next_size + 1].fill(0)
    spec arrived = widened(arrivals)
    arrivals[0] = 0
    var deals_by_key: [N; 65] = [0; 65], top_key = 0, node = 0
    spec flows = widened(arrivals)
    proof layer_starts(graph, at, arrived, flows, widened(next_arrivals), widened(deals_by_key))
    for offset, edge in graph.paths.edges[first_edge..end_edge] {
      invariant 0 <= node <= offset,
        0 <= top_key <= 64,
        every key in top_key + 1..65 { deals_by_key[key] == 0 }
      invariant is_flow(
        graph,
        at,
        first_edge + offset,
        node,
        flows,
        widened(next_arrivals),
        widened(deals_by_key),
      )

      spec (was_node, was_next, was_deals) = (node, widened(next_arrivals), widened(deals_by_key))
      node = max(node, (offset + 1) * Int(edge.opens_node))
      finishes = N.total(graph.totals, edge.node().last_edge())

      // A dead end can have more arrivals than there are deals, and so could overflow.
      through = arrivals[node].times(N.from_u64(edge.choices(step) * u64(finishes != 0)))

      top_key = max(top_key, key_of(step, edge))
      deals_by_key[key_of(step, edge)] += through.times(finishes)
      next_arrivals[max(edge.target - end_edge + 1, 0)] += through
      proof flow_goes_on(
        graph,
        at,
        first_edge + offset,
        was_node,
        node,
        through.widen(),
        flows,
        was_next,
        widened(next_arrivals),
        was_deals,
        widened(deals_by_key),
      )
    }

    proof layer_ends(graph, at, node, flows, widened(next_arrivals), widened(deals_by_key))
    swap(edit arrivals, edit next_arrivals)
    if step.is_single_card {
      odds.settle_card(graph, at, deals_by_key)
      proof nothing_is_unclaimed(graph, at, unclaimed)
    } else {
      left = ways_per_card(step, deals_by_key, top_key)
      odds.settle_share(graph, at, unclaimed, left, proof_only(widened(deals_by_key)))
      unclaimed = left
    }
  }

  proof all_are_settled(graph, odds)
  odds
}

inline fn Odds.of_known_cards(graph: Graph) -> Odds {
  claim result.are_settled(graph, 0), is_unclaimed(graph, 0, 0)

  var odds = Odds {
    total: graph.count,
    ways_by_hand: List.filled(graph.hand_count(), [i128(0); 64]),
  }

  for hand, known in graph.paths.holdings.known {
    invariant every each, cards in graph.paths.holdings.known {
      every card in 0..64 {
        odds.ways_by_hand[each][card]
          == if each < hand and has(cards, card) { graph.count } else { 0 }
      }
    }

    odds.set(hand, known, graph.count)
  }

  proof known_are_settled(graph, odds)
  odds
}

// `deals` has the number of deals in which each seat takes this stage's single card.
inline fn Odds.settle_card<N: Tally + Addable>(edit self, graph: Graph, at: Size, deals: [N; 65]) {
  proved require @are_settled(graph, at),
    at < graph.stages.size,
    graph.stages[at].step.is_single_card
  proved require are_sums(graph, at, widened(deals))
  claim @are_settled(graph, at + 1)

  group = graph.stages[at].step.group
  for seat, hand in graph.paths.seating {
    prove every card in 0..64 {
      not has(group, card) or deals[seat].widen() == deals_with(graph, hand, card, Int(graph.count))
    } by {
      if has(group, card) { seat_has_odds(graph, at, seat, card, widened(deals)) }
    }

    @set(hand, group, deals[seat].widen())
  }

  proof card_is_settled(graph, at, old self, self)
}

// `left` is the number of deals in which a given card is still in the pool after this stage.
inline fn Odds.settle_share(
  edit self,
  graph: Graph,
  at: Size,
  unclaimed: i128,
  left: i128,
  deals: ProofOnly<List<i128>>,
) {
  proved require @are_settled(graph, at),
    at < graph.stages.size,
    is_unclaimed(graph, at, unclaimed),
    are_sums(graph, at, deals)
  spec stage_step = graph.stages[at].step

  proved require not stage_step.is_single_card, is_per_card(stage_step, deals, left)
  claim @are_settled(graph, at + 1), is_unclaimed(graph, at + 1, left)

  step = graph.stages[at].step
  ways = (if step.opens_group() { graph.count } else { unclaimed }) - left
  proof stage_at(graph, at)
  @set(step.hand, step.group, ways)
  if step.last_hand is some(hand) { @set(hand, step.group, left) }
  proof share_is_settled(graph, at, unclaimed, left, deals, old self, self)
}

// A group's cards are interchangeable, so each is left in an even part of the cards that all the
// deals leave. Dividing first keeps every product within the count.
inline fn ways_per_card<N: Tally + Addable>(
  step: Step,
  deals_by_left: [N; 65],
  most_left: Count,
) -> i128 {
  proved require not step.is_single_card,
    every left in most_left + 1..65 { deals_by_left[left] == 0 }
  claim is_per_card(step, widened(deals_by_left), result)

  size = step.group.count_ones()
  spec deals = widened(deals_by_left)
  var ways: i128 = 0, spare = 0
  for left in 0..most_left + 1 {
    invariant 0 <= spare <= 4096 * left,
      size * ways + spare == weighted(Goal { stage: 0, seat: 0 }, step, deals, left)

    if deals_by_left[left].widen() == 0 { continue }
    (each, over) = divide(deals_by_left[left].widen(), u64(size))
    ways += each * left
    spare += Int(over) * left
  }

  proof rest_are_none(Goal { stage: 0, seat: 0 }, step, deals, most_left + 1, 65)
  ways + spare / size
}

fn Odds.set(edit self, hand: Size, cards: Cards, ways: i128) {
  claim @total == old @total, @ways_by_hand.size == (old @ways_by_hand).size
  claim every each, row in @ways_by_hand {
    every card in 0..64 {
      row[card]
        == if each == hand and has(cards, card) { ways } else { (old @ways_by_hand)[each][card] }
    }
  }

  var rest = cards
  while rest != 0 {
    @ways_by_hand[hand][lowest(rest)] = ways
    rest &= rest - 1
  }
}
