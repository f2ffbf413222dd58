// Turns the patterns that an index chose into cards, a byte at a time.
//
// A hand's *picks* are its patterns for the groups that offer it a choice, end to end in the order
// of their places, so they have a bit for each place that the hands before it left. Hand 0's have a
// bit for every place, even in a group that it doesn't pick from, and so are ready to use.
part proofs/layout

must only panic explicitly

import ./cards { Cards }
import ./cells { cell, put }
import ./graph { Graph, Stage }
import ./holdings { held_before, held_by }
import ./paths { deal_edge }
import ./patterns { fits_in, is_ranked, pattern_is_ranked, pattern_of, ranked_fits }
import ./places {
  ByteCards, Places, all_places_are_gathered, fewer_cards_have_fewer_places, group_is_gathered,
  no_cards_have_no_places, places_follow_cards,
}
import ./spreading { gather, gathering_joins, gathering_nothing, spreads_to }
import ./steps { Seat, Step, step_divides_pool }
import ./proofs/numbering { deal_at, have_deals }
import ./proofs/turns {
  is_picked_by, nothing_is_ahead, picks_are_ahead, picks_from, rest_is_left, rests_from,
  singles_from, stage_at, stage_describes, stage_is_ahead, turn_is_ahead,
}
import ./proofs/ways { rank_in, rank_is_a_choice }

// What a hand does, once the hands before it have had their turns.
data Turn {
  seat: Seat = 0,
  picks_from: Cards = 0,
  gets_rest_of: Cards = 0,
  // The places of those two sets of cards.
  pick_places: u64 = 0,
  rest_places: u64 = 0,
}

pub type Layout { turns: List<Turn>, pub readonly places: Places }

pub spec fn Layout.is_for(self, graph: Graph) -> Bool {
  opaque
  @turns.size == graph.paths.holdings.known.size
    and (every step in graph.paths.steps { @places.lay_out(step) })
    and every hand, turn in @turns {
      turn.is_from(graph, 0, hand, @places.cards) and turn.is_placed(@places)
    }
}

// The part of a hand's picks that comes from this stage on.
pub spec fn Layout.picks_ahead(self, graph: Graph, deal: [Cards], at: Int, hand: Int) -> u64 {
  opaque
  picked = held_by(deal, hand) & picks_from(graph.stages, at, hand)
  gather(@places.of(picked), @places.of(@pool_of(graph, deal, hand)))
}

// How many bits that has, for any hand but the first.
pub spec fn width_ahead(graph: Graph, deal: [Cards], at: Int, hand: Int) -> Int {
  opaque

  claim 0 <= result <= 64

  (picks_from(graph.stages, at, hand) & ~held_before(deal, hand)).count_ones()
}

// Where a stage's pattern goes in the first hand's picks.
pub inline fn Layout.first_shift(self, step: Step) -> Int {
  (step.later & @places.cards).count_ones()
}

// The cards that a hand has from the groups of several cards.
pub spec fn dealt_to(graph: Graph, deal: [Cards], hand: Int) -> Cards {
  opaque
  held_by(deal, hand) & grouped_cards(graph)
}

pub simd fn Layout.new(graph: Graph) -> Layout {
  claim result.is_for(graph)

  var turns = List.filled(graph.paths.holdings.known.size, Turn {}), cards: Cards = 0
  proof turns_start(graph, turns)
  for at, stage in reverse graph.stages {
    invariant are_turns_from(graph, at, turns, cards)

    spec (was, was_cards) = (turns, cards)
    proof stage_at(graph, at)
    Stage { step, role, .. } = stage
    if role is :picks {
      cards |= step.group
      turns[step.hand].seat = step.seat
      turns[step.hand].picks_from |= step.group
    }

    if role is :takes_pool { turns[step.hand].gets_rest_of |= step.group }
    if step.last_hand is some(hand) { turns[hand].gets_rest_of |= step.group }
    proof turns_grow(graph, at, was, was_cards, turns, cards)
  }

  places = Places.new(graph.paths.holdings, graph.paths.seating, graph.paths.steps, cards)
  for at in 0..turns.size {
    invariant every hand, turn in turns {
      turn.is_from(graph, 0, hand, cards) and (hand >= at or turn.is_placed(places))
    }

    turns[at].pick_places = places.find(turns[at].picks_from)
    turns[at].rest_places = places.find(turns[at].gets_rest_of)
  }

  Layout { turns, places }
}

// The picks, by seat and lane, are those of the deals that have these indexes.
pub spec fn Layout.has_picks<seats, max_lanes>(
  self,
  graph: Graph,
  indexes: [i128],
  picks: [[u64; max_lanes]; seats],
) -> Bool {
  @is_for(graph)
    and indexes.size <= max_lanes
    and graph.paths.seating.size <= seats
    and have_deals(graph, indexes)
    and every lane, index in indexes {
      every seat, hand in graph.paths.seating {
        picks[seat][lane] == @picks_ahead(graph, deal_at(graph, index), 0, hand)
      }
    }
}

// Writes deals end to end. Each hand gets the cards that its seat's picks stand for, and those that
// `others` has for that lane and hand.
pub inline fn Layout.write_deals<seats, max_lanes>(
  self,
  lanes: Size,
  picks: [[u64; max_lanes]; seats],
  others: readonly fn(Size, Size) -> Cards,
  edit deals: [Cards],
  graph: ProofOnly<Graph>,
  indexes: ProofOnly<List<i128>>,
) {
  proved require deals.size == lanes * graph.hand_count()
  proved require indexes.size == lanes, @has_picks(graph, indexes, picks)
  claim every lane, index in indexes {
    every hand in 0..graph.paths.holdings.known.size {
      cell(deals, graph.paths.holdings.known.size, lane, hand)
        == others(lane, hand) | dealt_to(graph, deal_at(graph, index), hand)
    }
  }

  // Most games hide three hands, so those get copies of the code whose loops are unrolled.
  is_usual = @turns.size == 3 and @turns[2].picks_from == 0
  match (is_usual, @places.tables.size) {
    (true, 1) => @write_three_hands(1, lanes, picks, others, edit deals, graph, indexes)
    (true, 2) => @write_three_hands(2, lanes, picks, others, edit deals, graph, indexes)
    (true, 3) => @write_three_hands(3, lanes, picks, others, edit deals, graph, indexes)
    (true, 4) => @write_three_hands(4, lanes, picks, others, edit deals, graph, indexes)
    (true, 5) => @write_three_hands(5, lanes, picks, others, edit deals, graph, indexes)
    else => @write_any_hands(lanes, picks, others, edit deals, graph, indexes)
  }
}

inline fn Layout.write_three_hands<seats, max_lanes>(
  self,
  bytes: Size,
  lanes: Size,
  picks: [[u64; max_lanes]; seats],
  others: readonly fn(Size, Size) -> Cards,
  edit deals: [Cards],
  graph: ProofOnly<Graph>,
  indexes: ProofOnly<List<i128>>,
) {
  proved require indexes.size == lanes, @has_picks(graph, indexes, picks)
  proved require deals.size == lanes * 3
  proved require bytes == @places.tables.size, @turns.size == 3, @turns[2].picks_from == 0
  claim every lane, index in indexes {
    every hand in 0..3 {
      cell(deals, 3, lane, hand)
        == others(lane, hand) | dealt_to(graph, deal_at(graph, index), hand)
    }
  }

  proof turns_are_for(self, graph)
  tables = @places.tables[..bytes]
  turns = (@turns[0], @turns[1], @turns[2])
  for lane in 0..lanes {
    invariant every done in 0..lane {
      every hand in 0..3 {
        cell(deals, 3, done, hand)
          == others(done, hand) | dealt_to(graph, deal_at(graph, indexes[done]), hand)
      }
    }

    (first, second, third) = @take_three_turns(
      tables,
      turns,
      picks[turns.0.seat][lane],
      picks[turns.1.seat][lane],
      graph,
      proof_only(indexes[lane]),
    )
    put(edit deals, 3, lane, 0, others(lane, 0) | first)
    put(edit deals, 3, lane, 1, others(lane, 1) | second)
    put(edit deals, 3, lane, 2, others(lane, 2) | third)
  }
}

inline fn Layout.take_three_turns(
  self,
  tables: [ByteCards],
  turns: (Turn, Turn, Turn),
  first_picks: u64,
  second_picks: u64,
  graph: ProofOnly<Graph>,
  index: ProofOnly<i128>,
) -> (Cards, Cards, Cards) {
  spec deal = deal_at(graph, index)

  proved require @is_for(graph), graph.has(deal), tables == @places.tables
  proved require @turns.size == 3,
    turns == (@turns[0], @turns[1], @turns[2]),
    turns.2.picks_from == 0
  proved require @are_picks(graph, deal, 0, first_picks), @are_picks(graph, deal, 1, second_picks)
  claim result.0 == dealt_to(graph, deal, 0),
    result.1 == dealt_to(graph, deal, 1),
    result.2 == dealt_to(graph, deal, 2)

  proof first_turn(self, graph, deal, first_picks)
  proof turn_is_taken(self, graph, deal, 0)
  proof later_turn(self, graph, deal, 1, second_picks)
  proof turn_is_taken(self, graph, deal, 1)
  proof turn_is_taken(self, graph, deal, 2)
  first_places = first_picks & turns.0.pick_places
  first = turns.0.gets_rest_of
    | @places.cards_at(tables, first_places, proof_only(picked_by(graph, deal, 0)))
  pool = turns.1.pick_places & ~turns.0.rest_places & ~first_places
  prove pool == turns.1.pick_places & ~@places.of(dealt_before(graph, deal, 1))
  (_, picked) = @places.pick(tables, pool, second_picks, proof_only(picked_by(graph, deal, 1)))
  second = (turns.1.gets_rest_of & ~first) | picked
  (first, second, turns.2.gets_rest_of & ~(first | second))
}

inline fn Layout.write_any_hands<seats, max_lanes>(
  self,
  lanes: Size,
  picks: [[u64; max_lanes]; seats],
  others: readonly fn(Size, Size) -> Cards,
  edit deals: [Cards],
  graph: ProofOnly<Graph>,
  indexes: ProofOnly<List<i128>>,
) {
  proved require indexes.size == lanes, @has_picks(graph, indexes, picks)
  proved require deals.size == lanes * @turns.size
  claim every lane, index in indexes {
    every hand in 0..@turns.size {
      cell(deals, @turns.size, lane, hand)
        == others(lane, hand) | dealt_to(graph, deal_at(graph, index), hand)
    }
  }

  proof turns_are_for(self, graph)
  var taken_places = [u64(0); max_lanes], taken = [Cards(0); max_lanes]
  prove every index in indexes { @is_taken(graph, deal_at(graph, index), 0, 0, 0) } by {
    nothing_is_taken(self, graph, deal_at(graph, index))
  }

  for hand, turn in @turns {
    invariant every lane, index in indexes {
      @is_taken(graph, deal_at(graph, index), hand, taken[lane], taken_places[lane])
    }

    invariant every lane, index in indexes {
      every done in 0..hand {
        cell(deals, @turns.size, lane, done)
          == others(lane, done) | dealt_to(graph, deal_at(graph, index), done)
      }
    }

    for lane in 0..lanes {
      invariant every each, index in indexes {
        @is_taken(
          graph,
          deal_at(graph, index),
          hand + Int(each < lane),
          taken[each],
          taken_places[each],
        )
      }

      invariant every each, index in indexes {
        every done in 0..hand + Int(each < lane) {
          cell(deals, @turns.size, each, done)
            == others(each, done) | dealt_to(graph, deal_at(graph, index), done)
        }
      }

      cards = @take_turn(
        hand,
        turn,
        picks[turn.seat][lane],
        edit taken[lane],
        edit taken_places[lane],
        graph,
        proof_only(indexes[lane]),
      )
      put(edit deals, @turns.size, lane, hand, others(lane, hand) | cards)
    }
  }
}

// Returns what the hand gets, and adds it to the cards that are taken, and to their places.
inline fn Layout.take_turn(
  self,
  hand: Size,
  turn: Turn,
  picks: u64,
  edit taken: Cards,
  edit taken_places: u64,
  graph: ProofOnly<Graph>,
  index: ProofOnly<i128>,
) -> Cards {
  spec deal = deal_at(graph, index)

  proved require @is_for(graph), graph.has(deal), hand < @turns.size, turn == @turns[hand]
  proved require @are_picks(graph, deal, hand, picks),
    @is_taken(graph, deal, hand, taken, taken_places)
  claim result == dealt_to(graph, deal, hand), @is_taken(graph, deal, hand + 1, taken, taken_places)

  proof if hand == 0 {
    first_turn(self, graph, deal, picks)
  } else {
    later_turn(self, graph, deal, hand, picks)
  }

  proof turn_is_taken(self, graph, deal, hand)
  var cards = turn.gets_rest_of & ~taken
  if turn.picks_from != 0 {
    spec wanted = picked_by(graph, deal, hand)
    (places, picked) = if hand == 0 {
      (picks, @places.cards_at(@places.tables, picks, proof_only(wanted)))
    } else {
      @places.pick(@places.tables, turn.pick_places & ~taken_places, picks, proof_only(wanted))
    }

    taken_places |= places
    cards |= picked
  }

  taken_places |= turn.rest_places
  taken |= cards
  cards
}
