part of layout

// The turn has what the hand does at this stage and later, and picks only from these cards.
spec fn Turn.is_from(self, graph: Graph, at: Int, hand: Int, cards: Cards) -> Bool {
  seating = graph.paths.seating
  @picks_from == picks_from(graph.stages, at, hand)
    and @gets_rest_of == rests_from(graph.stages, at, hand)
    and @picks_from & ~cards == 0
    and @is_seated(seating, hand)
}

spec fn Turn.is_seated(self, seating: [Size], hand: Int) -> Bool {
  (@picks_from == 0 and @seat == 0) or (@seat < seating.size and seating[@seat] == hand)
}

spec fn Turn.is_placed(self, places: Places) -> Bool {
  @pick_places == places.of(@picks_from) and @rest_places == places.of(@gets_rest_of)
}

spec fn are_turns_from(graph: Graph, at: Int, turns: [Turn], cards: Cards) -> Bool {
  opaque
  turns.size == graph.paths.holdings.known.size
    and cards & ~graph.paths.holdings.contested == 0
    and every hand, turn in turns { turn.is_from(graph, at, hand, cards) }
}

spec fn grouped_cards(graph: Graph) -> Cards {
  graph.paths.holdings.contested & ~singles_from(graph.stages, 0)
}

spec fn dealt_before(graph: Graph, deal: [Cards], hand: Int) -> Cards {
  opaque
  held_before(deal, hand) & grouped_cards(graph)
}

spec fn picked_by(graph: Graph, deal: [Cards], hand: Int) -> Cards {
  opaque
  held_by(deal, hand) & picks_from(graph.stages, 0, hand)
}

// The cards that a hand's picks have bits for.
spec fn Layout.pool_of(self, graph: Graph, deal: [Cards], hand: Int) -> Cards {
  if hand == 0 {
    @places.cards
  } else {
    picks_from(graph.stages, 0, hand) & ~held_before(deal, hand)
  }
}

spec fn Layout.are_picks(self, graph: Graph, deal: [Cards], hand: Int, picks: u64) -> Bool {
  0 <= hand < @turns.size
    and (@turns[hand].picks_from == 0 or picks == @picks_ahead(graph, deal, 0, hand))
}

spec fn Layout.is_taken(
  self,
  graph: Graph,
  deal: [Cards],
  hand: Int,
  taken: Cards,
  places: u64,
) -> Bool {
  opaque
  taken == dealt_before(graph, deal, hand) and places == @places.of(taken)
}

proof fn turns_start(graph: Graph, turns: [Turn]) {
  require turns.size == graph.paths.holdings.known.size, every turn in turns { turn == Turn {} }
  claim are_turns_from(graph, graph.stages.size, turns, 0)
}

spec fn Turn.with_stage(self, stage: Stage, hand: Int) -> Turn {
  step = stage.step
  Turn {
    ..self,
    seat: if is_picked_by(stage, hand) { step.seat } else { @seat },
    picks_from: if is_picked_by(stage, hand) { @picks_from | step.group } else { @picks_from },
    gets_rest_of: if turns.leaves_rest_to(stage, hand) {
      @gets_rest_of | step.group
    } else {
      @gets_rest_of
    },
  }
}

proof fn turn_grows(
  graph: Graph,
  at: Size,
  hand: Size,
  turn: Turn,
  was_cards: Cards,
  cards: Cards,
) {
  require at < graph.stages.size, turn.is_from(graph, at + 1, hand, was_cards)

  stage = graph.stages[at]

  require cards == if stage.role is :picks { was_cards | stage.step.group } else { was_cards }

  claim turn.with_stage(stage, hand).is_from(graph, at, hand, cards)

  stage_at(graph, at)
}

proof fn turns_grow(
  graph: Graph,
  at: Size,
  was: [Turn],
  was_cards: Cards,
  now: [Turn],
  cards: Cards,
) {
  require at < graph.stages.size,
    are_turns_from(graph, at + 1, was, was_cards),
    now.size == was.size

  stage = graph.stages[at]

  require cards == if stage.role is :picks { was_cards | stage.step.group } else { was_cards }
  require every hand, turn in was { now[hand] == turn.with_stage(stage, hand) }

  claim are_turns_from(graph, at, now, cards)

  prove cards & ~graph.paths.holdings.contested == 0 by { stage_at(graph, at) }
  prove every hand, turn in now { turn.is_from(graph, at, hand, cards) } by {
    turn_grows(graph, at, hand, was[hand], was_cards, cards)
  }
}

proof fn turns_are_for(layout: Layout, graph: Graph) {
  require layout.is_for(graph)

  seating = graph.paths.seating
  claim layout.turns.size == graph.paths.holdings.known.size
  claim every hand, turn in layout.turns { turn.is_seated(seating, hand) }
}

proof fn turn_is_for(layout: Layout, graph: Graph, hand: Int) {
  require layout.is_for(graph), 0 <= hand < graph.paths.holdings.known.size
  claim layout.turns.size == graph.paths.holdings.known.size
  claim layout.turns[hand].is_from(graph, 0, hand, layout.places.cards),
    layout.turns[hand].is_placed(layout.places)
}

proof fn nothing_is_taken(layout: Layout, graph: Graph, deal: [Cards]) {
  claim layout.is_taken(graph, deal, 0, 0, 0)

  no_cards_have_no_places(layout.places)
}

proof fn hand_is_new(graph: Graph, deal: [Cards], hand: Int) {
  require graph.has(deal), 0 <= hand < graph.paths.holdings.known.size
  claim held_by(deal, hand) & graph.paths.holdings.contested & held_before(deal, hand) == 0

  steps.pool_gives(graph.paths.holdings, deal, graph.paths.holdings.contested, hand)
}

// A hand gets its picks, and the rest of some groups.
proof fn turn_is_taken(layout: Layout, graph: Graph, deal: [Cards], hand: Int) {
  require layout.is_for(graph), graph.has(deal), 0 <= hand < layout.turns.size

  (turn, places) = (layout.turns[hand], layout.places)
  (taken, picked) = (dealt_before(graph, deal, hand), picked_by(graph, deal, hand))
  claim dealt_to(graph, deal, hand) == (turn.gets_rest_of & ~taken) | picked,
    picked & places.cards == picked
  claim dealt_before(graph, deal, hand + 1) == taken | dealt_to(graph, deal, hand)
  claim places.of(dealt_before(graph, deal, hand + 1))
    == places.of(taken) | places.of(picked) | turn.rest_places
  claim if turn.picks_from == 0 { picked == 0 and places.of(picked) == 0 }
  claim if hand == 0 { taken == 0 and places.of(taken) == 0 }

  turns_are_for(layout, graph)
  turn_is_for(layout, graph, hand)
  turn_is_ahead(graph, 0, hand)
  nothing_is_ahead(graph, hand)
  rest_is_left(graph, deal, 0, hand)
  unfold dealt_to(graph, deal, hand)
  unfold picked_by(graph, deal, hand)
  unfold dealt_before(graph, deal, hand)
  unfold dealt_before(graph, deal, hand + 1)
  prove held_before(deal, hand + 1) == held_before(deal, hand) | held_by(deal, hand)
  picks_and_rests(
    held_by(deal, hand),
    held_before(deal, hand),
    graph.paths.holdings.contested,
    singles_from(graph.stages, 0),
    turn.picks_from,
    turn.gets_rest_of,
  )
  prove dealt_to(graph, deal, hand) == (turn.gets_rest_of & ~taken) | picked
  prove dealt_before(graph, deal, hand + 1) == taken | picked | turn.gets_rest_of
  places_follow_cards(places, taken, picked)
  places_follow_cards(places, taken | picked, turn.gets_rest_of)
  no_cards_have_no_places(places)
}

proof fn picks_and_rests(
  held: Cards,
  before: Cards,
  contested: Cards,
  singles: Cards,
  picks: Cards,
  rests: Cards,
) {
  require (picks | rests | singles) & ~contested == 0, (picks | rests) & singles == 0
  require held & contested & ~picks & ~singles == rests & ~before

  grouped = contested & ~singles
  claim held & grouped == (rests & ~(before & grouped)) | (held & picks)
  claim (before | held) & grouped == (before & grouped) | (held & grouped)
  claim (before | held) & grouped == (before & grouped) | (held & picks) | rests
}

proof fn first_turn(layout: Layout, graph: Graph, deal: [Cards], picks: u64) {
  require layout.is_for(graph), layout.are_picks(graph, deal, 0, picks)

  (turn, picked) = (layout.turns[0], picked_by(graph, deal, 0))
  claim picks & turn.pick_places == layout.places.of(picked),
    turn.picks_from == 0 or picks == layout.places.of(picked)

  turn_is_for(layout, graph, 0)
  unfold picked_by(graph, deal, 0)
  unfold layout.picks_ahead(graph, deal, 0, 0)
  all_places_are_gathered(layout.places, picked)
  fewer_cards_have_fewer_places(layout.places, picked, turn.picks_from)
  no_cards_have_no_places(layout.places)
}

proof fn later_turn(layout: Layout, graph: Graph, deal: [Cards], hand: Int, picks: u64) {
  require layout.is_for(graph),
    graph.has(deal),
    hand > 0,
    layout.are_picks(graph, deal, hand, picks)

  (turn, places) = (layout.turns[hand], layout.places)
  (taken, picked) = (dealt_before(graph, deal, hand), picked_by(graph, deal, hand))
  pool = turn.pick_places & ~places.of(taken)
  claim places.of(picked) & ~pool == 0, spreads_to(picks, pool, places.of(picked))

  turn_is_for(layout, graph, hand)
  turn_is_ahead(graph, 0, hand)
  nothing_is_ahead(graph, hand)
  hand_is_new(graph, deal, hand)
  unfold picked_by(graph, deal, hand)
  unfold dealt_before(graph, deal, hand)
  unfold layout.picks_ahead(graph, deal, 0, hand)
  prove layout.pool_of(graph, deal, hand) == turn.picks_from & ~taken
  places_follow_cards(places, turn.picks_from, taken)
  fewer_cards_have_fewer_places(places, picked, turn.picks_from & ~taken)
  no_cards_have_no_places(places)
}

// A hand has its known cards, its single cards and what its turn gives it.
pub proof fn hand_is_whole(graph: Graph, deal: [Cards], hand: Int) {
  require graph.has(deal), 0 <= hand < graph.paths.holdings.known.size
  claim deal.size == graph.paths.holdings.known.size
  claim deal[hand]
    == graph.paths.holdings.known[hand]
      | (deal[hand] & singles_from(graph.stages, 0))
      | dealt_to(graph, deal, hand)

  unfold graph.paths.lead_to(deal)
}

pub proof fn picks_run_out(layout: Layout, graph: Graph, deal: [Cards], hand: Int) {
  claim layout.picks_ahead(graph, deal, graph.stages.size, hand) == 0,
    width_ahead(graph, deal, graph.stages.size, hand) == 0

  unfold picks_from(graph.stages, graph.stages.size, hand)
  no_cards_have_no_places(layout.places)
  gathering_nothing(0, layout.places.of(layout.pool_of(graph, deal, hand)))
}

pub proof fn picks_pass(layout: Layout, graph: Graph, deal: [Cards], at: Int, hand: Int) {
  require 0 <= at < graph.stages.size, not is_picked_by(graph.stages[at], hand)
  claim layout.picks_ahead(graph, deal, at, hand) == layout.picks_ahead(graph, deal, at + 1, hand)
  claim width_ahead(graph, deal, at, hand) == width_ahead(graph, deal, at + 1, hand)

  prove picks_from(graph.stages, at, hand) == picks_from(graph.stages, at + 1, hand)
}

// Where a stage's pattern goes in its hand's picks.
pub spec fn Layout.shift_at(self, graph: Graph, deal: [Cards], at: Int, step: Step) -> Int {
  if step.hand == 0 { @first_shift(step) } else { width_ahead(graph, deal, at + 1, step.hand) }
}

pub spec fn pattern_in(step: Step, deal: [Cards]) -> u64 {
  pattern_of(step.pool_in(deal), step.taken_in(deal))
}

proof fn group_is_in_pool(
  cards: Cards,
  all: Cards,
  next: Cards,
  before: Cards,
  group: Cards,
  later: Cards,
) {
  require all & ~cards == 0,
    next | group == all & (group | later),
    next == all & later,
    group & later == 0
  claim cards & group == group,
    all & ~before & group == group & ~before,
    all & ~before & later == next & ~before
  claim next & group == 0, all & ~before & ~cards == 0
}

proof fn pool_is_picked_from(layout: Layout, graph: Graph, deal: [Cards], at: Int) {
  require layout.is_for(graph),
    graph.has(deal),
    0 <= at < graph.stages.size,
    graph.stages[at].role is :picks

  step = graph.stages[at].step
  (hand, pool) = (step.hand, layout.pool_of(graph, deal, step.hand))
  later = picks_from(graph.stages, at + 1, hand)
  claim picks_from(graph.stages, at, hand) == later | step.group, later & step.group == 0
  claim pool & ~layout.places.cards == 0, pool & step.group == step.pool_in(deal)
  claim step.pool_in(deal) == step.group & ~held_before(deal, hand)
  claim hand == 0 or pool & step.later == later & ~held_before(deal, hand)

  stage_at(graph, at)
  prove step.pool_in(deal) == step.group & ~held_before(deal, hand) by {
    step_divides_pool(graph.paths.holdings, graph.paths.seating, step, deal)
  }

  stage_is_ahead(graph, at, hand)
  picks_are_ahead(graph, at, hand)
  turn_is_for(layout, graph, hand)
  group_is_in_pool(
    layout.places.cards,
    picks_from(graph.stages, 0, hand),
    later,
    held_before(deal, hand),
    step.group,
    step.later,
  )
}

pub proof fn picks_grow(layout: Layout, graph: Graph, deal: [Cards], at: Int) {
  require layout.is_for(graph),
    graph.has(deal),
    0 <= at < graph.stages.size,
    graph.stages[at].role is :picks

  step = graph.stages[at].step
  (hand, shift) = (step.hand, layout.shift_at(graph, deal, at, step))
  claim 0 <= shift < 64
  claim layout.picks_ahead(graph, deal, at, hand)
    == layout.picks_ahead(graph, deal, at + 1, hand) | (pattern_in(step, deal) <<% shift)
  claim width_ahead(graph, deal, at, hand)
    == width_ahead(graph, deal, at + 1, hand) + step.pool_in(deal).count_ones()

  (places, pool) = (layout.places, layout.pool_of(graph, deal, hand))
  (later, now) = (picks_from(graph.stages, at + 1, hand), picks_from(graph.stages, at, hand))
  (picked, taken) = (held_by(deal, hand) & later, step.taken_in(deal))
  stage_at(graph, at)
  pool_is_picked_from(layout, graph, deal, at)
  group_is_gathered(places, step, pool, taken)
  prove held_by(deal, hand) & now == picked | taken

  places_follow_cards(places, picked, taken)
  gathering_joins(places.of(picked), places.of(taken), places.of(picked | taken), places.of(pool))
}

// A stage's pattern is the one that has its edge's share and its rank.
pub proof fn pattern_is_chosen(graph: Graph, deal: [Cards], at: Int, width: Int) {
  require graph.has(deal), 0 <= at < graph.stages.size, graph.stages[at].role is :picks
  require graph.stages[at].largest_pool <= width <= 64

  (step, number) = (graph.stages[at].step, graph.paths.edge_at(deal, at))
  edge = graph.paths.edges[number]
  claim 0 <= number < graph.paths.edges.size, edge.pool == step.pool_in(deal).count_ones()
  claim is_ranked(pattern_in(step, deal), width, edge.share, rank_in(step, deal)),
    fits_in(pattern_in(step, deal), edge.pool)

  stage_at(graph, at)
  stage_describes(graph, deal, at)
  deal_edge(graph.paths, deal, at)
  rank_is_a_choice(graph.paths, deal, at)
  pattern_is_ranked(step.pool_in(deal), step.taken_in(deal))
  ranked_fits(pattern_in(step, deal), edge.pool, edge.share, rank_in(step, deal), width)
}
