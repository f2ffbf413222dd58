// Sorts a hand's cards by how it gets them. Nothing here is compiled.
//
// A hand has the cards that only it can hold, some single cards, whatever the earlier hands left of
// some groups, and its picks from others.
import ../cards { Cards }
import ../graph { Graph, Stage }
import ../holdings { held_before, held_by }
import ../paths { deal_edge, path_step }
import ../steps { cards_ahead, is_step, one_hand_has_card, progress_at, step_divides_pool }
import ../subsets { binomial_edges, choose, choose_is_binomial }
import ./ways

pub spec fn is_picked_by(stage: Stage, hand: Int) -> Bool {
  stage.role is :picks and stage.step.hand == hand
}

pub spec fn leaves_rest_to(stage: Stage, hand: Int) -> Bool {
  (stage.role is :takes_pool and stage.step.hand == hand)
    or (stage.step.last_hand is some(last) and last == hand)
}

// The groups that the hand picks from, at this stage or later.
pub spec fn picks_from(stages: [Stage], at: Int, hand: Int) -> Cards {
  opaque

  decreases stages.size - at

  if not (0 <= at < stages.size) { return 0 }
  picks_from(stages, at + 1, hand)
    | if is_picked_by(stages[at], hand) { stages[at].step.group } else { 0 }
}

// The groups that the hand gets the rest of, at this stage or later.
pub spec fn rests_from(stages: [Stage], at: Int, hand: Int) -> Cards {
  opaque

  decreases stages.size - at

  if not (0 <= at < stages.size) { return 0 }
  rests_from(stages, at + 1, hand)
    | if leaves_rest_to(stages[at], hand) { stages[at].step.group } else { 0 }
}

// The cards that are groups by themselves, at this stage or later.
pub spec fn singles_from(stages: [Stage], at: Int) -> Cards {
  opaque

  decreases stages.size - at

  if not (0 <= at < stages.size) { return 0 }
  singles_from(stages, at + 1)
    | if stages[at].role is :chooses_owner { stages[at].step.group } else { 0 }
}

// The cards of which the hand is yet to get its share, before this stage.
pub spec fn ahead_at(graph: Graph, at: Int, hand: Int) -> Cards {
  progress_at(graph.paths.holdings, graph.paths.steps, at).ahead_of(hand)
}

// What a graph says about one of its stages.
pub proof fn stage_at(graph: Graph, at: Int) {
  require 0 <= at < graph.stages.size

  (paths, stage) = (graph.paths, graph.stages[at])
  step = stage.step
  claim at < paths.steps.size, step == paths.steps[at], is_step(paths.holdings, paths.seating, step)
  claim (stage.role is :chooses_owner) == step.is_single_card
  claim step.group != 0,
    step.group & step.later == 0,
    (step.group | step.later) & ~paths.holdings.contested == 0
  claim step.first_hand <= step.hand < step.end_hand <= paths.holdings.known.size
  claim step.seat < paths.seating.size, paths.seating[step.seat] == step.hand
  claim if step.last_hand is some(last) {
    step.hand < last < step.end_hand and not step.is_single_card
  }

  claim if step.is_single_card {
    step.first_hand == 0 and step.end_hand == paths.holdings.known.size
  }
}

pub proof fn stage_is_ahead(graph: Graph, at: Int, hand: Int) {
  require 0 <= at < graph.stages.size, 0 <= hand < graph.paths.holdings.known.size

  step = graph.stages[at].step
  claim ahead_at(graph, at, hand)
    == if hand < step.first_hand { step.later } else { step.group | step.later }
  claim ahead_at(graph, at + 1, hand)
    == if hand < step.end_hand { step.later } else { step.group | step.later }

  stage_at(graph, at)
  path_step(graph.paths, at)
  cards_ahead(graph.paths.holdings, graph.paths.seating, step, hand)
}

pub proof fn nothing_is_ahead(graph: Graph, hand: Int) {
  require 0 <= hand
  claim ahead_at(graph, graph.stages.size, hand) == 0,
    ahead_at(graph, 0, hand) == graph.paths.holdings.contested
}

pub proof fn stage_describes(graph: Graph, deal: [Cards], at: Int) {
  require graph.has(deal), 0 <= at < graph.stages.size
  claim graph.stages[at].describes(deal), graph.paths.holdings.admits(deal)
}

// Three sets of cards that don't overlap, and are all among those that are ahead.
spec fn are_apart(picks: Cards, rests: Cards, singles: Cards, ahead: Cards) -> Bool {
  (picks | rests | singles) & ~ahead == 0 and (picks | rests) & singles == 0 and picks & rests == 0
}

proof fn group_is_apart(picks: Cards, rests: Cards, singles: Cards, later: Cards, group: Cards) {
  require are_apart(picks, rests, singles, later), group & later == 0

  ahead = group | later
  claim are_apart(picks, rests, singles, ahead), are_apart(picks | group, rests, singles, ahead)
  claim are_apart(picks, rests | group, singles, ahead),
    are_apart(picks, rests, singles | group, ahead)
}

pub proof fn turn_is_ahead(graph: Graph, at: Int, hand: Int) {
  require 0 <= at <= graph.stages.size, 0 <= hand < graph.paths.holdings.known.size

  stages = graph.stages
  claim are_apart(
    picks_from(stages, at, hand),
    rests_from(stages, at, hand),
    singles_from(stages, at),
    ahead_at(graph, at, hand),
  )

  decreases stages.size - at

  unfold picks_from(stages, at, hand)
  unfold rests_from(stages, at, hand)
  unfold singles_from(stages, at)
  if at < stages.size {
    step = stages[at].step
    turn_is_ahead(graph, at + 1, hand)
    stage_at(graph, at)
    stage_is_ahead(graph, at, hand)
    if step.first_hand <= hand < step.end_hand {
      (picks, rests) = (picks_from(stages, at + 1, hand), rests_from(stages, at + 1, hand))
      group_is_apart(picks, rests, singles_from(stages, at + 1), step.later, step.group)
    }
  }
}

proof fn group_is_behind(all: Cards, now: Cards, next: Cards, group: Cards, later: Cards) {
  require now == all & (group | later),
    next & ~later == 0,
    group & later == 0,
    now == next or now == next | group
  claim next == all & later
}

// What the hand picks from at this stage or later is just what's ahead of it.
pub proof fn picks_are_ahead(graph: Graph, at: Int, hand: Int) {
  require 0 <= at <= graph.stages.size, 0 <= hand < graph.paths.holdings.known.size
  claim picks_from(graph.stages, at, hand)
    == picks_from(graph.stages, 0, hand) & ahead_at(graph, at, hand)

  prove picks_from(graph.stages, at, hand) & ~ahead_at(graph, at, hand) == 0 by {
    turn_is_ahead(graph, at, hand)
  }

  if at > 0 {
    picks_are_ahead(graph, at - 1, hand)
    stage_at(graph, at - 1)
    stage_is_ahead(graph, at - 1, hand)
    unfold picks_from(graph.stages, at - 1, hand)
    step = graph.stages[at - 1].step
    (now, next) = (picks_from(graph.stages, at - 1, hand), picks_from(graph.stages, at, hand))
    if step.first_hand <= hand < step.end_hand {
      group_is_behind(picks_from(graph.stages, 0, hand), now, next, step.group, step.later)
    }
  }
}

proof fn stage_settles(graph: Graph, deal: [Cards], at: Int, hand: Int) {
  require graph.has(deal), 0 <= at < graph.stages.size

  stage = graph.stages[at]
  step = stage.step

  require step.first_hand <= hand < step.end_hand,
    not step.is_single_card,
    not is_picked_by(stage, hand)

  claim held_by(deal, hand) & step.group
    == if leaves_rest_to(stage, hand) { step.group & ~held_before(deal, hand) } else { 0 }

  stage_at(graph, at)
  stage_describes(graph, deal, at)
  step_divides_pool(graph.paths.holdings, graph.paths.seating, step, deal)
}

proof fn group_is_left(
  picks: Cards,
  rests: Cards,
  singles: Cards,
  later: Cards,
  group: Cards,
  held: Cards,
  before: Cards,
) {
  require are_apart(picks, rests, singles, later),
    group & later == 0,
    held & later & ~picks & ~singles == rests & ~before

  ahead = held & (group | later)
  claim ahead & ~(picks | group) & ~singles == rests & ~before,
    ahead & ~picks & ~(singles | group) == rests & ~before
  claim if held & group == 0 { ahead & ~picks & ~singles == rests & ~before }
  claim if held & group == group & ~before {
    ahead & ~picks & ~singles == (rests | group) & ~before
  }
}

// The cards of a hand that it neither picks nor gets singly are what the earlier hands left.
pub proof fn rest_is_left(graph: Graph, deal: [Cards], at: Int, hand: Int) {
  require graph.has(deal), 0 <= at <= graph.stages.size, 0 <= hand < graph.paths.holdings.known.size

  stages = graph.stages
  claim held_by(deal, hand)
      & ahead_at(graph, at, hand)
      & ~picks_from(stages, at, hand)
      & ~singles_from(stages, at)
    == rests_from(stages, at, hand) & ~held_before(deal, hand)

  decreases stages.size - at

  unfold picks_from(stages, at, hand)
  unfold rests_from(stages, at, hand)
  unfold singles_from(stages, at)
  if at == stages.size {
    nothing_is_ahead(graph, hand)
  } else {
    step = stages[at].step
    rest_is_left(graph, deal, at + 1, hand)
    turn_is_ahead(graph, at + 1, hand)
    stage_at(graph, at)
    stage_is_ahead(graph, at, hand)
    if step.first_hand <= hand < step.end_hand {
      (picks, rests) = (picks_from(stages, at + 1, hand), rests_from(stages, at + 1, hand))
      (held, before) = (held_by(deal, hand), held_before(deal, hand))
      group_is_left(
        picks,
        rests,
        singles_from(stages, at + 1),
        step.later,
        step.group,
        held,
        before,
      )
      if not step.is_single_card and not is_picked_by(stages[at], hand) {
        stage_settles(graph, deal, at, hand)
      }
    }
  }
}

proof fn card_is_added(held: Cards, singles: Cards, card: Cards) {
  claim held & (singles | card) == (held & singles) | (held & card)
}

// A single card goes to the seat that the deal's edge names.
pub proof fn single_is_given(graph: Graph, deal: [Cards], at: Int, hand: Int) {
  require graph.has(deal), 0 <= at < graph.stages.size

  (paths, stage) = (graph.paths, graph.stages[at])
  seat = paths.edges[paths.edge_at(deal, at)].share
  later = held_by(deal, hand) & singles_from(graph.stages, at + 1)
  is_given =
    stage.role is :chooses_owner and seat < paths.seating.size and paths.seating[seat] == hand
  claim 0 <= paths.edge_at(deal, at) < paths.edges.size,
    stage.role is not :chooses_owner or seat < paths.seating.size
  claim held_by(deal, hand) & singles_from(graph.stages, at)
    == if is_given { later | stage.step.group } else { later }

  stage_at(graph, at)
  deal_edge(paths, deal, at)
  if stage.role is :chooses_owner {
    card_is_added(held_by(deal, hand), singles_from(graph.stages, at + 1), stage.step.group)

    one_hand_has_card(paths.holdings, deal, stage.step.group, paths.seating[seat], hand)
  }
}

pub proof fn singles_are_seated(graph: Graph, deal: [Cards], at: Int, hand: Int) {
  require graph.has(deal),
    0 <= at <= graph.stages.size,
    every seated in graph.paths.seating { seated != hand }
  claim held_by(deal, hand) & singles_from(graph.stages, at) == 0
  decreases graph.stages.size - at

  if at < graph.stages.size {
    singles_are_seated(graph, deal, at + 1, hand)
    single_is_given(graph, deal, at, hand)
  }
}

pub proof fn seats_differ(graph: Graph, seat: Int, other: Int) {
  seating = graph.paths.seating

  require 0 <= seat < seating.size, 0 <= other < seating.size

  claim seating[seat] < graph.paths.holdings.known.size,
    (seating[seat] == seating[other]) == (seat == other)
}

pub proof fn only_picks_have_choices(graph: Graph, deal: [Cards], at: Int) {
  require graph.has(deal), 0 <= at < graph.stages.size

  (stage, number) = (graph.stages[at], graph.paths.edge_at(deal, at))
  edge = graph.paths.edges[number]
  claim 0 <= number < graph.paths.edges.size
  claim edge.choices(stage.step)
    == if stage.role is :picks { choose(edge.pool, edge.share) } else { 1 }

  stage_at(graph, at)
  stage_describes(graph, deal, at)
  deal_edge(graph.paths, deal, at)
  choose_is_binomial(edge.pool, edge.share)
  binomial_edges(edge.pool, edge.share)
}
