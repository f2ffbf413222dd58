part of plan

spec fn is_run(
  holdings: Holdings,
  seating: [Size],
  limits: [OpenLimit],
  hand: Int,
  run: Run,
) -> Bool {
  0 <= hand < holdings.open.size
    and (holdings.open[hand] == 0 or (run.seat < seating.size and seating[run.seat] == hand))
    and counters.is_run_of(limits, hand, run.start, run.end)
}

spec fn are_runs(holdings: Holdings, seating: [Size], limits: [OpenLimit], runs: [Run]) -> Bool {
  runs.size == holdings.open.size
    and every hand, run in runs { is_run(holdings, seating, limits, hand, run) }
}

spec fn are_steps_to(holdings: Holdings, seating: [Size], steps: [Step], end: Progress) -> Bool {
  progress_at(holdings, steps, steps.size) == end and every at, step in steps {
    is_step(holdings, seating, step) and step.goes_on_from(progress_at(holdings, steps, at))
  }
}

spec fn progress_in(group: Group, next_hand: Int) -> Progress {
  Progress {
    left: group.cards | group.later,
    group: if next_hand == 0 { 0 } else { group.cards },
    next_hand,
  }
}

proof fn group_suits(grouping: Grouping, terms: Terms, group: Group, at: Size) {
  require grouping.is_sound(), terms.holdings == grouping.holdings, terms.limits == grouping.limits
  require at < grouping.groups.size, group.cards == grouping.groups[at]
  require have_fields(terms.limits, terms.fields, group),
    group.cards != 0,
    group.cards & group.later == 0
  require (group.cards | group.later) & ~terms.holdings.contested == 0
  claim terms.suit(group), group.later & ~terms.holdings.contested == 0
  claim group.cards & ~terms.holdings.contested == 0

  prove every limit in terms.limits { counters.weighs_evenly(limit, group) } by {
    prove groups.is_whole(limit.cards, group.cards) and holdings.all_count(limit.scale, limit.cards)
  }
}

proof fn cards_need_owners(holdings: Holdings, group: Cards, deal: [Cards]) {
  require group != 0, group & ~holdings.contested == 0
  require none_may_hold(holdings, group, 0, holdings.known.size)
  claim not holdings.admits(deal)

  if holdings.admits(deal) {
    prove every hand in 0..deal.size { deal[hand] & group == 0 }

    misses_held_before(deal, deal.size, group)
  }
}

proof fn owners_are_kept(
  terms: Terms,
  seating: [Size],
  was_owners: [Owner],
  was_counters: [Counter],
  owners: [Owner],
  counters: [Counter],
  step: Step,
) {
  require has_owners(terms, seating, was_owners, was_counters, step)
  require was_owners.is_prefix_of(owners), was_counters.is_prefix_of(counters)
  claim has_owners(terms, seating, owners, counters, step)
}

proof fn step_is_sound(
  terms: Terms,
  seating: [Size],
  owners: [Owner],
  counters: [Counter],
  group: Group,
  at: Size,
  next_hand: Int,
) {
  require owners.size <= Size.max_items()

  hand_count = terms.holdings.known.size
  step = step_for(group, owners, at, hand_count)

  require at < owners.size, terms.suit(group), next_hand == 0 or group.cards.count_ones() != 1
  require are_owners(terms, seating, counters, group, owners[at..], next_hand, hand_count)

  claim is_step(terms.holdings, seating, step), has_owners(terms, seating, owners, counters, step)
  claim step.goes_on_from(progress_in(group, next_hand))
  claim step.end_hand == hand_count
    or (at + 2 < owners.size
      and group.cards.count_ones() != 1
      and step.end_hand == owners[at].hand + 1
      and are_owners(terms, seating, counters, group, owners[at + 1..], step.end_hand, hand_count))
}

proof fn one_more_step(holdings: Holdings, seating: [Size], steps: [Step], step: Step) {
  progress = progress_at(holdings, steps, steps.size)

  require are_steps_to(holdings, seating, steps, progress)
  require is_step(holdings, seating, step), step.goes_on_from(progress)

  claim are_steps_to(holdings, seating, steps + [step], step.progress_after(holdings.known.size))
}
