part of plan

spec fn is_run(
  holdings: Holdings,
  seating: [Size],
  limits: [OpenLimit],
  hand: Int,
  run: Run,
) -> Bool {
  0 <= hand < holdings.open.size
    and (holdings.open[hand] == 0 or (run.seat < seating.size and seating[run.seat] == hand))
    and counters.is_run_of(limits, hand, run.start, run.end)
}

spec fn are_runs(holdings: Holdings, seating: [Size], limits: [OpenLimit], runs: [Run]) -> Bool {
  runs.size == holdings.open.size
    and every hand, run in runs { is_run(holdings, seating, limits, hand, run) }
}

spec fn are_steps_to(holdings: Holdings, seating: [Size], steps: [Step], end: Progress) -> Bool {
  progress_at(holdings, steps, steps.size) == end and every at, step in steps {
    is_step(holdings, seating, step) and step.goes_on_from(progress_at(holdings, steps, at))
  }
}

spec fn progress_in(group: Group, next_hand: Int) -> Progress {
  Progress {
    left: group.cards | group.later,
    group: if next_hand == 0 { 0 } else { group.cards },
    next_hand,
  }
}

// The hand may no longer hold the cards, and its limits no longer count them.
spec fn is_barred(was: Grouping, now: Grouping, hand: Size, barred: Cards) -> Bool {
  now.groups == was.groups
    and now.holdings.contested == was.holdings.contested
    and now.holdings.known == was.holdings.known
    and hand < was.holdings.open.size
    and now.holdings.open == was.holdings.open.with_item_at(hand, was.holdings.open[hand] & ~barred)
    and now.limits.size == was.limits.size
    and every at, limit in was.limits {
      now.limits[at]
        == if limit.hand == hand {
          OpenLimit { ..limit, cards: limit.cards & ~barred }
        } else {
          limit
        }
    }
}

proof fn barring_keeps_deals(was: Grouping, now: Grouping, at: Size, deal: [Cards]) {
  require was.holdings.is_sound(), was.holdings.has_room_for(was.limits), at < was.limits.size
  require was.limits[at].at_most == 0,
    is_barred(was, now, was.limits[at].hand, was.limits[at].cards)
  claim was.accepts(deal) == now.accepts(deal)

  OpenLimit { hand, cards: barred, .. } = was.limits[at]
  held = held_by(deal, hand)
  holdings.no_weight(was.limits[at].scale, barred, held)
  if held & barred == 0 {
    prove every other, limit in was.limits {
      is_met(limit, held_by(deal, limit.hand))
        == is_met(now.limits[other], held_by(deal, limit.hand))
    } by {
      prove limit.hand != hand or held & limit.cards == held & (limit.cards & ~barred)
    }

    prove (held & was.holdings.contested & ~was.holdings.open[hand] == 0)
      == (held & was.holdings.contested & ~now.holdings.open[hand] == 0)
  } else {
    prove not is_met(was.limits[at], held)
    prove held & now.holdings.contested & ~now.holdings.open[hand] != 0
  }
}

proof fn barring_is_sound(was: Grouping, now: Grouping, at: Size) {
  require was.is_sound(), are_by_hand(was.limits), at < was.limits.size
  require is_barred(was, now, was.limits[at].hand, was.limits[at].cards)
  require every limit in now.limits { limit.at_least <= weigh(limit.scale, limit.cards) }
  claim now.is_sound(), are_by_hand(now.limits)

  OpenLimit { hand, cards: barred, .. } = was.limits[at]
  prove now.holdings.is_sound()
  prove every other, limit in now.limits {
    limit.hand < now.holdings.open.size
      and limit.cards & ~now.holdings.open[limit.hand] == 0
      and holdings.all_count(limit.scale, limit.cards)
  } by {
    fewer_have_room(was.limits[other], was.holdings.open[limit.hand], barred)
  }

  prove every other, limit in now.limits { tells_none_apart(limit, was.groups) } by {
    difference_splits_none(was.limits[other].cards, barred, was.groups)
  }
}

proof fn fewer_have_room(limit: OpenLimit, open: Cards, barred: Cards) {
  require limit.cards & ~open == 0, holdings.all_count(limit.scale, limit.cards)
  claim (limit.cards & ~barred) & ~(open & ~barred) == 0
  claim holdings.all_count(limit.scale, limit.cards & ~barred)
}

proof fn too_few_are_unmet(limits: [OpenLimit], deal: [Cards]) {
  require any limit in limits { limit.at_least > weigh(limit.scale, limit.cards) }
  claim not meets(deal, limits)

  prove every limit in limits {
    weigh(limit.scale, held_by(deal, limit.hand) & limit.cards) <= weigh(limit.scale, limit.cards)
  } by {
    holdings.part_weighs_less(limit.scale, limit.cards, held_by(deal, limit.hand))
  }
}

proof fn difference_splits_none(cards: Cards, barred: Cards, groups: [Cards]) {
  require splits_none(cards, groups), splits_none(barred, groups)
  claim splits_none(cards & ~barred, groups)
}

proof fn group_suits(grouping: Grouping, terms: Terms, group: Group, at: Size) {
  require grouping.is_sound(), terms.holdings == grouping.holdings, terms.limits == grouping.limits
  require at < grouping.groups.size, group.cards == grouping.groups[at]
  require have_fields(terms.limits, terms.fields, group),
    group.cards != 0,
    group.cards & group.later == 0
  require (group.cards | group.later) & ~terms.holdings.contested == 0
  claim terms.suit(group), group.later & ~terms.holdings.contested == 0
  claim group.cards & ~terms.holdings.contested == 0

  prove every limit in terms.limits { counters.weighs_evenly(limit, group) } by {
    prove groups.is_whole(limit.cards, group.cards) and holdings.all_count(limit.scale, limit.cards)
  }
}

proof fn cards_need_owners(holdings: Holdings, group: Cards, deal: [Cards]) {
  require group != 0, group & ~holdings.contested == 0
  require none_may_hold(holdings, group, 0, holdings.known.size)
  claim not holdings.admits(deal)

  if holdings.admits(deal) {
    prove every hand in 0..deal.size { deal[hand] & group == 0 }

    misses_held_before(deal, deal.size, group)
  }
}

proof fn owners_are_kept(
  terms: Terms,
  seating: [Size],
  was_owners: [Owner],
  was_counters: [Counter],
  owners: [Owner],
  counters: [Counter],
  step: Step,
) {
  require has_owners(terms, seating, was_owners, was_counters, step)
  require was_owners.is_prefix_of(owners), was_counters.is_prefix_of(counters)
  claim has_owners(terms, seating, owners, counters, step)
}

proof fn step_is_sound(
  terms: Terms,
  seating: [Size],
  owners: [Owner],
  counters: [Counter],
  group: Group,
  at: Size,
  next_hand: Int,
) {
  require owners.size <= Size.max_items()

  hand_count = terms.holdings.known.size
  step = step_for(group, owners, at, hand_count)

  require at < owners.size, terms.suit(group), next_hand == 0 or group.cards.count_ones() != 1
  require are_owners(terms, seating, counters, group, owners[at..], next_hand, hand_count)

  claim is_step(terms.holdings, seating, step), has_owners(terms, seating, owners, counters, step)
  claim step.goes_on_from(progress_in(group, next_hand))
  claim step.end_hand == hand_count
    or (at + 2 < owners.size
      and group.cards.count_ones() != 1
      and step.end_hand == owners[at].hand + 1
      and are_owners(terms, seating, counters, group, owners[at + 1..], step.end_hand, hand_count))
}

proof fn one_more_step(holdings: Holdings, seating: [Size], steps: [Step], step: Step) {
  progress = progress_at(holdings, steps, steps.size)

  require are_steps_to(holdings, seating, steps, progress)
  require is_step(holdings, seating, step), step.goes_on_from(progress)

  claim are_steps_to(holdings, seating, steps + [step], step.progress_after(holdings.known.size))
}
