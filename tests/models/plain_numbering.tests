// A plain model of the order in which deals are numbered and drawn. A later version may
// choose another order, and this then has to follow. It calls none of the package's counting.
import deals { Cards, Evidence, Limit }
import random { Rng }
import ./plain_evidence { as_one, possible }

// One hand takes some of a group's cards. The group's last owner has to take all that are left.
data Step { group: Cards, hand: Int, is_last: Bool, later: Cards }

// How far dealing has got: the next step, the cards that have gone from its group, and each limit's
// count.
data Progress { step: Int, gone: Int, counts: List<Int> }

pub type Numbering {
  known: List<Cards>,
  limits: List<Limit>,
  steps: List<Step>,
  ways: Map<Progress, i128> = Map(),
}

// Some deal has to fit the evidence.
pub fn Numbering.new(recorded: Evidence) -> Numbering {
  var evidence = copy recorded
  for hand in 0..evidence.hands.size { evidence.lacks(hand, ~possible(recorded, hand)) }

  var contested: Cards = 0
  for card in 0..64 {
    if evidence.hands.count(hand => (hand.possible >> card) & 1 == 1) > 1 {
      contested |= u64(1) << card
    }
  }

  limits = limits_on(evidence, contested)
  var steps = List<Step>(), later = contested
  for group in ordered_groups(evidence, contested, limits) {
    later &= ~group
    owners = List
      .filled_by(evidence.hands.size, hand => hand)
      .filter(hand => evidence.hands[hand].possible & group != 0)
    for hand in owners {
      steps.push(Step { group, hand, is_last: hand == owners.last(), later })
    }
  }

  Numbering { known: evidence.hands.map(hand => hand.possible & ~contested), limits, steps }
}

fn limits_on(evidence: Evidence, contested: Cards) -> List<Limit> {
  var all = List<Limit>()
  for at, hand in evidence.hands {
    all.push(Limit { hand: at, cards: hand.possible, at_least: hand.size, at_most: hand.size })
  }

  open = (all + evidence.limits).map(limit => {
    possible = limit.cards & evidence.hands[limit.hand].possible
    known = (possible & ~contested).count_ones()
    cards = possible & contested
    at_least = max(limit.at_least - known, 0)
    at_most = min(limit.at_most - known, cards.count_ones())
    Limit { hand: limit.hand, cards, at_least, at_most }
  })

  // A maximum adds nothing if the hand has no room for more.
  sizes = open[..evidence.hands.size]
  others = open[sizes.size..].map(limit => {
    has_room = limit.at_most < sizes[limit.hand].at_most
    Limit { ..limit, at_most: if has_room { limit.at_most } else { limit.cards.count_ones() } }
  })

  as_one(sizes + others)
    .filter(limit => limit.at_least > 0 or limit.at_most < limit.cards.count_ones())
    .sorted_by(limit => (limit.hand, ~limit.cards))
}

fn ordered_groups(evidence: Evidence, contested: Cards, limits: [Limit]) -> List<Cards> {
  var groups: List<Cards> = if contested == 0 { [] } else { [contested] }
  for limit in limits {
    for at in 0..groups.size {
      inside = groups[at] & limit.cards
      if inside == 0 or inside == groups[at] { continue }
      groups[at] &= ~inside
      groups.push(inside)
    }
  }

  // The cards of one limit after another are dealt, and then any that only the hands' sizes count.
  partial = limits.filter(limit => limit.cards != evidence.hands[limit.hand].possible & contested)
  var ordered = List<Cards>()
  while ordered.size < groups.size {
    rests = partial.map(limit => limit.cards & ~ordered.sum()).filter(rest => rest != 0)
    goal = cheapest(limits, ordered.sum(), rests) else contested
    loop {
      inside = groups.filter(group => group & goal & ~ordered.sum() != 0)
      ordered.push(cheapest(limits, ordered.sum(), inside) else break)
    }
  }

  ordered
}

fn cheapest(limits: [Limit], dealt: Cards, sets: [Cards]) -> Cards? {
  try sets.sorted().min_by(cards => cost(limits, dealt | cards))
}

fn cost(limits: [Limit], dealt: Cards) -> F64 {
  var product = 1.0
  for Limit { cards, at_least, at_most, .. } in limits {
    later = (cards & ~dealt).count_ones()
    highest = min(at_most, (cards & dealt).count_ones())
    merged = max(min(highest, at_most - later) - at_least, 0)
    product *= F64(highest - max(at_least - later, 0) + 1 - merged)
  }

  product
}

fn choose(n: Int, k: Int) -> i128 {
  var ways: i128 = 1
  for taken in 0..k { ways = ways * (n - taken) / (taken + 1) }
  ways
}

fn Numbering.start(self) -> Progress {
  Progress { step: 0, gone: 0, counts: List.filled(@limits.size, 0) }
}

// Returns none if the hand can't take that share.
fn Numbering.after(self, progress: Progress, share: Int) -> Progress? {
  step = @steps[progress.step]
  if step.is_last and progress.gone + share < step.group.count_ones() { return none }
  var counts = copy progress.counts
  for at, limit in @limits {
    if limit.hand != step.hand or limit.cards & step.group == 0 { continue }
    count = counts[at] + share
    later = (limit.cards & step.later).count_ones()
    if count > limit.at_most or count + later < limit.at_least { return none }
    counts[at] = if later == 0 { 0 } else { count }
  }

  Progress {
    step: progress.step + 1,
    gone: if step.is_last { 0 } else { progress.gone + share },
    counts,
  }
}

fn Numbering.ways_from(edit self, progress: Progress) -> i128 {
  if progress.step == @steps.size { return 1 }
  if @ways.get(progress) is some(ways) { return ways }
  pool = @steps[progress.step].group.count_ones() - progress.gone
  var ways: i128 = 0
  for share in 0..=pool {
    if @after(progress, share) is some(next) { ways += choose(pool, share) * @ways_from(next) }
  }

  @ways[progress] = ways
  ways
}

pub fn Numbering.count(edit self) -> i128 { @ways_from(@start()) }

// Smaller shares come first. Within a share, the choice of cards varies fastest.
pub fn Numbering.at(edit self, index: i128) -> List<Cards> {
  var deal = copy @known, progress = @start(), rest = index, dealt: Cards = 0
  for step in copy @steps {
    pool = step.group & ~dealt
    for share in 0..=pool.count_ones() {
      next = @after(progress, share) else continue
      choices = choose(pool.count_ones(), share)
      ways = choices * @ways_from(next)
      if rest >= ways {
        rest -= ways
        continue
      }

      deal[step.hand] |= subset_at(pool, share, rest % choices)
      dealt |= deal[step.hand]
      rest /= choices
      progress = next
      break
    }
  }

  deal
}

// The subsets that lack the pool's lowest card come before those that have it.
fn subset_at(pool: Cards, size: Int, rank: i128) -> Cards {
  if size == 0 { return 0 }
  others = pool & (pool - 1)
  without = choose(others.count_ones(), size)
  if rank < without { return subset_at(others, size, rank) }
  (pool ^ others) | subset_at(others, size - 1, rank - without)
}

// Takes as many bits as the last index has from two random words, until they make an index.
pub fn Numbering.draw(edit self, edit rng: Rng) -> List<Cards> {
  count = @count()
  var mask: i128 = 0
  while mask < count - 1 { mask = 2 * mask + 1 }
  loop {
    high = i128(rng.next() & (u64.max_value() >> 1))
    index = (high * (1 << 64) + rng.next()) & mask
    if index < count { return @at(index) }
  }
}
