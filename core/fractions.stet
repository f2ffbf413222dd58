// Reads the ranks out of an index by multiplying, so that there's no need to divide.
//
// The deals along one path have consecutive indexes. Once the first of those is taken off, an index
// is a number whose digits are the ranks, with the last step's highest.
part proofs/fractions

must only panic explicitly

import u128 { U128 }
import ./cards { Cards }
import ./graph { Graph }
import ./proofs/turns { only_picks_have_choices, stage_at }
import ./proofs/ways { products_rise, rank_in, rank_is_a_choice }

// A fraction's units are 2^-64.
spec fn whole() -> Int { 1 << 64 }

// The number of ways to choose the cards that the deal's edge gives at this step.
pub spec fn choices_at(graph: Graph, deal: [Cards], at: Int) -> Int {
  number = graph.paths.edge_at(deal, at)
  if not (0 <= at < graph.paths.steps.size and 0 <= number < graph.paths.edges.size) { return 1 }
  Int(graph.paths.edges[number].choices(graph.paths.steps[at]))
}

// The number of ways to choose the cards along the deal's path, before this step.
pub spec fn combinations_at(graph: Graph, deal: [Cards], at: Int) -> Int {
  opaque
  if at <= 0 {
    1
  } else {
    combinations_at(graph, deal, at - 1) * choices_at(graph, deal, at - 1)
  }
}

// The number whose digits are the deal's ranks before this step.
pub spec fn offset_at(graph: Graph, deal: [Cards], at: Int) -> Int {
  opaque
  if not (0 < at <= graph.paths.steps.size) { return 0 }
  offset_at(graph, deal, at - 1)
    + combinations_at(graph, deal, at - 1) * rank_in(graph.paths.steps[at - 1], deal)
}

// The fraction is no less than `offset / combinations`, and is over it by less than
// `1 / combinations`.
pub spec fn is_fraction(fraction: u64, offset: Int, combinations: Int) -> Bool {
  opaque
  offset * whole() <= fraction * combinations < (offset + 1) * whole()
}

pub spec fn is_fraction_at(graph: Graph, deal: [Cards], at: Int, fraction: u64) -> Bool {
  is_fraction(fraction, offset_at(graph, deal, at), combinations_at(graph, deal, at))
}

// This is (2^128 - 1) over the number of combinations, rounded down.
pub spec fn is_reciprocal(reciprocal: U128, combinations: Int) -> Bool {
  opaque
  product = (reciprocal.high * whole() + reciprocal.low) * combinations
  0 < combinations < 1 << 63 and whole() * whole() - combinations <= product < whole() * whole()
}

pub inline fn reciprocal_of(combinations: u64) -> U128 {
  proved require 0 < combinations < 1 << 63
  claim is_reciprocal(result, combinations)

  (low, _) = (u64.max_value() % combinations).div_wide(u64.max_value(), combinations)
  U128 { high: u64.max_value() / combinations, low }
}

// The result is over the true figure by at most 2, which is less than one deal's part.
pub inline fn fraction_of(offset: u64, reciprocal: U128, combinations: ProofOnly<Int>) -> u64 {
  proved require is_reciprocal(reciprocal, combinations), offset < combinations
  claim is_fraction(result, offset, combinations)

  fraction = offset * reciprocal.high + offset.mul_high(reciprocal.low) + 2
  proof fraction_is_close(
    fraction,
    offset,
    reciprocal.high * whole() + reciprocal.low,
    combinations,
  )
  fraction
}

// Returns the rank at this step, and leaves the fraction for the ranks before it.
pub inline fn take_digit(
  edit fraction: u64,
  choices: u64,
  graph: ProofOnly<Graph>,
  deal: ProofOnly<List<Cards>>,
  at: ProofOnly<Size>,
) -> u64 {
  proved require graph.has(deal),
    at < graph.paths.steps.size,
    choices == choices_at(graph, deal, at)
  proved require is_fraction_at(graph, deal, at + 1, fraction)
  claim result == rank_in(graph.paths.steps[at], deal), is_fraction_at(graph, deal, at, fraction)

  U128 { high, low } = u128.mul_wide(fraction, choices)
  proof offset_is_in_range(graph, deal, at)
  proof unfold combinations_at(graph, deal, at + 1)
  proof unfold offset_at(graph, deal, at + 1)
  proof digit_comes_out(
    fraction,
    choices,
    high,
    low,
    offset_at(graph, deal, at),
    combinations_at(graph, deal, at),
    rank_in(graph.paths.steps[at], deal),
  )
  fraction = low
  high
}
