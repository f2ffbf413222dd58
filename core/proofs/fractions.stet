part of fractions

proof fn fraction_is_close(fraction: u64, offset: Int, reciprocal: Int, combinations: Int) {
  require 0 <= offset < combinations < 1 << 63,
    whole() * whole() - combinations <= reciprocal * combinations < whole() * whole()
  require (fraction - 2) * whole() <= offset * reciprocal < (fraction - 1) * whole()
  claim is_fraction(fraction, offset, combinations)

  products_rise(offset * reciprocal, (fraction - 1) * whole(), combinations)
}

proof fn digit_comes_out(
  fraction: u64,
  choices: Int,
  high: Int,
  low: u64,
  offset: Int,
  combinations: Int,
  digit: Int,
) {
  require is_fraction(fraction, offset + combinations * digit, combinations * choices),
    0 <= offset < combinations
  require fraction * choices == high * whole() + low
  claim high == digit, is_fraction(low, offset, combinations)

  unfold is_fraction(fraction, offset + combinations * digit, combinations * choices)
  prove fraction * (combinations * choices) == (high * combinations) * whole() + low * combinations
}

pub proof fn offset_is_in_range(graph: Graph, deal: [Cards], at: Int) {
  require graph.has(deal), 0 <= at <= graph.paths.steps.size
  claim 0 <= offset_at(graph, deal, at) < combinations_at(graph, deal, at)

  if at > 0 {
    offset_is_in_range(graph, deal, at - 1)
    rank_is_a_choice(graph.paths, deal, at - 1)
  }
}

// A step that offers no choice has no digit.
pub proof fn digit_is_skipped(graph: Graph, deal: [Cards], at: Int) {
  require graph.has(deal), 0 <= at < graph.stages.size, graph.stages[at].role is not :picks
  claim combinations_at(graph, deal, at + 1) == combinations_at(graph, deal, at),
    offset_at(graph, deal, at + 1) == offset_at(graph, deal, at)

  stage_at(graph, at)
  only_picks_have_choices(graph, deal, at)
  rank_is_a_choice(graph.paths, deal, at)
}
