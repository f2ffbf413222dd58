part of prefixes

// The prefix leads to a node from which there's a way to finish.
spec fn Prefix.is_sound(self, graph: Graph) -> Bool {
  opaque
  paths = graph.paths
  @length <= paths.steps.size
    and @combinations > 0
    and graph.totals.from(@node(graph)) > 0
    and paths.is_node(@length, @node(graph), @left(graph))
}

spec fn Prefix.left(self, graph: Graph) -> Int {
  paths = graph.paths
  if 0 < @length <= paths.steps.size and @edge < paths.edges.size {
    paths.edges[@edge].left_after(paths.steps[@length - 1])
  } else {
    0
  }
}

spec fn Prefix.goes_on_from(self, graph: Graph, shorter: Prefix) -> Bool {
  opaque
  @is_sound(graph)
    and if @length == 0 {
      @first == 0 and @combinations == 1
    } else {
      shorter.is_sound(graph) and @adds_edge_to(graph, shorter)
    }
}

spec fn Prefix.adds_edge_to(self, graph: Graph, shorter: Prefix) -> Bool {
  (paths, node) = (graph.paths, shorter.node(graph))
  @length == shorter.length + 1
    and shorter.length < paths.steps.size
    and node.first_edge <= @edge <= node.last_edge()
    and @edge < paths.edges.size
    and @first == shorter.first + shorter.combinations * graph.totals.before(paths.edges, @edge)
    and @combinations
      == shorter.combinations * paths.edges[@edge].choices(paths.steps[shorter.length])
}

// The first index of the prefix's deals that take this edge or a later one.
spec fn Prefix.start_of(self, graph: Graph, edge: Int) -> Int {
  opaque
  @first
    + @combinations * if edge == @node(graph).first_edge { 0 } else { graph.totals.at(edge - 1) }
}

// One layer is listed, and the next as far as the index `count`.
spec fn are_listed(
  graph: Graph,
  prefixes: [Prefix],
  first: Int,
  next_first: Int,
  length: Int,
  count: Int,
) -> Bool {
  are_prefixes(graph, prefixes)
    and share_out(graph, prefixes, first, next_first, length, Int(graph.count))
    and share_out(graph, prefixes, next_first, prefixes.size, length + 1, count)
}

proof fn listing_starts(graph: Graph, prefixes: [Prefix]) {
  require prefixes.size == 1, prefixes[0] == Prefix {}
  claim are_prefixes(graph, prefixes), share_out(graph, prefixes, 0, 1, 0, Int(graph.count))
}

proof fn layer_starts(graph: Graph, prefixes: [Prefix], first: Int, length: Int) {
  require share_out(graph, prefixes, first, prefixes.size, length, Int(graph.count))
  claim 0 <= first <= prefixes.size,
    share_out(graph, prefixes, prefixes.size, prefixes.size, length + 1, 0)
}

proof fn layer_ends(graph: Graph, prefixes: [Prefix], first: Int, next_first: Int, length: Int) {
  require share_out(graph, prefixes, first, next_first, length, Int(graph.count))
  claim covered(graph, prefixes, first, next_first) == graph.count
}

proof fn prefix_at(graph: Graph, prefixes: [Prefix], at: Int) {
  require are_prefixes(graph, prefixes), 0 <= at < prefixes.size

  prefix = prefixes[at]
  claim prefix.is_sound(graph), prefix.before <= at
  claim if prefix.length == 0 {
    prefix.first == 0 and prefix.combinations == 1
  } else {
    prefixes[prefix.before].is_sound(graph) and prefix.adds_edge_to(graph, prefixes[prefix.before])
  }
}

proof fn prefix_is_next(
  graph: Graph,
  prefixes: [Prefix],
  first: Int,
  next_first: Int,
  length: Int,
  at: Int,
) {
  require are_prefixes(graph, prefixes),
    share_out(graph, prefixes, first, next_first, length, Int(graph.count))
  require first <= at < next_first

  (prefix, node) = (prefixes[at], prefixes[at].node(graph))
  claim 0 <= first, next_first <= prefixes.size, prefix.length == length, prefix.is_sound(graph)
  claim length == 0 or prefix.edge < graph.paths.edges.size
  claim prefix.start_of(graph, node.first_edge) == covered(graph, prefixes, first, at)
  claim prefix.start_of(graph, node.last_edge() + 1) == prefix.end(graph)
}

// What's known of an edge that goes on from a prefix.
proof fn prefix_has_edge(graph: Graph, prefix: Prefix, number: Int) {
  (paths, totals, node) = (graph.paths, graph.totals, prefix.node(graph))

  require prefix.is_sound(graph),
    prefix.length < paths.steps.size,
    node.first_edge <= number <= node.last_edge()

  (step, edge, skipped) =
    (paths.steps[prefix.length], paths.edges[number], totals.before(paths.edges, number))
  claim 0 < number < paths.edges.size, prefix.combinations > 0, edge.choices(step) > 0
  claim paths.is_node(prefix.length + 1, edge.node(), edge.left_after(step))
  claim skipped == if number == node.first_edge { 0 } else { totals.at(number - 1) }
  claim totals.at(number) == skipped + edge.choices(step) * totals.from(edge.node()),
    totals.at(number) <= totals.from(node)
  claim every earlier in Int(node.first_edge)..number { totals.at(earlier) <= skipped }

  ways_add_up(paths, totals, prefix.length, node, prefix.left(graph), number)
  ways_add_up(paths, totals, prefix.length, node, prefix.left(graph), node.last_edge())
  prove edge.choices(step) > 0 by { subsets.binomial_edges(edge.pool, edge.share) }
}

proof fn edge_is_next(graph: Graph, prefix: Prefix, number: Int) {
  node = prefix.node(graph)

  require prefix.is_sound(graph),
    prefix.length < graph.paths.steps.size,
    node.first_edge <= number <= node.last_edge()

  claim 0 < number < graph.paths.edges.size,
    graph.stages[prefix.length].step == graph.paths.steps[prefix.length]
  claim graph.totals.from(graph.paths.edges[number].node()) > 0
    or prefix.start_of(graph, number + 1) == prefix.start_of(graph, number)

  prefix_has_edge(graph, prefix, number)
}

// No number in a longer prefix is larger than the count.
proof fn longer_fits(graph: Graph, prefix: Prefix, number: Int) {
  (paths, totals, node) = (graph.paths, graph.totals, prefix.node(graph))

  require prefix.is_sound(graph),
    prefix.length < paths.steps.size,
    node.first_edge <= number <= node.last_edge()
  require prefix.end(graph) <= graph.count,
    number < paths.edges.size,
    totals.from(paths.edges[number].node()) > 0

  (skipped, choices) = (
    totals.before(paths.edges, number),
    Int(paths.edges[number].choices(paths.steps[prefix.length])),
  )
  claim skipped <= graph.count,
    prefix.first + prefix.combinations * skipped <= graph.count,
    prefix.combinations * choices <= graph.count

  prefix_has_edge(graph, prefix, number)
}

proof fn prefix_goes_on(graph: Graph, shorter: Prefix, prefix: Prefix) {
  require shorter.is_sound(graph),
    prefix.adds_edge_to(graph, shorter),
    graph.totals.from(prefix.node(graph)) > 0
  claim prefix.goes_on_from(graph, shorter)
  claim prefix.first == shorter.start_of(graph, prefix.edge),
    prefix.end(graph) == shorter.start_of(graph, prefix.edge + 1)

  prefix_has_edge(graph, shorter, prefix.edge)
}

proof fn prefix_is_added(
  graph: Graph,
  was: [Prefix],
  now: [Prefix],
  first: Int,
  next_first: Int,
  length: Int,
  prefix: Prefix,
) {
  require prefix.before < was.size, prefix.length == length + 1

  shorter = was[prefix.before]

  require are_listed(graph, was, first, next_first, length, shorter.start_of(graph, prefix.edge))
  require shorter.is_sound(graph),
    prefix.adds_edge_to(graph, shorter),
    graph.totals.from(prefix.node(graph)) > 0
  require now.size == was.size + 1,
    now[was.size] == prefix,
    every at in 0..was.size { now[at] == was[at] }

  claim are_listed(graph, now, first, next_first, length, shorter.start_of(graph, prefix.edge + 1))

  prove prefix.goes_on_from(graph, shorter)
      and prefix.first == shorter.start_of(graph, prefix.edge)
      and prefix.end(graph) == shorter.start_of(graph, prefix.edge + 1) by {
    prefix_goes_on(graph, shorter, prefix)
  }

  prove are_prefixes(graph, now)
}

// A prefix's deals are among those of the one before it.
pub proof fn prefix_is_within(graph: Graph, prefixes: [Prefix], at: Int) {
  require are_prefixes(graph, prefixes), 0 <= at < prefixes.size

  (prefix, shorter) = (prefixes[at], prefixes[prefixes[at].before])
  claim prefix.before <= at,
    prefix.first < prefix.end(graph) <= graph.count,
    prefix.length <= graph.stages.size
  claim if prefix.length > 0 {
    prefix.length == shorter.length + 1
      and shorter.first <= prefix.first
      and prefix.end(graph) <= shorter.end(graph)
  }

  claim if prefix.length == graph.stages.size {
    prefix.end(graph) == prefix.first + prefix.combinations
  }

  decreases prefix.length

  prefix_at(graph, prefixes, at)
  if prefix.length > 0 {
    prefix_is_within(graph, prefixes, prefix.before)
    prefix_has_edge(graph, shorter, prefix.edge)
    prove prefix.end(graph) == shorter.first + shorter.combinations * graph.totals.at(prefix.edge)
  }
}

// A deal whose index is among a prefix's starts with that prefix.
pub proof fn deal_has_prefix(graph: Graph, prefixes: [Prefix], at: Int, deal: [Cards]) {
  require are_prefixes(graph, prefixes), 0 <= at < prefixes.size, graph.has(deal)

  prefix = prefixes[at]

  require prefix.first <= graph.index(deal) < prefix.end(graph)

  claim graph.paths.node_at(deal, prefix.length) == prefix.node(graph),
    prefix.combinations == combinations_at(graph, deal, prefix.length)
  claim graph.index(deal)
    == prefix.first
      + offset_at(graph, deal, prefix.length)
      + prefix.combinations * graph.way(deal, prefix.length)
  claim prefix.length == 0 or prefix.edge == graph.paths.edge_at(deal, prefix.length - 1)

  decreases prefix.length

  prefix_at(graph, prefixes, at)
  unfold combinations_at(graph, deal, prefix.length)
  if prefix.length > 0 {
    prefix_is_within(graph, prefixes, at)
    deal_has_prefix(graph, prefixes, prefix.before, deal)
    deal_takes_edge(graph, prefixes[prefix.before], prefix, deal)
    way_has_digits(graph.paths, graph.totals, deal, prefix.length - 1)
  }
}

proof fn deal_takes_edge(graph: Graph, shorter: Prefix, prefix: Prefix, deal: [Cards]) {
  at = shorter.length

  require shorter.is_sound(graph), prefix.adds_edge_to(graph, shorter), graph.has(deal)
  require prefix.first <= graph.index(deal) < prefix.end(graph)
  require graph.paths.node_at(deal, at) == shorter.node(graph),
    shorter.combinations == combinations_at(graph, deal, at)
  require graph.index(deal)
    == shorter.first + offset_at(graph, deal, at) + shorter.combinations * graph.way(deal, at)

  claim prefix.edge == graph.paths.edge_at(deal, at)

  (way, skipped, total) = (
    graph.way(deal, at),
    graph.totals.before(graph.paths.edges, prefix.edge),
    graph.totals.at(prefix.edge),
  )
  prefix_has_edge(graph, shorter, prefix.edge)
  prove skipped <= way < total by {
    prove prefix.end(graph) == shorter.first + shorter.combinations * total
    offset_is_in_range(graph, deal, at)
  }

  way_is_in_range(graph.paths, graph.totals, deal, at)
}
