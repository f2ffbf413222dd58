part of explore

// A layer as it was found, when the targets of its edges were still numbers of the `next` states.
spec data Sheet { states: List<State>, nodes: List<Node>, edges: List<Edge>, next: List<State> }

spec fn state_at(step: Step, stored: State) -> State {
  State { words: stored.words, pool: step.pool_size(stored.pool) }
}

spec fn is_node_between(node: Node, first: Int, next: Int) -> Bool {
  if next > first {
    node.first_edge == first and node.last_edge() + 1 == next
  } else {
    node == dead_end
  }
}

spec fn has_node(
  plan: Plan,
  step: Step,
  state: State,
  node: Node,
  first_edge: Int,
  edges: [Edge],
  next: [State],
) -> Bool {
  opaque
  (node == dead_end or (root <= first_edge <= node.first_edge and node.last_edge() < edges.size))
    and (node == dead_end or is_boundary(edges, node.last_edge() + 1, edges.size))
    and are_all_moves(plan, step, state_at(step, state), node.edges_in(edges), next)
}

spec fn are_nodes(
  plan: Plan,
  step: Step,
  states: [State],
  nodes: [Node],
  first_edge: Int,
  edges: [Edge],
  next: [State],
) -> Bool {
  nodes.size <= states.size and every at, node in nodes {
    has_node(plan, step, states[at], node, first_edge, edges, next)
  }
}

spec fn is_sheet(plan: Plan, step: Step, layer: Layer, sheet: Sheet) -> Bool {
  opaque
  sheet.edges.size == layer.end_edge
    and sheet.nodes.size == sheet.states.size
    and are_nodes(plan, step, sheet.states, sheet.nodes, layer.first_edge, sheet.edges, sheet.next)
}

spec fn is_edge_to(found: Edge, nodes: [Node], edge: Edge) -> Bool {
  found.target < nodes.size
    and edge == Edge {
      ..found,
      target: nodes[found.target].first_edge,
      target_span: nodes[found.target].span,
    }
}

spec fn is_linked(layer: Layer, found: [Edge], nodes: [Node], edges: [Edge]) -> Bool {
  opaque
  layer.end_edge <= found.size
    and layer.end_edge <= edges.size
    and every at in layer.first_edge..layer.end_edge { is_edge_to(found[at], nodes, edges[at]) }
}

spec fn is_link(
  layers: [Layer],
  nodes: [Node],
  was: [Edge],
  was_start: Node,
  edges: [Edge],
  start: Node,
) -> Bool {
  layer = layers.last() else return edges == was and nodes.first() == start
  start == was_start and edges.size == was.size and every at, edge in edges {
    if layer.first_edge <= at < layer.end_edge {
      is_edge_to(was[at], nodes, edge)
    } else {
      edge == was[at]
    }
  }
}

// These states come before the sheet that has this number.
spec fn come_before(sheets: [Sheet], at: Int, states: [State]) -> Bool {
  if 0 < at <= sheets.size {
    states == sheets[at - 1].next
  } else {
    states.size == 1 and states[0].pool == 0
  }
}

// Each sheet but the last has been linked to the one after it.
spec fn are_linked(sheets: [Sheet], layers: [Layer], edges: [Edge], start: Node) -> Bool {
  sheets.size <= layers.size + 1
    and (sheets.size == 0 or sheets[0].nodes.first() == start)
    and (every at, sheet in sheets { come_before(sheets, at, sheet.states) })
    and every at in 0..sheets.size - 1 {
      is_linked(layers[at], sheets[at].edges, sheets[at + 1].nodes, edges)
    }
}

spec fn are_sheets(plan: Plan, sheets: [Sheet], layers: [Layer]) -> Bool {
  layers.size <= plan.steps.size
    and layers.size <= sheets.size
    and every at, layer in layers { is_sheet(plan, plan.steps[at], layer, sheets[at]) }
}

spec fn is_under_way(
  plan: Plan,
  sheets: [Sheet],
  layers: [Layer],
  edges: [Edge],
  start: Node,
  states: [State],
) -> Bool {
  opaque
  sheets.size == layers.size
    and are_layers(layers, edges.size)
    and are_sheets(plan, sheets, layers)
    and are_linked(sheets, layers, edges, start)
    and come_before(sheets, sheets.size, states)
    and if layers.last() is some(layer) {
      every at in layer.first_edge..layer.end_edge {
        sheets[sheets.size - 1].edges.get(at) == edges[at]
      }
    }
}

// The paths are the plan's sheets, linked up. One more sheet has the states after the last step.
spec fn describe(plan: Plan, sheets: [Sheet], paths: Paths) -> Bool {
  opaque
  plan.is_sound()
    and paths.holdings == plan.terms.holdings
    and paths.seating == plan.seating
    and paths.steps == plan.steps
    and paths.layers.size == plan.steps.size
    and are_finished(plan, sheets, paths.layers, paths.edges, paths.start)
}

spec fn are_finished(
  plan: Plan,
  sheets: [Sheet],
  layers: [Layer],
  edges: [Edge],
  start: Node,
) -> Bool {
  sheets.size == layers.size + 1
    and are_layers(layers, edges.size)
    and are_sheets(plan, sheets, layers)
    and are_linked(sheets, layers, edges, start)
    and sheets[layers.size].nodes.size == sheets[layers.size].states.size
    and every node in sheets[layers.size].nodes { node == end }
}

spec fn opens_run(edges: [Edge], first: Int, past: Int) -> Bool {
  first == past or is_boundary(edges, first, edges.size)
}

proof fn moves_open_node(
  plan: Plan,
  step: Step,
  here: State,
  edges: [Edge],
  first: Int,
  past: Int,
  next: [State],
) {
  require 0 <= first <= past <= edges.size,
    are_all_moves(plan, step, here, between(edges, first, past), next)
  claim opens_run(edges, first, past)
}

proof fn starts_are_boundaries(edges: [Edge], starts: Starts, count: Int, lane: Int) {
  require 0 <= lane <= count <= row_size, starts[count] == edges.size
  require every each in 0..count { opens_run(edges, starts[each], starts[each + 1]) }
  claim is_boundary(edges, starts[lane], edges.size)
  decreases count - lane

  if lane < count { starts_are_boundaries(edges, starts, count, lane + 1) }
}

proof fn node_is_kept(
  plan: Plan,
  step: Step,
  state: State,
  node: Node,
  first_edge: Int,
  was: [Edge],
  was_next: [State],
  edges: [Edge],
  next: [State],
) {
  require has_node(plan, step, state, node, first_edge, was, was_next),
    was.is_prefix_of(edges),
    was_next.is_prefix_of(next)
  require is_boundary(edges, was.size, edges.size)
  claim has_node(plan, step, state, node, first_edge, edges, next)
}

proof fn moves_are_node(
  plan: Plan,
  step: Step,
  state: State,
  node: Node,
  first: Int,
  past: Int,
  first_edge: Int,
  edges: [Edge],
  next: [State],
) {
  require root <= first_edge <= first <= past <= edges.size, is_node_between(node, first, past)
  require are_all_moves(plan, step, state_at(step, state), between(edges, first, past), next)
  require is_boundary(edges, past, edges.size)
  claim has_node(plan, step, state, node, first_edge, edges, next)
}

proof fn link_is_added(
  plan: Plan,
  sheets: [Sheet],
  layers: [Layer],
  was: [Edge],
  was_start: Node,
  sheet: Sheet,
  edges: [Edge],
  start: Node,
) {
  require is_under_way(plan, sheets, layers, was, was_start, sheet.states),
    was.is_prefix_of(sheet.edges)
  require is_link(layers, sheet.nodes, sheet.edges, was_start, edges, start)
  claim are_linked(sheets + [sheet], layers, edges, start)
  claim edges.size == sheet.edges.size,
    every at in was.size..edges.size { edges[at] == sheet.edges[at] }

  all = sheets + [sheet]
  prove every at in 0..sheets.size {
    is_linked(layers[at], all[at].edges, all[at + 1].nodes, edges)
  } by {
    if at + 1 < sheets.size { layers_rise(layers, was.size, at, layers.size - 1) }
  }
}

proof fn one_more_sheet(
  plan: Plan,
  sheets: [Sheet],
  layers: [Layer],
  was: [Edge],
  was_start: Node,
  sheet: Sheet,
  edges: [Edge],
  start: Node,
) {
  require is_under_way(plan, sheets, layers, was, was_start, sheet.states),
    was.is_prefix_of(sheet.edges)
  require is_link(layers, sheet.nodes, sheet.edges, was_start, edges, start),
    layers.size < plan.steps.size
  require sheet.nodes.size == sheet.states.size, was.size <= edges.size <= 1 << 48
  require are_nodes(
    plan,
    plan.steps[layers.size],
    sheet.states,
    sheet.nodes,
    was.size,
    sheet.edges,
    sheet.next,
  )

  layer = Layer { first_edge: was.size, end_edge: edges.size }
  claim is_under_way(plan, sheets + [sheet], layers + [layer], edges, start, sheet.next)

  link_is_added(plan, sheets, layers, was, was_start, sheet, edges, start)
}

proof fn sheets_are_linked(
  plan: Plan,
  sheets: [Sheet],
  layers: [Layer],
  was: [Edge],
  was_start: Node,
  last: Sheet,
  edges: [Edge],
  start: Node,
) {
  require is_under_way(plan, sheets, layers, was, was_start, last.states), last.edges == was
  require is_link(layers, last.nodes, was, was_start, edges, start)
  require last.nodes.size == last.states.size, every node in last.nodes { node == end }
  claim are_finished(plan, sheets + [last], layers, edges, start)
}

// What the sheets say about the node of one state.
proof fn node_in_sheet(plan: Plan, sheets: [Sheet], paths: Paths, at: Int, number: Int) {
  require describe(plan, sheets, paths),
    0 <= at < plan.steps.size,
    at < sheets.size,
    0 <= number < sheets[at].nodes.size

  (sheet, step, layer) = (sheets[at], plan.steps[at], paths.layers[at])
  node = sheet.nodes[number]
  (found, linked) = (node.edges_in(sheet.edges), node.edges_in(paths.edges))
  claim at + 1 < sheets.size, at < paths.layers.size, number < sheet.states.size
  claim sheets[at + 1].states == sheet.next, sheets[at + 1].nodes.size == sheet.next.size
  claim node == dead_end
    or (root <= layer.first_edge <= node.first_edge
      and node.last_edge() < layer.end_edge <= paths.edges.size)
  claim node == dead_end or is_boundary(paths.edges, node.last_edge() + 1, layer.end_edge)
  claim sheet.edges.size == layer.end_edge
  claim are_all_moves(plan, step, state_at(step, sheet.states[number]), found, sheet.next)
  claim found.size == linked.size,
    every each, edge in linked { is_edge_to(found[each], sheets[at + 1].nodes, edge) }

  unfold is_sheet(plan, step, layer, sheet)

  prove is_linked(layer, sheet.edges, sheets[at + 1].nodes, paths.edges)
}

proof fn sheets_match(plan: Plan, sheets: [Sheet], paths: Paths) {
  require describe(plan, sheets, paths)
  claim plan.is_sound(), paths.holdings == plan.terms.holdings, paths.seating == plan.seating
  claim paths.steps == plan.steps,
    paths.layers.size == plan.steps.size,
    sheets.size == plan.steps.size + 1
  claim are_layers(paths.layers, paths.edges.size)
  claim every node in sheets[plan.steps.size].nodes { node == end }
  claim sheets[0].nodes.first() == paths.start,
    sheets[0].states.size == 1,
    sheets[0].states[0].pool == 0
}

proof fn node_is_sound(plan: Plan, sheets: [Sheet], paths: Paths, at: Int, number: Int) {
  require describe(plan, sheets, paths), 0 <= at < sheets.size
  require 0 <= number < sheets[at].nodes.size, number < sheets[at].states.size

  (node, state) = (sheets[at].nodes[number], sheets[at].states[number])
  claim paths.is_node(at, node, state.pool)

  decreases sheets.size - at

  if at < plan.steps.size and node != dead_end {
    node_in_sheet(plan, sheets, paths, at, number)
    (step, next) = (plan.steps[at], sheets[at].next)
    (found, linked) = (node.edges_in(sheets[at].edges), node.edges_in(paths.edges))
    pool = step.pool_size(state.pool)
    prove are_node_edges(paths.holdings, paths.seating, step, pool, linked)

    prove every each, edge in linked {
      paths.is_node(at + 1, edge.node(), edge.left_after(step))
    } by {
      node_is_sound(plan, sheets, paths, at + 1, found[each].target)
    }
  }
}

// The number of the state that the deal is in before this step, or -1 if it has left the paths.
spec fn number_at(sheets: [Sheet], paths: Paths, deal: [Cards], at: Int) -> Int {
  if at <= 0 or at > paths.steps.size or at > sheets.size { return 0 }
  edge = paths.edge_from(paths.node_at(deal, at - 1), paths.steps[at - 1], deal)
  if root <= edge < sheets[at - 1].edges.size { sheets[at - 1].edges[edge].target } else { -1 }
}

spec fn is_followed(plan: Plan, sheets: [Sheet], paths: Paths, deal: [Cards], at: Int) -> Bool {
  opaque
  (number, progress) =
    (number_at(sheets, paths, deal, at), progress_at(paths.holdings, paths.steps, at))
  if number < 0 {
    return paths.node_at(deal, at) == dead_end and not meets(deal, plan.terms.limits)
  }

  0 <= at < sheets.size
    and number < sheets[at].nodes.size
    and number < sheets[at].states.size
    and paths.node_at(deal, at) == sheets[at].nodes[number]
    and is_tracked(plan.terms, progress, sheets[at].states[number].words, deal)
    and sheets[at].states[number].pool
      == pool_at(deal, progress.group, progress.next_hand).count_ones()
}

proof fn deal_moves_on(plan: Plan, sheets: [Sheet], paths: Paths, deal: [Cards], at: Int) {
  require describe(plan, sheets, paths),
    plan.terms.holdings.admits(deal),
    0 <= at < plan.steps.size,
    deal.size <= 1 << 48
  require is_followed(plan, sheets, paths, deal, at)
  claim is_followed(plan, sheets, paths, deal, at + 1)

  sheets_match(plan, sheets, paths)
  moves.step_is_planned(plan, at)
  moves.owner_at(plan, plan.steps[at], plan.steps[at].first_owner)
  unfold is_followed(plan, sheets, paths, deal, at)
  (step, number, node) =
    (plan.steps[at], number_at(sheets, paths, deal, at), paths.node_at(deal, at))
  edge = paths.edge_from(node, step, deal)
  if number >= 0 {
    node_in_sheet(plan, sheets, paths, at, number)
    (here, next) = (state_at(step, sheets[at].states[number]), sheets[at].next)
    (found, linked) = (node.edges_in(sheets[at].edges), node.edges_in(paths.edges))
    prove here.pool == step.pool_in(deal).count_ones()
    if edge == 0 {
      prove every each in 0..found.size { not gives(plan.seating, step, found[each].share, deal) }

      unfold is_on_course(plan, step, here, deal)
    } else {
      taken = found[edge - node.first_edge]
      prove is_edge_to(taken, sheets[at + 1].nodes, paths.edges[edge])
        and leads_on(plan, step, here, taken, next)
      moves.move_is_tracked(plan, step, here, taken.share, next[taken.target].words, deal)
      share_leaves_pool(paths.holdings, paths.seating, step, taken.share, deal)
    }
  }
}

proof fn deal_is_followed(plan: Plan, sheets: [Sheet], paths: Paths, deal: [Cards], at: Int) {
  require describe(plan, sheets, paths),
    plan.terms.holdings.admits(deal),
    0 <= at <= plan.steps.size,
    deal.size <= 1 << 48
  claim is_followed(plan, sheets, paths, deal, at)

  if at > 0 {
    deal_is_followed(plan, sheets, paths, deal, at - 1)
    deal_moves_on(plan, sheets, paths, deal, at - 1)
  } else {
    sheets_match(plan, sheets, paths)
    words = sheets[0].states[0].words
    prove every hand in 0..deal.size {
      plan.terms.track(hand, plan.terms.holdings.contested, words, held_by(deal, hand))
    } by {
      counters.start_is_tracked(plan.terms, hand, words, held_by(deal, hand))
    }
  }
}

proof fn paths_lead_to_deal(plan: Plan, sheets: [Sheet], paths: Paths, deal: [Cards]) {
  require describe(plan, sheets, paths), deal.size <= 1 << 48
  claim paths.lead_to(deal) == plan.terms.accept(deal)

  sheets_match(plan, sheets, paths)
  last = plan.steps.size
  if plan.terms.holdings.admits(deal) {
    deal_is_followed(plan, sheets, paths, deal, last)
    number = number_at(sheets, paths, deal, last)
    if number >= 0 {
      unfold is_tracked(
        plan.terms,
        progress_at(paths.holdings, paths.steps, last),
        sheets[last].states[number].words,
        deal,
      )
      counters.end_is_met(plan.terms, sheets[last].states[number].words, deal)
    }
  }
}

proof fn sheets_are_paths(plan: Plan, sheets: [Sheet], paths: Paths) {
  require plan.is_sound(), paths.holdings == plan.terms.holdings, paths.seating == plan.seating
  require paths.steps == plan.steps, paths.layers.size == plan.steps.size
  require are_finished(plan, sheets, paths.layers, paths.edges, paths.start)
  claim paths.is_sound(), every deal: List<Cards> { paths.lead_to(deal) == plan.terms.accept(deal) }

  node_is_sound(plan, sheets, paths, 0, 0)
  prove every deal: List<Cards> { paths.lead_to(deal) == plan.terms.accept(deal) } by {
    paths_lead_to_deal(plan, sheets, paths, deal)
  }
}
