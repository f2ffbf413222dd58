part of totals

spec fn Totals.add_up_in(self, edges: [Edge], step: Step, layer: Layer, past: Int) -> Bool {
  every at in layer.first_edge..past { @add_up_at(edges, step, layer, at) }
}

// The totals of the ends and of the later layers are as they were.
spec fn Totals.keep(self, was: Totals, layer: Layer) -> Bool {
  @narrow.size == was.narrow.size
    and @at(0) == was.at(0)
    and @at(1) == was.at(1)
    and every edge: Size { edge < layer.end_edge or @at(edge) == was.at(edge) }
}

// The layers from this one on have been added up, and each is either all wide or all narrow.
spec fn Totals.are_from(self, paths: Paths, first: Int) -> Bool {
  @at(0) == 0
    and @at(1) == 1
    and @narrow.size == paths.edges.size + search_width
    and paths.steps.size == paths.layers.size
    and (@wide.is_empty() or first_edge_of(paths.layers, first) <= @wide.size)
    and every at, layer in paths.layers {
      if at >= first {
        @is_layer(paths.edges, paths.steps[at], layer)
          and not (layer.first_edge < @wide.size < layer.end_edge)
      }
    }
}

spec fn Totals.is_layer(self, edges: [Edge], step: Step, layer: Layer) -> Bool {
  opaque
  @add_up_in(edges, step, layer, layer.end_edge)
}

proof fn one_more_edge(
  was: Totals,
  now: Totals,
  edges: [Edge],
  step: Step,
  layer: Layer,
  at: Size,
) {
  require root <= layer.first_edge <= at < layer.end_edge,
    at < edges.size,
    was.add_up_in(edges, step, layer, at)
  require every edge: Size { edge == at or now.at(edge) == was.at(edge) }
  require if edges[at].opens_node or at > layer.first_edge {
    now.at(at) == was.before(edges, at) + edges[at].choices(step) * was.from(edges[at].node())
  }

  claim now.add_up_in(edges, step, layer, at + 1)
}

proof fn layer_is_kept(
  was: Totals,
  now: Totals,
  edges: [Edge],
  step: Step,
  added: Layer,
  layer: Layer,
) {
  require now.keep(was, added),
    root <= added.end_edge <= layer.first_edge,
    was.is_layer(edges, step, layer)
  claim now.is_layer(edges, step, layer)
}

proof fn one_more_layer(paths: Paths, was: Totals, now: Totals, at: Size) {
  require are_layers(paths.layers, paths.edges.size),
    at < paths.layers.size,
    was.are_from(paths, at + 1)

  layer = paths.layers[at]

  require now.keep(was, layer), now.add_up_in(paths.edges, paths.steps[at], layer, layer.end_edge)
  require now.wide.size == was.wide.size
    or (was.wide.is_empty() and now.wide.size == layer.end_edge)

  claim now.are_from(paths, at)

  prove every later in at + 1..paths.layers.size {
    now.is_layer(paths.edges, paths.steps[later], paths.layers[later])
      and layer.end_edge <= paths.layers[later].first_edge
  } by {
    layer_is_kept(was, now, paths.edges, paths.steps[later], layer, paths.layers[later])
  }
}

// What the totals say about the edges of one layer.
pub proof fn totals_at(totals: Totals, paths: Paths, at: Int, edge: Int) {
  require totals.are_of(paths), 0 <= at < paths.layers.size

  layer = paths.layers[at]

  require layer.first_edge <= edge < layer.end_edge

  claim at < paths.steps.size, totals.add_up_at(paths.edges, paths.steps[at], layer, edge)
  claim totals.is_wide(Size(edge)) == totals.is_wide(layer.first_edge)
}
