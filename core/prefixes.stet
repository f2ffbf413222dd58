// Lists every path through the graph, if it has few, with the indexes of the deals along each.
part proofs/prefixes

must only panic explicitly

import ./cards { Cards }
import ./fractions { combinations_at, offset_at, offset_is_in_range }
import ./graph { Graph }
import ./paths { Node }
import ./subsets
import ./totals
import ./proofs/turns
import ./proofs/ways { way_has_digits, way_is_in_range, ways_add_up }

// The start of a path, as its last edge and the number of the prefix before that. Its edges have
// `combinations` ways to choose their cards, and its deals' indexes start at `first`.
pub data Prefix {
  first: u64 = 0,
  combinations: u64 = 1,
  edge: u32 = 0,
  before: Size = 0,
  length: ProofOnly<Size> = proof_only(0),
}

// The node that the prefix leads to.
spec fn Prefix.node(self, graph: Graph) -> Node {
  if @length == 0 or @edge >= graph.paths.edges.size {
    graph.paths.start
  } else {
    graph.paths.edges[@edge].node()
  }
}

// The index after those of the prefix's deals.
pub spec fn Prefix.end(self, graph: Graph) -> Int {
  opaque
  @first + @combinations * graph.totals.from(@node(graph))
}

pub spec fn are_prefixes(graph: Graph, prefixes: [Prefix]) -> Bool {
  opaque
  every at, prefix in prefixes {
    prefix.before <= at and prefix.goes_on_from(graph, prefixes[prefix.before])
  }
}

// These prefixes have the same length, and share out the indexes below `count`, in order.
pub spec fn share_out(
  graph: Graph,
  prefixes: [Prefix],
  first: Int,
  end: Int,
  length: Int,
  count: Int,
) -> Bool {
  opaque
  0 <= first <= end <= prefixes.size
    and count == covered(graph, prefixes, first, end)
    and every at in first..end {
      prefixes[at].length == length and prefixes[at].first == covered(graph, prefixes, first, at)
    }
}

pub spec fn covered(graph: Graph, prefixes: [Prefix], first: Int, end: Int) -> Int {
  if 0 <= first < end <= prefixes.size { prefixes[end - 1].end(graph) } else { 0 }
}

// Lists the prefixes that can lead to a deal, by length and then in order, so that the whole paths
// come last. Also returns where those start, or returns none if there are too many.
pub inline fn list_prefixes(graph: Graph, max_paths: Size) -> (List<Prefix>, Size)? {
  require graph.count < 1 << 63, max_paths > 0
  claim if result is some((prefixes, first)) {
    prefixes.size - first <= max_paths
      and are_prefixes(graph, prefixes)
      and share_out(graph, prefixes, first, prefixes.size, graph.stages.size, Int(graph.count))
  }

  var prefixes = List<Prefix>(), first = 0
  prefixes.reserve(4 * graph.stages.size + 1)
  prefixes.push(Prefix {})
  proof listing_starts(graph, prefixes)
  for length, stage in graph.stages {
    invariant are_prefixes(graph, prefixes),
      share_out(graph, prefixes, first, prefixes.size, length, Int(graph.count))

    invariant prefixes.size - first <= max_paths

    next_first = prefixes.size
    proof layer_starts(graph, prefixes, first, length)
    for before in first..next_first {
      invariant are_listed(
        graph,
        prefixes,
        first,
        next_first,
        length,
        covered(graph, prefixes, first, before),
      )

      prefix = prefixes[before]
      proof prefix_is_next(graph, prefixes, first, next_first, length, before)
      proof prefix_is_within(graph, prefixes, before)
      node = if length == 0 { graph.paths.start } else { graph.paths.edges[prefix.edge].node() }
      for edge in Int(node.first_edge)..node.last_edge() + 1 {
        invariant before < prefixes.size, prefixes[before] == prefix
        invariant are_listed(
          graph,
          prefixes,
          first,
          next_first,
          length,
          prefix.start_of(graph, edge),
        )

        proof edge_is_next(graph, prefix, edge)
        if graph.totals.is_live(graph.paths.edges[edge]) {
          proof longer_fits(graph, prefix, edge)
          longer = Prefix {
            first: prefix.first
              + prefix.combinations * u64(graph.totals.skipped(graph.paths.edges, edge)),
            combinations: prefix.combinations * graph.paths.edges[edge].choices(stage.step),
            edge: u32(edge),
            before,
            length: proof_only(length + 1),
          }

          spec was = prefixes
          prefixes.push(longer)
          proof prefix_is_added(graph, was, prefixes, first, next_first, length, longer)
        }
      }
    }

    proof layer_ends(graph, prefixes, first, next_first, length)
    first = next_first
    if prefixes.size - first > max_paths { return none }
  }

  (prefixes, first)
}
