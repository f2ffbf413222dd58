// Turns an index into its deal, and a deal into its index.
//
// A node's ways to finish are numbered edge by edge. Within an edge, the number is the rank of the
// chosen cards, plus the number of such choices times the number of the way to finish from there.
import ./cards { Cards }
import ./paths { root }
import ./steps { Step }
import ./graph { Graph, Stage }
import ./layout { Layout }
import ./patterns { find_patterns }
import ./subsets { choose, divide, rank_of }

// How far each lane has got. A rest is the number of the way to finish from the lane's node, and
// `wide_rests` is only kept up through the wide layers. The edge and the rank are the last step's.
type Walks<max_lanes> {
  nodes: [u32; max_lanes] = [root; max_lanes],
  rests: [u64; max_lanes] = [0; max_lanes],
  wide_rests: [i128; max_lanes] = [0; max_lanes],
  edges: [u32; max_lanes] = [0; max_lanes],
  ranks: [u64; max_lanes] = [0; max_lanes],
}

// Walks the graph once for each index, and writes their deals end to end.
pub inline fn write_deals<seats, max_lanes>(
  graph: Graph,
  layout: Layout,
  indexes: [i128],
  edit deals: [Cards],
) {
  require indexes.size <= max_lanes, graph.paths.hands.size <= seats

  lanes = indexes.size
  var walks = Walks<max_lanes> {}
  for lane, index in indexes { walks.set_rest(lane, index) }

  var picks = [[u64(0); max_lanes]; seats], singles = [[Cards(0); max_lanes]; seats]
  var unplaced = layout.cards.count_ones()
  for Stage { step, role, largest_pool, first_edge, .. } in graph.stages {
    if graph.totals.is_wide(first_edge) {
      for lane in 0..lanes { walks.cross_wide(lane, graph, step) }
    } else {
      for lane in 0..lanes { walks.cross(lane, graph) }
      if role is :picks {
        for lane in 0..lanes { walks.take_rank(lane, graph) }
      }
    }

    if step.opens_group() and step.group & layout.cards != 0 { unplaced -= step.group.count_ones() }
    if role is :chooses_owner {
      for lane in 0..lanes {
        singles[graph.paths.edges[walks.edges[lane]].share][lane] |= step.group
      }
    } else if role is :picks {
      is_first_hand = step.hand == 0
      find_patterns(
        largest_pool,
        lanes,
        lane => (graph.paths.edges[walks.edges[lane]].share, walks.ranks[lane]),
        (lane, pattern) => {
          edit picked = picks[step.seat][lane]
          picked = if is_first_hand {
            picked | (pattern << unplaced)
          } else {
            picked.rotate_left(graph.paths.edges[walks.edges[lane]].pool) | pattern
          }
        },
      )
    }
  }

  layout.write_deals(lanes, picks, (_, hand) => graph.paths.holdings.known[hand], edit deals)
  for seat, hand in graph.paths.hands {
    for lane in 0..lanes {
      deals[lane * graph.paths.holdings.known.size + hand] |= singles[seat][lane]
    }
  }
}

// By the first layer that isn't wide, the low half is all of the rest.
inline fn Walks.set_rest(edit self, lane: Size, rest: i128) {
  (@wide_rests[lane], @rests[lane]) = (rest, u64.wrap(rest))
}

inline fn Walks.cross_wide(edit self, lane: Size, graph: Graph, step: Step) {
  var at = Int(@nodes[lane])
  while @wide_rests[lane] >= graph.totals.get(at) { at += 1 }
  edge = graph.paths.edges[at]
  (rest, rank) =
    divide(@wide_rests[lane] - graph.totals.skipped(graph.paths.edges, at), edge.choices(step))
  @set_rest(lane, rest)
  (@nodes[lane], @edges[lane], @ranks[lane]) = (edge.target, u32(at), rank)
}

inline fn Walks.cross(edit self, lane: Size, graph: Graph) {
  at = graph.totals.find_edge(@nodes[lane], @rests[lane])
  edge = graph.paths.edges[at]

  // A node's first edge skips nothing. This is a mask, since a branch would be mispredicted.
  @rests[lane] -= graph.totals.narrow[at - 1] & (u64(edge.opens_node) -% 1)
  (@nodes[lane], @edges[lane]) = (edge.target, u32(at))
}

inline fn Walks.take_rank(edit self, lane: Size, graph: Graph) {
  edge = graph.paths.edges[@edges[lane]]
  choices = choose(edge.pool, edge.share)
  (@rests[lane], @ranks[lane]) = (@rests[lane] / choices, @rests[lane] % choices)
}

// The deal has to fit the evidence that the graph was made from.
pub fn index_of(graph: Graph, deal: [Cards]) -> i128 {
  var at = root, index: i128 = 0, scale: i128 = 1, pool: Cards = 0
  for Stage { step, .. } in graph.stages {
    if step.opens_group() { pool = step.group }
    taken = deal[step.hand] & pool
    share = if step.is_single_card {
      graph.paths.hands.find_where(hand => deal[hand] & pool != 0)
        else panic("each card is in a hand")
    } else {
      taken.count_ones()
    }

    while graph.paths.edges[at].share != share {
      at += 1
      if graph.paths.edges[at].opens_node { panic("a deal that fits has a path") }
    }

    index += scale * graph.totals.skipped(graph.paths.edges, at)
    at = graph.paths.edges[at].target
    if step.is_single_card { continue }
    index += scale * rank_of(pool, taken)
    scale *= choose(pool.count_ones(), share)
    pool &= ~taken
  }

  index
}
