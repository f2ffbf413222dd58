// Turns an index into its deal, and a deal into its index.
//
// A node's ways to finish are numbered edge by edge. Within an edge, the number is the rank of the
// chosen cards, plus the number of such choices times the number of the way to finish from there.
import ./cards { Cards }
import ./paths { Node, Paths, deal_edge, gives, path_step, root }
import ./ways
import ./steps { Step, pool_at, progress_at }
import ./graph { Graph, Stage }
import ./layout { Layout }
import ./patterns { find_patterns }
import ./subsets { choose, divide, rank_of }

// How far each lane has got. A rest is the number of the way to finish from the lane's node, and
// `wide_rests` is only kept up through the wide layers. The edge and the rank are the last step's.
type Walks<max_lanes> {
  nodes: [u32; max_lanes] = [root; max_lanes],
  rests: [u64; max_lanes] = [0; max_lanes],
  wide_rests: [i128; max_lanes] = [0; max_lanes],
  edges: [u32; max_lanes] = [0; max_lanes],
  ranks: [u64; max_lanes] = [0; max_lanes],
}

// Walks the graph once for each index, and writes their deals end to end.
pub inline fn write_deals<seats, max_lanes>(
  graph: Graph,
  layout: Layout,
  indexes: [i128],
  edit deals: [Cards],
) {
  require indexes.size <= max_lanes, graph.paths.hands.size <= seats

  lanes = indexes.size
  var walks = Walks<max_lanes> {}
  for lane, index in indexes { walks.set_rest(lane, index) }

  var picks = [[u64(0); max_lanes]; seats], singles = [[Cards(0); max_lanes]; seats]
  var unplaced = layout.cards.count_ones()
  for Stage { step, role, largest_pool, first_edge, .. } in graph.stages {
    if graph.totals.is_wide(first_edge) {
      for lane in 0..lanes { walks.cross_wide(lane, graph, step) }
    } else {
      for lane in 0..lanes { walks.cross(lane, graph) }
      if role is :picks {
        for lane in 0..lanes { walks.take_rank(lane, graph) }
      }
    }

    if step.opens_group() and step.group & layout.cards != 0 { unplaced -= step.group.count_ones() }
    if role is :chooses_owner {
      for lane in 0..lanes {
        singles[graph.paths.edges[walks.edges[lane]].share][lane] |= step.group
      }
    } else if role is :picks {
      is_first_hand = step.hand == 0
      find_patterns(
        largest_pool,
        lanes,
        lane => (graph.paths.edges[walks.edges[lane]].share, walks.ranks[lane]),
        (lane, pattern) => {
          edit picked = picks[step.seat][lane]
          picked = if is_first_hand {
            picked | (pattern << unplaced)
          } else {
            picked.rotate_left(graph.paths.edges[walks.edges[lane]].pool) | pattern
          }
        },
      )
    }
  }

  layout.write_deals(lanes, picks, (_, hand) => graph.paths.holdings.known[hand], edit deals)
  for seat, hand in graph.paths.hands {
    for lane in 0..lanes {
      deals[lane * graph.paths.holdings.known.size + hand] |= singles[seat][lane]
    }
  }
}

// By the first layer that isn't wide, the low half is all of the rest.
inline fn Walks.set_rest(edit self, lane: Size, rest: i128) {
  (@wide_rests[lane], @rests[lane]) = (rest, u64.wrap(rest))
}

inline fn Walks.cross_wide(edit self, lane: Size, graph: Graph, step: Step) {
  var at = Int(@nodes[lane])
  while @wide_rests[lane] >= graph.totals.get(at) { at += 1 }
  edge = graph.paths.edges[at]
  (rest, rank) =
    divide(@wide_rests[lane] - graph.totals.skipped(graph.paths.edges, at), edge.choices(step))
  @set_rest(lane, rest)
  (@nodes[lane], @edges[lane], @ranks[lane]) = (edge.target, u32(at), rank)
}

inline fn Walks.cross(edit self, lane: Size, graph: Graph) {
  at = graph.totals.find_edge(@nodes[lane], @rests[lane])
  edge = graph.paths.edges[at]

  // A node's first edge skips nothing. This is a mask, since a branch would be mispredicted.
  @rests[lane] -= graph.totals.narrow[at - 1] & (u64(edge.opens_node) -% 1)
  (@nodes[lane], @edges[lane]) = (edge.target, u32(at))
}

inline fn Walks.take_rank(edit self, lane: Size, graph: Graph) {
  edge = graph.paths.edges[@edges[lane]]
  choices = choose(edge.pool, edge.share)
  (@rests[lane], @ranks[lane]) = (@rests[lane] / choices, @rests[lane] % choices)
}

pub fn index_of(graph: Graph, deal: [Cards]) -> i128 {
  proved require graph.has(deal)
  claim result == graph.index(deal)

  paths = graph.paths
  var node = paths.start, index: i128 = 0, scale: i128 = 1, left: Cards = 0
  proof unfold paths.node_at(deal, 0)
  for at, step in paths.steps {
    spec progress = progress_at(paths.holdings, paths.steps, at)

    invariant node == paths.node_at(deal, at)
    invariant Int(index) + Int(scale) * graph.way(deal, at) == graph.index(deal)
    invariant progress.next_hand == 0 or left == pool_at(deal, progress.group, progress.next_hand)

    proof step_is_read(graph, deal, at)
    pool = if step.opens_group() { step.group } else { left }
    taken = deal[step.hand] & step.group
    number = edge_taken(paths, step, node, deal)
    chosen = if step.is_single_card { 0 } else { rank_of(pool, taken) }
    edge = paths.edges[number]
    prove pool == step.pool_in(deal) and taken == step.taken_in(deal)
    prove chosen == ways.rank_in(step, deal) and number == paths.edge_at(deal, at)
    proof digit_is_added(
      Int(scale),
      graph.totals.before(paths.edges, number) + chosen,
      edge.choices(step),
      graph.way(deal, at + 1),
    )
    index += scale * (graph.totals.skipped(paths.edges, number) + chosen)
    scale *= edge.choices(step)
    node = edge.node()
    left = pool & ~taken
  }

  proof unfold ways.way_at(paths, graph.totals, deal, paths.steps.size)
  index
}

fn edge_taken(paths: Paths, step: Step, node: Node, deal: [Cards]) -> Size {
  proved require paths.edge_from(node, step, deal) != 0
  claim result == paths.edge_from(node, step, deal)

  edges = paths.edges[node.first_edge..node.last_edge() + 1]
  proof unfold paths.edge_from(node, step, deal)
  at = edges.find_where(edge => is_given(paths.hands, step, edge.share, deal))
    else panic("a deal that fits has a path")
  node.first_edge + at
}

fn is_given(hands: [Size], step: Step, share: Size, deal: [Cards]) -> Bool {
  claim result == gives(hands, step, share, deal)

  hand = if step.is_single_card { hands.get(share) else return false } else { step.hand }
  taken = (deal.get(hand) else 0) & step.group
  if step.is_single_card { taken != 0 } else { taken.count_ones() == share }
}

proof fn digit_is_added(scale: Int, digit: Int, base: Int, rest: Int) {
  claim scale * (digit + base * rest) == scale * digit + (scale * base) * rest
}

proof fn step_is_read(graph: Graph, deal: [Cards], at: Size) {
  paths = graph.paths

  require graph.has(deal), at < paths.steps.size

  (step, number) = (paths.steps[at], paths.edge_at(deal, at))
  claim 0 < number < paths.edges.size,
    step.hand < deal.size,
    paths.node_at(deal, at + 1) == paths.edges[number].node()
  claim progress_at(paths.holdings, paths.steps, at) == step.progress_before()
  claim graph.way(deal, at)
    == graph.totals.before(paths.edges, number)
      + ways.rank_in(step, deal)
      + paths.edges[number].choices(step) * graph.way(deal, at + 1)
  claim step.end_hand == paths.holdings.known.size
    or pool_at(deal, step.group, step.end_hand) == step.pool_in(deal) & ~step.taken_in(deal)
  claim step.is_single_card or step.taken_in(deal) & ~step.pool_in(deal) == 0

  path_step(paths, at)
  deal_edge(paths, deal, at)
  ways.way_has_digits(paths, graph.totals, deal, at)
  unfold steps.is_step(paths.holdings, paths.hands, step)
  if not step.is_single_card {
    steps.step_divides_pool(paths.holdings, paths.hands, step, deal)
  }
}
