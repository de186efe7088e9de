// Ranks junctions by nested dissection: a few junctions that cut the map in two rank highest, and
// each side is then ranked in the same way. Any ranking gives the right routes, and a good one
// needs fewer shortcuts. Times play no part, so the ranking stays good however they change.
import parallel
import ./buckets { Buckets }
import ./cells { Node }
import ./cuts
import ./road_map { RoadMap }

// A smaller cell isn't worth sharing between cores.
const least_shared = 4096

// These levels have too few cells to keep the cores busy.
const top_levels = 2

const scratch_per_node = 7

// `order` has the junctions from the lowest to the highest, with each cell's together.
//
// precedence[i] belongs to order[i], and settles ties between equally quick ways. It ranks the
// junctions too, but a level of the dissection at a time.
pub data Ranking { order: List<u32>, precedence: List<u32> }

pub fn rank(map: RoadMap) -> Ranking {
  var spill = List<u32>()
  var nodes = whole(map, edit spill)
  dissect_map(edit nodes, spill)

  var next = List<u32>()
  for node in nodes {
    next.grow_to(Int(level_of(node)) + 1, 0)
    next[level_of(node)] += 1
  }

  var total: u32 = 0
  for edit count in reverse next { total += replace(edit count, total) }

  var ranking = Ranking {
    order: List.filled(nodes.size, u32(0)),
    precedence: List.filled(nodes.size, u32(0)),
  }

  for i in 0..nodes.size {
    node = nodes[nodes.size - 1 - i]
    (ranking.order[i], ranking.precedence[i]) = (node.junction, next[level_of(node)])
    next[level_of(node)] += 1
  }

  ranking
}

fn dissect_map(edit nodes: [Node], spill: [u32]) {
  var scratch = List.filled(scratch_per_node * nodes.size + 1, u32(0))
  dissect_parts(edit nodes, spill, [], 0, edit scratch)
}

fn level_of(dissected: Node) -> u32 { dissected.neighbors[0] }

fn whole(map: RoadMap, edit spill: List<u32>) -> List<Node> {
  var all = Buckets.of(
    map.junctions.count(),
    put => for street in map.streets {
      if street.from != street.to {
        put(street.from, street.to)
        put(street.to, street.from)
      }
    },
  )

  var distinct = List<u32>()
  List.filled_by(map.junctions.count(), junction => {
    edit neighbors = all.get(junction)
    if not neighbors.is_sorted() { neighbors.sort() }
    distinct.clear()
    distinct.extend(neighbors)
    distinct.dedup()
    Node.of(u32(junction), distinct, edit spill)
  })
}

// Leaves a cell's nodes from the highest rank down, each with the level of its cut in place of its
// first neighbor.
fn dissect(edit nodes: [Node], spill: [u32], level: u32, edit scratch: [u32]) {
  if nodes.size <= 2 {
    for i, edit node in nodes { node.neighbors[0] = level + u32(i) }
    return
  }

  cut = if level <= top_levels and nodes.size >= least_shared {
    cuts.smallest_cut_on_two_cores(nodes, spill, edit scratch)
  } else {
    cuts.smallest_cut(nodes, spill, edit scratch)
  }

  // Every node is only a few hops from a hub, which leaves no direction to cut across. So hubs come
  // out first, unless the cut is as small in spite of them.
  hubs = cuts.hubs(nodes, spill)
  highest = if 0 < hubs.size < cut.size { hubs[..] } else { cut[..] }
  dissect_parts(edit nodes, spill, highest, level, edit scratch)
}

fn dissect_parts(edit nodes: [Node], spill: [u32], cut: [u32], level: u32, edit scratch: [u32]) {
  (a, b) = (5 * nodes.size, 6 * nodes.size)
  parts =
    cells.split(edit nodes, spill, cut, edit scratch[..a], edit scratch[a..b], edit scratch[b..])
  for edit node in nodes[..cut.size] { node.neighbors[0] = level }
  dissect_each(edit nodes[cut.size..], parts.spill, parts.bounds, level + 1, edit scratch)
}

// `nodes` begins at bounds[0].
fn dissect_each(edit nodes: [Node], spill: [u32], bounds: [Int], level: u32, edit scratch: [u32]) {
  first = bounds[0]
  if nodes.size < least_shared or bounds.size <= 2 {
    for i in 1..bounds.size {
      dissect(edit nodes[bounds[i - 1] - first..bounds[i] - first], spill, level, edit scratch)
    }

    return
  }

  middle =
    bounds.partition_point(bound => 2 * (bound - first) < nodes.size).clamp(1, bounds.size - 2)
  size = bounds[middle] - first
  nodes.edit_split(size, (edit left, edit right) => {
    scratch.edit_split(scratch_per_node * size, (edit left_scratch, edit right_scratch) => {
      _ = parallel.both_complete(
        () => dissect_each(edit left, spill, bounds[..middle + 1], level, edit left_scratch),
        () => dissect_each(edit right, spill, bounds[middle..], level, edit right_scratch),
      )
    })
  })
}
