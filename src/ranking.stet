// Ranks junctions by nested dissection: a few junctions that cut the map in two rank highest, and
// each side is then ranked in the same way. Any ranking gives the right routes, and a good one
// needs fewer shortcuts. Times play no part, so the ranking stays good however they change.
import parallel
import ./cells { Node }
import ./cuts
import ./road_map { RoadMap }

// A smaller cell isn't worth sharing between cores.
const least_shared = 4096

const scratch_per_node = 7

// Returns the map's junctions from the lowest rank to the highest.
pub fn ranked_junctions(map: RoadMap) -> List<u32> {
  var spill = List<u32>()
  var nodes = whole(map, edit spill)
  var scratch = List.filled(scratch_per_node * nodes.size + 1, u32(0))
  dissect_parts(edit nodes, spill, [], 0, edit scratch)

  nodes.sort_by_int(node => node.neighbors[0])
  nodes.reverse()
  nodes.map(node => node.junction)
}

fn whole(map: RoadMap, edit spill: List<u32>) -> List<Node> {
  var ends = List.filled(map.junctions.count() + 1, u32(0))
  for street in map.streets {
    if street.from == street.to { continue }
    ends[street.from + 1] += 1
    ends[street.to + 1] += 1
  }

  for junction in 1..ends.size { ends[junction] += ends[junction - 1] }
  var all = List.filled(ends[ends.size - 1], u32(0))
  for street in map.streets {
    if street.from == street.to { continue }
    (all[ends[street.from]], all[ends[street.to]]) = (street.to, street.from)
    ends[street.from] += 1
    ends[street.to] += 1
  }

  var neighbors = List<u32>(), start: u32 = 0
  List.filled_by(map.junctions.count(), junction => {
    neighbors.clear()
    neighbors.extend(all[replace(edit start, ends[junction])..ends[junction]])
    if not neighbors.is_sorted() { neighbors.sort() }
    neighbors.dedup()
    Node.of(u32(junction), neighbors, edit spill)
  })
}

// Leaves a cell's nodes from the highest rank down, each with the level of its cut in place of its
// first neighbor.
fn dissect(edit nodes: [Node], spill: [u32], level: u32, edit scratch: [u32]) {
  if nodes.size <= 2 {
    for i, edit node in nodes { node.neighbors[0] = level + u32(i) }
    return
  }

  cut = cuts.smallest_cut(nodes, spill, edit scratch)
  dissect_parts(edit nodes, spill, cut, level, edit scratch)
}

fn dissect_parts(edit nodes: [Node], spill: [u32], cut: [u32], level: u32, edit scratch: [u32]) {
  (a, b) = (5 * nodes.size, 6 * nodes.size)
  parts =
    cells.split(edit nodes, spill, cut, edit scratch[..a], edit scratch[a..b], edit scratch[b..])
  for edit node in nodes[..cut.size] { node.neighbors[0] = level }
  dissect_each(edit nodes[cut.size..], parts.spill, parts.bounds, level + 1, edit scratch)
}

// `nodes` begins at bounds[0].
fn dissect_each(edit nodes: [Node], spill: [u32], bounds: [Int], level: u32, edit scratch: [u32]) {
  first = bounds[0]
  if nodes.size < least_shared or bounds.size <= 2 {
    for i in 1..bounds.size {
      dissect(edit nodes[bounds[i - 1] - first..bounds[i] - first], spill, level, edit scratch)
    }

    return
  }

  middle =
    bounds.partition_point(bound => 2 * (bound - first) < nodes.size).clamp(1, bounds.size - 2)
  size = bounds[middle] - first
  nodes.edit_split(size, (edit left, edit right) => {
    scratch.edit_split(scratch_per_node * size, (edit left_scratch, edit right_scratch) => {
      _ = parallel.both_complete(
        () => dissect_each(edit left, spill, bounds[..middle + 1], level, edit left_scratch),
        () => dissect_each(edit right, spill, bounds[middle..], level, edit right_scratch),
      )
    })
  })
}
