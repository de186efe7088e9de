// The plain version of ranking.stet, which has to give the very same ranks.
import graph { Graph }
import ./road_map { RoadMap }

// A connected part of the map. Node i of `links` is junctions[i].
data Cell { junctions: List<u32>, links: Graph }

// Returns the map's junctions from the lowest rank to the highest.
pub fn ranked_junctions(map: RoadMap) -> List<u32> {
  var order = List<u32>(), cells = parts_of(whole(map), without: [])
  while not cells.is_empty() {
    splits = cells.map(cell => {
      (smallest, hubs) = (smallest_cut(cell.links), hubs_of(cell.links))
      cut = if not hubs.is_empty() and hubs.size < smallest.size { hubs } else { smallest }
      (cut.map(node => cell.junctions[node]), parts_of(cell, without: cut))
    })

    cells.clear()
    for split in take splits {
      order.extend(split.0)
      cells.append(take split.1)
    }
  }

  order.reverse()
  order
}

fn whole(map: RoadMap) -> Cell {
  var neighbors = List.filled(map.junctions.count(), List<u32>())
  for street in map.streets {
    if street.from == street.to { continue }
    neighbors[street.from].push(street.to)
    neighbors[street.to].push(street.from)
  }

  for edit list in neighbors {
    list.sort()
    list.dedup()
  }

  Cell {
    junctions: List.filled_by(map.junctions.count(), junction => u32(junction)),
    links: Graph.of_u32_lists(neighbors),
  }
}

// Returns the connected parts that are left when some nodes are taken out.
fn parts_of(cell: Cell, without: [u32]) -> List<Cell> {
  var is_seen = List.filled(cell.junctions.size, false), parts = List<Cell>()
  var place: List<u32?> = List.filled(cell.junctions.size, none)
  for node in without { is_seen[node] = true }

  for start in 0..cell.junctions.size {
    if is_seen[start] { continue }
    var nodes: List<u32> = [u32(start)], links = Graph.new()
    (is_seen[start], place[start]) = (true, 0)
    while links.node_count < nodes.size {
      for next in cell.links.successors(nodes[links.node_count]) {
        if not is_seen[next] {
          (is_seen[next], place[next]) = (true, u32(nodes.size))
          nodes.push(next)
        }

        if place[next] is some(target) { links.add(target) }
      }

      links.end_node()
    }

    parts.push(Cell { junctions: nodes.map(node => cell.junctions[node]), links })
  }

  parts
}

// A hub has over 16 neighbors, and at least half as many as any other node.
fn hubs_of(links: Graph) -> List<u32> {
  counts = List.filled_by(links.node_count, node => links.successors(node).size)
  most = counts.max() else 0
  List
    .filled_by(links.node_count, node => u32(node))
    .filter(node => counts[node] > 16 and counts[node] >= most / 2)
}

// A map has no coordinates, so a direction is made from two nodes that are far apart: each node is
// placed by how much nearer it is to one than to the other. This tries two directions.
fn smallest_cut(links: Graph) -> List<u32> {
  if links.node_count <= 2 { return [0] }

  // A cell's nodes are numbered outward from the first, so the last is at its edge.
  west = hops_from(links, links.node_count - 1)
  east = hops_from(links, farthest(links, node => west[node]))
  north = hops_from(links, farthest(links, node => min(west[node], east[node])))
  south = hops_from(links, farthest(links, node => north[node]))

  (first, second) = (cut_between(links, west, east), cut_between(links, north, south))
  if first.size <= second.size { first } else { second }
}

fn farthest(links: Graph, distance: fn(Int) -> u32) -> Int {
  var best = 0
  for node in 1..links.node_count {
    if distance(node) > distance(best) { best = node }
  }

  best
}

fn hops_from(links: Graph, start: Size) -> List<u32> {
  unseen = u32.max_value()
  var hops = List.filled(links.node_count, unseen), queue: List<u32> = [u32(start)], at = 0
  hops[start] = 0
  while at < queue.size {
    node = queue[at]
    at += 1
    for next in links.successors(node) {
      if hops[next] != unseen { continue }
      hops[next] = hops[node] + 1
      queue.push(next)
    }
  }

  hops
}

// Returns the fewest nodes that part the quarter at one end from the quarter at the other. The cut
// may include those nodes, so there always is one, and neither side keeps over three quarters.
fn cut_between(links: Graph, one_end: [u32], other_end: [u32]) -> List<u32> {
  count = links.node_count
  var nodes = List.filled_by(count, node => u32(node))
  nodes.sort_by_int(node => Int(one_end[node]) - Int(other_end[node]))

  // Each node is an entrance (2n) and an exit (2n + 1), with room for one unit of flow between.
  (source, sink) = (2 * count, 2 * count + 1)
  var edges = List.filled_by(count, node => (2 * node, 2 * node + 1))
  for node in 0..count {
    for next in links.successors(node) { edges.push((2 * node + 1, 2 * Int(next))) }
  }

  for i in 0..count.ceil_div(4) {
    edges.push((source, 2 * Int(nodes[i])))
    edges.push((2 * Int(nodes[count - 1 - i]) + 1, sink))
  }

  network = graph.Network.from_edges(sink + 1, edges) else panic("max_streets bounds the network")
  capacities = List.filled_by(edges.size, edge => if edge < count { u32(1) } else { u32(2) })
  is_near = network.max_flow(source, sink, capacities).is_source_side
  nodes.filter(node => is_near[2 * Int(node)] and not is_near[2 * Int(node) + 1])
}
