// Finds a few nodes that cut a cell in two.
import parallel
import ./cells { Node, count_hops, unseen }

// A map has no coordinates, so a direction is made from two nodes that are far apart: each node is
// placed by how much nearer it is to one than to the other. This tries two directions. A cell's
// nodes are numbered outward from the first, so the last is at its edge.
//
// `scratch` has room for five numbers a node.
pub fn smallest_cut(nodes: [Node], spill: [u32], edit scratch: [u32]) -> List<u32> {
  pole = find_ends(nodes, spill, nodes.size - 1, edit scratch)
  first = any_cut(nodes, spill, edit scratch)
  if first.size == 1 { return first }
  _ = find_ends(nodes, spill, pole, edit scratch)
  cut_across(nodes, spill, first.size, edit scratch) else first
}

// Gives the same cut, with both directions tried at once.
pub fn smallest_cut_on_two_cores(nodes: [Node], spill: [u32], edit scratch: [u32]) -> List<u32> {
  pole = find_ends(nodes, spill, nodes.size - 1, edit scratch)
  (first, second) = parallel.both_complete(
    () => any_cut(nodes, spill, edit scratch),
    () => {
      var other = List.filled(5 * nodes.size, u32(0))
      _ = find_ends(nodes, spill, pole, edit other)
      any_cut(nodes, spill, edit other)
    },
  )

  if second.size < first.size { second } else { first }
}

// No ordinary junction has so many neighbors.
const least_for_hub = 17

// Returns the nodes that have very many neighbors, and at least half as many as the busiest has.
pub fn hubs(nodes: [Node], spill: [u32]) -> List<u32> {
  var most: u32 = 0, found = List<u32>()
  for node in nodes { most = max(most, node.place_count(spill)) }
  if most < least_for_hub { return found }
  for i, node in nodes {
    if node.place_count(spill) >= max(least_for_hub, most / 2) { found.push(u32(i)) }
  }

  found
}

fn any_cut(nodes: [Node], spill: [u32], edit scratch: [u32]) -> List<u32> {
  cut_across(nodes, spill, nodes.size, edit scratch) else panic("a quarter of a cell is a cut")
}

// Leaves the hops from `start` in scratch, and then those from the node that's farthest from it.
// Returns a node that's far from both.
fn find_ends(nodes: [Node], spill: [u32], start: Size, edit scratch: [u32]) -> Size {
  (a, b) = (nodes.size, 2 * nodes.size)
  count_hops(nodes, spill, start, edit scratch[..a], edit scratch[a..])
  end = farthest(scratch[..a], scratch[..a])
  count_hops(nodes, spill, end, edit scratch[a..b], edit scratch[b..])
  farthest(scratch[..a], scratch[a..b])
}

fn cut_across(nodes: [Node], spill: [u32], limit: Int, edit scratch: [u32]) -> List<u32>? {
  (a, b, c, d) = (nodes.size, 2 * nodes.size, 3 * nodes.size, 5 * nodes.size)
  cut_between(
    nodes,
    spill,
    limit,
    edit scratch[..a],
    edit scratch[a..b],
    edit scratch[b..c],
    edit scratch[c..d],
  )
}

// Returns the first of the nodes that are farthest from the nearer of two starts.
simd fn farthest(one: [u32], other: [u32]) -> Size {
  require one.size == other.size

  var most: u32 = 0
  for node in 0..one.size { most = max(most, min(one[node], other[node])) }
  for node in 0..one.size {
    if min(one[node], other[node]) == most { return node }
  }

  panic("a cell isn't empty")
}

// Replaces the hops from one end with how much farther each node is from it than from the other,
// counting from 0. Returns the greatest.
simd fn place_between(edit one_end: [u32], other_end: [u32]) -> u32 {
  require one_end.size == other_end.size

  var length = u32.max_value()
  for node in 0..one_end.size { length = min(length, one_end[node] +% other_end[node]) }
  for node in 0..one_end.size { one_end[node] = one_end[node] +% length -% other_end[node] }
  2 * length
}

// Nodes are in order of their positions, and then of their numbers.
inline fn order_of(position: u32, node: Int) -> u64 { (u64(position) << 32) | u64(node) }

// Returns the order of the node that has `index` others before it. tally[p] nodes have position p.
fn order_at(positions: [u32], tally: [u32], index: Size) -> u64 {
  var position: u32 = 0, left: Int = index
  while left >= tally[position] {
    left -= tally[position]
    position += 1
  }

  for node, each in positions {
    left -= Int(each == position)
    if left < 0 { return order_of(position, node) }
  }

  panic("the tally counts every node")
}

// Returns the fewest nodes that part the quarter at one end from the quarter at the other, if
// they're fewer than `limit`. Of equally small cuts it's the nearest to the first end. The cut may
// include the quarters' nodes, so there always is one, and neither side keeps over three quarters.
//
// It lays as many paths between the quarters as it can, with no node on two. A search that enters a
// node goes on from its `exit`. That's the node itself if it's free, and otherwise the one before
// it on its path, which then has to find another way. `came` is the node that was entered before.
fn cut_between(
  nodes: [Node],
  spill: [u32],
  limit: Int,
  edit positions: [u32],
  edit exits: [u32],
  edit came: [u32],
  edit queue: [u32],
) -> List<u32>? {
  require positions.size == nodes.size, exits.size == nodes.size, came.size == nodes.size

  count = nodes.size
  var tally = List.filled(Int(place_between(edit positions, exits)) + 1, u32(0))
  for position in positions { tally[position] += 1 }
  last_source = order_at(positions, tally, count.ceil_div(4) - 1)
  first_sink = order_at(positions, tally, count - count.ceil_div(4))

  // A neighbor's position differs by 2 at most, so the other sources only lead to sources.
  var rim = List<u32>()
  for node in 0..count {
    is_source = order_of(positions[node], node) <= last_source
    (exits[node], came[node]) = (u32(node), if is_source { source } else { unseen })
    if is_source & (Int(positions[node]) + 2 >= last_source >> 32) { rim.push(u32(node)) }
  }

  var ends = List<u32>(), heads = tally
  heads.fill(unseen)
  for start in rim {
    (sink, entered) = search(
      nodes,
      spill,
      start,
      first_sink,
      positions,
      exits,
      edit came,
      edit queue[..count],
      edit heads,
      edit queue[count..],
    ) else continue
    ends.push(sink)
    if ends.size == limit { return none }

    var node = sink
    while node != start {
      exits[node] = exits[came[node]]
      node = came[node]
    }

    for each in queue[..entered] { came[each] = unseen }
  }

  // What the failed searches entered is all that the sources can still reach.
  for edit node in ends {
    while came[node] == unseen { node = exits[node] }
  }

  ends.sort_by(node => order_of(positions[node], node))
  ends
}

const source = unseen - 1

// Returns a free sink, and how many nodes it has entered, which it lists in `entered`. If there's
// no sink, no later search could get through those nodes either.
//
// It always goes on from the node that's farthest along. Those that wait at position p are in a
// list that begins at heads[p] and continues in `links`.
inline fn search(
  nodes: [Node],
  spill: [u32],
  start: u32,
  first_sink: u64,
  positions: [u32],
  exits: [u32],
  edit came: [u32],
  edit entered: [u32],
  edit heads: [u32],
  edit links: [u32],
) -> (u32, Size)? {
  var count: Size = 0, node = start, top: Int = positions[start]
  lowest = top
  loop {
    from = exits[node]
    if from == node and order_of(positions[node], node) >= first_sink {
      heads[lowest..top + 1].fill(unseen)
      return (node, count)
    }

    nodes[from].each_near(from, spill, next => if came[next] == unseen {
      position = positions[next]
      (came[next], entered[count], links[next], heads[position]) =
        (node, next, heads[position], next)
      top = max(top, position)
      count += 1
    })

    while heads[top] == unseen {
      if top == lowest { return none }
      top -= 1
    }

    node = heads[top]
    heads[top] = links[node]
  }
}
