// A cell is a connected part of the map, and its nodes are numbered outward from the first.
//
// Few junctions have over four neighbors. So each node has four places for them, and the loops that
// go through those need no branch that's hard to predict.

// A place that has no neighbor holds the node's own number. If there are over four, the last place
// holds `spilled` plus an index into the cell's `spill`, which has a count and then the rest.
pub data Node { neighbors: [u32; 4], junction: u32 }

const spilled: u32 = 1 << 31

pub const unseen = u32.max_value()
const removed = unseen - 1

// Visits the node itself, whose number is `own`, and then its neighbors.
pub inline fn Node.each_near(self, own: u32, spill: [u32], visit: fn(u32)) {
  visit(own)
  for k in 0..3 { visit(@neighbors[k]) }
  if @neighbors[3] < spilled {
    visit(@neighbors[3])
  } else {
    at = Int(@neighbors[3] - spilled)
    for next in spill[at + 1..at + 1 + Int(spill[at])] { visit(next) }
  }
}

// It has four places, or one for each neighbor if there are more.
pub inline fn Node.place_count(self, spill: [u32]) -> u32 {
  if @neighbors[3] < spilled { 4 } else { 3 + spill[@neighbors[3] - spilled] }
}

// Returns the node `junction` of a cell that's numbered by junctions.
pub fn Node.of(junction: u32, neighbors: [u32], edit spill: List<u32>) -> Node {
  var node = Node { neighbors: [junction; 4], junction }
  for k, next in neighbors.first_items(4) { node.neighbors[k] = next }
  if neighbors.size > 4 {
    node.neighbors[3] = spilled + u32(spill.size)
    spill.push(u32(neighbors.size - 3))
    spill.extend(neighbors[3..])
  }

  node
}

// Counts the hops to each node. `queue` has room for one more than the cell has.
pub fn count_hops(nodes: [Node], spill: [u32], start: Size, edit hops: [u32], edit queue: [u32]) {
  require hops.size == nodes.size

  hops.fill(unseen)
  (hops[start], queue[0]) = (0, u32(start))
  var end = 1
  for at in 0..nodes.size {
    node = nodes[queue[at]]
    farther = hops[queue[at]] + 1
    if node.neighbors[3] < spilled {
      // A load may wait for every earlier store's address, so all four loads come first.
      var known = [u32(0); 4]
      for k in 0..4 { known[k] = hops[node.neighbors[k]] }
      for k in 0..4 {
        (queue[end], hops[node.neighbors[k]]) = (node.neighbors[k], min(known[k], farther))
        end += Int(known[k] == unseen)
      }
    } else {
      node.each_near(queue[at], spill, next => if hops[next] == unseen {
        (queue[end], hops[next]) = (next, farther)
        end += 1
      })
    }
  }
}

// What's left when a cut is taken out. Part i has the nodes from bounds[i] to bounds[i + 1].
pub data Parts { bounds: List<Int>, spill: List<u32> }

// Puts the cut's junctions first, and then each connected part as a cell of its own. `place` and
// `queue` are scratch space, and so is `spare`.
pub fn split(
  edit nodes: [Node],
  spill: [u32],
  cut: [u32],
  edit spare: [u32],
  edit place: [u32],
  edit queue: [u32],
) -> Parts {
  require place.size == nodes.size, spare.size == 5 * nodes.size

  place.fill(unseen)
  for i, node in cut {
    place[node] = removed
    spare[5 * i + 4] = nodes[node].junction
  }

  var parts = Parts { bounds: [cut.size], spill: [] }, done = cut.size, start = 0
  while done < nodes.size {
    while place[start] != unseen { start += 1 }
    (place[start], queue[0]) = (0, u32(start))
    var at: u32 = 0, end: u32 = 1
    while at < end {
      node = nodes[queue[at]]
      var numbers = [at; 4]
      if node.neighbors[3] < spilled {
        for k in 0..4 {
          numbers[k] = renumber(node.neighbors[k], at, edit place, edit queue, edit end)
        }
      } else {
        var all = List<u32>()
        node.each_near(queue[at], spill, next => {
          number = renumber(next, at, edit place, edit queue, edit end)
          if number != at { all.push(number) }
        })

        numbers = Node.of(at, all, edit parts.spill).neighbors
      }

      edit fields = spare.chunk(done + Int(at), 5)
      for k in 0..4 { fields[k] = numbers[k] }
      fields[4] = node.junction
      at += 1
    }

    done += end
    parts.bounds.push(done)
  }

  for i, edit node in nodes {
    fields = spare.chunk(i, 5)
    node = Node { neighbors: [fields[0], fields[1], fields[2], fields[3]], junction: fields[4] }
  }

  parts
}

// Returns a neighbor's number in its new cell, or `own` if it's in the cut.
inline fn renumber(
  next: u32,
  own: u32,
  edit place: [u32],
  edit queue: [u32],
  edit end: u32,
) -> u32 {
  known = place[next]
  number = if known == unseen { end } else { known }
  (queue[end], place[next]) = (next, number)
  end += u32(known == unseen)
  if number == removed { own } else { number }
}
