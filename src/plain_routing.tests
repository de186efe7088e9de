// The plain version of search.stet and routing.stet, which have to pick the very same route.
import ./plain_hierarchy { Hierarchy, Shortcut }
import ./plain_ways { Time, blocked, chain }

// The best time between one end of the route and an ancestor of it, and where it was reached from.
data Label { time: Time, below: Int? }

// Returns the labels from the lowest ancestor up.
fn climb(map: Hierarchy, start: Int, time_of: fn(Shortcut) -> Time) -> List<(Int, Label)> {
  var labels = Map<Int, Label>(), visited = List<(Int, Label)>(), next: Int? = start
  labels[start] = Label { time: 0, below: none }
  while next is some(at) {
    label = copy (labels.get(at) else Label { time: blocked, below: none })
    visited.push((at, label))
    for shortcut in map.rows[at] {
      time = chain(label.time, time_of(shortcut))
      if time < (labels.get(shortcut.upper)?.time else blocked) {
        labels[shortcut.upper] = Label { time, below: at }
      }
    }

    next = map.rows[at].first().map(shortcut => Int(shortcut.upper))
  }

  visited
}

fn descent(labels: Map<Int, Label>, top: Int) -> List<Int> {
  var junctions: List<Int> = [top]
  while labels[junctions[junctions.size - 1]].below is some(below) { junctions.push(below) }
  junctions
}

fn unpack(map: Hierarchy, from: Int, to: Int) -> List<Text> {
  shortcut = map.rows[min(from, to)].first_where(each => each.upper == max(from, to))
    else panic("it's a hop")
  match if from < to { shortcut.up.via } else { shortcut.down.via } {
    :junction(rank) => unpack(map, from, rank) + unpack(map, rank, to)
    :street(number) => [map.streets[number].name]
    :nothing => panic("it has a time")
  }
}

// Returns the names of a route's streets. There has to be a route.
pub fn streets(map: Hierarchy, from: Int, to: Int) -> List<Text> {
  forward = climb(map, from, shortcut => shortcut.up.time)
  backward = Map.of_pairs(climb(map, to, shortcut => shortcut.down.time))
  (top, _) = forward.min_by(
    ((rank, label)) => chain(label.time, backward.get(rank)?.time else blocked)
  ) else panic("a climb has its start")

  waypoints = descent(Map.of_pairs(forward), top).reversed() + descent(backward, top)[1..]
  List.filled_by(waypoints.size - 1, i => unpack(map, waypoints[i], waypoints[i + 1])).flatten()
}
