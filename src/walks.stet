// For claims: every way that a courier could drive along a map's streets.
import ./road_map { Street }
import ./travel_times

// One street, taken in one direction.
pub spec data Drive { number: Int, street: Street, is_forward: Bool }

pub spec fn Drive.start(self) -> Int {
  if @is_forward { @street.from } else { @street.to }
}

pub spec fn Drive.end(self) -> Int {
  if @is_forward { @street.to } else { @street.from }
}

// It's none if the street is closed that way.
pub spec fn Drive.seconds(self) -> travel_times.Seconds? {
  if @is_forward { @street.times.unpack().forward } else { @street.times.unpack().backward }
}

pub spec fn end_of(start: Int, walk: [Drive]) -> Int {
  if walk.is_empty() { start } else { walk[walk.size - 1].end() }
}

// Each street is one of the map's, is open, and leads from where the last one ended.
pub spec fn is_walk(streets: [Street], start: Int, walk: [Drive]) -> Bool {
  every i in 0..walk.size {
    streets.get(walk[i].number) == walk[i].street
      and walk[i].seconds() is not none
      and walk[i].start() == if i == 0 { start } else { walk[i - 1].end() }
  }
}

pub spec fn seconds_of(walk: [Drive]) -> Int {
  claim result >= 0

  walk.sum(drive => drive.seconds() else 0)
}

pub spec fn total_seconds(streets: [Street]) -> Int {
  streets.sum(street => street.times.longest())
}

spec fn repeats_no_street(walk: [Drive]) -> Bool {
  every later in 0..walk.size {
    every i in 0..later { walk[i].number != walk[later].number }
  }
}

// Cuts out whatever lies between two drives along the same street.
pub spec fn without_loops(walk: [Drive]) -> [Drive] {
  last = walk.last() else return []
  before = without_loops(walk[..walk.size - 1])
  i = before.find_where(drive => drive.number == last.number) else return before + [last]
  if before[i].is_forward == last.is_forward { before[..i + 1] } else { before[..i] }
}

// Wherever a walk leads, one that's no slower takes at most the total of all the streets. So while
// that's under `blocked`, no quickest time is mistaken for a closure.
pub proof fn quickest_times_fit(streets: [Street], start: Int, walk: [Drive]) {
  spec direct = without_loops(walk)

  require is_walk(streets, start, walk)

  claim is_walk(streets, start, direct) and end_of(start, direct) == end_of(start, walk)
  claim seconds_of(direct) <= min(seconds_of(walk), total_seconds(streets))

  loops_can_go(streets, start, walk)
  each_counts_once(streets.map(street => Int(street.times.longest())), without_loops(walk))
}

proof fn loops_can_go(streets: [Street], start: Int, walk: [Drive]) {
  spec direct = without_loops(walk)

  require is_walk(streets, start, walk)

  claim is_walk(streets, start, direct), end_of(start, direct) == end_of(start, walk)
  claim repeats_no_street(direct), seconds_of(direct) <= seconds_of(walk)

  if not walk.is_empty() { loops_can_go(streets, start, walk[..walk.size - 1]) }
}

proof fn each_counts_once(limits: [Int], walk: [Drive]) {
  require repeats_no_street(walk), every limit in limits { limit >= 0 }
  require every drive in walk {
    0 <= drive.number < limits.size and (drive.seconds() else 0) <= limits[drive.number]
  }

  decreases walk.size

  claim seconds_of(walk) <= limits.sum()

  if walk.last() is some(last) {
    each_counts_once(limits.with_item_at(last.number, 0), walk[..walk.size - 1])
  }
}
