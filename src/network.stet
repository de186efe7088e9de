// For claims: a map's shortcuts apart from any pages, and why it's enough for a search to climb.
import ./records { Direction }
import ./road_map { Street }
import ./walks { Drive, end_of, is_walk, seconds_of }

// Junctions are ranks. times[from][to] is a shortcut's time, or `blocked` if it's closed or there's
// none. `groups` has the address of each junction's group.
pub spec data Network {
  streets: List<Street>,
  times: List<List<Int>>,
  depths: List<Int>,
  groups: List<Int>,
  blocked: Int,
}

pub spec fn Network.has(self, junction: Int) -> Bool { 0 <= junction < @times.size }

pub spec fn Network.time(self, from: Int, to: Int) -> Int {
  opaque

  claim result >= 0 and (from != to or result == 0)

  if from == to { return 0 }
  max(if @has(from) { @times[from].get(to) else @blocked } else { @blocked }, 0)
}

// No street is quicker than its shortcut, and nor is any way through a lower junction.
pub spec fn Network.is_settled(self) -> Bool {
  (every street in @streets {
    @has(street.from)
      and @has(street.to)
      and @time(street.from, street.to) <= (street.times.unpack().forward else @blocked)
      and @time(street.to, street.from) <= (street.times.unpack().backward else @blocked)
  })
    and every from in 0..@times.size {
      every to in 0..@times.size {
        every lower in 0..min(from, to) { @time(from, to) <= @time(from, lower) + @time(lower, to) }
      }
    }
}

// A junction's ancestors and then itself, by their depths.
pub spec data Lineage { network: Network, junctions: List<Int> }

pub spec fn Lineage.at(self, depth: Int) -> Int { @junctions.get(depth) else -1 }

pub spec fn Lineage.lowest(self) -> Int { @at(@junctions.size - 1) }

pub spec fn Lineage.group(self, depth: Int) -> Int { @network.groups.get(@at(depth)) else 0 }

spec fn Lineage.depth_of(self, junction: Int) -> Int { @network.depths.get(junction) else -1 }

spec fn Lineage.has(self, junction: Int) -> Bool {
  junction >= 0 and @at(@depth_of(junction)) == junction
}

pub spec fn Network.way(self, direction: Direction, lower: Int, upper: Int) -> Int {
  if direction is :up { @time(lower, upper) } else { @time(upper, lower) }
}

pub spec fn Lineage.way(self, direction: Direction, lower_depth: Int, upper_depth: Int) -> Int {
  @network.way(direction, @at(lower_depth), @at(upper_depth))
}

// Ancestors have higher ranks and no lower addresses.
pub spec fn Lineage.is_in_order(self) -> Bool {
  every lower in 0..@junctions.size {
    every upper in 0..lower { @at(upper) > @at(lower) and @group(upper) >= @group(lower) }
  }
}

// Every open shortcut up from one of its junctions leads to another.
pub spec fn Lineage.is_whole(self) -> Bool {
  not @junctions.is_empty() and @is_in_order() and every depth, junction in @junctions {
    @network.has(junction)
      and @depth_of(junction) == depth
      and every upper in junction + 1..@network.times.size {
        @has(upper)
          or min(@network.time(junction, upper), @network.time(upper, junction)) >= @network.blocked
      }
  }
}

// What a climb has found: times[depth] for each junction that's deeper than `depth`.
pub spec data Progress { direction: Direction, times: List<Int>, depth: Int }

pub spec fn Progress.time(self, depth: Int) -> Int { @times.get(depth) else 0 }

// It began at the lowest junction, and has followed every shortcut that might improve on `best`.
pub spec fn Progress.is_thorough(self, line: Lineage, best: Int) -> Bool {
  @times.size == line.junctions.size
    and -1 <= @depth < @times.size
    and @time(@times.size - 1) == 0
    and (every depth in 0..@times.size { 0 <= @time(depth) <= line.network.blocked })
    and every lower in @depth + 1..@times.size {
      @time(lower) >= best or every upper in 0..lower {
        @time(upper) <= @time(lower) + line.way(@direction, lower, upper)
      }
    }
}

// Both climbs have passed every ancestor that they share, and none of those gives less than `best`.
pub spec fn have_met(
  from: Lineage,
  to: Lineage,
  forward: Progress,
  backward: Progress,
  best: Int,
) -> Bool {
  every depth in 0..min(from.junctions.size, to.junctions.size) {
    if from.at(depth) == to.at(depth) {
      depth > max(forward.depth, backward.depth)
        and best <= forward.time(depth) + backward.time(depth)
    }
  }
}

pub spec fn is_trip(from: Lineage, to: Lineage, walk: [Drive]) -> Bool {
  is_walk(from.network.streets, from.lowest(), walk) and end_of(from.lowest(), walk) == to.lowest()
}

// No walk between the two takes less than `best`. If there's any walk, nor do all the streets
// together.
pub spec fn none_is_quicker(from: Lineage, to: Lineage, best: Int) -> Bool {
  opaque

  every walk: List<Drive> {
    if is_trip(from, to, walk) {
      best <= min(seconds_of(walk), walks.total_seconds(from.network.streets))
    }
  }
}

pub proof fn climbing_is_enough(
  from: Lineage,
  to: Lineage,
  forward: Progress,
  backward: Progress,
  best: Int,
) {
  require from.network == to.network, from.network.is_settled(), from.is_whole(), to.is_whole()
  require forward.direction is :up, backward.direction is :down, best <= from.network.blocked
  require forward.is_thorough(from, best),
    backward.is_thorough(to, best),
    have_met(from, to, forward, backward, best)

  claim none_is_quicker(from, to, best)

  search = Search {
    network: from.network,
    ahead: by_rank(from, forward),
    behind: by_rank(to, backward),
    best,
  }

  ranks_are_thorough(from, forward, best)
  ranks_are_thorough(to, backward, best)
  labels_are_hopeless(search, from.lowest(), 0)
  prove every walk: List<Drive> {
    if is_trip(from, to, walk) {
      best <= min(seconds_of(walk), walks.total_seconds(from.network.streets))
    }
  } by {
    walks.quickest_times_fit(from.network.streets, from.lowest(), walk)
    walks_stay_hopeless(search, from.lowest(), walks.without_loops(walk))
  }
}

// The rest is that lemma's proof. It gives every junction a label, and shows that a courier can't
// beat `best` by climbing and then descending, wherever a walk has taken them first.
spec fn label_of(line: Lineage, climb: Progress, junction: Int) -> Int {
  if not line.has(junction) { return line.network.blocked }
  if line.depth_of(junction) > climb.depth { climb.time(line.depth_of(junction)) } else { 0 }
}

spec fn by_rank(line: Lineage, climb: Progress) -> [Int] {
  opaque

  claim result.size == line.network.times.size
  claim every junction in 0..result.size { result[junction] == label_of(line, climb, junction) }

  range_list(0, line.network.times.size).map(junction => label_of(line, climb, junction))
}

spec fn are_thorough(network: Network, direction: Direction, labels: [Int], best: Int) -> Bool {
  labels.size == network.times.size and every lower in 0..labels.size {
    labels[lower] >= 0 and every upper in lower + 1..labels.size {
      labels[lower] >= best or labels[upper] <= labels[lower] + network.way(direction, lower, upper)
    }
  }
}

proof fn ranks_are_thorough(line: Lineage, climb: Progress, best: Int) {
  require line.is_whole(), climb.is_thorough(line, best), best <= line.network.blocked

  claim are_thorough(line.network, climb.direction, by_rank(line, climb), best)
  claim by_rank(line, climb).get(line.lowest()) == 0
}

spec data Search { network: Network, ahead: List<Int>, behind: List<Int>, best: Int }

spec fn Search.is_finished(self) -> Bool {
  @network.is_settled()
    and are_thorough(@network, :up, @ahead, @best)
    and are_thorough(@network, :down, @behind, @best)
    and every junction in 0..@ahead.size { @best <= @ahead[junction] + @behind[junction] }
}

// A courier who's here after so many seconds can't beat `best` by climbing and then descending.
spec fn Search.is_hopeless(self, junction: Int, seconds: Int) -> Bool {
  decreases @network.times.size - junction

  seconds + (@behind.get(junction) else 0) >= @best
    and every upper in junction + 1..@network.times.size {
      @is_hopeless(upper, seconds + @network.time(junction, upper))
    }
}

proof fn labels_are_hopeless(search: Search, junction: Int, seconds: Int) {
  require search.is_finished(), search.network.has(junction)
  require seconds >= min(search.ahead[junction], search.best)
  decreases search.network.times.size - junction

  claim search.is_hopeless(junction, seconds)

  prove every upper in junction + 1..search.network.times.size {
    search.is_hopeless(upper, seconds + search.network.time(junction, upper))
  } by {
    labels_are_hopeless(search, upper, seconds + search.network.time(junction, upper))
  }
}

// Going down doesn't help, since a shortcut is as quick as going down and up again.
proof fn shortcuts_stay_hopeless(search: Search, from: Int, to: Int, seconds: Int, later: Int) {
  require search.is_finished(), search.network.has(from), search.network.has(to)
  require search.is_hopeless(from, seconds),
    seconds >= 0,
    later >= seconds + search.network.time(from, to)
  decreases search.network.times.size - to

  claim search.is_hopeless(to, later)

  prove every upper in to + 1..search.network.times.size {
    search.is_hopeless(upper, later + search.network.time(to, upper))
  } by {
    if to > from {
      shortcuts_stay_hopeless(
        search,
        to,
        upper,
        seconds + search.network.time(from, to),
        later + search.network.time(to, upper),
      )
    } else {
      shortcuts_stay_hopeless(search, from, upper, seconds, later + search.network.time(to, upper))
    }
  }
}

proof fn walks_stay_hopeless(search: Search, start: Int, walk: [Drive]) {
  require search.is_finished(), search.network.has(start), search.is_hopeless(start, 0)
  require is_walk(search.network.streets, start, walk)

  claim search.network.has(end_of(start, walk))
    and search.is_hopeless(end_of(start, walk), seconds_of(walk))

  if walk.last() is some(last) {
    before = walk[..walk.size - 1]
    walks_stay_hopeless(search, start, before)
    shortcuts_stay_hopeless(search, last.start(), last.end(), seconds_of(before), seconds_of(walk))
  }
}
