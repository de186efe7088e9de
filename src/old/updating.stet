// Carries changed travel times up through the shortcuts that depend on them.
//
// A shortcut depends only on its own streets, and on the shortcuts of lower junctions. So junctions
// are visited from the lowest up, and each shortcut is recomputed at most once.
import ./hierarchy { Shortcut, ways_through }
import ./records { LinkDown }
import /src/road_map { Problem, Times }
import ./store { Junction, Store }
import ./ways { Way }

pub data Change { street: u32, times: Times }

// Reads STREET TIME [BACK].
pub fn parse_change(edit roads: Store, words: [[u8]]) -> Change {
  if words.size is not 2 | 3 { fail Problem.not_a_change }
  street = roads.find_street(words[0].utf8_lossy()) else fail Problem.unknown_street
  is_one_way = roads.street(street).is_one_way
  Change { street, times: road_map.parse_times(words[1], words.get(2), is_one_way) }
}

// `recomputed` has shortcuts' numbers, and `changed` is how many of those have a new time.
pub data Report { recomputed: List<Size> = [], changed: Size = 0 }

// A shortcut to recompute. If nothing has got worse, the best offer so far is all that's needed.
type Pending = improved(Shortcut) | in_doubt

// A shortcut with a new time, which is the only thing that a change spreads along.
type Moved { before: Shortcut, after: Shortcut }
  claim @before.up.time != @after.up.time or @before.down.time != @after.down.time

// `pending` is keyed by shortcuts' numbers. `queue` has those numbers, each with its lower
// junction.
type Update {
  pending: Map<Size, Pending> = Map(),
  queue: Heap<(Size, u32)> = Heap(),
  report: Report = Report {},
}

// If a street is changed twice, the later change stands. Nothing is saved until the store's commit.
pub fn apply(edit roads: Store, changes: [Change]) -> Report {
  // Ways are only offered upward by spreading a Moved.
  claim never uses Update.offer except [Update.spread]

  var update = Update {}
  for change in changes {
    street = roads.street(change.street)
    if street.times == change.times { continue }
    roads.set_street_times(change.street, change.times)

    (lower, upper) = (min(street.from, street.to), max(street.from, street.to))
    if lower != upper {
      update.mark(roads.shortcut_between(lower, upper), lower, :in_doubt)
    }
  }

  while update.queue.peek() is some((_, rank)) { update.visit(edit roads, rank) }
  update.report
}

fn Update.mark(edit self, number: Size, lower: u32, pending: Pending) {
  if not @pending.has(number) { @queue.push((number, lower), (a, b) => a < b) }
  edit known = @pending.get_or_insert(number, pending)
  match (copy known, pending) {
    (:improved(best), :improved(offer)) => {
      var better = best
      better.consider((offer.up, offer.down))
      known = :improved(better)
    }
    else => known = :in_doubt
  }
}

// Settles all of a junction's pending shortcuts, and only then spreads their changes.
fn Update.visit(edit self, edit roads: Store, rank: u32) {
  junction = roads.junction(rank)
  var moves = List<Moved>()
  while @queue.peek() is some((number, lower)) and lower == rank {
    @queue.pop((a, b) => a < b)
    before = roads.shortcut(number)
    after = match @pending.swap_remove(number) else panic("every queued shortcut is pending") {
      :improved(best) => best
      :in_doubt => recompute(edit roads, junction, before)
    }

    @report.recomputed.push(number)
    if after != before { roads.set_shortcut(number, after) }
    if after.up.time != before.up.time or after.down.time != before.down.time {
      moves.push(Moved { before, after })
    }
  }

  if moves.is_empty() { return }
  @report.changed += moves.size
  row = roads.shortcuts(junction.shortcuts)
  for moved in moves { @spread(edit roads, rank, row, moved) }
}

// Finds the best of a shortcut's streets, and of the junctions below that are joined to both its
// ends.
fn recompute(edit roads: Store, lower: Junction, stale: Shortcut) -> Shortcut {
  var best = Shortcut { upper: stale.upper, upper_depth: stale.upper_depth }
  for number in lower.streets.start..lower.streets.end {
    street = roads.street(u32(number))
    if max(street.from, street.to) == best.upper {
      best.consider(hierarchy.ways_along(u32(number), street.from < street.to, street.times))
    }
  }

  var near_links = List<LinkDown>(), far_links = roads.junction(best.upper).links_down
  roads.each_link_down(lower.links_down, link => near_links.push(link))
  for link in near_links {
    far = roads.seek_link_down(edit far_links, link.lower) else continue
    best.consider(ways_through(link.lower, roads.shortcut(link.shortcut), roads.shortcut(far)))
  }

  best
}

// The moved shortcut and each other one in its row make a way through `rank`, which is a candidate
// for the shortcut between their upper ends.
fn Update.spread(edit self, edit roads: Store, rank: u32, row: [Shortcut], moved: Moved) {
  var end = roads.junction(moved.after.upper)
  for other in row {
    if other.upper < moved.after.upper {
      number = roads.seek_link_down(edit end.links_down, other.upper) else store.missing_shortcut()
      @offer(number, other.upper, roads.shortcut(number), ways_through(rank, other, moved.after))
    } else if other.upper > moved.after.upper {
      number = roads.seek_shortcut(edit end.shortcuts, other.upper) else store.missing_shortcut()
      @offer(
        number,
        moved.after.upper,
        roads.shortcut(number),
        ways_through(rank, moved.after, other),
      )
    }
  }
}

inline fn Update.offer(edit self, number: Size, lower: u32, stored: Shortcut, offer: (Way, Way)) {
  match (stored.up.effect_of(offer.0), stored.down.effect_of(offer.1)) {
    (:unaffected, :unaffected) => {}
    (:undermined, _) | (_, :undermined) => @mark(number, lower, :in_doubt)
    else => {
      var better = stored
      better.consider(offer)
      @mark(number, lower, :improved(better))
    }
  }
}
