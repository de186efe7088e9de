// Works out what a writing command does to the closures, and to the times that a courier meets.
// Nothing here writes to the store.
import ./changes { Change, Timings }
import ./covers { Cover, Standing }
import ./register { Closure, Register }
import ./road_map { BadName, Problem }
import ./store { Store }
import ./streets

// Both parts have to go in one commit.
pub data Revision { register: Register, changes: List<Change> = [] }

// Gives streets their own times.
pub fn retime(roads: Store, take timings: Timings) -> Revision {
  var revision = Revision { register: Register.open(roads.pager) }, seen = Set<(Size, u32)>()

  // A store that has never had a closure takes every line in turn, which its counts can show.
  if roads.pager.root.format is not :annexed {
    revision.changes = take timings.changes
    return revision
  }

  for i, change in reverse timings.changes {
    if not seen.add((change.group, change.street)) { continue }
    name = timings.names.get(i)
    var times = change.times
    if revision.register.standing(roads.pager, name) is some(standing) {
      if standing.own != times { revision.register.set_own_times(name, times) }
      times = Standing { ..standing, own: times }.met()
    }

    revision.changes.push(Change { ..change, times })
  }

  revision
}

// Reads lines of CLOSURE STREET [FROM].
pub fn close(edit roads: Store, input: [u8]) -> Revision {
  var closures = Map<List<u8>, Closure>()
  _ = road_map.each_entry(road_map.without_byte_order_mark(input), (_, words) => {
    if words.size is not 2 | 3 { fail Problem.not_a_closure }
    cover = cover_of(edit roads, words[1], words.get(2))
    edit so_far = closures.get_or_insert(words[0], Map()).get_or_insert(words[1], cover)
    so_far = so_far.plus(cover)
  })

  replace_closures(edit roads, closures)
}

fn cover_of(edit roads: Store, street: [u8], from: [u8]?) -> Cover {
  place = streets.named(edit roads, street)
  junction = from else return :whole
  covers.leaving(junction, place.ends(edit roads), place.is_one_way)
    else fail BadName { problem: :no_direction, name: junction.utf8_lossy() }
}

pub fn reopen(edit roads: Store, names: [Text]) -> Revision {
  var closures = Map<List<u8>, Closure>()
  for name in names { closures[name.bytes] = Map() }
  replace_closures(edit roads, closures)
}

// The closures that now cover one street differently, or not at all.
type Amendments = List<(List<u8>, Cover?)>

// A closure that's to cover nothing is lifted. Each street is amended once, however many of the
// closures touch it.
fn replace_closures(edit roads: Store, take closures: Map<List<u8>, Closure>) -> Revision {
  var revision = Revision { register: Register.open(roads.pager) }
  var by_street = Map<List<u8>, Amendments>()
  for name, wanted in closures {
    before = revision.register.closure(roads.pager, name)
    if wanted.is_empty() {
      if before.is_empty() {
        fail BadName { problem: :unknown_closure, name: name.utf8_lossy() }
      }

      revision.register.count -= 1
    } else if before.is_empty() {
      revision.register.count += 1
    }

    for street, _ in before {
      if not wanted.has(street) { by_street.get_or_insert(street, []).push((name, none)) }
    }

    for street, cover in wanted {
      if before.get(street) != cover { by_street.get_or_insert(street, []).push((name, cover)) }
    }
  }

  for street, amendments in by_street { revision.amend(edit roads, street, amendments) }
  revision
}

fn Revision.amend(edit self, edit roads: Store, street: [u8], amendments: Amendments) {
  place = streets.named(edit roads, street)
  met_before = place.times(edit roads)
  var standing = @register.standing(roads.pager, street) else Standing { own: met_before }
  if standing.closures.is_empty() { @register.set_own_times(street, standing.own) }
  for (closure, cover) in amendments {
    standing.set_cover(closure, cover)
    @register.set_cover(closure, street, cover)
  }

  if standing.closures.is_empty() { @register.set_own_times(street, none) }
  times = standing.met()
  if times != met_before {
    @changes.push(Change { group: place.group, street: place.street, times })
  }
}
