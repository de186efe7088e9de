// Works out what a writing command does to the closures, and to the times that a courier meets.
// Nothing here writes to the store.
import cores
import ./cache { Cache }
import ./changes { Change, Overrun, Requests }
import ./covers { Cover, Standing }
import ./input_lines
import ./mistakes { BadName, Problem }
import ./pager { Pager }
import ./register { Closure, Register }
import ./spans { Span }
import ./store { Store }
import ./streets { StreetPlace }
import ./travel_times { PackedTimes }

// Both parts have to go in one commit.
pub data Revision { register: Register, changes: List<Change> = [] }

// A street whose `standing` is being changed. `met_before` is what a courier meets in the store.
data RevisedStreet { place: StreetPlace, met_before: PackedTimes, standing: Standing }

inline fn RevisedStreet.of(
  edit in_force: Register,
  pager: Pager,
  edit cache: Cache,
  name: [u8],
  place: StreetPlace,
) -> RevisedStreet {
  met_before = place.times(pager, edit cache)
  RevisedStreet { place, met_before, standing: in_force.standing(pager, edit cache, name, place) }
}

// Returns none if a courier meets the same times as before.
inline fn RevisedStreet.change(self) -> Change? {
  times = @standing.met()
  if times == @met_before { return none }
  Change { group: @place.group, street: @place.street, times }
}

// Gives streets their own times. A street that ends with the times it had is left out, so it can't
// cause a widening.
pub fn retime(roads: Store, requests: Requests) -> Revision {
  pager = roads.pager
  shares = cores.map(requests.spans(), span => Share.of(pager, requests, span))
  requests.refuse_mistakes(shares.flat_map(share => share.overruns))

  var revision = Revision { register: Register.open(pager) }
  for share in shares {
    for (street, own) in share.own_times { revision.register.set_own_times(street, own) }
    revision.changes.extend(share.changes)
  }

  revision
}

// What's new for some of the streets. `own_times` is for those that have closures.
data Share {
  changes: List<Change> = [],
  own_times: List<(List<u8>, PackedTimes)> = [],
  overruns: List<Overrun> = [],
}

fn Share.of(pager: Pager, requests: Requests, span: Span) -> Share {
  var share = Share {}, in_force = Register.open(pager), cache = Cache.new(pager.root)
  requests.each_street(span, asked => {
    (place, name) = (asked[0].request.place, asked[0].name)
    var street = RevisedStreet.of(edit in_force, pager, edit cache, name, place)
    edit standing = street.standing
    own_before = standing.own
    for named in asked {
      standing.own = named.request.timings.applied_to(standing.own) catch :out_of_range {
        share.overruns.push(Overrun { line: named.line, street: name.utf8_lossy() })
        return
      }
    }

    if standing.own == own_before { return }
    if not standing.closures.is_empty() { share.own_times.push((name, standing.own)) }
    if street.change() is some(change) { share.changes.push(change) }
  })

  share
}

// Reads lines of CLOSURE STREET [FROM].
pub fn close(edit roads: Store, input: [u8]) -> Revision {
  var closures = Map<List<u8>, Closure>()
  _ = input_lines.each_line(input, (_, words) => {
    if words.size is not 2 | 3 { fail Problem.not_a_closure }
    cover = cover_of(edit roads, words[1], words.get(2))
    edit so_far = closures.get_or_insert(words[0], Map()).get_or_insert(words[1], cover)
    so_far = so_far.plus(cover)
  })

  replace_closures(edit roads, closures)
}

fn cover_of(edit roads: Store, street: [u8], from: [u8]?) -> Cover {
  place = streets.named(edit roads, street)
  junction = from else return :whole
  covers.leaving(junction, place.ends(edit roads), place.is_one_way)
    else fail BadName { problem: :no_direction, name: junction.utf8_lossy() }
}

pub fn reopen(edit roads: Store, names: [Text]) -> Revision {
  var closures = Map<List<u8>, Closure>()
  for name in names { closures[name.bytes] = Map() }
  replace_closures(edit roads, closures)
}

// The closures that now cover one street differently, or not at all.
type Amendments = List<(List<u8>, Cover?)>

// A closure that's to cover nothing is lifted. Each street is amended once, however many of the
// closures touch it.
fn replace_closures(edit roads: Store, take closures: Map<List<u8>, Closure>) -> Revision {
  var revision = Revision { register: Register.open(roads.pager) }
  var by_street = Map<List<u8>, Amendments>()
  for name, wanted in closures {
    before = revision.register.closure(roads.pager, name)
    if wanted.is_empty() {
      if before.is_empty() {
        fail BadName { problem: :unknown_closure, name: name.utf8_lossy() }
      }

      revision.register.count -= 1
    } else if before.is_empty() {
      revision.register.count += 1
    }

    for street, _ in before {
      if not wanted.has(street) { by_street.get_or_insert(street, []).push((name, none)) }
    }

    for street, cover in wanted {
      if before.get(street) != cover { by_street.get_or_insert(street, []).push((name, cover)) }
    }
  }

  for street, amendments in by_street { revision.amend(edit roads, street, amendments) }
  revision
}

fn Revision.amend(edit self, edit roads: Store, name: [u8], amendments: Amendments) {
  place = streets.named(edit roads, name)
  var street = RevisedStreet.of(edit @register, roads.pager, edit roads.cache, name, place)
  edit standing = street.standing
  if standing.closures.is_empty() { @register.set_own_times(name, standing.own) }
  for (closure, cover) in amendments {
    standing.set_cover(closure, cover)
    @register.set_cover(closure, name, cover)
  }

  if standing.closures.is_empty() { @register.set_own_times(name, none) }
  if street.change() is some(change) { @changes.push(change) }
}
