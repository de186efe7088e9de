// The closures in force, which are two trees in the annex. Routes never read them, since a group's
// record has the times that a courier meets.
//
// A key is two names with a space between. `by_closure` has a cover for each "CLOSURE STREET", and
// `by_street` has the same for "STREET CLOSURE". While a street has closures, `by_street` also has
// its own times, under "STREET ".
import ./annex { Annex }
import ./cache { Cache }
import ./covers { Cover, Standing }
import ./page { Damage }
import ./pager { Pager }
import ./streets { StreetPlace }
import ./travel_times { PackedTimes }
import ./tree { Edit, Entry, Tree }

// What one closure covers, by the names of its streets.
pub type Closure = Map<List<u8>, Cover>

// Changes wait in the edits, where lookups don't see them, until they're saved.
pub type Register {
  pub count: Size = 0,
  by_closure: Tree = Tree.new(none),
  by_street: Tree = Tree.new(none),
  closure_edits: List<Edit> = [],
  street_edits: List<Edit> = [],
}

pub fn Register.open(pager: Pager) -> Register {
  space = Annex.open(pager)
  if space.summary.is_empty() { return Register {} }
  Register {
    count: Size(space.summary.load_le64(0)),
    by_closure: Tree.new(annex.unpack(space.summary.load_le64(8))),
    by_street: Tree.new(annex.unpack(space.summary.load_le64(16))),
  }
}

// Call this before the commit.
pub fn Register.save(take self, edit pager: Pager) {
  if @street_edits.is_empty() { return }
  @closure_edits.sort_by(change => change.key[..])
  @street_edits.sort_by(change => change.key[..])
  var space = Annex.open(pager), summary = List<u8>()
  @by_closure.apply(edit pager, edit space, @closure_edits.take())
  @by_street.apply(edit pager, edit space, @street_edits.take())
  summary.put_le64(u64(@count))
  summary.put_le64(annex.pack(@by_closure.top))
  summary.put_le64(annex.pack(@by_street.top))
  space.save(edit pager, summary)
}

fn key_of(first: [u8], second: [u8]) -> List<u8> { concat([first, " ", second]) }

fn names_in(key: [u8]) -> ([u8], [u8]) {
  (first, some(second)) = key.cut(' ') else panic("every key has a space")
  (first, second)
}

fn cover_in(entry: Entry) -> Cover { Cover.all[Int(entry.value)] }

fn times_of(value: u64) -> PackedTimes {
  PackedTimes { forward: u32(value >> 32), backward: u32.wrap(value) }
}

fn value_of(times: PackedTimes) -> u64 {
  claim times_of(result) == times

  u64(times.forward) * (1 << 32) + u64(times.backward)
}

// This is empty if the closure isn't in force.
pub fn Register.closure(edit self, pager: Pager, name: [u8]) -> Closure {
  entries = @by_closure.find(pager, key_of(name, []))
  Map.of(entries, entry => (copy entry.key[name.size + 1..], cover_in(entry)))
}

// A street that has no closures isn't listed here, and its own times are the ones in its group.
pub fn Register.standing(
  edit self,
  pager: Pager,
  edit cache: Cache,
  street: [u8],
  place: StreetPlace,
) -> Standing {
  @listed_standing(pager, street) else Standing { own: place.times(pager, edit cache) }
}

// Returns none if the street has no closures. They come in order of their names.
pub fn Register.listed_standing(edit self, pager: Pager, street: [u8]) -> Standing? {
  entries = @by_street.find(pager, key_of(street, []))
  Standing {
    own: times_of((try entries.first()).value),
    closures: Map.of(entries[1..], entry => (copy entry.key[street.size + 1..], cover_in(entry))),
  }
}

pub fn Register.set_cover(edit self, closure: [u8], street: [u8], cover: Cover?) {
  value = cover.map(directions => u64(Int(directions)))
  @closure_edits.push(Edit { key: key_of(closure, street), value })
  @street_edits.push(Edit { key: key_of(street, closure), value })
}

// Pass none once the street has no closures.
pub fn Register.set_own_times(edit self, street: [u8], own: PackedTimes?) {
  @street_edits.push(Edit { key: key_of(street, []), value: own.map(value_of) })
}

pub data Line { closure: List<u8>, street: List<u8>, cover: Cover }

// These are sorted by closure and then by street.
pub fn Register.lines(self, pager: Pager) -> List<Line> {
  var lines = @by_closure.list(pager).entries.map(entry => {
    (closure, street) = names_in(entry.key)
    Line { closure, street, cover: cover_in(entry) }
  })

  // The keys' order differs, where a name has a byte that's lower than a space.
  lines.sort_by(line => line.closure[..])
  lines
}

// Reads every page of the annex, and fails unless the two trees and the count agree. Returns the
// streets that have closures.
pub fn Register.check(self, pager: Pager) -> List<List<u8>> {
  (by_closure, by_street) = (@by_closure.list(pager), @by_street.list(pager))
  Annex.open(pager).check(pager, by_closure.pages + by_street.pages)

  var streets = List<List<u8>>(), turned = List<Entry>()
  for entries in by_street.entries.chunks_by(entry => copy names_in(entry.key).0) {
    (street, closure) = names_in(entries[0].key)
    if not closure.is_empty() or entries.size < 2 { fail Damage.out_of_step }
    streets.push(street)
    for entry in entries[1..] {
      turned.push(Entry { key: key_of(names_in(entry.key).1, street), value: entry.value })
    }
  }

  turned.sort_by(entry => entry.key[..])
  count = turned.chunks_by(entry => copy names_in(entry.key).0).size
  if turned != by_closure.entries or count != @count { fail Damage.out_of_step }
  streets
}
