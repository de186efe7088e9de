// The rules of closures, for one street.
import ./streets { Ends }
import ./travel_times { PackedTimes, Times }

// The directions of a street that a closure covers. A one-way street's cover is always `whole`.
// Stores keep a cover as its position here.
pub table Cover | shuts_forward: Bool | shuts_backward: Bool {
  whole         | true                | true
  forward       | true                | false
  backward      | false               | true
}

// Returns the directions that leave a junction, or none if none does.
pub fn leaving(junction: [u8], ends: Ends, is_one_way: Bool) -> Cover? {
  claim (result?.shuts_forward else false) == (junction == ends.from)
  claim if is_one_way {
    result is none or result == :whole
  } else {
    (result?.shuts_backward else false) == (junction == ends.to)
  }

  if junction == ends.from {
    if is_one_way or junction == ends.to { :whole } else { :forward }
  } else {
    if junction == ends.to and not is_one_way { :backward } else { none }
  }
}

pub fn Cover.plus(self, other: Cover) -> Cover {
  // A closure's lines add up.
  claim result.shuts_forward == (@shuts_forward or other.shuts_forward)
  claim result.shuts_backward == (@shuts_backward or other.shuts_backward)

  if self == other { self } else { :whole }
}

// A street's own times, and the closures on it by their names.
pub data Standing { own: PackedTimes, closures: Map<List<u8>, Cover> = Map() }

// Replaces what a closure covers here. With no cover, it's lifted.
pub fn Standing.set_cover(edit self, closure: List<u8>, cover: Cover?) {
  claim @closures.get(closure) == cover

  // The street keeps its own times, and its other closures.
  claim @own == old @own
  claim every other: List<u8> {
    other == closure or @closures.get(other) == (old @closures).get(other)
  }

  if cover is some(directions) {
    @closures[closure] = directions
  } else {
    _ = @closures.swap_remove(closure)
  }
}

// The times that a courier meets.
pub fn Standing.met(self) -> PackedTimes {
  // A direction takes its own time, unless a closure covers it.
  claim if every _, cover in @closures { not cover.shuts_forward } {
    result.unpack().forward == @own.unpack().forward
  }

  claim if every _, cover in @closures { not cover.shuts_backward } {
    result.unpack().backward == @own.unpack().backward
  }

  // Whatever a report has made its own times, a covered direction can't be driven.
  claim every _, cover in @closures {
    (not cover.shuts_forward or result.unpack().forward is none)
      and (not cover.shuts_backward or result.unpack().backward is none)
  }

  claim result.is_one_way() == @own.is_one_way()

  own = @own.unpack()
  Times {
    forward: if @closures.any((_, cover) => cover.shuts_forward) { none } else { own.forward },
    backward: if @closures.any((_, cover) => cover.shuts_backward) { none } else { own.backward },
  }.pack(@own.is_one_way())
}

// A closure is made, a report arrives, and the closure is lifted.
fn after_lifting(
  before: Standing,
  closure: List<u8>,
  cover: Cover,
  report: PackedTimes,
) -> Standing {
  var standing = copy before
  standing.set_cover(closure, cover)
  standing.own = report
  standing.set_cover(closure, none)
  standing
}

pub proof fn a_lifted_closure_leaves_no_trace(
  before: Standing,
  closure: List<u8>,
  cover: Cover,
  report: PackedTimes,
) {
  require not before.closures.has(closure)

  claim after_lifting(before, closure, cover, report).met()
    == Standing { ..before, own: report }.met()
}
