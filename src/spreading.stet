// Carries changed times up through one run of groups.
//
// A shortcut depends only on its own streets, and on the shortcuts of lower junctions. So junctions
// are visited from the lowest up, each at most once, and only if a street of its own has changed or
// some way through a lower junction has a new time.
part visiting, weighing, new_times

import ./cache { Cache }
import ./changes { Change, seconds_in }
import ./hierarchy
import ./moves { Moves }
import ./notices { Mail, Notice }
import ./offers { Source }
import ./pager { Pager }
import ./records { Direction, Shape, Table }
import ./spans { Span }
import ./store
import ./vias { own_link }
import ./ways { Row, slot_of }
import ./widths { Width, is_no_worse, parts }

// `visited` counts junctions. A shortcut is `recomputed` if it has a changed street, a new time or
// a new way, and `changed` if it has a new time. `added_seconds` is the growth in the store's
// total.
pub data Report { visited: Int = 0, recomputed: Int = 0, changed: Int = 0, added_seconds: Int = 0 }

pub fn Report.add(edit self, other: Report) {
  @visited += other.visited
  @recomputed += other.recomputed
  @changed += other.changed
  @added_seconds += other.added_seconds
}

// The notices for a group and its ancestors, from a district below.
pub type Handover { pub readonly group: Size, notices: List<Notice> }

// `mail` lasts from group to group, and the rest is for the group and the member in hand. `retimed`
// has the streets whose times have changed. examined[link] has the columns for which that link's
// ways have been offered, with the member's own group last.
type Spread<W: Width> {
  row: Row<W>,
  mail: Mail = Mail.new(),
  retimed: List<u32> = [],
  moves: Moves = Moves.new(),
  doubts: List<Doubt> = [],
  examined: List<Span> = [],
  report: Report = Report {},
}

// Why all of a shortcut's candidates have to be looked at again, if they do.
type Doubt = settled | undermined | new_street

// Applies changes, which are in order of their groups, to the groups below the address `end`. So
// are the arrivals. Returns what has to be handed on.
pub fn spread<W: Width>(
  pager: Pager,
  edit cache: Cache,
  changes: [Change],
  arrivals: [Handover],
  end: Int,
) -> (Report, List<Handover>) {
  // No change is passed over.
  claim if succeeds and every change in changes { change.group < end } {
    every change in changes { Spread.set_street(change: change) returned _ }
  }

  claim if succeeds { result.0.added_seconds <= seconds_in(changes) }

  var state = Spread<W> { row: Row.new<W>() }, handovers = List<Handover>()
  var later = changes, to_come = arrivals, parent: Int = end
  loop {
    invariant parent < end or state.mail.is_empty()
    invariant state.report.added_seconds + seconds_in(later) <= seconds_in(changes)
    invariant later.size <= changes.size and later == changes[changes.size - later.size..]
    invariant every done in 0..changes.size - later.size {
      Spread.set_street(change: changes[done]) returned _
    }

    address = min(parent, min(later.first()?.group else end, to_come.first()?.group else end))
    if address == end { return (state.finish(), handovers) }
    shape = store.shape<W>(pager, edit cache, address)
    state.mail.make_room(shape.depth(cache.bytes, 0))

    while to_come.first() is some(arrival) and arrival.group == address {
      for notice in arrival.notices { state.mail.post(notice) }
      to_come = to_come[1..]
    }

    count = later.find_where(change => change.group != address) else later.size
    state.visit_group(pager, edit cache, address, shape, later[..count])
    later = later[count..]

    // Every notice is for an ancestor, so while there's one the parent is due.
    parent = end
    if state.mail.is_empty() { continue }
    above = shape.parent(cache.bytes) else panic("notices are for ancestors")
    if above < end {
      parent = above
    } else {
      handovers.push(Handover { group: above, notices: state.mail.take_all() })
    }
  }
}

fn Spread.finish(take self) -> Report {
  // No notice is left behind.
  proved require every depth: Int { @mail.for_depth(depth).is_empty() }

  @report
}

fn Spread.visit_group(
  edit self,
  pager: Pager,
  edit cache: Cache,
  address: Size,
  shape: Shape<W>,
  changes: [Change],
) {
  claim if succeeds {
    every change in changes { Spread.set_street(change: change) returned _ }
  }

  claim if succeeds {
    @report.added_seconds <= old @report.added_seconds + seconds_in(changes)
  }

  @retimed.clear()
  for i, change in changes {
    invariant @report.added_seconds <= old @report.added_seconds + seconds_in(changes[..i])

    @set_street(pager, edit cache, shape, change)
  }

  deepest = shape.depth(cache.bytes, 0)
  if @retimed.is_empty()
      and every member in 0..Int(shape.members) { @mail.at(deepest - member).is_empty() } {
    return
  }

  table = store.table(pager, edit cache, shape)
  @update_table(pager, edit cache, address, shape, table)
}

inline fn Spread.set_street(
  edit self,
  pager: Pager,
  edit cache: Cache,
  shape: Shape<W>,
  change: Change,
) {
  address = shape.times_address(cache.bytes)
  at = cache.locate(pager, address)
  if @retime(edit cache.bytes, at, change) { cache.mark_changed(address) }
}

// Returns whether the street's times are any different.
inline fn Spread.retime(edit self, edit bytes: [u8], at: Size, change: Change) -> Bool {
  spec was = records.street_times(old bytes, at, change.street)

  // The total follows what's stored, and only a street with new times sets anything off.
  claim records.street_times(bytes, at, change.street) == change.times,
    result == (was != change.times)
  claim @report.added_seconds == old @report.added_seconds + change.times.longest() - was.longest()
  claim @retimed == if result { old @retimed + [change.street] } else { old @retimed }

  before = records.street_times(bytes, at, change.street)
  if before == change.times { return false }
  records.set_street_times(edit bytes, at, change.street, change.times)
  @report.added_seconds += change.times.longest() - before.longest()
  @retimed.push(change.street)
  true
}

// Settles all of a group's members, and only then tells its boundary.
inline fn Spread.update_table(
  edit self,
  pager: Pager,
  edit cache: Cache,
  address: Size,
  shape: Shape<W>,
  table: Table<W>,
) {
  require shape.members <= shape.columns, table.end() <= cache.firm_end()
  proved require table.is_for(shape)
  spec before = old cache.bytes

  // A change spreads only from a shortcut whose time is new.
  claim if succeeds {
    every depth: Int {
      every notice in @mail.for_depth(depth) {
        (old @mail).for_depth(depth).has(notice)
          or has_moved(before, cache.bytes, table, shape.members, notice.column)
          or has_moved(before, cache.bytes, table, shape.members, notice.first)
      }
    }
  }

  // It spreads to every way above that has such a shortcut for a half.
  claim if succeeds {
    every column in Int(shape.members)..Int(shape.columns) {
      every far in column + 1..Int(shape.columns) {
        if has_moved(before, cache.bytes, table, shape.members, column)
            or has_moved(before, cache.bytes, table, shape.members, far) {
          is_told(@mail, cache.bytes, address, shape, column, far)
        }
      }
    }
  }

  @row.enter(cache.bytes, shape)
  @doubts.grow_to(shape.columns, :settled)
  @moves.reset(shape.columns)
  for member in 0..Int(shape.members) {
    invariant every later in member..Int(shape.members) {
      same_ways(before, cache.bytes, table, later)
    }

    invariant every column: Int {
      @moves.has(column) == has_moved(before, cache.bytes, table, member, column)
    }

    spec earlier = cache.bytes
    @visit_if_due(pager, edit cache, shape, table, member)
    proof moves_add_up(before, earlier, cache.bytes, table, member)
  }

  tell_boundary(edit @mail, @moves, cache.bytes, address, shape)
}

// Whether the junction in this column has been told of its way through the group to the column
// `far`.
spec fn is_told<W: Width>(
  mail: Mail,
  bytes: [u8],
  address: Size,
  shape: Shape<W>,
  column: Int,
  far: Int,
) -> Bool {
  any notice in mail.for_depth(shape.depth_in(bytes, column)) {
    notice.group == address and notice.column == column and notice.first <= far < notice.end
  }
}

inline fn tell_boundary<W: Width>(
  edit mail: Mail,
  moves: Moves,
  bytes: [u8],
  address: Size,
  shape: Shape<W>,
) {
  // A junction is told of each of its ways that has a half which has moved.
  claim every column in Int(shape.members)..Int(shape.columns) {
    every far in column + 1..Int(shape.columns) {
      if moves.has(column) or moves.has(far) { is_told(mail, bytes, address, shape, column, far) }
    }
  }

  // No other junction is told anything, and no earlier notice is lost.
  claim every depth: Int {
    every notice in mail.for_depth(depth) {
      (old mail).for_depth(depth).has(notice) or moves.has(notice.column) or moves.has(notice.first)
    }
  }

  claim every depth: Int {
    (old mail).for_depth(depth).is_prefix_of(mail.for_depth(depth))
  }

  for column in Int(shape.members)..moves.end {
    span = moves.affected(column, shape.columns)
    if span.is_empty() { continue }
    mail.post(Notice {
      depth: u32(shape.depth(bytes, column)),
      group: address,
      link: u32(shape.place_in_links(bytes, column)),
      column: u32(column),
      first: u32(span.first),
      end: u32(span.end),
    })
  }
}
