// Carries changed times up through one run of groups.
//
// A shortcut depends only on its own streets, and on the shortcuts of lower junctions. So junctions
// are visited from the lowest up, each at most once, and only if a street of its own has changed or
// some way through a lower junction has a new time.
import ./cache { Cache }
import ./changes { Change }
import ./offers { Source }
import ./pager { Pager }
import ./records { Direction, Shape, Table }
import ./store
import ./vias { own_link }
import ./ways { Row, slot_of }
import ./widths { Width }

// `visited` counts junctions. A shortcut is `recomputed` if it has a changed street, a new time or
// a new way, and `changed` if it has a new time. `added_seconds` is the growth in the store's
// total.
pub data Report { visited: Int = 0, recomputed: Int = 0, changed: Int = 0, added_seconds: Int = 0 }

pub fn Report.add(edit self, other: Report) {
  @visited += other.visited
  @recomputed += other.recomputed
  @changed += other.changed
  @added_seconds += other.added_seconds
}

// News for the junction of this depth, that one of its links has new times. It's a Source whose
// group is an address.
data Notice { depth: u32, group: Size, link: u32, column: u32, first: u32, end: u32 }

// The notices for a group and its ancestors, from a district below.
pub type Handover { pub readonly group: Size, notices: List<Notice> }

// Columns `first..end`. It's empty if `first` isn't the less.
data Span { first: Int = 1 << 32, end: Int = 0 }

inline fn Span.is_empty(self) -> Bool { @first >= @end }

inline fn Span.cover(edit self, first: Int, end: Int) {
  (@first, @end) = (min(@first, first), max(@end, end))
}

// waiting[depth] has the notices for the present group's ancestor of that depth.
//
// The rest is for the group and the member in hand. A column is `moved` if one of the group's
// shortcuts up to it has a new time, and that's the only thing that a change spreads from.
// examined[link] has the columns for which that link's ways have been offered, with the member's
// own group last.
type Spread<W: Width> {
  row: Row<W>,
  waiting: List<List<Notice>> = [],
  waiting_count: Int = 0,
  moved: List<Bool> = [],
  moved_end: Int = 0,
  doubts: List<Doubt> = [],
  examined: List<Span> = [],
  report: Report = Report {},
}

// Why all of a shortcut's candidates have to be looked at again, if they do.
type Doubt = settled | undermined | new_street

// Applies changes, which are in order of their groups, to the groups below the address `end`. So
// are the arrivals. Returns what has to be handed on.
pub fn spread<W: Width>(
  pager: Pager,
  edit cache: Cache,
  changes: [Change],
  arrivals: [Handover],
  end: Int,
) -> (Report, List<Handover>) {
  var state = Spread<W> { row: Row.new<W>() }, handovers = List<Handover>()
  var later = changes, to_come = arrivals, parent: Int = end
  loop {
    address = min(parent, min(later.first()?.group else end, to_come.first()?.group else end))
    if address == end { return (state.report, handovers) }
    shape = store.shape<W>(pager, edit cache, address)
    state.waiting.grow_to(shape.depth(cache.bytes, 0) + 1, [])

    while to_come.first() is some(arrival) and arrival.group == address {
      for notice in arrival.notices { state.post(notice) }
      to_come = to_come[1..]
    }

    count = later.find_where(change => change.group != address) else later.size
    state.visit_group(pager, edit cache, address, shape, later[..count])
    later = later[count..]

    // Every notice is for an ancestor, so while there's one the parent is due.
    parent = end
    if state.waiting_count == 0 { continue }
    above = shape.parent(cache.bytes) else panic("notices are for ancestors")
    if above < end {
      parent = above
    } else {
      handovers.push(Handover { group: above, notices: state.take_notices() })
    }
  }
}

inline fn Spread.post(edit self, notice: Notice) {
  @waiting[notice.depth].push(notice)
  @waiting_count += 1
}

fn Spread.take_notices(edit self) -> List<Notice> {
  var all = List<Notice>()
  for edit notices in @waiting {
    all.extend(notices)
    notices.clear()
  }

  @waiting_count = 0
  all
}

// Settles all of a group's members, and only then tells its boundary.
fn Spread.visit_group(
  edit self,
  pager: Pager,
  edit cache: Cache,
  address: Size,
  shape: Shape<W>,
  changes: [Change],
) {
  (members, deepest) = (Int(shape.members), shape.depth(cache.bytes, 0))
  if changes.is_empty()
      and @waiting[deepest + 1 - members..deepest + 1].all(notices => notices.is_empty()) {
    return
  }

  table = store.table(pager, edit cache, shape)
  @row.enter(cache.bytes, shape)
  @doubts.grow_to(shape.columns, :settled)
  @moved.grow_to(shape.columns, false)
  for member in 0..members {
    var span = Span {}
    (first, end) = shape.streets_of(cache.bytes, member)
    for change in changes {
      if first <= change.street < end {
        @set_street(pager, edit cache, shape, member, change, edit span)
      }
    }

    own = @affected(member, shape.columns)
    if span.is_empty() and own.is_empty() and @waiting[deepest - member].is_empty() { continue }
    if @visit(pager, edit cache, shape, table, member, own, span) {
      cache.mark_changed(shape.table_address(cache.bytes))
    }
  }

  for column in members..@moved_end {
    far = @affected(column, shape.columns)
    if far.is_empty() { continue }
    @post(Notice {
      depth: u32(shape.depth(cache.bytes, column)),
      group: address,
      link: u32(shape.place_in_links(cache.bytes, column)),
      column: u32(column),
      first: u32(far.first),
      end: u32(far.end),
    })
  }

  @moved[..replace(edit @moved_end, 0)].fill(false)
}

// Adds the street's column to `span`, if its times are any different.
inline fn Spread.set_street(
  edit self,
  pager: Pager,
  edit cache: Cache,
  shape: Shape<W>,
  member: Int,
  change: Change,
  edit span: Span,
) {
  address = shape.times_address(cache.bytes)
  at = cache.locate(pager, address)
  before = records.street_times(cache.bytes, at, change.street)
  if before == change.times { return }
  records.set_street_times(edit cache.bytes, at, change.street, change.times)
  cache.mark_changed(address)
  @report.added_seconds += change.times.longest() - before.longest()

  column = shape.reach(cache.bytes, change.street).column
  if column > member {
    @doubts[column] = :new_street
    span.cover(column, column + 1)
  }
}

// The later columns to which the junction in this column may have a way with a new time.
inline fn Spread.affected(self, column: Int, column_count: Int) -> Span {
  if column >= @moved_end { return Span {} }
  if @moved[column] { return Span { first: column + 1, end: column_count } }
  var first = column + 1
  while not @moved[first] { first += 1 }
  Span { first, end: @moved_end }
}

// Brings a member's shortcuts up to date, and returns whether any has changed. `own` has the
// columns that earlier members have affected, and `streets` those with a changed street.
inline fn Spread.visit(
  edit self,
  pager: Pager,
  edit cache: Cache,
  shape: Shape<W>,
  table: Table<W>,
  member: Int,
  own: Span,
  streets: Span,
) -> Bool {
  @report.visited += 1
  (first_link, end_link) = shape.links_of(cache.bytes, member)
  @examined.clear()
  @examined.grow_by(end_link - first_link, Span {})
  @examined.push(own)

  var span = streets
  if not own.is_empty() {
    @row.offer(pager, edit cache, Source<W> {
      shape,
      link: own_link<W>(),
      column: member,
      first: own.first,
      end: own.end,
    })

    span.cover(own.first, own.end)
  }

  depth = shape.depth(cache.bytes, member)
  for notice in @waiting[depth] {
    lower = store.shape<W>(pager, edit cache, notice.group)
    @row.offer(pager, edit cache, Source<W> {
      shape: lower,
      link: notice.link,
      column: notice.column,
      first: notice.first,
      end: notice.end,
    })

    first = Int(@row.columns[lower.depth(cache.bytes, notice.first)])
    end = Int(@row.columns[lower.depth(cache.bytes, Int(notice.end) - 1)]) + 1
    @examined[notice.link] = Span { first, end }
    span.cover(first, end)
  }

  @waiting_count -= @waiting[depth].size
  @waiting[depth].clear()

  doubtful = @weigh(cache.bytes, table, member, span)
  if not doubtful.is_empty() { @reconsider(pager, edit cache, shape, member, doubtful) }

  @settle(edit cache.bytes, table, member, span)
}

// What a shortcut's way comes to, given the best of the ways that have been offered again.
type Verdict = take_offer | keep | look_again

inline fn judge<K: Ordered>(stored: K, offer: K, was_offered_again: Bool) -> Verdict {
  // The other candidates were no better than the stored way, so they're looked at again just when
  // that has got worse and no offer makes up for it.
  claim (result is :look_again) == (was_offered_again and not (offer <= stored))

  // A way is kept only if its own time hasn't been touched, and no offer is as good.
  claim (result is :keep) == (not was_offered_again and not (offer <= stored))

  if offer <= stored { :take_offer } else if was_offered_again { :look_again } else { :keep }
}

// Compares the offers with what's stored, and returns the columns that are in doubt.
inline fn Spread.weigh(edit self, bytes: [u8], table: Table<W>, member: Int, span: Span) -> Span {
  var doubtful = Span {}
  for column in span.first..span.end {
    if @doubts[column] is :settled {
      for direction in Direction.all {
        stored = table.key(bytes, table.way(direction, member, column))
        slot = slot_of(column, direction)
        was_offered_again = vias.via_of<W>(W.tie_of(stored)) is :junction(link, _)
          and @examined[min(link, @examined.size - 1)].first
            <= column
            < @examined[min(link, @examined.size - 1)].end
        match judge(stored, @row.best[slot], was_offered_again) {
          :take_offer => {}
          :keep => @row.offer_way(slot, W.time_of(stored), W.tie_of(stored))
          :look_again => @doubts[column] = :undermined
        }
      }
    }

    if @doubts[column] is not :settled { doubtful.cover(column, column + 1) }
  }

  doubtful
}

// Offers the rest of the candidates for the columns that are in doubt.
inline fn Spread.reconsider(
  edit self,
  pager: Pager,
  edit cache: Cache,
  shape: Shape<W>,
  member: Int,
  doubtful: Span,
) {
  ways.each_source(
    pager,
    edit cache,
    shape,
    member,
    link => {
      done = @examined[min(link, @examined.size - 1)]
      doubtful.first < done.first or done.end < doubtful.end
    },
    (edit pages, source) => {
      var (first, end) = (source.first, source.end)
      while first < end
          and @doubts[@row.columns[source.shape.depth(pages.bytes, first)]] is :settled {
        first += 1
      }

      while first < end
          and @doubts[@row.columns[source.shape.depth(pages.bytes, end - 1)]] is :settled {
        end -= 1
      }

      if first < end {
        @row.offer(pager, edit pages, Source<W> { ..source, first, end })
      }
    },
  )

  (first, end) = shape.streets_of(cache.bytes, member)
  for street in first..end {
    if @doubts[shape.reach(cache.bytes, street).column] is not :settled {
      @row.offer_street(pager, edit cache, shape, street)
    }
  }
}

// Stores the best ways, and returns whether any is new.
inline fn Spread.settle(
  edit self,
  edit bytes: [u8],
  table: Table<W>,
  member: Int,
  span: Span,
) -> Bool {
  var is_dirty = false
  for column in span.first..span.end {
    var is_new = false, has_moved = false
    for direction in Direction.all {
      way = table.way(direction, member, column)
      (before, after) = (table.key(bytes, way), @row.collect(slot_of(column, direction)))
      table.set_key(edit bytes, way, after)
      is_new |= after != before
      has_moved |= W.time_of(after) != W.time_of(before)
    }

    is_dirty |= is_new
    @report.recomputed += Int(is_new | (replace(edit @doubts[column], :settled) is :new_street))
    @report.changed += Int(has_moved)
    @moved[column] |= has_moved
    @moved_end = max(@moved_end, if has_moved { column + 1 } else { 0 })
  }

  is_dirty
}
