// Carries changed times up through one run of groups.
//
// A shortcut depends only on its own streets, and on the shortcuts of lower junctions. So junctions
// are visited from the lowest up, each at most once, and only if a street of its own has changed or
// some way through a lower junction has a new time.
import ./cache { Cache }
import ./changes { Change, seconds_in }
import ./hierarchy
import ./moves { Moves, Span }
import ./notices { Mail, Notice }
import ./offers { Source }
import ./pager { Pager }
import ./records { Direction, Shape, Table }
import ./store
import ./vias { own_link }
import ./ways { Row, slot_of }
import ./widths { Width, is_no_worse, parts }

// `visited` counts junctions. A shortcut is `recomputed` if it has a changed street, a new time or
// a new way, and `changed` if it has a new time. `added_seconds` is the growth in the store's
// total.
pub data Report { visited: Int = 0, recomputed: Int = 0, changed: Int = 0, added_seconds: Int = 0 }

pub fn Report.add(edit self, other: Report) {
  @visited += other.visited
  @recomputed += other.recomputed
  @changed += other.changed
  @added_seconds += other.added_seconds
}

// The notices for a group and its ancestors, from a district below.
pub type Handover { pub readonly group: Size, notices: List<Notice> }

// `mail` lasts from group to group, and the rest is for the group and the member in hand. `retimed`
// has the streets whose times have changed. examined[link] has the columns for which that link's
// ways have been offered, with the member's own group last.
type Spread<W: Width> {
  row: Row<W>,
  mail: Mail = Mail.new(),
  retimed: List<u32> = [],
  moves: Moves = Moves.new(),
  doubts: List<Doubt> = [],
  examined: List<Span> = [],
  report: Report = Report {},
}

// Why all of a shortcut's candidates have to be looked at again, if they do.
type Doubt = settled | undermined | new_street

// Applies changes, which are in order of their groups, to the groups below the address `end`. So
// are the arrivals. Returns what has to be handed on.
pub fn spread<W: Width>(
  pager: Pager,
  edit cache: Cache,
  changes: [Change],
  arrivals: [Handover],
  end: Int,
) -> (Report, List<Handover>) {
  // No change is passed over.
  claim if succeeds and every change in changes { change.group < end } {
    every change in changes { Spread.set_street(change: change) returned _ }
  }

  claim if succeeds { result.0.added_seconds <= seconds_in(changes) }

  var state = Spread<W> { row: Row.new<W>() }, handovers = List<Handover>()
  var later = changes, to_come = arrivals, parent: Int = end
  loop {
    invariant parent < end or state.mail.is_empty()
    invariant state.report.added_seconds + seconds_in(later) <= seconds_in(changes)
    invariant later.size <= changes.size and later == changes[changes.size - later.size..]
    invariant every done in 0..changes.size - later.size {
      Spread.set_street(change: changes[done]) returned _
    }

    address = min(parent, min(later.first()?.group else end, to_come.first()?.group else end))
    if address == end { return (state.finish(), handovers) }
    shape = store.shape<W>(pager, edit cache, address)
    state.mail.make_room(shape.depth(cache.bytes, 0))

    while to_come.first() is some(arrival) and arrival.group == address {
      for notice in arrival.notices { state.mail.post(notice) }
      to_come = to_come[1..]
    }

    count = later.find_where(change => change.group != address) else later.size
    state.visit_group(pager, edit cache, address, shape, later[..count])
    later = later[count..]

    // Every notice is for an ancestor, so while there's one the parent is due.
    parent = end
    if state.mail.is_empty() { continue }
    above = shape.parent(cache.bytes) else panic("notices are for ancestors")
    if above < end {
      parent = above
    } else {
      handovers.push(Handover { group: above, notices: state.mail.take_all() })
    }
  }
}

fn Spread.finish(take self) -> Report {
  // No notice is left behind.
  proved require every depth: Int { @mail.for_depth(depth).is_empty() }

  @report
}

fn Spread.visit_group(
  edit self,
  pager: Pager,
  edit cache: Cache,
  address: Size,
  shape: Shape<W>,
  changes: [Change],
) {
  claim if succeeds {
    every change in changes { Spread.set_street(change: change) returned _ }
  }

  claim if succeeds {
    @report.added_seconds <= old @report.added_seconds + seconds_in(changes)
  }

  @retimed.clear()
  for i, change in changes {
    invariant @report.added_seconds <= old @report.added_seconds + seconds_in(changes[..i])

    @set_street(pager, edit cache, shape, change)
  }

  deepest = shape.depth(cache.bytes, 0)
  if @retimed.is_empty()
      and every member in 0..Int(shape.members) { @mail.at(deepest - member).is_empty() } {
    return
  }

  table = store.table(pager, edit cache, shape)
  @update_table(pager, edit cache, address, shape, table)
}

inline fn Spread.set_street(
  edit self,
  pager: Pager,
  edit cache: Cache,
  shape: Shape<W>,
  change: Change,
) {
  address = shape.times_address(cache.bytes)
  at = cache.locate(pager, address)
  if @retime(edit cache.bytes, at, change) { cache.mark_changed(address) }
}

// Returns whether the street's times are any different.
inline fn Spread.retime(edit self, edit bytes: [u8], at: Size, change: Change) -> Bool {
  spec was = records.street_times(old bytes, at, change.street)

  // The total follows what's stored, and only a street with new times sets anything off.
  claim records.street_times(bytes, at, change.street) == change.times,
    result == (was != change.times)
  claim @report.added_seconds == old @report.added_seconds + change.times.longest() - was.longest()
  claim @retimed == if result { old @retimed + [change.street] } else { old @retimed }

  before = records.street_times(bytes, at, change.street)
  if before == change.times { return false }
  records.set_street_times(edit bytes, at, change.street, change.times)
  @report.added_seconds += change.times.longest() - before.longest()
  @retimed.push(change.street)
  true
}

// Whether either way of a shortcut takes a different time than it did.
spec fn has_new_time<W: Width>(
  before: [u8],
  now: [u8],
  table: Table<W>,
  member: Int,
  column: Int,
) -> Bool {
  member < column < table.columns
    and (table.seconds(now, :up, member, column) != table.seconds(before, :up, member, column)
      or table.seconds(now, :down, member, column) != table.seconds(before, :down, member, column))
}

// Whether any of the first members has a shortcut to this column with a new time.
spec fn has_moved<W: Width>(
  before: [u8],
  now: [u8],
  table: Table<W>,
  members: Int,
  column: Int,
) -> Bool {
  any member in 0..members { has_new_time(before, now, table, member, column) }
}

spec fn same_ways<W: Width>(before: [u8], now: [u8], table: Table<W>, member: Int) -> Bool {
  every column in member + 1..Int(table.columns) {
    every direction: Direction {
      way = table.place(direction, member, column)
      table.stored(now, way) == table.stored(before, way)
    }
  }
}

spec fn is_in_hand<W: Width>(cache: Cache, shape: Shape<W>, table: Table<W>) -> Bool {
  table.is_for(shape)
    and shape.members <= shape.columns
    and table.at + table.size() <= cache.firm_end()
}

proof fn table_stays<W: Width>(before: Cache, now: Cache, shape: Shape<W>, table: Table<W>) {
  require is_in_hand(before, shape, table), now.extends(before)

  claim every member in 0..Int(shape.members) {
    same_ways(before.bytes, now.bytes, table, member)
  } by {
    records.ways_have_their_own_places(shape, table, member)
  }

  prove every way in 0..2 * table.shortcuts {
    table.stored(now.bytes, way) == table.stored(before.bytes, way)
  }
}

// Only this member's ways have changed, and just the columns with a new time have been noted.
spec fn is_noted<W: Width>(
  before: [u8],
  now: [u8],
  shape: Shape<W>,
  table: Table<W>,
  member: Int,
  earlier: Moves,
  moves: Moves,
) -> Bool {
  (every other in 0..Int(shape.members) { other == member or same_ways(before, now, table, other) })
    and every column: Int {
      moves.has(column) == (earlier.has(column) or has_new_time(before, now, table, member, column))
    }
}

// Settles all of a group's members, and only then tells its boundary.
inline fn Spread.update_table(
  edit self,
  pager: Pager,
  edit cache: Cache,
  address: Size,
  shape: Shape<W>,
  table: Table<W>,
) {
  require shape.members <= shape.columns, table.end() <= cache.firm_end()
  proved require table.is_for(shape)
  spec before = old cache.bytes

  // A change spreads only from a shortcut whose time is new.
  claim if succeeds {
    every depth: Int {
      every notice in @mail.for_depth(depth) {
        (old @mail).for_depth(depth).has(notice)
          or has_moved(before, cache.bytes, table, shape.members, notice.column)
          or has_moved(before, cache.bytes, table, shape.members, notice.first)
      }
    }
  }

  // It spreads to every way above that has such a shortcut for a half.
  claim if succeeds {
    every column in Int(shape.members)..Int(shape.columns) {
      every far in column + 1..Int(shape.columns) {
        if has_moved(before, cache.bytes, table, shape.members, column)
            or has_moved(before, cache.bytes, table, shape.members, far) {
          is_told(@mail, cache.bytes, address, shape, column, far)
        }
      }
    }
  }

  @row.enter(cache.bytes, shape)
  @doubts.grow_to(shape.columns, :settled)
  @moves.reset(shape.columns)
  for member in 0..Int(shape.members) {
    invariant is_in_hand(cache, shape, table)
    invariant every later in member..Int(shape.members) {
      same_ways(before, cache.bytes, table, later)
    }

    invariant every column: Int {
      @moves.has(column) == has_moved(before, cache.bytes, table, member, column)
    }

    invariant every depth: Int {
      @mail.for_depth(depth).is_empty() or @mail.for_depth(depth) == (old @mail).for_depth(depth)
    }

    spec earlier = cache.bytes
    @visit_if_due(pager, edit cache, shape, table, member)
    proof moves_add_up(before, earlier, cache.bytes, table, member)
  }

  tell_boundary(edit @mail, @moves, cache.bytes, address, shape)
}

proof fn moves_add_up<W: Width>(
  before: [u8],
  earlier: [u8],
  now: [u8],
  table: Table<W>,
  member: Size,
) {
  require same_ways(before, earlier, table, member)
  require every done in 0..member { same_ways(earlier, now, table, done) }

  claim every column: Int {
    has_moved(before, now, table, member + 1, column)
      == (has_moved(before, earlier, table, member, column)
        or has_new_time(earlier, now, table, member, column))
  }
}

// Whether the junction in this column has been told of its way through the group to the column
// `far`.
spec fn is_told<W: Width>(
  mail: Mail,
  bytes: [u8],
  address: Size,
  shape: Shape<W>,
  column: Int,
  far: Int,
) -> Bool {
  any notice in mail.for_depth(shape.depth_in(bytes, column)) {
    notice.group == address and notice.column == column and notice.first <= far < notice.end
  }
}

inline fn tell_boundary<W: Width>(
  edit mail: Mail,
  moves: Moves,
  bytes: [u8],
  address: Size,
  shape: Shape<W>,
) {
  // A junction is told of each of its ways that has a half which has moved.
  claim every column in Int(shape.members)..Int(shape.columns) {
    every far in column + 1..Int(shape.columns) {
      if moves.has(column) or moves.has(far) { is_told(mail, bytes, address, shape, column, far) }
    }
  }

  // No other junction is told anything, and no earlier notice is lost.
  claim every depth: Int {
    every notice in mail.for_depth(depth) {
      (old mail).for_depth(depth).has(notice) or moves.has(notice.column) or moves.has(notice.first)
    }
  }

  claim every depth: Int {
    (old mail).for_depth(depth).is_prefix_of(mail.for_depth(depth))
  }

  for column in Int(shape.members)..moves.end {
    invariant every done in Int(shape.members)..column {
      every far in done + 1..Int(shape.columns) {
        if moves.has(done) or moves.has(far) { is_told(mail, bytes, address, shape, done, far) }
      }
    }

    invariant every depth: Int {
      every notice in mail.for_depth(depth) {
        (old mail).for_depth(depth).has(notice)
          or moves.has(notice.column)
          or moves.has(notice.first)
      }
    }

    invariant every depth: Int {
      (old mail).for_depth(depth).is_prefix_of(mail.for_depth(depth))
    }

    span = moves.affected(column, shape.columns)
    if span.is_empty() { continue }
    mail.post(Notice {
      depth: u32(shape.depth(bytes, column)),
      group: address,
      link: u32(shape.place_in_links(bytes, column)),
      column: u32(column),
      first: u32(span.first),
      end: u32(span.end),
    })
  }
}

inline fn Spread.visit_if_due(
  edit self,
  pager: Pager,
  edit cache: Cache,
  shape: Shape<W>,
  table: Table<W>,
  member: Size,
) {
  proved require is_in_hand(cache, shape, table) and member < shape.members
  spec depth = shape.depth_in(old cache.bytes, member)
  spec has_news = not (old @mail).for_depth(depth).is_empty()

  // A member is visited if it has a notice, or a way through its own group whose half has moved.
  claim if succeeds
      and (has_news or any far in member + 1..Int(shape.columns) {
        (old @moves).has(member) or (old @moves).has(far)
      }) {
    Spread.visit returned _
  }

  // With no notice, no changed street and no new time in its group, it isn't.
  claim if not has_news and (old @retimed).is_empty() and (old @moves).end <= member {
    Spread.visit never called
  }

  claim if succeeds {
    is_in_hand(cache, shape, table)
      and is_noted(old cache.bytes, cache.bytes, shape, table, member, old @moves, @moves)
  }

  claim if succeeds { @mail.is_without(old @mail, depth) }

  streets = doubt_streets(edit @doubts, @retimed, cache.bytes, shape, member)
  own = @moves.affected(member, shape.columns)
  if streets.is_empty()
      and own.is_empty()
      and @mail.at(shape.depth(cache.bytes, member)).is_empty() {
    return
  }

  if @visit(pager, edit cache, shape, table, member, own, streets) {
    cache.mark_changed(shape.table_address(cache.bytes))
  }
}

spec fn is_doubted(doubts: [Doubt], span: Span, member: Int, column: Int) -> Bool {
  column <= member or (span.has(column) and doubts.get(column) == Doubt.new_street)
}

// Returns the columns to which the member has a street with new times.
inline fn doubt_streets<W: Width>(
  edit doubts: [Doubt],
  retimed: [u32],
  bytes: [u8],
  shape: Shape<W>,
  member: Int,
) -> Span {
  claim if retimed.is_empty() { result.is_empty() }
  claim every street in retimed {
    if shape.streets_of(bytes, member).0 <= street < shape.streets_of(bytes, member).1 {
      is_doubted(doubts, result, member, shape.reach(bytes, street).column)
    }
  }

  var span = Span {}
  (first, end) = shape.streets_of(bytes, member)
  for i, street in retimed {
    invariant every done in retimed[..i] {
      if first <= done < end {
        is_doubted(doubts, span, member, shape.reach(bytes, done).column)
      }
    }

    if not (first <= street < end) { continue }
    column = shape.reach(bytes, street).column
    if column > member {
      doubts[column] = :new_street
      span.cover(column, column + 1)
    }
  }

  span
}

// Brings a member's shortcuts up to date, and returns whether any has changed. `own` has the
// columns that earlier members have affected, and `streets` those with a changed street.
inline fn Spread.visit(
  edit self,
  pager: Pager,
  edit cache: Cache,
  shape: Shape<W>,
  table: Table<W>,
  member: Int,
  own: Span,
  streets: Span,
) -> Bool {
  proved require is_in_hand(cache, shape, table) and 0 <= member < shape.members
  claim if succeeds {
    is_in_hand(cache, shape, table)
      and is_noted(old cache.bytes, cache.bytes, shape, table, member, old @moves, @moves)
  }

  claim if succeeds {
    @mail.is_without(old @mail, shape.depth_in(old cache.bytes, member))
  }

  // Nothing is stored while a column is in doubt, until its other candidates have been offered.
  claim before Spread.settle(_, _, _, _, _, _) {
    last Spread.weigh returned doubtful
      and (doubtful.is_empty() or Spread.reconsider(doubtful: doubtful) returned _)
  }

  @report.visited += 1
  span = @offer_news(pager, edit cache, shape, member, own, streets)
  doubtful = @weigh(cache.bytes, table, member, span)
  if not doubtful.is_empty() { @reconsider(pager, edit cache, shape, member, doubtful) }

  proof table_stays(old cache, cache, shape, table)
  @settle(edit cache.bytes, shape, table, member, span)
}

// Offers the ways that may have new times, and returns their columns together with `streets`.
inline fn Spread.offer_news(
  edit self,
  pager: Pager,
  edit cache: Cache,
  shape: Shape<W>,
  member: Int,
  own: Span,
  streets: Span,
) -> Span {
  spec own_depth = shape.depth_in(old cache.bytes, member)

  // Each notice is acted on before it's discarded.
  claim if succeeds {
    every notice in (old @mail).for_depth(own_depth) {
      Spread.offer_notice(notice: notice) returned _
    }
  }

  claim if succeeds {
    every Spread.offer_notice returned part { result.covers(part) }
  }

  claim if succeeds { result.covers(streets) and result.covers(own) }
  claim if succeeds {
    cache.extends(old cache) and @mail.is_without(old @mail, own_depth)
  }

  depth = shape.depth(cache.bytes, member)
  (first_link, end_link) = shape.links_of(cache.bytes, member)
  @examined.clear()
  @examined.grow_by(end_link - first_link, Span {})
  @examined.push(own)

  var span = streets
  if not own.is_empty() {
    @row.offer(pager, edit cache, Source<W> {
      shape,
      link: own_link<W>(),
      column: member,
      first: own.first,
      end: own.end,
    })

    span.cover(own.first, own.end)
  }

  for i in 0..@mail.at(depth).size {
    invariant cache.extends(old cache)
    invariant every done in 0..i {
      Spread.offer_notice(notice: @mail.for_depth(depth)[done]) returned _
    }

    invariant every Spread.offer_notice returned part { span.covers(part) }
    invariant span.covers(streets) and span.covers(own)

    part = @offer_notice(pager, edit cache, @mail.at(depth)[i])
    span.cover(part.first, part.end)
  }

  @mail.discard(depth)
  span
}

// Returns the member's columns that the notice is about.
inline fn Spread.offer_notice(edit self, pager: Pager, edit cache: Cache, notice: Notice) -> Span {
  claim if succeeds { cache.extends(old cache) }

  lower = store.shape<W>(pager, edit cache, notice.group)
  @row.offer(pager, edit cache, Source<W> {
    shape: lower,
    link: notice.link,
    column: notice.column,
    first: notice.first,
    end: notice.end,
  })

  first = Int(@row.columns[lower.depth(cache.bytes, notice.first)])
  end = Int(@row.columns[lower.depth(cache.bytes, Int(notice.end) - 1)]) + 1
  @examined[notice.link] = Span { first, end }
  Span { first, end }
}

// What a shortcut's way comes to, given the best of the ways that have been offered again.
type Verdict = take_offer | keep | look_again

inline fn judge<K: Ordered>(stored: K, offer: K, was_offered_again: Bool) -> Verdict {
  // The other candidates were no better than the stored way, so they're looked at again just when
  // that has got worse and no offer makes up for it.
  claim (result is :look_again) == (was_offered_again and not (offer <= stored))

  // A way is kept only if its own time hasn't been touched, and no offer is as good.
  claim (result is :keep) == (not was_offered_again and not (offer <= stored))

  if offer <= stored { :take_offer } else if was_offered_again { :look_again } else { :keep }
}

// A shortcut's candidates were `before` and are `now`, and only those that are offered `again` have
// changed. Unless the verdict is to look again, it picks the best of all of them.
pub proof fn verdict_finds_the_best(
  before: [u64],
  now: [u64],
  again: [Bool],
  stored: Size,
  offer: Size,
) {
  require before.size == now.size == again.size, stored < now.size, offer < now.size, again[offer]
  require every i in 0..now.size {
    before[stored] <= before[i]
      and if again[i] { now[offer] <= now[i] } else { now[i] == before[i] }
  }

  claim match judge(before[stored], now[offer], again[stored]) {
    :take_offer => every key in now { now[offer] <= key }
    :keep => now[stored] == before[stored] and every key in now { now[stored] <= key }
    :look_again => true
  }
}

// Compares the offers with what's stored, and returns the columns that are in doubt.
inline fn Spread.weigh(edit self, bytes: [u8], table: Table<W>, member: Int, span: Span) -> Span {
  // Each column is either among those, or has had both its ways decided.
  claim every column in span.first..span.end {
    if @doubts.get(column) == Doubt.settled {
      is_decided<W>(
        (old @row).best,
        @row.best,
        @examined,
        column,
        :up,
        table.stored(bytes, table.place(:up, member, column)),
      )
        and is_decided<W>(
          (old @row).best,
          @row.best,
          @examined,
          column,
          :down,
          table.stored(bytes, table.place(:down, member, column)),
        )
    } else {
      result.has(column)
    }
  }

  var doubtful = Span {}
  for column in span.first..span.end {
    invariant every done in span.first..column {
      if @doubts.get(done) == Doubt.settled {
        is_decided<W>(
          (old @row).best,
          @row.best,
          @examined,
          done,
          :up,
          table.stored(bytes, table.place(:up, member, done)),
        )
          and is_decided<W>(
            (old @row).best,
            @row.best,
            @examined,
            done,
            :down,
            table.stored(bytes, table.place(:down, member, done)),
          )
      } else {
        doubtful.has(done)
      }
    }

    invariant @row.best.size == (old @row).best.size
      and every slot in max(2 * column, 0)..@row.best.size {
        @row.best[slot] == (old @row).best[slot]
      }

    if @doubts[column] is :settled {
      @weigh_way(column, :up, table.key(bytes, table.way(:up, member, column)))
      @weigh_way(column, :down, table.key(bytes, table.way(:down, member, column)))
    }

    if @doubts[column] is not :settled { doubtful.cover(column, column + 1) }
  }

  doubtful
}

// `best` has the better of the offer and the stored way, and not a stored way that's out of date.
spec fn is_decided<W: Width>(
  offers: [W.Key],
  best: [W.Key],
  examined: [Span],
  column: Int,
  direction: Direction,
  stored: (Int, Int),
) -> Bool {
  slot = 2 * column + Int(direction)
  0 <= slot < best.size == offers.size
    and if is_no_worse(parts<W>(offers[slot]), stored) {
      best[slot] == offers[slot]
    } else {
      parts<W>(best[slot]) == stored and not goes_by_examined_link<W>(examined, column, stored.1)
    }
}

spec fn goes_by_examined_link<W: Width>(examined: [Span], column: Int, via: Int) -> Bool {
  link = (via - vias.junction_number<W>(0, 0)).floor_div(hierarchy.max_members)
  link >= 0 and examined.get(min(link, examined.size - 1)) is some(span) and span.has(column)
}

inline fn Spread.weigh_way(edit self, column: Int, direction: Direction, stored: W.Key) {
  claim @doubts.get(column) == Doubt.undermined
    or is_decided<W>((old @row).best, @row.best, @examined, column, direction, parts<W>(stored))
  claim @doubts == old @doubts
    or (0 <= column < @doubts.size == old @doubts.size
      and @doubts == (old @doubts).with_item_at(column, :undermined))
  claim @row.best.size == (old @row).best.size and every slot in 0..@row.best.size {
    slot == 2 * column + Int(direction) or @row.best[slot] == (old @row).best[slot]
  }

  slot = slot_of(column, direction)
  was_offered_again = vias.via_of<W>(W.tie_of(stored)) is :junction(link, _)
    and span_for(@examined, link).first <= column < span_for(@examined, link).end
  match judge(stored, @row.best[slot], was_offered_again) {
    :take_offer => {}
    :keep => @row.offer_way(slot, W.time_of(stored), W.tie_of(stored))
    :look_again => @doubts[column] = :undermined
  }
}

inline fn span_for(examined: [Span], link: Int) -> Span { examined[min(link, examined.size - 1)] }

// Drops the columns at either end of a source that aren't in doubt.
inline fn narrowed<W: Width>(
  doubts: [Doubt],
  columns: [u32],
  bytes: [u8],
  source: Source<W>,
) -> Source<W> {
  claim result == Source<W> { ..source, first: result.first, end: result.end }
  claim every far in source.first..source.end {
    result.first <= far < result.end or is_settled(doubts, columns, bytes, source.shape, far)
  }

  var (first, end) = (source.first, source.end)
  while first < end and is_settled(doubts, columns, bytes, source.shape, first) { first += 1 }
  while first < end and is_settled(doubts, columns, bytes, source.shape, end - 1) { end -= 1 }
  Source<W> { ..source, first, end }
}

inline fn is_settled<W: Width>(
  doubts: [Doubt],
  columns: [u32],
  bytes: [u8],
  lower: Shape<W>,
  far: Int,
) -> Bool {
  doubts[columns[lower.depth(bytes, far)]] is :settled
}

// Offers the rest of the candidates for the columns that are in doubt.
inline fn Spread.reconsider(
  edit self,
  pager: Pager,
  edit cache: Cache,
  shape: Shape<W>,
  member: Int,
  doubtful: Span,
) {
  claim if succeeds { cache.extends(old cache) }

  ways.each_source(
    pager,
    edit cache,
    shape,
    member,
    link => {
      done = span_for(@examined, link)
      doubtful.first < done.first or done.end < doubtful.end
    },
    (edit pages, source) => {
      part = narrowed(@doubts, @row.columns, pages.bytes, source)
      if part.first < part.end { @row.offer(pager, edit pages, part) }
    },
  )

  (first, end) = shape.streets_of(cache.bytes, member)
  for street in first..end {
    invariant cache.extends(old cache)

    if @doubts[shape.reach(cache.bytes, street).column] is not :settled {
      @row.offer_street(pager, edit cache, shape, street)
    }
  }
}

// Stores the best ways, and returns whether any is new.
inline fn Spread.settle(
  edit self,
  edit bytes: [u8],
  shape: Shape<W>,
  table: Table<W>,
  member: Int,
  span: Span,
) -> Bool {
  require span.is_empty() or (member < span.first and span.end <= shape.columns)
  proved require table.is_for(shape) and 0 <= member < shape.members <= shape.columns
  claim is_noted(old bytes, bytes, shape, table, member, old @moves, @moves)

  // Each column of the span now has the best ways that were found for it.
  claim every column in span.first..span.end {
    has_best(bytes, table, member, column, (old @row).best)
  }

  var is_dirty = false
  proof records.ways_have_their_own_places(shape, table, member)
  for column in span.first..span.end {
    invariant every way in 0..2 * table.shortcuts {
      table.place(:up, member, span.first) <= way < table.place(:up, member, column)
        or table.place(:down, member, span.first) <= way < table.place(:down, member, column)
        or table.stored(bytes, way) == table.stored(old bytes, way)
    }

    invariant every each: Int {
      @moves.has(each)
        == ((old @moves).has(each) or has_new_time(old bytes, bytes, table, member, each))
    }

    invariant every done in span.first..column {
      has_best(bytes, table, member, done, (old @row).best)
    }

    invariant @row.best.size == (old @row).best.size
      and every slot in max(2 * column, 0)..@row.best.size {
        @row.best[slot] == (old @row).best[slot]
      }

    up = store_way(
      edit bytes,
      table,
      table.way(:up, member, column),
      @row.collect(slot_of(column, :up)),
    )
    down = store_way(
      edit bytes,
      table,
      table.way(:down, member, column),
      @row.collect(slot_of(column, :down)),
    )
    (is_new, is_retimed) = (up.is_new | down.is_new, up.has_new_time | down.has_new_time)
    is_dirty |= is_new
    @report.recomputed += Int(is_new | (replace(edit @doubts[column], :settled) is :new_street))
    @report.changed += Int(is_retimed)
    @moves.note(column, is_retimed)
  }

  prove every other in 0..Int(shape.members) {
    other == member or same_ways(old bytes, bytes, table, other)
  } by {
    records.ways_have_their_own_places(shape, table, other)
  }

  is_dirty
}

spec fn has_best<W: Width>(
  bytes: [u8],
  table: Table<W>,
  member: Int,
  column: Int,
  best: [W.Key],
) -> Bool {
  0 <= column
    and 2 * column + 1 < best.size
    and table.stored(bytes, table.place(:up, member, column)) == parts<W>(best[2 * column])
    and table.stored(bytes, table.place(:down, member, column)) == parts<W>(best[2 * column + 1])
}

data Difference { is_new: Bool, has_new_time: Bool }

inline fn store_way<W: Width>(
  edit bytes: [u8],
  table: Table<W>,
  way: Int,
  key: W.Key,
) -> Difference {
  proved require 0 <= way < 2 * table.shortcuts and parts<W>(key).0 <= W.blocked
  claim table.stored(bytes, way) == parts<W>(key)
  claim every other in 0..2 * table.shortcuts {
    other == way or table.stored(bytes, other) == table.stored(old bytes, other)
  }

  claim result.is_new == (table.stored(bytes, way) != table.stored(old bytes, way))
  claim result.has_new_time == (table.stored(bytes, way).0 != table.stored(old bytes, way).0)

  before = table.key(bytes, way)
  table.set_key(edit bytes, way, key)
  Difference { is_new: key != before, has_new_time: W.time_of(key) != W.time_of(before) }
}
