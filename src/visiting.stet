// Brings one junction's shortcuts up to date.
part of spreading

inline fn Spread.visit_if_due(
  edit self,
  pager: Pager,
  edit cache: Cache,
  shape: Shape<W>,
  table: Table<W>,
  member: Size,
) {
  proved require is_in_hand(cache, shape, table) and member < shape.members
  spec depth = shape.depth_in(old cache.bytes, member)
  spec has_news = not (old @mail).for_depth(depth).is_empty()

  // A member is visited if it has a notice, or a way through its own group whose half has moved.
  claim if succeeds
      and (has_news or any far in member + 1..Int(shape.columns) {
        (old @moves).has(member) or (old @moves).has(far)
      }) {
    Spread.visit returned _
  }

  // So is one that has a street with new times.
  claim if succeeds {
    any doubt_streets<W> returned streets {
      streets.is_empty() or Spread.visit(streets: streets) returned _
    }
  }

  // With no notice, no changed street and no new time in its group, it isn't.
  claim if not has_news and (old @retimed).is_empty() and (old @moves).end <= member {
    Spread.visit never called
  }

  claim if succeeds {
    is_in_hand(cache, shape, table)
      and is_noted(old cache.bytes, cache.bytes, shape, table, member, old @moves, @moves)
  }

  claim if succeeds { @mail.is_without(old @mail, depth) }

  streets = doubt_streets(edit @doubts, @retimed, cache.bytes, shape, member)
  own = @moves.affected(member, shape.columns)
  if streets.is_empty()
      and own.is_empty()
      and @mail.at(shape.depth(cache.bytes, member)).is_empty() {
    return
  }

  if @visit(pager, edit cache, shape, table, member, own, streets) {
    cache.mark_changed(shape.table_address(cache.bytes))
  }
}

spec fn is_doubted(doubts: [Doubt], span: Span, member: Int, column: Int) -> Bool {
  column <= member or (span.has(column) and doubts.get(column) == Doubt.new_street)
}

// Returns the columns to which the member has a street with new times.
inline fn doubt_streets<W: Width>(
  edit doubts: [Doubt],
  retimed: [u32],
  bytes: [u8],
  shape: Shape<W>,
  member: Int,
) -> Span {
  claim if retimed.is_empty() { result.is_empty() }
  claim every street in retimed {
    if shape.streets_of(bytes, member).0 <= street < shape.streets_of(bytes, member).1 {
      is_doubted(doubts, result, member, shape.reach(bytes, street).column)
    }
  }

  var span = Span {}
  (first, end) = shape.streets_of(bytes, member)
  for street in retimed {
    if not (first <= street < end) { continue }
    column = shape.reach(bytes, street).column
    if column > member {
      doubts[column] = :new_street
      span.cover(column, column + 1)
    }
  }

  span
}

// Brings a member's shortcuts up to date, and returns whether any has changed. `own` has the
// columns that earlier members have affected, and `streets` those with a changed street.
inline fn Spread.visit(
  edit self,
  pager: Pager,
  edit cache: Cache,
  shape: Shape<W>,
  table: Table<W>,
  member: Int,
  own: Span,
  streets: Span,
) -> Bool {
  proved require is_in_hand(cache, shape, table) and 0 <= member < shape.members
  claim if succeeds {
    is_in_hand(cache, shape, table)
      and is_noted(old cache.bytes, cache.bytes, shape, table, member, old @moves, @moves)
  }

  claim if succeeds {
    @mail.is_without(old @mail, shape.depth_in(old cache.bytes, member))
  }

  // Nothing is stored while a column is in doubt, until its other candidates have been offered.
  claim before Spread.settle(_, _, _, _, _, _) {
    last Spread.weigh returned doubtful
      and (doubtful.is_empty() or Spread.reconsider(doubtful: doubtful) returned _)
  }

  @report.visited += 1
  span = @offer_news(pager, edit cache, shape, member, own, streets)
  doubtful = @weigh(cache.bytes, table, member, span)
  if not doubtful.is_empty() { @reconsider(pager, edit cache, shape, member, doubtful) }

  proof table_stays(old cache, cache, shape, table)
  @settle(edit cache.bytes, shape, table, member, span)
}

// Offers the ways that may have new times, and returns their columns together with `streets`.
inline fn Spread.offer_news(
  edit self,
  pager: Pager,
  edit cache: Cache,
  shape: Shape<W>,
  member: Int,
  own: Span,
  streets: Span,
) -> Span {
  spec own_depth = shape.depth_in(old cache.bytes, member)

  // Each notice is acted on before it's discarded.
  claim if succeeds {
    every notice in (old @mail).for_depth(own_depth) {
      Spread.offer_notice(notice: notice) returned _
    }
  }

  claim if succeeds {
    every Spread.offer_notice returned part { result.covers(part) }
  }

  claim if succeeds { result.covers(streets) and result.covers(own) }
  claim if succeeds {
    cache.extends(old cache) and @mail.is_without(old @mail, own_depth)
  }

  depth = shape.depth(cache.bytes, member)
  (first_link, end_link) = shape.links_of(cache.bytes, member)
  @examined.clear()
  @examined.grow_by(end_link - first_link, Span {})
  @examined.push(own)

  var span = streets
  if not own.is_empty() {
    @row.offer(pager, edit cache, Source<W> {
      shape,
      link: own_link<W>(),
      column: member,
      first: own.first,
      end: own.end,
    })

    span.cover(own.first, own.end)
  }

  for i in 0..@mail.at(depth).size {
    part = @offer_notice(pager, edit cache, @mail.at(depth)[i])
    span.cover(part.first, part.end)
  }

  @mail.discard(depth)
  span
}

// Returns the member's columns that the notice is about.
inline fn Spread.offer_notice(edit self, pager: Pager, edit cache: Cache, notice: Notice) -> Span {
  claim if succeeds { cache.extends(old cache) }

  lower = store.shape<W>(pager, edit cache, notice.group)
  @row.offer(pager, edit cache, Source<W> {
    shape: lower,
    link: notice.link,
    column: notice.column,
    first: notice.first,
    end: notice.end,
  })

  first = Int(@row.columns[lower.depth(cache.bytes, notice.first)])
  end = Int(@row.columns[lower.depth(cache.bytes, Int(notice.end) - 1)]) + 1
  @examined[notice.link] = Span { first, end }
  Span { first, end }
}

// Stores the best ways, and returns whether any is new.
inline fn Spread.settle(
  edit self,
  edit bytes: [u8],
  shape: Shape<W>,
  table: Table<W>,
  member: Int,
  span: Span,
) -> Bool {
  require span.is_empty() or (member < span.first and span.end <= shape.columns)
  proved require table.is_for(shape) and 0 <= member < shape.members <= shape.columns
  claim is_noted(old bytes, bytes, shape, table, member, old @moves, @moves)

  // Each column of the span now has the best ways that were found for it.
  claim every column in span.first..span.end {
    has_best(bytes, table, member, column, (old @row).best)
  }

  var is_dirty = false
  proof records.ways_have_their_own_places(shape, table, member)
  for column in span.first..span.end {
    invariant every way in 0..2 * table.shortcuts {
      table.place(:up, member, span.first) <= way < table.place(:up, member, column)
        or table.place(:down, member, span.first) <= way < table.place(:down, member, column)
        or table.stored(bytes, way) == table.stored(old bytes, way)
    }

    invariant every each: Int {
      @moves.has(each)
        == ((old @moves).has(each) or has_new_time(old bytes, bytes, table, member, each))
    }

    invariant @row.best.size == (old @row).best.size
      and every slot in max(2 * column, 0)..@row.best.size {
        @row.best[slot] == (old @row).best[slot]
      }

    up = store_way(
      edit bytes,
      table,
      table.way(:up, member, column),
      @row.collect(slot_of(column, :up)),
    )
    down = store_way(
      edit bytes,
      table,
      table.way(:down, member, column),
      @row.collect(slot_of(column, :down)),
    )
    (is_new, is_retimed) = (up.is_new | down.is_new, up.has_new_time | down.has_new_time)
    is_dirty |= is_new
    @report.recomputed += Int(is_new | (replace(edit @doubts[column], :settled) is :new_street))
    @report.changed += Int(is_retimed)
    @moves.note(column, is_retimed)
  }

  prove every other in 0..Int(shape.members) {
    other == member or same_ways(old bytes, bytes, table, other)
  } by {
    records.ways_have_their_own_places(shape, table, other)
  }

  is_dirty
}

spec fn has_best<W: Width>(
  bytes: [u8],
  table: Table<W>,
  member: Int,
  column: Int,
  best: [W.Key],
) -> Bool {
  0 <= column
    and 2 * column + 1 < best.size
    and table.stored(bytes, table.place(:up, member, column)) == parts<W>(best[2 * column])
    and table.stored(bytes, table.place(:down, member, column)) == parts<W>(best[2 * column + 1])
}

data Difference { is_new: Bool, has_new_time: Bool }

inline fn store_way<W: Width>(
  edit bytes: [u8],
  table: Table<W>,
  way: Int,
  key: W.Key,
) -> Difference {
  proved require 0 <= way < 2 * table.shortcuts and parts<W>(key).0 <= W.blocked
  claim table.stored(bytes, way) == parts<W>(key)
  claim every other in 0..2 * table.shortcuts {
    other == way or table.stored(bytes, other) == table.stored(old bytes, other)
  }

  claim result.is_new == (table.stored(bytes, way) != table.stored(old bytes, way))
  claim result.has_new_time == (table.stored(bytes, way).0 != table.stored(old bytes, way).0)

  before = table.key(bytes, way)
  table.set_key(edit bytes, way, key)
  Difference { is_new: key != before, has_new_time: W.time_of(key) != W.time_of(before) }
}
