// Weighs the ways that have been offered again against those that are stored.
part of spreading

// What a shortcut's way comes to, given the best of the ways that have been offered again.
type Verdict = take_offer | keep | look_again

inline fn judge<K: Ordered>(stored: K, offer: K, was_offered_again: Bool) -> Verdict {
  // The other candidates were no better than the stored way, so they're looked at again just when
  // that has got worse and no offer makes up for it.
  claim (result is :look_again) == (was_offered_again and not (offer <= stored))

  // A way is kept only if its own time hasn't been touched, and no offer is as good.
  claim (result is :keep) == (not was_offered_again and not (offer <= stored))

  if offer <= stored { :take_offer } else if was_offered_again { :look_again } else { :keep }
}

// A shortcut's candidates were `before` and are `now`, and only those that are offered `again` have
// changed. Unless the verdict is to look again, it picks the best of all of them.
pub proof fn verdict_finds_the_best(
  before: [u64],
  now: [u64],
  again: [Bool],
  stored: Size,
  offer: Size,
) {
  require before.size == now.size == again.size, stored < now.size, offer < now.size, again[offer]
  require every i in 0..now.size {
    before[stored] <= before[i]
      and if again[i] { now[offer] <= now[i] } else { now[i] == before[i] }
  }

  claim match judge(before[stored], now[offer], again[stored]) {
    :take_offer => every key in now { now[offer] <= key }
    :keep => now[stored] == before[stored] and every key in now { now[stored] <= key }
    :look_again => true
  }
}

// Compares the offers with what's stored, and returns the columns that are in doubt.
inline fn Spread.weigh(edit self, bytes: [u8], table: Table<W>, member: Int, span: Span) -> Span {
  // Each column is either among those, or has had both its ways decided.
  claim every column in span.first..span.end {
    if @doubts.get(column) == Doubt.settled {
      is_decided<W>(
        (old @row).best,
        @row.best,
        @examined,
        column,
        :up,
        table.stored(bytes, table.place(:up, member, column)),
      )
        and is_decided<W>(
          (old @row).best,
          @row.best,
          @examined,
          column,
          :down,
          table.stored(bytes, table.place(:down, member, column)),
        )
    } else {
      result.has(column)
    }
  }

  var doubtful = Span {}
  for column in span.first..span.end {
    invariant every done in span.first..column {
      if @doubts.get(done) == Doubt.settled {
        is_decided<W>(
          (old @row).best,
          @row.best,
          @examined,
          done,
          :up,
          table.stored(bytes, table.place(:up, member, done)),
        )
          and is_decided<W>(
            (old @row).best,
            @row.best,
            @examined,
            done,
            :down,
            table.stored(bytes, table.place(:down, member, done)),
          )
      } else {
        doubtful.has(done)
      }
    }

    invariant @row.best.size == (old @row).best.size
      and every slot in max(2 * column, 0)..@row.best.size {
        @row.best[slot] == (old @row).best[slot]
      }

    if @doubts[column] is :settled {
      @weigh_way(column, :up, table.key(bytes, table.way(:up, member, column)))
      @weigh_way(column, :down, table.key(bytes, table.way(:down, member, column)))
    }

    if @doubts[column] is not :settled { doubtful.cover(column, column + 1) }
  }

  doubtful
}

// `best` has the better of the offer and the stored way, and not a stored way that's out of date.
spec fn is_decided<W: Width>(
  offers: [W.Key],
  best: [W.Key],
  examined: [Span],
  column: Int,
  direction: Direction,
  stored: (Int, Int),
) -> Bool {
  slot = 2 * column + Int(direction)
  0 <= slot < best.size == offers.size
    and if is_no_worse(parts<W>(offers[slot]), stored) {
      best[slot] == offers[slot]
    } else {
      parts<W>(best[slot]) == stored and not goes_by_examined_link<W>(examined, column, stored.1)
    }
}

spec fn goes_by_examined_link<W: Width>(examined: [Span], column: Int, via: Int) -> Bool {
  link = (via - vias.junction_number<W>(0, 0)).floor_div(hierarchy.max_members)
  link >= 0 and examined.get(min(link, examined.size - 1)) is some(span) and span.has(column)
}

inline fn Spread.weigh_way(edit self, column: Int, direction: Direction, stored: W.Key) {
  claim @doubts.get(column) == Doubt.undermined
    or is_decided<W>((old @row).best, @row.best, @examined, column, direction, parts<W>(stored))
  claim @doubts == old @doubts
    or (0 <= column < @doubts.size == old @doubts.size
      and @doubts == (old @doubts).with_item_at(column, :undermined))
  claim @row.best.size == (old @row).best.size and every slot in 0..@row.best.size {
    slot == 2 * column + Int(direction) or @row.best[slot] == (old @row).best[slot]
  }

  slot = slot_of(column, direction)
  was_offered_again = vias.via_of<W>(W.tie_of(stored)) is :junction(link, _)
    and span_for(@examined, link).first <= column < span_for(@examined, link).end
  match judge(stored, @row.best[slot], was_offered_again) {
    :take_offer => {}
    :keep => @row.offer_way(slot, W.time_of(stored), W.tie_of(stored))
    :look_again => @doubts[column] = :undermined
  }
}

inline fn span_for(examined: [Span], link: Int) -> Span { examined[min(link, examined.size - 1)] }

// Drops the columns at either end of a source that aren't in doubt.
inline fn narrowed<W: Width>(
  doubts: [Doubt],
  columns: [u32],
  bytes: [u8],
  source: Source<W>,
) -> Source<W> {
  claim result == Source<W> { ..source, first: result.first, end: result.end }
  claim every far in source.first..source.end {
    result.first <= far < result.end or is_settled(doubts, columns, bytes, source.shape, far)
  }

  var (first, end) = (source.first, source.end)
  while first < end and is_settled(doubts, columns, bytes, source.shape, first) { first += 1 }
  while first < end and is_settled(doubts, columns, bytes, source.shape, end - 1) { end -= 1 }
  Source<W> { ..source, first, end }
}

inline fn is_settled<W: Width>(
  doubts: [Doubt],
  columns: [u32],
  bytes: [u8],
  lower: Shape<W>,
  far: Int,
) -> Bool {
  doubts[columns[lower.depth(bytes, far)]] is :settled
}

// Offers the rest of the candidates for the columns that are in doubt.
inline fn Spread.reconsider(
  edit self,
  pager: Pager,
  edit cache: Cache,
  shape: Shape<W>,
  member: Int,
  doubtful: Span,
) {
  claim if succeeds { cache.extends(old cache) }

  ways.each_source(
    pager,
    edit cache,
    shape,
    member,
    link => {
      done = span_for(@examined, link)
      doubtful.first < done.first or done.end < doubtful.end
    },
    (edit pages, source) => {
      part = narrowed(@doubts, @row.columns, pages.bytes, source)
      if part.first < part.end { @row.offer(pager, edit pages, part) }
    },
  )

  (first, end) = shape.streets_of(cache.bytes, member)
  for street in first..end {
    invariant cache.extends(old cache)

    if @doubts[shape.reach(cache.bytes, street).column] is not :settled {
      @row.offer_street(pager, edit cache, shape, street)
    }
  }
}
