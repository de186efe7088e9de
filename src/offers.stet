// Offers a junction the ways that go through one lower group.
import ./records { Direction, Shape, Table }
import ./vias { Via }
import ./widths { Width, consider, is_no_worse, load, number_at, parts }

// The ways through a lower group, from the junction in its `column` to those in `first..end`. The
// group is that junction's link with this number.
pub data Source<W: Width> { shape: Shape<W>, link: Size, column: Int, first: Int, end: Int }

// A source with all that's needed to read its ways. columns[depth] is the column that has that
// depth in the junction's own group.
pub spec data Offers<W: Width> {
  bytes: List<u8>,
  source: Source<W>,
  table: Table<W>,
  columns: List<u32>,
}

// A way goes down to a member, and then up from it.
pub spec fn Offers.halves(self, direction: Direction, member: Int, far: Int) -> (Int, Int) {
  (from, to) = if direction is :up { (@source.column, far) } else { (far, @source.column) }
  (@table.seconds(@bytes, :down, member, from), @table.seconds(@bytes, :up, member, to))
}

// Its time is the sum of those two halves.
pub spec fn Offers.way(self, direction: Direction, member: Int, far: Int) -> (Int, Int) {
  (down, up) = @halves(direction, member, far)
  (down + up, vias.junction_number<W>(@source.link, member))
}

// Which of the junction's best ways it competes with.
pub spec fn Offers.slot(self, direction: Direction, far: Int) -> Int {
  2 * (@columns.get(@source.shape.depth_in(@bytes, far)) else 0) + Int(direction)
}

// No half takes longer than `blocked`, as `Table.set_key` requires of all that it stores.
pub spec fn Offers.are_in_range(self, members: Int) -> Bool {
  every member in 0..members {
    every far in @source.first..@source.end {
      every direction: Direction {
        @halves(direction, member, far).0 <= W.blocked
          and @halves(direction, member, far).1 <= W.blocked
      }
    }
  }
}

// No way through these members, to a column below `end`, is better than what `best` has.
pub spec fn Offers.are_met(self, best: [W.Key], members: Int, end: Int) -> Bool {
  every member in 0..members { @are_met_through(best, member, end) }
}

pub spec fn Offers.are_met_through(self, best: [W.Key], member: Int, end: Int) -> Bool {
  every far in @source.first..end {
    @is_met(best, :up, member, far) and @is_met(best, :down, member, far)
  }
}

pub spec fn Offers.is_met(
  self,
  best: [W.Key],
  direction: Direction,
  member: Int,
  far: Int,
) -> Bool {
  slot = @slot(direction, far)
  slot < best.size and is_no_worse(parts<W>(best[slot]), @way(direction, member, far))
}

// Each slot has the way that it had, or a better one that was offered for it.
pub spec fn Offers.explain(self, before: [W.Key], after: [W.Key], members: Int) -> Bool {
  after.size == before.size and every slot in 0..after.size {
    is_no_worse(parts<W>(after[slot]), parts<W>(before[slot]))
      and (parts<W>(after[slot]) == parts<W>(before[slot])
        or @include(slot, parts<W>(after[slot]), members))
  }
}

pub spec fn Offers.include(self, slot: Int, way: (Int, Int), members: Int) -> Bool {
  opaque

  claim if result { way.1 > 0 }

  any member in 0..members {
    any far in @source.first..@source.end {
      any direction: Direction {
        slot == @slot(direction, far) and way == @way(direction, member, far)
      }
    }
  }
}

proof fn is_offered<W: Width>(
  offers: Offers<W>,
  members: Int,
  direction: Direction,
  member: Int,
  far: Int,
) {
  claim if 0 <= member < members and offers.source.first <= far < offers.source.end {
    offers.include(offers.slot(direction, far), offers.way(direction, member, far), members)
  }
}

// `members` is how many of the source's members are below the junction.
pub inline fn offer_all<W: Width>(
  bytes: [u8],
  source: Source<W>,
  table: Table<W>,
  members: Int,
  columns: [u32],
  edit best: [W.Key],
) {
  spec offers = Offers<W> { bytes, source, table, columns }

  // Each slot ends up with the best of what it had and what was offered for it.
  claim if offers.are_in_range(members) and are_capped<W>(old best) {
    offers.are_met(best, members, source.end) and offers.explain(old best, best, members)
  }

  claim if are_capped<W>(old best) { are_capped<W>(best) }

  // A closed half closes the whole: a way that's taken is under `blocked`, and so is each half.
  claim if offers.are_in_range(members) and are_capped<W>(old best) {
    every slot in 0..best.size {
      parts<W>(best[slot]) == parts<W>((old best)[slot]) or parts<W>(best[slot]).0 < W.blocked
    }
  }

  if W.word == 4 and members > 1 and source.end - source.first > 2 {
    offer_in_lanes(bytes, source, table, members, columns, edit best)
  } else {
    for member in 0..members {
      invariant offers.are_met(best, member, source.end)

      offer_member(bytes, source, table, member, proof_only(members), columns, edit best)
    }
  }
}

// No way is worse than having none. So one with a closed half, whose time is `blocked` or more, is
// never among them.
pub spec fn are_capped<W: Width>(best: [W.Key]) -> Bool {
  every slot in 0..best.size { is_no_worse(parts<W>(best[slot]), (W.blocked, 0)) }
}

inline fn offer_member<W: Width>(
  bytes: [u8],
  source: Source<W>,
  table: Table<W>,
  member: Int,
  members: ProofOnly<Int>,
  columns: [u32],
  edit best: [W.Key],
) {
  spec offers = Offers<W> { bytes, source, table, columns }
  proved require 0 <= member < members
  claim offers.are_met_through(best, member, source.end), offers.explain(old best, best, members)

  via = Via.junction(source.link, member).number<W>()
  (up, down) = (table.way(:up, member, 0), table.way(:down, member, 0))
  (back, there) = (table.time(bytes, up + source.column), table.time(bytes, down + source.column))
  for far in source.first..source.end {
    invariant offers.are_met_through(best, member, far)
    invariant offers.explain(old best, best, members)

    proof is_offered(offers, members, :up, member, far)
    proof is_offered(offers, members, :down, member, far)
    column = columns[source.shape.depth(bytes, far)]
    consider_both<W>(
      edit best,
      column,
      (there + table.time(bytes, up + far), via),
      (table.time(bytes, down + far) + back, via),
    )
  }
}

inline fn consider_both<W: Width>(
  edit best: [W.Key],
  column: u32,
  up: (Int, Int),
  down: (Int, Int),
) {
  spec slot = 2 * Int(column)
  claim best.size == old best.size and slot + 1 < best.size
  claim is_no_worse(parts<W>(best[slot]), up) and is_no_worse(parts<W>(best[slot + 1]), down)
  claim every i in 0..best.size {
    is_no_worse(parts<W>(best[i]), parts<W>((old best)[i]))
      and (parts<W>(best[i]) == parts<W>((old best)[i])
        or (i == slot and parts<W>(best[i]) == up)
        or (i == slot + 1 and parts<W>(best[i]) == down))
  }

  edit pair = best.chunk(column, 2)
  consider<W>(edit pair[0], up.0, up.1)
  consider<W>(edit pair[1], down.0, down.1)
}

// The least time so far for each of 16 columns, and the first member that gave it.
data Lanes { times: [u32; 16], members: [u32; 16] = [0; 16] }

// A lane has the best way through these members to the column `far`, or is still blocked.
spec fn Offers.is_least(
  self,
  direction: Direction,
  members: Int,
  far: Int,
  time: Int,
  whose: Int,
) -> Bool {
  way = (time, vias.junction_number<W>(@source.link, whose))
  (every member in 0..members { is_no_worse(way, @way(direction, member, far)) })
    and ((time == W.blocked and whose == 0)
      or (whose < members and way == @way(direction, whose, far)))
}

// Does as `offer_member` does for each member, with narrow times. The lanes past the end hold other
// bytes, whose sums may wrap and aren't used.
simd fn offer_in_lanes<W: Width>(
  bytes: [u8],
  source: Source<W>,
  table: Table<W>,
  members: Int,
  columns: [u32],
  edit best: [W.Key],
) {
  spec offers = Offers<W> { bytes, source, table, columns }
  spec is_sound = offers.are_in_range(members) and are_capped<W>(old best)
  proved require W.word == 4 and members > 0
  claim if is_sound {
    offers.are_met(best, members, source.end) and offers.explain(old best, best, members)
  }

  claim if are_capped<W>(old best) { are_capped<W>(best) }

  via = Via.junction(source.link, 0).number<W>()
  var first = source.first
  while first < source.end {
    invariant if is_sound { offers.are_met(best, members, first) }

    (ups, downs) = least_in_lanes(bytes, source, table, members, proof_only(columns), first)
    count = min(source.end - first, 16)
    depths = source.shape.depths(bytes, first, first + count)
    for lane in 0..count {
      invariant if is_sound { offers.are_met(best, members, first + lane) }

      column = columns[load(depths, lane * W.small, W.small)]
      prove number_at(depths, lane * W.small, W.small) == source.shape.depth_in(bytes, first + lane)
      prove if is_sound {
        offers.is_least(:up, members, first + lane, ups.times[lane], ups.members[lane])
      }

      prove if is_sound {
        offers.is_least(:down, members, first + lane, downs.times[lane], downs.members[lane])
      }

      proof is_offered(offers, members, :up, ups.members[lane], first + lane)
      proof is_offered(offers, members, :down, downs.members[lane], first + lane)
      consider_both<W>(
        edit best,
        column,
        (ups.times[lane], via + ups.members[lane]),
        (downs.times[lane], via + downs.members[lane]),
      )
    }

    first += count
  }
}

// Returns the best ways up to the columns from `first` on, and the best ways back.
inline fn least_in_lanes<W: Width>(
  bytes: [u8],
  source: Source<W>,
  table: Table<W>,
  members: Int,
  columns: ProofOnly<List<u32>>,
  first: Int,
) -> (Lanes, Lanes) {
  spec offers = Offers<W> { bytes, source, table, columns }
  spec count = if offers.are_in_range(members) { min(source.end - first, 16) } else { 0 }
  proved require W.word == 4 and members > 0 and first >= source.first
  claim every lane in 0..count {
    offers.is_least(:up, members, first + lane, result.0.times[lane], result.0.members[lane])
  }

  claim every lane in 0..count {
    offers.is_least(:down, members, first + lane, result.1.times[lane], result.1.members[lane])
  }

  var ups = Lanes { times: [u32(W.blocked); 16] }, downs = Lanes { times: [u32(W.blocked); 16] }
  for member in 0..members {
    invariant every lane in 0..count {
      offers.is_least(:up, member, first + lane, ups.times[lane], ups.members[lane])
    }

    invariant every lane in 0..count {
      offers.is_least(:down, member, first + lane, downs.times[lane], downs.members[lane])
    }

    (up, down) = (table.way(:up, member, 0), table.way(:down, member, 0))
    back = u32(table.time(bytes, up + source.column))
    there = u32(table.time(bytes, down + source.column))
    prove every lane in 0..count {
      offers.halves(:up, member, first + lane)
          == (Int(there), table.stored(bytes, up + first + lane).0)
        and offers.halves(:down, member, first + lane)
          == (table.stored(bytes, down + first + lane).0, Int(back))
    }

    ups.keep_least(table.lanes(bytes, up + first), there, u32(member))
    downs.keep_least(table.lanes(bytes, down + first), back, u32(member))
  }

  (ups, downs)
}

inline fn Lanes.keep_least(edit self, times: [u8], lead: u32, member: u32) {
  require times.size == 64

  claim every lane in 0..16 {
    time = Int(times.load_le32(4 * lane)) + lead
    if time < (old @times)[lane] {
      @times[lane] == time and @members[lane] == member
    } else {
      time >= 1 << 32
        or (@times[lane] == (old @times)[lane] and @members[lane] == (old @members)[lane])
    }
  }

  for lane in 0..16 {
    time = times.load_le32(4 * lane) +% lead
    @members[lane] = if time < @times[lane] { member } else { @members[lane] }
    @times[lane] = min(time, @times[lane])
  }
}
