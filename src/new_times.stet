// For claims: how a group's table differs from what it was.
part of spreading

// Whether either way of a shortcut takes a different time than it did.
spec fn has_new_time<W: Width>(
  before: [u8],
  now: [u8],
  table: Table<W>,
  member: Int,
  column: Int,
) -> Bool {
  member < column < table.columns
    and (table.seconds(now, :up, member, column) != table.seconds(before, :up, member, column)
      or table.seconds(now, :down, member, column) != table.seconds(before, :down, member, column))
}

// Whether any of the first members has a shortcut to this column with a new time.
spec fn has_moved<W: Width>(
  before: [u8],
  now: [u8],
  table: Table<W>,
  members: Int,
  column: Int,
) -> Bool {
  any member in 0..members { has_new_time(before, now, table, member, column) }
}

spec fn same_ways<W: Width>(before: [u8], now: [u8], table: Table<W>, member: Int) -> Bool {
  every column in member + 1..Int(table.columns) {
    every direction: Direction {
      way = table.place(direction, member, column)
      table.stored(now, way) == table.stored(before, way)
    }
  }
}

spec fn is_in_hand<W: Width>(cache: Cache, shape: Shape<W>, table: Table<W>) -> Bool {
  table.is_for(shape)
    and shape.members <= shape.columns
    and table.at + table.size() <= cache.firm_end()
}

proof fn table_stays<W: Width>(before: Cache, now: Cache, shape: Shape<W>, table: Table<W>) {
  require is_in_hand(before, shape, table), now.extends(before)

  claim every member in 0..Int(shape.members) {
    same_ways(before.bytes, now.bytes, table, member)
  } by {
    records.ways_have_their_own_places(shape, table, member)
  }
}

// Only this member's ways have changed, and just the columns with a new time have been noted.
spec fn is_noted<W: Width>(
  before: [u8],
  now: [u8],
  shape: Shape<W>,
  table: Table<W>,
  member: Int,
  earlier: Moves,
  moves: Moves,
) -> Bool {
  (every other in 0..Int(shape.members) { other == member or same_ways(before, now, table, other) })
    and every column: Int {
      moves.has(column) == (earlier.has(column) or has_new_time(before, now, table, member, column))
    }
}

proof fn moves_add_up<W: Width>(
  before: [u8],
  earlier: [u8],
  now: [u8],
  table: Table<W>,
  member: Size,
) {
  require same_ways(before, earlier, table, member)
  require every done in 0..member { same_ways(earlier, now, table, done) }

  claim every column: Int {
    has_moved(before, now, table, member + 1, column)
      == (has_moved(before, earlier, table, member, column)
        or has_new_time(earlier, now, table, member, column))
  }
}
