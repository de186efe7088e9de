// Improves a climb's labels by one group's shortcuts.
import ./readings { Rows, is_improved, time_in }
import ./records { Direction, Shape, Table }
import ./widths { Width, consider, load }

// Follows the shortcuts of the members from `first` on. `step` goes in each label that they
// improve.
pub inline fn follow<W: Width>(
  bytes: [u8],
  shape: Shape<W>,
  table: Table<W>,
  direction: Direction,
  deepest: Int,
  first: Size,
  step: Int,
  edit labels: [W.Key],
) {
  spec rows = Rows<W> { bytes, shape, table, direction, deepest, first }
  proved require first < shape.members
  claim if rows.are_sound() and are_capped<W>(old labels) {
    rows.are_followed(labels, shape.members, shape.columns)
      and is_improved<W>(old labels, labels, deepest - first)
  }

  if W.word == 4 and shape.columns > 8 {
    follow_in_lanes(bytes, shape, table, direction, deepest, first, step, edit labels)
  } else {
    follow_each(bytes, shape, table, direction, deepest, first, step, edit labels)
  }
}

inline fn improve<W: Width>(edit labels: [W.Key], depth: Int, time: Int, step: Int) {
  claim 0 <= depth < labels.size and labels.size == old labels.size
  claim every each in 0..labels.size {
    time_in<W>(labels, each)
      == if each == depth {
        min(time_in<W>(old labels, each), time)
      } else {
        time_in<W>(old labels, each)
      }
  }

  consider<W>(edit labels[depth], time, step)
}

inline fn follow_each<W: Width>(
  bytes: [u8],
  shape: Shape<W>,
  table: Table<W>,
  direction: Direction,
  deepest: Int,
  first: Size,
  step: Int,
  edit labels: [W.Key],
) {
  spec rows = Rows<W> { bytes, shape, table, direction, deepest, first }
  spec is_sound = rows.are_sound() and are_capped<W>(old labels)
  claim if is_sound {
    rows.are_followed(labels, shape.members, shape.columns)
      and is_improved<W>(old labels, labels, deepest - first)
  }

  for member in first..Int(shape.members) {
    invariant if is_sound {
      rows.are_followed(labels, member, shape.columns)
        and is_improved<W>(old labels, labels, deepest - first)
    }

    spec before = labels
    (so_far, start) = (W.time_of(labels[deepest - member]), table.way(direction, member, 0))
    for column in member + 1..Int(shape.columns) {
      invariant if is_sound { is_improved<W>(before, labels, deepest - member - 1) }
      invariant if is_sound {
        every done in member + 1..column { rows.is_followed(labels, member, done) }
      }

      improve<W>(
        edit labels,
        shape.depth(bytes, column),
        so_far + table.time(bytes, start + column),
        step,
      )
    }
  }
}

spec fn are_capped<W: Width>(labels: [W.Key]) -> Bool {
  every depth in 0..labels.size { 0 <= time_in<W>(labels, depth) <= W.blocked }
}

// Does as `follow_each` does, with narrow times. The lanes outside a member's shortcuts hold other
// bytes, whose sums may wrap and aren't used.
simd fn follow_in_lanes<W: Width>(
  bytes: [u8],
  shape: Shape<W>,
  table: Table<W>,
  direction: Direction,
  deepest: Int,
  first: Size,
  step: Int,
  edit labels: [W.Key],
) {
  spec rows = Rows<W> { bytes, shape, table, direction, deepest, first }
  spec is_sound = rows.are_sound() and are_capped<W>(old labels)
  proved require W.word == 4 and first < shape.members
  claim if is_sound {
    rows.are_followed(labels, shape.members, shape.columns)
      and is_improved<W>(old labels, labels, deepest - first)
  }

  members = Int(shape.members)
  for at in table.time_at(table.way(direction, first, first + 1))..table.time_at(
    table.way(direction, members, members + 1)
  ) by 64 {
    bytes.prefetch(at)
  }

  var so_far = [u32(0); 16], starts = [0; 16], least = [u32(W.blocked); 16]
  for member in first..members {
    invariant member <= max(first, 16)
    invariant if is_sound { is_improved<W>(old labels, labels, deepest - first) }
    invariant every done in first..member {
      so_far[done] == time_in<W>(labels, deepest - done)
        and starts[done] == table.place(direction, done, 0)
    }

    invariant if is_sound { rows.are_followed(labels, members, member) }
    invariant if is_sound {
      every done in first..member {
        every lane in member..min(members, 16) {
          least[lane] <= so_far[done] + rows.time(done, lane)
        }
      }
    }

    improve<W>(edit labels, deepest - member, least[member], step)
    (so_far[member], starts[member]) =
      (u32(W.time_of(labels[deepest - member])), table.way(direction, member, 0))
    lower_each(bytes, table, starts[member], so_far[member], edit least)
  }

  var column = members
  while column < shape.columns {
    invariant column >= members
    invariant if is_sound {
      every member in first..members { so_far[member] == time_in<W>(labels, deepest - member) }
    }

    invariant if is_sound { rows.are_followed(labels, members, column) }

    count = min(Int(shape.columns) - column, 16)
    var times = [u32(W.blocked); 16]
    for member in first..members {
      invariant if is_sound {
        every done in first..member {
          every lane in 0..count { times[lane] <= so_far[done] + rows.time(done, column + lane) }
        }
      }

      lower_each(bytes, table, starts[member] + column, so_far[member], edit times)
    }

    spec before = labels
    depths = shape.depths(bytes, column, column + count)
    for lane in 0..count {
      invariant if is_sound { is_improved<W>(before, labels, deepest - members) }
      invariant if is_sound { rows.are_followed(labels, members, column + lane) }

      improve<W>(edit labels, load(depths, lane * W.small, W.small), times[lane], step)
    }

    column += count
  }
}

inline fn lower_each<W: Width>(
  bytes: [u8],
  table: Table<W>,
  way: Int,
  so_far: u32,
  edit least: [u32; 16],
) {
  proved require W.word == 4
  claim every lane in 0..16 {
    least[lane] <= min((old least)[lane], so_far + table.stored(bytes, way + lane).0)
  }

  times = table.lanes(bytes, way)
  for lane in 0..16 {
    least[lane] = min(least[lane], times.load_le32(4 * lane) +% so_far)
  }
}
