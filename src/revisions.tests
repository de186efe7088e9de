import system { FakeDisk }
import ./harness
import ./opening
import ./samples

with Fs, Disk, FileInfo, FileControl = FakeDisk.new()

fn changes_for(text: Str) -> List<Change> {
  roads = opening.to_read("db")
  retime(roads, changes.parse(roads, text)).changes
}

test "a mistake in a long file is reported with its line" {
  harness.build("db", "s a -> b 1")
  lines = "s 5\n".repeat(3000)
  expect changes_for("{lines}t 5\n{lines}s") fails road_map.BadLine {
    number: 3001,
    problem: :unknown_street,
    name: "t",
  }
}

// A line for each street of a map. There are enough of the grid's to be shared between cores.
fn line_for_each(map: Str, times: fn(Str) -> Text) -> Text {
  map.lines().map(line => "{line.cut(' ').0} {times(line.cut_last(' ').1 else "")}\n").join("")
}

test "in a long file, each street is changed once, or not at all if it's changed back" {
  map = samples.grid_text(20)
  harness.build("db", map, is_wide: each(false, true))
  (closed, back) = (line_for_each(map, _ => "closed"), line_for_each(map, time => time))
  expect changes_for("{closed}{back}") == []
  expect changes_for("{back}{closed}") == changes_for(closed)
  expect changes_for(closed).size == map.lines().size
}
