import system { FakeDisk }
import ./harness
import ./mistakes
import ./opening
import ./samples

with Fs, Disk, FileInfo, FileControl = FakeDisk.new()

fn changes_for(text: Str) -> List<Change> {
  roads = opening.to_read("db")
  retime(roads, changes.parse(roads, text)).changes
}

test "a mistake in a long file is reported with its line" {
  harness.build("db", "s a -> b 1")
  lines = "s 5\n".repeat(3000)
  expect changes_for("{lines}t 5\n{lines}s") fails mistakes.BadLine {
    number: 3001,
    problem: :unknown_street,
    name: "t",
  }
}

// A line for each street of a map. There are enough of the grid's to be shared between cores.
fn line_for_each(map: Str, times: fn(Str) -> Text) -> Text {
  map.lines().map(line => "{line.cut(' ').0} {times(line.cut_last(' ').1 else "")}\n").join("")
}

test "in a long file, each street is changed once, or not at all if it's changed back" {
  map = samples.grid_text(20)
  harness.build("db", map, is_wide: each(false, true))
  (closed, back) = (line_for_each(map, _ => "closed"), line_for_each(map, time => time))
  expect changes_for("{closed}{back}") == []
  expect changes_for("{back}{closed}") == changes_for(closed)
  expect changes_for(closed).size == map.lines().size
}

test "in a long file, each delay is added to what the earlier lines left" {
  map = samples.grid_text(20)
  harness.build("db", map, is_wide: each(false, true))
  summed = line_for_each(map, time => "{(time.to_int() else panic("none is closed")) + 13}")
  expect changes_for(["+10", "-7", "+10"].map(delay => line_for_each(map, _ => delay)).join(""))
    == changes_for(summed)
}

test "of many lines that go out of range, the first is reported, before any later mistake" {
  map = samples.grid_text(20)
  harness.build("db", map)
  (zeros, wrong) = (line_for_each(map, _ => "0"), line_for_each(map, _ => "-1"))
  name = each("e0,0", "s9,9", "e18,19")
  expect changes_for("{zeros}\n{name} -1\n{wrong}{zeros}canal 5") fails mistakes.BadLine {
    number: 762,
    problem: :out_of_range,
    name,
  }

  expect changes_for("{zeros}\ncanal 5\n{zeros}{wrong}") fails mistakes.BadLine {
    number: 762,
    problem: :unknown_street,
    name: "canal",
  }
}

test "a long file may be all for one street" {
  harness.build("db", "s a -> b 1")
  expect changes_for("s +1\n".repeat(3000)) == changes_for("s 3001")
}
