import system { FakeDisk }
import ./harness
import ./opening
import ./samples { Road }

with Fs, Disk, FileInfo, FileControl = FakeDisk.new()

fn expect_lines_back(map: Str, is_wide: Bool) {
  harness.build("db", map, is_wide)
  var roads = opening.to_read("db")
  for line in map.lines() {
    var words = line.words().list()
    if words[2] == "<->" and words.size == 5 { words.push(words[4]) }
    place = named(edit roads, words[0])
    (ends, times) = (place.ends(edit roads), place.times(roads.pager, edit roads.cache))
    expect map_line(words[0], ends, times).utf8_lossy() == "{words.join(" ")}\n"
  }
}

test "each street of a small map reads back as its line" (roads: List<Road>, is_wide: Bool) {
  expect_lines_back(samples.map_text(roads), is_wide)
}

test "so does each of a patchy grid" (seed: u32, side: samples.Side, is_wide: Bool) {
  expect_lines_back(samples.patchy_text(side, seed), is_wide)
}
