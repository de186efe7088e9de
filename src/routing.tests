import system { FakeDisk }
import ./harness
import ./samples { Road }

with Fs, Disk, FileInfo, FileControl = FakeDisk.new()

fn expect_matches_model(map: Str, stride: Int = 1, is_wide: Bool = false) {
  harness.build("db", map, is_wide)
  harness.expect_quickest_routes("db", map, stride)
}

test "routes match a plain search" (roads: List<Road>, is_wide: Bool) {
  expect_matches_model(samples.map_text(roads), is_wide: is_wide)
}

test "routes match a plain search on a map of many pages" {
  expect_matches_model(samples.grid_text(12), stride: 29)
}

test "streets that take no time put no loop in a route" {
  lines = samples.grid_text(6).lines().map(line => "{line.cut_last(' ').0} 0")
  expect_matches_model(lines.join("\n"))
}

test "a route may take longer than 32 bits can count" {
  lines = List.filled_by(20, i => "s{i} j{i} -> j{i + 1} 999999999")
  expect_matches_model(lines.join("\n"))
}

test "routes match a plain search on a patchy grid" (seed: u32, side: samples.Side, is_wide: Bool) {
  expect_matches_model(samples.patchy_text(side, seed), stride: 70, is_wide: is_wide)
}

test "routes match a plain search where a cut needs several groups" {
  set_time_limit(120s)
  expect_matches_model(samples.grid_text(20), stride: 199)
}

test "a narrow store may have a route that takes all of its seconds" {
  expect_matches_model("a a <-> b 999999999\nb b <-> c 999999999\nc c <-> d 147483648")
}
