import system { FakeDisk }
import ./harness
import /src/samples { Road }

with Fs, Disk, FileInfo, FileControl = FakeDisk.new()

fn expect_matches_model(map: Str, stride: Int = 1) {
  harness.build("db", map)
  harness.expect_quickest_routes("db", map, stride)
}

test "routes match a plain search" (roads: List<Road>) {
  expect_matches_model(samples.map_text(roads))
}

test "routes match a plain search on a map of many pages" {
  expect_matches_model(samples.grid_text(12), stride: 29)
}

test "streets that take no time put no loop in a route" {
  lines = samples.grid_text(6).lines().map(line => "{line.cut_last(' ').0} 0")
  expect_matches_model(lines.join("\n"))
}

test "a route may take longer than 32 bits can count" {
  lines = List.filled_by(20, i => "s{i} j{i} -> j{i + 1} 999999999")
  expect_matches_model(lines.join("\n"))
}
