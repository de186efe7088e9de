import system { FakeDisk }
import ./harness
import ./plain_hierarchy as plain
import ./road_map
import ./samples { Road }
import ./store { Store }

with Fs, Disk, FileInfo, FileControl = FakeDisk.new()

fn expect_reads_back(text: Str, is_wide: Bool = false) {
  harness.build("db", text, is_wide)
  harness.expect_plain_contents("db", plain.build(road_map.parse(text)))
  var roads = Store.of(harness.open_to_read("db"))
  expect roads.find_junction("nowhere") is none and roads.find_junction("") is none
}

test "a small map reads back, with the plain version's shortcuts" (
  roads: List<Road>,
  is_wide: Bool,
) {
  expect_reads_back(samples.map_text(roads), is_wide)
}

test "so does a patchy grid" (seed: u32, side: samples.Side, is_wide: Bool) {
  expect_reads_back(samples.patchy_text(side, seed), is_wide)
}

test "so does a map of many districts, whose tables are longer than a page" {
  set_time_limit(120s)
  expect_reads_back(samples.grid_text(22), each(false, true))
}

test "a name may be longer than a page, or than a narrow record" {
  expect_reads_back("{"é".repeat(each(5000, 40_000))} a <-> {"ü".repeat(3000)} 1")
}

test "a junction may have hundreds of links" {
  expect_reads_back(List.filled_by(600, i => "s{i} hub{i % 2} <-> j{i / 2} {i % 7}").join("\n"))
}
