import random
import system { FakeDisk }
import ./harness
import ./plain_hierarchy as plain
import ./road_map
import ./samples { Pace, Road }
import ./streets
import ./travel_times

with Fs, Disk, FileInfo, FileControl = FakeDisk.new()

// Every line is passed on, even one that a command would leave out because it changes nothing.
fn commit_changes(text: Str) -> Report {
  var (writer, roads) = harness.to_update("db")
  var all = List<Change>()
  for line in text.lines() {
    words = line.bytes.words().list()
    place = streets.named(edit roads, words[0])
    times =
      travel_times.parse_times(words[1], words.get(2), place.is_one_way).pack(place.is_one_way)
    all.push(Change { group: place.group, street: place.street, times })
  }

  (report, updated) = apply(roads, all)
  _ = writer.finish(updated)
  report
}

// What an update should report, from the plain version's shortcuts before and after it. A junction
// is visited only for a street of its own, or for a shortcut directly below it that has a new time.
fn expected_report(before: plain.Hierarchy, after: plain.Hierarchy) -> Report {
  var report = Report {}, visited = Set<u32>(), recomputed = Set<(u32, u32)>()
  for number, street in after.streets {
    if street.times == before.streets[number].times or street.from == street.to { continue }
    visited.add(min(street.from, street.to))
    recomputed.add((min(street.from, street.to), max(street.from, street.to)))
  }

  for rank, row in after.rows {
    for i, shortcut in row {
      was = before.rows[rank][i]
      if was != shortcut { recomputed.add((u32(rank), shortcut.upper)) }
      if (was.up.time, was.down.time) == (shortcut.up.time, shortcut.down.time) { continue }
      report.changed += 1
      for other in row {
        if other.upper != shortcut.upper { visited.add(min(other.upper, shortcut.upper)) }
      }
    }
  }

  Report { ..report, visited: visited.size, recomputed: recomputed.size }
}

// Takes the store from one version of its map to another, and compares it with a fresh build. If
// `names_all`, even the streets that keep their times are given, which shares the work between
// cores.
fn expect_update(old_map: Str, new_map: Str, names_all: Bool) {
  var text = ""
  for i, line in new_map.lines() {
    words = line.words().list()
    change = "{words[0]} {words[4..].join(" ")}\n"
    if names_all {
      text.add(change.repeat(if i == 0 { least_shared } else { 1 }))
    }

    if not names_all and not old_map.contains("{line}\n") { text.add(change) }
  }

  report = commit_changes(text)
  after = plain.build(road_map.parse(new_map))
  harness.expect_plain_contents("db", after)
  expect Report { ..report, added_seconds: 0 }
    == expected_report(plain.build(road_map.parse(old_map)), after)
}

data Retiming { road: u8, pace: Pace, back: Pace }

type Batches = List<List<Retiming>> where it.size <= 4

test "updates match a fresh build and a plain search" (
  first: List<Road>,
  batches: Batches,
  names_all: Bool,
) {
  var roads = copy first
  harness.build("db", samples.map_text(roads), is_wide: true)
  for batch in batches {
    if roads.is_empty() { return }
    old_map = samples.map_text(roads)
    for each_change in batch {
      edit road = roads[Int(each_change.road) % roads.size]
      road.pace = each_change.pace
      if road.back is not none { road.back = each_change.back }
    }

    expect_update(old_map, samples.map_text(roads), names_all)
    harness.expect_quickest_routes("db", samples.map_text(roads))
  }
}

fn expect_run_of_updates(map: Str, seed: Int, rounds: Int, is_wide: Bool) -> Text {
  var lines = map.lines().map(line => "{line}\n"), rng = random.new(seed)
  harness.build("db", map, is_wide)
  if lines.is_empty() { return "" }
  for round in 0..rounds {
    old_map = lines.join("")
    for _ in 0..if round % 5 == 2 { 40 } else { 1 + round % 2 } {
      edit line = lines[rng.below(lines.size)]
      times = ["closed", "0", "3", "10", "10 closed", "closed 3", "200 10"]
      choice = times[rng.below(if line.contains("<->") { times.size } else { 4 })]
      line = "{line.words().list()[..4].join(" ")} {choice}\n"
    }

    expect_update(old_map, lines.join(""), names_all: round % 3 == 0)
  }

  lines.join("")
}

test "a long run of updates keeps a map of many pages right" {
  set_time_limit(120s)
  last = expect_run_of_updates(samples.grid_text(9), each(1, 2), 20, is_wide: each(false, true))
  harness.expect_quickest_routes("db", last, stride: 20)
}

test "so it does a patchy grid" (seed: u32, side: samples.Side) {
  _ = expect_run_of_updates(samples.patchy_text(side, seed), seed, 4, is_wide: false)
}

test "so it does a map of many districts" {
  set_time_limit(120s)
  _ = expect_run_of_updates(samples.grid_text(20), 3, 5, is_wide: false)
}

test "a change stops at a shortcut whose time stays the same" {
  harness.build("db", "{samples.grid_text(9)}twin 4,4 <-> 5,4 1\ntwin2 4,4 <-> 5,4 1\n")
  expect commit_changes("twin closed")
    == Report { visited: 1, recomputed: 1, changed: 0, added_seconds: -1 }
  expect commit_changes("twin2 closed").changed > 1
}
