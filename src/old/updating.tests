import random
import system { FakeDisk }
import ./harness
import ./hierarchy { Hierarchy }
import ./pager
import /src/road_map
import /src/samples { Pace, Road }

with Fs, Disk, FileInfo, FileControl = FakeDisk.new()

// Each shortcut's lower junction, in the order of their numbers.
fn numbered(map: Hierarchy) -> List<(Int, Shortcut)> {
  var all = List<(Int, Shortcut)>()
  for rank, row in map.rows { all.append(row.map(shortcut => (rank, shortcut))) }
  all
}

fn commit_changes(changes: [Change]) -> Report {
  var roads = Store.of(pager.open_to_update("db"))
  report = apply(edit roads, changes)
  _ = roads.commit()
  report
}

// Takes the store from one version of its map to another, and compares it with a fresh build.
fn expect_update(old_map: Str, new_map: Str) {
  before = hierarchy.build(road_map.parse(old_map))
  after = hierarchy.build(road_map.parse(new_map))
  var changes = List<Change>(), may_be_recomputed = Set<(Int, Int)>()
  for number, street in after.streets {
    changes.push(Change { street: u32(number), times: street.times })
    if street.times != before.streets[number].times {
      may_be_recomputed.add((min(street.from, street.to), max(street.from, street.to)))
    }
  }

  report = commit_changes(changes)
  (old_shortcuts, new_shortcuts) = (numbered(before), numbered(after))
  var roads = Store.of(pager.open_to_read("db")), changed = 0
  for number, (rank, shortcut) in new_shortcuts {
    expect roads.shortcut(number) == shortcut
    was = old_shortcuts[number].1
    if (was.up.time, was.down.time) == (shortcut.up.time, shortcut.down.time) { continue }
    changed += 1
    for other in after.rows[rank] {
      may_be_recomputed.add((min(other.upper, shortcut.upper), max(other.upper, shortcut.upper)))
    }
  }

  // Only the shortcuts just above a changed street or a changed time were recomputed, once each.
  expect report.changed == changed and Set.of(report.recomputed).size == report.recomputed.size
  for number in report.recomputed {
    expect may_be_recomputed.has((new_shortcuts[number].0, Int(new_shortcuts[number].1.upper)))
  }
}

data Retiming { road: u8, pace: Pace, back: Pace }

type Batches = List<List<Retiming>> where it.size <= 4

test "updates match a fresh build and a plain search" (first: List<Road>, batches: Batches) {
  var roads = copy first
  harness.build("db", samples.map_text(roads))
  for batch in batches {
    if roads.is_empty() { return }
    old_map = samples.map_text(roads)
    for each_change in batch {
      edit road = roads[Int(each_change.road) % roads.size]
      road.pace = each_change.pace
      if road.back is not none { road.back = each_change.back }
    }

    expect_update(old_map, samples.map_text(roads))
    harness.expect_quickest_routes("db", samples.map_text(roads))
  }
}

test "a long run of updates keeps a map of many pages right" {
  var lines = samples.grid_text(9).lines().map(line => "{line}"), rng = random.new(each(1, 2))
  harness.build("db", lines.join("\n"))
  for round in 0..20 {
    old_map = lines.join("\n")
    for _ in 0..if round % 5 == 4 { 40 } else { 1 } {
      edit line = lines[rng.below(lines.size)]
      times = ["closed", "0", "3", "10", "10 closed", "closed 3", "200 10"]
      line = "{line.words().list()[..4].join(" ")} {times[rng.below(times.size)]}"
    }

    expect_update(old_map, lines.join("\n"))
  }

  harness.expect_quickest_routes("db", lines.join("\n"), stride: 20)
}

test "a change stops at a shortcut whose time stays the same" {
  map = "{samples.grid_text(9)}twin 4,4 <-> 5,4 1\ntwin2 4,4 <-> 5,4 1\n"
  harness.build("db", map)
  var roads = Store.of(pager.open_to_update("db"))
  closed = Times { forward: none, backward: none }
  streets = ["twin", "twin2"].map(name => roads.find_street(name) else panic("it's in the map"))

  report = apply(edit roads, [Change { street: streets[0], times: closed }])
  expect report.recomputed.size == 1 and report.changed == 0
  expect apply(edit roads, [Change { street: streets[1], times: closed }]).changed > 1
}
