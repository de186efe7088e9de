import ./road_map
import ./samples
import ./widths { Narrow }

test "districts share no page, and each follows those that it depends on" (
  seed: u32,
  side: samples.Side,
) {
  map = hierarchy.of(road_map.parse(samples.patchy_text(side + 6, seed)))
  planned = plan<Narrow>(map) else panic("it's small")
  district_of = List.filled_by(
    map.group_count(),
    group => planned.districts.partition_point(each => each.start <= group) - 1,
  )
  for group, district in district_of {
    if map.parent(group) is some(parent) and district_of[parent] != district {
      expect planned.districts[district_of[parent]].wave > planned.districts[district].wave
    }

    if group > 0 and district_of[group - 1] != district {
      expect planned.shapes[group] / page.size > planned.shapes[group - 1] / page.size
      expect planned.tables[group] / page.size > planned.tables[group - 1] / page.size
      expect planned.times[group] / page.size > planned.times[group - 1] / page.size
    }
  }
}

test "the parts follow one another" {
  contents = Contents {
    junctions: 486,
    streets: 487,
    shortcuts: 0,
    districts: 256,
    is_wide: false,
    total_seconds: 0,
  }

  expect contents.junction_index().first_page == 3
  expect contents.street_index<Narrow>().first_page == 4
    and contents.first_shape_page<Narrow>() == 6
}

fn is_narrow(text: Str) -> Bool {
  map = hierarchy.of(road_map.parse(text))
  expect plan<Wide>(map) is not none
  plan<Narrow>(map) is not none
}

fn star(spokes: Int) -> Text {
  List.filled_by(spokes, i => "s{i} hub <-> j{i} 1").join("\n")
}

test "a store is wide if its times, a name or a junction's links don't fit" {
  set_time_limit(120s)
  slow = "a a -> b 999999999\nb b <-> c 1 999999999\nc c -> d"
  expect is_narrow("{slow} 147483648") and not is_narrow("{slow} 147483649")
  expect is_narrow("{"s".repeat(65_000)} a -> b 1")
    and not is_narrow("{"s".repeat(65_536)} a -> b 1")
  expect is_narrow(star(2000)) and not is_narrow(star(2100))
}
