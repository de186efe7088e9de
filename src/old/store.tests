import system { FakeDisk }
import ./building
import /src/road_map
import /src/samples { Road }

with Fs, Disk, FileInfo, FileControl = FakeDisk.new()

fn expect_reads_back(text: Str) {
  built = hierarchy.build(road_map.parse(text))
  building.create("db", built)
  var store = Store.of(pager.open_to_read("db"))
  expect (store.junction_count(), store.street_count()) == (built.rows.size, built.streets.size)
  expect store.find_junction("nowhere") is none and store.find_street("") is none

  var links_seen = 0
  for rank, row in built.rows {
    expect store.find_junction(built.junctions[rank]) == u32(rank)
    junction = store.junction(u32(rank))
    var stored = List<Shortcut>(), links = List<LinkDown>()
    store.each_shortcut(junction.shortcuts, shortcut => stored.push(shortcut))
    expect stored == row

    store.each_link_down(junction.links_down, link => links.push(link))
    expect links.map(link => link.lower).is_sorted()
    for link in links {
      span = store.junction(link.lower).shortcuts
      expect span.start <= link.shortcut < span.end and store.shortcut(link.shortcut).upper == rank
    }

    links_seen += links.size
  }

  expect links_seen == store.shortcut_count()

  for number, street in built.streets {
    expect store.find_street(street.name) == u32(number)
    stored = store.street(u32(number))
    expect (stored.from, stored.to, stored.is_one_way, stored.times)
      == (street.from, street.to, street.is_one_way, street.times)
    span = store.junction(min(street.from, street.to)).streets
    expect span.start <= number < span.end
  }
}

test "a small map reads back" (roads: List<Road>) { expect_reads_back(samples.map_text(roads)) }

test "a map of many pages reads back" { expect_reads_back(samples.grid_text(16)) }

test "a name may be longer than a page" {
  expect_reads_back("{"é".repeat(5000)} a <-> {"ü".repeat(3000)} 1")
}
