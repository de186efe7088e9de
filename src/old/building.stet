// Writes a new store.
import ./hierarchy { Hierarchy }
import ./layout { Layout, Section }
import /src/page { Page }
import ./pager { Builder }
import ./records { LinkDown, Starts, StoredStreet }

// Packs the sections' records into pages. `count` is how many the present section has so far.
type Packer { page: Page = page.blank(), count: Size = 0 }

fn Packer.add(edit self, edit builder: Builder, section: Section, record: [u8]) {
  offset = section.spot(@count).offset
  @page[offset..offset + section.record_size].copy_from(record)
  @count += 1
  if @count % section.per_page() == 0 { builder.add(replace(edit @page, page.blank())) }
}

pub fn create(folder: Path, map: Hierarchy) {
  tables = Tables.of(map)
  plan = Layout.new(section => tables.count(map, section))
  pager.create(folder, (edit builder) => {
    builder.add(plan.encode())
    for section in Section.all {
      var packer = Packer {}
      tables.each_record(map, section, record => packer.add(edit builder, section, record))
      if packer.count % section.per_page() != 0 { builder.add(packer.page) }
    }
  })
}

// What a store has that a Hierarchy doesn't.
type Tables { starts: List<Starts>, links_down: List<List<LinkDown>> }

fn Tables.of(map: Hierarchy) -> Tables {
  var links_down = List.filled(map.rows.size, List<LinkDown>())
  var next = Starts { shortcuts: 0, links_down: 0, streets: 0, name: 0 }
  var starts: List<Starts> = [next]
  for rank, row in map.rows {
    for shortcut in row {
      links_down[shortcut.upper].push(LinkDown { lower: u32(rank), shortcut: next.shortcuts })
      next.shortcuts += 1
    }

    while map.streets.get(next.streets) is some(street) and min(street.from, street.to) == rank {
      next.streets += 1
    }

    next.links_down += links_down[rank].size
    next.name += map.junctions[rank].size
    starts.push(next)
  }

  Tables { starts, links_down }
}

fn Tables.ends(self) -> Starts { @starts[@starts.size - 1] }

fn Tables.count(self, map: Hierarchy, section: Section) -> Size {
  match section {
    :junctions => @starts.size
    :shortcuts | :links_down => @ends().shortcuts
    :streets | :street_index => map.streets.size
    :junction_index => map.junctions.size
    :names => @ends().name + map.streets.sum(street => street.name.size)
  }
}

fn Tables.each_record<E>(self, map: Hierarchy, section: Section, add: fn([u8]) fails E) {
  match section {
    :junctions => for starts in @starts { add(records.encode_starts(starts)) }
    :shortcuts => for row in map.rows {
      for shortcut in row { add(records.encode_shortcut(shortcut)) }
    }
    :links_down => for links in @links_down {
      for link in links { add(records.encode_link(link)) }
    }
    :streets => {
      var name_end = @ends().name
      for street in map.streets {
        name_start = name_end
        name_end += street.name.size
        add(records.encode_street(StoredStreet {
          from: street.from,
          to: street.to,
          is_one_way: street.is_one_way,
          times: street.times,
          name_start,
          name_end,
        }))
      }
    }
    :junction_index => for rank in by_name(map.junctions.map(name => name[..])) {
      add(rank.le_bytes())
    }
    :street_index => for number in by_name(map.streets.map(street => street.name[..])) {
      add(number.le_bytes())
    }
    :names => {
      for name in map.junctions {
        for byte in name.bytes { add([byte]) }
      }

      for street in map.streets {
        for byte in street.name.bytes { add([byte]) }
      }
    }
  }
}

fn by_name(names: [Str]) -> List<u32> {
  var numbers = List.filled_by(names.size, number => u32(number))
  numbers.sort_by(number => names[number])
  numbers
}
