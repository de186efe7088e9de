// Where everything is. After the root come the districts, the index of junctions, the index of
// streets, and then the groups' shapes, their tables and their streets' times, each in order of
// rank.
import parallel
import ./districts { District }
import ./hierarchy { Hierarchy }
import ./name_index { Index }
import ./page
import ./pager
import ./records { Shape }
import ./root { Root }
import ./runs { Placer }
import ./vias
import ./widths { Narrow, Wide, Width }

// What the root says of a store. `total_seconds` is the sum of every street's longer time.
pub data Contents {
  junctions: Size,
  streets: Size,
  shortcuts: Size,
  districts: Size,
  is_wide: Bool,
  total_seconds: Int where it >= 0,
}

pub spec fn Contents.times_fit(self) -> Bool { @is_wide or @total_seconds < Narrow.blocked }

pub fn Contents.encode(self) -> [u8; root.contents_size] {
  // No build or update saves a narrow store whose streets together take too long for it.
  proved require @times_fit()

  var bytes = [u8(0); root.contents_size]
  bytes.store_le64(0, u64(@junctions))
  bytes.store_le64(8, u64(@streets))
  bytes.store_le64(16, u64(@shortcuts))
  bytes.store_le64(24, u64(@districts))
  bytes.store_le64(32, u64(@total_seconds))
  bytes[40] = u8(@is_wide)
  bytes
}

pub fn Contents.decode(bytes: [u8]) -> Contents {
  Contents {
    junctions: Size(bytes.load_le64(0)),
    streets: Size(bytes.load_le64(8)),
    shortcuts: Size(bytes.load_le64(16)),
    districts: Size(bytes.load_le64(24)),
    total_seconds: Int(bytes.load_le64(32)),
    is_wide: bytes[40] == 1,
  }
}

pub proof fn contents_read_back(contents: Contents) {
  require contents.times_fit()

  claim Contents.decode(contents.encode()) == contents
}

// The districts are one record, which has the start and the wave of each.
pub const districts_address = runs.first_address(pager.first_free_page)
pub const district_size = 16

pub fn Contents.junction_index(self) -> Index {
  first_page = pager.first_free_page + runs.pages_for(@districts * district_size)
  Index { first_page, name_count: @junctions }
}

pub fn Contents.street_index<W: Width>(self) -> Index {
  Index { first_page: @junction_index().end_page<W>(), name_count: @streets }
}

pub fn Contents.first_shape_page<W: Width>(self) -> Size { @street_index<W>().end_page<W>() }

// The addresses of each group's records, in a store that's yet to be written.
pub type Plan {
  pub readonly contents: Contents,
  pub readonly districts: List<District>,
  pub readonly shapes: List<Size>,
  pub readonly tables: List<Size>,
  pub readonly times: List<Size>,
  first_table_page: Size,
  page_count: Size,
}
  claim @contents.times_fit()

pub fn Plan.root(self) -> Root {
  var first = Root.new(@page_count, @first_table_page)
  first.set_contents(@contents.encode())
  first
}

pub inline fn shape_of<W: Width>(map: Hierarchy, group: Int, at: Size = 0) -> Shape<W> {
  Shape<W> {
    at,
    members: u32(map.members(group)),
    columns: u32(map.members(group) + map.boundary(group).size),
    streets: u32(map.streets.count(map.first(group), map.first(group + 1))),
  }
}

pub inline fn shape_size<W: Width>(map: Hierarchy, group: Int) -> Size {
  shape = shape_of<W>(map, group)
  var size = shape.names_at(map.links.count(map.first(group), map.first(group + 1)))
  for index in 0..Int(shape.members) + shape.streets { size += map.name(group, index).size }
  size
}

// Even an empty record has a byte, so that its address is on a page.
pub inline fn table_size<W: Width>(shape: Shape<W>) -> Size { max(shape.table_at(0).end(), 1) }

pub inline fn times_size<W: Width>(shape: Shape<W>) -> Size {
  max(Int(shape.streets) * records.times_size, 1)
}

inline fn fits(number: Int, size: Int) -> Bool { size == 8 or number < 1 << (8 * size) }

inline fn group_fits<W: Width>(map: Hierarchy, group: Int, size: Size) -> Bool {
  shape = shape_of<W>(map, group)
  var most_links = 0
  for rank in map.first(group)..map.first(group + 1) {
    most_links = max(most_links, map.links.count(rank, rank + 1))
  }

  fits(size, W.offset)
    and fits(max(4 * Int(shape.columns), map.depths[map.first(group)]), W.small)
    and shape.streets <= vias.max_streets<W>()
    and most_links <= vias.own_link<W>()
}

// Returns none if some number is too large for this width.
pub fn plan<W: Width>(map: Hierarchy) -> Plan? {
  claim if result is some(planned) {
    planned.contents.is_wide == (W.word == Wide.word)
      and planned.contents.total_seconds == map.map.streets.sum(street => street.times.longest())
      and planned.contents.total_seconds < W.blocked
  }

  total_seconds = map.map.streets.sum(street => Int(street.times.longest()))
  if total_seconds >= W.blocked { return none }

  // Each size is later replaced with an address.
  var shapes = List.filled(map.group_count(), Size(0))
  (all, _) = parallel.both_complete(
    () => districts.divide(map),
    () => {
      shapes.parallel_chunks(
        4096,
        (first, edit sizes) => for i, edit size in sizes {
          size = shape_size<W>(map, first + i)
          if not group_fits<W>(map, first + i, size) { size = 0 }
        },
      )

      true
    },
  )

  if shapes.has(0) { return none }
  var tables = List<Size>(), times = List<Size>(), shortcuts = 0
  times.reserve(shapes.size)
  tables.reserve(shapes.size)
  for group in 0..shapes.size {
    shape = shape_of<W>(map, group)
    tables.push(table_size(shape))
    times.push(times_size(shape))
    shortcuts += shape.table_at(0).shortcuts
  }

  contents = Contents {
    junctions: map.junctions.size,
    streets: map.map.streets.size,
    shortcuts,
    districts: all.size,
    is_wide: W.word == Wide.word,
    total_seconds,
  }

  first_table_page = place(edit shapes, all, contents.first_shape_page<W>())
  page_count = place(edit times, all, place(edit tables, all, first_table_page))
  if not fits(page_count * page.size, W.word) { return none }
  Plan { contents, districts: all, shapes, tables, times, first_table_page, page_count }
}

// Replaces records' sizes with their addresses, and returns the page after the last.
fn place(edit sizes: [Size], all: [District], first_page: Size) -> Size {
  var placer = Placer.new(first_page)
  for i, district in all {
    placer.end_run()
    for edit size in sizes[district.start..all.get(i + 1)?.start else sizes.size] {
      size = placer.place(size)
    }
  }

  placer.next_page
}
