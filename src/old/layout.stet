// Where each record is. A store is a few sections, each an array of records that begins on a page
// of its own. No record crosses from one page to the next.
import /src/page { Page }
import ./pager

pub type RecordSize = Int where 1 <= it <= page.capacity

pub table Section | record_size: RecordSize {
  junctions       | 32  // by rank, and one more to mark the ends
  shortcuts       | 34  // by the rank of the lower junction, and then of the upper
  links_down      | 12  // the same shortcuts, by the rank of the upper junction and then the lower
  streets         | 33  // by the rank of the lower junction
  junction_index  | 4   // ranks, in the order of their names
  street_index    | 4   // streets' numbers, in the order of their names
  names           | 1
}

// The page that says how many records each section has. The sections follow it.
pub const contents_page = pager.first_free_page

pub fn Section.per_page(self) -> Size { page.capacity / @record_size }

pub fn Section.pages_for(self, count: Size) -> Size { count.ceil_div(@per_page()) }

// `page` counts from the start of the section.
pub data Spot { page: Size, offset: Size }

pub inline fn Section.spot(self, index: Size) -> Spot {
  // No record reaches into its page's checksum.
  claim result.offset + @record_size <= page.capacity

  Spot { page: index / @per_page(), offset: index % @per_page() * @record_size }
}

pub proof fn records_never_overlap(section: Section, first: Size, second: Size) {
  require first < second
  claim section.spot(first).page < section.spot(second).page
    or (section.spot(first).page == section.spot(second).page
      and section.spot(first).offset + section.record_size <= section.spot(second).offset)
}

pub proof fn records_stay_in_their_section(section: Section, index: Size, count: Size) {
  require index < count
  claim section.spot(index).page < section.pages_for(count)
}

pub data Extent { first_page: Size, count: Size }

pub type Layout { extents: List<Extent> }

pub fn Layout.new(count_of: fn(Section) -> Size) -> Layout {
  var extents = List<Extent>(), first_page = contents_page + 1
  for section in Section.all {
    count = count_of(section)
    extents.push(Extent { first_page, count })
    first_page += section.pages_for(count)
  }

  Layout { extents }
}

pub fn Layout.extent(self, section: Section) -> Extent { @extents[Int(section)] }

pub fn Layout.encode(self) -> Page {
  var bytes = page.blank()
  for i, extent in @extents { bytes.store_le64(8 * i, u64(extent.count)) }
  bytes
}

pub fn Layout.decode(bytes: Page) -> Layout {
  Layout.new(section => Size(bytes.load_le64(8 * Int(section))))
}
