// An open store, whose records are read from its pages as they're needed.
import ./cache { Cache }
import ./districts { District }
import ./layout { Contents }
import ./name_index { NamePosition }
import ./page { Damage }
import ./pager { Pager }
import ./records { Shape, Table }
import ./runs
import ./travel_times { PackedTimes }
import ./widths { Narrow, Wide, Width }

pub data Store { pager: Pager, contents: Contents, cache: Cache }

pub fn Store.of(take pager: Pager) -> Store {
  require pager.root.format is not :first

  contents = Contents.decode(pager.root.contents())
  cache = Cache.new(pager.root)
  Store { pager, contents, cache }
}

// Keeps what's still current of an earlier cache.
pub fn Store.resume(take pager: Pager, take earlier: Store) -> Store {
  require pager.root.format.has_ledger

  contents = Contents.decode(pager.root.contents())
  var cache = take earlier.cache
  cache.refresh(earlier.pager, pager)
  Store { pager, contents, cache }
}

pub inline fn shape<W: Width>(pager: Pager, edit cache: Cache, address: Size) -> Shape<W> {
  at = cache.locate(pager, address)
  records.shape_at<W>(cache.bytes, at)
}

pub inline fn table<W: Width>(pager: Pager, edit cache: Cache, of: Shape<W>) -> Table<W> {
  of.table_at(cache.locate(pager, of.table_address(cache.bytes)))
}

pub inline fn street_times<W: Width>(
  pager: Pager,
  edit cache: Cache,
  of: Shape<W>,
  street: Int,
) -> PackedTimes {
  at = cache.locate(pager, of.times_address(cache.bytes))
  records.street_times(cache.bytes, at, street)
}

pub inline fn Store.shape<W: Width>(edit self, address: Size) -> Shape<W> {
  shape<W>(@pager, edit @cache, address)
}

pub inline fn Store.table<W: Width>(edit self, of: Shape<W>) -> Table<W> {
  table(@pager, edit @cache, of)
}

// The result's index is the junction's place among its group's members.
pub fn Store.find_junction(edit self, name: [u8]) -> NamePosition? {
  index = @contents.junction_index()
  if @contents.is_wide {
    index.find<Wide>(@pager, edit @cache, name)
  } else {
    index.find<Narrow>(@pager, edit @cache, name)
  }
}

pub fn Store.districts(edit self) -> List<District> {
  at = @cache.locate(@pager, layout.districts_address)
  List.filled_by(@contents.districts, i => District {
    start: Size(@cache.bytes.load_le64(at + i * layout.district_size)),
    wave: Size(@cache.bytes.load_le64(at + i * layout.district_size + 8)),
  })
}

// Returns every group's address, from the lowest rank.
pub fn Store.groups<W: Width>(edit self) -> List<Size> {
  var addresses = List<Size>(), number = @contents.first_shape_page<W>()
  while number < @pager.root.first_changing() {
    @cache.trim(1 << 20)
    var address = runs.first_address(number), used = 0
    while used == 0 or (used + W.word <= runs.room and @has_shape<W>(address)) {
      size = @shape<W>(address).size(@cache.bytes) else fail Damage.page(number)
      addresses.push(address)
      (address, used) = (address + size, used + size)
    }

    number += runs.pages_for(used)
  }

  addresses
}

// The rest of a page is blank, and no table's address is 0.
fn Store.has_shape<W: Width>(edit self, address: Size) -> Bool {
  at = @cache.locate(@pager, address)
  widths.load(@cache.bytes, at, W.word) != 0
}
