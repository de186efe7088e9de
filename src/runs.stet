// Where records go. A run is one page, or several for a record that needs them, and begins with its
// count of pages. A record's address is where it begins in the file, which is on its run's first
// page.
import ./page

pub const header_size = 4

// The most that a run of one page holds.
pub const room = page.capacity - header_size

pub fn pages_for(record_size: Size) -> Size { (header_size + record_size).ceil_div(page.capacity) }

pub fn first_address(number: Size) -> Size { number * page.size + header_size }

// Gives records their addresses, in order. `used` is how much of the last page is taken.
pub type Placer { pub readonly next_page: Size, used: Size = page.capacity }
  where next_page > 0, used <= page.capacity

pub fn Placer.new(first_page: Size) -> Placer { Placer { next_page: first_page } }

// The next record will begin a new run.
pub fn Placer.end_run(edit self) { @used = page.capacity }

pub inline fn Placer.place(edit self, size: Size) -> Size {
  require size > 0

  // A record comes after the last one, and reaches neither a header nor its run's last checksum.
  claim result >= (old @next_page - 1) * page.size + old @used
  claim result % page.size >= header_size
  claim result % page.size + size <= (@next_page - result / page.size) * page.capacity

  // The next one will come after this.
  claim result + size <= (@next_page - 1) * page.size + @used

  if @used >= header_size and @used + size <= page.capacity {
    @used += size
    return (@next_page - 1) * page.size + @used - size
  }

  address = first_address(@next_page)
  @next_page += pages_for(size)
  @used = min(header_size + size, page.capacity)
  address
}
