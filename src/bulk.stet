// Writes many pages to a file.
import io
import tasks
import ./page

// The most that's written in one call. It's small enough to stay in a core's cache.
pub const write_size = 1 << 18

pub const batch_pages = (8 << 20) / page.size

// Passes on the numbers a batch at a time. While one batch is written, the disk is kept busy with
// the last, which leaves little for the sync that the caller still has to make.
pub fn in_batches(file: io.File, numbers: [Size], write: fn([Size]) fails io.Error, size: Int) {
  write(numbers.first_items(size))
  for first in size..numbers.size by size {
    _ = tasks.all(() => write(numbers[first..].first_items(size)), () => file.sync())
  }
}

// Pages that are next to each other are written together. `add` is given an index of `numbers`.
pub fn write_pages(file: io.File, numbers: [Size], add: fn(Size, edit List<u8>)) {
  var run = List<u8>()
  for i, number in numbers {
    add(i, edit run)
    if numbers.get(i + 1) != number + 1 or run.size >= write_size {
      file.write_at((number + 1) * page.size - run.size, run)
      run.clear()
    }
  }
}
