import system { FakeDisk }

with Fs, Disk, FileInfo, FileControl = FakeDisk.new()

test "every number is written once, in order" (count: u8) {
  (file, numbers) = (io.open_to_write("file"), List.filled_by(count % 12, i => Size(i)))
  in_batches(file, numbers, batch => file.add(batch.map(number => u8(number))), 3)
  expect io.read("file") == numbers.map(number => u8(number))
}

test "a sync that fails on the way isn't lost" {
  file = io.open_to_write("file")
  Fs.syncs_before_failure = each(0, 1)
  expect in_batches(file, [1, 2, 3], _ => file.add("page"), 1) fails io.Error { .. }
}
