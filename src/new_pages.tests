import file_details
import system { FakeDisk }
import ./pager { create_sample, first_bytes }

with Fs, Disk, FileInfo, FileControl = FakeDisk.new()

test "a file is never replaced" {
  create_sample()
  expect create("db", Root.new(1, 1), (edit _) => {}) fails io.Error { reason: :exists, .. }

  expect first_bytes() == [1, 2, 3]
}

test "nor is a folder or a broken link that has the name of a log or a draft" {
  name = each("redo", "redo.new", "pages.new")
  io.make_folders("db")
  if each(true, false) {
    io.make_folders("db/{name}")
  } else {
    file_details.make_symlink("nowhere", "db/{name}")
  }

  expect create_sample() fails io.Error { reason: :exists, .. }
  expect io.list_names("db") == [name]
}
