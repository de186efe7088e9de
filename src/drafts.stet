// Makes the files that will become part of a store.
import file_details
import io

const read_bits = 0o444

// The new file has the permissions of `pages`, if that exists. A user who isn't in its group can
// only give narrower ones, so this fails, and leaves the file empty, if they would shut a reader
// out.
pub fn create(path: Path, pages: Path) -> io.File {
  file = io.create_new(path, replacing: pages)
  wanted = file_details.metadata(pages, follow: true) else return file
  if file_details.metadata_of(file).mode & read_bits != wanted.mode & read_bits {
    fail file.error(:denied)
  }

  file
}
