// A store's folder, held open. Every file is named through it, so a command keeps to one folder
// wherever its path comes to lead.
import file_details
import io

pub const pages_name = "pages"
pub const log_name = "redo"
pub const lock_name = "writer.lock"

// The pages and the log are each written under another name first.
pub const pages_draft_name = "pages.new"
pub const log_draft_name = "redo.new"

pub type Home { path: Path, pub readonly folder: io.Folder }

pub fn Home.to_read(take path: Path) -> Home {
  folder = io.Folder.open_to_read(path) catch error { fail_to_open(path, error) }
  Home { path, folder }
}

pub fn Home.to_edit(take path: Path) -> Home {
  folder = io.Folder.open_to_edit(path) catch error { fail_to_open(path, error) }
  Home { path, folder }
}

fn fail_to_open(path: Path, take error: io.Error) -> never {
  _ = io.open("{path}/{pages_name}")  // If there's no store, this says so.
  fail error
}

// A store's file may be a link to another in the folder, and a Folder follows no link by itself.
pub fn Home.followed(self, name: Str) -> Text {
  if @folder.stat(name)?.kind != :link { return name }
  file_details.resolve_inside_text(@path, name, :follow)
}

pub fn Home.open(self, name: Str) -> io.File {
  @folder.open(name) catch io.Error { reason: :link, .. } { @folder.open(@followed(name)) }
}

pub fn Home.open_pages_to_write(self) -> io.File {
  @folder.open_to_write(@followed(pages_name), create: false)
}

pub fn Home.is_same_folder(self, other: Home) -> Bool {
  (mine, theirs) = (file_details.metadata_of(@folder), file_details.metadata_of(other.folder))
  (mine.device, mine.inode) == (theirs.device, theirs.inode)
}

// Whether the name still leads to a file that's open.
pub fn Home.has(self, name: Str, file: io.File) -> Bool {
  @folder.stat(@followed(name)) is some(named) and named.is_same_file(file.stat())
}
