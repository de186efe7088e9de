// Makes a whole new file of pages: a store's first, or one to replace the file that it has.
import io
import ./drafts
import ./home { Home, lock_name, log_draft_name, log_name, pages_draft_name, pages_name }
import ./locks { TurnLost }
import ./page
import ./pager { Pager }
import ./redo
import ./root { Root }

// The log has been removed, and the folder synced since, so no power cut can bring it back.
pub spec fn log_is_gone() -> Bool {
  io.Folder.remove(path: log_name) returned _ and after io.Folder.remove(_, name, _) returned _ {
    name != log_name or io.Folder.sync(path: "") returned _
  }
}

spec fn is_free_in_turn() -> Bool {
  io.File.lock(shared: false) returned _
    and after io.File.lock returned _ { io.Folder.exists(path: pages_name) returned false }
}

// The folder has been found to be a store's, or to hold nothing that a store would remove.
spec fn is_safe_to_use() -> Bool {
  io.Folder.exists(path: lock_name) returned true
    or (io.Folder.exists(path: log_name) returned false
      and io.Folder.exists(path: log_draft_name) returned false
      and io.Folder.exists(path: pages_draft_name) returned false)
}

// Fails if something has this name, and the folder isn't a store's. A build makes the lock file
// before any other, so looking for it second can't take a running build's file for the user's.
fn refuse_if_foreign(folder: io.Folder, name: Str) {
  if folder.exists(name) and not folder.exists(lock_name) { fail folder.error(name, :exists) }
}

// Makes a file of the pages that `fill` puts. It appears whole or not at all, and never replaces
// one.
pub fn create<E>(folder: Path, take root: Root, fill: fn(edit Pager) fails E | io.Error) {
  // Only a finished draft takes the name, durably, and only once any earlier log is gone for good.
  claim before io.Folder.rename(_, from, to, durable, _) {
    durable and from == pages_draft_name and to == pages_name and last write returned _
  }

  claim before write(_, _, _, _, _) { log_is_gone() and begin returned _ }
  claim if succeeds { io.Folder.rename returned _ }

  // Nothing is removed or renamed until the name has been found free, in the writers' turn.
  claim before io.Folder.remove(_, _, _) { is_free_in_turn() }
  claim before io.Folder.rename(_, _, _, _, _) { is_free_in_turn() }

  // Until the folder has been found safe, nothing in it is made, removed or replaced.
  claim before io.Folder.open_to_write(_, _, _, _, _) { is_safe_to_use() }
  claim before io.Folder.create_new(_, _, _, _, _) { is_safe_to_use() }
  claim before io.Folder.remove(_, _, _) { is_safe_to_use() }
  claim before io.Folder.rename(_, _, _, _, _) { is_safe_to_use() }

  io.make_folders(folder)
  found = Home.to_edit(folder)
  refuse_if_foreign(found.folder, log_name)
  refuse_if_foreign(found.folder, log_draft_name)
  refuse_if_foreign(found.folder, pages_draft_name)
  refuse_if_foreign(found.folder, pages_name)
  turn = locks.take_turn(found)
  home = turn.home
  file = begin(home, () => refuse_if_built(home.folder))
  draft = write(home, file, root, birth: none, fill)
  _gate = drafts.approve(
    home,
    pages_draft_name,
    draft,
    () => refuse_if_built(home.folder),
  ) catch TurnLost(_) {
    fail home.folder.error(pages_draft_name, :missing)
  }

  home.folder.rename(pages_draft_name, pages_name)
}

fn refuse_if_built(folder: io.Folder) {
  if folder.exists(pages_name) { fail folder.error(pages_name, :exists) }
}

// Any log belongs to earlier pages, and mustn't be laid over the new ones.
pub fn begin<E>(home: Home, check: fn() fails E | io.Error) -> io.File {
  // The draft is a new file, with the permissions of any pages that it will replace.
  claim if succeeds { io.Folder.create_new(path: pages_draft_name) returned _ }
  claim before io.Folder.create_new(_, _, like, _, _) { drafts.is_name_of_pages(like) }

  drafts.begin(home, pages_draft_name, () => {
    check()
    redo.retire(home)
    home.folder.sync()
  })
}

// A file that replaces another is given its `birth`. Returns the draft, which is ready to be
// renamed.
pub fn write<E>(
  home: Home,
  take file: io.File,
  take root: Root,
  birth: u64?,
  fill: fn(edit Pager) fails E | io.Error,
) -> io.File {
  // The draft has been finished, and nothing is put in it afterward.
  claim if succeeds { finish returned _ }
  claim before io.File.write_at(_, _, _) { not finish returned _ } except [fill]

  var draft = Pager.draft(file, root)
  {
    fill(edit draft)
    finish(edit draft, birth)
  } catch error {
    // It may be what has filled the disk.
    _gate = locks.close_gate(home)
    drafts.discard(home, pages_draft_name, draft.file)
    fail error
  }

  draft.into_file()
}

fn finish(edit draft: Pager, birth: u64?) {
  // The root is written, and the file is synced after its last write.
  claim if succeeds { io.File.write_at(_, 0, _) returned _ }
  claim if succeeds {
    after io.File.write_at returned _ { io.File.sync returned _ }
  }

  for (number, sheet) in draft.list_new_pages(birth) {
    draft.file.write_at(number * page.size, sheet.value)
  }

  draft.file.write_at(0, draft.root.sealed().value)
  draft.file.sync()
}
