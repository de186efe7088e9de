// Changes a store's files, by a commit or by replacing all of its pages.
//
// A commit writes its pages to the redo log, and only then to their places. If it's cut short, the
// log stays, and whoever opens the folder next takes those pages from the log. The next commit
// includes them, so there's no separate step of recovery, and a reader never has to write.
import io
import ./annex
import ./bulk
import ./drafts
import ./home { Home, log_draft_name, log_name, pages_draft_name, pages_name }
import ./identity { Replaced }
import ./locks { Turn, TurnLost }
import ./new_pages
import ./page
import ./pager { Pager }
import ./redo
import ./root { Root }

// A command that has the turn. Its methods take the pages that it opened. `root_in_file` is what
// those began with when it last read or wrote them, even if that's torn.
pub type Writer { turn: Turn, root_in_file: List<u8>? = none }

// Call this inside the gate, since an update that has lost its turn may be finishing a commit.
pub fn open(take turn: Turn) -> (Writer, Pager) {
  var writer = Writer { turn }
  pages = writer.open_pages()
  (writer, pages)
}

fn Writer.open_pages(edit self) -> Pager {
  file = @turn.home.open_pages_to_write()
  @root_in_file = file.read_exact(0, page.size)
  Pager.of(@turn.home, file)
}

// Call this inside the gate. While the turn lasts no other command changes the pages, so if they
// differ they've been deleted, or others have been moved or copied over them.
fn Writer.confirm(self, file: io.File) {
  claim if succeeds {
    Turn.lasts returned true and Home.has(name: pages_name) returned true
  }

  if not @turn.lasts() { fail TurnLost {} }
  if not @turn.home.has(pages_name, file) or file.read_exact(0, page.size) != @root_in_file {
    fail Replaced {}
  }
}

// The gate has been closed, and since then the turn and the pages have been found to be its own.
spec fn is_confirmed() -> Bool {
  io.Folder.lock(shared: false) returned _
    and after io.Folder.lock returned _ { Writer.confirm returned _ }
}

// A draft can't be synced once another update has removed it.
fn Writer.fail_draft(self, take error: io.Error) -> never {
  if not @turn.lasts() { fail TurnLost {} }
  fail error
}

// Returns the gate, closed, once the draft may take its place and `file` has no readers.
fn Writer.approve(self, name: Str, draft: io.File, file: io.File) -> io.Lock {
  drafts.approve(@turn.home, name, draft, () => {
    locks.lock_out_readers(file)
    @confirm(file)
  })
}

// A log isn't needed once its pages are synced in their places, or their file has been deleted.
spec fn may_remove(removed: Str) -> Bool {
  removed == log_draft_name
    or write_in_place returned _
    or Home.has(name: pages_name) returned false
}

// `setback` is why the pages are only in the log, if they are. They're committed all the same.
pub data Commit { pages: Size, setback: io.Error? }

// Commits, and lets go of the store.
pub fn Writer.finish(take self, take pages: Pager) -> Commit { @commit(edit pages) }

// If this fails, either all of the changes are there or none.
fn Writer.commit(edit self, edit pages: Pager, batch_pages: Int = bulk.batch_pages) -> Commit {
  // No page is overwritten until the log is safely on disk, and the log stays until they all are.
  claim before io.Folder.rename(_, _, _, durable, _) { durable and redo.write returned _ }
  claim before io.File.write_at(_, _, _) { io.Folder.rename returned _ }
  claim before redo.retire(_) { write_in_place returned _ }
  claim before io.File.write_at(_, _, _) { not write_in_place returned _ }

  // Until then nothing is removed but a draft of the log, unless the pages have gone.
  claim before io.Folder.remove(_, name, _) { may_remove(name) }

  // Any new file is given the permissions of the pages.
  claim before io.Folder.create_new(_, _, like, _, _) { drafts.is_name_of_pages(like) }

  // Readers are locked out before anything that they read changes, and stay out.
  claim before io.Folder.rename(_, _, _, _, _) { io.File.lock(shared: false) returned _ }
  claim io.File.unlock never called

  // Nothing is made or renamed in a store that's now another's.
  claim before io.Folder.create_new(_, _, _, _, _) { is_confirmed() }
  claim before io.Folder.rename(_, _, _, _, _) { is_confirmed() }

  // Changed pages are never reported as committed unless the log has taken its name.
  claim if succeeds and not (old pages.held).is_empty() { io.Folder.rename returned _ }

  if pages.held.is_empty() { return Commit { pages: 0, setback: none } }
  pages.hold_ledger_and_root()
  numbers = pages.held.keys().sorted()
  draft = drafts.begin(@turn.home, log_draft_name, () => @confirm(pages.file))
  redo.write(
    draft,
    numbers,
    batch_pages,
    (number, edit log) => log.extend(pages.held[number].value),
  ) catch error {
    @fail_draft(error)
  }

  _gate = @approve(log_draft_name, draft, pages.file)
  redo.publish(@turn.home)
  @root_in_file = copy pages.held[0].value[..]
  {
    write_in_place(pages, numbers, batch_pages)
    redo.retire(@turn.home)
  } catch error {
    // The sync fails if the pages have been deleted, and then the log has nothing to belong to.
    if not (@turn.home.has(pages_name, pages.file) catch _ { true }) {
      drafts.discard(@turn.home, log_name, draft)
      fail Replaced {}
    }

    return Commit { pages: numbers.size, setback: error }
  }

  Commit { pages: numbers.size, setback: none }
}

fn write_in_place(pages: Pager, numbers: [Size], batch_pages: Int) {
  // The file is synced after the last write.
  claim before io.File.write_at(_, _, _) { not bulk.in_batches returned _ }
  claim if succeeds { bulk.in_batches returned _ }
  claim if succeeds {
    after bulk.in_batches returned _ { io.File.sync returned _ }
  }

  bulk.in_batches(
    pages.file,
    numbers,
    batch => bulk.write_pages(
      pages.file,
      batch,
      (i, edit out) => out.extend(pages.held[batch[i]].value),
    ),
    batch_pages,
  )
  pages.file.sync()
}

// Puts a new file in place of `pages`, whole or not at all, and opens that to update. It keeps the
// annex and the birth.
pub fn Writer.replace<E>(
  edit self,
  take pages: Pager,
  take root: Root,
  fill: fn(edit Pager) fails E | io.Error,
) -> Pager {
  // The old file's log is only removed once its pages are synced in their places. It's gone for
  // good before there's a new file to lay it over.
  claim before redo.retire(_) { (old pages.held).is_empty() or write_in_place returned _ }
  claim before io.Folder.remove(_, name, _) { (old pages.held).is_empty() or may_remove(name) }

  claim before new_pages.write(_, _, _, _, _) {
    new_pages.log_is_gone() and new_pages.begin returned _
  }

  // Only a finished draft takes the name, durably, and with readers locked out.
  claim before io.Folder.rename(_, from, to, durable, _) {
    not new_pages.write called
      or (durable
        and from == pages_draft_name
        and to == pages_name
        and last new_pages.write returned _)
  }

  claim before io.Folder.rename(_, _, _, _, _) {
    after new_pages.write returned _ { io.File.lock(shared: false) returned _ }
  }

  // Nothing is made or renamed in a store that's now another's.
  claim before io.Folder.create_new(_, _, _, _, _) { is_confirmed() }
  claim before io.Folder.rename(_, _, _, _, _) { is_confirmed() }

  claim if succeeds {
    new_pages.write returned _ and after new_pages.write returned _ { io.Folder.rename returned _ }
  }

  birth = identity.birth_of(pages)
  if @commit(edit pages).setback is some(error) { fail error }
  pages.let_go()
  file = new_pages.begin(@turn.home, () => @confirm(pages.file))
  draft = new_pages.write(@turn.home, file, root, birth, (edit fresh) => {
    fill(edit fresh)
    annex.carry_over(pages, edit fresh)
    fresh.root.follow(pages.root)
  }) catch io.Error(error) {
    @fail_draft(error)
  }

  _gate = @approve(pages_draft_name, draft, pages.file)
  @turn.home.folder.rename(pages_draft_name, pages_name)
  @open_pages()
}
