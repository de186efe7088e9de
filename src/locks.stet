// A store's three locks. A command that needs more than one takes them in this order.
//
// 1. The *turn* is the lock on `writer.lock`. A build or an update has it alone from start to
//    finish, and readers carry on meanwhile. Someone may delete that file, and then a second writer
//    gets a turn too. So a writer checks that its turn has lasted before it changes anything.
// 2. The *gate* is the lock on the folder, which can't be deleted from under its holder. A writer
//    closes it to make that check, and then to make, rename or remove a file. Other commands pass
//    it to open the pages, so that those can't be replaced or committed to as they're opened.
// 3. The lock on `pages` is shared by readers for as long as a query takes, and a commit has it
//    alone. The commit keeps the gate closed while it waits, so a stream of readers can't put it
//    off forever.
import io
import ./home { Home, lock_name, pages_name }

// The right to write to a folder. It lasts until it's dropped, or the lock file is deleted.
pub type Turn { pub readonly home: Home, lock: io.File }

// A writer's lock file or draft has been deleted, so another may have run beside it. None of its
// changes have been made.
pub data TurnLost {}

// Waits until nobody else is writing.
pub fn take_turn(take home: Home) -> Turn {
  lock = home.folder.open_to_write(home.followed(lock_name), durable: false)
  lock.lock()
  Turn { home, lock }
}

pub fn Turn.lasts(self) -> Bool { @home.has(lock_name, @lock) }

pub fn close_gate(home: Home) -> io.Lock { home.folder.lock(shared: false) }

pub fn pass_gate(home: Home) -> io.Lock { home.folder.lock(shared: true) }

// Opens the pages, which no commit changes until they're closed or unlocked.
pub fn share_pages(home: Home) -> io.File {
  _gate = pass_gate(home)
  share_pages_without_gate(home)
}

// This is for a brief look. The file may have just been replaced by a widening or a conversion.
pub fn share_pages_without_gate(home: Home) -> io.File {
  pages = home.open(pages_name)
  pages.lock(shared: true)
  pages
}

// Call this with the gate closed.
pub fn lock_out_readers(pages: io.File) { pages.lock(shared: false) }
