// Makes the files that will become part of a store. Each takes the same steps: `begin` makes it,
// its writer fills and syncs it while the gate is open, and `approve` closes the gate for its
// rename.
import file_details
import io
import ./home { Home, pages_name }
import ./locks { TurnLost }

const read_bits = 0o444

pub spec fn is_name_of_pages(name: Str?) -> Bool {
  any Home.followed(_, asked) returned found { asked == pages_name and name == found }
}

// Makes an empty draft, if `prepare` succeeds. The gate is closed for both.
pub inline fn begin<E>(home: Home, name: Str, prepare: fn() fails E | io.Error) -> io.File {
  _gate = locks.close_gate(home)
  prepare()
  create(home, name)
}

// Returns the gate, closed, once `check` has passed inside it and the draft is found to be still
// there. If the draft may not take its place, it's removed.
pub inline fn approve<E>(
  home: Home,
  name: Str,
  draft: io.File,
  check: fn() fails E | TurnLost | io.Error,
) -> io.Lock {
  gate = locks.close_gate(home)
  {
    check()
    if not home.has(name, draft) { fail TurnLost {} }
  } catch failure {
    discard(home, name, draft)
    fail failure
  }

  gate
}

// The new file replaces any earlier draft, and has the permissions of `pages`, if that exists. A
// user who isn't in its group can only give narrower ones, so this fails, and leaves the file
// empty, if they would shut a reader out.
pub fn create(home: Home, name: Str) -> io.File {
  home.folder.remove(name, durable: false)
  pages = home.followed(pages_name)
  file = home.folder.create_new(name, replacing: pages)
  wanted = file_details.metadata_in(home.folder, pages) else return file
  if file_details.metadata_of(file).mode & read_bits != wanted.mode & read_bits {
    fail file.error(:denied)
  }

  file
}

// Removes a draft that won't be used, unless another's has taken its name. Call this inside the
// gate, once something has failed. That failure is the one to report, so this has none of its own.
pub fn discard(home: Home, name: Str, draft: io.File) {
  {
    if home.has(name, draft) { home.folder.remove(name, durable: false) }
  } catch _ {}
}
