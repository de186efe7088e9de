// Opens a store for a command. One in an older format is brought up to date on the way.
import io
import ./page { Damage }
import ./pager { Imprint, Pager }
import ./rebuilding
import ./store { Store }
import ./target { Target }

// The pages have to be open to update.
pub fn to_update(take pages: Pager) -> Store {
  if pages.root.is_old() { rebuilding.upgrade(pages) } else { Store.of(pages) }
}

// A reader that lets go of the store between its queries, and keeps what's still current.
//
// If the store has no ledger and can't be written, `stand_in` is a copy in the present format, with
// the imprint of what it was made from.
pub type Session { folder: Path, memory: Store? = none, stand_in: (Imprint, Store)? = none }

pub fn Session.new(take folder: Path) -> Session { Session { folder } }

// The store is locked while `use` runs.
pub fn Session.with_store<E>(edit self, use: fn(edit Store) fails E | Damage | io.Error) {
  has_stayed_old = @stand_in is not none or (@memory is some(last) and last.pager.root.is_old())
  pages = if has_stayed_old { pager.open_to_read(@folder) } else { upgraded_if_possible(@folder) }
  if not pages.root.format.has_ledger {
    imprint = pages.imprint()
    if @stand_in?.0 != imprint { @stand_in = (imprint, rebuilding.upgrade_in_memory(pages)) }
    if edit @stand_in is some((_, roads)) { use(edit roads) }
    return
  }

  @stand_in = none
  var roads = if @memory.take() is some(earlier) {
    Store.resume(pages, earlier)
  } else {
    Store.of(pages)
  }

  use(edit roads)
  roads.pager.let_go()
  @memory = roads
}

fn upgraded_if_possible(folder: Path) -> Pager {
  pages = pager.open_to_read(folder)
  if not pages.root.is_old() { return pages }
  _ = take pages

  // A reader doesn't have to be able to write, and reads whichever store is there afterward.
  Target.of(folder).update((take old_pages) => { _ = to_update(old_pages) }) catch failure {
    if failure is Damage(damage) { fail damage }
  }

  pager.open_to_read(folder)
}

pub fn to_read(folder: Path) -> Store {
  pages = upgraded_if_possible(folder)
  if pages.root.format.has_ledger { Store.of(pages) } else { rebuilding.upgrade_in_memory(pages) }
}
