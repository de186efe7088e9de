// Is this the same store as before? freshness.stet asks whether it has changed.
//
// A store outlives its file, since a widening or a conversion gives it a new one. So there are
// three questions:
// - Is it the same *file*? Its inode tells, so long as the earlier one is still open.
// - Has it the same *layout*? Its root tells. Commits keep the layout, and two stores of one map
//   may share it.
// - Has it the same *birth*? That comes from its build, and a new file inherits it.
import ./ledger { Ledger }
import ./pager { Pager }

// The store that an update began with has been deleted, or another has taken its place.
pub data Replaced {}

// What has become of a file of pages. A `rewritten` one may be the same store's, widened or
// converted. Nothing that a command does to a store leaves it a `foreign` one.
pub type Fate = kept | rewritten | foreign

table fate_from(is_same_file: Bool, is_same_layout: Bool) -> Fate {
  true  | true  => :kept
  false | false => :rewritten
  _     | _     => :foreign
}

pub fn fate_of(earlier: Pager, now: Pager) -> Fate {
  fate_from(now.stat.is_same_file(earlier.stat), now.root.has_layout_of(earlier.root))
}

// Tells a store from any other that was built, whatever its times. It's the version of a page that
// no commit writes. An old format has no versions, so its layout has to do.
pub fn birth_of(pages: Pager) -> u64 {
  if pages.root.format is :first { return u64(pages.root.page_count()) }
  if pages.root.is_old() { return pages.root.layout_sum() }
  var known = Ledger.new()
  pages.stamp_of(edit known, pager.first_free_page).version
}

// A store as it once was. `pages` is kept open, so that no other file can be given its inode.
pub type Identity { pages: Pager, birth: u64 }

// This lets go of the pages.
pub fn Identity.of(take pages: Pager) -> Identity {
  birth = birth_of(pages)
  pages.let_go()
  Identity { pages, birth }
}

pub fn Identity.version(self) -> u64 { @pages.root.version() }

// Whether these are the same store's pages, as they were then or later.
pub fn Identity.matches(self, now: Pager) -> Bool {
  fate_of(@pages, now) is not :foreign
    and now.root.version() >= @version()
    and birth_of(now) == @birth
}
