// The store that an update began with. Another may take its path while the update waits for its
// input or its turn, and has to be told from this one, which other updates may change meanwhile.
import io
import ./home { Home, lock_name }
import ./locks { TurnLost }
import ./page { Damage }
import ./pager { Pager, Replaced }
import ./writer { Writer }

// `home` and `began` are kept open, so that nothing else can be given their inodes.
pub type Target { path: Path, home: Home, began: Pager, birth: u64 }

// It holds no lock once this returns.
pub fn Target.of(take path: Path) -> Target {
  home = Home.to_read(path)
  began = pager.glance(home)
  birth = began.birth()
  began.let_go()
  Target { path, home, began, birth }
}

// Only a widening or a conversion gives a store a new file, and only those give it a new layout.
fn Target.is_store_of(self, pages: Pager) -> Bool {
  pages.has_file_of(@began) == pages.root.is_same_file(@began.root)
    and pages.root.version() >= @began.root.version()
    and pages.birth() == @birth
}

// Fails if the store has gone from its folder. This reads just what `of` could read, so damage is a
// sign of that too.
fn Target.latest_version(self) -> u64 {
  {
    pages = pager.glance(@home)
    if @is_store_of(pages) { return pages.root.version() }
  } catch failure {
    if failure is io.Error(error) and error.reason is not :missing { fail error }
  }

  fail Replaced {}
}

// Waits for the writers' turn. Readers carry on until the commit.
pub fn Target.open(self) -> (Writer, Pager) {
  home = Home.to_edit(@path) catch io.Error { reason: :missing, .. } { fail Replaced {} }
  if not home.is_same_folder(@home) { fail Replaced {} }

  // The lock file marks a folder as a store's, so no other folder may get one.
  if not home.folder.exists(lock_name) { _ = @latest_version() }
  turn = locks.take_turn(home)
  _gate = locks.pass_gate(turn.home)
  opened = writer.open(turn)
  if not @is_store_of(opened.1) { fail Replaced {} }
  opened
}

// Gives `work` the pages to update, and does so again if it loses its turn before its commit. A
// missing file or a wrong page isn't blamed on a store that has been replaced.
pub fn Target.update<T: Owned, E>(
  self,
  work: fn(take Writer, take Pager) -> T fails E | Damage | Replaced | TurnLost | io.Error,
) -> T {
  var version = @began.root.version()
  loop {
    {
      (writer, pages) = @open()
      return work(writer, pages)
    } catch failure {
      match failure {
        TurnLost(_) => {}

        // Without the turn, it may have read a page that another update had just written.
        Damage(damage) => {
          latest = @latest_version()
          if latest == version { fail damage }
          version = latest
        }

        // This may have come after the commit, so the work can't be done again.
        io.Error(error) => {
          _ = @latest_version()
          fail error
        }
        else => fail failure
      }
    }
  }
}
