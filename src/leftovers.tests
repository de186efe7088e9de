// The two ways for a store to be left with a log.
import system { FakeDisk }
import ./bulk
import ./drafts
import ./home { Home, log_draft_name }
import ./page { Page }
import ./pager { Pager }
import ./redo
import ./writer { Writer }

with Fs, Disk, FileInfo, FileControl = FakeDisk.new()

// A commit syncs its log's draft, and the rename syncs that again and then the folder. The next
// sync is of the pages in their places.
const syncs_to_publish_log = 3

// Makes a real commit on a disk that fails once the log has its name. The pages are written in
// their places, but aren't synced.
pub fn commit_without_last_sync(take writer: Writer, take pages: Pager) {
  Fs.syncs_before_failure = syncs_to_publish_log
  expect writer.finish(pages).setback is not none
  Fs.syncs_before_failure = none
}

// Leaves the folder as a kill would, just as the log has its name. The pages have to be sealed, and
// may be in any format.
pub fn put_log(folder: Path, pages: Map<Size, Box<Page>>) {
  home = Home.to_edit(folder)
  redo.write(
    drafts.create(home, log_draft_name),
    pages.keys(),
    bulk.batch_pages,
    (number, edit log) => log.extend(pages[number].value),
  )
  redo.publish(home)
}
