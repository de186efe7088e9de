# Notes

An *update* is any of `set`, `update`, `close` and `reopen`. README.md explains the other terms.

## Rules that must always hold
1. A route takes exactly as many seconds as a plain shortest-path search finds, and there's no route
   only if that search finds none.
2. I can drive a route as it's listed. Its streets join up and their times add up to its time. None is
   closed or taken the wrong way, or in a direction that a closure covers, whatever reports arrive.
3. A change spreads no further along shortcuts whose times stay the same.
4. I have all of an update or none of it, even after a kill or a power cut, and a route never sees half of one.
5. An update that exits with 0 is kept in its own store, even after a kill or a power cut. Updates that arrive
   together don't undo each other, and none harms another store.
6. A page or a log whose bytes are damaged is reported, and never gives me a wrong route. Nor does
   an old but intact page among newer ones, however long `routes` has been open. Odds of one in four
   billion are good enough for this.
7. On an undamaged store, `routes` answers from the latest times, whatever they are and however long it
   has been open. That never rests on luck.
8. `build` never costs me a file in a folder that wasn't a store's.
9. An update, even a killed one, never changes who can read my store, so long as I'm in its group.
10. Once a closure is lifted, every answer is as if it had never been made.
11. A signed time gives the same answers as the plain time that it works out to. No time wraps round or is
    quietly cut to fit.
12. What `closures` prints reads back as the same closures.

## Other rules

### Maps and names
- A time may be 0, and a map has at most 100 million streets.
- A store's streets and junctions are fixed when it's built. A street that will open later can be
  listed as closed.
- Names are compared byte for byte. No two streets share a name, so a long road is listed in pieces.
- Two junctions may have several streets. A street may return to its own junction, and then a closure's
  FROM covers both of its directions.
- A one-way street can't be given a time for the way back, even `+0`.
- On the command line, put `--` before a name that could be taken for an option, such as `--help`.
- A closure whose name can't be an argument, because it has a NUL byte or is too long for the system, can be
  made and replaced, but `reopen` can't be given it.
- In any file, a line whose first name begins with a byte-order mark needs another mark before it. Arguments
  are taken as they are. `street` prints names as they are, with no extra mark, so such a line of its doesn't
  read back.

### Routes
- A route from a junction to itself takes 0 seconds and has no streets.
- Which of two equally quick routes is printed depends only on the map, its present times and the ranks that
  the store was built with. An older store may have other ranks if a junction has over 16 neighbors.
- `routes` answers a blank line with an error, so that answers match lines one for one. Its input has no
  comments, since a junction's name may begin with `#`. It carries on after a mistake, and exits with 2
  at the end.
- A commit waits for the queries in progress, and new ones wait for it. Nobody gives up waiting.
  `routes` takes up to 32 lines that have already arrived as one query.
- An open `routes` follows a store that's deleted and built again, or put back. It keeps the old file's
  space on the disk until its next query. Versions go by the clock, so two stores of one map differ in
  their bytes. If `pages` is copied over in place, and the clock has given the two files the very same
  version, only checksums tell their pages apart.

### Updates
- An update looks for its store before it reads its input, and exits with 3 at once if there's none. It holds no
  lock while it reads. One whose path has come to lead elsewhere by the end of its input is refused.
- A street has changed only if a file of changes leaves it with other times than it had. So a file that
  changes a street and changes it back recomputes nothing, writes no page and causes no widening.
- A signed time with over 999,999,999 after its sign is a mistake even for a closed direction.
- A shortcut counts as recomputed if what a courier meets on one of its streets has changed, or it has a
  new time or a new way.
- If an update reaches the redo log but not the pages, it warns and exits with 0, since it's saved.
- A user who isn't in the group of `pages` can't give the log that group. Where that would shut a reader out, as
  with mode 640, the update exits with 3 and changes nothing.

### Stores
- A folder that has `writer.lock` is a store's own, and `build` clears away any log or draft there. In
  any other, `build` refuses if anything is named `redo`, `redo.new`, `pages.new` or `pages`. It names
  the first, exits with 3 and changes nothing. No command puts `writer.lock` in a folder that it refuses.
- `pages` may be a relative link to another file in the store's folder, so long as it never leads out of it.
- The counts of pages include the ledger's, which has one for each 325 in a store over 1.3 MB, and those of
  closures. The pages of a lifted closure are kept for later ones, so a store stays as large as it was at
  its fullest.
- A time under a closure counts toward a widening once the closure is lifted, and a widened store stays so. A store
  is built with 64 bits if its total needs them, or it has a huge name or a junction of thousands of streets, or on
  a large map, of a hundred that lead far apart.
- A store in format 4 becomes format 5 when it first has a closure. From then on, a build of this program
  that has no `close` command refuses it.
- A store in format 1 or 2 that can't be written is converted in memory, by each command that reads it.
  One in format 3 is read as it is, and an open `routes` forgets all of its pages when it changes. Converting
  reads every page, so damage to any of them is reported. A store in format 2 or 3 is only converted if its
  shortcuts agree with its streets.
- A command that reads an old page among newer ones exits with 3, and says that the shortcuts don't agree
  with the streets. A log that's older than the pages is passed over. If the whole of an earlier store is
  put back, nothing can tell.
