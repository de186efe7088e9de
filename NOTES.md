# Notes

## Open questions
- Should `street` also print an extra byte-order mark before a line that begins with one? Only `closures` was
  asked to, so `street` prints names as they are, and such a line of its doesn't read back.

## Rules that must always hold
1. A route takes exactly as many seconds as a plain shortest-path search finds, and there's no route
   only if that search finds none.
2. I can drive a route as it's listed: its streets join up, none is closed or taken the wrong way,
   and their times add up to its time.
3. A change spreads no further along shortcuts whose times stay the same.
4. After a kill or a power cut, I have all of an update or none of it, and all of it if I was told
   that it's done.
5. A route never sees half of an update, and updates that arrive together don't undo each other.
6. A page or a log whose bytes are damaged is reported, and never gives me a wrong route. Nor does
   an old but intact page among newer ones, however long `routes` has been open. Odds of one in four
   billion are good enough for this.
7. On an undamaged store, `routes` answers from the latest times, whatever they are and however long it
   has been open. That never rests on luck.
8. `build` never costs me a file in a folder that wasn't a store's.
9. An update, even a killed one, never changes who can read my store, so long as I'm in its group.
10. No route takes a direction that a closure covers, whatever reports arrive.
11. Once a closure is lifted, every answer is as if it had never been made.
12. A signed time gives the same answers as the plain time that it works out to.
13. No time wraps round or is quietly cut to fit.
14. An update that exits with 0 is kept in its own store, and no update harms another store.
15. What `closures` prints reads back as the same closures.

## Other rules
- A time is at most 999,999,999 seconds and a map has at most 100 million streets, so that no route's
  time can overflow. A time may be 0.
- A store's streets and junctions are fixed when it's built. A street that will open later can be
  listed as closed.
- Names are compared byte for byte. No two streets share a name, so a long road is listed in pieces.
- On the command line, put `--` before a name that could be taken for an option, such as `--help`.
- Two junctions may have several streets, and a street may return to its own junction.
- A one-way street can't be given a time for the way back.
- A route from a junction to itself takes 0 seconds and has no streets.
- Which of two equally quick routes is printed depends only on the map and its present times. But a
  store keeps the ranks that it was built with, and earlier releases ranked a map differently if it has
  a junction with over 16 neighbors.
- A street has changed only if a file of changes leaves it with other times than it had. So on every store, a
  file that changes a street and changes it back recomputes nothing, writes no page and causes no widening.
- A signed time with over 999,999,999 after its sign is a mistake even for a closed direction. So is `+0` as
  the way back of a one-way street.
- `routes` answers a blank line with an error, so that answers match lines one for one. Its input has no
  comments, since a junction's name may begin with `#`. It carries on after a mistake, and exits with 2
  at the end.
- A commit waits for the queries in progress, and new ones wait for it. Nobody gives up waiting.
  `routes` takes up to 32 lines that have already arrived as one query.
- A shortcut counts as recomputed if what a courier meets on one of its streets has changed, or it has a
  new time or a new way.
- `close` and `reopen` are updates, so every rule here for an update holds for them.
- A closure whose name can't be an argument, because it has a NUL byte or is too long for the system, can be
  made and replaced, but `reopen` can't be given it.
- Both directions of a street that returns to its own junction leave it, so FROM covers both.
- A query that begins with a junction whose name begins with a byte-order mark needs another before it. So does
  such a street's line in a map or a file of changes. Arguments are taken as they are.
- An update looks for its store before it reads its input, and exits with 3 at once if there's none. It holds no
  lock while it reads. One whose path has come to lead elsewhere by the end of its input is refused.
- `pages` may be a relative link to another file in the store's folder, so long as it never leads out of it.
- The counts of pages include those of closures. The pages of a lifted closure are kept for later ones,
  so a store stays as large as it was at its fullest.
- The release before closures can use a store until it first has a closure, and refuses it from then on.
- A store keeps times in 32 bits while its streets take under 2^31 - 1 seconds all together. An update
  that might pass that first rewrites the whole store with 64 bits, and it stays so. That's larger and
  slower, and gives the same answers. So is a store with a huge name or a junction of thousands of streets,
  or on a large map, of a hundred that lead far apart. A time under a closure counts once it's lifted.
- A store in the first or second format that can't be written is converted in memory, by each command
  that reads it. One in the third is read as it is, and an open `routes` forgets all of its pages when
  it changes. Converting reads every page, so damage to any of them is reported. A store in the second or
  third format is only converted if its shortcuts agree with its streets.
- The counts of pages include the ledger's, which has one for each 325 in a store over 1.3 MB.
- A folder that has `writer.lock` is a store's own, and `build` clears away any log or draft there. In
  any other, `build` refuses if anything is named `redo`, `redo.new`, `pages.new` or `pages`. It names
  the first, exits with 3 and changes nothing. No command puts `writer.lock` in a folder that it refuses.
- The log and its draft get the permissions that `pages` has when the update writes them. A user who
  isn't in its group can't give them that group. Where that would shut a reader out, as with mode 640, the
  update exits with 3 and changes nothing.
- An open `routes` follows a store that's deleted and built again, or put back. It keeps the old file's
  space on the disk until its next query. Versions go by the clock, so two stores of one map differ in
  their bytes. If `pages` is copied over in place, and the clock has given the two files the very same
  version, only checksums tell their pages apart.
- If an update reaches the redo log but not the pages, it warns and exits with 0, since it's saved.
- A command that reads an old page among newer ones exits with 3, and says that the shortcuts don't agree
  with the streets. A log that's older than the pages is passed over. If the whole of an earlier store is
  put back, nothing can tell.
