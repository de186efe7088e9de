# Notes

## Open questions
- SPEC.md gives no format for a map or a change, and no commands. README.md has the ones chosen here.
- It speaks only of travel times that change. So a store's streets and junctions are fixed when it's
  built, and a new street needs a new store. A street that will open later can be listed as closed.
- Is a 32-bit checksum enough to tell a page's versions apart? About one changed page in four billion
  keeps its checksum, and times can be picked so that one does. A `routes` that's open then answers from
  the page that it has, against rules 1 and 6, until it's restarted. Numbering each page's versions would
  rule that out, but needs a new format.
- Should `build` refuse a map that's unlike roads, or a folder that isn't empty? It does neither. Many
  long streets between unrelated places multiply the shortcuts, and nothing limits the memory that they
  take. And it removes any files named `redo` and `pages.new` from the folder, as an earlier store's.

## Rules that must always hold
1. A route takes exactly as many seconds as a plain shortest-path search finds, and there's no route
   only if that search finds none.
2. I can drive a route as it's listed: its streets join up, none is closed or taken the wrong way,
   and their times add up to its time.
3. A change spreads no further along shortcuts whose times stay the same.
4. After a kill or a power cut, I have all of an update or none of it, and all of it if I was told
   that it's done.
5. A route never sees half of an update, and updates that arrive together don't undo each other.
6. A page or a log whose bytes are damaged is reported, and never gives me a wrong route. Nor does
   an old but intact page among newer ones.

## Other rules
- A time is at most 999,999,999 seconds and a map has at most 100 million streets, so that no route's
  time can overflow. A time may be 0.
- Names are compared byte for byte. No two streets share a name, so a long road is listed in pieces.
- On the command line, put `--` before a name that could be taken for an option, such as `--help`.
- Two junctions may have several streets, and a street may return to its own junction.
- A one-way street can't be given a time for the way back.
- A route from a junction to itself takes 0 seconds and has no streets.
- Which of two equally quick routes is printed depends only on the map and its present times. But a
  store keeps the ranks that it was built with, and earlier releases ranked a map differently if it has
  a junction with over 16 neighbors.
- If a file of changes names a street twice, the later line stands.
- `routes` answers a blank line with an error, so that answers match lines one for one. Its input has no
  comments, since a junction's name may begin with `#`. It carries on after a mistake, and exits with 2
  at the end.
- A commit waits for the queries in progress, and new ones wait for it. Nobody gives up waiting.
  `routes` takes up to 32 lines that have already arrived as one query.
- A shortcut counts as recomputed if one of its streets changed, or it has a new time or a new way.
- A store keeps times in 32 bits while its streets take under 2^31 - 1 seconds all together. An update
  that might pass that first rewrites the whole store with 64 bits, and it stays so. That's larger and
  slower, and gives the same answers. So is a store with a huge name or a junction of thousands of streets,
  or on a large map, of a hundred that lead far apart.
- A store in an older format that can't be written is converted in memory, by each command that reads it.
  Converting reads every page, so damage to any of them is reported. A store in the second format is
  only converted if its shortcuts agree with its streets.
- The counts of pages include the ledger's, which has about one for each thousand in a store over 4 MB.
- If an update reaches the redo log but not the pages, it warns and exits with 0, since it's saved.
- The file `redo` is part of the store whenever it's there. Copy or move a store as a whole folder,
  while no update is running. A command that reads an old page among newer ones exits with 3, and says
  that the shortcuts don't agree with the streets. A log that's older than the pages is passed over. If
  the whole of an earlier store is put back, nothing can tell.
