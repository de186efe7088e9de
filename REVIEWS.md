# Reviews

## 2027-01-09, at 2614ebd

### Bugs, worst first

**1. An update that's still running can overwrite a new store that has taken its store's path.**

big.map is a grid of 700 by 700 junctions, with every street `<->` and 10 seconds. Three of its streets are
e0, e1 and e2. The update below widens the store.

```sh
shortcuts build data big.map
printf 'e0 999999999\ne1 999999999\ne2 999999999\n' | shortcuts update data - &
sleep 0.05; rm -r data
shortcuts build data examples/town.map          # 5 junctions, 6 streets
echo 'works towpath' | shortcuts close data -   # 1 closure in force
wait; shortcuts info data; shortcuts closures data
```

- Right: `data` is the town, with its closure. `build` and `close` both said that they were done (NOTES.md,
  rules 4 and 5), and NOTES.md allows for a store that's deleted and built again. The update may fail, or
  be lost with the store that was deleted.
- Seen: every command exits with 0, and none warns. `info` gives 490,000 junctions, `closures` prints
  nothing, and `route data depot castle` says that no junction is named depot. The new store is gone.
  The overwrite came in 6 runs of 6 with a pause of 0.05 or 0.1 s. From 0.2 s on, the update exited
  with 3 and did no harm.
- It's the same through a link, with nothing deleted or moved. With `cur -> v1` (the grid) and `v2` (the
  town), start that update on `cur`, and run `ln -sfn v2 cur` 0.1 s later. It exits with 0, `v2` now holds the
  grid, and `v1` doesn't have the update.
- An update that doesn't widen reaches the other store too. Build `v2` from the same grid with times of 20,
  give `cur` a report of 20,000 streets, and repoint the link after 0.2 s. While the report commits, `route` and
  `set` on the undamaged `v2` exit with 3 and "its shortcuts don't agree with its streets". They work again
  once it has ended.

NOTES.md warns against copying or moving a store during an update, but not against either of these.

**2. An open `routes` gives a wrong route if the first page is an old one among newer ones.** This is minor,
since it takes a lost write or a partial restore between two queries.

Build `data` from examples/town.map, and save the first 4,096 bytes of `data/pages`. Start `routes data -` and
ask `depot castle`. Run `echo 'works high-street' | shortcuts close data -`, write the saved bytes back in
place, and ask again.

- Right: exit 3, or `130 mill-lane hill-road`. Rule 6 says that an old but intact page among newer ones never
  gives a wrong route. A new `route` does exit with 3.
- Seen: `95 mill-lane high-street castle-gate`, along the closed street, and exit 0 at the end.

### For the owner to decide

- **A file that's cut short is taken as whole.** `towpath +120` cut to `towpath +12`, with no newline, adds 12
  and exits with 0. Should a last line with no newline be refused?
- **A byte-order mark inside a file becomes part of a closure's name.** Give `close` two files joined by `cat`,
  each with a mark and a line for `works`. That makes two closures whose names look alike, and `reopen works`
  exits with 0 and leaves the second street closed.
- **A file whose lines end in CR alone is one line.** If it begins with a comment, `update` changes nothing and
  exits with 0.
- **A signed update that exits with 3 may have been made**, as README.md says. `set data towpath +1` with
  standard output closed is one: it adds the second and exits with 3. A script that retries would add it twice.
- **A file of yours named `redo.new` in a store's folder is deleted by the next update**, even if it's that
  update's input. README.md lists the name as the store's.
- **A store whose `pages` is a link to another folder can't be used.** Commands exit with 3, and advise
  editing package.stet. A link to the whole folder works.

### Tried, with nothing found

- About 4,000 generated stores, each through up to 14 of `set`, `update`, `close` and `reopen`, against a
  separate model with Dijkstra's search, an open `routes`, `check` and at times a fresh build. They had zero
  times, ties, totals near 2^31, signed times at both limits, bad lines, names of up to 9 KB or with control
  bytes, and commits that a limit on file size left in the log.
- 1,680 stores with a flipped bit, a zeroed page, old pages or a cut-off end, closures included. `check` refused
  each one, and every other command gave the right answer or exited with 3.
- 23 shapes of map with up to 750,000 streets, such as paths, stars, trees, cliques and grids with depots. No
  command took over 4 s, except on the kind of map that README.md warns of (8 s).
- 200 `set +1` at once, 30 builds at once, waits of 400 s for a lock or for input, and signals during input.
- A store swapped, relinked or rebuilt under an open `routes`, a store inside a store, access lists through a
  widening, the three old formats with and without a log, an empty map, and odd signed times and names as
  arguments.

Not tried: other users, real power cuts, and maps near the limit of 100 million streets.

## 2027-01-09, a second review, at 90c72bd

The code is the same as above, so bugs 1 and 2 still stand. This review looked elsewhere.

### Bugs, worst first

Both use the map `region(1000, random.Random(1))` from test/roads.py, which has 985,919 junctions.

**3. After an update is interrupted as it commits, `routes` is over 200 times slower until the next update.**

report has 20,000 streets from `retimed`, in the same script. Start `routes data -`, and ask it 20,000
routes between random junctions, a line at a time. Run this, and then ask the same routes again.

```sh
shortcuts update data report &
until [ -e data/redo ]; do :; done; kill -9 $!    # leaves a log of 68 MB
```

- Right: about 1.5 s, as before the kill. README.md gives 1.9 s for that many routes, and a kill during an
  update is a case that SPEC.md names.
- Seen: **366 s**. The answers are right, and nothing warns. A new `routes` is as slow, and `check` says `ok`
  and doesn't cure it. After `shortcuts update data /dev/null`, the same routes take 1.5 s again.
- A report of 1,000 streets makes each route 50 times slower (3.7 ms for 0.075). With the 20,000 routes in a
  file, the larger report makes them take 12.6 s for 1.3.
- Ctrl-C and SIGTERM leave the same log. The window was the last 0.04 s of an update of 0.15 s. It takes no
  timing if `pages` can't be written, as under `ulimit -f`: the update warns that it's only in the log, exits
  with 0, and the file of routes is as slow.

**4. If `writer.lock` is deleted while an update widens the store, another update can be lost.** This is
unlikely, but the file is always there, so it looks like a stale lock to someone whose command is waiting.

```sh
printf 'e0,0 999999999\ne1,0 999999999\ne2,0 999999999\n' | shortcuts update data - &
sleep 0.1; rm data/writer.lock
echo 'works e500,512' | shortcuts close data -    # 1 closure in force
wait; shortcuts closures data; shortcuts route data 500,512 501,512
```

- Right: the closure is in force, or one of the two commands fails (NOTES.md, rules 4, 5 and 10). Neither
  README.md nor NOTES.md warns against deleting the file, and `close` makes a new one without a word.
- Seen: both exit with 0. `closures` prints nothing, the route goes along `e500,512`, and `check` says `ok`.
  That came in 7 runs of 7, with pauses of 0.05 to 0.3 s.
- With a report that doesn't widen, nothing was lost in 27 runs. In 16 of them the report exited with 3, and
  it could call the undamaged store damaged.

### For the owner to decide

- **A backup that's copied over a store keeps the update that it was meant to undo, if that left a log.** Run
  `cp -r data backup`, interrupt an update as in bug 3, and run `cp -r backup/. data`. `street` still gives the
  update's times, and `check` says `ok`. Whoever then enters the same delays again counts them twice. NOTES.md
  says that `redo` is part of the store, but README.md doesn't say how to make or restore a backup.
- **A copy made with hard links (`cp -al`) isn't a backup.** A later `set` on the store changes the copy too.
- **A store can't be named as `data/.`** Commands exit with 3, and the message doesn't give the path. `data/`
  and `.` work.

### Tried, with nothing found

- About 3,000 stores of 11 shapes, with up to 45,000 streets. Some 2,500 were built and updated by six earlier
  releases, each compiled from the history. Some had a leftover log, or couldn't be converted at first. Each gave
  its old release's routes. Then it took reports and closures under an open `routes`, against Dijkstra's search,
  with no loop in any route, even where every time was 0.
- A map of exactly 100 million streets, in a chain, and a route along 25 million of them. `build` took 44 s and
  `check` 16 GB. `set`, `close` and `street` were right and instant, and one more street was refused.
- A grid of a million junctions, too large for the cache, through 24 reports and a widening. An open `routes`
  agreed with a new one on 36,000 routes, and stayed under 300 MB.
- Two million closures, a million on one street, 100,000 lifted at once, and 4,000 with dated names of up to
  4 KB, which came and went without the store's growing steadily.
- Input from pipes and links, odd names for a store, closed and full standard streams, `routes` appending to its
  own input, one core, few file descriptors, and root updating a store that has another owner.
- Millions of streets between the same two junctions. A report on all of a million took 0.3 s, and one on three
  million hadn't ended after 100 s. No real map is like that, so it isn't counted as a bug.

Not tried: running as another user, and real power cuts.
