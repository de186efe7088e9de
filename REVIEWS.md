# Reviews

## 2027-01-09, at 2614ebd

### Bugs, worst first

**1. An update that's still running can overwrite a new store that has taken its store's path.**

big.map is a grid of 700 by 700 junctions, with every street `<->` and 10 seconds. Three of its streets are
e0, e1 and e2. The update below widens the store.

```sh
shortcuts build data big.map
printf 'e0 999999999\ne1 999999999\ne2 999999999\n' | shortcuts update data - &
sleep 0.05; rm -r data
shortcuts build data examples/town.map          # 5 junctions, 6 streets
echo 'works towpath' | shortcuts close data -   # 1 closure in force
wait; shortcuts info data; shortcuts closures data
```

- Right: `data` is the town, with its closure. `build` and `close` both said that they were done (NOTES.md,
  rules 4 and 5), and NOTES.md allows for a store that's deleted and built again. The update may fail, or
  be lost with the store that was deleted.
- Seen: every command exits with 0, and none warns. `info` gives 490,000 junctions, `closures` prints
  nothing, and `route data depot castle` says that no junction is named depot. The new store is gone.
  The overwrite came in 6 runs of 6 with a pause of 0.05 or 0.1 s. From 0.2 s on, the update exited
  with 3 and did no harm.
- It's the same through a link, with nothing deleted or moved. With `cur -> v1` (the grid) and `v2` (the
  town), start that update on `cur`, and run `ln -sfn v2 cur` 0.1 s later. It exits with 0, `v2` now holds the
  grid, and `v1` doesn't have the update.
- An update that doesn't widen reaches the other store too. Build `v2` from the same grid with times of 20,
  give `cur` a report of 20,000 streets, and repoint the link after 0.2 s. While the report commits, `route` and
  `set` on the undamaged `v2` exit with 3 and "its shortcuts don't agree with its streets". They work again
  once it has ended.

NOTES.md warns against copying or moving a store during an update, but not against either of these.

**2. An open `routes` gives a wrong route if the first page is an old one among newer ones.** This is minor,
since it takes a lost write or a partial restore between two queries.

Build `data` from examples/town.map, and save the first 4,096 bytes of `data/pages`. Start `routes data -` and
ask `depot castle`. Run `echo 'works high-street' | shortcuts close data -`, write the saved bytes back in
place, and ask again.

- Right: exit 3, or `130 mill-lane hill-road`. Rule 6 says that an old but intact page among newer ones never
  gives a wrong route. A new `route` does exit with 3.
- Seen: `95 mill-lane high-street castle-gate`, along the closed street, and exit 0 at the end.

### For the owner to decide

- **A file that's cut short is taken as whole.** `towpath +120` cut to `towpath +12`, with no newline, adds 12
  and exits with 0. Should a last line with no newline be refused?
- **A byte-order mark inside a file becomes part of a closure's name.** Give `close` two files joined by `cat`,
  each with a mark and a line for `works`. That makes two closures whose names look alike, and `reopen works`
  exits with 0 and leaves the second street closed.
- **A file whose lines end in CR alone is one line.** If it begins with a comment, `update` changes nothing and
  exits with 0.
- **A signed update that exits with 3 may have been made**, as README.md says. `set data towpath +1` with
  standard output closed is one: it adds the second and exits with 3. A script that retries would add it twice.
- **A file of yours named `redo.new` in a store's folder is deleted by the next update**, even if it's that
  update's input. README.md lists the name as the store's.
- **A store whose `pages` is a link to another folder can't be used.** Commands exit with 3, and advise
  editing package.stet. A link to the whole folder works.

### Tried, with nothing found

- About 4,000 generated stores, each through up to 14 of `set`, `update`, `close` and `reopen`, against a
  separate model with Dijkstra's search, an open `routes`, `check` and at times a fresh build. They had zero
  times, ties, totals near 2^31, signed times at both limits, bad lines, names of up to 9 KB or with control
  bytes, and commits that a limit on file size left in the log.
- 1,680 stores with a flipped bit, a zeroed page, old pages or a cut-off end, closures included. `check` refused
  each one, and every other command gave the right answer or exited with 3.
- 23 shapes of map with up to 750,000 streets, such as paths, stars, trees, cliques and grids with depots. No
  command took over 4 s, except on the kind of map that README.md warns of (8 s).
- 200 `set +1` at once, 30 builds at once, waits of 400 s for a lock or for input, and signals during input.
- A store swapped, relinked or rebuilt under an open `routes`, a store inside a store, access lists through a
  widening, the three old formats with and without a log, an empty map, and odd signed times and names as
  arguments.

Not tried: other users, real power cuts, and maps near the limit of 100 million streets.
