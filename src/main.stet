// The command line: reads the arguments and input, calls the engine and prints what it says.
import cli
import io
import system
import ./building
import ./changes
import ./committing { Summary }
import ./hierarchy
import ./identity { Replaced }
import ./listings
import ./locks
import ./mistakes { BadLine, BadName, Problem }
import ./new_pages
import ./opening { Session }
import ./page { Damage }
import ./pager
import ./queries { UnknownJunction }
import ./rebuilding
import ./revisions { Revision }
import ./road_map
import ./store { Store }
import ./target { Target }
import ./writer { Writer }

// Finds the quickest routes on a road map whose travel times keep changing.
type Command =
  | build(store: cli.File, map: cli.FileOrDash)  // make a new store from a map
  | route(store: cli.File, from: Text, to: Text)  // print the quickest route
  | routes(store: cli.File, queries: cli.FileOrDash)  // answer each line, FROM TO, as it arrives
  | set(store: cli.File, street: Text, time: Text, back: Text?)  // set a time, or add +N or -N
  | update(store: cli.File, changes: cli.FileOrDash)  // make a file's changes, all or none
  | close(store: cli.File, file: cli.FileOrDash)  // put a file's closures in force, all or none
  | reopen(store: cli.File, closure: ClosureNames)  // lift closures, all or none
  | closures(store: cli.File)  // list the closures in force
  | street(store: cli.File, street: Text)  // print a street's own times and its closures
  | check(store: cli.File)  // check every page and every shortcut
  | info(store: cli.File)  // count what a store holds

type ClosureNames = List<Text> where it.size > 0

Command is cli.Cli

// A store is only changed by `create`, `replace` and `commit`, whose claims give the order. The
// rest of these read, take locks or fill a draft.
claim never uses files except [
  files.read,
  new_pages.create,
  Writer.replace,
  Writer.commit,
  locks.share_pages,
  locks.share_pages_without_gate,
  Target.open,
  pager.Pager.put,
  io.File.unlock,
]

// No file is changed by its path, which may have come to lead to another store.
claim never uses files except [
  files.read,
  io.make_folders,
  io.Folder.open_to_edit,
  io.Folder.lock,
  io.Folder.open_to_write,
  io.Folder.create_new,
  io.Folder.rename,
  io.Folder.remove,
  io.Folder.sync,
  io.File.lock,
  io.File.unlock,
  io.File.add,
  io.File.write_at,
  io.File.sync,
]

const exit_no_route = 1
const exit_bad_request = 2
const exit_file_trouble = 3

fn build(folder: Path, map_file: cli.FileOrDash) -> Text {
  map = road_map.read(io.reader_or_stdin(map_file.path()))
  building.create(folder, hierarchy.of(map))
  info(folder)
}

fn info(folder: Path) -> Text {
  roads = opening.to_read(folder)
  counts = [
    roads.contents.junctions.with_noun("junction", "junctions"),
    roads.contents.streets.with_noun("street", "streets"),
    roads.contents.shortcuts.with_noun("shortcut", "shortcuts"),
    roads.pager.root.end().with_noun("page", "pages"),
  ]

  "{counts.join(", ")}\n"
}

fn check(folder: Path) -> Text {
  rebuilding.check(opening.to_read(folder))
  "ok\n"
}

fn print_route(folder: Path, from: Str, to: Str) -> u8 {
  text = queries.directions(opening.to_read(folder), from, to)
  io.write_stdout(text else "no route\n".bytes)
  if text is none { exit_no_route } else { 0 }
}

fn print_routes(folder: Path, file: cli.FileOrDash) -> u8 {
  var session = Session.new(folder)

  // A store that can't be used is reported even with no queries.
  session.with_store((edit _) => {})
  if queries.print_answers(session, io.reader_or_stdin(file.path())) { 0 } else { exit_bad_request }
}

fn set_street(folder: Path, street: Str, time: Str, back: Str?) -> Text {
  var words: List<[u8]> = [street.bytes, time.bytes]
  if back is some(word) { words.push(word.bytes) }
  times_line(run_update(Target.of(folder), (edit roads) => {
    requests = changes.parse_one(edit roads, words)
    revisions.retime(roads, requests)
  }))
}

fn update(folder: Path, file: cli.FileOrDash) -> Text {
  target = Target.of(folder)

  // This comes before the turn, so that slow input holds up no other update.
  input = io.reader_or_stdin(file.path()).read_all()
  times_line(
    run_update(target, (edit roads) => revisions.retime(roads, changes.parse(roads, input)))
  )
}

fn close(folder: Path, file: cli.FileOrDash) -> Text {
  target = Target.of(folder)
  input = io.reader_or_stdin(file.path()).read_all()
  closures_line(run_update(target, (edit roads) => revisions.close(edit roads, input)))
}

fn reopen(folder: Path, names: [Text]) -> Text {
  closures_line(run_update(Target.of(folder), (edit roads) => revisions.reopen(edit roads, names)))
}

fn run_update<E>(
  target: Target,
  revise: fn(edit Store) -> Revision fails E | Damage | io.Error,
) -> Summary {
  summary = committing.run(target, revise)
  if summary.commit.setback is some(error) {
    io.print_error("shortcuts: the update is saved, but only in the redo log for now: {error}")
  }

  summary
}

fn shortcut_counts(summary: Summary) -> Text {
  recomputed = summary.work.recomputed.with_noun("shortcut", "shortcuts")
  "{recomputed} recomputed, {summary.work.changed.with_commas()} with a new time"
}

fn times_line(summary: Summary) -> Text {
  "{shortcut_counts(summary)}, {summary.commit.pages.with_noun("page", "pages")} written\n"
}

fn closures_line(summary: Summary) -> Text {
  "{summary.closures.with_noun("closure", "closures")} in force, {shortcut_counts(summary)}\n"
}

// Each command has let go of the store before this prints, so a slow reader holds nobody up.
fn run(command: Command) -> u8 {
  match command {
    :build(folder, map_file) => io.write_stdout(build(folder.path(), map_file))
    :route(folder, from, to) => return print_route(folder.path(), from, to)
    :routes(folder, file) => return print_routes(folder.path(), file)
    :set(folder, street, time, back) =>
      io.write_stdout(set_street(folder.path(), street, time, back))
    :update(folder, file) => io.write_stdout(update(folder.path(), file))
    :close(folder, file) => io.write_stdout(close(folder.path(), file))
    :reopen(folder, names) => io.write_stdout(reopen(folder.path(), names))
    :closures(folder) => io.write_stdout(listings.closures(opening.to_read(folder.path())))
    :street(folder, name) => io.write_stdout(listings.street(opening.to_read(folder.path()), name))
    :check(folder) => io.write_stdout(check(folder.path()))
    :info(folder) => io.write_stdout(info(folder.path()))
  }

  0
}

fn report(exit_code: u8, message: Str) -> u8 {
  io.report(exit_code, "shortcuts: {system.unquoted_line(message)}")
}

fn main() -> u8 {
  command = cli.read<Command>("shortcuts") catch e { return cli.report(e) }
  run(command) catch failure {
    match failure {
      BadLine(line) => report(exit_bad_request, line.message())
      BadName(name) => report(exit_bad_request, name.message())
      Problem(problem) => report(exit_bad_request, problem.message)
      UnknownJunction(unknown) => report(exit_bad_request, unknown.message())
      Damage(damage) => report(exit_file_trouble, "the store can't be used: {damage}")
      Replaced(_) =>
        report(exit_file_trouble, "the store was replaced or deleted during this update")
      io.Error(error) => report(exit_file_trouble, "{error}")
    }
  }
}
