// The command line: reads the arguments and input, calls the engine and prints what it says.
import cli
import io
import system
import ./building
import ./changes { Change }
import ./hierarchy
import ./opening { Session }
import ./page { Damage }
import ./pager
import ./queries { UnknownJunction }
import ./ranking
import ./rebuilding
import ./road_map { BadLine, BadName, Problem }
import ./store { Store }
import ./streets
import ./updating

// Finds the quickest routes on a road map whose travel times keep changing.
type Command =
  | build(store: cli.File, map: cli.FileOrDash)  // make a new store from a map
  | route(store: cli.File, from: Text, to: Text)  // print the quickest route
  | routes(store: cli.File, queries: cli.FileOrDash)  // answer each line, FROM TO, as it arrives
  | set(store: cli.File, street: Text, time: Text, back: Text?)  // change a street's time
  | update(store: cli.File, changes: cli.FileOrDash)  // make a file's changes, all or none
  | street(store: cli.File, street: Text)  // print a street's own times and its closures
  | check(store: cli.File)  // check every page and every shortcut
  | info(store: cli.File)  // count what a store holds

Command is cli.Cli

// A store is only changed by `create`, `replace` and `commit`, whose claims give the order. The
// rest of these read, take locks or fill a draft.
claim never uses files except [
  files.read,
  pager.create,
  pager.Pager.replace,
  pager.Pager.commit,
  pager.open_to_read,
  pager.open_to_update,
  pager.Pager.put,
  io.File.unlock,
]

const exit_no_route = 1
const exit_bad_request = 2
const exit_file_trouble = 3

fn build(folder: Path, map_file: cli.FileOrDash) -> Text {
  map = road_map.read(io.reader_or_stdin(map_file.path()))
  ranks = ranking.rank(map)
  building.create(folder, hierarchy.build(map, ranks))
  info(folder)
}

fn info(folder: Path) -> Text {
  roads = opening.to_read(folder)
  counts = [
    roads.contents.junctions.with_noun("junction", "junctions"),
    roads.contents.streets.with_noun("street", "streets"),
    roads.contents.shortcuts.with_noun("shortcut", "shortcuts"),
    roads.pager.root.end().with_noun("page", "pages"),
  ]

  "{counts.join(", ")}\n"
}

fn check(folder: Path) -> Text {
  rebuilding.check(opening.to_read(folder))
  "ok\n"
}

fn describe_street(folder: Path, name: Str) -> List<u8> {
  var roads = opening.to_read(folder)
  place = streets.named(edit roads, name)
  ends = place.ends(edit roads)
  streets.map_line(name, ends, place.times(edit roads))
}

fn print_route(folder: Path, from: Str, to: Str) -> u8 {
  text = queries.directions(opening.to_read(folder), from, to)
  io.write_stdout(text else "no route\n".bytes)
  if text is none { exit_no_route } else { 0 }
}

fn print_routes(folder: Path, file: cli.FileOrDash) -> u8 {
  var session = Session.new(folder)

  // A store that can't be used is reported even with no queries.
  session.with_store((edit _) => {})
  if queries.print_answers(session, io.reader_or_stdin(file.path())) { 0 } else { exit_bad_request }
}

fn set_street(folder: Path, street: Str, time: Str, back: Str?) -> Text {
  var words: List<[u8]> = [street.bytes, time.bytes]
  if back is some(word) { words.push(word.bytes) }
  commit_changes(folder, (edit roads) => [changes.parse_one(edit roads, words)])
}

fn update(folder: Path, file: cli.FileOrDash) -> Text {
  // This comes first, so that slow input holds up no other update.
  input = io.reader_or_stdin(file.path()).read_all()
  commit_changes(folder, (edit roads) => changes.parse(roads, input))
}

fn commit_changes<E>(
  folder: Path,
  parse: fn(edit Store) -> List<Change> fails E | Damage | io.Error,
) -> Text {
  var roads = opening.to_update(folder)
  var all = parse(edit roads)
  if not updating.has_room(roads, all) {
    roads = rebuilding.widen(roads)
    all = parse(edit roads)  // The groups have new addresses.
  }

  (work, pages) = updating.apply(roads, all)
  commit = pages.finish()
  if commit.setback is some(error) {
    io.print_error("shortcuts: the update is saved, but only in the redo log for now: {error}")
  }

  recomputed = work.recomputed.with_noun("shortcut", "shortcuts")
  written = commit.pages.with_noun("page", "pages")
  "{recomputed} recomputed, {work.changed.with_commas()} with a new time, {written} written\n"
}

// Each command has let go of the store before this prints, so a slow reader holds nobody up.
fn run(command: Command) -> u8 {
  match command {
    :build(folder, map_file) => io.write_stdout(build(folder.path(), map_file))
    :route(folder, from, to) => return print_route(folder.path(), from, to)
    :routes(folder, file) => return print_routes(folder.path(), file)
    :set(folder, street, time, back) =>
      io.write_stdout(set_street(folder.path(), street, time, back))
    :update(folder, file) => io.write_stdout(update(folder.path(), file))
    :street(folder, name) => io.write_stdout(describe_street(folder.path(), name))
    :check(folder) => io.write_stdout(check(folder.path()))
    :info(folder) => io.write_stdout(info(folder.path()))
  }

  0
}

fn report(exit_code: u8, message: Str) -> u8 {
  io.report(exit_code, "shortcuts: {system.unquoted_line(message)}")
}

fn main() -> u8 {
  command = cli.read<Command>("shortcuts") catch e { return cli.report(e) }
  run(command) catch failure {
    match failure {
      BadLine(line) => report(exit_bad_request, line.message())
      BadName(name) => report(exit_bad_request, name.message())
      Problem(problem) => report(exit_bad_request, problem.message)
      UnknownJunction(unknown) => report(exit_bad_request, unknown.message())
      Damage(damage) => report(exit_file_trouble, "the store can't be used: {damage}")
      io.Error(error) => report(exit_file_trouble, "{error}")
    }
  }
}
