// The command line: reads the arguments and input, calls the engine and prints what it says.
import cli
import io
import system
import ./old/building
import ./old/checking
import ./old/hierarchy
import ./page { Damage }
import ./old/pager
import ./road_map { BadLine, Problem }
import ./old/routing { Route }
import ./old/store { Store }
import ./old/updating { Change }

// Finds the quickest routes on a road map whose travel times keep changing.
type Command =
  | build(store: cli.File, map: cli.FileOrDash)  // make a new store from a map
  | route(store: cli.File, from: Text, to: Text)  // print the quickest route
  | routes(store: cli.File, queries: cli.FileOrDash)  // answer each line, FROM TO, as it arrives
  | set(store: cli.File, street: Text, time: Text, back: Text?)  // change a street's time
  | update(store: cli.File, changes: cli.FileOrDash)  // make a file's changes, all or none
  | check(store: cli.File)  // check every page and every shortcut
  | info(store: cli.File)  // count what a store holds

Command is cli.Cli

const exit_no_route = 1
const exit_bad_request = 2
const exit_file_trouble = 3

data UnknownJunction { name: Text }

fn UnknownJunction.message(self) -> Text { "no junction is named {@name}" }

fn read_all(file: cli.FileOrDash) -> List<u8> { io.reader_or_stdin(file.path()).read_all() }

fn build(folder: Path, map_file: cli.FileOrDash) -> Text {
  building.create(folder, hierarchy.build(road_map.read(io.reader_or_stdin(map_file.path()))))
  info(folder)
}

fn info(folder: Path) -> Text {
  roads = Store.of(pager.open_to_read(folder))
  counts = [
    roads.junction_count().with_noun("junction", "junctions"),
    roads.street_count().with_noun("street", "streets"),
    roads.shortcut_count().with_noun("shortcut", "shortcuts"),
    roads.page_count().with_noun("page", "pages"),
  ]

  "{counts.join(", ")}\n"
}

fn check(folder: Path) -> Text {
  checking.check(Store.of(pager.open_to_read(folder)))
  "ok\n"
}

fn find_route(edit roads: Store, from: Str, to: Str) -> Route? {
  start = roads.find_junction(from) else fail UnknownJunction { name: from }
  end = roads.find_junction(to) else fail UnknownJunction { name: to }
  routing.quickest(edit roads, start, end)
}

// Returns none if there's no route.
fn directions(folder: Path, from: Str, to: Str) -> Text? {
  var roads = Store.of(pager.open_to_read(folder))
  route = try find_route(edit roads, from, to)
  var text = "{route.seconds} seconds\n"
  for leg in route.legs {
    (start, end) = (roads.junction_name(leg.from), roads.junction_name(leg.to))
    text.add("{roads.street_name(leg.street)} {start} -> {end} {leg.seconds}\n")
  }

  text
}

fn print_route(folder: Path, from: Str, to: Str) -> u8 {
  text = directions(folder, from, to)
  io.write_stdout(text else "no route\n")
  if text is none { exit_no_route } else { 0 }
}

// Returns a route's time and streets on one line.
fn answer(edit roads: Store, words: [Str]) -> Text {
  [from, to] = words else fail Problem.not_a_query
  route = find_route(edit roads, from, to) else return "no route"
  var text = "{route.seconds}"
  for leg in route.legs { text.add(" {roads.street_name(leg.street)}") }
  text
}

// The store is only locked while a line is being answered, so each sees the latest update.
fn print_routes(folder: Path, file: cli.FileOrDash) -> u8 {
  var memory: pager.Memory? = pager.open_to_read(folder).close(), exit_code: u8 = 0
  io.reader_or_stdin(file.path()).each_line(line => {
    var roads = Store.of(pager.open_to_read(folder, memory.take()))
    text = answer(edit roads, road_map.words_of(line)) catch failure {
      exit_code = exit_bad_request
      match failure {
        Problem(problem) => "error: {problem.message}"
        UnknownJunction(unknown) => "error: {unknown.message()}"
        else => fail failure
      }
    }

    memory = roads.close()
    io.write_stdout("{text}\n")
  })

  exit_code
}

fn set_street(folder: Path, street: Str, time: Str, back: Str?) -> Text {
  var words: List<[u8]> = [street.bytes, time.bytes]
  if back is some(word) { words.push(word.bytes) }
  var roads = Store.of(pager.open_to_update(folder))
  change = updating.parse_change(edit roads, words)
  commit_changes(roads, [change])
}

fn update(folder: Path, file: cli.FileOrDash) -> Text {
  input = read_all(file)  // This comes first, so that slow input holds up no other update.
  var roads = Store.of(pager.open_to_update(folder)), changes = List<Change>()
  _ = road_map.each_entry(
    road_map.without_byte_order_mark(input),
    (_, words) => changes.push(updating.parse_change(edit roads, words)),
  )
  commit_changes(roads, changes)
}

fn commit_changes(take roads: Store, changes: [Change]) -> Text {
  work = updating.apply(edit roads, changes)
  commit = roads.commit()
  if commit.setback is some(error) {
    io.print_error("shortcuts: the update is saved, but only in the redo log for now: {error}")
  }

  recomputed = work.recomputed.size.with_noun("shortcut", "shortcuts")
  pages = commit.pages.with_noun("page", "pages")
  "{recomputed} recomputed, {work.changed.with_commas()} with a new time, {pages} written\n"
}

// Each command has let go of the store before this prints, so a slow reader holds nobody up.
fn run(command: Command) -> u8 {
  match command {
    :build(folder, map_file) => io.write_stdout(build(folder.path(), map_file))
    :route(folder, from, to) => return print_route(folder.path(), from, to)
    :routes(folder, file) => return print_routes(folder.path(), file)
    :set(folder, street, time, back) =>
      io.write_stdout(set_street(folder.path(), street, time, back))
    :update(folder, file) => io.write_stdout(update(folder.path(), file))
    :check(folder) => io.write_stdout(check(folder.path()))
    :info(folder) => io.write_stdout(info(folder.path()))
  }

  0
}

fn report(exit_code: u8, message: Str) -> u8 {
  io.report(exit_code, "shortcuts: {system.unquoted_line(message)}")
}

fn main() -> u8 {
  command = cli.read<Command>("shortcuts") catch e { return cli.report(e) }
  run(command) catch failure {
    match failure {
      BadLine(line) => report(exit_bad_request, "line {line.number}: {line.problem.message}")
      Problem(problem) => report(exit_bad_request, problem.message)
      UnknownJunction(unknown) => report(exit_bad_request, unknown.message())
      Damage(damage) => report(exit_file_trouble, "the store can't be used: {damage}")
      io.Error(error) => report(exit_file_trouble, "{error}")
    }
  }
}
