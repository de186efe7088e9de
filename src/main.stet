// The command line: reads the arguments and input, calls the engine and prints what it says.
import cli
import io
import system
import ./building
import ./hierarchy
import ./page { Damage }
import ./pager
import ./road_map { BadLine }
import ./store { Store }

// Finds the quickest routes on a road map whose travel times keep changing.
type Command =
  | build(store: cli.File, map: cli.FileOrDash)  // make a new store from a map
  | info(store: cli.File)                        // count what a store holds

Command is cli.Cli

const exit_bad_request = 2
const exit_file_trouble = 3

fn read_all(file: cli.FileOrDash) -> List<u8> { io.reader_or_stdin(file.path()).read_all() }

fn build(folder: Path, map_file: cli.FileOrDash) -> Text {
  building.create(folder, hierarchy.build(road_map.parse(read_all(map_file))))
  info(folder)
}

fn info(folder: Path) -> Text {
  roads = Store.of(pager.open_to_read(folder))
  counts = [
    roads.junction_count().with_noun("junction", "junctions"),
    roads.street_count().with_noun("street", "streets"),
    roads.shortcut_count().with_noun("shortcut", "shortcuts"),
    roads.page_count().with_noun("page", "pages"),
  ]

  "{counts.join(", ")}\n"
}

// Each command has let go of the store before this prints, so a slow reader holds nobody up.
fn run(command: Command) -> u8 {
  match command {
    :build(folder, map_file) => io.write_stdout(build(folder.path(), map_file))
    :info(folder) => io.write_stdout(info(folder.path()))
  }

  0
}

fn report(exit_code: u8, message: Str) -> u8 {
  io.report(exit_code, "shortcuts: {system.unquoted_line(message)}")
}

fn main() -> u8 {
  command = cli.read<Command>("shortcuts") catch e { return cli.report(e) }
  run(command) catch failure {
    match failure {
      BadLine(line) => report(exit_bad_request, "line {line.number}: {line.problem.message}")
      Damage(damage) => report(exit_file_trouble, "the store can't be used: {damage}")
      io.Error(error) => report(exit_file_trouble, "{error}")
    }
  }
}
