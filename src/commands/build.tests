// Making a store, and leaving other files alone.
import server/scenarios { read_file_bytes, run_command, write_file }
import /src/main { printed, refused, separate_streets, with_tool, with_town }

fn files_in_docs() -> Map<Text, List<u8>> {
  scenarios.main_host().edit_disk(disk => disk.files.filter((path, _) => path.starts_with("docs/")))
}

test "build and info count what's stored" with scenarios {
  with_tool(() => {
    expect run_command("build db town") == printed("5 junctions, 6 streets, 7 shortcuts, 7 pages\n")
    expect run_command("info db") == printed("5 junctions, 6 streets, 7 shortcuts, 7 pages\n")
    expect run_command("build empty -") == printed("0 junctions, 0 streets, 0 shortcuts, 4 pages\n")
  })
}

test "build refuses a bad map, and keeps a store that's there" with scenarios {
  with_town(() => {
    expect run_command("build new -", input: "s a -> b 1 2")
      == refused(2, "line 1: a one-way street has only one time")
    expect run_command("info new") == refused(3, "\"new/pages\": no such file or folder")

    before = read_file_bytes("db/pages")
    expect run_command("build db lane") == refused(3, "\"db/pages\": it already exists")
    expect read_file_bytes("db/pages") == before
  })
}

test "build refuses a folder whose own files have a store's names, every time" with scenarios {
  name = each("redo", "redo.new", "pages.new")
  with_tool(() => {
    write_file("docs/{name}", "lane depot <-> market 40\n")
    for map in ["town", "docs/{name}", "docs/{name}"] {
      expect run_command("build docs {map}") == refused(3, "\"docs/{name}\": it already exists")
    }

    expect run_command("build data docs/{name}")
      == printed("2 junctions, 1 street, 1 shortcut, 7 pages\n")
  })
}

test "in a folder that has writer.lock, build clears away what's left" with scenarios {
  with_tool(() => {
    write_file("data/four.map", separate_streets(4, 64))
    write_file("data/writer.lock", "")
    write_file("data/pages.new", "left by a killed build")
    write_file("data/redo", "left by a deleted store")
    expect run_command("build data data/four.map")
      == printed("8 junctions, 4 streets, 4 shortcuts, 7 pages\n")
    expect run_command("check data") == printed("ok\n")
  })
}

// A command that left writer.lock behind would let the next build take the folder for a store's.
test "no command costs me a file in a folder that isn't a store's, or marks it as one"
    with scenarios {
  mine = ["redo", "redo.new", "pages.new", "pages", "redo.txt"].filter(_ => each(false, true))
  with_tool(() => {
    for name in mine { write_file("docs/{name}", "my own {name}") }
    before = files_in_docs()
    for command in [
      "set docs l 2", "update docs storm", "route docs a b", "routes docs -", "check docs",
      "info docs", "close docs -", "reopen docs works", "closures docs", "street docs l",
    ] {
      expect run_command(command).exit_code == 3 and files_in_docs() == before
    }

    built = run_command("build docs lane")
    if mine.find_where(name => name != "redo.txt") is some(first) {
      expect built == refused(3, "\"docs/{mine[first]}\": it already exists")
      expect files_in_docs() == before
    } else {
      expect built.exit_code == 0 and run_command("set docs l 2").exit_code == 0
      expect before.all((path, bytes) => read_file_bytes(path) == bytes)
    }
  })
}
