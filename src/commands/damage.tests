// Pages that are damaged, or intact but old.
import server/scenarios { read_file_bytes, run_command, write_file }
import /src/main { close_lines, printed, refused, with_tool, with_town }

test "another program's file isn't taken for a store" with scenarios {
  with_tool(() => {
    write_file("db/pages", "hello")
    expect run_command("info db") == refused(3, "the store can't be used: page 0 is damaged")
  })
}

test "a damaged page never changes a route, and check finds it" with scenarios {
  with_town(() => {
    right = run_command("route db depot castle")
    intact = read_file_bytes("db/pages") else panic("it was just built")
    for number in 0..7 {
      var bytes = copy intact
      bytes[number * 4096 + 8] ^= 1
      write_file("db/pages", bytes)

      damaged = refused(3, "the store can't be used: page {number} is damaged")
      expect run_command("check db") == damaged

      // A route doesn't read the list of districts, or the index of streets.
      expect run_command("route db depot castle") == if number is 1 | 3 { right } else { damaged }
    }
  })
}

test "shortcuts from before an update are noticed, though their page is intact" with scenarios {
  with_town(() => {
    stale = read_file_bytes("db/pages") else panic("it was just built")
    expect run_command("set db high-street closed").exit_code == 0
    expect run_command("check db") == printed("ok\n")

    var mixed = read_file_bytes("db/pages") else panic("it was just updated")
    mixed[5 * 4096..6 * 4096].copy_from(stale[5 * 4096..6 * 4096])
    write_file("db/pages", mixed)
    out_of_step = refused(3, "the store can't be used: its shortcuts don't agree with its streets")
    expect run_command("check db") == out_of_step
    expect run_command("route db depot castle") == out_of_step
  })
}

test "a damaged or old page never changes an answer about closures, and check finds it"
    with scenarios {
  set_time_limit(120s)
  with_town(() => {
    lines = "works high-street\nfair towpath depot\n{"x".repeat(5000)} ferry"
    last = each("close db -", "set db high-street 70", "reopen db fair {"x".repeat(5000)}")
    if last != "close db -" { expect close_lines(lines).exit_code == 0 }
    stale = read_file_bytes("db/pages") else panic("it was just built")
    expect run_command(last, input: lines).exit_code == 0
    intact = read_file_bytes("db/pages") else panic("it was just updated")
    expect run_command("check db") == printed("ok\n")
    expect run_command("info db").stdout.ends_with(" {intact.size / 4096} pages\n")

    reads = ["closures db", "street db high-street", "route db depot bridge"]
    right = reads.map(command => run_command(command))
    is_stale = each(false, true)
    for number in 0..(if is_stale { stale.size } else { intact.size }) / 4096 {
      var bytes = copy intact
      if is_stale {
        bytes.chunk(number, 4096).copy_from(stale.chunk(number, 4096))
      } else {
        bytes[number * 4096 + 8] ^= 1
      }

      if bytes == intact { continue }
      write_file("db/pages", bytes)

      why = if is_stale {
        "its shortcuts don't agree with its streets"
      } else {
        "page {number} is damaged"
      }

      refusal = refused(3, "the store can't be used: {why}")
      expect run_command("check db") == refusal
      for i, command in reads { expect [right[i], refusal].has(run_command(command)) }
    }
  })
}
