// These tests run the real main on a simulated machine. The ones here are about starting it: the
// command line, the folder and its lock. Each other subject has a file in end_to_end/.
import server/scenarios { check_concurrent, run_command, start_command }
import ./end_to_end/helpers {
  end_cleanly, one_commit, pass_line, run_lines, start_and_commit, with_reports,
}

pub fn with_tool(scene: fn()) { scenarios.run(main, autostart: false, scene) }

test "a wrong command line or a missing store is refused" with scenarios {
  with_tool(() => {
    refused = run_command("store --cache-pages 0 {each("run", "history")}")
    expect refused.exit_code == 2 and refused.stdout == ""
    expect refused.stderr.contains("--cache-pages")
    expect run_command("store history").exit_code == 3
    expect run_command("--help").stdout.contains("usage")
  })
}

test "a second run is kept out while the first has the store" with scenarios {
  with_tool(() => {
    first = start_and_commit("store run", pass_line(""))
    expect run_command("store history")
      == with_reports("", ["the store is in use by another run"], exit_code: 3)
    end_cleanly(first)
  })
}

test "a reader keeps another out too, since each may have to recover the store" with scenarios {
  with_tool(() => {
    process = start_and_commit("store run", pass_line("kept"))
    process.signal(:kill)

    scenarios.set_disk_fault(:slow(10s))
    first = start_command("store history")
    scenarios.wait(1s)
    expect run_command("store history")
      == with_reports("", ["the store is in use by another run"], exit_code: 3)
    expect first.wait_for_exit(5m) == 0 and first.stdout() == pass_line("kept")
  })
}

test "two runs at once act as if one came after the other" with scenarios {
  with_tool(() => {
    expect run_lines([]).exit_code == 0
    check_concurrent(
      "store run",
      each("store run", "store history"),
      reads: ["store history"],
      busy: ["in use"],
      first_input: one_commit(pass_line("first")),
      second_input: one_commit(pass_line("second")),
    )
  })
}

test "a folder that isn't a store is left alone" with scenarios {
  with_tool(() => {
    scenarios.write_file("empty/readme", "")
    expect run_command(each("empty history", "empty status 2027-01-06"))
      == with_reports("", ["there's no store in empty"], exit_code: 3)

    path = each("book/pages", "book/watermark")
    scenarios.write_file(path, "chapter one")
    expect run_command("book run", input: each("", one_commit(pass_line(""))))
      == with_reports("", ["the store is damaged: there's no complete checkpoint"], exit_code: 4)
    expect scenarios.read_file(path) == "chapter one"
  })
}
