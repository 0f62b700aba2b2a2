// Files that don't hold what the engine wrote there.
import server/scenarios { run_command, start_command }
import ../main { with_tool }
import ./crashes { busy_script, history_after }
import ./helpers { one_commit, pass_line, run_input, stored_paths, type_until, with_reports }

test "a damaged file is reported, unless the history is still right" (file: u8, position: u16)
    with scenarios {
  with_tool(() => {
    expect run_input(busy_script).exit_code == 0
    paths = stored_paths()
    path = paths[Int(file) % paths.size]
    var contents = scenarios.read_file_bytes(path) else panic("it was listed")
    contents[Int(position) % contents.size] ^= 1
    scenarios.write_file(path, contents)

    listed = run_command("store history")
    if listed.exit_code == 0 {
      expect listed.stdout == history_after(2)
    } else {
      expect listed.exit_code == 4 and listed.stderr.starts_with("cabins: the store is damaged")
      expect history_after(2).starts_with(listed.stdout)
    }
  })
}

test "a log whose end is damaged after a kill isn't taken for one that the kill cut off"
    with scenarios {
  // With one page in memory, the second record sends the first to the log and the page file.
  input = each(
    one_commit(pass_line("second")),
    "begin u\nrecord u A 2027-01-06 bo passed lost\nrecord u B 2027-01-06 bo passed lost\n",
  )
  with_tool(() => {
    expect run_input(one_commit(pass_line("first"))).exit_code == 0
    process = start_command("store --cache-pages 1 run")
    type_until(process, input + "history C\n", "0 inspections\n")
    process.signal(:kill)

    path = "store/log-0000000000000004"
    var contents = scenarios.read_file_bytes(path) else panic("each run starts a log file")
    contents[contents.size - 1] ^= 1
    if each(false, true) {
      scenarios.write_file(path, contents)
    } else {
      scenarios.remove_file(path)
    }

    expect run_command("store history") == with_reports(
      "",
      ["the store is damaged: the log has no record at position 4"],
      exit_code: 4,
    )
  })
}
