// Kills, power cuts and disk errors, at any moment of a run or of its recovery.
import server/scenarios { check_all_or_nothing, run_command, start_command }
import ../main { with_tool }
import ./helpers { history, one_commit, pass_line, run_input, run_lines, type_until }

// Transaction u is open through both checkpoints and never commits. With one page in memory, its
// pieces reach the page file.
pub const busy_script = """
  begin u
  record u A 2027-01-06 bo failed lost
  begin t1
  record t1 A 2027-01-06 ann passed t1
  checkpoint
  record t1 B 2027-01-06 ann passed t1
  commit t1
  record u B 2027-01-06 bo failed lost
  begin t2
  record t2 B 2027-01-06 ann passed t2
  checkpoint
  record t2 A 2027-01-06 ann passed t2
  commit t2
  abort u\n
  """

// The history once this many of the script's transactions have committed.
pub fn history_after(commits: Int) -> Text {
  var listed = ""
  for cabin in ["A", "B"] {
    for number in 1..=commits { listed.add("{cabin} 2027-01-06 ann passed t{number}\n") }
  }

  listed
}

// Returns true if a run of the script that gave these replies may leave this history. A commit may
// be durable before its reply is printed.
pub fn fits_replies(recovered: Str, replies: Str) -> Bool {
  acknowledged = replies.count("committed")
  recovered == history_after(acknowledged)
    or (acknowledged < 2 and recovered == history_after(acknowledged + 1))
}

test "whatever fails, what was acknowledged is kept, and nothing unfinished shows" with scenarios {
  set_time_limit(120s)
  with_tool(() => {
    expect run_lines([]).exit_code == 0
    ran = simulate(() => run_command("store --cache-pages 1 run", input: busy_script))
    if ran.exit_code == 0 { expect ran.stdout.count("committed") == 2 }
    recovered = history()
    expect fits_replies(recovered, ran.stdout)
    scenarios.power_loss()
    expect history() == recovered
  })
}

test "whatever fails during a recovery, the next one gives the same history" with scenarios {
  set_time_limit(120s)
  with_tool(() => {
    process = start_command("store --cache-pages 1 run")
    type_until(process, busy_script.replace("abort u", ""), "committed t2\n")
    process.signal(:kill)
    _ = simulate(() => run_command("store --cache-pages 1 recover"))
    expect history() == history_after(2)
  })
}

test "a transaction happens whole or not at all, even if its recovery fails too" with scenarios {
  set_time_limit(120s)
  with_tool(() => {
    expect run_input(one_commit(pass_line("first"))).exit_code == 0
    check_all_or_nothing(
      "store --cache-pages 1 run --checkpoint-every 3",
      input: one_commit(pass_line("x".repeat(5000))),
      reads: ["store history"],
      ignored_files: ["store", "store/watermark"],  // A second try ends at a later position.
    )
  })
}
