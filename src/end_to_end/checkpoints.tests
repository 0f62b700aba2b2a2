// Checkpoints: when they start, what goes on beside them, and what a restart does with them.
import server/scenarios { run_command, start_command }
import ../main { with_tool }
import ./helpers {
  fail_next_sync, history, one_commit, pass_line, run_input, start_and_commit, type_until,
}

const left_open = "begin u\nrecord u A 2027-01-06 bo passed lost\n"

test "writes carry on during a checkpoint, and a kill then loses nothing" with scenarios {
  with_tool(() => {
    process = start_command("store run")
    type_until(process, one_commit(pass_line("before")) + left_open, "committed t\n")

    // The commit needs one sync, and the checkpoint needs three.
    scenarios.set_disk_fault(:slow(10s))
    type_until(process, "checkpoint\n{one_commit(pass_line("during"))}wait\n", "committed t\n")
    expect process.stdout().lines() == [
      "committed t",
      "checkpoint 1 began at position 6: 1 open transaction, 1 dirty page",
      "committed t",
    ]

    process.signal(:kill)
    scenarios.set_disk_fault(:ok)
    expect run_command("store recover").stdout.starts_with("used checkpoint 0,")
    expect history() == pass_line("before") + pass_line("during")
  })
}

test "writes carry on during a checkpoint that started by itself" with scenarios {
  with_tool(() => {
    process = start_and_commit("store run --checkpoint-every 6", pass_line("before"))

    // The checkpoint starts after the record. It needs three syncs, and each flush needs one.
    scenarios.set_disk_fault(:slow(10s))
    type_until(process, one_commit(pass_line("during")), "committed t\n")
    process.signal(:kill)
    scenarios.set_disk_fault(:ok)
    expect run_command("store recover").stdout.starts_with("used checkpoint 0,")
    expect history() == pass_line("before") + pass_line("during")
  })
}

test "a checkpoint starts by itself, and completes while the session is idle" with scenarios {
  with_tool(() => {
    process = start_command("store run --checkpoint-every 4")
    process.type_text(one_commit(pass_line("")))
    scenarios.wait(10s)
    scenarios.power_loss()
    expect run_command("store recover").stdout.starts_with("used checkpoint 1,")
  })
}

test "wait is for the last checkpoint that was started, even if others were in line"
    with scenarios {
  with_tool(() => {
    process = start_and_commit("store run", pass_line("kept"))
    scenarios.set_disk_fault(:slow(1s))
    type_until(process, "checkpoint\n".repeat(4) + "wait\n", "checkpoints complete\n")
    scenarios.set_disk_fault(:ok)
    scenarios.power_loss()
    expect run_command("store recover").stdout.starts_with("used checkpoint 4,")
  })
}

test "a checkpoint that fails ends the run, and is never called complete" with scenarios {
  with_tool(() => {
    process = start_and_commit("store run", pass_line("kept"))
    fail_next_sync()
    process.type_text(each("checkpoint\n", "checkpoint\nwait\n"))
    expect process.wait_for_exit(1m) == 3
    expect process.stderr().contains("store/pages") and not process.stdout().contains("complete")
    expect history() == pass_line("kept")
  })
}

test "a run leaves nothing to replay however its input ends, and reading adds no checkpoint"
    with scenarios {
  with_tool(() => {
    _ = run_input(one_commit(pass_line("kept")) + each("", "checkpoint\n", "mistake\n"))
    recovered = run_command("store recover")
    expect recovered.stdout.contains("from position 4 to 4")
    expect history() == pass_line("kept")
    expect run_command("store recover") == recovered
  })
}

test "a restart replays from before the checkpoint, and undoes what was open" with scenarios {
  with_tool(() => {
    process = start_command("store run")
    process.type_text(one_commit(pass_line("kept")) + left_open)
    type_until(process, "checkpoint\nwait\n", "checkpoints complete\n")
    scenarios.power_loss()

    expect run_command("store recover").stdout.lines() == [
      "used checkpoint 1, which began at position 6",
      "replayed the log from position 1 to 6",
      "undid 1 transaction",
    ]
    expect history() == pass_line("kept")
    expect run_command("store recover").stdout.contains("from position 8 to 8")
  })
}

test "recover names a half-written checkpoint, and uses the one before it" with scenarios {
  with_tool(() => {
    expect run_input(one_commit(pass_line("kept"))).exit_code == 0
    path = "store/checkpoint-0000000000000001"
    whole = scenarios.read_file_bytes(path) else panic("a run ends with a checkpoint")
    scenarios.write_file(path, whole[..whole.size / 2])
    expect run_command("store recover").stdout.lines() == [
      "ignored checkpoint 1, which isn't complete",
      "used checkpoint 0, which began at position 0",
      "replayed the log from position 0 to 4",
      "undid 0 transactions",
    ]
    expect history() == pass_line("kept")
  })
}
