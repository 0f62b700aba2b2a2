// Recording inspections in transactions, and reading them back.
import server/scenarios { CommandResult, run_command, start_command }
import ../main { with_tool }
import ./helpers {
  expected_date, history, output_of, pass_line, run_lines, type_until, with_reports,
}

test "inspections are recorded in transactions, and read back in a later run" with scenarios {
  with_tool(() => {
    expect run_lines([
      "begin am",
      "begin pm",
      "record am B 2027-01-05 ann passed",
      "record pm A 2027-01-06 bo passed wrong cabin",
      "record am A 2027-01-05 ann failed door seal torn",
      "history",
      "commit am",
      "abort pm",
      "history B",
    ])
      == CommandResult {
        stdout: "0 inspections\ncommitted am\naborted pm\nB 2027-01-05 ann passed\n1 inspection\n",
      }

    expect history() == "A 2027-01-05 ann failed door seal torn\nB 2027-01-05 ann passed\n"
    expect run_command("store history B") == CommandResult { stdout: "B 2027-01-05 ann passed\n" }
    expect run_command("store history C") == CommandResult {}
  })
}

test "a commit is of the transaction that it names, and a name can be used again" with scenarios {
  (kept, other) = each(("a", "b"), ("b", "a"))
  with_tool(() => {
    process = start_command("store run")
    for name in ["a", "b"] {
      process.type_text("begin {name}\nrecord {name} A 2027-01-06 ann passed {name}\n")
    }

    process.type_text("commit {kept}\nbegin {kept}\nrecord {kept} A 2027-01-06 ann passed again\n")
    type_until(process, "abort {other}\nhistory\n", "1 inspection\n")
    listed = pass_line(kept)
    expect process.stdout() == "committed {kept}\naborted {other}\n{listed}1 inspection\n"
    scenarios.power_loss()
    expect history() == listed
  })
}

test "a transaction that's open when the input ends is aborted" with scenarios {
  with_tool(() => {
    expect run_lines(["begin t", "record t A 2027-01-06 ann passed"])
      == with_reports("aborted t\n", ["the input ended without a commit of t"])

    expect history() == ""
  })
}

test "a mistake stops the run, so a transaction isn't committed with a part missing"
    with scenarios {
  (line, message) = each(
    ("record t A 2027-02-30 ann passed", expected_date),
    ("record u A 2027-01-06 ann passed", "transaction u isn't open"),
    ("begin t", "transaction t is already open"),
  )
  with_tool(() => {
    expect run_lines(["begin t", "record t A 2027-01-06 ann passed", line, "commit t"])
      == with_reports("aborted t\n", ["line 3: {message}"])

    expect history() == ""
  })
}

test "a round outlasts a checkpoint, and a loosely typed correction voids it" with scenarios {
  rounds = """
    begin a
    begin b
    record a C-12 2027-01-06 ann failed grip worn
    record b C-12 2027-01-06 bo passed
    checkpoint
    wait
    commit a
    abort b
    history\n
    """

  // This has a byte-order mark, a tab, spare spaces, leading zeros and a void that's dated early.
  fix = """
    \u{feff}begin fix
    void\tfix  C-12 001 2026-12-31 bo meant C-9
    record fix C-9 2027-01-06 ann failed grip  worn\u{20}
    record fix C-10 2028-02-28 bo passed
    commit fix
    status 2028-03-01 0002
    status 2028-03-01 1
    audit C-12\n
    """
  with_tool(() => {
    expect output_of("store run", rounds).lines() == [
      "checkpoint 1 began at position 5: 2 open transactions, 1 dirty page",
      "checkpoints complete",
      "committed a",
      "aborted b",
      "C-12 2027-01-06 ann failed grip worn",
      "1 inspection",
    ]
    expect output_of("store recover").lines() == [
      "used checkpoint 2, which began at position 8",
      "replayed the log from position 8 to 8",
      "undid 0 transactions",
    ]
    expect output_of("store --cache-pages 1 run", fix).lines() == [
      "committed fix",
      "C-10 cleared 1 2028-02-28 bo passed",
      "C-9 stopped 1 2027-01-06 ann failed grip  worn",
      "2 cabins",
      "C-10 overdue 1 2028-02-28 bo passed",
      "C-9 stopped 1 2027-01-06 ann failed grip  worn",
      "2 cabins",
      "C-12 1 2027-01-06 ann failed grip worn",
      "C-12 1 voided 2026-12-31 bo meant C-9",
      "1 inspection",
    ]
  })
}
