// Numbers, the voids that go by them, and the list of which cabins may run.
import server/scenarios { CommandResult, check_all_or_nothing, run_command }
import ../main { with_tool }
import ./helpers {
  expected_date, history, one_commit, pass_line, run_input, run_lines, with_reports,
}

test "a void that's malformed or not allowed is a mistake like any other" with scenarios {
  (operands, message) = each(
    ("t A 1 2027-01-07 bo again", "inspection 1 of A is already voided"),
    ("t A 002 2027-01-07 bo again", "inspection 2 of A is being voided by t"),
    ("t A 0 2027-01-07 bo wrong", "A has no inspection 0"),
    ("t A 4 2027-01-07 bo wrong", "A has no inspection 4"),
    ("t A 18446744073709551619 2027-01-07 bo wrong", "A has no inspection 18446744073709551619"),
    ("t a 3 2027-01-07 bo wrong", "a has no inspection 3"),
    ("u A 3 2027-01-07 bo wrong", "transaction u isn't open"),
    ("t A +3 2027-01-07 bo wrong", "expected an inspection's number"),
    ("t A", "expected an inspection's number"),
    ("t A 3 2027-02-29 bo wrong", expected_date),
    ("t A 3 2027-01-07 bo  ", "expected a reason"),
    ("t A 3 2027-01-07 bo wrong\tcabin", "the reason has a control character"),
  )
  with_tool(() => {
    voided = "begin t\nvoid t A 1 2027-01-07 bo wrong\ncommit t\n"
    expect run_input(one_commit(pass_line("kept")).repeat(3) + voided).exit_code == 0
    expect run_lines(["begin t", "void t A 2 2027-01-07 bo wrong", "void {operands}", "commit t"])
      == with_reports("aborted t\n", ["line 3: {message}"])

    expect history() == pass_line("kept").repeat(2)
  })
}

pub const correction = """
  begin fix
  void fix A 1 2027-01-07 bo meant B
  record fix B 2027-01-06 ann passed
  commit fix\n
  """

test "a correction happens whole or not at all, even if its recovery fails too" with scenarios {
  set_time_limit(120s)

  // A second try is refused if the first committed, so its checkpoints are at other positions.
  checkpoints = List.filled_by(9, number => "store/checkpoint-{number.zero_pad(16)}")
  with_tool(() => {
    expect run_input(one_commit(pass_line(""))).exit_code == 0
    check_all_or_nothing(
      "store --cache-pages 1 run --checkpoint-every 3",
      input: correction,
      reads: ["store audit"],
      ignored_files: checkpoints + ["store", "store/watermark"],
    )
  })
}

test "numbers, voids and verdicts agree through a few days of rounds and corrections"
    with scenarios {
  with_tool(() => {
    expect run_lines([
      "begin a",
      "begin b",
      "begin x",
      "record a C-12 2027-01-06 ann failed grip worn",
      "record x C-12 2027-01-06 cy passed",
      "record x C-99 2027-01-06 cy passed",
      "record b C-12 2027-01-06 bo passed",
      "record b C-13 2027-01-04 bo passed",
      "status 2027-01-06",
      "commit b",
      "audit C-12",
      "abort x",
      "commit a",
      "audit",
      "history C-12",
      "status 2027-01-06",
    ])
      == CommandResult {
        stdout: """
          0 cabins
          committed b
          C-12 1 2027-01-06 bo passed
          1 inspection
          aborted x
          committed a
          C-12 1 2027-01-06 bo passed
          C-12 2 2027-01-06 ann failed grip worn
          C-13 1 2027-01-04 bo passed
          3 inspections
          C-12 2027-01-06 ann failed grip worn
          C-12 2027-01-06 bo passed
          2 inspections
          C-12 cleared 1 2027-01-06 bo passed
          C-13 overdue 1 2027-01-04 bo passed
          2 cabins\n
          """,
      }

    expect run_lines([
      "begin fix",
      "void fix C-12 1 2027-01-07 bo meant C-21",
      "record fix C-21 2027-01-06 bo passed",
      "status 2027-01-06 2",
      "commit fix",
      "status 2027-01-06 1",
      "history C-12",
      "audit C-12",
    ])
      == CommandResult {
        stdout: """
          C-12 cleared 1 2027-01-06 bo passed
          C-13 cleared 1 2027-01-04 bo passed
          2 cabins
          committed fix
          C-12 stopped 2 2027-01-06 ann failed grip worn
          C-13 overdue 1 2027-01-04 bo passed
          C-21 cleared 1 2027-01-06 bo passed
          3 cabins
          C-12 2027-01-06 ann failed grip worn
          1 inspection
          C-12 1 2027-01-06 bo passed
          C-12 1 voided 2027-01-07 bo meant C-21
          C-12 2 2027-01-06 ann failed grip worn
          2 inspections\n
          """,
      }

    expect run_lines([
      "begin p",
      "begin q",
      "begin r",
      "void p C-13 1 2027-01-07 ann not done",
      "abort p",
      "void q C-13 1 2027-01-07 bo not done",
      "void r C-13 1 2027-01-07 cy not done",
      "commit q",
    ])
      == with_reports("aborted p\naborted q\naborted r\n", [
        "line 7: inspection 1 of C-13 is being voided by q",
      ])

    expect run_lines([
      "begin t",
      "record t C-13 2027-01-07 ann passed",
      "void t C-13 2 2027-01-07 ann too soon",
      "commit t",
    ]) == with_reports("aborted t\n", ["line 3: C-13 has no inspection 2"])

    expect run_lines([
      "begin late",
      "record late C-12 2027-01-05 cy passed from the paper sheet",
      "record late C-21 2027-01-07 ann failed door sticks",
      "record late C-21 2027-01-07 ann passed door freed",
      "record late c-21 2027-01-07 ann passed",
      "record late C-30 2027-01-08 ann passed",
      "commit late",
      "begin typo",
      "void typo c-21 1 2027-01-07 ann no such cabin",
      "commit typo",
      "begin again",
      "void again C-12 1 2027-01-07 ann wrong cabin",
      "commit again",
    ])
      == with_reports("committed late\ncommitted typo\naborted again\n", [
        "line 12: inspection 1 of C-12 is already voided",
      ])

    expect run_command("store status 2027-01-07") == CommandResult {
      stdout: """
        C-12 stopped 2 2027-01-06 ann failed grip worn
        C-13 overdue 1 2027-01-04 bo passed
        C-21 cleared 3 2027-01-07 ann passed door freed
        C-30 uninspected\n
        """,
    }

    expect run_command("store audit") == CommandResult {
      stdout: """
        C-12 1 2027-01-06 bo passed
        C-12 1 voided 2027-01-07 bo meant C-21
        C-12 2 2027-01-06 ann failed grip worn
        C-12 3 2027-01-05 cy passed from the paper sheet
        C-13 1 2027-01-04 bo passed
        C-21 1 2027-01-06 bo passed
        C-21 2 2027-01-07 ann failed door sticks
        C-21 3 2027-01-07 ann passed door freed
        C-30 1 2027-01-08 ann passed
        c-21 1 2027-01-07 ann passed
        c-21 1 voided 2027-01-07 ann no such cabin\n
        """,
    }
  })
}

test "a bad DATE or DAYS is a mistake in a statement, and a wrong command line" with scenarios {
  expected_days = "expected a number of days, from 0 to 9999"
  (operands, message) = each(
    ("", expected_date),
    (" 2027-02-29", expected_date),
    (" 2027-1-6", expected_date),
    (" +012027-01-06", expected_date),
    (" -0001-01-06", expected_date),
    (" 12027-01-06", expected_date),
    (" 2027-01-06 10000", expected_days),
    (" 2027-01-06 +1", expected_days),
    (" 2027-01-06 -0", expected_days),
    (" 2027-01-06 1 2", expected_days),
  )
  with_tool(() => {
    expect run_input(one_commit(pass_line("")) + "status 2027-01-06 9999\nstatus{operands}\n")
      == with_reports("committed t\nA cleared 1 2027-01-06 ann passed\n1 cabin\n", [
        "line 5: {message}",
      ])

    refused = run_command("store status{operands}")
    expect refused.exit_code == 2 and refused.stdout == ""
  })
}
