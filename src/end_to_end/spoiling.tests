// What a mistaken line keeps from committing with `--keep-going`: the rounds that are open, later
// rounds on their dates, and voids.
import server/scenarios { CommandResult, run_command }
import ../main { with_tool }
import ./crashes { busy_script, fits_replies }
import ./helpers {
  audit, expected_date, expected_name, expected_verb, history, keep_going, one_commit, pass_line,
  run_input, run_lines, with_reports,
}
import ./voids_and_status { correction }

pub fn not_committed(name: Str) -> Text {
  "{name} wasn't committed, since a mistaken line may have been part of it"
}

pub fn held_back(name: Str, date: Str) -> Text {
  "{name} wasn't committed, since {date} has a round to mend first"
}

const numbers_moved = "numbers may have moved since a mistake, so check this one with audit"

test "--keep-going never commits a round without its mistyped failure" with scenarios {
  (line, message) = each(
    (concat(["record t A 2027-01-6 ann failed"]), expected_date),
    (concat(["recrod t A 2027-01-06 ann failed"]), expected_verb),
    (concat(["recordt A 2027-01-06 ann failed"]), expected_verb),
    (concat(["record tt A 2027-01-06 ann failed"]), "transaction tt isn't open"),
    (concat(["record A 2027-01-06 ann failed"]), expected_date),
    (concat(["record t A 2027-01-06 ann failed us", [233]]), "the line isn't UTF-8"),
  )
  with_tool(() => {
    input = concat(["begin t\nrecord t A 2027-01-06 ann passed\n", line, "\ncommit t\n"])
    expect keep_going(input)
      == with_reports("aborted t\n", ["line 3: {message}", not_committed("t"), "1 mistake"])
    expect audit() == ""
  })
}

test "a round doesn't commit in part, or with another, after a joined line or a wrong commit"
    with scenarios {
  input = """
    begin t
    record t A 2027-01-04 ann passed
    checkpoint record t A 2027-01-04 ann failed
    commit t
    begin t
    record t A 2027-01-05 ann passed
    abort t begin t
    record t B 2027-01-05 ann passed
    commit t
    begin t
    record t A 2027-01-06 ann passed
    commit tt
    begin t
    record t A 2027-01-07 bo passed
    commit t
    begin t
    record t B 2027-01-08 bo passed
    commit t
    history\n
    """
  replies = "aborted t\n".repeat(3) + "committed t\nB 2027-01-08 bo passed\n1 inspection\n"
  with_tool(() => {
    expect keep_going(input) == with_reports(replies, [
      "line 3: expected nothing more on this line",
      not_committed("t"),
      "line 7: {expected_name}",
      not_committed("t"),
      "line 12: transaction tt isn't open",
      "line 13: transaction t is already open",
      not_committed("t"),
      "4 mistakes",
    ])
  })
}

test "a mistaken line spoils every round that's open, and none that begins later" with scenarios {
  input = """
    begin p
    begin q
    record q B 2027-01-05 bo passed
    record p A 2027-01-04 ann pased
    begin r
    record r C 2027-01-06 cy passed
    commit r
    commit q
    commit p
    history\n
    """
  replies = "committed r\naborted q\naborted p\nC 2027-01-06 cy passed\n1 inspection\n"
  with_tool(() => {
    expect keep_going(input) == with_reports(replies, [
      "line 4: expected the outcome: passed or failed",
      not_committed("q"),
      not_committed("p"),
      "1 mistake",
    ])
  })
}

test "whatever fails with --keep-going, a spoiled transaction never shows" with scenarios {
  set_time_limit(120s)
  input = busy_script
    .replace("2027-01-06 bo", "2027-01-05 bo")  // Otherwise u would hold t2's date.
    .replace("begin t2", "record u\nbegin t2")
    .replace("abort u", "commit u")
  with_tool(() => {
    expect run_lines([]).exit_code == 0
    ran = simulate(() => run_command("store --cache-pages 1 run --keep-going", input: input))
    if ran.exit_code == 1 { expect ran.stdout.count("committed") == 2 }
    expect fits_replies(history(), ran.stdout)
  })
}

test "mending the morning's round doesn't clear a cabin that failed in the afternoon"
    with scenarios {
  day = """
    begin am
    record am C-12 2027-01-06 ann passed
    record am C-13 2027-01-06 ann passed
    commit am
    begin pm
    record pm C-12 2027-01-06 bo failed grip worn
    commit pm\n
    """
  typed = day.replace("C-13 2027-01-06", "C-13 2027-1-6")
  thursday = "begin thu\nrecord thu C-13 2027-01-07 ann passed\ncommit thu\n"
  with_tool(() => {
    expect keep_going("{typed}{thursday}audit\n")
      == with_reports(
        "aborted am\naborted pm\ncommitted thu\nC-13 1 2027-01-07 ann passed\n1 inspection\n",
        [
          "line 3: {expected_date}",
          not_committed("am"),
          held_back("pm", "2027-01-06"),
          "1 mistake",
        ],
      )

    expect keep_going("{day}status 2027-01-06\n") == CommandResult {
      stdout: """
        committed am
        committed pm
        C-12 stopped 2 2027-01-06 bo failed grip worn
        C-13 cleared 2 2027-01-06 ann passed
        2 cabins\n
        """,
    }
  })
}

test "a round that never began holds its date, and one that waits for it holds its own"
    with scenarios {
  input = """
    begn a
    record a A 2027-01-04 ann passed
    commit a
    begin b
    record b A 2027-01-04 bo failed
    record b B 2027-01-05 bo passed
    commit b
    begin c
    record c B 2027-01-05 cy failed
    commit c
    begin d
    record d A 2027-01-06 ann passed
    commit d
    history\n
    """
  replies = "aborted b\naborted c\ncommitted d\nA 2027-01-06 ann passed\n1 inspection\n"
  with_tool(() => {
    expect keep_going(input) == with_reports(replies, [
      "line 1: {expected_verb}",
      "line 2: transaction a isn't open",
      "line 3: transaction a isn't open",
      held_back("b", "2027-01-04"),
      held_back("c", "2027-01-05"),
      "3 mistakes",
    ])
  })
}

test "an aborted round holds its dates if it was spoiled, and not if it was only on a held date"
    with scenarios {
  input = """
    begin a
    record a A 2027-01-04 ann pased
    record a A 2027-01-05 ann passed
    abort a
    begin b
    record b B 2027-01-04 bo passed
    record b B 2027-01-06 bo passed
    abort b
    begin c
    record c C 2027-01-06 cy passed
    commit c
    begin d
    record d D 2027-01-07 ann passed
    record d D 2027-01-05 ann failed
    commit d
    history\n
    """
  replies = "aborted a\naborted b\ncommitted c\naborted d\nC 2027-01-06 cy passed\n1 inspection\n"
  with_tool(() => {
    expect keep_going(input) == with_reports(replies, [
      "line 2: expected the outcome: passed or failed",
      held_back("d", "2027-01-05"),
      "1 mistake",
    ])
  })
}

test "--keep-going never commits half a correction, and it can be made again" with scenarios {
  (right, wrong, message) = each(
    ("A 1", "A 2", "line 2: A has no inspection 2"),
    ("passed", "pased", "line 3: expected the outcome: passed or failed"),
  )
  with_tool(() => {
    expect run_input(one_commit(pass_line(""))).exit_code == 0
    before = audit()
    expect keep_going("{correction.replace(right, wrong)}audit\n")
      == with_reports("aborted fix\n{before}1 inspection\n", [
        message,
        not_committed("fix"),
        "1 mistake",
      ])

    expect keep_going(correction) == CommandResult { stdout: "committed fix\n" }
    expect history() == "B 2027-01-06 ann passed\n"
  })
}

test "a void doesn't hit another inspection because a spoiled round moved the numbers"
    with scenarios {
  first = """
    begin a
    record a C-12 2027-1-4 ann passed
    commit a
    begin b
    record b C-12 2027-01-05 bo passed
    record b C-12 2027-01-05 ann failed grip worn
    commit b
    begin fix
    void fix C-12 2 2027-01-05 bo meant C-21
    commit fix
    status 2027-01-05\n
    """
  second = """
    begin fix
    void fix C-12 1 2027-01-05 bo meant C-21
    commit fix
    status today
    begin a
    record a C-12 2027-01-04 ann passed
    commit a
    audit\n
    """
  with_tool(() => {
    stopped = "C-12 stopped 2 2027-01-05 ann failed grip worn\n1 cabin\n"
    expect keep_going(first) == with_reports("aborted a\ncommitted b\naborted fix\n{stopped}", [
      "line 2: {expected_date}",
      not_committed("a"),
      "line 9: {numbers_moved}",
      not_committed("fix"),
      "2 mistakes",
    ])

    replies = """
      committed fix
      committed a
      C-12 1 2027-01-05 bo passed
      C-12 1 voided 2027-01-05 bo meant C-21
      C-12 2 2027-01-05 ann failed grip worn
      C-12 3 2027-01-04 ann passed
      3 inspections\n
      """
    expect keep_going(second) == with_reports(replies, ["line 4: {expected_date}", "1 mistake"])
  })
}

test "after a mistake, every void is a mistaken line too, and spoils what's open" with scenarios {
  (operands, message) = each(
    ("t A 1 2027-01-07 bo wrong", numbers_moved),
    ("t A 2 2027-01-07 bo wrong", numbers_moved),
    ("t A 18446744073709551619 2027-01-07 bo wrong", numbers_moved),
    ("u A 1 2027-01-07 bo wrong", "transaction u isn't open"),
    ("t A 1 2027-01-07 bo", "expected a reason"),
  )
  with_tool(() => {
    expect run_input(one_commit(pass_line("kept"))).exit_code == 0
    expect keep_going("status\nbegin t\nbegin v\nvoid {operands}\ncommit t\ncommit v\n")
      == with_reports("aborted t\naborted v\n", [
        "line 1: {expected_date}",
        "line 4: {message}",
        not_committed("t"),
        not_committed("v"),
        "2 mistakes",
      ])

    expect history() == pass_line("kept")
  })
}
