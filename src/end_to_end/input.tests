// Input that is cut off, or that holds characters which can't be seen.
import server/scenarios { CommandResult, run_command }
import ../main { with_tool }
import ./helpers { expected_name, history, one_commit, run_input, run_lines, with_reports }

const cut_off = "the last line has no line ending"

test "a last line with no ending is a mistake, unless it's blank or a comment" with scenarios {
  worn = "C-12 2027-01-06 ann failed grip worn"
  with_tool(() => {
    both = "begin t1\nbegin t12\nrecord t1 C-12 2027-01-06 bo passed\nrecord t12 {worn}\n"
    expect run_input(both + "commit t1")
      == with_reports("aborted t1\naborted t12\n", ["line 5: {cut_off}"])
    expect history() == ""

    first = "begin a\r\nrecord a {worn}\r\ncommit a\r\n\r\n"
    expect run_input(first + "begin b\r\nrecord b C-12 2027-01-07 bo passed\r\ncommit b\r")
      == with_reports("committed a\naborted b\n", ["line 7: {cut_off}"])
    expect run_input("history C-12\nhistory C-1")
      == with_reports("{worn}\n1 inspection\n", ["line 2: {cut_off}"])
    expect run_input("begin c\nrecord c C-13 2027-01")
      == with_reports("aborted c\n", ["line 2: {cut_off}"])

    expect run_input("begin d\nrecord d C-13 2027-01-07 ann passed\ncommit d\n# end of the round")
      == CommandResult { stdout: "committed d\n" }
    expect run_input("history\n  ")
      == CommandResult { stdout: "{worn}\nC-13 2027-01-07 ann passed\n2 inspections\n" }
  })
}

// Many of these lines are another statement if they're cut short. The first has a byte-order mark.
pub const fragile_lines: List<Text> = [
  "\u{feff}# é\n",
  "begin t1\n",
  "begin t12\r\n",
  "record t1 A 2027-01-06 bo passed\n",
  "record t12 A 2027-01-06 ann failed usé\n",
  " \t\r\n",
  "checkpoint\n",
  "wait\n",
  "commit t12\r\n",
  "history AB\n",
  "abort t1\n",
]

test "input that's cut at any byte does just what its whole lines do" with scenarios {
  set_time_limit(120s)
  count = each(0..fragile_lines.size)
  whole = fragile_lines[..count].join("")
  rest = fragile_lines[count].bytes[..each(0..fragile_lines[count].size)]
  is_skipped = rest.trim().is_empty() or rest.starts_with("\u{feff}")
  with_tool(() => {
    expected = run_command("whole run", input: whole)
    expect not expected.stderr.contains("line")
    refused = with_reports(expected.stdout, ["line {count + 1}: {cut_off}"])
    expect run_command("store run", input: concat([whole, rest]))
      == if is_skipped { expected } else { refused }
    expect history() == if count > 8 { "A 2027-01-06 ann failed usé\n" } else { "" }
  })
}

test "a bare CR ends no line, and a record that has lost its line break is the notes of another"
    with scenarios {
  comment = "# monday\rbegin m\rrecord m A 2027-01-04 ann failed\rcommit m\r"
  joined = "2027-01-05 ann passed record t B 2027-01-05 ann failed\n"
  with_tool(() => {
    expect run_input(comment) == CommandResult {}
    expect run_input("{comment}\n{one_commit("A {joined}")}audit\n")
      == CommandResult { stdout: "committed t\nA 1 {joined}1 inspection\n" }
  })
}

test "a failure doesn't go to a cabin that only looks the same" with scenarios {
  with_tool(() => {
    expect run_lines([
      "begin a",
      "record a Ü-7 2027-01-06 ann passed gap 5\u{a0}mm",
      "commit a",
      "history",
      "begin t",
      "record t C-12 2027-01-06 ann passed",
      "record t C-12\u{a0} 2027-01-06 bo failed grip worn",
      "commit t",
    ])
      == with_reports(
        "committed a\nÜ-7 2027-01-06 ann passed gap 5\u{a0}mm\n1 inspection\naborted t\n",
        ["line 7: {expected_name}"],
      )
  })
}
