// `run --keep-going`: how it reports mistaken lines, and goes on from them.
import server/scenarios { CommandResult, run_command, start_command }
import ../main { with_tool }
import ./crashes { busy_script }
import ./helpers {
  audit, damage_first_page, expected_date, expected_verb, fail_next_sync, keep_going, one_commit,
  pass_line, run_input, with_reports,
}
import ./input { fragile_lines }
import ./old_stores { new_inspection, write_old_store }
import ./voids_and_status { correction }

test "--keep-going is only for run, and takes no value" with scenarios {
  with_tool(() => {
    for command in ["history", "audit", "status 2027-01-06", "recover"] {
      refused = run_command("store {command} --keep-going")
      expect refused.exit_code == 2 and refused.stdout == ""
      expect refused.stderr.contains("--keep-going")
    }

    expect run_command("store run --keep-going=true").exit_code == 2
    expect run_command("store run --keep-going true").exit_code == 2
  })
}

test "input with no mistake does the same with --keep-going as without" with scenarios {
  input = each(
    busy_script,
    fragile_lines.join(""),
    one_commit(pass_line("")) + correction,
    "begin t\n",
    "",
  )
  with_tool(() => {
    expect keep_going(input) == run_command("plain run", input: input)
    expect audit() == run_command("plain audit").stdout
  })
}

test "an unfinished transaction is reported, but isn't counted as a mistaken line" with scenarios {
  with_tool(() => {
    expect keep_going("begin t\n")
      == with_reports("aborted t\n", ["the input ended without a commit of t"])
  })
}

test "--keep-going reports each mistake in a week of rounds, and commits the rest" with scenarios {
  extra_words = "expected nothing more on this line"
  with_tool(() => {
    expect keep_going("begin mon\nrecord mon C-12 2027-01-04 ann passed\ncommit mon\nhistory\n")
      == CommandResult { stdout: "committed mon\nC-12 2027-01-04 ann passed\n1 inspection\n" }

    tuesday = "begin tue\nrecord tue C-12 2027-01-05 bo failed grip worn\ncommit tue\n"
    expect keep_going("# week 1\n\nstatus 2027-02-30\n{tuesday}")
      == with_reports("committed tue\n", ["line 3: {expected_date}", "1 mistake"])

    wednesday = "begn wed\nrecord wed C-12 2027-01-06 ann passed\ncommit wed\n"
    thursday = "begin thu\nrecord thu C-13 2027-01-07 ann passed\ncommit thu\n"
    listed = "C-12 stopped 2 2027-01-05 bo failed grip worn\nC-13 cleared 1 2027-01-07 ann passed\n"
    expect run_command(
      "store run --keep-going --checkpoint-every 2",
      input: "{wednesday}{thursday}status 2027-01-07\n",
    )
      == with_reports("committed thu\n{listed}2 cabins\n", [
        "line 1: {expected_verb}",
        "line 2: transaction wed isn't open",
        "line 3: transaction wed isn't open",
        "3 mistakes",
      ])

    expect keep_going("checkpoint now\nbegin fri\nrecord fri C-12 2027-01-08 bo passed\n")
      == with_reports("aborted fri\n", [
        "line 1: {extra_words}",
        "the input ended without a commit of fri",
        "1 mistake",
      ])

    expect keep_going("abort fri\nhistory C-13\nhistory C-1")
      == with_reports("C-13 2027-01-07 ann passed\n1 inspection\n", [
        "line 1: transaction fri isn't open",
        "line 3: the last line has no line ending",
        "2 mistakes",
      ])

    saturday = "begin sat\nrecord sat C-12 2027-01-09 bo passed\ncommit sat\n"
    audited = """
      C-12 1 2027-01-04 ann passed
      C-12 2 2027-01-05 bo failed grip worn
      C-13 1 2027-01-07 ann passed
      3 inspections\n
      """
    expect run_input("audit\ncheckpoint now\n{saturday}")
      == with_reports(audited, ["line 2: {extra_words}"])
  })
}

test "a mistake is reported at once, and a later disk error ends the run with no count"
    with scenarios {
  with_tool(() => {
    process = start_command("store run --keep-going")
    process.type_text(one_commit(pass_line("kept")) + "status\n")
    scenarios.wait_for(1m, () => process.stderr() == "cabins: line 4: {expected_date}\n")

    // The sync that fails is a commit's, a checkpoint's or the final checkpoint's.
    fail_next_sync()
    process.type_text(
      each(one_commit(pass_line("")) + "status\n", "checkpoint\nwait\nstatus\n", "\n")
    )
    process.close_input()
    expect process.wait_for_exit(1m) == 3
    expect process.stderr().lines() is [_, last] and last.contains("store/")
    expect process.stdout().count("committed") == 1
  })
}

test "damage ends a run that keeps going, with no count" with scenarios {
  with_tool(() => {
    write_old_store("before-fingerprints-ended")
    damage_first_page()
    ran = keep_going("status\nhistory A\nstatus\n{one_commit(new_inspection)}")
    expect ran.exit_code == 4 and ran.stdout == ""
    expect ran.stderr.lines() is [first, last]
      and first == "cabins: line 1: {expected_date}"
      and last.starts_with("cabins: the store is damaged")
  })
}
