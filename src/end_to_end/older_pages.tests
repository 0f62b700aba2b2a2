// A store whose page file has been swapped for an older copy.
import server/scenarios { run_command, start_command }
import ../main { with_tool }
import ./helpers {
  blames_page_file, end_cleanly, history, one_commit, page_file, pass_line, put_page_file,
  run_input, run_lines, type_until,
}
import ./old_stores { write_old_store }

// Puts an older page file in the store, tries every command on it, and puts the right one back.
fn check_older_file_is_refused(older: [u8], right_history: Str, cabin: Str = "C-12") {
  right = page_file()
  put_page_file(older)
  expect blames_page_file(run_command("store history"))
  expect blames_page_file(run_command("store audit"))
  expect blames_page_file(run_command("store status 2027-01-06"))
  expect blames_page_file(run_command("store recover"))
  expect blames_page_file(run_input("checkpoint\nwait\n".repeat(2)))
  expect blames_page_file(run_input(one_commit(pass_line("another cabin"))))
  expect blames_page_file(run_command("store history {cabin}"))

  put_page_file(right)
  expect history() == right_history
}

test "an older page file doesn't hide a committed inspection" with scenarios {
  (passed, failed) = ("C-12 2027-01-05 ann passed\n", "C-12 2027-01-06 ann failed grip worn\n")
  with_tool(() => {
    expect run_input(one_commit(passed)).exit_code == 0
    older = page_file()
    expect run_input(one_commit(failed)).exit_code == 0
    check_older_file_is_refused(older, passed + failed)
  })
}

test "an older page file doesn't bring back an aborted inspection" with scenarios {
  with_tool(() => {
    process = start_command("store run")
    process.type_text("begin t\nrecord t C-12 2027-01-05 bo passed\n")
    for _ in 0..2 {
      type_until(process, "checkpoint\nwait\n", "checkpoints complete\n")
    }

    older = page_file()
    process.type_text("abort t\n")
    end_cleanly(process)
    check_older_file_is_refused(older, "")
  })
}

test "an older page file doesn't bring back a voided inspection" with scenarios {
  with_tool(() => {
    if each(false, true) {
      write_old_store("before-fingerprints-ended")
    } else {
      _ = run_input(one_commit(pass_line("")))
    }

    (older, before) = (page_file(), history())
    expect run_lines(["begin t", "void t A 1 2027-01-07 bo wrong", "commit t"]).exit_code == 0
    check_older_file_is_refused(older, before.cut('\n').1 else panic("it had a line"), "A")
  })
}

test "an older page file with a torn page is refused, so the right one still fits" with scenarios {
  (a_passed, b_passed) = ("A 2027-01-04 ann passed\n", "B 2027-01-04 ann passed\n")
  a_failed = "A 2027-01-05 ann failed {"x".repeat(700)}\n"
  with_tool(() => {
    for line in [a_passed, b_passed] { expect run_input(one_commit(line)).exit_code == 0 }
    older = page_file()
    expect run_input(one_commit(a_failed)).exit_code == 0
    right = page_file()

    // Of the last write of A's page, only the first sector reached the disk.
    put_page_file(concat([right[..512], older[512..]]))
    expect blames_page_file(run_command("store recover"))
    expect blames_page_file(run_input(one_commit("B 2027-01-06 bo failed\n")))
    put_page_file(right)
    expect history() == a_passed + a_failed + b_passed
  })
}
