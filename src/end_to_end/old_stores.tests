// Stores that earlier releases wrote. They're kept in test/old-stores, each named for what its
// release came before. Oldest first:
// - `before-fingerprints-ended` and `-killed`. The last run of the second was killed, with an
//   uncommitted inspection in its page file. `-older-pages` is from after the first commit of both.
// - `before-numbers-ended` and `-killed`. There each cabin's second inspection is by the
//   transaction that began and committed first.
// - `before-space-check`, which has a cabin whose name ends in a no-break space.
import server/scenarios { CommandResult, HostProcess, run_command, start_command }
import ../main { with_tool }
import ./helpers {
  audit, blames_page_file, damage_first_page, end_cleanly, history, one_commit, page_file,
  put_page_file, run_input, run_lines, start_and_commit, stored_paths, type_until,
}

const old_files: [(Str, [u8])] = embed "../../test/old-stores/"
const older_pages: [u8] = embed "../../test/old-stores/before-fingerprints-older-pages"

const old_history = """
  A 2027-01-06 ann passed one
  A 2027-01-06 ann passed two
  B 2027-01-06 ann passed one
  B 2027-01-06 ann passed two\n
  """

const old_audit = """
  A 1 2027-01-06 ann passed one
  A 2 2027-01-06 ann passed two
  B 1 2027-01-06 ann passed one
  B 2 2027-01-06 ann passed two\n
  """

pub const new_inspection = "B 2027-01-07 bo passed\n"

pub fn write_old_store(folder: Str) {
  for (path, contents) in old_files {
    if path.strip_prefix("{folder}/") is some(name) {
      scenarios.write_file("store/{name}", contents)
    }
  }
}

// Ends a run in a power cut, or cleanly, or cleanly but with its last checkpoint half-written.
fn end_in_each_way(process: HostProcess) {
  if each(false, true) { return scenarios.power_loss() }
  end_cleanly(process)
  if each(false, true) {
    checkpoints = stored_paths().filter(path => path.contains("checkpoint"))
    scenarios.write_file(checkpoints.max() else panic("a store has one"), "half")
  }
}

test "an old store has its history, and all of its pages are guarded from its next change"
    with scenarios {
  with_tool(() => {
    write_old_store("before-fingerprints-{each("ended", "killed")}")
    if each(false, true) { expect history() == old_history }
    process = start_and_commit("store --cache-pages 1 run", new_inspection)
    end_in_each_way(process)

    right = page_file()
    put_page_file(older_pages)
    expect blames_page_file(run_command("store recover"))
    expect blames_page_file(run_command("store history A"))
    put_page_file(right)
    expect history() == old_history + new_inspection
  })
}

test "whatever fails in the first run on an old store, nothing is lost or called damage"
    with scenarios {
  set_time_limit(120s)
  with_tool(() => {
    write_old_store("before-fingerprints-{each("ended", "killed")}")
    ran = simulate(
      () => run_command("store --cache-pages 1 run", input: one_commit(new_inspection))
    )
    recovered = history()
    expect recovered == old_history + new_inspection
      or (ran.stdout == "" and recovered == old_history)
    scenarios.power_loss()
    expect history() == recovered
  })
}

test "reading an old store with the wrong page file doesn't shut the right one out" with scenarios {
  with_tool(() => {
    write_old_store("before-fingerprints-ended")
    right = page_file()
    put_page_file(older_pages)
    _ = run_command("store history")
    _ = run_lines(["history"])
    put_page_file(right)
    expect history() == old_history
  })
}

test "an old store's damaged page can be mended later, but not by an older one" with scenarios {
  with_tool(() => {
    write_old_store("before-fingerprints-ended")
    right = page_file()
    damage_first_page()
    expect run_input(one_commit(new_inspection)) == CommandResult { stdout: "committed t\n" }

    later_pages = copy page_file()[4096..]
    put_page_file(concat([older_pages[..4096], later_pages]))
    expect blames_page_file(run_command("store history"))
    put_page_file(concat([right[..4096], later_pages]))
    expect history() == old_history + new_inspection
  })
}

test "an old store is numbered in history order, and what's added in commit order" with scenarios {
  with_tool(() => {
    write_old_store("before-{each("fingerprints", "numbers")}-{each("ended", "killed")}")
    if each(false, true) { expect audit() == old_audit }
    process = start_command("store run")
    process.type_text("begin u\nrecord u B 2027-01-07 cy failed\n")
    type_until(process, one_commit(new_inspection) + "commit u\n", "committed u\n")
    end_in_each_way(process)

    expect audit() == "{old_audit}B 3 2027-01-07 bo passed\nB 4 2027-01-07 cy failed\n"
  })
}

test "a look-alike cabin that was stored before spaces were refused can still be read and voided"
    with scenarios {
  (cabin, worn) = ("C-12\u{a0}", "2027-01-06 bo failed grip worn")
  with_tool(() => {
    write_old_store("before-space-check")
    expect run_command("store history {cabin}") == CommandResult { stdout: "{cabin} {worn}\n" }
    expect run_lines([
      "audit {cabin}",
      "begin fix",
      "void fix {cabin} 1 2027-01-07 bo meant C-12",
      "record fix C-12 {worn}",
      "commit fix",
      "status 2027-01-06",
    ])
      == CommandResult {
        stdout: "{cabin} 1 {worn}\n1 inspection\ncommitted fix\nC-12 stopped 2 {worn}\n1 cabin\n",
      }
  })
}
