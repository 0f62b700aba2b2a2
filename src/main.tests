// These tests run the real main on a simulated machine. The ones here are about starting it: the
// command line, the folder and its lock. Each other subject has a file in end_to_end/.
import random
import server/scenarios { CommandResult, check_concurrent, run_command, start_command }
import ./end_to_end/crashes { busy_script, fits_replies }
import ./end_to_end/helpers {
  audit, damage_first_page, end_cleanly, expected_date, expected_name, expected_verb,
  fail_next_sync, history, keep_going, one_commit, pass_line, run_input, run_lines,
  start_and_commit, with_reports,
}
import ./end_to_end/input { fragile_lines }
import ./end_to_end/old_stores { new_inspection, write_old_store }
import ./end_to_end/voids_and_status { correction }

pub fn with_tool(scene: fn()) { scenarios.run(main, autostart: false, scene) }

test "a wrong command line or a missing store is refused" with scenarios {
  with_tool(() => {
    expect run_command("store --cache-pages 0 run").exit_code == 2
    expect run_command("store history").exit_code == 3
    expect run_command("--help").stdout.contains("usage")
  })
}

test "a second run is kept out while the first has the store" with scenarios {
  with_tool(() => {
    first = start_and_commit("store run", pass_line(""))
    expect run_command("store history")
      == with_reports("", ["the store is in use by another run"], exit_code: 3)
    end_cleanly(first)
  })
}

test "a reader keeps another out too, since each may have to recover the store" with scenarios {
  with_tool(() => {
    process = start_and_commit("store run", pass_line("kept"))
    process.signal(:kill)

    scenarios.set_disk_fault(:slow(10s))
    first = start_command("store history")
    scenarios.wait(1s)
    expect run_command("store history")
      == with_reports("", ["the store is in use by another run"], exit_code: 3)
    expect first.wait_for_exit(5m) == 0 and first.stdout() == pass_line("kept")
  })
}

test "two runs at once act as if one came after the other" with scenarios {
  with_tool(() => {
    expect run_lines([]).exit_code == 0
    check_concurrent(
      "store run",
      each("store run", "store history"),
      reads: ["store history"],
      busy: ["in use"],
      first_input: one_commit(pass_line("first")),
      second_input: one_commit(pass_line("second")),
    )
  })
}

test "a folder that isn't a store is left alone" with scenarios {
  with_tool(() => {
    scenarios.write_file("empty/readme", "")
    expect run_command("empty history")
      == with_reports("", ["there's no store in empty"], exit_code: 3)

    path = each("book/pages", "book/watermark")
    scenarios.write_file(path, "chapter one")
    expect run_command("book run").exit_code == 4
    expect scenarios.read_file(path) == "chapter one"
  })
}

fn not_committed(name: Str) -> Text {
  "{name} wasn't committed, since a mistaken line may have been part of it"
}

fn held_back(name: Str, date: Str) -> Text {
  "{name} wasn't committed, since {date} has a round to mend first"
}

const numbers_moved = "numbers may have moved since a mistake, so check this one with audit"

test "a week of rounds, going on after each mistake" with scenarios {
  extra_words = "expected nothing more on this line"
  with_tool(() => {
    expect keep_going("begin mon\nrecord mon C-12 2027-01-04 ann passed\ncommit mon\nhistory\n")
      == CommandResult { stdout: "committed mon\nC-12 2027-01-04 ann passed\n1 inspection\n" }

    tuesday = "begin tue\nrecord tue C-12 2027-01-05 bo failed grip worn\ncommit tue\n"
    expect keep_going("# week 1\n\nstatus 2027-02-30\n{tuesday}")
      == with_reports("committed tue\n", ["line 3: {expected_date}", "1 mistake"])

    wednesday = "begn wed\nrecord wed C-12 2027-01-06 ann passed\ncommit wed\n"
    thursday = "begin thu\nrecord thu C-13 2027-01-07 ann passed\ncommit thu\n"
    listed = "C-12 stopped 2 2027-01-05 bo failed grip worn\nC-13 cleared 1 2027-01-07 ann passed\n"
    expect run_command(
      "store run --keep-going --checkpoint-every 2",
      input: "{wednesday}{thursday}status 2027-01-07\n",
    )
      == with_reports("committed thu\n{listed}2 cabins\n", [
        "line 1: {expected_verb}",
        "line 2: transaction wed isn't open",
        "line 3: transaction wed isn't open",
        "3 mistakes",
      ])

    expect keep_going("checkpoint now\nbegin fri\nrecord fri C-12 2027-01-08 bo passed\n")
      == with_reports("aborted fri\n", [
        "line 1: {extra_words}",
        "the input ended without a commit of fri",
        "1 mistake",
      ])

    expect keep_going("abort fri\nhistory C-13\nhistory C-1")
      == with_reports("C-13 2027-01-07 ann passed\n1 inspection\n", [
        "line 1: transaction fri isn't open",
        "line 3: the last line has no line ending",
        "2 mistakes",
      ])

    saturday = "begin sat\nrecord sat C-12 2027-01-09 bo passed\ncommit sat\n"
    audited = """
      C-12 1 2027-01-04 ann passed
      C-12 2 2027-01-05 bo failed grip worn
      C-13 1 2027-01-07 ann passed
      3 inspections\n
      """
    expect run_input("audit\ncheckpoint now\n{saturday}")
      == with_reports(audited, ["line 2: {extra_words}"])
  })
}

test "--keep-going is only for run, and takes no value" with scenarios {
  with_tool(() => {
    for command in ["history", "audit", "status 2027-01-06", "recover"] {
      refused = run_command("store {command} --keep-going")
      expect refused.exit_code == 2 and refused.stdout == ""
      expect refused.stderr.contains("--keep-going")
    }

    expect run_command("store run --keep-going=true").exit_code == 2
    expect run_command("store run --keep-going true").exit_code == 2
  })
}

test "an unfinished transaction is reported, but isn't counted as a mistaken line" with scenarios {
  with_tool(() => {
    expect keep_going("begin t\n")
      == with_reports("aborted t\n", ["the input ended without a commit of t"])
  })
}

test "going on never commits a round without its mistyped failure" with scenarios {
  (line, message) = each(
    (concat(["record t A 2027-01-6 ann failed"]), expected_date),
    (concat(["recrod t A 2027-01-06 ann failed"]), expected_verb),
    (concat(["recordt A 2027-01-06 ann failed"]), expected_verb),
    (concat(["record tt A 2027-01-06 ann failed"]), "transaction tt isn't open"),
    (concat(["record A 2027-01-06 ann failed"]), expected_date),
    (concat(["record t A 2027-01-06 ann failed us", [233]]), "the line isn't UTF-8"),
  )
  with_tool(() => {
    input = concat(["begin t\nrecord t A 2027-01-06 ann passed\n", line, "\ncommit t\n"])
    expect keep_going(input)
      == with_reports("aborted t\n", ["line 3: {message}", not_committed("t"), "1 mistake"])
    expect audit() == ""
  })
}

test "a round doesn't commit in part, or with another, after a joined line or a wrong commit"
    with scenarios {
  input = """
    begin t
    record t A 2027-01-04 ann passed
    checkpoint record t A 2027-01-04 ann failed
    commit t
    begin t
    record t A 2027-01-05 ann passed
    abort t begin t
    record t B 2027-01-05 ann passed
    commit t
    begin t
    record t A 2027-01-06 ann passed
    commit tt
    begin t
    record t A 2027-01-07 bo passed
    commit t
    begin t
    record t B 2027-01-08 bo passed
    commit t
    history\n
    """
  replies = "aborted t\n".repeat(3) + "committed t\nB 2027-01-08 bo passed\n1 inspection\n"
  with_tool(() => {
    expect keep_going(input) == with_reports(replies, [
      "line 3: expected nothing more on this line",
      not_committed("t"),
      "line 7: {expected_name}",
      not_committed("t"),
      "line 12: transaction tt isn't open",
      "line 13: transaction t is already open",
      not_committed("t"),
      "4 mistakes",
    ])
  })
}

test "a mistaken line spoils every round that's open, and none that begins later" with scenarios {
  input = """
    begin p
    begin q
    record q B 2027-01-05 bo passed
    record p A 2027-01-04 ann pased
    begin r
    record r C 2027-01-06 cy passed
    commit r
    commit q
    commit p
    history\n
    """
  replies = "committed r\naborted q\naborted p\nC 2027-01-06 cy passed\n1 inspection\n"
  with_tool(() => {
    expect keep_going(input) == with_reports(replies, [
      "line 4: expected the outcome: passed or failed",
      not_committed("q"),
      not_committed("p"),
      "1 mistake",
    ])
  })
}

test "mending the morning's round doesn't clear a cabin that failed in the afternoon"
    with scenarios {
  day = """
    begin am
    record am C-12 2027-01-06 ann passed
    record am C-13 2027-01-06 ann passed
    commit am
    begin pm
    record pm C-12 2027-01-06 bo failed grip worn
    commit pm\n
    """
  typed = day.replace("C-13 2027-01-06", "C-13 2027-1-6")
  thursday = "begin thu\nrecord thu C-13 2027-01-07 ann passed\ncommit thu\n"
  with_tool(() => {
    expect keep_going("{typed}{thursday}audit\n")
      == with_reports(
        "aborted am\naborted pm\ncommitted thu\nC-13 1 2027-01-07 ann passed\n1 inspection\n",
        [
          "line 3: {expected_date}",
          not_committed("am"),
          held_back("pm", "2027-01-06"),
          "1 mistake",
        ],
      )

    expect keep_going("{day}status 2027-01-06\n") == CommandResult {
      stdout: """
        committed am
        committed pm
        C-12 stopped 2 2027-01-06 bo failed grip worn
        C-13 cleared 2 2027-01-06 ann passed
        2 cabins\n
        """,
    }
  })
}

test "a round that never began holds its date, and one that waits for it holds its own"
    with scenarios {
  input = """
    begn a
    record a A 2027-01-04 ann passed
    commit a
    begin b
    record b A 2027-01-04 bo failed
    record b B 2027-01-05 bo passed
    commit b
    begin c
    record c B 2027-01-05 cy failed
    commit c
    begin d
    record d A 2027-01-06 ann passed
    commit d
    history\n
    """
  replies = "aborted b\naborted c\ncommitted d\nA 2027-01-06 ann passed\n1 inspection\n"
  with_tool(() => {
    expect keep_going(input) == with_reports(replies, [
      "line 1: {expected_verb}",
      "line 2: transaction a isn't open",
      "line 3: transaction a isn't open",
      held_back("b", "2027-01-04"),
      held_back("c", "2027-01-05"),
      "3 mistakes",
    ])
  })
}

test "going on never commits half a correction, and it can be made again" with scenarios {
  (right, wrong, message) = each(
    ("A 1", "A 2", "line 2: A has no inspection 2"),
    ("passed", "pased", "line 3: expected the outcome: passed or failed"),
  )
  with_tool(() => {
    expect run_input(one_commit(pass_line(""))).exit_code == 0
    before = audit()
    expect keep_going("{correction.replace(right, wrong)}audit\n")
      == with_reports("aborted fix\n{before}1 inspection\n", [
        message,
        not_committed("fix"),
        "1 mistake",
      ])

    expect keep_going(correction) == CommandResult { stdout: "committed fix\n" }
    expect history() == "B 2027-01-06 ann passed\n"
  })
}

test "a void doesn't hit another inspection because a spoiled round moved the numbers"
    with scenarios {
  first = """
    begin a
    record a C-12 2027-1-4 ann passed
    commit a
    begin b
    record b C-12 2027-01-05 bo passed
    record b C-12 2027-01-05 ann failed grip worn
    commit b
    begin fix
    void fix C-12 2 2027-01-05 bo meant C-21
    commit fix
    status 2027-01-05\n
    """
  second = """
    begin fix
    void fix C-12 1 2027-01-05 bo meant C-21
    commit fix
    status today
    begin a
    record a C-12 2027-01-04 ann passed
    commit a
    audit\n
    """
  with_tool(() => {
    stopped = "C-12 stopped 2 2027-01-05 ann failed grip worn\n1 cabin\n"
    expect keep_going(first) == with_reports("aborted a\ncommitted b\naborted fix\n{stopped}", [
      "line 2: {expected_date}",
      not_committed("a"),
      "line 9: {numbers_moved}",
      not_committed("fix"),
      "2 mistakes",
    ])

    replies = """
      committed fix
      committed a
      C-12 1 2027-01-05 bo passed
      C-12 1 voided 2027-01-05 bo meant C-21
      C-12 2 2027-01-05 ann failed grip worn
      C-12 3 2027-01-04 ann passed
      3 inspections\n
      """
    expect keep_going(second) == with_reports(replies, ["line 4: {expected_date}", "1 mistake"])
  })
}

test "after a mistake, every void is one too, and spoils what's open" with scenarios {
  (operands, message) = each(
    ("t A 1 2027-01-07 bo wrong", numbers_moved),
    ("t A 2 2027-01-07 bo wrong", numbers_moved),
    ("t A 18446744073709551619 2027-01-07 bo wrong", numbers_moved),
    ("u A 1 2027-01-07 bo wrong", "transaction u isn't open"),
    ("t A 1 2027-01-07 bo", "expected a reason"),
  )
  with_tool(() => {
    expect run_input(one_commit(pass_line("kept"))).exit_code == 0
    expect keep_going("status\nbegin t\nbegin v\nvoid {operands}\ncommit t\ncommit v\n")
      == with_reports("aborted t\naborted v\n", [
        "line 1: {expected_date}",
        "line 4: {message}",
        not_committed("t"),
        not_committed("v"),
        "2 mistakes",
      ])

    expect history() == pass_line("kept")
  })
}

test "a mistake is reported at once, and a later disk error ends the run with no count"
    with scenarios {
  with_tool(() => {
    process = start_command("store run --keep-going")
    process.type_text(one_commit(pass_line("kept")) + "status\n")
    scenarios.wait_for(1m, () => process.stderr() == "cabins: line 4: {expected_date}\n")

    // The sync that fails is a commit's, a checkpoint's or the final checkpoint's.
    fail_next_sync()
    process.type_text(
      each(one_commit(pass_line("")) + "status\n", "checkpoint\nwait\nstatus\n", "\n")
    )
    process.close_input()
    expect process.wait_for_exit(1m) == 3
    expect process.stderr().lines() is [_, last] and last.contains("store/")
    expect process.stdout().count("committed") == 1
  })
}

test "damage ends a run that keeps going, with no count" with scenarios {
  with_tool(() => {
    write_old_store("ended")
    damage_first_page()
    ran = keep_going("status\nhistory A\nstatus\n{one_commit(new_inspection)}")
    expect ran.exit_code == 4 and ran.stdout == ""
    expect ran.stderr.lines() is [first, last]
      and first == "cabins: line 1: {expected_date}"
      and last.starts_with("cabins: the store is damaged")
  })
}

test "whatever fails while going on, a spoiled transaction never shows" with scenarios {
  set_time_limit(120s)
  input = busy_script
    .replace("2027-01-06 bo", "2027-01-05 bo")  // Otherwise u would hold t2's date.
    .replace("begin t2", "record u\nbegin t2")
    .replace("abort u", "commit u")
  with_tool(() => {
    expect run_lines([]).exit_code == 0
    ran = simulate(() => run_command("store --cache-pages 1 run --keep-going", input: input))
    if ran.exit_code == 1 { expect ran.stdout.count("committed") == 2 }
    expect fits_replies(history(), ran.stdout)
  })
}

test "input with no mistake does the same with --keep-going as without" with scenarios {
  input = each(
    busy_script,
    fragile_lines.join(""),
    one_commit(pass_line("")) + correction,
    "begin t\n",
    "",
  )
  with_tool(() => {
    expect keep_going(input) == run_command("plain run", input: input)
    expect audit() == run_command("plain audit").stdout
  })
}

type Round = a | b
type Verb = begin | record | commit | abort | status

// A line of a typed-up file. With `has_typo`, it has just four words, and the last is its date.
data TypedLine { verb: Verb, round: Round, day: Int, has_typo: Bool }

// A plain model of `run --keep-going`, in which an open transaction keeps the lines since its
// begin.
data Load {
  open: Map<Round, List<Seen>> = Map(),
  committed: List<Seen> = [],
  held_days: List<Int> = [],
  replies: Text = "",
  reports: List<Text> = [],
}

data Seen { number: Int, line: TypedLine, is_mistake: Bool }

fn january(day: Int) -> Text { "2027-01-{day.zero_pad(2)}" }

fn Seen.inspection(self) -> Text { "A {january(@line.day)} ann passed {@number}\n" }

fn TypedLine.text(self, number: Int) -> Text {
  start = "{@verb.name} {@round.name}"
  if @has_typo { return "{start} A {january(@day)}\n" }
  if @verb is :record { "{start} A {january(@day)} ann passed {number}\n" } else { "{start}\n" }
}

fn Load.mistake(self, line: TypedLine) -> Text? {
  (name, is_open) = (line.round.name, @open.has(line.round))
  if line.verb is :status or (line.verb is :record and line.day > 31) { return "{expected_date}" }
  if line.has_typo { return "{expected_name}" }
  if line.verb is :begin and is_open { return "transaction {name} is already open" }
  if line.verb is not :begin and not is_open { return "transaction {name} isn't open" }
  none
}

// This takes in mistaken records too, since a transaction that commits mustn't have lost any.
fn Load.records(self, round: Round) -> List<Seen> {
  @open[round].filter(seen => seen.line.verb is :record and seen.line.round == round)
}

fn Load.is_spoiled(self, round: Round) -> Bool { @open[round].any(seen => seen.is_mistake) }

fn Load.hold_days_of(edit self, round: Round) {
  for seen in @records(round) { @held_days.push(seen.line.day) }
}

fn Load.add(edit self, number: Int, line: TypedLine) {
  mistake = @mistake(line)
  for round in @open.keys() {
    @open[round].push(Seen { number, line, is_mistake: mistake is not none })
    if @is_spoiled(round) { @hold_days_of(round) }
  }

  if mistake is some(message) {
    @reports.push("line {number}: {message}")
    if line.has_typo or line.verb is :record { @held_days.push(line.day) }
  } else if line.verb is :begin {
    @open[line.round] = []
  } else if line.verb is :commit {
    @commit(line.round)
  } else if line.verb is :abort {
    @end(line.round, "aborted")
  }
}

fn Load.commit(edit self, round: Round) {
  days = @records(round).map(seen => seen.line.day)
  if @is_spoiled(round) {
    @reports.push(not_committed(round.name))
  } else if days.sorted().first_where(day => @held_days.has(day)) is some(day) {
    @reports.push(held_back(round.name, january(day)))
    @hold_days_of(round)
  } else {
    @committed.append(@records(round))
    return @end(round, "committed")
  }

  @end(round, "aborted")
}

fn Load.end(edit self, round: Round, reply: Str) {
  _ = @open.swap_remove(round)
  @replies.add("{reply} {round.name}\n")
}

fn Load.finish(edit self) {
  count = @reports.count(message => message.starts_with("line"))
  unfinished = Round.all.filter(round => @open.has(round))
  for round in unfinished { @end(round, "aborted") }
  names = unfinished.map(round => "{round.name}").join(", ")
  if not unfinished.is_empty() { @reports.push("the input ended without a commit of {names}") }
  if count > 0 {
    @reports.push(if count == 1 { "1 mistake" } else { "{count} mistakes" })
  }
}

// The days move on as the file does, and the last lines have some that January doesn't.
fn random_line(edit rng: random.Rng, number: Int) -> TypedLine {
  TypedLine {
    verb: Verb.all[rng.below(Verb.all.size)],
    round: Round.all[rng.below(2)],
    day: 1 + number * 3 / 10 + rng.below(4),
    has_typo: rng.below(6) == 0,
  }
}

test "going on through a file with typos matches a plain model" (seed: u64) with scenarios {
  set_time_limit(120s)
  var rng = random.new(seed), input = "", load = Load {}

  // Most random lines are mistaken, and then few rounds commit. So some typists try again.
  retries = rng.below(8)
  for number in 1..=100 {
    var line = random_line(edit rng, number)
    for _ in 0..retries {
      if load.mistake(line) is not none { line = random_line(edit rng, number) }
    }

    input.add(line.text(number))
    load.add(number, line)
  }

  load.finish()
  kept = load.committed.sorted_by(seen => seen.number).map(seen => seen.inspection())
  with_tool(() => {
    expect keep_going(input) == with_reports(load.replies, load.reports)
    expect history() == kept.join("")
  })
}

fn random_round(edit rng: random.Rng, name: Str) -> Text {
  var round = "begin {name}\n"
  for index in 0..=rng.below(2) {
    (cabin, outcome) = (["A", "B"][rng.below(2)], ["passed", "failed"][rng.below(2)])
    round.add("record {name} {cabin} 2027-01-0{1 + rng.below(9)} ann {outcome} {name}.{index}\n")
  }

  "{round}commit {name}\n"
}

// Mistypes a word in some of the lines. It's never a date, since an unreadable one holds nothing.
fn with_typos(edit rng: random.Rng, text: Str) -> Text {
  var typed = ""
  for line in text.lines() {
    var words: List<Text> = line.words().map(word => "{word}")
    at = [0, 1, 5][rng.below(3)]
    if rng.below(16) == 0 and at < words.size { words[at].add("x") }
    typed.add("{words.join(" ")}\n")
  }

  typed
}

// Returns each day's verdicts, without the numbers, which go by the order of commits.
fn verdicts(folder: Str) -> List<Text> {
  days = List.filled_by(9, day => "status 2027-01-0{day + 1}\n").join("")
  run_command("{folder} run", input: days).stdout.lines().map(line => {
    var words = line.words().list()
    if words.size > 2 { _ = words.remove(2) }
    words.join(" ")
  })
}

test "running the uncommitted rounds again, mended, gives the verdicts of a file with no typos" (
  seed: u64,
) with scenarios {
  set_time_limit(120s)
  var rng = random.new(seed), rounds = Map<Text, Text>()
  for number in 0..12 { rounds["r{number}"] = random_round(edit rng, "r{number}") }
  right = rounds.values().join("")
  typed = with_typos(edit rng, right)
  with_tool(() => {
    replies = keep_going(typed).stdout
    var mended = ""
    for name, round in rounds {
      if not replies.contains("committed {name}\n") { mended.add(round) }
    }

    expect run_input(mended).exit_code == 0
    expect run_command("plain run", input: right).exit_code == 0
    expect verdicts("store") == verdicts("plain")
    expect history().lines().sorted() == run_command("plain history").stdout.lines().sorted()
  })
}
