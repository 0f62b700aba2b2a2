// These tests run the real main on a simulated machine. The ones here are about starting it: the
// command line, the folder and its lock. Each other subject has a file in end_to_end/.
import random
import server/scenarios { check_concurrent, run_command, start_command }
import ./end_to_end/helpers {
  end_cleanly, expected_date, expected_name, history, keep_going, one_commit, pass_line, run_input,
  run_lines, start_and_commit, with_reports,
}
import ./end_to_end/spoiling { held_back, not_committed }

pub fn with_tool(scene: fn()) { scenarios.run(main, autostart: false, scene) }

test "a wrong command line or a missing store is refused" with scenarios {
  with_tool(() => {
    expect run_command("store --cache-pages 0 run").exit_code == 2
    expect run_command("store history").exit_code == 3
    expect run_command("--help").stdout.contains("usage")
  })
}

test "a second run is kept out while the first has the store" with scenarios {
  with_tool(() => {
    first = start_and_commit("store run", pass_line(""))
    expect run_command("store history")
      == with_reports("", ["the store is in use by another run"], exit_code: 3)
    end_cleanly(first)
  })
}

test "a reader keeps another out too, since each may have to recover the store" with scenarios {
  with_tool(() => {
    process = start_and_commit("store run", pass_line("kept"))
    process.signal(:kill)

    scenarios.set_disk_fault(:slow(10s))
    first = start_command("store history")
    scenarios.wait(1s)
    expect run_command("store history")
      == with_reports("", ["the store is in use by another run"], exit_code: 3)
    expect first.wait_for_exit(5m) == 0 and first.stdout() == pass_line("kept")
  })
}

test "two runs at once act as if one came after the other" with scenarios {
  with_tool(() => {
    expect run_lines([]).exit_code == 0
    check_concurrent(
      "store run",
      each("store run", "store history"),
      reads: ["store history"],
      busy: ["in use"],
      first_input: one_commit(pass_line("first")),
      second_input: one_commit(pass_line("second")),
    )
  })
}

test "a folder that isn't a store is left alone" with scenarios {
  with_tool(() => {
    scenarios.write_file("empty/readme", "")
    expect run_command("empty history")
      == with_reports("", ["there's no store in empty"], exit_code: 3)

    path = each("book/pages", "book/watermark")
    scenarios.write_file(path, "chapter one")
    expect run_command("book run").exit_code == 4
    expect scenarios.read_file(path) == "chapter one"
  })
}

type Round = a | b
type Verb = begin | record | commit | abort | status

// A line of a typed-up file. With `has_typo`, it has just four words, and the last is its date.
data TypedLine { verb: Verb, round: Round, day: Int, has_typo: Bool }

// A plain model of `run --keep-going`, in which an open transaction keeps the lines since its
// begin.
data Load {
  open: Map<Round, List<Seen>> = Map(),
  committed: List<Seen> = [],
  held_days: List<Int> = [],
  replies: Text = "",
  reports: List<Text> = [],
}

data Seen { number: Int, line: TypedLine, is_mistake: Bool }

fn january(day: Int) -> Text { "2027-01-{day.zero_pad(2)}" }

fn Seen.inspection(self) -> Text { "A {january(@line.day)} ann passed {@number}\n" }

fn TypedLine.text(self, number: Int) -> Text {
  start = "{@verb.name} {@round.name}"
  if @has_typo { return "{start} A {january(@day)}\n" }
  if @verb is :record { "{start} A {january(@day)} ann passed {number}\n" } else { "{start}\n" }
}

fn Load.mistake(self, line: TypedLine) -> Text? {
  (name, is_open) = (line.round.name, @open.has(line.round))
  if line.verb is :status or (line.verb is :record and line.day > 31) { return "{expected_date}" }
  if line.has_typo { return "{expected_name}" }
  if line.verb is :begin and is_open { return "transaction {name} is already open" }
  if line.verb is not :begin and not is_open { return "transaction {name} isn't open" }
  none
}

// This takes in mistaken records too, since a transaction that commits mustn't have lost any.
fn Load.records(self, round: Round) -> List<Seen> {
  @open[round].filter(seen => seen.line.verb is :record and seen.line.round == round)
}

fn Load.is_spoiled(self, round: Round) -> Bool { @open[round].any(seen => seen.is_mistake) }

fn Load.hold_days_of(edit self, round: Round) {
  for seen in @records(round) { @held_days.push(seen.line.day) }
}

fn Load.add(edit self, number: Int, line: TypedLine) {
  mistake = @mistake(line)
  for round in @open.keys() {
    @open[round].push(Seen { number, line, is_mistake: mistake is not none })
    if @is_spoiled(round) { @hold_days_of(round) }
  }

  if mistake is some(message) {
    @reports.push("line {number}: {message}")
    if line.has_typo or line.verb is :record { @held_days.push(line.day) }
  } else if line.verb is :begin {
    @open[line.round] = []
  } else if line.verb is :commit {
    @commit(line.round)
  } else if line.verb is :abort {
    @end(line.round, "aborted")
  }
}

fn Load.commit(edit self, round: Round) {
  days = @records(round).map(seen => seen.line.day)
  if @is_spoiled(round) {
    @reports.push(not_committed(round.name))
  } else if days.sorted().first_where(day => @held_days.has(day)) is some(day) {
    @reports.push(held_back(round.name, january(day)))
    @hold_days_of(round)
  } else {
    @committed.append(@records(round))
    return @end(round, "committed")
  }

  @end(round, "aborted")
}

fn Load.end(edit self, round: Round, reply: Str) {
  _ = @open.swap_remove(round)
  @replies.add("{reply} {round.name}\n")
}

fn Load.finish(edit self) {
  count = @reports.count(message => message.starts_with("line"))
  unfinished = Round.all.filter(round => @open.has(round))
  for round in unfinished { @end(round, "aborted") }
  names = unfinished.map(round => "{round.name}").join(", ")
  if not unfinished.is_empty() { @reports.push("the input ended without a commit of {names}") }
  if count > 0 {
    @reports.push(if count == 1 { "1 mistake" } else { "{count} mistakes" })
  }
}

// The days move on as the file does, and the last lines have some that January doesn't.
fn random_line(edit rng: random.Rng, number: Int) -> TypedLine {
  TypedLine {
    verb: Verb.all[rng.below(Verb.all.size)],
    round: Round.all[rng.below(2)],
    day: 1 + number * 3 / 10 + rng.below(4),
    has_typo: rng.below(6) == 0,
  }
}

test "going on through a file with typos matches a plain model" (seed: u64) with scenarios {
  set_time_limit(120s)
  var rng = random.new(seed), input = "", load = Load {}

  // Most random lines are mistaken, and then few rounds commit. So some typists try again.
  retries = rng.below(8)
  for number in 1..=100 {
    var line = random_line(edit rng, number)
    for _ in 0..retries {
      if load.mistake(line) is not none { line = random_line(edit rng, number) }
    }

    input.add(line.text(number))
    load.add(number, line)
  }

  load.finish()
  kept = load.committed.sorted_by(seen => seen.number).map(seen => seen.inspection())
  with_tool(() => {
    expect keep_going(input) == with_reports(load.replies, load.reports)
    expect history() == kept.join("")
  })
}

fn random_round(edit rng: random.Rng, name: Str) -> Text {
  var round = "begin {name}\n"
  for index in 0..=rng.below(2) {
    (cabin, outcome) = (["A", "B"][rng.below(2)], ["passed", "failed"][rng.below(2)])
    round.add("record {name} {cabin} 2027-01-0{1 + rng.below(9)} ann {outcome} {name}.{index}\n")
  }

  "{round}commit {name}\n"
}

// Mistypes a word in some of the lines. It's never a date, since an unreadable one holds nothing.
fn with_typos(edit rng: random.Rng, text: Str) -> Text {
  var typed = ""
  for line in text.lines() {
    var words: List<Text> = line.words().map(word => "{word}")
    at = [0, 1, 5][rng.below(3)]
    if rng.below(16) == 0 and at < words.size { words[at].add("x") }
    typed.add("{words.join(" ")}\n")
  }

  typed
}

// Returns each day's verdicts, without the numbers, which go by the order of commits.
fn verdicts(folder: Str) -> List<Text> {
  days = List.filled_by(9, day => "status 2027-01-0{day + 1}\n").join("")
  run_command("{folder} run", input: days).stdout.lines().map(line => {
    var words = line.words().list()
    if words.size > 2 { _ = words.remove(2) }
    words.join(" ")
  })
}

test "running the uncommitted rounds again, mended, gives the verdicts of a file with no typos" (
  seed: u64,
) with scenarios {
  set_time_limit(120s)
  var rng = random.new(seed), rounds = Map<Text, Text>()
  for number in 0..12 { rounds["r{number}"] = random_round(edit rng, "r{number}") }
  right = rounds.values().join("")
  typed = with_typos(edit rng, right)
  with_tool(() => {
    replies = keep_going(typed).stdout
    var mended = ""
    for name, round in rounds {
      if not replies.contains("committed {name}\n") { mended.add(round) }
    }

    expect run_input(mended).exit_code == 0
    expect run_command("plain run", input: right).exit_code == 0
    expect verdicts("store") == verdicts("plain")
    expect history().lines().sorted() == run_command("plain history").stdout.lines().sorted()
  })
}
