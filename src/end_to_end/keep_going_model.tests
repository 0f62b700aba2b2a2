// Compares `run --keep-going` with a plain model, on random files with typos.
import random
import server/scenarios
import ../main { with_tool }
import ./helpers { expected_date, expected_name, history, keep_going, with_reports }
import ./spoiling { held_back, not_committed }

type Round = a | b
type Verb = begin | record | commit | abort | status

// A line of a typed-up file. With `has_typo`, it has just four words, and the last is its date.
data TypedLine { verb: Verb, round: Round, day: Int, has_typo: Bool }

// A plain model of `run --keep-going`, in which an open transaction keeps the lines since its
// begin.
data Load {
  open: Map<Round, List<Seen>> = Map(),
  committed: List<Seen> = [],
  held_days: List<Int> = [],
  replies: Text = "",
  reports: List<Text> = [],
}

data Seen { number: Int, line: TypedLine, is_mistake: Bool }

fn january(day: Int) -> Text { "2027-01-{day.zero_pad(2)}" }

fn Seen.inspection(self) -> Text { "A {january(@line.day)} ann passed {@number}\n" }

fn TypedLine.text(self, number: Int) -> Text {
  start = "{@verb.name} {@round.name}"
  if @has_typo { return "{start} A {january(@day)}\n" }
  if @verb is :record { "{start} A {january(@day)} ann passed {number}\n" } else { "{start}\n" }
}

fn Load.mistake(self, line: TypedLine) -> Text? {
  (name, is_open) = (line.round.name, @open.has(line.round))
  if line.verb is :status or (line.verb is :record and line.day > 31) { return "{expected_date}" }
  if line.has_typo { return "{expected_name}" }
  if line.verb is :begin and is_open { return "transaction {name} is already open" }
  if line.verb is not :begin and not is_open { return "transaction {name} isn't open" }
  none
}

// This takes in mistaken records too, since a transaction that commits mustn't have lost any.
fn Load.records(self, round: Round) -> List<Seen> {
  @open[round].filter(seen => seen.line.verb is :record and seen.line.round == round)
}

fn Load.is_spoiled(self, round: Round) -> Bool { @open[round].any(seen => seen.is_mistake) }

fn Load.hold_days_of(edit self, round: Round) {
  for seen in @records(round) { @held_days.push(seen.line.day) }
}

fn Load.add(edit self, number: Int, line: TypedLine) {
  mistake = @mistake(line)
  for round in @open.keys() {
    @open[round].push(Seen { number, line, is_mistake: mistake is not none })
    if @is_spoiled(round) { @hold_days_of(round) }
  }

  if mistake is some(message) {
    @reports.push("line {number}: {message}")
    if line.has_typo or line.verb is :record { @held_days.push(line.day) }
  } else if line.verb is :begin {
    @open[line.round] = []
  } else if line.verb is :commit {
    @commit(line.round)
  } else if line.verb is :abort {
    @end(line.round, "aborted")
  }
}

fn Load.commit(edit self, round: Round) {
  days = @records(round).map(seen => seen.line.day)
  if @is_spoiled(round) {
    @reports.push(not_committed(round.name))
  } else if days.sorted().first_where(day => @held_days.has(day)) is some(day) {
    @reports.push(held_back(round.name, january(day)))
    @hold_days_of(round)
  } else {
    @committed.append(@records(round))
    return @end(round, "committed")
  }

  @end(round, "aborted")
}

fn Load.end(edit self, round: Round, reply: Str) {
  _ = @open.swap_remove(round)
  @replies.add("{reply} {round.name}\n")
}

fn Load.finish(edit self) {
  count = @reports.count(message => message.starts_with("line"))
  unfinished = Round.all.filter(round => @open.has(round))
  for round in unfinished { @end(round, "aborted") }
  names = unfinished.map(round => "{round.name}").join(", ")
  if not unfinished.is_empty() { @reports.push("the input ended without a commit of {names}") }
  if count > 0 {
    @reports.push(if count == 1 { "1 mistake" } else { "{count} mistakes" })
  }
}

// The days move on as the file does, and the last lines have some that January doesn't.
fn random_line(edit rng: random.Rng, number: Int) -> TypedLine {
  TypedLine {
    verb: Verb.all[rng.below(Verb.all.size)],
    round: Round.all[rng.below(2)],
    day: 1 + number * 3 / 10 + rng.below(4),
    has_typo: rng.below(6) == 0,
  }
}

test "--keep-going on a file with typos matches a plain model" (seed: u64) with scenarios {
  set_time_limit(120s)
  var rng = random.new(seed), input = "", load = Load {}

  // Most random lines are mistaken, and then few rounds commit. So some typists try again.
  retries = rng.below(8)
  for number in 1..=100 {
    var line = random_line(edit rng, number)
    for _ in 0..retries {
      if load.mistake(line) is not none { line = random_line(edit rng, number) }
    }

    input.add(line.text(number))
    load.add(number, line)
  }

  load.finish()
  kept = load.committed.sorted_by(seen => seen.number).map(seen => seen.inspection())
  with_tool(() => {
    expect keep_going(input) == with_reports(load.replies, load.reports)
    expect history() == kept.join("")
  })
}
