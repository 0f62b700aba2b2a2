// Whether a user who mends the rounds that a typo held up, as README.md says, gets the right
// verdicts.
import random
import server/scenarios { run_command }
import ../main { with_tool }
import ./helpers { history, keep_going, run_input }

fn random_round(edit rng: random.Rng, name: Str) -> Text {
  var round = "begin {name}\n"
  for index in 0..=rng.below(2) {
    (cabin, outcome) = (["A", "B"][rng.below(2)], ["passed", "failed"][rng.below(2)])
    round.add("record {name} {cabin} 2027-01-0{1 + rng.below(9)} ann {outcome} {name}.{index}\n")
  }

  "{round}commit {name}\n"
}

// Mistypes a word in some of the lines. It's never a date, since an unreadable one holds nothing.
fn with_typos(edit rng: random.Rng, text: Str) -> Text {
  var typed = ""
  for line in text.lines() {
    var words: List<Text> = line.words().map(word => "{word}")
    at = [0, 1, 5][rng.below(3)]
    if rng.below(16) == 0 and at < words.size { words[at].add("x") }
    typed.add("{words.join(" ")}\n")
  }

  typed
}

// Returns each day's verdicts, without the numbers, which go by the order of commits.
fn verdicts(folder: Str) -> List<Text> {
  days = List.filled_by(9, day => "status 2027-01-0{day + 1}\n").join("")
  run_command("{folder} run", input: days).stdout.lines().map(line => {
    var words = line.words().list()
    if words.size > 2 { _ = words.remove(2) }
    words.join(" ")
  })
}

test "running the uncommitted rounds again, mended, gives the verdicts of a file with no typos" (
  seed: u64,
) with scenarios {
  set_time_limit(120s)
  var rng = random.new(seed), rounds = Map<Text, Text>()
  for number in 0..12 { rounds["r{number}"] = random_round(edit rng, "r{number}") }
  right = rounds.values().join("")
  typed = with_typos(edit rng, right)
  with_tool(() => {
    replies = keep_going(typed).stdout
    var mended = ""
    for name, round in rounds {
      if not replies.contains("committed {name}\n") { mended.add(round) }
    }

    expect run_input(mended).exit_code == 0
    expect run_command("plain run", input: right).exit_code == 0
    expect verdicts("store") == verdicts("plain")
    expect history().lines().sorted() == run_command("plain history").stdout.lines().sorted()
  })
}
