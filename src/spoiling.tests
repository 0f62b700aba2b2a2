fn january(day: Int) -> Date { Date.of(2027, 1, day) else panic("January has that day") }

fn Tracker.begin_on(edit self, name: Name, days: [Int]) {
  @begin(name)
  for day in days { @record(name, january(day)) }
}

test "a mistake spoils the transactions that are open, and no later one" {
  var tracker = Tracker.new()
  for name in ["a", "b"] { tracker.begin(name) }
  tracker.note_mistake(none)
  tracker.begin("c")
  expect not tracker.is_whole("a") and not tracker.is_whole("b") and tracker.is_whole("c")
}

test "a name starts afresh once its transaction has ended" {
  var tracker = Tracker.new()
  tracker.begin("a")
  tracker.note_mistake(none)
  tracker.end("a")
  tracker.begin("a")
  expect tracker.is_whole("a")
}

test "a spoiled transaction's dates stay held, whether they came before the mistake or after" {
  var tracker = Tracker.new()
  tracker.begin_on("a", [4])
  tracker.note_mistake(january(5))
  tracker.record("a", january(6))
  expect tracker.objection("a") == :spoiled
  if each(false, true) { tracker.end("a") }

  day = each(3..=7)
  tracker.begin_on("b", [day])
  expect tracker.objection("b") == if 4 <= day <= 6 { :held(january(day)) } else { none }
}

test "a transaction is told its earliest held date, and holds its others only once it's spoiled" {
  var tracker = Tracker.new()
  for day in [6, 5] { tracker.note_mistake(january(day)) }
  tracker.begin_on("a", [6, 4, 5])
  tracker.begin_on("b", [4])
  expect tracker.objection("a") == :held(january(5)) and tracker.objection("b") is none
  tracker.spoil("a")
  expect tracker.objection("b") == :held(january(4))
}
