// Begins a and b, and returns those that are whole after these mistakes.
fn whole_after(mistakes: [(Intent, Name?)]) -> List<Name> {
  names: List<Name> = ["a", "b"]
  var tracker = Tracker.new()
  for name in names { tracker.begin(name) }
  for (intent, named) in mistakes { tracker.note_mistake(intent, named) }
  names.filter(name => tracker.is_whole(name))
}

test "a lost change spoils the transaction that it names, or else all of them" {
  expect whole_after([(:change, "a")]) == ["b"]
  expect whole_after([(:change, none)]).is_empty()
}

test "a second begin spoils a transaction only after a mistaken abort" {
  expect whole_after([(:other, "a"), (:begin, "a"), (:abort, none)]) == ["a", "b"]
  expect whole_after([(:abort, none), (:begin, "a")]) == ["b"]
}

test "a name starts afresh once its transaction has ended" {
  var tracker = Tracker.new()
  tracker.begin("a")
  tracker.note_mistake(:change, "a")
  tracker.note_mistake(:abort, "a")
  tracker.end("a")
  tracker.begin("a")
  tracker.note_mistake(:begin, "a")
  expect tracker.is_whole("a")
}
