test "a mistake spoils the transactions that are open, and no later one" {
  var tracker = Tracker.new()
  for name in ["a", "b"] { tracker.begin(name) }
  tracker.note_mistake()
  tracker.begin("c")
  expect not tracker.is_whole("a") and not tracker.is_whole("b") and tracker.is_whole("c")
}

test "a name starts afresh once its transaction has ended" {
  var tracker = Tracker.new()
  tracker.begin("a")
  tracker.note_mistake()
  tracker.end("a")
  tracker.begin("a")
  expect tracker.is_whole("a")
}
