fn january(day: Int) -> Date { Date.of(2027, 1, day) else panic("January has that day") }

// Begins a transaction that has an inspection on each of these days.
fn OpenTransactions.begin_on(edit self, name: Name, days: [Int]) {
  @begin(name, 0)
  for day in days { @record(name, january(day)) }
}

test "a mistake spoils the transactions that are open, and no later one" {
  var open = OpenTransactions.new()
  for name in ["a", "b"] { open.begin_on(name, []) }
  open.spoil_all(none)
  open.begin_on("c", [])
  expect open.is_spoiled("a") and open.is_spoiled("b")
  expect open.has("c") and not open.is_spoiled("c")
}

test "a name starts afresh once its transaction has ended" {
  var open = OpenTransactions.new()
  open.begin_on("a", [])
  open.spoil_all(none)
  open.end("a")
  open.begin_on("a", [])
  expect open.has("a") and not open.is_spoiled("a")
}

test "a spoiled transaction's dates stay held, whether they came before the mistake or after" {
  var open = OpenTransactions.new()
  open.begin_on("a", [4])
  open.spoil_all(january(5))
  open.record("a", january(6))
  expect open.objection("a") == :spoiled
  if each(false, true) { open.end("a") }

  day = each(3..=7)
  open.begin_on("b", [day])
  expect open.objection("b") == if 4 <= day <= 6 { :held(january(day)) } else { none }
}

test "a transaction is told its earliest held date, and holds its others only once it's spoiled" {
  var open = OpenTransactions.new()
  for day in [6, 5] { open.spoil_all(january(day)) }
  open.begin_on("a", [6, 4, 5])
  open.begin_on("b", [4])
  expect open.objection("a") == :held(january(5)) and open.objection("b") is none
  open.spoil("a")
  expect open.objection("b") == :held(january(4))
}

test "a transaction and its name are found by each other, whether or not it's spoiled" {
  var open = OpenTransactions.new()
  open.begin("b", 3)
  open.spoil_all(none)
  open.begin("c", 5)
  open.begin("a", 8)
  expect open.names() == ["a", "b", "c"]
  expect open.get("b") == 3 and open.get("c") == 5 and open.get("d") is none
  expect open.name_of(3) == "b" and open.name_of(8) == "a" and open.name_of(4) is none
}
