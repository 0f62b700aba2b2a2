import ./inspection { Void }
import ./statement { parse_date, parse_inspection }

// Returns the status line for these inspections. One is voided if its notes say so.
fn status_on(date: Str, days: Str, lines: [Str]) -> Text {
  var status = Status.new(parse_date(date), parse_days(days))
  for at, line in lines {
    (number, inspected) = (at + 1, parse_inspection(line))
    void = Void { number, date: parse_date("9999-12-31"), inspector: "bo", reason: "wrong" }
    status.add(Entry { number, inspected, void: if line.ends_with("void") { void } else { none } })
  }

  if status.has_history { status.line() } else { "" }
}

test "a pass is good for just so many days, and a failure stands however old it is" {
  passed = "2028-02-28 ann passed"
  expect status_on("2028-02-28", "", [passed]) == "cleared 1 {passed}"
  expect status_on("2028-02-29", "", [passed]) == "overdue 1 {passed}"
  expect status_on("2028-03-01", "2", [passed]) == "cleared 1 {passed}"
  expect status_on("2028-03-01", "1", [passed]) == "overdue 1 {passed}"
  expect status_on("2028-02-27", "9999", [passed]) == "uninspected"
  expect status_on("9999-12-31", "9999", [passed]) == "overdue 1 {passed}"
  expect status_on("9999-12-31", "", ["0001-01-01 bo failed"]) == "stopped 1 0001-01-01 bo failed"
}

test "a verdict goes by the latest date that has come, and then by the last in the history" {
  lines = [
    "2027-01-06 ann passed",
    "2027-01-06 bo failed",
    "2027-01-05 cy passed",
    "2072-01-06 cy passed",
  ]
  expect status_on("2027-01-06", "9", lines) == "stopped 2 2027-01-06 bo failed"
}

test "a voided inspection decides nothing, whatever the date of its void" {
  (failed, voided) = ("2027-01-05 ann failed", "2027-01-06 bo passed void")
  expect status_on("2027-01-06", "", [failed, voided]) == "stopped 1 {failed}"
  expect status_on("2027-01-06", "", [voided]) == ""
}

expect parse_days("0009999") == Days { count: 9999 }

expect parse_days(each("", "10000", "+1", "-0", "1 2", "1_0", "1.0", "18446744073709551617"))
  is none
