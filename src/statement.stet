// The statements that `cabins DIR run` reads, one on each line.
import time
import ./inspection { Inspection, Name, Notes, Outcome, RecordedCabin }
import ./status { Days }

const blanks = ascii_set(" \t")

pub type Statement =
  | begin(transaction: Name)
  | record(transaction: Name, cabin: RecordedCabin, Inspection)
  | void(transaction: Name, cabin: Name, StatedVoid)
  | commit(transaction: Name)
  | abort(transaction: Name)
  | history(cabin: Name?)
  | audit(cabin: Name?)
  | status(time.Date, Days?)
  | checkpoint
  | wait

// The number is left as its digits, since it may be too large for an Int.
pub data StatedVoid { digits: Text, date: time.Date, inspector: Name, reason: Notes }

pub table Mistake | message: Str {
  not_utf8        | "the line isn't UTF-8"
  unknown         | "expected begin, record, void, commit, abort, history, audit, status, checkpoint or wait"
  extra_words     | "expected nothing more on this line"
  bad_name        | "expected a name: one word, with no control characters"
  bad_date        | "expected a date, such as 2027-01-31"
  bad_outcome     | "expected the outcome: passed or failed"
  bad_notes       | "the notes have a control character"
  no_reason       | "expected a reason"
  bad_reason      | "the reason has a control character"
  bad_number      | "expected an inspection's number"
  bad_days        | "expected a number of days, from 0 to 9999"
  cut_off         | "the last line has no line ending"
}

// Reads a line, with its line ending. Returns none for a blank line or a comment.
pub fn parse(line: [u8]) -> Statement? {
  // Part of a statement can look like another, as `commit t1` does for `commit t12`.
  if not line.ends_with("\n") {
    if is_skipped(line) { return none }
    fail Mistake.cut_off
  }

  (verb, rest) = split_word(line.utf8() else fail Mistake.not_utf8)
  if is_skipped(line) { return none }
  match verb {
    "begin" => :begin(parse_name(rest))
    "record" => parse_record(rest)
    "void" => parse_void(rest)
    "commit" => :commit(parse_name(rest))
    "abort" => :abort(parse_name(rest))
    "history" => :history(parse_optional_name(rest))
    "audit" => :audit(parse_optional_name(rest))
    "status" => parse_status(rest)
    "checkpoint" | "wait" if not rest.is_empty() => fail Mistake.extra_words
    "checkpoint" => :checkpoint
    "wait" => :wait
    else => fail Mistake.unknown
  }
}

fn is_skipped(line: [u8]) -> Bool { line.trim_start().first() is none | some('#') }

// Returns the first word of a line, and what follows it. Either may be empty.
fn split_word(line: Str) -> (Str, Str) {
  trimmed = line.trim()
  end = trimmed.find_in(blanks) else trimmed.size
  (trimmed[..end], trimmed[end..].trim())
}

fn parse_optional_name(word: Str) -> Name? {
  if word.is_empty() { none } else { parse_name(word) }
}

fn parse_record(operands: Str) -> Statement {
  (transaction, after_transaction) = split_word(operands)
  (cabin, details) = split_word(after_transaction)
  :record(parse_name(transaction), parse_recorded_cabin(cabin), parse_inspection(details))
}

fn parse_void(operands: Str) -> Statement {
  (transaction, after_transaction) = split_word(operands)
  (cabin, after_cabin) = split_word(after_transaction)
  (digits, after_digits) = split_word(after_cabin)
  (date, after_date) = split_word(after_digits)
  (inspector, reason) = split_word(after_date)
  :void(parse_name(transaction), parse_name(cabin), StatedVoid {
    digits: parse_digits(digits),
    date: parse_date(date),
    inspector: parse_name(inspector),
    reason: parse_reason(reason),
  })
}

fn parse_status(operands: Str) -> Statement {
  (date, days) = split_word(operands)
  if days.is_empty() { return :status(parse_date(date), none) }
  :status(parse_date(date), some(status.parse_days(days) else fail Mistake.bad_days))
}

// Reads "DATE INSPECTOR OUTCOME [NOTES]".
pub fn parse_inspection(line: Str) -> Inspection {
  (date, after_date) = split_word(line)
  (inspector, after_inspector) = split_word(after_date)
  (outcome, notes) = split_word(after_inspector)
  Inspection {
    date: parse_date(date),
    inspector: parse_name(inspector),
    outcome: Outcome.from_name(outcome) else fail Mistake.bad_outcome,
    notes: Notes.of(notes) else fail Mistake.bad_notes,
  }
}

fn parse_name(word: Str) -> Name { Name.of(word) else fail Mistake.bad_name }

fn parse_recorded_cabin(word: Str) -> RecordedCabin {
  RecordedCabin.of(word) else fail Mistake.bad_name
}

pub fn parse_date(word: Str) -> time.Date { time.Date.parse(word) else fail Mistake.bad_date }

fn parse_reason(text: Str) -> Notes {
  if text.is_empty() { fail Mistake.no_reason }
  Notes.of(text) else fail Mistake.bad_reason
}

fn parse_digits(word: Str) -> Text {
  if word.is_empty() or not word.bytes.all(byte => byte.is_digit()) { fail Mistake.bad_number }
  word
}

// Returns a mistaken line's fourth word if it's a date, since that's where a `record` has its own.
pub fn date_to_hold(line: [u8]) -> time.Date? {
  if is_skipped(line) { return none }
  text = line.utf8_lossy()
  var rest: Str = text
  for _ in 0..3 { rest = split_word(rest).1 }
  time.Date.parse(split_word(rest).0)
}

expect parse("  # begin a\n") is none
expect parse(" commit  a \r\n") == :commit("a")
expect parse("history\n") == :history(none)
expect parse("commit a b\n") fails Mistake.bad_name
expect parse("checkpoint now\n") fails Mistake.extra_words
expect parse("comit a\n") fails Mistake.unknown
expect parse([255, '\n']) fails Mistake.not_utf8

expect date_to_hold(" recrod\ta  A 2027-01-06\r\n") == parse_date("2027-01-06")
expect date_to_hold(concat(["record a ", [233], " 2027-01-06 ann\n"])) == parse_date("2027-01-06")
expect date_to_hold("record a A 2027-1-6 ann passed 2027-01-06\n") is none
expect date_to_hold("record A 2027-01-06 ann passed\n") is none
expect date_to_hold(concat(["# round ", [233], " 2027-01-06\n"])) is none
