// The statements that `cabins DIR run` reads, one on each line.
import ./inspection { Inspection, Name, parse_name, split_word }

pub type Statement =
  | begin(transaction: Name)
  | record(transaction: Name, cabin: Name, Inspection)
  | commit(transaction: Name)
  | abort(transaction: Name)
  | history(cabin: Name?)
  | checkpoint
  | wait

pub table Mistake | message: Str {
  not_utf8        | "the line isn't UTF-8"
  unknown         | "expected begin, record, commit, abort, history, checkpoint or wait"
  extra_words     | "expected nothing more on this line"
}

// Returns none for a blank line or a comment.
pub fn parse(line: [u8]) -> Statement? {
  (verb, rest) = split_word(line.utf8() else fail Mistake.not_utf8)
  if verb.is_empty() or verb.starts_with("#") { return none }
  match verb {
    "begin" => :begin(parse_name(rest))
    "record" => parse_record(rest)
    "commit" => :commit(parse_name(rest))
    "abort" => :abort(parse_name(rest))
    "history" => :history(if rest.is_empty() { none } else { parse_name(rest) })
    "checkpoint" | "wait" if not rest.is_empty() => fail Mistake.extra_words
    "checkpoint" => :checkpoint
    "wait" => :wait
    else => fail Mistake.unknown
  }
}

fn parse_record(operands: Str) -> Statement {
  (transaction, after_transaction) = split_word(operands)
  (cabin, details) = split_word(after_transaction)
  :record(parse_name(transaction), parse_name(cabin), inspection.parse(details))
}

expect parse("  # begin a") is none
expect parse(" commit  a ") == :commit("a")
expect parse("history") == :history(none)
expect parse("commit a b") fails inspection.Mistake.bad_name
expect parse("checkpoint now") fails Mistake.extra_words
expect parse("comit a") fails Mistake.unknown
expect parse([255]) fails Mistake.not_utf8
