// What the operator records about a cabin, and how it's written on a line.
import bytes { Bytes }
import time

// The name of a cabin, an inspector or a transaction.
pub type Name = Text where is_name(it)

// A cabin that an inspection may be recorded for. With a space that can't be seen, it would look
// like another. A store from before this check for spaces may have such a cabin, so one that's read
// or voided is any Name.
pub type RecordedCabin = Name where not has_space(it)

// Free text that stays on its line when it's printed.
pub type Notes = Text where is_printable(it)

pub type Outcome = passed | failed

pub data Inspection { date: time.Date, inspector: Name, outcome: Outcome, notes: Notes }
pub Inspection is Bytes { is_saved = true }

// A cabin's committed inspections are numbered from 1.
pub type Number = Int

// Says that the inspection with this number no longer counts.
pub data Void { number: Number, date: time.Date, inspector: Name, reason: Notes }
pub Void is Bytes { is_saved = true }

// A committed inspection, with its void if that's committed too.
pub data Entry { number: Number, inspected: Inspection, void: Void? = none }

fn is_printable(text: Str) -> Bool { text.char_list().all(char => not char.is_unsafe_to_print()) }

fn is_name(text: Str) -> Bool {
  not text.is_empty() and not text.has(' ') and is_printable(text)
}

fn has_space(text: Str) -> Bool {
  text.chars.any(char => char.is_space() or char is '\u{200b}' | '\u{feff}')
}

// Returns the inspection in the form that a `record` statement has it.
pub fn Inspection.line(self) -> Text {
  fields = "{@date} {@inspector} {@outcome.name}"
  if @notes.is_empty() { fields } else { "{fields} {@notes}" }
}

pub fn Entry.line(self) -> Text { "{@number} {@inspected.line()}" }

pub fn Void.line(self) -> Text { "{@number} voided {@date} {@inspector} {@reason}" }
