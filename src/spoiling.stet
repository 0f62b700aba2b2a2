// Which open transactions may still commit, in a run that goes on after mistaken lines.
//
// A transaction shows whole or not at all, so one that may have lost a line is spoiled. It will be
// mended and run again, and then it comes last in the history, where it decides its dates. So those
// dates are held, and what else is on them has to wait and be run after it.
import time { Date }
import ./inspection { Name }

pub type Tracker {
  // The open transactions that aren't spoiled, with the dates of their inspections.
  whole: Map<Name, Set<Date>> = Map(),
  held: Set<Date> = Set(),
  pub readonly has_seen_mistake: Bool = false,
}

// Why a transaction may not commit.
pub type Objection = spoiled | held(Date)

pub fn Objection.reason(self) -> Text {
  match self {
    :spoiled => "a mistaken line may have been part of it"
    :held(date) => "{date} has a round to mend first"
  }
}

pub fn Tracker.new() -> Tracker { Tracker {} }

pub fn Tracker.is_whole(self, name: Name) -> Bool { @whole.has(name) }

pub fn Tracker.begin(edit self, name: Name) { @whole[name] = Set() }

// Takes in the date of an open transaction's new inspection.
pub fn Tracker.record(edit self, name: Name, date: Date) {
  _ = if edit @whole.get(name) is some(dates) { dates.add(date) } else { @held.add(date) }
}

pub fn Tracker.end(edit self, name: Name) { _ = @whole.swap_remove(name) }

// Returns why this open transaction may not commit, if it may not.
pub fn Tracker.objection(self, name: Name) -> Objection? {
  dates = @whole.get(name) else return :spoiled
  :held(try dates.keys().filter(date => @held.has(date)).min())
}

pub fn Tracker.spoil(edit self, name: Name) {
  if @whole.swap_remove(name) is some(dates) { @held.add_all(dates) }
}

// A mistaken line may have been meant for any open transaction, whatever it says. `stated` is the
// date of the inspection that it may have been.
pub fn Tracker.note_mistake(edit self, stated: Date?) {
  @has_seen_mistake = true
  for _, dates in @whole { @held.add_all(dates) }
  @whole = Map()
  if stated is some(date) { _ = @held.add(date) }
}
