// Which open transactions may still commit, in a run that goes on after mistaken lines.
//
// A transaction shows whole or not at all, so one that may have lost a line is spoiled. It will be
// mended and run again, and then it comes last in the history, where it decides its dates. So those
// dates are held, and what else is on them has to wait and be run after it.
import time { Date }
import ./inspection { Name }

pub type Tracker {
  // The open transactions that aren't spoiled, with the dates of their inspections.
  whole: Map<Name, Set<Date>> = Map(),
  held: Set<Date> = Set(),
  pub readonly has_seen_mistake: Bool = false,
}
  // A date is held for the rest of the run.
  claim every method {
    every date: Date {
      if (old self).is_held(date) { @is_held(date) }
    }
  }

// Why a transaction may not commit.
pub type Objection = spoiled | held(Date)

pub fn Objection.reason(self) -> Text {
  match self {
    :spoiled => "a mistaken line may have been part of it"
    :held(date) => "{date} has a round to mend first"
  }
}

pub fn Tracker.new() -> Tracker { Tracker {} }

pub fn Tracker.is_whole(self, name: Name) -> Bool { @whole.has(name) }

pub fn Tracker.begin(edit self, name: Name) { @whole[name] = Set() }

// Takes in the date of an open transaction's new inspection.
pub fn Tracker.record(edit self, name: Name, date: Date) {
  _ = if edit @whole.get(name) is some(dates) { dates.add(date) } else { @held.add(date) }
}

pub fn Tracker.end(edit self, name: Name) { _ = @whole.swap_remove(name) }

// Returns why this open transaction may not commit, if it may not.
pub fn Tracker.objection(self, name: Name) -> Objection? {
  claim (result == :spoiled) == not @is_whole(name)
  claim if result is some(:held(named)) { @has_date(name, named) and @is_held(named) }
  claim every date: Date {
    if @has_date(name, date) and @is_held(date) { result is some(:held(named)) and named <= date }
  }

  dates = @whole.get(name) else return :spoiled
  :held(try dates.keys().filter(date => @held.has(date)).min())
}

pub fn Tracker.spoil(edit self, name: Name) {
  claim every date: Date {
    @is_held(date) == ((old self).is_held(date) or (old self).has_date(name, date))
  }

  if @whole.swap_remove(name) is some(dates) { @held.add_all(dates) }
}

// A mistaken line may have been meant for any open transaction, whatever it says. `stated` is the
// date of the inspection that it may have been.
pub fn Tracker.note_mistake(edit self, stated: Date?) {
  claim every date: Date {
    @is_held(date)
      == ((old self).is_held(date)
        or stated == date
        or any _, dates in old @whole { dates.has(date) })
  }

  @has_seen_mistake = true
  for _, dates in @whole {
    invariant every date: Date {
      @is_held(date)
        == ((old self).is_held(date)
          or any name, done in @whole { not _rest.has(name) and done.has(date) })
    }

    @held.add_all(dates)
  }

  @whole = Map()
  if stated is some(date) { _ = @held.add(date) }
}

pub spec fn Tracker.is_held(self, date: Date) -> Bool { @held.has(date) }

// This transaction isn't spoiled, and has an inspection on this date.
pub spec fn Tracker.has_date(self, name: Name, date: Date) -> Bool {
  @whole.get(name) is some(dates) and dates.has(date)
}

// An open transaction's date is checked at its commit, or else it's spoiled and the date is held.
pub spec fn Tracker.accounts_for(self, name: Name, date: Date) -> Bool {
  if @is_whole(name) { @has_date(name, date) } else { @is_held(date) }
}
