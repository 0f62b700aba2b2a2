// Which open transactions may still commit, in a run that goes on after mistaken lines.
//
// A transaction shows whole or not at all, so one that may have lost a line is spoiled.
import ./inspection { Name }
import ./statement { Intent }

// It lists the transactions that are all right, so that one mistake can cheaply spoil them all.
pub type Tracker {
  whole: Set<Name> = Set(),   // No mistake has spoiled these.
  wanted: Set<Name> = Set(),  // No mistaken line can have been meant to abort these.
}

pub fn Tracker.new() -> Tracker { Tracker {} }

pub fn Tracker.is_whole(self, name: Name) -> Bool { @whole.has(name) }

pub fn Tracker.begin(edit self, name: Name) {
  _ = @whole.add(name)
  _ = @wanted.add(name)
}

pub fn Tracker.end(edit self, name: Name) {
  _ = @whole.swap_remove(name)
  _ = @wanted.swap_remove(name)
}

// Takes in a mistaken line. `named` is the open transaction that it names, if there is one.
pub fn Tracker.note_mistake(edit self, intent: Intent, named: Name?) {
  // It spoils each transaction that may have lost a change, and a spoiled one stays so.
  claim every name: Name {
    if @is_whole(name) {
      (old self).is_whole(name) and not (intent is :change and (named is none or named == name))
    }
  }

  // It spoils none that the line can't have been meant for.
  claim every name: Name {
    if intent is :abort | :other or (named is some(other) and other != name) {
      @is_whole(name) == (old self).is_whole(name)
    }
  }

  match intent {
    :change => if named is some(name) { _ = @whole.swap_remove(name) } else { @whole = Set() }
    :abort => @wanted = Set()

    // What was to be aborted mustn't commit along with the next transaction of that name.
    :begin => if named is some(name) and not @wanted.has(name) { _ = @whole.swap_remove(name) }
    :other => {}
  }
}
