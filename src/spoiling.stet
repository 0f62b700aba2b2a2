// Which open transactions may still commit, in a run that goes on after mistaken lines.
//
// A transaction shows whole or not at all, so one that may have lost a line is spoiled.
import ./inspection { Name }

// It lists the transactions that are all right, so that one mistake can cheaply spoil them all.
pub type Tracker { whole: Set<Name> = Set() }

pub fn Tracker.new() -> Tracker { Tracker {} }

pub fn Tracker.is_whole(self, name: Name) -> Bool { @whole.has(name) }

pub fn Tracker.begin(edit self, name: Name) { _ = @whole.add(name) }

pub fn Tracker.end(edit self, name: Name) { _ = @whole.swap_remove(name) }

// A mistaken line may have been meant for any open transaction, whatever it says.
pub fn Tracker.note_mistake(edit self) { @whole = Set() }
