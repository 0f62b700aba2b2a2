// A session's open transactions, by name, and which of them may still commit after mistaken lines.
//
// A transaction shows in full or not at all, so one that may have lost a line is spoiled. It will
// be mended and run again, and then it comes last in the history, where it decides its dates. So
// those dates are held, and what else is on them has to wait and be run after it.
import time { Date }
import ./inspection { Name }
import ./page { Transaction }

// Spoiling moves a transaction from the first map to the second. So a mistaken line takes no time
// over those that are spoiled already, however many a file with typos leaves open.
pub type OpenTransactions {
  unspoiled: Map<Name, Unspoiled> = Map(),
  spoiled: Map<Name, Transaction> = Map(),
  held: Set<Date> = Set(),
}
  claim every name, _ in @spoiled { not @unspoiled.has(name) }

  // A name stands for the same transaction from its beginning to its end, spoiled or not.
  claim every method except [begin, end] {
    every name: Name { @get(name) == (old self).get(name) }
  }

  // A date is held for the rest of the run.
  claim every method {
    every date: Date {
      if (old self).is_held(date) { @is_held(date) }
    }
  }

data Unspoiled {
  transaction: Transaction,
  dates: Set<Date> = Set(),  // of its inspections
}

// Why a transaction may not commit.
pub type Objection = spoiled | held(Date)

pub fn Objection.reason(self) -> Text {
  match self {
    :spoiled => "a mistaken line may have been part of it"
    :held(date) => "{date} has a round to mend first"
  }
}

pub fn OpenTransactions.new() -> OpenTransactions { OpenTransactions {} }

pub fn OpenTransactions.has(self, name: Name) -> Bool {
  claim result == (@get(name) is not none)

  @unspoiled.has(name) or @spoiled.has(name)
}

pub fn OpenTransactions.get(self, name: Name) -> Transaction? {
  if @unspoiled.get(name) is some(found) { found.transaction } else { @spoiled.get(name) }
}

pub fn OpenTransactions.is_spoiled(self, name: Name) -> Bool { @spoiled.has(name) }

// Returns the names in order.
pub fn OpenTransactions.names(self) -> List<Name> { (@unspoiled.keys() + @spoiled.keys()).sorted() }

pub fn OpenTransactions.name_of(self, transaction: Transaction) -> Name? {
  for name, found in @unspoiled {
    if found.transaction == transaction { return name }
  }

  for name, found in @spoiled {
    if found == transaction { return name }
  }

  none
}

pub fn OpenTransactions.begin(edit self, name: Name, transaction: Transaction) {
  proved require not @has(name)

  @unspoiled[name] = Unspoiled { transaction }
}

// Takes in the date of an open transaction's new inspection.
pub fn OpenTransactions.record(edit self, name: Name, date: Date) {
  _ = if edit @unspoiled.get(name) is some(found) { found.dates.add(date) } else { @held.add(date) }
}

pub fn OpenTransactions.end(edit self, name: Name) {
  if @unspoiled.swap_remove(name) is none { _ = @spoiled.swap_remove(name) }
}

// Returns why the transaction with this name may not commit, if it's open and may not.
pub fn OpenTransactions.objection(self, name: Name) -> Objection? {
  claim (result == :spoiled) == @is_spoiled(name)
  claim if result is some(:held(named)) { @has_date(name, named) and @is_held(named) }
  claim every date: Date {
    if @has_date(name, date) and @is_held(date) { result is some(:held(named)) and named <= date }
  }

  if @is_spoiled(name) { return :spoiled }
  found = try @unspoiled.get(name)
  :held(try found.dates.keys().filter(date => @held.has(date)).min())
}

pub fn OpenTransactions.spoil(edit self, name: Name) {
  claim every date: Date {
    @is_held(date) == ((old self).is_held(date) or (old self).has_date(name, date))
  }

  found = @unspoiled.swap_remove(name) else return
  @spoiled[name] = found.transaction
  @held.add_all(found.dates)
}

// A mistaken line may have been meant for any open transaction, whatever it says. `stated` is the
// date of the inspection that it may have been.
pub fn OpenTransactions.spoil_all(edit self, stated: Date?) {
  claim every name: Name { @is_spoiled(name) == @has(name) }
  claim every date: Date {
    @is_held(date)
      == ((old self).is_held(date)
        or stated == date
        or any _, found in old @unspoiled { found.dates.has(date) })
  }

  for name, found in @unspoiled {
    invariant every other: Name {
      is_done = @unspoiled.has(other) and not _rest.has(other)
      @spoiled.get(other) == if is_done { (old self).get(other) } else { (old @spoiled).get(other) }
    }

    invariant every date: Date {
      @is_held(date)
        == ((old self).is_held(date)
          or any other, done in @unspoiled { not _rest.has(other) and done.dates.has(date) })
    }

    @spoiled[name] = found.transaction
    @held.add_all(found.dates)
  }

  @unspoiled = Map()
  if stated is some(date) { _ = @held.add(date) }
}

pub spec fn OpenTransactions.is_held(self, date: Date) -> Bool { @held.has(date) }

// This transaction isn't spoiled, and has an inspection on this date.
pub spec fn OpenTransactions.has_date(self, name: Name, date: Date) -> Bool {
  @unspoiled.get(name) is some(found) and found.dates.has(date)
}

// An open transaction's date is checked at its commit, or else it's spoiled and the date is held.
pub spec fn OpenTransactions.accounts_for(self, name: Name, date: Date) -> Bool {
  if @is_spoiled(name) { @is_held(date) } else { @has_date(name, date) }
}
