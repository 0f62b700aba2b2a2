// Prints what `history`, `audit` and `status` list, whether as commands or as statements.
import time
import ./engine { Engine }
import ./inspection { Entry, Inspection, Name }
import ./status { Days, Status }

// Prints one cabin's inspections, or every cabin's, and returns how many there were.
pub fn print_history(edit store: Engine, only: Name?) -> Int {
  proved require store.is_sound()
  claim if succeeds { store.is_sound() }

  // Each line is an inspection that was put together from committed pieces.
  claim never uses Console except [print_inspection]
  claim before print_inspection(shown_cabin, shown) {
    last Engine.decode<Inspection>(_, shown_cabin) returned decoded and decoded == shown
  }

  var count = 0
  for cabin in chosen_cabins(store, only) {
    invariant store.is_sound()

    store.history(cabin, inspected => {
      print_inspection(cabin, inspected)
      count += 1
    })
  }

  count
}

// Prints one cabin's inspections by number, or every cabin's, and returns how many there were.
pub fn print_audit(edit store: Engine, only: Name?) -> Int {
  proved require store.is_sound()
  claim if succeeds { store.is_sound() }

  var count = 0
  for cabin in chosen_cabins(store, only) {
    store.audit(cabin, entry => {
      print_entry(cabin, entry)
      count += 1
    })
  }

  count
}

// Prints the status of each cabin whose history isn't empty, and returns how many there were.
pub fn print_statuses(edit store: Engine, date: time.Date, days: Days?) -> Int {
  proved require store.is_sound()
  claim if succeeds { store.is_sound() }

  // A verdict rests only on inspections that were put together from committed pieces.
  claim before Status.add(_, entry) {
    last Engine.decode<Inspection> returned decoded and decoded == entry.inspected
  }

  // One is left out only for a committed void that has its number.
  claim before Status.add(_, entry) {
    last Engine.read_voids returned voids and entry.void == voids.get(entry.number)
  }

  var count = 0
  for cabin in store.cabins() {
    invariant store.is_sound()

    var found = Status.new(date, days)
    store.entries(cabin, entry => found.add(entry))
    if found.has_history {
      Console.print("{cabin} {found.line()}")
      count += 1
    }
  }

  count
}

fn chosen_cabins(store: Engine, only: Name?) -> List<Name> {
  if only is some(cabin) { [cabin] } else { store.cabins() }
}

fn print_inspection(cabin: Name, inspected: Inspection) {
  Console.print("{cabin} {inspected.line()}")
}

fn print_entry(cabin: Name, entry: Entry) {
  Console.print("{cabin} {entry.line()}")
  if entry.void is some(void) { Console.print("{cabin} {void.line()}") }
}
