// A cabin's inspections are numbered by the ranks of their transactions, and then in the order that
// they were recorded. The numbers aren't stored, since nothing can come before a committed rank.
import ./commit_order { Rank }
import ./inspection { Entry, Number }

// Returns the number of each of a cabin's inspections, given their ranks in recording order.
pub fn numbers(ranks: [Rank]) -> List<Number> {
  sorted = ranks.sorted()
  var given = List<Number>(), seen = Map<Rank, Int>()
  for rank in ranks {
    seen.increment(rank)
    given.push(sorted.partition_point(other => other < rank) + seen[rank])
  }

  given
}

// Takes a cabin's entries in any order, and passes them on by number. It holds only those that come
// before their turn.
pub type Sorter { next: Number = 1, early: Map<Number, Entry> = Map() }

pub fn Sorter.new() -> Sorter { Sorter {} }

pub fn Sorter.add<E>(edit self, entry: Entry, visit: fn(Entry) fails E) {
  @early[entry.number] = entry
  while @early.swap_remove(@next) is some(due) {
    visit(due)
    @next += 1
  }
}

expect numbers([]) == []
expect numbers([0, 0, 9, 4, 9, 4, 12]) == [1, 2, 5, 3, 6, 4, 7]
