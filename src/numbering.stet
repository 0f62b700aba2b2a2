// A cabin's inspections are numbered by the ranks of their transactions, and then in the order that
// they were recorded. The numbers aren't stored, since nothing can come before a committed rank.
import ./commit_order { Rank }
import ./inspection { Entry, Number }

// Returns the number of each of a cabin's inspections, given their ranks in recording order.
pub fn numbers(ranks: [Rank]) -> List<Number> {
  claim result.size == ranks.size
  claim every at in 0..ranks.size { result[at] == number_at(ranks, at) }

  sorted = ranks.sorted()
  var given = List<Number>(), seen = Map<Rank, Int>()
  for done, rank in ranks {
    invariant given.size == done and every at in 0..done { given[at] == number_at(ranks, at) }
    invariant every known: Rank {
      (seen.get(known) else 0) == ranks[..done].count(other => other == known)
    }

    seen.increment(rank)
    given.push(sorted.partition_point(other => other < rank) + seen[rank])
  }

  given
}

spec fn number_at(ranks: [Rank], at: Int) -> Int {
  rank = ranks.get(at) else return 0
  1 + ranks.count(other => other < rank) + ranks[..at].count(other => other == rank)
}

// An inspection that commits later gets the next number and changes no other, wherever it comes in
// the history.
pub proof fn later_commit_keeps_numbers(before: [Rank], added: Rank, after: [Rank]) {
  require every rank in before { rank <= added }, every rank in after { rank < added }

  spec was = before + after
  spec now = before + [added] + after
  claim number_at(now, before.size) == was.size + 1
  claim every at in 0..before.size { number_at(now, at) == number_at(was, at) }
  claim every at in before.size..was.size { number_at(now, at + 1) == number_at(was, at) }
}

// Takes a cabin's entries in any order, and passes them on by number. It holds only those that come
// before their turn.
pub type Sorter { next: Number = 1, early: Map<Number, Entry> = Map() }

pub fn Sorter.new() -> Sorter { Sorter {} }

pub fn Sorter.add<E>(edit self, entry: Entry, visit: fn(Entry) fails E) {
  @early[entry.number] = entry
  while @early.swap_remove(@next) is some(due) {
    visit(due)
    @next += 1
  }
}

expect numbers([]) == []
expect numbers([0, 0, 9, 4, 9, 4, 12]) == [1, 2, 5, 3, 6, 4, 7]
