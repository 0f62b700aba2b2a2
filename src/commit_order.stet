// The order in which transactions committed, which is what numbers their inspections.
//
// Each committed transaction has a rank, which is higher than that of any earlier commit. Usually
// it's just the position where the transaction began, which its pieces carry already. If that's too
// low, the position of its commit is kept here. So a commit never has to change a page.
import bytes { Bytes }
import ./page { Transaction }
import ./record { Position }

pub type Rank = Size

pub type CommitOrder {
  // The releases before numbers kept no order. Their transactions are before this, and rank as 0.
  pub readonly start: Position? = none,
  pub readonly next_rank: Rank = 0,  // Every rank so far is below this.
  late_commits: Map<Transaction, Position> = Map(),
}
  claim every transaction, _ in @late_commits { transaction < @next_rank }

pub CommitOrder is Bytes

pub fn CommitOrder.new() -> CommitOrder { CommitOrder {} }

pub fn CommitOrder.starting_at(start: Position) -> CommitOrder {
  CommitOrder { start, next_rank: start }
}

pub fn CommitOrder.covers(self, transaction: Transaction) -> Bool {
  @start is some(start) and start <= transaction
}

// Returns the rank of a transaction that has committed.
pub fn CommitOrder.rank(self, transaction: Transaction) -> Rank {
  if @covers(transaction) { @late_commits.get(transaction) else transaction } else { 0 }
}

// Ranks a transaction whose commit was logged at this position.
pub fn CommitOrder.add(edit self, transaction: Transaction, position: Position) {
  proved require @next_rank <= position

  if not @covers(transaction) { return }
  if transaction < @next_rank { @late_commits[transaction] = position }
  @next_rank = @rank(transaction) + 1
}
