// What the engine knows about its pages and transactions at one position of the log.
//
// A running engine and a recovery both keep the tables up to date through `Tables.note`, and a
// checkpoint is a copy of them.
import bytes { Bytes }
import ./commit_order { CommitOrder }
import ./fingerprint { Fingerprint, Fingerprints }
import ./inspection { Name }
import ./page { PageNumber, Transaction }
import ./record { Position, Record }

pub type Tables {
  pub readonly position: Position = 0,  // The tables reflect every record before this one.
  pub readonly page_count: Size = 0,
  pub readonly newest_pages: Map<Name, PageNumber> = Map(),  // by cabin

  // Each open transaction, with the pages that hold its pieces. That's all that undo needs, so an
  // open transaction doesn't hold back the log.
  pub readonly open: Map<Transaction, Set<PageNumber>> = Map(),

  // Each page whose changes may not be safe in the page file, and where it first became dirty.
  pub readonly dirty: Map<PageNumber, Position> = Map(),

  // What the page file holds of each page that isn't dirty. These are saved for the next run, so
  // one is taken from the cache only as a checkpoint marks its page clean. The release before
  // fingerprints kept none.
  pub readonly fingerprints: Fingerprints = Map(),

  pub readonly commit_order: CommitOrder = CommitOrder.new(),
}
  claim every _, first in @dirty { first < @position }
  claim every transaction, _ in @open { transaction < @position }
  claim @commit_order.next_rank <= @position

pub Tables is Bytes { is_saved = true }

pub fn Tables.new() -> Tables { Tables {} }

// Returns true if the engine could log this record next.
pub fn Tables.allows(self, logged: Record) -> Bool {
  match logged {
    :begin => true
    :first_begin => @commit_order.start is none and @open.is_empty()
    :old_pages(taken) => taken.all((number, _) => number < @page_count)
    :commit(transaction) => @open.has(transaction)
    :abort(transaction) => @open.get(transaction) is some(pages) and pages.is_empty()
    :change(number, change) => match change {
      :create(cabin, previous) => number == @page_count and previous == @newest_pages.get(cabin)
      :image(_) => number < @page_count
      :add(piece) => @dirty.has(number) and @open.has(piece.transaction)
      :undo(transaction) => @dirty.has(number) and @open.has(transaction)
    }
  }
}

// Takes account of the record at `position`.
pub fn Tables.note(edit self, logged: Record) {
  require @allows(logged)
  claim @position == old @position + 1

  // A changed page is dirty, and a dirty page keeps the position where it first became so.
  claim if logged is :change(number, _) { @dirty.has(number) }
  claim every number, first in old @dirty { @dirty.get(number) == first }

  // The record there holds the whole page, so a replay can rebuild one that's torn.
  claim if logged is :change(number, change) and not (old @dirty).has(number) {
    @dirty.get(number) == old @position and change is :create(_, _) | :image(_)
  }

  // A transaction stays open until it commits, or until nothing of it is left to undo.
  claim every transaction, pages in old @open {
    @open.has(transaction)
      or logged == :commit(transaction)
      or (logged == :abort(transaction) and pages.is_empty())
  }

  // Only a `begin` opens one, and a commit or an abort ends just the one that it names.
  claim every transaction: Transaction {
    @open.has(transaction) == match logged {
      :begin | :first_begin => (old @open).has(transaction) or transaction == old @position
      :commit(ended) | :abort(ended) => (old @open).has(transaction) and transaction != ended
      :change(_, _) | :old_pages(_) => (old @open).has(transaction)
    }
  }

  // A page that a transaction adds to is listed for undo, until that transaction is undone there.
  claim if logged is :change(number, :add(piece)) { @has_piece(piece.transaction, number) }
  claim every transaction: Transaction {
    every number: PageNumber {
      if (old self).has_piece(transaction, number) {
        @has_piece(transaction, number)
          or logged == :commit(transaction)
          or logged == :change(number, :undo(transaction))
      }
    }
  }

  // A commit ranks above every earlier one, and a transaction that has ended keeps its rank.
  claim @commit_order.next_rank >= old @commit_order.next_rank
  claim if logged is :commit(transaction) and @commit_order.covers(transaction) {
    old @commit_order.next_rank <= @commit_order.rank(transaction) < @commit_order.next_rank
  }

  claim every ended: Transaction {
    if ended < old @position and not (old @open).has(ended) {
      @commit_order.rank(ended) == (old @commit_order).rank(ended)
    }
  }

  match logged {
    :begin => @open[@position] = Set()
    :first_begin => {
      @open[@position] = Set()
      @commit_order = CommitOrder.starting_at(@position)
    }
    :commit(transaction) => {
      _ = @open.swap_remove(transaction)
      @commit_order.add(transaction, @position)
    }
    :abort(transaction) => _ = @open.swap_remove(transaction)
    :old_pages(taken) => fingerprint.add_missing(edit @fingerprints, taken)
    :change(number, change) => {
      if not @dirty.has(number) { @dirty[number] = @position }
      match change {
        :create(cabin, _) => {
          @newest_pages[cabin] = number
          @page_count += 1
        }
        :image(_) => {}
        :add(piece) => _ = @open[piece.transaction].add(number)
        :undo(transaction) => _ = @open[transaction].swap_remove(number)
      }
    }
  }

  @position += 1
}

// Takes a page off the dirty list. Call it only for a page whose every change has been written.
pub fn Tables.mark_clean(edit self, number: PageNumber, written: Fingerprint) {
  _ = @dirty.swap_remove(number)
  @fingerprints[number] = written
}

// Returns true if the page file may lack the change to this page that was logged at this position.
pub fn Tables.needs_redo(self, number: PageNumber, position: Position) -> Bool {
  claim result == (@dirty.has(number) and @dirty[number] <= position)

  @dirty.get(number) is some(first) and first <= position
}

// Returns the earliest log position that a restart from these tables needs.
pub fn Tables.replay_start(self) -> Position {
  claim result <= @position and every _, first in @dirty { result <= first }
  claim result == @position or any _, first in @dirty { result == first }

  // No change that the page file may lack is skipped.
  claim every number: PageNumber {
    every position: Position {
      if @needs_redo(number, position) { result <= position }
    }
  }

  @dirty.values().min() else @position
}

// A restart from these tables needs no record from before this position.
pub spec fn Tables.needs_nothing_before(self, position: Position) -> Bool {
  position <= @position and every _, first in @dirty { position <= first }
}

pub spec fn Tables.has_same_open(self, other: Tables) -> Bool {
  every transaction: Transaction { @open.has(transaction) == other.open.has(transaction) }
}

pub spec fn Tables.has_piece(self, transaction: Transaction, number: PageNumber) -> Bool {
  @open.get(transaction) is some(pages) and pages.has(number)
}
