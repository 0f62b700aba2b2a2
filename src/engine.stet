// The storage engine. This file has its state, and the transactions that change it. Its parts in
// engine/ start checkpoints, read histories, recover a store and upgrade an old one.
//
// After any failure, drop the engine and open the store again.
part engine/checkpoints, engine/reading, engine/recovery, engine/upgrade

import bytes { Bytes }
import io
import ./cache { Cache, Capacity }
import ./checkpoint { Checkpoint }
import ./commit_order { Rank }
import ./files { Damaged, Series }
import ./fingerprint { Fingerprints }
import ./inspection { Entry, Inspection, Name, Number, RecordedCabin, Void }
import ./numbering
import ./page { Kind, Page, PageNumber, Piece, Transaction }
import ./record { Change, Position, Record }
import ./tables { Tables }
import ./voiding { Register }
import ./wal { Wal }

pub data Settings {
  cache_pages: Capacity = cache.default_capacity,
  segment_bytes: Size = 1 << 20,
  only_reads: Bool = false,
}

pub type Engine {
  log: Wal,
  cache: Cache,
  tables: Tables,
  checkpoint_number: Size,        // the highest that has been used
  checkpoint_position: Position,  // where the last checkpoint began
  has_all_fingerprints: Bool = false,
  register: Register = Register.new(),

  // For proofs, the transactions whose commits have returned in this run.
  committed: ProofOnly<List<Transaction>> = proof_only([]),
}
  claim every method except [commit] { @committed == old @committed }
  claim every pub method {
    if succeeds and (old self).is_sound() { @is_sound() }
  }
  claim every method { @checkpoint_number >= old @checkpoint_number }

// Each piece in each page is committed, or else its open transaction has that page listed for undo.
// It's taken on trust that the page file reads back as it was written.
pub spec fn Engine.is_sound(self) -> Bool {
  (every done in @committed { done < @tables.position and not @tables.open.has(done) })
    and if @cache.reads_back {
      every number: PageNumber {
        every piece in @cache.pieces(number) {
          @is_committed(piece) or @tables.has_piece(piece.transaction, number)
        }
      }
    }
}

// That recovery leaves only committed pieces from earlier runs is tested, and not proved.
spec fn Engine.is_committed(self, piece: Piece) -> Bool {
  @committed.has(piece.transaction) or @cache.inherited.has(piece)
}

spec fn Engine.are_committed(self, pieces: [Piece]) -> Bool {
  if @cache.reads_back {
    every piece in pieces { @is_committed(piece) }
  }
}

pub fn Engine.begin(edit self) -> Transaction {
  // A transaction is known by a position that no earlier record has.
  claim if succeeds { result == old @log.next and @log.next == result + 1 }

  // A new store, or one from before numbers, keeps the order of commits from here on.
  @append(if @tables.commit_order.start is none { :first_begin } else { :begin })
}

// Adds an inspection to the end of a cabin's history. It's hidden until the transaction commits.
pub fn Engine.record(
  edit self,
  transaction: Transaction,
  cabin: RecordedCabin,
  inspected: Inspection,
) {
  // It only adds pieces, and they're this transaction's.
  claim before Cache.apply(_, _, _, change, _) {
    change is :create(_, _) | :image(_)
      or (change is :add(piece) and piece.transaction == transaction)
  }

  @add_pieces(transaction, cabin, :inspection, bytes.encode(inspected))
}

// Voids a committed inspection once the transaction commits. After a `voiding.Refusal`, nothing has
// changed, and the engine can still be used.
pub fn Engine.void(edit self, transaction: Transaction, cabin: Name, void: Void) {
  proved require @is_sound()

  // It erases nothing: it only adds pieces, and they're this transaction's.
  claim before Cache.apply(_, _, _, change, _) {
    change is :create(_, _) | :image(_)
      or (change is :add(piece) and piece.transaction == transaction and piece.kind == :void)
  }

  claim before Engine.add_pieces(_, adder, changed, _, encoded) {
    Register.reserve(_, changed, void.number, adder) returned _ and encoded == bytes.encode(void)
  }

  claim if fails voiding.Refusal(_) and (old self).is_sound() { @is_sound() }

  if not @register.knows(cabin, void.number) {
    surveyed = @survey(cabin)
    voids = @read_voids(cabin, surveyed)
    @register.learn(cabin, surveyed.ranks.size, voids.keys())
  }

  @register.reserve(cabin, void.number, transaction)
  @add_pieces(transaction, cabin, :void, bytes.encode(void))
}

fn Engine.add_pieces(edit self, transaction: Transaction, cabin: Name, kind: Kind, encoded: [u8]) {
  claim if succeeds and (old self).is_sound() { @is_sound() }

  if not @has_all_fingerprints { @fingerprint_old_pages() }
  var rest = encoded
  while not rest.is_empty() {
    (number, room) = @page_with_room(cabin)
    size = min(room, rest.size)
    @change_page(number, :add(Piece {
      transaction,
      kind,
      is_last: size == rest.size,
      bytes: copy rest[..size],
    }))

    rest = rest[size..]
  }
}

// When this returns, the transaction's inspections and voids are permanent.
pub fn Engine.commit(edit self, transaction: Transaction) {
  claim if succeeds { @log.next == old @log.next + 1 and @log.durable == @log.next }
  claim if succeeds { Wal.append(logged: Record.commit(transaction)) returned _ }
  claim @committed == if succeeds { old @committed + [transaction] } else { old @committed }

  _ = @append(:commit(transaction))
  @log.flush()
  @register.commit(transaction)
  @committed = proof_only(@committed + [transaction])
}

// Undoes a transaction. Each step is logged, so after a crash the next run does just the rest.
pub fn Engine.abort(edit self, transaction: Transaction) {
  claim if succeeds {
    every other: Transaction {
      @tables.open.has(other) == (other != transaction and (old @tables.open).has(other))
    }
  }

  // It undoes no other transaction.
  claim before Cache.apply(_, _, _, change, _) {
    change is :image(_) or change == :undo(transaction)
  }

  // Nothing that this run added for it is left in any page, even one that had been evicted.
  claim if succeeds and (old self).is_sound() and @cache.reads_back {
    every number: PageNumber {
      every piece in @cache.pieces(number) {
        piece.transaction != transaction or @cache.inherited.has(piece)
      }
    }
  }

  for number in @tables.open[transaction].keys() {
    invariant if (old self).is_sound() { @is_sound() }
    invariant @tables.has_same_open(old @tables)

    @change_page(number, :undo(transaction))
  }

  _ = @append(:abort(transaction))
  @register.release(transaction)
}

// Returns the cabin's newest page and the room in it, after adding a page if there's no room.
fn Engine.page_with_room(edit self, cabin: Name) -> (PageNumber, Int) {
  claim if succeeds and (old self).is_sound() { @is_sound() }

  newest = @tables.newest_pages.get(cabin)
  if newest is some(number) {
    room = @cache.with_page(number, edit @log, found => found.room())
    if room > 0 { return (number, room) }
  }

  created = PageNumber.of(@tables.page_count) else panic("a file can't have this many pages")
  @log_and_apply(created, :create(cabin, newest))
  (created, Page.new(newest).room())
}

// Changes a page, after logging all of it if this makes it dirty.
fn Engine.change_page(edit self, number: PageNumber, change: Change) {
  proved require change is :add(_) | :undo(_)
  claim if succeeds { Engine.log_and_apply(_, number, change) returned _ }
  claim @tables.has_same_open(old @tables)
  claim if succeeds and (old self).is_sound() { @is_sound() }

  if not @tables.dirty.has(number) {
    image = @cache.with_page(number, edit @log, found => copy found)
    @log_and_apply(number, :image(image))
  }

  @log_and_apply(number, change)
}

fn Engine.log_and_apply(edit self, number: PageNumber, change: Change) {
  // An image is of the page as it stands.
  proved require if change is :image(image) { @cache.pages.get(number) == image }

  // The cache is given the change that was logged, and the position that the log gave it.
  claim if succeeds { Cache.apply(_, _, number, change) returned _ }
  claim before Cache.apply(_, position, changed, applied, _) {
    last Wal.append(logged: Record.change(changed, applied)) returned logged_at
      and logged_at == position
  }

  claim @tables.has_same_open(old @tables)
  claim if succeeds and (old self).is_sound() { @is_sound() }

  position = @append(:change(number, change))
  @cache.apply(position, number, change, edit @log)

  // The engine is still sound: first its commits, then the other pages, and then this one.
  prove if (old self).is_sound() {
    every done in @committed { done < @tables.position and not @tables.open.has(done) }
  }

  prove if (old self).is_sound() and @cache.reads_back {
    every other: PageNumber {
      other == number or every piece in @cache.pieces(other) {
        @is_committed(piece) or @tables.has_piece(piece.transaction, other)
      }
    }
  }

  prove if @cache.reads_back {
    every piece in @cache.pieces(number) {
      change != :undo(piece.transaction)
        and (change == :add(piece)
          or (old @cache).pieces(number).has(piece)
          or @cache.inherited.has(piece))
    }
  }

  prove if (old self).is_sound() and @cache.reads_back {
    every piece in @cache.pieces(number) {
      @is_committed(piece) or @tables.has_piece(piece.transaction, number)
    }
  }
}

fn Engine.append(edit self, logged: Record) -> Position {
  // The tables and the log take in the same record, so their positions stay in step.
  claim if succeeds {
    Tables.note(_, logged) returned _ and Wal.append(_, logged) returned result
  }

  claim if succeeds {
    @tables.position == old @tables.position + 1 and @log.next == old @log.next + 1
  }

  // allow(slow-guard): the check loops only for `old_pages`, over the pages that the record lists.
  // A store logs that once, just after reading each of those pages, which costs far more.
  @tables.note(logged)
  @log.append(logged)
}
