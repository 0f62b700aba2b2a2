import system { FakeDisk }
import ./helpers { store_folder }
import ./page { Piece, Transaction }

with Fs, Disk, FileInfo, FileControl = FakeDisk.new()

fn new_log(folder: io.Folder) -> Wal { wal.open(folder, 0, 0, 1000) }

// Creates a page, and adds one piece whose transaction is the page's number.
fn fill(edit cache: Cache, number: PageNumber, edit log: Wal) {
  piece = Piece { transaction: number, is_last: true, bytes: [1] }
  for change in [Change.create("A", none), :add(piece)] {
    cache.apply(log.append(:change(number, change)), number, change, edit log)
  }
}

test "evicted pages come back as they were, and the cache stays within its capacity" {
  folder = store_folder()
  var log = new_log(folder)
  capacity = each(1, 2, 9)
  var cache = open(folder, 0, Map(), capacity)
  for number in 0..5 { fill(edit cache, number, edit log) }
  for number in [0, 4, 0, 1, 3, 2, 2, 4] {
    expect cache.with_page(number, edit log, found => found.pieces[0].transaction) == number
    expect cache.slots.size <= capacity
  }

  expect io.read("store/pages").size == 5 * 4096
}

test "a page is written only after its records are durable" {
  folder = store_folder()
  var log = new_log(folder)
  var cache = open(folder, 0, Map(), 1)
  fill(edit cache, 0, edit log)
  expect cache.is_unwritten(0) and log.durable == 0

  Disk.failing_syncs = 1
  expect cache.write(0, edit log) fails io.Error { .. }
  expect io.read("store/pages").all(byte => byte == 0)
}

test "a page that's damaged or missing is reported" {
  folder = store_folder()
  var log = new_log(folder)
  io.save("store/pages", List.filled(4096, u8(1)))
  expect open(folder, 2, Map(), 1) fails Damaged { .. }

  var cache = open(folder, 1, Map(), 1)
  expect cache.with_page(0, edit log, _ => true) fails Damaged { .. }
}

test "a page that's changed again waits for its later record too" {
  folder = store_folder()
  var log = new_log(folder)
  var cache = open(folder, 0, Map(), 1)
  fill(edit cache, 0, edit log)
  log.flush()
  change = each(
    Change.add(Piece { transaction: 1, is_last: true, bytes: [2] }),
    :undo(0),
    :image(Page.new(none)),
  )
  cache.apply(log.append(:change(0, change)), 0, change, edit log)

  // The page is written either on request, or to make room for another.
  if each(false, true) { cache.write(0, edit log) } else { fill(edit cache, 1, edit log) }
  expect page.decode(0, io.read("store/pages")[..page_size]) is not none
  expect log.durable >= 3
}

type FewPages = Int where 0 <= it < 3
type Step = add(FewPages) | undo_last(FewPages) | read(FewPages) | write(FewPages) | flush

// What a page held once the record at `position` was applied.
data Version { position: Position, transactions: List<Transaction> }

fn transactions_in(found: Page) -> List<Transaction> {
  found.pieces.map(piece => piece.transaction)
}

test "the cache agrees with plain lists, and the file is never ahead of the log" (
  steps: List<Step>,
) {
  set_time_limit(120s)
  folder = store_folder()
  var log = new_log(folder), versions = List<List<Version>>()
  var cache = open(folder, 0, Map(), each(1, 2, 3))
  for number in 0..3 {
    fill(edit cache, number, edit log)
    versions.push([Version { position: log.next - 1, transactions: [number] }])
  }

  for step in steps {
    match step {
      :add(number) | :undo_last(number) => {
        var transactions = versions[number][versions[number].size - 1].transactions
        change: Change = if step is :undo_last(_) and transactions.pop() is some(last) {
          :undo(last)
        } else {
          transactions.push(log.next)
          :add(Piece { transaction: log.next, is_last: true, bytes: [1] })
        }

        position = log.append(:change(number, change))
        cache.apply(position, number, change, edit log)
        versions[number].push(Version { position, transactions })
      }
      :read(number) => {
        found = cache.with_page(number, edit log, found => transactions_in(found))
        expect versions[number].last()?.transactions == found
      }
      :write(number) => cache.write(number, edit log)
      :flush => log.flush()
    }

    for number, saved in io.read("store/pages").chunks(page_size).list() {
      written = page.decode(number, saved) else continue
      expect versions[number].any(version => {
        version.position < log.durable and version.transactions == transactions_in(written)
      })
    }
  }
}
