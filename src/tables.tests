import ./page { Page, Piece }

fn add(transaction: Transaction, number: PageNumber) -> Record {
  :change(number, :add(Piece { transaction, is_last: true, bytes: [1] }))
}

fn after(records: [Record]) -> Tables {
  var tables = Tables.new()
  for logged in records { tables.note(logged) }
  tables
}

// Transaction 0 is open with pieces in pages 0 and 1, and transaction 1 has committed.
fn sample() -> Tables {
  after([
    :begin,
    :begin,
    :change(0, :create("A", none)),
    add(0, 0),
    add(1, 0),
    :change(1, :create("A", 0)),
    add(0, 1),
    :commit(1),
  ])
}

test "the tables follow the log" {
  tables = sample()
  expect tables.position == 8 and tables.page_count == 2
  expect tables.newest_pages.get("A") == 1
  expect tables.open.keys() == [0] and tables.open[0].keys() == [0, 1]
  expect tables.dirty.get(0) == 2 and tables.dirty.get(1) == 5
}

test "a transaction can't abort until all of its pages are undone" {
  var tables = sample()
  for number in [1, 0] {
    expect not tables.allows(:abort(0))
    tables.note(:change(number, :undo(0)))
  }

  tables.note(:abort(0))
  expect tables.open.is_empty()
}

test "records that don't follow from the log aren't allowed" {
  tables = sample()
  expect not tables.allows(:commit(1))
  expect not tables.allows(add(1, 0))
  expect not tables.allows(add(0, 2))
  expect not tables.allows(:change(2, :image(Page.new(none))))
  expect not tables.allows(:change(3, :create("B", none)))
  expect not tables.allows(:change(2, :create("A", 0)))
}

test "transactions rank in the order of their commits, however they overlap" (steps: List<u8?>) {
  var tables = after([:first_begin]), committed = List<Transaction>()
  for step in steps {
    open = tables.open.keys()
    if step is some(choice) and not open.is_empty() {
      transaction = open[Int(choice) % open.size]
      tables.note(:commit(transaction))
      committed.push(transaction)
    } else {
      tables.note(:begin)
    }
  }

  ranks = committed.map(transaction => tables.commit_order.rank(transaction))
  for at in 1..ranks.size { expect ranks[at - 1] < ranks[at] }
}

test "transactions from a release before numbers rank alike, and below all others" {
  tables = after([:begin, :begin, :commit(1), :commit(0), :first_begin, :commit(4)])
  expect [0, 1, 4].map(transaction => tables.commit_order.rank(transaction)) == [0, 0, 4]
  expect not tables.allows(:first_begin)
}
