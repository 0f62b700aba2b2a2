fn piece_of(transaction: Transaction, size: Size) -> Piece {
  Piece { transaction, is_last: true, bytes: List.filled(size, u8(7)) }
}

test "a page reads back as it was written" (
  number: PageNumber,
  previous: PageNumber?,
  pieces: List<Piece>,
) {
  var page = Page.new(previous)
  for piece in pieces {
    if piece.bytes.size <= page.room() { page.add(piece) }
  }

  saved = page.encode(number)
  expect saved.size == 4096
  expect decode(number, saved) == page
}

test "a page can be filled to its last byte" {
  var page = Page.new(3)
  page.add(piece_of(1, 100))
  page.add(piece_of(2, page.room()))
  saved = page.encode(4)
  expect saved.size == 4096 and saved.last() == 7
  expect decode(4, saved) == page
}

test "a damaged, misplaced or blank page is refused" {
  var page = Page.new(none)
  page.add(piece_of(1, 100))
  saved = page.encode(4)
  for at in 0..saved.size {
    var damaged = copy saved
    damaged[at] ^= 1
    expect decode(4, damaged) is none
  }

  expect decode(5, saved) is none
  for bit in 0..50 { expect decode(4 ^ (1 << bit), saved) is none }
  expect decode(4, saved[..4095]) is none
  expect decode(0, List.filled(4096, u8(0))) is none
}

test "undo leaves the other transactions' pieces in order" {
  var page = Page.new(none)
  for size, transaction in [1, 2, 1, 3] { page.add(piece_of(transaction, size)) }
  page.undo(1)
  expect page.pieces == [piece_of(2, 1), piece_of(3, 3)]
}
