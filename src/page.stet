// A fixed-size page, which holds part of one cabin's history.
//
// A cabin's pages form a chain from its newest back to its first. An inspection or a void is stored
// as one piece, or as several in a row if it crosses the end of a page.
//
// On disk, with numbers in little-endian order and zeros up to the end:
//
//     page:   checksum (4)  previous page + 1, or 0 (8)  count of pieces (2)  pieces
//     piece:  transaction (8)  flags (1)  size (2)  bytes
import bytes { Bytes }
import crc
import cursor

pub const page_size = 4096
const header_size = 14
const piece_header_size = 11
const last_flag: u8 = 1
const void_flag: u8 = 2

// Pages are numbered from 0. The last one ends at the largest offset that a file can have.
pub type PageNumber = Int where 0 <= it < 1 << 50

// A transaction is identified by the log position of its `begin` record.
pub type Transaction = Size

// What a piece is part of.
pub type Kind = inspection | void

pub data Piece {
  transaction: Transaction,
  kind: Kind = :inspection,
  is_last: Bool,
  bytes: List<u8>,
}

fn Piece.flags(self) -> u8 {
  (if @is_last { last_flag } else { 0 }) | (if @kind is :void { void_flag } else { 0 })
}

pub type Page { pub readonly previous: PageNumber?, pub readonly pieces: List<Piece> = [] }
  claim header_size + @pieces.sum(piece => piece_header_size + piece.bytes.size) <= page_size

pub Page is Bytes { is_saved = true }

pub fn Page.new(previous: PageNumber?) -> Page { Page { previous } }

// Returns the most bytes that one more piece can have. It's 0 or less if the page is full.
pub fn Page.room(self) -> Int {
  used = header_size + @pieces.sum(piece => piece_header_size + piece.bytes.size)
  page_size - used - piece_header_size
}

pub fn Page.add(edit self, take piece: Piece) {
  require piece.bytes.size <= @room()
  claim @pieces == old @pieces + [old piece] and @previous == old @previous

  @pieces.push(piece)
}

// Removes what this transaction added, and nothing else.
pub fn Page.undo(edit self, transaction: Transaction) {
  claim @pieces == (old @pieces).filter(piece => piece.transaction != transaction)
  claim @previous == old @previous

  @pieces.retain(piece => piece.transaction != transaction)
}

// The checksum covers the page's number, so a page that's in the wrong place doesn't pass.
fn checksum(number: PageNumber, body: [u8]) -> u32 {
  crc.crc32c(crc.crc32c(0, u64(number).le_bytes()), body)
}

pub fn Page.encode(self, number: PageNumber) -> List<u8> {
  var body = List<u8>()
  body.put_le64(if @previous is some(previous) { u64(previous + 1) } else { 0 })
  body.put_le16(u16(@pieces.size))
  for piece in @pieces {
    body.put_le64(u64(piece.transaction))
    body.push(piece.flags())
    body.put_le16(u16(piece.bytes.size))
    body.extend(piece.bytes)
  }

  body.grow_to(page_size - 4, 0)
  concat([checksum(number, body).le_bytes(), body])
}

// Returns the checksum in a saved page's header, whether or not it's right.
pub fn stated_checksum(saved: [u8]) -> u32 { saved.le32(0) else panic("a page is read whole") }

// Returns none unless these bytes are what `encode` wrote for this page number.
pub fn decode(number: PageNumber, saved: [u8]) -> Page? {
  if saved.size != page_size or stated_checksum(saved) != checksum(number, saved[4..]) {
    return none
  }

  decode_body(saved[4..]) catch cursor.Error(_) { none }
}

fn decode_body(body: [u8]) -> Page? {
  var input = cursor.new(body)
  link = input.le64()
  var page = Page.new(if link == 0 { none } else { try PageNumber.of(link - 1) })
  for _ in 0..input.le16() {
    transaction = try Transaction.of(input.le64())
    flags = input.u8()
    kind: Kind = if (flags & void_flag) != 0 { :void } else { :inspection }
    piece_bytes = input.bytes(input.le16())
    if piece_bytes.size > page.room() { return none }
    page.add(Piece { transaction, kind, is_last: (flags & last_flag) != 0, bytes: piece_bytes })
  }

  page
}
