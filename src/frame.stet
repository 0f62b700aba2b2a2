// A frame is a run of bytes that can be told from a torn or damaged one:
//
//     size of the body (8)  checksum (4)  body
//
// The checksum also covers the file's number and the frame's offset, so stale bytes from somewhere
// else don't pass.
import crc

pub const header_size = 12

fn checksum(file_number: Size, offset: Size, body: [u8]) -> u32 {
  place = concat([u64(file_number).le_bytes(), u64(offset).le_bytes()])
  crc.crc32c(crc.crc32c(0, place), body)
}

pub fn encode(file_number: Size, offset: Size, body: [u8]) -> List<u8> {
  require not body.is_empty()
  claim result.size == header_size + body.size

  concat([u64(body.size).le_bytes(), checksum(file_number, offset, body).le_bytes(), body])
}

// Returns the body of the frame at this offset of a file, if a whole one is there.
pub fn body_at(file_number: Size, offset: Size, contents: [u8]) -> [u8]? {
  // Only what `encode` gives for this very place is taken for a frame.
  claim if result is some(body) {
    not body.is_empty() and appears_at(contents, encode(file_number, offset, body), offset)
  }

  size = try Size.of(try contents.le64(offset))
  body = try contents.slice(offset + header_size, offset + header_size + size)
  if size > 0 and contents.le32(offset + 8) == checksum(file_number, offset, body) {
    body
  } else {
    none
  }
}

// A frame reads back, whatever is around it.
pub proof fn reads_back(file_number: Size, offset: Size, body: [u8], contents: [u8]) {
  require not body.is_empty(), appears_at(contents, encode(file_number, offset, body), offset)
  claim body_at(file_number, offset, contents) == body
}

// A frame that was cut off anywhere doesn't.
pub proof fn cut_frame_is_refused(file_number: Size, offset: Size, body: [u8], contents: [u8]) {
  require not body.is_empty(), offset <= contents.size < offset + header_size + body.size
  require contents[offset..].is_prefix_of(encode(file_number, offset, body))
  claim body_at(file_number, offset, contents) is none
}

test "a frame is read only where it was written, and only if it's whole" {
  contents = concat(["abc", encode(7, 3, "body")])
  expect body_at(7, 3, contents) == "body".bytes
  expect body_at(8, 3, contents) is none
  expect body_at(7, 0, contents[3..]) is none
  for at in 3..contents.size {
    var damaged = copy contents
    damaged[at] ^= 1
    expect body_at(7, 3, damaged) is none
    expect body_at(7, 3, contents[..at]) is none
  }
}
