// A file that says how far the log is known to have been synced. Without it, a log whose end was
// damaged would look just like one that a crash cut off.
//
// It's written after each sync of the log, but never synced itself. So it's exact after a kill, and
// after a power cut it may be behind or torn, but it's never ahead.
import io
import ./files
import ./frame
import ./record { Position }

// For its frame's checksum. No log segment or checkpoint gets this far.
const file_number = 1 << 56

pub type Watermark { file: io.File }

// Returns the position before which every record has been on the disk, or 0 if that isn't known.
pub fn load(folder: io.Folder) -> Position {
  if not folder.exists(files.watermark_name) { return 0 }
  decode(folder.read(files.watermark_name)) else 0
}

pub fn Watermark.open(folder: io.Folder) -> Watermark {
  Watermark { file: folder.open_to_write(files.watermark_name, durable: false) }
}

// Call this only once every record before the position is on the disk.
pub fn Watermark.raise(self, position: Position) { @file.write_at(0, encode(position)) }

fn encode(position: Position) -> List<u8> { frame.encode(file_number, 0, u64(position).le_bytes()) }

fn decode(contents: [u8]) -> Position? {
  body = try frame.body_at(file_number, 0, contents)
  Position.of(try body.le64(0))
}

test "a watermark reads back, unless it's torn" (position: Position) {
  whole = encode(position)
  expect decode(whole) == position
  for size in 0..whole.size { expect decode(whole[..size]) is none }
}
