// A file that says how far the log is known to have been synced. Without it, a log whose end was
// damaged would look just like one that a crash cut off.
//
// It's written after each sync of the log, but never synced itself. So it's exact after a kill, and
// after a power cut it may be behind, but it's never ahead. It has two slots, which are written in
// turn, so that a torn write leaves the one before it.
import io
import ./files
import ./frame
import ./record { Position }

// For its frames' checksums. No log segment or checkpoint gets this far.
const file_number = 1 << 56

const slot_size = frame.header_size + 8

type Slot = Int where 0 <= it <= 1

pub type Watermark { file: io.File, older_slot: Slot }

// Returns the position before which every record has been on the disk, or 0 if that isn't known.
pub fn load(folder: io.Folder) -> Position {
  (first, second) = read_slots(folder)
  max(first, second)
}

pub fn Watermark.open(folder: io.Folder) -> Watermark {
  (first, second) = read_slots(folder)
  Watermark {
    file: folder.open_to_write(files.watermark_name, durable: false),
    older_slot: if first <= second { 0 } else { 1 },
  }
}

// Call this only once every record before the position is on the disk.
pub fn Watermark.raise(edit self, position: Position) {
  offset = @older_slot * slot_size
  @file.write_at(offset, frame.encode(file_number, offset, u64(position).le_bytes()))
  @older_slot = 1 - @older_slot
}

// A slot that's missing or torn counts as 0.
fn read_slots(folder: io.Folder) -> (Position, Position) {
  if not folder.exists(files.watermark_name) { return (0, 0) }
  contents = folder.read(files.watermark_name)
  (position_in(contents, 0) else 0, position_in(contents, 1) else 0)
}

fn position_in(contents: [u8], slot: Slot) -> Position? {
  body = try frame.body_at(file_number, slot * slot_size, contents)
  Position.of(try body.le64(0))
}
