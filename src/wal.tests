import system { FakeDisk }
import ./helpers { path_of, store_folder }
import ./page

with Fs, Disk, FileInfo, FileControl = FakeDisk.new()

const first_segment = "store/log-0000000000000000"

// Logs and flushes `:commit(n)` for each of the next positions n.
fn add_records(edit log: Wal, count: Int) {
  for _ in 0..count {
    _ = log.append(:commit(log.next))
    log.flush()
  }
}

// Leaves no watermark, as a power cut may not, so the log has to speak for itself.
fn write_log(count: Int, segment_bytes: Size = 1000) {
  folder = store_folder()
  var log = open(folder, 0, 0, segment_bytes)
  add_records(edit log, count)
  io.remove("store/watermark")
}

fn replayed(from: Position, end: Position) -> List<Position> {
  var positions = List<Position>()
  replay(store_folder(), from, end, (position, logged) => {
    expect logged == :commit(position)
    positions.push(position)
  })

  positions
}

test "the log is replayed from any position, across segments and runs" {
  write_log(4, segment_bytes: 30)
  write_log(3, segment_bytes: 30)
  folder = store_folder()
  expect Series.log_segment.numbers(folder).size > 2
  for from in 0..=7 {
    expect open(folder, from, from, 30).next == 7
    expect replayed(from, 7) == [0, 1, 2, 3, 4, 5, 6][from..]
  }
}

test "a torn last frame is cut off, and the log goes on from there" {
  write_log(3)
  whole = io.read(first_segment)
  io.save(first_segment, whole[..whole.size - each(1..=frame.header_size)])
  write_log(2)
  expect replayed(0, 4) == [0, 1, 2, 3]
}

test "a bad frame with a good one after it is damage, and the file is left alone" {
  write_log(3)
  var contents = io.read(first_segment)
  contents[each(0..contents.size / 3 * 2)] ^= 1
  io.save(first_segment, contents)
  expect open(store_folder(), 0, 0, 1000) fails Damaged { .. }
  expect io.read(first_segment) == contents
}

test "a missing log segment is damage" {
  write_log(3, segment_bytes: 1)
  io.remove(path_of(:log_segment, each(0, 1, 2)))
  expect open(store_folder(), 0, 3, 1) fails Damaged { .. }
}

test "having no log at all is damage, even where the checkpoint needs no replay" {
  write_log(3)
  io.remove(first_segment)
  expect open(store_folder(), 2, 2, 1000) fails Damaged { .. }
}

test "a bad last frame is damage if the log is known to go on, and the file is left alone" {
  write_log(2)
  has_later_segment = each(false, true)
  if has_later_segment { write_log(1) }
  var contents = io.read(first_segment)
  contents[contents.size - 1] ^= 1
  io.save(first_segment, contents)
  expect open(store_folder(), 0, if has_later_segment { 0 } else { 2 }, 1000) fails Damaged { .. }
  expect io.read(first_segment) == contents
}

test "a log that stops short of its watermark is damage, and the file is left alone" {
  folder = store_folder()
  if each(false, true) {
    var log = open(folder, 0, 0, 1000)
    add_records(edit log, 3)
  } else {
    // Records that a restart finds are relied on too.
    write_log(3)
    _ = open(folder, 0, 0, 1000)
  }

  whole = io.read(first_segment)
  cut = whole[..each(0..whole.size)]
  io.save(first_segment, cut)
  expect open(folder, 0, 0, 1000) fails Damaged { .. }
  expect io.read(first_segment) == cut
}

test "a whole frame that doesn't hold records is damage" {
  io.make_folders("store")
  io.save(first_segment, frame.encode(0, 0, [255, 255]))
  expect open(store_folder(), 0, 0, 1000) fails Damaged { .. }
}

test "a segment with only a torn frame is emptied before it's used again" {
  io.make_folders("store")
  io.save(first_segment, List.filled(100, u8(1)))
  write_log(1)
  expect io.read(first_segment) == frame.encode(0, 0, bytes.encode(Record.commit(0)))
}

test "a log that has lost records since it was opened isn't replayed as if it were whole" {
  write_log(3, segment_bytes: 1)
  folder = store_folder()
  end = open(folder, 0, 0, 1).next
  lost = each(0, 1, 2)
  io.save(path_of(:log_segment, lost), "")
  var count = 0
  expect replay(folder, 0, end, (_, _) => count += 1) fails Damaged { .. }
  expect count == lost
}

test "records that read back after a failed sync outlast a later power cut" {
  folder = store_folder()
  var log = open(folder, 0, 0, 1000)
  add_records(edit log, 1)
  Disk.failing_syncs = 1
  expect add_records(edit log, 1) fails io.Error { .. }
  Disk.lose_added_bytes()
  write_log(1)
  seen = replayed(0, 3)
  Disk.restart(0)
  reopened = store_folder()
  expect open(reopened, 0, 0, 1000).next == seen.size
  expect replayed(0, 3) == seen
}

test "a long run of records is flushed without being asked" {
  folder = store_folder()
  var log = open(folder, 0, 0, 1000)
  for _ in 0..4 {
    bytes_added = List.filled(100_000, u8(1))
    _ = log.append(:change(0, :add(page.Piece {
      transaction: 0,
      is_last: true,
      bytes: bytes_added,
    })))
  }

  expect log.durable == 3
}

test "discarding the log before a position keeps the segment that holds it, and the last one" {
  write_log(3, segment_bytes: 1)
  position = each(0..=3)
  folder = store_folder()
  discard_before(folder, position)
  expect Series.log_segment.numbers(folder) == [0, 1, 2][min(position, 2)..]
  expect open(folder, position, 3, 1).next == 3
}
