// The write-ahead log.
//
// It's kept in segment files, each named for the position of its first record. Records wait in
// memory until a flush, which writes them as one frame and syncs it. So only the very last frame
// can be torn, and a bad frame anywhere else is damage. So is a bad last frame, if the watermark
// says that it was synced.
import bytes
import io
import ./files { Damaged, Series }
import ./frame
import ./record { Position, Record }
import ./watermark { Watermark }

// A large transaction is flushed as it goes, so that it doesn't have to fit in memory.
const max_waiting_bytes = 256 << 10

pub type Wal {
  folder: read io.Folder,
  watermark: Watermark,
  segment_bytes: Size,  // A segment that has reached this size gets no more frames.
  segment: OpenSegment? = none,
  waiting: List<u8> = [],
  pub readonly durable: Position,  // Every record before this position is on the disk.
  pub readonly next: Position,
}
  claim @durable <= @next

type OpenSegment { file: io.File, start: Position, size: Size }

// What a segment file holds. Any bytes after `intact_size` are a torn frame.
data Segment { records: List<Record>, intact_size: Size }

// Checks the log from position `from`, and repairs its end. The records before `known`, and those
// before the watermark, were on the disk. So it's damage if any of them is gone.
pub fn open(folder: io.Folder, from: Position, known: Position, segment_bytes: Size) -> Wal {
  claim if succeeds { result.durable == result.next >= known }
  claim if succeeds {
    any watermark.load returned marked { result.next >= marked }
  }

  // A repair keeps every whole frame of the file that it replaces.
  claim before io.Folder.save(_, saved_name, kept, _, durable) {
    durable
      and last io.Folder.read(_, saved_name, _) returned contents
      and last parse_segment(_, contents) returned segment
      and kept == contents[..segment.intact_size]
  }

  synced = max(known, watermark.load(folder))
  starts = segments_from(folder, from)
  var end = starts.first() else from
  for index, start in starts {
    if start != end { fail missing_records(end) }
    name = Series.log_segment.file_name(start)
    contents = folder.read(name)
    segment = parse_segment(start, contents)
    end = start + segment.records.size

    // The last run may have ended before a sync, or after one that failed. Such bytes read back
    // but no later sync is sure to save them, so they're written to a new file.
    is_in_doubt = end > synced or segment.intact_size < contents.size
    if index == starts.size - 1 and end >= synced and is_in_doubt {
      folder.save(name, contents[..segment.intact_size])
    }
  }

  if end < synced { fail missing_records(end) }
  var log = Wal {
    folder,
    watermark: Watermark.open(folder),
    segment_bytes,
    durable: end,
    next: end,
  }

  if end > synced { log.watermark.raise(end) }
  log
}

// Passes each record from position `from` to `visit`, in order. `end` is where `open` found that
// the log ends. The files are read again here, so it's damage if they no longer reach it.
pub fn replay<E>(
  folder: io.Folder,
  from: Position,
  end: Position,
  visit: fn(Position, Record) fails E,
) {
  // Each record is passed on once and in order, as its file holds it, and none is left out.
  claim before pass_on(position, logged, _) {
    position == from + pass_on.calls.size and any read_segment(searched, start) returned segment {
      identical(searched, folder) and segment.records.get(position - start) == logged
    }
  }

  claim if succeeds { from + pass_on.calls.size == end and pass_on never failed }

  var next = from
  for start in segments_from(folder, from) {
    invariant next == from + pass_on.calls.size

    for index, logged in read_segment(folder, start).records {
      invariant next == from + pass_on.calls.size

      if start + index == next {
        pass_on(next, logged, visit)
        next += 1
      }
    }
  }

  if next != end { fail missing_records(next) }
}

// A claim can count the calls of this, and not those of `visit` itself.
fn pass_on<E>(position: Position, logged: Record, visit: fn(Position, Record) fails E) {
  visit(position, logged)
}

// Removes the segments that hold only records from before this position. It never removes the last
// segment, so it can run beside an open log.
pub fn discard_before(folder: io.Folder, position: Position) {
  // A segment is removed only if a later one starts no later than the position.
  claim before io.Folder.remove(place, name, _) {
    identical(place, folder)
      and any Series.numbers(series, listed) returned starts {
        series == :log_segment and identical(listed, folder) and any index in 1..starts.size {
          name == Series.log_segment.file_name(starts[index - 1]) and starts[index] <= position
        }
      }
  }

  starts = Series.log_segment.numbers(folder)
  for start in starts[..count_segments_before(starts, position)] {
    folder.remove(Series.log_segment.file_name(start), durable: false)
  }
}

// Adds a record, and returns its position. It isn't durable until a flush.
pub fn Wal.append(edit self, logged: Record) -> Position {
  claim if succeeds { result == old @next and @next == result + 1 }

  // It waits behind every earlier record that isn't durable.
  claim if succeeds {
    ahead = if @durable == old @durable { old @waiting } else { [] }
    (@durable == old @durable or @durable == result) and @waiting == ahead + bytes.encode(logged)
  }

  if @waiting.size >= max_waiting_bytes { @flush() }
  bytes.encode_to(logged, edit @waiting)
  @next += 1
  @next - 1
}

// Makes every record durable. After a failure, the log has to be opened again.
pub fn Wal.flush(edit self) {
  claim @next == old @next
  claim if succeeds { @durable == @next }
  claim if @durable != old @durable { Wal.write_waiting returned _ }
  claim if @durable == old @durable { @waiting == old @waiting } else { @waiting.is_empty() }

  // The watermark covers these records before anything relies on them, but not before they're safe.
  claim if succeeds and @durable != old @durable { Watermark.raise(_, @durable) returned _ }
  claim before Watermark.raise(_, position) {
    position == old @next and Wal.write_waiting returned _
  }

  if @durable == @next { return }
  @write_waiting()
  @watermark.raise(@durable)
}

fn Wal.write_waiting(edit self) {
  claim @next == old @next
  claim if succeeds {
    @durable == @next and @waiting.is_empty() and io.File.sync returned _
  }

  claim if fails { @durable == old @durable and @waiting == old @waiting }

  // What's synced is a frame of all that was waiting, after the frames that the segment had.
  claim io.File.write_at.calls.size <= 1
  claim before io.File.sync(synced) {
    (start, size) = if old @segment is some(open) {
      (open.start, open.size)
    } else {
      (old @durable, 0)
    }

    any io.File.write_at(file, at, data) returned _ {
      file.name == synced.name and at == size and data == frame.encode(start, size, old @waiting)
    }
  }

  claim if succeeds and @segment is some(open) {
    any io.File.write_at(_, at, data) returned _ { open.size == at + data.size }
  }

  var segment = @segment.take() else start_segment(@folder, @durable)
  framed = frame.encode(segment.start, segment.size, @waiting)
  segment.file.write_at(segment.size, framed)
  segment.file.sync()
  segment.size += framed.size
  if segment.size < @segment_bytes { @segment = segment }
  @waiting.clear()
  @durable = @next
}

// If a segment with this start is there already, it has no records, and `open` left it empty.
fn start_segment(folder: io.Folder, start: Position) -> OpenSegment {
  OpenSegment { file: folder.open_to_write(Series.log_segment.file_name(start)), start, size: 0 }
}

// Returns how many of the first segments hold only records from before this position.
fn count_segments_before(starts: [Position], position: Position) -> Size {
  claim result == 0 or result < starts.size

  // The first segment that's left doesn't start too late, and the next one would.
  claim if result > 0 { starts[result] <= position }
  claim every index in result + 1..starts.size { starts[index] > position }

  starts.find_last_where(start => start <= position) else 0
}

// A replay from a position reads none of the segments that can be discarded before it, or before
// an earlier one.
pub proof fn replay_needs_nothing_discarded(
  starts: [Position],
  discarded: Position,
  from: Position,
) {
  require discarded <= from
  claim count_segments_before(starts, discarded) <= count_segments_before(starts, from)
}

// Returns the starts of the segments that hold the records from this position on.
fn segments_from(folder: io.Folder, from: Position) -> List<Position> {
  claim if succeeds {
    any Series.numbers(series, listed) returned starts {
      series == :log_segment
        and identical(listed, folder)
        and result == starts[count_segments_before(starts, from)..]
    }
  }

  starts = Series.log_segment.numbers(folder)
  needed = starts[count_segments_before(starts, from)..]
  is_there = if needed.first() is some(first) { first <= from } else { from == 0 }
  if not is_there { fail missing_records(from) }
  copy needed
}

fn read_segment(folder: io.Folder, start: Position) -> Segment {
  claim if succeeds {
    any io.Folder.read(place, name, _) returned contents {
      identical(place, folder)
        and name == Series.log_segment.file_name(start)
        and parse_segment(start, contents) returned result
    }
  }

  parse_segment(start, folder.read(Series.log_segment.file_name(start)))
}

fn parse_segment(start: Position, contents: [u8]) -> Segment {
  // What's taken for a torn end has no whole frame in it.
  claim if succeeds {
    result.intact_size <= contents.size and every at in result.intact_size..contents.size {
      frame.body_at(start, at, contents) is none
    }
  }

  var records = List<Record>(), offset: Size = 0
  while frame.body_at(start, offset, contents) is some(body) {
    var at = 0
    while at < body.size {
      records.push(bytes.try_decode_at<Record>(body, edit at) else fail bad_frame(start, offset))
    }

    offset += frame.header_size + body.size
  }

  for later in offset + 1..contents.size {
    if frame.body_at(start, later, contents) is not none { fail bad_frame(start, offset) }
  }

  Segment { records, intact_size: offset }
}

fn bad_frame(start: Position, offset: Size) -> Damaged {
  Damaged { what: "{Series.log_segment.file_name(start)} can't be read at byte {offset}" }
}

fn missing_records(position: Position) -> Damaged {
  Damaged { what: "the log has no record at position {position}" }
}
