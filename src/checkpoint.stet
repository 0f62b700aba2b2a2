// Checkpoint files. Each holds the engine's tables in one frame, and has a higher number than the
// one before it.
import bytes
import io
import ./files { Series }
import ./frame
import ./tables { Tables }
import ./wal

pub data Checkpoint { number: Size, tables: Tables }

// Completes checkpoints. It shares nothing with the engine, which can go on writing meanwhile.
pub type Writer { folder: read io.Folder, pages: io.File }

// Call this before writing to the page file, so that its syncs report any write that was lost.
pub fn Writer.open(folder: io.Folder) -> Writer {
  claim if succeeds {
    identical(result.folder, folder) and result.pages.name == folder.name_of(files.pages_name)
  }

  Writer { folder, pages: folder.open_to_write(files.pages_name) }
}

// Makes a checkpoint the one that a restart will use, and discards what's no longer needed.
pub fn Writer.complete(self, started: Checkpoint) {
  // The pages that the checkpoint doesn't list as dirty are on the disk before it is.
  claim before save(_, _) {
    any io.File.sync(synced) returned _ { synced.name == @pages.name }
  }

  claim if succeeds { save(@folder, started) returned _ }

  // Nothing is discarded until the checkpoint is safe, and then nothing that it needs.
  claim before io.Folder.remove(_, _, _) { save(saved: started) returned _ }
  claim before wal.discard_before(_, position) { started.tables.needs_nothing_before(position) }

  @pages.sync()
  save(@folder, started)
  discard_obsolete(@folder, started)
}

// Keeps the complete checkpoint before the latest too, and its part of the log. So the store can
// still be recovered if the latest one's file is damaged.
fn discard_obsolete(folder: io.Folder, latest: Checkpoint) {
  claim never uses files except [files.read, remove, wal.discard_before]
  claim before remove(_, number) {
    number < latest.number and last last_complete returned some(spare) and number != spare.number
  }

  claim before wal.discard_before(_, position) {
    last last_complete returned some(spare)
      and spare.number < latest.number
      and spare.tables.needs_nothing_before(position)
  }

  earlier = Series.checkpoint.numbers(folder).filter(number => number < latest.number)
  spare = last_complete(folder, earlier) else return
  prove spare.number < latest.number
  for number in earlier {
    if number != spare.number { remove(folder, number) }
  }

  wal.discard_before(folder, min(spare.tables.replay_start(), latest.tables.replay_start()))
}

fn remove(folder: io.Folder, number: Size) {
  claim before io.Folder.remove(place, name, _) {
    identical(place, folder) and name == Series.checkpoint.file_name(number)
  }

  folder.remove(Series.checkpoint.file_name(number), durable: false)
}

// Saves checkpoint 0, which makes the folder an empty store.
pub fn save_first(folder: io.Folder) {
  save(folder, Checkpoint { number: 0, tables: Tables.new() })
}

fn save(folder: io.Folder, saved: Checkpoint) {
  // The file is saved durably, in its own place, and holds these tables whole.
  claim if succeeds {
    any io.Folder.save(place, name, contents, _, durable) returned _ {
      durable
        and identical(place, folder)
        and name == Series.checkpoint.file_name(saved.number)
        and contents == frame.encode(saved.number, 0, bytes.encode(saved.tables))
    }
  }

  contents = frame.encode(saved.number, 0, bytes.encode(saved.tables))
  folder.save(Series.checkpoint.file_name(saved.number), contents)
}

// Returns the last of these checkpoints that's complete.
pub fn last_complete(folder: io.Folder, numbers: [Size]) -> Checkpoint? {
  proved require numbers.is_sorted()
  claim if succeeds and result is some(found) {
    numbers.has(found.number) and load(folder, found.number) returned result
  }

  // A checkpoint is passed over only if its file was read, and isn't complete.
  claim if succeeds {
    every number in numbers {
      (result is some(found) and number <= found.number) or load(folder, number) returned none
    }
  }

  for at, number in reverse numbers {
    invariant every later in numbers[at..] { load(folder, later) returned none }

    if load(folder, number) is some(found) { return found }
  }

  none
}

// Returns none if the checkpoint isn't complete.
fn load(folder: io.Folder, number: Size) -> Checkpoint? {
  claim if succeeds {
    any io.Folder.read(place, name, _) returned contents {
      identical(place, folder)
        and name == Series.checkpoint.file_name(number)
        and result == decode(number, contents)
    }
  }

  decode(number, folder.read(Series.checkpoint.file_name(number)))
}

fn decode(number: Size, contents: [u8]) -> Checkpoint? {
  claim if result is some(found) { found.number == number }

  body = try frame.body_at(number, 0, contents)
  Checkpoint { number, tables: try bytes.try_decode<Tables>(body) }
}

// A checkpoint that was written whole is complete, and reads back as it was.
pub proof fn whole_file_is_complete(saved: Checkpoint) {
  claim decode(saved.number, frame.encode(saved.number, 0, bytes.encode(saved.tables))) == saved
}

// One that was cut off anywhere isn't.
pub proof fn half_written_file_is_not(saved: Checkpoint, written: Size) {
  spec whole = frame.encode(saved.number, 0, bytes.encode(saved.tables))
  claim if written < whole.size { decode(saved.number, whole[..written]) is none }
}
