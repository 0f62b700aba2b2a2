// Checkpoint files. Each holds the engine's tables in one frame, and has a higher number than the
// one before it.
import bytes
import io
import ./files { Series }
import ./frame
import ./tables { Tables }
import ./wal

pub data Checkpoint { number: Size, tables: Tables }

// Completes checkpoints. It shares nothing with the engine, which can go on writing meanwhile.
pub type Writer { folder: Path, pages: io.File }

// Call this before writing to the page file, so that its syncs report any write that was lost.
pub fn Writer.open(folder: Path) -> Writer {
  Writer { folder, pages: io.open_to_write(files.pages_path(folder)) }
}

// Makes a checkpoint the one that a restart will use, and discards what's no longer needed.
pub fn Writer.complete(self, started: Checkpoint) {
  // The pages that the checkpoint doesn't list as dirty are on the disk before it is.
  claim before save(_, _) { io.File.sync returned _ }
  claim if succeeds { save(saved: started) returned _ }

  // Nothing is discarded until the checkpoint is safe, and then nothing that it needs.
  claim before io.remove(_, _) { save(saved: started) returned _ }
  claim before wal.discard_before(_, position) {
    position <= started.tables.position
      and every _, first in started.tables.dirty { position <= first }
  }

  @pages.sync()
  save(@folder, started)
  discard_obsolete(@folder, started)
}

// Keeps the complete checkpoint before the latest too, and its part of the log. So the store can
// still be recovered if the latest one's file is damaged.
fn discard_obsolete(folder: Path, latest: Checkpoint) {
  earlier = Series.checkpoint.numbers(folder).filter(number => number < latest.number)
  spare = last_complete(folder, earlier) else return
  for number in earlier {
    if number != spare.number {
      io.remove(Series.checkpoint.path(folder, number), durable: false)
    }
  }

  wal.discard_before(folder, min(spare.tables.replay_start(), latest.tables.replay_start()))
}

// Saves checkpoint 0, which makes the folder an empty store.
pub fn save_first(folder: Path) { save(folder, Checkpoint { number: 0, tables: Tables.new() }) }

fn save(folder: Path, saved: Checkpoint) {
  contents = frame.encode(saved.number, 0, bytes.encode(saved.tables))
  io.save(Series.checkpoint.path(folder, saved.number), contents)
}

// Returns the last of these checkpoints that's complete.
pub fn last_complete(folder: Path, numbers: [Size]) -> Checkpoint? {
  for number in reverse numbers {
    contents = io.read(Series.checkpoint.path(folder, number))
    if decode(number, contents) is some(found) { return found }
  }

  none
}

fn decode(number: Size, contents: [u8]) -> Checkpoint? {
  body = try frame.body_at(number, 0, contents)
  Checkpoint { number, tables: try bytes.try_decode<Tables>(body) }
}
