// Checkpoint files. Each holds the engine's tables in one frame, and has a higher number than the
// one before it.
import bytes
import io
import ./files { Series }
import ./frame
import ./tables { Tables }

pub data Checkpoint { number: Size, tables: Tables }

// Completes checkpoints. It shares nothing with the engine, which can go on writing meanwhile.
pub type Writer { folder: Path, pages: io.File }

// Call this before writing to the page file, so that its syncs report any write that was lost.
pub fn Writer.open(folder: Path) -> Writer {
  Writer { folder, pages: io.open_to_write(files.pages_path(folder)) }
}

// Makes a checkpoint the one that a restart will use.
pub fn Writer.complete(self, started: Checkpoint) {
  // The pages that the checkpoint doesn't list as dirty are on the disk before it is.
  claim before save(_, _) { io.File.sync returned _ }
  claim if succeeds { save(saved: started) returned _ }

  @pages.sync()
  save(@folder, started)
}

// Saves checkpoint 0, which makes the folder an empty store.
pub fn save_first(folder: Path) { save(folder, Checkpoint { number: 0, tables: Tables.new() }) }

fn save(folder: Path, saved: Checkpoint) {
  contents = frame.encode(saved.number, 0, bytes.encode(saved.tables))
  io.save(Series.checkpoint.path(folder, saved.number), contents)
}

// Returns the last of these checkpoints that's complete.
pub fn last_complete(folder: Path, numbers: [Size]) -> Checkpoint? {
  for number in reverse numbers {
    contents = io.read(Series.checkpoint.path(folder, number))
    if decode(number, contents) is some(found) { return found }
  }

  none
}

fn decode(number: Size, contents: [u8]) -> Checkpoint? {
  body = try frame.body_at(number, 0, contents)
  Checkpoint { number, tables: try bytes.try_decode<Tables>(body) }
}
