// Opening a store: replaying its log from the last complete checkpoint, and undoing the work that
// was unfinished.
part of engine

// What a restart had to do.
pub data Recovery {
  checkpoint: Checkpoint,
  ignored_checkpoints: List<Size>,  // later ones that aren't complete
  log_end: Position,
  undone_transactions: Size,
}

pub data Opened { engine: Engine, writer: checkpoint.Writer, recovery: Recovery }

// The folder has none of a store's files.
pub data NoStore {}

// Makes an empty store in this folder, unless it has any of a store's files already.
pub fn create_if_missing(folder: io.Folder) {
  if not files.has_store(folder) { checkpoint.save_first(folder) }
}

// Opens the store in this folder. The caller has to keep other runs out of it.
//
// A crash in here leaves the same checkpoint in force, so the next run just does it all again.
pub fn open(folder: io.Folder, settings: Settings) -> Opened {
  // The checkpoint that's used is the last complete one of all that the folder has.
  claim before checkpoint.last_complete(searched, numbers) {
    identical(searched, folder) and Series.numbers(Series.checkpoint, folder) returned numbers
  }

  claim if succeeds {
    any checkpoint.last_complete returned found { found == result.recovery.checkpoint }
  }

  // Later checkpoints are numbered after every one that's there, complete or not.
  claim if succeeds {
    any Series.numbers(series, _) returned numbers {
      series == :checkpoint
        and every number in numbers { number <= result.engine.checkpoint_number }
    }
  }

  // The replay begins no later than the checkpoint, or than any page that it lists as dirty.
  claim if succeeds { wal.replay returned _ }
  claim before wal.replay(_, from, _, _) {
    any checkpoint.last_complete returned some(used) { used.tables.needs_nothing_before(from) }
  }

  // It starts from that checkpoint's tables, and goes to where the log was found to end.
  claim if succeeds { Engine.replay returned _ }
  claim before Engine.replay(engine, replayed, _) {
    identical(replayed, folder)
      and (any checkpoint.last_complete returned some(used) {
        identical(engine.tables, used.tables)
      })
      and any wal.open returned log { engine.log.next == log.next }
  }

  // Every transaction that was unfinished has been undone.
  claim if succeeds {
    result.engine.tables.open.is_empty() and result.engine.is_sound()
  }

  if not files.has_store(folder) { fail NoStore {} }
  files.remove_unfinished(folder)
  numbers = Series.checkpoint.numbers(folder)
  last = checkpoint.last_complete(folder, numbers)
    else fail Damaged { what: "there's no complete checkpoint" }
  start = last.tables.replay_start()

  // The log is checked first, so that the page file is left alone if the log is damaged.
  log = wal.open(folder, start, last.tables.position, settings.segment_bytes)
  writer = checkpoint.Writer.open(folder)
  var engine = Engine {
    log,
    cache: cache.open(
      folder, last.tables.page_count, last.tables.fingerprints, settings.cache_pages,
    ),
    tables: last.tables,
    checkpoint_number: numbers[numbers.size - 1],
    checkpoint_position: last.tables.position,
  }

  // The page file is checked before the replay, whose writes could make an older file pass for a
  // newer one another time. So the cache gets the log's fingerprints now, and not from `redo`.
  preview = preview_replay(folder, engine.tables, start, engine.log.next)
  engine.cache.add_fingerprints(preview.fingerprints)

  // Once a checkpoint is taken on an older page file, the right one no longer fits the store
  // either. A run that will take none can leave each page to be checked as it's read.
  ended_cleanly = start == engine.log.next and engine.tables.open.is_empty()
  if not (settings.only_reads and ended_cleanly) { engine.cache.refuse_older_file(preview.rebuilt) }

  engine.replay(folder, start)
  log_end = engine.log.next

  unfinished = engine.tables.open.keys()
  for done, transaction in unfinished {
    invariant every still_open, _ in engine.tables.open { unfinished[done..].has(still_open) }

    engine.abort(transaction)
  }

  engine.cache.inherit_pages()

  recovery = Recovery {
    ignored_checkpoints: numbers.filter(number => number > last.number),
    checkpoint: last,
    log_end,
    undone_transactions: unfinished.size,
  }

  Opened { engine, writer, recovery }
}

// What a replay will bring, as far as the check for an older page file needs to know.
data Preview {
  rebuilt: Set<PageNumber>,            // the pages that it won't need from the page file
  fingerprints: Fingerprints = Map(),  // those that an old store has logged since the checkpoint
}

// Reads the log that a replay from the checkpoint's tables will redo, and changes nothing.
fn preview_replay(folder: io.Folder, saved: Tables, from: Position, end: Position) -> Preview {
  var preview = Preview { rebuilt: Set.of(saved.dirty.keys()) }
  if end > saved.position {
    wal.replay(folder, from, end, (position, logged) => {
      if position < saved.position { return }
      if logged is :change(number, _) { _ = preview.rebuilt.add(number) }
      if logged is :old_pages(taken) { fingerprint.add_missing(edit preview.fingerprints, taken) }
    })
  }

  preview
}

// Redoes the log from this position to its end.
fn Engine.replay(edit self, folder: io.Folder, from: Position) {
  claim if succeeds { wal.replay(folder, from, old @log.next) returned _ }

  wal.replay(folder, from, @log.next, (position, logged) => {
    claim if succeeds { Engine.redo(_, position, logged) returned _ }
    claim Engine.redo.calls.size <= 1

    @redo(position, logged)
  })
}

// Repeats a logged record, whether or not its transaction went on to commit.
fn Engine.redo(edit self, position: Position, logged: Record) {
  // A change is made again unless the checkpoint says that the page file has it.
  claim if succeeds and logged is :change(number, change) {
    is_in_page_file = position < old @tables.position
      and not ((old @tables.dirty).get(number) is some(first) and first <= position)
    if is_in_page_file {
      Cache.apply never called
    } else {
      Cache.apply(_, position, number, change) returned _
    }
  }

  // The tables take in just the records from after the checkpoint.
  claim if succeeds {
    if position < old @tables.position {
      identical(@tables, old @tables)
    } else {
      Tables.note(_, logged) returned _
    }
  }

  // The tables already reflect the records from before the checkpoint.
  if position >= @tables.position {
    if not @tables.allows(logged) {
      fail Damaged { what: "log record {position} doesn't follow from those before it" }
    }

    @tables.note(logged)
  }

  if logged is :change(number, change) and @tables.needs_redo(number, position) {
    @cache.apply(position, number, change, edit @log)
  }
}
