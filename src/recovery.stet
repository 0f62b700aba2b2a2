// Opening a store: replaying its log, and undoing the work that was unfinished.
part of engine

// What a restart had to do.
pub data Recovery { replayed_from: Position, log_end: Position, undone_transactions: Size }

// Opens the store in this folder. The caller has to keep other runs out of it.
pub fn open(folder: Path, settings: Settings) -> (Engine, Recovery) {
  // The log is checked first, so that the page file is left alone if the log is damaged.
  log = wal.open(folder, 0, 0, settings.segment_bytes)
  var engine = Engine {
    log,
    cache: cache.open(folder, 0, settings.cache_pages),
    tables: Tables.new(),
  }

  wal.replay(folder, 0, (position, logged) => engine.redo(position, logged))
  log_end = engine.log.next

  unfinished = engine.tables.open.keys()
  for transaction in unfinished { engine.abort(transaction) }
  (engine, Recovery { replayed_from: 0, log_end, undone_transactions: unfinished.size })
}

// Repeats a logged record, whether or not its transaction went on to commit.
fn Engine.redo(edit self, position: Position, logged: Record) {
  if not @tables.allows(logged) {
    fail Damaged { what: "log record {position} doesn't follow from those before it" }
  }

  @tables.note(logged)
  if logged is :change(number, change) { @cache.apply(position, number, change, edit @log) }
}
