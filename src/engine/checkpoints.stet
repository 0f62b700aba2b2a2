// Starting a checkpoint, which is all that the engine does of one. A `checkpoint.Writer` completes
// it.
part of engine

pub fn Engine.records_since_checkpoint(self) -> Int { @tables.position - @checkpoint_position }

// Notes the open transactions and the dirty pages, and returns them for a `checkpoint.Writer` to
// complete. Transactions stay open, and may go on writing while it does.
pub fn Engine.start_checkpoint(edit self) -> Checkpoint {
  // Dirty pages are normally left in memory. But one that's in constant use would hold back the
  // log forever, so no page stays dirty through two checkpoints.
  @start_checkpoint_writing_before(@checkpoint_position)
}

// Starts a checkpoint that leaves the next run nothing to replay, unless the last one does that.
pub fn Engine.start_final_checkpoint(edit self) -> Checkpoint? {
  if @has_nothing_to_replay() { return none }
  @start_checkpoint_writing_before(@tables.position)
}

fn Engine.has_nothing_to_replay(self) -> Bool {
  @tables.replay_start() == @checkpoint_position == @tables.position
}

// Starts a checkpoint, after writing the pages that became dirty before the given position.
fn Engine.start_checkpoint_writing_before(edit self, cutoff: Position) -> Checkpoint {
  // A checkpoint never speaks of records that a crash could still lose.
  claim if succeeds { Wal.flush returned _ }
  claim if succeeds { @log.durable == @log.next == old @log.next }

  // It leaves transactions as they are, and lists them.
  claim identical(@tables.open, old @tables.open) and @tables.position == old @tables.position
  claim if succeeds { identical(result.tables, @tables) }

  // A dirty page stays listed, with the position where it first became so, unless it's written.
  claim every number, first in old @tables.dirty {
    @tables.dirty.get(number) == first or not @cache.is_unwritten(number)
  }

  // Its number is new, so a restart can tell that it's the last.
  claim if succeeds { result.number == @checkpoint_number > old @checkpoint_number }

  @log.flush()
  for number in @tables.dirty.keys() {
    if @tables.dirty[number] < cutoff { @cache.write(number, edit @log) }

    // A written page isn't safe until the Writer's sync. If that never comes, a restart uses an
    // earlier checkpoint, by which the page is still dirty.
    if not @cache.is_unwritten(number) { @tables.mark_clean(number, @cache.fingerprints[number]) }
  }

  @checkpoint_number += 1
  @checkpoint_position = @tables.position
  Checkpoint { number: @checkpoint_number, tables: copy @tables }
}
