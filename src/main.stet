// The `cabins` command, which drives the storage engine.
import cli
import io
import tasks
import time
import ./cache { Capacity }
import ./checkpoint
import ./checkpointer { Checkpoints, Interrupted }
import ./engine { Engine, NoStore, Recovery, Settings }
import ./files { Damaged }
import ./inspection { Name }
import ./listings
import ./messages { report }
import ./session { BadInput, Summary }
import ./status { Days }

// How long to wait for another run to finish with the store.
const lock_wait = 5s

// Keeps the inspection history of cable car cabins in the folder DIR.
data Options {
  folder: cli.File,
  cache_pages: Capacity = cache.default_capacity,  // 4 KB pages to keep in memory
  command: Command,
}

type Command =
  // run statements from standard input, and create the store if it's new
  | run(RunOptions)
  // print the committed inspections of one cabin, or of all
  | history(cabin: Name?)
  // print them by number, with those that are voided
  | audit(cabin: Name?)
  // say which cabins may run on DATE, if a pass is good for DAYS more days (0)
  | status(date: time.Date, days: Days?)
  // recover the store, as every command does, and say what that took
  | recover

data RunOptions {
  checkpoint_every: Interval = 20_000,  // start a checkpoint after this many log records
  keep_going: Bool,                     // report each mistaken line, and go on with the next
}

type Interval = Int where it >= 1

Options is cli.Cli { folder as "DIR", command as "COMMAND" }

data InUse {}

// Transactions are committed, and said to be, only by the statement that asks for it.
claim never uses Engine.commit except [session.Session.execute]
claim never uses session.print_committed except [session.Session.execute]

// A page is changed only by a record that has just been logged, or that's being replayed.
claim never uses cache.Cache.apply except [Engine.log_and_apply, Engine.redo]
claim never uses Engine.change_page except [Engine.record, Engine.void, Engine.abort]

// Only a recovery may have the proofs take the pages' contents on trust.
claim never uses cache.Cache.inherit_pages except [engine.open]

// A path can come to name another store during a run. So the folder is looked up once, and every
// file is reached through what that opened.
claim never uses files except [
  io.make_folders,
  io.Folder.open_to_edit,
  io.Folder.lock,
  io.Folder.exists,
  io.Folder.list_names,
  io.Folder.read,
  io.Folder.save,
  io.Folder.remove,
  io.Folder.open_to_write,
  io.File.size,
  io.File.read_exact,
  io.File.write_at,
  io.File.resize,
  io.File.sync,
]

// The log and the checkpoints are discarded only as a checkpoint is completed.
claim never uses io.Folder.remove except [checkpoint.Writer.complete, files.remove_unfinished]

fn main() -> u8 {
  options = cli.read<Options>("cabins") catch e { return cli.report(e) }
  summary = use_store(options.folder.path(), options) catch e {
    (exit_code, message): (u8, Text) = match e {
      BadInput(bad) => (1, bad.message)
      io.Error(error) => (3, "{error}")
      NoStore(_) => (3, "there's no store in {options.folder}")
      InUse(_) => (3, "the store is in use by another run")
      Interrupted(_) => (3, "a checkpoint was interrupted")
      Damaged(damage) => (4, "the store is damaged: {damage.what}")
    }

    report(message)
    return exit_code
  }

  if summary.problem is some(bad) { report(bad.message) }
  if summary.reported_lines > 0 {
    report(summary.reported_lines.with_noun("mistake", "mistakes"))
  }

  if summary.problem is none and summary.reported_lines == 0 { 0 } else { 1 }
}

fn use_store(path: Path, options: Options) -> Summary {
  claim io.Folder.open_to_edit.calls.size <= 1

  may_create = options.command is :run(_)
  if may_create { io.make_folders(path) }
  folder = io.Folder.open_to_edit(path)
  _lock = folder.lock(lock_wait) catch io.Error { reason: :busy, .. } { fail InUse {} }
  if may_create { engine.create_if_missing(folder) }
  var opened = engine.open(folder, Settings {
    cache_pages: options.cache_pages,
    only_reads: options.command is :history(_) | :audit(_) | :status(_, _),
  })

  var summary = Summary {}
  match options.command {
    :run(run) => summary = run_session(edit opened.engine, opened.writer, run)
    :history(cabin) => _ = listings.print_history(edit opened.engine, cabin)
    :audit(cabin) => _ = listings.print_audit(edit opened.engine, cabin)
    :status(date, days) => _ = listings.print_statuses(edit opened.engine, date, days)
    :recover => print_recovery(opened.recovery)
  }

  if opened.engine.start_final_checkpoint() is some(last) { opened.writer.complete(last) }
  summary
}

// Runs a session beside the checkpointer. If either fails, the other is stopped.
fn run_session(edit store: Engine, writer: checkpoint.Writer, options: RunOptions) -> Summary {
  proved require store.is_sound()

  with Checkpoints = checkpointer.Handover.new() {
    (summary, _) = tasks.all(
      () => {
        summary = session.run(edit store, options.checkpoint_every, options.keep_going)
        Checkpoints.close()
        summary
      },
      () => checkpointer.run(writer),
    )

    summary
  }
}

fn print_recovery(recovery: Recovery) {
  for number in recovery.ignored_checkpoints {
    Console.print("ignored checkpoint {number}, which isn't complete")
  }

  used = recovery.checkpoint
  Console.print("used checkpoint {used.number}, which began at position {used.tables.position}")
  Console.print("replayed the log from position {used.tables.replay_start()} to {recovery.log_end}")
  Console.print("undid {recovery.undone_transactions.with_noun("transaction", "transactions")}")
}
