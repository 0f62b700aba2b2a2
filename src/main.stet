// The `cabins` command, which drives the storage engine.
import cli
import io
import system
import ./cache { Capacity }
import ./engine { Engine, NoStore, Opened, Recovery, Settings }
import ./files { Damaged }
import ./inspection { Name }
import ./session { BadInput }

// How long to wait for another run to finish with the store.
const lock_wait = 5s

// Keeps the inspection history of cable car cabins in the folder DIR.
data Options {
  folder: cli.File,
  cache_pages: Capacity = 1024,  // how many 4 KB pages to keep in memory
  command: Command,
}

type Command =
  | run                    // run statements from standard input, and create the store if it's new
  | history(cabin: Name?)  // print the committed inspections of one cabin, or of all
  | recover                // recover the store, as every command does, and say what that took

Options is cli.Cli { folder as "DIR", command as "COMMAND" }

data InUse {}

fn main() -> u8 {
  options = cli.read<Options>("cabins") catch e { return cli.report(e) }
  settings = Settings { cache_pages: options.cache_pages }
  use_store(options.folder.path(), settings, options.command) catch e {
    return match e {
      BadInput(bad) => report(1, bad.message)
      io.Error(error) => report(3, "{error}")
      NoStore(_) => report(3, "there's no store in {options.folder}")
      InUse(_) => report(3, "the store is in use by another run")
      Damaged(damage) => report(4, "the store is damaged: {damage.what}")
    }
  }

  0
}

fn use_store(folder: Path, settings: Settings, command: Command) {
  if command is :run { io.make_folders(folder) }
  _lock = io.lock("{folder}/", lock_wait) catch io.Error { reason: :busy, .. } { fail InUse {} }
  if command is :run { engine.create_if_missing(folder) }
  var opened = engine.open(folder, settings)
  problem = carry_out(command, edit opened.engine, opened.recovery)
  if opened.engine.start_final_checkpoint() is some(last) { opened.writer.complete(last) }
  if problem is some(bad) { fail bad }
}

fn carry_out(command: Command, edit store: Engine, recovery: Recovery) -> BadInput? {
  match command {
    :run => return session.run(edit store)
    :history(cabin) => _ = session.print_history(edit store, cabin)
    :recover => print_recovery(recovery)
  }

  none
}

fn print_recovery(recovery: Recovery) {
  for number in recovery.ignored_checkpoints {
    Console.print("ignored checkpoint {number}, which isn't complete")
  }

  used = recovery.checkpoint
  Console.print("used checkpoint {used.number}, which began at position {used.tables.position}")
  Console.print("replayed the log from position {used.tables.replay_start()} to {recovery.log_end}")
  Console.print("undid {recovery.undone_transactions.with_noun("transaction", "transactions")}")
}

fn report(exit_code: u8, message: Str) -> u8 {
  io.report(exit_code, "cabins: {system.unquoted_line(message)}")
}
