// What the end-to-end tests share. They keep their store in a folder named `store`.
import server/scenarios { CommandResult, HostProcess, run_command, start_command }

pub fn run_input(input: Str) -> CommandResult { run_command("store run", input: input) }

pub fn run_lines(lines: [Str]) -> CommandResult {
  run_input(lines.map(line => "{line}\n").join(""))
}

pub fn keep_going(input: [u8]) -> CommandResult {
  run_command("store run --keep-going", input: input)
}

pub fn output_of(command: Str, input: Str = "") -> Text {
  ran = run_command(command, input: input)
  expect ran.exit_code == 0
  ran.stdout
}

pub fn history() -> Text { output_of("store history") }

pub fn audit() -> Text { output_of("store audit") }

// Returns the line of a pass for cabin A, as it's recorded and as a history shows it.
pub fn pass_line(notes: Str) -> Text { "A 2027-01-06 ann passed {notes}\n" }

// Returns a transaction named t that records the inspection on this line.
pub fn one_commit(line: Str) -> Text { "begin t\nrecord t {line}commit t\n" }

// Returns how a command ends if it reports these messages on standard error.
pub fn with_reports(stdout: Text, messages: [Text], exit_code: Int = 1) -> CommandResult {
  stderr = messages.map(message => "cabins: {message}\n").join("")
  CommandResult { exit_code, stdout, stderr }
}

pub const expected_date = "expected a date, such as 2027-01-31"

pub const expected_verb =
  "expected begin, record, void, commit, abort, history, audit, status, checkpoint or wait"

pub const expected_name = "expected a name: one word, with no control characters"

// Types into a running command, and waits until what it prints in return ends with this reply.
pub fn type_until(process: HostProcess, input: Str, reply: Str) {
  seen = process.stdout().size
  process.type_text(input)
  expect scenarios.becomes_true(1m, () => process.stdout()[seen..].ends_with(reply))
}

// Starts a run, has it commit the inspection on this line, and leaves it waiting for more.
pub fn start_and_commit(command: Str, line: Str) -> HostProcess {
  process = start_command(command)
  type_until(process, one_commit(line), "committed t\n")
  process
}

pub fn end_cleanly(process: HostProcess) {
  process.close_input()
  expect process.wait_for_exit(1m) == 0
}

pub fn fail_next_sync() {
  scenarios.main_host().edit_disk(disk => disk.failing_syncs = 1)
}

pub fn stored_paths() -> List<Text> { scenarios.main_host().edit_disk(disk => disk.files.keys()) }

pub fn page_file() -> List<u8> {
  scenarios.read_file_bytes("store/pages") else panic("a run makes the page file")
}

pub fn put_page_file(contents: [u8]) { scenarios.write_file("store/pages", contents) }

pub fn damage_first_page() {
  right = page_file()
  put_page_file(concat([right[..100], "?", right[101..]]))
}

pub fn blames_page_file(ran: CommandResult) -> Bool {
  ran.exit_code == 4 and ran.stdout == "" and ran.stderr.contains("page file")
}
