// Reading standard input a line at a time, and going on or stopping at a mistake.
part of session

// What's left to say about the input, once the store has been saved.
pub data Summary { problem: BadInput? = none, reported_lines: Int = 0 }

const byte_order_mark = "\u{feff}"

// Runs the statements on standard input, and then aborts any transaction that's still open. It
// stops at the first mistake, or with `keep_going` reports each one and goes on.
//
// A checkpoint starts by itself whenever `checkpoint_every` records have been logged since the
// last.
pub fn run(edit store: Engine, checkpoint_every: Int, keep_going: Bool) -> Summary {
  proved require store.is_sound()

  // Completing a checkpoint is left to the checkpointer's task.
  claim never uses checkpoint.Writer.complete
  claim never uses checkpointer.wait_until_idle except [Session.execute]

  // Each statement that's run was read from a whole line, except that an abort may have no line.
  claim before Session.execute(_, executed, _) {
    executed is :abort(_)
      or (last statement.parse(line) returned some(found)
        and found == executed
        and line.ends_with("\n"))
  }

  // Every mistake that the run goes on from is held against the open transactions, and counted.
  claim if succeeds and keep_going {
    after Session.run_line(_, line, _) failed BadInput(_) { Session.note_mistake(_, line) called }
  }

  // A mistake may move the numbers of later inspections, so nothing is voided after one.
  claim before Engine.void(_, _, _, _) { Session.note_mistake never called }

  claim if succeeds { result.reported_lines == Session.note_mistake.calls.size }

  var session = Session {}, reported_lines = 0, problem: BadInput? = none
  var lines = streams.LineReader.new(system.no_limit)
  while next_line(edit lines) {
    invariant store.is_sound()
    invariant session.has_seen_mistake == (Session.note_mistake.calls.size > 0)

    line = current_line(lines)
    session.run_line(line, edit store) catch BadInput(bad) {
      located = BadInput { message: "line {lines.number}: {bad.message}" }
      if not keep_going {
        problem = located
        break
      }

      report(located.message)
      reported_lines += 1
      session.note_mistake(line)
    }

    if store.records_since_checkpoint() >= checkpoint_every {
      Checkpoints.submit(store.start_checkpoint())
    }

    // Input that never makes this task wait mustn't starve the checkpointer.
    if not Checkpoints.is_idle() { _ = tasks.yield_now() }
  }

  unfinished = session.open.names()
  for name in unfinished { session.execute(:abort(name), edit store) }

  if problem is none and not unfinished.is_empty() {
    problem = BadInput { message: "the input ended without a commit of {unfinished.join(", ")}" }
  }

  Summary { problem, reported_lines }
}

// Returns the line that was just read, with its line ending if it has one.
fn current_line(lines: streams.LineReader) -> [u8] {
  line = lines.line_with_ending()
  if lines.number == 1 { line.strip_prefix(byte_order_mark) else line } else { line }
}

fn next_line(edit lines: streams.LineReader) -> Bool {
  lines.next(() => io.read_stdin_chunk()) catch streams.LineTooLong(_) {
    panic("a line may have any length")
  }
}
