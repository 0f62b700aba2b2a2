// Completes checkpoints in a task of their own, so that the session's writes carry on.
import tasks
import ./checkpoint { Checkpoint }

const changed = tasks.Notify.new()

pub shared port Checkpoints = Handover { submit, take_next, mark_done, is_idle, close, is_closed }

// What the session and the checkpointer share.
pub type Handover {
  waiting: Checkpoint? = none,
  is_writing: Bool = false,
  has_closed: Bool = false,
}

// A wait for a checkpoint was canceled, as it is when the checkpointer fails.
pub data Interrupted {}

pub fn Handover.new() -> Handover { Handover {} }

// This never waits. It replaces a checkpoint that's still in line, since a later one does its job.
pub fn Handover.submit(edit self, take started: Checkpoint) {
  @waiting = started
  changed.wake_all()
}

pub fn Handover.take_next(edit self) -> Checkpoint? {
  @is_writing = @waiting is not none
  @waiting.take()
}

pub fn Handover.mark_done(edit self) {
  @is_writing = false
  changed.wake_all()
}

pub fn Handover.is_idle(self) -> Bool { @waiting is none and not @is_writing }

// Says that no more checkpoints will be submitted.
pub fn Handover.close(edit self) {
  @has_closed = true
  changed.wake_all()
}

pub fn Handover.is_closed(self) -> Bool { @has_closed }

// Completes the checkpoints that are submitted, until the handover is closed and none is left.
pub fn run(writer: checkpoint.Writer) {
  // A checkpoint is said to be done only once it's complete.
  claim before Checkpoints.mark_done() {
    last Checkpoints.take_next returned some(taken)
      and checkpoint.Writer.complete(_, taken) returned _
  }

  loop {
    if not changed.wait_until(() => Checkpoints.is_closed() or not Checkpoints.is_idle()) {
      fail Interrupted {}
    }

    started = Checkpoints.take_next() else return
    writer.complete(started)
    Checkpoints.mark_done()
  }
}

// Waits until the last checkpoint that was submitted is complete.
pub fn wait_until_idle() {
  if not changed.wait_until(() => Checkpoints.is_idle()) { fail Interrupted {} }
}
