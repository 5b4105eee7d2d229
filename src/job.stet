// A job's side of the gate: it waits for a slot before each chunk, and reports after it.
import io
import ./gate { Gate, Turn }
import ./tickets { Ticket }

pub type Job { gate: Gate, pub readonly ticket: Ticket }

pub fn Job.arrive(take at: Gate) -> Job {
  turn = at.take_turn()
  ticket = at.tickets().issue()
  turn.commit()
  Job { gate: at, ticket }
}

// A job that dies rings nobody, so waiters come and look. Those further back look less often.
fn time_between_looks(ahead: Size) -> Duration { 500ms * min(ahead + 1, 20) }

// Joins the queue, and ends the turn. Returns how many are ahead, or none if the job has its slot.
fn Job.ask(self, take turn: Turn) -> Size? {
  @ticket.silence()
  turn.floor.join(@ticket.job)
  _ = turn.floor.admit(@ticket.job)
  ahead = turn.floor.place_of(@ticket.job)
  turn.commit()
  ahead
}

fn Job.wait_for_slot(edit self, take first: Turn) {
  var place = @ask(first)
  while place is some(ahead) {
    @ticket.wait_for_ring(ahead, time_between_looks(ahead))
    place = @ask(@gate.take_turn())
  }
}

// Waits for a slot.
pub fn Job.enter(edit self) { @wait_for_slot(@gate.take_turn()) }

// Reports a chunk, and gives up its slot.
pub fn Job.finish(self, bytes: Size) {
  var turn = @gate.take_turn()
  turn.report(@ticket.job, bytes)
  turn.commit()
}

// Reports a chunk, and waits for the next one's slot. The job counts as present throughout.
pub fn Job.pass(edit self, bytes: Size) {
  var turn = @gate.take_turn()
  turn.report(@ticket.job, bytes)
  @wait_for_slot(turn)
}

// Leaves the gate. A slot that the job still holds goes to the next waiter, with no report.
pub fn Job.leave(take self) {
  @ticket.discard()
  @gate.take_turn().commit()
}

// Leaves after work that has been done, and reports its bytes if there are any. A failure is only a
// warning, since it mustn't make a script think that it has to do the work again.
pub fn Job.report_and_leave(take self, measure: fn() -> Size? fails io.Error) {
  {
    if measure() is some(bytes) { @finish(bytes) }
    @leave()
  } catch e {
    Log.line("crowd: the gate wasn't told about this chunk: {e}")
  }
}
