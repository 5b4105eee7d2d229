// A job's side of the gate: it waits for a slot before each chunk, and reports after it.
import io
import ./floor
import ./gate { Gate, Turn }
import ./suspension { Suspension }
import ./tickets { News, Ticket }

pub type Job { gate: Gate, pub readonly ticket: Ticket, listener: suspension.Listener? }

// The job's last request was granted, and the floor that says so has been saved.
spec fn has_slot() -> Bool {
  last Turn.request_slot returned true
    and after Turn.request_slot(_, _) returned true { Turn.commit returned _ }
}

// Waits for a turn, as a job that the gate doesn't know. It stands aside meanwhile if it's asked
// to.
fn first_turn(at: Gate) -> Turn {
  loop {
    if take suspension.unless_asked_aside(() => at.take_turn()) is some(turn) { return turn }
    if Suspension.stand_aside() is not :ok { fail io.error(at.folder, :canceled) }
  }
}

// Hold the gate's lock.
fn new_ticket(at: Gate) -> Ticket {
  ticket = at.tickets().issue()
  Suspension.enlist(ticket.job)
  ticket
}

// Gets a ticket, and waits for the first slot.
pub fn Job.arrive(take at: Gate) -> Job {
  claim if succeeds { has_slot() }

  listener = suspension.listen()
  turn = first_turn(at)
  var me = Job { ticket: new_ticket(at), gate: at, listener }
  me.wait_for_slot(turn)
  me
}

// A job that dies rings nobody, so waiters come and look. Those further back look less often.
fn time_between_looks(ahead: Size) -> Duration { 500ms * min(ahead + 1, 60) }

// How long a waiter watches an idle gate before it looks early, which can take it twice as long to
// notice. The first waiter's looks keep a gate from being idle for 750ms, unless it's suspended or
// dead. But one near the front isn't told when it becomes the first, so it has to be as quick.
fn longest_idle(ahead: Size) -> Duration {
  if 0 < ahead < floor.front_size { 250ms } else { 750ms }
}

// Returns the job's news, or none when it's time for a look. That's early if nobody ahead is
// looking, since it takes a turn to pass over a waiter that hasn't come.
fn Job.doze(edit self, ahead: Size) -> News? {
  is_at_front = ahead < floor.front_size
  deadline = Clock.monotonic() + time_between_looks(ahead)
  loop {
    stamp = @gate.stamp()
    @ticket.wait_for_ring(is_at_front, min(deadline - Clock.monotonic(), longest_idle(ahead)))
    if @ticket.news(is_at_front) is some(news) { return news }
    if Clock.monotonic() >= deadline or @gate.is_idle_since(stamp) { return none }
  }
}

// Takes a turn, and tells the gate if the job has been suspended since its last one.
fn Job.take_turn(self, urgency: gate.Urgency = :low) -> Turn {
  var turn = @gate.take_turn(urgency)
  if @listener is some(listener) and listener.was_resumed() { turn.note_suspension(@ticket.job) }
  turn
}

// Joins the queue, and ends the turn. Returns how many are ahead, or none if the job has its slot.
fn Job.ask(self, take turn: Turn) -> Size? {
  claim if succeeds and result is none { has_slot() }
  claim if succeeds and result is not none { Turn.request_slot never returned true }

  @ticket.silence()
  ahead = if turn.request_slot(@ticket.job) { none } else { turn.floor.place_of(@ticket.job) }
  turn.commit()
  ahead
}

// Dozes in the queue until it's time for a turn, and takes that.
fn Job.next_turn(edit self, place: Size) -> Turn {
  var ahead = place
  loop {
    match @doze(ahead) {
      // A turn just to learn its place would be a third for each chunk, and only in a long queue.
      some(:at_front) => ahead = floor.front_size - 1
      some(:called) => return @take_turn(:high)
      none => return @take_turn(if ahead < floor.front_size { :high } else { :low })
    }
  }
}

// Leaves nothing at the gate, and comes back as a newcomer once the process has been resumed. The
// job has no slot, and it was taken out of the queue as it was asked.
fn Job.step_aside(edit self) -> Turn {
  claim before first_turn(_) { Ticket.discard returned _ }

  @ticket.stop_watching()
  @ticket.discard()
  turn = first_turn(@gate)
  @ticket = new_ticket(@gate)
  turn
}

fn Job.wait_for_slot(edit self, take first: Turn) {
  claim if succeeds { has_slot() }

  // A job that finds it has to step aside asks for no slot. It never steps aside with one that it
  // was given, nor before saving its first turn, which may have its report.
  claim before Turn.request_slot(_, _) { last Suspension.must_step_aside returned false }
  claim before Job.step_aside(_) {
    Turn.commit returned _ and Turn.request_slot never returned true
  }

  var turn = first
  loop {
    if Suspension.must_step_aside() {
      turn.commit()
      turn = @step_aside()
    } else {
      ahead = @ask(turn) else return
      turn = suspension.unless_asked_aside(() => @next_turn(ahead)) else @step_aside()
    }
  }
}

// Waits for another slot.
pub fn Job.enter(edit self) {
  claim if succeeds { has_slot() }

  @wait_for_slot(@take_turn())
}

fn Job.report(self, bytes: Size) -> Turn {
  // A turn whose report failed may be behind the history, so it goes no further.
  claim if succeeds { Turn.report(job: @ticket.job, bytes: bytes) returned _ }

  var turn = @take_turn(:high)

  // A job that's still suspended can't say so itself, and this report may end the period.
  for seat in copy turn.floor.running {
    if seat.job == @ticket.job { continue }
    if suspension.is_suspended(tickets.process_id(seat.job)) { turn.note_suspension(seat.job) }
  }

  turn.report(@ticket.job, bytes)
  turn
}

// Reports a chunk, and gives up its slot.
pub fn Job.finish(edit self, bytes: Size) {
  // The job may now be away for long, so it keeps no inotify instance.
  claim if succeeds { @ticket.watcher is none }

  @report(bytes).commit()
  @ticket.stop_watching()
}

// Reports a chunk, and waits for the next one's slot. The job counts as present throughout.
pub fn Job.pass(edit self, bytes: Size) {
  claim if succeeds { has_slot() }

  @wait_for_slot(@report(bytes))
}

// Leaves the gate. A slot that the job still holds goes to the next waiter, with no report.
pub fn Job.leave(take self) {
  @ticket.discard()
  @take_turn(:high).commit()
}

// Leaves after work that has been done, and reports its bytes if there are any. A failure is only a
// warning, since it mustn't make a script think that it has to do the work again.
pub fn Job.report_and_leave(take self, measure: fn() -> Size? fails io.Error) {
  {
    bytes = measure() else return @leave()
    @finish(bytes)
    @ticket.discard()
  } catch e {
    Log.line("crowd: the gate wasn't told about this chunk: {e}")
  }
}
