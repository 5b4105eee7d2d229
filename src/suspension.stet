// What the gate does about jobs that are suspended, as by Ctrl-Z.
import io
import sockets
import tasks
import unix

// Only main's own task can catch signals, so jobs that share a process need another provider.
pub port Suspension {
  defer() -> Int?
  end_deferral(key: Int) within forever
  listen() -> Int?
  was_resumed(key: Int) within forever -> Bool
  stop_listening(key: Int)

  // Only jobs that share a process are asked to step aside. Each gives the name on its ticket, with
  // the gate's lock held, so that it can be taken out of the queue as it's asked.
  enlist(job: Str)
  must_step_aside() -> Bool
  wait_until_asked() within forever
  must_end_chunk() within forever -> Bool

  // Returns once the process has been resumed. The job mustn't have a slot, a place or the lock.
  stand_aside() within forever
}

default Suspension = Alone {}

// Puts off Ctrl-Z until it's dropped. Nothing can put off SIGSTOP.
pub unique type Deferral { key: Int } cleanup Suspension.end_deferral(key)

// Returns none if signals can't be caught, or Ctrl-Z is put off already.
pub fn defer() -> Deferral? { Deferral { key: try Suspension.defer() } }

// Says whether Ctrl-Z has cut the job's chunk short. Don't hold the gate's lock: from the moment of
// Ctrl-Z, this waits until the job has been asked to step aside.
pub fn must_end_chunk() -> Bool { Suspension.must_end_chunk() is :ok(true) }

// Runs a wait that's safe to cancel and repeat. Returns none if the job has to step aside instead.
pub fn unless_asked_aside<R: Owned, E>(wait: fn() -> R fails E) -> R? {
  if Suspension.must_step_aside() { return none }
  tasks.cancel_when(wait, () => { _ = Suspension.wait_until_asked() }) catch e {
    if Suspension.must_step_aside() { return none }
    fail e
  }
}

// Notices when this process is resumed. Drop any later Deferral before this.
pub unique type Listener { key: Int } cleanup Suspension.stop_listening(key)

// Returns none if signals can't be caught.
pub fn listen() -> Listener? { Listener { key: try Suspension.listen() } }

// Says whether the process has been resumed since the last call.
pub fn Listener.was_resumed(self) -> Bool { Suspension.was_resumed(@key) is :ok(true) }

// Reads all the signals that a level has queued.
fn latest_signal(level: Int) -> unix.SignalKind? {
  var latest: unix.SignalKind? = none
  loop {
    match Signals.received(level, 0) {
      :ok(signal) => latest = signal
      :quiet | :timed_out | :canceled | :malformed => return latest
    }
  }
}

// A job that has its process to itself. Its keys are levels of `Signals`.
type Alone {}

Alone is Suspension {
  fn defer(self) -> Int? { Signals.open_queue([:tstp, :cont]) }

  fn end_deferral(self, level: Int) -> Suspension.end_deferral {
    is_due = latest_signal(level) is some(:tstp)

    // Stet can't block a signal, so one that comes between that read and this release is lost.
    _ = Signals.release(level, false)

    // Process 1 ignores Ctrl-Z anyway.
    pid = Process.pid()
    if is_due and pid > 1 { _ = ProcessControl.signal(pid, :tstp) }
    :ok
  }

  fn listen(self) -> Int? { Signals.open_queue([:cont]) }

  fn was_resumed(self, level: Int) -> Suspension.was_resumed {
    :ok(latest_signal(level) is not none)
  }

  fn stop_listening(self, level: Int) { _ = Signals.release(level, false) }

  fn enlist(self, _job: Str) {}

  fn must_step_aside(self) -> Bool { false }

  fn wait_until_asked(self) -> Suspension.wait_until_asked {
    _ = tasks.sleep(forever)
    :canceled
  }

  fn must_end_chunk(self) -> Suspension.must_end_chunk { :ok(false) }

  fn stand_aside(self) -> Suspension.stand_aside { :ok }
}

// A process's state, parent, group, session and so on. It's empty if this user can't see it.
fn status_of(pid: Str) -> List<Text> {
  stat = io.read("/proc/{pid}/stat") catch _ { return [] }

  // The state follows the program's name, which may have parentheses of its own.
  fields = stat.cut_last(')').1 else return []
  fields.words().map(field => field.utf8_lossy())
}

// Says whether another process is suspended now. It's false for one that this user can't see.
pub fn is_suspended(pid: Str) -> Bool { status_of(pid) is ["T", ..] }

// Says whether the kernel would let Ctrl-Z stop this process. It doesn't in a session's first
// group, as under `ssh -t`, where there's no shell to resume it.
pub fn has_job_control() -> Bool {
  pid = Process.pid()
  pid > 1 and not (status_of("{pid}") is [_, _, group, session, ..] and group == session)
}
