// What the gate does about jobs that are suspended, as by Ctrl-Z.
import io
import sockets
import unix

// Puts off Ctrl-Z until it's dropped. Nothing can put off SIGSTOP.
pub unique type Deferral { level: Int } cleanup end_deferral(level)

// Returns none if signals can't be caught.
pub fn defer() -> Deferral? { Deferral { level: try Signals.open_queue([:tstp, :cont]) } }

fn end_deferral(level: Int) {
  var is_due = false
  while Signals.received(level, 0) is :ok(signal) { is_due = signal is :tstp }

  // Stet can't block a signal, so one that comes between that read and this release is lost.
  _ = Signals.release(level, false)

  // Process 1 ignores Ctrl-Z anyway.
  pid = Process.pid()
  if is_due and pid > 1 { _ = ProcessControl.signal(pid, :tstp) }
}

// Notices when this process is resumed. Drop any later Deferral before this.
pub unique type Listener { level: Int } cleanup Signals.release(level, false)

// Returns none if signals can't be caught.
pub fn listen() -> Listener? { Listener { level: try Signals.open_queue([:cont]) } }

// Says whether the process has been resumed since the last call.
pub fn Listener.was_resumed(self) -> Bool {
  var was_resumed = false
  while Signals.received(@level, 0) is :ok(_) { was_resumed = true }
  was_resumed
}

// Says whether another process is suspended now. It's false for one that this user can't see.
pub fn is_suspended(pid: Str) -> Bool {
  stat = io.read("/proc/{pid}/stat") catch _ { return false }

  // The state follows the program's name, which may have parentheses of its own.
  stat.cut_last(')').1 is some(fields) and fields.starts_with(" T")
}
