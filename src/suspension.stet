// What the gate does about jobs that are suspended, as by Ctrl-Z.
import sockets
import unix

// Puts off Ctrl-Z until it's dropped. Nothing can put off SIGSTOP.
pub unique type Deferral { level: Int } cleanup end_deferral(level)

// Returns none if signals can't be caught.
pub fn defer() -> Deferral? { Deferral { level: try Signals.open_queue([:tstp, :cont]) } }

fn end_deferral(level: Int) {
  var is_due = false
  while Signals.received(level, 0) is :ok(signal) { is_due = signal is :tstp }

  // Stet can't block a signal, so one that comes between that read and this release is lost.
  _ = Signals.release(level, false)

  // Process 1 ignores Ctrl-Z anyway.
  pid = Process.pid()
  if is_due and pid > 1 { _ = ProcessControl.signal(pid, :tstp) }
}
