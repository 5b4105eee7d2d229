// Runs several jobs in one process. Each has a thread, so that one's slow disk holds up no other.
import cores
import sockets { SignalQueue }
import tasks
import unix
import ./suspension { Suspension }

const changed = tasks.Notify.new()

type Roster {
  working: Size = 0,
  deferrals: Size = 0,
  is_stopping: Bool = false,
  has_news: List<Bool> = [],  // for each listener, whether there's a resumption to tell it of
}

locked port Crew = Roster {
  hire,
  leave,
  is_done,
  defer,
  end_deferral,
  set_stopping,
  can_stop,
  listen,
  note_resumption,
  take_news,
}

default Crew = Roster {}

fn Roster.hire(edit self, count: Size) { @working += count }

fn Roster.leave(edit self) {
  @working -= 1
  changed.wake_all()
}

fn Roster.is_done(self) -> Bool { @working == 0 }

fn Roster.defer(edit self) -> Bool {
  if not @is_stopping { @deferrals += 1 }
  not @is_stopping
}

fn Roster.end_deferral(edit self) {
  @deferrals -= 1
  if @is_stopping { changed.wake_all() }
}

fn Roster.set_stopping(edit self, is_stopping: Bool) { @is_stopping = is_stopping }

fn Roster.can_stop(self) -> Bool { @deferrals == 0 }

fn Roster.listen(edit self) -> Int {
  @has_news.push(false)
  @has_news.size - 1
}

fn Roster.note_resumption(edit self) {
  for edit has_news in @has_news { has_news = true }
}

fn Roster.take_news(edit self, listener: Int) -> Bool { replace(edit @has_news[listener], false) }

// A job that shares its process.
pub type Member { resumptions: read SignalQueue }

pub Member is Suspension {
  fn defer(self) -> Suspension.defer {
    if Crew.defer() { :deferred(0) } else { :too_late }
  }

  fn end_deferral(self, _key: Int) -> Suspension.end_deferral {
    Crew.end_deferral()
    :ok
  }

  fn listen(self) -> Int? { Crew.listen() }

  // Jobs ask with the gate's lock, so none gets in between another's read and its note.
  fn was_resumed(self, key: Int) -> Suspension.was_resumed {
    while @resumptions.next(wait: 0s) is not none { Crew.note_resumption() }
    :ok(Crew.take_news(key))
  }

  fn stop_listening(self, _key: Int) {}
}

// At each Ctrl-Z, stops the process as soon as none of its jobs is putting that off.
fn obey_ctrl_z(signals: SignalQueue) {
  while signals.next() is some(signal) {
    if signal is not :tstp or not suspension.has_job_control() { continue }
    Crew.set_stopping(true)
    var is_due = changed.wait_until(() => Crew.can_stop())
    while signals.next(wait: 0s) is some(later) { is_due = later is :tstp }

    // A signal can't be released while the threads run, so Ctrl-Z itself would be caught again.
    if is_due { _ = ProcessControl.signal(Process.pid(), :stop) }
    Crew.set_stopping(false)
  }
}

// Runs `count` calls of `work` at once, each of which has to provide `Suspension` with the Member
// that it's given. The first that fails cancels the rest.
pub fn run<E: Copy>(count: Size, work: concurrent fn(take Member) fails E) {
  Crew.hire(count)
  sockets.receive_signals([:cont], resumptions => {
    sockets.receive_signals([:tstp, :cont], signals => cores.each(count, number => {
      if number > 0 {
        work(Member { resumptions })
        return Crew.leave()
      }

      // The first thread also listens for Ctrl-Z, so it stays to the end.
      tasks.cancel_when(
        () => {
          work(Member { resumptions })
          Crew.leave()
          _ = changed.wait_until(() => Crew.is_done())
        },
        () => obey_ctrl_z(signals),
      )
    }))
  })
}
