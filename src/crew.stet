// Runs several jobs in one process. Each has a thread, so that one's slow disk holds up no other.
// At Ctrl-Z they all step aside from the gate, and only then does the process stop.
import cores
import io
import sockets { SignalQueue }
import tasks
import unix
import ./floor { JobName }
import ./gate { Gate }
import ./suspension { Suspension }

const jobs_changed = tasks.Notify.new()
const phase_changed = tasks.Notify.new()

// One job: the name on its latest ticket, and whether there's a resumption to tell it of.
type Hand { job: JobName? = none, has_news: Bool = false }

type Phase =
  | at_work
  | leaving_queue   // Ctrl-Z has come, and nothing is copied while the gate's lock is awaited
  | stepping_aside  // until the process has been resumed

type Roster {
  hands: List<Hand> = [],
  working: Size = 0,
  aside: Size = 0,  // of those, how many are waiting to be resumed
  current: Phase = :at_work,
}

locked port Crew = Roster {
  hire,
  enlist,
  leave,
  is_done,
  phase,
  halt_copying,
  ask_aside,
  step_aside,
  can_stop,
  resume,
  step_back,
  note_resumption,
  take_news,
}

default Crew = Roster {}

fn Roster.hire(edit self, count: Size) {
  @hands.grow_by(count, Hand {})
  @working += count
}

fn Roster.enlist(edit self, number: Int, job: Str) { @hands[number].job = job }

fn Roster.leave(edit self) {
  @working -= 1
  jobs_changed.wake_all()
}

fn Roster.is_done(self) -> Bool { @working == 0 }

fn Roster.phase(self) -> Phase { @current }

fn Roster.halt_copying(edit self) { @current = :leaving_queue }

fn Roster.ask_aside(edit self) -> List<Hand> {
  @current = :stepping_aside
  phase_changed.wake_all()
  @hands
}

fn Roster.step_aside(edit self) {
  @aside += 1
  jobs_changed.wake_all()
}

fn Roster.can_stop(self) -> Bool { @aside == @working }

// The jobs had no slots to leave idle, so the gate needn't hear that they were suspended.
fn Roster.resume(edit self) {
  for edit hand in @hands { hand = Hand {} }
  @current = :at_work
  phase_changed.wake_all()
}

// Returns whether the job may go back to work. It may have slept until the next Ctrl-Z.
fn Roster.step_back(edit self) -> Bool {
  if @current is :at_work { @aside -= 1 }
  @current is :at_work
}

fn Roster.note_resumption(edit self) {
  for edit hand in @hands { hand.has_news = true }
}

fn Roster.take_news(edit self, number: Int) -> Bool { replace(edit @hands[number].has_news, false) }

// Hold the gate's lock, so that no job gets in between this read and its note.
fn collect_news(resumptions: SignalQueue) {
  while resumptions.next(wait: 0s) is not none { Crew.note_resumption() }
}

// A job that shares its process.
pub type Member { number: Int, resumptions: read SignalQueue }

pub Member is Suspension {
  // Ctrl-Z is put off all along, until every job is standing aside.
  fn defer(self) -> Int? { none }

  fn end_deferral(self, _key: Int) -> Suspension.end_deferral { :ok }

  fn listen(self) -> Int? { @number }

  fn was_resumed(self, key: Int) -> Suspension.was_resumed {
    collect_news(@resumptions)
    :ok(Crew.take_news(key))
  }

  fn stop_listening(self, _key: Int) {}

  fn enlist(self, job: Str) { Crew.enlist(@number, job) }

  fn must_step_aside(self) -> Bool { Crew.phase() is :stepping_aside }

  fn must_end_chunk(self) -> Suspension.must_end_chunk {
    if not phase_changed.wait_until(() => Crew.phase() is not :leaving_queue) { return :canceled }
    :ok(Crew.phase() is not :at_work)
  }

  fn wait_until_asked(self) -> Suspension.wait_until_asked {
    if phase_changed.wait_until(() => Crew.phase() is :stepping_aside) { :ok } else { :canceled }
  }

  fn stand_aside(self) -> Suspension.stand_aside {
    Crew.step_aside()
    if phase_changed.wait_until(() => Crew.step_back()) { :ok } else { :canceled }
  }
}

// Asks the jobs to step aside, and takes them all out of the queue. A turn for each could take
// seconds. They're asked with the gate's lock held, so none can join the queue after this.
fn leave_queue(at: Gate, resumptions: SignalQueue) {
  claim before Crew.ask_aside() { Gate.take_turn returned _ and gate.Turn.commit never called }
  claim before gate.Turn.commit(saved) {
    any Crew.ask_aside() returned asked {
      every waiter in saved.floor.waiting {
        every hand in asked { hand.job != waiter.job }
      }
    }
  }

  claim if succeeds { gate.Turn.commit returned _ }

  var turn = at.take_turn(:high), jobs = List<JobName>()
  collect_news(resumptions)
  hands = Crew.ask_aside()
  for number, hand in hands {
    invariant every earlier in hands[..number] {
      if earlier.job is some(name) { jobs.has(name) }
    }

    job = hand.job else continue
    if hand.has_news { turn.note_suspension(job) }
    jobs.push(job)
  }

  turn.withdraw(jobs)
  turn.commit()
}

// `kill %1` sends SIGTERM and then SIGCONT. The jobs stay aside for this long after a resumption,
// so that the cancel reaches them before they can take slots to die in.
const time_to_cancel = 10ms

// Runs `f`, and returns the latest signal by its end, which is `first` if none came. They're read
// as they come, since a queue drops the repeats of one that's unread, and so loses their order.
fn follow<E>(signals: SignalQueue, first: unix.SignalKind, f: fn() fails E) -> unix.SignalKind {
  var latest = first
  tasks.cancel_when_with(edit latest, f, (edit seen) => {
    while signals.next() is some(later) { seen = later }
  })

  while signals.next(wait: 0s) is some(later) { latest = later }
  latest
}

// Stops the process until it's resumed, and again if Ctrl-Z comes at once.
fn stop(signals: SignalQueue) {
  while not tasks.is_canceled() {
    // A signal can't be released while the threads run, so Ctrl-Z itself would be caught again.
    if ProcessControl.signal(Process.pid(), :stop) is not :done { return }
    woken_by = signals.next() else return
    if follow(signals, woken_by, () => { _ = tasks.sleep(time_to_cancel) }) is not :tstp { return }
  }
}

// Returns none once all of the jobs have finished, and no signal is left.
fn next_signal(signals: SignalQueue) -> unix.SignalKind? {
  tasks.cancel_when(
    () => signals.next(),
    () => { _ = jobs_changed.wait_until(() => Crew.is_done()) },
  ) else signals.next(wait: 0s)
}

// At each Ctrl-Z, stops the process as soon as all of its jobs have stepped aside.
fn obey_ctrl_z(at: Gate, signals: SignalQueue, resumptions: SignalQueue) {
  // Each stop comes after a turn of its own has left the queue, and with every job standing aside.
  claim before stop(_) {
    leave_queue.calls.size == Crew.resume.calls.size + 1
      and leave_queue never failed
      and last Crew.can_stop returned true
  }

  while next_signal(signals) is some(signal) {
    if signal is not :tstp or not suspension.has_job_control() { continue }

    // On a disk that the jobs keep busy, a turn can take many seconds.
    Crew.halt_copying()
    latest = follow(signals, signal, () => {
      leave_queue(at, resumptions)
      if not jobs_changed.wait_until(() => Crew.can_stop()) { fail io.error(at.folder, :canceled) }
    })

    if latest is :tstp { stop(signals) }
    if tasks.is_canceled() { return }
    collect_news(resumptions)
    Crew.resume()
  }
}

// Runs `count` calls of `work` at once, each of which has to provide `Suspension` with the Member
// that it's given. The first that fails cancels the rest.
pub fn run<E: Copy>(at: Gate, count: Size, work: concurrent fn(take Member) fails E) {
  Crew.hire(count)
  sockets.receive_signals([:cont], resumptions => {
    sockets.receive_signals([:tstp, :cont], signals => cores.each(count, number => {
      _ = tasks.all(
        () => {
          work(Member { number, resumptions })
          Crew.leave()
        },
        // The first thread also listens for Ctrl-Z, so it stays to the end.
        () => if number == 0 {
          with Suspension = Member { number, resumptions } { obey_ctrl_z(at, signals, resumptions) }
        },
      )
    }))
  })
}
