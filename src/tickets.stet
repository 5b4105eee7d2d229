// Each job holds a lock on a file of its own. The kernel releases that however the job ends, so
// other jobs can tell that it's dead without timeouts or process ids, which get reused.
import io
import system
import tasks
import unix
import ./bell
import ./floor { JobName }

const suffix = ".ticket"

pub type Tickets { pub folder: Path }

fn Tickets.path(self, job: Str) -> Path { "{@folder}/{job}{suffix}" }

fn Tickets.bell_path(self, job: Str) -> Path { "{@folder}/{job}.bell" }

// The bell goes first, so that none is left without a ticket for a sweep to find.
fn Tickets.remove(self, job: Str) {
  io.remove(@bell_path(job), durable: false)
  io.remove(@path(job), durable: false)
}

pub fn Tickets.is_dead(self, job: Str) -> Bool {
  file = io.open(@path(job)) catch io.Error { reason: :missing, .. } { return true }
  file.lock(0s, shared: true) catch io.Error { reason: :busy, .. } { return false }
  true
}

// Removes the dead jobs' tickets, and returns how many jobs are alive. Hold the gate's lock.
pub fn Tickets.sweep(self) -> Int {
  var alive = 0
  for name in io.list_names(@folder) {
    job = name.strip_suffix(suffix) else continue
    if @is_dead(job) { @remove(job) } else { alive += 1 }
  }

  alive
}

// What a waiter is told, and the size that its ticket is given to say so.
pub table News | size: Size {
  called       | 1  // there's a slot for it
  at_front     | 2  // it has moved up to the front of the queue
}

// Wakes a waiting job, unless it has a call to answer already.
pub fn Tickets.ring(self, job: Str, news: News) {
  file = io.open_to_write(@path(job), create: false) catch io.Error { reason: :missing, .. } {
    return  // It has just left, which the next turn will notice.
  }

  // A suspended waiter reads nothing, and a pipe that filled up would block the gate.
  if file.size() == News.called.size { return }
  file.resize(news.size)
  bell.ring(@bell_path(job))
}

pub type Ticket {
  pub readonly job: JobName,
  pub readonly file: io.File,
  tickets: Tickets,
  pub readonly watcher: unix.Watcher? = none,
}

// Hold the gate's lock, or a sweep could remove the ticket before it's locked.
pub fn Tickets.issue(self) -> Ticket {
  job = "{Process.pid()}-{Random.below(1 << 48).hex(12)}"
  file = io.create_new(@path(job), replacing: none)
  file.lock(0s)
  Ticket { job, file, tickets: self }
}

fn Ticket.path(self) -> Path { @tickets.path(@job) }

pub fn process_id(job: Str) -> Str { job.cut('-').0 }

// Makes the ticket ready to be rung again. Hold the gate's lock, so that no ring is lost.
pub fn Ticket.silence(self) {
  if not io.exists(@path()) { fail io.error(@path(), :missing) }
  if @file.size() > 0 { @file.resize(0) }
}

// What the job has been told since its last turn, unless it knows that already.
pub fn Ticket.news(self, is_at_front: Bool) -> News? {
  size = @file.size()
  if size == News.called.size { return :called }
  if size == News.at_front.size and not is_at_front { :at_front } else { none }
}

// How often a waiter looks at its ticket, if it can have neither an inotify instance nor a bell.
fn nap(is_at_front: Bool) -> Duration {
  if is_at_front { 10ms } else { 250ms }
}

fn Ticket.open_watcher(self) -> unix.Watcher? {
  :ok(watcher) = Watch.open() else return none
  if Watch.add(watcher, @path()) is :ok(_) { watcher } else { none }
}

pub fn Ticket.stop_watching(edit self) { @watcher = none }

// Returns when there's news, or the time is up. A user may have as few as 128 inotify
// instances, so only the front of the queue takes them, and the others listen for their bells.
pub fn Ticket.wait_for_ring(edit self, is_at_front: Bool, time: Duration) {
  if not is_at_front { @watcher = none } else if @watcher is none { @watcher = @open_watcher() }
  var own_bell = if is_at_front { none } else { bell.listen(@tickets.bell_path(@job)) }

  deadline = Clock.monotonic() + time
  while @news(is_at_front) is none and Clock.monotonic() < deadline {
    if tasks.is_canceled() { fail io.error(@path(), :canceled) }
    if @watcher is some(watcher) {
      event = tasks.limit_waits(deadline - Clock.monotonic(), () => Watch.read(watcher))
      if event is :failed(_) | :malformed { @watcher = none }
    } else if own_bell is some(listening) {
      if not listening.wait(deadline - Clock.monotonic()) { own_bell = none }
    } else {
      _ = tasks.sleep(nap(is_at_front))
    }
  }
}

// From now on the job counts as dead, even if a child still has its lock.
pub fn Ticket.discard(self) { @tickets.remove(@job) }
