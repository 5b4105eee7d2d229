// Who holds a slot and who is waiting, during one period. Everything happens at the time that was
// last given to `advance` or `begin_period`.
import json { Json }
import ./order
import ./learner { Slots }
import ./period { Micros, Period, Report }

pub type JobName = Text

// `since` is when the job took the slot. It's none once a new period has begun, since a chunk that
// ran partly under another limit says nothing about this one.
pub data Seat { job: JobName, since: Micros? }

// How many of these chunks had their slots before the period began.
pub spec fn count_long(seats: [Seat]) -> Int { seats.count(seat => seat.since is none) }

pub data Waiter {
  job: JobName,
  is_alert: Bool,                  // it has been told that it's at the front of the queue
  called: Micros? = none,          // when a slot was set aside for it in this period
  called_earlier: Micros? = none,  // or first in an earlier one, if it hasn't come since
}

// When the job was first called, if it still hasn't come.
fn Waiter.absent_since(self) -> Micros? { @called_earlier else @called }

// It was first called over 5 seconds ago, and hasn't come.
pub spec fn Waiter.is_overdue(self, now: Int) -> Bool {
  (@called_earlier else @called) is some(time) and now - time > 5_000_000
}

// This many waiters stand ready to be called. Those behind them doze, so a long queue is cheap.
pub const front_size = 32

// How long a slot is kept for a waiter. One that's been suspended mustn't hold up the queue.
const patience = 5_000_000

pub type Floor {
  pub readonly period: Period,
  pub readonly running: List<Seat> = [],
  pub readonly waiting: List<Waiter> = [],
}
  // No slot was set aside in the future. A saved floor that says so is refused as damaged.
  claim every seat in @running { (seat.since else 0) - @period.began <= @period.elapsed }
  claim every waiter in @waiting { (waiter.called else 0) - @period.began <= @period.elapsed }
  // The crowd only grows while it stays within the limit.
  claim every method { @running.size <= max(old @running.size, @period.limit) }
  // A chunk only loses its slot by finishing or dying.
  claim every method except [finish, remove_dead] {
    every at, seat in old @running { at < @running.size and @running[at].job == seat.job }
  }

  // Only a finished chunk and a hand-over add to a period's sums, and nothing starts them again.
  claim every method except [begin_period, admit, withdraw, finish] {
    @period.sums() == old @period.sums()
  }

  claim every method except [begin_period] {
    @period.number == old @period.number
      and @period.limit == old @period.limit
      and @period.began == old @period.began
      and if old @period.is_disturbed { @period.is_disturbed }
  }

  // Time only passes in `advance`, which counts the jobs that filled it.
  claim every method except [begin_period, advance] {
    @period.elapsed == old @period.elapsed
      and @period.time_filled == old @period.time_filled
      and @period.time_queued == old @period.time_queued
  }

  // The queue keeps its order. Waiters may leave it, and `join` adds one at the back.
  claim every method except [join] { order.is_kept(@names(), old @names()) }

  // Only a job that's lost or suspended spoils a period.
  claim every method except [begin_period, advance, remove_dead, drop_waiter, note_suspension] {
    @period.is_disturbed == old @period.is_disturbed
  }

  // Nothing else gives out a slot, or moves the time that a chunk is measured from.
  claim every method except [begin_period, admit, finish, remove_dead] { @running == old @running }

pub Floor is Json { is_saved = true }

pub fn Floor.new(number: Size, limit: Slots, now: Micros) -> Floor {
  Floor { period: Period.new(number, limit, now) }
}

fn Floor.now(self) -> Micros { @period.seen_until() }

spec fn Floor.names(self) -> [JobName] { @waiting.map(waiter => waiter.job) }

// How many slots are free. It's negative after the limit has come down on a full floor.
fn Floor.room(self) -> Int { @period.limit - @running.size }

// How many waiters are ahead of this job, or none if it isn't waiting.
pub fn Floor.place_of(self, job: Str) -> Size? {
  claim match result {
    some(ahead) => ahead < @waiting.size
      and @waiting[ahead].job == job
      and every waiter in @waiting[..ahead] { waiter.job != job }
    none => every waiter in @waiting { waiter.job != job }
  }

  @waiting.find_where(waiter => waiter.job == job)
}

pub fn Floor.begin_period(edit self, number: Size, limit: Slots, now: Micros) {
  claim @period == Period.new(number, limit, now)

  // No chunk or call from before counts in the new period.
  claim @running.size == old @running.size and every seat in @running { seat.since is none }
  claim every waiter in @waiting { waiter.called is none }

  // A new period gives no waiter more time.
  claim @waiting.size == old @waiting.size
  claim every at, waiter in old @waiting {
    @waiting[at].called_earlier == (waiter.called_earlier else waiter.called)
      and @waiting[at].job == waiter.job
  }

  @period = Period.new(number, limit, now)
  for edit seat in @running { seat.since = none }
  for edit waiter in @waiting {
    waiter.called_earlier = waiter.absent_since()
    waiter.called = none
  }
}

// Lets time pass. A job that was called long ago and hasn't come loses its place. Call this after
// `remove_dead`, so that the dead don't count as having filled a slot.
pub fn Floor.advance(edit self, now: Micros) {
  require now >= @period.seen_until()
  claim @period.seen_until() == now
  claim {
    (jobs, passed) = (@running.size + old @waiting.size, now - old @period.seen_until())
    @period.time_filled == old @period.time_filled + if jobs < @period.limit { 0 } else { passed }
      and @period.time_queued
        == old @period.time_queued + if jobs > @period.limit { passed } else { 0 }
  }

  claim every waiter in @waiting {
    now - (waiter.called_earlier else waiter.called else now) <= 5_000_000
  }

  // Nobody else loses their place, or any of their 5 seconds.
  claim @waiting == (old @waiting).filter(waiter => not waiter.is_overdue(now))

  // A slot that was kept in vain spoils the period.
  claim @period.is_disturbed
    == (old @period.is_disturbed
      or any waiter in old @waiting { waiter.is_overdue(now) and waiter.called is not none })

  @period.advance(now, @running.size + @waiting.size)
  spec queue = @waiting
  for at in reverse 0..@waiting.size {
    invariant @waiting == queue[..at] + queue[at..].filter(waiter => not waiter.is_overdue(now))
    invariant @period.is_disturbed
      == (old @period.is_disturbed
        or any i in at..queue.size { queue[i].is_overdue(now) and queue[i].called is not none })

    if @waiting[at].absent_since() is some(time) and now - time > patience {
      proof order.one_leaves(@names(), old @names(), at)
      @drop_waiter(at)
    }
  }
}

// A claim can't name the calls of a parameter, so they go through here.
fn check_dead<E>(job: Str, is_dead: fn(Str) -> Bool fails E) -> Bool { is_dead(job) }

// Asks `is_dead` about the jobs that matter now: all that are running, and the front of the queue
// until it has found enough to fill every slot and one more.
pub fn Floor.remove_dead<E>(edit self, is_dead: fn(Str) -> Bool fails E) {
  // Only the dead lose a slot or a place.
  claim every seat in old @running {
    @running.has(seat) or check_dead(job: seat.job) returned true
  }

  claim every waiter in old @waiting {
    @waiting.has(waiter) or check_dead(job: waiter.job) returned true
  }

  claim every seat in @running { (old @running).has(seat) }
  claim every waiter in @waiting { (old @waiting).has(waiter) }

  // Everyone who's left in a slot was found alive, as was each waiter that counts toward filling
  // them.
  claim if succeeds {
    (every seat in @running { check_dead(job: seat.job) returned false })
      and every at, waiter in @waiting {
        @running.size + at > @period.limit or check_dead(job: waiter.job) returned false
      }
  }

  // The period is spoiled if one of the dead had a slot, or had one kept for it, and never if
  // all are alive.
  claim if @running.size < old @running.size { @period.is_disturbed }
  claim @period.is_disturbed == old @period.is_disturbed or check_dead returned true
  claim every waiter in old @waiting {
    waiter.called is none or @waiting.has(waiter) or @period.is_disturbed
  }

  for at in reverse 0..@running.size {
    invariant every i in at..@running.size { check_dead(job: @running[i].job) returned false }

    if check_dead(@running[at].job, is_dead) {
      _ = @running.remove(at)
      @period.disturb()
    }
  }

  var at = 0
  while at < @waiting.size and at <= @room() + 1 {
    // Each removal leaves the rest of the queue in its order.
    invariant order.is_kept(@names(), old @names())

    if check_dead(@waiting[at].job, is_dead) {
      proof order.one_leaves(@names(), old @names(), at)
      @drop_waiter(at)
    } else {
      at += 1
    }
  }
}

fn Floor.drop_waiter(edit self, at: Size) {
  require at < @waiting.size
  claim @names() == (old @names()).without(at)

  proof order.one_leaves(@names(), @names(), at)
  if @waiting.remove(at).called is not none { @period.disturb() }
}

// Notes that the job is suspended, or has been since its last turn. Any slot that it holds, or
// that's kept for it, may have stood idle all along.
pub fn Floor.note_suspension(edit self, job: Str) {
  claim @waiting == old @waiting
  claim {
    long_ago = @period.seen_until() - max(@period.elapsed / 100, 100_000)
    @period.is_disturbed
      == (old @period.is_disturbed
        or (any seat in @running {
          seat.job == job and (seat.since else @period.began) < long_ago
        })
        or any waiter in @waiting {
          waiter.job == job and waiter.called is some(time) and time < long_ago
        })
  }

  if @running.any(seat => seat.job == job and @is_long_ago(seat.since else @period.began))
      or @waiting.any(waiter => waiter.job == job and @is_long_ago(waiter.called else @now())) {
    @period.disturb()
  }
}

fn Floor.is_long_ago(self, time: Micros) -> Bool { @period.is_spoiled_by(@now() - time) }

// Puts the job at the back of the queue, unless it's in it. One that is has now come, even if a
// lower limit has taken back the slot that it was called for.
pub fn Floor.join(edit self, job: Str) {
  claim match (old @waiting).find_where(waiter => waiter.job == job) {
    some(at) => @waiting
      == (old @waiting).with_item_at(at, Waiter { ..(old @waiting)[at], called_earlier: none })
    none => @waiting == old @waiting + [Waiter { job, is_alert: old @waiting.size < front_size }]
  }

  if @place_of(job) is some(at) {
    @waiting[at].called_earlier = none
  } else {
    @waiting.push(Waiter { job, is_alert: @waiting.size < front_size })
  }
}

// Gives a waiting job a slot, if there's one for it and one for everybody ahead of it.
pub fn Floor.admit(edit self, job: Str) -> Bool {
  claim result == (old @place_of(job) is some(ahead) and old @running.size + ahead < @period.limit)
  claim @running.size == old @running.size + if result { 1 } else { 0 }
  claim if result { @running.size <= @period.limit } else { self == old self }

  // Its chunk is timed from now, and the time that the slot was kept for it counts at once.
  claim if result and old @place_of(job) is some(ahead) {
    now = @period.seen_until()
    hand_over = now - ((old @waiting)[ahead].called else now)
    @running == old @running + [Seat { job, since: now }]
      and @waiting == (old @waiting).without(ahead)
      and @period.sums()
        == (old @period.chunks, old @period.bytes, old @period.chunk_time + hand_over)
  }

  ahead = @place_of(job) else return false
  if ahead >= @room() { return false }

  proof order.one_leaves(@names(), @names(), ahead)
  if @waiting.remove(ahead).called is some(time) { @period.add_hand_over(@now() - time) }
  @running.push(Seat { job, since: @now() })
  true
}

// How long slots have been kept in this period for those of the waiters that are among `jobs`.
pub spec fn time_kept_for(jobs: [JobName], waiters: [Waiter], now: Int) -> Int {
  waiters.sum(waiter => if jobs.has(waiter.job) { now - (waiter.called else now) } else { 0 })
}

// Takes these jobs out of the queue, at their own wish. That spoils no period.
pub fn Floor.withdraw(edit self, jobs: [JobName]) {
  // They all leave, and nobody else does.
  claim @waiting == (old @waiting).filter(waiter => not jobs.has(waiter.job))

  // The time that slots were kept for them counts, as it would have if they had come.
  claim {
    kept = time_kept_for(jobs, old @waiting, @period.seen_until())
    @period.sums() == (old @period.chunks, old @period.bytes, old @period.chunk_time + kept)
  }

  spec queue = @waiting
  for at in reverse 0..@waiting.size {
    invariant @waiting == queue[..at] + queue[at..].filter(waiter => not jobs.has(waiter.job))
    invariant @period.chunk_time
      == old @period.chunk_time + time_kept_for(jobs, queue[at..], @period.seen_until())

    if not jobs.has(@waiting[at].job) { continue }
    proof order.one_leaves(@names(), old @names(), at)
    if @waiting.remove(at).called is some(time) { @period.add_hand_over(@now() - time) }
  }
}

// The longest that a slot has stood empty in this period, for a waiter that still hasn't come.
pub fn Floor.vacancy(self) -> Micros {
  claim every waiter in @waiting {
    if waiter.called is some(time) { @period.seen_until() - time <= result }
  }

  claim result == 0 or any waiter in @waiting {
    waiter.called is some(time) and @period.seen_until() - time == result
  }

  var longest = 0
  for waiter in @waiting {
    if waiter.called is some(time) { longest = max(longest, @now() - time) }
  }

  longest
}

// How many chunks had their slots before the period began, and still have them.
pub fn Floor.long_chunks(self) -> Size {
  claim result == count_long(@running)

  @running.count(seat => seat.since is none)
}

// Frees the job's slot, and records its report.
pub fn Floor.finish(edit self, job: Str, bytes: Size) {
  claim every seat in old @running { seat.job == job or @running.has(seat) }
  claim @waiting == old @waiting
  claim match (old @running).find_where(seat => seat.job == job) {
    some(at) => @running == (old @running).without(at)
    none => @running == old @running
  }

  // A chunk that began in this period adds its bytes and its time, once. No other adds anything.
  claim match (old @running).first_where(seat => seat.job == job)?.since {
    some(since) => @period.chunks == old @period.chunks + 1
      and @period.bytes == old @period.bytes + bytes
      and @period.chunk_time == old @period.chunk_time + @period.seen_until() - since
    none => @period == old @period
  }

  at = @running.find_where(seat => seat.job == job) else return
  if @running.remove(at).since is some(since) {
    @period.add(Report { bytes, time: @now() - since })
  }
}

// Sets the free slots aside for the front of the queue, and returns the jobs that haven't been told
// in this period.
pub fn Floor.call_waiters(edit self) -> List<JobName> {
  claim @waiting.size == old @waiting.size
  claim every at, waiter in old @waiting {
    if @running.size + at < @period.limit and waiter.called is none {
      @waiting[at] == Waiter { ..waiter, called: @period.seen_until() } and result.has(waiter.job)
    } else {
      @waiting[at] == waiter
    }
  }

  var called = List<JobName>()
  for at in 0..min(@room(), @waiting.size) {
    if @waiting[at].called is none {
      @waiting[at].called = @now()
      called.push(@waiting[at].job)
    }
  }

  called
}

// Returns the jobs that have moved up to the front of the queue, and haven't been told yet.
pub fn Floor.alert_front(edit self) -> List<JobName> {
  claim @waiting.size == old @waiting.size
  claim every at, waiter in old @waiting {
    @waiting[at] == Waiter { ..waiter, is_alert: waiter.is_alert or at < front_size }
  }

  var alerted = List<JobName>()
  for at in 0..min(front_size, @waiting.size) {
    edit waiter = @waiting[at]
    if not waiter.is_alert { alerted.push(waiter.job) }
    waiter.is_alert = true
  }

  alerted
}
