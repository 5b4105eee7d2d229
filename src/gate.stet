// The slot folder that the jobs share. No process is in charge of it: whoever changes it holds its
// lock meanwhile.
//
//     history.jsonl  each decision, and so the limit. It's synced.
//     floor.json     who is running or waiting, and this period's reports. It changes with every
//                    chunk, and no job outlives a power cut, so it isn't synced.
//     jobs/          a ticket for each job, and a bell for each that has waited far back
import error
import io
import json
import tasks
import unix
import ./floor { Floor }
import ./history { Entry, Tail }
import ./learner { Plan }
import ./period { Micros }
import ./suspension
import ./tickets { Tickets }

pub type Gate { pub readonly folder: Path }

// All that a gate keeps in its folder.
pub const own_names: List<Text> = ["history.jsonl", "floor.json", "jobs"]

pub fn Gate.history_file(self) -> Path { "{@folder}/history.jsonl" }

fn Gate.floor_file(self) -> Path { "{@folder}/floor.json" }

pub fn Gate.tickets(self) -> Tickets { Tickets { folder: "{@folder}/jobs" } }

// The longest pause between tries for the lock. A job that has a slot, or is about to get one, is
// urgent. If the rest tried as often, a thousand arrivals would starve the lock's holder.
pub table Urgency | longest_pause: Duration {
  high            | 4ms
  low             | 1s
}

// A job that was suspended with the lock would hold up all the others. The fields are dropped in
// order, so the lock is free by the time that Ctrl-Z takes effect.
type Lock { _held: io.Lock, _deferral: suspension.Deferral? }

// Fails with `busy` if another has the lock.
fn Gate.try_lock(self) -> Lock {
  deferral = suspension.defer()
  Lock { _held: io.lock("{@folder}/", 0s), _deferral: deferral }
}

fn Gate.lock(self, urgency: Urgency) -> Lock {
  var pause = 2ms, warn_at: MonotonicTime? = Clock.monotonic() + 1m
  loop {
    return @try_lock() catch io.Error { reason: :busy, .. } {
      if warn_at is some(time) and Clock.monotonic() >= time {
        Log.line("crowd: still waiting for the lock on {@folder.display()}: is a job suspended?")
        warn_at = none
      }

      jittered = pause * (50 + Random.below(50)) / 100
      if tasks.sleep(jittered) is not :woke { fail io.error(@folder, :canceled) }
      pause = min(pause * 2, urgency.longest_pause)
      continue
    }
  }
}

pub fn create(folder: Path, first: Entry) {
  gate = Gate { folder }
  io.make_folders(gate.tickets().folder)
  history.create(gate.history_file(), first) catch io.Error { reason: :exists, .. } {
    fail error.other("{folder.display()} is a gate already")
  }
}

pub fn open(take folder: Path) -> Gate {
  gate = Gate { folder }
  if not io.exists(gate.history_file()) {
    fail error.other("{folder.display()} isn't a gate: make one with `crowd init`")
  }

  gate
}

pub fn Gate.read_tail(self) -> Tail {
  _lock = @lock(:low)
  history.read_tail(@history_file())
}

// Changes with each turn that's committed. It needs no lock.
pub fn Gate.stamp(self) -> io.Stat? { io.stat(@floor_file()) }

// Says that nobody has committed a turn since `stamp` was taken, and nobody is taking one.
pub fn Gate.is_idle_since(self, stamp: io.Stat?) -> Bool {
  if @stamp() != stamp { return false }
  _lock = @try_lock() catch io.Error { reason: :busy, .. } { return false }
  true
}

fn now() -> Micros { Process.read_clock(:since_boot) / 1000 }

// Returns none if the floor is missing or torn, as after a power cut, and nobody can be on it.
fn Gate.load_floor(self) -> Floor? {
  saved = io.read(@floor_file()) catch io.Error { reason: :missing, .. } { [] }
  json.decode_saved<Floor>(saved) catch e {
    // To start again would forget who holds the slots, and let too many in.
    if @tickets().sweep() > 0 {
      fail error.other(
        "{@floor_file().display()} was lost or damaged while jobs were using it: {e}"
      )
    }

    none
  }
}

fn Gate.save_floor(self, current: Floor) {
  io.save(@floor_file(), json.encode(current), durable: false)
}

// One visit to the gate, which keeps the others out until it's dropped.
pub type Turn { gate: Gate, _lock: Lock, tail: Tail, pub readonly floor: Floor }
  // The open period is the one after the history's last entry, and has the limit that it chose.
  claim @floor.period.number == @tail.last.number() + 1
  claim @floor.period.limit == @tail.last.plan.limit
  // A period ends when a decision is saved, and only then.
  claim every method {
    history.append.calls.size <= 1
      and @floor.period.number
        == old @floor.period.number + if history.append returned _ and succeeds { 1 } else { 0 }
  }

// Takes the lock, and brings the floor up to date.
pub fn Gate.take_turn(self, urgency: Urgency = :low) -> Turn {
  claim before history.read_tail(_) { Gate.lock returned _ }
  claim before Gate.load_floor(_) { Gate.lock returned _ }
  claim if succeeds { last history.read_tail returned tail and result.tail == tail }

  // Nobody goes by a decision that may not have been synced.
  claim if succeeds {
    io.sync(@history_file()) returned _
      or any Gate.load_floor(_) returned some(saved) {
        saved.period.number == result.floor.period.number
      }
  }

  // The dead are cleared out before the time is counted, and a chunk keeps its slot otherwise.
  claim before Floor.advance(_, _) { Floor.remove_dead returned _ }
  claim if succeeds {
    any Gate.load_floor(_) returned loaded {
      if loaded is some(saved) {
        every seat in saved.running {
          result.floor.running.any(kept => kept.job == seat.job)
            or floor.check_dead(job: seat.job) returned true
        }
      }
    }
  }

  // Every overdue waiter loses its place, and no other does unless it's dead.
  claim if succeeds {
    every waiter in result.floor.waiting { not waiter.is_overdue(result.floor.period.seen_until()) }
  }

  claim if succeeds {
    any Gate.load_floor(_) returned loaded {
      if loaded is some(saved) {
        every waiter in saved.waiting {
          result.floor.waiting.any(kept => kept.job == waiter.job)
            or waiter.is_overdue(result.floor.period.seen_until())
            or floor.check_dead(job: waiter.job) returned true
        }
      }
    }
  }

  // A period that's still open carries on with its reports. Any other gives way to an empty one.
  claim if succeeds {
    any Gate.load_floor(_) returned loaded {
      open = result.floor.period
      if loaded is some(saved)
          and saved.period.number == open.number
          and saved.period.limit == open.limit
          and saved.period.seen_until() <= open.seen_until() {
        open.began == saved.period.began
          and open.sums() == saved.period.sums()
          and if saved.period.is_disturbed { open.is_disturbed }
      } else {
        open.elapsed == 0 and open.sums() == (0, 0, 0)
      }
    }
  }

  lock = @lock(urgency)
  tail = history.read_tail(@history_file())
  (number, limit) = (tail.last.number() + 1, tail.last.plan.limit)
  loaded = @load_floor()

  // The job that made the last decision saves the floor after its sync, so it may have died first.
  if loaded?.period.number != number { io.sync(@history_file()) }

  time = now()
  var current = loaded else Floor.new(number, limit, time)
  current.remove_dead(job => @tickets().is_dead(job))

  // The floor is behind if the job that made the last decision died before it could save it, and
  // ahead of the clock after a reboot.
  saved = current.period
  if saved.number != number or saved.limit != limit or saved.seen_until() > time {
    current.begin_period(number, limit, time)
  }

  current.advance(time)
  Turn { gate: self, _lock: lock, tail, floor: current }
}

// Puts the job in the queue, and gives it a slot if it's due one. Returns whether it did.
pub fn Turn.request_slot(edit self, job: Str) -> Bool {
  // There has to be room for it and for everyone ahead, under the limit in the history.
  claim {
    ahead = old @floor.place_of(job) else old @floor.waiting.size
    result == (old @floor.running.size + ahead < @tail.last.plan.limit)
  }

  claim @floor.running.size == old @floor.running.size + if result { 1 } else { 0 }
  claim result or @floor.place_of(job) is not none

  @floor.join(job)
  @floor.admit(job)
}

pub fn Turn.note_suspension(edit self, job: Str) { @floor.note_suspension(job) }

// Takes these jobs out of the queue.
pub fn Turn.withdraw(edit self, jobs: [floor.JobName]) {
  claim every waiter in @floor.waiting { not jobs.has(waiter.job) }

  // Only a death costs another waiter its place, or spoils the period.
  claim every waiter in old @floor.waiting {
    jobs.has(waiter.job)
      or @floor.waiting.has(waiter)
      or floor.check_dead(job: waiter.job) returned true
  }

  claim @floor.period.is_disturbed == old @floor.period.is_disturbed
    or floor.check_dead returned true
  claim @floor.period.chunk_time
    == old @floor.period.chunk_time
      + floor.time_kept_for(jobs, old @floor.waiting, @floor.period.seen_until())

  @floor.withdraw(jobs)

  // Those who move up may have died far back, and to call one of them would spoil the period.
  @floor.remove_dead(job => @gate.tickets().is_dead(job))
}

// Records a finished chunk. If that ends the period, this job makes the period's decision.
pub fn Turn.report(edit self, job: Str, bytes: Size) {
  claim Floor.finish.calls.size == 1

  // The period is decided if the report ends it, on all that it showed, and otherwise stays open.
  claim if succeeds {
    any Floor.finish(finished, reporter, moved) returned _ {
      finding = finished.period.finding(
        old @tail.last.period_length,
        finished.vacancy(),
        finished.long_chunks(),
      )
      reporter == job and moved == bytes and match finding {
        some(found) => @tail.last.ended == finished.period
          and @tail.last.finding == found
          and @tail.last.plan == (old @tail.last.plan).decide(found).plan
        none => @tail == old @tail and @floor == finished
      }
    }
  }

  // No experiment begins whose slots would all be taken by long chunks.
  claim if succeeds and @tail != old @tail and @tail.last.plan.trial is not none {
    any Floor.finish(finished, _, _) returned _ {
      floor.count_long(finished.running) < @tail.last.plan.limit
    }
  }

  @floor.finish(job, bytes)
  entry =
    @tail.last.next(@floor.period, @floor.vacancy(), @floor.long_chunks(), Clock.now()) else return
  @end_period(entry)
}

// The last decision, which has the plan and the settings.
pub fn Turn.last(self) -> read Entry { @tail.last }

pub fn Turn.overrule(edit self, plan: Plan, period_length: Micros) {
  claim if succeeds {
    @tail.last.ended == old @floor.period
      and @tail.last.plan == plan
      and @tail.last.period_length == period_length
  }

  // It interrupts no chunk.
  claim @floor.running.map(seat => seat.job) == (old @floor.running).map(seat => seat.job)

  @end_period(@tail.last.overruled(@floor.period, plan, period_length, Clock.now()))
}

fn Turn.end_period(edit self, entry: Entry) {
  proved require entry.ended == @floor.period
  claim if succeeds { @tail.last == entry }
  claim before history.append(_, tail, added) { tail == old @tail and added == entry }

  tail = history.append(@gate.history_file(), @tail, entry)
  _ = @gate.tickets().sweep()

  // The sync may have been slow, and that time belongs to neither period.
  @tail = tail
  @floor.begin_period(entry.number() + 1, entry.plan.limit, now())
}

// Calls the waiters that there's now room for, and saves the floor.
pub fn Turn.commit(take self) {
  claim if succeeds { Gate.save_floor returned _ }
  claim before Gate.save_floor(_, saved) {
    saved.period == old @floor.period
      and saved.running == old @floor.running
      and saved.waiting.size == old @floor.waiting.size
  }

  // Each waiter that there's a slot for has its call on record, and a new call has been rung.
  claim before Gate.save_floor(_, saved) {
    every at, waiter in old @floor.waiting {
      is_due = saved.running.size + at < saved.period.limit
      saved.waiting.get(at) is some(now)
        and now.job == waiter.job
        and now.called_earlier == waiter.called_earlier
        and if is_due and waiter.called is none {
          now.called == saved.period.seen_until()
            and Tickets.ring(job: waiter.job, news: :called) returned _
        } else {
          now.called == waiter.called
        }
    }
  }

  called = @floor.call_waiters()
  for at, job in called {
    invariant every earlier in called[..at] { Tickets.ring(job: earlier, news: :called) returned _ }

    @gate.tickets().ring(job, :called)
  }

  for job in @floor.alert_front() { @gate.tickets().ring(job, :at_front) }
  @gate.save_floor(@floor)
}
