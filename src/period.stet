// One measuring period: how well its slots were filled, and what its chunks reported.
import json { Json }
import ./learner { Evidence, Finding, Rate, Slots }

// Microseconds, either as a length of time or since the machine started. All processes share that
// clock, and setting the date doesn't move it.
pub type Micros = Size

pub type Total = i128 where it >= 0

// What a job leaves behind after a chunk.
pub data Report { bytes: Size, time: Micros }

// A period needs this many chunks for each slot, so that long chunks make it longer.
const chunks_per_slot = 2

// A waiter that's been called for no longer than this is probably on its way.
const ordinary_hand_over = 100_000

pub type Period {
  pub readonly number: Size,
  pub readonly limit: Slots,
  pub readonly began: Micros,
  pub readonly elapsed: Micros = 0,
  pub readonly time_filled: Micros = 0,  // with enough jobs to fill the slots
  pub readonly time_queued: Micros = 0,  // with more than that
  pub readonly is_disturbed: Bool = false,
  // The sums of the reports. The time includes the hand-overs before the chunks.
  pub readonly chunks: Size = 0,
  pub readonly bytes: Total = 0,
  pub readonly chunk_time: Total = 0,
}
  claim @time_queued <= @time_filled <= @elapsed
  claim every method {
    @number == old @number and @limit == old @limit and @began == old @began
  }
  claim every method {
    if old @is_disturbed { @is_disturbed }
  }

pub Period is Json

pub fn Period.new(number: Size, limit: Slots, now: Micros) -> Period {
  claim result.number == number and result.limit == limit and result.began == now
  claim result.elapsed == 0 and not result.is_disturbed and result.sums() == (0, 0, 0)

  Period { number, limit, began: now }
}

// The latest time that the period has accounted for.
pub fn Period.seen_until(self) -> Int { @began + @elapsed }

// All that the period's throughput is worked out from, besides its limit.
pub spec fn Period.sums(self) -> (Int, Int, Int) { (@chunks, @bytes, @chunk_time) }

// Accounts for the time up to now, during which there were this many jobs, running or waiting.
pub fn Period.advance(edit self, now: Micros, jobs: Size) {
  require now >= @seen_until()
  claim @seen_until() == now
  claim @time_filled == old @time_filled + if jobs < @limit { 0 } else { now - old @seen_until() }
  claim @time_queued == old @time_queued + if jobs > @limit { now - old @seen_until() } else { 0 }

  passed = now - @seen_until()
  @elapsed += passed
  if jobs >= @limit { @time_filled += passed }
  if jobs > @limit { @time_queued += passed }
}

pub fn Period.add(edit self, report: Report) {
  @chunks += 1
  @bytes += report.bytes
  @chunk_time += report.time
}

// Counts the time that a slot stood empty until its waiter came. It can't wait for the chunk's
// report, which may come in a later period, or the slot would seem to have been as busy as the
// rest.
pub fn Period.add_hand_over(edit self, time: Micros) { @chunk_time += time }

// Notes that a slot went to a job that never reported, so nobody knows how much it was used.
pub fn Period.disturb(edit self) { @is_disturbed = true }

// A job that loops in a shell is away for a moment between chunks, and a waiter takes a moment to
// come for its slot, so 1% may be missing.
fn Period.is_brief(self, gap: Micros) -> Bool { gap * 100 <= @elapsed }

// A slot that stood idle for this long is more than the period can overlook.
pub fn Period.is_spoiled_by(self, idle: Micros) -> Bool {
  claim result == (idle > max(@elapsed / 100, 100_000))

  not @is_brief(idle) and idle > ordinary_hand_over
}

fn Period.is_nearly_all(self, time: Micros) -> Bool { @is_brief(@elapsed - time) }

// Every slot was in use, so the disk moved `limit` times what an average chunk did (Little's law).
// Unlike bytes over elapsed time, that isn't skewed by the chunks that straddle the period's ends.
fn Period.rate(self) -> Rate {
  proved require @chunk_time > 0

  @bytes * @limit * 1_000_000 / @chunk_time
}

// Returns what the period showed, or none if it isn't over. `vacancy` is how long a slot has stood
// empty for a waiter that still hasn't come, and `long_chunks` have held theirs all along.
pub fn Period.finding(self, length: Micros, vacancy: Micros, long_chunks: Size) -> Finding? {
  claim if @elapsed < length { result is none }
  claim if result is some(:measured(_)) {
    (@elapsed - @time_filled) * 100 <= @elapsed and not @is_disturbed and @chunks >= 2 * @limit
  }

  claim if result is some(:measured(_)) { vacancy * 100 <= @elapsed }

  // The rate is the limit times the bytes over their time, in whole bytes a second.
  claim if result is some(:measured(evidence)) {
    0 <= @limit * @bytes * 1_000_000 - evidence.rate * @chunk_time < @chunk_time
      and evidence.had_queue == (@time_queued * 100 >= @elapsed * 99)
      and evidence.long_chunks == long_chunks
  }

  claim (result == :too_few_jobs) == (@elapsed >= length and @time_filled * 100 < @elapsed * 99)

  // A period that can't be evidence doesn't wait for more chunks.
  claim if @elapsed >= length and (@is_disturbed or vacancy > max(@elapsed / 100, 100_000)) {
    result is some(:too_few_jobs | :disturbed)
  }

  // An ordinary hand-over spoils no period.
  claim if result is some(:disturbed) { @is_disturbed or vacancy > max(@elapsed / 100, 100_000) }

  // Time and reports are enough to end it, unless a hand-over has yet to show which kind it is.
  claim if @elapsed >= length and @chunks >= 2 * @limit and @chunk_time > 0 {
    result is not none or @elapsed < vacancy * 100 <= 10_000_000
  }

  if @elapsed < length { return none }
  if not @is_nearly_all(@time_filled) { return :too_few_jobs }
  if @is_disturbed or @is_spoiled_by(vacancy) { return :disturbed }

  // In a short period even an ordinary hand-over is over 1%, so the period waits for it.
  if not @is_brief(vacancy) { return none }
  if @chunks < chunks_per_slot * @limit or @chunk_time == 0 { return none }
  :measured(Evidence { rate: @rate(), had_queue: @is_nearly_all(@time_queued), long_chunks })
}
