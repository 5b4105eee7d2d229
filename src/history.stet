// The history has a line of JSON for each period's decision. Its last line is the only record of
// the limit, so adding a line is what makes a decision, and a crash can't make one twice.
import error
import io
import json { Json }
import ./learner { Finding, Plan, Step, Trial, Verdict }
import ./period { Micros, Period }

pub data Entry {
  at: Moment,
  ended: Period?,     // none in the first entry, which only starts the gate
  trial: Trial?,      // the experiment that the period ran
  finding: Finding?,  // none if the period was cut short by hand
  verdict: Verdict?,
  step: Step?,  // none if the plan was set by hand
  plan: Plan,
  period_length: Micros,
}

pub Entry is Json { is_saved = true }

pub fn Entry.first(plan: Plan, period_length: Micros, at: Moment) -> Entry {
  Entry {
    at,
    ended: none,
    trial: none,
    finding: none,
    verdict: none,
    step: none,
    plan,
    period_length,
  }
}

// The number of the period that this entry ended.
pub fn Entry.number(self) -> Size { @ended?.number else 0 }

// This entry ends the period that `last` opened, which ran with the limit that `last` chose.
pub spec fn Entry.is_successor_of(self, last: Entry) -> Bool {
  @ended is some(ended)
    and ended.number == (last.ended?.number else 0) + 1
    and ended.limit == last.plan.limit
}

// Returns the entry that ends the period after this one, or none if that isn't over.
pub fn Entry.next(self, current: Period, vacancy: Micros, long_chunks: Size, at: Moment) -> Entry? {
  claim (result is none) == (current.finding(@period_length, vacancy, long_chunks) is none)

  // The entry has the period's own evidence, and what the learner made of it.
  claim if result is some(entry) {
    entry.ended == current
      and entry.trial == @plan.trial
      and entry.period_length == @period_length
      and entry.finding == current.finding(@period_length, vacancy, long_chunks)
      and entry.finding is some(finding)
      and entry.step is some(step)
      and @plan.decide(finding)
        == learner.Decision { verdict: entry.verdict, step, plan: entry.plan }
  }

  // A period with too few jobs, or with a slot kept empty, keeps nothing, reverses nothing and
  // begins no experiment.
  claim if result is some(entry)
      and max(current.elapsed - current.time_filled, vacancy) * 100 > current.elapsed {
    entry.plan.limit == @plan.settled()
      and entry.plan.trial is none
      and entry.verdict is none | some(:called_off)
  }

  finding = try current.finding(@period_length, vacancy, long_chunks)
  decision = @plan.decide(finding)
  Entry {
    at,
    ended: current,
    trial: @plan.trial,
    finding,
    verdict: decision.verdict,
    step: decision.step,
    plan: decision.plan,
    period_length: @period_length,
  }
}

// Returns the entry for a change by hand, which is the decision of the period that it cuts short.
pub fn Entry.overruled(
  self,
  current: Period,
  plan: Plan,
  period_length: Micros,
  at: Moment,
) -> Entry {
  claim result.ended == current and result.plan == plan and result.period_length == period_length

  // It's no evidence, and it calls off the experiment.
  claim result.finding is none and result.trial == @plan.trial
  claim result.verdict == if @plan.trial is none { none } else { :called_off }

  Entry {
    ..Entry.first(plan, period_length, at),
    ended: current,
    trial: @plan.trial,
    verdict: if @plan.trial is none { none } else { :called_off },
  }
}

// The last entry, and where its line ends.
pub type Tail { pub readonly last: Entry, end: Size }

// This holds an entry and a torn one after it, many times over.
const tail_bytes = 8192

// Fails with `exists` if there's a history already.
pub fn create(path: Path, first: Entry) { io.save_new(path, "{json.encode(first)}\n") }

// Returns how much is left without a line that a crash tore. Such a line has no end, or after a
// power cut it may have zeros in it.
fn whole_size(lines: [u8]) -> Size {
  claim result <= lines.size

  last_break = lines.find_last('\n') else return 0
  start = if lines[..last_break].find_last('\n') is some(before) { before + 1 } else { 0 }
  if lines[start..last_break].has(0) { start } else { last_break + 1 }
}

pub fn read_tail(path: Path) -> Tail {
  file = io.open(path)
  size = file.size()
  start = max(size - tail_bytes, 0)
  lines = file.read_exact(start, size - start) else fail file.error(:changed)
  whole = lines[..whole_size(lines)]
  (earlier, after_break) = whole.trim_end().cut_last('\n')
  last = json.decode_saved<Entry>(after_break else earlier) catch e {
    fail error.other("the last line of {path.display()} is damaged: {e}")
  }

  Tail { last, end: start + whole.size }
}

// Adds an entry durably, and returns the new tail. The caller has held the gate's lock since it
// read `tail`.
pub fn append(path: Path, tail: Tail, entry: Entry) -> Tail {
  require entry.number() == tail.last.number() + 1
  proved require entry.is_successor_of(tail.last)
  claim if succeeds { result.last == entry }

  // It adds the entry's line once, straight after the tail, and only succeeds once that's synced.
  claim io.Appender.add.calls.size <= 1
  claim before io.Appender.add(_, line) {
    line == "{json.encode(entry)}\n".bytes and io.Appender.cut_to(size: tail.end) returned _
  }

  claim before io.Appender.cut_to(_, size) { size == tail.end and io.Appender.add never called }
  claim before io.Appender.sync(_) { io.Appender.add returned _ }
  claim if succeeds { io.Appender.sync returned _ }

  var log = io.open_appender(path)
  log.cut_to(tail.end)
  log.add("{json.encode(entry)}\n")
  log.sync()
  Tail { last: entry, end: log.size }
}

// Visits the lines up to `tail`, which no later run changes. A damaged line is passed as none.
pub fn each_entry<E>(path: Path, tail: Tail, visit: fn(Entry?) fails E | io.Error) {
  io.open(path).into_reader(max_bytes: tail.end).each_line(line => {
    visit(json.decode_saved<Entry>(line) catch _ { none })
  })
}
