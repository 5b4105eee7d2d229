// Puts the gate's records into words.
import printf
import time
import ./floor { Floor }
import ./history { Entry }
import ./learner { Bounds, Finding, Plan, Rate, Step, Verdict }
import ./period { Micros, Period }
import ./survey { Tally }
import ./tickets

fn rate_text(rate: Rate) -> Text {
  bytes = Int.of(rate) else return "{rate} B/s"
  "{printf.format_size(bytes, :binary)}/s"
}

fn seconds_text(length: Micros) -> Text { "{(F64(length) / 1e6).to_fixed(1)}s" }

// Rounds down, so that a period that fell short never shows as 99%.
fn filled_text(measured: Period) -> Text {
  if measured.elapsed == 0 { return "-" }
  "{measured.time_filled * 100 / measured.elapsed}%"
}

fn change_text(baseline: Rate, rate: Rate) -> Text {
  if baseline == 0 { return rate_text(rate) }
  percent = F64(rate - baseline) / F64(baseline) * 100.0
  "{if rate >= baseline { "+" } else { "" }}{percent.to_fixed(1)}%"
}

fn settings_text(entry: Entry) -> Text {
  Bounds { min, max } = entry.plan.bounds
  range = if max == learner.most_slots { "at least {min}" } else { "{min} to {max}" }
  "{range}, in periods of {Duration.from_ms(entry.period_length / 1000)}"
}

table verdict_word(verdict: Verdict) -> Str {
  :kept       => "kept"
  :reversed   => "reversed"
  :called_off => "called off"
}

// Says how the period's experiment came out, and on what evidence.
fn experiment_text(entry: Entry) -> Text? {
  trial = try entry.trial
  outcome = "{verdict_word(try entry.verdict)} {trial.from}->{try entry.ended?.limit}"
  some(:measured(evidence)) = entry.finding else return outcome
  "{outcome} ({change_text(trial.baseline, evidence.rate)} on {rate_text(trial.baseline)})"
}

fn step_text(entry: Entry) -> Text {
  limit = entry.plan.limit
  match entry.step {
    none => "set to {limit} ({settings_text(entry)})"
    some(:try_more) => "try one more: {limit}"
    some(:try_fewer) => "try one fewer: {limit}"
    some(:rest | :await_evidence) => "stay at {limit}"
    some(:nothing_to_try) => "stay at {limit}, with nothing to try"
  }
}

fn finding_text(finding: Finding?) -> Text {
  match finding {
    some(:measured(evidence)) => rate_text(evidence.rate)
    some(:too_few_jobs) => "too few jobs"
    some(:disturbed) => "job lost"
    none => "cut short"
  }
}

// The columns have fixed widths, so that a history of any length can be printed as it's read.
const widths = [6, 20, 5, 7, 6, 6, 12]

fn row(cells: [Text; 7], decision: Str) -> Text {
  var line = ""
  for at, cell in cells { line.add("{cell.pad_start(widths[at])}  ") }
  "{line}{decision}\n"
}

pub fn history_heading() -> Text {
  row(["PERIOD", "ENDED", "SLOTS", "LENGTH", "FILLED", "CHUNKS", "THROUGHPUT"], "DECISION")
}

pub fn history_row(entry: Entry) -> Text {
  at = time.format(Moment.from_seconds(entry.at.seconds())).replace(".000Z", "Z")
  ended = entry.ended else return row(["-", at, "-", "-", "-", "-", "-"], step_text(entry))
  experiment = if experiment_text(entry) is some(text) { "{text}; " } else { "" }
  row(
    [
      "{ended.number}",
      at,
      "{ended.limit}",
      seconds_text(ended.elapsed),
      filled_text(ended),
      "{ended.chunks}",
      finding_text(entry.finding),
    ],
    experiment + step_text(entry),
  )
}

fn process_ids(jobs: [Text]) -> Text {
  if jobs.is_empty() { return "0" }
  "{jobs.size} (pid {jobs.map(job => tickets.process_id(job)).join(", ")})"
}

// The back of the floor's queue may have dead jobs in it, so `waiting` has the live ones.
pub fn status(last: Entry, current: Floor, waiting: [Text]) -> Text {
  open = current.period
  experiment = match last.plan.trial {
    some(trial) => "{open.limit} slots, against {rate_text(trial.baseline)} with {trial.from}"
    none => "none"
  }

  """
    limit:      {open.limit} ({settings_text(last)})
    experiment: {experiment}
    running:    {process_ids(current.running.map(seat => seat.job))}
    waiting:    {process_ids(waiting)}
    period:     {open.number}, open for {seconds_text(open.elapsed)}, {filled_text(open)} filled, {open.chunks.with_noun("chunk", "chunks")}

    """
}

pub fn staged(tally: Tally) -> Text {
  "copied {tally.copied} ({tally.bytes} bytes), unchanged {tally.unchanged}, "
    + "skipped {tally.skipped}, failed {tally.failed}\n"
}
