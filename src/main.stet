// crowd: a gate for heavy file jobs, which learns how many of them should run together.
import cli
import error
import io
import settings
import sockets
import system
import tasks
import unix
import ./attach
import ./command
import ./copying
import ./crew
import ./floor
import ./gate
import ./history { Entry }
import ./learner { Bounds, Plan, Slots }
import ./partial
import ./show
import ./staging
import ./suspension

// Slots are only given out in a turn, which goes by the history's limit.
claim never uses floor.Floor.admit except [gate.Turn.request_slot]

// Only a report or a change by hand adds to the history.
claim never uses gate.Turn.end_period except [gate.Turn.report, gate.Turn.overrule]
claim never uses history.append except [gate.Turn.end_period]
claim never uses io.open_appender except [history.append]

// Nobody takes the lock without putting off Ctrl-Z.
claim never uses io.lock except [gate.Gate.try_lock]

// `stage` has no other way to stop than after stepping aside.
claim never uses crew.stop except [crew.obey_ctrl_z]
claim never uses ProcessControl.signal except [crew.stop, suspension.Alone.end_deferral]

// `stage` only writes a copy as part of a chunk, and only a job copies a chunk.
claim never uses partial.Partial.copy_more except [staging.Stager.copy_chunk]
claim never uses staging.Stager.copy_chunk except [staging.work]

// Lets heavy file jobs take turns, and learns how many should run together.
type Crowd =
  | init(gate: cli.File, Settings)  // make a slot folder
  // copy files into a folder, a chunk at a time
  | copy_files(gate: cli.File, files: Files, CopyOptions)
  // copy a folder's tree, apart from the files that are there already
  | stage(gate: cli.File, source: cli.File, StageOptions)
  | run(gate: cli.File, command: Words, RunOptions)  // run a command as one chunk
  | attach(gate: cli.File)  // take turns for another program, over standard input and output
  | set(gate: cli.File, Settings)  // change the limit or the settings by hand
  | status(gate: cli.File)  // show the limit, and who is running or waiting
  | history(gate: cli.File)  // list each period's evidence and decision

data Settings {
  limit: Slots?,          // how many slots there are now (at first 2)
  min: Slots?,            // the fewest slots to try (at first 1)
  max: Slots?,            // the most slots to try (at first any number)
  period: PeriodLength?,  // the shortest measuring period (at first 10s)
}

type PeriodLength = Duration where 1ms <= it <= 8760h, "has to be from 1ms to a year"

data CopyOptions {
  to: cli.File,       // the folder to copy into
  chunk: ByteCount?,  // how much to copy in each turn (64M unless given)
} where chunk?.count != 0, "--chunk can't be 0"

data StageOptions {
  to: cli.File,         // the folder that gets the tree, which is made if it's missing
  jobs: JobCount = 32,  // how many jobs to work as, at most
  chunk: ByteCount?,    // the most to copy in each turn (64M unless given)
} where chunk?.count != 0, "--chunk can't be 0"

data RunOptions {
  bytes: ByteCount?,   // how much the command moves, such as 64M
  size_of: cli.File?,  // or a file or folder that has that size when it ends
} where (bytes is none) != (size_of is none), "give either --bytes or --size-of"

type JobCount = Int where 1 <= it <= 256
type Files = List<cli.File> where it.size > 0
type Words = List<Text> where it.size > 0

type ByteCount { count: Size }

ByteCount is Shown {
  fn text(self) -> Text { "{@count}" }
}

ByteCount is FromText {
  misfit = "has to be a size, such as 4096 or 64M"

  fn read(text: Str) -> ByteCount? {
    ByteCount { count: try Size.of(try settings.SizeBase.binary.parse_size(text)) }
  }
}

Crowd is cli.Cli { copy_files as "copy" }
CopyOptions is cli.Cli { to as "--to FOLDER", chunk as "--chunk SIZE" }
StageOptions is cli.Cli { to as "--to DEST", chunk as "--chunk SIZE" }
RunOptions is cli.Cli { bytes as "--bytes SIZE", size_of as "--size-of PATH" }
Settings is cli.Cli { period as "--period DURATION" }

const default_chunk_bytes = 64 << 20
const default_limit = 2
const default_period = 10s

// Returns the plan that the options ask for. Where they give no limit, it's the nearest to `limit`
// that the bounds allow.
fn Settings.plan(self, limit: Slots, bounds: Bounds) -> Plan {
  (min, max) = (@min else bounds.min, @max else bounds.max)
  if min > max { fail error.other("--min ({min}) is above --max ({max})") }
  Plan.starting_at(@limit else limit.clamp(min, max), Bounds { min, max })
    else fail error.other("--limit has to be from --min ({min}) to --max ({max})")
}

fn init(folder: Path, options: Settings) -> u8 {
  plan = options.plan(default_limit, Bounds { min: 1, max: learner.most_slots })
  length = options.period else default_period
  gate.create(folder, Entry.first(plan, length.micros(), Clock.now()))
  0
}

// Runs work that has something to clean up. A signal cancels it, and then ends the program.
fn until_signal<E: Shown>(failure_code: u8, work: fn() -> u8 fails E) -> u8 {
  (code, received) = sockets.until_signal([:int, :term, :hup], command.grace * 2, () => {
    work() catch e {
      if tasks.is_canceled() { failure_code } else { io.report(failure_code, "crowd: {e}") }
    }
  })

  if received is some(signal) { Signals.exit_with_signal(signal) }
  code
}

fn copy_files(folder: Path, files: Files, options: CopyOptions) -> u8 {
  sources = files.map(file => copying.Source {
    path: file.path(),
    name: file.text().cut_last('/').1 else file.text(),
  })

  chunk_bytes = options.chunk?.count else default_chunk_bytes
  until_signal(
    1,
    () => copying.copy_all(gate.open(folder), sources, options.to.path(), chunk_bytes),
  )
}

fn stage(folder: Path, source: Path, options: StageOptions) -> u8 {
  chunk_bytes = options.chunk?.count else default_chunk_bytes
  until_signal(1, () => {
    tally = staging.stage(gate.open(folder), source, options.to.path(), options.jobs, chunk_bytes)
    io.write_stdout(show.staged(tally))
    if tally.failed == 0 { 0 } else { 1 }
  })
}

fn run(folder: Path, words: Words, options: RunOptions) -> u8 {
  amount: command.Amount = match options.size_of {
    some(file) => :size_of(file.path())
    none => :bytes(options.bytes?.count else panic("one of the two options is given"))
  }

  until_signal(
    command.gate_failed,
    () => command.run(gate.open(folder), words[0], words[1..], amount),
  )
}

fn set(slots: gate.Gate, options: Settings) -> u8 {
  claim before gate.Turn.commit(_) { gate.Turn.overrule returned _ }

  var turn = slots.take_turn()
  last = turn.last()
  plan = options.plan(last.plan.settled(), last.plan.bounds)
  turn.overrule(plan, options.period?.micros() else last.period_length)
  turn.commit()
  0
}

// The turn isn't committed, and it ends before anything is printed to a reader that may be slow.
fn status_text(slots: gate.Gate) -> Text {
  turn = slots.take_turn()
  waiting = turn.floor.waiting.map(waiter => waiter.job)
  show.status(turn.last(), turn.floor, waiting.filter(job => not slots.tickets().is_dead(job)))
}

fn print_status(slots: gate.Gate) -> u8 {
  io.with_stdout(add => add(status_text(slots)))
  0
}

fn print_history(slots: gate.Gate) -> u8 {
  tail = slots.read_tail()
  var damaged = 0
  io.with_stdout(add => {
    add(show.history_heading())
    history.each_entry(slots.history_file(), tail, line => match line {
      some(entry) => add(show.history_row(entry))
      none => {
        damaged += 1
        add("(a damaged line)\n")
      }
    })
  })

  if damaged > 0 {
    fail error.other("the history has {damaged.with_noun("damaged line", "damaged lines")}")
  }

  0
}

fn dispatch(request: Crowd) -> u8 {
  match request {
    :init(folder, options) => init(folder.path(), options)
    :copy_files(folder, files, options) => copy_files(folder.path(), files, options)
    :stage(folder, source, options) => stage(folder.path(), source.path(), options)
    :run(folder, words, options) => run(folder.path(), words, options)
    :attach(folder) => attach.serve(gate.open(folder.path()))
    :set(folder, options) => set(gate.open(folder.path()), options)
    :status(folder) => print_status(gate.open(folder.path()))
    :history(folder) => print_history(gate.open(folder.path()))
  }
}

fn needs_dashes() -> cli.Error {
  cli.invalid("crowd", "put -- before the command, and run's own options before that")
}

// Up to a --, the parser takes options from anywhere on the line, even from the command to run.
fn read_request() -> Crowd {
  request = cli.read<Crowd>("crowd", prints_help: false) catch e {
    is_in_command = e.command == "run" and e.operand_count > 1
    fail if is_in_command and e.reason is :help | :unknown_option { needs_dashes() } else { e }
  }

  if request is :run(_, words, _) {
    typed: List<Text> = Env.args().last_items(words.size).map(word => "{word}")
    if typed != words { fail needs_dashes() }
  }

  request
}

fn main() -> u8 {
  request = read_request() catch e { return cli.report(e) }
  dispatch(request) catch e { io.report(1, "crowd: {e}") }
}
