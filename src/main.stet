// crowd: a gate for heavy file jobs, which learns how many of them should run together.
import cli
import error
import io
import system
import ./attach
import ./gate
import ./history { Entry }
import ./learner { Bounds, Plan, Slots }
import ./show

// Lets heavy file jobs take turns, and learns how many should run together.
type Crowd =
  | init(gate: cli.File, Settings)  // make a slot folder
  | attach(gate: cli.File)  // take turns for another program, over standard input and output
  | set(gate: cli.File, Settings)  // change the limit or the settings by hand
  | status(gate: cli.File)  // show the limit, and who is running or waiting
  | history(gate: cli.File)  // list each period's evidence and decision

data Settings {
  limit: Slots?,          // how many slots there are now (at first 2)
  min: Slots?,            // the fewest slots to try (at first 1)
  max: Slots?,            // the most slots to try (at first any number)
  period: PeriodLength?,  // the shortest measuring period (at first 10s)
}

type PeriodLength = Duration where 1ms <= it <= 8760h, "has to be from 1ms to a year"

Crowd is cli.Cli
Settings is cli.Cli { period as "--period DURATION" }

const default_limit = 2
const default_period = 10s

// Returns the plan that the options ask for. Where they give no limit, it's the nearest to `limit`
// that the bounds allow.
fn Settings.plan(self, limit: Slots, bounds: Bounds) -> Plan {
  (min, max) = (@min else bounds.min, @max else bounds.max)
  if min > max { fail error.other("--min ({min}) is above --max ({max})") }
  Plan.starting_at(@limit else limit.clamp(min, max), Bounds { min, max })
    else fail error.other("--limit has to be from --min ({min}) to --max ({max})")
}

fn init(folder: Path, settings: Settings) -> u8 {
  plan = settings.plan(default_limit, Bounds { min: 1, max: learner.most_slots })
  length = settings.period else default_period
  gate.create(folder, Entry.first(plan, length.micros(), Clock.now()))
  0
}

fn set(slots: gate.Gate, settings: Settings) -> u8 {
  var turn = slots.take_turn()
  last = turn.last()
  plan = settings.plan(last.plan.settled(), last.plan.bounds)
  turn.overrule(plan, settings.period?.micros() else last.period_length)
  turn.commit()
  0
}

// The turn isn't committed, and it ends before anything is printed to a reader that may be slow.
fn status_text(slots: gate.Gate) -> Text {
  turn = slots.take_turn()
  waiting = turn.floor.waiting.map(waiter => waiter.job)
  show.status(turn.last(), turn.floor, waiting.filter(job => not slots.tickets().is_dead(job)))
}

fn print_status(slots: gate.Gate) -> u8 {
  io.with_stdout(add => add(status_text(slots)))
  0
}

fn print_history(slots: gate.Gate) -> u8 {
  tail = slots.read_tail()
  var damaged = 0
  io.with_stdout(add => {
    add(show.history_heading())
    history.each_entry(slots.history_file(), tail, line => match line {
      some(entry) => add(show.history_row(entry))
      none => {
        damaged += 1
        add("(a damaged line)\n")
      }
    })
  })

  if damaged > 0 {
    fail error.other("the history has {damaged.with_noun("damaged line", "damaged lines")}")
  }

  0
}

fn dispatch(request: Crowd) -> u8 {
  match request {
    :init(folder, settings) => init(folder.path(), settings)
    :attach(folder) => attach.serve(gate.open(folder.path()))
    :set(folder, settings) => set(gate.open(folder.path()), settings)
    :status(folder) => print_status(gate.open(folder.path()))
    :history(folder) => print_history(gate.open(folder.path()))
  }
}

fn main() -> u8 {
  request = cli.read<Crowd>("crowd") catch e { return cli.report(e) }
  dispatch(request) catch e { io.report(1, "crowd: {e}") }
}
