import system { FakeDisk }
import ./learner { Bounds }

with Fs, Disk, FileInfo, FileControl = FakeDisk.new()

fn first_entry() -> Entry {
  plan = Plan.starting_at(2, Bounds { min: 1, max: 9 }) else panic("2 is within the bounds")
  Entry.first(plan, 10, Moment.epoch())
}

fn add_idle_period() {
  tail = read_tail("history")
  var idle = Period.new(tail.last.number() + 1, 2, 0)
  idle.advance(10, 0)
  entry = tail.last.next(idle, 0, 0, Moment.epoch()) else panic("the period is over")
  expect append("history", tail, entry) == read_tail("history")
}

fn numbers() -> List<Int?> {
  var found = List<Int?>()
  each_entry("history", read_tail("history"), entry => found.push(entry.map(it => it.number())))
  found
}

test "a long history is read from its end" {
  create("history", first_entry())
  for _ in 0..100 { add_idle_period() }
  expect read_tail("history").last.number() == 100 and numbers().size == 101
}

test "a torn line is no decision, and the next one takes its place" {
  create("history", first_entry())
  torn = each("\{\"at\":", "\0\0\0", "\0\0\0:10}\n")
  Fs.files["history"].extend(torn)
  expect numbers() == [0]
  add_idle_period()
  expect numbers() == [0, 1]
}

test "a damaged last line is refused, and an earlier one is pointed out" {
  create("history", first_entry())
  whole = copy Fs.files["history"]
  Fs.files["history"].extend("nonsense\n")
  expect read_tail("history") fails error.Error { .. }

  Fs.files["history"].extend(whole)
  expect numbers() == [0, none, 0]
}
