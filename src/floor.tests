const second = 1_000_000

fn Floor.arrive(edit self, job: Str) -> Bool {
  @join(job)
  @admit(job)
}

fn Floor.runners(self) -> Text { @running.map(seat => seat.job).join(" ") }

fn Floor.queue(self) -> Text { @waiting.map(waiter => waiter.job).join(" ") }

fn floor_with(limit: Slots, jobs: Str) -> Floor {
  var floor = Floor.new(1, limit, 0)
  for job in jobs.words() { _ = floor.arrive(job) }
  floor
}

test "a freed slot goes to the longest waiter, and not to the job that freed it" {
  var floor = floor_with(2, "a b c d")
  floor.finish("a", 1)
  expect not floor.arrive("a") and not floor.admit("d")
  expect floor.call_waiters() == ["c"] and floor.call_waiters().is_empty()
  expect floor.admit("c") and floor.runners() == "b c" and floor.queue() == "d a"
}

test "a lower limit lets chunks finish, and admits nobody until there's room" {
  var floor = floor_with(3, "a b c d")
  floor.begin_period(2, 1, second)
  expect floor.runners() == "a b c"
  for job in "a b c".words() {
    expect floor.call_waiters().is_empty() and not floor.admit("d")
    floor.finish(job, 1)
  }

  expect floor.admit("d")
}

test "a job that was called just before the limit came down has to wait again" {
  var floor = floor_with(2, "a b c")
  floor.finish("a", 1)
  expect floor.call_waiters() == ["c"]
  floor.begin_period(2, 1, second)
  expect not floor.admit("c")
}

test "only a chunk that began in the period counts, from when its slot was set aside" {
  var floor = floor_with(1, "a b")
  floor.begin_period(2, 1, second)
  floor.finish("a", 100)
  _ = floor.call_waiters()
  floor.advance(2 * second)
  expect floor.admit("b")
  floor.advance(5 * second)
  floor.finish("b", 7)
  expect floor.period.chunks == 1 and floor.period.bytes == 7
  expect floor.period.chunk_time == 4 * second
}

test "a chunk is long if it had its slot before the period began, and still has it" {
  var floor = floor_with(3, "a b")
  floor.advance(60 * second)
  expect floor.long_chunks() == 0

  floor.begin_period(2, 3, 60 * second)
  expect floor.arrive("c") and floor.long_chunks() == 2
  floor.finish("a", 1)
  expect floor.arrive("a") and floor.long_chunks() == 1
}

test "the wait for a late job counts, even if its chunk outlasts the period" {
  var floor = floor_with(1, "a b")
  floor.finish("a", 1)
  _ = floor.call_waiters()
  floor.advance(4 * second)
  expect floor.admit("b") and floor.period.chunk_time == 4 * second
}

test "the dead lose their slots and their places, and fill nothing" {
  var floor = floor_with(2, "a b c d")
  floor.remove_dead(job => job != "b")
  floor.advance(second)
  expect floor.runners() == "b" and floor.queue() == ""
  expect floor.period.is_disturbed and floor.period.time_filled == 0
}

test "a job that gives up waiting doesn't spoil the period" {
  var floor = floor_with(1, "a b c")
  floor.remove_dead(job => job == "b")
  expect floor.queue() == "c" and not floor.period.is_disturbed
}

test "waiters that withdraw spoil no period, and the time that a slot was kept for them counts" {
  var floor = floor_with(2, "a b c d e f")
  floor.finish("a", 1)
  expect floor.call_waiters() == ["c"]
  floor.advance(second)
  floor.withdraw(["e", "b", "c", "gone"])
  expect floor.runners() == "b" and floor.queue() == "d f" and floor.call_waiters() == ["d"]
  expect floor.period.chunks == 1 and floor.period.chunk_time == second
  expect not floor.period.is_disturbed
}

test "a waiter that doesn't come when it's called is passed over" {
  var floor = floor_with(1, "a b c")
  floor.finish("a", 1)
  expect floor.call_waiters() == ["b"]
  floor.advance(5 * second)
  expect floor.call_waiters().is_empty()
  floor.advance(5 * second + 1)
  expect floor.call_waiters() == ["c"] and floor.period.is_disturbed
  expect not floor.arrive("b") and floor.queue() == "c b"
}

test "a waiter's 5 seconds run from its first call, however many periods end" {
  var floor = floor_with(1, "a b c")
  floor.finish("a", 1)
  for number in 1..=5 {
    expect floor.call_waiters() == ["b"]
    floor.advance(number * second)
    floor.begin_period(number + 1, 1, number * second)
  }

  expect floor.call_waiters() == ["b"]
  floor.advance(5 * second + 1)
  expect floor.queue() == "c" and floor.period.is_disturbed
}

test "a waiter whose slot was taken back keeps its place if it came, and spoils no period" {
  var floor = floor_with(2, "a b c d")
  floor.finish("a", 1)
  expect floor.call_waiters() == ["c"]
  floor.begin_period(2, 1, second)
  has_come = each(false, true)
  if has_come { expect not floor.arrive("c") }
  floor.advance(60 * second)
  expect floor.queue() == if has_come { "c d" } else { "d" }
  expect not floor.period.is_disturbed
}

test "a slot is vacant from its call or the period's start, until its waiter comes" {
  var floor = floor_with(1, "a b")
  floor.advance(second)
  floor.finish("a", 1)
  _ = floor.call_waiters()
  floor.advance(3 * second)
  expect floor.vacancy() == 2 * second

  floor.begin_period(2, 1, 3 * second)
  _ = floor.call_waiters()
  floor.advance(4 * second)
  expect floor.vacancy() == second
  expect floor.admit("b") and floor.vacancy() == 0
}

test "a floor from before calls outlasted their period still opens" {
  var floor = json.decode_saved<Floor>(
    `{"period":{"number":1,"limit":1,"began":0},"waiting":[{"job":"a","is_alert":true,"called":0}]}`
  )
  floor.advance(5 * second)
  expect floor.queue() == "a"
  floor.advance(5 * second + 1)
  expect floor.queue() == ""
}

test "a waiter is told once that it has reached the front" {
  var floor = Floor.new(1, 1, 0)
  for number in 0..40 { _ = floor.arrive("{number}") }
  expect floor.alert_front().is_empty()
  floor.finish("0", 1)
  expect floor.admit("1") and floor.alert_front() == ["33"] and floor.alert_front().is_empty()
}

test "a saved floor with a chunk from the future is refused" {
  saved = json.encode(floor_with(1, "a"))
  expect json.try_decode<Floor>(saved) is not none
  expect json.try_decode<Floor>(saved.replace(`"since":0`, `"since":7483647`)) is none
}
