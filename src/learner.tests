fn plan_at(limit: Slots, min: Slots = 1, max: Slots = most_slots) -> Plan {
  Plan.starting_at(limit, Bounds { min, max }) else panic("the limit is within its bounds")
}

fn busy(rate: Rate) -> Finding { :measured(Evidence { rate, had_queue: true }) }

// A disk that gains 100 with each job up to `best`, and loses 1 with each after that.
fn peaked(best: Int, limit: Int) -> Rate {
  if limit <= best { 100 * limit } else { 100 * best - (limit - best) }
}

// Returns the limit that each period ends with.
fn limits(edit plan: Plan, periods: Int, disk: fn(Int) -> Rate) -> List<Int> {
  var seen = List<Int>()
  for _ in 0..periods {
    plan = plan.decide(busy(disk(plan.limit))).plan
    seen.push(plan.limit)
  }

  seen
}

test "it climbs to the top, and then tries each side in turn" {
  var plan = plan_at(1)
  expect limits(edit plan, 13, limit => peaked(3, limit)) == [2, 3, 4, 3, 3, 3, 2, 3, 3, 3, 4, 3, 3]
}

type Crowd = Int where 1 <= it <= 40

test "it finds the best limit from anywhere, and follows it when it moves" (
  start: Crowd,
  first: Crowd,
  second: Crowd,
) {
  var plan = plan_at(start)
  for best in [first, second] {
    _ = limits(edit plan, 60, limit => peaked(best, limit))
    expect plan.settled() == best
    expect limits(edit plan, 20, limit => peaked(best, limit)).count(limit => limit == best) >= 15
  }
}

test "a disk that's no faster with a crowd gets the fewest slots allowed" {
  var plan = plan_at(9, min: 2)
  rate: Rate = each(0, 500)
  _ = limits(edit plan, 30, _ => rate)
  expect plan.settled() == 2
}

test "a slot has to add more than a tenth of a share, in either direction" {
  up = plan_at(4).decide(busy(4000)).plan
  expect up.decide(busy(4100)).verdict == :reversed
  expect up.decide(busy(4101)).verdict == :kept

  top = plan_at(5, max: 5)
  expect top.decide(busy(4100)).plan.decide(busy(4000)).verdict == :kept
  expect top.decide(busy(4101)).plan.decide(busy(4000)).verdict == :reversed
}

test "with nobody queueing, it only tries fewer" {
  quiet = Finding.measured(Evidence { rate: 100, had_queue: false })
  expect plan_at(3).decide(quiet).step == :try_fewer
  expect plan_at(1).decide(quiet).step == :nothing_to_try
}

test "where long chunks would fill one slot fewer, it tries one more" {
  beside_two = Finding.measured(Evidence { rate: 100, had_queue: true, long_chunks: 2 })
  var plan = plan_at(3)
  expect limits(edit plan, 4, limit => peaked(3, limit)) == [4, 3, 3, 3]
  expect plan.decide(busy(100)).step == :try_fewer and plan.decide(beside_two).step == :try_more
}

test "an experiment without evidence is called off, and tried again later" {
  trying = plan_at(3).decide(busy(100)).plan
  decision = trying.decide(each(:too_few_jobs, :disturbed))
  expect decision == Decision { verdict: :called_off, step: :await_evidence, plan: plan_at(3) }
  expect decision.plan.decide(busy(100)).step == :try_more
}
