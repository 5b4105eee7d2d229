const second = 1_000_000

// A period of two slots, with four chunks that each moved 500 bytes in a second.
fn reported() -> Period {
  var period = Period.new(1, 2, 0)
  for _ in 0..4 { period.add(Report { bytes: 500, time: second }) }
  period
}

test "a full period measures all the slots together" {
  var period = reported()
  jobs = each(2, 3)
  period.advance(10 * second - 1, jobs)
  expect period.finding(10 * second, 0, 0) is none

  period.advance(10 * second, jobs)
  expect period.finding(10 * second, 0, 0)
    == :measured(Evidence { rate: 1000, had_queue: jobs == 3 })
}

test "a period that's short of jobs for over 1% of its time isn't evidence" {
  gap = each(100_000, 100_001)
  var period = reported()
  period.advance(gap, 1)
  period.advance(10 * second, 9)
  expect (period.finding(10 * second, 0, 0) == :too_few_jobs) == (gap == 100_001)
}

test "a period with a lost job isn't evidence" {
  var period = reported()
  period.disturb()
  period.advance(10 * second, 9)
  expect period.finding(10 * second, 0, 0) == :disturbed
}

test "a period that ends with a slot kept empty for over 1% of it isn't evidence" {
  var period = reported()
  period.advance(20 * second, 9)
  expect period.finding(second, 200_000, 0) is some(:measured(_))
  expect period.finding(second, 200_001, 0) == :disturbed

  period.advance(30 * second, 1)
  expect period.finding(second, each(1, 10 * second), 0) == :too_few_jobs
}

test "a short period waits for a hand-over that may be an ordinary one" {
  var period = reported()
  period.advance(second, 9)
  expect period.finding(second, 10_000, 0) is some(:measured(_))
  expect period.finding(second, each(10_001, 100_000), 0) is none
  expect period.finding(second, 100_001, 0) == :disturbed
}

test "a period waits for enough chunks, unless it can't be evidence anyway" {
  var period = Period.new(1, 2, 0)
  for _ in 0..3 { period.add(Report { bytes: 500, time: 60 * second }) }
  period.advance(120 * second, 2)
  expect period.finding(10 * second, 0, 0) is none

  period.advance(130 * second, 1)
  expect period.finding(10 * second, 0, 0) == :too_few_jobs
}

test "the largest reports don't overflow" {
  var period = Period.new(1, learner.most_slots, 0)
  for _ in 0..2 * learner.most_slots { period.add(Report { bytes: 1 << 56, time: 1 }) }
  period.advance(second, learner.most_slots)
  expect period.finding(second, 0, 0) is some(:measured(evidence))
    and evidence.rate == (i128(1) << 78) * second
}
