import sockets { FakeSignals }
import system { FakeDisk }
import unix { FakeProcess }
import ./learner { Bounds }

with Fs, Disk, FileInfo, FileControl = FakeDisk.new()
with Process, ProcessControl = FakeProcess.new()
with Signals = FakeSignals.new()

fn plan_at(limit: learner.Slots) -> Plan {
  Plan.starting_at(limit, Bounds { min: 1, max: 9 }) else panic("the limit is within the bounds")
}

fn new_gate(limit: learner.Slots) -> Gate {
  create("g", Entry.first(plan_at(limit), 10, Moment.epoch()))
  open("g")
}

fn Gate.decide(self) {
  var turn = @take_turn()
  turn.overrule(plan_at(2), 10)
  turn.commit()
}

// Leaves what a job does if it's killed between writing its decision and syncing it.
fn Gate.die_deciding(self, limit: learner.Slots) {
  turn = @take_turn()
  entry = turn.last().overruled(turn.floor.period, plan_at(limit), 10, Moment.epoch())
  var log = io.open_appender(@history_file())
  log.add("{json.encode(entry)}\n")
}

fn Gate.numbers(self) -> List<Int?> {
  var found = List<Int?>()
  history.each_entry(
    @history_file(),
    @read_tail(),
    entry => found.push(entry.map(it => it.number())),
  )
  found
}

test "the decision of a job that was killed survives a power cut, once another has gone by it" {
  gate = new_gate(2)
  if each(false, true) { gate.take_turn().commit() }
  gate.die_deciding(5)
  gate.take_turn().commit()
  Disk.restart(0)
  expect gate.take_turn().floor.period.limit == 5
}

test "a power cut leaves each period its decision, even just after a decider was killed" {
  gate = new_gate(2)
  for _ in 0..each(0..4) { gate.decide() }
  gate.die_deciding(5)
  Disk.power_loss_after = each(0..5)
  gate.decide() catch _ {}
  Disk.restart(each(0..100))

  gate.decide()
  numbers = gate.numbers()
  expect numbers == List.filled_by(numbers.size, number => some(number))
}

test "a waiter that died behind those who withdraw isn't called, and spoils no period" {
  for _ in 0..2 { Exec.open_stream.answer_next(:failed(:missing)) }  // No waiter has a bell.
  gate = new_gate(1)
  var turn = gate.take_turn()
  tickets = List.filled_by(6, _ => gate.tickets().issue())
  jobs: List<Text> = tickets.map(ticket => ticket.job)
  for job in jobs { _ = turn.request_slot(job) }
  turn.floor.finish(jobs[0], 1)
  turn.commit()
  tickets[4].discard()

  turn = gate.take_turn()
  turn.withdraw(jobs[1..4])
  turn.commit()
  turn = gate.take_turn()
  expect turn.request_slot(jobs[5]) and not turn.floor.period.is_disturbed
}
