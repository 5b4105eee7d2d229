// Decides what the limit should be, from what one measuring period showed. It climbs a hill: it
// measures the limit, tries a neighbor for one period, and keeps whichever was better.
import json { Json }

// Linux can't run more processes than this.
pub const most_slots = 4_194_304

pub type Slots = Int where 1 <= it <= most_slots

// Bytes a second, for all the jobs together. Jobs report their own sizes, so it may be huge.
pub type Rate = i128 where it >= 0

pub data Bounds { min: Slots, max: Slots }

pub fn Bounds.has(self, limit: Int) -> Bool { @min <= limit <= @max }

pub table Direction | change: Int | opposite: Direction {
  more              | 1           | :fewer
  fewer             | -1          | :more
}

// What a period showed. Only a measured one is evidence about the limit.
pub type Finding = measured(Evidence) | too_few_jobs | disturbed

pub data Evidence {
  rate: Rate,
  had_queue: Bool,        // there were enough jobs to fill one more slot too
  long_chunks: Size = 0,  // these had their slots before the period began, and still have them
}

// An experiment: the limit that it began from, and the rate there in the period just before it.
pub data Trial { from: Slots, baseline: Rate }

// How many periods go by after an experiment has found the top, before the one that's measured for
// the next experiment. This keeps most of the time at the best limit.
const rest_periods = 2

// All that the learner carries from one period to the next.
pub type Plan {
  pub readonly bounds: Bounds,
  pub readonly limit: Slots,
  pub readonly trial: Trial?,
  direction: Direction,  // of the trial, or else of the next one
  rest: Size,
}
  claim @bounds.min <= @limit <= @bounds.max
  claim if @trial is some(trial) {
    @bounds.min <= trial.from <= @bounds.max and @limit == trial.from + @direction.change
  }

pub type Verdict = kept | reversed | called_off

// What the next period is for. All but the first two stay put.
pub type Step = try_more | try_fewer | rest | await_evidence | nothing_to_try

// `verdict` is on the experiment that the period ran, if it ran one.
pub data Decision { verdict: Verdict?, step: Step, plan: Plan }

pub Plan is Json
pub Decision is Json
pub Finding is Json

// Returns none if the limit is out of bounds.
pub fn Plan.starting_at(limit: Slots, bounds: Bounds) -> Plan? {
  claim (result is not none) == (bounds.min <= limit <= bounds.max)
  claim if result is some(plan) {
    plan.limit == limit and plan.bounds == bounds and plan.trial is none and plan.rest == 0
  }

  if not bounds.has(limit) { return none }
  Plan { bounds, limit, trial: none, direction: :more, rest: 0 }
}

// The limit to return to, unless the evidence says otherwise.
pub fn Plan.settled(self) -> Slots {
  claim result == if @trial is some(trial) { trial.from } else { @limit }

  @trial?.from else @limit
}

// A slot pays if it adds more than a tenth of what each of the others moves. Experiments in both
// directions ask this, so that they agree, and a disk that's no faster gets the smaller crowd.
fn extra_slot_pays(slots: Slots, rate: Rate, rate_with_extra: Rate) -> Bool {
  (rate_with_extra - rate) * 10 * slots > rate
}

fn Trial.is_better(self, limit: Slots, rate: Rate) -> Bool {
  if limit > @from {
    extra_slot_pays(@from, @baseline, rate)
  } else {
    not extra_slot_pays(limit, rate, @baseline)
  }
}

pub fn Plan.decide(self, finding: Finding) -> Decision {
  claim result.plan.bounds == @bounds
  claim @bounds.min <= result.plan.limit <= @bounds.max
  claim -1 <= result.plan.limit - @limit <= 1

  // Every experiment gets a verdict after one period, and only one that's kept moves the limit for
  // good.
  claim (result.verdict is none) == (@trial is none)
  claim result.plan.settled() == if result.verdict == :kept { @limit } else { @settled() }

  // The step says what really happens.
  claim result.plan.limit - result.plan.settled() == match result.step {
    :try_more => 1
    :try_fewer => -1
    else => 0
  }

  // Without evidence, nothing is kept, reversed, tried or learned.
  claim if finding is not :measured(_) {
    result.verdict is none | some(:called_off)
      and result.plan.trial is none
      and result.plan.direction == @direction
      and result.plan.rest == @rest
  }

  // An experiment is compared with the period just before it.
  claim if result.plan.trial is some(next) {
    finding is :measured(evidence) and next.baseline == evidence.rate and next.from == @limit
  }

  // It leaves a slot for other work, however long the long chunks go on.
  claim if result.plan.trial is not none and finding is :measured(evidence) {
    evidence.long_chunks < result.plan.limit
  }

  claim if @trial is some(trial) and finding is :measured(evidence) {
    // A larger crowd is only kept if it was faster, and no experiment that cost over a tenth is.
    (if result.verdict == :kept and @limit > trial.from { evidence.rate > trial.baseline })
      and (if result.verdict == :kept { evidence.rate * 11 >= trial.baseline * 10 })
      // One that gained over a tenth is always kept.
      and (if evidence.rate * 10 > trial.baseline * 11 { result.verdict == :kept })
  }

  // The larger crowd wins exactly when it moves over a tenth of a share more than the smaller one.
  claim if @trial is some(trial) and finding is :measured(evidence) {
    is_kept = if @limit > trial.from {
      evidence.rate * 10 * trial.from > trial.baseline * (10 * trial.from + 1)
    } else {
      trial.baseline * 10 * @limit <= evidence.rate * (10 * @limit + 1)
    }

    result.verdict == if is_kept { :kept } else { :reversed }
  }

  claim if @rest <= 2 { result.plan.rest <= 2 }

  // After a rest, evidence begins an experiment if either side can be tried. The side whose turn it
  // is comes first.
  claim if @trial is none and @rest == 0 and finding is :measured(evidence) {
    can_grow = evidence.long_chunks <= @limit < @bounds.max and evidence.had_queue
    can_shrink = @limit > max(@bounds.min, evidence.long_chunks + 1)
    (result.step is :try_more) == (can_grow and (@direction is :more or not can_shrink))
      and (result.step is :try_fewer) == (can_shrink and (@direction is :fewer or not can_grow))
  }

  // An experiment that's kept is followed by another the same way, if there can be one.
  claim if result.verdict == :kept and finding is :measured(evidence) {
    can_grow = evidence.long_chunks <= @limit < @bounds.max and evidence.had_queue
    can_shrink = @limit > max(@bounds.min, evidence.long_chunks + 1)
    (result.step is :try_more) == (can_grow and @limit > @settled())
      and (result.step is :try_fewer) == (can_shrink and @limit < @settled())
  }

  :measured(evidence) = finding else return Decision {
    verdict: if @trial is none { none } else { :called_off },
    step: :await_evidence,
    plan: Plan { ..self, limit: @settled(), trial: none },
  }

  if @trial is some(trial) { return @judge(trial, evidence) }
  if @rest > 0 {
    return Decision { verdict: none, step: :rest, plan: Plan { ..self, rest: @rest - 1 } }
  }

  if @can_try(@direction, evidence) { return @begin_trial(none, @direction, evidence) }
  if @can_try(@direction.opposite, evidence) {
    return @begin_trial(none, @direction.opposite, evidence)
  }

  Decision { verdict: none, step: :nothing_to_try, plan: self }
}

fn Plan.judge(self, trial: Trial, evidence: Evidence) -> Decision {
  proved require @trial == trial

  if not trial.is_better(@limit, evidence.rate) { return @turn_around(:reversed, trial.from) }
  if not @can_try(@direction, evidence) { return @turn_around(:kept, @limit) }
  @begin_trial(:kept, @direction, evidence)
}

// One more slot can only be measured if there's a job to fill it. A limit that the long chunks
// would fill stops all other work until one of them ends.
fn Plan.can_try(self, direction: Direction, evidence: Evidence) -> Bool {
  limit = @limit + direction.change
  @bounds.has(limit)
    and limit > evidence.long_chunks
    and (direction is :fewer or evidence.had_queue)
}

fn Plan.begin_trial(self, verdict: Verdict?, direction: Direction, evidence: Evidence) -> Decision {
  proved require @can_try(direction, evidence)

  trial = Trial { from: @limit, baseline: evidence.rate }
  Decision {
    verdict,
    step: if direction is :more { :try_more } else { :try_fewer },
    plan: Plan { ..self, limit: @limit + direction.change, trial, direction },
  }
}

fn Plan.turn_around(self, verdict: Verdict, limit: Slots) -> Decision {
  proved require @bounds.has(limit)

  plan = Plan { ..self, limit, trial: none, direction: @direction.opposite, rest: rest_periods }
  Decision { verdict, step: :rest, plan }
}

// The learner never stops looking. Whatever its state, if the bounds and the long chunks leave a
// choice, four periods of evidence with a queue begin an experiment.
pub proof fn keeps_experimenting(plan: Plan, periods: [Evidence; 4]) {
  require plan.rest <= 2  // `starting_at` and `decide` make no other plan.
  require plan.bounds.min < plan.bounds.max
  require every evidence in periods {
    evidence.had_queue
      and evidence.long_chunks <= min(plan.limit, plan.settled())
      and evidence.long_chunks + 1 < plan.bounds.max
  }

  claim {
    first = plan.decide(:measured(periods[0]))
    second = first.plan.decide(:measured(periods[1]))
    third = second.plan.decide(:measured(periods[2]))
    fourth = third.plan.decide(:measured(periods[3]))
    any decision in [first, second, third, fourth] { decision.step is :try_more | :try_fewer }
  }
}

// After an experiment that's reversed, the limit stays put for three periods of evidence. Then the
// other side is tried, if the bounds, the queue and the long chunks allow.
pub proof fn rests_and_turns_around(plan: Plan, finding: Finding, periods: [Evidence; 3]) {
  claim {
    reversal = plan.decide(finding)
    first = reversal.plan.decide(:measured(periods[0])).plan
    second = first.decide(:measured(periods[1])).plan
    third = second.decide(:measured(periods[2])).plan
    other_side = 2 * plan.settled() - plan.limit
    if reversal.verdict == :reversed {
      (every resting in [reversal.plan, first, second] { resting.limit == plan.settled() })
        and if plan.bounds.min <= other_side <= plan.bounds.max
            and periods[2].long_chunks < other_side
            and (other_side < plan.settled() or periods[2].had_queue) {
              third.limit == other_side
            }
    }
  }
}

// A steady disk can't make the limit swing to and fro. If the same two rates are compared in both
// directions, one experiment is kept and the other is reversed.
pub proof fn both_directions_agree(up: Plan, down: Plan, smaller: Evidence, larger: Evidence) {
  require up.trial == Trial { from: down.limit, baseline: smaller.rate }
  require down.trial == Trial { from: up.limit, baseline: larger.rate }

  claim (up.decide(:measured(larger)).verdict == :kept)
    == (down.decide(:measured(smaller)).verdict == :reversed)
}
