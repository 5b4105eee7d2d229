// These tests run the real main on a simulated machine.
import exec { Script }
import file_details
import json
import tasks
import unix
import server/scenarios {
  CommandResult, HostProcess, becomes_true, check_concurrent, read_file, run_command, start_command,
  wait, write_file,
}
import ./period

// Runs a test's commands on a machine that has the gate g, made with these options.
fn with_gate(options: Str, scene: fn()) {
  scenarios.run(main, autostart: false, () => {
    expect run_command("init g {options}") == CommandResult {}
    scene()
  })
}

fn failure(message: Str) -> CommandResult {
  CommandResult { exit_code: 1, stderr: "crowd: {message}\n" }
}

// The rows of the history, without their dates and with one space between words.
fn history_rows() -> List<Text> {
  printed = run_command("history g")
  expect printed.exit_code == 0
  printed.stdout.lines()[1..]
    .map(line => line.words().filter(word => not word.ends_with("Z")).join(" "))
}

test "a new gate's history has its settings" with scenarios {
  with_gate("--min 3 --max 8 --period 1m", () => {
    [heading, row] = run_command("history g").stdout.lines() else panic("there's one entry")
    expect heading.find_bytes("DECISION") == row.find_bytes("set to")
    expect history_rows() == ["- - - - - - set to 3 (3 to 8, in periods of 60s)"]
  })
}

test "mistakes in making or naming a gate are refused" with scenarios {
  with_gate("", () => {
    expect run_command("init g") == failure(`"g" is a gate already`)
    expect run_command("init h --min 3 --max 2") == failure("--min (3) is above --max (2)")
    expect run_command("init h --limit 3 --max 2")
      == failure("--limit has to be from --min (1) to --max (2)")
    expect run_command("init h --limit 0").exit_code == 2
    expect run_command("init h --period 0s").exit_code == 2
    expect run_command("history h") == failure("\"h\" isn't a gate: make one with `crowd init`")
  })
}

// Sends a line to an attached job, and gives it a moment to act.
fn say(process: HostProcess, line: Str) {
  process.type_text("{line}\n")
  wait(100ms)
}

fn start_job() -> HostProcess {
  process = start_command("attach g")
  say(process, "enter")
  process
}

// How many slots the job has been given so far.
fn turns(process: HostProcess) -> Int { process.stdout().count("go") }

test "jobs take turns, in the order that they came" with scenarios {
  with_gate("--limit 1", () => {
    (a, b, c) = (start_job(), start_job(), start_job())
    expect [a, b, c].map(turns) == [1, 0, 0]
    say(a, "next 5")
    expect [a, b, c].map(turns) == [1, 1, 0]
    say(b, "done 5")
    expect [a, b, c].map(turns) == [1, 1, 1] and b.stdout() == "go\nok\n"
    c.close_input()
    wait(100ms)
    expect turns(a) == 2 and c.exit_code() == 0
  })
}

test "a killed job's slot goes to the next one that's alive" with scenarios {
  with_gate("--limit 1", () => {
    (a, b, c) = (start_job(), start_job(), start_job())
    wait(1m)
    expect turns(b) == 0
    for victim in [b, a] { victim.signal(:kill) }
    expect becomes_true(1.1s, () => turns(c) == 1)
  })
}

test "a waiter that has moved up to be first notices a dead job within half a second"
    with scenarios {
  with_gate("--limit 1", () => {
    (a, b, c, d) = (start_job(), start_job(), start_job(), start_job())
    wait(50ms * each(0..20))
    say(a, "done 1")
    b.type_text("done 1\n")
    expect becomes_true(100ms, () => turns(c) == 1)
    c.signal(:kill)
    wait(520ms)
    expect turns(d) == 1
  })
}

test "however long the queue is, each slot that's freed goes to the next in line" with scenarios {
  set_time_limit(120s)
  (slots, waiters) = (each(1, 34), each(32, 33, 40))
  with_gate("--min {slots} --max {slots}", () => {
    jobs = List.filled_by(slots + waiters, _ => start_job())
    wait(2s)
    var expected = List.filled_by(jobs.size, at => if at < slots { 1 } else { 0 })
    for chunk in 0..jobs.size + 3 {
      say(jobs[chunk % jobs.size], "next 1")
      wait(200ms)
      expected[(chunk + slots) % jobs.size] += 1
      expect jobs.map(turns) == expected
    }
  })
}

test "a waiter that has come from far back notices a dead job within half a second" with scenarios {
  set_time_limit(120s)
  with_gate("--max 1", () => {
    jobs = List.filled_by(36, _ => start_job())
    wait(100ms * each(0..8))
    for process in jobs[..34] { say(process, "done 1") }
    expect turns(jobs[34]) == 1
    jobs[34].signal(:kill)
    wait(520ms)
    expect turns(jobs[35]) == 1
  })
}

test "a waiter that can't have an inotify watch still comes at once" with scenarios {
  with_gate("--limit 1", () => {
    scenarios.main_host().edit_disk(disk => { disk.max_watches = 0 })
    (a, b) = (start_job(), start_job())
    a.type_text("done 1\n")
    wait(20ms)
    expect turns(b) == 1
  })
}

test "with the front of the queue suspended, a waiter far back notices a dead job" with scenarios {
  set_time_limit(120s)
  with_gate("--limit 1", () => {
    holder = start_job()
    for _ in 0..each(1, 33) { _ = start_suspended_job() }
    _ = start_job()
    holder.signal(:kill)
    wait(2s)

    // `status` would notice by itself, so this reads what the waiter saved.
    saved = read_file("g/floor.json") else panic("the jobs have saved the floor")
    expect json.decode<floor.Floor>(saved).running.is_empty()
  })
}

test "a floor that's damaged under a running job lets nobody in" with scenarios {
  with_gate("--limit 1", () => {
    a = start_job()
    write_file("g/floor.json", "")
    refused = run_command("attach g", input: "enter\n")
    expect refused.stdout == "" and refused.stderr.contains("damaged while jobs were using it")

    a.signal(:kill)
    expect run_command("attach g", input: "enter\n") == CommandResult { stdout: "go\n" }
  })
}

test "a decision clears away the tickets of the dead, and only those" with scenarios {
  with_gate("--limit 1", () => {
    jobs = List.filled_by(4, _ => start_job())
    for victim in jobs[2..] { victim.signal(:kill) }
    expect run_command("set g") == CommandResult {}
    expect scenarios.main_host().run_function(() => io.list_names("g/jobs")).size == 2
    expect status_has("running:    1") and status_has("waiting:    1")
  })
}

test "a request that's out of turn ends the job" with scenarios {
  with_gate("", () => {
    expect run_command("attach g", input: "done 1\n") == failure("expected `enter`")
    expect run_command("attach g", input: "enter\nenter\n")
      == CommandResult { ..failure("expected `next BYTES` or `done BYTES`"), stdout: "go\n" }
  })
}

fn status_has(text: Str) -> Bool { run_command("status g").stdout.contains(text) }

test "the status counts only the living" with scenarios {
  with_gate("--limit 1 --max 4", () => {
    expect run_command("status g").stdout == """
      limit:      1 (1 to 4, in periods of 10s)
      experiment: none
      running:    0
      waiting:    0
      period:     1, open for 0.0s, - filled, 0 chunks

      """

    jobs = List.filled_by(5, _ => start_job())
    jobs[4].signal(:kill)
    expect status_has("running:    1 (pid ") and status_has("waiting:    3 (pid ")
  })
}

test "a lower limit interrupts nobody, and a higher one lets waiters in at once" with scenarios {
  with_gate("--limit 3", () => {
    running = List.filled_by(3, _ => start_job())
    expect run_command("set g --limit 1") == CommandResult {}
    (first, second) = (start_job(), start_job())
    expect status_has("running:    3")
    for process in running {
      wait(1s)
      expect turns(first) == 0
      say(process, "done 1")
      expect process.stdout() == "go\nok\n"
    }

    expect turns(first) == 1 and turns(second) == 0
    expect run_command("set g --min 2") == CommandResult {}
    expect becomes_true(100ms, () => turns(second) == 1)
    expect history_rows()[2].ends_with("cut short set to 2 (at least 2, in periods of 10s)")
  })
}

test "set changes the length of a period, and a later one keeps it" with scenarios {
  with_gate("", () => {
    for options in ["--period 3s", "--limit 4"] {
      expect run_command("set g {options}") == CommandResult {}
      expect status_has("in periods of 3s")
    }
  })
}

test "two changes at once are both made" with scenarios {
  with_gate("", () => check_concurrent("set g --min 3", "set g --max 7", reads: ["status g"]))
}

test "a command waits for its slot, and its report ends a period" with scenarios {
  with_gate("--limit 1 --period 1s", () => {
    Exec.register("cp", Script { steps: [:sleep(1s)] })
    write_file("part", "x".repeat(2048))
    first = start_command("run g --bytes 2K -- cp -a x y")
    second = start_command("run g --size-of part cp")
    wait(1.5s)
    expect [first, second].count(process => process.exit_code() is none) == 1
    expect first.wait_for_exit(1s) == 0 and second.wait_for_exit(1s) == 0
    expect history_rows()[1] == "1 1 2.0s 100% 2 2.0 KiB/s stay at 1, with nothing to try"
  })
}

test "run ends with its command's code, or with one that says why it didn't run" with scenarios {
  with_gate("--limit 1", () => {
    Exec.only_scripts = true
    Exec.register("broken", Script { code: 3 })
    Exec.register("fine", Script {})
    expect run_command("run g --bytes 1 broken") == CommandResult { exit_code: 3 }
    expect run_command("run g --bytes 1 absent").exit_code == 127
    expect run_command("run h --bytes 1 fine").exit_code == 125
    for options in ["", "--bytes 1 --size-of f", "--bytes=-1", "--bytes lots"] {
      expect run_command("run g {options} fine").exit_code == 2
    }

    unreported = run_command("run g --size-of absent fine")
    expect unreported.exit_code == 0 and unreported.stderr.contains("wasn't told about this chunk")
    expect status_has("running:    0") and status_has(" 0 chunks")
  })
}

test "run doesn't take its command's arguments for its own" with scenarios {
  with_gate("", () => {
    Exec.register("tool", Script {})
    result = run_command("run g --bytes 1 tool {each("-h out", "--bytes 5 a", "-- -r a")}")
    expect result.exit_code == 2 and result.stderr.contains("put -- before the command")
    expect status_has(" 0 chunks")
    expect run_command("run g --help").stdout.starts_with("usage: crowd run")
  })
}

table Argument | text: Text {
  plain        | "a"
  number       | "5"
  program      | "tool"
  dashes       | "--"
  help         | "-h"
  long_help    | "--help"
  bytes        | "--bytes"
  joined_bytes | "--bytes=5"
  size_of      | "--size-of"
  unknown      | "-x"
}

type Arguments = List<Argument> where it.size <= 4

test "whatever its arguments, a command runs as it was typed, or is refused" (
  arguments: Arguments,
  has_dashes: Bool,
) with scenarios {
  with_gate("", () => {
    Exec.register("tool", Script {})
    typed = ["tool"] + arguments.map(argument => argument.text)
    result = run_command("run g --bytes 1 {if has_dashes { "--" } else { "" }} {typed.join(" ")}")
    if has_dashes or not typed.any(word => word.starts_with("-")) {
      expect result == CommandResult {} and Exec.calls == [typed]
    } else {
      expect result.exit_code == 2 and Exec.calls.is_empty()
    }
  })
}

type ChunkBytes = Int where 1 <= it <= 50

test "a copy has the same bytes, however it's cut into chunks" (
  contents: List<u8>,
  chunk: ChunkBytes,
) with scenarios {
  with_gate("--period 1h", () => {
    for (name, bytes) in [("in/a", contents), ("b", []), ("out/a", copy "older".bytes)] {
      write_file(name, bytes)
    }

    expect run_command("copy g in/a b --to out --chunk {chunk}") == CommandResult {}
    expect scenarios.read_file_bytes("out/a") == contents and read_file("out/b") == ""
    expect status_has(" {(max(contents.size.ceil_div(chunk), 1) + 1).with_commas()} chunks")
  })
}

test "a copy reports the bytes that it moved, however it's cut into chunks" (
  first: List<u8>,
  second: List<u8>,
  chunk: ChunkBytes,
) with scenarios {
  with_gate("--period 1h", () => {
    for (name, bytes) in [("a", first), ("b", second), ("out/a", [])] { write_file(name, bytes) }
    expect run_command("copy g a b --to out --chunk {chunk}") == CommandResult {}
    expect run_command("set g") == CommandResult {}
    expect entries().last()?.ended?.bytes == i128(first.size + second.size)
  })
}

test "a copy that would lose data is refused" with scenarios {
  with_gate("", () => {
    for name in ["a", "out/a"] { write_file(name, name) }
    expect run_command("copy g out/a --to out") == failure(`"out/a" would be copied onto itself`)
    expect run_command("copy g a out/a --to out") == failure(`two of the files are named a`)
    expect run_command("copy g out --to g").exit_code == 1
    expect run_command("copy g a --to out --chunk 0").exit_code == 2
    expect read_file("out/a") == "out/a"
  })
}

test "a copy that's stopped, or whose source changes, leaves the old file" with scenarios {
  with_gate("--limit 1", () => {
    for name in ["a", "out/a"] { write_file(name, name) }
    holder = start_job()
    copier = start_command("copy g a --to out")
    wait(1s)
    is_stopped = each(false, true)
    if is_stopped { copier.signal(:int) } else { write_file("a", "b") }
    say(holder, "done 1")
    expect copier.wait_for_exit(1s) == if is_stopped { 130 } else { 1 }
    expect read_file("out/a") == "out/a"
  })
}

test "whatever fails, a copy is whole or absent, and the gate still works" with scenarios {
  with_gate("--limit 1 --period 1ms", () => {
    write_file("a", "new bytes")
    write_file("out/a", "old")
    result = simulate(() => run_command("copy g a --to out --chunk 3"))
    expect read_file("out/a") == "new bytes"
      or (result.exit_code != 0 and read_file("out/a") == "old")
    expect run_command("copy g a --to out --chunk 3") == CommandResult {}
    expect read_file("out/a") == "new bytes"
    expect_each_period_once()
  })
}

fn entries() -> List<Entry> {
  saved = read_file("g/history.jsonl") else panic("the gate has a history")
  saved.lines().map(line => json.decode<Entry>(line))
}

// Each period is decided once, and ran with the limit that the decision before it chose.
fn expect_each_period_once() {
  all = entries()
  for at in 1..all.size {
    expect all[at].ended is some(ended)
      and ended.number == at
      and ended.limit == all[at - 1].plan.limit
  }
}

test "jobs that report at once, and die at any moment, decide each period once" with scenarios {
  set_time_limit(120s)
  with_gate("--period 1ms", () => {
    _ = simulate(
      () => tasks.map_index(3, _ => run_command("attach g", input: "enter\nnext 9\ndone 9\n"))
    )
    expect run_command("attach g", input: "enter\nnext 9\ndone 9\n").stdout == "go\ngo\nok\n"
    expect_each_period_once()
    expect status_has("running:    0") and status_has("waiting:    0")
  })
}

test "a period isn't decided again if its decider died before saving the floor" with scenarios {
  with_gate("--limit 2 --period 1s", () => {
    a = start_job()
    wait(2s)
    before = read_file("g/floor.json") else panic("the jobs have saved the floor")
    say(a, "done 1")
    expect entries().size == 2

    a.signal(:kill)
    write_file("g/floor.json", before)
    expect run_command("attach g", input: "enter\ndone 1\n").exit_code == 0
    expect entries().size == 2 and status_has("period:     2,")
  })
}

test "admissions go by the history, if a decider died before saving the floor" with scenarios {
  with_gate("--limit 2", () => {
    a = start_job()
    before = read_file("g/floor.json") else panic("the job has saved the floor")
    limit = each(1, 3)
    expect run_command("set g --limit {limit}") == CommandResult {}
    write_file("g/floor.json", before)

    others = List.filled_by(3, _ => start_job())
    expect others.map(turns) == if limit == 1 { [0, 0, 0] } else { [1, 1, 0] }
    say(a, "done 1")
    expect others.map(turns) == if limit == 1 { [1, 0, 0] } else { [1, 1, 1] }
  })
}

test "a floor from before a reboot holds nobody up, and its period begins again" with scenarios {
  with_gate("--limit 1", () => {
    write_file(
      "g/floor.json",
      `{"period":{"number":1,"limit":1,"began":9000000000000000,"chunks":7},`
        + `"running":[{"job":"1-a","since":9000000000000000}]}`,
    )
    expect run_command("attach g", input: "enter\ndone 1\n").stdout == "go\nok\n"
    expect status_has("period:     1,") and status_has(" 1 chunk\n")
  })
}

test "a gate from before long chunks were counted opens with its history and settings"
    with scenarios {
  with_gate("--min 2 --max 5 --period 200ms", () => {
    first = read_file("g/history.jsonl") else panic("the gate has a history")
    write_file(
      "g/history.jsonl",
      first
        + `{"at":"2027-01-09T02:51:04.715422Z","ended":{"number":1,"limit":2,"began":1984060252,`
        + `"elapsed":209219,"time_filled":207785,"time_queued":207437,"is_disturbed":false,`
        + `"chunks":11,"bytes":"11534336","chunk_time":"391491"},`
        + `"finding":{"measured":{"rate":"58925165","had_queue":true}},"step":"try_more",`
        + `"plan":{"bounds":{"min":2,"max":5},"limit":3,"trial":{"from":2,"baseline":"58925165"},`
        + `"direction":"more","rest":0},"period_length":200000}`
        + "\n",
    )
    expect history_rows()[1] == "1 2 0.2s 99% 11 56.2 MiB/s try one more: 3"
    expect status_has("limit:      3 (2 to 5, in periods of 200ms)")
    expect run_command("attach g", input: "enter\ndone 1\n").stdout == "go\nok\n"
  })
}

table Member | bytes: Int {
  ann        | 1
  bo         | 100
  cy         | 10_000
  di         | 1_000_000
}

type SmallLimit = Int where 1 <= it <= 4

// Every member asks for a slot if it's away. One that has a slot reports, and may ask again.
type Event = next(Member) | done(Member) | kill(Member) | set(SmallLimit) | all_next | power_cut
type Events = List<Event> where it.size <= 24

// A plain model of the gate, which takes only the limit from the real one's history.
type Model {
  processes: List<HostProcess>,
  slots_given: List<Int> = [0, 0, 0, 0],
  running: List<Member> = [],
  queue: List<Member> = [],
  straddling: List<Member> = [],  // running since before this period
  bytes: Int = 0,
  decided: Int = 1,
}

fn Model.leave(edit self, member: Member) {
  @running.retain(other => other != member)
  @queue.retain(other => other != member)
  @straddling.retain(other => other != member)
}

fn Model.act(edit self, member: Member, asks_again: Bool) {
  if @queue.has(member) { return }
  process = @processes[Int(member)]
  if not @running.has(member) {
    say(process, "enter")
    @queue.push(member)
  } else {
    say(process, "{if asks_again { "next" } else { "done" }} {member.bytes}")
    if not @straddling.has(member) { @bytes += member.bytes }
    @leave(member)
    if asks_again { @queue.push(member) }
  }

  @compare()
}

fn Model.replace(edit self, member: Member) {
  @leave(member)
  @processes[Int(member)] = start_command("attach g")
  @slots_given[Int(member)] = 0
}

// Follows any new decision, admits whoever fits, and expects the real jobs to have done the same.
fn Model.compare(edit self) {
  all = entries()
  expect @decided <= all.size <= @decided + 1
  if all.size > @decided {
    expect all[@decided].ended?.bytes == i128(@bytes)
    (@decided, @bytes, @straddling) = (all.size, 0, @running)
  }

  while @running.size < all[all.size - 1].plan.limit and not @queue.is_empty() {
    member = @queue.remove(0)
    @running.push(member)
    @slots_given[Int(member)] += 1
  }

  expect @processes.map(turns) == @slots_given
}

fn Model.play(edit self, event: Event) {
  match event {
    :next(member) => @act(member, true)
    :done(member) => @act(member, false)
    :all_next => for member in Member.all { @act(member, true) }
    :kill(member) => {
      @processes[Int(member)].signal(:kill)
      @replace(member)
      wait(550ms)
    }
    :set(limit) => {
      expect run_command("set g --limit {limit}") == CommandResult {}
      wait(100ms)
      expect entries().size == @decided + 1 and settled_limit() == limit
    }
    :power_cut => {
      before = entries()
      scenarios.power_loss()
      expect entries() == before
      for member in Member.all { @replace(member) }

      // The open period's reports may be lost, so the comparison starts again in the next.
      expect run_command("set g") == CommandResult {}
      (@decided, @bytes) = (@decided + 1, 0)
    }
  }

  @compare()
}

test "whatever the jobs do, they get slots in order, under the history's limit" (events: Events)
    with scenarios {
  set_time_limit(120s)
  with_gate("--period 300ms", () => {
    var model = Model { processes: Member.all.map(_ => start_command("attach g")) }
    for event in events { model.play(event) }
    expect_each_period_once()
  })
}

// An attached job, and how far it has got with a chunk of 1,000 bytes.
type Worker { process: HostProcess, chunks: Int = 0, progress: Int = 0 }

fn hire(count: Size) -> List<Worker> {
  List.filled_by(count, _ => {
    process = start_command("attach g")
    process.type_text("enter\n")
    Worker { process }
  })
}

// Plays a disk whose jobs share 200 bytes a tick for each of them up to `best`, and less beyond it.
fn play_disk(edit workers: List<Worker>, best: Int, periods: Int) {
  goal = entries().size + periods
  while entries().size < goal {
    for _ in 0..10 {
      wait(100ms)
      active = workers.map(worker => turns(worker.process) > worker.chunks)
      crowd = active.count(is_active => is_active)
      for at, is_active in active {
        if not is_active { continue }
        edit worker = workers[at]
        worker.progress += if crowd <= best {
          200
        } else {
          (200 * best - 50 * (crowd - best)) / crowd
        }

        if worker.progress < 1000 { continue }
        worker.process.type_text("next {worker.progress}\n")
        (worker.chunks, worker.progress) = (worker.chunks + 1, 0)
      }
    }
  }
}

fn settled_limit() -> Int { entries().last()?.plan.settled() else 0 }

test "the gate finds the disk's best crowd, and follows it" with scenarios {
  set_time_limit(120s)
  with_gate("--period 3s", () => {
    var workers = hire(7)
    play_disk(edit workers, 4, 5)
    expect settled_limit() == 4
    expect history_rows().any(row => row.contains("kept 3->4 (+") and row.ends_with("one more: 5"))
    expect history_rows()
      .any(row => row.contains("reversed 4->5 (-") and row.ends_with("stay at 4"))

    play_disk(edit workers, 2, 8)
    expect settled_limit() == 2
    expect_each_period_once()
  })
}

test "too few jobs never move the limit, however slow or fast they are" with scenarios {
  with_gate("--limit 4 --period 1s", () => {
    var workers = hire(3)
    for best in [1, 9] { play_disk(edit workers, best, 2) }
    expect history_rows()[1..].all(row => row.ends_with("too few jobs stay at 4"))
  })
}

test "an experiment is called off when its jobs leave" with scenarios {
  with_gate("--limit 1 --period 3s", () => {
    var workers = hire(2)
    play_disk(edit workers, 2, 1)
    expect status_has("experiment: 2 slots, against ")
    _ = workers.pop()?.process.signal(:kill)
    play_disk(edit workers, 2, 1)
    expect history_rows()[2].ends_with("too few jobs called off 1->2; stay at 1")
  })
}

test "a change by hand calls off an experiment, and starts from the settled limit" with scenarios {
  with_gate("--limit 1 --period 3s", () => {
    var workers = hire(2)
    play_disk(edit workers, 2, 1)
    expect run_command("set g --max 5") == CommandResult {}
    expect history_rows()[2]
      .ends_with("cut short called off 1->2; set to 1 (1 to 5, in periods of 3s)")
    expect status_has("experiment: none")
  })
}

// Runs a gate with this many slots, some held by chunks that go on until they're told to end. Four
// workers share the rest.
fn with_long_chunks(slots: Int, long: Size, scene: fn([HostProcess], edit List<Worker>)) {
  with_gate("--min {slots} --max {slots} --period 3s", () => {
    holders = List.filled_by(long, _ => start_job())
    var workers = hire(4)
    wait(1s)
    expect run_command("set g --min 1") == CommandResult {}
    scene(holders, edit workers)
  })
}

// Plays a period that has to be evidence, on a disk that's best with one job. Returns what its
// decision says to do next.
fn next_step(edit workers: List<Worker>) -> Text {
  play_disk(edit workers, 1, 1)
  row = history_rows().last() else panic("a period has ended")
  expect row.contains("B/s")
  row.split_text("; ").last()?.split_text("B/s ").last() else panic("a split has a part")
}

test "one slot fewer isn't tried until the long chunks that would fill the rest have ended"
    with scenarios {
  slots = each(2, 3)
  with_long_chunks(slots, slots - 1, (holders, edit workers) => {
    for _ in 0..3 {
      expect next_step(edit workers) == "stay at {slots}, with nothing to try"
    }

    say(holders[0], "done 1")
    expect next_step(edit workers) == "try one fewer: {slots - 1}"
  })
}

test "after an experiment that's kept, the gate turns round short of a long chunk" with scenarios {
  with_long_chunks(3, 1, (_, edit workers) => {
    for step in ["try one fewer: 2", "stay at 2", "stay at 2", "stay at 2", "try one more: 3"] {
      expect next_step(edit workers) == step
    }

    expect history_rows()[3].contains("kept 3->2")
  })
}

type LongChunks = Int where 0 <= it <= 3

// The model is a learner that's told of no long chunks, and whose minimum leaves a slot beside
// them.
test "whatever the disk, long chunks rule out just the trials that a higher --min would" (
  long: LongChunks,
  other_slots: SmallLimit,
  bests: [SmallLimit; 5],
) with scenarios {
  set_time_limit(120s)
  slots = long + other_slots
  with_long_chunks(slots, long, (_, edit workers) => {
    var model = Plan.starting_at(slots, Bounds { min: long + 1, max: slots })
      else panic("there's a slot beside the long chunks")
    for best in bests {
      play_disk(edit workers, best, 1)
      entry = entries().last() else panic("a period has ended")
      some(:measured(evidence)) = entry.finding else panic("long chunks spoil no period")
      plain = learner.Evidence { rate: evidence.rate, had_queue: evidence.had_queue }
      decision = model.decide(:measured(plain))
      model = decision.plan
      expect entry.plan.limit > long
      expect entry.plan.limit == model.limit
        and entry.verdict == decision.verdict
        and entry.step == decision.step
    }
  })
}

// Keeps a job that has a slot at work, on chunks of 1,000 bytes that take 100ms each.
fn work(process: HostProcess, time: Duration) {
  for _ in 0..time.ms() / 100 { say(process, "next 1000") }
}

// Queues a job behind the one that has the slot, and suspends it.
fn start_suspended_job() -> HostProcess {
  process = start_job()
  process.signal(:stop)
  process
}

test "a suspended waiter loses its place, though periods keep ending" with scenarios {
  with_gate("--limit 1 --period 1s", () => {
    (worker, absent) = (start_job(), start_suspended_job())
    expect run_command("set g --min 2 --max 3") == CommandResult {}
    work(worker, 4.9s)
    expect status_has("waiting:    1")
    work(worker, 300ms)
    expect status_has("waiting:    0")

    absent.signal(:cont)
    expect becomes_true(100ms, () => turns(absent) == 1)
  })
}

test "a period that ends with a slot kept empty isn't evidence" with scenarios {
  with_gate("--min 2 --max 3", () => {
    (worker, other) = (start_job(), start_job())
    _ = start_suspended_job()
    expect run_command("set g") == CommandResult {}
    wait(6s)
    say(other, "done 1000")
    work(worker, 4.5s)
    expect history_rows()[2].ends_with("job lost stay at 2")
  })
}

test "an experiment is called off when its extra slot is kept for a suspended waiter"
    with scenarios {
  with_gate("--limit 1 --period 1s", () => {
    (worker, other) = (start_job(), start_job())
    expect run_command("set g") == CommandResult {}
    for _ in 0..4 {
      for process in [worker, other] { say(process, "next 1000") }
    }

    wait(500ms)
    other.signal(:stop)
    work(worker, 1.5s)
    expect history_rows()[2].ends_with("try one more: 2")
    expect history_rows()[3].ends_with("job lost called off 1->2; stay at 1")
  })
}

test "a period isn't evidence if a job was suspended with a slot, though it came back in time"
    with scenarios {
  with_gate("--min 2 --max 3 --period 5s", () => {
    (worker, leaver, late) = (start_job(), start_job(), start_job())
    expect run_command("set g") == CommandResult {}
    is_waiting = each(true, false)
    if is_waiting { late.signal(:stop) }
    say(leaver, "done 1000")
    if not is_waiting { late.signal(:stop) }
    work(worker, 4s)
    late.signal(:cont)
    work(late, 1.5s)
    expect history_rows()[2].ends_with("job lost stay at 2")
  })
}

// A step is half a second.
type Steps = Int where 0 <= it <= 24
type PeriodSteps = Int where 1 <= it <= 24

// Lets time pass, in which each worker that has a slot moves 2 bytes a millisecond. Returns how
// many they moved.
fn work_together(edit workers: [Worker], time: Duration) -> Int {
  var moved = 0
  for edit worker in workers {
    if turns(worker.process) == worker.chunks { continue }
    worker.progress += 2 * time.ms()
    moved += 2 * time.ms()
  }

  wait(time)
  moved
}

// Ends a chunk with `next` or `done`, and the bytes that it really moved.
fn Worker.report(edit self, request: Str) {
  expect turns(@process) == @chunks + 1
  @process.type_text("{request} {@progress}\n")
  (@chunks, @progress) = (@chunks + 1, 0)
}

// One job works throughout. Another leaves, and its successor is suspended in the queue for a while
// before it begins a long chunk. Returns how many periods were measured.
fn check_throughput_shown(period: PeriodSteps, before: Steps, away: Steps) -> Int {
  var measured = 0
  with_gate("--min 2 --max 2 --period {period * 500}ms", () => {
    var workers =
      [start_job(), start_job(), start_command("attach g")].map(process => Worker { process })
    (stayer, leaver, late) = (0, 1, workers[2].process)
    expect run_command("set g") == CommandResult {}
    var moved = 0, decided = entries().size
    for step in 0..=before + away + period {
      if step == before { late.type_text("enter\n") }
      moved += work_together(edit workers, 400ms)
      if step < before { workers[leaver].report("next") }
      if step == before {
        late.signal(:stop)
        workers[leaver].report("done")
      }

      if step == before + away { late.signal(:cont) }
      workers[stayer].report("next")

      // The turns take time, so the work stops and starts by the millisecond.
      for _ in 0..100 {
        moved += work_together(edit workers, 1ms)
        if read_file("g/history.jsonl")?.count("\n") == decided { continue }
        entry = entries()[decided]
        if entry.finding is some(:measured(evidence)) and entry.ended is some(ended) {
          // The rules let a slot be empty for 1% of the time.
          expect evidence.rate * ended.elapsed / 1_000_000 <= moved * 101 / 100
          measured += 1
        }

        (moved, decided) = (0, decided + 1)
      }
    }
  })

  measured
}

test "whenever a waiter is away, no period shows more than the disk moved" (
  period: PeriodSteps,
  before: Steps,
  away: Steps,
) with scenarios {
  set_time_limit(120s)
  _ = check_throughput_shown(period, before, away)
}

test "with slow turns and nobody away, no period shows more than the disk moved" with scenarios {
  expect check_throughput_shown(period: 1, before: each(8, 18), away: 0) >= 3
}

// Two jobs take turns in one slot, at 10,000 bytes a second. One is suspended for a while.
test "whoever is suspended, and whenever, no period shows the disk slower than it is" (
  period: PeriodSteps,
  before: Steps,
  away: Steps,
  is_waiting: Bool,
) with scenarios {
  set_time_limit(120s)
  with_gate("--max 1 --period {period * 200}ms", () => {
    jobs = [start_job(), start_job()]
    expect run_command("set g") == CommandResult {}
    absent = jobs[(before + if is_waiting { 1 } else { 0 }) % 2]
    var reported = [0, 0]
    for tick in 0..before + 5 * away + 6 * period + 10 {
      wait(50ms)
      if tick == before { absent.signal(:stop) }
      if tick == before + 5 * away { absent.signal(:cont) }
      wait(50ms)
      for at, process in jobs {
        if turns(process) == reported[at] { continue }
        process.type_text("next 1000\n")
        reported[at] += 1
      }
    }

    findings = entries()[2..].map(entry => entry.finding)
    expect findings.last() is some(some(:measured(_)))
    for finding in findings {
      if finding is some(:measured(evidence)) { expect evidence.rate >= 9500 }
    }
  })
}

test "each waiter that's away holds up a slot for 5 to 6 seconds" with scenarios {
  set_time_limit(120s)
  with_gate("--limit 1", () => {
    (away, do_periods_end) = (each(1, 14, 34), each(false, true))
    holder = start_job()
    for _ in 0..away { _ = start_suspended_job() }
    next = start_job()
    say(holder, "done 1")
    for second in 0..=6 * away {
      if second < 5 * away { expect turns(next) == 0 }
      wait(1s)
      if do_periods_end { expect run_command("set g") == CommandResult {} }
    }

    expect turns(next) == 1
  })
}

// Runs the command `true`, and returns the bytes that the gate recorded for it.
fn recorded_size_of(path: Str) -> i128? {
  expect run_command("run g --size-of {path} true") == CommandResult {}
  expect run_command("set g") == CommandResult {}
  entries().last()?.ended?.bytes
}

test "a folder's size is that of the files in it" with scenarios {
  with_gate("", () => {
    Exec.register("true", Script {})
    write_file("out/a", "12345")
    write_file("out/sub/deep/b", "1234567")
    write_file("out/.hidden", "123")
    expect recorded_size_of("out") == 15 and recorded_size_of("out/a") == 5
  })
}

test "a folder that can't all be read has no size, and its command still succeeds" with scenarios {
  with_gate("", () => {
    Exec.register("true", Script {})
    for name in ["out/a", "out/sub/b"] { write_file(name, name) }
    unreadable = each("out", "out/sub", "out/sub/b")
    scenarios.main_host().edit_disk(disk => { disk.denied = [unreadable] })
    result = run_command("run g --size-of out true")
    expect result.exit_code == 0
    expect result.stderr.contains("wasn't told about this chunk: \"{unreadable}\": ")
    expect status_has("running:    0") and status_has(" 0 chunks")
  })
}

table Place | path: Path {
  top       | "out"
  hidden    | "out/.hidden"
  sub       | "out/sub"
  deep      | "out/sub/a/b"
}

type Item =
  | file(List<u8>)
  | two_names(List<u8>)
  | link_to_file
  | link_to_top
  | broken_link
  | pipe
  | folder

// Makes the item, and returns the bytes that it adds to a folder.
fn Item.make(self, path: Path) -> Size {
  match self {
    :file(bytes) => {
      io.save(path, bytes)
      return bytes.size
    }
    :two_names(bytes) => {
      io.save(path, bytes)
      file_details.make_hard_link(path, "{path}.again")
      return 2 * bytes.size
    }
    :link_to_file => file_details.make_symlink("/here/outside", path)
    :link_to_top => file_details.make_symlink("/here/out", path)
    :broken_link => file_details.make_symlink("absent", path)
    :pipe => file_details.make_pipe(path, 0o600)
    :folder => io.make_folders(path)
  }

  0
}

test "whatever is in a folder, the gate records the bytes of its regular files" (
  items: List<(Place, Item)>,
  is_named_by_link: Bool,
) with scenarios {
  with_gate("", () => {
    Exec.register("true", Script {})
    write_file("outside", "these bytes aren't in the folder")
    written = scenarios.main_host().run_function(() => {
      io.make_folders("out")
      file_details.make_symlink("out", "link")
      var total = 0
      for at, (place, item) in items {
        io.make_folders(place.path)
        total += item.make("{place.path}/{at}")
      }

      total
    })

    expect recorded_size_of(if is_named_by_link { "link" } else { "out" }) == written
  })
}

fn stage_raw(options: Str = "") -> CommandResult { run_command("stage g raw --to out {options}") }

fn answer(copied: Int, bytes: Int, unchanged: Int = 0, skipped: Int = 0, failed: Int = 0) -> Text {
  "copied {copied} ({bytes} bytes), unchanged {unchanged}, skipped {skipped}, failed {failed}\n"
}

// The path of everything below a folder.
fn paths_below(folder: Path) -> List<Text> {
  scenarios.main_host().run_function(() => io.walk(folder, _ => true).map(entry => entry.name))
}

fn metadata(path: Path) -> unix.Metadata? {
  scenarios.main_host().run_function(() => file_details.metadata(path, false))
}

// Writes files named f1, f2 and so on, each with other bytes.
fn fill(folder: Str, count: Int, bytes: Size) {
  for number in 1..=count {
    write_file("{folder}/f{number}", "{number} ".repeat(bytes).first_bytes(bytes))
  }
}

fn expect_same_trees(source: Path, dest: Path) {
  expect paths_below(dest) == paths_below(source)
  for path in paths_below(source) {
    expect scenarios.read_file_bytes("{dest.display()}/{path}")
      == scenarios.read_file_bytes("{source.display()}/{path}")
  }
}

test "a tree is staged, and running it again copies only what has changed" with scenarios {
  with_gate("", () => {
    write_file("raw/a.txt", "alpha\n")
    write_file("raw/.hidden", "h\n")
    write_file("raw/train/cat/0.jpg", "meow\n")
    write_file("raw/train/dog/0.jpg", "woof!\n")
    write_file("raw/val/empty", "")
    expect stage_raw()
      == CommandResult { stdout: "copied 5 (19 bytes), unchanged 0, skipped 0, failed 0\n" }
    expect_same_trees("raw", "out")
    expect stage_raw() == CommandResult { stdout: answer(0, 0, unchanged: 5) }

    write_file("raw/a.txt", "ALPHA\n")
    write_file("raw/.hidden", "longer\n")
    write_file("out/extra", "mine\n")
    kept = metadata("out/.hidden")?.modified else panic("it was staged")
    scenarios.main_host().run_function(() => {
      file_details.set_times("raw/a.txt", system.FileTime.from_seconds(978_307_200), kept)
      file_details.set_times("raw/.hidden", kept, kept)
      file_details.make_symlink("train", "raw/link")
      file_details.make_pipe("raw/val/pipe", 0o600)
      file_details.make_folder("raw/private", 0o500)
    })

    expect stage_raw() == CommandResult {
      stdout: answer(2, 13, unchanged: 3, skipped: 2),
      stderr: "crowd: skipped raw/link: it's a link\n"
        + "crowd: skipped raw/val/pipe: it's a pipe\n",
    }

    expect read_file("out/a.txt") == "ALPHA\n" and read_file("out/.hidden") == "longer\n"
    expect read_file("out/extra") == "mine\n" and metadata("out/link") is none
    expect metadata("out/private")?.mode == 0o700
  })
}

test "a place that's taken by another kind of thing fails, and is left as it is" with scenarios {
  with_gate("", () => {
    fill("raw/good", 3, 10)
    fill("raw/through", 2, 10)
    for name in ["raw/blocked", "raw/pointer", "elsewhere/kept"] { write_file(name, name) }
    scenarios.main_host().run_function(() => {
      io.make_folders("out/blocked")
      file_details.make_symlink("../elsewhere", "out/through")
      file_details.make_symlink("../elsewhere/kept", "out/pointer")
    })

    result = stage_raw()
    expect result.exit_code == 1 and result.stdout == answer(3, 30, failed: 3)
    expect result.stderr.lines() == [
      "crowd: out/blocked: the place is taken by a folder",
      "crowd: out/pointer: the place is taken by a link",
      "crowd: out/through: the place is taken by a link",
    ]
    expect_same_trees("raw/good", "out/good")
    expect metadata("out/pointer")?.kind == :link and metadata("out/through")?.kind == :link
    expect paths_below("elsewhere") == ["kept"] and read_file("elsewhere/kept") == "elsewhere/kept"
  })
}

test "stage refuses trees that overlap, before writing anything" with scenarios {
  with_gate("", () => {
    fill("r/sub", 1, 10)
    scenarios.main_host().run_function(() => {
      file_details.make_symlink("r", "alias")
      file_details.make_symlink("r/new", "dangling")
      io.make_folders("nothing")
    })

    before = paths_below(".")
    for operands in [
      "r --to r",
      "r --to alias/new",
      "r/sub --to r",
      "r/sub/f1 --to fresh",
      "r --to no/parent",
      "r --to dangling",
      "absent --to fresh",
      "g --to fresh",
    ] {
      result = run_command("stage g {operands}")
      expect result.exit_code == 1 and result.stdout == ""
    }

    for options in ["--jobs 0", "--jobs 257", "--chunk 0", "more"] {
      expect run_command("stage g r --to fresh {options}").exit_code == 2
    }

    expect paths_below(".") == before
    expect run_command("stage g alias --to fresh") == CommandResult { stdout: answer(1, 10) }
    expect run_command("stage g nothing --to void") == CommandResult { stdout: answer(0, 0) }
    expect metadata("void")?.kind == :folder
  })
}

test "a new copy has its source's permissions, and one that's replaced keeps its own"
    with scenarios {
  with_gate("", () => {
    for name in ["raw/new", "raw/old", "out/old"] { write_file(name, name) }
    scenarios.main_host().run_function(() => {
      for name in ["new", "old"] { file_details.chmod("raw/{name}", 0o770) }
      io.save("out/old", "")
      file_details.chmod("out/old", 0o440)
    })

    expect stage_raw() == CommandResult { stdout: answer(2, 14) }
    expect metadata("out/new")?.mode == 0o750 and metadata("out/old")?.mode == 0o440
  })
}

// Starts a command at a gate with one slot, and lets it copy one chunk before another job takes
// the slot. Returns both.
fn start_held_up(command_line: Str) -> (HostProcess, HostProcess) {
  holder = start_job()
  process = start_command(command_line)
  wait(1s)
  say(holder, "next 1")
  expect becomes_true(5s, () => turns(holder) == 2)
  (process, holder)
}

test "stage removes the partial files of the killed, and not those of the running" with scenarios {
  with_gate("--max 1", () => {
    write_file("other/big", "123456")
    fill("raw/sub", 1, 1)
    write_file("out/sub/big", "old")
    (writer, holder) =
      start_held_up("{each("stage g other", "copy g other/big")} --to out/sub --chunk 2")
    expect paths_below("out/sub").size == 2
    is_killed = each(true, false)
    if is_killed { writer.signal(:kill) }

    expect run_command("init h") == CommandResult {}
    expect run_command("stage h raw --to out") == CommandResult { stdout: answer(1, 1) }
    say(holder, "done 1")
    if not is_killed { expect writer.wait_for_exit(5s) == 0 }
    expect paths_below("out/sub") == ["big", "f1"]
    expect read_file("out/sub/big") == if is_killed { "old" } else { "123456" }
  })
}

test "a source that's named like a partial file is copied, and its copy stays" with scenarios {
  with_gate("", () => {
    for name in ["a", ".a.af63dc4c8601ec8c.saving~", ".crowd-0123456789ab.partial"] {
      write_file("raw/{name}", "1")
    }

    expect stage_raw() == CommandResult { stdout: answer(3, 3) }
    write_file("raw/a", "22")
    expect stage_raw() == CommandResult { stdout: answer(1, 2, unchanged: 2) }
    expect_same_trees("raw", "out")
  })
}

test "each of stage's jobs queues, unless it has nothing to copy" with scenarios {
  with_gate("--max 1 --period 1h", () => {
    fill("ten", 10, 2048)
    fill("two", 2, 2048)
    fill("raw", 1, 10)
    expect stage_raw() == CommandResult { stdout: answer(1, 10) }
    holder = start_job()
    expect stage_raw() == CommandResult { stdout: answer(0, 0, unchanged: 1) }

    ten = start_command("stage g ten --to ten.out --jobs 4 --chunk 1K")
    two = start_command("stage g two --to two.out --jobs 8 --chunk 1K")
    wait(2s)
    expect status_has("running:    1 ") and status_has("waiting:    6 ")
    expect paths_below("ten.out").is_empty() and paths_below("two.out").is_empty()

    // The holder is next after one chunk from each of the six.
    say(holder, "next 1")
    wait(3s)
    expect turns(holder) == 2 and status_has(" 8 chunks") and status_has("waiting:    6 ")
    holder.close_input()
    expect ten.wait_for_exit(1m) == 0 and ten.stdout() == answer(10, 20_480)
    expect two.wait_for_exit(1m) == 0 and two.stdout() == answer(2, 4096)
    expect_same_trees("ten", "ten.out")
    expect_same_trees("two", "two.out")
    expect paths_below("g/jobs").is_empty()
  })
}

test "one stage fills the slots, and teaches the gate" with scenarios {
  set_time_limit(120s)
  with_gate("--period 200ms --max 4", () => {
    fill("raw", 12, 64)
    expect stage_raw("--jobs 8 --chunk 8") == CommandResult { stdout: answer(12, 768) }
    expect history_rows().any(row => row.contains("try one"))
    expect not history_rows().any(row => row.contains("job lost"))
    expect_same_trees("raw", "out")
    expect_each_period_once()
  })
}

// Ends the open period, and returns it.
fn end_period() -> period.Period {
  expect run_command("set g") == CommandResult {}
  entries().last()?.ended else panic("a period has ended")
}

test "small files share a chunk" with scenarios {
  with_gate("--period 1h", () => {
    fill("raw", 100, 100)
    expect stage_raw("--jobs 1 --chunk 1000") == CommandResult { stdout: answer(100, 10_000) }
    expect status_has(" 10 chunks")
    expect_same_trees("raw", "out")
  })
}

test "a file that fails doesn't spoil the period, and its bytes are reported" with scenarios {
  with_gate("--max 1 --period 1h", () => {
    fill("raw", 4, 5)
    scenarios.main_host().run_function(() => file_details.chmod("raw/f2", 0))
    (stager, holder) = start_held_up("stage g raw --to out --jobs 1 --chunk 2")
    scenarios.main_host().run_function(() => {
      io.open_to_write("raw/f1").write_at(0, "x")
      io.remove("raw/f3")
    })

    say(holder, "done 1")
    expect stager.wait_for_exit(1m) == 1 and stager.stdout() == answer(1, 5, failed: 3)
    expect stager.stderr().lines() == [
      "crowd: {io.error("raw/f1", :changed)}",
      "crowd: {io.error("raw/f2", :denied)}",
      "crowd: {io.error("raw/f3", :missing)}",
    ]
    expect paths_below("out") == ["f4"]

    // The holder reported 2 bytes, and the change was found at the end of f1's second chunk.
    ended = end_period()
    expect ended.bytes == 2 + 4 + 5 and not ended.is_disturbed
  })
}

test "files that grow before their turn make no chunk larger" with scenarios {
  with_gate("--max 1 --period 1h", () => {
    fill("raw", 2, 1)
    holder = start_job()
    stager = start_command("stage g raw --to out --chunk 4")
    wait(1s)
    fill("raw", 2, 6)
    say(holder, "done 0")
    expect stager.wait_for_exit(1m) == 0 and stager.stdout() == answer(2, 12)
    expect end_period().chunks == 1 + 3
    expect_same_trees("raw", "out")
  })
}

test "a signal, a full disk or a broken gate stops all of stage's jobs, and leaves no partial file"
    with scenarios {
  with_gate("--max 1", () => {
    fill("raw", 3, 30_000)
    write_file("out/f1", "old")
    (stager, holder) = start_held_up("stage g raw --to out --chunk 10000")
    expect paths_below("out").size == 4
    (cause, code) = each(("int", 130), ("term", 143), ("full", 1), ("damaged", 1))
    match cause {
      "int" => stager.signal(:int)
      "term" => stager.signal(:term)
      "full" => scenarios.main_host().edit_disk(disk => { disk.free_bytes = 5000 })
      else => write_file("g/floor.json", "")
    }

    say(holder, "done 1")
    expect stager.wait_for_exit(5s) == code and stager.stdout() == ""
    expect if code == 1 { stager.stderr().contains(cause) } else { stager.stderr() == "" }
    expect paths_below("out") == ["f1"] and read_file("out/f1") == "old"
    holder.signal(:kill)
    expect status_has("running:    0") and status_has("waiting:    0")
  })
}

test "a period isn't evidence if stage was suspended with a slot kept for it" with scenarios {
  with_gate("--max 1 --period 1h", () => {
    fill("raw", 3, 4)
    (stager, holder) = start_held_up("stage g raw --to out --chunk 2")
    stager.signal(:stop)
    say(holder, "done 1")
    wait(2s)
    stager.signal(:cont)

    // To step aside at once doesn't hide it.
    if each(false, true) {
      suspend(stager)
      stager.signal(:cont)
    }

    expect stager.wait_for_exit(1m) == 0 and end_period().is_disturbed
  })
}

// Presses Ctrl-Z, and gives a stage the second that it may take.
fn suspend(stager: HostProcess) {
  stager.signal(:tstp)
  wait(1s)
}

test "at Ctrl-Z stage's jobs leave the queue, and afterwards they join it at the back"
    with scenarios {
  set_time_limit(120s)
  jobs = each(3, 40)
  with_gate("--max 1 --period 1h", () => {
    fill("raw", jobs, 2)
    holder = start_job()
    stager = start_command("stage g raw --to out --jobs {jobs} --chunk 2")
    wait(10s)
    other = start_job()
    expect status_has("waiting:    {jobs + 1} ")

    suspend(stager)
    expect status_has("waiting:    1 ")

    // The other two have tickets, and one that has waited far back has a bell.
    expect paths_below("g/jobs").size == if jobs < floor.front_size { 2 } else { 3 }
    say(holder, "done 1")
    expect turns(other) == 1

    wait(1m)
    stager.signal(:cont)
    wait(10s)
    expect status_has("waiting:    {jobs} ") and paths_below("out").is_empty()
    say(other, "done 1")
    expect stager.wait_for_exit(1m) == 0 and stager.stdout() == answer(jobs, 2 * jobs)
    expect_same_trees("raw", "out")
    expect not end_period().is_disturbed
  })
}

test "a stage that's ended after stepping aside spoils no period, and clears up if it can"
    with scenarios {
  with_gate("--max 1 --period 1h", () => {
    fill("raw", 3, 4)
    (stager, holder) = start_held_up("stage g raw --to out --chunk 2")
    suspend(stager)
    say(holder, "done 1")
    (signal, code, files_left) = each((unix.SignalKind.term, 143, 0), (:kill, 137, 3))
    stager.signal(signal)
    stager.signal(:cont)
    expect stager.wait_for_exit(5s) == code and stager.stdout() == "" and stager.stderr() == ""
    expect paths_below("out").size == files_left and paths_below("g/jobs").size == 1
    expect not end_period().is_disturbed
  })
}

test "a stage that has stepped aside doesn't keep a damaged floor from being begun again"
    with scenarios {
  with_gate("--max 1", () => {
    fill("raw", 3, 4)
    (stager, holder) = start_held_up("stage g raw --to out --chunk 2")
    suspend(stager)
    holder.signal(:kill)
    write_file("g/floor.json", "")
    expect run_command("attach g", input: "enter\n") == CommandResult { stdout: "go\n" }
    stager.signal(:cont)
    expect stager.wait_for_exit(1m) == 0 and stager.stdout() == answer(3, 12)
  })
}

test "a SIGCONT that comes before stage has stopped calls off the stop" with scenarios {
  with_gate("--max 1", () => {
    fill("raw", 3, 4)
    (stager, holder) = start_held_up("stage g raw --to out --chunk 2")
    stager.signal(:tstp)
    wait(1ms * each(0..4))
    stager.signal(:cont)
    say(holder, "done 1")
    expect stager.wait_for_exit(1m) == 0 and stager.stdout() == answer(3, 12)
  })
}

test "in whatever order its jobs step aside and come back, stage gives the same answer"
    with scenarios {
  set_time_limit(120s)
  with_gate("--period 1h", () => {
    fill("raw", 4, 6)
    stager = start_command("stage g raw --to out --chunk 2")
    wait(50ms)
    expect not paths_below("out").is_empty() and stager.exit_code() is none
    simulate(only: [], () => {
      for _ in 0..2 {
        // A shell waits for the stop, and here a task may stall for seconds.
        stager.signal(:tstp)
        wait(1m)
        expect paths_below("g/jobs").is_empty()
        stager.signal(:cont)
        wait(30ms)
      }

      expect stager.wait_for_exit(1m) == 0 and stager.stdout() == answer(4, 24)
    })

    expect_same_trees("raw", "out")
    expect end_period().bytes == 24
  })
}

type Digit = Int where 0 <= it <= 9
type FileSizes = List<Digit> where it.size <= 8
type RunTime = Int where 0 <= it <= 60
type RunTimes = List<RunTime> where it.size <= 5

test "whenever Ctrl-Z comes, stage gets out of the way, and copies each byte once" (
  sizes: FileSizes,
  milliseconds: RunTimes,
  jobs: SmallLimit,
  slots: SmallLimit,
  chunk: ChunkBytes,
) with scenarios {
  set_time_limit(120s)
  with_gate("--limit {slots} --period 1h", () => {
    scenarios.main_host().run_function(() => io.make_folders("raw"))
    for name, size in sizes { write_file("raw/{name}", "123456789".first_bytes(size)) }
    stager = start_command("stage g raw --to out --jobs {jobs} --chunk {chunk}")
    for time in milliseconds {
      wait(1ms * time)
      suspend(stager)
      expect status_has("running:    0") and status_has("waiting:    0")
      stager.signal(:cont)
    }

    expect stager.wait_for_exit(1m) == 0 and stager.stderr() == ""
    expect stager.stdout() == answer(sizes.size, sizes.sum())
    expect_same_trees("raw", "out")
    ended = end_period()
    expect ended.bytes == i128(sizes.sum()) and not ended.is_disturbed
  })
}

test "however a run fails, the next that exits with 0 leaves whole copies that outlast the power"
    with scenarios {
  set_time_limit(120s)
  with_gate("--period 1h", () => {
    write_file("raw/a", "new bytes")
    fill("raw/sub/deep", 2, 2)
    if each(false, true) { write_file("out/a", "old bytes") }
    wait(1s)
    write_file("raw/a", "NEW BYTES")
    first = simulate(() => stage_raw("--jobs 2 --chunk 5"))
    expect read_file("out/a") is none | some("old bytes" | "NEW BYTES")
    if first.exit_code != 0 { expect stage_raw().exit_code == 0 }
    scenarios.power_loss()
    expect_same_trees("raw", "out")
    expect read_file("raw/a") == "NEW BYTES"
  })
}

test "an unchanged file that nobody synced is durable once stage has answered" with scenarios {
  with_gate("", () => {
    count = each(1, 40)
    fill("raw/sub", count, 3)
    scenarios.main_host().run_function(() => {
      io.make_folders("out/sub", durable: false)
      for name in io.list_names("raw/sub") {
        file_details.copy_with_times("raw/sub/{name}", "out/sub/{name}", durable: false)
      }
    })

    expect stage_raw() == CommandResult { stdout: answer(0, 0, unchanged: count) }
    scenarios.power_loss()
    expect_same_trees("raw", "out")
  })
}

test "two runs that stage one tree at once both succeed" with scenarios {
  set_time_limit(120s)
  with_gate("", () => {
    fill("raw/sub", 2, 4)
    results = simulate(only: [], () => tasks.map_index(2, _ => stage_raw("--chunk 2")))
    expect results.map(result => (result.exit_code, result.stderr)) == [(0, ""), (0, "")]
    expect_same_trees("raw", "out")
  })
}

type FileBytes = Int where 0 <= it <= 3
type StageChunk = Int where 1 <= it <= 5

// What has a name in one tree. A folder has a file in it.
type Thing = nothing | file(FileBytes, is_newer: Bool) | folder | link | pipe

// The files of a tree are filled with its letter, so that they show where they came from.
fn Thing.make(self, path: Path, letter: Str) {
  match self {
    :nothing => {}
    :file(bytes, is_newer) => {
      io.save(path, letter.repeat(bytes))
      time = system.FileTime.from_seconds(1000, if is_newer { 1 } else { 0 })
      file_details.set_times(path, time, time)
    }
    :folder => {
      io.make_folders(path)
      io.save("{path}/{letter}", letter)
    }
    :link => file_details.make_symlink("/here/outside", path)
    :pipe => file_details.make_pipe(path, 0o600)
  }
}

fn stats_below(folder: Path) -> List<(Text, io.Stat)> {
  scenarios.main_host()
    .run_function(() => io.walk(folder, _ => true).map(entry => (entry.name, entry.stat)))
}

test "whatever the two trees hold, stage does what a plain model does" (
  pairs: List<(Thing, Thing)>,
  jobs: SmallLimit,
  chunk: StageChunk,
) with scenarios {
  set_time_limit(120s)
  with_gate("--period 1h", () => {
    write_file("outside/kept", "kept")
    scenarios.main_host().run_function(() => {
      io.make_folders("raw")
      io.make_folders("out")
      for name, (original, there) in pairs {
        original.make("raw/{name}", "s")
        there.make("out/{name}", "d")
      }
    })

    untouched = stats_below("raw") + stats_below("outside")
    before = List.filled_by(pairs.size, name => metadata("out/{name}"))
    result = stage_raw("--jobs {jobs} --chunk {chunk}")
    expect stats_below("raw") + stats_below("outside") == untouched

    var copied = 0, bytes = 0, unchanged = 0, skipped = 0, failed = 0
    for name, pair in pairs {
      earlier = copied
      match pair {
        (:nothing, _) => {}
        (:link | :pipe, _) => skipped += 1
        (:file(_, _), there) if there == pair.0 => unchanged += 1
        (:file(size, _), :nothing | :file(_, _)) => {
          expect read_file("out/{name}") == "s".repeat(size)
          expect metadata("out/{name}")?.modified == metadata("raw/{name}")?.modified
          (copied, bytes) = (copied + 1, bytes + size)
        }
        (:folder, :nothing | :folder) => {
          expect paths_below("out/{name}") == if pair.1 is :folder { ["d", "s"] } else { ["s"] }
          (copied, bytes) = (copied + 1, bytes + 1)
        }
        else => failed += 1
      }

      if copied == earlier { expect metadata("out/{name}") == before[name] }
    }

    expect result.stdout == answer(copied, bytes, unchanged, skipped, failed)
    expect result.exit_code == min(failed, 1) and result.stderr.lines().size == skipped + failed
    ended = end_period()
    expect ended.bytes == i128(bytes) and ended.chunks * chunk >= bytes and not ended.is_disturbed
  })
}
