// Runs another program as one chunk.
import exec
import file_details
import file_trees
import io
import net
import system
import tasks
import ./gate { Gate }
import ./job { Job }

// How much a command moved: a number that was given, or the size of a file or a folder once it has
// ended.
pub type Amount = bytes(Size) | size_of(Path)

// As with env and timeout, these codes say that the command didn't run.
pub const gate_failed: u8 = 125
const not_runnable: u8 = 126
const not_found: u8 = 127

// How long a command has to clean up after a signal.
pub const grace = 10s

// Adds up the regular files at any depth, and follows no link. Fails if any part can't be read.
fn folder_size(folder: io.Folder) -> Size {
  var total: Size = 0
  file_trees.walk_in(folder, entry => {
    if not tasks.yield_now() { fail file_trees.error_at(entry, :canceled) }
    if entry.event is :failed(reason) { fail file_trees.error_at(entry, reason) }
    if entry.event is :found(:file) and file_trees.open_entry(entry) is some(file) {
      total = Size.of(total + file.size()) else fail file.error(:too_large)
    }

    :enter
  })

  total
}

fn Amount.measure(self) -> Size {
  match self {
    :bytes(count) => count
    :size_of(path) => {
      opened = io.open(path)
      if opened.stat().kind is not :folder { return opened.size() }

      // The walk's failures only name the part below the folder.
      folder_size(file_details.folder_of(opened)) catch e {
        fail io.error(path.inside(e.path) else path, e.reason)
      }
    }
  }
}

// Returns the descriptors to give the command, which it gets as 3, 4 and so on. They're the ones
// that this process inherited, and in the first gap a copy of the ticket's lock. So if this process
// is killed, the slot stays taken for as long as anything that the command started is at work.
fn descriptors_with(ticket: io.File) -> List<net.Conn> {
  var descriptors = List<net.Conn>()
  loop {
    match Exec.inherited(system.any_setting("{3 + descriptors.size}")) {
      :ok(inherited) => descriptors.push(inherited)
      :failed(:closed) => break
      // A device or a folder can't be passed on this way, and the lock mustn't take its number.
      :failed(_) => return descriptors
    }
  }

  match Exec.from_file(ticket.handle, 0) {
    :ok(lock) => descriptors.push(lock)
    :failed(reason) => fail ticket.error(reason)
  }

  descriptors
}

fn run_holding(ticket: io.File, command: Command) -> exec.ExitStatus {
  descriptors = descriptors_with(ticket)
  options = exec.Start {
    input: :inherit,
    output: :inherit,
    error: :inherit,
    group: :inherit,
    extra_fds: descriptors.map(descriptor => descriptor.id()),
    passes_inherited_fds: true,
  }

  exec.run(command, options, stop: exec.StopOptions { grace }).status catch e { e.result.status }
}

// Returns the command's exit code.
pub fn run(take at: Gate, program: Str, arguments: [Text], amount: Amount) -> u8 {
  claim before run_holding(_, _) { Job.arrive returned _ }

  me = Job.arrive(at)
  status = run_holding(me.ticket.file, exec.any_program(program, arguments))
  if status is :canceled { fail me.ticket.file.error(:canceled) }
  me.report_and_leave(() => if status is :exited(0) { amount.measure() } else { none })

  match status {
    :exited(code) => u8(code)
    :killed(signal) => u8(128 + signal)
    :failed(:missing) => io.report(not_found, "crowd: {program}: no such program")
    :failed(reason) => io.report(not_runnable, "crowd: {program}: {reason}")
    :not_runnable => io.report(not_runnable, "crowd: {program}: it isn't a program")
    :timed_out | :needs_terminal | :too_large | :canceled => {
      panic("the command has no limits, and shares the terminal")
    }
  }
}
