// Lets a program in any language use the gate. It sends a line, and reads one in reply:
//
//     enter       go    once it has a slot
//     next BYTES  go    reports a chunk, and waits for the next slot
//     done BYTES  ok    reports a chunk, and gives up the slot
import error
import io
import ./gate { Gate }
import ./job { Job }

type Request = enter | next(Size) | done(Size)

fn parse(line: [u8]) -> Request? {
  match (try line.utf8()).words().list() {
    ["enter"] => :enter
    ["next", bytes] => :next(try Size.of(try bytes.to_int()))
    ["done", bytes] => :done(try Size.of(try bytes.to_int()))
    else => none
  }
}

expect parse("next 12") == :next(12) and parse(" done\t0 ") == :done(0)

expect parse(each("", "next", "next -1", "done 1.5", "enter 1", "done 99999999999999999999"))
  is none

pub fn serve(at: Gate) -> u8 {
  var arrived: Job? = none, has_slot = false
  io.each_stdin_line(line => {
    request = parse(line)
    match request {
      some(:enter) if arrived is none => arrived = Job.arrive(at)
      some(:enter) if not has_slot => arrived?.enter()
      some(:next(bytes)) if has_slot => arrived?.pass(bytes)
      some(:done(bytes)) if has_slot => arrived?.finish(bytes)
      _ if has_slot => fail error.other("expected `next BYTES` or `done BYTES`")
      else => fail error.other("expected `enter`")
    }

    has_slot = request is not some(:done(_))
    io.write_stdout(if has_slot { "go\n" } else { "ok\n" })
  })

  if take arrived is some(me) { me.leave() }
  0
}
