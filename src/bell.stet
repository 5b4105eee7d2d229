// A named pipe that wakes a waiter at once, and takes no inotify instance. It's only a hint to look
// at the ticket, so nothing fails where it doesn't work, as on a disk that can't hold a pipe.
import exec
import file_details
import net
import tasks

pub type Bell { pipe: net.Conn }

// Each side opens both ends, so that neither finds the pipe closed when the other lets go.
fn open(path: Path) -> Bell? {
  if Exec.open_stream(path, :both) is :ok(pipe) { Bell { pipe } } else { none }
}

// Hears every ring from now on. It makes the pipe if there's none.
pub fn listen(path: Path) -> Bell? {
  if open(path) is some(bell) { return bell }
  file_details.make_pipe(path, 0o666) catch _ { return none }
  open(path)
}

// Waits for a ring, or until the time is up. Returns false if the bell is broken.
pub fn Bell.wait(self, time: Duration) -> Bool {
  var rings = List<u8>()
  tasks.limit_waits(time, () => Net.read(@pipe, edit rings, 64)) is not :closed | :malformed
}

// A ring is lost if nobody is listening.
pub fn ring(path: Path) {
  if open(path) is some(bell) { _ = Net.write(bell.pipe, "\n") }
}
