// The slot folder that the jobs share. No process is in charge of it: whoever changes it holds its
// lock meanwhile.
import error
import io
import ./history { Entry, Tail }

pub type Gate { folder: Path }

pub fn Gate.history_file(self) -> Path { "{@folder}/history.jsonl" }

fn Gate.lock(self, shared: Bool = false) -> io.Lock { io.lock("{@folder}/", shared: shared) }

pub fn create(folder: Path, first: Entry) {
  gate = Gate { folder }
  io.make_folders(folder)
  history.create(gate.history_file(), first) catch io.Error { reason: :exists, .. } {
    fail error.other("{folder.display()} is a gate already")
  }
}

pub fn open(take folder: Path) -> Gate {
  gate = Gate { folder }
  if not io.exists(gate.history_file()) {
    fail error.other("{folder.display()} isn't a gate: make one with `crowd init`")
  }

  gate
}

pub fn Gate.read_tail(self) -> Tail {
  _lock = @lock(shared: true)
  history.read_tail(@history_file())
}
