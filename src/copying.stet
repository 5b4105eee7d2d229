// Copies files through the gate, a chunk at a time.
import error
import file_changes
import file_details
import io
import system
import tasks
import ./gate { Gate }
import ./job { Job }

pub data Source { path: Path, name: Text }

// How much is held in memory, whatever the size of a chunk.
const buffer_bytes = 1 << 20

type Copier {
  gate: Gate,
  chunk_bytes: Size,
  job: Job? = none,  // none until the first chunk
  // The size of the chunk whose slot the job holds. It's reported on the way to the next one.
  unreported: Size = 0,
}

fn Copier.begin_chunk(edit self) {
  claim if succeeds {
    Job.arrive returned _ or Job.pass(bytes: old @unreported) returned _
  }

  if edit @job is some(me) { me.pass(@unreported) } else { @job = Job.arrive(@gate) }
}

// Each byte in this range has been written.
spec fn is_written(start: Int, end: Int) -> Bool {
  every offset in start..end {
    any system.OpenFile.write_at(_, at, bytes) returned _ { at <= offset < at + bytes.size }
  }
}

// The sync makes this measure the disk and not the page cache. It also keeps a job from leaving
// writes behind that would crowd the disk after it has given up its slot.
fn copy_chunk(from: io.File, to: system.OpenFile, start: Size, end: Size) {
  claim if succeeds { is_written(start, end) and system.OpenFile.sync returned _ }

  // No write is left behind the sync.
  claim before system.OpenFile.write_at(_, _, _) { system.OpenFile.sync never called }

  // What's written is what was just read from the same place.
  claim before system.OpenFile.write_at(_, at, written) {
    last io.File.read_exact(file, read_at, _) returned some(bytes)
      and file.name == from.name
      and read_at == at
      and bytes == written
  }

  for at in start..end by buffer_bytes {
    if not tasks.yield_now() { fail from.error(:canceled) }
    bytes = from.read_exact(at, min(buffer_bytes, end - at)) else fail from.error(:changed)
    to.write_at(at, bytes)
  }

  to.sync()
}

fn Copier.copy_contents(edit self, from: io.File, to: system.OpenFile) {
  claim if succeeds {
    any io.File.size(file) returned length { file.name == from.name and is_written(0, length) }
  }

  claim never uses system.OpenFile.write_at except [copy_chunk, Copier.begin_chunk]

  // Each chunk waits for a slot of its own.
  claim before copy_chunk(_, _, _, _) { Copier.begin_chunk.calls.size == copy_chunk.calls.size + 1 }

  size = from.size()
  var done = 0

  // An empty file is one chunk too.
  loop {
    invariant is_written(0, done)
    invariant Copier.begin_chunk.calls.size == copy_chunk.calls.size

    bytes = min(@chunk_bytes, size - done)
    @begin_chunk()
    copy_chunk(from, to, done, done + bytes)
    @unreported = bytes
    done += bytes
    if done == size { break }
  }

  // Files in /proc and the like give their size as 0.
  if from.read_exact(size, 1) is not none { fail from.error(:changed) }
}

fn Copier.copy_file(edit self, source: Source, folder: io.Folder) {
  // The new file only gets its name once all of it has been copied.
  claim before file_changes.PendingFile.commit(_) { Copier.copy_contents returned _ }
  claim before file_changes.PendingFile.commit(_) { io.File.fail_if_changed returned _ }
  claim if succeeds { file_changes.PendingFile.commit returned _ }

  from = file_details.open_regular_file(source.path)
  original = file_details.metadata_of(from)
  if file_details.metadata_in(folder, source.name) is some(there) and there.is_same_file(original) {
    fail error.other("{source.path.display()} would be copied onto itself")
  }

  // The copy belongs to this user, who could read the original whatever its owner's bits say.
  options = file_changes.SaveOptions { mode: (original.mode & 0o777) | 0o400 }
  file_changes.with_uncommitted_file_in(folder, source.name, options, pending => {
    from.fail_if_changed(() => @copy_contents(from, pending.file)) catch system.FsError(reason) {
      fail folder.error(source.name, reason)
    }

    pending.commit()
  })
}

// Copies each source into the folder, and stops at the first that fails.
pub fn copy_all(take at: Gate, sources: [Source], to: Path, chunk_bytes: Size) -> u8 {
  require chunk_bytes > 0

  var names = Set<Text>()
  for source in sources {
    if names.has(source.name) { fail error.other("two of the files are named {source.name}") }
    names.add(source.name)
  }

  folder = io.Folder.open_to_edit(to)
  var copier = Copier { gate: at, chunk_bytes }
  for source in sources { copier.copy_file(source, folder) }

  if copier.job.take() is some(me) { me.report_and_leave(() => copier.unreported) }
  0
}
