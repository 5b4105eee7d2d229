// A copy that `stage` is making. It has a hidden name until it's whole and synced.
import file_details
import file_trees
import io
import system
import tasks
import unix
import ./suspension

const prefix = ".crowd-"
const suffix = ".partial"
const digits = 12

// A partial file's writer holds a lock on this byte, which the kernel releases however it ends.
// It's the one that std locks in the partial files that it makes for `copy`.
const in_use_byte = 1 << 62

// How much is held in memory, whatever the size of a chunk.
const buffer_bytes = 1 << 20

// Removes the file when it's dropped. The folder `dest` has to be open until then.
unique type HiddenName { dest: system.FileId, path: Text } cleanup discard(dest, path)

// If this fails, the next run removes the file.
fn discard(dest: system.OpenFile, path: Str) {
  _ = Fs.remove(dest.below(system.raw_name_bytes(path)))
}

pub type State = begun | whole | failed
pub type SyncState = due | done | failed(system.FsError)

pub type Partial {
  hidden: HiddenName,
  file: io.File,
  device: Int,
  original: unix.Metadata,
  pub readonly path: Text,
  pub readonly written: Size = 0,
  pub readonly state: State = :begun,
  pub readonly sync: SyncState = :due,
}
  claim if @state is :whole { @written == @original.size }

// The folder that a path below the top of a tree is in. The top itself is "".
pub fn folder_of(path: Str) -> Str { path[..path.find_last('/') else 0] }

pub fn join(folder: Str, name: Str) -> Text {
  if folder.is_empty() { name } else { "{folder}/{name}" }
}

fn create_hidden(dest: io.Folder, place: Str, mode: Int) -> (HiddenName, io.File) {
  loop {
    path = join(folder_of(place), "{prefix}{Random.below(1 << (4 * digits)).hex(digits)}{suffix}")
    file = dest.create_new(path, replacing: place, mode: mode)
    hidden = HiddenName { dest: dest.handle.id(), path }

    // Until it's locked, another run can take it for abandoned, and then this one starts again.
    match Disk.lock(file.handle, in_use_byte, 1, :exclusive) {
      :done => if file_details.metadata_of(file).links > 0 { return (hidden, file) }
      :failed(:unsupported) => return (hidden, file)
      :failed(:busy) => {}
      :failed(reason) => fail file.error(reason)
    }
  }
}

// Says whether `stage` or `copy` gives such a name to a partial file.
pub fn is_partial_name(name: Str) -> Bool {
  if name.strip_prefix(prefix)?.strip_suffix(suffix) is some(number) {
    return number.size == digits and number.parse_digits(16) is not none
  }

  name.ends_with(".saving~") and file_trees.is_unfinished(system.raw_name_bytes(name))
}

// Removes a partial file, unless its writer is still running.
pub fn remove_if_abandoned(dest: io.Folder, path: Str) {
  claim before io.Folder.remove(_, removed, _) { removed == path and last Disk.lock returned :done }

  file = dest.open(path) catch io.Error { reason: :missing | :is_folder | :not_file | :link, .. } {
    return
  }

  // `copy` has only a shared lock for its last moment, which wouldn't keep this one out.
  if Disk.is_locked(file.handle, in_use_byte, 1) is :locked { return }
  match Disk.lock(file.handle, in_use_byte, 1, :shared) {
    :done => {}
    :failed(:busy) => return
    :failed(reason) => fail file.error(reason)
  }

  // `copy` uses its names again.
  if dest.stat(path) is some(there) and there.is_same_file(file.stat()) {
    dest.remove(path, durable: false)
  }
}

// Begins a copy of `from`, whose place is `path` below `dest`.
pub fn Partial.begin(from: io.File, dest: io.Folder, path: Str) -> Partial {
  claim if succeeds { result.written == 0 and result.state is :begun }

  original = file_details.metadata_of(from)

  // The copy belongs to this user, who could read the original whatever its owner's bits say.
  (hidden, created) = create_hidden(dest, path, (original.mode & 0o777) | 0o400) catch e {
    fail dest.error(path, e.reason)
  }

  file = io.File.of(created.into_handle(), dest.name_of(path))
  Partial { hidden, device: file.stat().device, file, original, path }
}

// Each byte in this range has been written.
spec fn is_written(start: Int, end: Int) -> Bool {
  every offset in start..end {
    any io.File.write_at(_, at, bytes) returned _ { at <= offset < at + bytes.size }
  }
}

// Copies up to `most` more bytes, or fewer if the job has to step aside. Fails if `from` isn't as
// it was when the copy began.
fn Partial.copy_more(edit self, from: io.File, most: Size) {
  require @state is :begun
  claim old @written <= @written <= old @written + most
  claim @sync is :due and @original == old @original and (@state is :failed) == fails
  claim if succeeds { is_written(old @written, @written) }

  // What's written is what was just read from the same place.
  claim before io.File.write_at(to, at, written) {
    last io.File.read_exact(file, read_at, _) returned some(bytes)
      and file.name == from.name
      and to.name == old @file.name
      and read_at == at
      and bytes == written
  }

  // Only a copy of all of an unchanged source gets its time, which is what the next run goes by.
  claim if @state is :whole {
    file_details.set_metadata(modified: @original.modified) returned _
  }

  claim before file_details.set_metadata(_, _, _, _, _, _, _) {
    is_written(old @written, old @original.size)
      and last file_details.metadata_of returned now
      and now.size == old @original.size
      and now.modified == old @original.modified
  }

  (@state, @sync) = (:failed, :due)
  end = min(@written + most, @original.size)
  while @written < end and not suspension.must_end_chunk() {
    if not tasks.yield_now() { fail from.error(:canceled) }
    bytes =
      from.read_exact(@written, min(buffer_bytes, end - @written)) else fail from.error(:changed)
    @file.write_at(@written, bytes) catch e {
      @written += (@file.size() - @written).clamp(0, bytes.size)  // Some may have been written.
      fail e
    }

    @written += bytes.size
  }

  now = file_details.metadata_of(from)
  if not now.is_same_file(@original) or not is_alike(now, @original) { fail from.error(:changed) }
  if @written != @original.size {
    @state = :begun
    return
  }

  // Files in /proc and the like give their size as 0.
  if from.read_exact(@written, 1) is not none { fail from.error(:changed) }
  file_details.set_metadata(@file, modified: @original.modified)
  @state = :whole
}

// Two files count as having the same contents if they have the same size and time.
pub fn is_alike(one: unix.Metadata, other: unix.Metadata) -> Bool {
  one.size == other.size and one.modified == other.modified
}

// Gives the copy its name, which isn't durable until its folder is synced.
pub fn Partial.publish(take self, dest: io.Folder) {
  require @state is :whole, @sync is :done

  Partial { hidden, path, .. } = take self

  // A rename would replace a link or a pipe that has taken the place meanwhile.
  if file_details.metadata_in(dest, path) is some(there) and there.kind is not :file {
    fail dest.error(path, :not_file)
  }

  dest.rename(hidden.path, path, durable: false) catch e { fail dest.error(path, e.reason) }
  hidden.cancel_cleanup()
}

// The copies that a job writes in one slot, and syncs together.
pub type Chunk {
  pub readonly copies: List<Partial> = [],
  pub readonly bytes: Size = 0,
  pub readonly most_bytes: Size,
  // A folder on each device. A file system only reports the errors since a handle was opened.
  disks: Map<Int, system.OpenFile> = Map(),
}
  claim @bytes <= @most_bytes

pub fn Chunk.new(most_bytes: Size) -> Chunk { Chunk { most_bytes } }

// Copies as much of a file as there's room and time for. The chunk keeps the copy even if that
// fails, since what it moved is synced and reported too.
pub fn Chunk.add(edit self, from: io.File, take to: Partial, dest: io.Folder) {
  if not @disks.has(to.device) {
    match Disk.open(dest.handle.below(system.raw_name_bytes(folder_of(to.path))), :read, :default) {
      :ok(folder) => @disks[to.device] = folder
      :failed(reason) => fail to.file.error(reason)
    }
  }

  start = to.written
  var failure: io.Error? = none
  to.copy_more(from, @most_bytes - @bytes) catch e { failure = e }
  @bytes += to.written - start
  @copies.push(to)
  if failure is some(e) { fail e }
}

// Beyond this many files, it's quicker to sync their whole file system than each of them.
const most_synced_singly = 8

// Returns the copies, each with how its sync ended.
pub fn Chunk.sync(take self) -> List<Partial> {
  if @copies.size > most_synced_singly {
    for device, folder in @disks {
      outcome = sync_disk(folder)
      for edit partial in @copies {
        if partial.device == device { partial.sync = outcome }
      }
    }
  }

  for edit partial in @copies {
    if partial.sync is :due { partial.sync = sync_file(partial.file) }
  }

  take @copies
}

fn sync_disk(folder: system.OpenFile) -> SyncState {
  match FileControl.sync_filesystem(folder) {
    :done => :done
    :failed(:invalid | :busy) => :due  // It can't be done here, as on FUSE.
    :failed(reason) => :failed(reason)
    else => :failed(:canceled)
  }
}

fn sync_file(file: io.File) -> SyncState {
  file.sync() catch e { return :failed(e.reason) }
  :done
}
