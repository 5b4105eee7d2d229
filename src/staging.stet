// Stages a tree through the gate, as several jobs at once.
import file_changes
import system
import unix
import ./crew
import ./gate { Gate }
import ./job { Job }
import ./partial { Chunk, Partial }
import ./survey { SourceFile, Survey, Tally, Trees }
import ./suspension { Suspension }

// The files that a job takes on at once: as many as fit in a chunk, or a single larger one.
type Share = List<SourceFile>

const most_files_in_chunk = 256

// The descriptors that the process needs, and that each job does besides those of its chunk.
const process_descriptors = 32
const job_descriptors = 9

data Staffing { jobs: Size, files_in_chunk: Size }

// Each file of a chunk stays open until the chunk is synced, and every job may have a slot at once.
fn Staffing.within(descriptors: Int, most_jobs: Size) -> Staffing {
  require most_jobs > 0

  spare = descriptors - process_descriptors
  jobs = (spare / (2 * job_descriptors)).clamp(1, most_jobs)
  Staffing { jobs, files_in_chunk: (spare / jobs - job_descriptors).clamp(1, most_files_in_chunk) }
}

fn descriptor_limit() -> Int {
  if Process.resource_limit(:files) is :ok(soft, _) { soft } else { unix.unlimited }
}

spec fn files_in(shares: [Share]) -> [SourceFile] {
  last = shares.last() else return []
  files_in(shares[..shares.size - 1]) + last
}

fn share_out(files: [SourceFile], chunk_bytes: Size, most_files: Size) -> List<Share> {
  // No file is left out, or given to two jobs.
  claim files_in(result) == files

  var shares = List<Share>(), share = Share(), bytes = 0
  for file in files {
    if not share.is_empty() and (share.size >= most_files or bytes + file.size > chunk_bytes) {
      shares.push(replace(edit share, []))
      bytes = 0
    }

    share.push(file)
    bytes += file.size
  }

  if not share.is_empty() { shares.push(share) }
  shares
}

// What the jobs have in common: the shares that none has taken, and what they've done.
type Progress { shares: Deque<Share>, done: Tally }

locked port Backlog = Progress { take_share, add, total }

fn Progress.take_share(edit self) -> Share? { @shares.pop_front() }

fn Progress.add(edit self, more: Tally) { @done = @done.plus(more) }

fn Progress.total(self) -> Tally { @done }

// What one job has left to copy, and what it has done.
type Stager {
  trees: read Trees,
  left: Deque<Text> = Deque(),
  begun: Partial? = none,  // the first one's copy, if a chunk has ended in it
  tally: Tally = Tally {},
}

fn Stager.write_file(edit self, path: Str, edit chunk: Chunk) {
  begun = @begun.take()
  from = @trees.source.open(path)
  chunk.add(from, begun else Partial.begin(from, @trees.dest, path), @trees.dest)
}

// After a chunk's sync, names a copy that's whole, and keeps one that's begun for the next chunk.
fn Stager.settle(edit self, take file: Partial, edit named: List<SourceFile>) {
  if file.sync is :failed(reason) { fail @trees.dest.error(file.path, reason) }
  match file.state {
    :whole => {
      copied = SourceFile { path: file.path, size: file.written }
      file.publish(@trees.dest)
      named.push(copied)
    }
    :begun => {
      @left.push_front(file.path)
      @begun = file
    }
    :failed => {}
  }
}

// Files only count as copied once their names are durable.
fn Stager.sync_names(edit self, files: [SourceFile]) {
  folders = Set<Text>.of(files.map(file => partial.folder_of(file.path)))
  @trees.dest.sync_all(folders.keys()) catch e {
    for file in files { @tally.add_failure(@trees.dest.error(file.path, e.reason)) }
    return
  }

  @tally.copied += files.size
  @tally.bytes += files.sum(file => file.size)
}

// Copies and syncs a chunk, and returns the bytes that it moved. Ctrl-Z cuts it short.
fn Stager.copy_chunk(edit self, chunk_bytes: Size) -> Size {
  claim if succeeds { result <= chunk_bytes and Chunk.sync returned _ }
  claim before Chunk.add(_, _, _, _) { Chunk.sync never called }

  var chunk = Chunk(chunk_bytes)
  while chunk.copies.last()?.state is not some(:begun) and @left.pop_front() is some(path) {
    @write_file(path, edit chunk) catch e { @tally.add_failure(e) }
    if suspension.must_end_chunk() { break }
  }

  moved = chunk.bytes
  var named = List<SourceFile>()
  for file in take chunk.sync() {
    has_failed = file.state is :failed
    @settle(file, edit named) catch e {
      if not has_failed { @tally.add_failure(e) }
    }
  }

  @sync_names(named)
  moved
}

// Gives the job another share if it has finished its own. Returns whether it has anything to copy.
fn Stager.find_work(edit self) -> Bool {
  if @left.is_empty() and Backlog.take_share() is some(share) {
    for file in share { @left.push_back(file.path) }
  }

  not @left.is_empty()
}

// One job. It takes a share before it queues, so it never waits for a slot that it won't use.
fn work(at: Gate, trees: Trees, chunk_bytes: Size) {
  // Each chunk waits for a slot of its own.
  claim before Stager.copy_chunk(_, _) {
    Job.arrive returned _
      and Job.pass.calls.size == Stager.copy_chunk.calls.size
      and Job.pass never failed
      and Job.finish never called
  }

  // Each is reported, with its own bytes.
  claim before Job.pass(_, bytes) { last Stager.copy_chunk returned moved and moved == bytes }
  claim before Job.finish(_, bytes) { last Stager.copy_chunk returned moved and moved == bytes }
  claim if succeeds {
    Job.pass.calls.size + Job.finish.calls.size == Stager.copy_chunk.calls.size
  }

  var stager = Stager { trees }
  if not stager.find_work() { return }
  var me = Job.arrive(at), moved = stager.copy_chunk(chunk_bytes)
  while stager.find_work() {
    me.pass(moved)
    moved = stager.copy_chunk(chunk_bytes)
  }

  me.finish(moved)
  me.ticket.discard()
  Backlog.add(stager.tally)
}

pub fn stage(at: Gate, from: Path, to: Path, most_jobs: Size, chunk_bytes: Size) -> Tally {
  require most_jobs > 0, chunk_bytes > 0

  trees = Trees.open(from, to, at)
  found = Survey.of(trees)
  staffing = Staffing.within(descriptor_limit(), most_jobs)
  shares = share_out(found.to_copy, chunk_bytes, staffing.files_in_chunk)
  jobs = min(staffing.jobs, shares.size)
  tally = with Backlog = Progress { shares: Deque.of(shares), done: found.tally } {
    crew.run(at, jobs, member => with Suspension = member { work(at, trees, chunk_bytes) })
    Backlog.total()
  }

  // Whoever put these there may have been killed before syncing them.
  file_changes.sync_reachable(trees.dest, found.in_place)
  tally
}
