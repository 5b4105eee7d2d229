// The part of `stage` that needs no slot. It makes DEST's folders, and finds the files to copy.
import error
import file_details
import io
import system
import tasks
import unix
import ./gate { Gate }
import ./partial

// Both are open, so that no path below them follows a link, and none can change the source.
pub type Trees {
  pub readonly source: io.Folder,
  pub readonly dest: io.Folder,
  gate_folder: unix.Metadata,
}

fn look_at(tree: io.Folder, path: Str) -> unix.Metadata {
  file_details.metadata_in(tree, path) else fail tree.error(path, :missing)
}

fn new_folder_mode(source: io.Folder, path: Str) -> Int {
  (look_at(source, path).mode & 0o777) | 0o700
}

// Not even the umask takes a new folder away from its owner.
fn open_to_owner(dest: io.Folder, path: Str) {
  mode = look_at(dest, path).mode
  if (mode & 0o700) != 0o700 { file_details.set_metadata(dest, path, mode: mode | 0o700) }
}

spec fn were_found_apart(one: Path, other: Path) -> Bool {
  io.is_within(one, other) returned false and io.is_within(other, one) returned false
}

// Makes `to` if it's missing. It writes nothing if it refuses.
pub fn Trees.open(from: Path, to: Path, at: Gate) -> Trees {
  claim before file_details.make_folder(_, _, _) { were_found_apart(from, to) }
  claim if succeeds { were_found_apart(from, to) }

  source = io.Folder.open_to_read(from)
  if io.is_within(to, from) or io.is_within(from, to) {
    fail error.other("{from.display()} and {to.display()} are the same, or one is inside the other")
  }

  if io.is_within(at.tickets().folder, from) {
    fail error.other("the gate is in {from.display()}, which mustn't change")
  }

  is_new = not io.exists(to)
  if is_new {
    file_details.make_folder(to, new_folder_mode(source, ""), durable: false)
  }

  dest = io.Folder.open_to_edit(to)
  if is_new { open_to_owner(dest, "") }

  // This only syncs its name, which an earlier run that made it may not have done.
  io.make_folders(to)
  Trees { source, dest, gate_folder: file_details.metadata_of(io.open(at.folder)) }
}

pub data Tally {
  copied: Int = 0,
  bytes: Int = 0,
  unchanged: Int = 0,
  skipped: Int = 0,
  failed: Int = 0,
}

pub fn Tally.plus(self, other: Tally) -> Tally {
  Tally {
    copied: @copied + other.copied,
    bytes: @bytes + other.bytes,
    unchanged: @unchanged + other.unchanged,
    skipped: @skipped + other.skipped,
    failed: @failed + other.failed,
  }
}

// Names and counts a file or a folder that has failed. It fails itself if the run has to stop.
pub fn Tally.add_failure(edit self, take failure: io.Error) {
  if failure.reason is :full or tasks.is_canceled() { fail failure }
  Log.line("crowd: {failure}")
  @failed += 1
}

// Paths are from the top of either tree.
pub data SourceFile { path: Text, size: Size }

pub data Survey {
  to_copy: List<SourceFile> = [],
  in_place: List<Text> = [],  // the folders and the unchanged files
  tally: Tally = Tally {},
}

type Verdict = skip | enter | copy_file | unchanged | place_taken

fn judge(original: unix.Metadata, there: unix.Metadata?) -> Verdict {
  claim (result is :skip) == (original.kind is not :file | :folder)
  claim (result is :unchanged)
    == (original.kind is :file
      and there is some(other)
      and other.kind is :file
      and other.size == original.size
      and other.modified == original.modified)

  // Only a file is ever replaced, and only a folder is ever entered, so no link is followed.
  claim if result is :copy_file { original.kind is :file and there?.kind is none | some(:file) }
  claim if result is :enter {
    original.kind is :folder and there?.kind is none | some(:folder)
  }

  claim if result is :place_taken { there is some(other) and other.kind != original.kind }

  if original.kind is not :file | :folder { return :skip }
  if there is some(other) and other.kind != original.kind { return :place_taken }
  if original.kind is :folder { return :enter }
  if there is some(other) and partial.is_alike(original, other) { :unchanged } else { :copy_file }
}

// Makes a folder's place in DEST, unless it's there.
fn Trees.make_place(self, folder: Str) {
  if @dest.exists(folder) { return }
  @dest.make_folders(folder, new_folder_mode(@source, folder), durable: false)
  open_to_owner(@dest, folder)
}

// Removes the partial files that killed runs left in a folder. One of the source's `names` is a
// copy, whatever it looks like.
fn Trees.tidy(self, folder: Str, names: [Text]) {
  for name in @dest.list_names(folder) {
    if not partial.is_partial_name(name) or names.has(name) { continue }
    partial.remove_if_abandoned(@dest, partial.join(folder, name)) catch e {
      Log.line("crowd: a partial file was left: {e}")
    }
  }
}

// Returns whether the entry is a folder to go into.
fn Survey.add_entry(edit self, trees: Trees, path: Str, belongs_to_gate: Bool) -> Bool {
  original = look_at(trees.source, path)
  there = file_details.metadata_in(trees.dest, path)
  match judge(original, there) {
    :skip => {
      Log.line("crowd: skipped {trees.source.name_of(path)}: it's {describe(original.kind)}")
      @tally.skipped += 1
    }
    _ if belongs_to_gate => @add_clash(trees.dest.name_of(path), "part of the gate")
    :place_taken => @add_clash(trees.dest.name_of(path), describe(there?.kind))
    :enter => return true
    :copy_file => @to_copy.push(SourceFile { path, size: original.size })
    :unchanged => {
      @in_place.push(path)
      @tally.unchanged += 1
    }
  }

  false
}

fn Survey.add_clash(edit self, place: Str, occupant: LogLine) {
  Log.line("crowd: {place}: the place is taken by {occupant}")
  @tally.failed += 1
}

table describe(kind: system.FileKind?) -> LogLine {
  some(:file)   => "a file"
  some(:folder) => "a folder"
  some(:link)   => "a link"
  some(:pipe)   => "a pipe"
  some(:socket) => "a socket"
  else          => "a device"
}

// Returns the folders to go into next.
fn Survey.add_folder(edit self, trees: Trees, folder: Str) -> List<Text> {
  names = trees.source.list_names(folder)
  trees.make_place(folder)
  trees.tidy(folder, names)
  is_gate = look_at(trees.dest, folder).is_same_file(trees.gate_folder)
  @in_place.push(folder)

  var below = List<Text>()
  for name in names {
    if not tasks.yield_now() { fail trees.source.error(folder, :canceled) }
    path = partial.join(folder, name)
    is_folder = @add_entry(trees, path, is_gate and gate.own_names.has(name)) catch e {
      @tally.add_failure(e)
      continue
    }

    if is_folder { below.push(path) }
  }

  below
}

pub fn Survey.of(trees: Trees) -> Survey {
  var survey = Survey {}, folders: List<Text> = [""]
  while folders.pop() is some(folder) {
    below = survey.add_folder(trees, folder) catch e {
      survey.tally.add_failure(e)
      continue
    }

    folders.append(below.reversed())
  }

  survey
}
