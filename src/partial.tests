import system { FakeDisk }

with Fs, Disk, FileInfo, FileControl = FakeDisk.new()

fn open_dest() -> io.Folder {
  io.make_folders("out/sub")
  io.save("out/sub/a", "old")
  io.Folder.open_to_edit("out")
}

fn synced(take partial: Partial) -> Partial {
  var copies = Chunk { copies: [partial], most_bytes: 0 }.sync()
  copies.remove(0)
}

type Step = Int where 1 <= it <= 9

test "a copy takes its place with its source's bytes and time, and not before" (
  contents: List<u8>,
  step: Step,
) {
  io.save("a", contents)
  time = system.FileTime.from_seconds(1000, 123)
  file_details.set_times("a", time, time)
  (from, dest) = (io.open("a"), open_dest())
  var partial = Partial.begin(from, dest, "sub/a")
  while partial.state is :begun {
    before = partial.written
    partial.copy_more(from, step)
    expect partial.written == min(before + step, contents.size)
  }

  partial = synced(partial)
  expect dest.read_text("sub/a") == "old"
  partial.publish(dest)
  expect dest.read("sub/a") == contents and dest.stat("sub/a")?.modified == time
  expect dest.list_names("sub") == ["a"]
}

test "a copy whose source changes fails, and leaves nothing behind" {
  io.save("a", "1234")
  dest = open_dest()
  {
    var partial = Partial.begin(io.open("a"), dest, "sub/a")
    partial.copy_more(io.open("a"), 2)
    time = io.open("a").stat().modified
    change = each("grown", "cut", "touched", "replaced")
    match change {
      "grown" => io.open_to_write("a").resize(5)
      "cut" => io.open_to_write("a").resize(3)
      "replaced" => io.save("a", "abcd")
      else => {}
    }

    later = system.FileTime.from_seconds(time.seconds + 1)
    file_details.set_times("a", if change == "touched" { later } else { time }, time)
    expect partial.copy_more(io.open("a"), 2) fails io.Error { reason: :changed, .. }
  }

  expect dest.list_names("sub") == ["a"] and dest.read_text("sub/a") == "old"
}

test "a link that takes the place during a copy is left as it is" {
  io.save("a", "1234")
  (from, dest) = (io.open("a"), open_dest())
  var partial = Partial.begin(from, dest, "b")
  partial.copy_more(from, 4)
  partial = synced(partial)
  file_details.make_symlink("sub/a", "out/b")
  expect partial.publish(dest) fails io.Error { path: "out/b", reason: :not_file, .. }
  expect io.read_text("out/b") == "old" and dest.list_names() == ["b", "sub"]
}

// Writes copies of the file a, in turn to `dest` and to a disk that's mounted in it.
fn write_chunk(dest: io.Folder, count: Size) -> Chunk {
  io.save("a", "1234")
  io.make_folders("out/mounted")
  Fs.mount("out/mounted")
  var chunk = Chunk(100)
  for at in 0..count {
    path = join(["", "mounted"][at % 2], "{at}")
    chunk.add(io.open("a"), Partial.begin(io.open("a"), dest, path), dest)
  }

  chunk
}

test "a chunk's copies survive a power cut, however many there are and whatever their disks" {
  (dest, count) = (open_dest(), each(2, 8, 9))
  chunk = write_chunk(dest, count)
  if count > 8 and each(false, true) { FileControl.sync_filesystem.answer_next(:failed(:invalid)) }
  copies = chunk.sync()
  expect FileControl.sync_filesystem.calls.size == if count > 8 { 2 } else { 0 }
  paths: List<Text> = copies.map(partial => partial.path)
  for partial in take copies { partial.publish(dest) }
  dest.sync_all(["", "mounted"])
  Disk.restart(each(0..4))
  for path in paths {
    expect io.Folder.open_to_read("out").read_text(path) == "1234"
  }
}

test "a disk's sync that fails is the failure of each copy on that disk" {
  dest = open_dest()
  chunk = write_chunk(dest, 10)
  FileControl.sync_filesystem.answer_next(:failed(:other))
  copies = chunk.sync()
  for at, partial in copies {
    expect partial.sync == if at % 2 == 0 { :failed(:other) } else { :done }
  }
}

test is_partial_name {
  ".crowd-0123456789ab.partial"   => true
  ".a.af63dc4c8601ec8c.saving~"   => true
  ".a.af63dc4c8601ec8c-2.saving~" => true
  ".crowd-1.partial"              => false
  ".crowd-my-own-notes.partial"   => false
  ".a.saving~"                    => false
  ".partial-tree-of-site"         => false
}
