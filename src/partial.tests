import system { FakeDisk }

with Fs, Disk, FileInfo, FileControl = FakeDisk.new()

fn open_dest() -> io.Folder {
  io.make_folders("out/sub")
  io.save("out/sub/a", "old")
  io.Folder.open_to_edit("out")
}

type Step = Int where 1 <= it <= 9

test "a copy takes its place with its source's bytes and time, and not before" (
  contents: List<u8>,
  step: Step,
) {
  io.save("a", contents)
  time = system.FileTime.from_seconds(1000, 123)
  file_details.set_times("a", time, time)
  (from, dest) = (io.open("a"), open_dest())
  var partial = Partial.begin(from, dest, "sub/a")
  while partial.state is :begun {
    before = partial.written
    partial.copy_more(from, step)
    expect partial.written == min(before + step, contents.size)
  }

  partial.sync()
  expect dest.read_text("sub/a") == "old"
  partial.publish(dest)
  expect dest.read("sub/a") == contents and dest.stat("sub/a")?.modified == time
  expect dest.list_names("sub") == ["a"]
}

test "a copy whose source changes fails, and leaves nothing behind" {
  io.save("a", "1234")
  dest = open_dest()
  {
    var partial = Partial.begin(io.open("a"), dest, "sub/a")
    partial.copy_more(io.open("a"), 2)
    time = io.open("a").stat().modified
    change = each("grown", "cut", "touched", "replaced")
    match change {
      "grown" => io.open_to_write("a").resize(5)
      "cut" => io.open_to_write("a").resize(3)
      "replaced" => io.save("a", "abcd")
      else => {}
    }

    later = system.FileTime.from_seconds(time.seconds + 1)
    file_details.set_times("a", if change == "touched" { later } else { time }, time)
    expect partial.copy_more(io.open("a"), 2) fails io.Error { reason: :changed, .. }
  }

  expect dest.list_names("sub") == ["a"] and dest.read_text("sub/a") == "old"
}

test "a link that takes the place during a copy is left as it is" {
  io.save("a", "1234")
  (from, dest) = (io.open("a"), open_dest())
  var partial = Partial.begin(from, dest, "b")
  partial.copy_more(from, 4)
  partial.sync()
  file_details.make_symlink("sub/a", "out/b")
  expect partial.publish(dest) fails io.Error { path: "out/b", reason: :not_file, .. }
  expect io.read_text("out/b") == "old" and dest.list_names() == ["b", "sub"]
}
