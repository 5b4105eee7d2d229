import io
import system { FakeDisk }

with Fs, Disk, FileInfo, FileControl = FakeDisk.new()

fn sizes_shared(sizes: [Size], chunk_bytes: Size, most_files: Size) -> List<List<Size>> {
  share_out(sizes.map(size => SourceFile { path: "", size }), chunk_bytes, most_files)
    .map(share => share.map(file => file.size))
}

test sizes_shared {
  [], 10, 3              => []
  [4, 6, 0, 1], 10, 9    => [[4, 6, 0], [1]]
  [0, 11, 0, 10], 10, 9  => [[0], [11], [0, 10]]
  [1, 1, 1, 1, 1], 10, 2 => [[1, 1], [1, 1], [1]]
}

test Staffing.within {
  524_288, 256 => Staffing { jobs: 256, files_in_chunk: 256 }
  1024, 32     => Staffing { jobs: 32, files_in_chunk: 22 }
  1024, 256    => Staffing { jobs: 55, files_in_chunk: 9 }
  20, 32       => Staffing { jobs: 1, files_in_chunk: 1 }
}

const megabyte = 1 << 20

// The simulated machine writes in no time, so no signal can come in the middle of a chunk there.
test "a chunk that's cut short anywhere is carried on from the byte that it had reached" {
  set_time_limit(120s)
  large = "a".repeat(megabyte) + "b".repeat(megabyte) + "c".repeat(megabyte)
  io.make_folders("raw")
  io.make_folders("g/jobs")
  io.save("g/history.jsonl", "")
  io.save("raw/empty", "")
  io.save("raw/large", large)
  io.save("raw/small", "123")
  trees = Trees.open("raw", "out", gate.open("g"))
  var stager = Stager { trees, left: Deque.of(["empty", "large", "small"]) }

  // The job looks before each megabyte, and after each file.
  (looks, moved, copied) =
    each((0, 0, 1), (1, 0, 1), (2, megabyte, 1), (3, 2 * megabyte, 1), (4, 3 * megabyte, 2))
  for look in 0..=looks { Suspension.must_end_chunk.answer_next(:ok(look == looks)) }
  expect stager.copy_chunk(64 * megabyte) == moved and stager.tally.copied == copied

  expect stager.copy_chunk(64 * megabyte) == large.size + 3 - moved
  expect stager.tally == Tally { copied: 3, bytes: large.size + 3 }
  expect io.list_names("out") == ["empty", "large", "small"]
  expect io.read_text("out/large") == large and io.read_text("out/small") == "123"
}
