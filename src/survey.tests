import system { FakeDisk }

with Fs, Disk, FileInfo, FileControl = FakeDisk.new()

// Makes the gate `gate_folder` and these files, and opens the trees in and out.
fn trees_with(files: [Text], gate_folder: Path = "g") -> Trees {
  for path in files { Fs.files[path] = copy path.bytes }
  io.make_folders("{gate_folder}/jobs")
  io.save("{gate_folder}/history.jsonl", "")
  Trees.open("in", "out", gate.open(gate_folder))
}

test "a file is only unchanged if it has exactly the same size and time" {
  trees = trees_with(["in/a"])
  (size, nanos) = (each(3, 4, 5), each(6, 7, 8))
  io.save("out/a", "x".repeat(size))
  file_details.set_metadata(io.open_to_write("in/a"), modified: system.FileTime.from_nanos(7))
  file_details.set_metadata(trees.dest, "a", modified: system.FileTime.from_nanos(nanos))
  expect Survey.of(trees)
    == if size == 4 and nanos == 7 {
      Survey { in_place: ["", "a"], tally: Tally { unchanged: 1 } }
    } else {
      Survey { in_place: [""], to_copy: [SourceFile { path: "a", size: 4 }] }
    }
}

test "a new folder has its source's permissions less the umask, and is open to its owner" {
  trees = trees_with(["in/new/a", "in/old/a", "out/old/b"])
  (mode, expected) = each((0o777, 0o755), (0o500, 0o700), (0o550, 0o750))
  for name in ["new", "old"] { file_details.chmod("in/{name}", mode) }
  file_details.chmod("out/old", 0o711)
  _ = Survey.of(trees)
  expect file_details.metadata("out/new", false)?.mode == expected
  expect file_details.metadata("out/old", false)?.mode == 0o711
}

test "a folder that can't be listed or made is one failure, and the rest goes on" {
  trees = trees_with(["in/bad/a", "in/bad/deep/b", "in/good/c"])
  Fs.denied = [each("in/bad", "out/bad")]
  expect Survey.of(trees) == Survey {
    to_copy: [SourceFile { path: "good/c", size: 9 }],
    in_place: ["", "good"],
    tally: Tally { failed: 1 },
  }
}

test "nothing is staged over a gate that's in DEST" {
  trees = trees_with(["in/g/history.jsonl", "in/g/floor.json", "in/g/jobs/a", "in/g/b"], "out/g")
  survey = Survey.of(trees)
  expect survey.to_copy.map(file => file.path) == ["g/b"] and survey.tally == Tally { failed: 3 }
}
