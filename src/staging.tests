fn sizes_shared(sizes: [Size], chunk_bytes: Size, most_files: Size) -> List<List<Size>> {
  share_out(sizes.map(size => SourceFile { path: "", size }), chunk_bytes, most_files)
    .map(share => share.map(file => file.size))
}

test sizes_shared {
  [], 10, 3              => []
  [4, 6, 0, 1], 10, 9    => [[4, 6, 0], [1]]
  [0, 11, 0, 10], 10, 9  => [[0], [11], [0, 10]]
  [1, 1, 1, 1, 1], 10, 2 => [[1, 1], [1, 1], [1]]
}

test Staffing.within {
  524_288, 256 => Staffing { jobs: 256, files_in_chunk: 256 }
  1024, 32     => Staffing { jobs: 32, files_in_chunk: 22 }
  1024, 256    => Staffing { jobs: 55, files_in_chunk: 9 }
  20, 32       => Staffing { jobs: 1, files_in_chunk: 1 }
}
