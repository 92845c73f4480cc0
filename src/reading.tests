test "every file is in one run, in order" (sizes: List<u16>) {
  files = List.filled_by(sizes.size, at => Source { name: "{at}", path: "file", size: sizes[at] })
  runs = share_out(files, 20_000)
  expect runs.size > 0 and runs.flatten().map(file => file.name) == files.map(file => file.name)
}
