// Finds the files that the command line names, and refuses a source that it gives twice.
import cli
import io
import ./vocabulary { Both }

fn is_hidden(name: Str) -> Bool { name.starts_with(".") or name.contains("/.") }

pub data Source { name: Text, path: Path, size: Size }

pub fn list_files(source: cli.File) -> List<Source> {
  path = source.path()
  if io.stat(path)?.kind is not some(:folder) {
    return [Source { name: source.text(), path, size: 0 }]
  }

  var files = List<Source>()
  for entry in io.walk(path, below => not is_hidden(below)) {
    if entry.stat.kind is :folder or is_hidden(entry.name) { continue }
    name = "{source.text().trim_suffix("/")}/{entry.name}"
    files.push(Source { name, path: entry.path, size: entry.stat.size })
  }

  files
}

// A pipe, as from `<(zcat old.gz)`, isn't in any folder, and nor is an open file that has been
// deleted. `is_within` refuses both.
fn is_stored(path: Path) -> Bool {
  if io.stat(path)?.kind is not some(:file | :folder) { return false }
  _ = io.real_path(path) catch io.Error { reason: :missing, .. } { return false }
  true
}

fn is_overlapping(first: Path, second: Path) -> Bool {
  if io.is_same_file(first, second) { return true }
  if not (is_stored(first) and is_stored(second)) { return false }
  io.is_within(first, second) or io.is_within(second, first)
}

pub data Overlap {}

pub fn refuse_overlap(periods: Both<cli.File>) {
  if is_overlapping(periods.earlier.path(), periods.later.path()) { fail Overlap {} }
}

// A source that can't be looked at can't be read either, and is reported in its turn.
fn stat_of_pipe(source: cli.File) -> io.Stat? {
  stat = try (io.stat(source.path()) catch _ { none })
  if stat.kind is :pipe { stat } else { none }
}

pub data SharedPipe { first: Text, second: Text }

// A pipe that's only given as both periods is left to `refuse_overlap`.
pub fn refuse_shared_pipes(lists: [cli.File], periods: Both<cli.File>) {
  sources = lists + [periods.earlier, periods.later]
  for at, list in lists {
    pipe = stat_of_pipe(list) else continue
    for other in sources[at + 1..] {
      if stat_of_pipe(other) is some(stat) and stat.is_same_file(pipe) {
        fail SharedPipe { first: list.text(), second: other.text() }
      }
    }
  }
}
