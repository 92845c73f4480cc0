// Reads the periods, in volumes on all cores, and the lists.
import cli
import cores
import io
import ./ignored { Ignored }
import ./period { Document, Period, Volume }
import ./sentences { Layout }
import ./sources { Source, list_files }
import ./variants { Variants }
import ./vocabulary { Both }
import ./word_list { Line }

// Less text than this isn't worth a core, or a lexicon of its own.
const min_volume_bytes = 1_000_000

// Divides the files into runs of about `share` bytes. There's always at least one.
fn share_out(files: [Source], share: Size) -> List<List<Source>> {
  total = files.sum(file => file.size)
  count = max((total + share / 2) / share, 1)
  var runs = List.filled(count, List<Source>()), size = 0
  for file in files {
    runs[size * count / (total + 1)].push(file)
    size += file.size
  }

  runs
}

// A failure is returned, so that it doesn't cancel an earlier volume, which may have one too.
type Reading = finished(Volume) | failed(io.Error)

// Each document is all that was read from its file, under that file's name.
spec fn were_read(documents: [Document], files: [Source]) -> Bool {
  documents.size == files.size and every index, file in files {
    documents[index].name == file.name and any io.read_text(path, _) returned text {
      path == file.path and text == documents[index].text
    }
  }
}

fn read_volume(files: [Source], layout: Layout, variants: Variants) -> Reading {
  claim if result is :finished(volume) {
    were_read(volume.documents, files) and identical(volume.variants, variants)
  }

  var volume = Volume(variants)
  for index, file in files {
    invariant were_read(volume.documents, files[..index])

    text = io.read_text(file.path) catch e { return :failed(e) }
    volume.add(file.name, text, layout, variants)
  }

  :finished(volume)
}

spec fn are_finished(readings: [Reading], volumes: [Volume]) -> Bool {
  volumes.size == readings.size and every index, volume in volumes {
    readings[index] is :finished(found) and identical(found, volume)
  }
}

// A file that can't be read fails the run, since counts without it wouldn't be exact.
fn require_all(take readings: List<Reading>) -> List<Volume> {
  claim if succeeds { are_finished(readings, result) }

  var volumes = List<Volume>()
  for reading in take readings {
    match take reading {
      :finished(volume) => volumes.push(volume)
      :failed(problem) => fail problem
    }
  }

  volumes
}

pub fn read_periods(
  periods: Both<cli.File>,
  layout: Layout,
  variants: Variants,
  ignored: Ignored,
) -> Both<Period> {
  earlier_files = list_files(periods.earlier)
  later_files = list_files(periods.later) catch e {
    // A problem with OLD is reported first.
    _ = require_all([read_volume(earlier_files, layout, variants)])
    fail e
  }

  bytes = earlier_files.sum(file => file.size) + later_files.sum(file => file.size)
  share = max(bytes / cores.count(), min_volume_bytes)
  earlier_runs = share_out(earlier_files, share)
  runs = earlier_runs + share_out(later_files, share)
  var earlier = require_all(cores.map(runs, files => read_volume(files, layout, variants)))
  later = earlier.split_off(earlier_runs.size)
  Both { earlier: Period(earlier, variants, ignored), later: Period(later, variants, ignored) }
}

pub fn read_lists(files: [cli.File]) -> List<Line> {
  var lines = List<Line>()
  for file in files {
    lines.append(word_list.parse(file.text(), io.read_text(file.path())))
  }

  lines
}
