// company OLD NEW: shows which words changed their nearest neighbors between two periods.
import cli
import cores
import io
import json
import system
import ./concordance { Window }
import ./excerpt { WordLimit }
import ./ignored { Ignored }
import ./period { Document, Period, Volume }
import ./report { IsIgnored, Report, Selection, TooRare }
import ./sample { PassageSize }
import ./sentences { Layout }
import ./shortlists { NeighborCount }
import ./study { Method, SplitCount, TooFewWords }
import ./text_report
import ./variants { Conflict, Variants, resolve }
import ./vocabulary { Both, MinCount }
import ./warnings { Warning }
import ./word_list { BadEntry, Line }
import ./words { is_one_word, normal_form }

// Shows which words changed their nearest neighbors between two periods of a corpus.
data Options {
  earlier: cli.File,              // the earlier period: a UTF-8 text file, or a folder of them
  later: cli.File,                // the later period
  lines: Bool,                    // end a sentence at every line break
  variants: List<cli.File>,       // merge words, by a list of lines such as "love loue loved"
  ignore: List<cli.File>,         // leave out the words in this list, with their variants
  ignore_numbers: Bool,           // leave out words that are only digits
  top: Size = 20,                 // show the top N words, and the top N beyond noise
  word: List<Text>,               // show this word in place of the top ones
  hide_noise: Bool,               // leave out changes that are within the noise
  examples: Size = 2,             // sentences to quote for each word, from each period
  quote_words: WordLimit?,        // cut longer examples down to N words
  json: Bool,                     // print JSON, with similarities and byte offsets
  min_count: MinCount = 100,      // uses that a word needs in each period
  window: Window = 4,             // words on each side that count as near
  neighbors: NeighborCount = 25,  // neighbors to compare for each word
  splits: SplitCount = 5,         // times to split each period into random halves
  passage: PassageSize = 500,     // consecutive words that go to the same half
  seed: Int = 1,                  // chooses the random halves
}

Options is cli.Cli { earlier as "OLD", later as "NEW" }

fn Options.is_ignoring(self) -> Bool { @ignore_numbers or not @ignore.is_empty() }

type Overlap {}

fn is_hidden(name: Str) -> Bool { name.starts_with(".") or name.contains("/.") }

type Source { name: Text, path: Path, size: Size }

fn list_files(source: cli.File) -> List<Source> {
  path = source.path()
  if io.stat(path)?.kind is not some(:folder) {
    return [Source { name: source.text(), path, size: 0 }]
  }

  var files = List<Source>()
  for entry in io.walk(path, below => not is_hidden(below)) {
    if entry.stat.kind is :folder or is_hidden(entry.name) { continue }
    name = "{source.text().trim_suffix("/")}/{entry.name}"
    files.push(Source { name, path: entry.path, size: entry.stat.size })
  }

  files
}

// Less text than this isn't worth a core, or a lexicon of its own.
const min_volume_bytes = 1_000_000

// Divides the files into runs of about `share` bytes. There's always at least one.
fn share_out(files: [Source], share: Size) -> List<List<Source>> {
  total = files.sum(file => file.size)
  count = max((total + share / 2) / share, 1)
  var runs = List.filled(count, List<Source>()), size = 0
  for file in files {
    runs[size * count / (total + 1)].push(file)
    size += file.size
  }

  runs
}

// A failure is returned, so that it doesn't cancel an earlier volume, which may have one too.
type Reading = finished(Volume) | failed(io.Error)

// Each document is all that was read from its file, under that file's name.
spec fn were_read(documents: [Document], files: [Source]) -> Bool {
  documents.size == files.size and every index, file in files {
    documents[index].name == file.name and any io.read_text(path, _) returned text {
      path == file.path and text == documents[index].text
    }
  }
}

fn read_volume(files: [Source], layout: Layout, variants: Variants) -> Reading {
  claim if result is :finished(volume) {
    were_read(volume.documents, files) and identical(volume.variants, variants)
  }

  var volume = Volume(variants)
  for index, file in files {
    invariant were_read(volume.documents, files[..index])

    text = io.read_text(file.path) catch e { return :failed(e) }
    volume.add(file.name, text, layout, variants)
  }

  :finished(volume)
}

spec fn are_finished(readings: [Reading], volumes: [Volume]) -> Bool {
  volumes.size == readings.size and every index, volume in volumes {
    readings[index] is :finished(found) and identical(found, volume)
  }
}

// A file that can't be read fails the run, since counts without it wouldn't be exact.
fn require_all(take readings: List<Reading>) -> List<Volume> {
  claim if succeeds { are_finished(readings, result) }

  var volumes = List<Volume>()
  for reading in take readings {
    match take reading {
      :finished(volume) => volumes.push(volume)
      :failed(problem) => fail problem
    }
  }

  volumes
}

// A pipe, as from `<(zcat old.gz)`, isn't in any folder, and nor is an open file that has been
// deleted. `is_within` refuses both.
fn is_stored(path: Path) -> Bool {
  if io.stat(path)?.kind is not some(:file | :folder) { return false }
  _ = io.real_path(path) catch io.Error { reason: :missing, .. } { return false }
  true
}

fn is_overlapping(first: Path, second: Path) -> Bool {
  if io.is_same_file(first, second) { return true }
  if not (is_stored(first) and is_stored(second)) { return false }
  io.is_within(first, second) or io.is_within(second, first)
}

fn read_periods(options: Options, variants: Variants, ignored: Ignored) -> Both<Period> {
  if is_overlapping(options.earlier.path(), options.later.path()) { fail Overlap {} }

  layout: Layout = if options.lines { :lines } else { :prose }
  earlier_files = list_files(options.earlier)
  later_files = list_files(options.later) catch e {
    // A problem with OLD is reported first.
    _ = require_all([read_volume(earlier_files, layout, variants)])
    fail e
  }

  bytes = earlier_files.sum(file => file.size) + later_files.sum(file => file.size)
  share = max(bytes / cores.count(), min_volume_bytes)
  earlier_runs = share_out(earlier_files, share)
  runs = earlier_runs + share_out(later_files, share)
  var earlier = require_all(cores.map(runs, files => read_volume(files, layout, variants)))
  later = earlier.split_off(earlier_runs.size)
  Both { earlier: Period(earlier, variants, ignored), later: Period(later, variants, ignored) }
}

type SharedPipe { first: Text, second: Text }

// A source that can't be looked at can't be read either, and is reported in its turn.
fn stat_of_pipe(source: cli.File) -> io.Stat? {
  stat = try (io.stat(source.path()) catch _ { none })
  if stat.kind is :pipe { stat } else { none }
}

// A pipe that's only given as both periods is refused later, as an overlap.
fn refuse_shared_pipes(options: Options) {
  lists = options.variants + options.ignore
  sources = lists + [options.earlier, options.later]
  for at, list in lists {
    pipe = stat_of_pipe(list) else continue
    for other in sources[at + 1..] {
      if stat_of_pipe(other) is some(stat) and stat.is_same_file(pipe) {
        fail SharedPipe { first: list.text(), second: other.text() }
      }
    }
  }
}

fn read_lists(files: [cli.File]) -> List<Line> {
  var lines = List<Line>()
  for file in files {
    lines.append(word_list.parse(file.text(), io.read_text(file.path())))
  }

  lines
}

fn warn(found: Report) {
  fewest_words = min(found.totals.earlier.words, found.totals.later.words)
  for warning in Warning.all {
    if warning.applies(found.method, fewest_words) {
      io.print_error("company: warning: {warning.cause}, so the noise may be misjudged")
    }
  }
}

type NotOneWord { value: Text }

fn run(options: Options) {
  refuse_shared_pipes(options)
  variants = resolve(read_lists(options.variants))
  ignored = Ignored(read_lists(options.ignore).flatten(), options.ignore_numbers, variants)
  Options { min_count, window, neighbors, splits, passage, seed, .. } = options
  method = Method { min_count, window, neighbors, splits, passage, seed }
  selection = Selection {
    top: options.top,
    words: options.word.map(word => variants.head(normal_form(word))),
    hide_noise: options.hide_noise,
    examples: options.examples,
    quote_words: options.quote_words,
    show_forms: not options.variants.is_empty(),
    show_ignored: options.is_ignoring(),
  }

  periods = read_periods(options, variants, ignored)
  found = Report(periods, method, selection) catch TooRare(rare) {
    // This can't be refused sooner, since what isn't one word may still have a word's normal form.
    value = options.word[selection.words.find(rare.word) else panic("it was asked for")]
    is_unused = rare.counts.earlier == 0 and rare.counts.later == 0
    if is_unused and not is_one_word(value) { fail NotOneWord { value } }
    fail rare
  }

  output = if options.json { "{json.encode(found)}\n" } else { text_report.render(found) }
  io.with_stdout(add => add(output))
  warn(found)
}

fn complain(exit_code: u8, message: Str) -> u8 {
  io.report(exit_code, "company: {system.unquoted_line(message)}")
}

fn main() -> u8 {
  options = cli.read<Options>("company") catch e { return cli.report(e) }
  run(options) catch e {
    aside = if options.is_ignoring() { ", apart from ignored ones" } else { "" }
    return match e {
      TooFewWords(few) => complain(
        1,
        "too few words to compare: {few.found} with {options.min_count} or more uses in each period{aside}. Add text, or lower --min-count or --neighbors",
      )
      TooRare(rare) => complain(
        1,
        "\"{rare.word}\" is too rare to rank: {rare.counts.earlier} old and {rare.counts.later} new uses, and --min-count is {options.min_count}",
      )
      NotOneWord(asked) => complain(2, "--word \"{asked.value}\" isn't exactly one word")
      IsIgnored(asked) => complain(1, "\"{asked.word}\" is ignored, so it isn't ranked")
      Overlap(_) => complain(2, "OLD and NEW overlap, so some text would be in both periods")
      SharedPipe(pipe) => complain(
        2,
        "\"{pipe.first}\" is also given as \"{pipe.second}\", but a pipe can only be read once",
      )
      BadEntry(bad) => complain(2, "{bad.file}:{bad.line}: \"{bad.entry}\" isn't exactly one word")
      Conflict(:two_heads(word, first, second)) =>
        complain(2, "\"{word}\" is a variant of both \"{first}\" and \"{second}\"")
      Conflict(:circle(word)) => complain(2, "\"{word}\" is in a circle of variants")
      io.Error(problem) => complain(2, "{problem}")
    }
  }

  0
}
