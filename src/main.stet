// company OLD NEW: shows which words changed their nearest neighbors between two periods.
import cli
import io
import json
import system
import ./concordance { Window }
import ./excerpt { WordLimit }
import ./ignored { Ignored }
import ./lookup { IsIgnored, Lookup, NotOneWord, TooRare }
import ./reading { read_lists, read_periods }
import ./report { Report, Selection }
import ./sample { PassageSize }
import ./sentences { Layout }
import ./shortlists { NeighborCount }
import ./sources { Overlap, SharedPipe, refuse_overlap, refuse_shared_pipes }
import ./study { Method, SplitCount, TooFewWords }
import ./text_report
import ./variants { Conflict, Variants, resolve }
import ./vocabulary { Both, MinCount }
import ./warnings { warnings_about }
import ./word_list { BadEntry }

// Shows which words changed their nearest neighbors between two periods of a corpus.
data Options {
  earlier: cli.File,              // the earlier period: a UTF-8 text file, or a folder of them
  later: cli.File,                // the later period
  lines: Bool,                    // end a sentence at every line break
  variants: List<cli.File>,       // merge words, by a list of lines such as "love loue loved"
  ignore: List<cli.File>,         // leave out the words in this list, with their variants
  ignore_numbers: Bool,           // leave out words that are only digits
  top: Size = 20,                 // show the top N words, and the top N beyond noise
  word: List<Text>,               // show this word in place of the top ones
  hide_noise: Bool,               // leave out changes that are within the noise
  examples: Size = 2,             // sentences to quote for each word, from each period
  quote_words: WordLimit?,        // cut longer examples down to N words
  json: Bool,                     // print JSON, with similarities and byte offsets
  min_count: MinCount = 100,      // uses that a word needs in each period
  window: Window = 4,             // words on each side that count as near
  neighbors: NeighborCount = 25,  // neighbors to compare for each word
  splits: SplitCount = 5,         // times to split each period into random halves
  passage: PassageSize = 500,     // consecutive words that go to the same half
  seed: Int = 1,                  // chooses the random halves
}

Options is cli.Cli { earlier as "OLD", later as "NEW" }

fn Options.layout(self) -> Layout {
  if @lines { :lines } else { :prose }
}

fn Options.is_ignoring(self) -> Bool { @ignore_numbers or not @ignore.is_empty() }

fn Options.method(self) -> Method {
  Options { min_count, window, neighbors, splits, passage, seed, .. } = self
  Method { min_count, window, neighbors, splits, passage, seed }
}

fn Options.selection(self, variants: Variants) -> Selection {
  Selection {
    top: @top,
    lookups: @word.map(typed => Lookup(typed, variants)),
    hide_noise: @hide_noise,
    examples: @examples,
    quote_words: @quote_words,
    show_forms: not @variants.is_empty(),
    show_ignored: @is_ignoring(),
  }
}

fn run(options: Options) {
  // The order of these steps decides which of several problems is reported.
  sources = Both { earlier: options.earlier, later: options.later }
  refuse_shared_pipes(options.variants + options.ignore, sources)
  variants = resolve(read_lists(options.variants))
  ignored = Ignored(read_lists(options.ignore).flatten(), options.ignore_numbers, variants)
  refuse_overlap(sources)
  periods = read_periods(sources, options.layout(), variants, ignored)
  found = Report(periods, options.method(), options.selection(variants))

  output = if options.json { "{json.encode(found)}\n" } else { text_report.render(found) }
  io.with_stdout(add => add(output))
  for warning in warnings_about(found) { io.print_error("company: {warning}") }
}

fn complain(exit_code: u8, message: Str) -> u8 {
  io.report(exit_code, "company: {system.unquoted_line(message)}")
}

fn main() -> u8 {
  options = cli.read<Options>("company") catch e { return cli.report(e) }
  run(options) catch e {
    aside = if options.is_ignoring() { ", apart from ignored ones" } else { "" }
    return match e {
      TooFewWords(few) => complain(
        1,
        "too few words to compare: {few.found} with {options.min_count} or more uses in each period{aside}. Add text, or lower --min-count or --neighbors",
      )
      TooRare(rare) => complain(
        1,
        "\"{rare.word}\" is too rare to rank: {rare.counts.earlier} old and {rare.counts.later} new uses, and --min-count is {options.min_count}",
      )
      NotOneWord(asked) => complain(2, "--word \"{asked.typed}\" isn't exactly one word")
      IsIgnored(asked) => complain(1, "\"{asked.word}\" is ignored, so it isn't ranked")
      Overlap(_) => complain(2, "OLD and NEW overlap, so some text would be in both periods")
      SharedPipe(pipe) => complain(
        2,
        "\"{pipe.first}\" is also given as \"{pipe.second}\", but a pipe can only be read once",
      )
      BadEntry(bad) => complain(2, "{bad.file}:{bad.line}: \"{bad.entry}\" isn't exactly one word")
      Conflict(:two_heads(word, first, second)) =>
        complain(2, "\"{word}\" is a variant of both \"{first}\" and \"{second}\"")
      Conflict(:circle(word)) => complain(2, "\"{word}\" is in a circle of variants")
      io.Error(problem) => complain(2, "{problem}")
    }
  }

  0
}
