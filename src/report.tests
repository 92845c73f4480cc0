import ./fixtures { any_text, line_endings, period_of, period_of_files }
import ./sentences { Layout }
import ./study { Company }

test "marked words don't crowd out the leads" {
  noises: List<Size> = [9, 0, 9, 9, 0, 0]
  ranking = noises.map(noise => Shift { word: 0, change: 5, trials: [noise] })
  selection = Selection { top: 2, words: [], hide_noise: false, examples: 0 }
  expect selection.places(ranking, []) == [0, 1, 4]
  expect Selection { ..selection, hide_noise: true }.places(ranking, []) == [1, 4]
}

fn neighbors(words: [u32]) -> List<Neighbor> {
  words.map(word => Neighbor { word, similarity: 0.5 })
}

test "examples are chosen for the neighbors that only their period has, if there are any" {
  words = List.filled_by(3, at => Word {
    text: "{at}",
    ids: Both { earlier: u32(10 + at), later: u32(20 + at) },
    counts: Both { earlier: 1, later: 1 },
  })

  earlier = Company { neighbors: [neighbors([1, 2])], trials: [] }
  later = Company { neighbors: [neighbors([1])], trials: [] }
  study = Study { words, company: Both { earlier, later }, ranking: [] }
  expect subject(study, :earlier, 0) == Subject { word: 10, neighbors: [12] }
  expect subject(study, :later, 0) == Subject { word: 20, neighbors: [21] }
}

test "examples are chosen by all the company that's within the window" {
  text = "Cat often naps. Cat often eats. Dog often eats.{" Something else.".repeat(9)}"
  periods = Both { earlier: period_of(text), later: period_of(text) }
  method = Method { min_count: 1, window: 2, neighbors: 1, splits: 1, passage: 5, seed: 1 }
  selection = Selection { top: 0, words: ["cat"], hide_noise: false, examples: 1 }
  usage = Report(periods, method, selection).entries[0].usage.earlier
  expect usage.examples.map(example => example.text) == ["Cat often eats."]
}

// The report on these texts with `ending` for each LF. Its quotes and offsets are then put back as
// they'd be with LFs.
fn report_with(texts: Both<Text>, ending: Str, layout: Layout) -> Report {
  files = Both {
    earlier: texts.earlier.replace("\n", ending),
    later: texts.later.replace("\n", ending),
  }

  periods = Both {
    earlier: period_of_files([files.earlier], layout),
    later: period_of_files([files.later], layout),
  }

  method = Method { min_count: 1, window: 3, neighbors: 2, splits: 1, passage: 9, seed: 1 }
  selection = Selection { top: 99, words: [], hide_noise: false, examples: 3 }
  var report = Report(periods, method, selection)
  for edit entry in report.entries {
    restore_line_feeds(edit entry.usage.earlier, files.earlier, ending)
    restore_line_feeds(edit entry.usage.later, files.later, ending)
  }

  report
}

fn restore_line_feeds(edit usage: Usage, file: Str, ending: Str) {
  for edit example in usage.examples {
    example.offset = file[..example.offset].replace(ending, "\n").size
    example.text = example.text.replace(ending, "\n")
  }
}

fn text_with_line_feeds(seed: Int) -> Text {
  "{any_text(seed).replace("\r", "")} enough words\nto compare"
}

test "the kind of line break makes no difference to the report" (seed: Int, layout: Layout) {
  texts = Both { earlier: text_with_line_feeds(seed), later: text_with_line_feeds(seed +% 1) }
  reports = line_endings.map(ending => report_with(texts, ending, layout))
  for report in reports { expect report == reports[0] }
}
