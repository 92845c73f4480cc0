// Lays out a report for a terminal.
import printf
import unicode
import unicode/wrapping
import ./form_counts { FormCount }
import ./line_breaks { split_lines }
import ./report { Entry, Report, Totals, Usage }
import ./vocabulary { Both }

const indent = "       "
const list_width = 72.0

fn counted(count: Int, noun: Str) -> Text {
  "{count.with_commas()} {noun}{if count == 1 { "" } else { "s" }}"
}

fn describe(totals: Totals) -> Text {
  Totals { files, sentences, words } = totals
  "{counted(words, "word")}, {counted(sentences, "sentence")}, {counted(files, "file")}"
}

fn add_usage(edit out: Text, label: Str, usage: Usage) {
  names = usage.neighbors.map(each => if each.shared { "({each.word})" } else { each.word })
  list = if names.is_empty() { "[no neighbors]" } else { names.join(", ") }
  lines = wrapping.at_spaces(list, list_width, text => F64(unicode.display_width(text)))
  out.add("  {label}: {lines.join("\n{indent}")}\n")
  for example in usage.examples {
    mark = if example.shortened == true { " (shortened)" } else { "" }
    out.add("{indent}{printf.replace_control_chars(example.file)}:{example.line}{mark}\n")
    for line in split_lines(example.text) { out.add("{indent}> {line}\n") }
  }
}

fn list_forms(forms: [FormCount]) -> Text {
  forms.map(each => "{each.form} {each.count.with_commas()}").join(", ")
}

fn add_entry(edit out: Text, entry: Entry) {
  Both { earlier, later } = entry.usage
  places = max(earlier.neighbors.size, later.neighbors.size)
  out.add(
    "\n{entry.rank}. {entry.word}{if entry.within_noise { "  [within noise]" } else { "" }}\n"
  )
  out.add("  {entry.change} of {counted(places, "neighbor")} changed, noise {entry.noise}; ")
  out.add("uses: {earlier.count.with_commas()} old, {later.count.with_commas()} new\n")
  if earlier.forms is some(before)
      and later.forms is some(after)
      and (before + after).any(each => each.form != entry.word) {
    out.add("  old forms: {list_forms(before)}\n  new forms: {list_forms(after)}\n")
  }

  add_usage(edit out, "old", earlier)
  add_usage(edit out, "new", later)
}

pub fn render(report: Report) -> Text {
  ignored = if report.ignored is some(count) { "Ignored: {counted(count, "word")}\n" } else { "" }
  var out = """
    Old period: {describe(report.totals.earlier)}
    New period: {describe(report.totals.later)}
    Ranked: {counted(report.ranked, "word")} with {report.method.min_count} or more uses in each period
    {ignored}Beyond noise: {counted(report.beyond_noise, "word")}

    Noise is the most neighbors that changed between random halves of one period.
    A neighbor in (parentheses) is one in both periods.

    """
  for entry in report.entries { add_entry(edit out, entry) }
  out
}
