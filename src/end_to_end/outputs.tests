// What the command is expected to print. The defaults are those of the toy corpus.
import server/scenarios { CommandResult }

pub fn refusal(exit_code: u8, message: Str) -> CommandResult {
  CommandResult { exit_code, stderr: "company: {message}\n" }
}

fn warning(cause: Str) -> Text { "company: warning: {cause}, so the noise may be misjudged\n" }

pub const many_neighbors = warning("--neighbors is over 25")
pub const short_passage = warning("--passage is under 500")
pub const long_passage = warning("--passage is half a period or more")

// The numbers at the top of a report. A pair has the old period's, and then the new one's.
pub data Heading {
  words: (Int, Int) = (200, 200),
  sentences: (Int, Int) = (100, 100),
  files: (Int, Int) = (1, 1),
  ranked: Int = 7,
  min_count: Int = 20,
  ignored: Int? = none,
  beyond_noise: Int = 5,
}

pub fn text_output(heading: Heading, entries: Str, stderr: Str = short_passage) -> CommandResult {
  Heading { words, sentences, files, ranked, min_count, beyond_noise, .. } = heading
  ignored = heading.ignored.map(count => "Ignored: {count} words\n") else ""
  stdout = """
    Old period: {words.0.with_commas()} words, {sentences.0} sentences, {files.0.with_noun("file")}
    New period: {words.1.with_commas()} words, {sentences.1} sentences, {files.1.with_noun("file")}
    Ranked: {ranked} words with {min_count} or more uses in each period
    {ignored}Beyond noise: {beyond_noise} words

    Noise is the most neighbors that changed between random halves of one period.
    A neighbor in (parentheses) is one in both periods.

    """
  CommandResult {
    stdout: if entries.is_empty() { stdout } else { "{stdout}\n{entries}\n" },
    stderr,
  }
}

// The toy's first entry, with these lines of examples from each period.
pub fn mouse_entry(earlier: [Str], later: [Str], uses: (Int, Int) = (20, 20)) -> Text {
  """
    1. mouse
      2 of 2 neighbors changed, noise 0; uses: {uses.0} old, {uses.1} new
      old: cat, owl{indented(earlier)}
      new: key, pen{indented(later)}
    """
}

fn indented(lines: [Str]) -> Text { lines.map(line => "\n       {line}").join("") }

// The first line of each entry that a run printed.
pub fn entry_titles(ran: CommandResult) -> List<Text> {
  ran.stdout.lines().filter(line => line.get(0) is some('0'..='9')).map(line => line)
}

// How one period uses the mouse. Each of the `forms` and `examples` is a JSON object.
pub data JsonUsage { count: Int = 20, forms: List<Text> = [], examples: List<Text> }

fn JsonUsage.object(self, neighbors: [Str]) -> Text {
  listed = neighbors.map(word => `{"word":"` + word + `","similarity":1,"shared":false}`)
  forms = if @forms.is_empty() { "" } else { "\"forms\":[{@forms.join(",")}]," }
  on_one_line("""
    \{"count":{@count},{forms}
    "neighbors":[{listed.join(",")}],"examples":[{@examples.join(",")}]}
    """)
}

// A report in JSON whose only entry is the toy's first.
pub fn json_output(heading: Heading, earlier: JsonUsage, later: JsonUsage) -> CommandResult {
  Heading { words, sentences, files, ranked, min_count, beyond_noise, .. } = heading
  ignored = heading.ignored.map(count => "\"ignored\":{count},") else ""
  document = on_one_line("""
    \{"method":\{"min_count":{min_count},"window":4,"neighbors":2,"splits":5,"passage":10,"seed":1},
    "totals":\{"earlier":\{"files":{files.0},"sentences":{sentences.0},"words":{words.0}},
    "later":\{"files":{files.1},"sentences":{sentences.1},"words":{words.1}}},
    "ranked":{ranked},{ignored}"beyond_noise":{beyond_noise},
    "entries":[\{"rank":1,"word":"mouse","change":2,"noise":0,"within_noise":false,
    "usage":\{"earlier":{earlier.object(["cat", "owl"])},"later":{later.object(["key", "pen"])}}}]}
    """)
  CommandResult { stdout: "{document}\n", stderr: short_passage }
}

fn on_one_line(text: Str) -> Text { text.lines().join("") }
