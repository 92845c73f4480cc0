// Options under which the halves of a period may be a poor measure of its noise.
import ./report { Report }
import ./study { Method }

table Warning    | cause: Str {
  many_neighbors | "--neighbors is over 25"
  short_passage  | "--passage is under 500"
  long_passage   | "--passage is half a period or more"
}

// `fewest_words` is the size of the smaller period.
fn Warning.applies(self, method: Method, fewest_words: Size) -> Bool {
  match self {
    :many_neighbors => method.neighbors > 25
    :short_passage => method.passage < 500
    :long_passage => method.passage >= fewest_words.ceil_div(2)
  }
}

// The message of each warning that applies, in the table's order.
pub fn warnings_about(report: Report) -> List<Text> {
  fewest_words = min(report.totals.earlier.words, report.totals.later.words)
  Warning.all
    .filter(warning => warning.applies(report.method, fewest_words))
    .map(warning => "warning: {warning.cause}, so the noise may be misjudged")
}
