// Work has to grow with the size of the input, and not with the product of two sizes. These inputs
// are large enough that a product would pass the limit on a test's steps.
import relevance { Judgments, Results, evaluate }

// A query may be a whole document, as in a search for similar ones.
test "a long query isn't read again for each of its results" {
  query = "x".repeat(1_000_000)
  var results = Results.new(), judgments = Judgments.new(3)
  results.add(query, List.filled_by(100_000, n => "document-{n}"))
  judgments.add(query, "document-0", 1)
  for n in 0..20 { judgments.add("query {n}", "document-0", 1) }
  expect evaluate(results, judgments, :precision(100_000)).mean.high() == 1.0
}
