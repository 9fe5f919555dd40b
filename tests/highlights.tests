import relevance { Comparison, Judgments, QueryComparison, compare, evaluate }
import ./helpers { results_of }

// In each of these queries, the item "0" has the grade 0, and so on up to "3". "?" is unjudged.
fn judgments_for(queries: [Str]) -> Judgments {
  var judgments = Judgments.new(3)
  for query in queries {
    for grade in 0..=3 { judgments.add(query, "{grade}", grade) }
  }

  judgments
}

// Takes each query with its baseline's items and its candidate's.
fn comparison_of(rows: [(Str, Str, Str)]) -> Comparison {
  baseline = results_of(rows.map(row => (row.0, row.1)))
  candidate = results_of(rows.map(row => (row.0, row.2)))
  compare(baseline, candidate, judgments_for(rows.map(row => row.0)), :discounted_gain(3))
}

fn names(rows: [QueryComparison]) -> Text { rows.map(row => row.query).join(" ") }

test "a query isn't called weak for lack of judgments" {
  rows = [("unknown", "?"), ("fair", "1"), ("best", "3"), ("bad", "0"), ("empty", "")]
  evaluation =
    evaluate(results_of(rows), judgments_for(rows.map(row => row.0)), :discounted_gain(1))
  expect evaluation.weakest_queries(9).map(row => row.query)
    == ["bad", "empty", "fair", "unknown", "best"]
  expect evaluation.weakest_queries(1).map(row => row.query) == ["bad"]
}

test "gains and losses go by what's sure, and not by what's possible" {
  comparison = comparison_of([
    ("small", "0", "1 ?"),
    ("tied", "2", "2"),
    ("large", "0", "2"),
    ("slip", "1 ?", "0"),
    ("open", "?", "3"),
    ("fall", "2", "0"),
  ])

  expect names(comparison.gains(9)) == "large small"
  expect names(comparison.losses(9)) == "fall slip"
  expect names(comparison.gains(1)) == "large" and names(comparison.losses(0)) == ""
}

test "open queries go by the width of both versions' bounds" {
  comparison = comparison_of([
    ("low", "0 ?", "0"),
    ("decided", "0", "3 ?"),
    ("top", "0", "?"),
    ("both", "?", "?"),
    ("again", "?", "0"),
  ])

  expect names(comparison.open_queries(9)) == "both top again low"
}
