import relevance { Metric, Results, evaluate }
import ./helpers { judgments_of, results_of }

// Scores one query. Its items are named for their grades, and any other item is unjudged.
fn score(items: Str, metric: Metric, relevant_from: Int = 1) -> Text {
  grades = [("q", "bad", 0), ("q", "fair", 1), ("q", "good", 2), ("q", "best", 3)]
  "{evaluate(results_of([("q", items)]), judgments_of(grades, relevant_from), metric).mean}"
}

test "precision is the share of the first ranks that are relevant" {
  expect score("good bad fair best", :precision(4)) == "0.750"
  expect score("good bad fair best", :precision(2)) == "0.500"
  expect score("good bad fair best", :precision(4), relevant_from: 2) == "0.500"
}

test "precision counts an empty rank as a miss" {
  expect score("good", :precision(4)) == "0.250"
  expect score("", :precision(4)) == "0.000"
}

test "an unjudged item leaves precision open, and an irrelevant one doesn't" {
  expect score("good new", :precision(2)) == "0.500 to 1.000"
  expect score("good bad", :precision(2)) == "0.500"
  expect score("good bad new", :precision(2)) == "0.500"
}

test "a repeat keeps its rank and adds nothing to precision" {
  expect score("good good best", :precision(2)) == "0.500"
  expect score("new new", :precision(2)) == "0.000 to 0.500"
}

test "the mean is over the queries that have results" {
  results = results_of([("tea", "mug pot"), ("soup", "mug")])
  judgments = judgments_of([("tea", "mug", 2), ("tea", "pot", 1), ("cake", "tin", 3)])
  evaluation = evaluate(results, judgments, :precision(2))
  expect evaluation.mean.low() == 0.5 and evaluation.mean.high() == 0.75
  expect evaluation.queries.map(row => "{row.query} {row.score}")
    == ["tea 1.000", "soup 0.000 to 0.500"]
}

test "there's no mean of no queries" {
  expect evaluate(Results.new(), judgments_of([]), :precision(1)) fails :no_queries
}
