import relevance { Comparison, Grade, Judgments, Metric, Results, Suggestion, compare }

// Takes each query with its items as words, as in ("tea", "mug pot").
pub fn results_of(rows: [(Str, Str)]) -> Results {
  var results = Results.new()
  for (query, items) in rows { results.add(query, items.words().map(item => copy item)) }
  results
}

// Takes each judgment as its query, item and grade, on a scale from 0 to 3.
pub fn judgments_of(rows: [(Str, Str, Int)], relevant_from: Int = 1) -> Judgments {
  var judgments = Judgments.new(3, relevant_from)
  for (query, item, grade) in rows { judgments.add(query, item, grade) }
  judgments
}

// Compares two versions' items for the one query "q", given some items' grades.
pub fn compare_one(
  baseline: Str,
  candidate: Str,
  grades: [(Str, Int)],
  metric: Metric,
) -> Comparison {
  judgments = judgments_of(grades.map(((item, grade)) => ("q", item, grade)))
  compare(results_of([("q", baseline)]), results_of([("q", candidate)]), judgments, metric)
}

// Prints the change that `compare_one` gives, and its sign.
pub fn printed_change(baseline: Str, candidate: Str, grades: [(Str, Int)], metric: Metric) -> Text {
  change = compare_one(baseline, candidate, grades, metric).change
  "{change}, {change.sign()}"
}

// For each of these queries, "bad" has the grade 0, "fair" 1, "good" 2 and "best" 3, as far as the
// scale goes. Any other item is unjudged.
pub fn named_grades(queries: [Text], top_grade: Grade = 3, relevant_from: Grade = 1) -> Judgments {
  var judgments = Judgments.new(top_grade, relevant_from)
  for query in queries {
    for grade, item in ["bad", "fair", "good", "best"].first_items(top_grade + 1) {
      judgments.add(query, item, grade)
    }
  }

  judgments
}

// Compares two versions' items for the one query "q", with those grades.
pub fn compare_named(
  baseline: Str,
  candidate: Str,
  metric: Metric,
  top_grade: Grade = 3,
) -> Comparison {
  judgments = named_grades(["q"], top_grade)
  compare(results_of([("q", baseline)]), results_of([("q", candidate)]), judgments, metric)
}

// Returns a ranking that has only this item, at this rank, after repeats of "bad".
pub fn at_rank(rank: Int, item: Str) -> Text { "bad ".repeat(rank - 1) + item }

// What a list of suggestions is meant to settle.
pub type Goal = score | verdict | sign

// Prints each suggestion as its query, item, rank and impact, as in "tea/mug@1 0.250".
pub fn listed(suggestions: [Suggestion]) -> Text {
  suggestions.map(it => "{it.query}/{it.item}@{it.rank} {it.impact.to_fixed(3)}").join(", ")
}
