// Work has to grow with the size of the input, and not with the product of two sizes. These inputs
// are large enough that a product would pass the limit on a test's steps.
import relevance { Judgments, Metric, Results, compare, evaluate }

// A query may be a whole document, as in a search for similar ones.
test "a long query isn't read again for each of its results" {
  query = "x".repeat(1_000_000)
  var results = Results.new(), judgments = Judgments.new(3)
  results.add(query, List.filled_by(100_000, n => "document-{n}"))
  judgments.add(query, "document-0", 1)
  for n in 0..20 { judgments.add("query {n}", "document-0", 1) }
  expect evaluate(results, judgments, :precision(100_000)).mean.high() == 1.0
}

type LongText = query | judged_item | unjudged_item

test "no call reads a long text again for each result or query" {
  long = each(LongText.all)
  depth = 50_000
  metric: Metric = each(:precision(depth), :reciprocal_rank(depth), :discounted_gain(depth))

  document = "x".repeat(4_000_000)
  query = if long is :query { document[..] } else { "tea" }
  var items = List.filled_by(depth, n => "item {n}")
  if long is not :query { items[0] = document }

  var baseline = Results.new(), candidate = Results.new(), judgments = Judgments.new(3)
  baseline.add(query, items)
  candidate.add(query, items.reversed())
  judgments.add(query, items[1], 0)
  if long is :judged_item { judgments.add(query, items[0], 0) }
  for n in 0..depth {
    baseline.add("query {n}", [])
    candidate.add("query {n}", [])
    judgments.add("query {n}", "mug", 1)
  }

  evaluation = evaluate(baseline, judgments, metric)
  expect evaluation.weakest_queries(1)[0].query == "query 0"
  expect evaluation.grade_next(1)[0].query.value == query

  comparison = compare(baseline, candidate, judgments, metric)
  expect comparison.gains(1).is_empty() and comparison.losses(1).is_empty()
  expect comparison.open_queries(1)[0].query == query
  expect comparison.grade_next(1)[0].query.value == query
  expect comparison.queries[0].grade_next(1)[0].query.value == query
  expect comparison.rises(1).is_empty() and comparison.falls(1).is_empty()

  // Reversing the items can't change precision.
  expected = if metric is :precision(_) { 0 } else { 1 }
  expect comparison.grade_for_sign(1).size == expected
  expect comparison.queries[0].grade_for_sign(1).size == expected
}

test "a renaming doesn't read a long query for each result, or a long pair for each query" {
  count = 50_000
  document = "x".repeat(4_000_000)
  items = List.filled_by(count, n => "item {n}")
  var results = Results.new()
  results.add(document, items)
  for item in items { results.add(item, [item]) }

  var pairs = items.map(item => (copy item, "new {item}"))
  pairs.push((document, document))
  results.rename(pairs)
  next = evaluate(results, Judgments.new(3), :precision(1)).grade_next(3)
  expect next.map(it => it.item) == ["new item 0", "new item 0", "new item 1"]
}
