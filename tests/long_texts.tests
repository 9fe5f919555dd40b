// A query or an item may be a whole document, as in a search for similar ones. These tests check
// that one isn't copied or read again for each result.
import relevance { Comparison, Evaluation, Judgments, Metric, Results, Suggestion }
import relevance { compare, evaluate }
import tasks
import ./helpers { Goal }

const megabyte = 1_000_000

// Returns different queries that are all this long.
fn documents(count: Size, length: Size) -> List<Text> {
  List.filled_by(count, n => "{n}".pad_end(length, 'x'))
}

// Gives every query the same items, which are named as in "old 0".
fn numbered_results(queries: [Text], prefix: Str, depth: Size) -> Results {
  items = List.filled_by(depth, n => "{prefix} {n}")
  var results = Results.new()
  for query in queries { results.add(query, items) }
  results
}

// ## Memory

// Fails if the work takes more memory than this.
fn within_room<E: Copy>(bytes: Int, work: concurrent fn() fails E) {
  tasks.isolated(limits: tasks.Limits { memory: bytes }, work)
}

// stet notes that this copies many large values, which is right, since each call copies each of its
// 1,000 queries.
test "a whole list for 1,000 queries of 20 KB takes under 400 MB" {
  goal = each(Goal.all)
  within_room(400 * megabyte, () => {
    queries = documents(1000, 20_000)
    baseline = numbered_results(queries, "old", 100)
    candidate = numbered_results(queries, "new", 100)
    judgments = Judgments.new(3)
    metric: Metric = :discounted_gain(100)
    all = match goal {
      :score => evaluate(baseline, judgments, metric).grade_next(Size.largest())
      :verdict => compare(baseline, candidate, judgments, metric).grade_next(Size.largest())
      :sign => compare(baseline, candidate, judgments, metric).grade_for_sign(Size.largest())
    }

    expect all.size == if goal is :score { 100_000 } else { 200_000 }
    expect all[0].query[..] == queries[0] and all[all.size - 1].query[..] == queries[999]
  })
}

test "the own list of a query of 1 MB takes under 100 MB, and gives the whole query" {
  goal = each(Goal.verdict, :sign)
  within_room(100 * megabyte, () => {
    queries = documents(1, megabyte)
    baseline = numbered_results(queries, "old", 1000)
    candidate = numbered_results(queries, "new", 1000)
    var judgments = Judgments.new(3)
    for size in [2000, 1999] {
      row = compare(baseline, candidate, judgments, :discounted_gain(1000)).queries[0]
      all = if goal is :sign { row.grade_for_sign(9999) } else { row.grade_next(9999) }
      expect all.size == size
      if size == 2000 {
        expect all[..2].map(it => it.item) == ["old 0", "new 0"]
        expect all[..2].all(it => it.query[..] == queries[0] and it.rank == 1 and it.impact == 3.0)
        judgments.add(all[0].query, all[0].item, 1)
      }
    }
  })
}

// Every call that gives a list of suggestions.
type Call = for_score | for_verdict | for_sign | for_own_verdict | for_own_sign

fn ask(
  call: Call,
  evaluation: Evaluation,
  comparison: Comparison,
  count: Size,
) -> List<Suggestion> {
  match call {
    :for_score => evaluation.grade_next(count)
    :for_verdict => comparison.grade_next(count)
    :for_sign => comparison.grade_for_sign(count)
    :for_own_verdict => comparison.queries[0].grade_next(count)
    :for_own_sign => comparison.queries[0].grade_for_sign(count)
  }
}

type DocumentCount = Int where 1 <= it <= 8
type Kilobytes = Int where 0 <= it <= 200
type Depth = Int where 1 <= it <= 200
type ListSize = Int where 0 <= it <= 4000

test "any list takes room for each of its queries once, and a little for each item" (
  query_count: DocumentCount,
  kilobytes: Kilobytes,
  depth: Depth,
  count: ListSize,
) {
  queries = documents(query_count, kilobytes * 1000)
  baseline = numbered_results(queries, "old", depth)
  candidate = numbered_results(queries, "new", depth)
  metrics: List<Metric> = [:precision(depth), :reciprocal_rank(depth), :discounted_gain(depth)]
  for metric in metrics {
    evaluation = evaluate(baseline, Judgments.new(3), metric)
    comparison = compare(baseline, candidate, Judgments.new(3), metric)
    for call in Call.all {
      source_count = if call is :for_own_verdict | :for_own_sign { 1 } else { query_count }
      for_queries = min(count, source_count) * kilobytes * 1100
      for_items = source_count * depth * 1000
      within_room(for_queries + for_items + 100_000, () => {
        expect ask(call, evaluation, comparison, count).is_empty() == (count == 0)
      })
    }
  }
}

// ## Work
// It has to grow with the size of the input, and not with the product of two sizes. These inputs
// are large enough that a product would pass the limit on a test's steps.

type LongText = query | judged_item | unjudged_item

test "no call reads a long text again for each result or query" {
  long = each(LongText.all)
  depth = 50_000
  metric: Metric = each(:precision(depth), :reciprocal_rank(depth), :discounted_gain(depth))

  document = "x".repeat(4_000_000)
  query = if long is :query { document[..] } else { "tea" }
  var items = List.filled_by(depth, n => "item {n}")
  if long is not :query { items[0] = document }

  var baseline = Results.new(), candidate = Results.new(), judgments = Judgments.new(3)
  baseline.add(query, items)
  candidate.add(query, items.reversed())
  judgments.add(query, items[1], 0)
  if long is :judged_item { judgments.add(query, items[0], 0) }
  for n in 0..depth {
    baseline.add("query {n}", [])
    candidate.add("query {n}", [])
    judgments.add("query {n}", "mug", 1)
  }

  evaluation = evaluate(baseline, judgments, metric)
  if metric is :precision(_) {
    irrelevant_count = if long is :judged_item { 2 } else { 1 }
    expect evaluation.queries[0].score.high() == F64(depth - irrelevant_count) / F64(depth)
  }

  expect evaluation.weakest_queries(1)[0].query == "query 0"
  expect evaluation.grade_next(1)[0].query.value == query

  comparison = compare(baseline, candidate, judgments, metric)
  expect comparison.gains(1).is_empty() and comparison.losses(1).is_empty()
  expect comparison.open_queries(1)[0].query == query
  expect comparison.grade_next(1)[0].query.value == query
  expect comparison.queries[0].grade_next(1)[0].query.value == query
  expect comparison.rises(1).is_empty() and comparison.falls(1).is_empty()

  // Reversing the items can't change precision.
  expected = if metric is :precision(_) { 0 } else { 1 }
  expect comparison.grade_for_sign(1).size == expected
  expect comparison.queries[0].grade_for_sign(1).size == expected
}

// Reading the query again, even without keeping it, would pass the test's limit on time.
test "no whole list reads a long query again for each of its items" {
  depth = 20_000
  queries = documents(2, 4 * megabyte)
  baseline = numbered_results(queries, "old", depth)
  candidate = numbered_results(queries, "new", depth)
  evaluation = evaluate(baseline, Judgments.new(3), :precision(depth))
  comparison = compare(baseline, candidate, Judgments.new(3), :precision(depth))
  for call in Call.all {
    within_room(100 * megabyte, () => {
      expect ask(call, evaluation, comparison, Size.largest()).size >= 2 * depth
    })
  }
}

test "a renaming doesn't read a long query for each result, or a long pair for each query" {
  count = 50_000
  document = "x".repeat(4_000_000)
  items = List.filled_by(count, n => "item {n}")
  var results = Results.new()
  results.add(document, items)
  for item in items { results.add(item, [item]) }

  var pairs = items.map(item => (copy item, "new {item}"))
  pairs.push((document, document))
  results.rename(pairs)
  next = evaluate(results, Judgments.new(3), :precision(1)).grade_next(3)
  expect next.map(it => it.item) == ["new item 0", "new item 0", "new item 1"]
}

// ## Using a query that's shared

fn first_suggestions() -> List<Suggestion> {
  results = numbered_results(["teapot", "mug"], "item", 2)
  evaluate(results, Judgments.new(3), :precision(2)).grade_next(3)
}

test "a suggestion's query can be used as README.md shows, after its evaluation is gone" {
  all = first_suggestions()
  next = all[0]
  stored: Text = next.query
  expect "{next.query}" == "teapot" and stored == "teapot"
  expect next.query.value == "teapot" and "for " + next.query.value == "for teapot"
  expect all.map(it => it.query.value).join(", ") == "teapot, mug, teapot"
  expect next == Suggestion { query: Frozen.of("teapot"), item: "item 0", rank: 1, impact: 0.25 }
}
