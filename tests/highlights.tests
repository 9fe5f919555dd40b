import relevance { Comparison, Judgments, QueryComparison, Verdict, compare, evaluate }
import ./helpers { results_of }
import ./studies { Count, Points, Study }

// In each of these queries, the item "0" has the grade 0, and so on up to "3". "?" is unjudged.
fn judgments_for(queries: [Str]) -> Judgments {
  var judgments = Judgments.new(3)
  for query in queries {
    for grade in 0..=3 { judgments.add(query, "{grade}", grade) }
  }

  judgments
}

// Takes each query with its baseline's items and its candidate's.
fn comparison_of(rows: [(Str, Str, Str)]) -> Comparison {
  baseline = results_of(rows.map(row => (row.0, row.1)))
  candidate = results_of(rows.map(row => (row.0, row.2)))
  compare(baseline, candidate, judgments_for(rows.map(row => row.0)), :discounted_gain(3))
}

fn names(rows: [QueryComparison]) -> Text { rows.map(row => row.query).join(" ") }

test "a query isn't called weak for lack of judgments" {
  rows = [("unknown", "?"), ("fair", "1"), ("best", "3"), ("bad", "0"), ("empty", "")]
  evaluation =
    evaluate(results_of(rows), judgments_for(rows.map(row => row.0)), :discounted_gain(1))
  expect evaluation.weakest_queries(9).map(row => row.query)
    == ["bad", "empty", "fair", "unknown", "best"]
  expect evaluation.weakest_queries(1).map(row => row.query) == ["bad"]
}

test "gains and losses go by what's sure, and not by what's possible" {
  comparison = comparison_of([
    ("small", "0", "1 ?"),
    ("tied", "2", "2"),
    ("large", "0", "2"),
    ("slip", "1 ?", "0"),
    ("open", "?", "3"),
    ("fall", "2", "0"),
  ])

  expect names(comparison.gains(9)) == "large small"
  expect names(comparison.losses(9)) == "fall slip"
  expect names(comparison.gains(1)) == "large" and names(comparison.losses(0)) == ""
}

test "open queries go by the width of both versions' bounds" {
  comparison = comparison_of([
    ("low", "0 ?", "0"),
    ("decided", "0", "3 ?"),
    ("top", "0", "?"),
    ("both", "?", "?"),
    ("again", "?", "0"),
  ])

  expect names(comparison.open_queries(9)) == "both top again low"
}

test "the weakest queries are all there, by their high bound and then their low one" (
  study: Study,
  count: Count,
) {
  queries = study.queries()
  for metric in study.metrics() {
    var rows = List<(i128, i128, Int)>()
    for at, query in queries {
      points = study.points(query.baseline, query.grades, metric)
      rows.push((points.high, points.low, at))
    }

    expected = rows.sorted().map(row => queries[row.2].name)
    evaluation = evaluate(study.baseline(), study.judgments(), metric)
    expect evaluation.weakest_queries(99).map(row => row.query) == expected
    expect evaluation.weakest_queries(count).map(row => row.query) == expected.first_items(count)
  }
}

table importance(verdict: Verdict, baseline: Points, candidate: Points) -> i128 {
  :better | _ | _ => candidate.low - baseline.high
  :worse  | _ | _ => baseline.low - candidate.high
  _       | _ | _ => baseline.width() + candidate.width()
}

fn names_with_verdict(comparison: Comparison, verdict: Verdict, count: Size) -> Text {
  names(match verdict {
    :better => comparison.gains(count)
    :worse => comparison.losses(count)
    :undecided => comparison.open_queries(count)
    :tied => panic("no list has the tied queries")
  })
}

test "gains, losses and open queries are all there, and in order" (study: Study, count: Count) {
  queries = study.queries()
  for metric in study.metrics() {
    comparison = compare(study.baseline(), study.candidate(), study.judgments(), metric)
    for verdict in [Verdict.better, :worse, :undecided] {
      var rows = List<(i128, Int)>()
      for at, query in queries {
        before = study.points(query.baseline, query.grades, metric)
        after = study.points(query.candidate, query.grades, metric)
        if comparison.queries[at].verdict == verdict {
          rows.push((-importance(verdict, before, after), at))
        }
      }

      expected = rows.sorted().map(row => queries[row.1].name)
      expect names_with_verdict(comparison, verdict, 99) == expected.join(" ")
      expect names_with_verdict(comparison, verdict, count) == expected.first_items(count).join(" ")
    }
  }
}

test "rises and falls go by what's sure, even where the verdict is undecided" {
  comparison = comparison_of([
    ("small", "? 0", "? 1 new"),
    ("same", "?", "?"),
    ("large", "? 0", "? 2"),
    ("slip", "? 1 old", "? 0"),
    ("open", "0", "?"),
    ("fall", "? 2", "? 0"),
    ("again", "? 0", "? 1"),
  ])

  expect names(comparison.rises(9)) == "large small again"
  expect names(comparison.falls(9)) == "fall slip"
  expect names(comparison.rises(1)) == "large" and names(comparison.falls(0)) == ""
  expect comparison.gains(9).is_empty() and comparison.losses(9).is_empty()
}

test "rises and falls are all there, and in order" (study: Study, count: Count) {
  queries = study.queries()
  for metric in study.metrics() {
    comparison = compare(study.baseline(), study.candidate(), study.judgments(), metric)
    var rises = List<(i128, Int)>(), falls = List<(i128, Int)>()
    for at, row in comparison.queries {
      if row.change.sign() is :positive { rises.push((-study.change(queries[at], metric).low, at)) }
      if row.change.sign() is :negative { falls.push((study.change(queries[at], metric).high, at)) }
    }

    expect comparison.rises(count).map(row => row.query)
      == rises.sorted().first_items(count).map(row => queries[row.1].name)
    expect comparison.falls(count).map(row => row.query)
      == falls.sorted().first_items(count).map(row => queries[row.1].name)
  }
}
