import relevance { Judgments, Metric, Results, Suggestion, compare, evaluate }
import ./helpers { judgments_of, results_of }
import ./model { Item, World }

fn printed_mean(results: Results, judgments: Judgments, metric: Metric) -> Text {
  "{evaluate(results, judgments, metric).mean}"
}

// With nothing judged, each result but a repeat is suggested. This lists them by rank and query.
fn ranked_items(results: Results) -> Text {
  suggestions = evaluate(results, judgments_of([]), :precision(1000)).grade_next(2000)
  suggestions.map(it => "{it.query}/{it.item}@{it.rank}").join(" ")
}

test "a renamed result earns its new name's grade, at its old rank" {
  var results = results_of([("q", "b a c")])
  judgments = judgments_of([("q", "x", 2), ("q", "b", 0), ("q", "c", 0)])
  expect printed_mean(results, judgments, :precision(3)) == "0.000 to 0.333"

  results.rename([("a", "x")])
  (metric, expected) = each(
    (Metric.precision(3), "0.333"),
    (Metric.reciprocal_rank(3), "0.500"),
    (Metric.discounted_gain(3), "1.262"),
  )
  expect printed_mean(results, judgments, metric) == expected
  expect evaluate(results, judgments, metric).grade_next(9).is_empty()
}

test "a renamed result cancels out against the other version's" {
  var baseline = results_of([("q", "a b c")])
  candidate = results_of([("q", "x y z")])
  judgments = judgments_of([])
  first = compare(baseline, candidate, judgments, :precision(3))
  expect "{first.change}" == "-1.000 to +1.000"

  baseline.rename([("a", "x"), ("b", "y"), ("c", "z")])
  metric: Metric = each(:precision(3), :reciprocal_rank(3), :discounted_gain(3))
  second = compare(baseline, candidate, judgments, metric)
  expect "{second.change}" == "0.000" and second.change.sign() == :zero
  expect second.grade_for_sign(9).is_empty() and second.verdict == :undecided

  expect "{first.change}" == "-1.000 to +1.000"
  expect first.grade_for_sign(9).map(it => it.item) == ["a", "x", "b", "y", "c", "z"]
}

test "two names can swap" {
  var results = results_of([("q", "a b")])
  judgments = judgments_of([("q", "a", 3), ("q", "b", 0)])
  expect printed_mean(results, judgments, :reciprocal_rank(2)) == "1.000"
  results.rename([("a", "b"), ("b", "a")])
  expect printed_mean(results, judgments, :reciprocal_rank(2)) == "0.500"
}

test "one renaming renames a result at most once" {
  var results = results_of([("q", "a")])
  judgments = judgments_of([("q", "b", 1), ("q", "c", 3)])
  for expected in ["1.000", "3.000"] {
    results.rename([("a", "b"), ("b", "c")])
    expect printed_mean(results, judgments, :discounted_gain(1)) == expected
  }
}

test "a grade stays with the old name" {
  var results = results_of([("q", "a")])
  judgments = judgments_of([("q", "a", 3)])
  results.rename([("a", "x")])
  expect printed_mean(results, judgments, :precision(1)) == "0.000 to 1.000"
  expect evaluate(results, judgments, :precision(1)).grade_next(9)
    == [Suggestion { query: Frozen.of("q"), item: "x", rank: 1, impact: 1.0 }]
  expect judgments.grade("q", "a") == 3 and judgments.grade("q", "x") is none
}

test "a renaming goes by exact text, and covers the items of the queries so far" {
  var results = results_of([("q1", "a"), ("q2", "s b"), ("a", "A")])
  results.rename([("a", "x"), ("b", "x"), ("s", "s"), ("m", "n")])
  evaluation = evaluate(results, judgments_of([]), :precision(2))
  expect evaluation.queries.map(row => row.query) == ["q1", "q2", "a"]
  expect evaluation.grade_next(9) == [
    Suggestion { query: Frozen.of("q1"), item: "x", rank: 1, impact: 1.0 / 6.0 },
    Suggestion { query: Frozen.of("q2"), item: "s", rank: 1, impact: 1.0 / 6.0 },
    Suggestion { query: Frozen.of("a"), item: "A", rank: 1, impact: 1.0 / 6.0 },
    Suggestion { query: Frozen.of("q2"), item: "x", rank: 2, impact: 1.0 / 6.0 },
  ]

  results.add("q4", ["b"])
  expect ranked_items(results) == "q1/x@1 q2/s@1 a/A@1 q4/b@1 q2/x@2"
}

test "two new names for one item are refused, and nothing changes" {
  var results = results_of([("q", "a b")])
  judgments =
    judgments_of([("q", "a", 0), ("q", "b", 0), ("q", "x", 1), ("q", "y", 1), ("q", "z", 1)])
  expect results.rename([("b", "y"), ("a", "x"), ("a", "z")]) fails :two_new_names("a", "x", "z")
  expect printed_mean(results, judgments, :precision(2)) == "0.000"
  results.rename([])
  expect printed_mean(results, judgments, :precision(2)) == "0.000"
  results.rename([("a", "x"), ("a", "x")])
  expect printed_mean(results, judgments, :precision(2)) == "0.500"
}

test "they're refused even if the item was never returned, or one is its old name" {
  var results = each(Results.new(), results_of([("q", "a")]))
  expect results.rename([("m", "x"), ("m", "y")]) fails :two_new_names("m", "x", "y")
  expect results.rename([("a", "a"), ("a", "x")]) fails :two_new_names("a", "a", "x")
  expect results.rename([("a", "x"), ("a", "a")]) fails :two_new_names("a", "x", "a")
}

test "the problem is about the first pair that contradicts an earlier one" {
  var results = results_of([("q", "a b")])
  expect results.rename([("a", "x"), ("b", "y"), ("b", "z"), ("a", "z")]) fails :two_new_names(
    "b",
    "y",
    "z",
  )
}

test "results that end up with one name earn credit once, at the highest of their ranks" {
  var results = results_of([("q", each("a b c", "x b c", "a x c", "a a c"))])
  results.rename([("a", "x"), ("b", "x")])
  expect ranked_items(results) == "q/x@1 q/c@3"

  judgments = judgments_of([("q", "x", 3), ("q", "c", 2)])
  expect printed_mean(results, judgments, :precision(3)) == "0.667"
  expect printed_mean(results, judgments, :discounted_gain(3)) == "4.000"
}

test "a repeat stays one through later renamings" {
  var results = results_of([("q", "a b a c")])
  results.rename([("b", "a")])
  results.rename([("a", "y"), ("b", "z")])
  expect ranked_items(results) == "q/y@1 q/c@4"
}

test "merging two names can break a tie, and renaming back doesn't restore it" {
  var baseline = results_of([("q", "a b")])
  candidate = results_of([("q", "x y")])
  judgments = judgments_of([("q", "a", 1), ("q", "b", 1), ("q", "x", 1), ("q", "y", 1)])
  expect compare(baseline, candidate, judgments, :precision(2)).verdict == :tied

  renamings: List<List<(Text, Text)>> = [[("a", "x"), ("b", "x")], [("x", "a")]]
  for pairs in renamings {
    baseline.rename(pairs)
    comparison = compare(baseline, candidate, judgments, :precision(2))
    expect "{comparison.baseline}" == "0.500" and comparison.verdict == :better
    expect "{comparison.change}" == "+0.500"
  }
}

test "a name may be empty, or differ from another only by a space" {
  var results = Results.new()
  results.add("q", ["", "a ", "a"])
  results.add("nothing", [])
  results.rename([("", "x"), ("a", "")])
  expect ranked_items(results) == "q/x@1 q/a @2 q/@3"
}

test "a copy of the results keeps the old names" {
  var results = results_of([("q", "a")])
  kept = results
  results.rename([("a", "x")])
  expect ranked_items(kept) == "q/a@1" and ranked_items(results) == "q/x@1"
}

// Longer lists of pairs would nearly always be refused.
type Pairs = List<(Item, Item)> where it.size <= 5

fn is_contradictory(pairs: Pairs) -> Bool {
  pairs.any(one => pairs.any(other => one.0 == other.0 and one.1 != other.1))
}

test "renamed results are the ones that adding the new names would give" (
  world: World,
  renamings: [Pairs; 3],
) {
  var results = world.results(case => case.baseline), model = world
  for pairs in renamings {
    names = pairs.map(((item, name)) => (copy item.name, copy name.name))
    if is_contradictory(pairs) {
      expect results.rename(names) fails :two_new_names(_, _, _)
    } else {
      results.rename(names)
      for edit case in model.cases {
        case.baseline =
          case.baseline.map(item => { pairs.first_where(pair => pair.0 == item)?.1 else item })
      }
    }

    added = model.results(case => case.baseline)
    expect ranked_items(results) == ranked_items(added)
    for metric in world.metrics() {
      comparison = compare(results, added, world.judgments(), metric)
      expect comparison.queries.all(row => "{row.baseline}" == "{row.candidate}")
      expect comparison.queries.all(row => row.change.sign() == :zero)
    }
  }
}
