import random
import relevance { Change, Metric, Suggestion, compare }
import ./helpers { compare_one, judgments_of, listed, results_of }
import ./model { Item, is_close }
import ./studies { Count, Rating, Study }

fn suggested(baseline: Str, candidate: Str, grades: [(Str, Int)], metric: Metric) -> Text {
  listed(compare_one(baseline, candidate, grades, metric).grade_for_sign(9))
}

test "nothing is suggested once the sign is known" {
  metric: Metric = each(:precision(3), :reciprocal_rank(3), :discounted_gain(3))
  expect suggested("a b c", "a b c", [], metric) == ""
  expect suggested("", "a b", [("b", 1)], metric) == ""
}

test "for discounted gain, an item matters by how far it moved" {
  expect suggested("a b c", "c b a", [("a", 1)], :discounted_gain(3)) == "q/c@1 1.500"
  expect suggested("a b c", "c b a", [("a", 1)], :discounted_gain(2)) == "q/c@1 3.000"
}

test "for reciprocal rank, an item above those that moved matters too" {
  metric: Metric = :reciprocal_rank(3)
  expect suggested("s x y", "s y x", [], metric) == "q/s@1 0.333, q/x@2 0.167, q/y@2 0.167"
  expect suggested("s x y", "s y x", [("x", 0), ("y", 1)], metric) == "q/s@1 0.167"
}

test "two items that tie for an end still leave something to grade" {
  // One moves from rank 3 to 2 and the other from 6 to 3, so either would gain 1/6.
  expect suggested("z z x z z y", "z x y", [("z", 0)], :reciprocal_rank(6))
    == "q/x@2 0.167, q/y@3 0.167"
}

test "an item is listed at the highest rank where it matters to a version" {
  // In the baseline, u is at rank 3 but below a relevant item.
  comparison = compare_one("z r u", "v y z u", [("r", 1), ("y", 0), ("z", 0)], :reciprocal_rank(4))
  expect comparison.verdict == :undecided and "{comparison.change}" == "-0.500 to +0.500"
  expect listed(comparison.grade_next(9)) == "q/v@1 1.000, q/u@4 0.250"
  expect listed(comparison.grade_for_sign(9)) == "q/v@1 1.000, q/u@4 0.250"
}

test "a query's sign can be unknown when the comparison's is known" {
  baseline = results_of([("q1", "s"), ("q2", ""), ("q3", "s y"), ("q4", "u")])
  candidate = results_of([("q1", "s y"), ("q2", "y z"), ("q3", "s"), ("q4", "v")])
  judgments = judgments_of([("q1", "y", 1), ("q2", "y", 1), ("q2", "z", 1), ("q3", "y", 1)])
  comparison = compare(baseline, candidate, judgments, :precision(2))
  expect "{comparison.change}" == "+0.125 to +0.375" and comparison.change.sign() == :positive
  expect comparison.grade_for_sign(9).is_empty() and comparison.verdict == :undecided
  expect comparison.rises(9).map(row => row.query) == ["q2", "q1"]
  expect comparison.falls(9).map(row => row.query) == ["q3"]

  last = comparison.queries[3]
  expect "{last.change}" == "-0.500 to +0.500"
  expect listed(last.grade_for_sign(9)) == "q4/u@1 0.500, q4/v@1 0.500"
}

test "the mean's list has the items of a query whose own sign is known" {
  baseline = results_of([("q1", ""), ("q2", "z v w")])
  candidate = results_of([("q1", "r u"), ("q2", "")])
  var judgments = judgments_of([("q1", "r", 1), ("q2", "z", 0)])
  first = compare(baseline, candidate, judgments, :precision(3))
  expect "{first.change}" == "-0.167 to +0.333"
  expect first.queries[0].change.sign() == :positive
  expect first.queries[0].grade_for_sign(9).is_empty()
  expect listed(first.grade_for_sign(9)) == "q1/u@2 0.167, q2/v@2 0.167, q2/w@3 0.167"

  judgments.add("q1", "u", 1)
  second = compare(baseline, candidate, judgments, :precision(3))
  expect "{second.change}" == "0.000 to +0.333" and second.change.sign() == :unknown

  judgments.add("q2", "v", 0)
  third = compare(baseline, candidate, judgments, :precision(3))
  expect "{third.change}" == "+0.167 to +0.333" and third.change.sign() == :positive
  expect third.grade_for_sign(9).is_empty()
  expect listed(third.queries[1].grade_for_sign(9)) == "q2/w@3 0.333"
}

test "suggestions for the sign have the right ranks and impacts, in order" (
  study: Study,
  count: Count,
) {
  queries = study.queries()
  for metric in study.metrics() {
    comparison = compare(study.baseline(), study.candidate(), study.judgments(), metric)
    var expected = List<Suggestion>()
    if comparison.change.sign() is :unknown { expected = study.suggestions(:sign, queries, metric) }
    expect comparison.grade_for_sign(99) == expected
    expect comparison.grade_for_sign(count) == expected.first_items(count)

    for at, row in comparison.queries {
      expected.clear()
      if row.change.sign() is :unknown {
        expected = study.suggestions(:sign, queries[at..at + 1], metric)
      }

      expect row.grade_for_sign(99) == expected
      expect row.grade_for_sign(count) == expected.first_items(count)
    }
  }
}

test "grading what's suggested settles the sign, and never touches an unchanged query" (
  study: Study,
  answers: [Rating; 5],
) {
  var baseline = study.baseline(), candidate = study.candidate()
  baseline.add("unchanged", ["a", "b"])
  candidate.add("unchanged", ["a", "b"])
  for metric in study.metrics() {
    var judgments = study.judgments()
    while compare(baseline, candidate, judgments, metric).grade_for_sign(1) is [next] {
      expect next.query.value != "unchanged" and judgments.grade(next.query, next.item) is none
      item = Item.from_name(next.item) else panic("the filler is judged")
      judgments.add(next.query, next.item, study.grade_of(answers[Int(item)]))
    }

    expect compare(baseline, candidate, judgments, metric).change.sign() != :unknown
  }
}

fn change_width(change: Change) -> F64 { change.high() - change.low() }

// The generated cases have only five items for each query, and seldom the same ones in both.
test "in a ranking with a few swaps, each impact is the most that a grade narrows the change" (
  seed: u8,
) {
  var rng = random.new(seed)
  items = List.filled_by(12, n => "item-{n}")
  var swapped = copy items
  for _ in 0..=seed % 8 { swapped.swap(rng.below(12), rng.below(12)) }

  (before, after) = (items.join(" "), swapped.join(" "))
  metrics: List<Metric> = [:precision(10), :reciprocal_rank(10), :discounted_gain(10)]
  for metric in metrics {
    comparison = compare_one(before, after, [], metric)
    suggestions = comparison.grade_for_sign(99)
    for item in items {
      widths = [0, 1, 3].map(
        grade => change_width(compare_one(before, after, [(item, grade)], metric).change)
      )
      most = change_width(comparison.change) - (widths.min() else never)
      found = suggestions.filter(it => it.item == item)
      expect found.size == if is_close(most, 0.0) { 0 } else { 1 }
      expect found.all(it => is_close(it.impact, most))
    }
  }
}
