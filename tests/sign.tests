import relevance { Change, Comparison, Metric, Sign, Verdict, compare }
import ./helpers { compare_one }
import ./model { Item, World, is_close }
import ./studies { Rating, Study }

test "the same results have the sign zero, while the verdict is undecided" {
  metric: Metric = each(:precision(3), :reciprocal_rank(3), :discounted_gain(3))
  comparison = compare_one("a b c", "a b c", [], metric)
  expect comparison.change.sign() == :zero and comparison.verdict == :undecided
}

test "a range that touches zero is unknown" {
  expect compare_one("a", "a b", [], :precision(2)).change.sign() == :unknown
  expect compare_one("a b", "a", [], :precision(2)).change.sign() == :unknown
}

fn plain_sign(low: F64, high: F64) -> Sign {
  if low > 1e-9 { return :positive }
  if high < -1e-9 { return :negative }
  if is_close(low, 0.0) and is_close(high, 0.0) { :zero } else { :unknown }
}

test "signs agree with the plain model" (world: World) {
  baseline = world.results(case => case.baseline)
  candidate = world.results(case => case.candidate)
  for metric in world.metrics() {
    comparison = compare(baseline, candidate, world.judgments(), metric)
    ends = world.cases.map(case => world.change_extremes(case, metric))
    for at, row in comparison.queries {
      expect row.change.sign() == plain_sign(ends[at].0, ends[at].1)
    }

    expect comparison.change.sign() == plain_sign(ends.sum(it => it.0), ends.sum(it => it.1))
  }
}

table agrees(verdict: Verdict, sign: Sign) -> Bool {
  :better    | :positive => true
  :worse     | :negative => true
  :tied      | :zero     => true
  :undecided | _         => true
  _          | _         => false
}

fn expect_agreement(comparison: Comparison) {
  expect agrees(comparison.verdict, comparison.change.sign())
  expect comparison.queries.all(row => agrees(row.verdict, row.change.sign()))
}

fn expect_narrowed(before: Change, after: Change) {
  expect before.low() <= after.low() and after.high() <= before.high()
  expect before.sign() == :unknown or after.sign() == before.sign()
}

test "as items are graded, a change narrows, and its sign stands and agrees with the verdict" (
  study: Study,
  answers: [Rating; 5],
) {
  baseline = study.baseline()
  candidate = study.candidate()
  for metric in study.metrics() {
    var judgments = study.judgments()
    for item in Item.all {
      before = compare(baseline, candidate, judgments, metric)
      for row in before.queries {
        if judgments.grade(row.query, item.name) is none {
          judgments.add(row.query, item.name, study.grade_of(answers[Int(item)]))
        }
      }

      after = compare(baseline, candidate, judgments, metric)
      expect_agreement(before)
      expect_agreement(after)
      expect_narrowed(before.change, after.change)
      for at, row in after.queries { expect_narrowed(before.queries[at].change, row.change) }
    }
  }
}
