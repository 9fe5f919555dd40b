// Changes that rounding could explain, though their ends aren't the same.
import relevance { Comparison, Judgments, Metric, Results, compare }
import ./helpers { at_rank, judgments_of, results_of }

fn u_then_r(u_rank: Int, r_rank: Int) -> Text {
  at_rank(u_rank, "u ") + at_rank(r_rank - u_rank, "r")
}

fn results_for(q1: Str, q2_rank: Int) -> Results {
  results_of([("q1", q1), ("q2", at_rank(q2_rank, "r"))])
}

fn all_but_u() -> Judgments {
  judgments_of([("q1", "bad", 0), ("q1", "r", 1), ("q2", "bad", 0), ("q2", "r", 1)])
}

fn expect_zero(comparison: Comparison) {
  expect comparison.change.sign() == :zero and "{comparison.change}" == "0.000"
  expect comparison.grade_for_sign(9).is_empty()
}

test "a change that's zero under every grading has the sign zero" {
  baseline = results_for(u_then_r(24, 32), 48)
  candidate = results_for(u_then_r(32, 48), 32)
  var judgments = all_but_u()
  before = compare(baseline, candidate, judgments, :reciprocal_rank(50))
  expect_zero(before)
  expect not before.change.is_exact()
  expect before.falls(9).map(row => row.query) == ["q1"]
  expect before.rises(9).map(row => row.query) == ["q2"]
  expect before.verdict == :undecided
  expect before.grade_next(9).map(it => "{it.item}@{it.rank}") == ["u@24"]

  judgments.add("q1", "u", each(0, 1))
  after = compare(baseline, candidate, judgments, :reciprocal_rank(50))
  expect_zero(after)
  expect after.verdict == :tied
}

test "it's zero whichever version rounding favors" {
  one = results_for(u_then_r(20, 32), 80)
  other = results_for(u_then_r(32, 80), 32)
  expect_zero(compare(one, other, all_but_u(), :reciprocal_rank(100)))
  expect_zero(compare(other, one, all_but_u(), :reciprocal_rank(100)))
}

test "a change that's really open by one rank stays unknown" {
  baseline = results_for(u_then_r(24, 32), 48)
  candidate = results_for(u_then_r(32, 49), 32)
  comparison = compare(baseline, candidate, all_but_u(), :reciprocal_rank(50))
  expect "{comparison.change}" == "-0.0002 to 0.000" and comparison.change.sign() == :unknown

  next = comparison.grade_for_sign(9)
  expect next.map(it => "{it.item}@{it.rank}") == ["u@24"]
  expect (next[0].impact - 1.0 / 4704.0).abs() < 1e-12
}

// Compares two versions of the query "q1", beside others that return nothing in both.
fn compare_beside(
  empty_count: Size,
  before: Str,
  after: Str,
  judgments: Judgments,
  metric: Metric,
) -> Comparison {
  var baseline = results_of([("q1", before)]), candidate = results_of([("q1", after)])
  for n in 0..empty_count {
    baseline.add("empty {n}", [])
    candidate.add("empty {n}", [])
  }

  compare(baseline, candidate, judgments, metric)
}

fn deep_move(empty_count: Size, judgments: Judgments) -> Comparison {
  (before, after) = (at_rank(10_001, "u"), at_rank(10_000, "u"))
  compare_beside(empty_count, before, after, judgments, :reciprocal_rank(20_000))
}

test "a mean's sign is zero just when its allowance covers both ends" {
  open = deep_move(11_000, all_but_u())
  expect "{open.change}" == "0.000 to +0.000000000001" and open.change.sign() == :unknown
  expect open.grade_for_sign(9).map(it => it.item) == ["u"]

  covered = deep_move(12_000, all_but_u())
  expect_zero(covered)
  for row in [open.queries[0], covered.queries[0]] {
    expect row.change.sign() == :unknown and row.grade_for_sign(9).map(it => it.item) == ["u"]
  }

  var judgments = all_but_u()
  judgments.add("q1", "u", each(0, 1))
  graded = deep_move(12_000, judgments)
  expect_zero(graded)
  expect graded.queries[0].change.sign() != :unknown
}

test "precision has no allowance, however many queries there are" {
  comparison = compare_beside(99_999, "", "u", all_but_u(), :precision(10))
  expect "{comparison.change}" == "0.000 to +0.000001" and comparison.change.sign() == :unknown
  expect comparison.grade_for_sign(9).map(it => "{it.item}@{it.rank}") == ["u@1"]
}
