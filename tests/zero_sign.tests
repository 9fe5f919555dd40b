// Changes that rounding could explain, though their ends aren't the same.
import relevance { Comparison, Judgments, Metric, Results, Sign, compare }
import ./helpers { at_rank, judgments_of, results_of }

fn u_then_r(u_rank: Int, r_rank: Int) -> Text {
  at_rank(u_rank, "u ") + at_rank(r_rank - u_rank, "r")
}

// The query "q1" returns these items, and "q2" returns r at this rank.
fn two_queries(q1: Str, q2_rank: Int) -> Results {
  results_of([("q1", q1), ("q2", at_rank(q2_rank, "r"))])
}

fn all_but_u() -> Judgments {
  judgments_of([("q1", "bad", 0), ("q1", "r", 1), ("q2", "bad", 0), ("q2", "r", 1)])
}

fn expect_zero(comparison: Comparison) {
  expect comparison.change.sign() == :zero and "{comparison.change}" == "0.000"
  expect comparison.grade_for_sign(9).is_empty()
}

test "a change that's zero under every grading has the sign zero" {
  baseline = two_queries(u_then_r(24, 32), 48)
  candidate = two_queries(u_then_r(32, 48), 32)
  var judgments = all_but_u()
  before = compare(baseline, candidate, judgments, :reciprocal_rank(50))
  expect_zero(before)
  expect not before.change.is_exact()
  expect before.falls(9).map(row => row.query) == ["q1"]
  expect before.rises(9).map(row => row.query) == ["q2"]
  expect before.verdict == :undecided
  expect before.grade_next(9).map(it => "{it.item}@{it.rank}") == ["u@24"]

  judgments.add("q1", "u", each(0, 1))
  after = compare(baseline, candidate, judgments, :reciprocal_rank(50))
  expect_zero(after)
  expect after.verdict == :tied
}

test "it's zero whichever version rounding favors" {
  one = two_queries(u_then_r(20, 32), 80)
  other = two_queries(u_then_r(32, 80), 32)
  expect_zero(compare(one, other, all_but_u(), :reciprocal_rank(100)))
  expect_zero(compare(other, one, all_but_u(), :reciprocal_rank(100)))
}

test "a change that's really open by one rank stays unknown" {
  baseline = two_queries(u_then_r(24, 32), 48)
  candidate = two_queries(u_then_r(32, 49), 32)
  comparison = compare(baseline, candidate, all_but_u(), :reciprocal_rank(50))
  expect "{comparison.change}" == "-0.0002 to 0.000" and comparison.change.sign() == :unknown

  next = comparison.grade_for_sign(9)
  expect next.map(it => "{it.item}@{it.rank}") == ["u@24"]
  expect (next[0].impact - 1.0 / 4704.0).abs() < 1e-12
}

test "an item that only rounding leaves open is suggested while the sign is unknown anyway" {
  var baseline = two_queries(u_then_r(24, 32), 48), candidate = two_queries(u_then_r(32, 48), 32)
  baseline.add("q3", [])
  candidate.add("q3", ["new"])
  comparison = compare(baseline, candidate, all_but_u(), :reciprocal_rank(50))
  expect "{comparison.queries[0].change}" == "-0.010 to -0.010"
  expect comparison.grade_for_sign(9).map(it => it.item) == ["new", "u"]
}

// Compares two versions of the query "q1", beside others that return nothing in both.
fn compare_beside(
  empty_count: Size,
  before: Str,
  after: Str,
  judgments: Judgments,
  metric: Metric,
) -> Comparison {
  var baseline = results_of([("q1", before)]), candidate = results_of([("q1", after)])
  for n in 0..empty_count {
    baseline.add("empty {n}", [])
    candidate.add("empty {n}", [])
  }

  compare(baseline, candidate, judgments, metric)
}

fn deep_move(empty_count: Size, judgments: Judgments) -> Comparison {
  (before, after) = (at_rank(10_001, "u"), at_rank(10_000, "u"))
  compare_beside(empty_count, before, after, judgments, :reciprocal_rank(20_000))
}

test "a mean's sign is zero just when its allowance covers both ends" {
  open = deep_move(11_000, all_but_u())
  expect "{open.change}" == "0.000 to +0.000000000001" and open.change.sign() == :unknown
  expect open.grade_for_sign(9).map(it => it.item) == ["u"]

  covered = deep_move(12_000, all_but_u())
  expect_zero(covered)
  for row in [open.queries[0], covered.queries[0]] {
    expect row.change.sign() == :unknown and row.grade_for_sign(9).map(it => it.item) == ["u"]
  }

  var judgments = all_but_u()
  judgments.add("q1", "u", each(0, 1))
  graded = deep_move(12_000, judgments)
  expect_zero(graded)
  expect graded.queries[0].change.sign() != :unknown
}

test "precision has no allowance, however many queries there are" {
  comparison = compare_beside(99_999, "", "u", all_but_u(), :precision(10))
  expect "{comparison.change}" == "0.000 to +0.000001" and comparison.change.sign() == :unknown
  expect comparison.grade_for_sign(9).map(it => "{it.item}@{it.rank}") == ["u@1"]
}

// In exact fractions, u would add the same to both versions, and q2 makes up for r's move.
test "every change in the first 100 reciprocal ranks that's truly zero has the sign zero" {
  var pairs_by_gain = Map<(Int, Int), List<(Int, Int)>>()
  for r in 2..=100 {
    for u in 1..r {
      divisor = (r - u).gcd(u * r)
      pairs_by_gain.get_or_insert(((r - u) / divisor, u * r / divisor), []).push((u, r))
    }
  }

  var inexact_count = 0
  for _, pairs in pairs_by_gain {
    for before in pairs {
      for after in pairs.filter(pair => pair != before) {
        baseline = two_queries(u_then_r(before.0, before.1), after.1)
        candidate = two_queries(u_then_r(after.0, after.1), before.1)
        comparison = compare(baseline, candidate, all_but_u(), :reciprocal_rank(100))
        expect_zero(comparison)
        if not comparison.change.is_exact() { inexact_count += 1 }
      }
    }
  }

  expect inexact_count > 0
}

test "one query's discounted gain has the sign zero by the same rule, and keeps it" {
  (swapped_count, sign) = each((50_000, Sign.unknown), (70_000, Sign.zero))
  depth = 100_000

  // Judged items that trade places add to the allowance, and not to the change.
  var judgments = all_but_u()
  items = List.filled_by(swapped_count, n => "item-{n}")
  for item in items { judgments.add("q1", item, 3) }
  before = items.join(" ") + " " + at_rank(depth - swapped_count, "u")
  after = items.reversed().join(" ") + " " + at_rank(depth - swapped_count - 1, "u")

  row = compare_beside(0, before, after, judgments, :discounted_gain(depth)).queries[0]
  expect row.change.sign() == sign and not row.change.is_exact()
  expect ("{row.change}" == "0.000") == (sign == :zero)
  expect row.grade_for_sign(9).is_empty() == (sign == :zero)

  judgments.add("q1", "u", 3)
  graded = compare_beside(0, before, after, judgments, :discounted_gain(depth)).queries[0]
  expect graded.change.sign() == if sign == :zero { Sign.zero } else { :positive }
}
