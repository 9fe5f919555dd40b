// The ranks' weights are rounded, and these tests check that it misleads nobody. The tests of the
// weights themselves are in relevance.tests. Most items here are named for their grades, as
// `named_grades` says.
import relevance { Comparison, Judgments, Metric, Results, Sign, Verdict, compare }
import ./helpers { at_rank, compare_named, compare_one, judgments_of, listed, named_grades }
import ./helpers { printed_change, results_of }
import ./studies { Rank, TopGrade }

// ## Rounding makes up no verdict and no sign

test "rounding doesn't break a tie in reciprocal rank" {
  judgments = named_grades(["a", "b"])

  // One query at rank n scores the same as two at rank 2n.
  n = each(31..50)
  once = results_of([("a", at_rank(n, "good")), ("b", "bad")])
  twice = results_of([("a", at_rank(2 * n, "good")), ("b", at_rank(2 * n, "good"))])
  expect compare(once, twice, judgments, :reciprocal_rank(100)).verdict == :tied
}

type QueryCount = Int where 1 <= it <= 12

test "over any number of queries, rounding breaks no tie in reciprocal rank" (
  rank: Rank,
  count: QueryCount,
) {
  // One query at some rank scores the same as `count` queries at that many times the rank.
  var one = Results.new(), all = Results.new()
  judgments = named_grades(List.filled_by(count, n => "{n}"), top_grade: 1)
  for n in 0..count {
    one.add("{n}", if n == 0 { List.filled(rank - 1, "bad") + ["fair"] } else { [] })
    all.add("{n}", List.filled(rank * count - 1, "bad") + ["fair"])
  }

  expect compare(one, all, judgments, :reciprocal_rank(2000)).verdict == :tied
  expect compare(all, one, judgments, :reciprocal_rank(2000)).verdict == :tied
  expect compare(one, all, judgments, :reciprocal_rank(2000)).change.sign() == :zero
  expect compare(all, one, judgments, :reciprocal_rank(2000)).change.sign() == :zero
}

test "rounding doesn't break a tie in discounted gain" {
  // Squaring rank + 1 halves the discount, and cubing it leaves a third.
  n = each(2..12)
  metric: Metric = :discounted_gain(2000)
  expect compare_named(at_rank(n - 1, "fair"), at_rank(n * n - 1, "good"), metric).verdict == :tied
  expect compare_named(at_rank(n - 1, "fair"), at_rank(n * n * n - 1, "best"), metric).verdict
    == :tied
}

type Base = Int where 2 <= it <= 12
type Factor = Int where 2 <= it <= 3

test "on any scale, rounding breaks no tie in discounted gain" (
  base: Base,
  power: Factor,
  top_grade: TopGrade,
) {
  // Raising rank + 1 to a power divides the discount by that power.
  var judgments = named_grades(["q"], top_grade)
  judgments.add("q", "near", top_grade / power)
  judgments.add("q", "far", top_grade / power * power)
  near = results_of([("q", at_rank(base - 1, "near"))])
  far = results_of([("q", at_rank(base.pow(power) - 1, "far"))])
  expect compare(near, far, judgments, :discounted_gain(2000)).verdict == :tied
  expect compare(far, near, judgments, :discounted_gain(2000)).verdict == :tied
}

type ThirdOfScale = Int where 1 <= it <= 333_333

test "on any scale, rounding doesn't part bounds that touch" (
  base: Base,
  power: Factor,
  grade: ThirdOfScale,
) {
  // The unjudged item would tie with the near one if it got the top grade.
  var judgments = named_grades(["q"], top_grade: grade * power)
  judgments.add("q", "near", grade)
  near = results_of([("q", at_rank(base - 1, "near"))])
  far = results_of([("q", at_rank(base.pow(power) - 1, "new"))])
  expect compare(near, far, judgments, :discounted_gain(2000)).verdict == :undecided
  expect compare(far, near, judgments, :discounted_gain(2000)).verdict == :undecided
}

// Squaring rank + 1 halves the discount, and cubing it leaves a third.
test "rounding gives no sign to a change that's zero, or that could be" {
  n = each(2..12)
  metric: Metric = :discounted_gain(2000)
  near = at_rank(n - 1, "fair")
  for (far, sign) in [
    (at_rank(n * n - 1, "good"), Sign.zero),
    (at_rank(n * n * n - 1, "new"), Sign.unknown),
  ] {
    expect compare_named(near, far, metric).change.sign() == sign
    expect compare_named(far, near, metric).change.sign() == sign
  }
}

test "rounding gives no sign where an unjudged item that moved could make the change zero" {
  n = each(2..12)
  metric: Metric = :discounted_gain(2000)
  far = at_rank(n - 1, "good ") + at_rank(n * n * n - n, "new")
  near = at_rank(n - 1, "new")
  expect compare_named(far, near, metric).change.sign() == :unknown
  expect compare_named(near, far, metric).change.sign() == :unknown
}

// ## Its allowance hides no real change

test "a small gain far down the list still counts" {
  metric: Metric = each(:reciprocal_rank(1000), :discounted_gain(1000))
  expect compare_named(at_rank(1000, "fair"), at_rank(999, "fair"), metric).verdict == :better
}

test "a top grade that no item has doesn't turn a gain into a tie" {
  // The one good item moves up a rank, which gains 0.0007.
  lower = at_rank(60, "fair") + " bad".repeat(940)
  higher = at_rank(59, "fair") + " bad".repeat(941)
  expect compare_named(lower, higher, :discounted_gain(1000), top_grade: 1_000_000).verdict
    == :better
  expect compare_named(higher, lower, :discounted_gain(1000), top_grade: 1_000_000).verdict
    == :worse
}

test "unjudged items don't hold back a verdict that's sure without them" {
  unjudged = List.filled_by(2000, n => " new-{n}").join("")
  lower = at_rank(60, "fair")
  higher = at_rank(59, "fair") + unjudged
  expect compare_named(lower, higher, :discounted_gain(3000), top_grade: 1_000_000).verdict
    == :better
  expect compare_named(higher, lower, :discounted_gain(3000), top_grade: 1_000_000).verdict
    == :worse
}

test "queries that earn nothing don't hide another's gain" {
  var baseline = Results.new(), candidate = Results.new()
  judgments = named_grades(List.filled_by(20, n => "{n}"), top_grade: 1000)
  for n in 0..20 {
    var items: List<Text> = List.filled(1000, "bad")
    if n == 0 { items[999] = "fair" }
    baseline.add("{n}", items)
    items.swap(998, 999)
    candidate.add("{n}", items)
  }

  comparison = compare(baseline, candidate, judgments, :discounted_gain(1000))
  expect comparison.gains(9).size == 1 and comparison.losses(9).is_empty()
  expect comparison.verdict == :better
}

test "unjudged items don't hold back a sign that's sure without them" {
  unjudged = List.filled_by(2000, n => " new-{n}").join("")
  lower = at_rank(60, "fair")
  higher = at_rank(59, "fair") + unjudged
  metric: Metric = :discounted_gain(3000)
  expect compare_named(lower, higher, metric, top_grade: 1_000_000).change.sign() == :positive
  expect compare_named(higher, lower, metric, top_grade: 1_000_000).change.sign() == :negative
}

// This is the one case where a sign differs from a verdict. README.md says why, under Rounding.
test "an unchanged query's grades never alter the sign, even where they tie the verdict" {
  (grade, verdict) = each((0, Verdict.better), (1_000_000, Verdict.tied))
  same = List.filled_by(1000, n => "item-{n}")
  baseline = results_of([("q", at_rank(60, "fair")), ("same", same.join(" "))])
  candidate = results_of([("q", at_rank(59, "fair")), ("same", same.join(" "))])
  metric: Metric = :discounted_gain(1000)

  var judgments = named_grades(["q"], top_grade: 1_000_000)
  before = compare(baseline, candidate, judgments, metric)
  expect before.change.sign() == :positive and before.verdict == :undecided

  for item in same { judgments.add("same", item, grade) }
  after = compare(baseline, candidate, judgments, metric)
  expect after.change.sign() == :positive and after.verdict == verdict
}

// ## An end that it could explain counts as zero

test "an end that rounding could explain prints as zero" {
  grades: List<(Str, Int)> = [("x", 1), ("y", 2), ("z", 0)]
  metric: Metric = :discounted_gain(10)
  expect printed_change("s x", "s z z z z z z y", grades, metric) == "0.000, zero"
  expect printed_change("s z z z z z z y", "s x", grades, metric) == "0.000, zero"
  expect printed_change("z x", "s z z z z z z y", grades, metric) == "0.000 to +3.000, unknown"
  expect printed_change("s x", "z z z z z z z y", grades, metric) == "-3.000 to 0.000, unknown"
}

test "each end has its own allowance for rounding" {
  var baseline = Results.new(), candidate = Results.new()
  judgments = named_grades(["q"], top_grade: 1_000_000)

  // The low end is less than the allowance for the unjudged item's top grade.
  baseline.add("q", List.filled(49_999, "bad") + ["fair"])
  candidate.add("q", List.filled(49_998, "bad") + ["fair", "new"])
  metric: Metric = :discounted_gain(50_000)
  expect "{compare(baseline, candidate, judgments, metric).change}".starts_with("+0.0000001 to +")
  expect "{compare(candidate, baseline, judgments, metric).change}".ends_with(" to -0.0000001")
}

test "nothing is suggested for a change that rounding could explain" {
  grades: List<(Str, Int)> = [("x", 1), ("y", 2), ("z", 0)]
  expect compare_one("s x", "s z z z z z z y", grades, :discounted_gain(10))
    .grade_for_sign(9)
    .is_empty()
}

// ## A change that it could explain has the sign zero, even if it isn't exact

fn u_then_r(u_rank: Int, r_rank: Int) -> Text {
  at_rank(u_rank, "u ") + at_rank(r_rank - u_rank, "r")
}

// The query "q1" returns these items, and "q2" returns r at this rank.
fn two_queries(q1: Str, q2_rank: Int) -> Results {
  results_of([("q1", q1), ("q2", at_rank(q2_rank, "r"))])
}

fn all_but_u() -> Judgments {
  judgments_of([("q1", "bad", 0), ("q1", "r", 1), ("q2", "bad", 0), ("q2", "r", 1)])
}

fn expect_zero(comparison: Comparison) {
  expect comparison.change.sign() == :zero and "{comparison.change}" == "0.000"
  expect comparison.grade_for_sign(9).is_empty()
}

test "a change that's zero under every grading has the sign zero" {
  baseline = two_queries(u_then_r(24, 32), 48)
  candidate = two_queries(u_then_r(32, 48), 32)
  var judgments = all_but_u()
  before = compare(baseline, candidate, judgments, :reciprocal_rank(50))
  expect_zero(before)
  expect not before.change.is_exact()
  expect before.falls(9).map(row => row.query) == ["q1"]
  expect before.rises(9).map(row => row.query) == ["q2"]
  expect before.verdict == :undecided
  expect before.grade_next(9).map(it => "{it.item}@{it.rank}") == ["u@24"]

  judgments.add("q1", "u", each(0, 1))
  after = compare(baseline, candidate, judgments, :reciprocal_rank(50))
  expect_zero(after)
  expect after.verdict == :tied
}

test "it's zero whichever version rounding favors" {
  one = two_queries(u_then_r(20, 32), 80)
  other = two_queries(u_then_r(32, 80), 32)
  expect_zero(compare(one, other, all_but_u(), :reciprocal_rank(100)))
  expect_zero(compare(other, one, all_but_u(), :reciprocal_rank(100)))
}

test "a change that's really open by one rank stays unknown" {
  baseline = two_queries(u_then_r(24, 32), 48)
  candidate = two_queries(u_then_r(32, 49), 32)
  comparison = compare(baseline, candidate, all_but_u(), :reciprocal_rank(50))
  expect "{comparison.change}" == "-0.0002 to 0.000" and comparison.change.sign() == :unknown

  next = comparison.grade_for_sign(9)
  expect next.map(it => "{it.item}@{it.rank}") == ["u@24"]
  expect (next[0].impact - 1.0 / 4704.0).abs() < 1e-12
}

test "an item that only rounding leaves open is suggested while the sign is unknown anyway" {
  var baseline = two_queries(u_then_r(24, 32), 48), candidate = two_queries(u_then_r(32, 48), 32)
  baseline.add("q3", [])
  candidate.add("q3", ["new"])
  comparison = compare(baseline, candidate, all_but_u(), :reciprocal_rank(50))
  expect "{comparison.queries[0].change}" == "-0.010 to -0.010"
  expect comparison.grade_for_sign(9).map(it => it.item) == ["new", "u"]
}

// Compares two versions of the query "q1", beside others that return nothing in both.
fn compare_beside(
  empty_count: Size,
  before: Str,
  after: Str,
  judgments: Judgments,
  metric: Metric,
) -> Comparison {
  var baseline = results_of([("q1", before)]), candidate = results_of([("q1", after)])
  for n in 0..empty_count {
    baseline.add("empty {n}", [])
    candidate.add("empty {n}", [])
  }

  compare(baseline, candidate, judgments, metric)
}

fn deep_move(empty_count: Size, judgments: Judgments) -> Comparison {
  (before, after) = (at_rank(10_001, "u"), at_rank(10_000, "u"))
  compare_beside(empty_count, before, after, judgments, :reciprocal_rank(20_000))
}

test "a mean's sign is zero just when its allowance covers both ends" {
  open = deep_move(11_000, all_but_u())
  expect "{open.change}" == "0.000 to +0.000000000001" and open.change.sign() == :unknown
  expect open.grade_for_sign(9).map(it => it.item) == ["u"]

  covered = deep_move(12_000, all_but_u())
  expect_zero(covered)
  for row in [open.queries[0], covered.queries[0]] {
    expect row.change.sign() == :unknown and row.grade_for_sign(9).map(it => it.item) == ["u"]
  }

  var judgments = all_but_u()
  judgments.add("q1", "u", each(0, 1))
  graded = deep_move(12_000, judgments)
  expect_zero(graded)
  expect graded.queries[0].change.sign() != :unknown
}

test "precision has no allowance, however many queries there are" {
  comparison = compare_beside(99_999, "", "u", all_but_u(), :precision(10))
  expect "{comparison.change}" == "0.000 to +0.000001" and comparison.change.sign() == :unknown
  expect comparison.grade_for_sign(9).map(it => "{it.item}@{it.rank}") == ["u@1"]
}

// In exact fractions, u would add the same to both versions, and q2 makes up for r's move.
test "every change in the first 100 reciprocal ranks that's truly zero has the sign zero" {
  var pairs_by_gain = Map<(Int, Int), List<(Int, Int)>>()
  for r in 2..=100 {
    for u in 1..r {
      divisor = (r - u).gcd(u * r)
      pairs_by_gain.get_or_insert(((r - u) / divisor, u * r / divisor), []).push((u, r))
    }
  }

  var inexact_count = 0
  for _, pairs in pairs_by_gain {
    for before in pairs {
      for after in pairs.filter(pair => pair != before) {
        baseline = two_queries(u_then_r(before.0, before.1), after.1)
        candidate = two_queries(u_then_r(after.0, after.1), before.1)
        comparison = compare(baseline, candidate, all_but_u(), :reciprocal_rank(100))
        expect_zero(comparison)
        if not comparison.change.is_exact() { inexact_count += 1 }
      }
    }
  }

  expect inexact_count > 0
}

test "one query's discounted gain has the sign zero by the same rule, and keeps it" {
  (swapped_count, sign) = each((50_000, Sign.unknown), (70_000, Sign.zero))
  depth = 100_000

  // Judged items that trade places add to the allowance, and not to the change.
  var judgments = all_but_u()
  items = List.filled_by(swapped_count, n => "item-{n}")
  for item in items { judgments.add("q1", item, 3) }
  before = items.join(" ") + " " + at_rank(depth - swapped_count, "u")
  after = items.reversed().join(" ") + " " + at_rank(depth - swapped_count - 1, "u")

  row = compare_beside(0, before, after, judgments, :discounted_gain(depth)).queries[0]
  expect row.change.sign() == sign and not row.change.is_exact()
  expect ("{row.change}" == "0.000") == (sign == :zero)
  expect row.grade_for_sign(9).is_empty() == (sign == :zero)

  judgments.add("q1", "u", 3)
  graded = compare_beside(0, before, after, judgments, :discounted_gain(depth)).queries[0]
  expect graded.change.sign() == if sign == :zero { Sign.zero } else { :positive }
}

// ## Lists go by the rounded numbers

test "gains that are only equal before rounding go by their rounded scores" {
  // The grade 2 at rank 8 is worth just what the grade 1 is at rank 2, but rounds to a point more.
  baseline = results_of([("shallow", ""), ("deep", "")])
  candidate = results_of([("deep", at_rank(8, "good")), ("shallow", at_rank(2, "fair"))])
  comparison = compare(baseline, candidate, named_grades(["deep", "shallow"]), :discounted_gain(8))
  [first, second] = comparison.gains(9) else panic("both queries gained")
  expect first.query == "deep" and second.query == "shallow"
  expect 0.0 < first.candidate.low() - second.candidate.low() < 1e-12
}

test "impacts that are only equal before rounding go by the numbers that are reported" {
  // Rank 8 in both versions is worth just what rank 2 is in one, but rounds to a little more.
  baseline = results_of([("tea", "tin mug tin tin tin tin tin pot")])
  candidate = results_of([("tea", "tin tin tin tin tin tin tin pot")])
  judgments = judgments_of([("tea", "tin", 0)])
  next = compare(baseline, candidate, judgments, :discounted_gain(8)).grade_next(9)
  expect listed(next) == "tea/pot@8 1.893, tea/mug@2 1.893"
  expect 0.0 < next[0].impact - next[1].impact < 1e-11
}
