import relevance { Change, Metric, compare }
import ./helpers { compare_one, judgments_of, results_of }
import ./model { World, is_close }
import ./studies { Study, points_in_one }

fn has_ends(change: Change, low: F64, high: F64) -> Bool {
  is_close(change.low(), low)
    and is_close(change.high(), high)
    and change.is_exact() == is_close(low, high)
}

test "an item that's only within the depth in one version doesn't cancel out" {
  expect has_ends(compare_one("a b", "b a", [], :precision(2)).change, 0.0, 0.0)
  expect has_ends(compare_one("a b", "b a", [], :precision(1)).change, -1.0, 1.0)
}

test "a repeat pushes an item down, and earns nothing" {
  expect has_ends(compare_one("a b", "a a b", [], :reciprocal_rank(3)).change, -1.0 / 6.0, 0.0)
}

test "an item doesn't cancel out between queries" {
  baseline = results_of([("tea", "mug"), ("soup", "")])
  candidate = results_of([("tea", ""), ("soup", "mug")])
  expect has_ends(compare(baseline, candidate, judgments_of([]), :precision(1)).change, -0.5, 0.5)
}

test "versions that return nothing have no change" {
  metric: Metric = each(:precision(3), :reciprocal_rank(3), :discounted_gain(3))
  expect has_ends(compare_one("", "", [], metric).change, 0.0, 0.0)
}

test "the change's ends are the least and the most that any grading gives" (world: World) {
  baseline = world.results(case => case.baseline)
  candidate = world.results(case => case.candidate)
  for metric in world.metrics() {
    comparison = compare(baseline, candidate, world.judgments(), metric)
    ends = world.cases.map(case => world.change_extremes(case, metric))
    for at, row in comparison.queries { expect has_ends(row.change, ends[at].0, ends[at].1) }
    expect has_ends(comparison.change, ends.sum(it => it.0) / 2.0, ends.sum(it => it.1) / 2.0)
  }
}

test "on any scale and at any rank, the change has the plain model's ends" (study: Study) {
  for metric in study.metrics() {
    comparison = compare(study.baseline(), study.candidate(), study.judgments(), metric)
    ends = study.queries().map(query => study.change(query, metric))
    one = i128(points_in_one(metric))
    for at, row in comparison.queries {
      expect row.change.low() == F64(ends[at].low) / F64(one)
      expect row.change.high() == F64(ends[at].high) / F64(one)
    }

    expect comparison.change.low() == F64(ends.sum(it => it.low)) / F64(one * ends.size)
    expect comparison.change.high() == F64(ends.sum(it => it.high)) / F64(one * ends.size)
  }
}
