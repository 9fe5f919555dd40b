// The law about signs. What one sign means is claimed on `Change.sign`.
part of relevance

// Rule 7. Once a sign is known, no further judgments alter it, for a query or for the mean.
fn signs_stand(
  baseline: Results,
  candidate: Results,
  earlier: Judgments,
  later: Judgments,
  metric: Metric,
) -> (Comparison, Comparison) {
  proved require later.includes(earlier)
  proved require baseline.have_distinct_discounts(metric), candidate.have_distinct_discounts(metric)

  claim if succeeds {
    (was, now) = result
    was.change.sign() is :unknown or now.change.sign() == was.change.sign()
  }

  claim if succeeds {
    (was, now) = result
    now.queries.size == was.queries.size and every at, row in was.queries {
      row.change.sign() is :unknown or now.queries[at].change.sign() == row.change.sign()
    }
  }

  was = compare(baseline, candidate, earlier, metric)
  now = compare(baseline, candidate, later, metric)
  prove every at in 0..now.queries.size {
    now.queries[at].change.points.is_surely_within(was.queries[at].change.points)
      and now.queries[at].change.points.has_close_allowances()
  } by {
    row = was.queries[at]
    one_sign_stands(
      row,
      now.queries[at],
      metric,
      baseline.rankings.value_at(at),
      candidate.rankings[row.query],
      earlier,
      later,
    )
    allowances_are_close(
      now.queries[at],
      metric,
      baseline.rankings.value_at(at),
      candidate.rankings[row.query],
      later,
    )
  }

  proof sums_stay_close(now.queries.map(row => row.change.points))
  proof sums_narrow(
    was.queries.map(row => row.change.points),
    now.queries.map(row => row.change.points),
  )
  (was, now)
}
