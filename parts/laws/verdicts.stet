// Laws about verdicts. What one verdict means is claimed on `Comparison` and `Verdict.of`.
part of relevance

// Rule 4. Once a comparison is decided, no further judgments change its verdict, or a decided
// query's.
fn verdicts_stand(
  baseline: Results,
  candidate: Results,
  earlier: Judgments,
  later: Judgments,
  metric: Metric,
) -> (Comparison, Comparison) {
  proved require later.includes(earlier)

  claim if succeeds {
    result.0.verdict is :undecided or result.1.verdict == result.0.verdict
  }

  claim if succeeds {
    (was, now) = result
    now.queries.size == was.queries.size and every at, row in was.queries {
      row.verdict is :undecided or now.queries[at].verdict == row.verdict
    }
  }

  // A comparison's bounds only narrow, as an evaluation's do.
  claim if succeeds {
    (was, now) = result
    now.baseline.are_within(was.baseline)
      and now.candidate.are_within(was.candidate)
      and now.queries.size == was.queries.size
      and every at, row in now.queries {
        row.baseline.are_within(was.queries[at].baseline)
          and row.candidate.are_within(was.queries[at].candidate)
      }
  }

  was = compare(baseline, candidate, earlier, metric)
  now = compare(baseline, candidate, later, metric)
  prove every at in 0..now.queries.size {
    now.queries[at].baseline.are_within(was.queries[at].baseline)
      and now.queries[at].candidate.are_within(was.queries[at].candidate)
  } by {
    row = was.queries[at]
    one_query_narrows(
      row.baseline,
      now.queries[at].baseline,
      metric,
      row.query,
      baseline.rankings.value_at(at),
      earlier,
      later,
    )
    one_query_narrows(
      row.candidate,
      now.queries[at].candidate,
      metric,
      row.query,
      candidate.rankings[row.query],
      earlier,
      later,
    )
  }

  proof sums_narrow(
    was.queries.map(row => row.baseline.points),
    now.queries.map(row => row.baseline.points),
  )
  proof sums_narrow(
    was.queries.map(row => row.candidate.points),
    now.queries.map(row => row.candidate.points),
  )
  (was, now)
}

// Where there's a verdict, the sign agrees with it, for a query and for the mean.
fn signs_agree_with_verdicts(
  baseline: Results,
  candidate: Results,
  judgments: Judgments,
  metric: Metric,
) -> Comparison {
  claim if succeeds {
    result.change.sign().agrees_with(result.verdict, metric)
      and every row in result.queries { row.change.sign().agrees_with(row.verdict, metric) }
  }

  comparison = compare(baseline, candidate, judgments, metric)
  prove every at, row in comparison.queries {
    row.change.points.refines(row.baseline.points, row.candidate.points, metric)
  } by {
    one_change_refines(
      row,
      metric,
      baseline.rankings.value_at(at),
      candidate.rankings[row.query],
      judgments,
    )
  }

  proof sums_refine(
    comparison.queries.map(row => row.change.points),
    comparison.queries.map(row => row.baseline.points),
    comparison.queries.map(row => row.candidate.points),
    metric,
  )
  comparison
}
