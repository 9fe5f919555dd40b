part of relevance

// The sums that make a mean change fit, and are a change themselves.
proof fn change_sums_fit(all: [Change]) {
  require every change in all { change.fits_one_query() }

  spec most = all.size * 3 * max_query_points

  claim -most
    <= all.sum(change => change.low_points)
    <= all.sum(change => change.high_points)
    <= most
  claim all.size <= all.sum(change => change.points_in_one) <= most
  claim 0 <= all.sum(change => change.low_rounding) <= most
  claim 0 <= all.sum(change => change.high_rounding) <= most

  if all.size > 0 { change_sums_fit(all[..all.size - 1]) }
}

// Until gaps are merged, all of their points count as the baseline's.
proof fn merging_keeps_stakes(
  merged: [Gap],
  baseline: [Gap],
  candidate: [Gap],
  metric: Metric,
  query: Str,
  before: Ranking,
  after: Ranking,
  judgments: Judgments,
) {
  require every gap in baseline { gap.candidate_points == 0 }
  require every gap in candidate { gap.candidate_points == 0 }

  claim if are_merged(merged, baseline, candidate)
      and hold_stakes(baseline, :baseline, metric, query, before, judgments)
      and hold_stakes(candidate, :baseline, metric, query, after, judgments) {
    hold_stakes(merged, :baseline, metric, query, before, judgments)
      and hold_stakes(merged, :candidate, metric, query, after, judgments)
  }
}
