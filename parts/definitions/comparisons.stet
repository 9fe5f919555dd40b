// What the claims mean by a comparison and a verdict.
part of relevance

// ## What `compare` gives for each query

// Whether these are what `compare` gives for the baseline's first queries, in its order.
spec fn are_rows_for(
  rows: [QueryComparison],
  metric: Metric,
  baseline: Results,
  candidate: Results,
  judgments: Judgments,
) -> Bool {
  rows.size <= baseline.rankings.size and every at, row in rows {
    row.query == baseline.rankings.key_at(at)
      and candidate.rankings.get(row.query) is some(ranking)
      and row.is_for(metric, baseline.rankings.value_at(at), ranking, judgments)
  }
}

// Whether this is what `compare` gives for a query with these rankings.
spec fn QueryComparison.is_for(
  self,
  metric: Metric,
  baseline: Ranking,
  candidate: Ranking,
  judgments: Judgments,
) -> Bool {
  @baseline.are_for(metric, @query, baseline, judgments)
    and @candidate.are_for(metric, @query, candidate, judgments)
    and @asks_what_matters(metric, baseline, candidate, judgments)
    and @has_all_gaps(metric, baseline, candidate, judgments)
    and @allows_for_rounding(metric, baseline, candidate, judgments)
}

// Whether each of this query's gaps is worth grading for at least one of the two versions.
spec fn QueryComparison.asks_what_matters(
  self,
  metric: Metric,
  baseline: Ranking,
  candidate: Ranking,
  judgments: Judgments,
) -> Bool {
  every gap in @gaps {
    is_worth_grading(gap.item, gap.rank, metric, @query, baseline, judgments)
      or is_worth_grading(gap.item, gap.rank, metric, @query, candidate, judgments)
  }
}

// Whether this query's gaps are all of those in its two rankings.
spec fn QueryComparison.has_all_gaps(
  self,
  metric: Metric,
  baseline: Ranking,
  candidate: Ranking,
  judgments: Judgments,
) -> Bool {
  opaque

  @metric == metric
    and hold_stakes(@gaps, :baseline, metric, @query, baseline, judgments)
    and hold_stakes(@gaps, :candidate, metric, @query, candidate, judgments)
}

// Whether each end of this query's change has the right allowance for rounding.
spec fn QueryComparison.allows_for_rounding(
  self,
  metric: Metric,
  baseline: Ranking,
  candidate: Ranking,
  judgments: Judgments,
) -> Bool {
  opaque

  judged = @baseline.points.low_rounding
    + @candidate.points.low_rounding
    - 2 * shared_rounding_for(metric, @query, baseline, candidate, judgments)
  @change.points.low_rounding
      == judged + lead_rounding_for(metric, @gaps, :baseline, judgments.top_grade)
    and @change.points.high_rounding
      == judged + lead_rounding_for(metric, @gaps, :candidate, judgments.top_grade)
}

// Whether either version's low bound has risen.
spec fn QueryComparison.rose_from(self, earlier: QueryComparison) -> Bool {
  @baseline.rose_from(earlier.baseline) or @candidate.rose_from(earlier.candidate)
}

// ## Verdicts

// Whether this is the verdict on these bounds. This checks `Verdict.of`.
spec fn Verdict.fits(self, baseline: Bounds, candidate: Bounds) -> Bool {
  gain_rounding = candidate.points.low_rounding + baseline.points.high_rounding
  loss_rounding = baseline.points.low_rounding + candidate.points.high_rounding
  least_gain = candidate.points.low - baseline.points.high
  most_gain = candidate.points.high - baseline.points.low
  match self {
    :better => least_gain > gain_rounding
    :worse => most_gain < -loss_rounding
    :tied => least_gain == most_gain and -loss_rounding <= most_gain <= gain_rounding
    :undecided =>
      least_gain < most_gain and least_gain <= gain_rounding and most_gain >= -loss_rounding
  }
}

// Rule 6. Whether a change that anyone could care about is reported, whatever is allowed for
// rounding.
spec fn Verdict.hides_no_change(self, baseline: Bounds, candidate: Bounds) -> Bool {
  (self is :better or not candidate.are_clearly_above(baseline))
    and (self is :worse or not baseline.are_clearly_above(candidate))
}

// Whether the gap is over a ten-billionth of this low bound, and over a ten-billionth of 1.
spec fn Bounds.are_clearly_above(self, other: Bounds) -> Bool {
  one = max(@points.in_one, other.points.in_one)
  (@points.low - other.points.high) * 10_000_000_000 > max(@points.low, one)
}
