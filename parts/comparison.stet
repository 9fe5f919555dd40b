part of relevance

// How a candidate version stands against a baseline.
// - `better` and `worse` are certain, since the bounds don't overlap.
// - `tied` means that both scores are known, and are the same.
// - `undecided` means that the bounds overlap or touch, and more judgments are needed.
// A difference that rounding could explain counts as none.
pub type Verdict = better | worse | tied | undecided

type Version = baseline | candidate

// Two versions' mean scores, the verdict on those, and the change from one to the other.
pub type Comparison {
  pub readonly verdict: Verdict,
  pub readonly baseline: Bounds,
  pub readonly candidate: Bounds,
  pub readonly change: Change,
  // In the order that they were added to the baseline.
  pub readonly queries: List<QueryComparison>,
}
  claim @verdict.fits(@baseline, @candidate)
  claim @verdict.hides_no_change(@baseline, @candidate)
  claim if @verdict is :undecided {
    any row in @queries { not row.gaps.is_empty() }
  }
  claim @change.is_exact() or any row in @queries { not row.change.is_exact() }

pub type QueryComparison {
  pub readonly query: Text,
  pub readonly verdict: Verdict,
  pub readonly baseline: Bounds,
  pub readonly candidate: Bounds,
  pub readonly change: Change,
  metric: Metric,
  gaps: List<Gap>,
}
  claim @verdict.fits(@baseline, @candidate)
  claim @verdict.hides_no_change(@baseline, @candidate)
  claim (@baseline.is_exact() and @candidate.is_exact()) or not @gaps.is_empty()
  claim @baseline.fit_one_query() and @candidate.fit_one_query() and @change.points.fits_one_query()
  claim @change.has_ends_for(@metric, @baseline, @candidate, @gaps)
  claim @change.is_exact() == all_cancel(@gaps)

// Compares two versions, query by query and by their means. Both need results for the same
// queries: scoring one that was left out as 0 could turn a lost export into a certain verdict.
pub fn compare(
  baseline: Results,
  candidate: Results,
  judgments: Judgments,
  metric: Metric,
) -> Comparison fails Problem {
  claim succeeds
    == (not baseline.rankings.is_empty()
      and baseline.has_queries_of(candidate)
      and candidate.has_queries_of(baseline))
  claim if succeeds {
    result.queries.size == baseline.rankings.size
      and are_rows_for(result.queries, metric, baseline, candidate, judgments)
  }

  claim if succeeds {
    result.baseline.points.is_mean_of(result.queries.map(row => row.baseline.points))
      and result.candidate.points.is_mean_of(result.queries.map(row => row.candidate.points))
      and result.change.points.is_mean_of(result.queries.map(row => row.change.points))
  }

  if baseline.query_not_in(candidate) is some(query) { fail :not_in_candidate(query) }
  if candidate.query_not_in(baseline) is some(query) { fail :not_in_baseline(query) }
  if baseline.rankings.is_empty() { fail :no_queries }

  // With `map`, an importer can't prove what `compare_query` requires. See slow/importer.sh.
  var queries = List<QueryComparison>()
  for at in 0..baseline.rankings.size {
    invariant queries.size == at and are_rows_for(queries, metric, baseline, candidate, judgments)

    query = baseline.rankings.key_at(at)
    ranking = baseline.rankings.value_at(at)
    queries.push(compare_query(query, ranking, candidate.rankings[query], judgments, metric))
  }

  baseline_mean = Bounds.mean_of(queries.map(row => row.baseline.points))
  candidate_mean = Bounds.mean_of(queries.map(row => row.candidate.points))
  Comparison {
    verdict: Verdict.of(baseline_mean, candidate_mean),
    baseline: baseline_mean,
    candidate: candidate_mean,
    change: Change.mean_of(queries.map(row => row.change.points)),
    queries,
  }
}

fn compare_query(
  query: Str,
  baseline: Ranking,
  candidate: Ranking,
  judgments: Judgments,
  metric: Metric,
) -> QueryComparison {
  proved require item_count(baseline) <= max_entries and item_count(candidate) <= max_entries
  proved require has_no_repeats(baseline) and has_no_repeats(candidate)

  claim result.query == query and result.is_for(metric, baseline, candidate, judgments)

  baseline_row = score_query(query, baseline, judgments, metric)
  candidate_row = score_query(query, candidate, judgments, metric)
  gaps = merge_stakes(baseline_row.stakes, candidate_row.stakes)
  proof merging_keeps_stakes(
    gaps, baseline_row.stakes, candidate_row.stakes, metric, query, baseline, candidate, judgments,
  )
  shared = metric.shared_rounding(query, baseline, candidate, judgments)
  QueryComparison {
    query: baseline_row.query,
    verdict: Verdict.of(baseline_row.score, candidate_row.score),
    baseline: baseline_row.score,
    candidate: candidate_row.score,
    change: metric.change(
      baseline_row.score, candidate_row.score, gaps, shared, judgments.top_grade,
    ),
    metric,
    gaps,
  }
}

fn Verdict.of(baseline: Bounds, candidate: Bounds) -> Verdict {
  claim result.fits(baseline, candidate)

  // The harm to rule out is a certain verdict on bounds that overlap, or even touch.
  claim if result is :better { candidate.points.low > baseline.points.high }
  claim if result is :worse { baseline.points.low > candidate.points.high }

  if candidate.are_above(baseline) { return :better }
  if baseline.are_above(candidate) { return :worse }
  if baseline.is_exact() and candidate.is_exact() { :tied } else { :undecided }
}
