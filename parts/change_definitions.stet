// What the claims mean by a change. None of this is compiled.
part of relevance

spec fn Gap.has_small_stakes(self) -> Bool {
  @points - @candidate_points <= max_item_points and @candidate_points <= max_item_points
}

// Whether this is small enough to add up over all of the queries.
spec fn Change.fits_one_query(self) -> Bool {
  most = 3 * max_query_points
  -most <= @low_points
    and @high_points <= most
    and @points_in_one <= most
    and @low_rounding <= most
    and @high_rounding <= most
}

spec fn Change.is_mean_of(self, all: [Change]) -> Bool {
  @low_points == all.sum(change => change.low_points)
    and @high_points == all.sum(change => change.high_points)
    and @points_in_one == all.sum(change => change.points_in_one)
    and @low_rounding == all.sum(change => change.low_rounding)
    and @high_rounding == all.sum(change => change.high_rounding)
}

spec fn scored_part(metric: Metric, ranking: Ranking) -> [Text?] {
  ranking[..min(ranking.size, metric.depth())]
}

spec fn position_of(item: Str, metric: Metric, ranking: Ranking) -> Int? {
  opaque

  claim if result is some(at) {
    0 <= at < scored_part(metric, ranking).size and ranking[at] == item
  } else {
    every at in 0..scored_part(metric, ranking).size { ranking[at] != item }
  }

  scored_part(metric, ranking).find_where(slot => slot == item)
}

// A query's points if every unjudged item is irrelevant. Once all are judged, that's its score.
spec fn judged_points(metric: Metric, query: Str, ranking: Ranking, judgments: Judgments) -> Int {
  opaque

  points_for(metric, grades_for(metric, query, ranking, judgments), 0, judgments.relevant_from)
}

// What an item would add to those if it got the top grade. That's nothing if it's judged.
spec fn stake_of(
  item: Str,
  metric: Metric,
  query: Str,
  ranking: Ranking,
  judgments: Judgments,
) -> Int {
  claim result >= 0

  at = position_of(item, metric, ranking) else return 0
  if grade_for(judgments, query, item) is not none { return 0 }
  stake_for(metric, at, judged_points(metric, query, ranking, judgments), judgments.top_grade)
}

spec fn Version.rival(self) -> Version {
  if self is :baseline { :candidate } else { :baseline }
}

spec fn Gap.share(self, version: Version) -> Int {
  if version is :baseline { @points - @candidate_points } else { @candidate_points }
}

spec fn Gap.excess(self, version: Version) -> Int {
  max(@share(version) - @share(version.rival()), 0)
}

spec fn has_each_item_once(gaps: [Gap]) -> Bool {
  every j in 0..gaps.size {
    every i in 0..j { gaps[i].item != gaps[j].item }
  }
}

spec fn lists_item(gaps: [Gap], item: Str) -> Bool {
  any gap in gaps { gap.item == item }
}

// Whether the gaps have all that's at stake in this version's ranking, and no more.
spec fn hold_stakes(
  gaps: [Gap],
  version: Version,
  metric: Metric,
  query: Str,
  ranking: Ranking,
  judgments: Judgments,
) -> Bool {
  has_no_repeats(ranking)
    and has_each_item_once(gaps)
    and (every gap in gaps {
      gap.share(version) == stake_of(gap.item, metric, query, ranking, judgments)
    })
    and every item: Text {
      stake_of(item, metric, query, ranking, judgments) == 0 or lists_item(gaps, item)
    }
}

// The most that the gaps could add to this version's points beyond its rival's.
spec fn lead_for(metric: Metric, gaps: [Gap], version: Version) -> Int {
  if metric is :reciprocal_rank(_) {
    largest_excess(gaps, version)
  } else {
    gaps.sum(gap => gap.excess(version))
  }
}

spec fn largest_excess(gaps: [Gap], version: Version) -> Int {
  claim result >= 0 and every gap in gaps { gap.excess(version) <= result }
  claim result == 0 or any gap in gaps { gap.excess(version) == result }

  last = gaps.last() else return 0
  max(largest_excess(gaps[..gaps.size - 1], version), last.excess(version))
}

// Whether this query's gaps are all of those in its two rankings.
spec fn QueryComparison.has_all_gaps(
  self,
  metric: Metric,
  before: Ranking,
  after: Ranking,
  judgments: Judgments,
) -> Bool {
  opaque

  @metric == metric
    and hold_stakes(@gaps, :baseline, metric, @query, before, judgments)
    and hold_stakes(@gaps, :candidate, metric, @query, after, judgments)
}

spec fn Change.has_ends_for(
  self,
  metric: Metric,
  baseline: Bounds,
  candidate: Bounds,
  gaps: [Gap],
) -> Bool {
  judged = candidate.low_points - baseline.low_points
  @low_points == judged - lead_for(metric, gaps, :baseline)
    and @high_points == judged + lead_for(metric, gaps, :candidate)
    and @points_in_one == baseline.points_in_one
}

// Whether `merged` has the baseline's gaps and then the candidate's others, with each one's points.
spec fn are_merged(merged: [Gap], baseline: [Gap], candidate: [Gap]) -> Bool {
  merged.size >= baseline.size
    and has_each_item_once(merged)
    and (every at, gap in baseline {
      merged[at].item == gap.item and merged[at].share(:baseline) == gap.points
    })
    and (every at in baseline.size..merged.size { merged[at].share(:baseline) == 0 })
    and (every gap in merged { gap.candidate_points == 0 or lists_item(candidate, gap.item) })
    and every gap in candidate {
      any kept in merged {
        kept.item == gap.item and kept.candidate_points == gap.points
      }
    }
}

spec fn Change.is_within(self, outer: Change) -> Bool {
  @points_in_one == outer.points_in_one
    and outer.low_points <= @low_points
    and @high_points <= outer.high_points
}

// Whether the difference of these low bounds is within the change.
spec fn Change.covers(self, baseline: Bounds, candidate: Bounds) -> Bool {
  @points_in_one == baseline.points_in_one
    and @low_points <= candidate.low_points - baseline.low_points <= @high_points
}

// Whether it's at the end where this version does best.
spec fn Change.ends_at(self, version: Version, baseline: Bounds, candidate: Bounds) -> Bool {
  candidate.low_points - baseline.low_points
    == if version is :baseline { @low_points } else { @high_points }
}

// Whether these give the top grade to the query's gaps that are worth more to this version than to
// its rival, and 0 to the rest. For reciprocal rank, only those with the largest excess get it.
spec fn Judgments.favor(self, version: Version, row: QueryComparison) -> Bool {
  every gap in row.gaps {
    is_chosen = gap.excess(version) > 0
      and (row.metric is not :reciprocal_rank(_)
        or gap.excess(version) == largest_excess(row.gaps, version))
    grade_for(self, row.query, gap.item) is some(grade)
      and grade == if is_chosen { @top_grade } else { 0 }
  }
}

// Whether this is what `compare` gives for a query with these rankings.
spec fn QueryComparison.is_for(
  self,
  metric: Metric,
  before: Ranking,
  after: Ranking,
  judgments: Judgments,
) -> Bool {
  @baseline.are_for(metric, @query, before, judgments)
    and @candidate.are_for(metric, @query, after, judgments)
    and @has_all_gaps(metric, before, after, judgments)
}
