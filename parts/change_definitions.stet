// What the claims mean by a change. None of this is compiled.
part of relevance

spec fn scored_part(metric: Metric, ranking: Ranking) -> [Text?] {
  ranking[..min(ranking.size, metric.depth())]
}

spec fn position_of(item: Str, metric: Metric, ranking: Ranking) -> Int? {
  opaque

  claim if result is some(at) {
    0 <= at < scored_part(metric, ranking).size and ranking[at] == item
  } else {
    every at in 0..scored_part(metric, ranking).size { ranking[at] != item }
  }

  scored_part(metric, ranking).find_where(slot => slot == item)
}

// A query's points if every unjudged item is irrelevant. Once all are judged, that's its score.
spec fn judged_points(metric: Metric, query: Str, ranking: Ranking, judgments: Judgments) -> Int {
  opaque

  points_for(metric, grades_for(metric, query, ranking, judgments), 0, judgments.relevant_from)
}

// What an item would add to those if it got the top grade. That's nothing if it's judged.
spec fn stake_of_item(
  item: Str,
  metric: Metric,
  query: Str,
  ranking: Ranking,
  judgments: Judgments,
) -> Int {
  claim result >= 0

  at = position_of(item, metric, ranking) else return 0
  if grade_for(judgments, query, item) is not none { return 0 }
  stake_at_position(
    metric,
    at,
    judged_points(metric, query, ranking, judgments),
    judgments.top_grade,
  )
}

spec fn Version.rival(self) -> Version {
  if self is :baseline { :candidate } else { :baseline }
}

spec fn Gap.share(self, version: Version) -> Int {
  if version is :baseline { @baseline_points } else { @candidate_points }
}

spec fn Gap.excess(self, version: Version) -> Int {
  max(@share(version) - @share(version.rival()), 0)
}

spec fn has_each_item_once<T: Unjudged>(all: [T]) -> Bool {
  every j in 0..all.size {
    every i in 0..j { all[i].impact().item != all[j].impact().item }
  }
}

spec fn lists_item<T: Unjudged>(all: [T], item: Str) -> Bool {
  any one in all { one.impact().item == item }
}

// Whether these are all of the stakes in one version's ranking, and no more.
spec fn are_stakes_of(
  stakes: [Stake],
  metric: Metric,
  query: Str,
  ranking: Ranking,
  judgments: Judgments,
) -> Bool {
  opaque

  has_no_repeats(ranking)
    and has_each_item_once(stakes)
    and (every stake in stakes {
      stake.points == stake_of_item(stake.item, metric, query, ranking, judgments)
    })
    and every item: Text {
      stake_of_item(item, metric, query, ranking, judgments) == 0 or lists_item(stakes, item)
    }
}

// Whether the gaps have all that's at stake in this version's ranking, and no more.
spec fn hold_stakes(
  gaps: [Gap],
  version: Version,
  metric: Metric,
  query: Str,
  ranking: Ranking,
  judgments: Judgments,
) -> Bool {
  opaque

  has_no_repeats(ranking)
    and has_each_item_once(gaps)
    and (every gap in gaps {
      gap.share(version) == stake_of_item(gap.item, metric, query, ranking, judgments)
    })
    and every item: Text {
      stake_of_item(item, metric, query, ranking, judgments) == 0 or lists_item(gaps, item)
    }
}

// The most that the gaps could add to this version's points beyond its rival's.
spec fn lead_for(metric: Metric, gaps: [Gap], version: Version) -> Int {
  claim result >= 0 and (result == 0) == every gap in gaps { gap.excess(version) == 0 }

  if metric is :reciprocal_rank(_) {
    largest_excess(gaps, version)
  } else {
    gaps.sum(gap => gap.excess(version))
  }
}

spec fn largest_excess(gaps: [Gap], version: Version) -> Int {
  claim result >= 0 and every gap in gaps { gap.excess(version) <= result }
  claim result == 0 or any gap in gaps { gap.excess(version) == result }

  last = gaps.last() else return 0
  max(largest_excess(gaps[..gaps.size - 1], version), last.excess(version))
}

// Whether this query's gaps are all of those in its two rankings.
spec fn QueryComparison.has_all_gaps(
  self,
  metric: Metric,
  baseline: Ranking,
  candidate: Ranking,
  judgments: Judgments,
) -> Bool {
  opaque

  @metric == metric
    and hold_stakes(@gaps, :baseline, metric, @query, baseline, judgments)
    and hold_stakes(@gaps, :candidate, metric, @query, candidate, judgments)
}

spec fn Change.has_ends_for(
  self,
  metric: Metric,
  baseline: Bounds,
  candidate: Bounds,
  gaps: [Gap],
) -> Bool {
  judged = candidate.points.low - baseline.points.low
  @points.low == judged - lead_for(metric, gaps, :baseline)
    and @points.high == judged + lead_for(metric, gaps, :candidate)
    and @points.in_one == baseline.points.in_one
}

// Whether the gaps have the baseline's stakes and then the candidate's others, with their points.
spec fn are_merged(gaps: [Gap], baseline: [Stake], candidate: [Stake]) -> Bool {
  gaps.size >= baseline.size
    and has_each_item_once(gaps)
    and (every at, stake in baseline {
      gaps[at].item == stake.item and gaps[at].baseline_points == stake.points
    })
    and (every at in baseline.size..gaps.size { gaps[at].baseline_points == 0 })
    and (every gap in gaps { gap.candidate_points == 0 or lists_item(candidate, gap.item) })
    and every stake in candidate {
      any gap in gaps {
        gap.item == stake.item and gap.candidate_points == stake.points
      }
    }
}

// Whether the difference of these low bounds is within the change.
spec fn Change.covers(self, baseline: Bounds, candidate: Bounds) -> Bool {
  @points.in_one == baseline.points.in_one
    and @points.low <= candidate.points.low - baseline.points.low <= @points.high
}

// Whether it's at the end where this version does best.
spec fn Change.ends_at(self, version: Version, baseline: Bounds, candidate: Bounds) -> Bool {
  candidate.points.low - baseline.points.low
    == if version is :baseline { @points.low } else { @points.high }
}

// Whether these give the top grade to the query's gaps that are worth more to this version than to
// its rival, and 0 to the rest. For reciprocal rank, only those with the largest excess get it.
spec fn Judgments.favor(self, version: Version, row: QueryComparison) -> Bool {
  every gap in row.gaps {
    is_chosen = gap.excess(version) > 0
      and (row.metric is not :reciprocal_rank(_)
        or gap.excess(version) == largest_excess(row.gaps, version))
    grade_for(self, row.query, gap.item) is some(grade)
      and grade == if is_chosen { @top_grade } else { 0 }
  }
}

// Whether this is what `compare` gives for a query with these rankings.
spec fn QueryComparison.is_for(
  self,
  metric: Metric,
  baseline: Ranking,
  candidate: Ranking,
  judgments: Judgments,
) -> Bool {
  @baseline.are_for(metric, @query, baseline, judgments)
    and @candidate.are_for(metric, @query, candidate, judgments)
    and @asks_what_matters(metric, baseline, candidate, judgments)
    and @has_all_gaps(metric, baseline, candidate, judgments)
    and @allows_for_rounding(metric, baseline, candidate, judgments)
}

// Whether these are what `compare` gives for the baseline's first queries, in its order.
spec fn are_rows_for(
  rows: [QueryComparison],
  metric: Metric,
  baseline: Results,
  candidate: Results,
  judgments: Judgments,
) -> Bool {
  rows.size <= baseline.rankings.size and every at, row in rows {
    row.query == baseline.rankings.key_at(at)
      and candidate.rankings.get(row.query) is some(ranking)
      and row.is_for(metric, baseline.rankings.value_at(at), ranking, judgments)
  }
}

// Whether rounding could explain both ends.
spec fn Change.could_be_rounding(self) -> Bool {
  -@points.low_rounding <= @points.low <= @points.low_rounding
    and -@points.high_rounding <= @points.high <= @points.high_rounding
}

spec fn Sign.fits(self, change: Change) -> Bool {
  is_above = change.points.low - change.points.low_rounding > 0
  is_below = change.points.high + change.points.high_rounding < 0
  match self {
    :positive => is_above
    :negative => is_below
    :zero => change.could_be_rounding()
    :unknown => change.points.low < change.points.high
      and not (is_above or is_below or change.could_be_rounding())
  }
}

spec fn item_sum(slots: [Text?], amount: fn(Text) -> Int) -> Int {
  slots.sum(slot => if slot is some(item) { amount(item) } else { 0 })
}

// An item's grade if it's scored at the same rank in both versions, and otherwise 0.
spec fn unmoved_grade(
  item: Str,
  metric: Metric,
  query: Str,
  baseline: Ranking,
  candidate: Ranking,
  judgments: Judgments,
) -> Int {
  at = position_of(item, metric, baseline) else return 0
  if position_of(item, metric, candidate) == at {
    grade_for(judgments, query, item) else 0
  } else {
    0
  }
}

spec fn shared_rounding_for(
  metric: Metric,
  query: Str,
  baseline: Ranking,
  candidate: Ranking,
  judgments: Judgments,
) -> Int {
  opaque

  claim result >= 0 and (metric is :discounted_gain(_) or result == 0)

  if metric is not :discounted_gain(_) { return 0 }
  item_sum(
    scored_part(metric, baseline),
    item => unmoved_grade(item, metric, query, baseline, candidate, judgments),
  )
}

// The allowance for an unjudged item with these stakes, at the end that favors the first.
spec fn stake_rounding(own: Int, rival: Int, top_grade: Int) -> Int {
  if own <= rival { 0 } else if rival == 0 { top_grade } else { 2 * top_grade }
}

spec fn lead_rounding_for(metric: Metric, gaps: [Gap], version: Version, top_grade: Int) -> Int {
  if metric is not :discounted_gain(_) { return 0 }
  gaps.sum(gap => stake_rounding(gap.share(version), gap.share(version.rival()), top_grade))
}

spec fn QueryComparison.allows_for_rounding(
  self,
  metric: Metric,
  baseline: Ranking,
  candidate: Ranking,
  judgments: Judgments,
) -> Bool {
  opaque

  judged = @baseline.points.low_rounding
    + @candidate.points.low_rounding
    - 2 * shared_rounding_for(metric, @query, baseline, candidate, judgments)
  @change.points.low_rounding
      == judged + lead_rounding_for(metric, @gaps, :baseline, judgments.top_grade)
    and @change.points.high_rounding
      == judged + lead_rounding_for(metric, @gaps, :candidate, judgments.top_grade)
}

// Whether any two scored ranks differ in weight by more than rounding could explain. The prover
// can't follow `log2`, so that's tested, for the first billion ranks.
spec fn has_distinct_discounts(metric: Metric, ranking: Ranking) -> Bool {
  metric is not :discounted_gain(_) or every j in 0..scored_part(metric, ranking).size {
    every i in 0..j { discount_for(i) >= discount_for(j) + 2 }
  }
}

spec fn Results.have_distinct_discounts(self, metric: Metric) -> Bool {
  every _, ranking in @rankings { has_distinct_discounts(metric, ranking) }
}

// For discounted gain, a tied verdict can hide a change that the sign shows. See NOTES.md.
spec fn Sign.agrees_with(self, verdict: Verdict, metric: Metric) -> Bool {
  match verdict {
    :better => self is :positive
    :worse => self is :negative
    :tied => self is :zero or metric is :discounted_gain(_)
    :undecided => true
  }
}

// Whether every gap is worth the same to both versions.
spec fn all_cancel(gaps: [Gap]) -> Bool {
  every gap in gaps { gap.share(:baseline) == gap.share(:candidate) }
}

spec fn largest_share(gaps: [Gap], version: Version) -> Int {
  claim result >= 0 and every gap in gaps { gap.share(version) <= result }
  claim result == 0 or any gap in gaps { gap.share(version) == result }

  last = gaps.last() else return 0
  max(largest_share(gaps[..gaps.size - 1], version), last.share(version))
}
