// What the claims mean by a change and its sign.
part of relevance

// ## A change's ends

// Whether these are the ends of one query's change. This checks `Metric.change`.
spec fn Change.has_ends_for(
  self,
  metric: Metric,
  baseline: Bounds,
  candidate: Bounds,
  gaps: [Gap],
) -> Bool {
  judged = candidate.points.low - baseline.points.low
  @points.low == judged - lead_for(metric, gaps, :baseline)
    and @points.high == judged + lead_for(metric, gaps, :candidate)
    and @points.in_one == baseline.points.in_one
}

// The most that the gaps could add to this version's points beyond its rival's. This checks
// `Metric.most_lead`.
spec fn lead_for(metric: Metric, gaps: [Gap], version: Version) -> Int {
  claim result >= 0 and (result == 0) == every gap in gaps { gap.excess(version) == 0 }

  if metric is :reciprocal_rank(_) {
    largest_excess(gaps, version)
  } else {
    gaps.sum(gap => gap.excess(version))
  }
}

// Whether the difference of these low bounds is within the change.
spec fn Change.covers(self, baseline: Bounds, candidate: Bounds) -> Bool {
  @points.in_one == baseline.points.in_one
    and @points.low <= candidate.points.low - baseline.points.low <= @points.high
}

// Whether that difference is at the end where this version does best.
spec fn Change.ends_at(self, version: Version, baseline: Bounds, candidate: Bounds) -> Bool {
  candidate.points.low - baseline.points.low
    == if version is :baseline { @points.low } else { @points.high }
}

// Whether these give the top grade to the query's gaps that are worth more to this version than to
// its rival, and 0 to the rest. For reciprocal rank, only those with the largest excess get it.
spec fn Judgments.favor(self, version: Version, row: QueryComparison) -> Bool {
  every gap in row.gaps {
    is_chosen = gap.excess(version) > 0
      and (row.metric is not :reciprocal_rank(_)
        or gap.excess(version) == largest_excess(row.gaps, version))
    grade_for(self, row.query, gap.item) is some(grade)
      and grade == if is_chosen { @top_grade } else { 0 }
  }
}

// For reciprocal rank, this gap moves an end in by at least this much if it's relevant. This checks
// `narrowings`.
spec fn least_narrowing(gaps: [Gap], gap: Gap, version: Version) -> Int {
  largest_excess(gaps, version) - largest_share(gaps, version) + gap.share(version.rival())
}

// ## Its allowance for rounding

// The unjudged items' part of the allowance, at the end where this version does best. This checks
// `Metric.lead_rounding`.
spec fn lead_rounding_for(metric: Metric, gaps: [Gap], version: Version, top_grade: Int) -> Int {
  if metric is not :discounted_gain(_) { return 0 }
  gaps.sum(gap => stake_rounding(gap.share(version), gap.share(version.rival()), top_grade))
}

// The allowance for an unjudged item with these stakes, at the end that favors the first.
spec fn stake_rounding(own: Int, rival: Int, top_grade: Int) -> Int {
  if own <= rival { 0 } else if rival == 0 { top_grade } else { 2 * top_grade }
}

// The part of each version's allowance that cancels out. This checks `Metric.shared_rounding`.
spec fn shared_rounding_for(
  metric: Metric,
  query: Str,
  baseline: Ranking,
  candidate: Ranking,
  judgments: Judgments,
) -> Int {
  opaque

  claim result >= 0 and (metric is :discounted_gain(_) or result == 0)

  if metric is not :discounted_gain(_) { return 0 }
  item_sum(
    scored_part(metric, baseline),
    item => unmoved_grade(item, metric, query, baseline, candidate, judgments),
  )
}

// An item's grade if it's scored at the same rank in both versions, and otherwise 0.
spec fn unmoved_grade(
  item: Str,
  metric: Metric,
  query: Str,
  baseline: Ranking,
  candidate: Ranking,
  judgments: Judgments,
) -> Int {
  at = position_of(item, metric, baseline) else return 0
  if position_of(item, metric, candidate) == at {
    grade_for(judgments, query, item) else 0
  } else {
    0
  }
}

// Adds up an amount for each item of a ranking, leaving out the repeats.
spec fn item_sum(slots: [Text?], amount: fn(Text) -> Int) -> Int {
  slots.sum(slot => if slot is some(item) { amount(item) } else { 0 })
}

// This is why an exact change always has a known sign.
spec fn PointRange.has_one_allowance_if_exact(self) -> Bool {
  @low < @high or @low_rounding == @high_rounding
}

// Whether the two ends' allowances differ by no more than the ends do. Without this, a zero could
// narrow to where one end is past its own allowance.
spec fn PointRange.has_close_allowances(self) -> Bool {
  (@high_rounding - @low_rounding).abs() <= @high - @low
}

// Whether each end has moved in by at least as much as its allowance for rounding has changed.
spec fn PointRange.is_surely_within(self, outer: PointRange) -> Bool {
  @in_one == outer.in_one
    and (@low_rounding - outer.low_rounding).abs() <= @low - outer.low
    and (@high_rounding - outer.high_rounding).abs() <= outer.high - @high
}

// ## Its sign

// Whether this is the change's sign. This checks `Change.sign`.
spec fn Sign.fits(self, change: Change) -> Bool {
  is_above = change.points.low - change.points.low_rounding > 0
  is_below = change.points.high + change.points.high_rounding < 0
  match self {
    :positive => is_above
    :negative => is_below
    :zero => change.could_be_rounding()
    :unknown => change.points.low < change.points.high
      and not (is_above or is_below or change.could_be_rounding())
  }
}

// Whether rounding could explain both ends.
spec fn Change.could_be_rounding(self) -> Bool {
  -@points.low_rounding <= @points.low <= @points.low_rounding
    and -@points.high_rounding <= @points.high <= @points.high_rounding
}

// For discounted gain, a tied verdict can hide a change that the sign shows. README.md says why,
// under Rounding.
spec fn Sign.agrees_with(self, verdict: Verdict, metric: Metric) -> Bool {
  match verdict {
    :better => self is :positive
    :worse => self is :negative
    :tied => self is :zero or metric is :discounted_gain(_)
    :undecided => true
  }
}

// Whether a change says at least as much as the two versions' bounds do, allowing for rounding.
spec fn PointRange.refines(
  self,
  baseline: PointRange,
  candidate: PointRange,
  metric: Metric,
) -> Bool {
  gain_rounding = candidate.low_rounding + baseline.high_rounding
  loss_rounding = baseline.low_rounding + candidate.high_rounding
  @low - @low_rounding >= candidate.low - baseline.high - gain_rounding
    and @high + @high_rounding <= candidate.high - baseline.low + loss_rounding
    and (metric is :discounted_gain(_)
      or (@low_rounding == gain_rounding and @high_rounding == loss_rounding))
}

// What the law `signs_stand` supposes.
spec fn Results.have_distinct_discounts(self, metric: Metric) -> Bool {
  every _, ranking in @rankings { has_distinct_discounts(metric, ranking) }
}

// Whether any two scored ranks differ in weight by more than rounding could explain. The prover
// can't follow `log2`, so that's tested, for the first billion ranks.
spec fn has_distinct_discounts(metric: Metric, ranking: Ranking) -> Bool {
  metric is not :discounted_gain(_) or every j in 0..scored_part(metric, ranking).size {
    every i in 0..j { discount_for(i) >= discount_for(j) + 2 }
  }
}
