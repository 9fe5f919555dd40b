// How far the score moved. An item that both versions return has the same grade in both, even while
// it's unjudged, so this is often known long before either score is.
part of relevance

// The candidate's score minus the baseline's. Its ends are the least and the most that any grading
// of the unjudged items would give.
pub type Change { points: PointRange }
  claim -3 * max_total_points <= @points.low and @points.high <= 3 * max_total_points
  claim @points.has_one_allowance_if_exact()

// Which way the score moved.
// - `positive` and `negative` hold however the unjudged items get graded.
// - `zero` means that rounding could explain both ends, even if they aren't the same.
// - `unknown` means that its range includes or touches zero, and more judgments are needed.
// An end that rounding could explain counts as zero.
pub type Sign = positive | negative | zero | unknown

pub fn Change.low(self) -> F64 {
  claim identical(result, score_for(@points.low, @points.in_one))

  @points.low_score()
}

pub fn Change.high(self) -> F64 {
  claim identical(result, score_for(@points.high, @points.in_one))

  @points.high_score()
}

// Whether the change is known, so that no further judgment can move it.
pub fn Change.is_exact(self) -> Bool {
  claim result == (@points.low == @points.high)
  claim if result { identical(@low(), @high()) }

  @points.is_exact()
}

pub fn Change.sign(self) -> Sign {
  claim result.fits(self)

  // The harm to rule out is a certain sign on a range that includes zero, or even touches it.
  claim if result is :positive { @points.low > 0 }
  claim if result is :negative { @points.high < 0 }

  if @points.low > @points.low_rounding { return :positive }
  if @points.high < -@points.high_rounding { return :negative }
  if @points.low >= -@points.low_rounding and @points.high <= @points.high_rounding {
    :zero
  } else {
    :unknown
  }
}

pub Change is Shown {
  fn text(self) -> Text {
    low = end_text(@low(), @points.low.abs() <= @points.low_rounding)
    if @is_exact() or @sign() is :zero { return low }
    "{low} to {end_text(@high(), @points.high.abs() <= @points.high_rounding)}"
  }
}

// An i128 has 39 digits, so this many places show even one point.
const max_places = 39

fn end_text(end: F64, counts_as_zero: Bool) -> Text {
  if counts_as_zero { return "0.000" }

  var places = 3
  while places < max_places and end.abs().to_fixed(places) == 0.0.to_fixed(places) { places += 1 }

  "{if end > 0.0 { "+" } else { "-" }}{end.abs().to_fixed(places)}"
}

// Bounds one query's change, given both versions' bounds and their gaps.
fn Metric.change(
  self,
  baseline: Bounds,
  candidate: Bounds,
  gaps: [Gap],
  shared_rounding: i128,
  top_grade: Grade,
) -> Change {
  proved require baseline.fit_one_query() and candidate.fit_one_query()
  proved require gaps.size <= 2 * max_entries
  proved require 0
    <= shared_rounding
    <= min(baseline.points.low_rounding, candidate.points.low_rounding)

  claim result.points.fits_one_query()
  claim result.has_ends_for(self, baseline, candidate, gaps)

  // This is the change if every unjudged item is irrelevant.
  judged = candidate.points.low - baseline.points.low
  rounding = baseline.points.low_rounding + candidate.points.low_rounding - 2 * shared_rounding
  points = PointRange {
    low: judged - @most_lead(gaps, :baseline),
    high: judged + @most_lead(gaps, :candidate),
    in_one: baseline.points.in_one,
    low_rounding: rounding + @lead_rounding(gaps, :baseline, top_grade),
    high_rounding: rounding + @lead_rounding(gaps, :candidate, top_grade),
  }

  Change { points }
}

// The most that the unjudged items could add to this version's score beyond the other's.
fn Metric.most_lead(self, gaps: [Gap], version: Version) -> i128 {
  claim 0 <= result <= gaps.size * max_item_points
  claim result == lead_for(self, gaps, version)

  var most: i128 = 0
  for at, gap in gaps {
    invariant 0 <= most <= at * max_item_points

    most = match self {
      :precision(_) | :discounted_gain(_) => most + gap.lead(version)
      // Only its first relevant item counts, and a second could only help the other version.
      :reciprocal_rank(_) => max(most, gap.lead(version))
    }
  }

  most
}

// The most points that rounded weights can move that lead, counted as `rounding` does for a score.
fn Metric.lead_rounding(self, gaps: [Gap], version: Version, top_grade: Grade) -> i128 {
  claim 0 <= result <= gaps.size * 2 * max_grade
  claim result == lead_rounding_for(self, gaps, version, top_grade)

  if self is not :discounted_gain(_) { return 0 }

  var total: i128 = 0
  for gap in gaps {
    if gap.lead(version) > 0 {
      total += if gap.rival_stake(version) > 0 { 2 * top_grade } else { top_grade }
    }
  }

  total
}

// The part of each version's allowance for rounding that's for judged items with the same rank in
// both. It cancels out, and if it were kept then grading an unchanged query could alter a sign.
fn Metric.shared_rounding(
  self,
  query: Str,
  baseline: Ranking,
  candidate: Ranking,
  judgments: Judgments,
) -> i128 {
  spec baseline_grades = grades_for(self, query, baseline, judgments)
  spec candidate_grades = grades_for(self, query, candidate, judgments)

  claim 0
    <= result
    <= min(rounding_for(self, baseline_grades, 0), rounding_for(self, candidate_grades, 0))
  claim if has_no_repeats(baseline) and has_no_repeats(candidate) {
    result == shared_rounding_for(self, query, baseline, candidate, judgments)
  }

  if self is not :discounted_gain(_) { return 0 }

  var total: i128 = 0
  for at, grade in @grades(query, baseline, judgments) {
    invariant 0 <= total <= grade_total(baseline_grades[..at], 0)
    invariant total <= grade_total(candidate_grades[..min(at, candidate_grades.size)], 0)
    invariant if has_no_repeats(baseline) and has_no_repeats(candidate) {
      total == item_sum(
        baseline[..at],
        item => unmoved_grade(item, self, query, baseline, candidate, judgments),
      )
    }

    if grade is some(known) and at < candidate.size and candidate[at] == baseline[at] {
      total += known
    }
  }

  total
}

fn Change.mean_of(all: [PointRange]) -> Change {
  proved require not all.is_empty(), all.size <= max_entries
  proved require every range in all {
    range.fits_one_query() and range.has_one_allowance_if_exact()
  }

  claim result.points.is_mean_of(all)

  proof sums_fit(all)
  Change { points: PointRange.mean_of(all) }
}
