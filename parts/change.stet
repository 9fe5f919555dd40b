// How far the score moved. An item that both versions return has the same grade in both, even while
// it's unjudged, so this is often known long before either score is.
part of relevance

// The candidate's score minus the baseline's. Its ends are the least and the most that any grading
// of the unjudged items would give. They're in points, as those of a `Bounds` are.
pub type Change {
  low_points: i128,
  high_points: i128,
  points_in_one: i128,
  // The most points that rounding the ranks' weights can have moved each end.
  low_rounding: i128,
  high_rounding: i128,
}
  where low_points <= high_points
    and points_in_one >= 1
    and low_rounding >= 0
    and high_rounding >= 0
  claim -3 * max_total_points <= @low_points and @high_points <= 3 * max_total_points
  claim @low_points < @high_points or @low_rounding == @high_rounding

// Which way the score moved.
// - `positive` and `negative` hold however the unjudged items get graded.
// - `zero` means that rounding could explain both ends, even if they aren't the same.
// - `unknown` means that its range includes or touches zero, and more judgments are needed.
// An end that rounding could explain counts as zero.
pub type Sign = positive | negative | zero | unknown

pub fn Change.low(self) -> F64 {
  claim identical(result, score_for(@low_points, @points_in_one))

  F64(@low_points) / F64(@points_in_one)
}

pub fn Change.high(self) -> F64 {
  claim identical(result, score_for(@high_points, @points_in_one))

  F64(@high_points) / F64(@points_in_one)
}

// Whether the change is known, so that no further judgment can move it.
pub fn Change.is_exact(self) -> Bool {
  claim result == (@low_points == @high_points)
  claim if result { identical(@low(), @high()) }

  @low_points == @high_points
}

pub fn Change.sign(self) -> Sign {
  claim result.fits(self)

  // The harm to rule out is a certain sign on a range that includes zero, or even touches it.
  claim if result is :positive { @low_points > 0 }
  claim if result is :negative { @high_points < 0 }

  if @low_points > @low_rounding { return :positive }
  if @high_points < -@high_rounding { return :negative }
  if @low_points >= -@low_rounding and @high_points <= @high_rounding { :zero } else { :unknown }
}

pub Change is Shown {
  fn text(self) -> Text {
    low = end_text(@low(), @low_points.abs() <= @low_rounding)
    if @is_exact() or @sign() is :zero { return low }
    "{low} to {end_text(@high(), @high_points.abs() <= @high_rounding)}"
  }
}

// An i128 has 39 digits, so this many places show even one point.
const max_places = 39

fn end_text(end: F64, counts_as_zero: Bool) -> Text {
  if counts_as_zero { return "0.000" }

  var places = 3
  while places < max_places and end.abs().to_fixed(places) == 0.0.to_fixed(places) { places += 1 }

  "{if end > 0.0 { "+" } else { "-" }}{end.abs().to_fixed(places)}"
}

// Bounds one query's change, given both versions' bounds and their gaps.
fn Metric.change(
  self,
  baseline: Bounds,
  candidate: Bounds,
  gaps: [Gap],
  shared_rounding: i128,
  top_grade: Grade,
) -> Change {
  proved require baseline.fit_one_query() and candidate.fit_one_query()
  proved require gaps.size <= 2 * max_entries
  proved require 0 <= shared_rounding <= min(baseline.low_rounding, candidate.low_rounding)

  claim result.fits_one_query()
  claim result.has_ends_for(self, baseline, candidate, gaps)

  // This is the change if every unjudged item is irrelevant.
  judged = candidate.low_points - baseline.low_points
  rounding = baseline.low_rounding + candidate.low_rounding - 2 * shared_rounding
  Change {
    low_points: judged - @most_lead(gaps, :baseline),
    high_points: judged + @most_lead(gaps, :candidate),
    points_in_one: baseline.points_in_one,
    low_rounding: rounding + @lead_rounding(gaps, :baseline, top_grade),
    high_rounding: rounding + @lead_rounding(gaps, :candidate, top_grade),
  }
}

// The most that the unjudged items could add to this version's score beyond the other's.
fn Metric.most_lead(self, gaps: [Gap], version: Version) -> i128 {
  claim 0 <= result <= gaps.size * max_item_points
  claim result == lead_for(self, gaps, version)

  var most: i128 = 0
  for at, gap in gaps {
    invariant 0 <= most <= at * max_item_points

    most = match self {
      :precision(_) | :discounted_gain(_) => most + gap.lead(version)
      // Only its first relevant item counts, and a second could only help the other version.
      :reciprocal_rank(_) => max(most, gap.lead(version))
    }
  }

  most
}

// The most points that rounded weights can move that lead, counted as `rounding` does for a score.
fn Metric.lead_rounding(self, gaps: [Gap], version: Version, top_grade: Grade) -> i128 {
  claim 0 <= result <= gaps.size * 2 * max_grade
  claim result == lead_rounding_for(self, gaps, version, top_grade)

  if self is not :discounted_gain(_) { return 0 }

  var total: i128 = 0
  for gap in gaps {
    if gap.lead(version) > 0 {
      total += if gap.rival_stake(version) > 0 { 2 * top_grade } else { top_grade }
    }
  }

  total
}

// The part of each version's allowance for rounding that's for judged items with the same rank in
// both. It cancels out, and if it were kept then grading an unchanged query could alter a sign.
fn Metric.shared_rounding(
  self,
  query: Str,
  before: Ranking,
  after: Ranking,
  judgments: Judgments,
) -> i128 {
  spec were = grades_for(self, query, before, judgments)
  spec are = grades_for(self, query, after, judgments)

  claim 0 <= result <= min(rounding_for(self, were, 0), rounding_for(self, are, 0))
  claim if has_no_repeats(before) and has_no_repeats(after) {
    result == shared_rounding_for(self, query, before, after, judgments)
  }

  if self is not :discounted_gain(_) { return 0 }

  var total: i128 = 0
  for at, grade in @grades(query, before, judgments) {
    invariant 0 <= total <= grade_total(were[..at], 0)
    invariant total <= grade_total(are[..min(at, are.size)], 0)
    invariant if has_no_repeats(before) and has_no_repeats(after) {
      total == item_sum(
        before[..at],
        item => unmoved_grade(item, self, query, before, after, judgments),
      )
    }

    if grade is some(known) and at < after.size and after[at] == before[at] { total += known }
  }

  total
}

// Averages the changes of queries that were scored by the same metric.
fn mean_change(all: [Change]) -> Change {
  proved require not all.is_empty()
  proved require all.size <= max_entries, every change in all { change.fits_one_query() }

  claim result.is_mean_of(all)

  proof change_sums_fit(all)

  // An end may be negative, so each partial sum has to fit too.
  prove every n in 0..=all.size {
    -3 * max_total_points
      <= all[..n].sum(change => change.low_points)
      <= all[..n].sum(change => change.high_points)
      <= 3 * max_total_points
  } by {
    change_sums_fit(all[..n])
  }

  Change {
    low_points: all.sum(change => change.low_points),
    high_points: all.sum(change => change.high_points),
    points_in_one: all.sum(change => change.points_in_one),
    low_rounding: all.sum(change => change.low_rounding),
    high_rounding: all.sum(change => change.high_rounding),
  }
}
