// How far the score moved. An item that both versions return has the same grade in both, even while
// it's unjudged, so this is often known long before either score is.
part of relevance

// The candidate's score minus the baseline's. Its ends are the least and the most that any grading
// of the unjudged items would give. They're in points, as those of a `Bounds` are.
pub type Change { low_points: i128, high_points: i128, points_in_one: i128 }
  where low_points <= high_points and points_in_one >= 1

pub fn Change.low(self) -> F64 {
  claim identical(result, score_for(@low_points, @points_in_one))

  F64(@low_points) / F64(@points_in_one)
}

pub fn Change.high(self) -> F64 {
  claim identical(result, score_for(@high_points, @points_in_one))

  F64(@high_points) / F64(@points_in_one)
}

// Whether the change is known, so that no further judgment can move it.
pub fn Change.is_exact(self) -> Bool {
  claim result == (@low_points == @high_points)
  claim if result { identical(@low(), @high()) }

  @low_points == @high_points
}

// Bounds one query's change, given both versions' bounds and their merged gaps.
fn Metric.change(self, baseline: Bounds, candidate: Bounds, gaps: [Gap]) -> Change {
  // This is the change if every unjudged item is irrelevant.
  judged = candidate.low_points - baseline.low_points
  Change {
    low_points: judged - @most_lead(gaps, :baseline),
    high_points: judged + @most_lead(gaps, :candidate),
    points_in_one: baseline.points_in_one,
  }
}

// The most that the unjudged items could add to this version's score beyond the other's.
fn Metric.most_lead(self, gaps: [Gap], version: Version) -> i128 {
  var most: i128 = 0
  for gap in gaps {
    most = match self {
      :precision(_) | :discounted_gain(_) => most + gap.lead(version)
      // Only its first relevant item counts, and a second could only help the other version.
      :reciprocal_rank(_) => max(most, gap.lead(version))
    }
  }

  most
}

// Averages the changes of queries that were scored by the same metric.
fn mean_change(all: [Change]) -> Change {
  Change {
    low_points: all.sum(change => change.low_points),
    high_points: all.sum(change => change.high_points),
    points_in_one: all.sum(change => change.points_in_one),
  }
}
