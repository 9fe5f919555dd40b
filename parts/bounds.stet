part of relevance

// The range that a score is in. It's at the low end if every unjudged item is irrelevant, and at
// the high end if they all have the top grade.
pub type Bounds { points: PointRange }
  claim @points.could_be_bounds(max_total_points)

pub fn Bounds.low(self) -> F64 {
  claim identical(result, score_for(@points.low, @points.in_one))

  @points.low_score()
}

pub fn Bounds.high(self) -> F64 {
  claim identical(result, score_for(@points.high, @points.in_one))

  @points.high_score()
}

// Whether the score is known, so that no further judgment can move it.
pub fn Bounds.is_exact(self) -> Bool {
  claim result == (@points.low == @points.high)
  claim if result { identical(@low(), @high()) }

  @points.is_exact()
}

fn Bounds.width(self) -> i128 { @points.high - @points.low }

// Whether these lie wholly above the others, by more than rounding could explain.
fn Bounds.are_above(self, other: Bounds) -> Bool {
  @points.low - @points.low_rounding > other.points.high + other.points.high_rounding
}

pub Bounds is Shown {
  fn text(self) -> Text {
    low = @low().to_fixed(3)
    if @is_exact() { low } else { "{low} to {@high().to_fixed(3)}" }
  }
}

fn Bounds.mean_of(all: [PointRange]) -> Bounds {
  proved require not all.is_empty()
  proved require all.size <= max_entries,
    every range in all { range.could_be_bounds(max_query_points) }

  claim result.points.is_mean_of(all)

  proof sums_are_bounds(all)
  Bounds { points: PointRange.mean_of(all) }
}
