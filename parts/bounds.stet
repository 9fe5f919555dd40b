part of relevance

// A Map or a Set has fewer entries than this, which limits both the number of queries and the
// number of different items in a ranking.
const max_entries = 1 << 32

// The most that one item can score, that one query can, and that all of them can. The last is about
// 2^125, so two versions' totals can still be added.
const max_item_points = max_grade * full_weight
const max_query_points: i128 = max_entries * max_item_points
const max_total_points: i128 = max_entries * max_query_points

// The range that a score is in. It's at the low end if every unjudged item is irrelevant, and at
// the high end if they all have the top grade.
//
// Each end is a whole number of points, of which `points_in_one` make a score of 1. Adding floats
// would let the order of the queries decide a close comparison.
pub type Bounds {
  low_points: i128,
  high_points: i128,
  points_in_one: i128,
  // The most points that rounding the ranks' weights can have moved each end.
  low_rounding: i128,
  high_rounding: i128,
}
  where 0 <= low_points <= high_points
    and points_in_one >= 1
    and low_rounding >= 0
    and high_rounding >= 0
  claim @high_points <= max_total_points and @points_in_one <= max_total_points
  claim is_slight(@low_rounding, @low_points, @points_in_one)
  claim is_slight(@high_rounding, @high_points, @points_in_one)

pub fn Bounds.low(self) -> F64 {
  claim identical(result, score_for(@low_points, @points_in_one))

  F64(@low_points) / F64(@points_in_one)
}

pub fn Bounds.high(self) -> F64 {
  claim identical(result, score_for(@high_points, @points_in_one))

  F64(@high_points) / F64(@points_in_one)
}

// Whether the score is known, so that no further judgment can move it.
pub fn Bounds.is_exact(self) -> Bool {
  claim result == (@low_points == @high_points)
  claim if result { identical(@low(), @high()) }

  @low_points == @high_points
}

fn Bounds.width(self) -> i128 { @high_points - @low_points }

// Whether these lie wholly above the others, by more than rounding could explain.
fn Bounds.are_above(self, other: Bounds) -> Bool {
  @low_points - @low_rounding > other.high_points + other.high_rounding
}

pub Bounds is Shown {
  fn text(self) -> Text {
    low = @low().to_fixed(3)
    if @is_exact() { low } else { "{low} to {@high().to_fixed(3)}" }
  }
}

// Averages the bounds of queries that were scored by the same metric.
fn mean_of(all: [Bounds]) -> Bounds {
  proved require not all.is_empty()
  proved require all.size <= max_entries, every bounds in all { bounds.fit_one_query() }

  claim result.are_mean_of(all)

  proof sums_fit(all)
  Bounds {
    low_points: all.sum(bounds => bounds.low_points),
    high_points: all.sum(bounds => bounds.high_points),
    points_in_one: all.sum(bounds => bounds.points_in_one),
    low_rounding: all.sum(bounds => bounds.low_rounding),
    high_rounding: all.sum(bounds => bounds.high_rounding),
  }
}
