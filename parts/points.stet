// What a `Bounds` and a `Change` have in common. Each still has its own `low`, `high` and
// `is_exact`, for importers to call and rely on, and its own `mean_of`, to prove its type's claims.
// Those only pass the work on to here.
part of relevance

// A Map or a Set has fewer entries than this, which limits both the number of queries and the
// number of different items in a ranking.
const max_entries = 1 << 32

// The most that one item can score, that one query can, and that all of them can. The last is about
// 2^125, so two versions' totals can still be added.
const max_item_points = max_grade * full_weight
const max_query_points: i128 = max_entries * max_item_points
const max_total_points: i128 = max_entries * max_query_points

// A range whose ends are whole numbers of points, of which `in_one` make a score of 1. Adding
// floats would let the order of the queries decide a close comparison.
type PointRange {
  low: i128,
  high: i128,
  in_one: i128,
  // Each end's allowance: the most points that rounding the ranks' weights can have moved it.
  low_rounding: i128,
  high_rounding: i128,
} where low <= high and in_one >= 1 and low_rounding >= 0 and high_rounding >= 0

fn PointRange.low_score(self) -> F64 { F64(@low) / F64(@in_one) }

fn PointRange.high_score(self) -> F64 { F64(@high) / F64(@in_one) }

fn PointRange.is_exact(self) -> Bool { @low == @high }

// Averages the ranges of queries that were scored by the same metric. Adding up `in_one` along with
// the ends divides them by the number of queries, with no rounding.
fn PointRange.mean_of(all: [PointRange]) -> PointRange {
  proved require not all.is_empty()
  proved require all.size <= max_entries, every range in all { range.fits_one_query() }

  claim result.is_mean_of(all)
  claim result.is_exact() or any range in all { not range.is_exact() }

  proof sums_fit(all)
  proof exact_sums(all)

  // An end may be negative, so each partial sum has to fit too.
  prove every n in 0..=all.size {
    -3 * max_total_points
      <= all[..n].sum(range => range.low)
      <= all[..n].sum(range => range.high)
      <= 3 * max_total_points
  } by {
    sums_fit(all[..n])
  }

  PointRange {
    low: all.sum(range => range.low),
    high: all.sum(range => range.high),
    in_one: all.sum(range => range.in_one),
    low_rounding: all.sum(range => range.low_rounding),
    high_rounding: all.sum(range => range.high_rounding),
  }
}
