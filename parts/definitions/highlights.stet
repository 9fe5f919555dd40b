// What the claims mean by a list of queries. The orders mirror those in parts/highlights.stet, to
// check them.
part of relevance

// Whether `first` has the first `count` of all the rows, once they're put in order with those that
// tie left as they were.
spec fn are_first_of<T: Owned + Copy>(
  first: [T],
  all: [T],
  count: Int,
  comes_first: fn(T, T) -> Bool,
) -> Bool {
  any ordered: List<T> {
    ordered.sorted(comes_first)
      and keeps_ties(ordered, all, comes_first)
      and identical(first, ordered[..min(max(count, 0), ordered.size)])
  }
}

spec fn Bounds.are_weaker_than(self, other: Bounds) -> Bool {
  @points.high < other.points.high
    or (@points.high == other.points.high and @points.low < other.points.low)
}

spec fn Comparison.rows_that_are(self, verdict: Verdict) -> [QueryComparison] {
  @queries.filter(row => row.verdict == verdict)
}

spec fn Comparison.rows_with_sign(self, sign: Sign) -> [QueryComparison] {
  @queries.filter(row => row.change.sign() == sign)
}

spec fn QueryComparison.sure_gain(self) -> Int { @candidate.points.low - @baseline.points.high }

spec fn QueryComparison.sure_loss(self) -> Int { @baseline.points.low - @candidate.points.high }

spec fn QueryComparison.doubt(self) -> Int {
  (@baseline.points.high - @baseline.points.low) + (@candidate.points.high - @candidate.points.low)
}
