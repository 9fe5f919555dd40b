// What carries over from each query's range to their mean, whether they're bounds or changes.
part of relevance

// ## For the three `mean_of` functions

// The sums that make a mean fit, and are a range themselves.
proof fn sums_fit(all: [PointRange]) {
  require every range in all { range.fits_one_query() }

  spec most = all.size * 3 * max_query_points

  claim -most <= all.sum(range => range.low) <= all.sum(range => range.high) <= most
  claim all.size <= all.sum(range => range.in_one) <= most
  claim 0 <= all.sum(range => range.low_rounding) <= most
  claim 0 <= all.sum(range => range.high_rounding) <= most

  if all.size > 0 { sums_fit(all[..all.size - 1]) }
}

// If every query's range is exact, then so is their mean.
proof fn exact_sums(all: [PointRange]) {
  claim all.sum(range => range.low) == all.sum(range => range.high)
    or any range in all { not range.is_exact() }

  if all.size > 0 { exact_sums(all[..all.size - 1]) }
}

// A mean of bounds has what `Bounds` claims.
proof fn sums_are_bounds(all: [PointRange]) {
  require every range in all { range.could_be_bounds(max_query_points) }

  spec most = all.size * max_query_points
  spec low = all.sum(range => range.low)
  spec high = all.sum(range => range.high)
  spec one = all.sum(range => range.in_one)

  claim 0 <= low and high <= most and one <= most
  claim is_slight(all.sum(range => range.low_rounding), low, one)
  claim is_slight(all.sum(range => range.high_rounding), high, one)

  if all.size > 0 { sums_are_bounds(all[..all.size - 1]) }
}

// ## For the laws about more judgments

// If each query's range narrows, then so do the sums that make their mean.
proof fn sums_narrow(was: [PointRange], now: [PointRange]) {
  require was.size == now.size, every at in 0..now.size { now[at].is_within(was[at]) }

  spec rise = now.sum(range => range.low) - was.sum(range => range.low)
  spec fall = was.sum(range => range.high) - now.sum(range => range.high)
  spec low_growth = now.sum(range => range.low_rounding) - was.sum(range => range.low_rounding)
  spec high_growth = now.sum(range => range.high_rounding) - was.sum(range => range.high_rounding)

  claim was.sum(range => range.in_one) == now.sum(range => range.in_one)
  claim rise >= 0 and fall >= 0

  // The allowances keep in step with the ends, if each query's do.
  claim if every at in 0..now.size { now[at].is_surely_within(was[at]) } {
    -rise <= low_growth <= rise and -fall <= high_growth <= fall
  }

  claim if every at in 0..now.size {
    now[at].low_rounding >= was[at].low_rounding and now[at].high_rounding <= was[at].high_rounding
  } {
    low_growth >= 0 and high_growth <= 0
  }

  if now.size > 0 { sums_narrow(was[..was.size - 1], now[..now.size - 1]) }
}

// If every query's range narrows and one's low end rises, then so does the mean's.
proof fn sums_rise(was: [PointRange], now: [PointRange]) {
  require was.size == now.size, every at in 0..now.size { now[at].is_within(was[at]) }

  claim every at in 0..now.size {
    now[at].low - was[at].low <= now.sum(range => range.low) - was.sum(range => range.low)
  }

  if now.size > 0 { sums_rise(was[..was.size - 1], now[..now.size - 1]) }
}
