// What the claims mean by a score, a verdict and an order. None of this is compiled.
part of relevance

// A metric's points for a list of grades, best rank first, if each unjudged one is `unjudged_as`.
spec fn points_for(metric: Metric, grades: [Grade?], unjudged_as: Int, relevant_from: Int) -> Int {
  match metric {
    :precision(_) => grades.count(grade => (grade else unjudged_as) >= relevant_from)
    :reciprocal_rank(_) => {
      first = grades.find_where(grade => (grade else unjudged_as) >= relevant_from)
      if first is some(at) { full_weight / (at + 1) } else { 0 }
    }
    :discounted_gain(_) => gain_for(grades, unjudged_as)
  }
}

spec fn gain_for(grades: [Grade?], unjudged_as: Int) -> Int {
  claim if unjudged_as >= 0 {
    0 <= grade_total(grades, unjudged_as) * least_discount <= result
  }

  claim if unjudged_as <= max_grade {
    result <= grades.count(grade => grade != 0) * max_item_points
  }

  last = grades.size - 1
  if last < 0 { return 0 }
  gain_for(grades[..last], unjudged_as) + (grades[last] else unjudged_as) * discount_for(last)
}

// The proofs only need a rank's discount to be a fixed number in its range.
spec fn discount_for(at: Int) -> Int {
  claim least_discount <= result <= full_weight

  if 0 <= at <= Size.largest() and discount(at) returns _ { discount(at) } else { least_discount }
}

// The points that are allowed for rounding in a metric's score for a list of grades.
spec fn rounding_for(metric: Metric, grades: [Grade?], unjudged_as: Int) -> Int {
  match metric {
    :precision(_) => 0
    :reciprocal_rank(_) => 1
    :discounted_gain(_) => grade_total(grades, unjudged_as)
  }
}

spec fn grade_total(grades: [Grade?], unjudged_as: Int) -> Int {
  grades.sum(grade => grade else unjudged_as)
}

// Whether an allowance for rounding is tiny, next to its score or to a score of 1.
spec fn is_slight(rounding: Int, points: Int, points_in_one: Int) -> Bool {
  rounding * least_discount <= points + points_in_one
}

// The grade at each rank that's scored. It's none for an unjudged item, and 0 for a repeat.
spec fn grades_for(metric: Metric, query: Str, ranking: Ranking, judgments: Judgments) -> [Grade?] {
  ranking[..min(ranking.size, metric.depth())].map(slot => {
    if slot is some(item) { grade_for(judgments, query, item) } else { some(0) }
  })
}

// An importer's proofs don't suppose that a call of `Judgments.grade` in that closure returns.
spec fn grade_for(judgments: Judgments, query: Str, item: Str) -> Grade? {
  graded = try judgments.grades.get(query)
  try graded.get(item)
}

// The points that an unjudged item would add to a query's low bound, if it got the top grade.
spec fn stake_at_position(metric: Metric, at: Int, low_points: Int, top_grade: Int) -> Int {
  match metric {
    :precision(_) => 1
    :reciprocal_rank(_) => if at < 0 { 0 } else { max(full_weight / (at + 1) - low_points, 0) }
    :discounted_gain(_) => top_grade * discount_for(at)
  }
}

// Whether an item is unjudged, is scored at this rank, and would raise the query's score if it got
// the top grade.
spec fn is_worth_grading(
  item: Str,
  rank: Int,
  metric: Metric,
  query: Str,
  ranking: Ranking,
  judgments: Judgments,
) -> Bool {
  grades = grades_for(metric, query, ranking, judgments)
  low = points_for(metric, grades, 0, judgments.relevant_from)
  1 <= rank <= grades.size
    and ranking[rank - 1] == item
    and judgments.grade(query, item) is none
    and stake_at_position(metric, rank - 1, low, judgments.top_grade) > 0
}

// Whether this position is scored, and holds an unjudged item. For reciprocal rank, no item above
// it may be relevant, and it has to be in the first million, where no two ranks round to one
// weight.
spec fn could_count(
  at: Int,
  metric: Metric,
  query: Str,
  ranking: Ranking,
  judgments: Judgments,
) -> Bool {
  0 <= at < min(ranking.size, metric.depth())
    and ranking[at] is some(item)
    and judgments.grade(query, item) is none
    and if metric is :reciprocal_rank(_) {
      at < 1_000_000 and every slot in ranking[..at] {
        if slot is some(above) {
          (judgments.grade(query, above) else 0) < judgments.relevant_from
        }
      }
    }
}

// Whether each of this query's gaps is worth grading for at least one of the two versions.
spec fn QueryComparison.asks_what_matters(
  self,
  metric: Metric,
  baseline: Ranking,
  candidate: Ranking,
  judgments: Judgments,
) -> Bool {
  every gap in @gaps {
    is_worth_grading(gap.item, gap.rank, metric, @query, baseline, judgments)
      or is_worth_grading(gap.item, gap.rank, metric, @query, candidate, judgments)
  }
}

// Whether one of them is this item, at this rank.
spec fn lists_at_rank<T: Unjudged>(all: [T], item: Str, rank: Int) -> Bool {
  any one in all { one.impact().item == item and one.impact().rank == rank }
}

spec fn is_among<T: Unjudged>(by_query: [(Str, [T])], query: Str, item: Str, rank: Int) -> Bool {
  any entry in by_query { entry.0 == query and lists_at_rank(entry.1, item, rank) }
}

// The number that a caller sees for some points. The prover knows nothing of how this rounds.
spec fn score_for(points: i128, points_in_one: i128) -> F64 { F64(points) / F64(points_in_one) }

// Whether these are the bounds on one query's score.
spec fn Bounds.are_for(
  self,
  metric: Metric,
  query: Str,
  ranking: Ranking,
  judgments: Judgments,
) -> Bool {
  grades = grades_for(metric, query, ranking, judgments)
  @points.low == points_for(metric, grades, 0, judgments.relevant_from)
    and @points.high == points_for(metric, grades, judgments.top_grade, judgments.relevant_from)
    and @points.in_one == if metric is :precision(depth) { depth } else { full_weight }
    and @points.low_rounding == rounding_for(metric, grades, 0)
    and @points.high_rounding == rounding_for(metric, grades, judgments.top_grade)
}

// Whether these are small enough to add up over all of the queries.
spec fn Bounds.fit_one_query(self) -> Bool {
  @points.high <= max_query_points and @points.in_one <= max_query_points
}

// Whether this is small enough to add up over all of the queries.
spec fn PointRange.fits_one_query(self) -> Bool {
  most = 3 * max_query_points
  -most <= @low
    and @high <= most
    and @in_one <= most
    and @low_rounding <= most
    and @high_rounding <= most
}

// Whether a score could have this range, if no score has more than `most` points.
spec fn PointRange.could_be_bounds(self, most: Int) -> Bool {
  0 <= @low
    and @high <= most
    and @in_one <= most
    and is_slight(@low_rounding, @low, @in_one)
    and is_slight(@high_rounding, @high, @in_one)
}

spec fn PointRange.has_one_allowance_if_exact(self) -> Bool {
  @low < @high or @low_rounding == @high_rounding
}

spec fn PointRange.is_mean_of(self, all: [PointRange]) -> Bool {
  @low == all.sum(range => range.low)
    and @high == all.sum(range => range.high)
    and @in_one == all.sum(range => range.in_one)
    and @low_rounding == all.sum(range => range.low_rounding)
    and @high_rounding == all.sum(range => range.high_rounding)
}

spec fn PointRange.is_within(self, outer: PointRange) -> Bool {
  @in_one == outer.in_one and outer.low <= @low and @high <= outer.high
}

// Whether neither end has moved out, even with its allowance for rounding.
spec fn Bounds.are_within(self, outer: Bounds) -> Bool {
  @points.in_one == outer.points.in_one
    and 0 <= @points.low_rounding - outer.points.low_rounding <= @points.low - outer.points.low
    and 0 <= outer.points.high_rounding - @points.high_rounding <= outer.points.high - @points.high
}

spec fn Bounds.rose_from(self, earlier: Bounds) -> Bool {
  @points.in_one == earlier.points.in_one and @points.low > earlier.points.low
}

spec fn QueryComparison.rose_from(self, earlier: QueryComparison) -> Bool {
  @baseline.rose_from(earlier.baseline) or @candidate.rose_from(earlier.candidate)
}

spec fn Judgments.has_top_grade(self, query: Str, item: Str) -> Bool {
  @grade(query, item) == @top_grade
}

spec fn Results.has_item(self, query: Str, item: Str) -> Bool {
  any entry in @rankings.entry_list() {
    entry.key == query and any slot in entry.value { slot == item }
  }
}

spec fn Results.unjudged_count(self, judgments: Judgments) -> Int {
  claim result >= 0

  @rankings.entry_list().sum(entry => unjudged_in(entry.key, entry.value, judgments))
}

spec fn unjudged_in(query: Str, ranking: [Text?], judgments: Judgments) -> Int {
  ranking.count(slot => slot is some(item) and judgments.grade(query, item) is none)
}

spec fn Verdict.fits(self, baseline: Bounds, candidate: Bounds) -> Bool {
  gain_rounding = candidate.points.low_rounding + baseline.points.high_rounding
  loss_rounding = baseline.points.low_rounding + candidate.points.high_rounding
  least_gain = candidate.points.low - baseline.points.high
  most_gain = candidate.points.high - baseline.points.low
  match self {
    :better => least_gain > gain_rounding
    :worse => most_gain < -loss_rounding
    :tied => least_gain == most_gain and -loss_rounding <= most_gain <= gain_rounding
    :undecided =>
      least_gain < most_gain and least_gain <= gain_rounding and most_gain >= -loss_rounding
  }
}

// Whether a change that anyone could care about is reported, whatever is allowed for rounding.
spec fn Verdict.hides_no_change(self, baseline: Bounds, candidate: Bounds) -> Bool {
  (self is :better or not candidate.are_clearly_above(baseline))
    and (self is :worse or not baseline.are_clearly_above(candidate))
}

// Whether the gap is over a ten-billionth of this low bound, and over a ten-billionth of 1.
spec fn Bounds.are_clearly_above(self, other: Bounds) -> Bool {
  one = max(@points.in_one, other.points.in_one)
  (@points.low - other.points.high) * 10_000_000_000 > max(@points.low, one)
}

// Whether these judgments have all of the earlier ones, and maybe more, on the same scale.
spec fn Judgments.includes(self, earlier: Judgments) -> Bool {
  @top_grade == earlier.top_grade
    and @relevant_from == earlier.relevant_from
    and every query: Text, item: Text {
      earlier.grade(query, item) is none or @grade(query, item) == earlier.grade(query, item)
    }
}

// Whether `first` has the first `count` of all the rows, once they're put in order with those that
// tie left as they were.
spec fn are_first_of<T: Owned + Copy>(
  first: [T],
  all: [T],
  count: Int,
  comes_first: fn(T, T) -> Bool,
) -> Bool {
  any ordered: List<T> {
    ordered.sorted(comes_first)
      and keeps_ties(ordered, all, comes_first)
      and identical(first, ordered[..min(max(count, 0), ordered.size)])
  }
}

spec fn Bounds.are_weaker_than(self, other: Bounds) -> Bool {
  @points.high < other.points.high
    or (@points.high == other.points.high and @points.low < other.points.low)
}

spec fn Comparison.rows_that_are(self, verdict: Verdict) -> [QueryComparison] {
  @queries.filter(row => row.verdict == verdict)
}

spec fn Comparison.rows_with_sign(self, sign: Sign) -> [QueryComparison] {
  @queries.filter(row => row.change.sign() == sign)
}

spec fn QueryComparison.sure_gain(self) -> Int { @candidate.points.low - @baseline.points.high }

spec fn QueryComparison.sure_loss(self) -> Int { @baseline.points.low - @candidate.points.high }

spec fn QueryComparison.doubt(self) -> Int {
  (@baseline.points.high - @baseline.points.low) + (@candidate.points.high - @candidate.points.low)
}

// Whether no old name is given two different new ones.
spec fn are_consistent(pairs: [(Text, Text)]) -> Bool {
  every one in pairs {
    every other in pairs { one.0 != other.0 or one.1 == other.1 }
  }
}

// What an item is called after a renaming.
spec fn name_for(item: Str, pairs: [(Text, Text)]) -> Str {
  if pairs.find_where(pair => pair.0 == item) is some(at) { pairs[at].1 } else { item }
}

// Whether each result has its new name at its old rank, unless it was a repeat or now is one.
spec fn is_renaming_of(renamed: [Text?], original: [Text?], pairs: [(Text, Text)]) -> Bool {
  renamed.size == original.size and every at, slot in original {
    if slot is some(item) and not gets_name(original[..at], name_for(item, pairs), pairs) {
      renamed[at] == name_for(item, pairs)
    } else {
      renamed[at] is none
    }
  }
}

spec fn gets_name(ranking: [Text?], name: Str, pairs: [(Text, Text)]) -> Bool {
  any slot in ranking { slot is some(item) and name_for(item, pairs) == name }
}
