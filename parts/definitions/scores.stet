// What the claims mean by a score, its bounds and a mean.
part of relevance

// ## One query's score

// Whether these are the bounds on one query's score.
spec fn Bounds.are_for(
  self,
  metric: Metric,
  query: Str,
  ranking: Ranking,
  judgments: Judgments,
) -> Bool {
  grades = grades_for(metric, query, ranking, judgments)
  @points.low == points_for(metric, grades, 0, judgments.relevant_from)
    and @points.high == points_for(metric, grades, judgments.top_grade, judgments.relevant_from)
    and @points.in_one == if metric is :precision(depth) { depth } else { full_weight }
    and @points.low_rounding == rounding_for(metric, grades, 0)
    and @points.high_rounding == rounding_for(metric, grades, judgments.top_grade)
}

// The grade at each rank that's scored. It's none for an unjudged item, and 0 for a repeat. This
// checks `Metric.grades`.
spec fn grades_for(metric: Metric, query: Str, ranking: Ranking, judgments: Judgments) -> [Grade?] {
  ranking[..min(ranking.size, metric.depth())].map(slot => {
    if slot is some(item) { grade_for(judgments, query, item) } else { some(0) }
  })
}

// A metric's points for a list of grades, best rank first, if each unjudged one is `unjudged_as`.
// This checks `Metric.points`.
spec fn points_for(metric: Metric, grades: [Grade?], unjudged_as: Int, relevant_from: Int) -> Int {
  match metric {
    :precision(_) => grades.count(grade => (grade else unjudged_as) >= relevant_from)
    :reciprocal_rank(_) => {
      first = grades.find_where(grade => (grade else unjudged_as) >= relevant_from)
      if first is some(at) { full_weight / (at + 1) } else { 0 }
    }
    :discounted_gain(_) => gain_for(grades, unjudged_as)
  }
}

spec fn gain_for(grades: [Grade?], unjudged_as: Int) -> Int {
  claim if unjudged_as >= 0 {
    0 <= grade_total(grades, unjudged_as) * least_discount <= result
  }

  claim if unjudged_as <= max_grade {
    result <= grades.count(grade => grade != 0) * max_item_points
  }

  last = grades.size - 1
  if last < 0 { return 0 }
  gain_for(grades[..last], unjudged_as) + (grades[last] else unjudged_as) * discount_for(last)
}

// The proofs only need a rank's discount to be a fixed number in its range.
spec fn discount_for(at: Int) -> Int {
  claim least_discount <= result <= full_weight

  if 0 <= at <= Size.largest() and discount(at) returns _ { discount(at) } else { least_discount }
}

// The points that are allowed for rounding in a metric's score for a list of grades. This checks
// `Metric.rounding`.
spec fn rounding_for(metric: Metric, grades: [Grade?], unjudged_as: Int) -> Int {
  match metric {
    :precision(_) => 0
    :reciprocal_rank(_) => 1
    :discounted_gain(_) => grade_total(grades, unjudged_as)
  }
}

spec fn grade_total(grades: [Grade?], unjudged_as: Int) -> Int {
  grades.sum(grade => grade else unjudged_as)
}

// The number that a caller sees for some points. The prover knows nothing of how this rounds. This
// checks `low` and `high`.
spec fn score_for(points: i128, points_in_one: i128) -> F64 { F64(points) / F64(points_in_one) }

// Whether this position is scored, and holds an unjudged item. For reciprocal rank, no item above
// it may be relevant, and it has to be in the first million, where no two ranks round to one
// weight.
spec fn could_count(
  at: Int,
  metric: Metric,
  query: Str,
  ranking: Ranking,
  judgments: Judgments,
) -> Bool {
  0 <= at < min(ranking.size, metric.depth())
    and ranking[at] is some(item)
    and judgments.grade(query, item) is none
    and if metric is :reciprocal_rank(_) {
      at < 1_000_000 and every slot in ranking[..at] {
        if slot is some(above) {
          (judgments.grade(query, above) else 0) < judgments.relevant_from
        }
      }
    }
}

// ## Means, and the limits that let them be added up

spec fn PointRange.is_mean_of(self, all: [PointRange]) -> Bool {
  @low == all.sum(range => range.low)
    and @high == all.sum(range => range.high)
    and @in_one == all.sum(range => range.in_one)
    and @low_rounding == all.sum(range => range.low_rounding)
    and @high_rounding == all.sum(range => range.high_rounding)
}

// Whether this is small enough to add up over all of the queries.
spec fn PointRange.fits_one_query(self) -> Bool {
  most = 3 * max_query_points
  -most <= @low
    and @high <= most
    and @in_one <= most
    and @low_rounding <= most
    and @high_rounding <= most
}

// The same for bounds, with a lower limit that leaves room for a change between two of them.
spec fn Bounds.fit_one_query(self) -> Bool {
  @points.high <= max_query_points and @points.in_one <= max_query_points
}

// Whether a score could have this range, if no score has more than `most` points.
spec fn PointRange.could_be_bounds(self, most: Int) -> Bool {
  0 <= @low
    and @high <= most
    and @in_one <= most
    and is_slight(@low_rounding, @low, @in_one)
    and is_slight(@high_rounding, @high, @in_one)
}

// Whether an allowance for rounding is tiny, next to its score or to a score of 1.
spec fn is_slight(rounding: Int, points: Int, points_in_one: Int) -> Bool {
  rounding * least_discount <= points + points_in_one
}

// ## What more judgments do to a score

spec fn PointRange.is_within(self, outer: PointRange) -> Bool {
  @in_one == outer.in_one and outer.low <= @low and @high <= outer.high
}

// Whether neither end has moved out, even with its allowance for rounding.
spec fn Bounds.are_within(self, outer: Bounds) -> Bool {
  @points.in_one == outer.points.in_one
    and 0 <= @points.low_rounding - outer.points.low_rounding <= @points.low - outer.points.low
    and 0 <= outer.points.high_rounding - @points.high_rounding <= outer.points.high - @points.high
}

spec fn Bounds.rose_from(self, earlier: Bounds) -> Bool {
  @points.in_one == earlier.points.in_one and @points.low > earlier.points.low
}
