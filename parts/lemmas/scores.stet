// Why the laws in parts/laws/scores.stet hold, and why a query's score fits.
part of relevance

// ## For `unjudged_items_leave_scores_open`

// An unjudged item that could count has a stake, and the high bound includes it.
proof fn one_query_is_open(
  score: Bounds,
  metric: Metric,
  query: Str,
  ranking: Ranking,
  judgments: Judgments,
) {
  require score.are_for(metric, query, ranking, judgments)

  claim every at in 0..ranking.size {
    if could_count(at, metric, query, ranking, judgments) { not score.is_exact() }
  } by {
    grades = grades_for(metric, query, ranking, judgments)
    top = judgments.top_grade
    from = judgments.relevant_from
    something_is_at_stake(metric, grades, at, top, from)
    top_grade_wins_the_stake(metric, grades, at, top, from)
    higher_grades_score_higher(metric, grades.with_item_at(at, top), 0, grades, top, from)
  }
}

proof fn something_is_at_stake(metric: Metric, grades: [Grade?], at: Int, top: Grade, from: Int) {
  require 0 <= at < grades.size, grades[at] is none, 1 <= from <= top
  require if metric is :reciprocal_rank(_) {
    at < 1_000_000 and every above in 0..at { (grades[above] else 0) < from }
  }

  claim stake_at_position(metric, at, points_for(metric, grades, 0, from), top) > 0
}

// ## For `judging_only_narrows`, and `verdicts_stand` too

// A new grade is no lower than the 0 that the low bound supposed, and no higher than the top one.
proof fn one_query_narrows(
  was: Bounds,
  now: Bounds,
  metric: Metric,
  query: Str,
  ranking: Ranking,
  earlier: Judgments,
  later: Judgments,
) {
  require later.includes(earlier)
  require was.are_for(metric, query, ranking, earlier), now.are_for(metric, query, ranking, later)

  claim now.are_within(was)

  fewer = grades_for(metric, query, ranking, earlier)
  more = grades_for(metric, query, ranking, later)
  higher_grades_score_higher(metric, fewer, 0, more, 0, later.relevant_from)
  higher_grades_score_higher(
    metric, more, later.top_grade, fewer, later.top_grade, later.relevant_from,
  )
}

// Raising grades never lowers a score, and adds no more to its allowance for rounding than to the
// score. Every claim about bounds rests on this.
proof fn higher_grades_score_higher(
  metric: Metric,
  a: [Grade?],
  a_fill: Int,
  b: [Grade?],
  b_fill: Int,
  relevant_from: Int,
) {
  require is_no_higher(a, a_fill, b, b_fill)

  claim 0
    <= rounding_for(metric, b, b_fill) - rounding_for(metric, a, a_fill)
    <= points_for(metric, b, b_fill, relevant_from) - points_for(metric, a, a_fill, relevant_from)

  higher_grades_count_higher(a, a_fill, b, b_fill, relevant_from)

  // The gain takes an induction too, one rank at a time. Reciprocal rank needs none.
  higher_grades_gain_more(a, a_fill, b, b_fill)
}

proof fn higher_grades_count_higher(a: [Grade?], a_fill: Int, b: [Grade?], b_fill: Int, from: Int) {
  require is_no_higher(a, a_fill, b, b_fill)

  claim a.count(grade => (grade else a_fill) >= from)
    <= b.count(grade => (grade else b_fill) >= from)

  if a.size > 0 {
    higher_grades_count_higher(a[..a.size - 1], a_fill, b[..b.size - 1], b_fill, from)
  }
}

proof fn higher_grades_gain_more(a: [Grade?], a_fill: Int, b: [Grade?], b_fill: Int) {
  require is_no_higher(a, a_fill, b, b_fill)

  claim 0
    <= grade_total(b, b_fill) - grade_total(a, a_fill)
    <= gain_for(b, b_fill) - gain_for(a, a_fill)

  if a.size > 0 {
    higher_grades_gain_more(a[..a.size - 1], a_fill, b[..b.size - 1], b_fill)
  }
}

// ## For `score_query`

// A repeat has the grade 0, so no more ranks earn something than there are different items.
proof fn only_items_earn(grades: [Grade?], ranking: [Text?]) {
  require grades.size <= ranking.size
  require every at, grade in grades { ranking[at] is not none or grade == 0 }

  claim grades.count(grade => grade != 0) <= item_count(ranking)

  if ranking.size > 0 {
    last = ranking.size - 1
    only_items_earn(grades[..min(grades.size, last)], ranking[..last])
  }
}
