part of relevance

// Whether no rank has a higher grade in `a` than in `b`, once the unjudged ones are filled in.
spec fn is_no_higher(a: [Grade?], a_fill: Int, b: [Grade?], b_fill: Int) -> Bool {
  a.size == b.size and every at in 0..a.size { (a[at] else a_fill) <= (b[at] else b_fill) }
}

// Raising grades never lowers a score. Every claim about bounds rests on this.
proof fn higher_grades_score_higher(
  metric: Metric,
  a: [Grade?],
  a_fill: Int,
  b: [Grade?],
  b_fill: Int,
  relevant_from: Int,
) {
  require is_no_higher(a, a_fill, b, b_fill)

  claim points_for(metric, a, a_fill, relevant_from) <= points_for(metric, b, b_fill, relevant_from)

  higher_grades_count_higher(a, a_fill, b, b_fill, relevant_from)
  higher_grades_gain_more(a, a_fill, b, b_fill)
}

proof fn higher_grades_count_higher(a: [Grade?], a_fill: Int, b: [Grade?], b_fill: Int, from: Int) {
  require is_no_higher(a, a_fill, b, b_fill)

  claim a.count(grade => (grade else a_fill) >= from)
    <= b.count(grade => (grade else b_fill) >= from)

  if a.size > 0 {
    higher_grades_count_higher(a[..a.size - 1], a_fill, b[..b.size - 1], b_fill, from)
  }
}

proof fn higher_grades_gain_more(a: [Grade?], a_fill: Int, b: [Grade?], b_fill: Int) {
  require is_no_higher(a, a_fill, b, b_fill)

  claim gain_for(a, a_fill) <= gain_for(b, b_fill)

  if a.size > 0 {
    higher_grades_gain_more(a[..a.size - 1], a_fill, b[..b.size - 1], b_fill)
  }
}
