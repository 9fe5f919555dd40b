part of relevance

// Raising grades never lowers a score, and adds no more to its allowance for rounding than to the
// score. Every claim about bounds rests on this.
proof fn higher_grades_score_higher(
  metric: Metric,
  a: [Grade?],
  a_fill: Int,
  b: [Grade?],
  b_fill: Int,
  relevant_from: Int,
) {
  require is_no_higher(a, a_fill, b, b_fill)

  claim 0
    <= rounding_for(metric, b, b_fill) - rounding_for(metric, a, a_fill)
    <= points_for(metric, b, b_fill, relevant_from) - points_for(metric, a, a_fill, relevant_from)

  higher_grades_count_higher(a, a_fill, b, b_fill, relevant_from)

  // The gain takes an induction too, one rank at a time. Reciprocal rank needs none.
  higher_grades_gain_more(a, a_fill, b, b_fill)
}

proof fn higher_grades_count_higher(a: [Grade?], a_fill: Int, b: [Grade?], b_fill: Int, from: Int) {
  require is_no_higher(a, a_fill, b, b_fill)

  claim a.count(grade => (grade else a_fill) >= from)
    <= b.count(grade => (grade else b_fill) >= from)

  if a.size > 0 {
    higher_grades_count_higher(a[..a.size - 1], a_fill, b[..b.size - 1], b_fill, from)
  }
}

proof fn higher_grades_gain_more(a: [Grade?], a_fill: Int, b: [Grade?], b_fill: Int) {
  require is_no_higher(a, a_fill, b, b_fill)

  claim 0
    <= grade_total(b, b_fill) - grade_total(a, a_fill)
    <= gain_for(b, b_fill) - gain_for(a, a_fill)

  if a.size > 0 {
    higher_grades_gain_more(a[..a.size - 1], a_fill, b[..b.size - 1], b_fill)
  }
}

proof fn one_query_narrows(
  was: Bounds,
  now: Bounds,
  metric: Metric,
  query: Str,
  ranking: Ranking,
  earlier: Judgments,
  later: Judgments,
) {
  require later.includes(earlier)
  require was.are_for(metric, query, ranking, earlier), now.are_for(metric, query, ranking, later)

  claim now.are_within(was)

  fewer = grades_for(metric, query, ranking, earlier)
  more = grades_for(metric, query, ranking, later)
  higher_grades_score_higher(metric, fewer, 0, more, 0, later.relevant_from)
  higher_grades_score_higher(
    metric, more, later.top_grade, fewer, later.top_grade, later.relevant_from,
  )
}

// If each query's range narrows, then so do the sums that make their mean.
proof fn sums_narrow(was: [PointRange], now: [PointRange]) {
  require was.size == now.size, every at in 0..now.size { now[at].is_within(was[at]) }

  spec rise = now.sum(range => range.low) - was.sum(range => range.low)
  spec fall = was.sum(range => range.high) - now.sum(range => range.high)
  spec low_growth = now.sum(range => range.low_rounding) - was.sum(range => range.low_rounding)
  spec high_growth = now.sum(range => range.high_rounding) - was.sum(range => range.high_rounding)

  claim was.sum(range => range.in_one) == now.sum(range => range.in_one)
  claim rise >= 0 and fall >= 0

  // The allowances keep in step with the ends, if each query's do.
  claim if every at in 0..now.size { now[at].is_surely_within(was[at]) } {
    -rise <= low_growth <= rise and -fall <= high_growth <= fall
  }

  claim if every at in 0..now.size {
    now[at].low_rounding >= was[at].low_rounding and now[at].high_rounding <= was[at].high_rounding
  } {
    low_growth >= 0 and high_growth <= 0
  }

  if now.size > 0 { sums_narrow(was[..was.size - 1], now[..now.size - 1]) }
}

// A repeat has the grade 0, so no more ranks earn something than there are different items.
proof fn only_items_earn(grades: [Grade?], ranking: [Text?]) {
  require grades.size <= ranking.size
  require every at, grade in grades { ranking[at] is not none or grade == 0 }

  claim grades.count(grade => grade != 0) <= item_count(ranking)

  if ranking.size > 0 {
    last = ranking.size - 1
    only_items_earn(grades[..min(grades.size, last)], ranking[..last])
  }
}

// The sums that make a mean fit, and are a range themselves.
proof fn sums_fit(all: [PointRange]) {
  require every range in all { range.fits_one_query() }

  spec most = all.size * 3 * max_query_points

  claim -most <= all.sum(range => range.low) <= all.sum(range => range.high) <= most
  claim all.size <= all.sum(range => range.in_one) <= most
  claim 0 <= all.sum(range => range.low_rounding) <= most
  claim 0 <= all.sum(range => range.high_rounding) <= most

  if all.size > 0 { sums_fit(all[..all.size - 1]) }
}

// A mean of bounds has what `Bounds` claims.
proof fn sums_are_bounds(all: [PointRange]) {
  require every range in all { range.could_be_bounds(max_query_points) }

  spec most = all.size * max_query_points
  spec low = all.sum(range => range.low)
  spec high = all.sum(range => range.high)
  spec one = all.sum(range => range.in_one)

  claim 0 <= low and high <= most and one <= most
  claim is_slight(all.sum(range => range.low_rounding), low, one)
  claim is_slight(all.sum(range => range.high_rounding), high, one)

  if all.size > 0 { sums_are_bounds(all[..all.size - 1]) }
}

// An exact mean of changes has just one allowance, as `Change` claims.
proof fn sums_have_one_allowance(all: [PointRange]) {
  require every range in all { range.has_one_allowance_if_exact() }

  spec width = all.sum(range => range.high) - all.sum(range => range.low)

  claim width >= 0
  claim width > 0 or all.sum(range => range.low_rounding) == all.sum(range => range.high_rounding)

  if all.size > 0 { sums_have_one_allowance(all[..all.size - 1]) }
}

// If no unjudged item could raise the low bound, then it's the high one too.
proof fn exact_with_nothing_at_stake(metric: Metric, grades: [Grade?], top: Int, from: Int) {
  require 1 <= from <= top

  spec low = points_for(metric, grades, 0, from)

  claim points_for(metric, grades, top, from) == low or any at, grade in grades {
    grade is none and stake_at_position(metric, at, low, top) > 0
  }

  higher_grades_score_higher(metric, grades, 0, grades, top, from)
}

// If every query's range is exact, then so is their mean.
proof fn exact_sums(all: [PointRange]) {
  claim all.sum(range => range.low) == all.sum(range => range.high)
    or any range in all { not range.is_exact() }

  if all.size > 0 { exact_sums(all[..all.size - 1]) }
}

// Giving an unjudged item the top grade raises the low bound by what was at stake.
proof fn top_grade_wins_the_stake(
  metric: Metric,
  grades: [Grade?],
  at: Int,
  top: Grade,
  from: Int,
) {
  require 0 <= at < grades.size, grades[at] is none, 1 <= from <= top

  spec low = points_for(metric, grades, 0, from)

  claim points_for(metric, grades.with_item_at(at, top), 0, from)
    == low + stake_at_position(metric, at, low, top)

  one_grade_gains(grades, at, top)
}

proof fn one_grade_gains(grades: [Grade?], at: Int, top: Grade) {
  require 0 <= at < grades.size, grades[at] is none

  claim gain_for(grades.with_item_at(at, top), 0) == gain_for(grades, 0) + top * discount_for(at)

  last = grades.size - 1
  if at < last { one_grade_gains(grades[..last], at, top) }
}

proof fn one_query_is_open(
  score: Bounds,
  metric: Metric,
  query: Str,
  ranking: Ranking,
  judgments: Judgments,
) {
  require score.are_for(metric, query, ranking, judgments)

  claim every at in 0..ranking.size {
    if could_count(at, metric, query, ranking, judgments) { not score.is_exact() }
  } by {
    grades = grades_for(metric, query, ranking, judgments)
    top = judgments.top_grade
    from = judgments.relevant_from
    something_is_at_stake(metric, grades, at, top, from)
    top_grade_wins_the_stake(metric, grades, at, top, from)
    higher_grades_score_higher(metric, grades.with_item_at(at, top), 0, grades, top, from)
  }
}

proof fn something_is_at_stake(metric: Metric, grades: [Grade?], at: Int, top: Grade, from: Int) {
  require 0 <= at < grades.size, grades[at] is none, 1 <= from <= top
  require if metric is :reciprocal_rank(_) {
    at < 1_000_000 and every above in 0..at { (grades[above] else 0) < from }
  }

  claim stake_at_position(metric, at, points_for(metric, grades, 0, from), top) > 0
}

// An item that was worth grading raises its query's low bound, if it gets the top grade.
proof fn one_query_rises(
  was: Bounds,
  now: Bounds,
  item: Str,
  rank: Int,
  metric: Metric,
  query: Str,
  ranking: Ranking,
  earlier: Judgments,
  later: Judgments,
) {
  require later.includes(earlier), later.has_top_grade(query, item)
  require was.are_for(metric, query, ranking, earlier), now.are_for(metric, query, ranking, later)

  claim if is_worth_grading(item, rank, metric, query, ranking, earlier) { now.rose_from(was) } by {
    fewer = grades_for(metric, query, ranking, earlier)
    more = grades_for(metric, query, ranking, later)
    top_grade_wins_the_stake(metric, fewer, rank - 1, later.top_grade, later.relevant_from)
    one_more = fewer.with_item_at(rank - 1, later.top_grade)
    higher_grades_score_higher(metric, one_more, 0, more, 0, later.relevant_from)
  }
}

// If every query's range narrows and one's low end rises, then so does the mean's.
proof fn sums_rise(was: [PointRange], now: [PointRange]) {
  require was.size == now.size, every at in 0..now.size { now[at].is_within(was[at]) }

  claim every at in 0..now.size {
    now[at].low - was[at].low <= now.sum(range => range.low) - was.sum(range => range.low)
  }

  if now.size > 0 { sums_rise(was[..was.size - 1], now[..now.size - 1]) }
}

// More judgments leave no more results unjudged, and fewer if they grade one that was.
proof fn fewer_unjudged(
  entries: [MapEntry<Text, Ranking>],
  earlier: Judgments,
  later: Judgments,
  query: Str,
  item: Str,
) {
  require later.includes(earlier)
  require earlier.grade(query, item) is none, later.grade(query, item) is not none

  spec was = entries.sum(entry => unjudged_in(entry.key, entry.value, earlier))
  spec now = entries.sum(entry => unjudged_in(entry.key, entry.value, later))

  claim now <= was
  claim if any entry in entries {
    entry.key == query and any slot in entry.value { slot == item }
  } {
    now < was
  }

  if entries.last() is some(last) {
    fewer_unjudged(entries[..entries.size - 1], earlier, later, query, item)
  }
}

// Renaming the ranking that was kept gives the one that the renamed items would have made.
proof fn repeats_need_no_names(
  renamed: [Text?],
  original: [Text?],
  items: [Text],
  new_items: [Text],
  pairs: [(Text, Text)],
) {
  require lists_once(original, items), is_renaming_of(renamed, original, pairs)
  require new_items.size == items.size
  require every at, item in items { new_items[at] == name_for(item, pairs) }

  claim lists_once(renamed, new_items)

  // Every item is in the ranking where it first appears, so its new name is taken from there on.
  prove every at, item in items {
    items.find(item) is some(first) and first <= at and original[first] == item
  }
}
