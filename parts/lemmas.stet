part of relevance

// Whether no rank has a higher grade in `a` than in `b`, once the unjudged ones are filled in.
spec fn is_no_higher(a: [Grade?], a_fill: Int, b: [Grade?], b_fill: Int) -> Bool {
  a.size == b.size and every at in 0..a.size { (a[at] else a_fill) <= (b[at] else b_fill) }
}

// Raising grades never lowers a score, and adds no more to its allowance for rounding than to the
// score. Every claim about bounds rests on this.
proof fn higher_grades_score_higher(
  metric: Metric,
  a: [Grade?],
  a_fill: Int,
  b: [Grade?],
  b_fill: Int,
  relevant_from: Int,
) {
  require is_no_higher(a, a_fill, b, b_fill)

  claim 0
    <= rounding_for(metric, b, b_fill) - rounding_for(metric, a, a_fill)
    <= points_for(metric, b, b_fill, relevant_from) - points_for(metric, a, a_fill, relevant_from)

  higher_grades_count_higher(a, a_fill, b, b_fill, relevant_from)

  // The gain takes an induction too, one rank at a time. Reciprocal rank needs none.
  higher_grades_gain_more(a, a_fill, b, b_fill)
}

proof fn higher_grades_count_higher(a: [Grade?], a_fill: Int, b: [Grade?], b_fill: Int, from: Int) {
  require is_no_higher(a, a_fill, b, b_fill)

  claim a.count(grade => (grade else a_fill) >= from)
    <= b.count(grade => (grade else b_fill) >= from)

  if a.size > 0 {
    higher_grades_count_higher(a[..a.size - 1], a_fill, b[..b.size - 1], b_fill, from)
  }
}

proof fn higher_grades_gain_more(a: [Grade?], a_fill: Int, b: [Grade?], b_fill: Int) {
  require is_no_higher(a, a_fill, b, b_fill)

  claim 0
    <= grade_total(b, b_fill) - grade_total(a, a_fill)
    <= gain_for(b, b_fill) - gain_for(a, a_fill)

  if a.size > 0 {
    higher_grades_gain_more(a[..a.size - 1], a_fill, b[..b.size - 1], b_fill)
  }
}

proof fn one_query_narrows(
  before: Bounds,
  after: Bounds,
  metric: Metric,
  query: Str,
  ranking: Ranking,
  earlier: Judgments,
  later: Judgments,
) {
  require later.includes(earlier)
  require before.are_for(metric, query, ranking, earlier),
    after.are_for(metric, query, ranking, later)

  claim after.are_within(before)

  fewer = grades_for(metric, query, ranking, earlier)
  more = grades_for(metric, query, ranking, later)
  higher_grades_score_higher(metric, fewer, 0, more, 0, later.relevant_from)
  higher_grades_score_higher(
    metric, more, later.top_grade, fewer, later.top_grade, later.relevant_from,
  )
}

// If each query's bounds narrow, then so do the sums that make their mean.
proof fn sums_narrow(before: [Bounds], after: [Bounds]) {
  require before.size == after.size, every at in 0..after.size { after[at].are_within(before[at]) }

  claim before.sum(bounds => bounds.points_in_one) == after.sum(bounds => bounds.points_in_one)
  claim 0
    <= after.sum(bounds => bounds.low_rounding) - before.sum(bounds => bounds.low_rounding)
    <= after.sum(bounds => bounds.low_points) - before.sum(bounds => bounds.low_points)
  claim 0
    <= before.sum(bounds => bounds.high_rounding) - after.sum(bounds => bounds.high_rounding)
    <= before.sum(bounds => bounds.high_points) - after.sum(bounds => bounds.high_points)

  if after.size > 0 {
    sums_narrow(before[..before.size - 1], after[..after.size - 1])
  }
}

// A repeat has the grade 0, so no more ranks earn something than there are different items.
proof fn only_items_earn(grades: [Grade?], ranking: [Text?]) {
  require grades.size <= ranking.size
  require every at, grade in grades { ranking[at] is not none or grade == 0 }

  claim grades.count(grade => grade != 0) <= item_count(ranking)

  if ranking.size > 0 {
    last = ranking.size - 1
    only_items_earn(grades[..min(grades.size, last)], ranking[..last])
  }
}

// The sums that make a mean fit, and are bounds themselves.
proof fn sums_fit(all: [Bounds]) {
  require every bounds in all { bounds.fit_one_query() }

  spec most = all.size * max_query_points
  spec low = all.sum(bounds => bounds.low_points)
  spec high = all.sum(bounds => bounds.high_points)
  spec one = all.sum(bounds => bounds.points_in_one)
  spec low_rounding = all.sum(bounds => bounds.low_rounding)
  spec high_rounding = all.sum(bounds => bounds.high_rounding)

  claim 0 <= low <= high <= most
  claim all.size <= one <= most
  claim low_rounding >= 0 and is_slight(low_rounding, low, one)
  claim high_rounding >= 0 and is_slight(high_rounding, high, one)

  if all.size > 0 { sums_fit(all[..all.size - 1]) }
}

// If no unjudged item could raise the low bound, then it's the high one too.
proof fn exact_with_nothing_at_stake(metric: Metric, grades: [Grade?], top: Int, from: Int) {
  require 1 <= from <= top

  spec low = points_for(metric, grades, 0, from)

  claim points_for(metric, grades, top, from) == low
    or any at, grade in grades { grade is none and stake_for(metric, at, low, top) > 0 }

  higher_grades_score_higher(metric, grades, 0, grades, top, from)
}

// If every query's score is exact, then so is their mean.
proof fn exact_sums(all: [Bounds]) {
  claim all.sum(bounds => bounds.low_points) == all.sum(bounds => bounds.high_points)
    or any bounds in all { not bounds.is_exact() }

  if all.size > 0 { exact_sums(all[..all.size - 1]) }
}

// Giving an unjudged item the top grade raises the low bound by what was at stake.
proof fn top_grade_wins_the_stake(
  metric: Metric,
  grades: [Grade?],
  at: Int,
  top: Grade,
  from: Int,
) {
  require 0 <= at < grades.size, grades[at] is none, 1 <= from <= top

  spec low = points_for(metric, grades, 0, from)

  claim points_for(metric, grades.with_item_at(at, top), 0, from)
    == low + stake_for(metric, at, low, top)

  one_grade_gains(grades, at, top)
}

proof fn one_grade_gains(grades: [Grade?], at: Int, top: Grade) {
  require 0 <= at < grades.size, grades[at] is none

  claim gain_for(grades.with_item_at(at, top), 0) == gain_for(grades, 0) + top * discount_for(at)

  last = grades.size - 1
  if at < last { one_grade_gains(grades[..last], at, top) }
}

proof fn one_query_is_open(
  score: Bounds,
  metric: Metric,
  query: Str,
  ranking: Ranking,
  judgments: Judgments,
) {
  require score.are_for(metric, query, ranking, judgments)

  claim every at in 0..ranking.size {
    if could_count(at, metric, query, ranking, judgments) { not score.is_exact() }
  } by {
    grades = grades_for(metric, query, ranking, judgments)
    top = judgments.top_grade
    from = judgments.relevant_from
    something_is_at_stake(metric, grades, at, top, from)
    top_grade_wins_the_stake(metric, grades, at, top, from)
    higher_grades_score_higher(metric, grades.with_item_at(at, top), 0, grades, top, from)
  }
}

proof fn something_is_at_stake(metric: Metric, grades: [Grade?], at: Int, top: Grade, from: Int) {
  require 0 <= at < grades.size, grades[at] is none, 1 <= from <= top
  require if metric is :reciprocal_rank(_) {
    at < 1_000_000 and every above in 0..at { (grades[above] else 0) < from }
  }

  claim stake_for(metric, at, points_for(metric, grades, 0, from), top) > 0
}

// An item that was worth grading raises its query's low bound, if it gets the top grade.
proof fn one_query_rises(
  before: Bounds,
  after: Bounds,
  item: Str,
  rank: Int,
  metric: Metric,
  query: Str,
  ranking: Ranking,
  earlier: Judgments,
  later: Judgments,
) {
  require later.includes(earlier), later.has_top_grade(query, item)
  require before.are_for(metric, query, ranking, earlier),
    after.are_for(metric, query, ranking, later)

  claim if is_worth_grading(item, rank, metric, query, ranking, earlier) {
    after.rose_from(before)
  } by {
    fewer = grades_for(metric, query, ranking, earlier)
    more = grades_for(metric, query, ranking, later)
    top_grade_wins_the_stake(metric, fewer, rank - 1, later.top_grade, later.relevant_from)
    one_more = fewer.with_item_at(rank - 1, later.top_grade)
    higher_grades_score_higher(metric, one_more, 0, more, 0, later.relevant_from)
  }
}

// If every query's bounds narrow and one's low bound rises, then so does the mean's.
proof fn sums_rise(before: [Bounds], after: [Bounds]) {
  require before.size == after.size, every at in 0..after.size { after[at].are_within(before[at]) }

  claim every at in 0..after.size {
    after[at].low_points - before[at].low_points
      <= after.sum(bounds => bounds.low_points) - before.sum(bounds => bounds.low_points)
  }

  if after.size > 0 {
    sums_rise(before[..before.size - 1], after[..after.size - 1])
  }
}

// More judgments leave no more results unjudged, and fewer if they grade one that was.
proof fn fewer_unjudged(
  entries: [MapEntry<Text, Ranking>],
  earlier: Judgments,
  later: Judgments,
  query: Str,
  item: Str,
) {
  require later.includes(earlier)
  require earlier.grade(query, item) is none, later.grade(query, item) is not none

  spec before = entries.sum(entry => unjudged_in(entry.key, entry.value, earlier))
  spec after = entries.sum(entry => unjudged_in(entry.key, entry.value, later))

  claim after <= before
  claim if any entry in entries {
    entry.key == query and any slot in entry.value { slot == item }
  } {
    after < before
  }

  if entries.last() is some(last) {
    fewer_unjudged(entries[..entries.size - 1], earlier, later, query, item)
  }
}

// Renaming the ranking that was kept gives the one that the renamed items would have made.
proof fn repeats_need_no_names(
  after: [Text?],
  before: [Text?],
  items: [Text],
  new_items: [Text],
  pairs: [(Text, Text)],
) {
  require lists_once(before, items), is_renaming_of(after, before, pairs)
  require new_items.size == items.size
  require every at, item in items { new_items[at] == name_for(item, pairs) }

  claim lists_once(after, new_items)

  // Every item is in the ranking where it first appears, so its new name is taken from there on.
  prove every at, item in items {
    items.find(item) is some(first) and first <= at and before[first] == item
  }
}
