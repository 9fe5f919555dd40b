// Why a query's gaps account for all that new judgments can do to its scores. The lemmas about
// changes, signs and suggestions rest on these.
part of relevance

// ## For `score_query` and `compare_query`

// If no unjudged item could raise the low bound, then it's the high one too.
proof fn exact_with_nothing_at_stake(metric: Metric, grades: [Grade?], top: Int, from: Int) {
  require 1 <= from <= top

  spec low = points_for(metric, grades, 0, from)

  claim points_for(metric, grades, top, from) == low or any at, grade in grades {
    grade is none and stake_at_position(metric, at, low, top) > 0
  }

  higher_grades_score_higher(metric, grades, 0, grades, top, from)
}

// The gaps have all that's at stake in both versions, if each version's stakes had all of its own.
proof fn merging_keeps_stakes(
  gaps: [Gap],
  baseline_stakes: [Stake],
  candidate_stakes: [Stake],
  metric: Metric,
  query: Str,
  baseline: Ranking,
  candidate: Ranking,
  judgments: Judgments,
) {
  claim if are_merged(gaps, baseline_stakes, candidate_stakes)
      and are_stakes_of(baseline_stakes, metric, query, baseline, judgments)
      and are_stakes_of(candidate_stakes, metric, query, candidate, judgments) {
    hold_stakes(gaps, :baseline, metric, query, baseline, judgments)
      and hold_stakes(gaps, :candidate, metric, query, candidate, judgments)
  }
}

// ## What one top grade adds

// Giving an unjudged item the top grade raises the low bound by what was at stake.
proof fn top_grade_wins_the_stake(
  metric: Metric,
  grades: [Grade?],
  at: Int,
  top: Grade,
  from: Int,
) {
  require 0 <= at < grades.size, grades[at] is none, 1 <= from <= top

  spec low = points_for(metric, grades, 0, from)

  claim points_for(metric, grades.with_item_at(at, top), 0, from)
    == low + stake_at_position(metric, at, low, top)

  one_grade_gains(grades, at, top)
}

proof fn one_grade_gains(grades: [Grade?], at: Int, top: Grade) {
  require 0 <= at < grades.size, grades[at] is none

  claim gain_for(grades.with_item_at(at, top), 0) == gain_for(grades, 0) + top * discount_for(at)

  last = grades.size - 1
  if at < last { one_grade_gains(grades[..last], at, top) }
}

// ## What new judgments add to precision and discounted gain, which are sums

// New judgments add to a sum what its gaps now earn.
proof fn sum_moves(
  gaps: [Gap],
  version: Version,
  metric: Metric,
  query: Str,
  ranking: Ranking,
  earlier: Judgments,
  later: Judgments,
) {
  require metric is not :reciprocal_rank(_), later.includes(earlier)
  require hold_stakes(gaps, version, metric, query, ranking, earlier)
  require every gap in gaps { grade_for(earlier, query, gap.item) is none }

  claim judged_points(metric, query, ranking, later)
      - judged_points(metric, query, ranking, earlier)
    == gaps.sum(gap => earned_by(gap.item, metric, query, ranking, later))

  slots = scored_part(metric, ranking)
  points_by_item(metric, query, ranking, earlier, slots.size)
  points_by_item(metric, query, ranking, later, slots.size)
  item_sum_moves(
    slots,
    gaps,
    item => earned_by(item, metric, query, ranking, earlier),
    item => earned_by(item, metric, query, ranking, later),
  )
}

// The points of the first `count` ranks are what their items earn.
proof fn points_by_item(
  metric: Metric,
  query: Str,
  ranking: Ranking,
  judgments: Judgments,
  count: Int,
) {
  require metric is not :reciprocal_rank(_), has_no_repeats(ranking)
  require 0 <= count <= scored_part(metric, ranking).size

  spec grades = grades_for(metric, query, ranking, judgments)

  claim points_for(metric, grades[..count], 0, judgments.relevant_from)
    == item_sum(ranking[..count], item => earned_by(item, metric, query, ranking, judgments))

  if count > 0 {
    points_by_item(metric, query, ranking, judgments, count - 1)
    prove if ranking[count - 1] is some(item) { position_of(item, metric, ranking) == count - 1 }
  }
}

// If only the gaps' amounts change, and those start at nothing, then the sum gains their new ones.
proof fn item_sum_moves(slots: [Text?], gaps: [Gap], was: fn(Text) -> Int, now: fn(Text) -> Int) {
  require has_no_repeats(slots), has_each_item_once(gaps)
  require every slot in slots {
    if slot is some(item) { now(item) == was(item) or lists_item(gaps, item) }
  }

  require every gap in gaps { was(gap.item) == 0 }
  require every gap in gaps {
    now(gap.item) == 0 or any slot in slots { slot == gap.item }
  }

  claim item_sum(slots, now) - item_sum(slots, was) == gaps.sum(gap => now(gap.item))

  sum_by_gaps(slots, gaps, item => now(item) - was(item))
}

// Two lists of gaps give the same sum, if the items that only one has count for nothing.
proof fn sum_by_earlier_gaps(now: [Gap], was: [Gap], amount: fn(Text) -> Int) {
  require has_each_item_once(now), has_each_item_once(was)
  require every gap in now { amount(gap.item) == 0 or lists_item(was, gap.item) }
  require every gap in was { amount(gap.item) == 0 or lists_item(now, gap.item) }

  claim now.sum(gap => amount(gap.item)) == was.sum(gap => amount(gap.item))

  sum_by_gaps(now.map(gap => some(gap.item)), was, amount)
}

// Adding up a ranking's items gives the same as adding up its gaps, if the others count for
// nothing. This is what lets an item cancel out, whatever its two ranks are.
proof fn sum_by_gaps(slots: [Text?], gaps: [Gap], amount: fn(Text) -> Int) {
  require has_no_repeats(slots), has_each_item_once(gaps)
  require every slot in slots {
    if slot is some(item) { amount(item) == 0 or lists_item(gaps, item) }
  }

  require every gap in gaps {
    amount(gap.item) == 0 or any slot in slots { slot == gap.item }
  }

  claim item_sum(slots, amount) == gaps.sum(gap => amount(gap.item))

  decreases gaps.size

  if gaps.last() is some(last) {
    rest = gaps[..gaps.size - 1]
    if slots.find_where(slot => slot == last.item) is some(at) {
      sum_by_gaps(slots.with_item_at(at, none), rest, amount)
    } else {
      sum_by_gaps(slots, rest, amount)
    }
  }
}

// ## What they add to reciprocal rank

// The score rises by the largest stake of the gaps that are now relevant.
proof fn reciprocal_moves(
  gaps: [Gap],
  version: Version,
  metric: Metric,
  query: Str,
  ranking: Ranking,
  earlier: Judgments,
  later: Judgments,
) {
  require metric is :reciprocal_rank(_), later.includes(earlier)
  require hold_stakes(gaps, version, metric, query, ranking, earlier)

  spec rise =
    judged_points(metric, query, ranking, later) - judged_points(metric, query, ranking, earlier)

  claim is_largest_stake(rise, gaps, version, query, later)

  fewer = grades_for(metric, query, ranking, earlier)
  more = grades_for(metric, query, ranking, later)
  grades_stay(metric, query, ranking, earlier, later)
  higher_grades_score_higher(metric, fewer, 0, more, 0, later.relevant_from)
  prove every gap in gaps {
    if later.call_relevant(query, gap.item) { gap.share(version) <= rise }
  } by {
    relevant_item_wins_its_stake(gap.item, metric, query, ranking, earlier, later)
  }

  if rise > 0 and more.find_where(grade => (grade else 0) >= later.relevant_from) is some(at) {
    if ranking[at] is some(item) {
      rise_is_from_a_new_grade(metric, fewer, more, at, later.relevant_from)
      prove stake_of_item(item, metric, query, ranking, earlier) == rise
    }
  }
}

// It rises by at least the stake of any item that's now relevant.
proof fn relevant_item_wins_its_stake(
  item: Str,
  metric: Metric,
  query: Str,
  ranking: Ranking,
  earlier: Judgments,
  later: Judgments,
) {
  require metric is :reciprocal_rank(_), later.call_relevant(query, item)

  spec now = judged_points(metric, query, ranking, later)

  claim stake_of_item(item, metric, query, ranking, earlier)
    <= max(now - judged_points(metric, query, ranking, earlier), 0)

  if position_of(item, metric, ranking) is some(at) { prove now >= full_weight / (at + 1) }
}

// If the score has moved, then its first relevant item was unjudged.
proof fn rise_is_from_a_new_grade(
  metric: Metric,
  fewer: [Grade?],
  more: [Grade?],
  at: Int,
  from: Int,
) {
  require metric is :reciprocal_rank(_), from >= 1
  require fewer.size == more.size, every i, grade in fewer { grade is none or grade == more[i] }
  require more.find_where(grade => (grade else 0) >= from) == at
  require points_for(metric, more, 0, from) != points_for(metric, fewer, 0, from)

  claim fewer[at] is none
}

// New judgments only fill in grades that were missing.
proof fn grades_stay(
  metric: Metric,
  query: Str,
  ranking: Ranking,
  earlier: Judgments,
  later: Judgments,
) {
  require later.includes(earlier)

  spec fewer = grades_for(metric, query, ranking, earlier)
  spec more = grades_for(metric, query, ranking, later)

  claim every item: Text {
    grade_for(earlier, query, item) is none
      or grade_for(later, query, item) == grade_for(earlier, query, item)
  }

  claim fewer.size == more.size and every at, grade in fewer { grade is none or grade == more[at] }
}
