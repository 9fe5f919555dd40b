part of relevance

proof fn merging_keeps_stakes(
  gaps: [Gap],
  baseline_stakes: [Stake],
  candidate_stakes: [Stake],
  metric: Metric,
  query: Str,
  baseline: Ranking,
  candidate: Ranking,
  judgments: Judgments,
) {
  claim if are_merged(gaps, baseline_stakes, candidate_stakes)
      and are_stakes_of(baseline_stakes, metric, query, baseline, judgments)
      and are_stakes_of(candidate_stakes, metric, query, candidate, judgments) {
    hold_stakes(gaps, :baseline, metric, query, baseline, judgments)
      and hold_stakes(gaps, :candidate, metric, query, candidate, judgments)
  }
}

// Adding up a ranking's items gives the same as adding up its gaps, if the others count for
// nothing. This is what lets an item cancel out, whatever its two ranks are.
proof fn sum_by_gaps(slots: [Text?], gaps: [Gap], amount: fn(Text) -> Int) {
  require has_no_repeats(slots), has_each_item_once(gaps)
  require every slot in slots {
    if slot is some(item) { amount(item) == 0 or lists_item(gaps, item) }
  }

  require every gap in gaps {
    amount(gap.item) == 0 or any slot in slots { slot == gap.item }
  }

  claim item_sum(slots, amount) == gaps.sum(gap => amount(gap.item))

  decreases gaps.size

  if gaps.last() is some(last) {
    rest = gaps[..gaps.size - 1]
    if slots.find_where(slot => slot == last.item) is some(at) {
      sum_by_gaps(slots.with_item_at(at, none), rest, amount)
    } else {
      sum_by_gaps(slots, rest, amount)
    }
  }
}

// If only the gaps' amounts change, and those start at nothing, then the sum gains their new ones.
proof fn item_sum_moves(slots: [Text?], gaps: [Gap], was: fn(Text) -> Int, now: fn(Text) -> Int) {
  require has_no_repeats(slots), has_each_item_once(gaps)
  require every slot in slots {
    if slot is some(item) { now(item) == was(item) or lists_item(gaps, item) }
  }

  require every gap in gaps { was(gap.item) == 0 }
  require every gap in gaps {
    now(gap.item) == 0 or any slot in slots { slot == gap.item }
  }

  claim item_sum(slots, now) - item_sum(slots, was) == gaps.sum(gap => now(gap.item))

  sum_by_gaps(slots, gaps, item => now(item) - was(item))
}

proof fn points_by_item(
  metric: Metric,
  query: Str,
  ranking: Ranking,
  judgments: Judgments,
  count: Int,
) {
  require metric is not :reciprocal_rank(_), has_no_repeats(ranking)
  require 0 <= count <= scored_part(metric, ranking).size

  spec grades = grades_for(metric, query, ranking, judgments)

  claim points_for(metric, grades[..count], 0, judgments.relevant_from)
    == item_sum(ranking[..count], item => earned_by(item, metric, query, ranking, judgments))

  if count > 0 {
    points_by_item(metric, query, ranking, judgments, count - 1)
    prove if ranking[count - 1] is some(item) { position_of(item, metric, ranking) == count - 1 }
  }
}

// New judgments add to a sum what its gaps now earn.
proof fn sum_moves(
  gaps: [Gap],
  version: Version,
  metric: Metric,
  query: Str,
  ranking: Ranking,
  earlier: Judgments,
  later: Judgments,
) {
  require metric is not :reciprocal_rank(_), later.includes(earlier)
  require hold_stakes(gaps, version, metric, query, ranking, earlier)
  require every gap in gaps { grade_for(earlier, query, gap.item) is none }

  claim judged_points(metric, query, ranking, later)
      - judged_points(metric, query, ranking, earlier)
    == gaps.sum(gap => earned_by(gap.item, metric, query, ranking, later))

  slots = scored_part(metric, ranking)
  points_by_item(metric, query, ranking, earlier, slots.size)
  points_by_item(metric, query, ranking, later, slots.size)
  item_sum_moves(
    slots,
    gaps,
    item => earned_by(item, metric, query, ranking, earlier),
    item => earned_by(item, metric, query, ranking, later),
  )
}

// They add to reciprocal rank the largest stake of the gaps that are now relevant.
proof fn reciprocal_moves(
  gaps: [Gap],
  version: Version,
  metric: Metric,
  query: Str,
  ranking: Ranking,
  earlier: Judgments,
  later: Judgments,
) {
  require metric is :reciprocal_rank(_), later.includes(earlier)
  require hold_stakes(gaps, version, metric, query, ranking, earlier)

  spec rise =
    judged_points(metric, query, ranking, later) - judged_points(metric, query, ranking, earlier)

  claim is_largest_stake(rise, gaps, version, query, later)

  fewer = grades_for(metric, query, ranking, earlier)
  more = grades_for(metric, query, ranking, later)
  grades_stay(metric, query, ranking, earlier, later)
  higher_grades_score_higher(metric, fewer, 0, more, 0, later.relevant_from)
  prove every gap in gaps {
    if later.call_relevant(query, gap.item) { gap.share(version) <= rise }
  } by {
    relevant_item_wins_its_stake(gap.item, metric, query, ranking, earlier, later)
  }

  if rise > 0 and more.find_where(grade => (grade else 0) >= later.relevant_from) is some(at) {
    if ranking[at] is some(item) {
      rise_is_from_a_new_grade(metric, fewer, more, at, later.relevant_from)
      prove stake_of_item(item, metric, query, ranking, earlier) == rise
    }
  }
}

proof fn relevant_item_wins_its_stake(
  item: Str,
  metric: Metric,
  query: Str,
  ranking: Ranking,
  earlier: Judgments,
  later: Judgments,
) {
  require metric is :reciprocal_rank(_), later.call_relevant(query, item)

  spec now = judged_points(metric, query, ranking, later)

  claim stake_of_item(item, metric, query, ranking, earlier)
    <= max(now - judged_points(metric, query, ranking, earlier), 0)

  if position_of(item, metric, ranking) is some(at) { prove now >= full_weight / (at + 1) }
}

proof fn grades_stay(
  metric: Metric,
  query: Str,
  ranking: Ranking,
  earlier: Judgments,
  later: Judgments,
) {
  require later.includes(earlier)

  spec fewer = grades_for(metric, query, ranking, earlier)
  spec more = grades_for(metric, query, ranking, later)

  claim every item: Text {
    grade_for(earlier, query, item) is none
      or grade_for(later, query, item) == grade_for(earlier, query, item)
  }

  claim fewer.size == more.size and every at, grade in fewer { grade is none or grade == more[at] }
}

proof fn rise_is_from_a_new_grade(
  metric: Metric,
  fewer: [Grade?],
  more: [Grade?],
  at: Int,
  from: Int,
) {
  require metric is :reciprocal_rank(_), from >= 1
  require fewer.size == more.size, every i, grade in fewer { grade is none or grade == more[i] }
  require more.find_where(grade => (grade else 0) >= from) == at
  require points_for(metric, more, 0, from) != points_for(metric, fewer, 0, from)

  claim fewer[at] is none
}

proof fn sum_by_earlier_gaps(now: [Gap], was: [Gap], amount: fn(Text) -> Int) {
  require has_each_item_once(now), has_each_item_once(was)
  require every gap in now { amount(gap.item) == 0 or lists_item(was, gap.item) }
  require every gap in was { amount(gap.item) == 0 or lists_item(now, gap.item) }

  claim now.sum(gap => amount(gap.item)) == was.sum(gap => amount(gap.item))

  sum_by_gaps(now.map(gap => some(gap.item)), was, amount)
}

// After new judgments, an end of a sum's change can still be added up over the earlier gaps.
proof fn sum_end_moves(
  was: [Gap],
  now: [Gap],
  version: Version,
  metric: Metric,
  query: Str,
  own: Ranking,
  rival: Ranking,
  earlier: Judgments,
  later: Judgments,
) {
  require metric is not :reciprocal_rank(_), later.includes(earlier)
  require are_gaps_of(was, version, metric, query, own, rival, earlier)
  require are_gaps_of(now, version, metric, query, own, rival, later)

  claim judged_lead(metric, query, own, rival, later) + lead_for(metric, now, version)
    == judged_lead(metric, query, own, rival, earlier)
      + was.sum(gap => best_for(gap.item, metric, query, own, rival, later))

  sum_moves(was, version, metric, query, own, earlier, later)
  sum_moves(was, version.rival(), metric, query, rival, earlier, later)
  lead_moves(was, now, version, metric, query, own, rival, earlier, later)
}

proof fn lead_moves(
  was: [Gap],
  now: [Gap],
  version: Version,
  metric: Metric,
  query: Str,
  own: Ranking,
  rival: Ranking,
  earlier: Judgments,
  later: Judgments,
) {
  require metric is not :reciprocal_rank(_), later.includes(earlier)
  require are_gaps_of(was, version, metric, query, own, rival, earlier)
  require are_gaps_of(now, version, metric, query, own, rival, later)

  claim lead_for(metric, now, version)
    == was.sum(gap => excess_of(gap.item, metric, query, own, rival, later))

  grades_stay(metric, query, own, earlier, later)
  sum_by_earlier_gaps(now, was, item => excess_of(item, metric, query, own, rival, later))
}

proof fn no_grade_beats_the_excess(
  item: Str,
  metric: Metric,
  query: Str,
  own: Ranking,
  rival: Ranking,
  earlier: Judgments,
  later: Judgments,
) {
  require metric is not :reciprocal_rank(_), later.top_grade == earlier.top_grade
  require grade_for(earlier, query, item) is none

  claim best_for(item, metric, query, own, rival, later)
    <= excess_of(item, metric, query, own, rival, earlier)

  grade = grade_for(later, query, item) else 0
  own_weight = if position_of(item, metric, own) is some(at) { discount_for(at) } else { 0 }
  rival_weight = if position_of(item, metric, rival) is some(at) { discount_for(at) } else { 0 }
  extreme_grades_gain_most(grade, later.top_grade, own_weight, rival_weight)
}

proof fn extreme_grades_gain_most(grade: Int, top: Int, own: Int, rival: Int) {
  require 0 <= grade <= top

  claim grade * own - grade * rival <= max(top * own - top * rival, 0)
}

// Whatever reciprocal rank gains is no longer at stake.
proof fn stake_shrinks(
  item: Str,
  metric: Metric,
  query: Str,
  ranking: Ranking,
  earlier: Judgments,
  later: Judgments,
) {
  require metric is :reciprocal_rank(_), later.includes(earlier)

  spec rise =
    judged_points(metric, query, ranking, later) - judged_points(metric, query, ranking, earlier)

  claim if rise >= 0 and grade_for(later, query, item) is none {
    stake_of_item(item, metric, query, ranking, later)
      == max(stake_of_item(item, metric, query, ranking, earlier) - rise, 0)
  }

  grades_stay(metric, query, ranking, earlier, later)
}

// The best that a version could do against its rival never improves.
proof fn one_end_narrows(
  was: [Gap],
  now: [Gap],
  version: Version,
  metric: Metric,
  query: Str,
  own: Ranking,
  rival: Ranking,
  earlier: Judgments,
  later: Judgments,
) {
  require later.includes(earlier)
  require are_gaps_of(was, version, metric, query, own, rival, earlier)
  require are_gaps_of(now, version, metric, query, own, rival, later)

  claim judged_lead(metric, query, own, rival, later) + lead_for(metric, now, version)
    <= judged_lead(metric, query, own, rival, earlier) + lead_for(metric, was, version)

  if metric is :reciprocal_rank(_) {
    reciprocal_moves(was, version, metric, query, own, earlier, later)
    reciprocal_moves(was, version.rival(), metric, query, rival, earlier, later)
    moved = judged_lead(metric, query, own, rival, later)
      - judged_lead(metric, query, own, rival, earlier)
    prove every gap in now { moved + gap.excess(version) <= largest_excess(was, version) } by {
      stake_shrinks(gap.item, metric, query, own, earlier, later)
      stake_shrinks(gap.item, metric, query, rival, earlier, later)
      prove excess_of(gap.item, metric, query, own, rival, earlier) <= largest_excess(was, version)
    }
  } else {
    sum_end_moves(was, now, version, metric, query, own, rival, earlier, later)
    prove every gap in was {
      best_for(gap.item, metric, query, own, rival, later) <= gap.excess(version)
    } by {
      no_grade_beats_the_excess(gap.item, metric, query, own, rival, earlier, later)
    }
  }
}

proof fn one_change_narrows(
  was: QueryComparison,
  now: QueryComparison,
  metric: Metric,
  baseline: Ranking,
  candidate: Ranking,
  earlier: Judgments,
  later: Judgments,
) {
  require later.includes(earlier), now.query == was.query
  require was.is_for(metric, baseline, candidate, earlier),
    now.is_for(metric, baseline, candidate, later)

  claim now.change.points.is_within(was.change.points)

  one_end_narrows(
    was.gaps, now.gaps, :baseline, metric, was.query, baseline, candidate, earlier, later,
  )
  one_end_narrows(
    was.gaps, now.gaps, :candidate, metric, was.query, candidate, baseline, earlier, later,
  )
}

// Every unjudged item could be irrelevant, so a change includes what that would give.
proof fn changes_cover(rows: [QueryComparison]) {
  spec changes = rows.map(row => row.change.points)

  claim every row in rows { row.change.covers(row.baseline, row.candidate) }
  claim changes.sum(range => range.low) <= judged_total(rows) <= changes.sum(range => range.high)
  claim changes.sum(range => range.in_one)
    == rows.map(row => row.baseline.points).sum(range => range.in_one)

  if rows.size > 0 { changes_cover(rows[..rows.size - 1]) }
}

proof fn one_end_is_reached(
  was: QueryComparison,
  now: QueryComparison,
  version: Version,
  metric: Metric,
  baseline: Ranking,
  candidate: Ranking,
  earlier: Judgments,
  later: Judgments,
) {
  require later.includes(earlier), later.favor(version, was), now.query == was.query
  require was.is_for(metric, baseline, candidate, earlier),
    now.is_for(metric, baseline, candidate, later)

  claim was.change.ends_at(version, now.baseline, now.candidate)

  match version {
    :baseline => favoring_wins_the_lead(was, version, baseline, candidate, earlier, later)
    :candidate => favoring_wins_the_lead(was, version, candidate, baseline, earlier, later)
  }
}

proof fn favoring_wins_the_lead(
  row: QueryComparison,
  version: Version,
  own: Ranking,
  rival: Ranking,
  earlier: Judgments,
  later: Judgments,
) {
  require later.includes(earlier), later.favor(version, row)
  require are_gaps_of(row.gaps, version, row.metric, row.query, own, rival, earlier)

  spec metric = row.metric
  spec query = row.query

  claim judged_lead(metric, query, own, rival, later)
    == judged_lead(metric, query, own, rival, earlier) + lead_for(metric, row.gaps, version)

  if metric is :reciprocal_rank(_) {
    reciprocal_moves(row.gaps, version, metric, query, own, earlier, later)
    reciprocal_moves(row.gaps, version.rival(), metric, query, rival, earlier, later)
  } else {
    sum_moves(row.gaps, version, metric, query, own, earlier, later)
    sum_moves(row.gaps, version.rival(), metric, query, rival, earlier, later)
    sum_same(
      row.gaps,
      gap => earned_by(gap.item, metric, query, own, later)
        - earned_by(gap.item, metric, query, rival, later),
      gap => gap.excess(version),
    )
  }
}

// If every query is at an end of its change, then so is the mean.
proof fn sums_reach(was: [QueryComparison], now: [QueryComparison], version: Version) {
  require was.size == now.size

  spec changes = was.map(row => row.change.points)

  claim if every at, row in was {
    row.change.ends_at(version, now[at].baseline, now[at].candidate)
  } {
    judged_total(now) == match version {
      :baseline => changes.sum(range => range.low)
      :candidate => changes.sum(range => range.high)
    }
  }

  if now.size > 0 {
    sums_reach(was[..was.size - 1], now[..now.size - 1], version)
  }
}

proof fn a_highest_item_narrows(gaps: [Gap]) {
  claim all_cancel(gaps) or any gap in gaps {
    least_narrowing(gaps, gap, :baseline) + least_narrowing(gaps, gap, :candidate) > 0
  }
}

proof fn same_results_cancel(
  row: QueryComparison,
  metric: Metric,
  baseline: Ranking,
  candidate: Ranking,
  judgments: Judgments,
) {
  require row.is_for(metric, baseline, candidate, judgments)

  claim if baseline == candidate { row.change.points.low == 0 and row.change.points.high == 0 }
}
