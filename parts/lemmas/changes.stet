// Why the laws in parts/laws/changes.stet hold. Each end of a change is the best that one version
// could do against its rival, so a lemma about an end serves for both.
part of relevance

// ## For `judging_narrows_the_change`

proof fn one_change_narrows(
  was: QueryComparison,
  now: QueryComparison,
  metric: Metric,
  baseline: Ranking,
  candidate: Ranking,
  earlier: Judgments,
  later: Judgments,
) {
  require later.includes(earlier), now.query == was.query
  require was.is_for(metric, baseline, candidate, earlier),
    now.is_for(metric, baseline, candidate, later)

  claim now.change.points.is_within(was.change.points)

  one_end_narrows(
    was.gaps, now.gaps, :baseline, metric, was.query, baseline, candidate, earlier, later,
  )
  one_end_narrows(
    was.gaps, now.gaps, :candidate, metric, was.query, candidate, baseline, earlier, later,
  )
}

// The best that a version could do against its rival never improves.
proof fn one_end_narrows(
  was: [Gap],
  now: [Gap],
  version: Version,
  metric: Metric,
  query: Str,
  own: Ranking,
  rival: Ranking,
  earlier: Judgments,
  later: Judgments,
) {
  require later.includes(earlier)
  require are_gaps_of(was, version, metric, query, own, rival, earlier)
  require are_gaps_of(now, version, metric, query, own, rival, later)

  claim judged_lead(metric, query, own, rival, later) + lead_for(metric, now, version)
    <= judged_lead(metric, query, own, rival, earlier) + lead_for(metric, was, version)

  if metric is :reciprocal_rank(_) {
    reciprocal_moves(was, version, metric, query, own, earlier, later)
    reciprocal_moves(was, version.rival(), metric, query, rival, earlier, later)
    moved = judged_lead(metric, query, own, rival, later)
      - judged_lead(metric, query, own, rival, earlier)
    prove every gap in now { moved + gap.excess(version) <= largest_excess(was, version) } by {
      stake_shrinks(gap.item, metric, query, own, earlier, later)
      stake_shrinks(gap.item, metric, query, rival, earlier, later)
      prove excess_of(gap.item, metric, query, own, rival, earlier) <= largest_excess(was, version)
    }
  } else {
    sum_end_moves(was, now, version, metric, query, own, rival, earlier, later)
    prove every gap in was {
      best_for(gap.item, metric, query, own, rival, later) <= gap.excess(version)
    } by {
      no_grade_beats_the_excess(gap.item, metric, query, own, rival, earlier, later)
    }
  }
}

// Whatever reciprocal rank gains is no longer at stake.
proof fn stake_shrinks(
  item: Str,
  metric: Metric,
  query: Str,
  ranking: Ranking,
  earlier: Judgments,
  later: Judgments,
) {
  require metric is :reciprocal_rank(_), later.includes(earlier)

  spec rise =
    judged_points(metric, query, ranking, later) - judged_points(metric, query, ranking, earlier)

  claim if rise >= 0 and grade_for(later, query, item) is none {
    stake_of_item(item, metric, query, ranking, later)
      == max(stake_of_item(item, metric, query, ranking, earlier) - rise, 0)
  }

  grades_stay(metric, query, ranking, earlier, later)
}

// After new judgments, an end of a sum's change can still be added up over the earlier gaps.
proof fn sum_end_moves(
  was: [Gap],
  now: [Gap],
  version: Version,
  metric: Metric,
  query: Str,
  own: Ranking,
  rival: Ranking,
  earlier: Judgments,
  later: Judgments,
) {
  require metric is not :reciprocal_rank(_), later.includes(earlier)
  require are_gaps_of(was, version, metric, query, own, rival, earlier)
  require are_gaps_of(now, version, metric, query, own, rival, later)

  claim judged_lead(metric, query, own, rival, later) + lead_for(metric, now, version)
    == judged_lead(metric, query, own, rival, earlier)
      + was.sum(gap => best_for(gap.item, metric, query, own, rival, later))

  sum_moves(was, version, metric, query, own, earlier, later)
  sum_moves(was, version.rival(), metric, query, rival, earlier, later)
  lead_moves(was, now, version, metric, query, own, rival, earlier, later)
}

// So can the lead that the unjudged items still give.
proof fn lead_moves(
  was: [Gap],
  now: [Gap],
  version: Version,
  metric: Metric,
  query: Str,
  own: Ranking,
  rival: Ranking,
  earlier: Judgments,
  later: Judgments,
) {
  require metric is not :reciprocal_rank(_), later.includes(earlier)
  require are_gaps_of(was, version, metric, query, own, rival, earlier)
  require are_gaps_of(now, version, metric, query, own, rival, later)

  claim lead_for(metric, now, version)
    == was.sum(gap => excess_of(gap.item, metric, query, own, rival, later))

  grades_stay(metric, query, own, earlier, later)
  sum_by_earlier_gaps(now, was, item => excess_of(item, metric, query, own, rival, later))
}

// Whatever grade an item gets, it gains a version no more on its rival than the end allowed for.
proof fn no_grade_beats_the_excess(
  item: Str,
  metric: Metric,
  query: Str,
  own: Ranking,
  rival: Ranking,
  earlier: Judgments,
  later: Judgments,
) {
  require metric is not :reciprocal_rank(_), later.top_grade == earlier.top_grade
  require grade_for(earlier, query, item) is none

  claim best_for(item, metric, query, own, rival, later)
    <= excess_of(item, metric, query, own, rival, earlier)

  grade = grade_for(later, query, item) else 0
  own_weight = if position_of(item, metric, own) is some(at) { discount_for(at) } else { 0 }
  rival_weight = if position_of(item, metric, rival) is some(at) { discount_for(at) } else { 0 }
  extreme_grades_gain_most(grade, later.top_grade, own_weight, rival_weight)
}

proof fn extreme_grades_gain_most(grade: Int, top: Int, own: Int, rival: Int) {
  require 0 <= grade <= top

  claim grade * own - grade * rival <= max(top * own - top * rival, 0)
}

// Every unjudged item could be irrelevant, so a change includes what that would give.
proof fn changes_cover(rows: [QueryComparison]) {
  spec changes = rows.map(row => row.change.points)

  claim every row in rows { row.change.covers(row.baseline, row.candidate) }
  claim changes.sum(range => range.low) <= judged_total(rows) <= changes.sum(range => range.high)
  claim changes.sum(range => range.in_one)
    == rows.map(row => row.baseline.points).sum(range => range.in_one)

  if rows.size > 0 { changes_cover(rows[..rows.size - 1]) }
}

// ## For `favoring_reaches_an_end`

proof fn one_end_is_reached(
  was: QueryComparison,
  now: QueryComparison,
  version: Version,
  metric: Metric,
  baseline: Ranking,
  candidate: Ranking,
  earlier: Judgments,
  later: Judgments,
) {
  require later.includes(earlier), later.favor(version, was), now.query == was.query
  require was.is_for(metric, baseline, candidate, earlier),
    now.is_for(metric, baseline, candidate, later)

  claim was.change.ends_at(version, now.baseline, now.candidate)

  match version {
    :baseline => favoring_wins_the_lead(was, version, baseline, candidate, earlier, later)
    :candidate => favoring_wins_the_lead(was, version, candidate, baseline, earlier, later)
  }
}

// Grading in a version's favor gains it the whole of its lead.
proof fn favoring_wins_the_lead(
  row: QueryComparison,
  version: Version,
  own: Ranking,
  rival: Ranking,
  earlier: Judgments,
  later: Judgments,
) {
  require later.includes(earlier), later.favor(version, row)
  require are_gaps_of(row.gaps, version, row.metric, row.query, own, rival, earlier)

  spec metric = row.metric
  spec query = row.query

  claim judged_lead(metric, query, own, rival, later)
    == judged_lead(metric, query, own, rival, earlier) + lead_for(metric, row.gaps, version)

  if metric is :reciprocal_rank(_) {
    reciprocal_moves(row.gaps, version, metric, query, own, earlier, later)
    reciprocal_moves(row.gaps, version.rival(), metric, query, rival, earlier, later)
  } else {
    sum_moves(row.gaps, version, metric, query, own, earlier, later)
    sum_moves(row.gaps, version.rival(), metric, query, rival, earlier, later)
    sum_same(
      row.gaps,
      gap => earned_by(gap.item, metric, query, own, later)
        - earned_by(gap.item, metric, query, rival, later),
      gap => gap.excess(version),
    )
  }
}

// If every query is at an end of its change, then so is the mean.
proof fn sums_reach(was: [QueryComparison], now: [QueryComparison], version: Version) {
  require was.size == now.size

  spec changes = was.map(row => row.change.points)

  claim if every at, row in was {
    row.change.ends_at(version, now[at].baseline, now[at].candidate)
  } {
    judged_total(now) == match version {
      :baseline => changes.sum(range => range.low)
      :candidate => changes.sum(range => range.high)
    }
  }

  if now.size > 0 {
    sums_reach(was[..was.size - 1], now[..now.size - 1], version)
  }
}
