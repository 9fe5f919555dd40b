// Why `signs_stand` holds. A change only narrows, so what's left to show is that the allowance for
// rounding never takes back a sign. Only discounted gain's allowance depends on the grades.
part of relevance

// ## Each end moves in by at least as much as its allowance changes

proof fn one_sign_stands(
  was: QueryComparison,
  now: QueryComparison,
  metric: Metric,
  baseline: Ranking,
  candidate: Ranking,
  earlier: Judgments,
  later: Judgments,
) {
  require later.includes(earlier), now.query == was.query
  require has_distinct_discounts(metric, baseline), has_distinct_discounts(metric, candidate)
  require was.is_for(metric, baseline, candidate, earlier),
    now.is_for(metric, baseline, candidate, later)

  claim now.change.points.is_surely_within(was.change.points)

  if metric is :discounted_gain(_) {
    (gaps, query) = (was.gaps, was.query)
    gaps_are_the_unjudged(gaps, :baseline, metric, query, baseline, candidate, earlier)
    gaps_are_the_unjudged(gaps, :candidate, metric, query, candidate, baseline, earlier)
    grade_total_moves(gaps, metric, query, baseline, earlier, later)
    grade_total_moves(gaps, metric, query, candidate, earlier, later)
    shared_rounding_moves(gaps, metric, query, baseline, candidate, earlier, later)
    judged_rounding_adds_up(gaps, metric, query, baseline, candidate, later)
    one_end_surely_narrows(
      gaps, now.gaps, :baseline, metric, query, baseline, candidate, earlier, later,
    )
    one_end_surely_narrows(
      gaps, now.gaps, :candidate, metric, query, candidate, baseline, earlier, later,
    )
  } else {
    // The other metrics' allowances never change.
    one_change_narrows(was, now, metric, baseline, candidate, earlier, later)
  }
}

// That for one end, with the change in its allowance added up over the earlier gaps.
proof fn one_end_surely_narrows(
  was: [Gap],
  now: [Gap],
  version: Version,
  metric: Metric,
  query: Str,
  own: Ranking,
  rival: Ranking,
  earlier: Judgments,
  later: Judgments,
) {
  require metric is :discounted_gain(_), later.includes(earlier)
  require has_distinct_discounts(metric, own), has_distinct_discounts(metric, rival)
  require are_gaps_of(was, version, metric, query, own, rival, earlier)
  require are_gaps_of(now, version, metric, query, own, rival, later)

  spec narrowing = judged_lead(metric, query, own, rival, earlier)
    + lead_for(metric, was, version)
    - judged_lead(metric, query, own, rival, later)
    - lead_for(metric, now, version)

  claim -narrowing
    <= was.sum(gap => judged_rounding(gap.item, metric, query, own, rival, later))
      + lead_rounding_for(metric, now, version, later.top_grade)
      - lead_rounding_for(metric, was, version, earlier.top_grade)
    <= narrowing

  sum_end_moves(was, now, version, metric, query, own, rival, earlier, later)
  lead_rounding_moves(was, now, version, metric, query, own, rival, earlier, later)
  grades_outweigh_their_rounding(was, version, metric, query, own, rival, earlier, later)
}

// The same, gap by gap.
proof fn grades_outweigh_their_rounding(
  gaps: [Gap],
  version: Version,
  metric: Metric,
  query: Str,
  own: Ranking,
  rival: Ranking,
  earlier: Judgments,
  later: Judgments,
) {
  require metric is :discounted_gain(_), later.top_grade == earlier.top_grade
  require has_distinct_discounts(metric, own), has_distinct_discounts(metric, rival)
  require every gap in gaps {
    gap.share(version) == stake_of_item(gap.item, metric, query, own, earlier)
      and gap.share(version.rival()) == stake_of_item(gap.item, metric, query, rival, earlier)
  }

  spec narrowing = lead_for(metric, gaps, version)
    - gaps.sum(gap => best_for(gap.item, metric, query, own, rival, later))

  claim -narrowing
    <= gaps.sum(gap => judged_rounding(gap.item, metric, query, own, rival, later))
      + gaps.sum(gap => open_rounding(gap.item, metric, query, own, rival, later))
      - lead_rounding_for(metric, gaps, version, earlier.top_grade)
    <= narrowing

  if gaps.last() is some(last) {
    grades_outweigh_their_rounding(
      gaps[..gaps.size - 1],
      version,
      metric,
      query,
      own,
      rival,
      earlier,
      later,
    )
    grade_outweighs_its_rounding(last.item, metric, query, own, rival, earlier, later)
  }
}

// A grade moves an end in by at least as much as it changes that end's allowance.
proof fn grade_outweighs_its_rounding(
  item: Str,
  metric: Metric,
  query: Str,
  own: Ranking,
  rival: Ranking,
  earlier: Judgments,
  later: Judgments,
) {
  require metric is :discounted_gain(_), later.top_grade == earlier.top_grade
  require has_distinct_discounts(metric, own), has_distinct_discounts(metric, rival)
  require grade_for(earlier, query, item) is none

  spec narrowing = excess_of(item, metric, query, own, rival, earlier)
    - best_for(item, metric, query, own, rival, later)

  claim -narrowing
    <= judged_rounding(item, metric, query, own, rival, later)
      + open_rounding(item, metric, query, own, rival, later)
      - open_rounding(item, metric, query, own, rival, earlier)
    <= narrowing

  grade = grade_for(later, query, item) else 0
  own_weight = if position_of(item, metric, own) is some(at) { discount_for(at) } else { 0 }
  rival_weight = if position_of(item, metric, rival) is some(at) { discount_for(at) } else { 0 }
  if position_of(item, metric, own) != position_of(item, metric, rival) {
    weights_outweigh(
      grade,
      later.top_grade,
      max(own_weight, rival_weight),
      min(own_weight, rival_weight),
    )
  }
}

proof fn weights_outweigh(grade: Int, top: Int, more: Int, less: Int) {
  require 0 <= grade <= top, top >= 1, less >= 0, more >= less + 2

  claim grade * more - grade * less >= 2 * grade
  claim (top * more - top * less) - (grade * more - grade * less) >= 2 * (top - grade)
  claim (top * less == 0) == (less == 0)
}

// ## The allowance changes only by what the earlier gaps now add to it

// For discounted gain, the gaps are unjudged, and include every scored item that is.
proof fn gaps_are_the_unjudged(
  gaps: [Gap],
  version: Version,
  metric: Metric,
  query: Str,
  own: Ranking,
  rival: Ranking,
  judgments: Judgments,
) {
  require metric is :discounted_gain(_),
    are_gaps_of(gaps, version, metric, query, own, rival, judgments)

  claim list_the_unjudged(gaps, metric, query, own, judgments)

  prove every slot in scored_part(metric, own) {
    if slot is some(item) and grade_for(judgments, query, item) is none {
      stake_of_item(item, metric, query, own, judgments) > 0
    }
  }
}

// A version's own allowance grows by the grades that its gaps now have.
proof fn grade_total_moves(
  gaps: [Gap],
  metric: Metric,
  query: Str,
  ranking: Ranking,
  earlier: Judgments,
  later: Judgments,
) {
  require later.includes(earlier), list_the_unjudged(gaps, metric, query, ranking, earlier)

  claim grade_total(grades_for(metric, query, ranking, later), 0)
      - grade_total(grades_for(metric, query, ranking, earlier), 0)
    == gaps.sum(gap => scored_grade(gap.item, metric, query, ranking, later))

  slots = scored_part(metric, ranking)
  grades_stay(metric, query, ranking, earlier, later)
  grade_total_by_item(metric, query, ranking, earlier)
  grade_total_by_item(metric, query, ranking, later)  // Both totals are over the same items.
  item_sum_moves(
    slots,
    gaps,
    item => scored_grade(item, metric, query, ranking, earlier),
    item => scored_grade(item, metric, query, ranking, later),
  )
}

proof fn grade_total_by_item(metric: Metric, query: Str, ranking: Ranking, judgments: Judgments) {
  require has_no_repeats(ranking)

  spec slots = scored_part(metric, ranking)

  claim grade_total(grades_for(metric, query, ranking, judgments), 0)
    == item_sum(slots, item => scored_grade(item, metric, query, ranking, judgments))

  grades_by_item(metric, query, ranking, judgments, slots.size)
}

proof fn grades_by_item(
  metric: Metric,
  query: Str,
  ranking: Ranking,
  judgments: Judgments,
  count: Int,
) {
  require has_no_repeats(ranking), 0 <= count <= scored_part(metric, ranking).size

  claim grade_total(grades_for(metric, query, ranking, judgments)[..count], 0)
    == item_sum(ranking[..count], item => scored_grade(item, metric, query, ranking, judgments))

  if count > 0 { grades_by_item(metric, query, ranking, judgments, count - 1) }
}

// The part that cancels out grows by the grades of those that didn't move.
proof fn shared_rounding_moves(
  gaps: [Gap],
  metric: Metric,
  query: Str,
  baseline: Ranking,
  candidate: Ranking,
  earlier: Judgments,
  later: Judgments,
) {
  require metric is :discounted_gain(_)
  require later.includes(earlier), list_the_unjudged(gaps, metric, query, baseline, earlier)

  claim shared_rounding_for(metric, query, baseline, candidate, later)
      - shared_rounding_for(metric, query, baseline, candidate, earlier)
    == gaps.sum(gap => unmoved_grade(gap.item, metric, query, baseline, candidate, later))

  item_sum_moves(
    scored_part(metric, baseline),
    gaps,
    item => unmoved_grade(item, metric, query, baseline, candidate, earlier),
    item => unmoved_grade(item, metric, query, baseline, candidate, later),
  )
}

// Together, those are the gaps' `judged_rounding`, whichever version is taken first.
proof fn judged_rounding_adds_up(
  gaps: [Gap],
  metric: Metric,
  query: Str,
  baseline: Ranking,
  candidate: Ranking,
  judgments: Judgments,
) {
  spec total = gaps.sum(gap => scored_grade(gap.item, metric, query, baseline, judgments))
    + gaps.sum(gap => scored_grade(gap.item, metric, query, candidate, judgments))
    - 2 * gaps.sum(gap => unmoved_grade(gap.item, metric, query, baseline, candidate, judgments))

  claim total
    == gaps.sum(gap => judged_rounding(gap.item, metric, query, baseline, candidate, judgments))
  claim total
    == gaps.sum(gap => judged_rounding(gap.item, metric, query, candidate, baseline, judgments))

  if gaps.size > 0 {
    judged_rounding_adds_up(gaps[..gaps.size - 1], metric, query, baseline, candidate, judgments)
  }
}

// The unjudged items' part can still be added up over the earlier gaps.
proof fn lead_rounding_moves(
  was: [Gap],
  now: [Gap],
  version: Version,
  metric: Metric,
  query: Str,
  own: Ranking,
  rival: Ranking,
  earlier: Judgments,
  later: Judgments,
) {
  require metric is :discounted_gain(_), later.includes(earlier)
  require are_gaps_of(was, version, metric, query, own, rival, earlier)
  require are_gaps_of(now, version, metric, query, own, rival, later)

  claim lead_rounding_for(metric, now, version, later.top_grade)
    == was.sum(gap => open_rounding(gap.item, metric, query, own, rival, later))

  grades_stay(metric, query, own, earlier, later)
  sum_by_earlier_gaps(now, was, item => open_rounding(item, metric, query, own, rival, later))
}

// ## The two ends' allowances stay close, so that a zero stays one

proof fn allowances_are_close(
  row: QueryComparison,
  metric: Metric,
  baseline: Ranking,
  candidate: Ranking,
  judgments: Judgments,
) {
  require has_distinct_discounts(metric, baseline), has_distinct_discounts(metric, candidate)
  require row.is_for(metric, baseline, candidate, judgments)

  claim row.change.points.has_close_allowances()

  lead_outweighs_its_rounding(
    row.gaps, :baseline, metric, row.query, baseline, candidate, judgments,
  )
  lead_outweighs_its_rounding(
    row.gaps, :candidate, metric, row.query, candidate, baseline, judgments,
  )
}

// The unjudged items add no more to an end's allowance than they move that end.
proof fn lead_outweighs_its_rounding(
  gaps: [Gap],
  version: Version,
  metric: Metric,
  query: Str,
  own: Ranking,
  rival: Ranking,
  judgments: Judgments,
) {
  require has_distinct_discounts(metric, own), has_distinct_discounts(metric, rival)
  require every gap in gaps {
    gap.share(version) == stake_of_item(gap.item, metric, query, own, judgments)
      and gap.share(version.rival()) == stake_of_item(gap.item, metric, query, rival, judgments)
  }

  claim 0
    <= lead_rounding_for(metric, gaps, version, judgments.top_grade)
    <= lead_for(metric, gaps, version)

  if metric is :discounted_gain(_) and gaps.last() is some(last) {
    rest = gaps[..gaps.size - 1]
    lead_outweighs_its_rounding(rest, version, metric, query, own, rival, judgments)
    excess_outweighs_its_rounding(last.item, metric, query, own, rival, judgments)
  }
}

proof fn excess_outweighs_its_rounding(
  item: Str,
  metric: Metric,
  query: Str,
  own: Ranking,
  rival: Ranking,
  judgments: Judgments,
) {
  require metric is :discounted_gain(_)
  require has_distinct_discounts(metric, own), has_distinct_discounts(metric, rival)

  claim 0
    <= open_rounding(item, metric, query, own, rival, judgments)
    <= excess_of(item, metric, query, own, rival, judgments)
}

// If each query's allowances are close, then so are the mean's.
proof fn sums_stay_close(all: [PointRange]) {
  require every range in all { range.has_close_allowances() }

  spec width = all.sum(range => range.high) - all.sum(range => range.low)

  claim -width
    <= all.sum(range => range.high_rounding) - all.sum(range => range.low_rounding)
    <= width

  if all.size > 0 { sums_stay_close(all[..all.size - 1]) }
}
