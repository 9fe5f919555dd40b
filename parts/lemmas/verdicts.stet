// Why `signs_agree_with_verdicts` holds: a change lies within what the two versions' bounds allow.
// The lemmas for `verdicts_stand` are in scores.stet.
part of relevance

proof fn one_change_refines(
  row: QueryComparison,
  metric: Metric,
  baseline: Ranking,
  candidate: Ranking,
  judgments: Judgments,
) {
  require row.is_for(metric, baseline, candidate, judgments)

  claim row.change.points.refines(row.baseline.points, row.candidate.points, metric)

  lead_fits_the_room(row.gaps, :baseline, metric, row.query, baseline, candidate, judgments)
  lead_fits_the_room(row.gaps, :candidate, metric, row.query, candidate, baseline, judgments)
}

// A version can't gain more on its rival than its own bounds leave room for.
proof fn lead_fits_the_room(
  gaps: [Gap],
  version: Version,
  metric: Metric,
  query: Str,
  own: Ranking,
  rival: Ranking,
  judgments: Judgments,
) {
  require are_gaps_of(gaps, version, metric, query, own, rival, judgments)

  spec grades = grades_for(metric, query, own, judgments)
  spec top = judgments.top_grade

  claim lead_for(metric, gaps, version) + lead_rounding_for(metric, gaps, version, top)
    <= room_in(metric, grades, judgments)

  if metric is :reciprocal_rank(_) {
    prove every gap in gaps { gap.share(version) <= room_in(metric, grades, judgments) } by {
      stake_fits_the_room(gap.item, metric, query, own, judgments)
    }
  } else {
    slots = scored_part(metric, own)
    room_by_item(metric, query, own, judgments, slots.size)
    sum_by_gaps(slots, gaps, item => room_of(item, metric, query, own, judgments))
    leads_fit_the_stakes(gaps, version, metric, query, own, rival, judgments)
  }
}

// For reciprocal rank, a lead is at most one stake, and each stake fits.
proof fn stake_fits_the_room(
  item: Str,
  metric: Metric,
  query: Str,
  ranking: Ranking,
  judgments: Judgments,
) {
  require metric is :reciprocal_rank(_)

  spec grades = grades_for(metric, query, ranking, judgments)

  claim stake_of_item(item, metric, query, ranking, judgments)
    <= max(room_in(metric, grades, judgments), 0)

  if position_of(item, metric, ranking) is some(at) and grade_for(judgments, query, item) is none {
    prove points_for(metric, grades, judgments.top_grade, judgments.relevant_from)
      >= full_weight / (at + 1)
  }
}

// For a sum, a lead is at most all of the version's stakes.
proof fn leads_fit_the_stakes(
  gaps: [Gap],
  version: Version,
  metric: Metric,
  query: Str,
  own: Ranking,
  rival: Ranking,
  judgments: Judgments,
) {
  require metric is not :reciprocal_rank(_)
  require every gap in gaps {
    gap.share(version) == stake_of_item(gap.item, metric, query, own, judgments)
      and gap.share(version.rival()) == stake_of_item(gap.item, metric, query, rival, judgments)
  }

  claim lead_for(metric, gaps, version)
      + lead_rounding_for(metric, gaps, version, judgments.top_grade)
    <= gaps.sum(gap => room_of(gap.item, metric, query, own, judgments))

  if gaps.last() is some(last) {
    leads_fit_the_stakes(gaps[..gaps.size - 1], version, metric, query, own, rival, judgments)
  }
}

// Those stakes add up to the room.
proof fn room_by_item(
  metric: Metric,
  query: Str,
  ranking: Ranking,
  judgments: Judgments,
  count: Int,
) {
  require metric is not :reciprocal_rank(_), has_no_repeats(ranking)
  require 0 <= count <= scored_part(metric, ranking).size

  claim room_in(metric, grades_for(metric, query, ranking, judgments)[..count], judgments)
    == item_sum(ranking[..count], item => room_of(item, metric, query, ranking, judgments))

  if count > 0 {
    room_by_item(metric, query, ranking, judgments, count - 1)
    prove if ranking[count - 1] is some(item) { position_of(item, metric, ranking) == count - 1 }
  }
}

// If each query's change refines its bounds, then the mean's does.
proof fn sums_refine(
  changes: [PointRange],
  baselines: [PointRange],
  candidates: [PointRange],
  metric: Metric,
) {
  require changes.size == baselines.size, changes.size == candidates.size
  require every at, change in changes { change.refines(baselines[at], candidates[at], metric) }

  spec low_rounding = changes.sum(range => range.low_rounding)
  spec high_rounding = changes.sum(range => range.high_rounding)
  spec gain_rounding =
    candidates.sum(range => range.low_rounding) + baselines.sum(range => range.high_rounding)
  spec loss_rounding =
    baselines.sum(range => range.low_rounding) + candidates.sum(range => range.high_rounding)

  claim changes.sum(range => range.low) - low_rounding
    >= candidates.sum(range => range.low) - baselines.sum(range => range.high) - gain_rounding
  claim changes.sum(range => range.high) + high_rounding
    <= candidates.sum(range => range.high) - baselines.sum(range => range.low) + loss_rounding
  claim metric is :discounted_gain(_)
    or (low_rounding == gain_rounding and high_rounding == loss_rounding)

  last = changes.size - 1
  if last >= 0 {
    sums_refine(changes[..last], baselines[..last], candidates[..last], metric)
  }
}
