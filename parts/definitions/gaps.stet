// What the claims mean by stakes and gaps.
part of relevance

// ## What's at stake in a ranking

// The points that an unjudged item at this position would add to a query's low bound, if it got the
// top grade. This checks `Metric.points_at_stake`.
spec fn stake_at_position(metric: Metric, at: Int, low_points: Int, top_grade: Int) -> Int {
  match metric {
    :precision(_) => 1
    :reciprocal_rank(_) => if at < 0 { 0 } else { max(full_weight / (at + 1) - low_points, 0) }
    :discounted_gain(_) => top_grade * discount_for(at)
  }
}

// The same for an item, wherever it is. That's nothing if it's judged, or isn't scored.
spec fn stake_of_item(
  item: Str,
  metric: Metric,
  query: Str,
  ranking: Ranking,
  judgments: Judgments,
) -> Int {
  claim result >= 0

  at = position_of(item, metric, ranking) else return 0
  if grade_for(judgments, query, item) is not none { return 0 }
  stake_at_position(
    metric,
    at,
    judged_points(metric, query, ranking, judgments),
    judgments.top_grade,
  )
}

spec fn position_of(item: Str, metric: Metric, ranking: Ranking) -> Int? {
  opaque

  claim if result is some(at) {
    0 <= at < scored_part(metric, ranking).size and ranking[at] == item
  } else {
    every at in 0..scored_part(metric, ranking).size { ranking[at] != item }
  }

  scored_part(metric, ranking).find_where(slot => slot == item)
}

spec fn scored_part(metric: Metric, ranking: Ranking) -> [Text?] {
  ranking[..min(ranking.size, metric.depth())]
}

// A query's points if every unjudged item is irrelevant. Once all are judged, that's its score.
spec fn judged_points(metric: Metric, query: Str, ranking: Ranking, judgments: Judgments) -> Int {
  opaque

  points_for(metric, grades_for(metric, query, ranking, judgments), 0, judgments.relevant_from)
}

// Whether an item is unjudged, is scored at this rank, and would raise the query's score if it got
// the top grade.
spec fn is_worth_grading(
  item: Str,
  rank: Int,
  metric: Metric,
  query: Str,
  ranking: Ranking,
  judgments: Judgments,
) -> Bool {
  grades = grades_for(metric, query, ranking, judgments)
  low = points_for(metric, grades, 0, judgments.relevant_from)
  1 <= rank <= grades.size
    and ranking[rank - 1] == item
    and judgments.grade(query, item) is none
    and stake_at_position(metric, rank - 1, low, judgments.top_grade) > 0
}

// ## One version's stakes

// Whether these are all of the stakes in one version's ranking, and no more.
spec fn are_stakes_of(
  stakes: [Stake],
  metric: Metric,
  query: Str,
  ranking: Ranking,
  judgments: Judgments,
) -> Bool {
  opaque

  has_no_repeats(ranking)
    and has_each_item_once(stakes)
    and (every stake in stakes {
      stake.points == stake_of_item(stake.item, metric, query, ranking, judgments)
    })
    and every item: Text {
      stake_of_item(item, metric, query, ranking, judgments) == 0 or lists_item(stakes, item)
    }
}

spec fn has_each_item_once<T: Unjudged>(all: [T]) -> Bool {
  every j in 0..all.size {
    every i in 0..j { all[i].impact().item != all[j].impact().item }
  }
}

spec fn lists_item<T: Unjudged>(all: [T], item: Str) -> Bool {
  any one in all { one.impact().item == item }
}

// Whether one of them is this item, at this rank.
spec fn lists_at_rank<T: Unjudged>(all: [T], item: Str, rank: Int) -> Bool {
  any one in all { one.impact().item == item and one.impact().rank == rank }
}

// Whether one query's list has this item, at this rank.
spec fn is_among<T: Unjudged>(by_query: [(Str, [T])], query: Str, item: Str, rank: Int) -> Bool {
  any entry in by_query { entry.0 == query and lists_at_rank(entry.1, item, rank) }
}

// ## Two versions' gaps

spec fn Version.rival(self) -> Version {
  if self is :baseline { :candidate } else { :baseline }
}

// This mirrors `Gap.stake`, to check the code that calls it or `Gap.rival_stake`.
spec fn Gap.share(self, version: Version) -> Int {
  if version is :baseline { @baseline_points } else { @candidate_points }
}

// This mirrors `Gap.lead`, in the same way.
spec fn Gap.excess(self, version: Version) -> Int {
  max(@share(version) - @share(version.rival()), 0)
}

spec fn largest_share(gaps: [Gap], version: Version) -> Int {
  claim result >= 0 and every gap in gaps { gap.share(version) <= result }
  claim result == 0 or any gap in gaps { gap.share(version) == result }

  last = gaps.last() else return 0
  max(largest_share(gaps[..gaps.size - 1], version), last.share(version))
}

spec fn largest_excess(gaps: [Gap], version: Version) -> Int {
  claim result >= 0 and every gap in gaps { gap.excess(version) <= result }
  claim result == 0 or any gap in gaps { gap.excess(version) == result }

  last = gaps.last() else return 0
  max(largest_excess(gaps[..gaps.size - 1], version), last.excess(version))
}

// Whether every gap is worth the same to both versions.
spec fn all_cancel(gaps: [Gap]) -> Bool {
  every gap in gaps { gap.share(:baseline) == gap.share(:candidate) }
}

// Whether the gaps have the baseline's stakes and then the candidate's others, with their points.
spec fn are_merged(gaps: [Gap], baseline: [Stake], candidate: [Stake]) -> Bool {
  gaps.size >= baseline.size
    and has_each_item_once(gaps)
    and (every at, stake in baseline {
      gaps[at].item == stake.item and gaps[at].baseline_points == stake.points
    })
    and (every at in baseline.size..gaps.size { gaps[at].baseline_points == 0 })
    and (every gap in gaps { gap.candidate_points == 0 or lists_item(candidate, gap.item) })
    and every stake in candidate {
      any gap in gaps {
        gap.item == stake.item and gap.candidate_points == stake.points
      }
    }
}

// Whether the gaps have all that's at stake in this version's ranking, and no more.
spec fn hold_stakes(
  gaps: [Gap],
  version: Version,
  metric: Metric,
  query: Str,
  ranking: Ranking,
  judgments: Judgments,
) -> Bool {
  opaque

  has_no_repeats(ranking)
    and has_each_item_once(gaps)
    and (every gap in gaps {
      gap.share(version) == stake_of_item(gap.item, metric, query, ranking, judgments)
    })
    and every item: Text {
      stake_of_item(item, metric, query, ranking, judgments) == 0 or lists_item(gaps, item)
    }
}
