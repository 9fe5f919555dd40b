// Terms that only the lemmas use. You don't need them to know what the code or a law claims.
part of relevance

// ## For scores and gaps

// Whether no rank has a higher grade in `a` than in `b`, once the unjudged ones are filled in.
spec fn is_no_higher(a: [Grade?], a_fill: Int, b: [Grade?], b_fill: Int) -> Bool {
  a.size == b.size and every at in 0..a.size { (a[at] else a_fill) <= (b[at] else b_fill) }
}

// What an item adds to `judged_points`, for the two metrics that are sums.
spec fn earned_by(
  item: Str,
  metric: Metric,
  query: Str,
  ranking: Ranking,
  judgments: Judgments,
) -> Int {
  at = position_of(item, metric, ranking) else return 0
  grade = grade_for(judgments, query, item) else return 0
  if metric is :discounted_gain(_) { return grade * discount_for(at) }
  if grade >= judgments.relevant_from { 1 } else { 0 }
}

spec fn Judgments.call_relevant(self, query: Str, item: Str) -> Bool {
  (grade_for(self, query, item) else 0) >= @relevant_from
}

// Whether these points are this version's largest stake in the gaps that are now relevant.
spec fn is_largest_stake(
  points: Int,
  gaps: [Gap],
  version: Version,
  query: Str,
  judgments: Judgments,
) -> Bool {
  points >= 0
    and (every gap in gaps {
      if judgments.call_relevant(query, gap.item) { gap.share(version) <= points }
    })
    and (points == 0 or any gap in gaps {
      judgments.call_relevant(query, gap.item) and gap.share(version) == points
    })
}

// Whether these are a query's gaps, given this version's own ranking and its rival's.
spec fn are_gaps_of(
  gaps: [Gap],
  version: Version,
  metric: Metric,
  query: Str,
  own: Ranking,
  rival: Ranking,
  judgments: Judgments,
) -> Bool {
  opaque

  hold_stakes(gaps, version, metric, query, own, judgments)
    and hold_stakes(gaps, version.rival(), metric, query, rival, judgments)
}

// ## For changes

// How far a version is ahead of its rival, if every unjudged item is irrelevant.
spec fn judged_lead(
  metric: Metric,
  query: Str,
  own: Ranking,
  rival: Ranking,
  judgments: Judgments,
) -> Int {
  judged_points(metric, query, own, judgments) - judged_points(metric, query, rival, judgments)
}

// The same for the candidate, over all of these queries.
spec fn judged_total(rows: [QueryComparison]) -> Int {
  rows.map(row => row.candidate.points).sum(range => range.low)
    - rows.map(row => row.baseline.points).sum(range => range.low)
}

// How much larger an item's stake is in a version than in its rival, if at all.
spec fn excess_of(
  item: Str,
  metric: Metric,
  query: Str,
  own: Ranking,
  rival: Ranking,
  judgments: Judgments,
) -> Int {
  max(
    stake_of_item(item, metric, query, own, judgments)
      - stake_of_item(item, metric, query, rival, judgments),
    0,
  )
}

// The most that an item could still add to a version's sum beyond its rival's.
spec fn best_for(
  item: Str,
  metric: Metric,
  query: Str,
  own: Ranking,
  rival: Ranking,
  judgments: Judgments,
) -> Int {
  earned_by(item, metric, query, own, judgments)
    - earned_by(item, metric, query, rival, judgments)
    + excess_of(item, metric, query, own, rival, judgments)
}

// ## For signs

// An item's grade if it's judged and scored, and otherwise 0.
spec fn scored_grade(
  item: Str,
  metric: Metric,
  query: Str,
  ranking: Ranking,
  judgments: Judgments,
) -> Int {
  if position_of(item, metric, ranking) is none {
    0
  } else {
    grade_for(judgments, query, item) else 0
  }
}

// A judged item's part of a change's allowance.
spec fn judged_rounding(
  item: Str,
  metric: Metric,
  query: Str,
  own: Ranking,
  rival: Ranking,
  judgments: Judgments,
) -> Int {
  scored_grade(item, metric, query, own, judgments)
    + scored_grade(item, metric, query, rival, judgments)
    - 2 * unmoved_grade(item, metric, query, own, rival, judgments)
}

// An unjudged item's part, at the end that favors `own`.
spec fn open_rounding(
  item: Str,
  metric: Metric,
  query: Str,
  own: Ranking,
  rival: Ranking,
  judgments: Judgments,
) -> Int {
  stake_rounding(
    stake_of_item(item, metric, query, own, judgments),
    stake_of_item(item, metric, query, rival, judgments),
    judgments.top_grade,
  )
}

// Whether the gaps are unjudged, and include each scored item of the ranking that is.
spec fn list_the_unjudged(
  gaps: [Gap],
  metric: Metric,
  query: Str,
  ranking: Ranking,
  judgments: Judgments,
) -> Bool {
  has_no_repeats(ranking)
    and has_each_item_once(gaps)
    and (every gap in gaps { grade_for(judgments, query, gap.item) is none })
    and every slot in scored_part(metric, ranking) {
      if slot is some(item) and grade_for(judgments, query, item) is none { lists_item(gaps, item) }
    }
}

// ## For a sign's agreement with a verdict

// How far a high bound and its allowance are above the low bound and its allowance.
spec fn room_in(metric: Metric, grades: [Grade?], judgments: Judgments) -> Int {
  points_for(metric, grades, judgments.top_grade, judgments.relevant_from)
    + rounding_for(metric, grades, judgments.top_grade)
    - points_for(metric, grades, 0, judgments.relevant_from)
    - rounding_for(metric, grades, 0)
}

// An item's part of that room.
spec fn room_of(
  item: Str,
  metric: Metric,
  query: Str,
  ranking: Ranking,
  judgments: Judgments,
) -> Int {
  with_rounding(stake_of_item(item, metric, query, ranking, judgments), metric, judgments.top_grade)
}

// A stake, with what it would add to its version's allowance for rounding.
spec fn with_rounding(stake: Int, metric: Metric, top_grade: Int) -> Int {
  if stake > 0 and metric is :discounted_gain(_) { stake + top_grade } else { stake }
}
