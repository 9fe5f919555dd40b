// The missing judgments that matter most.
part of relevance

// An unjudged item that's worth grading for a query.
pub data Suggestion {
  // A query may be as long as a document, so its suggestions in a list share one copy of it. This
  // prints, and can be passed, as a Text does. To compare it with one, use `query.value`.
  query: Frozen<Text>,
  item: Text,
  // Where it was returned, counting from 1. If it matters to both versions, this is the higher
  // rank.
  rank: Int,
  // The most that its grade could narrow the bounds that it was suggested for.
  impact: F64,
}

// An unjudged item whose grade could narrow a query's bounds, by up to this many points.
type Gap {
  item: Text,
  rank: Int,
  points: Int,
  // Once two versions' gaps are merged, this many of the points are the candidate's.
  candidate_points: Int = 0,
}
  claim @points > 0
  claim 0 <= @candidate_points <= @points

// What this item alone would add to one version's score, if it got the top grade.
fn Gap.stake(self, version: Version) -> Int {
  match version {
    :baseline => @points - @candidate_points
    :candidate => @candidate_points
  }
}

fn Gap.rival_stake(self, version: Version) -> Int { @points - @stake(version) }

// How much more it would add to this version's score than to the other's, if any.
fn Gap.lead(self, version: Version) -> Int { max(@stake(version) - @rival_stake(version), 0) }

// Suggests at most `count` items, starting with the one that could narrow the mean's bounds most.
pub fn Evaluation.grade_next(self, count: Size) -> List<Suggestion> {
  claim result.size <= count
  claim if count > 0 and not @mean.is_exact() { not result.is_empty() }
  claim every next in result {
    any row in @queries {
      row.query == next.query and has_gap(row.gaps, next.item, next.rank)
    }
  }

  suggest(@queries.map(row => (row.query[..], row.gaps[..])), count, @mean)
}

// Suggests at most `count` items that would help to settle the comparison, or none if it's settled.
// The first is the one that could narrow the two means' bounds most, taken together.
pub fn Comparison.grade_next(self, count: Size) -> List<Suggestion> {
  claim result.size <= count
  claim result.is_empty() == (count == 0 or @verdict is not :undecided)
  claim every next in result {
    any row in @queries {
      row.query == next.query and has_gap(row.gaps, next.item, next.rank)
    }
  }

  if @verdict is not :undecided { return [] }
  suggest(@queries.map(row => (row.query[..], row.gaps[..])), count, @baseline)
}

// The same, to settle just this query.
pub fn QueryComparison.grade_next(self, count: Size) -> List<Suggestion> {
  claim result.size <= count
  claim result.is_empty() == (count == 0 or @verdict is not :undecided)
  claim every next in result {
    next.query == @query and has_gap(@gaps, next.item, next.rank)
  }

  if @verdict is not :undecided { return [] }
  suggest([(@query[..], @gaps[..])], count, @baseline)
}

fn find_gaps(
  ranking: Ranking,
  grades: [Grade?],
  score: Bounds,
  metric: Metric,
  top_grade: Grade,
) -> List<Gap> {
  require grades.size <= ranking.size

  claim every gap in result { gap.points <= max_item_points and gap.candidate_points == 0 }
  claim result.size <= grades.count(grade => grade != 0)
  claim every gap in result {
    1 <= gap.rank <= grades.size
      and ranking[gap.rank - 1] == gap.item
      and grades[gap.rank - 1] is none
      and gap.points == stake_for(metric, gap.rank - 1, score.low_points, top_grade)
  }

  claim if has_no_repeats(ranking) { has_each_item_once(result) }
  claim every at, grade in grades {
    if grade is none and ranking[at] is some(item) {
      stake_for(metric, at, score.low_points, top_grade) == 0 or lists_item(result, item)
    }
  }

  var gaps = List<Gap>()
  for at, grade in grades {
    invariant every gap in gaps { 1 <= gap.rank <= at and ranking[gap.rank - 1] == gap.item }

    if grade is none and ranking[at] is some(item) {
      points = metric.points_at_stake(at, score, top_grade)
      if points > 0 { gaps.push(Gap { item, rank: at + 1, points }) }
    }
  }

  gaps
}

// The most that grading the unjudged item at this position could narrow a query's bounds.
fn Metric.points_at_stake(self, at: Size, score: Bounds, top_grade: Grade) -> Int {
  claim result == stake_for(self, at, score.low_points, top_grade)

  match self {
    :precision(_) => 1
    // If it's relevant, the low bound rises to its rank. Below a relevant item, it can't matter.
    :reciprocal_rank(_) => Int(max(reciprocal(at) - score.low_points, 0))
    :discounted_gain(_) => top_grade * discount(at)
  }
}

// An item that both versions return becomes one gap, since one grade narrows both their bounds.
fn merge_gaps(baseline: [Gap], candidate: [Gap]) -> List<Gap> {
  proved require every gap in baseline + candidate {
    gap.points <= max_item_points and gap.candidate_points == 0
  }

  claim result.size <= baseline.size + candidate.size
  claim every gap in result { gap.has_small_stakes() }
  claim result.is_empty() == (baseline.is_empty() and candidate.is_empty())
  claim every gap in result {
    has_gap(baseline, gap.item, gap.rank) or has_gap(candidate, gap.item, gap.rank)
  }

  claim if has_each_item_once(baseline) and has_each_item_once(candidate) {
    are_merged(result, baseline, candidate)
  }

  var merged = copy baseline, positions = Map<Str, Int>()
  for at, gap in baseline {
    invariant every item, position in positions {
      0 <= position < baseline.size and baseline[position].item == item
    }

    invariant every earlier in 0..at { positions.has(baseline[earlier].item) }

    positions[gap.item] = at
  }

  for done, gap in candidate {
    invariant if has_each_item_once(baseline) and has_each_item_once(candidate) {
      are_merged(merged, baseline, candidate[..done])
    }

    if positions.get(gap.item) is some(at) {
      merged[at].points = baseline[at].points + gap.points
      merged[at].candidate_points = gap.points
      merged[at].rank = min(merged[at].rank, gap.rank)
    } else {
      merged.push(Gap { ..gap, candidate_points: gap.points })
    }
  }

  merged
}

spec fn is_among(gaps_by_query: [(Str, [Gap])], query: Str, item: Str, rank: Int) -> Bool {
  any entry in gaps_by_query { entry.0 == query and has_gap(entry.1, item, rank) }
}

// Picks the largest of several queries' gaps. A tie goes to the higher rank, which more people see,
// and then to the earlier query.
fn suggest(gaps_by_query: [(Str, [Gap])], count: Size, bounds: Bounds) -> List<Suggestion> {
  claim result.size == min(count, gaps_by_query.sum(entry => entry.1.size))
  claim if count > 0 and any entry in gaps_by_query { entry.1.size > 0 } { not result.is_empty() }
  claim every next in result { is_among(gaps_by_query, next.query, next.item, next.rank) }

  // Each gap goes with its query's position, since looking a query up by its text would read it.
  var all = List<(Int, read Gap)>()
  for at, (_, gaps) in gaps_by_query {
    invariant all.size == gaps_by_query[..at].sum(entry => entry.1.size)
    invariant every kept in all {
      0 <= kept.0 < at and has_gap(gaps_by_query[kept.0].1, kept.1.item, kept.1.rank)
    }

    for gap in gaps { all.push((at, gap)) }
  }

  all.sort_by(((_, gap)) => (-gap.points, gap.rank))

  // A query is copied when it's first listed, so a short list doesn't pay for the others.
  var copies = List<Frozen<Text>?>.filled(gaps_by_query.size, none)
  all.first_items(count).map(((at, gap)) => {
    invariant copies.size == gaps_by_query.size and every position, slot in copies {
      if slot is some(kept) { kept == gaps_by_query[position].0 }
    }

    query = copies[at] else Frozen.of(copy gaps_by_query[at].0)
    copies[at] = query
    Suggestion {
      query,
      item: gap.item,
      rank: gap.rank,
      impact: F64(gap.points) / F64(bounds.points_in_one),
    }
  })
}
