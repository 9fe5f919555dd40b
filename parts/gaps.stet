// The unjudged items that keep a query's scores open. Changes and suggestions are both worked out
// from these.
part of relevance

// An unjudged item that would add this many points to one version's score, if it got the top grade.
type Stake { item: Text, rank: Int, points: Int }
  claim 0 < @points <= max_item_points

// An unjudged item that has a stake in either of two versions, with the points of each stake. Its
// rank is the higher of those where it has one.
type Gap { item: Text, rank: Int, baseline_points: Int, candidate_points: Int }
  claim 0 <= @baseline_points <= max_item_points and 0 <= @candidate_points <= max_item_points
  claim @baseline_points > 0 or @candidate_points > 0

// What this item alone would add to one version's score, if it got the top grade.
fn Gap.stake(self, version: Version) -> Int {
  match version {
    :baseline => @baseline_points
    :candidate => @candidate_points
  }
}

fn Gap.rival_stake(self, version: Version) -> Int {
  match version {
    :baseline => @candidate_points
    :candidate => @baseline_points
  }
}

// How much more it would add to this version's score than to the other's, if any.
fn Gap.lead(self, version: Version) -> Int { max(@stake(version) - @rival_stake(version), 0) }

// Returns one version's stakes for a query, best rank first.
fn find_stakes(
  ranking: Ranking,
  grades: [Grade?],
  score: Bounds,
  metric: Metric,
  top_grade: Grade,
) -> List<Stake> {
  require grades.size <= ranking.size

  claim result.size <= grades.count(grade => grade != 0)
  claim every stake in result {
    1 <= stake.rank <= grades.size
      and ranking[stake.rank - 1] == stake.item
      and grades[stake.rank - 1] is none
      and stake.points == stake_at_position(metric, stake.rank - 1, score.points.low, top_grade)
  }

  claim if has_no_repeats(ranking) { has_each_item_once(result) }
  claim every at, grade in grades {
    if grade is none and ranking[at] is some(item) {
      stake_at_position(metric, at, score.points.low, top_grade) == 0 or lists_item(result, item)
    }
  }

  var stakes = List<Stake>()
  for at, grade in grades {
    invariant every stake in stakes {
      1 <= stake.rank <= at and ranking[stake.rank - 1] == stake.item
    }

    if grade is none and ranking[at] is some(item) {
      points = metric.points_at_stake(at, score, top_grade)
      if points > 0 { stakes.push(Stake { item, rank: at + 1, points }) }
    }
  }

  stakes
}

// The most that grading the unjudged item at this position could narrow a query's bounds.
fn Metric.points_at_stake(self, at: Size, score: Bounds, top_grade: Grade) -> Int {
  claim result == stake_at_position(self, at, score.points.low, top_grade)

  match self {
    :precision(_) => 1
    // If it's relevant, the low bound rises to its rank. Below a relevant item, it can't matter.
    :reciprocal_rank(_) => Int(max(reciprocal(at) - score.points.low, 0))
    :discounted_gain(_) => top_grade * discount(at)
  }
}

// An item that has a stake in both versions becomes one gap, since one grade settles both.
fn merge_stakes(baseline: [Stake], candidate: [Stake]) -> List<Gap> {
  claim result.size <= baseline.size + candidate.size
  claim result.is_empty() == (baseline.is_empty() and candidate.is_empty())
  claim every gap in result {
    lists_at_rank(baseline, gap.item, gap.rank) or lists_at_rank(candidate, gap.item, gap.rank)
  }

  claim if has_each_item_once(baseline) and has_each_item_once(candidate) {
    are_merged(result, baseline, candidate)
  }

  var positions = Map<Str, Int>()
  for at, stake in baseline {
    invariant every item, position in positions {
      0 <= position < baseline.size and baseline[position].item == item
    }

    invariant every earlier in 0..at { positions.has(baseline[earlier].item) }

    positions[stake.item] = at
  }

  var gaps = baseline.map(stake => {
    Gap { item: stake.item, rank: stake.rank, baseline_points: stake.points, candidate_points: 0 }
  })

  for done, stake in candidate {
    invariant if has_each_item_once(baseline) and has_each_item_once(candidate) {
      are_merged(gaps, baseline, candidate[..done])
    }

    if positions.get(stake.item) is some(at) {
      gaps[at].candidate_points = stake.points
      gaps[at].rank = min(gaps[at].rank, stake.rank)
    } else {
      gaps.push(Gap {
        item: stake.item,
        rank: stake.rank,
        baseline_points: 0,
        candidate_points: stake.points,
      })
    }
  }

  gaps
}
