// The missing judgments that would settle a change's sign.
part of relevance

// Suggests at most `count` items that would help to settle the change's sign, or none if it's
// known. The first is the one that could narrow the change most.
pub fn Comparison.grade_for_sign(self, count: Size) -> List<Suggestion> {
  if @change.sign() is not :unknown { return [] }
  gaps_by_query = @queries.map(row => (row.query[..], row.metric.change_gaps(row.gaps)))
  suggest(gaps_by_query.map(((query, gaps)) => (query, gaps[..])), count, @baseline)
}

// The same, to settle just this query's sign.
pub fn QueryComparison.grade_for_sign(self, count: Size) -> List<Suggestion> {
  if @change.sign() is not :unknown { return [] }
  gaps = @metric.change_gaps(@gaps)
  suggest([(@query[..], gaps[..])], count, @baseline)
}

// Takes a query's merged gaps, and returns those that could narrow its change, with the most points
// that each could take off it.
fn Metric.change_gaps(self, gaps: [Gap]) -> List<Gap> {
  proved require every gap in gaps { gap.has_small_stakes() }

  impacts = match self {
    // Any grade settles an item's part of a sum, and leaves the other parts as they were.
    :precision(_) | :discounted_gain(_) =>
      gaps.map(gap => gap.lead(:baseline) + gap.lead(:candidate))
    :reciprocal_rank(_) => reciprocal_impacts(gaps)
  }

  var kept = List<Gap>()
  for at, gap in gaps {
    if impacts[at] > 0 {
      kept.push(Gap { item: gap.item, rank: gap.rank, points: impacts[at] })
    }
  }

  kept
}

// For reciprocal rank, a relevant item hides those below it, so one that didn't move can matter.
fn reciprocal_impacts(gaps: [Gap]) -> List<Int> {
  proved require every gap in gaps { gap.has_small_stakes() }

  claim result.size == gaps.size

  low = narrowings(gaps, :baseline)
  high = narrowings(gaps, :candidate)
  List.filled_by(gaps.size, at => {
    max(low[at].if_irrelevant + high[at].if_irrelevant, low[at].if_relevant + high[at].if_relevant)
  })
}

// The points by which an item's grade would move one end of a change inward.
data Narrowing { if_irrelevant: Int, if_relevant: Int }

// Returns that for each gap, at the end where this version does best.
fn narrowings(gaps: [Gap], version: Version) -> List<Narrowing> {
  proved require every gap in gaps { gap.has_small_stakes() }

  claim result.size == gaps.size and every at, gap in gaps {
    0 <= result[at].if_irrelevant <= max_item_points
      and -max_item_points
        <= result[at].if_relevant
        <= max_item_points - gap.stake(version) + gap.rival_stake(version)
  }

  var most = 0, second = 0
  for gap in gaps {
    invariant 0 <= second <= most <= max_item_points

    second = max(second, min(most, gap.lead(version)))
    most = max(most, gap.lead(version))
  }

  leads = leads_if_relevant(gaps, version)
  List.filled_by(gaps.size, at => Narrowing {
    if_irrelevant: max(gaps[at].lead(version) - second, 0),
    if_relevant: most - leads[at],
  })
}

// For each gap, the most that this version could gain on its rival once that item is relevant,
// which may be less than nothing. That takes at most one more relevant item, and two sweeps of the
// rival's ranking find the best without trying every pair.
fn leads_if_relevant(gaps: [Gap], version: Version) -> List<Int> {
  proved require every gap in gaps { gap.has_small_stakes() }

  claim result.size == gaps.size and every at, gap in gaps {
    gap.stake(version) - gap.rival_stake(version) <= result[at] <= max_item_points
  }

  var order =
    List.filled_by(gaps.size, at => (at, gaps[at].stake(version), gaps[at].rival_stake(version)))
  order.sort_by_int(((_, _, rival_stake)) => rival_stake)
  var leads = gaps.map(gap => gap.stake(version) - gap.rival_stake(version))

  // An item that the rival ranks lower adds nothing more to the rival's score.
  var best_stake = 0
  for (at, stake, rival_stake) in order {
    invariant best_stake <= max_item_points and every lead in leads { lead <= max_item_points }

    best_stake = max(best_stake, stake)
    leads[at] = best_stake - rival_stake
  }

  // One that the rival ranks higher only helps if it sets both scores.
  var best_lead = -full_weight
  for (at, stake, rival_stake) in reverse order {
    invariant best_lead <= max_item_points and every lead in leads { lead <= max_item_points }

    best_lead = max(best_lead, stake - rival_stake)
    leads[at] = max(leads[at], best_lead)
  }

  leads
}
