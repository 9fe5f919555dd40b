// The missing judgments that would settle a change's sign.
part of relevance

// Suggests at most `count` items that would help to settle the change's sign, or none if it's
// known. The first is the one that could narrow the change most.
pub fn Comparison.grade_for_sign(self, count: Size) -> List<Suggestion> {
  claim result.size <= count
  claim result.is_empty() == (count == 0 or @change.sign() is not :unknown)
  claim if @change.could_be_rounding() { result.is_empty() }
  claim every next in result {
    any row in @queries {
      row.query == next.query
        and not row.change.is_exact()
        and lists_at_rank(row.gaps, next.item, next.rank)
    }
  }

  if @change.sign() is not :unknown { return [] }
  by_query = @queries.map(row => (row.query[..], row.metric.impacts_on_change(row.gaps)))
  suggest(by_query.map(((query, impacts)) => (query, impacts[..])), count, @change.points.in_one)
}

// The same, to settle just this query's sign.
pub fn QueryComparison.grade_for_sign(self, count: Size) -> List<Suggestion> {
  claim result.size <= count
  claim result.is_empty() == (count == 0 or @change.sign() is not :unknown)
  claim if @change.could_be_rounding() { result.is_empty() }
  claim every next in result {
    next.query == @query and lists_at_rank(@gaps, next.item, next.rank)
  }

  if @change.sign() is not :unknown { return [] }
  impacts = @metric.impacts_on_change(@gaps)
  suggest([(@query[..], impacts[..])], count, @change.points.in_one)
}

// Returns an impact for each of a query's gaps that could narrow its change.
fn Metric.impacts_on_change(self, gaps: [Gap]) -> List<Impact> {
  claim result.is_empty() == all_cancel(gaps)
  claim every impact in result { lists_at_rank(gaps, impact.item, impact.rank) }

  points = match self {
    // Any grade settles an item's part of a sum, and leaves the other parts as they were.
    :precision(_) | :discounted_gain(_) =>
      gaps.map(gap => gap.lead(:baseline) + gap.lead(:candidate))
    :reciprocal_rank(_) => reciprocal_impacts(gaps)
  }

  var impacts = List<Impact>()
  for at, gap in gaps {
    invariant impacts.is_empty() == every earlier in 0..at { points[earlier] <= 0 }

    if points[at] > 0 {
      impacts.push(Impact { item: gap.item, rank: gap.rank, points: points[at] })
    }
  }

  impacts
}

// For reciprocal rank, a relevant item hides those below it, so one that didn't move can matter.
fn reciprocal_impacts(gaps: [Gap]) -> List<Int> {
  claim result.size == gaps.size
  claim all_cancel(gaps) == every impact in result { impact <= 0 }

  low = narrowings(gaps, :baseline)
  high = narrowings(gaps, :candidate)

  // Even where several items tie for an end, one that's ranked highest narrows the change.
  proof a_highest_item_narrows(gaps)
  List.filled_by(gaps.size, at => {
    max(low[at].if_irrelevant + high[at].if_irrelevant, low[at].if_relevant + high[at].if_relevant)
  })
}

// The points by which an item's grade would move one end of a change inward.
data Narrowing { if_irrelevant: Int, if_relevant: Int }

// Returns that for each gap, at the end where this version does best.
fn narrowings(gaps: [Gap], version: Version) -> List<Narrowing> {
  claim result.size == gaps.size and every at, gap in gaps {
    0 <= result[at].if_irrelevant <= max_item_points
      and -max_item_points
        <= result[at].if_relevant
        <= max_item_points - gap.stake(version) + gap.rival_stake(version)
  }

  claim result.size == gaps.size and every at, gap in gaps {
    result[at].if_irrelevant <= gap.excess(version)
      and least_narrowing(gaps, gap, version)
        <= result[at].if_relevant
        <= largest_excess(gaps, version) - gap.share(version) + gap.share(version.rival())
  }

  var most = 0, second = 0
  for gap in gaps {
    invariant 0 <= second <= most <= max_item_points

    second = max(second, min(most, gap.lead(version)))
    most = max(most, gap.lead(version))
  }

  leads = leads_if_relevant(gaps, version)
  List.filled_by(gaps.size, at => Narrowing {
    if_irrelevant: max(gaps[at].lead(version) - second, 0),
    if_relevant: most - leads[at],
  })
}

// For each gap, the most that this version could gain on its rival once that item is relevant,
// which may be less than nothing. That takes at most one more relevant item, and two sweeps of the
// rival's ranking find the best without trying every pair.
fn leads_if_relevant(gaps: [Gap], version: Version) -> List<Int> {
  spec largest = largest_share(gaps, version)

  claim result.size == gaps.size and every at, gap in gaps {
    gap.stake(version) <= result[at] + gap.rival_stake(version) <= largest <= max_item_points
  }

  var order =
    List.filled_by(gaps.size, at => (at, gaps[at].stake(version), gaps[at].rival_stake(version)))
  order.sort_by_int(((_, _, rival_stake)) => rival_stake)
  var leads = gaps.map(gap => gap.stake(version) - gap.rival_stake(version))

  // An item that the rival ranks lower adds nothing more to the rival's score.
  var best_stake = 0
  for (at, stake, rival_stake) in order {
    invariant best_stake <= largest and leads.size == gaps.size

    best_stake = max(best_stake, stake)
    leads[at] = best_stake - rival_stake
  }

  // One that the rival ranks higher only helps if it sets both scores.
  var best_lead = -max_item_points
  for left, (at, stake, rival_stake) in reverse order {
    invariant every i in 0..left { best_lead + order[i].2 <= largest }

    best_lead = max(best_lead, stake - rival_stake)
    leads[at] = max(leads[at], best_lead)
  }

  leads
}
