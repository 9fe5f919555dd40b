// Laws about the ends of a change.
part of relevance

// Rule 7. More judgments never widen a change, for a query or for the mean.
fn judging_narrows_the_change(
  baseline: Results,
  candidate: Results,
  earlier: Judgments,
  later: Judgments,
  metric: Metric,
) -> (Comparison, Comparison) {
  proved require later.includes(earlier)

  claim if succeeds {
    (was, now) = result
    now.change.points.is_within(was.change.points)
      and now.queries.size == was.queries.size
      and every at, row in now.queries {
        row.change.points.is_within(was.queries[at].change.points)
      }
  }

  // If `later` grades every item, then the low bounds are the true scores. So this says that their
  // difference is within the earlier ends.
  claim if succeeds {
    (was, now) = result
    was.change.covers(now.baseline, now.candidate)
      and now.queries.size == was.queries.size
      and every at, row in now.queries {
        was.queries[at].change.covers(row.baseline, row.candidate)
      }
  }

  was = compare(baseline, candidate, earlier, metric)
  now = compare(baseline, candidate, later, metric)
  prove every at in 0..now.queries.size {
    now.queries[at].change.points.is_within(was.queries[at].change.points)
  } by {
    row = was.queries[at]
    one_change_narrows(
      row,
      now.queries[at],
      metric,
      baseline.rankings.value_at(at),
      candidate.rankings[row.query],
      earlier,
      later,
    )
  }

  proof sums_narrow(
    was.queries.map(row => row.change.points),
    now.queries.map(row => row.change.points),
  )
  proof changes_cover(now.queries)
  (was, now)
}

// Rule 8. A change is no wider than it has to be. Grading in a version's favor reaches that
// version's end.
fn favoring_reaches_an_end(
  baseline: Results,
  candidate: Results,
  earlier: Judgments,
  later: Judgments,
  metric: Metric,
  version: Version,
) -> (Comparison, Comparison) {
  proved require later.includes(earlier)

  claim if succeeds {
    (was, now) = result
    now.queries.size == was.queries.size and every at, row in was.queries {
      if later.favor(version, row) {
        row.change.ends_at(version, now.queries[at].baseline, now.queries[at].candidate)
      }
    }
  }

  claim if succeeds {
    (was, now) = result
    if every row in was.queries { later.favor(version, row) } {
      was.change.ends_at(version, now.baseline, now.candidate)
    }
  }

  was = compare(baseline, candidate, earlier, metric)
  now = compare(baseline, candidate, later, metric)
  prove every at, row in was.queries {
    if later.favor(version, row) {
      row.change.ends_at(version, now.queries[at].baseline, now.queries[at].candidate)
    }
  } by {
    one_end_is_reached(
      row,
      now.queries[at],
      version,
      metric,
      baseline.rankings.value_at(at),
      candidate.rankings[row.query],
      earlier,
      later,
    )
  }

  proof sums_reach(was.queries, now.queries, version)
  (was, now)
}
