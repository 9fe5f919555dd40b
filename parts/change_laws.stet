// Rules about the change over several calls. Like those in laws.stet, they're only here to be
// proved.
part of relevance

// More judgments never widen a change, for a query or for the mean.
fn judging_narrows_the_change(
  baseline: Results,
  candidate: Results,
  earlier: Judgments,
  later: Judgments,
  metric: Metric,
) -> (Comparison, Comparison) {
  proved require later.includes(earlier)

  claim if succeeds {
    (was, now) = result
    now.change.points.is_within(was.change.points)
      and now.queries.size == was.queries.size
      and every at, row in now.queries {
        row.change.points.is_within(was.queries[at].change.points)
      }
  }

  // If `later` grades every item, then the low bounds are the true scores. So this says that their
  // difference is within the earlier ends.
  claim if succeeds {
    (was, now) = result
    was.change.covers(now.baseline, now.candidate)
      and now.queries.size == was.queries.size
      and every at, row in now.queries {
        was.queries[at].change.covers(row.baseline, row.candidate)
      }
  }

  was = compare(baseline, candidate, earlier, metric)
  now = compare(baseline, candidate, later, metric)
  prove every at in 0..now.queries.size {
    now.queries[at].change.points.is_within(was.queries[at].change.points)
  } by {
    row = was.queries[at]
    one_change_narrows(
      row,
      now.queries[at],
      metric,
      baseline.rankings.value_at(at),
      candidate.rankings[row.query],
      earlier,
      later,
    )
  }

  proof sums_narrow(
    was.queries.map(row => row.change.points),
    now.queries.map(row => row.change.points),
  )
  proof changes_cover(now.queries)
  (was, now)
}

// A change is no wider than it has to be. Grading in a version's favor reaches that version's end.
fn favoring_reaches_an_end(
  baseline: Results,
  candidate: Results,
  earlier: Judgments,
  later: Judgments,
  metric: Metric,
  version: Version,
) -> (Comparison, Comparison) {
  proved require later.includes(earlier)

  claim if succeeds {
    (was, now) = result
    now.queries.size == was.queries.size and every at, row in was.queries {
      if later.favor(version, row) {
        row.change.ends_at(version, now.queries[at].baseline, now.queries[at].candidate)
      }
    }
  }

  claim if succeeds {
    (was, now) = result
    if every row in was.queries { later.favor(version, row) } {
      was.change.ends_at(version, now.baseline, now.candidate)
    }
  }

  was = compare(baseline, candidate, earlier, metric)
  now = compare(baseline, candidate, later, metric)
  prove every at, row in was.queries {
    if later.favor(version, row) {
      row.change.ends_at(version, now.queries[at].baseline, now.queries[at].candidate)
    }
  } by {
    one_end_is_reached(
      row,
      now.queries[at],
      version,
      metric,
      baseline.rankings.value_at(at),
      candidate.rankings[row.query],
      earlier,
      later,
    )
  }

  proof sums_reach(was.queries, now.queries, version)
  (was, now)
}

// Once a sign is known, no further judgments alter it, for a query or for the mean.
fn signs_stand(
  baseline: Results,
  candidate: Results,
  earlier: Judgments,
  later: Judgments,
  metric: Metric,
) -> (Comparison, Comparison) {
  proved require later.includes(earlier)
  proved require baseline.have_distinct_discounts(metric), candidate.have_distinct_discounts(metric)

  claim if succeeds {
    (was, now) = result
    was.change.sign() is :unknown or now.change.sign() == was.change.sign()
  }

  claim if succeeds {
    (was, now) = result
    now.queries.size == was.queries.size and every at, row in was.queries {
      row.change.sign() is :unknown or now.queries[at].change.sign() == row.change.sign()
    }
  }

  was = compare(baseline, candidate, earlier, metric)
  now = compare(baseline, candidate, later, metric)
  prove every at in 0..now.queries.size {
    now.queries[at].change.points.is_surely_within(was.queries[at].change.points)
      and now.queries[at].change.points.has_close_allowances()
  } by {
    row = was.queries[at]
    one_sign_stands(
      row,
      now.queries[at],
      metric,
      baseline.rankings.value_at(at),
      candidate.rankings[row.query],
      earlier,
      later,
    )
    allowances_are_close(
      now.queries[at],
      metric,
      baseline.rankings.value_at(at),
      candidate.rankings[row.query],
      later,
    )
  }

  proof sums_stay_close(now.queries.map(row => row.change.points))
  proof sums_narrow(
    was.queries.map(row => row.change.points),
    now.queries.map(row => row.change.points),
  )
  (was, now)
}

fn signs_agree_with_verdicts(
  baseline: Results,
  candidate: Results,
  judgments: Judgments,
  metric: Metric,
) -> Comparison {
  claim if succeeds {
    result.change.sign().agrees_with(result.verdict, metric)
      and every row in result.queries { row.change.sign().agrees_with(row.verdict, metric) }
  }

  comparison = compare(baseline, candidate, judgments, metric)
  prove every at, row in comparison.queries {
    row.change.points.refines(row.baseline.points, row.candidate.points, metric)
  } by {
    one_change_refines(
      row,
      metric,
      baseline.rankings.value_at(at),
      candidate.rankings[row.query],
      judgments,
    )
  }

  proof sums_refine(
    comparison.queries.map(row => row.change.points),
    comparison.queries.map(row => row.baseline.points),
    comparison.queries.map(row => row.candidate.points),
    metric,
  )
  comparison
}

// A query whose results are the same in both versions has no change, and nobody is asked about it.
fn unchanged_queries_are_left_alone(
  baseline: Results,
  candidate: Results,
  judgments: Judgments,
  metric: Metric,
  count: Size,
) -> (List<Suggestion>, Comparison) {
  claim if succeeds {
    every next in result.0 {
      judgments.grade(next.query, next.item) is none
        and baseline.rankings.get(next.query) != candidate.rankings.get(next.query)
    }
  }

  claim if succeeds {
    every row in result.1.queries {
      if baseline.rankings.get(row.query) == candidate.rankings.get(row.query) {
        row.change.sign() is :zero and row.change.is_exact()
      }
    }
  }

  comparison = compare(baseline, candidate, judgments, metric)
  prove every at, row in comparison.queries {
    if baseline.rankings.get(row.query) == candidate.rankings.get(row.query) {
      row.change.sign() is :zero and row.change.is_exact()
    }
  } by {
    same_results_cancel(
      row,
      metric,
      baseline.rankings.value_at(at),
      candidate.rankings[row.query],
      judgments,
    )
  }

  (comparison.grade_for_sign(count), comparison)
}

// Grading what's suggested ends in a known sign, whatever grades the items get, and takes no more
// rounds than there are unjudged results.
fn grading_settles_the_sign(
  baseline: Results,
  candidate: Results,
  take judgments: Judgments,
  answers: Judgments,
  metric: Metric,
  rounds: Size,
) -> Comparison {
  proved require answers.top_grade == judgments.top_grade
  proved require rounds >= baseline.unjudged_count(judgments) + candidate.unjudged_count(judgments)

  claim succeeds
    == (not baseline.rankings.is_empty()
      and baseline.has_queries_of(candidate)
      and candidate.has_queries_of(baseline))
  claim if succeeds { result.change.sign() is not :unknown }

  for round in 0..rounds + 1 {
    invariant round + baseline.unjudged_count(judgments) + candidate.unjudged_count(judgments)
      <= rounds

    comparison = compare(baseline, candidate, judgments, metric)
    next = comparison.grade_for_sign(1).first() else return comparison

    spec earlier = judgments
    prove earlier.grade(next.query, next.item) is none
    prove baseline.has_item(next.query, next.item) or candidate.has_item(next.query, next.item)
    judgments.add(next.query, next.item, answers.grade(next.query, next.item) else 0)
    proof fewer_unjudged(baseline.rankings.entry_list(), earlier, judgments, next.query, next.item)
    proof fewer_unjudged(candidate.rankings.entry_list(), earlier, judgments, next.query, next.item)
  }

  // The invariant shows that the rounds can't run out.
  never
}
