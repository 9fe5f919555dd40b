// Laws about what's suggested for grading.
part of relevance

// ## For a score or a verdict

// Rule 5. Nobody is asked to grade in vain. Each suggestion is unjudged, and if it then gets the
// top grade, the mean's low bound rises.
fn suggestions_move_the_mean(
  results: Results,
  earlier: Judgments,
  later: Judgments,
  metric: Metric,
  count: Size,
) -> (List<Suggestion>, Evaluation, Evaluation) {
  proved require later.includes(earlier)

  claim if succeeds {
    (suggestions, was, now) = result
    every next in suggestions {
      earlier.grade(next.query, next.item) is none
        and if later.has_top_grade(next.query, next.item) { now.mean.rose_from(was.mean) }
    }
  }

  (was, now) = judging_only_narrows(results, earlier, later, metric)
  prove every at, row in was.queries {
    every stake in row.stakes {
      if later.has_top_grade(row.query, stake.item) { now.queries[at].score.rose_from(row.score) }
    }
  } by {
    one_query_rises(
      row.score,
      now.queries[at].score,
      stake.item,
      stake.rank,
      metric,
      row.query,
      results.rankings.value_at(at),
      earlier,
      later,
    )
  }

  proof sums_rise(
    was.queries.map(row => row.score.points),
    now.queries.map(row => row.score.points),
  )
  (was.grade_next(count), was, now)
}

// The same for a comparison, where it's the low bound of at least one version that rises.
fn suggestions_move_a_comparison(
  baseline: Results,
  candidate: Results,
  earlier: Judgments,
  later: Judgments,
  metric: Metric,
  count: Size,
) -> (List<Suggestion>, Comparison, Comparison) {
  proved require later.includes(earlier)

  claim if succeeds {
    (suggestions, was, now) = result
    every next in suggestions {
      earlier.grade(next.query, next.item) is none
        and if later.has_top_grade(next.query, next.item) {
          now.baseline.rose_from(was.baseline) or now.candidate.rose_from(was.candidate)
        }
    }
  }

  // One query's suggestions move that query's bounds.
  claim if succeeds {
    (_, was, now) = result
    now.queries.size == was.queries.size and every at, row in was.queries {
      if row.grade_next(count) returns suggestions {
        every next in suggestions {
          earlier.grade(next.query, next.item) is none
            and if later.has_top_grade(next.query, next.item) { now.queries[at].rose_from(row) }
        }
      }
    }
  }

  (was, now) = verdicts_stand(baseline, candidate, earlier, later, metric)
  prove every at, row in was.queries {
    every gap in row.gaps {
      if later.has_top_grade(row.query, gap.item) { now.queries[at].rose_from(row) }
    }
  } by {
    one_query_rises(
      row.baseline,
      now.queries[at].baseline,
      gap.item,
      gap.rank,
      metric,
      row.query,
      baseline.rankings.value_at(at),
      earlier,
      later,
    )
    one_query_rises(
      row.candidate,
      now.queries[at].candidate,
      gap.item,
      gap.rank,
      metric,
      row.query,
      candidate.rankings[row.query],
      earlier,
      later,
    )
  }

  proof sums_rise(
    was.queries.map(row => row.baseline.points),
    now.queries.map(row => row.baseline.points),
  )
  proof sums_rise(
    was.queries.map(row => row.candidate.points),
    now.queries.map(row => row.candidate.points),
  )
  (was.grade_next(count), was, now)
}

// Rule 5. Grading what's suggested ends in a verdict, whatever grades the items get, and takes no
// more rounds than there are unjudged results.
fn grading_settles(
  baseline: Results,
  candidate: Results,
  take judgments: Judgments,
  answers: Judgments,
  metric: Metric,
  rounds: Size,
) -> Comparison {
  proved require answers.top_grade == judgments.top_grade
  proved require rounds >= baseline.unjudged_count(judgments) + candidate.unjudged_count(judgments)

  claim succeeds
    == (not baseline.rankings.is_empty()
      and baseline.has_queries_of(candidate)
      and candidate.has_queries_of(baseline))
  claim if succeeds { result.verdict is not :undecided }

  for round in 0..rounds + 1 {
    invariant round + baseline.unjudged_count(judgments) + candidate.unjudged_count(judgments)
      <= rounds

    comparison = compare(baseline, candidate, judgments, metric)
    next = comparison.grade_next(1).first() else return comparison

    spec earlier = judgments
    prove earlier.grade(next.query, next.item) is none
    prove baseline.has_item(next.query, next.item) or candidate.has_item(next.query, next.item)
    judgments.add(next.query, next.item, answers.grade(next.query, next.item) else 0)
    proof fewer_unjudged(baseline.rankings.entry_list(), earlier, judgments, next.query, next.item)
    proof fewer_unjudged(candidate.rankings.entry_list(), earlier, judgments, next.query, next.item)
  }

  // The invariant shows that the rounds can't run out.
  never
}

// ## For a sign

// Rule 9. A query whose results are the same in both versions has no change, and nobody is asked
// about it.
fn unchanged_queries_are_left_alone(
  baseline: Results,
  candidate: Results,
  judgments: Judgments,
  metric: Metric,
  count: Size,
) -> (List<Suggestion>, Comparison) {
  claim if succeeds {
    every next in result.0 {
      judgments.grade(next.query, next.item) is none
        and baseline.rankings.get(next.query) != candidate.rankings.get(next.query)
    }
  }

  claim if succeeds {
    every row in result.1.queries {
      if baseline.rankings.get(row.query) == candidate.rankings.get(row.query) {
        row.change.sign() is :zero and row.change.is_exact()
      }
    }
  }

  comparison = compare(baseline, candidate, judgments, metric)
  prove every at, row in comparison.queries {
    if baseline.rankings.get(row.query) == candidate.rankings.get(row.query) {
      row.change.sign() is :zero and row.change.is_exact()
    }
  } by {
    same_results_cancel(
      row,
      metric,
      baseline.rankings.value_at(at),
      candidate.rankings[row.query],
      judgments,
    )
  }

  (comparison.grade_for_sign(count), comparison)
}

// Rule 9. Grading what's suggested ends in a known sign, whatever grades the items get, and takes
// no more rounds than there are unjudged results.
fn grading_settles_the_sign(
  baseline: Results,
  candidate: Results,
  take judgments: Judgments,
  answers: Judgments,
  metric: Metric,
  rounds: Size,
) -> Comparison {
  proved require answers.top_grade == judgments.top_grade
  proved require rounds >= baseline.unjudged_count(judgments) + candidate.unjudged_count(judgments)

  claim succeeds
    == (not baseline.rankings.is_empty()
      and baseline.has_queries_of(candidate)
      and candidate.has_queries_of(baseline))
  claim if succeeds { result.change.sign() is not :unknown }

  for round in 0..rounds + 1 {
    invariant round + baseline.unjudged_count(judgments) + candidate.unjudged_count(judgments)
      <= rounds

    comparison = compare(baseline, candidate, judgments, metric)
    next = comparison.grade_for_sign(1).first() else return comparison

    spec earlier = judgments
    prove earlier.grade(next.query, next.item) is none
    prove baseline.has_item(next.query, next.item) or candidate.has_item(next.query, next.item)
    judgments.add(next.query, next.item, answers.grade(next.query, next.item) else 0)
    proof fewer_unjudged(baseline.rankings.entry_list(), earlier, judgments, next.query, next.item)
    proof fewer_unjudged(candidate.rankings.entry_list(), earlier, judgments, next.query, next.item)
  }

  // The invariant shows that the rounds can't run out.
  never
}
