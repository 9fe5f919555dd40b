// Rules about several calls. Each function makes the real calls, and is only here to be proved.
part of relevance

// An unjudged item is never taken for an irrelevant one: where it could count, the score is open.
fn unjudged_items_leave_scores_open(
  results: Results,
  judgments: Judgments,
  metric: Metric,
) -> Evaluation {
  claim if succeeds {
    result.queries.size == results.rankings.size and every at, row in result.queries {
      ranking = results.rankings.value_at(at)
      every position in 0..ranking.size {
        if could_count(position, metric, row.query, ranking, judgments) { not row.score.is_exact() }
      }
    }
  }

  evaluation = evaluate(results, judgments, metric)
  prove every at, row in evaluation.queries {
    ranking = results.rankings.value_at(at)
    every position in 0..ranking.size {
      if could_count(position, metric, row.query, ranking, judgments) { not row.score.is_exact() }
    }
  } by {
    one_query_is_open(row.score, metric, row.query, results.rankings.value_at(at), judgments)
  }

  evaluation
}

// More judgments never widen the bounds of any metric, for a query or for the mean. If `later`
// grades every item, this says that the true score is within the earlier bounds.
fn judging_only_narrows(
  results: Results,
  earlier: Judgments,
  later: Judgments,
  metric: Metric,
) -> (Evaluation, Evaluation) {
  proved require later.includes(earlier)

  claim if succeeds {
    (was, now) = result
    now.mean.are_within(was.mean)
      and now.queries.size == was.queries.size
      and every at, row in now.queries { row.score.are_within(was.queries[at].score) }
  }

  // A score that was called exact never moves.
  claim if succeeds {
    (was, now) = result
    (not was.mean.is_exact() or now.mean == was.mean) and every at, row in was.queries {
      not row.score.is_exact() or now.queries.get(at)?.score == row.score
    }
  }

  was = evaluate(results, earlier, metric)
  now = evaluate(results, later, metric)
  prove every at in 0..now.queries.size {
    now.queries[at].score.are_within(was.queries[at].score)
  } by {
    one_query_narrows(
      was.queries[at].score,
      now.queries[at].score,
      metric,
      results.rankings.key_at(at),
      results.rankings.value_at(at),
      earlier,
      later,
    )
  }

  proof sums_narrow(
    was.queries.map(row => row.score.points),
    now.queries.map(row => row.score.points),
  )
  (was, now)
}

// Once a comparison is decided, no further judgments change its verdict, or a decided query's.
fn verdicts_stand(
  baseline: Results,
  candidate: Results,
  earlier: Judgments,
  later: Judgments,
  metric: Metric,
) -> (Comparison, Comparison) {
  proved require later.includes(earlier)

  claim if succeeds {
    result.0.verdict is :undecided or result.1.verdict == result.0.verdict
  }

  claim if succeeds {
    (was, now) = result
    now.queries.size == was.queries.size and every at, row in was.queries {
      row.verdict is :undecided or now.queries[at].verdict == row.verdict
    }
  }

  // A comparison's bounds only narrow, as an evaluation's do.
  claim if succeeds {
    (was, now) = result
    now.baseline.are_within(was.baseline)
      and now.candidate.are_within(was.candidate)
      and now.queries.size == was.queries.size
      and every at, row in now.queries {
        row.baseline.are_within(was.queries[at].baseline)
          and row.candidate.are_within(was.queries[at].candidate)
      }
  }

  was = compare(baseline, candidate, earlier, metric)
  now = compare(baseline, candidate, later, metric)
  prove every at in 0..now.queries.size {
    now.queries[at].baseline.are_within(was.queries[at].baseline)
      and now.queries[at].candidate.are_within(was.queries[at].candidate)
  } by {
    row = was.queries[at]
    one_query_narrows(
      row.baseline,
      now.queries[at].baseline,
      metric,
      row.query,
      baseline.rankings.value_at(at),
      earlier,
      later,
    )
    one_query_narrows(
      row.candidate,
      now.queries[at].candidate,
      metric,
      row.query,
      candidate.rankings[row.query],
      earlier,
      later,
    )
  }

  proof sums_narrow(
    was.queries.map(row => row.baseline.points),
    now.queries.map(row => row.baseline.points),
  )
  proof sums_narrow(
    was.queries.map(row => row.candidate.points),
    now.queries.map(row => row.candidate.points),
  )
  (was, now)
}

// Nobody is asked to grade in vain. Each suggestion is unjudged, and if it then gets the top grade,
// the mean's low bound rises.
fn suggestions_move_the_mean(
  results: Results,
  earlier: Judgments,
  later: Judgments,
  metric: Metric,
  count: Size,
) -> (List<Suggestion>, Evaluation, Evaluation) {
  proved require later.includes(earlier)

  claim if succeeds {
    (suggestions, was, now) = result
    every next in suggestions {
      earlier.grade(next.query, next.item) is none
        and if later.has_top_grade(next.query, next.item) { now.mean.rose_from(was.mean) }
    }
  }

  (was, now) = judging_only_narrows(results, earlier, later, metric)
  prove every at, row in was.queries {
    every stake in row.stakes {
      if later.has_top_grade(row.query, stake.item) { now.queries[at].score.rose_from(row.score) }
    }
  } by {
    one_query_rises(
      row.score,
      now.queries[at].score,
      stake.item,
      stake.rank,
      metric,
      row.query,
      results.rankings.value_at(at),
      earlier,
      later,
    )
  }

  proof sums_rise(
    was.queries.map(row => row.score.points),
    now.queries.map(row => row.score.points),
  )
  (was.grade_next(count), was, now)
}

// The same for a comparison, where it's the low bound of at least one version that rises.
fn suggestions_move_a_comparison(
  baseline: Results,
  candidate: Results,
  earlier: Judgments,
  later: Judgments,
  metric: Metric,
  count: Size,
) -> (List<Suggestion>, Comparison, Comparison) {
  proved require later.includes(earlier)

  claim if succeeds {
    (suggestions, was, now) = result
    every next in suggestions {
      earlier.grade(next.query, next.item) is none
        and if later.has_top_grade(next.query, next.item) {
          now.baseline.rose_from(was.baseline) or now.candidate.rose_from(was.candidate)
        }
    }
  }

  // One query's suggestions move that query's bounds.
  claim if succeeds {
    (_, was, now) = result
    now.queries.size == was.queries.size and every at, row in was.queries {
      if row.grade_next(count) returns suggestions {
        every next in suggestions {
          earlier.grade(next.query, next.item) is none
            and if later.has_top_grade(next.query, next.item) { now.queries[at].rose_from(row) }
        }
      }
    }
  }

  (was, now) = verdicts_stand(baseline, candidate, earlier, later, metric)
  prove every at, row in was.queries {
    every gap in row.gaps {
      if later.has_top_grade(row.query, gap.item) { now.queries[at].rose_from(row) }
    }
  } by {
    one_query_rises(
      row.baseline,
      now.queries[at].baseline,
      gap.item,
      gap.rank,
      metric,
      row.query,
      baseline.rankings.value_at(at),
      earlier,
      later,
    )
    one_query_rises(
      row.candidate,
      now.queries[at].candidate,
      gap.item,
      gap.rank,
      metric,
      row.query,
      candidate.rankings[row.query],
      earlier,
      later,
    )
  }

  proof sums_rise(
    was.queries.map(row => row.baseline.points),
    now.queries.map(row => row.baseline.points),
  )
  proof sums_rise(
    was.queries.map(row => row.candidate.points),
    now.queries.map(row => row.candidate.points),
  )
  (was.grade_next(count), was, now)
}

// Grading what's suggested ends in a verdict, whatever grades the items get, and takes no more
// rounds than there are unjudged results.
fn grading_settles(
  baseline: Results,
  candidate: Results,
  take judgments: Judgments,
  answers: Judgments,
  metric: Metric,
  rounds: Size,
) -> Comparison {
  proved require answers.top_grade == judgments.top_grade
  proved require rounds >= baseline.unjudged_count(judgments) + candidate.unjudged_count(judgments)

  claim succeeds
    == (not baseline.rankings.is_empty()
      and baseline.has_queries_of(candidate)
      and candidate.has_queries_of(baseline))
  claim if succeeds { result.verdict is not :undecided }

  for round in 0..rounds + 1 {
    invariant answers.top_grade == judgments.top_grade
    invariant round + baseline.unjudged_count(judgments) + candidate.unjudged_count(judgments)
      <= rounds

    comparison = compare(baseline, candidate, judgments, metric)
    next = comparison.grade_next(1).first() else return comparison

    spec earlier = judgments
    prove earlier.grade(next.query, next.item) is none
    prove baseline.has_item(next.query, next.item) or candidate.has_item(next.query, next.item)
    judgments.add(next.query, next.item, answers.grade(next.query, next.item) else 0)
    proof fewer_unjudged(baseline.rankings.entry_list(), earlier, judgments, next.query, next.item)
    proof fewer_unjudged(candidate.rankings.entry_list(), earlier, judgments, next.query, next.item)
  }

  // The invariant shows that the rounds can't run out.
  never
}

// Renaming leaves a query as if its results had been added under their new names. So a result that
// was a repeat needs no name of its own, and no item earns credit twice.
fn renaming_is_as_if_added(
  take results: Results,
  query: Str,
  items: [Text],
  new_items: [Text],
  pairs: [(Text, Text)],
) -> Results {
  proved require results.rankings.get(query) is some(ranking) and lists_once(ranking, items)
  proved require new_items.size == items.size
  proved require every at, item in items { new_items[at] == name_for(item, pairs) }

  claim if succeeds {
    result.rankings.get(query) is some(ranking) and lists_once(ranking, new_items)
  }

  spec original = results.rankings[query]
  results.rename(pairs)
  proof repeats_need_no_names(results.rankings[query], original, items, new_items, pairs)
  results
}
