// Laws about one version's scores.
part of relevance

// Rule 1. An unjudged item is never taken for an irrelevant one: where it could count, the score is
// open.
fn unjudged_items_leave_scores_open(
  results: Results,
  judgments: Judgments,
  metric: Metric,
) -> Evaluation {
  claim if succeeds {
    result.queries.size == results.rankings.size and every at, row in result.queries {
      ranking = results.rankings.value_at(at)
      every position in 0..ranking.size {
        if could_count(position, metric, row.query, ranking, judgments) { not row.score.is_exact() }
      }
    }
  }

  evaluation = evaluate(results, judgments, metric)
  prove every at, row in evaluation.queries {
    ranking = results.rankings.value_at(at)
    every position in 0..ranking.size {
      if could_count(position, metric, row.query, ranking, judgments) { not row.score.is_exact() }
    }
  } by {
    one_query_is_open(row.score, metric, row.query, results.rankings.value_at(at), judgments)
  }

  evaluation
}

// Rule 3. More judgments never widen the bounds of any metric, for a query or for the mean. If
// `later` grades every item, this says that the true score is within the earlier bounds.
fn judging_only_narrows(
  results: Results,
  earlier: Judgments,
  later: Judgments,
  metric: Metric,
) -> (Evaluation, Evaluation) {
  proved require later.includes(earlier)

  claim if succeeds {
    (was, now) = result
    now.mean.are_within(was.mean)
      and now.queries.size == was.queries.size
      and every at, row in now.queries { row.score.are_within(was.queries[at].score) }
  }

  // A score that was called exact never moves.
  claim if succeeds {
    (was, now) = result
    (not was.mean.is_exact() or now.mean == was.mean) and every at, row in was.queries {
      not row.score.is_exact() or now.queries.get(at)?.score == row.score
    }
  }

  was = evaluate(results, earlier, metric)
  now = evaluate(results, later, metric)
  prove every at in 0..now.queries.size {
    now.queries[at].score.are_within(was.queries[at].score)
  } by {
    one_query_narrows(
      was.queries[at].score,
      now.queries[at].score,
      metric,
      results.rankings.key_at(at),
      results.rankings.value_at(at),
      earlier,
      later,
    )
  }

  proof sums_narrow(
    was.queries.map(row => row.score.points),
    now.queries.map(row => row.score.points),
  )
  (was, now)
}
