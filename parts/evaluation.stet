part of relevance

// How one version did.
pub type Evaluation {
  // The mean of the queries' scores.
  pub readonly mean: Bounds,
  // In the order that they were added to the results.
  pub readonly queries: List<QueryScore>,
}
  claim @mean.is_exact() or any row in @queries { not row.stakes.is_empty() }

pub type QueryScore { pub readonly query: Text, pub readonly score: Bounds, stakes: List<Stake> }
  claim @stakes.size <= max_entries
  claim @score.is_exact() or not @stakes.is_empty()

// Scores each query that the results have. Judgments for other queries are ignored.
pub fn evaluate(results: Results, judgments: Judgments, metric: Metric) -> Evaluation
    fails Problem {
  claim fails == results.rankings.is_empty()
  claim if succeeds {
    result.queries.size == results.rankings.size and every at, row in result.queries {
      row.query == results.rankings.key_at(at)
        and row.score.are_for(metric, row.query, results.rankings.value_at(at), judgments)
    }
  }

  claim if succeeds {
    result.mean.points.is_mean_of(result.queries.map(row => row.score.points))
  }

  claim if succeeds {
    every row in result.queries {
      results.rankings.get(row.query) is some(ranking) and every stake in row.stakes {
        is_worth_grading(stake.item, stake.rank, metric, row.query, ranking, judgments)
      }
    }
  }

  if results.rankings.is_empty() { fail :no_queries }

  // With `map`, an importer can't prove what `score_query` requires. See slow/importer.sh.
  var queries = List<QueryScore>()
  for at in 0..results.rankings.size {
    invariant queries.size == at
    invariant every earlier, row in queries {
      row.query == results.rankings.key_at(earlier)
        and row.score.are_for(metric, row.query, results.rankings.value_at(earlier), judgments)
    }

    query = results.rankings.key_at(at)
    queries.push(score_query(query, results.rankings.value_at(at), judgments, metric))
  }

  Evaluation { mean: Bounds.mean_of(queries.map(row => row.score.points)), queries }
}

fn score_query(query: Str, ranking: Ranking, judgments: Judgments, metric: Metric) -> QueryScore {
  proved require item_count(ranking) <= max_entries

  claim result.query == query and result.score.are_for(metric, query, ranking, judgments)
  claim result.score.fit_one_query()
  claim if has_no_repeats(ranking) {
    are_stakes_of(result.stakes, metric, query, ranking, judgments)
  }

  claim every stake in result.stakes {
    is_worth_grading(stake.item, stake.rank, metric, query, ranking, judgments)
  }

  grades = metric.grades(query, ranking, judgments)

  // This is why the score fits, however many repeats the ranking has.
  proof only_items_earn(grades, ranking)
  score = metric.bounds(grades, judgments)
  stakes = find_stakes(ranking, grades, score, metric, judgments.top_grade)
  proof exact_with_nothing_at_stake(metric, grades, judgments.top_grade, judgments.relevant_from)
  QueryScore { query, score, stakes }
}
