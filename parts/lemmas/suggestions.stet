// Why the laws in parts/laws/suggestions.stet hold, and why an unknown sign has a suggestion.
part of relevance

// ## For `suggestions_move_the_mean` and `suggestions_move_a_comparison`

// An item that was worth grading raises its query's low bound, if it gets the top grade.
proof fn one_query_rises(
  was: Bounds,
  now: Bounds,
  item: Str,
  rank: Int,
  metric: Metric,
  query: Str,
  ranking: Ranking,
  earlier: Judgments,
  later: Judgments,
) {
  require later.includes(earlier), later.has_top_grade(query, item)
  require was.are_for(metric, query, ranking, earlier), now.are_for(metric, query, ranking, later)

  claim if is_worth_grading(item, rank, metric, query, ranking, earlier) { now.rose_from(was) } by {
    fewer = grades_for(metric, query, ranking, earlier)
    more = grades_for(metric, query, ranking, later)
    top_grade_wins_the_stake(metric, fewer, rank - 1, later.top_grade, later.relevant_from)
    one_more = fewer.with_item_at(rank - 1, later.top_grade)
    higher_grades_score_higher(metric, one_more, 0, more, 0, later.relevant_from)
  }
}

// ## For `grading_settles` and `grading_settles_the_sign`

// More judgments leave no more results unjudged, and fewer if they grade one that was.
proof fn fewer_unjudged(
  entries: [MapEntry<Text, Ranking>],
  earlier: Judgments,
  later: Judgments,
  query: Str,
  item: Str,
) {
  require later.includes(earlier)
  require earlier.grade(query, item) is none, later.grade(query, item) is not none

  spec was = entries.sum(entry => unjudged_in(entry.key, entry.value, earlier))
  spec now = entries.sum(entry => unjudged_in(entry.key, entry.value, later))

  claim now <= was
  claim if any entry in entries {
    entry.key == query and any slot in entry.value { slot == item }
  } {
    now < was
  }

  if entries.last() is some(last) {
    fewer_unjudged(entries[..entries.size - 1], earlier, later, query, item)
  }
}

// ## For `unchanged_queries_are_left_alone`

// With the same results, each gap is worth the same to both versions.
proof fn same_results_cancel(
  row: QueryComparison,
  metric: Metric,
  baseline: Ranking,
  candidate: Ranking,
  judgments: Judgments,
) {
  require row.is_for(metric, baseline, candidate, judgments)

  claim if baseline == candidate { row.change.points.low == 0 and row.change.points.high == 0 }
}

// ## For `reciprocal_impacts`

// Unless all of the gaps cancel out, one of them narrows the change if it's relevant.
proof fn a_highest_item_narrows(gaps: [Gap]) {
  claim all_cancel(gaps) or any gap in gaps {
    least_narrowing(gaps, gap, :baseline) + least_narrowing(gaps, gap, :candidate) > 0
  }
}
