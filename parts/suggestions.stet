// The missing judgments that matter most.
part of relevance

// An unjudged item that's worth grading for a query.
pub data Suggestion {
  // A query may be as long as a document, so its suggestions in a list share one copy of it. This
  // prints, and can be passed, as a Text does. To compare it with one, use `query.value`.
  query: Frozen<Text>,
  item: Text,
  // Where it was returned, counting from 1. If it matters to both versions, this is the higher
  // rank.
  rank: Int,
  // The most that its grade could narrow the bounds or the change that it was suggested for.
  impact: F64,
}

// An unjudged item, with the most points that its grade could take off some bounds or a change.
type Impact { item: Str, rank: Int, points: Int }
  claim @points > 0

// An unjudged item that could be suggested. Claims read its item and rank through `impact`, so each
// type claims that those are its own.
trait Unjudged { impact(self) -> Impact }

// A stake's impact is on its own version's bounds.
Stake is Unjudged {
  fn impact(self) -> Impact {
    claim result.item == @item and result.rank == @rank

    Impact { item: @item, rank: @rank, points: @points }
  }
}

// A gap's is on both versions' bounds, taken together.
Gap is Unjudged {
  fn impact(self) -> Impact {
    claim result.item == @item and result.rank == @rank

    Impact { item: @item, rank: @rank, points: @baseline_points + @candidate_points }
  }
}

// An impact on a change depends on the query's other gaps, so it's worked out beforehand.
Impact is Unjudged {
  fn impact(self) -> Impact {
    claim result.item == @item and result.rank == @rank

    self
  }
}

// Suggests at most `count` items, starting with the one that could narrow the mean's bounds most.
pub fn Evaluation.grade_next(self, count: Size) -> List<Suggestion> {
  claim result.size <= count
  claim if count > 0 and not @mean.is_exact() { not result.is_empty() }
  claim every next in result {
    any row in @queries {
      row.query == next.query and lists_at_rank(row.stakes, next.item, next.rank)
    }
  }

  suggest(@queries.map(row => (row.query[..], row.stakes[..])), count, @mean.points.in_one)
}

// Suggests at most `count` items that would help to settle the comparison, or none if it's settled.
// The first is the one that could narrow the two means' bounds most, taken together.
pub fn Comparison.grade_next(self, count: Size) -> List<Suggestion> {
  claim result.size <= count
  claim result.is_empty() == (count == 0 or @verdict is not :undecided)
  claim every next in result {
    any row in @queries {
      row.query == next.query and lists_at_rank(row.gaps, next.item, next.rank)
    }
  }

  if @verdict is not :undecided { return [] }
  suggest(@queries.map(row => (row.query[..], row.gaps[..])), count, @baseline.points.in_one)
}

// The same, to settle just this query.
pub fn QueryComparison.grade_next(self, count: Size) -> List<Suggestion> {
  claim result.size <= count
  claim result.is_empty() == (count == 0 or @verdict is not :undecided)
  claim every next in result {
    next.query == @query and lists_at_rank(@gaps, next.item, next.rank)
  }

  if @verdict is not :undecided { return [] }
  suggest([(@query[..], @gaps[..])], count, @baseline.points.in_one)
}

// Picks the items with the most impact, from several queries. A tie goes to the higher rank, which
// more people see, and then to the earlier query.
fn suggest<T: Unjudged>(
  by_query: [(Str, [T])],
  count: Size,
  points_in_one: i128,
) -> List<Suggestion> {
  claim result.size == min(count, by_query.sum(entry => entry.1.size))
  claim if count > 0 and any entry in by_query { entry.1.size > 0 } { not result.is_empty() }
  claim every next in result { is_among(by_query, next.query, next.item, next.rank) }

  // Each item goes with its query's position, since looking a query up by its text would read it.
  var all = List<(Int, read T)>()
  for at, (_, items) in by_query {
    invariant all.size == by_query[..at].sum(entry => entry.1.size)
    invariant every kept in all {
      0 <= kept.0 < at
        and lists_at_rank(by_query[kept.0].1, kept.1.impact().item, kept.1.impact().rank)
    }

    for unjudged in items { all.push((at, unjudged)) }
  }

  all.sort_by(((_, unjudged)) => (-unjudged.impact().points, unjudged.impact().rank))

  // A query is copied when it's first listed, so a short list doesn't pay for the others.
  var copies = List<Frozen<Text>?>.filled(by_query.size, none)
  all.first_items(count).map(((at, unjudged)) => {
    invariant copies.size == by_query.size and every position, slot in copies {
      if slot is some(kept) { kept == by_query[position].0 }
    }

    query = copies[at] else Frozen.of(copy by_query[at].0)
    copies[at] = query
    Impact { item, rank, points } = unjudged.impact()
    Suggestion { query, item, rank, impact: F64(points) / F64(points_in_one) }
  })
}
