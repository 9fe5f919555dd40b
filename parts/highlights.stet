// The queries that matter most. Each list has at most `count`, and keeps those that tie in order.
part of relevance

// The queries that do worst even if their unjudged items are all good, worst first.
pub fn Evaluation.weakest_queries(self, count: Size) -> List<QueryScore> {
  claim are_first_of(result, @queries, count, (a, b) => a.score.are_weaker_than(b.score))

  var rows = copy @queries
  rows.sort_by(row => (row.score.points.high, row.score.points.low))
  rows.truncate(count)
  rows
}

// The queries that are certainly better, with the largest sure gain first.
pub fn Comparison.gains(self, count: Size) -> List<QueryComparison> {
  claim every row in result { row.verdict is :better }
  claim are_first_of(
    result,
    @rows_that_are(:better),
    count,
    (a, b) => a.sure_gain() > b.sure_gain(),
  )

  @top_queries(
    row => row.verdict == :better,
    count,
    row => row.candidate.points.low - row.baseline.points.high,
  )
}

// The queries that are certainly worse, with the largest sure loss first.
pub fn Comparison.losses(self, count: Size) -> List<QueryComparison> {
  claim every row in result { row.verdict is :worse }
  claim are_first_of(result, @rows_that_are(:worse), count, (a, b) => a.sure_loss() > b.sure_loss())

  @top_queries(
    row => row.verdict == :worse,
    count,
    row => row.baseline.points.low - row.candidate.points.high,
  )
}

// The queries that are undecided, with the widest bounds first.
pub fn Comparison.open_queries(self, count: Size) -> List<QueryComparison> {
  claim every row in result { row.verdict is :undecided }
  claim are_first_of(result, @rows_that_are(:undecided), count, (a, b) => a.doubt() > b.doubt())

  @top_queries(
    row => row.verdict == :undecided,
    count,
    row => row.baseline.width() + row.candidate.width(),
  )
}

// The queries whose sign is positive, with the highest low end first.
pub fn Comparison.rises(self, count: Size) -> List<QueryComparison> {
  claim every row in result { row.change.sign() is :positive }
  claim are_first_of(
    result,
    @rows_with_sign(:positive),
    count,
    (a, b) => a.change.points.low > b.change.points.low,
  )

  @top_queries(row => row.change.sign() == :positive, count, row => row.change.points.low)
}

// The queries whose sign is negative, with the lowest high end first.
pub fn Comparison.falls(self, count: Size) -> List<QueryComparison> {
  claim every row in result { row.change.sign() is :negative }
  claim are_first_of(
    result,
    @rows_with_sign(:negative),
    count,
    (a, b) => a.change.points.high < b.change.points.high,
  )

  @top_queries(row => row.change.sign() == :negative, count, row => -row.change.points.high)
}

fn Comparison.top_queries(
  self,
  belongs: fn(QueryComparison) -> Bool,
  count: Size,
  importance: fn(QueryComparison) -> i128,
) -> List<QueryComparison> {
  var rows = @queries.filter(belongs)
  rows.sort_by(row => -importance(row))
  rows.truncate(count)
  rows
}
