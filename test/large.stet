// Compares two versions of 1,000 results for each of many queries, where few items are judged. The
// number of queries may be given as an argument.
import relevance { Judgments, Metric, Results, compare }

const depth = 1000

data WrongAnswer { metric: Metric }

fn main() {
  query_count = if Env.args() is [arg] { arg.to_int() else panic("not a number") } else { 1000 }

  // The candidate has the baseline's items in reverse, and every tenth item is relevant.
  items = List.filled_by(depth, n => "document-{n}")
  var baseline = Results.new(), candidate = Results.new(), judgments = Judgments.new(3)
  for n in 0..query_count {
    query = "query {n}"
    baseline.add(query, items)
    candidate.add(query, items.reversed())
    for at in 0..depth by 10 { judgments.add(query, items[at], 2) }
  }

  metrics: List<Metric> = [:precision(depth), :reciprocal_rank(depth), :discounted_gain(depth)]
  for metric in metrics {
    start = Clock.monotonic()
    comparison = compare(baseline, candidate, judgments, metric)
    compared = Clock.monotonic()
    next = comparison.grade_next(100)
    suggested = Clock.monotonic()
    for_sign = comparison.grade_for_sign(100)
    Console.print(
      "{metric}: compared in {compared - start}, suggested in {suggested - compared}, "
        + "and for the sign in {Clock.monotonic() - suggested}"
    )

    // The candidate's first item is unjudged, and nothing else has as much weight.
    if comparison.verdict != :undecided
        or next[0].query.value != "query 0"
        or next[0].item != items[depth - 1] {
      fail WrongAnswer { metric }
    }

    // Reversing the items can't change precision.
    is_right = if metric is :precision(_) {
      comparison.change.sign() == :zero and for_sign.is_empty()
    } else {
      comparison.change.sign() == :unknown
        and for_sign[0].query.value == "query 0"
        and for_sign[0].item == items[depth - 1]
    }

    if not is_right { fail WrongAnswer { metric } }
  }
}
