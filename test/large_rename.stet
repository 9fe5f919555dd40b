// Renames a million results by 100,000 pairs, as one query, as queries of 1,000 results and as
// queries of one. Another multiple of 1,000 pairs may be given as an argument.
import relevance { Judgments, Results, compare }

data WrongAnswer { depth: Int }

fn main() {
  pair_count = if Env.args() is [arg] { arg.to_int() else panic("not a number") } else { 100_000 }
  result_count = 10 * pair_count
  pairs = List.filled_by(pair_count, n => ("old-document-{n}", "new-document-{n}"))

  for depth in [result_count, 1000, 1] {
    // A lone query has no repeats, so there only a tenth of the results are renamed.
    item_count = max(depth, pair_count)
    var baseline = Results.new(), candidate = Results.new()
    for query in 0..result_count / depth {
      numbers = List.filled_by(depth, at => (query * depth + at) * 7919 % item_count)
      baseline.add("query {query}", numbers.map(n => "old-document-{n}"))
      candidate.add("query {query}", numbers.map(n => pairs.get(n)?.1 else "old-document-{n}"))
    }

    start = Clock.monotonic()
    baseline.rename(pairs)
    Console.print("depth {depth}: renamed in {Clock.monotonic() - start}")

    comparison = compare(baseline, candidate, Judgments.new(3), :discounted_gain(depth))
    if comparison.change.sign() != :zero { fail WrongAnswer { depth } }
  }
}
