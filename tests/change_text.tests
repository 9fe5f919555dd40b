import relevance { Judgments, Metric, Results, compare }
import ./helpers { compare_one, printed_change }

test "an exact change prints as one number" {
  metric: Metric = each(:precision(3), :reciprocal_rank(3), :discounted_gain(3))
  expect "{compare_one("a b c", "a b c", [], metric).change}" == "0.000"

  comparison = compare_one("a b x", "b a y y", [("x", 0), ("y", 2)], :precision(4))
  expect "{comparison.change}" == "+0.250" and comparison.change.is_exact()
  expect comparison.change.sign() == :positive and comparison.verdict == :undecided
}

test "an open change prints as a range" {
  expect printed_change("a b c", "c b a", [("a", 1)], :discounted_gain(3))
    == "-0.500 to +1.000, unknown"
  expect printed_change("a b c", "c b a", [("a", 1)], :discounted_gain(2))
    == "-1.000 to +2.000, unknown"
  expect printed_change("s x y", "s y x", [], :reciprocal_rank(3)) == "-0.167 to +0.167, unknown"
}

test "for reciprocal rank, an item that didn't move can still decide the change" {
  metric: Metric = :reciprocal_rank(3)
  expect printed_change("s x y", "s y x", [("x", 0), ("y", 1)], metric)
    == "0.000 to +0.167, unknown"
  expect printed_change("s x y", "s y x", [("x", 0), ("y", 1), ("s", 0)], metric)
    == "+0.167, positive"
  expect printed_change("s x y", "s y x", [("x", 0), ("y", 1), ("s", 1)], metric) == "0.000, zero"
}

test "a change shows where the means look the same" {
  var baseline = Results.new(), candidate = Results.new(), judgments = Judgments.new(3)
  judgments.add("0", "b", 1)
  for n in 0..1000 {
    judgments.add("{n}", "a", 1)
    baseline.add("{n}", ["a"])
    items: List<Text> = if n == 0 { ["a", "b"] } else { ["a"] }
    candidate.add("{n}", items)
  }

  comparison = compare(baseline, candidate, judgments, :precision(10))
  expect "{comparison.baseline} {comparison.candidate} {comparison.verdict}" == "0.100 0.100 better"
  expect "{comparison.change}" == "+0.0001"
}

test "each end has the fewest places that keep it from printing as zero" {
  expect printed_change("", "a", [("a", 1)], :precision(1999)) == "+0.001, positive"
  expect printed_change("", "a", [("a", 1)], :precision(2000)) == "+0.001, positive"
  expect printed_change("a", "", [("a", 1)], :precision(2001)) == "-0.0005, negative"
  expect printed_change("a", "b c", [], :precision(3000)) == "-0.0003 to +0.001, unknown"
  expect printed_change("", "a", [], :precision(Int.max_value()))
    == "0.000 to +0.0000000000000000001, unknown"
}

test "half a thousandth prints away from zero, in a score and in a change" {
  gain = compare_one("", "r", [("r", 1)], :precision(16))
  expect gain.candidate.is_exact() and gain.candidate.low() == 0.0625
  expect "{gain.candidate}" == "0.063" and "{gain.change}" == "+0.063"
  expect "{compare_one("r", "", [("r", 1)], :precision(16)).change}" == "-0.063"
}
