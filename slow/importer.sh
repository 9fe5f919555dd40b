#!/bin/sh
# A program that imports this package proves the package's claims again, by stricter rules than the
# package's own `stet prove` has. This adds the package to a new program, and proves that. It takes
# a few minutes. Run it after changing a claim, a definition, or the code of `evaluate` or `compare`.
set -eu

package=$(cd "$(dirname "$0")/.." && pwd)
folder=$(mktemp -d)
trap 'rm -rf "$folder"' EXIT

stet new "$folder/importer" tool empty > /dev/null
cd "$folder/importer"
stet add "$package" search/relevance > /dev/null

# Proves the program that's on standard input.
expect_proved() {
  echo "$1"
  cat > src/main.stet
  stet prove --thorough
}

expect_proved "a program whose one claim isn't about the package" <<'END'
import search/relevance { Judgments, Results, compare }

fn page_size(wanted: Int) -> Int {
  claim result <= 5

  min(wanted, 5)
}

fn main() {
  var results = Results.new()
  results.add("tea", ["mug"])
  Console.print("{compare(results, results, Judgments.new(3), :precision(page_size(9))).verdict}")
}
END

expect_proved "a program that relies on a claim of each call" <<'END'
must only panic explicitly

import search/relevance { Bounds, Judgments, Metric, Results, compare, evaluate }

fn keeps_a_grade(query: Str, item: Str) -> Bool {
  claim succeeds and result

  var judgments = Judgments.new(3)
  judgments.add(query, item, 2)
  judgments.grade(query, item) == 2
}

fn is_one_number(bounds: Bounds) -> Bool {
  claim if result { identical(bounds.low(), bounds.high()) }

  bounds.is_exact()
}

fn evaluates(query: Str, items: [Text], judgments: Judgments, metric: Metric) -> Bool {
  claim succeeds and result

  var results = Results.new()
  results.add(query, items)
  evaluation = evaluate(results, judgments, metric)
  next = evaluation.grade_next(5)
  evaluation.queries.size == 1
    and evaluation.weakest_queries(5).size <= 5
    and (is_one_number(evaluation.mean) or not next.is_empty())
    and next.all(it => judgments.grade(it.query, it.item) is none)
}

fn compares(baseline: Results, candidate: Results, judgments: Judgments, metric: Metric) -> Bool {
  claim if succeeds { result }

  comparison = compare(baseline, candidate, judgments, metric)
  next = comparison.grade_next(5)
  next.is_empty() == (comparison.verdict is not :undecided)
    and next.all(it => judgments.grade(it.query, it.item) is none)
    and comparison.gains(5).all(row => row.verdict is :better)
    and comparison.losses(5).all(row => row.verdict is :worse)
    and comparison.open_queries(5).all(row => row.verdict is :undecided)
    and (comparison.queries.first()?.grade_next(5).size else 0) <= 5
}

fn finds_the_sign(before: Results, after: Results, judgments: Judgments, metric: Metric) -> Bool {
  claim if succeeds { result }

  comparison = compare(before, after, judgments, metric)
  next = comparison.grade_for_sign(5)
  next.is_empty() == (comparison.change.sign() is not :unknown)
    and next.all(it => judgments.grade(it.query, it.item) is none)
    and comparison.rises(5).all(row => row.change.sign() is :positive)
    and comparison.falls(5).all(row => row.change.sign() is :negative)
    and (comparison.queries.first()?.grade_for_sign(5).size else 0) <= 5
}

fn renames(take results: Results, item: Text, name: Text) -> Bool {
  claim succeeds and result

  results.rename([(item, name), (item, name)])
  results.rename([(item, "cup"), (item, "pot")]) catch _ { return true }
  false
}

fn main() {
  judgments = Judgments.new(3)
  Console.print("{keeps_a_grade("tea", "mug")} {evaluates("tea", [], judgments, :precision(1))}")
  Console.print("{compares(Results.new(), Results.new(), judgments, :precision(1))}")
  Console.print("{finds_the_sign(Results.new(), Results.new(), judgments, :precision(1))}")
  Console.print("{renames(Results.new(), "mug", "cup")}")
}
END
