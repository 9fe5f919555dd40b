import relevance { Bounds, Judgments, Metric, Results, Suggestion, compare, evaluate }
import ./helpers { judgments_of, listed, results_of }
import ./model { Item, Level, World, is_close }
import ./studies { Count, Rating, Study }

test "only unjudged items within the depth are suggested, once each, from the top" {
  results = results_of([("tea", "mug pot pot tin cup"), ("soup", "mug")])
  evaluation = evaluate(results, judgments_of([("tea", "mug", 0)]), :precision(4))
  expect evaluation.grade_next(9).map(it => "{it.query}/{it.item}")
    == ["soup/mug", "tea/pot", "tea/tin"]
  expect evaluation.grade_next(1)
    == [Suggestion { query: Frozen.of("soup"), item: "mug", rank: 1, impact: 0.125 }]
  expect evaluation.grade_next(0).is_empty()
}

test "for reciprocal rank, an item matters less the nearer it is to a relevant one" {
  results = results_of([("tea", "pot mug tin"), ("soup", "pan")])
  evaluation = evaluate(results, judgments_of([("tea", "mug", 1)]), :reciprocal_rank(9))
  expect listed(evaluation.grade_next(9)) == "soup/pan@1 0.500, tea/pot@1 0.250"
}

fn score_width(bounds: Bounds) -> F64 { bounds.high() - bounds.low() }

// Tries every grade for every unjudged item, and expects a suggestion for just those that can
// narrow something, with the most that they can as its impact.
fn expect_measured_impacts(
  world: World,
  suggestions: [Suggestion],
  width_with: fn(Judgments) -> F64,
) {
  expect suggestions.map(it => -it.impact).is_sorted()
  start = width_with(world.judgments())
  for at, case in world.cases {
    for item in Item.all {
      var most = 0.0
      for grade in 0..=3 {
        if case.grades[Int(item)] is not none { break }
        var judgments = world.judgments()
        judgments.add("{at}", item.name, grade)
        most = max(most, start - width_with(judgments))
      }

      found = suggestions.filter(it => it.query.value == "{at}" and it.item == item.name)
      expect found.size == if most > 0.0 { 1 } else { 0 }
      expect found.all(it => is_close(it.impact, most))
    }
  }
}

test "an item's impact is the most that a grade narrows the mean" (world: World) {
  results = world.results(case => case.baseline)
  for metric in world.metrics() {
    suggestions = evaluate(results, world.judgments(), metric).grade_next(99)
    expect_measured_impacts(
      world,
      suggestions,
      judgments => score_width(evaluate(results, judgments, metric).mean),
    )
  }
}

test "an item that both versions return comes first, and is suggested once" {
  baseline = results_of([("tea", "mug tin pot")])
  candidate = results_of([("tea", "cup pot")])
  comparison = compare(baseline, candidate, judgments_of([]), :precision(4))
  expect listed(comparison.grade_next(9))
    == "tea/pot@2 0.500, tea/mug@1 0.250, tea/cup@1 0.250, tea/tin@2 0.250"
}

test "a settled comparison asks for nothing, but its open queries still can" {
  judgments = judgments_of([("tea", "tin", 0), ("tea", "mug", 3), ("tea", "pot", 3)])
  baseline = results_of([("tea", "tin"), ("soup", "pan")])
  candidate = results_of([("tea", "mug pot cup"), ("soup", "")])
  comparison = compare(baseline, candidate, judgments, :precision(4))
  expect comparison.verdict == :better and comparison.grade_next(9).is_empty()
  expect comparison.queries.map(row => listed(row.grade_next(9))) == ["", "soup/pan@1 0.250"]
}

test "in a comparison, an item's impact is the most that a grade narrows both means" (
  world: World,
) {
  baseline = world.results(case => case.baseline)
  candidate = world.results(case => case.candidate)
  for metric in world.metrics() {
    comparison = compare(baseline, candidate, world.judgments(), metric)
    if comparison.verdict is not :undecided { continue }
    expect_measured_impacts(world, comparison.grade_next(99), judgments => {
      after = compare(baseline, candidate, judgments, metric)
      score_width(after.baseline) + score_width(after.candidate)
    })
  }
}

// Grades one suggestion at a time, with the answers in `complete`, until there are no more.
fn expect_settled(
  baseline: Results,
  candidate: Results,
  take judgments: Judgments,
  complete: Judgments,
  metric: Metric,
) {
  while compare(baseline, candidate, judgments, metric).grade_next(1) is [next] {
    expect judgments.grade(next.query, next.item) is none
    grade = complete.grade(next.query, next.item) else panic("every item has an answer")
    judgments.add(next.query, next.item, grade)
  }

  verdict = compare(baseline, candidate, judgments, metric).verdict
  expect verdict != :undecided
  expect verdict == compare(baseline, candidate, complete, metric).verdict
}

test "grading what's suggested settles a comparison, as grading everything would" (
  world: World,
  answers: [[Level; 5]; 2],
) {
  baseline = world.results(case => case.baseline)
  candidate = world.results(case => case.candidate)
  var complete = world.judgments()
  for at, case in world.cases {
    for item in Item.all {
      complete.add("{at}", item.name, case.grades[Int(item)] else answers[at][Int(item)])
    }
  }

  for metric in world.metrics() {
    expect_settled(baseline, candidate, world.judgments(), complete, metric)
  }
}

test "the largest scale fits, with an item at the top of both versions" {
  results = results_of([("tea", "mug")])
  comparison = compare(results, results, Judgments.new(1_000_000), :discounted_gain(1))
  expect comparison.baseline.high() == 1e6
  expect listed(comparison.grade_next(1)) == "tea/mug@1 2000000.000"
}

test "one version's suggestions have the right ranks and impacts, in order" (
  study: Study,
  count: Count,
) {
  for metric in study.metrics() {
    evaluation = evaluate(study.baseline(), study.judgments(), metric)
    expected = study.suggestions(:score, study.queries(), metric)
    expect evaluation.grade_next(99) == expected
    expect evaluation.grade_next(count) == expected.first_items(count)
  }
}

test "a comparison's suggestions have the right ranks and impacts, in order" (
  study: Study,
  count: Count,
) {
  queries = study.queries()
  for metric in study.metrics() {
    comparison = compare(study.baseline(), study.candidate(), study.judgments(), metric)
    var expected = study.suggestions(:verdict, queries, metric)
    if comparison.verdict is not :undecided { expected.clear() }
    expect comparison.grade_next(99) == expected
    expect comparison.grade_next(count) == expected.first_items(count)

    for at, row in comparison.queries {
      expected = study.suggestions(:verdict, queries[at..at + 1], metric)
      if row.verdict is not :undecided { expected.clear() }
      expect row.grade_next(99) == expected
      expect row.grade_next(count) == expected.first_items(count)
    }
  }
}

test "on any scale and at any rank, grading what's suggested settles a comparison" (
  study: Study,
  answers: [Rating; 5],
) {
  baseline = study.baseline()
  candidate = study.candidate()
  var complete = study.judgments()
  for query in study.queries() {
    for item in Item.all {
      grade = query.grades[Int(item)] else study.grade_of(answers[Int(item)])
      complete.add(query.name, item.name, grade)
    }
  }

  for metric in study.metrics() {
    expect_settled(baseline, candidate, study.judgments(), complete, metric)
  }
}

// What an unjudged item adds at this rank if it gets the grade 3, and no other item is relevant.
table worth(metric: Metric, rank: Int) -> F64 {
  :precision(depth)   | _ => 1.0 / F64(depth)
  :reciprocal_rank(_) | _ => 1.0 / F64(rank)
  :discounted_gain(_) | _ => 3.0 / F64(rank + 1).log2()
}

// Expects each unjudged item of these rankings once, with what it's worth to all of them.
fn expect_all_suggested(
  suggestions: [Suggestion],
  rankings: [List<Text>],
  judgments: Judgments,
  metric: Metric,
) {
  var impacts = Map<Text, F64>()
  for ranking in rankings {
    for at, item in ranking {
      if judgments.grade("q", item) is none {
        impacts.get_or_insert(item, 0.0) += worth(metric, at + 1)
      }
    }
  }

  expect suggestions.map(it => it.item).sorted() == impacts.keys().sorted()
  expect suggestions.all(it => is_close(it.impact, impacts[it.item]))
  expect suggestions.map(it => -it.impact).is_sorted()
}

// The generated cases have only five items for each query.
test "no item of a long ranking is left out of the suggestions" {
  depth = 3000
  metric: Metric = each(:precision(depth), :reciprocal_rank(depth), :discounted_gain(depth))

  // The versions share half of their items, and every tenth item is known to be irrelevant.
  before = List.filled_by(depth, n => "item {n}")
  after = List.filled_by(depth, n => "item {depth / 2 + n}").reversed()
  var baseline = Results.new(), candidate = Results.new(), judgments = Judgments.new(3)
  baseline.add("q", before)
  candidate.add("q", after)
  for n in 0..2 * depth by 10 { judgments.add("q", "item {n}", 0) }

  evaluation = evaluate(baseline, judgments, metric)
  expect_all_suggested(evaluation.grade_next(2 * depth), [before], judgments, metric)

  comparison = compare(baseline, candidate, judgments, metric)
  suggestions = comparison.grade_next(2 * depth)
  expect_all_suggested(suggestions, [before, after], judgments, metric)
  expect comparison.grade_next(10) == suggestions[..10]
  expect comparison.queries[0].grade_next(2 * depth) == suggestions
}
