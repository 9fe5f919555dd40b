import relevance { Bounds, Judgments, Suggestion, compare, evaluate }
import ./helpers { judgments_of, results_of }
import ./model { Item, Level, World, is_close }

fn listed(suggestions: [Suggestion]) -> Text {
  suggestions.map(it => "{it.query}/{it.item}@{it.rank} {it.impact.to_fixed(2)}").join(", ")
}

test "only unjudged items within the depth are suggested, once each, from the top" {
  results = results_of([("tea", "mug pot pot tin cup"), ("soup", "mug")])
  evaluation = evaluate(results, judgments_of([("tea", "mug", 0)]), :precision(4))
  expect evaluation.grade_next(9).map(it => "{it.query}/{it.item}")
    == ["soup/mug", "tea/pot", "tea/tin"]
  expect evaluation.grade_next(1)
    == [Suggestion { query: "soup", item: "mug", rank: 1, impact: 0.125 }]
  expect evaluation.grade_next(0).is_empty()
}

test "for reciprocal rank, an item matters less the nearer it is to a relevant one" {
  results = results_of([("tea", "pot mug tin"), ("soup", "pan")])
  evaluation = evaluate(results, judgments_of([("tea", "mug", 1)]), :reciprocal_rank(9))
  expect listed(evaluation.grade_next(9)) == "soup/pan@1 0.50, tea/pot@1 0.25"
}

fn width(bounds: Bounds) -> F64 { bounds.high() - bounds.low() }

// Tries every grade for every unjudged item, and expects a suggestion for just those that can
// narrow something, with the most that they can as its impact.
fn expect_measured_impacts(
  world: World,
  suggestions: [Suggestion],
  width_with: fn(Judgments) -> F64,
) {
  expect suggestions.map(it => -it.impact).is_sorted()
  start = width_with(world.judgments())
  for at, case in world.cases {
    for item in Item.all {
      var most = 0.0
      for grade in 0..=3 {
        if case.grades[Int(item)] is not none { break }
        var judgments = world.judgments()
        judgments.add("{at}", item.name, grade)
        most = max(most, start - width_with(judgments))
      }

      found = suggestions.filter(it => it.query == "{at}" and it.item == item.name)
      expect found.size == if most > 0.0 { 1 } else { 0 }
      expect found.all(it => is_close(it.impact, most))
    }
  }
}

test "an item's impact is the most that a grade narrows the mean" (world: World) {
  results = world.results(case => case.baseline)
  for metric in world.metrics() {
    suggestions = evaluate(results, world.judgments(), metric).grade_next(99)
    expect_measured_impacts(
      world,
      suggestions,
      judgments => width(evaluate(results, judgments, metric).mean),
    )
  }
}

test "an item that both versions return comes first, and is suggested once" {
  baseline = results_of([("tea", "mug tin pot")])
  candidate = results_of([("tea", "cup pot")])
  comparison = compare(baseline, candidate, judgments_of([]), :precision(4))
  expect listed(comparison.grade_next(9))
    == "tea/pot@2 0.50, tea/mug@1 0.25, tea/cup@1 0.25, tea/tin@2 0.25"
}

test "a settled comparison asks for nothing, but its open queries still can" {
  judgments = judgments_of([("tea", "tin", 0), ("tea", "mug", 3), ("tea", "pot", 3)])
  baseline = results_of([("tea", "tin"), ("soup", "pan")])
  candidate = results_of([("tea", "mug pot cup"), ("soup", "")])
  comparison = compare(baseline, candidate, judgments, :precision(4))
  expect comparison.verdict == :better and comparison.grade_next(9).is_empty()
  expect comparison.queries.map(row => listed(row.grade_next(9))) == ["", "soup/pan@1 0.25"]
}

test "in a comparison, an item's impact is the most that a grade narrows both means" (
  world: World,
) {
  baseline = world.results(case => case.baseline)
  candidate = world.results(case => case.candidate)
  for metric in world.metrics() {
    comparison = compare(baseline, candidate, world.judgments(), metric)
    if comparison.verdict is not :undecided { continue }
    expect_measured_impacts(world, comparison.grade_next(99), judgments => {
      after = compare(baseline, candidate, judgments, metric)
      width(after.baseline) + width(after.candidate)
    })
  }
}

test "grading what's suggested settles a comparison, as grading everything would" (
  world: World,
  answers: [[Level; 5]; 2],
) {
  baseline = world.results(case => case.baseline)
  candidate = world.results(case => case.candidate)
  var complete = world.judgments()
  for at, case in world.cases {
    for item in Item.all {
      complete.add("{at}", item.name, case.grades[Int(item)] else answers[at][Int(item)])
    }
  }

  for metric in world.metrics() {
    var judgments = world.judgments()
    while compare(baseline, candidate, judgments, metric).grade_next(1) is [next] {
      expect judgments.grade(next.query, next.item) is none
      grade = complete.grade(next.query, next.item) else panic("every item has an answer")
      judgments.add(next.query, next.item, grade)
    }

    verdict = compare(baseline, candidate, judgments, metric).verdict
    expect verdict != :undecided
    expect verdict == compare(baseline, candidate, complete, metric).verdict
  }
}

test "the largest scale fits, with an item at the top of both versions" {
  results = results_of([("tea", "mug")])
  comparison = compare(results, results, Judgments.new(1_000_000), :discounted_gain(1))
  expect comparison.baseline.high() == 1e6
  expect listed(comparison.grade_next(1)) == "tea/mug@1 2000000.00"
}
