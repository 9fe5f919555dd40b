import relevance { Bounds, Judgments, Suggestion, evaluate }
import ./helpers { judgments_of, results_of }
import ./model { Item, World, is_close }

fn listed(suggestions: [Suggestion]) -> Text {
  suggestions.map(it => "{it.query}/{it.item}@{it.rank} {it.impact.to_fixed(2)}").join(", ")
}

test "only unjudged items within the depth are suggested, once each, from the top" {
  results = results_of([("tea", "mug pot pot tin cup"), ("soup", "mug")])
  evaluation = evaluate(results, judgments_of([("tea", "mug", 0)]), :precision(4))
  expect evaluation.grade_next(9).map(it => "{it.query}/{it.item}")
    == ["soup/mug", "tea/pot", "tea/tin"]
  expect evaluation.grade_next(1)
    == [Suggestion { query: "soup", item: "mug", rank: 1, impact: 0.125 }]
  expect evaluation.grade_next(0).is_empty()
}

test "for reciprocal rank, an item matters less the nearer it is to a relevant one" {
  results = results_of([("tea", "pot mug tin"), ("soup", "pan")])
  evaluation = evaluate(results, judgments_of([("tea", "mug", 1)]), :reciprocal_rank(9))
  expect listed(evaluation.grade_next(9)) == "soup/pan@1 0.50, tea/pot@1 0.25"
}

fn width(bounds: Bounds) -> F64 { bounds.high() - bounds.low() }

// Tries every grade for every unjudged item, and expects a suggestion for just those that can
// narrow something, with the most that they can as its impact.
fn expect_measured_impacts(
  world: World,
  suggestions: [Suggestion],
  width_with: fn(Judgments) -> F64,
) {
  expect suggestions.map(it => -it.impact).is_sorted()
  start = width_with(world.judgments())
  for at, case in world.cases {
    for item in Item.all {
      var most = 0.0
      for grade in 0..=3 {
        if case.grades[Int(item)] is not none { break }
        var judgments = world.judgments()
        judgments.add("{at}", item.name, grade)
        most = max(most, start - width_with(judgments))
      }

      found = suggestions.filter(it => it.query == "{at}" and it.item == item.name)
      expect found.size == if most > 0.0 { 1 } else { 0 }
      expect found.all(it => is_close(it.impact, most))
    }
  }
}

test "an item's impact is the most that a grade narrows the mean" (world: World) {
  results = world.results(case => case.baseline)
  for metric in world.metrics() {
    suggestions = evaluate(results, world.judgments(), metric).grade_next(99)
    expect_measured_impacts(
      world,
      suggestions,
      judgments => width(evaluate(results, judgments, metric).mean),
    )
  }
}
