// A shop has changed its search. It compares the two versions, and grades only as many more items
// as it takes to be sure.
import relevance { Comparison, Judgments, Results, compare }

// Stands in for a person who's asked to grade an item from 0 to 3.
table ask_grader(query: Str, item: Str) -> Int {
  "teapot" | "glass teapot"    => 3
  "teapot" | "tea cozy"        => 1
  "mug"    | "travel mug"      => 2
  "kettle" | "stovetop kettle" => 3
  _        | _                 => 0
}

fn print_report(comparison: Comparison) {
  Console.print("{comparison.verdict}: was {comparison.baseline}, now {comparison.candidate}")
  for row in comparison.gains(3) + comparison.losses(3) + comparison.open_queries(3) {
    Console.print("  {row.query} is {row.verdict}: was {row.baseline}, now {row.candidate}")
  }
}

fn main() {
  var baseline = Results.new()
  baseline.add("teapot", ["tea cozy", "iron teapot", "iron teapot"])
  baseline.add("mug", ["stone mug", "travel mug", "mug rack"])
  baseline.add("kettle", ["kettlebell", "kettle chips", "electric kettle"])

  var candidate = Results.new()
  candidate.add("teapot", ["iron teapot", "glass teapot", "tea cozy"])
  candidate.add("mug", ["mug rack", "travel mug", "stone mug"])
  candidate.add("kettle", ["electric kettle", "stovetop kettle", "kettle descaler"])

  var judgments = Judgments.new(top_grade: 3)
  judgments.add("teapot", "iron teapot", 3)
  judgments.add("mug", "stone mug", 3)
  judgments.add("mug", "mug rack", 0)
  judgments.add("kettle", "electric kettle", 3)
  judgments.add("kettle", "kettlebell", 0)

  var comparison = compare(baseline, candidate, judgments, :discounted_gain(3))
  print_report(comparison)

  while comparison.grade_next(1) is [next] {
    grade = ask_grader(next.query, next.item)
    Console.print("graded \"{next.item}\" for \"{next.query}\": {grade}")
    judgments.add(next.query, next.item, grade)
    comparison = compare(baseline, candidate, judgments, :discounted_gain(3))
  }

  print_report(comparison)
}
