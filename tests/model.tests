// A slow, plain version of the metrics, in floats, and small worlds to try it on. It calls none of
// the package's code, apart from building its inputs.
import relevance { Judgments, Metric, Results }

// With so few values, generated lists often repeat an item, and versions often share one.
pub type Item = a | b | c | d | e
pub type Level = Int where 0 <= it <= 3
pub type Threshold = Int where 1 <= it <= 3
pub type ShallowDepth = Int where 1 <= it <= 6

// One query, with what two versions returned for it and the grade of each Item.
pub data Case { baseline: List<Item>, candidate: List<Item>, grades: [Level?; 5] }

pub data World { cases: [Case; 2], relevant_from: Threshold, depth: ShallowDepth }

pub fn World.metrics(self) -> List<Metric> {
  [:precision(@depth), :reciprocal_rank(@depth), :discounted_gain(@depth)]
}

// A query is named for its position among the cases.
pub fn World.results(self, version: fn(Case) -> List<Item>) -> Results {
  var results = Results.new()
  for at, case in @cases {
    results.add("{at}", version(case).map(item => copy item.name))
  }

  results
}

pub fn World.judgments(self) -> Judgments {
  var judgments = Judgments.new(3, @relevant_from)
  for at, case in @cases {
    for item in Item.all {
      if case.grades[Int(item)] is some(grade) { judgments.add("{at}", item.name, grade) }
    }
  }

  judgments
}

// Returns the lowest and the highest score over every way to grade the unjudged items.
pub fn World.extremes(self, items: [Item], grades: [Level?; 5], metric: Metric) -> (F64, F64) {
  var lowest = F64.infinity(), highest = 0.0
  for full in completions(grades) {
    score = plain_score(items, full, metric, @relevant_from)
    lowest = min(lowest, score)
    highest = max(highest, score)
  }

  (lowest, highest)
}

// The same for the candidate's score minus the baseline's.
pub fn World.change_extremes(self, case: Case, metric: Metric) -> (F64, F64) {
  changes = completions(case.grades).map(full => {
    plain_score(case.candidate, full, metric, @relevant_from)
      - plain_score(case.baseline, full, metric, @relevant_from)
  })

  (changes.min() else never, changes.max() else never)
}

fn completions(grades: [Level?]) -> List<List<Int>> {
  var all: List<List<Int>> = [[]]
  for grade in grades {
    choices: List<Int> = if grade is some(known) { [known] } else { [0, 1, 2, 3] }
    all = all.flat_map(start => choices.map(choice => start + [choice]))
  }

  all
}

// Scores a query whose items are all judged.
fn plain_score(items: [Item], grades: [Int], metric: Metric, relevant_from: Int) -> F64 {
  var score = 0.0
  for at, item in items {
    if items[..at].has(item) { continue }
    rank = at + 1
    grade = grades[Int(item)]
    match metric {
      :precision(depth) => if rank <= depth and grade >= relevant_from { score += 1.0 / F64(depth) }
      :reciprocal_rank(depth) => if rank <= depth and grade >= relevant_from {
        return 1.0 / F64(rank)
      }
      :discounted_gain(depth) => if rank <= depth { score += F64(grade) / F64(rank + 1).log2() }
    }
  }

  score
}

pub fn is_close(a: F64, b: F64) -> Bool { (a - b).abs() < 1e-10 }
