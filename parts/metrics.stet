part of relevance

// How many of a query's first results are scored.
pub type Depth = Int where it >= 1

// A way to score one query's results, where higher is better.
// - `precision` is the share of the first ranks that hold a relevant item. A rank that a short list
//   leaves empty counts as a miss.
pub type Metric = precision(Depth)

pub fn Metric.depth(self) -> Depth {
  :precision(depth) = self
  depth
}

fn Metric.points_in_one(self) -> Int { @depth() }

// Scores a list of grades, best rank first, supposing that each unjudged one is `unjudged_as`.
fn Metric.points(self, grades: [Grade?], unjudged_as: Grade, relevant_from: Grade) -> i128 {
  grades.count(grade => (grade else unjudged_as) >= relevant_from)
}

// Returns the grade at each rank that's scored, or none where the item is unjudged. A repeat
// earns what an irrelevant item does.
fn Metric.grades(self, query: Str, ranking: Ranking, judgments: Judgments) -> List<Grade?> {
  ranking.first_items(@depth()).map(slot => {
    if slot is some(item) { judgments.grade(query, item) } else { 0 }
  })
}

fn Metric.bounds(self, grades: [Grade?], judgments: Judgments) -> Bounds {
  Bounds {
    low_points: @points(grades, 0, judgments.relevant_from),
    high_points: @points(grades, judgments.top_grade, judgments.relevant_from),
    points_in_one: @points_in_one(),
  }
}
