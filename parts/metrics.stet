part of relevance

// How many of a query's first results are scored.
pub type Depth = Int where it >= 1

// A way to score one query's results, where higher is better.
// - `precision` is the share of the first ranks that hold a relevant item. A rank that a short list
//   leaves empty counts as a miss.
// - `reciprocal_rank` is 1 / the rank of the first relevant item, or 0 if there isn't one.
// - `discounted_gain` adds up each item's grade / log2(its rank + 1). It's also known as DCG.
pub type Metric = precision(Depth) | reciprocal_rank(Depth) | discounted_gain(Depth)

// The points that the first rank is worth, where ranks are weighted. Every number up to 30 divides
// it, so the reciprocals of those ranks are exact.
const full_weight = 2_329_089_562_800

type Weight = Int where 0 <= it <= full_weight

// No list has 2^57 ranks, so a logarithmic weight is never less than this.
const least_discount = full_weight / 57

type Discount = Int where least_discount <= it <= full_weight

pub fn Metric.depth(self) -> Depth {
  claim self == :precision(result)
    or self == :reciprocal_rank(result)
    or self == :discounted_gain(result)

  match self {
    :precision(depth) | :reciprocal_rank(depth) | :discounted_gain(depth) => depth
  }
}

fn Metric.points_in_one(self) -> Int {
  match self {
    :precision(depth) => depth
    :reciprocal_rank(_) | :discounted_gain(_) => full_weight
  }
}

// Scores a list of grades, best rank first, supposing that each unjudged one is `unjudged_as`.
fn Metric.points(self, grades: [Grade?], unjudged_as: Grade, relevant_from: Grade) -> i128 {
  claim result == points_for(self, grades, unjudged_as, relevant_from)

  match self {
    :precision(_) => grades.count(grade => (grade else unjudged_as) >= relevant_from)
    :reciprocal_rank(_) => {
      first = grades.find_where(grade => (grade else unjudged_as) >= relevant_from)
      if first is some(at) { reciprocal(at) } else { 0 }
    }
    :discounted_gain(_) => {
      var total: i128 = 0
      for at, grade in grades { total += (grade else unjudged_as) * discount(at) }

      total
    }
  }
}

// The most points that rounded weights can move that score, which is one for each weight in it. A
// grade moves the score far more than it moves this, so a new judgment can't take back a verdict.
fn Metric.rounding(self, grades: [Grade?], unjudged_as: Grade) -> i128 {
  claim result == rounding_for(self, grades, unjudged_as)

  match self {
    :precision(_) => 0
    :reciprocal_rank(_) => 1
    :discounted_gain(_) => grades.sum(grade => i128(grade else unjudged_as))
  }
}

// These two take a position, which is one less than the rank, and are off by less than a point.
fn reciprocal(at: Size) -> Weight {
  claim result * (at + 1) <= full_weight < (result + 1) * (at + 1)

  full_weight / (at + 1)
}

fn discount(at: Size) -> Discount {
  weight = (F64(full_weight) / F64(at + 2).log2()).round()
  weight.to_int(least_discount, full_weight) else panic("the log2 of rank + 1 is from 1 to 57")
}

// Returns the grade at each rank that's scored, or none where the item is unjudged. A repeat
// earns what an irrelevant item does.
fn Metric.grades(self, query: Str, ranking: Ranking, judgments: Judgments) -> List<Grade?> {
  claim result.size <= ranking.size

  claim result == grades_for(self, query, ranking, judgments)

  // The query is looked up just once, since it may be as long as a document.
  graded = judgments.grades.get(query)
  ranking.first_items(@depth()).map(slot => {
    item = slot else return 0
    try (try graded).get(item)
  })
}

fn Metric.bounds(self, grades: [Grade?], judgments: Judgments) -> Bounds {
  proved require grades.count(grade => grade != 0) <= max_entries

  points = PointRange {
    low: @points(grades, 0, judgments.relevant_from),
    high: @points(grades, judgments.top_grade, judgments.relevant_from),
    in_one: @points_in_one(),
    low_rounding: @rounding(grades, 0),
    high_rounding: @rounding(grades, judgments.top_grade),
  }

  Bounds { points }
}
