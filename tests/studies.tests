// A second plain model, for what the small worlds in model.tests can't reach: any scale, any number
// of queries, and ranks whose weights are rounded. It's too large to try every grading, so it takes
// from those worlds that the extremes are at the grade 0 and the top grade.
import relevance { Judgments, Metric, Results, Suggestion }
import ./helpers { Goal }
import ./model { Item }

pub type TopGrade = Int where 1 <= it <= 1_000_000
pub type AnyGrade = Int where 0 <= it <= 1_000_000
pub type Rank = Int where 1 <= it <= 100

// How many entries of a list to ask for.
pub type Count = Int where 0 <= it <= 10

// Ranks whose weights are multiples of each other, such as 2, 8 and 26, or 31, 62 and 93.
const related_ranks: List<Int> = [1, 2, 3, 8, 15, 26, 30, 31, 62, 80, 93]

pub type Place = first | second | related(u8) | rank(Rank)
pub type Rating = zero | one | two | nearly_relevant | just_relevant | top | other(AnyGrade)
pub type Reach = to(Place) | deep | unlimited

// The ranks that a version gives to its items. Those in between hold an irrelevant filler.
pub type Placings = List<(Place, Item)> where it.size <= 6

pub data Topic { baseline: Placings, candidate: Placings, ratings: [Rating?; 5] }

// A query has its own topic, or the first query's again, so that queries often tie.
pub type Sequel = fresh(Topic) | again | swapped
pub type Sequels = List<Sequel> where it.size <= 8

pub data Study { first: Topic, rest: Sequels, top_grade: TopGrade, threshold: Size, reach: Reach }

// A query as the model sees it. A filler is none.
pub data Query { name: Text, baseline: List<Item?>, candidate: List<Item?>, grades: List<Int?> }

fn rank_of(place: Place) -> Int {
  match place {
    :first => 1
    :second => 2
    :related(n) => related_ranks[n % related_ranks.size]
    :rank(rank) => rank
  }
}

fn ranking_of(placings: Placings) -> List<Item?> {
  var ranking = List<Item?>()
  for (place, item) in placings {
    ranking.grow_to(rank_of(place), none)
    ranking[rank_of(place) - 1] = item
  }

  ranking
}

pub fn Study.relevant_from(self) -> Int { 1 + @threshold % @top_grade }

pub fn Study.grade_of(self, rating: Rating) -> Int {
  match rating {
    :zero => 0
    :one => 1
    :two => min(2, @top_grade)
    :nearly_relevant => @relevant_from() - 1
    :just_relevant => @relevant_from()
    :top => @top_grade
    :other(grade) => grade % (@top_grade + 1)
  }
}

pub fn Study.metrics(self) -> List<Metric> {
  depth = match @reach {
    :to(place) => rank_of(place)
    :deep => 100
    :unlimited => Int.max_value()
  }

  [:precision(depth), :reciprocal_rank(depth), :discounted_gain(depth)]
}

// The names count down, so that the order of adding isn't also the order of the alphabet.
pub fn Study.queries(self) -> List<Query> {
  var topics: List<Topic> = [@first]
  for sequel in @rest {
    topics.push(match sequel {
      :fresh(topic) => topic
      :again => @first
      :swapped => Topic { ..@first, baseline: @first.candidate, candidate: @first.baseline }
    })
  }

  List.filled_by(topics.size, at => Query {
    name: "{topics.size - at}",
    baseline: ranking_of(topics[at].baseline),
    candidate: ranking_of(topics[at].candidate),
    grades: topics[at].ratings.map(rating => rating.map(it => @grade_of(it))),
  })
}

fn names_of(ranking: [Item?]) -> List<Text> { ranking.map(slot => copy (slot?.name else "filler")) }

pub fn Study.baseline(self) -> Results {
  var results = Results.new()
  for query in @queries() { results.add(query.name, names_of(query.baseline)) }
  results
}

// These are added in the opposite order to the baseline's.
pub fn Study.candidate(self) -> Results {
  var results = Results.new()
  for query in @queries().reversed() { results.add(query.name, names_of(query.candidate)) }
  results
}

pub fn Study.judgments(self) -> Judgments {
  var judgments = Judgments.new(@top_grade, @relevant_from())
  for query in @queries() {
    judgments.add(query.name, "filler", 0)
    for item in Item.all {
      if query.grades[Int(item)] is some(grade) { judgments.add(query.name, item.name, grade) }
    }
  }

  judgments
}

// This and the weights below are written out again, to check the package's own.
fn depth_of(metric: Metric) -> Int {
  match metric {
    :precision(depth) | :reciprocal_rank(depth) | :discounted_gain(depth) => depth
  }
}

// Returns each rank that earns something, with how many times it earns that rank's weight.
fn Study.credits(
  self,
  ranking: [Item?],
  grades: [Int?],
  unjudged_as: Int,
  metric: Metric,
) -> List<(Int, Int)> {
  var credits = List<(Int, Int)>()
  for at, slot in ranking.first_items(min(ranking.size, depth_of(metric))) {
    item = slot else continue
    if ranking[..at].has(slot) { continue }
    grade = grades[Int(item)] else unjudged_as
    match metric {
      :precision(_) => if grade >= @relevant_from() { credits.push((at + 1, 1)) }
      :reciprocal_rank(_) => if grade >= @relevant_from() { return [(at + 1, 1)] }
      :discounted_gain(_) => credits.push((at + 1, grade))
    }
  }

  credits
}

fn true_weight(metric: Metric, rank: Int) -> F64 {
  match metric {
    :precision(depth) => 1.0 / F64(depth)
    :reciprocal_rank(_) => 1.0 / F64(rank)
    :discounted_gain(_) => 1.0 / F64(rank + 1).log2()
  }
}

fn true_score(credits: [(Int, Int)], metric: Metric) -> F64 {
  credits.sum(((rank, times)) => F64(times) * true_weight(metric, rank))
}

// A weight may be off in its 13th place, each time that it's earned. Precision only has the error
// of these floats.
fn slack_of(credits: [(Int, Int)], metric: Metric) -> F64 {
  match metric {
    :precision(_) => 1e-14 * true_weight(metric, 1)
    :reciprocal_rank(_) => 4.3e-13
    :discounted_gain(_) => 4.3e-13 * F64(credits.sum(((_, times)) => times))
  }
}

// Bounds with no weight rounded, and how far from each end the package's may be.
pub data TrueBounds { low: F64, high: F64, low_slack: F64, high_slack: F64 }

pub fn Study.true_bounds(self, ranking: [Item?], grades: [Int?], metric: Metric) -> TrueBounds {
  least = @credits(ranking, grades, 0, metric)
  most = @credits(ranking, grades, @top_grade, metric)
  TrueBounds {
    low: true_score(least, metric),
    high: true_score(most, metric),
    low_slack: slack_of(least, metric),
    high_slack: slack_of(most, metric),
  }
}

pub fn true_mean(all: [TrueBounds]) -> TrueBounds {
  TrueBounds {
    low: all.sum(it => it.low) / F64(all.size),
    high: all.sum(it => it.high) / F64(all.size),
    low_slack: all.sum(it => it.low_slack) / F64(all.size),
    high_slack: all.sum(it => it.high_slack) / F64(all.size),
  }
}

// A score's ends in whole points, with each weight rounded. Lists are ordered by these, so a test
// of their order needs no tolerance.
pub data Points { low: i128, high: i128 }

pub fn points_in_one(metric: Metric) -> Int {
  if metric is :precision(depth) { depth } else { 2_329_089_562_800 }
}

fn rounded_weight(metric: Metric, rank: Int) -> i128 {
  match metric {
    :precision(_) => 1
    :reciprocal_rank(_) => points_in_one(metric) / rank
    :discounted_gain(_) =>
      (F64(points_in_one(metric)) * true_weight(metric, rank)).round().to_int() else never
  }
}

fn rounded_score(credits: [(Int, Int)], metric: Metric) -> i128 {
  credits.sum(((rank, times)) => times * rounded_weight(metric, rank))
}

pub fn Study.points(self, ranking: [Item?], grades: [Int?], metric: Metric) -> Points {
  Points {
    low: rounded_score(@credits(ranking, grades, 0, metric), metric),
    high: rounded_score(@credits(ranking, grades, @top_grade, metric), metric),
  }
}

pub fn Points.width(self) -> i128 { @high - @low }

// Every way to give each unjudged item that's returned either the grade 0 or the top grade.
fn Study.extreme_gradings(self, query: Query) -> List<List<Int?>> {
  var all: List<List<Int?>> = [[]]
  for item in Item.all {
    grade = query.grades[Int(item)]
    is_open = grade is none and (query.baseline.has(item) or query.candidate.has(item))
    choices: List<Int?> = if is_open { [0, Int(@top_grade)] } else { [grade] }
    all = all.flat_map(start => choices.map(choice => start + [choice]))
  }

  all
}

// The least and the most that the candidate's points can be above the baseline's.
pub fn Study.change(self, query: Query, metric: Metric) -> Points {
  changes = @extreme_gradings(query).map(grades => {
    rounded_score(@credits(query.candidate, grades, 0, metric), metric)
      - rounded_score(@credits(query.baseline, grades, 0, metric), metric)
  })

  Points { low: changes.min() else never, high: changes.max() else never }
}

// How many points of doubt a query leaves in what's to be settled.
fn Study.doubt(self, goal: Goal, query: Query, metric: Metric) -> i128 {
  match goal {
    :score => @points(query.baseline, query.grades, metric).width()
    :verdict => @points(query.baseline, query.grades, metric).width()
      + @points(query.candidate, query.grades, metric).width()
    :sign => @change(query, metric).width()
  }
}

// Lists every suggestion for these queries, by trying grades for each unjudged item. The goal
// `score` is about the baseline alone.
pub fn Study.suggestions(self, goal: Goal, queries: [Query], metric: Metric) -> List<Suggestion> {
  version_count = if goal is :score { 1 } else { 2 }
  var rows = List<((i128, Int, Int, Int), Suggestion)>()
  for query_at, query in queries {
    doubt = @doubt(goal, query, metric)
    for item in Item.all {
      if query.grades[Int(item)] is not none { continue }
      var points: i128 = 0, graded = copy query
      for grade in [0, @relevant_from() - 1, @relevant_from(), Int(@top_grade)] {
        graded.grades[Int(item)] = grade
        points = max(points, doubt - @doubt(goal, graded, metric))
      }

      if points == 0 { continue }

      // Its rank is the highest at which its top grade matters to a version's own score.
      var places = List<(Int, Int)>()
      for version, ranking in [query.baseline, query.candidate].first_items(version_count) {
        at = ranking.find(item) else continue
        if @points(ranking, graded.grades, metric) != @points(ranking, query.grades, metric) {
          places.push((at + 1, version))
        }
      }

      (rank, version) = places.min() else panic("it removes some doubt, and so it moves a score")
      impact = F64(points) / F64(i128(points_in_one(metric)) * queries.size)
      suggestion = Suggestion { query: Frozen.of(query.name), item: item.name, rank, impact }
      rows.push(((-points, rank, query_at, version), suggestion))
    }
  }

  rows.sorted_by(row => row.0).map(row => row.1)
}
