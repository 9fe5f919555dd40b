part of relevance

// This lets a grade times a rank's weight, added up for two versions, fit in an Int.
const max_grade = 1_000_000

// How well an item answers a query, where 0 is not at all.
pub type Grade = Int where 0 <= it <= max_grade

// The grades that people have given to items, for each query. An item that has no grade is
// unjudged, which isn't the same as having the grade 0.
pub type Judgments {
  pub readonly top_grade: Grade,
  pub readonly relevant_from: Grade,
  grades: Map<Text, Map<Text, Grade>>,
} where 1 <= relevant_from <= top_grade
  claim every _, graded in @grades {
    every _, grade in graded { grade <= @top_grade }
  }

// Starts with nothing judged, on a scale from 0 to top_grade. Precision and reciprocal rank count
// an item as relevant if its grade is at least relevant_from.
pub fn Judgments.new(top_grade: Grade, relevant_from: Grade = 1) -> Judgments {
  require 1 <= relevant_from <= top_grade

  claim result.top_grade == top_grade and result.relevant_from == relevant_from
  claim every query: Text, item: Text { result.grade(query, item) is none }

  Judgments { top_grade, relevant_from, grades: Map() }
}

// Returns an item's grade for a query, or none if it's unjudged.
pub fn Judgments.grade(self, query: Str, item: Str) -> Grade? {
  claim if result is some(grade) { grade <= @top_grade }

  graded = try @grades.get(query)
  try graded.get(item)
}

// Records a judgment. It may be given twice, but a different second grade is refused, since
// verdicts that were called certain rest on the first.
pub fn Judgments.add(edit self, query: Str, item: Str, grade: Int) fails Problem {
  spec earlier = (old self).grade(query, item)

  claim succeeds == (0 <= grade <= @top_grade and (earlier else grade) == grade)
  claim if succeeds { @grade(query, item) is some(kept) and kept == grade }
  claim if fails { identical(self, old self) }
  claim @includes(old self)
  claim every other_query: Text, other_item: Text {
    (other_query == query and other_item == item)
      or @grade(other_query, other_item) == (old self).grade(other_query, other_item)
  }

  if not (0 <= grade <= @top_grade) { fail :grade_off_scale(query, item, grade) }
  if @grade(query, item) is some(first) and first != grade {
    fail :already_judged(query, item, first)
  }

  edit graded = @grades.get_or_insert(query, Map())
  graded[item] = grade
}
