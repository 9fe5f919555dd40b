// What the claims mean by a score. None of this is compiled.
part of relevance

// A metric's points for a list of grades, best rank first, if each unjudged one is `unjudged_as`.
spec fn points_for(metric: Metric, grades: [Grade?], unjudged_as: Int, relevant_from: Int) -> Int {
  match metric {
    :precision(_) => grades.count(grade => (grade else unjudged_as) >= relevant_from)
    :reciprocal_rank(_) => {
      first = grades.find_where(grade => (grade else unjudged_as) >= relevant_from)
      if first is some(at) { full_weight / (at + 1) } else { 0 }
    }
    :discounted_gain(_) => gain_for(grades, unjudged_as)
  }
}

spec fn gain_for(grades: [Grade?], unjudged_as: Int) -> Int {
  claim if unjudged_as >= 0 { result >= 0 }

  last = grades.size - 1
  if last < 0 { return 0 }
  gain_for(grades[..last], unjudged_as) + (grades[last] else unjudged_as) * discount(last)
}
