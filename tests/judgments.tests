import relevance { Judgments }

test "an unjudged item is told apart from an irrelevant one" {
  var judgments = Judgments.new(3)
  judgments.add("tea", "mug", 0)
  expect judgments.grade("tea", "mug") == 0
  expect judgments.grade("tea", "pot") is none
}

test "a grade belongs to one query" {
  var judgments = Judgments.new(3)
  judgments.add("tea", "mug", 1)
  judgments.add("coffee", "mug", 3)
  expect judgments.grade("tea", "mug") == 1 and judgments.grade("coffee", "mug") == 3
  expect judgments.grade("soup", "mug") is none
}

test "a grade outside the scale is refused" {
  var judgments = Judgments.new(3)
  grade = each(-1, 4, Int.max_value())
  expect judgments.add("tea", "mug", grade) fails :grade_off_scale("tea", "mug", grade)
  expect judgments.grade("tea", "mug") is none
}

test "a judgment may be given again, but not contradicted" {
  var judgments = Judgments.new(3)
  judgments.add("tea", "mug", 2)
  judgments.add("tea", "mug", 2)
  expect judgments.add("tea", "mug", 0) fails :already_judged("tea", "mug", 2)
  expect judgments.grade("tea", "mug") == 2
}
