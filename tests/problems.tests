import relevance { Problem }

test "a problem's message names the input that's at fault" {
  problems: List<Problem> = [
    :grade_off_scale("tea", "mug", 4),
    :already_judged("tea", "mug", 2),
    :query_repeated("tea"),
    :two_new_names("mug", "cup", "pot"),
    :no_queries,
    :not_in_baseline("tea"),
    :not_in_candidate("tea"),
  ]

  expect problems.map(problem => "{problem}") == [
    `the grade 4 of "mug" for "tea" is outside the scale`,
    `"mug" already has the grade 2 for "tea"`,
    `the results for "tea" were given twice`,
    `"mug" can't be renamed to both "cup" and "pot"`,
    "there are no queries to score",
    `only the candidate has results for "tea"`,
    `only the baseline has results for "tea"`,
  ]
}
