// Tests of what callers can't see. The others are in tests/.

expect without_repeats([]) == []
expect without_repeats(["a", "b", "a", "a", "c", "b"]) == ["a", "b", none, none, "c", none]

test "a query's results can't be given twice" {
  var results = Results.new()
  results.add("tea", ["mug"])
  expect results.add("tea", ["pot"]) fails :query_repeated("tea")
  expect results.rankings["tea"] == ["mug"]
}
