// Tests of what callers can't see. The others are in tests/.

expect without_repeats([]) == []
expect without_repeats(["a", "b", "a", "a", "c", "b"]) == ["a", "b", none, none, "c", none]

test "a query's results can't be given twice" {
  var results = Results.new()
  results.add("tea", ["mug"])
  expect results.add("tea", ["pot"]) fails :query_repeated("tea")
  expect results.rankings["tea"] == ["mug"]
}

// The expected weights were worked out to 50 digits, and then rounded.
test "a rank's discount is the nearest whole number of points" {
  expect discount(0) == 2_329_089_562_800
  expect discount(1) == 1_469_491_903_903
  expect discount(2) == 1_164_544_781_400
  expect discount(9) == 673_257_869_950
  expect discount(999) == 233_674_796_008
  expect discount(999_999) == 116_854_295_040
  expect discount((1 << 56) - 1) == 41_590_885_050
}

test "a lower rank never has more weight" (at: u32) {
  expect discount(Int(at) + 1) <= discount(at) and reciprocal(Int(at) + 1) <= reciprocal(at)
}

expect List.filled_by(30, at => reciprocal(at) * (at + 1)).all(points => points == full_weight)
