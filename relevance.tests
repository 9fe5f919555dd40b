// Tests of what callers can't see. The others are in tests/.

test "a repeat keeps its rank, and is stored as none" {
  var results = Results.new()
  results.add("nothing", [])
  results.add("tea", ["a", "b", "a", "a", "c", "b"])
  expect results.rankings["nothing"] == []
  expect results.rankings["tea"] == ["a", "b", none, none, "c", none]
}

test "a query's results can't be given twice" {
  var results = Results.new()
  results.add("tea", ["mug"])
  expect results.add("tea", ["pot"]) fails :query_repeated("tea")
  expect results.rankings["tea"] == ["mug"]
}

// The expected weights were worked out to 50 digits, and then rounded.
test "a rank's discount is the nearest whole number of points" {
  expect discount(0) == 2_329_089_562_800
  expect discount(1) == 1_469_491_903_903
  expect discount(2) == 1_164_544_781_400
  expect discount(9) == 673_257_869_950
  expect discount(999) == 233_674_796_008
  expect discount(999_999) == 116_854_295_040
  expect discount((1 << 56) - 1) == 41_590_885_050
}

test "a lower rank never has more weight" (at: u32) {
  expect discount(Int(at) + 1) <= discount(at) and reciprocal(Int(at) + 1) <= reciprocal(at)
}

type EarlyPosition = Int where 0 <= it < 1_000_000_000

// The proof that a known sign stands supposes this.
test "in the first billion ranks, neighbors' discounts are at least two points apart" (
  at: EarlyPosition,
) {
  for position in [Int(at), 999_999_999 - at] {
    expect discount(position) >= discount(position + 1) + 2
  }
}

expect List.filled_by(30, at => reciprocal(at) * (at + 1)).all(points => points == full_weight)

// Returns log2(n) in units of 2^-56, one binary digit at a time, without using floats.
fn whole_log2(n: Int) -> i128 {
  var log: i128 = 0
  while n >> Int(log + 1) > 0 { log += 1 }

  // What's left is from 1 to 2, in units of 2^-61. Squaring it doubles its logarithm.
  var rest: i128 = n << (61 - Int(log))
  for _ in 0..56 {
    rest = rest * rest / (1 << 61)
    log *= 2
    if rest >= 1 << 62 {
      rest /= 2
      log += 1
    }
  }

  log
}

// The allowance for rounding is a whole point for each rank and grade, so this leaves it room.
fn expect_nearest_discount(at: Size) {
  true_thousandths = i128(full_weight) * 1000 * (1 << 56) / whole_log2(at + 2)
  expect (i128(discount(at)) * 1000 - true_thousandths).abs() <= 502
}

test "each of the first ranks has a discount within half a point of the true one" {
  for at in 0..20_000 { expect_nearest_discount(at) }
}

test "any rank has a discount within half a point of the true one" (at: Size) {
  expect_nearest_discount(at)
}

test "the discounts around each power of two are within half a point of the true ones" {
  for bits in 2..=56 {
    for at in (1 << bits) - 4..=1 << bits { expect_nearest_discount(at) }
  }
}

type SmallPoints = Int where 0 <= it <= 1 << 53

test "an end is exact if a float can hold it" (bounds: Bounds, part: SmallPoints) {
  whole = Bounds { points: PointRange { ..bounds.points, low: 0, high: bounds.points.in_one } }
  expect whole.low() == 0.0 and whole.high() == 1.0

  // A float holds these exactly, even past the largest Int.
  end = i128(part) * (1 << 40)
  exact = Bounds { points: PointRange { ..bounds.points, low: end, high: end, in_one: 1 << 42 } }
  expect exact.low() == F64(part) / 4.0 and exact.high() == F64(part) / 4.0
}

test "bounds that narrow in points never widen as floats" (outer: Bounds, rise: u64, fall: u64) {
  low = outer.points.low + min(i128(rise), outer.width())
  high = max(outer.points.high - fall, low)
  inner = Bounds { points: PointRange { ..outer.points, low, high } }
  expect 0.0 <= outer.low() <= inner.low() <= inner.high() <= outer.high() < F64.infinity()
}

type FewPoints = Int where -4 <= it <= 4
type FewRounding = Int where 0 <= it <= 3

test "a change prints as 0.000, and has the sign zero, just when both ends are in their allowance" (
  ends: [FewPoints; 2],
  allowances: [FewRounding; 2],
) {
  (low, high) = (min(ends[0], ends[1]), max(ends[0], ends[1]))

  // An exact change has just one allowance.
  high_rounding = if low == high { allowances[0] } else { allowances[1] }
  points = PointRange { low, high, in_one: full_weight, low_rounding: allowances[0], high_rounding }
  change = Change { points }

  is_explained = low.abs() <= allowances[0] and high.abs() <= high_rounding
  expect (change.sign() == :zero) == is_explained
  expect ("{change}" == "0.000") == is_explained
}
