// These were worked out to 60 digits, with Python's decimal module.
const known: List<(Positive, Positive, Int)> = [
  (2, 1, 49_946_518_145_322_874),
  (3, 1, 79_163_358_301_925_545),
  (10, 1, 165_918_741_868_749_488),
  (199, 100, 49_585_326_441_503_785),
  (100_000, 1, 829_593_709_343_747_442),
  (200_000, 199_999, 360_288_870_913),
  (101, 100, 716_996_901_160_655),
  (1_152_921_504_606_846_976, 1, 2_996_791_088_719_372_420),
  (1_152_921_504_606_846_975, 1, 2_996_791_088_719_372_420),
  (1_152_921_504_606_846_975, 576_460_752_303_423_488, 49_946_518_145_322_874),
  (858_993_459_200_000, 858_993_459_199_999, 84),
]

test "a logarithm is as near to the true one as it says" {
  for (top, bottom, expected) in known {
    error = if top - bottom <= bottom / 100 { 8 } else { 100 }
    expect (of_ratio(top, bottom) - expected).abs() < error
    expect (of_ratio(bottom, top) + expected).abs() < error
  }
}

test "the logarithm of any ratio agrees with a float's" (top: Positive, bottom: Positive) {
  expect (F64(of_ratio(top, bottom)) / F64(one)).is_near((F64(top) / F64(bottom)).ln(), 1e-14)
}

// A line's steepness magnifies any error here, by up to two million.
test "the logarithm of every step of 0.1 Hz is right to its last few units" {
  for step in 100..200_000 {
    expect F64(of_ratio(step + 1, step)).is_near((1.0 / F64(step)).log1p() * F64(one), 8.0)
  }
}
