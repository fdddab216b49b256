test "an even stretch gives a straight line through the reference key" (reference: ReferenceKey) {
  curve = deviations([1200; 76], reference)
  for key in 1..=88 { expect curve[key - 1] == 100 * (key - reference) }
}

test "the octave below the reference is divided evenly, and a half goes away from zero" {
  sign = each(1, -1)
  curve = deviations([6 * sign; 76], 49)
  expect curve[36..49].map(deviation => Int(deviation) * sign)
    == [-6, -6, -5, -5, -4, -4, -3, -3, -2, -2, -1, -1, 0]
}

test "each octave has its own stretch" {
  var stretches = [0; 76]
  stretches[0] = 5
  stretches[75] = 7
  curve = deviations(stretches, 49)
  expect curve[0] == -5 and curve[87] == 7
  expect curve[1..87].all(deviation => deviation == 0)
}

test "no stretch is too large" {
  stretch = each(Int.min_value(), Int.max_value())
  expect deviations([stretch; 76], 13)[84] == 6 * i128(stretch)
  expect deviations([stretch; 76], 88)[3] == -7 * i128(stretch)
}
