test "one type by itself gets its ideal stretch" {
  expect octave_stretch(100, 100, [1, 0, 0, 0]) == 259_800
  expect octave_stretch(100, 100, [0, 7, 0, 0]) == 1_039_200
  expect octave_stretch(100, 100, [0, 0, 100, 0]) == 2_338_200
  expect octave_stretch(100, 100, [0, 0, 0, 1]) == 4_156_800
}

test "equal weights give the average" { expect octave_stretch(100, 100, [1, 1, 1, 0]) == 1_212_400 }

test "a half goes away from zero, in a wide octave and in a narrow one" {
  expect octave_stretch(1, 1, [3, 1, 0, 0]) == 4547  // 4546.5
  expect octave_stretch(0, 1, [3, 1, 0, 0]) == -650  // -649.5
}

test "the widest and the narrowest octave" {
  expect octave_stretch(30_000, 0, [0, 0, 0, 100]) == 1_636_740_000
  expect octave_stretch(0, 30_000, [0, 0, 0, 100]) == -389_700_000
}
