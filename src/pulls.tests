const usual = Overpull { percent: 25, limit_cents: 20 }

test "a flat key is aimed sharp, a sharp key flat, and half a microcent goes away from zero" {
  sign = each(1, -1)
  expect [0, 1, 2, 5, 6, 40_000_000].map(
    offset => -pull_for(offset * sign, usual).microcents * sign
  ) == [0, 0, 1, 1, 2, 10_000_000]
}

test "a pull is limited only if it rounds to more than the limit" {
  sign = each(1, -1)
  expect pull_for(each(-80_000_000, -80_000_001) * sign, usual)
    == Pull { microcents: 20_000_000 * sign, is_limited: false }
  expect pull_for(-80_000_002 * sign, usual)
    == Pull { microcents: 20_000_000 * sign, is_limited: true }
}

test "a share of 0 pulls nothing, and a limit of 0 cuts every pull" {
  offset = each(-1_200_000_000, 1_200_000_000)
  expect pull_for(offset, Overpull { percent: 0, limit_cents: 0 })
    == Pull { microcents: 0, is_limited: false }
  expect pull_for(offset, Overpull { percent: 50, limit_cents: 0 })
    == Pull { microcents: 0, is_limited: true }
}
