test "an overpull row holds from its key up to the next row" {
  var raise = PitchRaise.new()
  raise.rows[29] = Overpull { percent: 30, limit_cents: 25 }
  raise.rows[87] = Overpull { percent: 50, limit_cents: 1 }
  expect raise.row(each(1, 29)) == Overpull { percent: 25, limit_cents: 20 }
  expect raise.row(each(30, 87)) == Overpull { percent: 30, limit_cents: 25 }
  expect raise.row(88) == Overpull { percent: 50, limit_cents: 1 }
}
