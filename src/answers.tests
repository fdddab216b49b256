import ./lines { Scanner }

// Answers the lines from a fresh start, and returns the last answer.
fn last_answer(script: Str) -> Text {
  var settings = Settings.new(), scanner = Scanner.new()
  scanner.feed(script, line => { _ = answer(edit settings, line) })
  answer(edit settings, scanner.finish())
}

test "a query needs a measurement, and a refused one doesn't count" {
  query = each("inharm 1", "target 1", "table", "beats 1")
  expect last_answer("ref 49 442000\nmeasure 49 30001\n{query}") == "error unmeasured\n"
}

test "a measurement outside the limits is out of range" {
  expect last_answer(each("measure 0 5", "measure 89 5", "measure 1 30001")) == "error range\n"
  expect last_answer(each("measure 1 0", "measure 88 30000")) == "ok\n"
}

test "the table is the target lines of all keys, in order" {
  setup = "measure 10 400\nmeasure 70 2500\nweights 40 0 2 1 0\n"
  var targets = ""
  for key in 1..=88 { targets.add(last_answer("{setup}target {key}")) }
  expect last_answer("{setup}table") == targets
}

test "a value that rounds to zero has no sign" {
  // The deviation is -217 microcents, and the 4:2 rate is about -0.004.
  setup = "measure 49 1\nweights 1 1 0 0 0\n"
  expect last_answer("{setup}target 48") == "48 1 0.000 415.305\n"
  expect last_answer("{setup}beats 37") == "37 0.00 0.00 -0.02 -0.04\n"
}

test "half a thousandth of a cent goes away from zero" {
  // Each octave is stretched by 649500 microcents.
  setup = "measure 49 250\nweights 1 1 0 0 0\n"
  expect last_answer("{setup}target 37") == "37 250 -0.650 219.917\n"
  expect last_answer("{setup}target 61") == "61 250 0.650 880.330\n"
}

test "half a millihertz rounds up" {
  expect last_answer("measure 49 0\nref 49 440001\ntarget 37") == "37 0 0.000 220.001\n"
}
