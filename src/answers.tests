// Small examples of single answers. Whole sessions are in cases/ and generated/.
import ./lines { Scanner }

// Answers the script from a fresh start, and returns one answer for each of its lines.
pub fn answer_script(script: Str) -> List<Text> {
  var settings = Settings.new(), raise = PitchRaise.new(), scanner = Scanner.new()
  var answers = List<Text>()
  scanner.feed(script, line => answers.push(answer(edit settings, edit raise, line)))
  answers + [answer(edit settings, edit raise, scanner.finish())]
}

pub fn last_answer(script: Str) -> Text { answer_script(script).last() else never }

test "a query needs a measurement, and a refused one doesn't count" {
  query = each("inharm 1", "target 1", "table", "beats 1")
  expect last_answer("ref 49 442000\nmeasure 49 30001\n{query}") == "error unmeasured\n"
}

test "a measurement outside the limits is out of range" {
  expect last_answer(each("measure 0 5", "measure 89 5", "measure 1 30001")) == "error range\n"
  expect last_answer(each("measure 1 0", "measure 88 30000")) == "ok\n"
}

test "the table is the target lines of all keys, in order" {
  setup = "measure 10 400\nmeasure 70 2500\nweights 40 0 2 1 0\n"
  var targets = ""
  for key in 1..=88 { targets.add(last_answer("{setup}target {key}")) }
  expect last_answer("{setup}table") == targets
}

test "a value that rounds to zero has no sign" {
  // The deviation is -217 microcents, and the 4:2 rate is about -0.004.
  setup = "measure 49 1\nweights 1 1 0 0 0\n"
  expect last_answer("{setup}target 48") == "48 1 0.000 415.305\n"
  expect last_answer("{setup}beats 37") == "37 0.00 0.00 -0.02 -0.04\n"
}

test "half a thousandth of a cent goes away from zero" {
  // Each octave is stretched by 649500 microcents.
  setup = "measure 49 250\nweights 1 1 0 0 0\n"
  expect last_answer("{setup}target 37") == "37 250 -0.650 219.917\n"
  expect last_answer("{setup}target 61") == "61 250 0.650 880.330\n"
}

test "half a millihertz rounds up" {
  expect last_answer("measure 49 0\nref 49 440001\ntarget 37") == "37 0 0.000 220.001\n"
}

test "only a key that has a reading can be forgotten, and that needs no measurement" {
  setup = "reading 49 430000\nreading 50 455000\n"
  expect last_answer("{setup}forget 49") == "ok\n"
  expect last_answer("{setup}forget 49\nforget 50") == "ok\n"
  expect last_answer("{setup}forget 48") == "error unread\n"
  expect last_answer("{setup}{each("forget 49", "newpass")}\nforget 49") == "error unread\n"
}

test "a pull needs a measurement first, and then a reading that wasn't refused" {
  query = each("pull 1", "pulls")
  expect last_answer("{each("", "reading 49 430000")}\n{query}") == "error unmeasured\n"
  expect last_answer("measure 49 100\nreading 49 19999\n{query}") == "error unread\n"
}

test "pulls is the pull lines of all keys, in order" {
  setup = "measure 10 400\nreading 20 81000\nreading 70 1400000\noverpull 40 30 10\n"
  var pulls = ""
  for key in 1..=88 { pulls.add(last_answer("{setup}pull {key}")) }
  expect last_answer("{setup}pulls") == pulls
}

test "an offset or a pull that rounds to zero has no sign" {
  // The offset is -346 microcents, and then 346.
  pitches = each("5000000\nreading 49 4999999", "4999999\nreading 49 5000000")
  expect last_answer("measure 49 0\nref 49 {pitches}\npull 49").starts_with("49 0.000 0.000 0.000 ")
}

test "a new pass needs no reading" { expect last_answer("newpass") == "ok\n" }

test "a shift of the reference key's note lowers the others, and is kept as entered" {
  setup = "measure 49 0\nsharpen {each(1, 49, 85)} 2000\nsharpen 40 1500\n"
  expect last_answer("{setup}target 49") == "49 0 0.000 440.000\n"
  expect last_answer("{setup}target 37") == "37 0 0.000 220.000\n"
  expect last_answer("{setup}target 40") == "40 0 -0.500 261.550\n"
  expect last_answer("{setup}reading 49 430000\npull 49") == "49 -39.800 9.950 9.950 442.536\n"
  expect last_answer("{setup}ref 51 493883\ntarget 49") == "49 0 2.000 440.508\n"
}

test "a reference on a shifted note is at pitch, and doesn't lose the shift" {
  setup = "measure 49 0\nsharpen 40 1500\nref 52 523250\n"
  expect last_answer("{setup}target 52") == "52 0 0.000 523.250\n"
  expect last_answer("{setup}target 40") == "40 0 0.000 261.625\n"
  expect last_answer("{setup}ref 49 440000\ntarget 40") == "40 0 1.500 261.852\n"
}
