// Whole sessions that measure a piano, and ask for its targets and beats.
import server/scenarios
import ../main { expect_output }

test "example: ideal strings give equal temperament" with scenarios {
  expect_output(
    "measure 49 0\ntarget 49\ntarget 40\ntarget 88\ntarget 1\nbeats 37\n",
    """
      ok
      49 0 0.000 440.000
      40 0 0.000 261.626
      88 0 0.000 4186.009
      1 0 0.000 27.500
      37 0.00 0.00 0.00 0.00

      """,
  )
}

test "example: one measurement stretches every octave alike" with scenarios {
  expect_output(
    "measure 49 100\ntarget 49\ntarget 37\ntarget 43\ntarget 25\n",
    """
      ok
      49 100 0.000 440.000
      37 100 -1.212 219.846
      43 100 -0.606 311.018
      25 100 -2.425 109.846

      """,
  )
}

test "example: an octave's beats" with scenarios {
  expect_output("measure 49 100\nbeats 37\n", "ok\n37 0.24 0.09 -0.86 -3.00\n")
}

test "example: keys between and beyond the measured ones" with scenarios {
  expect_output(
    """
      measure 50 205
      measure 40 100
      inharm 45
      inharm 41
      inharm 44
      inharm 30
      inharm 60
      inharm 050
      measure 40 105
      measure 50 0
      inharm 45

      """,
    "ok\nok\n45 153\n41 111\n44 142\n30 100\n60 205\n50 205\nok\nok\n45 53\n",
  )
}

test "example: a second weights row" with scenarios {
  expect_output(
    "measure 1 100\nweights 1 1 0 0 0\nweights 49 0 1 0 0\ntarget 37\ntarget 60\ntarget 61\n",
    "ok\nok\nok\n37 100 -0.260 219.967\n60 100 0.238 830.724\n61 100 1.039 880.528\n",
  )
}

test "example: a weights row above key 76, and a CR that ends the input" with scenarios {
  expect_output(
    "measure 49 100\nweights 77 0 0 0 1\ntarget 88\ninharm 49\r",
    "ok\nok\n88 100 3.940 4195.547\nerror malformed\n",
  )
}

test "example: another reference" with scenarios {
  expect_output(
    """
      ref 49 442000
      measure 20 100
      target 49
      ref 40 261626
      target 40
      ref 12 440000
      ref 49 19999
      target 40

      """,
    """
      ok
      ok
      49 100 0.000 442.000
      ok
      40 100 0.000 261.626
      error range
      error range
      40 100 0.000 261.626

      """,
  )
}
