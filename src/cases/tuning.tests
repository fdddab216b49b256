// Whole sessions that measure a piano, and ask for its targets and beats.
import server/scenarios
import ../main { expect_output }

test "example: ideal strings give equal temperament" with scenarios {
  expect_output(
    "measure 49 0\ntarget 49\ntarget 40\ntarget 88\ntarget 1\nbeats 37\n",
    """
      ok
      49 0 0.000 440.000
      40 0 0.000 261.626
      88 0 0.000 4186.009
      1 0 0.000 27.500
      37 0.00 0.00 0.00 0.00

      """,
  )
}

test "example: one measurement stretches every octave alike" with scenarios {
  expect_output(
    "measure 49 100\ntarget 49\ntarget 37\ntarget 43\ntarget 25\n",
    """
      ok
      49 100 0.000 440.000
      37 100 -1.212 219.846
      43 100 -0.606 311.018
      25 100 -2.425 109.846

      """,
  )
}

test "example: an octave's beats" with scenarios {
  expect_output("measure 49 100\nbeats 37\n", "ok\n37 0.24 0.09 -0.86 -3.00\n")
}

test "example: keys between and beyond the measured ones" with scenarios {
  expect_output(
    """
      measure 50 205
      measure 40 100
      inharm 45
      inharm 41
      inharm 44
      inharm 30
      inharm 60
      inharm 050
      measure 40 105
      measure 50 0
      inharm 45

      """,
    "ok\nok\n45 153\n41 111\n44 142\n30 100\n60 205\n50 205\nok\nok\n45 53\n",
  )
}

test "example: a second weights row" with scenarios {
  expect_output(
    "measure 1 100\nweights 1 1 0 0 0\nweights 49 0 1 0 0\ntarget 37\ntarget 60\ntarget 61\n",
    "ok\nok\nok\n37 100 -0.260 219.967\n60 100 0.238 830.724\n61 100 1.039 880.528\n",
  )
}

test "example: a weights row above key 76, and a CR that ends the input" with scenarios {
  expect_output(
    "measure 49 100\nweights 77 0 0 0 1\ntarget 88\ninharm 49\r",
    "ok\nok\n88 100 3.940 4195.547\nerror malformed\n",
  )
}

test "example: another reference" with scenarios {
  expect_output(
    """
      ref 49 442000
      measure 20 100
      target 49
      ref 40 261626
      target 40
      ref 12 440000
      ref 49 19999
      target 40

      """,
    """
      ok
      ok
      49 100 0.000 442.000
      ok
      40 100 0.000 261.626
      error range
      error range
      40 100 0.000 261.626

      """,
  )
}

test "example: a half goes away from zero, and a zero has no sign" with scenarios {
  expect_output(
    """
      measure 49 250
      weights 1 1 0 0 0
      target 37
      target 61
      measure 49 1
      target 48
      target 50
      beats 37

      """,
    """
      ok
      ok
      37 250 -0.650 219.917
      61 250 0.650 880.330
      ok
      48 1 0.000 415.305
      50 1 0.000 466.164
      37 0.00 0.00 -0.02 -0.04

      """,
  )
}

test "example: an octave that's tuned to one type doesn't beat in it" with scenarios {
  expect_output(
    """
      measure 49 700
      measure 61 6000
      weights 49 100 0 0 0
      beats 49
      target 61
      weights 49 0 7 0 0
      beats 49
      target 61
      weights 49 0 0 1 0
      beats 49
      target 61
      weights 49 0 0 0 100
      beats 49
      target 61
      weights 49 0 0 0 0
      target 61

      """,
    """
      ok
      ok
      ok
      49 0.00 8.52 34.44 87.45
      61 6000 1.819 880.925
      ok
      49 -4.22 0.00 21.48 69.79
      61 6000 -6.495 876.705
      ok
      49 -11.21 -14.10 0.00 40.55
      61 6000 -20.351 869.716
      ok
      49 -20.90 -33.66 -29.78 0.00
      61 6000 -39.749 860.025
      error zero
      61 6000 -39.749 860.025

      """,
  )
}

test "example: the lowest and the highest reference key" with scenarios {
  expect_output(
    """
      measure 1 250
      measure 37 300
      measure 88 30000
      weights 61 1 0 0 0
      ref 13 55000
      target 1
      target 7
      target 13
      target 88
      beats 1
      ref 88 4300000
      target 88
      target 82
      target 76
      target 1
      beats 1
      ref 89 4300000
      ref 88 5000001
      target 88

      """,
    """
      ok
      ok
      ok
      ok
      ok
      1 250 -2.977 27.453
      7 258 -1.489 38.857
      13 267 0.000 55.000
      88 30000 193.323 4680.549
      1 0.07 0.03 -0.26 -0.92
      ok
      88 30000 0.000 4300.000
      82 26506 -29.893 2988.510
      76 23012 -59.785 2077.021
      1 250 -164.441 25.689
      1 0.07 0.03 -0.25 -0.86
      error range
      error range
      88 30000 0.000 4300.000

      """,
  )
}
