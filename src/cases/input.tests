// Whole sessions that show how lines are read, and why they're refused.
import server/scenarios
import ../main { expect_output }

test "example: no input" with scenarios { expect_output("", "") }

test "example: comments, blank lines, spaces and line ends" with scenarios {
  expect_output(
    "# my piano\r\n\n  measure   49 100  \r\nmeasure 49 x\nmeasure 49 30001\ninharm 49\n"
      + "Measure 49 5\ninharm 88",
    "ok\nerror malformed\nerror range\n49 100\nerror unknown\n88 100\n",
  )
}

test "bytes that aren't UTF-8 are just part of a field" with scenarios {
  bad: [u8; 2] = [0xff, 0]
  expect_output(
    concat(["\u{feff}table\n", bad, "\ninharm ", bad, "\n# ", bad]),
    "error unknown\nerror unknown\nerror malformed\n",
  )
}

test "example: each kind of refusal" with scenarios {
  expect_output(
    """
      target 49
      measure 49
      measure 49 x
      measure 49 -1
      measure 49 5 5
      measure 89 5
      measure 49 30001
      weights 1 0 0 0 0
      weights 1 101 0 0 0
      tune 4
      beats 77
      beats 76
      table
      table 1

      """,
    """
      error unmeasured
      error missing
      error malformed
      error malformed
      error malformed
      error range
      error range
      error zero
      error range
      error unknown
      error range
      error unmeasured
      error unmeasured
      error malformed

      """,
  )
}

test "example: each kind of refusal of a shift" with scenarios {
  expect_output(
    """
      measure 49 0
      flatten 42 2500
      sharpen
      flatten 42
      sharpen 42 -1
      flatten 42 1.5
      sharpen 42 1 1
      sharpen 42 50001
      flatten 0 5
      flatten 89 5
      sharpens 42 5
      target 42

      """,
    """
      ok
      ok
      error missing
      error missing
      error malformed
      error malformed
      error malformed
      error range
      error range
      error range
      error unknown
      42 0 -2.500 293.241

      """,
  )
}

test "example: each kind of refusal in a pitch raise" with scenarios {
  expect_output(
    """
      pull 49
      pulls
      forget 49
      pull 89
      reading 49
      reading 49 430.5
      reading 49 19999
      reading 49 5000001
      reading 0 430000
      overpull 1 25
      overpull 1 -5 20
      overpull 1 51 20
      overpull 1 25 101
      overpulls 1 25 20
      newpass 1
      pulls 1
      forget
      forget 89
      measure 49 100
      pulls
      reading 49 430000
      pull 49

      """,
    """
      error unmeasured
      error unmeasured
      error unread
      error range
      error missing
      error malformed
      error range
      error range
      error range
      error missing
      error malformed
      error range
      error range
      error unknown
      error malformed
      error malformed
      error missing
      error range
      ok
      error unread
      ok
      49 -39.800 9.950 9.950 442.536

      """,
  )
}

test "example: tabs, a byte-order mark, a late #, huge numbers and a second CR" with scenarios {
  expect_output(
    """
      \u{feff}measure 49 100
      measure\t49 100
      measure 49 100\t
      \t
         # a comment
      measure 49 100 # A4
      measure 000000000000000000000049 000000000000000000000100
      table # all
      inharm +49
      inharm 18446744073709551665
      measure 49 99999999999999999999999999
      weights 1 1 1 1 1 1 1 1
      inharm 49\r\r
      inharm 49\r

      """,
    """
      error unknown
      error unknown
      error malformed
      error unknown
      error malformed
      ok
      error malformed
      error malformed
      error range
      error range
      error malformed
      error malformed
      49 100

      """,
  )
}
