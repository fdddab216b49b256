// Whole sessions with readings that are far from their targets.
import server/scenarios
import ../main { expect_output }

test "example: a mistyped reading marks the pulls that rest on it" with scenarios {
  expect_output(
    """
      measure 49 0
      reading 37 219000
      reading 49 43800
      pull 36
      pull 37
      pull 38
      pull 43
      pull 49
      pull 88
      reading 61 876000
      pull 60
      pull 61
      pull 88
      forget 37
      pull 1
      reading 49 438000
      pull 43
      pull 1

      """,
    """
      ok
      ok
      ok
      36 -7.887 1.972 1.972 207.889
      37 -7.887 1.972 1.972 220.251
      38 -340.080 20.000 20.000 235.790 limited suspect
      43 -2001.044 20.000 20.000 314.742 limited suspect
      49 -3994.201 20.000 20.000 445.113 limited suspect
      88 -3994.201 20.000 20.000 4234.648 limited suspect
      ok
      60 -340.080 20.000 20.000 840.261 limited suspect
      61 -7.887 1.972 1.972 881.003
      88 -7.887 1.972 1.972 4190.779
      ok
      1 -3994.201 20.000 20.000 27.820 limited suspect
      ok
      43 -7.887 1.972 1.972 311.482
      1 -7.887 1.972 1.972 27.531

      """,
  )
}

test "example: readings at and past 600 cents" with scenarios {
  expect_output(
    """
      measure 49 0
      reading 43 440000
      reading 55 440000
      pull 43
      pull 49
      pull 55
      reading 43 440001
      pull 43
      pull 49
      pull 55
      reading 43 440000
      reading 55 439999
      pull 43
      pull 44
      pull 55
      forget 55
      pull 55

      """,
    """
      ok
      ok
      ok
      43 600.000 -20.000 -20.000 307.553 limited
      49 0.000 0.000 0.000 440.000
      55 -600.000 20.000 20.000 629.484 limited
      ok
      43 600.004 -20.000 -20.000 307.553 limited suspect
      49 0.002 0.000 0.000 440.000 suspect
      55 -600.000 20.000 20.000 629.484 limited
      ok
      ok
      43 600.000 -20.000 -20.000 307.553 limited
      44 500.000 -20.000 -20.000 325.841 limited suspect
      55 -600.004 20.000 20.000 629.484 limited suspect
      ok
      55 600.000 -20.000 -20.000 615.107 limited

      """,
  )
}

test "example: the suspect mark follows the settings, whatever the overpull row" with scenarios {
  expect_output(
    """
      reading 49 876000
      pull 49
      measure 49 0
      pull 49
      overpull 1 0 20
      pull 49
      target 49
      overpull 1 25 20
      ref 49 880000
      pull 49
      newpass
      reading 55 880000
      pull 55
      flatten 49 1
      pull 55
      flatten 55 1
      pull 55

      """,
    """
      ok
      error unmeasured
      ok
      49 1192.113 -20.000 -20.000 434.946 limited suspect
      ok
      49 1192.113 0.000 0.000 440.000 suspect
      49 0 0.000 440.000
      ok
      ok
      49 -7.887 1.972 1.972 881.003
      ok
      ok
      55 -600.000 20.000 20.000 1258.968 limited
      ok
      55 -600.001 20.000 20.001 1258.969 limited suspect
      ok
      55 -600.000 20.000 20.000 1258.968 limited

      """,
  )
}
