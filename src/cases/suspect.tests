// Whole sessions with readings that are far from their targets.
import server/scenarios
import ../main { expect_output }

test "example: a mistyped reading marks the pulls that rest on it" with scenarios {
  expect_output(
    """
      measure 49 0
      reading 37 219000
      reading 49 43800
      pull 36
      pull 37
      pull 38
      pull 43
      pull 49
      pull 88
      reading 61 876000
      pull 60
      pull 61
      pull 88
      forget 37
      pull 1
      reading 49 438000
      pull 43
      pull 1

      """,
    """
      ok
      ok
      ok
      36 -7.887 1.972 1.972 207.889
      37 -7.887 1.972 1.972 220.251
      38 -340.080 20.000 20.000 235.790 limited suspect
      43 -2001.044 20.000 20.000 314.742 limited suspect
      49 -3994.201 20.000 20.000 445.113 limited suspect
      88 -3994.201 20.000 20.000 4234.648 limited suspect
      ok
      60 -340.080 20.000 20.000 840.261 limited suspect
      61 -7.887 1.972 1.972 881.003
      88 -7.887 1.972 1.972 4190.779
      ok
      1 -3994.201 20.000 20.000 27.820 limited suspect
      ok
      43 -7.887 1.972 1.972 311.482
      1 -7.887 1.972 1.972 27.531

      """,
  )
}

test "example: readings at and past 600 cents" with scenarios {
  expect_output(
    """
      measure 49 0
      reading 43 440000
      reading 55 440000
      pull 43
      pull 49
      pull 55
      reading 43 440001
      pull 43
      pull 49
      pull 55
      reading 43 440000
      reading 55 439999
      pull 43
      pull 44
      pull 55
      forget 55
      pull 55

      """,
    """
      ok
      ok
      ok
      43 600.000 -20.000 -20.000 307.553 limited
      49 0.000 0.000 0.000 440.000
      55 -600.000 20.000 20.000 629.484 limited
      ok
      43 600.004 -20.000 -20.000 307.553 limited suspect
      49 0.002 0.000 0.000 440.000 suspect
      55 -600.000 20.000 20.000 629.484 limited
      ok
      ok
      43 600.000 -20.000 -20.000 307.553 limited
      44 500.000 -20.000 -20.000 325.841 limited suspect
      55 -600.004 20.000 20.000 629.484 limited suspect
      ok
      55 600.000 -20.000 -20.000 615.107 limited

      """,
  )
}

test "example: the suspect mark follows the settings, whatever the overpull row" with scenarios {
  expect_output(
    """
      reading 49 876000
      pull 49
      measure 49 0
      pull 49
      overpull 1 0 20
      pull 49
      target 49
      overpull 1 25 20
      ref 49 880000
      pull 49
      newpass
      reading 55 880000
      pull 55
      flatten 49 1
      pull 55
      flatten 55 1
      pull 55

      """,
    """
      ok
      error unmeasured
      ok
      49 1192.113 -20.000 -20.000 434.946 limited suspect
      ok
      49 1192.113 0.000 0.000 440.000 suspect
      49 0 0.000 440.000
      ok
      ok
      49 -7.887 1.972 1.972 881.003
      ok
      ok
      55 -600.000 20.000 20.000 1258.968 limited
      ok
      55 -600.001 20.000 20.001 1258.969 limited suspect
      ok
      55 -600.000 20.000 20.000 1258.968 limited

      """,
  )
}

test "example: readings as far from the reference pitch as they can be" with scenarios {
  expect_output(
    """
      measure 49 0
      ref 13 20000
      reading 13 20000
      pull 13
      reading 13 5000000
      pull 13
      pull 1
      ref 88 5000000
      newpass
      reading 88 20000
      overpull 88 50 100
      pull 87
      pull 88
      reading 88 4990000
      pull 88
      target 88

      """,
    """
      ok
      ok
      ok
      13 0.000 0.000 0.000 20.000
      ok
      13 9558.941 -20.000 -20.000 19.770 limited suspect
      1 9558.941 -20.000 -20.000 9.885 limited suspect
      ok
      ok
      ok
      ok
      87 -9558.941 20.000 20.000 4774.208 limited suspect
      88 -9558.941 100.000 100.000 5297.315 limited suspect
      ok
      88 -3.466 1.733 1.733 5005.008
      88 0 0.000 5000.000

      """,
  )
}

test "example: a mistyped reading is found in pulls, and put right" with scenarios {
  expect_output(
    """
      # Made-up values in the usual range for a mid-size grand, measured at the As
      measure 1 250
      measure 13 110
      measure 25 130
      measure 37 300
      measure 49 750
      measure 61 2100
      measure 73 6000
      weights 61 1 0 0 0
      flatten 49 11730
      flatten 44 9775
      overpull 61 35 25
      reading 13 54000
      reading 25 108000
      reading 37 21600
      reading 49 432000
      reading 85 3452000
      pulls
      forget 37
      pull 37
      reading 37 216000
      pull 37

      """,
    """
      ok
      ok
      ok
      ok
      ok
      ok
      ok
      ok
      ok
      ok
      ok
      ok
      ok
      ok
      ok
      ok
      1 -27.252 6.813 -1.177 27.481
      2 -27.252 6.813 10.847 29.318
      3 -27.252 6.813 11.135 31.067
      4 -27.252 6.813 11.417 32.920
      5 -27.252 6.813 11.708 34.883
      6 -27.252 6.813 11.999 36.963
      7 -27.252 6.813 12.290 39.168
      8 -27.252 6.813 2.810 41.270
      9 -27.252 6.813 12.873 43.979
      10 -27.252 6.813 13.155 46.602
      11 -27.252 6.813 13.446 49.381
      12 -27.252 6.813 13.737 52.327
      13 -27.252 6.813 2.298 55.073
      14 -27.358 6.839 14.159 58.749
      15 -27.464 6.866 14.302 62.248
      16 -27.569 6.892 14.421 65.953
      17 -27.675 6.919 14.548 69.880
      18 -27.781 6.945 14.694 74.042
      19 -27.887 6.972 14.822 78.451
      20 -27.993 6.998 5.178 82.654
      21 -28.099 7.025 15.096 88.072
      22 -28.205 7.051 15.215 93.315
      23 -28.310 7.078 15.342 98.871
      24 -28.416 7.104 15.488 104.759
      25 -28.522 7.131 3.886 110.247
      26 -360.801 20.000 28.576 118.481 limited suspect
      27 -693.080 20.000 28.663 125.532 limited suspect
      28 -1025.360 20.000 28.738 133.002 limited suspect
      29 -1357.639 20.000 28.826 140.918 limited suspect
      30 -1689.918 20.000 28.916 149.305 limited suspect
      31 -2022.197 20.000 29.004 158.192 limited suspect
      32 -2354.476 20.000 19.319 166.663 limited suspect
      33 -2686.755 20.000 29.181 177.582 limited suspect
      34 -3019.035 20.000 29.257 188.150 limited suspect
      35 -3351.314 20.000 29.344 199.348 limited suspect
      36 -3683.593 20.000 29.434 211.213 limited suspect
      37 -4015.872 20.000 17.792 222.273 limited suspect
      38 -3683.863 20.000 29.706 237.116 limited suspect
      39 -3351.854 20.000 29.890 251.242 limited suspect
      40 -3019.846 20.000 30.074 266.210 limited suspect
      41 -2687.837 20.000 30.258 282.070 limited suspect
      42 -2355.828 20.000 30.442 298.874 limited suspect
      43 -2023.819 20.000 30.626 316.680 limited suspect
      44 -1691.811 20.000 21.035 333.657 limited suspect
      45 -1359.802 20.000 30.994 355.537 limited suspect
      46 -1027.793 20.000 31.178 376.718 limited suspect
      47 -695.784 20.000 31.362 399.161 limited suspect
      48 -363.775 20.000 31.546 422.942 limited suspect
      49 -31.767 7.942 7.942 442.023
      50 -32.540 8.135 20.272 471.654
      51 -33.314 8.329 20.860 499.870
      52 -34.088 8.522 21.460 529.777
      53 -34.862 8.715 22.048 561.470
      54 -35.635 8.909 22.648 595.063
      55 -36.409 9.102 23.235 630.662
      56 -37.183 9.296 14.060 664.631
      57 -37.957 9.489 24.423 708.380
      58 -38.730 9.683 25.023 750.762
      59 -39.504 9.876 25.611 795.675
      60 -40.278 10.069 26.211 843.281
      61 -41.052 14.368 19.174 889.801
      62 -41.825 14.639 32.279 949.874
      63 -42.599 14.910 33.625 1007.139
      64 -43.373 15.181 35.000 1067.874
      65 -44.147 15.451 36.346 1132.254
      66 -44.920 15.722 37.721 1200.534
      67 -45.694 15.993 39.068 1272.911
      68 -46.468 16.264 30.667 1342.074
      69 -47.242 16.535 41.789 1431.042
      70 -48.015 16.805 43.163 1517.340
      71 -48.789 17.076 44.510 1608.817
      72 -49.563 17.347 45.884 1705.836
      73 -50.337 17.618 27.880 1788.573
      74 -51.110 17.889 41.829 1910.256
      75 -51.884 18.159 44.020 2026.409
      76 -52.658 18.430 46.238 2149.658
      77 -53.432 18.701 48.429 2280.368
      78 -54.205 18.972 50.648 2419.064
      79 -54.979 19.243 52.839 2566.155
      80 -55.753 19.514 45.283 2706.905
      81 -56.527 19.784 57.249 2887.757
      82 -57.300 20.055 59.468 3063.396
      83 -58.074 20.326 61.659 3249.665
      84 -58.848 20.597 63.877 3447.315
      85 -59.622 20.868 46.718 3616.281
      86 -59.622 20.868 60.395 3861.706
      87 -59.622 20.868 62.316 4095.876
      88 -59.622 20.868 64.264 4344.314
      ok
      37 -30.144 7.536 5.328 220.678
      ok
      37 -29.558 7.390 5.181 220.659

      """,
  )
}
