// Whole sessions that raise a flat piano.
import server/scenarios
import ../main { expect_output }

test "example: a flat key, a sharp one and one at pitch" with scenarios {
  expect_output(
    """
      measure 49 0
      reading 49 430000
      pull 49
      pull 37
      target 49
      reading 49 444000
      pull 49
      reading 49 440000
      pull 49

      """,
    """
      ok
      ok
      49 -39.800 9.950 9.950 442.536
      37 -39.800 9.950 9.950 221.268
      49 0 0.000 440.000
      ok
      49 15.667 -3.917 -3.917 439.006
      ok
      49 0.000 0.000 0.000 440.000

      """,
  )
}

test "example: pulls at and past the limit" with scenarios {
  expect_output(
    """
      measure 49 0
      reading 49 220000
      pull 49
      overpull 1 5 60
      pull 49
      overpull 1 5 59
      pull 49
      reading 49 880000
      pull 49
      overpull 1 0 0
      pull 49
      overpull 1 50 0
      pull 49

      """,
    """
      ok
      ok
      49 -1200.000 20.000 20.000 445.113 limited suspect
      ok
      49 -1200.000 60.000 60.000 455.517 suspect
      ok
      49 -1200.000 59.000 59.000 455.254 limited suspect
      ok
      49 1200.000 -59.000 -59.000 425.258 limited suspect
      ok
      49 1200.000 0.000 0.000 440.000 suspect
      ok
      49 1200.000 0.000 0.000 440.000 limited suspect

      """,
  )
}

test "example: a mid-size grand with three overpull rows" with scenarios {
  expect_output(
    """
      # Made-up values in the usual range for a mid-size grand, measured at the As
      measure 1 250
      measure 13 110
      measure 25 130
      measure 37 300
      measure 49 750
      measure 61 2100
      measure 73 6000
      weights 49 1 1 0 0
      weights 61 1 0 0 0
      overpull 55 35 25
      overpull 1 12 10
      overpull 27 28 25
      reading 85 3370000
      reading 1 26900
      reading 49 430000
      reading 25 107900
      reading 73 1705000
      pull 1
      pull 13
      pull 26
      pull 27
      pull 49
      pull 54
      pull 55
      pull 73
      pull 85
      pull 88
      target 85

      """,
    """
      ok
      ok
      ok
      ok
      ok
      ok
      ok
      ok
      ok
      ok
      ok
      ok
      ok
      ok
      ok
      ok
      ok
      1 -30.200 3.624 -4.366 27.431
      13 -30.163 3.620 -0.895 54.972
      26 -30.529 3.663 0.509 116.575
      27 -30.932 8.661 5.594 123.870
      49 -39.800 11.144 11.144 442.841
      54 -44.746 12.529 14.537 592.282
      55 -45.735 16.007 18.410 628.906
      73 -63.538 22.238 30.812 1791.604
      85 -99.554 25.000 49.161 3621.389 limited
      88 -99.554 25.000 54.270 4319.309 limited
      85 6000 24.161 3569.470

      """,
  )
}

test "example: a reading stays in hertz when its target moves" with scenarios {
  expect_output(
    """
      reading 37 218000
      measure 49 100
      pull 37
      ref 49 442000
      pull 37
      measure 49 400
      pull 37
      weights 1 1 0 0 0
      pull 37
      target 37
      ref 49 435000
      pull 37

      """,
    """
      ok
      ok
      37 -14.598 3.650 2.437 220.310
      ok
      37 -22.449 5.612 4.400 221.562
      ok
      37 -18.812 4.703 -0.147 220.981
      ok
      37 -22.623 5.656 4.616 221.590
      37 400 -1.039 220.867
      ok
      37 5.014 -1.254 -2.293 217.212

      """,
  )
}

test "example: forgetting a reading, and a new pass" with scenarios {
  expect_output(
    """
      measure 49 0
      newpass
      overpull 40 50 100
      reading 37 216000
      reading 49 443000
      reading 61 869000
      pull 43
      pull 49
      forget 49
      pull 49
      forget 49
      pull 31
      newpass
      pull 49
      forget 37
      reading 61 869000
      pull 49

      """,
    """
      ok
      ok
      ok
      ok
      ok
      ok
      43 -10.001 5.001 5.001 312.027
      49 11.764 -5.882 -5.882 438.508
      ok
      49 -26.772 13.386 13.386 443.415
      error unread
      31 -31.767 7.942 7.942 156.279
      ok
      error unread
      error unread
      ok
      49 -21.777 10.888 10.888 442.776

      """,
  )
}

test "example: the pulls of all 88 keys" with scenarios {
  expect_output(
    """
      measure 20 150
      measure 70 3000
      reading 13 54010
      reading 76 2051000
      overpull 88 50 1
      pulls
      beats 37

      """,
    """
      ok
      ok
      ok
      ok
      ok
      1 -16.036 4.009 -13.220 27.291
      2 -16.036 4.009 -12.781 28.921
      3 -16.036 4.009 -12.341 30.648
      4 -16.036 4.009 -11.902 32.479
      5 -16.036 4.009 -11.462 34.419
      6 -16.036 4.009 -11.023 36.475
      7 -16.036 4.009 -10.583 38.654
      8 -16.036 4.009 -10.144 40.963
      9 -16.036 4.009 -10.395 43.392
      10 -16.036 4.009 -10.647 45.966
      11 -16.036 4.009 -10.898 48.692
      12 -16.036 4.009 -11.150 51.580
      13 -16.036 4.009 -11.402 54.639
      14 -17.256 4.314 -10.657 57.913
      15 -18.476 4.619 -9.912 61.383
      16 -19.697 4.924 -9.168 65.061
      17 -20.917 5.229 -8.423 68.959
      18 -22.138 5.534 -7.679 73.091
      19 -23.358 5.839 -6.934 77.471
      20 -24.578 6.145 -6.189 82.113
      21 -25.799 6.450 -6.317 86.989
      22 -27.019 6.755 -6.444 92.155
      23 -28.239 7.060 -6.572 97.628
      24 -29.460 7.365 -6.699 103.425
      25 -30.680 7.670 -6.827 109.567
      26 -31.901 7.975 -6.263 116.120
      27 -33.121 8.280 -5.700 123.065
      28 -34.341 8.585 -5.136 130.425
      29 -35.562 8.890 -4.572 138.226
      30 -36.782 9.196 -4.009 146.493
      31 -38.003 9.501 -3.445 155.254
      32 -39.223 9.806 -2.882 164.540
      33 -40.443 10.111 -2.318 174.380
      34 -41.664 10.416 -1.754 184.810
      35 -42.884 10.721 -1.191 195.863
      36 -44.104 11.026 -0.627 207.577
      37 -45.325 11.331 -0.064 219.992
      38 -46.545 11.636 1.191 233.242
      39 -47.766 11.941 2.446 247.291
      40 -48.986 12.247 3.700 262.185
      41 -50.206 12.552 4.955 277.977
      42 -51.427 12.857 6.210 294.720
      43 -52.647 13.162 7.464 312.471
      44 -53.868 13.467 8.719 331.292
      45 -55.088 13.772 9.974 351.246
      46 -56.308 14.077 11.228 372.402
      47 -57.529 14.382 12.483 394.832
      48 -58.749 14.687 13.738 418.613
      49 -59.969 14.992 14.992 443.827
      50 -61.190 15.297 16.938 470.747
      51 -62.410 15.603 18.884 499.300
      52 -63.631 15.908 20.830 529.585
      53 -64.851 16.213 22.775 561.706
      54 -66.071 16.518 24.721 595.776
      55 -67.292 16.823 26.667 631.913
      56 -68.512 17.128 28.613 670.241
      57 -69.733 17.433 30.558 710.894
      58 -70.953 17.738 32.504 754.013
      59 -72.173 18.043 34.450 799.748
      60 -73.394 18.348 36.395 848.256
      61 -74.614 18.654 38.341 899.707
      62 -75.835 18.959 40.978 954.659
      63 -77.055 19.264 43.615 1012.967
      64 -78.275 19.569 46.252 1074.837
      65 -79.496 19.874 48.888 1140.486
      66 -80.716 20.000 51.346 1210.020 limited
      67 -81.936 20.000 53.678 1283.699 limited
      68 -83.157 20.000 56.010 1361.865 limited
      69 -84.377 20.000 58.341 1444.790 limited
      70 -85.598 20.000 60.673 1532.765 limited
      71 -86.818 20.000 63.186 1626.266 limited
      72 -88.038 20.000 65.698 1725.472 limited
      73 -89.259 20.000 68.211 1830.729 limited
      74 -90.479 20.000 71.415 1943.182 limited
      75 -91.700 20.000 74.619 2062.543 limited
      76 -92.920 20.000 77.822 2189.236 limited
      77 -92.920 20.000 81.026 2323.711 limited
      78 -92.920 20.000 84.230 2466.446 limited
      79 -92.920 20.000 87.434 2617.949 limited
      80 -92.920 20.000 90.637 2778.758 limited
      81 -92.920 20.000 93.841 2949.444 limited
      82 -92.920 20.000 97.045 3130.615 limited
      83 -92.920 20.000 99.558 3321.589 limited
      84 -92.920 20.000 102.070 3524.212 limited
      85 -92.920 20.000 104.583 3739.196 limited
      86 -92.920 20.000 107.787 3968.878 limited
      87 -92.920 20.000 110.991 4212.668 limited
      88 -92.920 1.000 95.194 4422.629 limited
      37 2.15 0.79 -7.73 -27.24

      """,
  )
}
