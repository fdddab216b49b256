// These tests run the real main on a simulated machine.
import system { FakeEnv, FakeStdout }
import unix { FakeStderr }
import server/scenarios { CommandResult, becomes_true, run_command, start_command }

fn with_tool(scene: fn()) { scenarios.run(main, autostart: false, scene) }

fn expect_output(input: [u8], output: Str) {
  with_tool(() => {
    expect run_command("", input: input) == CommandResult { stdout: output }
  })
}

test "example: ideal strings give equal temperament" with scenarios {
  expect_output(
    "measure 49 0\ntarget 49\ntarget 40\ntarget 88\ntarget 1\nbeats 37\n",
    """
      ok
      49 0 0.000 440.000
      40 0 0.000 261.626
      88 0 0.000 4186.009
      1 0 0.000 27.500
      37 0.00 0.00 0.00 0.00

      """,
  )
}

test "example: one measurement stretches every octave alike" with scenarios {
  expect_output(
    "measure 49 100\ntarget 49\ntarget 37\ntarget 43\ntarget 25\n",
    """
      ok
      49 100 0.000 440.000
      37 100 -1.212 219.846
      43 100 -0.606 311.018
      25 100 -2.425 109.846

      """,
  )
}

test "example: an octave's beats" with scenarios {
  expect_output("measure 49 100\nbeats 37\n", "ok\n37 0.24 0.09 -0.86 -3.00\n")
}

test "example: keys between and beyond the measured ones" with scenarios {
  expect_output(
    """
      measure 50 205
      measure 40 100
      inharm 45
      inharm 41
      inharm 44
      inharm 30
      inharm 60
      inharm 050
      measure 40 105
      measure 50 0
      inharm 45

      """,
    "ok\nok\n45 153\n41 111\n44 142\n30 100\n60 205\n50 205\nok\nok\n45 53\n",
  )
}

test "example: a second weights row" with scenarios {
  expect_output(
    "measure 1 100\nweights 1 1 0 0 0\nweights 49 0 1 0 0\ntarget 37\ntarget 60\ntarget 61\n",
    "ok\nok\nok\n37 100 -0.260 219.967\n60 100 0.238 830.724\n61 100 1.039 880.528\n",
  )
}

test "example: another reference" with scenarios {
  expect_output(
    """
      ref 49 442000
      measure 20 100
      target 49
      ref 40 261626
      target 40
      ref 12 440000
      ref 49 19999
      target 40

      """,
    """
      ok
      ok
      49 100 0.000 442.000
      ok
      40 100 0.000 261.626
      error range
      error range
      40 100 0.000 261.626

      """,
  )
}

test "example: each kind of refusal" with scenarios {
  expect_output(
    """
      target 49
      measure 49
      measure 49 x
      measure 49 -1
      measure 49 5 5
      measure 89 5
      measure 49 30001
      weights 1 0 0 0 0
      weights 1 101 0 0 0
      tune 4
      beats 77
      beats 76
      table
      table 1

      """,
    """
      error unmeasured
      error missing
      error malformed
      error malformed
      error malformed
      error range
      error range
      error zero
      error range
      error unknown
      error range
      error unmeasured
      error unmeasured
      error malformed

      """,
  )
}

test "example: comments, blank lines, spaces and line ends" with scenarios {
  expect_output(
    "# my piano\r\n\n  measure   49 100  \r\nmeasure 49 x\nmeasure 49 30001\ninharm 49\n"
      + "Measure 49 5\ninharm 88",
    "ok\nerror malformed\nerror range\n49 100\nerror unknown\n88 100\n",
  )
}

test "example: no input" with scenarios { expect_output("", "") }

test "example: any argument is a mistake in usage" with scenarios {
  with_tool(() => {
    for arguments in ["x", "--help", "-", "''"] {
      expect run_command(arguments, input: "measure 49 100\n")
        == CommandResult { exit_code: 2, stderr: "usage\n" }
    }
  })
}

test "example: a flat key, a sharp one and one at pitch" with scenarios {
  expect_output(
    """
      measure 49 0
      reading 49 430000
      pull 49
      pull 37
      target 49
      reading 49 444000
      pull 49
      reading 49 440000
      pull 49

      """,
    """
      ok
      ok
      49 -39.800 9.950 9.950 442.536
      37 -39.800 9.950 9.950 221.268
      49 0 0.000 440.000
      ok
      49 15.667 -3.917 -3.917 439.006
      ok
      49 0.000 0.000 0.000 440.000

      """,
  )
}

test "example: pulls at and past the limit" with scenarios {
  expect_output(
    """
      measure 49 0
      reading 49 220000
      pull 49
      overpull 1 5 60
      pull 49
      overpull 1 5 59
      pull 49
      reading 49 880000
      pull 49
      overpull 1 0 0
      pull 49
      overpull 1 50 0
      pull 49

      """,
    """
      ok
      ok
      49 -1200.000 20.000 20.000 445.113 limited suspect
      ok
      49 -1200.000 60.000 60.000 455.517 suspect
      ok
      49 -1200.000 59.000 59.000 455.254 limited suspect
      ok
      49 1200.000 -59.000 -59.000 425.258 limited suspect
      ok
      49 1200.000 0.000 0.000 440.000 suspect
      ok
      49 1200.000 0.000 0.000 440.000 limited suspect

      """,
  )
}

test "example: a mid-size grand with three overpull rows" with scenarios {
  expect_output(
    """
      # Made-up values in the usual range for a mid-size grand, measured at the As
      measure 1 250
      measure 13 110
      measure 25 130
      measure 37 300
      measure 49 750
      measure 61 2100
      measure 73 6000
      weights 49 1 1 0 0
      weights 61 1 0 0 0
      overpull 55 35 25
      overpull 1 12 10
      overpull 27 28 25
      reading 85 3370000
      reading 1 26900
      reading 49 430000
      reading 25 107900
      reading 73 1705000
      pull 1
      pull 13
      pull 26
      pull 27
      pull 49
      pull 54
      pull 55
      pull 73
      pull 85
      pull 88
      target 85

      """,
    """
      ok
      ok
      ok
      ok
      ok
      ok
      ok
      ok
      ok
      ok
      ok
      ok
      ok
      ok
      ok
      ok
      ok
      1 -30.200 3.624 -4.366 27.431
      13 -30.163 3.620 -0.895 54.972
      26 -30.529 3.663 0.509 116.575
      27 -30.932 8.661 5.594 123.870
      49 -39.800 11.144 11.144 442.841
      54 -44.746 12.529 14.537 592.282
      55 -45.735 16.007 18.410 628.906
      73 -63.538 22.238 30.812 1791.604
      85 -99.554 25.000 49.161 3621.389 limited
      88 -99.554 25.000 54.270 4319.309 limited
      85 6000 24.161 3569.470

      """,
  )
}

test "example: a reading stays in hertz when its target moves" with scenarios {
  expect_output(
    """
      reading 37 218000
      measure 49 100
      pull 37
      ref 49 442000
      pull 37
      measure 49 400
      pull 37
      weights 1 1 0 0 0
      pull 37
      target 37
      ref 49 435000
      pull 37

      """,
    """
      ok
      ok
      37 -14.598 3.650 2.437 220.310
      ok
      37 -22.449 5.612 4.400 221.562
      ok
      37 -18.812 4.703 -0.147 220.981
      ok
      37 -22.623 5.656 4.616 221.590
      37 400 -1.039 220.867
      ok
      37 5.014 -1.254 -2.293 217.212

      """,
  )
}

test "example: forgetting a reading, and a new pass" with scenarios {
  expect_output(
    """
      measure 49 0
      newpass
      overpull 40 50 100
      reading 37 216000
      reading 49 443000
      reading 61 869000
      pull 43
      pull 49
      forget 49
      pull 49
      forget 49
      pull 31
      newpass
      pull 49
      forget 37
      reading 61 869000
      pull 49

      """,
    """
      ok
      ok
      ok
      ok
      ok
      ok
      43 -10.001 5.001 5.001 312.027
      49 11.764 -5.882 -5.882 438.508
      ok
      49 -26.772 13.386 13.386 443.415
      error unread
      31 -31.767 7.942 7.942 156.279
      ok
      error unread
      error unread
      ok
      49 -21.777 10.888 10.888 442.776

      """,
  )
}

test "example: each kind of refusal in a pitch raise" with scenarios {
  expect_output(
    """
      pull 49
      pulls
      forget 49
      pull 89
      reading 49
      reading 49 430.5
      reading 49 19999
      reading 49 5000001
      reading 0 430000
      overpull 1 25
      overpull 1 -5 20
      overpull 1 51 20
      overpull 1 25 101
      overpulls 1 25 20
      newpass 1
      pulls 1
      forget
      forget 89
      measure 49 100
      pulls
      reading 49 430000
      pull 49

      """,
    """
      error unmeasured
      error unmeasured
      error unread
      error range
      error missing
      error malformed
      error range
      error range
      error range
      error missing
      error malformed
      error range
      error range
      error unknown
      error malformed
      error malformed
      error missing
      error range
      ok
      error unread
      ok
      49 -39.800 9.950 9.950 442.536

      """,
  )
}

test "example: the pulls of all 88 keys" with scenarios {
  expect_output(
    """
      measure 20 150
      measure 70 3000
      reading 13 54010
      reading 76 2051000
      overpull 88 50 1
      pulls
      beats 37

      """,
    """
      ok
      ok
      ok
      ok
      ok
      1 -16.036 4.009 -13.220 27.291
      2 -16.036 4.009 -12.781 28.921
      3 -16.036 4.009 -12.341 30.648
      4 -16.036 4.009 -11.902 32.479
      5 -16.036 4.009 -11.462 34.419
      6 -16.036 4.009 -11.023 36.475
      7 -16.036 4.009 -10.583 38.654
      8 -16.036 4.009 -10.144 40.963
      9 -16.036 4.009 -10.395 43.392
      10 -16.036 4.009 -10.647 45.966
      11 -16.036 4.009 -10.898 48.692
      12 -16.036 4.009 -11.150 51.580
      13 -16.036 4.009 -11.402 54.639
      14 -17.256 4.314 -10.657 57.913
      15 -18.476 4.619 -9.912 61.383
      16 -19.697 4.924 -9.168 65.061
      17 -20.917 5.229 -8.423 68.959
      18 -22.138 5.534 -7.679 73.091
      19 -23.358 5.839 -6.934 77.471
      20 -24.578 6.145 -6.189 82.113
      21 -25.799 6.450 -6.317 86.989
      22 -27.019 6.755 -6.444 92.155
      23 -28.239 7.060 -6.572 97.628
      24 -29.460 7.365 -6.699 103.425
      25 -30.680 7.670 -6.827 109.567
      26 -31.901 7.975 -6.263 116.120
      27 -33.121 8.280 -5.700 123.065
      28 -34.341 8.585 -5.136 130.425
      29 -35.562 8.890 -4.572 138.226
      30 -36.782 9.196 -4.009 146.493
      31 -38.003 9.501 -3.445 155.254
      32 -39.223 9.806 -2.882 164.540
      33 -40.443 10.111 -2.318 174.380
      34 -41.664 10.416 -1.754 184.810
      35 -42.884 10.721 -1.191 195.863
      36 -44.104 11.026 -0.627 207.577
      37 -45.325 11.331 -0.064 219.992
      38 -46.545 11.636 1.191 233.242
      39 -47.766 11.941 2.446 247.291
      40 -48.986 12.247 3.700 262.185
      41 -50.206 12.552 4.955 277.977
      42 -51.427 12.857 6.210 294.720
      43 -52.647 13.162 7.464 312.471
      44 -53.868 13.467 8.719 331.292
      45 -55.088 13.772 9.974 351.246
      46 -56.308 14.077 11.228 372.402
      47 -57.529 14.382 12.483 394.832
      48 -58.749 14.687 13.738 418.613
      49 -59.969 14.992 14.992 443.827
      50 -61.190 15.297 16.938 470.747
      51 -62.410 15.603 18.884 499.300
      52 -63.631 15.908 20.830 529.585
      53 -64.851 16.213 22.775 561.706
      54 -66.071 16.518 24.721 595.776
      55 -67.292 16.823 26.667 631.913
      56 -68.512 17.128 28.613 670.241
      57 -69.733 17.433 30.558 710.894
      58 -70.953 17.738 32.504 754.013
      59 -72.173 18.043 34.450 799.748
      60 -73.394 18.348 36.395 848.256
      61 -74.614 18.654 38.341 899.707
      62 -75.835 18.959 40.978 954.659
      63 -77.055 19.264 43.615 1012.967
      64 -78.275 19.569 46.252 1074.837
      65 -79.496 19.874 48.888 1140.486
      66 -80.716 20.000 51.346 1210.020 limited
      67 -81.936 20.000 53.678 1283.699 limited
      68 -83.157 20.000 56.010 1361.865 limited
      69 -84.377 20.000 58.341 1444.790 limited
      70 -85.598 20.000 60.673 1532.765 limited
      71 -86.818 20.000 63.186 1626.266 limited
      72 -88.038 20.000 65.698 1725.472 limited
      73 -89.259 20.000 68.211 1830.729 limited
      74 -90.479 20.000 71.415 1943.182 limited
      75 -91.700 20.000 74.619 2062.543 limited
      76 -92.920 20.000 77.822 2189.236 limited
      77 -92.920 20.000 81.026 2323.711 limited
      78 -92.920 20.000 84.230 2466.446 limited
      79 -92.920 20.000 87.434 2617.949 limited
      80 -92.920 20.000 90.637 2778.758 limited
      81 -92.920 20.000 93.841 2949.444 limited
      82 -92.920 20.000 97.045 3130.615 limited
      83 -92.920 20.000 99.558 3321.589 limited
      84 -92.920 20.000 102.070 3524.212 limited
      85 -92.920 20.000 104.583 3739.196 limited
      86 -92.920 20.000 107.787 3968.878 limited
      87 -92.920 20.000 110.991 4212.668 limited
      88 -92.920 1.000 95.194 4422.629 limited
      37 2.15 0.79 -7.73 -27.24

      """,
  )
}

test "example: a weights row above key 76, and a CR that ends the input" with scenarios {
  expect_output(
    "measure 49 100\nweights 77 0 0 0 1\ntarget 88\ninharm 49\r",
    "ok\nok\n88 100 3.940 4195.547\nerror malformed\n",
  )
}

test "example: a note is shifted in every octave" with scenarios {
  expect_output(
    """
      measure 49 0
      sharpen 40 1500
      target 4
      target 40
      target 88
      target 41
      flatten 44 2000
      target 44
      target 8
      target 40

      """,
    """
      ok
      ok
      4 0 1.500 32.732
      40 0 1.500 261.852
      88 0 1.500 4189.638
      41 0 0.000 277.183
      ok
      44 0 -2.000 329.247
      8 0 -2.000 41.156
      40 0 1.500 261.852

      """,
  )
}

test "example: a shift replaces its note's last one" with scenarios {
  expect_output(
    """
      sharpen 43 606
      target 43
      measure 49 100
      target 43
      target 55
      sharpen 7 3000
      target 43
      flatten 79 1
      target 43
      flatten 43 0
      target 43
      inharm 43

      """,
    """
      ok
      error unmeasured
      ok
      43 100 0.000 311.127
      55 100 1.212 622.690
      ok
      43 100 2.394 311.557
      ok
      43 100 -0.607 311.018
      ok
      43 100 -0.606 311.018
      43 100

      """,
  )
}

test "example: beats follow the shifted targets" with scenarios {
  expect_output(
    """
      measure 37 300
      measure 73 6000
      beats 56
      sharpen 8 50000
      beats 56
      target 56
      target 68
      flatten 080 050000
      beats 56
      target 56
      beats 57

      """,
    """
      ok
      ok
      56 19.78 7.29 -72.77 -262.12
      ok
      56 20.36 7.51 -74.91 -269.81
      56 3308 62.036 683.307
      68 5208 96.109 1393.777
      ok
      56 19.22 7.09 -70.70 -254.66
      56 3308 -37.964 644.956
      57 22.24 8.21 -81.95 -295.60

      """,
  )
}

test "example: a pitch raise follows the shifted targets" with scenarios {
  expect_output(
    """
      measure 49 0
      reading 40 255000
      reading 44 322000
      pull 40
      pull 42
      sharpen 52 40000
      flatten 42 4000
      pull 40
      pull 42
      pull 44
      newpass
      target 40

      """,
    """
      ok
      ok
      ok
      40 -44.408 11.102 11.102 263.309
      42 -42.469 10.617 10.617 295.471
      ok
      ok
      40 -84.408 20.000 60.000 270.852 limited
      42 -62.469 15.617 11.617 295.642
      44 -40.531 10.133 10.133 331.563
      ok
      40 0 40.000 267.741

      """,
  )
}

test "example: each kind of refusal of a shift" with scenarios {
  expect_output(
    """
      measure 49 0
      flatten 42 2500
      sharpen
      flatten 42
      sharpen 42 -1
      flatten 42 1.5
      sharpen 42 1 1
      sharpen 42 50001
      flatten 0 5
      flatten 89 5
      sharpens 42 5
      target 42

      """,
    """
      ok
      ok
      error missing
      error missing
      error malformed
      error malformed
      error malformed
      error range
      error range
      error range
      error unknown
      42 0 -2.500 293.241

      """,
  )
}

test "example: the table of an unequal temperament" with scenarios {
  expect_output(
    """
      ref 52 523251
      flatten 44 5865
      sharpen 45 1955
      flatten 46 7820
      measure 13 110
      measure 49 754
      measure 73 6000
      weights 55 1 0 0 0
      table

      """,
    """
      ok
      ok
      ok
      ok
      ok
      ok
      ok
      ok
      1 110 -12.246 27.306
      2 110 -11.823 28.937
      3 110 -11.390 30.665
      4 110 -10.966 32.497
      5 110 -10.963 34.429
      6 110 -10.947 36.477
      7 110 -10.943 38.646
      8 110 -16.805 40.805
      9 110 -8.984 43.428
      10 110 -18.756 45.751
      11 110 -10.932 48.691
      12 110 -10.916 51.587
      13 110 -10.913 54.654
      14 128 -10.546 57.917
      15 146 -10.171 61.374
      16 164 -9.804 65.037
      17 182 -9.858 68.902
      18 199 -9.896 72.998
      19 217 -9.950 77.336
      20 235 -15.868 81.655
      21 253 -8.105 86.899
      22 271 -17.933 91.545
      23 289 -10.167 97.425
      24 307 -10.208 103.216
      25 325 -10.262 109.350
      26 343 -9.677 115.891
      27 360 -9.080 122.825
      28 378 -8.495 130.172
      29 396 -8.331 137.926
      30 414 -8.166 146.141
      31 432 -8.001 154.846
      32 450 -13.702 163.514
      33 468 -5.720 174.038
      34 486 -15.330 183.366
      35 504 -7.346 195.168
      36 521 -7.166 206.795
      37 539 -7.001 219.112
      38 557 -6.198 232.249
      39 575 -5.398 246.173
      40 593 -4.595 260.932
      41 611 -4.212 276.509
      42 629 -3.829 293.016
      43 647 -3.446 310.508
      44 665 -8.929 327.932
      45 682 -0.726 349.082
      46 700 -10.118 367.838
      47 718 -1.915 391.562
      48 736 -1.532 414.937
      49 754 -1.149 439.708
      50 973 -0.766 465.957
      51 1191 -0.383 493.774
      52 1410 0.000 523.251
      53 1628 -0.034 554.354
      54 1847 -0.071 587.305
      55 2066 -0.108 622.215
      56 2284 -6.007 656.971
      57 2503 1.761 699.167
      58 2721 -8.048 736.557
      59 2940 -0.265 783.871
      60 3158 -0.299 830.466
      61 3377 -0.336 879.829
      62 3596 2.702 933.783
      63 3814 5.728 991.040
      64 4033 8.766 1051.814
      65 4251 11.375 1116.039
      66 4470 13.993 1184.192
      67 4689 5.259 1248.294
      68 4907 -0.073 1318.454
      69 5126 8.263 1403.596
      70 5344 -0.979 1479.141
      71 5563 7.373 1574.673
      72 5781 7.905 1668.821
      73 6000 8.437 1768.598
      74 6000 12.044 1877.672
      75 6000 15.637 1993.457
      76 6000 19.244 2116.399
      77 6000 22.419 2246.363
      78 6000 25.606 2384.324
      79 6000 17.441 2514.218
      80 6000 12.675 2656.398
      81 6000 21.581 2828.870
      82 6000 12.905 2982.101
      83 6000 21.826 3175.748
      84 6000 22.924 3366.724
      85 6000 24.025 3569.188
      86 6000 27.632 3789.310
      87 6000 31.225 4022.974
      88 6000 34.832 4271.082

      """,
  )
}

test "example: Werckmeister III, as it's listed from C" with scenarios {
  expect_output(
    """
      measure 49 0
      flatten 40 0
      flatten 41 9775
      flatten 42 7820
      flatten 43 5865
      flatten 44 9775
      flatten 45 1955
      flatten 46 11730
      flatten 47 3910
      flatten 48 7820
      flatten 49 11730
      flatten 50 3910
      flatten 51 7820
      target 40
      target 42
      target 44
      target 46
      target 49
      target 56
      target 1
      target 88

      """,
    """
      ok
      ok
      ok
      ok
      ok
      ok
      ok
      ok
      ok
      ok
      ok
      ok
      ok
      40 0 11.730 263.404
      42 0 3.910 294.329
      44 0 1.955 330.000
      46 0 0.000 369.994
      49 0 0.000 440.000
      56 0 1.955 660.000
      1 0 0.000 27.500
      88 0 11.730 4214.468

      """,
  )
}

test "example: the reference moves to a shifted note, and shifts lie 100 cents apart"
    with scenarios {
  expect_output(
    """
      measure 49 0
      sharpen 40 11730
      target 52
      target 49
      ref 52 526808
      target 52
      target 49
      target 40
      ref 49 440000
      target 52
      target 50
      sharpen 1 50000
      flatten 50 50000
      target 50
      target 49
      flatten 85 50000
      sharpen 2 50000
      target 50
      sharpen 37 0
      target 50
      target 52

      """,
    """
      ok
      ok
      52 0 11.730 526.808
      49 0 0.000 440.000
      ok
      52 0 0.000 526.808
      49 0 -11.730 440.000
      40 0 0.000 263.404
      ok
      52 0 11.730 526.808
      50 0 0.000 466.164
      ok
      ok
      50 0 -100.000 440.000
      49 0 0.000 440.000
      ok
      ok
      50 0 100.000 493.883
      ok
      50 0 50.000 479.823
      52 0 11.730 526.808

      """,
  )
}

test "example: beats and pulls follow a shift of the reference key's note" with scenarios {
  expect_output(
    """
      measure 37 300
      measure 73 6000
      reading 56 650000
      target 56
      beats 56
      beats 49
      pull 56
      sharpen 61 20000
      target 56
      target 61
      beats 56
      beats 49
      pull 56
      pull 49
      sharpen 56 20000
      target 56
      beats 56
      pull 56

      """,
    """
      ok
      ok
      ok
      56 3308 12.036 663.854
      56 19.78 7.29 -72.77 -262.12
      49 7.64 2.81 -27.81 -99.20
      56 -36.512 9.128 21.164 667.364
      ok
      56 3308 -7.964 656.229
      61 4100 20.640 890.554
      56 19.56 7.21 -71.94 -259.11
      49 7.64 2.81 -27.81 -99.20
      56 -16.512 4.128 -3.836 657.796
      49 -16.512 4.128 4.128 441.050
      ok
      56 3308 12.036 663.854
      56 19.78 7.29 -72.77 -262.12
      56 -36.512 9.128 21.164 667.364

      """,
  )
}

test "example: a mistyped reading marks the pulls that rest on it" with scenarios {
  expect_output(
    """
      measure 49 0
      reading 37 219000
      reading 49 43800
      pull 36
      pull 37
      pull 38
      pull 43
      pull 49
      pull 88
      reading 61 876000
      pull 60
      pull 61
      pull 88
      forget 37
      pull 1
      reading 49 438000
      pull 43
      pull 1

      """,
    """
      ok
      ok
      ok
      36 -7.887 1.972 1.972 207.889
      37 -7.887 1.972 1.972 220.251
      38 -340.080 20.000 20.000 235.790 limited suspect
      43 -2001.044 20.000 20.000 314.742 limited suspect
      49 -3994.201 20.000 20.000 445.113 limited suspect
      88 -3994.201 20.000 20.000 4234.648 limited suspect
      ok
      60 -340.080 20.000 20.000 840.261 limited suspect
      61 -7.887 1.972 1.972 881.003
      88 -7.887 1.972 1.972 4190.779
      ok
      1 -3994.201 20.000 20.000 27.820 limited suspect
      ok
      43 -7.887 1.972 1.972 311.482
      1 -7.887 1.972 1.972 27.531

      """,
  )
}

test "example: readings at and past 600 cents" with scenarios {
  expect_output(
    """
      measure 49 0
      reading 43 440000
      reading 55 440000
      pull 43
      pull 49
      pull 55
      reading 43 440001
      pull 43
      pull 49
      pull 55
      reading 43 440000
      reading 55 439999
      pull 43
      pull 44
      pull 55
      forget 55
      pull 55

      """,
    """
      ok
      ok
      ok
      43 600.000 -20.000 -20.000 307.553 limited
      49 0.000 0.000 0.000 440.000
      55 -600.000 20.000 20.000 629.484 limited
      ok
      43 600.004 -20.000 -20.000 307.553 limited suspect
      49 0.002 0.000 0.000 440.000 suspect
      55 -600.000 20.000 20.000 629.484 limited
      ok
      ok
      43 600.000 -20.000 -20.000 307.553 limited
      44 500.000 -20.000 -20.000 325.841 limited suspect
      55 -600.004 20.000 20.000 629.484 limited suspect
      ok
      55 600.000 -20.000 -20.000 615.107 limited

      """,
  )
}

test "example: the suspect mark follows the settings, whatever the overpull row" with scenarios {
  expect_output(
    """
      reading 49 876000
      pull 49
      measure 49 0
      pull 49
      overpull 1 0 20
      pull 49
      target 49
      overpull 1 25 20
      ref 49 880000
      pull 49
      newpass
      reading 55 880000
      pull 55
      flatten 49 1
      pull 55
      flatten 55 1
      pull 55

      """,
    """
      ok
      error unmeasured
      ok
      49 1192.113 -20.000 -20.000 434.946 limited suspect
      ok
      49 1192.113 0.000 0.000 440.000 suspect
      49 0 0.000 440.000
      ok
      ok
      49 -7.887 1.972 1.972 881.003
      ok
      ok
      55 -600.000 20.000 20.000 1258.968 limited
      ok
      55 -600.001 20.000 20.001 1258.969 limited suspect
      ok
      55 -600.000 20.000 20.000 1258.968 limited

      """,
  )
}

test "bytes that aren't UTF-8 are just part of a field" with scenarios {
  bad: [u8; 2] = [0xff, 0]
  expect_output(
    concat(["\u{feff}table\n", bad, "\ninharm ", bad, "\n# ", bad]),
    "error unknown\nerror unknown\nerror malformed\n",
  )
}

test "a line is answered before the input ends" with scenarios {
  with_tool(() => {
    process = start_command("")
    process.type_text("measure 49 100\ninh")
    expect becomes_true(1s, () => process.stdout() == "ok\n")

    process.type_text("arm 1\n")
    expect becomes_true(1s, () => process.stdout() == "ok\n1 100\n")

    process.close_input()
    expect process.wait_for_exit(1s) == 0
  })
}

test "output that fails ends the run, and the lines already printed stand" with scenarios {
  with_tool(() => {
    process = start_command("")
    process.type_text("measure 49 100\n")
    expect becomes_true(1s, () => process.stdout() == "ok\n")

    process.close_output()
    process.type_text("table\n")
    expect process.wait_for_exit(1s) == 3
    expect (process.stdout(), process.stderr()) == ("ok\n", "io\n")
  })
}

// Input that arrives in these chunks, where none is a read that fails.
shared type ChunkedInput { chunks: List<Text?> = [] }

ChunkedInput is Stdin {
  fn read(edit self, _max_bytes: Int) -> Stdin.read {
    if @chunks.is_empty() { return :closed }
    chunk = @chunks.remove(0) else return :failed(:other)
    :ok(chunk.into_bytes())
  }

  fn read_into(edit self, edit _into: [u8]) -> Stdin.read_into { panic("main reads by chunks") }
  fn open_file(self) -> Stdin.open_file { :stream }
  fn stat_file(self) -> Stdin.stat_file { :stream }
}

fn run_on_chunks(chunks: [Text?]) -> CommandResult {
  var stdout = FakeStdout.new(), stderr = FakeStderr.new()
  exit_code = with Env = FakeEnv.new(),
      Stdin = ChunkedInput { chunks },
      Stdout = edit stdout,
      Stderr = edit stderr {
    main()
  }

  CommandResult { exit_code, stdout: stdout.out.utf8_lossy(), stderr: stderr.bytes.utf8_lossy() }
}

test "wherever reading fails, just the lines that had ended are answered" {
  input = "measure 49 100\r\ninharm 12\ntune\ntarget 49\n"
  answers = ["ok\n", "12 100\n", "error unknown\n", "49 100 0.000 440.000\n"]
  cut = each(1..=input.size)
  arrived = input.first_bytes(cut)
  expect run_on_chunks([arrived, none, "\ninharm 1\n"]) == CommandResult {
    exit_code: 3,
    stdout: answers[..arrived.count("\n")].join(""),
    stderr: "io\n",
  }
}

test "a last line with no LF is answered if the input ends, but not if it fails" {
  expect run_on_chunks(["measure 49 100\ninh", "arm 1"]) == CommandResult { stdout: "ok\n1 100\n" }
  expect run_on_chunks(["measure 49 100\ninh", "arm 1", none])
    == CommandResult { exit_code: 3, stdout: "ok\n", stderr: "io\n" }
}

test "answers that fill several batches are printed once each, in order" {
  tables = 100
  one_table = run_on_chunks(["measure 49 100\ntable\n"]).stdout.trim_prefix("ok\n")
  expect tables * one_table.size > 2 * output_batch_bytes

  var input = "measure 49 100\n", output = "ok\n"
  for at in 0..tables {
    key = at % 88 + 1
    input.add("table\ninharm {key}\n")
    output.add("{one_table}{key} 100\n")
  }

  expect run_on_chunks([input]) == CommandResult { stdout: output }
}
