// Whole sessions that shift notes, and the targets, beats and pulls that follow.
import server/scenarios
import ../main { expect_output }

test "example: a note is shifted in every octave" with scenarios {
  expect_output(
    """
      measure 49 0
      sharpen 40 1500
      target 4
      target 40
      target 88
      target 41
      flatten 44 2000
      target 44
      target 8
      target 40

      """,
    """
      ok
      ok
      4 0 1.500 32.732
      40 0 1.500 261.852
      88 0 1.500 4189.638
      41 0 0.000 277.183
      ok
      44 0 -2.000 329.247
      8 0 -2.000 41.156
      40 0 1.500 261.852

      """,
  )
}

test "example: a shift replaces its note's last one" with scenarios {
  expect_output(
    """
      sharpen 43 606
      target 43
      measure 49 100
      target 43
      target 55
      sharpen 7 3000
      target 43
      flatten 79 1
      target 43
      flatten 43 0
      target 43
      inharm 43

      """,
    """
      ok
      error unmeasured
      ok
      43 100 0.000 311.127
      55 100 1.212 622.690
      ok
      43 100 2.394 311.557
      ok
      43 100 -0.607 311.018
      ok
      43 100 -0.606 311.018
      43 100

      """,
  )
}

test "example: Werckmeister III, as it's listed from C" with scenarios {
  expect_output(
    """
      measure 49 0
      flatten 40 0
      flatten 41 9775
      flatten 42 7820
      flatten 43 5865
      flatten 44 9775
      flatten 45 1955
      flatten 46 11730
      flatten 47 3910
      flatten 48 7820
      flatten 49 11730
      flatten 50 3910
      flatten 51 7820
      target 40
      target 42
      target 44
      target 46
      target 49
      target 56
      target 1
      target 88

      """,
    """
      ok
      ok
      ok
      ok
      ok
      ok
      ok
      ok
      ok
      ok
      ok
      ok
      ok
      40 0 11.730 263.404
      42 0 3.910 294.329
      44 0 1.955 330.000
      46 0 0.000 369.994
      49 0 0.000 440.000
      56 0 1.955 660.000
      1 0 0.000 27.500
      88 0 11.730 4214.468

      """,
  )
}

test "example: the reference moves to a shifted note, and shifts lie 100 cents apart"
    with scenarios {
  expect_output(
    """
      measure 49 0
      sharpen 40 11730
      target 52
      target 49
      ref 52 526808
      target 52
      target 49
      target 40
      ref 49 440000
      target 52
      target 50
      sharpen 1 50000
      flatten 50 50000
      target 50
      target 49
      flatten 85 50000
      sharpen 2 50000
      target 50
      sharpen 37 0
      target 50
      target 52

      """,
    """
      ok
      ok
      52 0 11.730 526.808
      49 0 0.000 440.000
      ok
      52 0 0.000 526.808
      49 0 -11.730 440.000
      40 0 0.000 263.404
      ok
      52 0 11.730 526.808
      50 0 0.000 466.164
      ok
      ok
      50 0 -100.000 440.000
      49 0 0.000 440.000
      ok
      ok
      50 0 100.000 493.883
      ok
      50 0 50.000 479.823
      52 0 11.730 526.808

      """,
  )
}

test "example: the table of an unequal temperament" with scenarios {
  expect_output(
    """
      ref 52 523251
      flatten 44 5865
      sharpen 45 1955
      flatten 46 7820
      measure 13 110
      measure 49 754
      measure 73 6000
      weights 55 1 0 0 0
      table

      """,
    """
      ok
      ok
      ok
      ok
      ok
      ok
      ok
      ok
      1 110 -12.246 27.306
      2 110 -11.823 28.937
      3 110 -11.390 30.665
      4 110 -10.966 32.497
      5 110 -10.963 34.429
      6 110 -10.947 36.477
      7 110 -10.943 38.646
      8 110 -16.805 40.805
      9 110 -8.984 43.428
      10 110 -18.756 45.751
      11 110 -10.932 48.691
      12 110 -10.916 51.587
      13 110 -10.913 54.654
      14 128 -10.546 57.917
      15 146 -10.171 61.374
      16 164 -9.804 65.037
      17 182 -9.858 68.902
      18 199 -9.896 72.998
      19 217 -9.950 77.336
      20 235 -15.868 81.655
      21 253 -8.105 86.899
      22 271 -17.933 91.545
      23 289 -10.167 97.425
      24 307 -10.208 103.216
      25 325 -10.262 109.350
      26 343 -9.677 115.891
      27 360 -9.080 122.825
      28 378 -8.495 130.172
      29 396 -8.331 137.926
      30 414 -8.166 146.141
      31 432 -8.001 154.846
      32 450 -13.702 163.514
      33 468 -5.720 174.038
      34 486 -15.330 183.366
      35 504 -7.346 195.168
      36 521 -7.166 206.795
      37 539 -7.001 219.112
      38 557 -6.198 232.249
      39 575 -5.398 246.173
      40 593 -4.595 260.932
      41 611 -4.212 276.509
      42 629 -3.829 293.016
      43 647 -3.446 310.508
      44 665 -8.929 327.932
      45 682 -0.726 349.082
      46 700 -10.118 367.838
      47 718 -1.915 391.562
      48 736 -1.532 414.937
      49 754 -1.149 439.708
      50 973 -0.766 465.957
      51 1191 -0.383 493.774
      52 1410 0.000 523.251
      53 1628 -0.034 554.354
      54 1847 -0.071 587.305
      55 2066 -0.108 622.215
      56 2284 -6.007 656.971
      57 2503 1.761 699.167
      58 2721 -8.048 736.557
      59 2940 -0.265 783.871
      60 3158 -0.299 830.466
      61 3377 -0.336 879.829
      62 3596 2.702 933.783
      63 3814 5.728 991.040
      64 4033 8.766 1051.814
      65 4251 11.375 1116.039
      66 4470 13.993 1184.192
      67 4689 5.259 1248.294
      68 4907 -0.073 1318.454
      69 5126 8.263 1403.596
      70 5344 -0.979 1479.141
      71 5563 7.373 1574.673
      72 5781 7.905 1668.821
      73 6000 8.437 1768.598
      74 6000 12.044 1877.672
      75 6000 15.637 1993.457
      76 6000 19.244 2116.399
      77 6000 22.419 2246.363
      78 6000 25.606 2384.324
      79 6000 17.441 2514.218
      80 6000 12.675 2656.398
      81 6000 21.581 2828.870
      82 6000 12.905 2982.101
      83 6000 21.826 3175.748
      84 6000 22.924 3366.724
      85 6000 24.025 3569.188
      86 6000 27.632 3789.310
      87 6000 31.225 4022.974
      88 6000 34.832 4271.082

      """,
  )
}

test "example: beats follow the shifted targets" with scenarios {
  expect_output(
    """
      measure 37 300
      measure 73 6000
      beats 56
      sharpen 8 50000
      beats 56
      target 56
      target 68
      flatten 080 050000
      beats 56
      target 56
      beats 57

      """,
    """
      ok
      ok
      56 19.78 7.29 -72.77 -262.12
      ok
      56 20.36 7.51 -74.91 -269.81
      56 3308 62.036 683.307
      68 5208 96.109 1393.777
      ok
      56 19.22 7.09 -70.70 -254.66
      56 3308 -37.964 644.956
      57 22.24 8.21 -81.95 -295.60

      """,
  )
}

test "example: a pitch raise follows the shifted targets" with scenarios {
  expect_output(
    """
      measure 49 0
      reading 40 255000
      reading 44 322000
      pull 40
      pull 42
      sharpen 52 40000
      flatten 42 4000
      pull 40
      pull 42
      pull 44
      newpass
      target 40

      """,
    """
      ok
      ok
      ok
      40 -44.408 11.102 11.102 263.309
      42 -42.469 10.617 10.617 295.471
      ok
      ok
      40 -84.408 20.000 60.000 270.852 limited
      42 -62.469 15.617 11.617 295.642
      44 -40.531 10.133 10.133 331.563
      ok
      40 0 40.000 267.741

      """,
  )
}

test "example: beats and pulls follow a shift of the reference key's note" with scenarios {
  expect_output(
    """
      measure 37 300
      measure 73 6000
      reading 56 650000
      target 56
      beats 56
      beats 49
      pull 56
      sharpen 61 20000
      target 56
      target 61
      beats 56
      beats 49
      pull 56
      pull 49
      sharpen 56 20000
      target 56
      beats 56
      pull 56

      """,
    """
      ok
      ok
      ok
      56 3308 12.036 663.854
      56 19.78 7.29 -72.77 -262.12
      49 7.64 2.81 -27.81 -99.20
      56 -36.512 9.128 21.164 667.364
      ok
      56 3308 -7.964 656.229
      61 4100 20.640 890.554
      56 19.56 7.21 -71.94 -259.11
      49 7.64 2.81 -27.81 -99.20
      56 -16.512 4.128 -3.836 657.796
      49 -16.512 4.128 4.128 441.050
      ok
      56 3308 12.036 663.854
      56 19.78 7.29 -72.77 -262.12
      56 -36.512 9.128 21.164 667.364

      """,
  )
}
