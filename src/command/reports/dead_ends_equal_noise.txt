Signals (delays are for each metre that N1 is delayed)
      frequency  wavelength   noise  noise     delay   delay
            MHz           m  cycles     mm  cycles/m     m/m
  N1       1246      0.2406  0.0083   2.00    4.1562  1.0000
  N2   1202.025      0.2494  0.0080   2.00    4.3083  1.0745
  N3    1207.14      0.2483  0.0081   2.00    4.2900  1.0654
  N4   1191.795      0.2515  0.0080   2.00    4.3452  1.0930
  N5   2492.028      0.1203  0.0166   2.00    2.0781  0.2500

Best tradeoffs with coefficients from -10 to 10
  N1  N2  N3  N4  N5  wavelength   noise      noise     delay        delay
                               m  cycles         mm  cycles/m          m/m
  -2   0   0   0   1  10706.8735  0.0235  251731.43   -6.2343  -66750.2500
  -2  -3   2   1   1  10706.8735  0.0381  408288.91   -6.2339  -66745.2168
  -2  -6   4   2   1  10706.8735  0.0645  690429.72   -6.2334  -66740.1835
  -2  -9   6   3   1  10706.8735  0.0931  996668.86   -6.2329  -66735.1503
   2  -3  -5   6   0    301.2990  0.0689   20770.45    0.0091       2.7295
   2   0  -7   5   0    301.2990  0.0710   21378.62    0.0086       2.5878
   2   3  -9   4   0    301.2990  0.0844   25423.12    0.0081       2.4462
   1   1   3  -3  -1    147.5357  0.0395    5831.69    6.2207     917.7720
   1   4   1  -4  -1    147.5357  0.0495    7303.64    6.2202     917.7026
  -1   1   3  -3   0    145.5303  0.0359    5218.88   -0.0137      -1.9875
  -1  -2   5  -2   0    145.5303  0.0469    6826.78   -0.0132      -1.9191
   1  -2  -2   3   0     98.1317  0.0340    3334.56   -0.0046      -0.4512
   1  -5   0   4   0     98.1317  0.0518    5087.89   -0.0041      -0.4051
   1  -8   2   5   0     98.1317  0.0776    7616.70   -0.0037      -0.3590
   2  -1   1   0  -1     58.9331  0.0261    1538.97    6.2161     366.3326
   2   2  -1  -1  -1     58.9331  0.0306    1804.99    6.2156     366.3049
   0  -1   1   0   0     58.6105  0.0114     666.10   -0.0183      -1.0700
   0   1   0  -1   0     29.3052  0.0113     330.93   -0.0370      -1.0837
   0   0   0   1   0      0.2515  0.0080       2.00    4.3452       1.0930
   0   1   0   0   0      0.2494  0.0080       2.00    4.3083       1.0745
   0   0   1   0   0      0.2483  0.0081       2.00    4.2900       1.0654
   1   0   0   0   0      0.2406  0.0083       2.00    4.1562       1.0000
  -2   2   2  -3   2      0.0803  0.0497       3.99    0.0046      3.7e-04
  -2   5   0  -4   2      0.0803  0.0633       5.08    0.0041      3.3e-04
  -2   8  -2  -5   2      0.0803  0.0857       6.88    0.0036      2.9e-04
  -1   0   0   0   2      0.0802  0.0343       2.75  -4.7e-05     -3.7e-06
   8  -9   6  -8   7      0.0210  0.1719       3.60   1.1e-07      2.3e-09
No combination within this limit is delay-free.

Recommended set, for a range known to 0.5 m and a delay known to 0.1 m
       N1   N2  N3   N4  N5  wavelength   noise  noise     delay   delay    error
                                      m  cycles     mm  cycles/m     m/m   cycles
  C1    9  -10  10    9   0      0.0136  0.1537   2.10   76.3305  1.0406  37.4637  beaten, but completes the set
  C2   10   10  -9   10   0      0.0117  0.1578   1.85   89.4870  1.0507  43.5164  beaten, but completes the set
  C3   10    9  10  -10   0      0.0128  0.1579   2.02   79.7841  1.0208  39.8862  beaten, but completes the set
  C4  -10   -3  10   10   1      0.0288  0.1434   4.13   33.9437  0.9770  17.7000  beaten, but completes the set
  C5   -5   10   6    6   1      0.0132  0.1142   1.51   76.1911  1.0073  38.5793  beaten, but completes the set

Original cycle counts
  N1 = 1614*C1 - 1634*C2 - 1633*C3 - 3629*C4 + 3629*C5
  N2 = -1610*C1 + 1630*C2 + 1629*C3 + 3620*C4 - 3620*C5
  N3 = -1690*C1 + 1711*C2 + 1710*C3 + 3800*C4 - 3800*C5
  N4 = -1525*C1 + 1544*C2 + 1543*C3 + 3429*C4 - 3429*C5
  N5 = 43460*C1 - 44000*C2 - 43973*C3 - 97719*C4 + 97720*C5

Cascade, with each count fixed before the next
        error   chance  so far   range   delay
       cycles        %       %       m       m
  C1  37.4637   1.0648  1.0648  0.1019  0.0979
  C2   0.2544  95.0616  1.0122  0.0966  0.0924
  C3   0.2609  94.4703  0.9562  0.0686  0.0661
  C4   0.2037  98.5885  0.9427  0.0444  0.0432
  C5  2.8e-06  99.9999  0.9427  0.0026  0.0028
Safe at 99.9%: 0 of 5.
