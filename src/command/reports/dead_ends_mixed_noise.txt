Signals (delays are for each metre that N1 is delayed)
      frequency  wavelength   noise  noise     delay   delay
            MHz           m  cycles     mm  cycles/m     m/m
  N1   1191.795      0.2515  0.0050   1.26    3.9754  1.0000
  N2     1227.6      0.2442  0.0123   3.00    3.8595  0.9425
  N3       1246      0.2406  0.0125   3.00    3.8025  0.9149
  N4   2492.028      0.1203  0.0200   2.41    1.9012  0.2287
  N5  1246.4375      0.2405  0.0042   1.00    3.8011  0.9142

Best tradeoffs with coefficients from -10 to 10
  N1  N2  N3  N4  N5   wavelength   noise        noise     delay         delay
                                m  cycles           mm  cycles/m           m/m
  -2   6   5  -7   5  199861.6387  0.1716  34299157.96   39.9154  7977548.4586
   3  -9   7   3  -7   46121.9166  0.1566   7221212.03  -17.0959  -788495.3896
  -3   9  -9  -2   7   13943.8353  0.1658   2311837.52   11.3922   158850.7670
   0   0  -2   1   0   10706.8735  0.0320    342262.85   -5.7037   -61068.8765
   1  -3   4   0  -2    2498.2705  0.0628    156810.83    0.0046       11.5707
   1  -3   2   1  -2    2025.6247  0.0497    100757.10   -5.6991   -11544.1895
  -1   3  -3  -1   3    1035.5525  0.0578     59829.09    5.6977     5900.3106
   0   0   1  -1   1     732.0939  0.0239     17520.66    5.7024     4174.6726
   0   0  -1   0   1     685.2399  0.0131      9006.48   -0.0013       -0.9146
   1  -3   1   0   1     209.2792  0.0394      8255.08   6.3e-04        0.1313
   1  -3   0   0   2     160.3168  0.0381      6109.57  -7.1e-04       -0.1134
   2  -6   1   0   3      90.7774  0.0764      6939.44  -8.0e-05       -0.0072
   0  -1   0   0   1      15.9147  0.0130       206.40   -0.0583       -0.9283
  -1   0   0   0   1       5.4864  0.0065        35.68   -0.1743       -0.9562
   1   0   0   0   0       0.2515  0.0050         1.26    3.9754        1.0000
   0   0   0   0   1       0.2405  0.0042         1.00    3.8011        0.9142
  -2   6  -2   2  -3       0.0803  0.0889         7.14   3.7e-05       3.0e-06
   0   0  -1   2   0       0.0802  0.0419         3.36  -4.3e-05      -3.4e-06
  -2   6  -3   4  -3       0.0401  0.1161         4.66  -5.8e-06      -2.3e-07
No combination within this limit is delay-free.

Recommended set, for a range known to 1000000 m and a delay known to 0.1 m
       N1  N2  N3  N4   N5  wavelength   noise  noise     delay   delay          error
                                     m  cycles     mm  cycles/m     m/m         cycles
  C1   10   8   9   0  -10      0.0146  0.1627   2.38   66.8405  0.9780  68341862.6896  beaten, but completes the set
  C2    9  -8   9   0   10      0.0122  0.1613   1.97   77.1363  0.9407  82002496.5405  beaten, but completes the set
  C3   10  10  -8   0    9      0.0118  0.1701   2.00   82.1390  0.9678  84871673.1226  beaten, but completes the set
  C4  -10  10  10  -1   -4      0.0561  0.1839  10.32   19.7594  1.1093  17813229.9779  beaten, but completes the set
  C5   -6   5   8  -1   10      0.0158  0.1294   2.05   61.9745  0.9816  63135600.9630  beaten, but completes the set

Original cycle counts
  N1 = 1513*C1 - 1817*C2 - 1116*C3 - 3096*C4 + 3096*C5
  N2 = -1662*C1 + 1996*C2 + 1226*C3 + 3401*C4 - 3401*C5
  N3 = -1597*C1 + 1918*C2 + 1178*C3 + 3268*C4 - 3268*C5
  N4 = -42704*C1 + 51286*C2 + 31500*C3 + 87385*C4 - 87386*C5
  N5 = -1254*C1 + 1506*C2 + 925*C3 + 2566*C4 - 2566*C5

Cascade, with each count fixed before the next
              error   chance  so far   range   delay
             cycles        %       %       m       m
  C1  68341862.6896   0.0000  0.0000  0.0978  0.1000
  C2         0.3870  80.3656  0.0000  0.0584  0.0611
  C3         0.2491  95.5297  0.0000  0.0583  0.0610
  C4         0.1148  99.9986  0.0000  0.0483  0.0505
  C5        3.5e-06  99.9999  0.0000  0.0031  0.0034
Safe at 99.9%: 0 of 5.
