Signals (delays are for each metre that N1 is delayed)
      frequency  wavelength   noise  noise     delay   delay
            MHz           m  cycles     mm  cycles/m     m/m
  N1    1248.06      0.2402  0.0083   2.00    4.1631  1.0000
  N2  1248.1875      0.2402  0.0083   2.00    4.1627  0.9998
  N3       1246      0.2406  0.0083   2.00    4.1700  1.0033

Best tradeoffs with coefficients from -1000 to 1000
    N1    N2   N3   wavelength   noise         noise     delay     delay
                             m  cycles            mm  cycles/m       m/m
  -326   307   19  119916.9832  3.7320  447527590.92   2.2e-04   26.4832
   223  -210  -13   59958.4916  2.5528  153064434.00  -1.7e-04  -10.4020
  -103    97    6   39972.3277  1.1791   47132907.67   4.7e-05    1.8931
    17   -16   -1   14989.6229  0.1946    2916428.11  -7.9e-05   -1.1807
   -86    81    5   10901.5439  0.9846   10733391.08  -3.1e-05   -0.3424
  -189   178   11    8565.4988  2.1637   18533287.47   1.6e-05    0.1366
  -275   259   16    4796.6793  3.1483   15101333.05  -1.5e-05   -0.0741
  -464   437   27    3074.7944  5.3120   16333316.69   4.9e-07    0.0015
    -1     1    0    2351.3134  0.0118      27688.06  -4.3e-04   -0.9999
     1     0   -1     145.5303  0.0118       1712.20   -0.0069   -1.0017
     0     0    1       0.2406  0.0083          2.00    4.1700    1.0033
     1     0    0       0.2402  0.0083          2.00    4.1631    1.0000
     0     1    0       0.2402  0.0083          2.00    4.1627    0.9998
No combination within this limit is delay-free.

Recommended set, for a range known to 0.5 m and a delay known to 0.1 m
      N1  N2  N3  wavelength   noise     noise     delay    delay   error
                           m  cycles        mm  cycles/m      m/m  cycles
  C1  -1   1   0   2351.3134  0.0118  27688.06  -4.3e-04  -0.9999  0.0118
  C2   1   0  -1    145.5303  0.0118   1712.20   -0.0069  -1.0017  0.0123
  C3   0   0   1      0.2406  0.0083      2.00    4.1700   1.0033  2.1195

Original cycle counts
  N1 = C2 + C3
  N2 = C1 + C2 + C3
  N3 = C3
