Signals (delays are for each metre that N1 is delayed)
      frequency  wavelength   noise  noise     delay   delay
            MHz           m  cycles     mm  cycles/m     m/m
  N1   2492.028      0.1203  0.0166   2.00    8.3125  1.0000
  N2       1602      0.1871  0.0107   2.00   12.9307  2.4198
  N3       1246      0.2406  0.0083   2.00   16.6252  4.0001

Best tradeoffs with coefficients from -1000 to 1000
   N1    N2   N3  wavelength   noise      noise     delay         delay
                           m  cycles         mm  cycles/m           m/m
    1     0   -2  10706.8735  0.0235  251731.43  -24.9379  -267007.0000
    2    -7    5   5353.4367  0.0918  491519.29    9.2360    49444.5556
    5   -14    8   2141.3747  0.1836  393215.76   -6.4658   -13845.7556
    7   -21   13   1529.5534  0.2749  420534.38    2.7702     4237.1905
   19   -56   34    563.5197  0.7334  413274.61   -0.9254     -521.4795
   45  -133   81    237.9305  1.7417  414400.76    0.9194      218.7580
   64  -189  115    167.2949  2.4751  414066.31   -0.0060       -1.0000
  -51   151  -92      1.6978  1.9769    3356.45   -0.9189       -1.5601
  -13    39  -24      1.6877  0.5101     860.95   -2.7697       -4.6743
   -6    18  -11      1.6858  0.2352     396.50   5.6e-04       9.4e-04
   -2     4   -1      1.6848  0.0548      92.31   18.4726       31.1219
   -1     4   -3      1.6845  0.0522      87.95   -6.4653      -10.8907
    1    -3    2      1.6840  0.0398      66.95    2.7708        4.6659
   -1     1    1      0.8422  0.0214      18.06   21.2434       17.8908
    0     1   -1      0.8421  0.0135      11.40   -3.6945       -3.1112
    1    -2    1      0.5614  0.0283      15.90   -0.9237       -0.5186
   -5    16  -10      0.4211  0.2075      87.39   -0.9232       -0.3888
    0     0    1      0.2406  0.0083       2.00   16.6252        4.0001
    3    -7    4      0.2406  0.0959      23.06    0.9233        0.2221
    0     1    0      0.1871  0.0107       2.00   12.9307        2.4198
    4    -9    5      0.1684  0.1241      20.90  -3.7e-04      -6.3e-05
   -2     9   -6      0.1531  0.1133      17.35   1.9e-04       2.9e-05
   -1     7   -5      0.1203  0.0872      10.49   -0.9235       -0.1111
    1     2   -2      0.0936  0.0318       2.97    0.9235        0.0864
    2     0   -1      0.0802  0.0343       2.75  -1.9e-04      -1.5e-05
    0     9   -7      0.0526  0.1124       5.92         0             0  delay-free

Recommended set, for a range known to 0.5 m and a delay known to 0.1 m
      N1   N2   N3  wavelength   noise      noise     delay        delay   error
                             m  cycles         mm  cycles/m          m/m  cycles
  C1  -6   18  -11      1.6858  0.2352     396.50   5.6e-04      9.4e-04  0.3785
  C2   7  -21   13   1529.5534  0.2749  420534.38    2.7702    4237.1905  0.3903
  C3   5  -14    8   2141.3747  0.1836  393215.76   -6.4658  -13845.7556  0.6722

Original cycle counts
  N1 = 14*C1 + 10*C2 + 3*C3
  N2 = 9*C1 + 7*C2 + C3
  N3 = 7*C1 + 6*C2
