Signals (delays are for each metre that N1 is delayed)
        frequency  wavelength   noise  noise     delay   delay
              MHz           m  cycles     mm  cycles/m     m/m
  N1  1575.420001      0.1903  0.0105   2.00    5.2550  1.0000
  N2       1227.6      0.2442  0.0082   2.00    6.7440  1.6469

Best tradeoffs with coefficients from -77 to 77
  N1   N2    wavelength   noise       noise      delay        delay
                      m  cycles          mm   cycles/m          m/m
  60  -77  4996540.9667  0.8918  4.4560e+09  -203.9830  -1.0192e+09
  -7    9       14.6526  0.1041     1525.94    23.9104     350.3501
   4   -5        1.8316  0.0587      107.49   -12.6997     -23.2604
  -3    4        1.6281  0.0455       74.02    11.2107      18.2519
   1   -1        0.8619  0.0133       11.48    -1.4889      -1.2833
   0    1        0.2442  0.0082        2.00     6.7440       1.6469
   1    0        0.1903  0.0105        2.00     5.2550       1.0000
   4   -3        0.1145  0.0487        5.57     0.7883       0.0902
   5   -4        0.1011  0.0619        6.26    -0.7007      -0.0708
   9   -7        0.0537  0.1106        5.94     0.0876       0.0047
  77  -60        0.0063  0.9468        5.96   -2.6e-07     -1.6e-09
No combination within this limit is delay-free.

Recommended set, for a range known to 0.5 m and a delay known to 0.1 m
      N1  N2  wavelength   noise  noise     delay    delay   error
                       m  cycles     mm  cycles/m      m/m  cycles
  C1   1  -1      0.8619  0.0133  11.48   -1.4889  -1.2833  0.5991
  C2  -3   4      1.6281  0.0455  74.02   11.2107  18.2519  1.1633

Original cycle counts
  N1 = 4*C1 + C2
  N2 = 3*C1 + C2
