Signals (delays are for each metre that N1 is delayed)
      frequency  wavelength   noise  noise     delay   delay
            MHz           m  cycles     mm  cycles/m     m/m
  N1    1575.42      0.1903  0.0105   2.00    5.2550  1.0000
  N2     1227.6      0.2442  0.0082   2.00    6.7440  1.6469
  N3    1176.45      0.2548  0.0078   2.00    7.0372  1.7933

Best tradeoffs with coefficients from -24 to 24
  N1  N2   N3  wavelength   noise    noise     delay      delay
                        m  cycles       mm  cycles/m        m/m
   4  -8    3     29.3052  0.0813  2383.34  -11.8200  -346.3884
  -1   8   -7     29.3052  0.0861  2524.55   -0.5636   -16.5159
   3   0   -4     14.6526  0.0445   651.95  -12.3836  -181.4522
  -3   1    3      9.7684  0.0402   392.64   12.0904   118.1039
   1  -7    6      7.3263  0.0749   548.96    0.2704     1.9808
   0   1   -1      5.8610  0.0113    66.48   -0.2932    -1.7186
   1  -6    5      3.2561  0.0638   207.60   -0.0228    -0.0744
   0   0    1      0.2548  0.0078     2.00    7.0372     1.7933
   0   1    0      0.2442  0.0082     2.00    6.7440     1.6469
   1   0    0      0.1903  0.0105     2.00    5.2550     1.0000
   0  24  -23      0.1247  0.2669    33.28         0          0  delay-free
   4  -1   -2      0.1102  0.0456     5.03    0.2018     0.0222
   4   0   -3      0.1081  0.0482     5.21   -0.0914    -0.0099
  12  -1   -8      0.0363  0.1411     5.12    0.0190    6.9e-04
  13  -7   -3      0.0359  0.1500     5.38   -0.0038   -1.4e-04

Recommended set, for a range known to 0.02 m and a delay known to 1000000 m
      N1  N2   N3  wavelength   noise  noise     delay     delay       error
                            m  cycles     mm  cycles/m       m/m      cycles
  C1   0  24  -23      0.1247  0.2669  33.28         0         0      0.3114  delay-free
  C2  13  -7   -3      0.0359  0.1500   5.38   -0.0038  -1.4e-04   3807.9968
  C3  12  -1   -8      0.0363  0.1411   5.12    0.0190   6.9e-04  19039.9836

Original cycle counts
  N1 = -53*C1 - 215*C2 + 233*C3
  N2 = -68*C1 - 276*C2 + 299*C3
  N3 = -71*C1 - 288*C2 + 312*C3

Cascade, with each count fixed before the next
          error   chance   so far   range         delay
         cycles        %        %       m             m
  C1     0.3114  89.1704  89.1704  0.0171  1000000.0000  safe
  C2  3807.9968   0.0104   0.0093  0.0171      134.7629
  C3     3.0398  13.0650   0.0012  0.0049        0.0033
Safe at 80%: 1 of 3.
