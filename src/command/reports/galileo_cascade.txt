Signals (delays are for each metre that N1 is delayed)
      frequency  wavelength   noise  noise     delay   delay
            MHz           m  cycles     mm  cycles/m     m/m
  N1    1575.42      0.1903  0.0105   2.00    5.2550  1.0000
  N2    1278.75      0.2344  0.0085   2.00    6.4742  1.5178
  N3    1207.14      0.2483  0.0081   2.00    6.8583  1.7032
  N4    1176.45      0.2548  0.0078   2.00    7.0372  1.7933

Best tradeoffs with coefficients from -6 to 6
  N1  N2  N3  N4  wavelength   noise   noise     delay    delay
                           m  cycles      mm  cycles/m      m/m
   0   1  -3   2     29.3052  0.0300  880.55   -0.0262  -0.7690
   0   0   1  -1      9.7684  0.0112  109.85   -0.1789  -1.7477
   2  -6  -1   5      1.9537  0.0683  133.46   -0.0075  -0.0147
   0   0   0   1      0.2548  0.0078    2.00    7.0372   1.7933
   0   0   1   0      0.2483  0.0081    2.00    6.8583   1.7032
   0   1   0   0      0.2344  0.0085    2.00    6.4742   1.5178
   1   0   0   0      0.1903  0.0105    2.00    5.2550   1.0000
   3   3   0  -5      0.1119  0.0565    6.32    0.0018  2.0e-04
No combination within this limit is delay-free.

Recommended set, for a range known to 0.5 m and a delay known to 0.01 m
      N1  N2  N3  N4  wavelength   noise    noise     delay     delay   error
                               m  cycles       mm  cycles/m       m/m  cycles
  C1   0   1  -3   2     29.3052  0.0300   880.55   -0.0262   -0.7690  0.0346
  C2  -1   4   0  -3     29.3052  0.0428  1253.38   -0.4698  -13.7663  0.0463  beaten, but completes the set
  C3   0   0   1  -1      9.7684  0.0112   109.85   -0.1789   -1.7477  0.0524
  C4   0   0   0   1      0.2548  0.0078     2.00    7.0372    1.7933  1.9634

Original cycle counts
  N1 = 4*C1 - C2 + 12*C3 + C4
  N2 = C1 + 3*C3 + C4
  N3 = C3 + C4
  N4 = C4

Cascade, with each count fixed before the next
       error   chance   so far   range   delay
      cycles        %        %       m       m
  C1  0.0346  99.9999  99.9999  0.4348  0.0100  safe
  C2  0.0459  99.9999  99.9999  0.4071  0.0099  safe
  C3  0.0452  99.9999  99.9999  0.0161  0.0099  safe
  C4  0.1277  99.9909  99.9909  0.0048  0.0031  safe
Safe at 99.9%: 4 of 4.
