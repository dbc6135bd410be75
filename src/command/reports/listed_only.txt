Signals (delays are for each metre that N1 is delayed)
      frequency  wavelength   noise  noise     delay   delay
            MHz           m  cycles     mm  cycles/m     m/m
  N1    1575.42      0.1903  0.0105   2.00    5.2550  1.0000
  N2     1227.6      0.2442  0.0082   2.00    6.7440  1.6469
  N3    1207.14      0.2483  0.0081   2.00    6.8583  1.7032

Best tradeoffs with coefficients from -10 to 10
  N1  N2  N3  wavelength   noise   noise     delay    delay
                       m  cycles      mm  cycles/m      m/m
   0   1  -1     14.6526  0.0115  168.30   -0.1143  -1.6749
   0   0   1      0.2483  0.0081    2.00    6.8583   1.7032
   0   1   0      0.2442  0.0082    2.00    6.7440   1.6469
   1   0   0      0.1903  0.0105    2.00    5.2550   1.0000
   4   3  -6      0.1093  0.0686    7.50    0.1024   0.0112
   4   4  -7      0.1085  0.0776    8.42   -0.0119  -0.0013
No combination within this limit is delay-free.

Recommended set, for a range known to 0.5 m and a delay known to 0.01 m
      N1  N2  N3  wavelength   noise   noise     delay    delay   error
                           m  cycles      mm  cycles/m      m/m  cycles
  C1   0   1  -1     14.6526  0.0115  168.30   -0.1143  -1.6749  0.0360
  C2   0   0   1      0.2483  0.0081    2.00    6.8583   1.7032  2.0145
  C3   1   0   0      0.1903  0.0105    2.00    5.2550   1.0000  2.6281

Original cycle counts
  N1 = C3
  N2 = C1 + C2
  N3 = C2
