Signals (delays are for each metre that N1 is delayed)
      frequency  wavelength   noise  noise     delay   delay
            MHz           m  cycles     mm  cycles/m     m/m
  N1    1575.42      0.1903  0.0105   2.00    5.2550  1.0000
  N2     1227.6      0.2442  0.0082   2.00    6.7440  1.6469

Best tradeoffs with coefficients from -3 to 3
  N1  N2  wavelength   noise  noise     delay    delay
                   m  cycles     mm  cycles/m      m/m
   1  -1      0.8619  0.0133  11.48   -1.4889  -1.2833
   0   1      0.2442  0.0082   2.00    6.7440   1.6469
   1   0      0.1903  0.0105   2.00    5.2550   1.0000
No combination within this limit is delay-free.

Recommended set, for a range known to 0.5 m and a delay known to 0.1 m
      N1  N2  wavelength   noise  noise     delay    delay   error
                       m  cycles     mm  cycles/m      m/m  cycles
  C1   1  -1      0.8619  0.0133  11.48   -1.4889  -1.2833  0.5991
  C2   0   1      0.2442  0.0082   2.00    6.7440   1.6469  2.1556

Original cycle counts
  N1 = C1 + C2
  N2 = C2
