Signals (delays are for each metre that N1 is delayed)
      frequency  wavelength   noise  noise     delay   delay
            MHz           m  cycles     mm  cycles/m     m/m
  N1    1575.42      0.1903  0.0053   1.00    5.2550  1.0000
  N2    1176.45      0.2548  0.0039   1.00    7.0372  1.7933
  N3    1207.14      0.2483  0.0040   1.00    6.8583  1.7032
  N4    1278.75      0.2344  0.0043   1.00    6.4742  1.5178

Best tradeoffs with coefficients from -4 to 4
  N1  N2  N3  N4  wavelength   noise   noise     delay    delay
                           m  cycles      mm  cycles/m      m/m
   0   2  -3   1     29.3052  0.0150  440.27   -0.0262  -0.7690
   0  -1   1   0      9.7684  0.0056   54.92   -0.1789  -1.7477
   0   1   0   0      0.2548  0.0039    1.00    7.0372   1.7933
   0   0   1   0      0.2483  0.0040    1.00    6.8583   1.7032
   0   0   0   1      0.2344  0.0043    1.00    6.4742   1.5178
   1   0   0   0      0.1903  0.0053    1.00    5.2550   1.0000
   3  -3  -3   4      0.1114  0.0287    3.20   -0.0244  -0.0027
No combination within this limit is delay-free.

Recommended set, for a range known to 0.5 m and a delay known to 0.1 m
      N1  N2  N3  N4  wavelength   noise   noise     delay    delay   error
                               m  cycles      mm  cycles/m      m/m  cycles
  C1   0  -1   1   0      9.7684  0.0056   54.92   -0.1789  -1.7477  0.0545
  C2   1   0   0  -1      1.0105  0.0068    6.84   -1.2192  -1.2320  0.5096  beaten, but completes the set
  C3   0   2  -3   1     29.3052  0.0150  440.27   -0.0262  -0.7690  0.0229
  C4   0   1   0   0      0.2548  0.0039    1.00    7.0372   1.7933  2.0845

Original cycle counts
  N1 = 3*C1 + C2 + C3 + C4
  N2 = C4
  N3 = C1 + C4
  N4 = 3*C1 + C3 + C4

Cascade, with each count fixed before the next
       error   chance   so far   range   delay
      cycles        %        %       m       m
  C1  0.0545  99.9999  99.9999  0.1720  0.0945  safe
  C2  0.0714  99.9999  99.9999  0.0895  0.0720  safe
  C3  0.0102  99.9999  99.9999  0.0594  0.0447  safe
  C4  0.5454  64.0729  64.0729  0.0025  0.0016
Safe at 95%: 3 of 4.
