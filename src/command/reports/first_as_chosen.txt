Signals (delays are for each metre that N1 is delayed)
      frequency  wavelength   noise  noise     delay   delay
            MHz           m  cycles     mm  cycles/m     m/m
  N1    1575.42      0.1903  0.0100   1.90    5.2550  1.0000
  N2     1227.6      0.2442  0.0100   2.44    6.7440  1.6469
  N3    1176.45      0.2548  0.0100   2.55    7.0372  1.7933

Best tradeoffs with coefficients from -6 to 6
  N1  N2  N3  wavelength   noise   noise     delay      delay
                       m  cycles      mm  cycles/m        m/m
   3   0  -4     14.6526  0.0500  732.63  -12.3836  -181.4522
  -3   1   3      9.7684  0.0436  425.80   12.0904   118.1039
   0   1  -1      5.8610  0.0141   82.89   -0.2932    -1.7186
   1  -6   5      3.2561  0.0787  256.39   -0.0228    -0.0744
   0   0   1      0.2548  0.0100    2.55    7.0372     1.7933
   0   1   0      0.2442  0.0100    2.44    6.7440     1.6469
   1   0   0      0.1903  0.0100    1.90    5.2550     1.0000
   4  -1  -2      0.1102  0.0458    5.05    0.2018     0.0222
   4   0  -3      0.1081  0.0500    5.41   -0.0914    -0.0099
No combination within this limit is delay-free.

Recommended set, for a range known to 0.5 m and a delay known to 0.1 m
      N1  N2  N3  wavelength   noise   noise     delay     delay   error
                           m  cycles      mm  cycles/m       m/m  cycles
  C1   0   1  -1      5.8610  0.0141   82.89   -0.2932   -1.7186  0.0913
  C2   1  -6   5      3.2561  0.0787  256.39   -0.0228   -0.0744  0.1726
  C3  -3   1   3      9.7684  0.0436  425.80   12.0904  118.1039  1.2109

Original cycle counts
  N1 = 23*C1 + 4*C2 + C3
  N2 = 18*C1 + 3*C2 + C3
  N3 = 17*C1 + 3*C2 + C3

Cascade, with each count fixed before the next
       error   chance   so far   range   delay
      cycles        %        %       m       m
  C1  0.0913  99.9999  99.9999  0.1783  0.0947  safe
  C2  0.1110  99.9993  99.9993  0.1158  0.0875  safe
  C3  1.0668  36.0719  36.0716  0.0051  0.0036
Safe at 99.9%: 2 of 3.
