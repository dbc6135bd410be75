Signals (delays are for each metre that N1 is delayed)
      frequency  wavelength   noise  noise     delay   delay
            MHz           m  cycles     mm  cycles/m     m/m
  N1    1575.42      0.1903  0.0100   1.90    5.2550  1.0000
  N2     1227.6      0.2442  0.0100   2.44    6.7440  1.6469
  N3    1176.45      0.2548  0.0100   2.55    7.0372  1.7933

Best tradeoffs with coefficients from -10 to 10
  N1  N2  N3  wavelength   noise    noise     delay      delay
                       m  cycles       mm  cycles/m        m/m
  -6   1   7     29.3052  0.0927  2717.65   24.4740   717.2159
   4  -8   3     29.3052  0.0943  2764.65  -11.8200  -346.3884
  -1   8  -7     29.3052  0.1068  3128.94   -0.5636   -16.5159
   3   0  -4     14.6526  0.0500   732.63  -12.3836  -181.4522
  -3   1   3      9.7684  0.0436   425.80   12.0904   118.1039
   1  -7   6      7.3263  0.0927   679.41    0.2704     1.9808
   0   1  -1      5.8610  0.0141    82.89   -0.2932    -1.7186
   1  -6   5      3.2561  0.0787   256.39   -0.0228    -0.0744
   0   0   1      0.2548  0.0100     2.55    7.0372     1.7933
   0   1   0      0.2442  0.0100     2.44    6.7440     1.6469
   1   0   0      0.1903  0.0100     1.90    5.2550     1.0000
   4  -1  -2      0.1102  0.0458     5.05    0.2018     0.0222
   4   0  -3      0.1081  0.0500     5.41   -0.0914    -0.0099
No combination within this limit is delay-free.
