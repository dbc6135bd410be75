Recommended set, for a range known to 0.5 m and a delay known to 0.1 m
      N1  N2  N3  wavelength   noise    noise     delay      delay   error
                           m  cycles       mm  cycles/m        m/m  cycles
  C1   0   1  -1      5.8610  0.0141    82.89   -0.2932    -1.7186  0.0913
  C2   1  -7   6      7.3263  0.0927   679.41    0.2704     1.9808  0.1183
  C3   4  -8   3     29.3052  0.0943  2764.65  -11.8200  -346.3884  1.1859

Original cycle counts
  N1 = 27*C1 + 5*C2 - C3
  N2 = 21*C1 + 4*C2 - C3
  N3 = 20*C1 + 4*C2 - C3

Cascade, with each count fixed before the next
       error   chance   so far   range   delay
      cycles        %        %       m       m
  C1  0.0913  99.9999  99.9999  0.1783  0.0947  safe
  C2  0.1110  99.9993  99.9993  0.1158  0.0875  safe
  C3  1.0668  36.0719  36.0716  0.0051  0.0036
Safe at 99.9%: 2 of 3.
