Recommended set, for a range known to 0.5 m and a delay known to 0.1 m
      N1  N2  N3  wavelength   noise    noise     delay      delay   error
                           m  cycles       mm  cycles/m        m/m  cycles
  C1   1  -1   0      0.8619  0.0141    12.19   -1.4889    -1.2833  0.5991  beaten, but completes the set
  C2   0   1  -1      5.8610  0.0141    82.89   -0.2932    -1.7186  0.0913
  C3   4  -8   3     29.3052  0.0943  2764.65  -11.8200  -346.3884  1.1859

Original cycle counts
  N1 = 5*C1 - 3*C2 - C3
  N2 = 4*C1 - 3*C2 - C3
  N3 = 4*C1 - 4*C2 - C3

Cascade, with each count fixed before the next
       error   chance   so far   range   delay
      cycles        %        %       m       m
  C1  0.5991  59.6071  59.6071  0.1248  0.0969
  C2  0.0169  99.9999  59.6071  0.1158  0.0875
  C3  1.0668  36.0719  21.5014  0.0051  0.0036
Safe at 99.9%: 0 of 3.
