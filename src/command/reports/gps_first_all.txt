Recommended set, for a range known to 0.5 m and a delay known to 0.1 m
      N1  N2  N3  wavelength   noise  noise     delay    delay   error
                           m  cycles     mm  cycles/m      m/m  cycles
  C1   0   1  -1      5.8610  0.0141  82.89   -0.2932  -1.7186  0.0913
  C2   1  -1   0      0.8619  0.0141  12.19   -1.4889  -1.2833  0.5991  beaten, but completes the set
  C3   1   0   0      0.1903  0.0100   1.90    5.2550   1.0000  2.6796

Original cycle counts
  N1 = C3
  N2 = -C2 + C3
  N3 = -C1 - C2 + C3

Cascade, with each count fixed before the next
       error   chance   so far   range   delay
      cycles        %        %       m       m
  C1  0.0913  99.9999  99.9999  0.1783  0.0947  safe
  C2  0.1110  99.9993  99.9993  0.1158  0.0875  safe
  C3  1.0668  36.0719  36.0716  0.0051  0.0036
Safe at 99.9%: 2 of 3.
