Signals (delays are for each metre that N1 is delayed)
      frequency  wavelength   noise  noise     delay   delay
            MHz           m  cycles     mm  cycles/m     m/m
  N1    1575.42      0.1903  0.0100   1.90    5.2550  1.0000
  N2     1227.6      0.2442  0.0100   2.44    6.7440  1.6469

Best tradeoffs with coefficients from -5 to 5
  N1  N2  wavelength   noise   noise     delay     delay
                   m  cycles      mm  cycles/m       m/m
   4  -5      1.8316  0.0640  117.28  -12.6997  -23.2604
  -3   4      1.6281  0.0500   81.40   11.2107   18.2519
   1  -1      0.8619  0.0141   12.19   -1.4889   -1.2833
   0   1      0.2442  0.0100    2.44    6.7440    1.6469
   1   0      0.1903  0.0100    1.90    5.2550    1.0000
   4  -3      0.1145  0.0500    5.72    0.7883    0.0902
   5  -4      0.1011  0.0640    6.47   -0.7007   -0.0708
No combination within this limit is delay-free.

Recommended set, for a range known to 0.1 m and a delay known to 0.02 m
      N1  N2  wavelength   noise  noise     delay    delay   error
                       m  cycles     mm  cycles/m      m/m  cycles
  C1   1  -1      0.8619  0.0141  12.19   -1.4889  -1.2833  0.1206
  C2  -3   4      1.6281  0.0500  81.40   11.2107  18.2519  0.2378

Original cycle counts
  N1 = 4*C1 + C2
  N2 = 3*C1 + C2

Cascade, with each count fixed before the next
       error   chance   so far   range   delay
      cycles        %        %       m       m
  C1  0.1206  99.9966  99.9966  0.0273  0.0194  safe
  C2  0.2378  96.4513  96.4480  0.0060  0.0046
Safe at 99.9%: 1 of 2.
