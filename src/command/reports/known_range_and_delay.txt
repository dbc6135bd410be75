Signals (delays are for each metre that N1 is delayed)
      frequency  wavelength   noise  noise     delay   delay
            MHz           m  cycles     mm  cycles/m     m/m
  N1     1227.6      0.2442  0.0100   2.44    4.0948  1.0000
  N2    1575.42      0.1903  0.0100   1.90    3.1908  0.6072

Best tradeoffs with coefficients from -3 to 3
  N1  N2  wavelength   noise  noise     delay    delay
                   m  cycles     mm  cycles/m      m/m
  -1   1      0.8619  0.0141  12.19   -0.9041  -0.7792
   1   0      0.2442  0.0100   2.44    4.0948   1.0000
   0   1      0.1903  0.0100   1.90    3.1908   0.6072
No combination within this limit is delay-free.

Recommended set, for a range known to 0 m and a delay known to 0 m
      N1  N2  wavelength   noise  noise     delay   delay   error
                       m  cycles     mm  cycles/m     m/m  cycles
  C1   1   0      0.2442  0.0100   2.44    4.0948  1.0000  0.0100
  C2   0   1      0.1903  0.0100   1.90    3.1908  0.6072  0.0100

Original cycle counts
  N1 = C1
  N2 = C2

Cascade, with each count fixed before the next
       error   chance   so far  range  delay
      cycles        %        %      m      m
  C1  0.0100  99.9999  99.9999      0      0  safe
  C2  0.0100  99.9999  99.9999      0      0  safe
Safe at 99.9%: 2 of 2.
