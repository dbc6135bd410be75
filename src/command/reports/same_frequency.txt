Signals (delays are for each metre that N1 is delayed)
      frequency  wavelength   noise  noise     delay   delay
            MHz           m  cycles     mm  cycles/m     m/m
  N1       1200      0.2498  0.0100   2.50    4.0028  1.0000
  N2       1200      0.2498  0.0200   5.00    4.0028  1.0000

Best tradeoffs with coefficients from -10 to 10
  N1  N2  wavelength   noise  noise     delay   delay
                   m  cycles     mm  cycles/m     m/m
   1   0      0.2498  0.0100   2.50    4.0028  1.0000
No combination within this limit is delay-free.

Recommended set, for a range known to 0.5 m and a delay known to 0.1 m
      N1  N2  wavelength   noise  noise     delay   delay   error
                       m  cycles     mm  cycles/m     m/m  cycles
  C1   1   0      0.2498  0.0100   2.50    4.0028  1.0000  2.0410
  C2   0   1      0.2498  0.0200   5.00    4.0028  1.0000  2.0411  beaten, but completes the set

Original cycle counts
  N1 = C1
  N2 = C2
