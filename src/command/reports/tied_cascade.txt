Signals (delays are for each metre that N1 is delayed)
      frequency  wavelength   noise  noise     delay   delay
            MHz           m  cycles     mm  cycles/m     m/m
  N1       1200      0.2498  0.0100   2.50    4.0028  1.0000
  N2       1200      0.2498  0.0100   2.50    4.0028  1.0000

Best tradeoffs with coefficients from -2 to 2
  N1  N2  wavelength   noise  noise     delay   delay
                   m  cycles     mm  cycles/m     m/m
   1   0      0.2498  0.0100   2.50    4.0028  1.0000
   0   1      0.2498  0.0100   2.50    4.0028  1.0000
No combination within this limit is delay-free.

Recommended set, for a range known to 0.5 m and a delay known to 0.1 m
      N1  N2  wavelength   noise  noise     delay   delay   error
                       m  cycles     mm  cycles/m     m/m  cycles
  C1   1   0      0.2498  0.0100   2.50    4.0028  1.0000  2.0410
  C2   0   1      0.2498  0.0100   2.50    4.0028  1.0000  2.0410

Original cycle counts
  N1 = C1
  N2 = C2

Cascade, with each count fixed before the next
       error   chance   so far   range   delay
      cycles        %        %       m       m
  C1  2.0410  19.3522  19.3522  0.0981  0.0981
  C2  0.0141  99.9999  19.3522  0.0981  0.0981
Safe at 99.9%: 0 of 2.
