Signals (delays are for each metre that N1 is delayed)
      frequency  wavelength   noise  noise     delay   delay
            MHz           m  cycles     mm  cycles/m     m/m
  N1    1176.45      0.2548  0.0059   1.50    3.9242  1.0000

Best tradeoffs with coefficients from -10 to 10
  N1  wavelength   noise  noise     delay   delay
               m  cycles     mm  cycles/m     m/m
   1      0.2548  0.0059   1.50    3.9242  1.0000
No combination within this limit is delay-free.

Recommended set, for a range known to 0.02 m and a delay known to 0.005 m
      N1  wavelength   noise  noise     delay   delay   error
                   m  cycles     mm  cycles/m     m/m  cycles
  C1   1      0.2548  0.0059   1.50    3.9242  1.0000  0.0811

Original cycle counts
  N1 = C1

Cascade, with each count fixed before the next
       error   chance   so far   range   delay
      cycles        %        %       m       m
  C1  0.0811  99.9999  99.9999  0.0051  0.0049  safe
Safe at 99.9%: 1 of 1.
