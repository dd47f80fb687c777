# 10 MHz TCXO, part 7
# temperature (°C)   trim code   residual error (ppb)
-10   -7   -310
  0   -3   -120
 10    0     40
 25    1     15
 40   -2   -260
 55   -6    380  # measured twice
