Party HX-1041
  Outward: 205 minutes late
    Delay: crossing 1, passage fare                  30.00
    Lesser or no cabin: crossing 1, cabin fare       30.00
    Delay: crossing 1, cabin fare                    15.00
    Delay: crossing 1, vehicle fare                  20.00
    Extra driving: 80 km                             24.00
    Meals: receipt R1                                40.00  of 46.80, over the limit
  Total                                             159.00
  Less vouchers accepted                             25.00
  Payable                                           134.00

Party DC-2207
  Outward: 370 minutes late
    Delay: crossing 1, passage fare                   0.00  of 17.50, excused by the cause
  Return: not completed, pointless as too much of the stay was lost
    Pointless return: crossing 1, passage fare       35.00
  Total                                              35.00
  Less vouchers accepted                              0.00
  Payable                                            35.00
