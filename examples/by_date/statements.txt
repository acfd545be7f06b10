Party CD-3310
  Outward: not completed
    Canceled: crossing 1, passage fare              100.00
    Meals: receipt M1                                40.00  of 55.00, over the limit
    Meals: receipt M2                                10.00
    Lodging: receipt H1                             110.00  of 220.00, outside the wait
  Total                                             260.00
  Less vouchers accepted                              0.00
  Payable                                           260.00
