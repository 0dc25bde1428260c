expect to_tenths(13, 4) == 3.3
expect to_thousandths(1, 16) == 0.063
expect to_thousandths(2, 3) == 0.667
