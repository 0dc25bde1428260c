$ crowd --trials 3 --slots 2500 --radios 20 --load 0.1 --retry 8 --warm-up 1000 --seed 14
20 radios, 2,500 slots, and a rush at 50% of the radios every 1,000 slots.
3 trials, with seeds 14 to 16. Each ± gives an approximate 95% interval, with t = 4.303.
The scores leave out a warm-up of 1,000 slots.

Load 0.1: every method faced the same 516 messages in all.

Method          Work done             Delivered  Backlog  Radios off
Fixed 1 in 8    ████████████████████        515        1         6.8
Tree splitting  ████████████████████        516        0           -
Bayesian        ████████████████████        516        0         0.3

Per trial              Delivered     Mean wait  Shorter wait
Fixed 1 in 8      171.67 ± 32.42  10.72 ± 4.16
Tree splitting    172.00 ± 31.03   3.23 ± 3.87
Bayesian          172.00 ± 31.03   4.20 ± 5.40
Bayesian - fixed     0.33 ± 1.43  -6.52 ± 2.61  Bayesian
Bayesian - tree      0.00 ± 0.00   0.98 ± 2.60  can't tell
A method with a backlog has messages still waiting, so its mean wait is a lower bound.
