$ crowd --trials 3 --slots 2000 --radios 20 --rush 0 --loads 0.5,0.01,0 --retry 8 --warm-up 500
20 radios, 2,000 slots, and no rushes.
3 trials, with seeds 1 to 3. Each ± gives an approximate 95% interval, with t = 4.303.
The scores leave out a warm-up of 500 slots.

Load 0.5: every method faced the same 2,270 messages in all.

Method          Work done             Delivered  Backlog  Radios off
Fixed 1 in 8    █████░░░░░░░░░░░░░░░        606    1,664        11.9
Tree splitting  █████████████░░░░░░░      1,421      849           -
Bayesian        █████████████░░░░░░░      1,452      818         2.9

Left from the warm-up  Queued as it ended  Delivered since
Fixed 1 in 8                          285              281
Tree splitting                        190              190
Bayesian                              182              182

Per trial              Delivered        Mean wait  Shorter wait
Fixed 1 in 8      202.00 ± 81.91   575.97 ± 84.62
Tree splitting    473.67 ± 82.93   318.18 ± 93.25
Bayesian          484.00 ± 47.59  304.10 ± 122.78
Bayesian - fixed  282.00 ± 34.42  -271.87 ± 53.04  Bayesian
Bayesian - tree    10.33 ± 62.13  -14.08 ± 104.57  can't tell
A method with a backlog has messages still waiting, so its mean wait is a lower bound.

Load 0.01: every method faced the same 42 messages in all.

Method          Work done             Delivered  Backlog  Radios off
Fixed 1 in 8    ████████████████████         42        0         7.9
Tree splitting  ████████████████████         42        0           -
Bayesian        ████████████████████         42        0         0.0

Left from the warm-up  Queued as it ended  Delivered since
Fixed 1 in 8                            1                1
Tree splitting                          0                0
Bayesian                                0                0

Per trial             Delivered     Mean wait  Shorter wait
Fixed 1 in 8      14.00 ± 12.91   5.65 ± 1.90
Tree splitting    14.00 ± 12.91   0.00 ± 0.00
Bayesian          14.00 ± 12.91   0.00 ± 0.00
Bayesian - fixed    0.00 ± 0.00  -5.65 ± 1.90  Bayesian
Bayesian - tree     0.00 ± 0.00   0.00 ± 0.00  can't tell

Load 0: every method faced the same 0 messages in all.

Method          Work done  Delivered  Backlog  Radios off
Fixed 1 in 8    -                  0        0         8.0
Tree splitting  -                  0        0           -
Bayesian        -                  0        0         0.0

Per trial           Delivered  Mean wait  Shorter wait
Fixed 1 in 8      0.00 ± 0.00          -
Tree splitting    0.00 ± 0.00          -
Bayesian          0.00 ± 0.00          -
Bayesian - fixed  0.00 ± 0.00          -  -
Bayesian - tree   0.00 ± 0.00          -  -
