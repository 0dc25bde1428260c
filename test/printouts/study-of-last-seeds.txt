$ crowd --trials 2 --slots 500 --seed 9223372036854775806
100 radios, 500 slots, and a rush at 50% of the radios every 1,000 slots.
2 trials, with seeds 9223372036854775806 to 9223372036854775807. Each ± gives an approximate 95% interval, with t = 12.706.

Load 0.25: every method faced the same 377 messages in all.

Method          Work done             Delivered  Backlog  Radios off
Fixed 1 in 20   ███████░░░░░░░░░░░░░        132      245        37.6
Tree splitting  █████████████████░░░        318       59           -
Bayesian        █████████████████░░░        313       64         8.4

Per trial               Delivered        Mean wait  Shorter wait
Fixed 1 in 20      66.00 ± 177.88  199.17 ± 308.69
Tree splitting     159.00 ± 25.41   95.96 ± 212.42
Bayesian          156.50 ± 158.83  100.80 ± 401.38
Bayesian - fixed    90.50 ± 19.06   -98.38 ± 92.70  Bayesian
Bayesian - tree    -2.50 ± 133.41    4.83 ± 188.96  can't tell
A method with a backlog has messages still waiting, so its mean wait is a lower bound.
