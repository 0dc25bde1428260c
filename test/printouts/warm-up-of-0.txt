$ crowd --trials 2 --slots 500 --warm-up 0
100 radios, 500 slots, and a rush at 50% of the radios every 1,000 slots.
2 trials, with seeds 1 to 2. Each ± gives an approximate 95% interval, with t = 12.706.

Load 0.25: every method faced the same 334 messages in all.

Method          Work done             Delivered  Backlog  Radios off
Fixed 1 in 20   █████████████░░░░░░░        211      123        25.2
Tree splitting  ██████████████████░░        308       26           -
Bayesian        ████████████████████        332        2         3.9

Per trial               Delivered       Mean wait  Shorter wait
Fixed 1 in 20     105.50 ± 146.12  148.36 ± 40.14
Tree splitting     154.00 ± 12.71   72.04 ± 20.93
Bayesian           166.00 ± 25.41   62.55 ± 75.52
Bayesian - fixed   60.50 ± 171.53  -85.81 ± 35.39  Bayesian
Bayesian - tree     12.00 ± 12.71   -9.49 ± 54.59  can't tell
A method with a backlog has messages still waiting, so its mean wait is a lower bound.
