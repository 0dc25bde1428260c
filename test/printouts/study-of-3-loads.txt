$ crowd --trials 5 --slots 20000 --rush 0 --loads 0.36,0.10,1
100 radios, 20,000 slots, and no rushes.
5 trials, with seeds 1 to 5. Each ± gives an approximate 95% interval, with t = 2.776.

Load 0.36: every method faced the same 36,189 messages in all.

Method          Work done             Delivered  Backlog  Radios off
Fixed 1 in 20   ████░░░░░░░░░░░░░░░░      7,255   28,934        69.8
Tree splitting  ███████████████████░     34,795    1,394           -
Bayesian        ████████████████████     36,060      129         2.7

Per trial                 Delivered             Mean wait  Shorter wait
Fixed 1 in 20     1,451.00 ± 872.24   7,089.92 ± 2,095.57
Tree splitting     6,959.00 ± 85.64       427.02 ± 193.84
Bayesian           7,212.00 ± 92.14         68.50 ± 32.94
Bayesian - fixed  5,761.00 ± 917.41  -7,021.42 ± 2,077.20  Bayesian
Bayesian - tree      253.00 ± 68.83      -358.52 ± 162.64  Bayesian
A method with a backlog has messages still waiting, so its mean wait is a lower bound.

Load 0.1: every method faced the same 10,025 messages in all.

Method          Work done             Delivered  Backlog  Radios off
Fixed 1 in 20   ████████████████████     10,016        9        17.7
Tree splitting  ████████████████████     10,025        0           -
Bayesian        ████████████████████     10,025        0         0.1

Per trial                Delivered      Mean wait  Shorter wait
Fixed 1 in 20     2,003.20 ± 44.43   21.89 ± 0.90
Tree splitting    2,005.00 ± 45.83    0.45 ± 0.12
Bayesian          2,005.00 ± 45.83    0.43 ± 0.07
Bayesian - fixed       1.80 ± 1.84  -21.46 ± 0.94  Bayesian
Bayesian - tree        0.00 ± 0.00   -0.02 ± 0.08  can't tell
A method with a backlog has messages still waiting, so its mean wait is a lower bound.

Load 1: every method faced the same 99,745 messages in all.

Method          Work done             Delivered  Backlog  Radios off
Fixed 1 in 20   █░░░░░░░░░░░░░░░░░░░      3,339   96,406        79.4
Tree splitting  ███████░░░░░░░░░░░░░     34,682   65,063           -
Bayesian        ███████░░░░░░░░░░░░░     36,594   63,151         9.7

Per trial                 Delivered          Mean wait  Shorter wait
Fixed 1 in 20        667.80 ± 35.22  9,653.37 ± 110.83
Tree splitting     6,936.40 ± 56.61   6,535.37 ± 67.83
Bayesian          7,318.80 ± 116.24   6,347.68 ± 77.74
Bayesian - fixed  6,651.00 ± 130.50  -3,305.69 ± 94.76  Bayesian
Bayesian - tree      382.40 ± 87.29    -187.69 ± 40.90  Bayesian
A method with a backlog has messages still waiting, so its mean wait is a lower bound.
