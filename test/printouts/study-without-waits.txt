$ crowd --trials 4 --slots 20 --loads 0.05,0
100 radios, 20 slots, and no rushes.
4 trials, with seeds 1 to 4. Each ± gives an approximate 95% interval, with t = 3.182.

Load 0.05: every method faced the same 4 messages in all.

Method          Work done             Delivered  Backlog  Radios off
Fixed 1 in 20   █████░░░░░░░░░░░░░░░          1        3        19.7
Tree splitting  ████████████████████          4        0           -
Bayesian        ████████████████████          4        0         0.1

Per trial           Delivered  Mean wait  Shorter wait
Fixed 1 in 20     0.25 ± 0.80          -
Tree splitting    1.00 ± 2.25          -
Bayesian          1.00 ± 2.25          -
Bayesian - fixed  0.75 ± 1.52          -  -
Bayesian - tree   0.00 ± 0.00          -  -
A method with a backlog has messages still waiting, so its mean wait is a lower bound.

Load 0: every method faced the same 0 messages in all.

Method          Work done  Delivered  Backlog  Radios off
Fixed 1 in 20   -                  0        0        20.0
Tree splitting  -                  0        0           -
Bayesian        -                  0        0         0.1

Per trial           Delivered  Mean wait  Shorter wait
Fixed 1 in 20     0.00 ± 0.00          -
Tree splitting    0.00 ± 0.00          -
Bayesian          0.00 ± 0.00          -
Bayesian - fixed  0.00 ± 0.00          -  -
Bayesian - tree   0.00 ± 0.00          -  -
