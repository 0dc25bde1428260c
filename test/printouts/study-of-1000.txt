$ crowd --trials 1000 --slots 150 --radios 2 --retry 2 --load 0.5 --rush 0
2 radios, 150 slots, and no rushes.
1,000 trials, with seeds 1 to 1000. Each ± gives an approximate 95% interval, with t = 1.962.

Load 0.5: every method faced the same 74,744 messages in all.

Method          Work done             Delivered  Backlog  Radios off
Fixed 1 in 2    ██████████████████░░     66,732    8,012         0.5
Tree splitting  █████████████████░░░     62,198   12,546           -
Bayesian        ████████████████░░░░     61,557   13,187         0.9

Per trial            Delivered     Mean wait  Shorter wait
Fixed 1 in 2      66.73 ± 0.40   9.94 ± 0.36
Tree splitting    62.20 ± 0.46  12.17 ± 0.58
Bayesian          61.56 ± 0.43  12.84 ± 0.58
Bayesian - fixed  -5.18 ± 0.45   2.91 ± 0.43  fixed
Bayesian - tree   -0.64 ± 0.48   0.68 ± 0.46  tree
A method with a backlog has messages still waiting, so its mean wait is a lower bound.
