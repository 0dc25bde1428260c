$ crowd --trials 10 --slots 10000
100 radios, 10,000 slots, and a rush at 50% of the radios every 1,000 slots.
10 trials, with seeds 1 to 10. Each ± gives an approximate 95% interval, with t = 2.262.

Load 0.25: every method faced the same 29,808 messages in all.

Method          Work done             Delivered  Backlog  Radios off
Fixed 1 in 20   █████░░░░░░░░░░░░░░░      7,272   22,536        67.6
Tree splitting  ████████████████████     29,782       26           -
Bayesian        ████████████████████     29,808        0         2.8

Per trial                 Delivered           Mean wait  Shorter wait
Fixed 1 in 20       727.20 ± 187.97   3,296.41 ± 514.90
Tree splitting     2,978.20 ± 40.65        47.96 ± 5.06
Bayesian           2,980.80 ± 40.84        46.78 ± 3.52
Bayesian - fixed  2,253.60 ± 207.79  -3,249.63 ± 514.78  Bayesian
Bayesian - tree         2.60 ± 4.76        -1.18 ± 2.65  can't tell
A method with a backlog has messages still waiting, so its mean wait is a lower bound.
