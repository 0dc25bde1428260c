$ crowd --radios 2 --load 0 --rush 100 --retry 1 --slots 118 --chart-from 98
2 radios, 118 slots.
A trickle of 0 messages a slot, and a rush at 100% of the radios every 1,000 slots.
Every method faced the same 2 messages.

Radios waiting:   × truth   ○ belief   ⊗ both   ░ the belief's 90% range
Heard: . empty   + success   ! collision

Fixed 1 in 1
    2 ┤  ××××××××××××××××××
    1 ┤○○○○○○○○○○○○○○○○○○○○
    0 ┤××
      └┬───────────────┬───
heard  ..!!!!!!!!!!!!!!!!!!
 slot  98              114

Tree splitting, which holds no belief
    2 ┤  ××
    1 ┤    ×
    0 ┤××   ×××××××××××××××
      └┬───────────────┬───
heard  ..!++...............
 slot  98              114

Bayesian
    3 ┤   ○
    2 ┤  ××
    1 ┤    ⊗
    0 ┤⊗⊗○  ⊗⊗⊗⊗⊗⊗⊗⊗⊗⊗⊗⊗⊗⊗⊗
      └┬───────────────┬───
heard  ..!++...............
 slot  98              114

Method          Work done             Delivered  Backlog  Mean wait
Fixed 1 in 1    ░░░░░░░░░░░░░░░░░░░░          0        2       18.0
Tree splitting  ████████████████████          2        0        1.5
Bayesian        ████████████████████          2        0        1.5
A method with a backlog has messages still waiting, so its mean wait is a lower bound.

Belief        Radios off, on average  Truth in its 90% range
Fixed 1 in 1                     1.0                       -
Bayesian                         0.0          99.2% of slots
