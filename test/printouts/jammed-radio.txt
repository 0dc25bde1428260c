$ crowd --radios 1 --retry 11 --slots 64 --load 0.1
1 radio, 64 slots.
A trickle of 0.1 messages a slot, and no rushes.
Every method faced the same 5 messages.

Radios waiting:   × truth   ○ belief   ⊗ both   ░ the belief's 90% range
Heard: . empty   + success   ! collision

Fixed 1 in 11, whose belief is above the chart
    1 ┤      ××××××××××××××××××××××××××××××××××××××××××××××××××××××××××
    0 ┤××××××
      └┬───────────────┬───────────────┬───────────────┬───────────────
heard  ...............................+................................
 slot  0               16              32              48

Tree splitting, which holds no belief
    1 ┤      ×        ××          ×        ×
    0 ┤×××××× ××××××××  ×××××××××× ×××××××× ×××××××××××××××××××××××××××
      └┬───────────────┬───────────────┬───────────────┬───────────────
heard  ......+........++..........+........+...........................
 slot  0               16              32              48

Bayesian
    2 ┤░
    1 ┤○░░░░░×░░░░░░░░××░░░░░░░░░░×░░░░░░░░×░░░░░░░░░░░░░░░░░░░░░░░░░░░
    0 ┤×⊗⊗⊗⊗⊗○⊗⊗⊗⊗⊗⊗⊗⊗○○⊗⊗⊗⊗⊗⊗⊗⊗⊗⊗○⊗⊗⊗⊗⊗⊗⊗⊗○⊗⊗⊗⊗⊗⊗⊗⊗⊗⊗⊗⊗⊗⊗⊗⊗⊗⊗⊗⊗⊗⊗⊗⊗⊗⊗⊗
      └┬───────────────┬───────────────┬───────────────┬───────────────
heard  ......+........++..........+........+...........................
 slot  0               16              32              48

Method          Work done             Delivered  Backlog  Mean wait
Fixed 1 in 11   ████░░░░░░░░░░░░░░░░          1        4       37.4
Tree splitting  ████████████████████          5        0        0.0
Bayesian        ████████████████████          5        0        0.0
A method with a backlog has messages still waiting, so its mean wait is a lower bound.

Belief         Radios off, on average  Truth in its 90% range
Fixed 1 in 11                    10.1                       -
Bayesian                          0.1         100.0% of slots
