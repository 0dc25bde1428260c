$ crowd --slots 1 --radios 1 --load 1
1 radio, 1 slot.
A trickle of 1 message a slot, and no rushes.
Every method faced the same 0 messages.

Radios waiting:   × truth   ○ belief   ⊗ both   ░ the belief's 90% range
Heard: . empty   + success   ! collision

Fixed 1 in 20, whose belief is above the chart
    1 ┤
    0 ┤×
      └┬
heard  .
 slot  0

Tree splitting, which holds no belief
    1 ┤
    0 ┤×
      └┬
heard  .
 slot  0

Bayesian
    2 ┤░
    1 ┤○
    0 ┤×
      └┬
heard  .
 slot  0

Method          Work done  Delivered  Backlog  Mean wait
Fixed 1 in 20   -                  0        0          -
Tree splitting  -                  0        0          -
Bayesian        -                  0        0          -

Belief         Radios off, on average  Truth in its 90% range
Fixed 1 in 20                    20.0                       -
Bayesian                          1.0         100.0% of slots
