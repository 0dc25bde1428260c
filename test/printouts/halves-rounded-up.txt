$ crowd --radios 4 --retry 4 --load 0.3 --slots 20 --seed 137
4 radios, 20 slots.
A trickle of 0.3 messages a slot, and no rushes.
Every method faced the same 8 messages.

Radios waiting:   × truth   ○ belief   ⊗ both   ░ the belief's 90% range
Heard: . empty   + success   ! collision

Fixed 1 in 4
    4 ┤○○○○○○○○○○○○○○○○○○○○
    3 ┤               ×××××
    2 ┤         ×   ××
    1 ┤    ××××× ×
    0 ┤××××       ××
      └┬───────────────┬───
heard  .........++....+....
 slot  0               16

Tree splitting, which holds no belief
    3 ┤               ×××××
    2 ┤             ××
    1 ┤    ×    ×
    0 ┤×××× ×××× ×××
      └┬───────────────┬───
heard  ....+....+...!!++.!+
 slot  0               16

Bayesian
    4 ┤                 ░░
    3 ┤              ░×××××
    2 ┤░            ×⊗░○○○○
    1 ┤○░░░×░░░░×░░░░ ○   ░
    0 ┤×⊗⊗⊗○⊗⊗⊗⊗○⊗⊗⊗○
      └┬───────────────┬───
heard  ....+....+...!+!..++
 slot  0               16

Method          Work done             Delivered  Backlog  Mean wait
Fixed 1 in 4    ████████░░░░░░░░░░░░          3        5        4.5
Tree splitting  █████████████░░░░░░░          5        3        3.1
Bayesian        █████████████░░░░░░░          5        3        3.3
A method with a backlog has messages still waiting, so its mean wait is a lower bound.

Belief        Radios off, on average  Truth in its 90% range
Fixed 1 in 4                     2.7                       -
Bayesian                         0.6          90.0% of slots
