$ crowd --slots 40 --radios 5 --load 0.3 --retry 3 --warm-up 1
5 radios, 40 slots.
A trickle of 0.3 messages a slot, and no rushes.
The scores leave out a warm-up of 1 slot.
Every method faced the same 8 messages.

Radios waiting:   × truth   ○ belief   ⊗ both   ░ the belief's 90% range
Heard: . empty   + success   ! collision

Fixed 1 in 3
    4 ┤                                 ×××××
    3 ┤○○○○○○○○○○○○○○○○○○○○○○○○○○⊗⊗○⊗⊗⊗⊗○○○○○⊗○
    2 ┤                      ×     ×          ×
    1 ┤     ×××       ××××××× ×××
    0 ┤×××××   ×××××××
      └┬───────────────┬───────────────┬───────
heard  .......+.......+......+...!+.!.!...!!+++
 slot  0               16              32

Tree splitting, which holds no belief
    2 ┤                          ××
    1 ┤     ×         ××     ×     ××   ×
    0 ┤××××× ×××××××××  ××××× ×××    ××× ××××××
      └┬───────────────┬───────────────┬───────
heard  .....+.........++.....+...!+++...+......
 slot  0               16              32

Bayesian
    3 ┤                           ░
    2 ┤░                         ×⊗░
    1 ┤○░░░░×░░░░░░░░░××░░░░░×░░░░ ⊗×░░░×░░░░░░
    0 ┤×⊗⊗⊗⊗○⊗⊗⊗⊗⊗⊗⊗⊗⊗○○⊗⊗⊗⊗⊗○⊗⊗⊗○  ○⊗⊗⊗○⊗⊗⊗⊗⊗⊗
      └┬───────────────┬───────────────┬───────
heard  .....+.........++.....+...!+++...+......
 slot  0               16              32

Method          Work done             Delivered  Backlog  Mean wait
Fixed 1 in 3    ██████████████████░░          7        1        6.6
Tree splitting  ████████████████████          8        0        0.4
Bayesian        ████████████████████          8        0        0.4
A method with a backlog has messages still waiting, so its mean wait is a lower bound.

Belief        Radios off, on average  Truth in its 90% range
Fixed 1 in 3                     1.7                       -
Bayesian                         0.2          97.4% of slots
