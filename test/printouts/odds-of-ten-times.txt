$ crowd --radios 2 --slots 64
2 radios, 64 slots.
A trickle of 0.25 messages a slot, and no rushes.
Every method faced the same 10 messages.

Radios waiting:   × truth   ○ belief   ⊗ both   ░ the belief's 90% range
Heard: . empty   + success   ! collision

Fixed 1 in 20
   20 ┤○○○○○○○○○○○○○○○○○○○○○○○○○○○○○○○○○○○○○○○○○○○○○○○○○○○○○○○○○○○○○○○○
   18 ┤
   16 ┤
   14 ┤
   12 ┤
   10 ┤
    8 ┤
    6 ┤
    4 ┤
    2 ┤     ×××××××××××××××××××××××××××××××××××××××××××××××××××××××××××
    0 ┤×××××
      └┬───────────────┬───────────────┬───────────────┬───────────────
heard  ...........................+...+................................
 slot  0               16              32              48

Tree splitting, which holds no belief
    2 ┤                          ×××××
    1 ┤     ×         ××     ×        ×  ××       ×     ×           ×
    0 ┤××××× ×××××××××  ××××× ×××      ××  ××××××× ××××× ××××××××××× ××
      └┬───────────────┬───────────────┬───────────────┬───────────────
heard  .....+.........++.....+...!!!!++...+.......+.....+...........+..
 slot  0               16              32              48

Bayesian
    4 ┤                            ░░░
    3 ┤                           ░░○░░
    2 ┤░                         ×⊗⊗×○○░
    1 ┤○░░░░×░░░░░░░░░××░░░░░×░░░░   ××○░×░░░░░░░░×░░░░░×░░░░░░░░░░░×░░
    0 ┤×⊗⊗⊗⊗○⊗⊗⊗⊗⊗⊗⊗⊗⊗○○⊗⊗⊗⊗⊗○⊗⊗⊗○     ×⊗○⊗⊗⊗⊗⊗⊗⊗⊗○⊗⊗⊗⊗⊗○⊗⊗⊗⊗⊗⊗⊗⊗⊗⊗⊗○⊗⊗
      └┬───────────────┬───────────────┬───────────────┬───────────────
heard  .....+.........++.....+...!!!+.+..+........+.....+...........+..
 slot  0               16              32              48

Method          Work done             Delivered  Backlog  Mean wait
Fixed 1 in 20   ████░░░░░░░░░░░░░░░░          2        8       27.3
Tree splitting  ████████████████████         10        0        1.0
Bayesian        ████████████████████         10        0        0.8
A method with a backlog has messages still waiting, so its mean wait is a lower bound.

Belief         Radios off, on average  Truth in its 90% range
Fixed 1 in 20                    18.7                       -
Bayesian                          0.2          98.4% of slots
