$ crowd --radios 20 --rush 100 --seed 3 --slots 200 --chart-from 95 --chart-slots 64
20 radios, 200 slots.
A trickle of 0.25 messages a slot, and a rush at 100% of the radios every 1,000 slots.
Every method faced the same 61 messages.

Radios waiting:   × truth   ○ belief   ⊗ both   ░ the belief's 90% range
Heard: . empty   + success   ! collision

Fixed 1 in 20
   20 ┤○○○○○⊗⊗⊗⊗⊗⊗⊗⊗⊗⊗⊗⊗○○○○○○○○○○○○○○○○○○○○○○○○○○○○○○○○○○○○○○○○○○○○○○○
   18 ┤                 ×××××
   16 ┤                      ××××× ×××××××××
   14 ┤                           ×         ××××××××××××
   12 ┤                                                 ×××××××
   10 ┤                                                        ×××
    8 ┤                                                           ×××××
    6 ┤   ××
    4 ┤×××
    2 ┤
    0 ┤
      └┬───────────────┬───────────────┬───────────────┬───────────────
heard  ...!.+!+!.!!!!!!+.!.++.!.++.!+!..+..++.+..+.!++++.+..+.+++++.+!.
 slot  95              111             127             143

Tree splitting, which holds no belief
   20 ┤     ××××××××××
   18 ┤               ×××××××××
   16 ┤                        ××
   14 ┤                          ××
   12 ┤                            ××××××××××××
   10 ┤                                        ××××
    8 ┤                                            ××××××××××××××××××××
    6 ┤
    4 ┤
    2 ┤× ××
    0 ┤ ×  ×
      └┬───────────────┬───────────────┬───────────────┬───────────────
heard  +.++.!!!!!+!!++.+.!!!!!+++++!++!!!.!!.!+++!+!!.!++.!.!!+!!!++...
 slot  95              111             127             143

Bayesian
  600 ┤             ░○░
  550 ┤             ░░░░
  500 ┤             ░░░░
  450 ┤             ░░░░
  400 ┤             ░░░░
  350 ┤             ░░○░
  300 ┤             ░░░░░
  250 ┤             ░░░░░ ░
  200 ┤             ░░░○░░░░
  150 ┤             ░░░░░░░░░
  100 ┤             ○░░░○░○○░░░░
   50 ┤             ░░░░░○░░○○○○○○○░○○○○○○○○○○○○○○░░░░░░░░░░
    0 ┤⊗⊗⊗⊗⊗⊗⊗⊗⊗⊗⊗⊗⊗×××××××××××××××⊗××××××××××××××⊗⊗⊗⊗⊗⊗⊗⊗⊗⊗⊗⊗⊗⊗⊗⊗⊗⊗⊗⊗⊗
      └┬───────────────┬───────────────┬───────────────┬───────────────
heard  +.++.!!!!!!!!!....!....+.+..!+!++...++.!..+.+.+.+.++.+.++!.++.+.
 slot  95              111             127             143

Method          Work done             Delivered  Backlog  Mean wait
Fixed 1 in 20   ██████████████████░░         54        7       33.4
Tree splitting  ██████████████████░░         54        7       19.4
Bayesian        ██████████████████░░         54        7       22.5
A method with a backlog has messages still waiting, so its mean wait is a lower bound.

Belief         Radios off, on average  Truth in its 90% range
Fixed 1 in 20                    12.2                       -
Bayesian                         10.5          87.0% of slots
