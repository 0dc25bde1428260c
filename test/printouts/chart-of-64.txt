$ crowd --slots 200 --chart-from 136
100 radios, 200 slots.
A trickle of 0.25 messages a slot, and a rush at 50% of the radios every 1,000 slots.
Every method faced the same 93 messages.

Radios waiting:   × truth   ○ belief   ⊗ both   ░ the belief's 90% range
Heard: . empty   + success   ! collision

Fixed 1 in 20
   55 ┤
   50 ┤××××××××××××××××××××××××××××××××××××××××××××××××××××××××××××××××
   45 ┤
   40 ┤
   35 ┤
   30 ┤
   25 ┤
   20 ┤○○○○○○○○○○○○○○○○○○○○○○○○○○○○○○○○○○○○○○○○○○○○○○○○○○○○○○○○○○○○○○○○
   15 ┤
   10 ┤
    5 ┤
    0 ┤
      └┬───────────────┬───────────────┬───────────────┬───────────────
heard  !!!+!!!!!!!!!!!!!!!!!+!+!!!!!!!!!!!!+!.!!!!!+++!!!.!+++!!+!!!!!!
 slot  136             152             168             184

Tree splitting, which holds no belief
   44 ┤
   40 ┤××××××××××××××××××××××××××××××       ××          ××××××××××
   36 ┤                              ×××××××  ××××××××××          ×××××
   32 ┤
   28 ┤
   24 ┤
   20 ┤
   16 ┤
   12 ┤
    8 ┤
    4 ┤
    0 ┤
      └┬───────────────┬───────────────┬───────────────┬───────────────
heard  !!+!.!+++!!!+!.!.!!.!.!!!!.!++.....!!++!+!!!++..!!!!++!!+++!!!+!
 slot  136             152             168             184

Bayesian
   60 ┤░░░░░░░░░░░░░░░░░░░░░░░░░░░░░░░░░░░░░░░░░░░░░░░ ░░  ░
   55 ┤░○░○○░░░○░░░░░○░░░○░░░░░░░░░░░░░░░░░░░░░░░░░░░░ ░░  ░
   50 ┤○░○░░○○○░○○○○○░○○○░○○○░░░░░░○░░○░░░░○░░░░░░░░░░░░░░░░░░░░
   45 ┤×××××××××××××××××░░░░░○○○○○○░○○░○○○○░○○○░○○○○░░░░░░░░░░░░░░░░░░░
   40 ┤░░░░░░░░░░░░░░░░░×××××××××××××××××░░░×░░○░░░░○○○○○○░○░×░░░░░░░░░
   35 ┤░░░░░░░░░░░░░░░░░░░░░░░░░░░░░░░░░░×××░×××××××××××××⊗×⊗○⊗⊗⊗⊗×××⊗×
   30 ┤░                      ░░░░░ ░░  ░░░ ░░░░░░░░░░░░░░░░░░░░░░○○○░○
   25 ┤                                              ░░ ░░░░░░░░░░░░░░░
   20 ┤                                                          ░░░░░░
   15 ┤
   10 ┤
    5 ┤
    0 ┤
      └┬───────────────┬───────────────┬───────────────┬───────────────
heard  !.!..++!..+!+!.++!.+..+.+!.!.+!++++!.+..!+++...!+..!..++.++++!.!
 slot  136             152             168             184

Method          Work done             Delivered  Backlog  Mean wait
Fixed 1 in 20   ██████░░░░░░░░░░░░░░         29       64       65.8
Tree splitting  ██████████░░░░░░░░░░         48       45       49.3
Bayesian        ███████████░░░░░░░░░         51       42       50.4
A method with a backlog has messages still waiting, so its mean wait is a lower bound.

Belief         Radios off, on average  Truth in its 90% range
Fixed 1 in 20                    24.5                       -
Bayesian                          5.6          95.0% of slots
