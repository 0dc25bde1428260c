$ crowd --slots 130 --radios 1000 --load 0 --rush 100 --rush-every 1 --chart-from 98
1,000 radios, 130 slots.
A trickle of 0 messages a slot, and a rush at 100% of the radios every 1 slot.
Every method faced the same 30,000 messages.

Radios waiting:   × truth   ○ belief   ⊗ both   ░ the belief's 90% range
Heard: . empty   + success   ! collision

Fixed 1 in 20
1,008 ┤  ××××××××××××××××××××××××××××××
  924 ┤
  840 ┤
  756 ┤
  672 ┤
  588 ┤
  504 ┤
  420 ┤
  336 ┤
  252 ┤
  168 ┤
   84 ┤
    0 ┤⊗⊗○○○○○○○○○○○○○○○○○○○○○○○○○○○○○○
      └┬───────────────┬───────────────
heard  ..!!!!!!!!!!!!!!!!!!!!!!!!!!!!!!
 slot  98              114

Tree splitting, which holds no belief
1,008 ┤  ××××××××××××××××××××××××××××××
  924 ┤
  840 ┤
  756 ┤
  672 ┤
  588 ┤
  504 ┤
  420 ┤
  336 ┤
  252 ┤
  168 ┤
   84 ┤
    0 ┤××
      └┬───────────────┬───────────────
heard  ..!!!!!!!!!.!.!!+++!+!!.!++.!++!
 slot  98              114

Bayesian
1,320 ┤     ░░░░░░░░░░░░○░░░░○○○○░░░○░░
1,210 ┤     ░░░░○○░░○░○○░○○○○░░░░○○○░○○
1,100 ┤     ░░░○░░○○░○░░░░░░░░░░░░░░░░░
  990 ┤  ××××××××××××××××××××××××××××××
  880 ┤     ░░░░░░░░░░░░░░░░░░░░░░░░░░░
  770 ┤     ░○○░░░░░░░░░░░░░░    ░░░  ░
  660 ┤     ░░░░░░░░░░ ░
  550 ┤     ░░░░ ░░░
  440 ┤     ░░░░
  330 ┤     ░░░
  220 ┤     ○░░
  110 ┤     ░░
    0 ┤⊗⊗○○○░
      └┬───────────────┬───────────────
heard  ..!!!!+!!..+!.!.!.+++!+.+.++!...
 slot  98              114

Method          Work done             Delivered  Backlog  Mean wait
Fixed 1 in 20   ░░░░░░░░░░░░░░░░░░░░          0   30,000       15.5
Tree splitting  ░░░░░░░░░░░░░░░░░░░░          8   29,992       15.5
Bayesian        ░░░░░░░░░░░░░░░░░░░░          9   29,991       15.5
A method with a backlog has messages still waiting, so its mean wait is a lower bound.

Belief         Radios off, on average  Truth in its 90% range
Fixed 1 in 20                   241.5                       -
Bayesian                         72.2          97.7% of slots
