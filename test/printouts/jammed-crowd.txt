$ crowd --retry 1001 --slots 6400 --chart-slots 6400
100 radios, 6,400 slots.
A trickle of 0.25 messages a slot, and a rush at 50% of the radios every 1,000 slots.
Every method faced the same 2,005 messages.

Radios waiting:   × truth   ○ belief   ⊗ both   ░ the belief's 90% range
Each column is one slot in every 100, so a peak can fall between columns.

Fixed 1 in 1001, whose belief is above the chart
  108 ┤
   99 ┤                 ×××××××××××××××××××××××××××××××××××××××××××××××
   90 ┤           ××××××
   81 ┤      ×××××
   72 ┤     ×
   63 ┤  ×××
   54 ┤ ×
   45 ┤
   36 ┤
   27 ┤
   18 ┤
    9 ┤
    0 ┤×
      └┬───────────────┬───────────────┬───────────────┬───────────────
 slot  0               1,600           3,200           4,800

Tree splitting, which holds no belief
   60 ┤
   55 ┤                                         ×         ×         ×
   50 ┤ ×                   ×                                        ×
   45 ┤           ×                   ×
   40 ┤                      ×                             ×          ×
   35 ┤  ×         ×                   ×         ×          ×
   30 ┤                        ×                             ×
   25 ┤   ×         ×         ×                   ×
   20 ┤              ×          ×       ××         ×
   15 ┤    ×
   10 ┤     ×         ×          ×        ×         ×         ×
    5 ┤      ×         ×          ×                    ×
    0 ┤×      ××××      ××××       ×××     ×××××     ×× ××     ×××××
      └┬───────────────┬───────────────┬───────────────┬───────────────
 slot  0               1,600           3,200           4,800

Bayesian
   60 ┤            ░                   ░         ░         ░
   55 ┤            ░                   ░        ×░        ×░        ×
   50 ┤ ×          ░        ×░         ○         ░         ○
   45 ┤  ░        ×░         ░░░      ××         ⊗░        ░         ░░
   40 ┤  ░         ○         ⊗░░       ░░        ░░        ×         ×░
   35 ┤  ⊗         ░         ░░░       ░░        ░×░       ░         ░░
   30 ┤  ░░        ×░        ░⊗⊗        ░         ○░░       ░░       ○⊗
   25 ┤  ░○         ○        ░░░░       ○         ░⊗○       ×░       ░░
   20 ┤   ░         ×         ░░⊗       ×         ░░×       ○○       ░░
   15 ┤   ×         ░×          ░        ×         ░░░      ░×
   10 ┤    ⊗     ░   ○           ░       ○           ⊗░
    5 ┤    ░○    ⊗    ⊗    ×     ⊗⊗ ░░   ░⊗           ⊗
    0 ┤⊗○   ×⊗⊗⊗⊗ ○   ░⊗⊗⊗⊗○○     ░⊗⊗⊗○   ░⊗⊗⊗⊗⊗○      ⊗⊗⊗○   ⊗⊗⊗⊗⊗⊗○
      └┬───────────────┬───────────────┬───────────────┬───────────────
 slot  0               1,600           3,200           4,800

Method           Work done             Delivered  Backlog  Mean wait
Fixed 1 in 1001  █████░░░░░░░░░░░░░░░        535    1,470    2,326.9
Tree splitting   ███████████████████░      1,952       53       52.6
Bayesian         ████████████████████      1,964       41       52.6
A method with a backlog has messages still waiting, so its mean wait is a lower bound.

Belief           Radios off, on average  Truth in its 90% range
Fixed 1 in 1001                   907.5                       -
Bayesian                            2.8          95.8% of slots
