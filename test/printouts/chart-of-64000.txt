$ crowd --slots 64000 --chart-slots 64000
100 radios, 64,000 slots.
A trickle of 0.25 messages a slot, and a rush at 50% of the radios every 1,000 slots.
Every method faced the same 19,231 messages.

Radios waiting:   × truth   ○ belief   ⊗ both   ░ the belief's 90% range
Each column is one slot in every 1,000, so a peak can fall between columns.

Fixed 1 in 20
  108 ┤
   99 ┤   ×××××××××××××××××××××××××××××××××××××××××××××××××××××××××××××
   90 ┤  ×
   81 ┤
   72 ┤
   63 ┤
   54 ┤
   45 ┤
   36 ┤
   27 ┤ ×
   18 ┤○○○○○○○○○○○○○○○○○○○○○○○○○○○○○○○○○○○○○○○○○○○○○○○○○○○○○○○○○○○○○○○○
    9 ┤
    0 ┤×
      └┬───────────────┬───────────────┬───────────────┬───────────────
 slot  0               16,000          32,000          48,000

Tree splitting, which holds no belief
   18 ┤                                   ×
   16 ┤
   14 ┤
   12 ┤
   10 ┤
    8 ┤                                                               ×
    6 ┤
    4 ┤                             ×       ×
    2 ┤ ××    ×    ×     ×       ×     ×     ××× ×××××    ××××× ×    ×
    0 ┤×  ×××× ×××× ××××× ××××××× ×× ×× ×× ×    ×     ××××     × ××××
      └┬───────────────┬───────────────┬───────────────┬───────────────
 slot  0               16,000          32,000          48,000

Bayesian
   22 ┤                                 ░
   20 ┤                                 ░
   18 ┤                                 ░
   16 ┤                                 ⊗
   14 ┤                                 ░
   12 ┤                                 ░                             ░
   10 ┤                                     ░                         ░
    8 ┤ ░              ░   ░                ░░                ░       ⊗
    6 ┤ ⊗          ░   ○   ○                ⊗○   ░            ○       ░
    4 ┤ ░×░   ░    ○   ×   ░     ×        ○ ░×░  ⊗ ⊗        ░ ×
    2 ┤○ ○⊗░░░⊗░░░░×░░░ ░×░×░░░░░○░░×░░× ░×░  ⊗×░░×░××░░░░××⊗× ░×░░░░×
    0 ┤×  ░⊗⊗⊗ ⊗⊗⊗⊗ ⊗⊗⊗ ⊗○⊗ ⊗⊗⊗⊗⊗░⊗⊗○⊗⊗○ ⊗ ⊗  ░○⊗ ○ ○○⊗⊗⊗⊗○○ ○ ⊗○⊗⊗⊗⊗○
      └┬───────────────┬───────────────┬───────────────┬───────────────
 slot  0               16,000          32,000          48,000

Method          Work done             Delivered  Backlog  Mean wait
Fixed 1 in 20   ███░░░░░░░░░░░░░░░░░      2,409   16,822   27,750.2
Tree splitting  ████████████████████     19,231        0       49.7
Bayesian        ████████████████████     19,231        0       48.6
A method with a backlog has messages still waiting, so its mean wait is a lower bound.

Belief         Radios off, on average  Truth in its 90% range
Fixed 1 in 20                    78.6                       -
Bayesian                          2.8          95.5% of slots
