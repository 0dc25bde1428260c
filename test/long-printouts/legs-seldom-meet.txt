$ crowd --radios 24 --slots 400000 --chart-slots 400000
24 radios, 400,000 slots.
A trickle of 0.25 messages a slot, and a rush at 50% of the radios every 1,000 slots.
Every method faced the same 104,915 messages.

Radios waiting:   × truth   ○ belief   ⊗ both   ░ the belief's 90% range
Each column is one slot in every 6,250, so a peak can fall between columns.

Fixed 1 in 20
   20 ┤○○○○○○○○○○○○○○○○○○○○○○○○○○○○○○○○○○○○○○○○○○○○○○○○○○○○○○○○○○○○○○○○
   18 ┤
   16 ┤
   14 ┤                     ×
   12 ┤ ×      ××   ×      ×                   ××           × ×  ×  ×
   10 ┤          ×       ×     × ×            ×    ×
    8 ┤   ×  ××   ×    ×        × × ×   × ×  ×      ×××  ×××    × ×× ×
    6 ┤  ×  ×        ×× × ×  ××      × × × ××    ×      ×      ×
    4 ┤    ×                       ×  ×           ×    ×     ×        ×
    2 ┤            ×
    0 ┤×
      └┬───────────────┬───────────────┬───────────────┬───────────────
 slot  0               100,000         200,000         300,000

Tree splitting, which holds no belief
    6 ┤                     ×                                       ×
    5 ┤       ×
    4 ┤                                  ×
    3 ┤        ×    ×    ×          ×                    ×
    2 ┤         ×                                  ×       ××
    1 ┤  ×        ×    ×   ×   ×        ×  ×  ×  ×              × ×
    0 ┤×× ××××   × × ×× × ×  ×× ×××× ×××  × ×× ×× × ××××× ×  ××× × × ××
      └┬───────────────┬───────────────┬───────────────┬───────────────
 slot  0               100,000         200,000         300,000

Bayesian
   12 ┤                                                     ░
   11 ┤         ░                                           ░
   10 ┤         ░                                           ░
    9 ┤         ░                                   ░       ░
    8 ┤         ⊗                                   ░       ⊗
    7 ┤         ░                                   ░       ░       ×
    6 ┤         ░                                   ○       ░       ░
    5 ┤ ×      ░░                                   ░       ░       ░
    4 ┤ ░      ×░        ░     ░    ░    ×          ░               ○
    3 ┤ ○     ░○         ░  ░  ⊗  ░ ░    ░       ░  ░      ░        ░
    2 ┤░░     ░░         ⊗  ⊗  ░  ░ ⊗    ○       ⊗  ×      ░        ░
    1 ┤○░×░░░░○  ░×░░░░░░ ░× ░░░░░⊗░░░░░× ░×░░×░░░░░ ░░░░░░⊗ ░░░×░×░ ░░
    0 ┤× ○⊗⊗⊗⊗×  ⊗○⊗⊗⊗⊗⊗⊗ ⊗○ ⊗⊗ ⊗⊗░⊗ ⊗⊗⊗○ ⊗○⊗⊗○⊗⊗ ⊗⊗ ⊗⊗⊗⊗⊗⊗  ⊗⊗⊗○⊗○⊗ ⊗⊗
      └┬───────────────┬───────────────┬───────────────┬───────────────
 slot  0               100,000         200,000         300,000

Method          Work done             Delivered  Backlog  Mean wait
Fixed 1 in 20   ████████████████████    104,912        3       42.3
Tree splitting  ████████████████████    104,915        0        5.8
Bayesian        ████████████████████    104,915        0        6.6
A method with a backlog has messages still waiting, so its mean wait is a lower bound.

Belief         Radios off, on average  Truth in its 90% range
Fixed 1 in 20                    12.3                       -
Bayesian                          0.6          95.5% of slots
