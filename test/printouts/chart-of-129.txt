$ crowd --slots 1000 --chart-from 871
100 radios, 1,000 slots.
A trickle of 0.25 messages a slot, and a rush at 50% of the radios every 1,000 slots.
Every method faced the same 294 messages.

Radios waiting:   × truth   ○ belief   ⊗ both   ░ the belief's 90% range
Each column is one slot in every 3, so a peak can fall between columns.

Fixed 1 in 20
   40 ┤××××××××
   36 ┤        ××××
   32 ┤            ××××××××××××           ××××××××
   28 ┤                        ×××××××××××
   24 ┤
   20 ┤○○○○○○○○○○○○○○○○○○○○○○○○○○○○○○○○○○○○○○○○○○○
   16 ┤
   12 ┤
    8 ┤
    4 ┤
    0 ┤
      └┬───────────────┬───────────────┬──────────
 slot  871             919             967

Tree splitting, which holds no belief
    4 ┤                    ×
    3 ┤                   × ×             ×      ×
    2 ┤                      ×             ××× ×
    1 ┤×        ×××                ×
    0 ┤ ××××××××   ×××××××    ××××× ××××××    × ×
      └┬───────────────┬───────────────┬──────────
 slot  871             919             967

Bayesian
    8 ┤                                      ░ ░
    7 ┤                                      ░░░
    6 ┤                                    ░░○░░░░
    5 ┤                                    ░░░○⊗░×
    4 ┤                    ░              ░○○×░░░○
    3 ┤                   ××░             ⊗×× ×░⊗░
    2 ┤                   ○○░             ░ ░   ░░
    1 ┤×░░░░░░░░×××░░░░░░░  ⊗░░░░░░×░░░░░░      ░
    0 ┤○⊗⊗⊗⊗⊗⊗⊗⊗○○○⊗⊗⊗⊗⊗⊗⊗  ░⊗⊗⊗⊗⊗⊗○⊗⊗⊗⊗⊗⊗
      └┬───────────────┬───────────────┬──────────
 slot  871             919             967

Method          Work done             Delivered  Backlog  Mean wait
Fixed 1 in 20   ████████████████░░░░        241       53      206.6
Tree splitting  ████████████████████        293        1       45.0
Bayesian        ████████████████████        289        5       33.8
A method with a backlog has messages still waiting, so its mean wait is a lower bound.

Belief         Radios off, on average  Truth in its 90% range
Fixed 1 in 20                    22.9                       -
Bayesian                          2.3          96.3% of slots
