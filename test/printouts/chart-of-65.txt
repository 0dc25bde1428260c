$ crowd --slots 65
100 radios, 65 slots.
A trickle of 0.25 messages a slot, and no rushes.
Every method faced the same 11 messages.

Radios waiting:   × truth   ○ belief   ⊗ both   ░ the belief's 90% range
Each column is one slot in every 2, so a peak can fall between columns.

Fixed 1 in 20
   20 ┤○○○○○○○○○○○○○○○○○○○○○○○○○○○○○○○○○
   18 ┤
   16 ┤
   14 ┤
   12 ┤
   10 ┤
    8 ┤
    6 ┤
    4 ┤        ×    ××× ×       ×××    ×
    2 ┤   ××××× ××××   × ×××××××   ××××
    0 ┤×××
      └┬───────────────┬───────────────┬
 slot  0               32              64

Tree splitting, which holds no belief
    2 ┤             ×
    1 ┤        ×  ×  ×  ×              ×
    0 ┤×××××××× ×× ×  ×× ××××××××××××××
      └┬───────────────┬───────────────┬
 slot  0               32              64

Bayesian
    4 ┤              ░
    3 ┤              ░
    2 ┤░            ×⊗░
    1 ┤○░░░░░░░×░░×░░ ○░×░░░░░░░░░░░░░░×
    0 ┤×⊗⊗⊗⊗⊗⊗⊗○⊗⊗○⊗○ ×⊗○⊗⊗⊗⊗⊗⊗⊗⊗⊗⊗⊗⊗⊗⊗○
      └┬───────────────┬───────────────┬
 slot  0               32              64

Method          Work done             Delivered  Backlog  Mean wait
Fixed 1 in 20   ███████████████░░░░░          8        3        9.9
Tree splitting  ████████████████████         11        0        0.3
Bayesian        ████████████████████         11        0        0.5
A method with a backlog has messages still waiting, so its mean wait is a lower bound.

Belief         Radios off, on average  Truth in its 90% range
Fixed 1 in 20                    18.2                       -
Bayesian                          0.2          98.5% of slots
