$ crowd
100 radios, 1,000,000 slots.
A trickle of 0.25 messages a slot, and a rush at 50% of the radios every 1,000 slots.
Every method faced the same 299,741 messages.

Radios waiting:   × truth   ○ belief   ⊗ both   ░ the belief's 90% range
Each column is one slot in every 10, so a peak can fall between columns.

Fixed 1 in 20
   55 ┤          ×× ×
   50 ┤            × ×××××××  ××
   45 ┤                     ××  ×××   ××××××        ×××  ××××××××××××××
   40 ┤                            ×××      ××××××××   ××
   35 ┤
   30 ┤
   25 ┤
   20 ┤○○○○○○○○○○○○○○○○○○○○○○○○○○○○○○○○○○○○○○○○○○○○○○○○○○○○○○○○○○○○○○○○
   15 ┤
   10 ┤
    5 ┤   × × ×××
    0 ┤××× × ×
      └┬───────────────┬───────────────┬───────────────┬───────────────
 slot  0               160             320             480

Tree splitting, which holds no belief
   55 ┤
   50 ┤          ××
   45 ┤            ××
   40 ┤              ×××  ×
   35 ┤                 ×× ×× ××
   30 ┤                      ×  ×××
   25 ┤                            ××××
   20 ┤                                ××  ×          ××
   15 ┤                                  ×× ××××× ××××  ×
   10 ┤                                          ×       ××× ××  ××
    5 ┤                                                     ×  ××  ×××
    0 ┤××××××××××                                                     ×
      └┬───────────────┬───────────────┬───────────────┬───────────────
 slot  0               160             320             480

Bayesian
   72 ┤           ░○░░░
   66 ┤           ○░░░░░░░
   60 ┤           ░░░░░░░░  ░░░
   54 ┤          ××░○○○░░░░ ░░░
   48 ┤           ░×××░░○░░░░░░
   42 ┤           ░░░░×⊗░○░░○○○░░
   36 ┤           ░ ░░░░××⊗⊗░░░░░ ░░
   30 ┤           ░    ░░░░░×░×⊗░░░░░░░░ ░
   24 ┤           ░       ░░ ×░░⊗⊗○○○○○░░░░
   18 ┤           ░            ░░░×××××⊗○○○░
   12 ┤                                ░×××⊗░  ⊗○░×░⊗○×░
    6 ┤                                     ⊗⊗⊗░×⊗○⊗░×○⊗⊗○    ░  ⊗⊗
    0 ┤⊗⊗⊗⊗⊗⊗⊗⊗⊗⊗○                           ░    ░     ░×⊗⊗⊗⊗⊗⊗⊗ ░⊗⊗⊗⊗
      └┬───────────────┬───────────────┬───────────────┬───────────────
 slot  0               160             320             480

Method          Work done             Delivered  Backlog  Mean wait
Fixed 1 in 20   ██░░░░░░░░░░░░░░░░░░     31,403  268,338  447,428.3
Tree splitting  ████████████████████    299,741        0       48.3
Bayesian        ████████████████████    299,741        0       46.6
A method with a backlog has messages still waiting, so its mean wait is a lower bound.

Belief         Radios off, on average  Truth in its 90% range
Fixed 1 in 20                    79.9                       -
Bayesian                          2.7          95.5% of slots
