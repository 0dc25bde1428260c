$ crowd --slots 10000000
100 radios, 10,000,000 slots.
A trickle of 0.25 messages a slot, and a rush at 50% of the radios every 1,000 slots.
Every method faced the same 2,997,596 messages.

Radios waiting:   × truth   ○ belief   ⊗ both   ░ the belief's 90% range
Each column is one slot in every 10, so a peak can fall between columns.

Fixed 1 in 20
   55 ┤          ×× ×
   50 ┤            × ×××××××  ××
   45 ┤                     ××  ×××   ××××××        ×××  ××××××××××××××
   40 ┤                            ×××      ××××××××   ××
   35 ┤
   30 ┤
   25 ┤
   20 ┤○○○○○○○○○○○○○○○○○○○○○○○○○○○○○○○○○○○○○○○○○○○○○○○○○○○○○○○○○○○○○○○○
   15 ┤
   10 ┤
    5 ┤   × × ×××
    0 ┤××× × ×
      └┬───────────────┬───────────────┬───────────────┬───────────────
 slot  0               160             320             480

Tree splitting, which holds no belief
   55 ┤
   50 ┤          ××
   45 ┤            ××
   40 ┤              ×××  ×
   35 ┤                 ×× ×× ××
   30 ┤                      ×  ×××
   25 ┤                            ××××
   20 ┤                                ××  ×          ××
   15 ┤                                  ×× ××××× ××××  ×
   10 ┤                                          ×       ××× ××  ××
    5 ┤                                                     ×  ××  ×××
    0 ┤××××××××××                                                     ×
      └┬───────────────┬───────────────┬───────────────┬───────────────
 slot  0               160             320             480

Bayesian
   72 ┤           ░○░░░
   66 ┤           ○░░░░░░░
   60 ┤           ░░░░░░░░  ░░░
   54 ┤          ××░○○○░░░░ ░░░
   48 ┤           ░×××░░○░░░░░░
   42 ┤           ░░░░×⊗░○░░○○○░░
   36 ┤           ░ ░░░░××⊗⊗░░░░░ ░░
   30 ┤           ░    ░░░░░×░×⊗░░░░░░░░ ░
   24 ┤           ░       ░░ ×░░⊗⊗○○○○○░░░░
   18 ┤           ░            ░░░×××××⊗○○○░
   12 ┤                                ░×××⊗░  ⊗○░×░⊗○×░
    6 ┤                                     ⊗⊗⊗░×⊗○⊗░×○⊗⊗○    ░  ⊗⊗
    0 ┤⊗⊗⊗⊗⊗⊗⊗⊗⊗⊗○                           ░    ░     ░×⊗⊗⊗⊗⊗⊗⊗ ░⊗⊗⊗⊗
      └┬───────────────┬───────────────┬───────────────┬───────────────
 slot  0               160             320             480

Method          Work done             Delivered    Backlog    Mean wait
Fixed 1 in 20   ██░░░░░░░░░░░░░░░░░░    312,484  2,685,112  4,478,726.9
Tree splitting  ████████████████████  2,997,596          0         48.7
Bayesian        ████████████████████  2,997,596          0         47.0
A method with a backlog has messages still waiting, so its mean wait is a lower bound.

Belief         Radios off, on average  Truth in its 90% range
Fixed 1 in 20                    80.0                       -
Bayesian                          2.7          95.5% of slots
