$ crowd --slots 10000000 --radios 1000 --rush 5
1,000 radios, 10,000,000 slots.
A trickle of 0.25 messages a slot, and a rush at 5% of the radios every 1,000 slots.
Every method faced the same 2,996,987 messages.

Radios waiting:   × truth   ○ belief   ⊗ both   ░ the belief's 90% range
Each column is one slot in every 10, so a peak can fall between columns.

Fixed 1 in 20
  132 ┤                                                               ×
  121 ┤                                                            ×××
  110 ┤                                                       ×××××
   99 ┤                                                 ××××××
   88 ┤                                            ×××××
   77 ┤                                          ××
   66 ┤                            ××××××××××××××
   55 ┤                     ×××××××
   44 ┤          ×××××××××××
   33 ┤
   22 ┤○○○○○○○○○○○○○○○○○○○○○○○○○○○○○○○○○○○○○○○○○○○○○○○○○○○○○○○○○○○○○○○○
   11 ┤
    0 ┤××××××××××
      └┬───────────────┬───────────────┬───────────────┬───────────────
 slot  0               160             320             480

Tree splitting, which holds no belief
   44 ┤           ×
   40 ┤          × ××××
   36 ┤                ×
   32 ┤                 ×××××
   28 ┤                      ××× ×
   24 ┤                         × ×××
   20 ┤                              ×
   16 ┤                               ×××
   12 ┤                                  ×××
    8 ┤                                     ××   ××××
    4 ┤                                       ×××    ×
    0 ┤××××××××××                                     ×××××××××××××××××
      └┬───────────────┬───────────────┬───────────────┬───────────────
 slot  0               160             320             480

Bayesian
   72 ┤           ░░
   66 ┤           ○░
   60 ┤           ░○░░ ░░
   54 ┤           ░░░░░░░░░
   48 ┤           ░░░░░░░░░░░         ░
   42 ┤          ×××░░░○○░░░░░ ░░░  ░░░░
   36 ┤           ░░⊗⊗⊗××⊗⊗⊗⊗×░░░░░ ░░░░░
   30 ┤           ░░░░░░░░░░░○×⊗⊗⊗××⊗⊗⊗×░░  ░░
   24 ┤           ░ ░░░  ░░░░░○░░░○○░░░○⊗⊗××××░
   18 ┤           ░          ░░░ ░░░ ░ ░░░○○○○⊗░░× ×
   12 ┤           ░                       ░░░░░⊗⊗○⊗○×⊗×░░ ○░
    6 ┤           ░                            ░░░░░○░○⊗⊗⊗×⊗○
    0 ┤⊗⊗⊗⊗⊗⊗⊗⊗⊗⊗○                                       ░  ×⊗⊗⊗⊗⊗⊗⊗⊗⊗⊗
      └┬───────────────┬───────────────┬───────────────┬───────────────
 slot  0               160             320             480

Method          Work done             Delivered    Backlog    Mean wait
Fixed 1 in 20   ░░░░░░░░░░░░░░░░░░░░         60  2,996,927  4,999,229.1
Tree splitting  ████████████████████  2,996,987          0         48.7
Bayesian        ████████████████████  2,996,987          0         47.1
A method with a backlog has messages still waiting, so its mean wait is a lower bound.

Belief         Radios off, on average  Truth in its 90% range
Fixed 1 in 20                   979.7                       -
Bayesian                          3.0          95.4% of slots
