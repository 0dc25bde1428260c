$ crowd --slots 10000000 --radios 30 --load 0.3
30 radios, 10,000,000 slots.
A trickle of 0.3 messages a slot, and a rush at 50% of the radios every 1,000 slots.
Every method faced the same 3,147,194 messages.

Radios waiting:   × truth   ○ belief   ⊗ both   ░ the belief's 90% range
Each column is one slot in every 10, so a peak can fall between columns.

Fixed 1 in 20
   20 ┤○○○○○○○○○○⊗○○○○○○○○○○○○○○○○○○○○○○○○○○○○○○○○○○○○○○○○○○○○○○○○○○○○○
   18 ┤           ×
   16 ┤            ××          ××                        ×          ×
   14 ┤              ××       ×    ×                  × × ××      ×   ×
   12 ┤                ×××       ×× ×                  ×    ×   ×× × ×
   10 ┤                   ×× ×       ××                      ×××
    8 ┤       ×             ×          ×  ×      ×××
    6 ┤     ×× ××                       ×× × ×××    ×
    4 ┤   ××                                ×   ×    ×
    2 ┤ ××
    0 ┤×
      └┬───────────────┬───────────────┬───────────────┬───────────────
 slot  0               160             320             480

Tree splitting, which holds no belief
   18 ┤          ×
   16 ┤           ××
   14 ┤             ×
   12 ┤              ××                                   ××
   10 ┤                                                 ××  × ×
    8 ┤                × ×                                   × ×××× × ×
    6 ┤                 × ××   ×           × ××× ×    ××           × ×
    4 ┤                       ×           × ×   × ×
    2 ┤       × ×           ××    ×   ×  ×         ×
    0 ┤××××××× ×                ×× ××× ××           ××
      └┬───────────────┬───────────────┬───────────────┬───────────────
 slot  0               160             320             480

Bayesian
   20 ┤            ░
   18 ┤          ××░            ░
   16 ┤           ░×        ░░ ░×░
   14 ┤           ░░××░ ░░  ░░ ×○░░░░                            ░░  ░
   12 ┤           ░○░░⊗░░○ ░○○░○░⊗×░░░░                       ░░░░░░░░
   10 ┤           ░░░○░░○×░░░░⊗░░░○○○░░░                ░× ░  ░░○○○░×⊗░
    8 ┤           ○░○░░⊗×░⊗⊗××░  ░░××○○░               ×⊗○××░░⊗⊗×××○○░×
    6 ┤           ░░░░ ░  ░░  ░   ░░ ××○░  ░ ░ ░░     ×○░░○○×⊗░░░░░×░░○
    4 ┤       ░   ░ ░  ░  ░░           ░○ ⊗⊗ ○ ⊗○     ○░░ ░░○░     ░  ░
    2 ┤○░░░░░░⊗░×░                     ××○░░░×░░××░░░░░░    ░
    0 ┤×⊗⊗⊗⊗⊗⊗ ⊗○○                       ×  ⊗ ⊗  ○⊗⊗⊗⊗
      └┬───────────────┬───────────────┬───────────────┬───────────────
 slot  0               160             320             480

Method          Work done             Delivered  Backlog  Mean wait
Fixed 1 in 20   ████████████████████  3,147,186        8       55.3
Tree splitting  ████████████████████  3,147,192        2       16.1
Bayesian        ████████████████████  3,147,192        2       15.1
A method with a backlog has messages still waiting, so its mean wait is a lower bound.

Belief         Radios off, on average  Truth in its 90% range
Fixed 1 in 20                     9.0                       -
Bayesian                          1.0          94.0% of slots
