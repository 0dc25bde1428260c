$ crowd --slots 400000 --radios 40 --rush-every 400 --load 0.2 --warm-up 200110
40 radios, 400,000 slots.
A trickle of 0.2 messages a slot, and a rush at 50% of the radios every 400 slots.
The scores leave out a warm-up of 200,110 slots.
Every method faced the same 50,160 messages.

Radios waiting:   × truth   ○ belief   ⊗ both   ░ the belief's 90% range
Each column is one slot in every 10, so a peak can fall between columns.

Fixed 1 in 20
   27 ┤                                                  ×××
   24 ┤          ××                                         ××
   21 ┤○○○○○○○○○○○○⊗○○○○○○○○○○○○○○○○○○○○○○○○○○○○○○○○○○○○○○○○○○⊗○○○○○○○○
   18 ┤             ×                                          ×××   ×
   15 ┤                                                           ××× ×
   12 ┤              ××
    9 ┤                ××   ×   ××          ×       ×××
    6 ┤                  ××× ×××  × ××       ×    ××   ××
    3 ┤  ××××××××                  ×  ××××××  ××××
    0 ┤××
      └┬───────────────┬───────────────┬───────────────┬───────────────
 slot  0               160             320             480

Tree splitting, which holds no belief
   27 ┤                                                  ×
   24 ┤                                                   ×
   21 ┤          ××                                        ×
   18 ┤
   15 ┤            ××                                       ××
   12 ┤              ××
    9 ┤                ×                                      ××
    6 ┤                 ×                                       ××
    3 ┤                       × ×         ×                       ×
    0 ┤××××××××××        ××××× × ××××××××× ××××××××××××××          ××××
      └┬───────────────┬───────────────┬───────────────┬───────────────
 slot  0               160             320             480

Bayesian
  192 ┤                                                   ○
  176 ┤                                                   ░
  160 ┤                                                   ░
  144 ┤                                                   ░
  128 ┤                                                   ░
  112 ┤                                                   ░
   96 ┤                                                   ░
   80 ┤                                                   ░
   64 ┤                                                   ░
   48 ┤                                                   ░
   32 ┤           ░░                                     ×××░░░ ░
   16 ┤          ×⊗⊗⊗⊗⊗⊗⊗○░                                ○⊗⊗⊗⊗⊗⊗⊗⊗⊗⊗⊗
    0 ┤⊗⊗⊗⊗⊗⊗⊗⊗⊗⊗○░     ░×⊗⊗⊗⊗⊗⊗⊗⊗⊗⊗⊗⊗⊗⊗⊗⊗⊗⊗⊗⊗⊗⊗⊗⊗⊗⊗⊗⊗⊗⊗⊗○ ░        ░░░
      └┬───────────────┬───────────────┬───────────────┬───────────────
 slot  0               160             320             480

Method          Work done             Delivered  Backlog  Mean wait
Fixed 1 in 20   ████████████████████     50,158        2       39.2
Tree splitting  ████████████████████     50,160        0       15.9
Bayesian        ████████████████████     50,160        0       18.5
A method with a backlog has messages still waiting, so its mean wait is a lower bound.

Left from the warm-up  Queued as it ended  Delivered since
Fixed 1 in 20                          32               32
Tree splitting                         24               24
Bayesian                               25               25

Belief         Radios off, on average  Truth in its 90% range
Fixed 1 in 20                    12.1                       -
Bayesian                          1.5          92.7% of slots
