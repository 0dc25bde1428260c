$ crowd --slots 600 --radios 10 --load 0 --warm-up 599
10 radios, 600 slots.
A trickle of 0 messages a slot, and a rush at 50% of the radios every 1,000 slots.
The scores leave out a warm-up of 599 slots.
Every method faced the same 0 messages.

Radios waiting:   × truth   ○ belief   ⊗ both   ░ the belief's 90% range
Each column is one slot in every 10, so a peak can fall between columns.

Fixed 1 in 20
   20 ┤○○○○○○○○○○○○○○○○○○○○○○○○○○○○○○○○○○○○○○○○○○○○○○○○○○○○○○○○○○○○
   18 ┤
   16 ┤
   14 ┤
   12 ┤
   10 ┤
    8 ┤          ××
    6 ┤            ×
    4 ┤             ××××
    2 ┤
    0 ┤××××××××××       ×××××××××××××××××××××××××××××××××××××××××××
      └┬───────────────┬───────────────┬───────────────┬───────────
 slot  0               160             320             480

Tree splitting, which holds no belief
    8 ┤          ×
    7 ┤
    6 ┤
    5 ┤           ×
    4 ┤
    3 ┤            ×
    2 ┤
    1 ┤
    0 ┤××××××××××   ×××××××××××××××××××××××××××××××××××××××××××××××
      └┬───────────────┬───────────────┬───────────────┬───────────
 slot  0               160             320             480

Bayesian
   12 ┤           ░
   11 ┤           ░
   10 ┤           ░
    9 ┤           ○░
    8 ┤          ×░░
    7 ┤           ×░░
    6 ┤           ░○░
    5 ┤           ░░○
    4 ┤           ░××
    3 ┤           ░░░
    2 ┤░          ░
    1 ┤○░            ░░░░
    0 ┤×⊗⊗⊗⊗⊗⊗⊗⊗⊗○   ⊗⊗⊗⊗⊗⊗⊗⊗⊗⊗⊗⊗⊗⊗⊗⊗⊗⊗⊗⊗⊗⊗⊗⊗⊗⊗⊗⊗⊗⊗⊗⊗⊗⊗⊗⊗⊗⊗⊗⊗⊗⊗⊗⊗⊗⊗
      └┬───────────────┬───────────────┬───────────────┬───────────
 slot  0               160             320             480

Method          Work done  Delivered  Backlog  Mean wait
Fixed 1 in 20   -                  0        0          -
Tree splitting  -                  0        0          -
Bayesian        -                  0        0          -

Belief         Radios off, on average  Truth in its 90% range
Fixed 1 in 20                    20.0                       -
Bayesian                          0.0         100.0% of slots
