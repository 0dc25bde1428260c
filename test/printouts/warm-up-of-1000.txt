$ crowd --slots 3000 --radios 20 --load 0.1 --retry 8 --warm-up 1000 --seed 2
20 radios, 3,000 slots.
A trickle of 0.1 messages a slot, and a rush at 50% of the radios every 1,000 slots.
The scores leave out a warm-up of 1,000 slots.
Every method faced the same 222 messages.

Radios waiting:   × truth   ○ belief   ⊗ both   ░ the belief's 90% range
Each column is one slot in every 10, so a peak can fall between columns.

Fixed 1 in 8
   14 ┤          ×
   12 ┤           ×
   10 ┤            ××
    8 ┤○○○○○○○○○○○○○○⊗○○○○○○○○○○○○○○○○○○○○○○○○○○○○○○○○○○○○○○○○○○○○○○○○○
    6 ┤               ×
    4 ┤                ×                  ×
    2 ┤  × ×  ×××        × ××××      ×× ×× ×  ×××× ×  ××   × ××  ×  ×
    0 ┤×× × ××          × ×    ××××××  ×    ××    × ××  ××× ×  ×× ×× ××
      └┬───────────────┬───────────────┬───────────────┬───────────────
 slot  0               160             320             480

Tree splitting, which holds no belief
   14 ┤          ×
   12 ┤           ×
   10 ┤
    8 ┤            ×
    6 ┤             ×
    4 ┤              ×
    2 ┤  ×            ×  ×                ×            ×
    0 ┤×× ×××××××      ×× ×××××××××××××××× ×××××××××××× ×××××××××××××××
      └┬───────────────┬───────────────┬───────────────┬───────────────
 slot  0               160             320             480

Bayesian
   20 ┤            ░
   18 ┤            ░
   16 ┤            ░
   14 ┤          ××░
   12 ┤            ⊗░
   10 ┤           ░░×
    8 ┤           ░░○░
    6 ┤           ░░░⊗░░
    4 ┤           ○░░░⊗⊗
    2 ┤○░×░░░░░░░░░  ░░░░×░░░░░░░░░░░░░░░░×░░░░░░░░░░░░×░░░░░░░░░░░░░░░
    0 ┤×⊗○⊗⊗⊗⊗⊗⊗⊗○      ⊗○⊗⊗⊗⊗⊗⊗⊗⊗⊗⊗⊗⊗⊗⊗⊗⊗○⊗⊗⊗⊗⊗⊗⊗⊗⊗⊗⊗⊗○⊗⊗⊗⊗⊗⊗⊗⊗⊗⊗⊗⊗⊗⊗⊗
      └┬───────────────┬───────────────┬───────────────┬───────────────
 slot  0               160             320             480

Method          Work done             Delivered  Backlog  Mean wait
Fixed 1 in 8    ████████████████████        222        0        8.3
Tree splitting  ████████████████████        222        0        2.8
Bayesian        ████████████████████        222        0        3.9

Belief        Radios off, on average  Truth in its 90% range
Fixed 1 in 8                     7.0                       -
Bayesian                         0.4          97.5% of slots
