$ crowd --slots 10000000 --load 1
100 radios, 10,000,000 slots.
A trickle of 1 message a slot, and a rush at 50% of the radios every 1,000 slots.
Every method faced the same 10,500,666 messages.

Radios waiting:   × truth   ○ belief   ⊗ both   ░ the belief's 90% range
Each column is one slot in every 10, so a peak can fall between columns.

Fixed 1 in 20
  108 ┤
   99 ┤                         ×××××××××××××××××××××××××××××××××××××××
   90 ┤            ×××××××××××××
   81 ┤          ××
   72 ┤
   63 ┤
   54 ┤
   45 ┤         ×
   36 ┤       ××
   27 ┤     ××
   18 ┤○○⊗⊗⊗○○○○○○○○○○○○○○○○○○○○○○○○○○○○○○○○○○○○○○○○○○○○○○○○○○○○○○○○○○○
    9 ┤ ×
    0 ┤×
      └┬───────────────┬───────────────┬───────────────┬───────────────
 slot  0               160             320             480

Tree splitting, which holds no belief
   99 ┤                                        × ×     ××××××××××××××××
   90 ┤             ×              ×××××××××××× × ×××××
   81 ┤          ××× ××××××××××××××
   72 ┤
   63 ┤
   54 ┤
   45 ┤        ××
   36 ┤       ×
   27 ┤     ××
   18 ┤   ××
    9 ┤  ×
    0 ┤××
      └┬───────────────┬───────────────┬───────────────┬───────────────
 slot  0               160             320             480

Bayesian
  120 ┤                ░░░░░░░░░░░░░░░  ░░░░░░░○░░░░░░░░░░░░░░░░░░░░░░
  110 ┤               ░░░░░░░○░░░░░░░░░░░░░░░░○░░░░░░░░░░○○░░░░░░░░░░░░
  100 ┤               ░░○○○○░░○○○░░░░░░░░○○○░○××○⊗⊗⊗⊗⊗××××××⊗⊗⊗××××××××
   90 ┤            ░░░░○░░░░○░░××⊗⊗×⊗⊗××⊗×××⊗×░░×░░░░░○○○░░○░░░○○○○○░○░
   80 ┤          ×××××⊗××××××××░░░░○░░○░░░░░░░░ ░░░░░░░░░░░░░░░░░░░░○░○
   70 ┤           ░░○○░░░░░░░ ░░░░░░░░░○░░░░░░    ░ ░░░░░  ░░░░░░░░░░░░
   60 ┤         ░░○○░░░░           ░ ░░░                           ░░ ░
   50 ┤       ░××○░░░░░               ░░                              ░
   40 ┤      ░×░○░░░
   30 ┤     ×⊗○○░░
   20 ┤  ××⊗○░░░
   10 ┤  ○○░░
    0 ┤⊗⊗
      └┬───────────────┬───────────────┬───────────────┬───────────────
 slot  0               160             320             480

Method          Work done             Delivered     Backlog    Mean wait
Fixed 1 in 20   █░░░░░░░░░░░░░░░░░░░    312,222  10,188,444  4,850,229.7
Tree splitting  ███████░░░░░░░░░░░░░  3,479,041   7,021,625  3,342,402.8
Bayesian        ███████░░░░░░░░░░░░░  3,668,878   6,831,788  3,252,106.5
A method with a backlog has messages still waiting, so its mean wait is a lower bound.

Belief         Radios off, on average  Truth in its 90% range
Fixed 1 in 20                    80.0                       -
Bayesian                          9.8          99.2% of slots
