$ crowd --load 1 --rush 0 --slots 3000 --warm-up 2000
100 radios, 3,000 slots.
A trickle of 1 message a slot, and no rushes.
The scores leave out a warm-up of 2,000 slots.
Every method faced the same 1,070 messages.

Radios waiting:   × truth   ○ belief   ⊗ both   ░ the belief's 90% range
Each column is one slot in every 10, so a peak can fall between columns.

Fixed 1 in 20
  108 ┤
   99 ┤                                  ××××××××××××××××××××××××××××××
   90 ┤                           ×××××××
   81 ┤                       ××××
   72 ┤                  ×××××
   63 ┤               ×××
   54 ┤           ××××
   45 ┤         ××
   36 ┤       ××
   27 ┤     ××
   18 ┤○○⊗⊗⊗○○○○○○○○○○○○○○○○○○○○○○○○○○○○○○○○○○○○○○○○○○○○○○○○○○○○○○○○○○○
    9 ┤ ×
    0 ┤×
      └┬───────────────┬───────────────┬───────────────┬───────────────
 slot  0               160             320             480

Tree splitting, which holds no belief
   96 ┤                                     ××××     ×××××××× ×  ××××××
   88 ┤                             ××××××××    ×××××        × ××
   80 ┤                          ×××
   72 ┤                       ×××
   64 ┤                  ×××××
   56 ┤            ××××××
   48 ┤         ×××
   40 ┤       ××
   32 ┤      ×
   24 ┤    ××
   16 ┤  ××
    8 ┤
    0 ┤××
      └┬───────────────┬───────────────┬───────────────┬───────────────
 slot  0               160             320             480

Bayesian
  120 ┤                              ░  ░░░░░░░○░░░░░░░░░░░░░░░░░░░░░░
  110 ┤                       ░░░░░░░░░░░░░░░░○░░░░░░○░░░○○░░░░░░░░░░░░
  100 ┤               ░ ░░   ░░░░░░░░░░░░░○○░○░░○○○○○░░⊗×××⊗⊗⊗⊗××××××××
   90 ┤               ░░░░   ░░░░░░░×⊗××⊗⊗××⊗×××××××××⊗░○░░░░░░○○○○░░○░
   80 ┤               ░░░░░ ░░○⊗⊗⊗⊗⊗○░○○░░░░░░░ ░░░░░░░░░ ░░░░░░░░░○○░○
   70 ┤            ░░░○○○○×××⊗×░░░░░░░░░░░░░░░  ░░░░░ ░░░  ░░░░░░░░░░░░
   60 ┤         ░░××××××××░░○░░░░░░░░░░░                           ░░ ░
   50 ┤       ░××⊗○○○○░░░░○○░░░░   ░   ░                              ░
   40 ┤      ░×░○░░░░░    ░░░
   30 ┤     ×⊗○○░░░  ░
   20 ┤  ××⊗○░░░
   10 ┤  ○○░░
    0 ┤⊗⊗
      └┬───────────────┬───────────────┬───────────────┬───────────────
 slot  0               160             320             480

Method          Work done             Delivered  Backlog  Mean wait
Fixed 1 in 20   ░░░░░░░░░░░░░░░░░░░░          0    1,070      504.6
Tree splitting  ░░░░░░░░░░░░░░░░░░░░          0    1,070      504.6
Bayesian        ░░░░░░░░░░░░░░░░░░░░          2    1,068      504.0
A method with a backlog has messages still waiting, so its mean wait is a lower bound.

Left from the warm-up  Queued as it ended  Delivered since
Fixed 1 in 20                       1,894               29
Tree splitting                      1,327              348
Bayesian                            1,292              363

Belief         Radios off, on average  Truth in its 90% range
Fixed 1 in 20                    80.0                       -
Bayesian                         10.2         100.0% of slots
