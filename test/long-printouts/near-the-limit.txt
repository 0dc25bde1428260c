$ crowd --slots 10000000 --load 0.36 --rush 0 --chart-slots 10000000
100 radios, 10,000,000 slots.
A trickle of 0.36 messages a slot, and no rushes.
Every method faced the same 3,596,655 messages.

Radios waiting:   × truth   ○ belief   ⊗ both   ░ the belief's 90% range
Each column is one slot in every 156,250, so a peak can fall between columns.

Fixed 1 in 20
  108 ┤
   99 ┤ ×××××××××××××××××××××××××××××××××××××××××××××××××××××××××××××××
   90 ┤
   81 ┤
   72 ┤
   63 ┤
   54 ┤
   45 ┤
   36 ┤
   27 ┤
   18 ┤○○○○○○○○○○○○○○○○○○○○○○○○○○○○○○○○○○○○○○○○○○○○○○○○○○○○○○○○○○○○○○○○
    9 ┤
    0 ┤×
      └┬───────────────┬───────────────┬───────────────┬───────────────
 slot  0               2,500,000       5,000,000       7,500,000

Tree splitting, which holds no belief
  108 ┤
   99 ┤ ×××××××××××××××××××××××××××××××××××××××××××××××××××××××××××××××
   90 ┤
   81 ┤
   72 ┤
   63 ┤
   54 ┤
   45 ┤
   36 ┤
   27 ┤
   18 ┤
    9 ┤
    0 ┤×
      └┬───────────────┬───────────────┬───────────────┬───────────────
 slot  0               2,500,000       5,000,000       7,500,000

Bayesian
   60 ┤  ░  ░   ░░ ░             ░      ░○░                       ×
   55 ┤  ░  ○   ░░ ░             ░      ░░░                       ░
   50 ┤  ░  ░   ░░ ⊗      ░      ○      ░××                      ░○
   45 ┤  ○  ×   ○× ░      ░      ░      ░░○            ░        ░░░
   40 ┤  ░  ░   ×○ ░      ░      ×      ⊗░░            ░        ░░░
   35 ┤  × ░    ░░ ░      ⊗  ░   ░      ░ ░        ░   ×        ░○░ ░
   30 ┤  ░ ░    ░░     ░  ░  ░  ░    ░  ░ ░        ░   ○░   ░░  ⊗×  ░
   25 ┤    ⊗           ×  ░  ○  ░    ×             ⊗   ░○  ░○×░ ░░  ⊗
   20 ┤ ░  ░        ░  ○   ░ ×  ⊗  × ○             ░   ░×  ○×○× ░   ░░
   15 ┤ ⊗           ⊗░ ░○  ⊗   ×░  ○ ░░○   ░       ░ ×  ░ ○×░░○    ░░⊗
   10 ┤ ░ ░    ⊗  ░ ░⊗  ×░ ░  ○○  ░░  ○×   ⊗   ××    ○×   ×   ░░   ⊗ ░
    5 ┤   ⊗  × ░  ⊗  ░   ⊗    ×   ⊗   ×    ░○  ○○⊗  ⊗ ○        ⊗   ░
    0 ┤⊗     ○⊗       ⊗  ░  ⊗       ⊗       ×⊗⊗   ⊗ ░    ⊗            ⊗
      └┬───────────────┬───────────────┬───────────────┬───────────────
 slot  0               2,500,000       5,000,000       7,500,000

Method          Work done             Delivered    Backlog    Mean wait
Fixed 1 in 20   ██░░░░░░░░░░░░░░░░░░    312,546  3,284,109  4,566,697.4
Tree splitting  ███████████████████░  3,479,476    117,179    164,225.3
Bayesian        ████████████████████  3,596,644         11         81.2
A method with a backlog has messages still waiting, so its mean wait is a lower bound.

Belief         Radios off, on average  Truth in its 90% range
Fixed 1 in 20                    80.0                       -
Bayesian                          2.6          95.7% of slots
