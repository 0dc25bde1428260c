$ crowd --chart-slots 1000000
100 radios, 1,000,000 slots.
A trickle of 0.25 messages a slot, and a rush at 50% of the radios every 1,000 slots.
Every method faced the same 299,741 messages.

Radios waiting:   × truth   ○ belief   ⊗ both   ░ the belief's 90% range
Each column is one slot in every 15,625, so a peak can fall between columns.

Fixed 1 in 20
  108 ┤
   99 ┤ ×××××××××××××××××××××××××××××××××××××××××××××××××××××××××××××××
   90 ┤
   81 ┤
   72 ┤
   63 ┤
   54 ┤
   45 ┤
   36 ┤
   27 ┤
   18 ┤○○○○○○○○○○○○○○○○○○○○○○○○○○○○○○○○○○○○○○○○○○○○○○○○○○○○○○○○○○○○○○○○
    9 ┤
    0 ┤×
      └┬───────────────┬───────────────┬───────────────┬───────────────
 slot  0               250,000         500,000         750,000

Tree splitting, which holds no belief
   55 ┤
   50 ┤     ×                               ×       ×
   45 ┤                     ×       ×                               ×
   40 ┤             ×                                       ×
   35 ┤               ×                  ×                       ×
   30 ┤  ×               ×                               ×
   25 ┤          ×               ×    ×
   20 ┤                            ×          ×  ×    ×
   15 ┤            ×          × ×          ×       ×          ×
   10 ┤ ×               ×    ×               ×                        ×
    5 ┤      ×  ×    ×            ×               ×                ×
    0 ┤×  ××  ××  ×    ×  ××   ×     × ×× ×    ××    × ×× ×× × ×× ×  ×
      └┬───────────────┬───────────────┬───────────────┬───────────────
 slot  0               250,000         500,000         750,000

Bayesian
   72 ┤     ░       ░                       ░               ○
   66 ┤     ░       ░       ░               ░            ░  ░       ░
   60 ┤     ░       ░       ░               ○            ░  ░       ░
   54 ┤     ░       ○       ░       ×    ░  ×       ░    ░  ░       ░
   48 ┤  ░  ○       ×       ×       ░ ░  ░  ░       ×    ░  ░    ░  ×
   42 ┤  ░  ×    ░  ░       ○       ░ ░  ░  ░       ░    ⊗  ×    ×  ░
   36 ┤  ×  ░    ×  ░ ░  ░  ░       ░ ○  ⊗  ░       ○    ░       ○  ○
   30 ┤  ○  ░    ░  ░ ×  ░  ░    ░  ○ ×  ░       ░  ░    ░       ░  ░
   24 ┤  ░       ○    ○  ⊗  ░    ⊗  ░ ░  ░    ░  ○  ░         ░  ░  ░
   18 ┤          ░    ░  ░       ░  ░         ⊗  ×            ×
   12 ┤                             ░         ░   ░░  ○       ○
    6 ┤ ○    ░       ⊗ ░           ⊗      ⊗░    ░ ⊗⊗  ×    ⊗          ░
    0 ┤⊗× ⊗⊗ ⊗⊗⊗⊗ ⊗⊗ ░ ⊗⊗ ⊗⊗ ⊗⊗⊗⊗ ⊗░ ⊗ ⊗⊗ ░⊗ ⊗ ⊗⊗    ⊗ ⊗⊗ ⊗░ ⊗ ⊗⊗ ⊗⊗ ⊗⊗
      └┬───────────────┬───────────────┬───────────────┬───────────────
 slot  0               250,000         500,000         750,000

Method          Work done             Delivered  Backlog  Mean wait
Fixed 1 in 20   ██░░░░░░░░░░░░░░░░░░     31,403  268,338  447,428.3
Tree splitting  ████████████████████    299,741        0       48.3
Bayesian        ████████████████████    299,741        0       46.6
A method with a backlog has messages still waiting, so its mean wait is a lower bound.

Belief         Radios off, on average  Truth in its 90% range
Fixed 1 in 20                    79.9                       -
Bayesian                          2.7          95.5% of slots
