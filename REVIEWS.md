# Reviews

## 2027-01-08, at 2ec84e9 (after `--warm-up`)
**No bug found.**

### What was tried
- About 4,800 random reports and 1,600 random studies, on 1 to 8 threads, against a separate
  slot-by-slot model with exact fractions. Every score, bar, chart mark, CSV row, ± figure and verdict
  matched. They had 1 to 1,000 radios, floods, extreme seeds, and warm-ups that end beside a rush, a
  block's edge, a leg's start or the last slot. The model takes its random numbers and its belief's
  rounding from the program's own recipe, so it doesn't judge those.
- 800 relays of up to 4 million slots, with warm-ups: each printed the same on 1, 2 and 4 cores.
- Every t for 2 to 1000 trials, against the area under Student's density.
- 30,000 loads, down to 1e-20 and up to just under 1, for panics. Odd and malformed options, a full
  disk and a closed standard output.
- Large runs: 2.2 billion slots took 23 s, and a billion messages in a million slots took 5 s. At
  10 million slots, a warm-up of half the race added no time.
- README.md's lessons and warnings. The 90% range held in at least 94% of slots, under 14 steady
  loads at each of 13 numbers of radios. Its figures of 65% and 87% came out as it says.

### For the owner to decide
These follow the rules in README.md and NOTES.md, but could mislead a class. The worst is first.

1. **Under an overload, a warm-up can hide every difference between the methods.** This is the open
   question in NOTES.md, and it isn't only the fixed rule that suffers.
   - `--load 1 --rush 0 --trials 10 --warm-up 500000` gives all three methods 0 delivered and the
     same wait. Both differences are `0.00 ± 0.00`, and "can't tell". Yet in those slots of seed 1,
     the fixed rule got 15,336 messages through, tree splitting 173,594 and Bayesian 183,146. Without
     the warm-up, the study names Bayesian twice.
   - A shorter warm-up is harder to notice. `--load 1 --rush 0 --warm-up 100000` has Bayesian deliver
     266,017 in 900,000 slots, or 0.296 a slot. It really got 0.366 a slot through, which is
     README.md's lesson of "nearly 1/e".
   - Nothing printed says that the warm-up's messages took up scored slots. Should those deliveries
     count, or be shown?
2. **An overloaded method's mean wait mostly measures the length of the race,** since queued messages
   count for their time so far. The fixed rule's is 447,428.3 by default, and 895,191.5 at
   `--slots 2000000`. At `--warm-up 999000` it's 575.9, with nothing delivered, which looks like an
   improvement. The report doesn't say that such a wait is only a lower bound.
3. **A heading can describe rushes that no score includes.** `--slots 1000 --warm-up 500` is headed
   "a rush at 50% of the radios every 1,000 slots", but its only rush is in the warm-up. The ticket
   does ask for headings about the whole race.
4. **A study prints "95% interval" even where it's far from that.** At `--slots 10000 --load 0.3`, ten
   trials' interval held the fixed rule's mean wait in 87% of 600 studies. README.md warns of it, but
   a student who has only the printout isn't told.
