# Reviews
Each review describes the program as it was then. The owner has since decided all seven items below,
and README.md and NOTES.md say what holds today.

## 2027-01-08, at 2ec84e9 (after `--warm-up`)
**No bug found.**

### What was tried
- About 4,800 random reports and 1,600 random studies, on 1 to 8 threads, against a separate
  slot-by-slot model with exact fractions. Every score, bar, chart mark, CSV row, ± figure and verdict
  matched. They had 1 to 1,000 radios, floods, extreme seeds, and warm-ups that end beside a rush, a
  block's edge, a leg's start or the last slot. The model takes its random numbers and its belief's
  rounding from the program's own recipe, so it doesn't judge those.
- 800 relays of up to 4 million slots, with warm-ups: each printed the same on 1, 2 and 4 cores.
- Every t for 2 to 1000 trials, against the area under Student's density.
- 30,000 loads, down to 1e-20 and up to just under 1, for panics. Odd and malformed options, a full
  disk and a closed standard output.
- Large runs: 2.2 billion slots took 23 s, and a billion messages in a million slots took 5 s. At
  10 million slots, a warm-up of half the race added no time.
- README.md's lessons and warnings. The 90% range held in at least 94% of slots, under 14 steady
  loads at each of 13 numbers of radios. Its figures of 65% and 87% came out as it says.

### For the owner to decide
These follow the rules in README.md and NOTES.md, but could mislead a class. The worst is first.

1. **Under an overload, a warm-up can hide every difference between the methods.** This is the open
   question in NOTES.md, and it isn't only the fixed rule that suffers.
   - `--load 1 --rush 0 --trials 10 --warm-up 500000` gives all three methods 0 delivered and the
     same wait. Both differences are `0.00 ± 0.00`, and "can't tell". Yet in those slots of seed 1,
     the fixed rule got 15,336 messages through, tree splitting 173,594 and Bayesian 183,146. Without
     the warm-up, the study names Bayesian twice.
   - A shorter warm-up is harder to notice. `--load 1 --rush 0 --warm-up 100000` has Bayesian deliver
     266,017 in 900,000 slots, or 0.296 a slot. It really got 0.366 a slot through, which is
     README.md's lesson of "nearly 1/e".
   - Nothing printed says that the warm-up's messages took up scored slots. Should those deliveries
     count, or be shown?
2. **An overloaded method's mean wait mostly measures the length of the race,** since queued messages
   count for their time so far. The fixed rule's is 447,428.3 by default, and 895,191.5 at
   `--slots 2000000`. At `--warm-up 999000` it's 575.9, with nothing delivered, which looks like an
   improvement. The report doesn't say that such a wait is only a lower bound.
3. **A heading can describe rushes that no score includes.** `--slots 1000 --warm-up 500` is headed
   "a rush at 50% of the radios every 1,000 slots", but its only rush is in the warm-up. The ticket
   does ask for headings about the whole race.
4. **A study prints "95% interval" even where it's far from that.** At `--slots 10000 --load 0.3`, ten
   trials' interval held the fixed rule's mean wait in 87% of 600 studies. README.md warns of it, but
   a student who has only the printout isn't told.

## 2027-01-08, at 9607720 (the same code, where the review above didn't look)
**No bug found in the program.** One sentence of README.md promises too much, which is item 1 below.

### What was tried
- **A model that shares no recipe with the program.** It has its own random numbers, independent
  coins and a floating-point belief over every size of crowd. In 1,000 races at each of 16 settings,
  the arrivals and the fixed and tree methods' scores agreed within chance. The Bayesian rule's mean
  deliveries were within 1.2%, and its waits within 4% or within chance. Item 2 has its Radios off.
- **Whether coins are independent.** Over all 2^32 keys, for over 900 of the 999 distances between two
  radios' numbers, both send within 0.2% of as often as they should, at odds of 2 and of 20.
- **Whether trials are independent.** Two runs of 20,000 consecutive seeds, one across 0, had no
  repeated race and no correlation beyond chance. At `--slots 1000 --load 0.3 --rush 20`, ten trials'
  interval held the mean of Bayesian minus tree's wait in 96% of 4,000 studies.
- **Other machines.** 200 random reports were the same without AVX-512, under valgrind. A study was
  the same with 30 copies running at once, with four threads on one core, and when suspended for 40 s.
- **Output.** A reader that waited over five minutes, a non-blocking pipe and a terminal all got every
  byte. A file cut off by a size limit gave exit code 1 and a message. Ctrl-C stops a race at once.
- **Time and size.** Of 1,083 random settings at 2 million slots, none failed or took over 5.2 s. A
  race of 4.4 billion slots and as many messages, charted across slot 2^32, added up, and the fixed
  and tree methods' throughputs were theory's. Studies were faster than their races run one by one.
- The 90% range in races of 64 to 100,000 slots, README.md's build from a fresh clone, and the 24
  given cases.

### For the owner to decide
The four items above are still open. These are new, and the worst is first.

1. **README.md says that under a steady load the range "holds the truth in more than 90% of slots".
   In a short overload it doesn't,** even with no rushes. The belief trails below the growing crowd.
   These are all at `--rush 0`, over seeds 1 to 200:

   | Options | Seed 1 | Mean | Seeds at 90% or less |
   |-|-|-|-|
   | `--load 1 --slots 200` | 78.5% | 64.7% | 196 |
   | `--load 1 --slots 640 --radios 1000` | 78.4% | 76.5% | 192 |
   | `--load 1 --slots 640` | 93.3% | 87.9% | 143 |
   | `--load 1 --slots 2000 --radios 1000` | 92.6% | 91.2% | 71 |
   | `--load 1 --slots 10000 --radios 1000` | 97.1% | 97.7% | 0 |

   Slots 0 to 639 are what a report charts by default, so a class can see this in a long race too. It
   isn't counted as a bug, since NOTES.md has the rule learn the load from successes alone, and likes
   a range that's too sure as a lesson. But README.md names only rushes as a cause. Should it warn of
   overloads too?
2. **With a large crowd, the Bayesian rule's Radios off depends a lot on its 64 steps.** At
   `--load 1 --rush 0 --slots 10000` it averages 9.7, where the model with a weight for every size
   of crowd gets 6.3. At `--radios 1000 --slots 5000` and that load, it's 41 against the model's 78.
   README.md does call the belief an approximation, but a student who codes Bayes' rule to check this
   column won't come close.
3. **Very long odds draw a jammed channel as an empty one.** At `--retry 3000 --chart-slots 64000`,
   the belief sets the scale at 250 radios a row, so every `×` is in the row marked 0, even with all
   100 radios waiting. It follows NOTES.md's rule of the nearest row.
