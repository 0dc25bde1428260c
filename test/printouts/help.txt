$ crowd --help
usage: crowd [options]
Radios share time slots, and hear only whether each was empty, a success or a collision. This
compares ways for them to take turns, on identical arrivals.
  --slots N        how many slots to run (at least 1) (1000000 by default)
  --warm-up N      leave the first N of those slots, and their messages, out of the scores; less than --slots (at least 0) (0 by default)
  --radios N       how many radios share them (1 to 1000) (100 by default)
  --load N         messages that trickle in per slot, on average, from 0 to 1 (0.25 by default)
  --rush N         each radio's percent chance of getting a message in a rush (0 to 100) (50 by default)
  --rush-every N   slots between rushes, of which the first is in slot 100 (at least 1) (1000 by default)
  --retry N        the fixed rule sends with a chance of 1 in N (1 to 1000000) (20 by default)
  --seed N         another seed gives other arrivals and coin flips (1 by default)
  --chart-from N   the first slot that's charted (0 by default) (at least 0)
  --chart-slots N  how many slots are charted; 64 shows each one's outcome (640 by default) (at least 1)
  --trials N       print a study of N races, with seeds counting up from --seed, and no charts (2 to 1000)
  --loads LIST     repeat a study's seeds at each of 1 to 20 loads, as in 0.1,0.25,0.36
  --csv            print only a study's trials, as rows for a spreadsheet
  -h, --help
