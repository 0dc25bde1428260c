# Notes

## Rules that must always hold
1. No radio peeks. It decides from its own queue, its own coin flips and the public outcomes.
2. The race is fair. Every method gets the same messages, at the same radios, in the same slots, and
   is scored on the same ones.
3. A message gets through when it's alone in its slot, and never otherwise.
4. No message is lost or made up. Arrivals always equal deliveries plus backlog: in a whole race,
   among its scored messages, and in every row and total of a study.
5. What's shown as a belief is what the radios believed, and what's shown as the truth is true.
6. A lesson can be repeated. The same options always print the same thing, on any number of cores.
   A study's trial is exactly the single run with its seed, load, warm-up and other options,
   whatever else is in the study.
7. A report either charts each slot of its stretch and has the "Heard:" line, or gives the true
   distance between its columns. It never has both lines.
8. For every `--retry` that's accepted, a waiting radio's chance of sending is between the title's
   chance and 1.0003 times that.
9. Every ± figure is what a student gets from the CSV rows by the study's rules, and each
   difference pairs methods that faced the same arrivals.
10. A warm-up changes only what's scored, and never what the radios do or what the charts show.
11. A warm-up hides no work. "Queued as it ended" is exactly the Backlog of the same race with no
    warm-up, stopped where the warm-up ends. A method's Delivered plus its "Delivered since" is
    exactly the number of messages that it got through in the scored slots.

## Other rules
The race:
- Slots are numbered from 0. A message can be sent in the slot in which it arrives, and has then
  waited 0 slots.
- There are 1,000 radios at most, and a queue has no limit. Each message of the trickle goes to a
  radio that's chosen evenly at random.
- The Bayesian rule is told neither the load nor the number of radios. A range that's too sure
  because its model is wrong makes a good lesson, so README.md has to keep its warnings of that.
- A radio that gets through under tree splitting sends its next message in the next round.

Charts:
- A column shows the crowd and the belief as the radios decided, after that slot's arrivals and
  before its outcome.
- A chart stops where the run does. Its scale fits the truth and any estimate that's drawn, and a
  range that goes higher is cut off. Marks go in the nearest row, so `⊗` means close, and not always
  equal.
- When `--retry` is more than ten times `--radios`, the fixed rule's chart is drawn from the truth
  alone, and its title ends "whose belief is above the chart".
- The distance between columns is the slots charted, divided by 64 and rounded up. Only slots that
  the run reaches count. If it's over 1, it's given once, directly under "Radios waiting:".
- A tick has no slot number if the one before needs its room, as it does from a trillion on.

Headings and scores:
- A race that ends before the first rush is headed "no rushes". Any other heading mentions the
  rushes, even if all were in the warm-up.
- Arrivals, deliveries and backlog count messages, of which a radio can hold many. "Radios off" and
  "Truth in its 90% range" count every waiting radio, even one that holds only the warm-up's.
- The scores cover every slot after the warm-up, charted or not.
- A warm-up adds one line to the heading, which still describes the whole race. Its messages are
  never scored, even if they get through later.
- The "Work done" bar is the share of the arrivals that were delivered, to the nearest twentieth.

Studies:
- A study takes no longer than its races would, run one by one.
- Its loads come in the order given, repeats included, and each has the same seeds. Each load has its
  own tables, and its own figures decide whether it has the warm-up's table and the lower-bound line.
- Its pooled counts are totals, and Radios off is the average over all the trials' scored slots.
- In a ± figure, each trial counts equally, and its mean wait enters as its CSV row gives it.
- Its figures are exact until they're rounded to the nearest, with halves away from zero. A
  difference's mean is rounded by itself, and isn't one printed mean minus another. None is -0.00.
- If any trial at a load has no messages to score, all of that load's waits and verdicts are "-".
- CSV rows go by load, then seed, then method, and leave out the warm-up's table. `mean_wait` is empty
  if there are no messages to score, and `radios_off` is empty for `tree`.
- A study's seeds have no thousands commas, and nor does any number in its CSV rows.

Options and exit codes:
- A bad option exits with 2, prints nothing on standard output and is named. A report, a study or
  rows that can't be written exit with 1. A closed pipe ends the program quietly with 141.
- If an option is given twice, only the last counts.
- A study has 2 to 1000 trials, at 1 to 20 loads. `--warm-up` has to be less than `--slots`.
- `--retry` stops at a million, since the coins can't give much longer odds accurately. Any integer
  outside its range, however many digits it has, is refused with
  "crowd: --retry must be 1 to 1000000 (see --help)".
- Each item of `--loads` is read and printed as `--load` is, so it can't be empty or have spaces.
- A study whose last seed would be too large for `--seed` is refused, by that name.
- These are refused even at an option's default value: `--loads` with `--load`, `--loads` or `--csv`
  without `--trials`, and `--chart-from` or `--chart-slots` with it.
