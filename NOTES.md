# Notes

## Open questions about the spec
- Should a wild Bayesian estimate be cut off at the top of its chart? Just after a rush it can be 30
  times the radios, and then it flattens the truth as long fixed odds would. At `--radios 20 --rush 100
  --seed 3 --slots 200 --chart-from 95 --chart-slots 64`, every `×` is in the row marked 0. It's
  rare, and is left as it is, since the owner has only asked to change the fixed rule's chart.

## Rules that must always hold
1. No radio peeks. It decides from its own queue, its own coin flips and the public outcomes.
2. The race is fair. Every method gets the same messages, at the same radios, in the same slots.
3. A message gets through when it's alone in its slot, and never otherwise.
4. No message is lost or made up. Arrivals always equal deliveries plus backlog.
5. What's shown as a belief is what the radios believed, and what's shown as the truth is true.
6. A lesson can be repeated. The same options always print the same report, on any number of cores.
7. A report either charts each slot of its stretch and has the "Heard:" line, or gives the true
   distance between its columns. It never has both lines.
8. For every `--retry` that's accepted, a waiting radio's chance of sending is between the title's
   chance and 1.0003 times that.
9. A study's trial is exactly the race that a single run gives with that seed, load and other
   options, whatever else is in the study, on any number of cores.
10. Every ± figure is what a student gets from the CSV rows by the study's rules, and each
    difference pairs methods that faced the same arrivals.
11. In every row and every total of a study, arrivals equal deliveries plus backlog.
12. A warm-up changes only what's scored. What the radios do and what the charts show stay the same.
    Rules 2, 4, 9 and 11 hold of the scored messages too.
13. A method's Delivered plus its "Delivered since" is exactly the number of messages that it got
    through in the scored slots.
14. "Queued as it ended" is exactly the Backlog of the same race with no warm-up, stopped where the
    warm-up ends.

## Other rules
- Beliefs and charts count waiting radios. The account of arrivals, deliveries and backlog counts
  messages, of which a radio can hold many.
- The Bayesian rule is told neither the load nor the number of radios. It learns the load from the
  successes that it hears.
- There are 1,000 radios at most.
- The Bayesian rule expects neither rushes nor a growing crowd. A range that's too sure because its
  model is wrong makes a good lesson, so README.md has to keep its warnings of both.
- Tests and checks at run time are enough for the jobs across cores and the relay's messages, so
  long as README.md says that they aren't proved.
- Slots are numbered from 0. A message can be sent in the slot in which it arrives, and has then
  waited 0 slots. The mean wait includes the messages that are still queued, for their time so far.
- A queue has no limit, and its oldest message goes first. Each message of the trickle goes to a
  radio that's chosen evenly at random.
- A message is scored just when it arrives in a scored slot, which is any slot after the warm-up.
  Its wait includes its time behind the warm-up's messages.
- "Radios off" and "Truth in its 90% range" count every waiting radio, even one that holds only the
  warm-up's messages.
- Headings describe the whole race, so they mention rushes even if all were in the warm-up.
- A radio that gets through under tree splitting sends its next message in the next round.
- A chart's column is one slot, and not an average. It shows the crowd and the belief as the radios
  decided, after that slot's arrivals and before its outcome. The scores cover every slot after the
  warm-up, charted or not.
- A chart stops where the run does. Its scale fits the truth and any estimate that's drawn, and a
  range that goes higher is cut off. Marks go in the nearest row, so `⊗` means close, and not always
  equal.
- The distance between columns is the slots charted, divided by 64 and rounded up. Only slots that
  the run reaches count. If it's over 1, it's given once, directly under "Radios waiting:".
- A tick has no slot number if the one before needs its room, as it does from a trillion on.
- A race that ends before the first rush is headed "no rushes".
- The "Work done" bar is the share of the arrivals that were delivered, to the nearest twentieth.
- Any integer outside `--retry`'s range, however many digits it has, is refused with
  "crowd: --retry must be 1 to 1000000 (see --help)".
- A bad option exits with 2, prints nothing on standard output and is named. A report, a study or
  rows that can't be written exit with 1. A closed pipe ends the program quietly with 141.
- A study takes no longer than its races would, run one by one.
- Each item of `--loads` is read and printed as `--load` is, so it can't be empty or have spaces. As
  with any option, only the last `--loads` counts.
- A study whose last seed would be too large for `--seed` is refused, by that name.
- These are refused even at an option's default value: `--loads` with `--load`, `--loads` or `--csv`
  without `--trials`, and `--chart-from` or `--chart-slots` with it.
- A study's figures are exact until they're rounded to the nearest, with halves away from zero. A
  difference's mean is rounded by itself, and isn't one printed mean minus another. None is -0.00.
- If any trial at a load has no messages to score, all of that load's waits and verdicts are "-".
- A study's seeds have no thousands commas, and nor does any number in its CSV rows.
