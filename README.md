# Estimating the Unseen Crowd

`crowd` is a classroom command in which a better estimate gets more work done. Simulated radios share
time slots, and hear only whether each was empty, a success or a collision. Three methods face the
same arrivals:

- **Fixed.** A waiting radio sends one time in 20, as if the crowd were always 20.
- **Tree splitting.** Radios that collide flip coins. Heads go next, and tails wait until the heads
  are through. Newcomers wait until everyone is. Nobody estimates anything.
- **Bayesian.** Each radio keeps a probability for each size of crowd, and updates it by Bayes' rule
  after every slot. If it expects a crowd of n, it sends one time in n.

## Running it

    stet build -o crowd
    ./crowd

That runs a million slots in about 0.04 s on four cores, and charts the first 640 for each method.
In slot 100, half of the 100 radios get a message at once. The report ends like this:

    Bayesian
       72 ┤           ░○░░░
       66 ┤           ○░░░░░░░
       60 ┤           ░░░░░░░░  ░░░
       54 ┤          ××░○○○░░░░ ░░░
       48 ┤           ░×××░░○░░░░░░
       42 ┤           ░░░░×⊗░○░░○○○░░
       36 ┤           ░ ░░░░××⊗⊗░░░░░ ░░
       30 ┤           ░    ░░░░░×░×⊗░░░░░░░░ ░
       24 ┤           ░       ░░ ×░░⊗⊗○○○○○░░░░
       18 ┤           ░            ░░░×××××⊗○○○░
       12 ┤                                ░×××⊗░  ⊗○░×░⊗○×░
        6 ┤                                     ⊗⊗⊗░×⊗○⊗░×○⊗⊗○    ░  ⊗⊗
        0 ┤⊗⊗⊗⊗⊗⊗⊗⊗⊗⊗○                           ░    ░     ░×⊗⊗⊗⊗⊗⊗⊗ ░⊗⊗⊗⊗
          └┬───────────────┬───────────────┬───────────────┬───────────────
     slot  0               160             320             480

    Method          Work done             Delivered  Backlog  Mean wait
    Fixed 1 in 20   ██░░░░░░░░░░░░░░░░░░     31,403  268,338  447,428.3
    Tree splitting  ████████████████████    299,741        0       48.3
    Bayesian        ████████████████████    299,741        0       46.6
    A method with a backlog has messages still waiting, so its mean wait is a lower bound.

    Belief         Radios off, on average  Truth in its 90% range
    Fixed 1 in 20                    79.9                       -
    Bayesian                          2.7          95.5% of slots

`×` is how many radios are really waiting, `○` is the belief, `⊗` is both, and `░` is the belief's
90% range. Each chart has its own scale. Waits are in slots. A message that's still queued counts for
its wait so far, so the line about a lower bound is printed whenever a Backlog is over 0.

A column is one real slot, and a chart has at most 64. So a longer stretch skips slots, and can even
miss every rush. The report then says so, above its charts:

    Each column is one slot in every 10, so a peak can fall between columns.

| Try | To see |
|-|-|
| `./crowd --chart-from 90 --chart-slots 64` | Each slot's outcome, and how it moves the belief |
| `./crowd --retry 50` | A luckier fixed guess. It keeps up, but messages wait over twice as long |
| `./crowd --load 0.36 --rush 0 --chart-slots 1000000` | A load that only the Bayesian rule can carry |
| `./crowd --load 1` | The limits: 0.347 messages a slot by splitting, and nearly 1/e by estimating |

`./crowd --help` lists every option. The same options always print the same report. `--retry`
takes 1 to 1000000, since the coins can't give much longer odds accurately. When it's more than ten
times `--radios`, the fixed rule's chart is drawn from the truth alone, and its title ends "whose
belief is above the chart".

A wild Bayesian estimate stays on its chart and sets the scale, since it's what the radios believed
and acted on. Just after a rush, that can flatten the truth into the bottom row.

The belief is an approximation. It has 64 integer weights, for crowds of 0 to 18 and then in steps of
about a tenth, and a radio sends at the odds of the step that's nearest its estimate.

**The 90% range can be trusted in a long race with no rushes, at a load that the rule can carry,**
which is up to about 0.36. Over 10,000 slots or more, it then held the truth in over 90% of slots in
every race that we tried, partly because it's made of whole steps. A short race can fall well below
that by chance. And two things make the range too sure:

- **Rushes.** The belief takes newcomers to join at a steady rate, so a rush surprises it. With
  nothing but rushes, as in `./crowd --radios 50 --load 0 --rush 100 --rush-every 150`, the range
  holds in only about 65% of slots, and messages wait longer than under tree splitting.
- **A growing crowd.** The belief learns that rate from the successes that it hears. In an overload,
  radios join faster than that, so it trails below the crowd while that's growing quickly. A long
  race's score hides this, but the first 640 slots are the ones that are charted by default.

Here's how often the range holds the truth at `--rush 0`, over seeds 1 to 200:

| Options | On average | At worst |
|-|-|-|
| `--load 0.36 --slots 10000` | 95.2% | 92.9% |
| `--load 0.36 --slots 200` | 93.4% | 61.0% |
| `--load 0.5 --slots 200` | 86.8% | 51.0% |
| `--load 1 --slots 200` | 64.7% | 26.0% |
| `--load 1 --slots 640` | 87.9% | 75.9% |

## Studies
One run can teach the wrong lesson. At `--slots 10000`, tree splitting has the shorter wait on five
of seeds 1 to 10, and Bayesian on the others. A study repeats the race, and says which differences
are real:

    ./crowd --trials 10 --slots 10000

    100 radios, 10,000 slots, and a rush at 50% of the radios every 1,000 slots.
    10 trials, with seeds 1 to 10. Each ± gives an approximate 95% interval, with t = 2.262.

    Load 0.25: every method faced the same 29,808 messages in all.

    Method          Work done             Delivered  Backlog  Radios off
    Fixed 1 in 20   █████░░░░░░░░░░░░░░░      7,272   22,536        67.6
    Tree splitting  ████████████████████     29,782       26           -
    Bayesian        ████████████████████     29,808        0         2.8

    Per trial                 Delivered           Mean wait  Shorter wait
    Fixed 1 in 20       727.20 ± 187.97   3,296.41 ± 514.90
    Tree splitting     2,978.20 ± 40.65        47.96 ± 5.06
    Bayesian           2,980.80 ± 40.84        46.78 ± 3.52
    Bayesian - fixed  2,253.60 ± 207.79  -3,249.63 ± 514.78  Bayesian
    Bayesian - tree         2.60 ± 4.76        -1.18 ± 2.65  can't tell
    A method with a backlog has messages still waiting, so its mean wait is a lower bound.

| Option | What it does |
|-|-|
| `--trials N` | Runs 2 to 1000 races, with seeds counting up from `--seed`. A study has no charts, so it refuses `--chart-from` and `--chart-slots` |
| `--loads 0.1,0.25,0.36` | Repeats those seeds at each of 1 to 20 loads, in the order given, repeats included. It takes the place of `--load`, and needs `--trials` |
| `--csv` | Prints only the trials' rows, for a spreadsheet. It needs `--trials` |

Each load has two main tables. The first pools its trials: Delivered and Backlog are totals, and Radios
off is the average over all their scored slots. The second gives a trial's mean ± margin.

- The margin is t × s / √N. Here s is the sample standard deviation, dividing by N − 1, and t is
  Student's 97.5% point for N − 1 degrees of freedom, rounded to three decimals as it's printed.
- Each trial counts equally, and its mean wait enters as its CSV row gives it. Differences are taken
  seed by seed. Exact halves are rounded away from zero.
- "Shorter wait" names a winner only if the printed difference is further from 0 than its printed
  margin.
- The line about a lower bound goes by that load's own Backlog figures.

**The intervals are approximate.** They take the trials' results to be roughly normal, and waits can
be far from that. At `--slots 10000 --load 0.3`, ten trials' interval held the fixed rule's long-run
wait in only 87% of 600 studies.

Students can check every ± figure from the rows, which go by load, then seed, then method:

    ./crowd --trials 2 --slots 3000 --load 0.5 --rush 0 --seed -1 --csv

    load,seed,method,arrived,delivered,backlog,mean_wait,radios_off
    0.5,-1,fixed,1506,215,1291,1188.553,66.487
    0.5,-1,tree,1506,1067,439,420.297,
    0.5,-1,bayesian,1506,1072,434,431.688,6.458
    0.5,0,fixed,1492,223,1269,1180.410,67.043
    0.5,0,tree,1492,1028,464,485.372,
    0.5,0,bayesian,1492,1133,359,371.397,6.617

`mean_wait` is empty if there are no messages to score, and `radios_off` is empty for `tree`, which
holds no belief.

## Warm-ups
Every race starts on a silent channel, which flatters a short one. `--warm-up N` leaves the first N
slots out of the scores, in reports, in each trial of a study and in `--csv` rows:

    ./crowd --slots 3000 --warm-up 1000

That plays slots 0 to 999 as usual, and scores slots 1000 to 2999. N is 0 by default, and has to be
less than `--slots`. The radios do just what they would without it. The charts are the same too, and
the headings still describe the whole race, with one more line:

    The scores leave out a warm-up of 1,000 slots.

- The count of messages, Work done, Delivered, Backlog and Mean wait cover the messages that
  **arrive** in the scored slots. So every method still faces the same ones, and they still equal its
  deliveries plus its backlog.
- A message from the warm-up is never scored, even if it gets through later. But a radio sends its
  oldest message first, so scored messages wait behind it.
- Radios off and Truth in its 90% range are averaged over the scored slots.

So a method that has fallen far behind can show nothing delivered. If the warm-up leaves any method
with messages queued, a table after "Work done" shows what became of them. In
`./crowd --load 1 --rush 0 --warm-up 500000`, every method's Delivered is 0, since it spends the whole
second half on messages from the first:

    Left from the warm-up  Queued as it ended  Delivered since
    Fixed 1 in 20                     485,188           15,336
    Tree splitting                    327,238          173,594
    Bayesian                          317,936          183,146

Delivered plus "Delivered since" is all that a method got through in the scored slots. In a study,
each load that needs the table has its own, with totals over its trials. `--csv` leaves it out.

## Speed
Ten million slots take about 0.3 s with the default traffic, and 0.7 to 0.9 s under a steady load near
the limit or an overload, in about 3 MB. That's on four cores with AVX-512. With only AVX2 it takes
about a quarter longer, and on one core about two and a half times as long. The report is the same.
A warm-up makes little difference to the time.

- Arrivals and coins are dealt in blocks, which the methods play on different cores (src/pack.stet).
- Each method has its own vector loop (src/fixed.stet, src/tree.stet and src/bayes.stet). These look
  at the whole crowd and at later slots to save work, but that never changes what a radio does.
- The Bayesian rule is the slowest. When there are rushes, its race is cut into legs that are played
  at once, and joined only where their states match exactly (src/relay.stet).

A study runs its races in turn, each on those same cores, and prints when the last is over.

The plain version, which plays one slot at a time, is kept for the tests in src/plain/.

## What's proved
The program plays a race in *blocks* of up to 4,096 slots. Each method's fast loops are proved to play
any block just as an *ideal run* does. That goes one slot at a time, and each radio decides from its
own queue, its own coin and the outcomes so far.

**The proofs about a race cover one block at a time.** That the blocks add up to the right race, and
that the report prints it correctly, is checked at run time or only tested, as the next two sections
say.

For all three methods:

- **No radio peeks.** The queues, the belief and the splitting come out as in the ideal run, although
  the loops look at the whole crowd and at later slots.
- **A message gets through just when it's alone in its slot.**
- **A method gets just the messages in its block,** each at its own radio and in its own slot. That
  every method is handed the same blocks is only tested.
- **No message is lost or made up.** Arrivals always equal deliveries plus backlog, and no queue is
  ever negative.
- **What's recorded for a chart is true.** That's the number of radios waiting in a slot, what they
  believed and what they heard.
- **The totals behind the scores are true.** The waits, the radios off and the slots in range are
  added up over just the slots after the warm-up, with the same 90% range as the charts. Turning the
  totals into averages for a report is only tested.
- **Just the warm-up's messages are left out.** They're those that have arrived when it ends, and a
  radio sends them first. Only the others' waits are added up, and those others always equal their
  own deliveries plus backlog.
- **No work after a warm-up is hidden.** "Queued as it ended" is the backlog after its last slot.
  Delivered and "Delivered since" are 0 then, and in each later block they gain just as many messages
  between them as get through. Carrying those figures from leg to leg is only tested.
- **Leaving messages out doesn't change what the radios do.** A warm-up also changes where blocks
  end. That the arrivals and coins stay the same wherever they end is only tested.

For the Bayesian rule:

- The fast code gives the same weights as the ideal run, so no overflow spoils them. Both round to
  whole numbers, and how close that comes to Bayes' rule without rounding is only tested.
- No weight is ever 0, and the estimate is always their mean, to the nearest radio.
- When its race is cut into legs, each starts from an exact copy of the source of arrivals and coins.
  Two legs count as matching only if they have the same slot, queues, counts and belief, with as many
  of the warm-up's messages in each queue.

A coin's chance of one in n is that share of the 2^32 possible flips, rounded up. For every n that's
allowed, that's between the chance asked for and 1.0003 times it. That the flips are evenly spread is
only tested.

For a study:

- A load has as many trials as were planned, numbered from the first seed. A trial's scores are those
  of its race, with each mean wait rounded to the nearest thousandth. That the race has the right
  seed and options is only tested.
- In every trial and every pooled total, arrivals equal deliveries plus backlog. This relies on a
  check, at the end of every race, that all the methods counted the same number of arrivals.
- The pooled "Queued as it ended" and "Delivered since" are the sums of the trials' own.
- Given a list of values and t, the mean and the margin are the exact ones, rounded to hundredths
  with halves away from zero. An interval counts as clear of 0 just when its mean is further from 0
  than its margin. Choosing the values and t, and naming the winner, are only tested.

No proof says that a run finishes, or never stops with an error. Nor does one say that the coins'
hash, the tables of crowds, odds and chances, or the starting belief are the right ones, since the
ideal run takes them from the real code.

The ideal run is in src/ideal.stet and src/ideal_belief.stet. The main claims are on `Entrant.play` in
src/entrant.stet, and the lemmas are in src/proofs/.

## What's checked at run time
The proofs don't follow blocks from core to core, so a run stops with an error rather than print a
report in which one of these is false:

- Each method plays its blocks in turn, with none skipped or repeated.
- Two legs of the Bayesian rule's race are only joined where they match.
- At the end, each method has played all the slots and sampled the charted ones, and its deliveries
  plus its backlog are the arrivals that the report prints, once the warm-up's are left out.
- No block runs across the end of the warm-up, and nothing is scored or left out before then.

Indexes and overflow are checked too, where the compiler can't rule them out.

## What's only tested
- The methods are handed the same blocks. The Bayesian rule's legs deal their own, and only their
  count of messages is checked at run time.
- Where two legs are joined, the scores and charted slots from there on are the later leg's.
- A whole race's queues, scores and charted slots are the plain version's, in whatever order the
  cores finish their jobs, and whether or not the legs meet. So a report can be repeated.
- With a warm-up, a whole race has the same queues and charts as without. Its scores are the plain
  version's, which keeps each message's slot of arrival, and averages are over the scored slots.
- A printed "Queued as it ended" is the Backlog of a race that stops where the warm-up ends, and
  Delivered plus "Delivered since" is what the whole race delivers beyond that one.
- All three methods agree with separate radios, which are written without the ideal run, and are
  given only their own queue, their own coin and the outcomes.
- The table of chances is the binomial one. The integer belief agrees with a floating-point filter on
  small crowds, and its 90% range holds as often as the table under "Running it" says.
- The coins, the Poisson arrivals, the length of a splitting round and each method's greatest
  throughput agree with theory.
- A report either charts every slot of its stretch, or gives the true distance between its columns.
- With every radio waiting, the fixed rule's chart has its mark above the bottom row, at any odds.
- A study's trial is the single run with its seed, load and warm-up, whatever else is in the study,
  on one to four cores.
- A study's totals, ± figures and verdicts are what its CSV rows give, with differences paired by
  seed.
- Each t, for 2 to 1000 trials, agrees with the area under Student's density.
- The options, the choice of slots to chart, and the drawing and printing of the charts, scores
  and studies.
