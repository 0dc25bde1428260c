# Estimating the Unseen Crowd

`crowd` is a command for a statistics class. It shows that a better estimate gets more work done.

Simulated radios share time slots, and a message gets through only if it's alone in its slot. No
radio can see how many others are waiting. It only hears whether each slot was empty, a success or a
collision. The program races three methods of taking turns, on the same messages:

- **Fixed.** A waiting radio sends one time in 20, as if the crowd were always 20.
- **Tree splitting.** Radios that collide flip coins. Heads go next, and tails wait until the heads
  are through. Newcomers wait until everyone is. Nobody estimates anything.
- **Bayesian.** Each radio keeps a probability for each size of crowd, and updates it by Bayes' rule
  after every slot. If it expects a crowd of n, it sends one time in n.

## The first lesson

    stet build -o crowd
    ./crowd

That races 100 radios for a million slots, in well under a second. Messages trickle in at a *load* of
0.25 a slot. In slot 100, and every 1,000 slots after it, a *rush* gives about half of the radios a
message at once.

The report charts the first 640 slots for each method. Time runs to the right, and the height is a
number of waiting radios. `×` is the true number, `○` is the radios' estimate, `⊗` is both, and `░`
is the range that they're 90% sure of. The report ends like this:

    Bayesian
       72 ┤           ░○░░░
       66 ┤           ○░░░░░░░
       60 ┤           ░░░░░░░░  ░░░
       54 ┤          ××░○○○░░░░ ░░░
       48 ┤           ░×××░░○░░░░░░
       42 ┤           ░░░░×⊗░○░░○○○░░
       36 ┤           ░ ░░░░××⊗⊗░░░░░ ░░
       30 ┤           ░    ░░░░░×░×⊗░░░░░░░░ ░
       24 ┤           ░       ░░ ×░░⊗⊗○○○○○░░░░
       18 ┤           ░            ░░░×××××⊗○○○░
       12 ┤                                ░×××⊗░  ⊗○░×░⊗○×░
        6 ┤                                     ⊗⊗⊗░×⊗○⊗░×○⊗⊗○    ░  ⊗⊗
        0 ┤⊗⊗⊗⊗⊗⊗⊗⊗⊗⊗○                           ░    ░     ░×⊗⊗⊗⊗⊗⊗⊗ ░⊗⊗⊗⊗
          └┬───────────────┬───────────────┬───────────────┬───────────────
     slot  0               160             320             480

    Method          Work done             Delivered  Backlog  Mean wait
    Fixed 1 in 20   ██░░░░░░░░░░░░░░░░░░     31,403  268,338  447,428.3
    Tree splitting  ████████████████████    299,741        0       48.3
    Bayesian        ████████████████████    299,741        0       46.6
    A method with a backlog has messages still waiting, so its mean wait is a lower bound.

    Belief         Radios off, on average  Truth in its 90% range
    Fixed 1 in 20                    79.9                       -
    Bayesian                          2.7          95.5% of slots

- **Delivered** counts the messages that got through, and **Work done** draws their share of all that
  arrived. **Backlog** counts those that are still queued.
- **Mean wait** is in slots. A message that's still queued counts for its wait so far, so the line
  about a lower bound is printed whenever a Backlog is over 0.
- **Radios off** is how far the estimate was from the true number of waiting radios, too high or too
  low, in an average slot.
- **Truth in its 90% range** is how often the true number was inside the `░` range.

The rush brings more radios than the fixed rule expects, so they keep colliding, and only a tenth of
the messages get through. The Bayesian estimate jumps at the rush and follows the crowd back down.
It's under 3 radios off, and every message gets through.

| Try | To see |
|-|-|
| `./crowd --chart-from 90 --chart-slots 64` | Each slot's outcome, and how it moves the belief |
| `./crowd --retry 50` | A luckier fixed guess. It keeps up, but messages wait over twice as long |
| `./crowd --load 0.36 --rush 0 --chart-slots 1000000` | A load that only the Bayesian rule can carry |
| `./crowd --load 1` | The limits: 0.347 messages a slot by splitting, and nearly 1/e by estimating |

`./crowd --help` lists every option. The same options always print the same report.

## Where a class could be misled
**A chart can miss a rush.** Each column is one real slot, and there are at most 64, so a longer
stretch skips slots. The report says so above its charts.

**Each chart has its own scale.** A wild Bayesian estimate stays on its chart and sets the scale,
since it's what the radios believed and acted on. Just after a rush, that can flatten the truth into
the bottom row.

**The belief is an approximation.** It has 64 integer weights, for crowds of 0 to 18 and then in steps
of about a tenth. A radio sends at the odds of the step that's nearest its estimate.

**The 90% range can be too sure.** Trust it in a long race with no rushes, at a load of up to about
0.36. Over 10,000 slots or more, it then held the truth in over 90% of slots in every race that we
tried, partly because it's made of whole steps. A short race can fall well below that by chance, and
two things mislead the belief:

- **Rushes** surprise it, since it expects newcomers at a steady rate. In
  `./crowd --radios 50 --load 0 --rush 100 --rush-every 150`, the range holds in only about 65% of
  slots, and messages wait longer than under tree splitting.
- **A growing crowd** outruns it. It learns that rate from the successes that it hears, and in an
  overload radios join faster than that. A long race's score hides this, but its charts show it.

This table shows how often the range holds the truth at `--rush 0`, over seeds 1 to 200:

| Options | On average | At worst |
|-|-|-|
| `--load 0.36 --slots 10000` | 95.2% | 92.9% |
| `--load 0.36 --slots 200` | 93.4% | 61.0% |
| `--load 0.5 --slots 200` | 86.8% | 51.0% |
| `--load 1 --slots 200` | 64.7% | 26.0% |
| `--load 1 --slots 640` | 87.9% | 75.9% |

## Studies
One run can teach the wrong lesson. At `--slots 10000`, tree splitting has the shorter wait on five
of seeds 1 to 10, and Bayesian on the others. A *study* repeats the race with seeds counting up from
`--seed`, and says which differences are real:

    ./crowd --trials 10 --slots 10000

It draws no charts. Its first table pools the trials, and its second gives a trial's mean ± margin:

    Per trial                 Delivered           Mean wait  Shorter wait
    Fixed 1 in 20       727.20 ± 187.97   3,296.41 ± 514.90
    Tree splitting     2,978.20 ± 40.65        47.96 ± 5.06
    Bayesian           2,980.80 ± 40.84        46.78 ± 3.52
    Bayesian - fixed  2,253.60 ± 207.79  -3,249.63 ± 514.78  Bayesian
    Bayesian - tree         2.60 ± 4.76        -1.18 ± 2.65  can't tell
    A method with a backlog has messages still waiting, so its mean wait is a lower bound.

The margin is t × s / √N, for N trials. Here s is the sample standard deviation, dividing by N − 1,
and t is Student's 97.5% point for N − 1 degrees of freedom, as the heading prints it. Differences
are taken seed by seed. "Shorter wait" names a winner only if the printed difference is further from
0 than its printed margin.

**These 95% intervals are approximate.** They take the trials' results to be roughly normal, and waits
can be far from that. At `--slots 10000 --load 0.3`, ten trials' interval held the fixed rule's
long-run wait in only 87% of 600 studies.

Add `--loads 0.1,0.25,0.36` to repeat the study at each of those loads. Add `--csv` to print only the
trials' rows, from which students can check every ± figure in a spreadsheet.

## Warm-ups
Every race starts on a silent channel, which flatters a short one. `--warm-up N` leaves the first N
slots out of the scores of a report, a study or its rows, along with the messages that arrive in
them. The radios and the charts are the same as without it.

A radio sends its oldest message first, so scored messages wait behind the warm-up's. In
`./crowd --load 1 --rush 0 --warm-up 500000`, every method's Delivered is 0, since it spends the whole
second half on messages from the first. Whenever a warm-up leaves messages queued, another table
shows that work:

    Left from the warm-up  Queued as it ended  Delivered since
    Fixed 1 in 20                     485,188           15,336
    Tree splitting                    327,238          173,594
    Bayesian                          317,936          183,146

Delivered plus "Delivered since" is all that a method got through in the scored slots.

## How it works
Arrivals and coin flips are dealt in *blocks* of up to 4,096 slots, which the methods play on
different cores (src/pack.stet). Each method has its own vector loop (src/fixed.stet, src/tree.stet
and src/bayes.stet). When there are rushes, the Bayesian rule's race is cut into *legs* that are
played at once, and joined where their states match exactly (src/relay.stet). Ten million slots take
under a second on four cores.

The *plain version* in src/plain/ plays one slot at a time, for the tests. **To read Bayes' rule as
code,** start at `Belief.hear` in src/plain/belief.tests.

Check a change with `stet prove --thorough`, and then `stet test --thorough --scripts`. To test a new
printout, save it in test/printouts/ under a line with its command. NOTES.md has the finer rules.

## What's proved
Each method's fast loops are proved to play any block just as an *ideal run* does (src/ideal.stet and
src/ideal_belief.stet). That goes one slot at a time, and each radio decides from its own queue, its
own coin and the outcomes so far. The main claims are on `Entrant.play` in src/entrant.stet.

**The proofs about a race cover one block at a time.** That the blocks add up to the right race, and
that it's printed correctly, is checked at run time or only tested. Within a block, for every method:

- **No radio peeks,** although the loops look at the whole crowd and at later slots to save work.
- **A message gets through just when it's alone in its slot.**
- **No message is lost or made up.** A method gets just its block's messages, each at its own radio
  and in its own slot. Arrivals always equal deliveries plus backlog, and no queue is negative.
- **What's recorded for a chart is true:** the radios waiting, what they believed and what they heard.
- **The totals behind the scores are true.** They cover just the slots after the warm-up, and use the
  same 90% range as the charts.
- **A warm-up leaves out just its own messages,** which a radio sends first. The others still equal
  their deliveries plus backlog, and the radios do just what they would have done.
- **No work after a warm-up is hidden.** "Queued as it ended" is the backlog after its last slot. Each
  later delivery counts once, in Delivered or in "Delivered since", which both start at 0.

These are proved too:

- The Bayesian rule's weights are the ideal run's, so no overflow spoils them. None is ever 0, and the
  estimate is their mean, to the nearest radio.
- Each leg starts from an exact copy of the source of arrivals and coins. Two legs match only if they
  have the same slot, queues, counts and belief, with as many of the warm-up's messages in each queue.
- A coin of one in n comes up on between 1 and 1.0003 times that share of its 2^32 possible flips.
- A study has the planned trials, numbered from the first seed. Each has its race's scores, with mean
  waits to the nearest thousandth, and the warm-up's pooled figures are the sums of the trials' own.
- In every trial and pooled total, arrivals equal deliveries plus backlog. This relies on the check at
  the end of each race, below.
- Given a list of values and t, the mean and the margin are exact, and are rounded to hundredths with
  halves away from zero. An interval is clear of 0 just when its mean is further from 0 than its margin.

**No proof says that a run finishes, or never stops with an error.** Nor does one say that the coins'
hash, the tables of crowds, odds and chances, or the starting belief are the right ones, since the
ideal run takes them from the real code.

## What's checked at run time
The proofs don't follow blocks from core to core, so a run stops with an error if one of these fails:

- Each method plays its blocks in turn, and two legs are only joined where they match.
- No block runs across the end of the warm-up, and nothing is scored or left out before then.
- At the end, each method has played all the slots, sampled the charted ones and counted the same
  arrivals. Leaving out the warm-up's, its deliveries plus its backlog are the printed arrivals.

Indexes and overflow are checked too, where the compiler can't rule them out.

## What's only tested
- Every method is handed the same blocks. The Bayesian rule's legs deal their own, and only their
  count of messages is checked at run time.
- The arrivals and coins are the same wherever blocks end, so a whole race has the same queues and
  charts with a warm-up as without.
- A whole race's queues, scores and charted slots are the plain version's, in whatever order the cores
  finish, and whether or not the legs meet. So a report can be repeated.
- Scores and charted slots are carried from leg to leg, and so are "Queued as it ended" and
  "Delivered since". Those two, as printed, agree with a race that stops where the warm-up ends.
- All three methods agree with lone radios, which are written without the ideal run, and are given
  only their own queue, their own coin and the outcomes.
- The table of chances is the binomial one. On small crowds, the integer belief is close to Bayes'
  rule without rounding. Its 90% range holds as often as the table above says.
- The flips are evenly spread. The Poisson arrivals, the length of a splitting round and each method's
  greatest throughput agree with theory, and each t agrees with the area under Student's density.
- A study's trial is the single run with its seed and options, whatever else is in the study, on one
  to four cores.
- A study chooses the right values and t, pairs them by seed and names the right winner, so its
  totals, ± figures and verdicts are what its CSV rows give.
- A report either charts every slot of its stretch, or gives the true distance between its columns.
  With every radio waiting, the fixed rule's mark is above the bottom row, at any odds.
- The options are read correctly, the right slots are charted, totals become averages over the scored
  slots, and the charts, scores and studies are printed as they should be.
