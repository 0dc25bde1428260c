# Estimating the Unseen Crowd

`crowd` is a classroom command in which a better estimate gets more work done. Simulated radios share
time slots, and hear only whether each was empty, a success or a collision. Three methods face the
same arrivals:

- **Fixed.** A waiting radio sends one time in 20, as if the crowd were always 20.
- **Tree splitting.** Radios that collide flip coins. Heads go next, and tails wait until the heads
  are through. Newcomers wait until everyone is. Nobody estimates anything.
- **Bayesian.** Each radio keeps a probability for each size of crowd, and updates it by Bayes' rule
  after every slot. If it expects a crowd of n, it sends one time in n.

## Running it

    stet build -o crowd
    ./crowd

That runs a million slots in about 0.04 s on four cores, and charts the first 640 for each method.
In slot 100, half of the 100 radios get a message at once. The report ends like this:

    Bayesian
       72 ┤           ░○░░░
       66 ┤           ○░░░░░░░
       60 ┤           ░░░░░░░░  ░░░
       54 ┤          ××░○○○░░░░ ░░░
       48 ┤           ░×××░░○░░░░░░
       42 ┤           ░░░░×⊗░○░░○○○░░
       36 ┤           ░ ░░░░××⊗⊗░░░░░ ░░
       30 ┤           ░    ░░░░░×░×⊗░░░░░░░░ ░
       24 ┤           ░       ░░ ×░░⊗⊗○○○○○░░░░
       18 ┤           ░            ░░░×××××⊗○○○░
       12 ┤                                ░×××⊗░  ⊗○░×░⊗○×░
        6 ┤                                     ⊗⊗⊗░×⊗○⊗░×○⊗⊗○    ░  ⊗⊗
        0 ┤⊗⊗⊗⊗⊗⊗⊗⊗⊗⊗○                           ░    ░     ░×⊗⊗⊗⊗⊗⊗⊗ ░⊗⊗⊗⊗
          └┬───────────────┬───────────────┬───────────────┬───────────────
     slot  0               160             320             480

    Method          Work done             Delivered  Backlog  Mean wait
    Fixed 1 in 20   ██░░░░░░░░░░░░░░░░░░     31,403  268,338  447,428.3
    Tree splitting  ████████████████████    299,741        0       48.3
    Bayesian        ████████████████████    299,741        0       46.6

    Belief         Radios off, on average  Truth in its 90% range
    Fixed 1 in 20                    79.9                       -
    Bayesian                          2.7          95.5% of slots

`×` is how many radios are really waiting, `○` is the belief, `⊗` is both, and `░` is the belief's
90% range. Each chart has its own scale. Waits are in slots.

| Try | To see |
|-|-|
| `./crowd --chart-from 90 --chart-slots 64` | Each slot's outcome, and how it moves the belief |
| `./crowd --retry 50` | A luckier fixed guess. It keeps up, but messages wait over twice as long |
| `./crowd --load 0.36 --rush 0 --chart-slots 1000000` | A load that only the Bayesian rule can carry |
| `./crowd --load 1` | The limits: 0.347 messages a slot by splitting, and nearly 1/e by estimating |

`./crowd --help` lists every option. The same options always print the same report.

The belief is an approximation. It has 64 integer weights, for crowds of 0 to 18 and then in steps of
about a tenth, and it takes newcomers to join at a steady rate, so a rush surprises it. Its range
usually holds the truth in more than 90% of slots, partly because it's made of whole steps.

## Speed
Ten million slots take about 0.3 s with the default traffic, and 0.7 to 0.9 s under a steady load near
the limit or an overload, in about 3 MB. That's on four cores with AVX-512. With only AVX2 it takes
about a quarter longer, and on one core about two and a half times as long. The report is the same.

- Arrivals and coins are dealt in blocks, which the methods play on different cores (src/pack.stet).
- Each method has its own vector loop (src/fixed.stet, src/tree.stet and src/bayes.stet). These look
  at the whole crowd and at later slots to save work, but that never changes what a radio does.
- The Bayesian rule is the slowest. When there are rushes, its race is cut into legs that are played
  at once, and joined only where their states match exactly (src/relay.stet).

The plain version, which plays one slot at a time, is kept for the tests in src/plain/.

## What's proved
- For every method, arrivals always equal deliveries plus the messages in the queues, and no queue
  is ever negative.
- A message that's queued or delivered changes only its own radio's queue, and by just one.
- A slot is heard as empty just when it's said to have no senders, and as a success just when it's
  said to have one. Counting the senders is only tested.
- Flipping a crowd's coins 16 at a time gives the flips that one at a time would, and so does the
  shorter hash that the fixed rule uses when it isn't jammed. That the crowd lists just the waiting
  radios is only tested.

## What's only tested
- Every queue, score and charted slot is the plain version's, in whatever order the cores finish
  their jobs, and whether or not a relay's legs meet. So is every weight of the belief.
- No radio peeks. All three methods are compared, slot by slot and in longer blocks, with separate
  radios that are given only their own queue, their own coin and the outcomes.
- By those same comparisons, every method's radios get the same messages, and a message gets through
  just when it's alone in its slot, so at most one does.
- The integer belief agrees with a floating-point filter on small crowds, and its 90% range holds
  about as often as it should under a steady load.
- The coins, the Poisson arrivals, the length of a splitting round and each method's greatest
  throughput agree with theory.
- The charts, the scores and the options, and that a report can be repeated.

That each method counted all of a block's messages is checked at run time, after every block. So
is that a lone sender has a message to send, as are indexes and overflow. The vector arithmetic wraps
unchecked, and that its numbers fit is only tested.
