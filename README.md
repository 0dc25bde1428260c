# Estimating the Unseen Crowd

`crowd` is a classroom command in which a better estimate gets more work done. Simulated radios share
time slots, and hear only whether each was empty, a success or a collision. Three methods face the
same arrivals:

- **Fixed.** A waiting radio sends one time in 20, as if the crowd were always 20.
- **Tree splitting.** Radios that collide flip coins. Heads go next, and tails wait until the heads
  are through. Newcomers wait until everyone is. Nobody estimates anything.
- **Bayesian.** Each radio keeps a probability for each size of crowd, and updates it by Bayes' rule
  after every slot. If it expects a crowd of n, it sends one time in n.

## Running it

    stet build -o crowd
    ./crowd

That runs a million slots in about a quarter of a second, and charts the first 640 for each method.
In slot 100, half of the 100 radios get a message at once. The report ends like this:

    Bayesian
       72 ┤           ░○░░░
       66 ┤           ○░░░░░░░
       60 ┤           ░░░░░░░░  ░░░
       54 ┤          ××░○○○░░░░ ░░░
       48 ┤           ░×××░░○░░░░░░
       42 ┤           ░░░░×⊗░○░░○○○░░
       36 ┤           ░ ░░░░××⊗⊗░░░░░ ░░
       30 ┤           ░    ░░░░░×░×⊗░░░░░░░░ ░
       24 ┤           ░       ░░ ×░░⊗⊗○○○○○░░░░
       18 ┤           ░            ░░░×××××⊗○○○░
       12 ┤                                ░×××⊗░  ⊗○░×░⊗○×░
        6 ┤                                     ⊗⊗⊗░×⊗○⊗░×○⊗⊗○    ░  ⊗⊗
        0 ┤⊗⊗⊗⊗⊗⊗⊗⊗⊗⊗○                           ░    ░     ░×⊗⊗⊗⊗⊗⊗⊗ ░⊗⊗⊗⊗
          └┬───────────────┬───────────────┬───────────────┬───────────────
     slot  0               160             320             480

    Method          Work done             Delivered  Backlog  Mean wait
    Fixed 1 in 20   ██░░░░░░░░░░░░░░░░░░     31,403  268,338  447,428.3
    Tree splitting  ████████████████████    299,741        0       48.3
    Bayesian        ████████████████████    299,741        0       46.6

    Belief         Radios off, on average  Truth in its 90% range
    Fixed 1 in 20                    79.9                       -
    Bayesian                          2.7          95.5% of slots

`×` is how many radios are really waiting, `○` is the belief, `⊗` is both, and `░` is the belief's
90% range. Each chart has its own scale. Waits are in slots.

| Try | To see |
|-|-|
| `./crowd --chart-from 90 --chart-slots 64` | Each slot's outcome, and how it moves the belief |
| `./crowd --retry 50` | A luckier fixed guess. It keeps up, but messages wait over twice as long |
| `./crowd --load 0.36 --rush 0 --chart-slots 1000000` | A load that only the Bayesian rule can carry |
| `./crowd --load 1` | The limits: 0.347 messages a slot by splitting, and nearly 1/e by estimating |

`./crowd --help` lists every option. The same options always print the same report.

The belief is an approximation. It has 64 integer weights, for crowds of 0 to 18 and then in steps of
about a tenth, and it takes newcomers to join at a steady rate, so a rush surprises it. Its range
usually holds the truth in more than 90% of slots, partly because it's made of whole steps.

## What's proved
- For every method, after every slot, arrivals equal deliveries plus the messages in the queues.
- In each slot, every method's queues get the same new messages, radio by radio.
- The channel takes a message from a queue only when it's told that this radio alone sent, and no
  method delivers more than one message a slot.
- Under the fixed and Bayesian rules, a message gets through just when the coin of exactly one
  waiting radio comes up. Who sends under tree splitting is only tested.

## What's only tested
- No radio peeks. All three methods are compared, slot by slot, with separate radios that are given
  only their own queue, their own coin and the outcomes.
- The integer belief agrees with a floating-point filter on small crowds, and its 90% range holds
  about as often as it should under a steady load.
- The coins, the Poisson arrivals, the length of a splitting round and each method's greatest
  throughput agree with theory.
- The charts, the scores and the options, and that a report can be repeated.

That a lone sender has a message to send is checked at run time, as are indexes and overflow.
