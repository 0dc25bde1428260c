# Notes

## Open questions about the spec
- **Is the backlog radios or messages?** The spec speaks of "rivals" and of "the backlog". Only a
  radio can collide, so beliefs and charts count the radios that are waiting. The account of
  arrivals, deliveries and backlog counts messages, of which a radio can hold many.
- **May the Bayesian rule be told the load, or the number of radios?** We read the spec strictly,
  so it's told neither. It learns the load from the successes that it hears.
- **How many radios can there be?** The spec gives no number, but asks for small tables. The table
  of beliefs has room for a crowd of 1,000 and for doubt about it, so more radios are refused.

## Rules that must always hold
1. No radio peeks. It decides from its own queue, its own coin flips and the public outcomes.
2. The race is fair. Every method gets the same messages, at the same radios, in the same slots.
3. A message gets through when it's alone in its slot, and never otherwise.
4. No message is lost or made up. Arrivals always equal deliveries plus backlog.
5. What's shown as a belief is what the radios believed, and what's shown as the truth is true.
6. A lesson can be repeated. The same options always print the same report.
