# Notes

## Open questions about the spec
1. **Should traffic go back early if the spare fails during the wait?** SPEC.md says that it returns "only after the full waiting period", so here it doesn't: it stays on the failed spare, and is down, until the main route has had its full wait. Many real protection switches would go back at once. If yours do, a rehearsal here shows a longer outage than you'd have.
2. **Which amplifiers "feed" a cut?** Here it's the one that sends light into each cut span. Those before it stay on, and those after it have no light to amplify.
3. **What is a channel's "margin" that it mustn't be pushed below?** Here each channel asks for its own when it's added. It has to have that on both routes, so that a switch is always safe.

## Rules that must always hold
1. A new channel never pushes an existing one below its margin, on either route. A refused one changes nothing.
2. No amplifier sends light into a cut fiber.
3. A single cut raises one alarm, which names the first broken span.
4. Traffic never stays on a failing main route when the spare is better, and never leaves it for a worse one.
5. Traffic returns to the main route only after the full waiting period passes without a fault, and then it does return.
6. Channels share an amplifier's power, and together never get more than it has.

## Other rules
