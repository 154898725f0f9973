# Notes

## Open questions about the spec
1. **Should traffic go back early if the spare fails during the wait?** SPEC.md says that it returns "only after the full waiting period", so here it doesn't: it stays on the failed spare, and is down, until the main route has had its full wait. It also stays there, with no limit, while the main route is only degraded and could carry it, as after `add cards 24 400g`, `bend main 1 5` and `cut spare 1`. Many real protection switches would go back at once. If yours do, a rehearsal here shows a longer outage than you'd have.
2. **Which amplifiers "feed" a cut?** Here it's the one that sends light into each cut span. Those before it stay on, and those after it have no light to amplify.
3. **What is a channel's "margin" that it mustn't be pushed below?** Here each channel asks for its own when it's added. It has to have that on both routes, so that a switch is safe until a later change takes it away.
4. **May a switch take down a channel that's working?** Here it may, since all traffic moves together and the routes are compared by counts: it gives up one channel to save two, whichever they are. The alternatives are to switch each channel by itself, or to give channels priorities.
5. **Should a harmless channel be refused while another is already below its margin?** Here it is, on either route, unless adding it would cure that. After `add cards 24 400g` and `bend spare 1 3`, `add backup 1 100g` is refused, though cards would lose nothing. SPEC.md only asks to refuse one that would push another below. The alternative is to accept a channel that has its own margin and leaves the short ones no worse.

## Rules that must always hold
1. A new channel never pushes an existing one below its margin, on either route. A refused one changes nothing.
2. No amplifier sends light into a cut fiber.
3. A single cut raises one alarm, which names the first broken span.
4. Traffic leaves the main route only for a better spare, and never stays on it when the spare is better. Better means that it loses fewer channels, or loses as many with fewer below their margin, or has no fault while the main route has one.
5. Traffic returns to the main route only after the full waiting period passes without a fault, and then it does return.
6. Channels share an amplifier's power, and together never get more than it has.

## Other rules
- A new channel has to have its own margin too.
- A cut doesn't stop a channel from being added. That route is judged as it will be once it's spliced, with its bends and gains as they are.
- If several channels would fall short, the refusal names one on the main route before the spare, and there the oldest.
- Bends, gains and drops are never refused for the harm that they'd do, since that's what is being rehearsed. A drop can hurt the other channels, by leaving them too much of an amplifier's power.
- Only a cut makes a span "broken". A bend, however sharp, raises `low-margin` or `channels-lost`, which name no span.
- A splice leaves the span's bend, adds no loss, and restarts its amplifier at once. A gain that's set while an amplifier is shut down applies from then.
- Cutting a span that's cut, or splicing one that's whole, is accepted and changes nothing.
- A fault on the spare doesn't restart the wait, and nor does a change to the main route that causes no fault. Changing the machine's date doesn't affect it.
- Margins are rounded down to 0.01 dB before they're shown or judged.
- A name is 1 to 32 letters, digits, `-` or `_`, and is kept in lower case.
- A blank line gets no reply. A connection closes after an hour of silence, or a minute of silence partway through a line.
