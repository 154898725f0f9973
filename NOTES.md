# Notes

## Rules that must always hold
1. A refused command changes nothing, and nor does one that only shows something.
2. A channel that joins the link, whether it's new or comes back, never pushes another below its margin, on either route.
3. Channels share an amplifier's power, and together never get more than it has.
4. No amplifier sends light into a cut fiber.
5. A single cut raises one alarm, which names the first broken span.
6. With no window open, traffic leaves the main route only for a better spare, and never stays on it when the spare is better. "The model" in README.md defines better.
7. Once traffic has left, it returns only after the full waiting period passes without a fault on the main route, and then it does return. Time inside a window on the main route doesn't count, and the wait starts afresh at its `end`. No command brings traffic back sooner.
8. A route with an open window never carries traffic, even if the other one fails. `begin` never moves traffic onto a route with a fault.
9. The report neither hides nor invents harm. Every moment that a listed channel spends lost or degraded during the count is counted once, and no other. Within a count, nothing lowers a total, and a finished report stays as it is. It says that it's incomplete exactly when it has left out a channel.
10. An accepted `undo` sets every span, amplifier and channel exactly as it was before the latest change, and names that change. `latest` names the same change beforehand, even where `undo` would be refused.
11. An unfinished line is never carried out, and a caller who's still listening is told so, unless it's blank.

## Other rules
Channels
- A name is 1 to 32 letters, digits, `-` or `_`, and is kept in lower case.
- Margins are rounded down to 0.01 dB before they're shown or judged.
- A window doesn't stop a channel from being added, and it's still judged on both routes.
- Bends, gains and drops are never refused for the harm that they'd do, and their `ok` gives no warning, since that's what is being rehearsed. A drop can hurt the other channels, by leaving them too much of an amplifier's power.

Fibers and amplifiers
- Only a cut makes a span "broken". A bend, however sharp, raises `low-margin` or `channels-lost`, which name no span.
- Cutting a span that's cut, or splicing one that's whole, is accepted and changes no setting.
- A gain that's set while an amplifier is shut down applies as soon as a splice restarts it.

Traffic
- Dropping the last channel moves traffic from a cut main route to a whole spare, however that's bent. Undoing the drop doesn't move it back.
- A fault on the spare doesn't restart the wait, and nor does a change to the main route that causes no fault. Changing the machine's date doesn't affect it.

The report
- Only the latest report is kept. A `begin` discards the one before, even if that's still `returning`.
- `worst` takes in whatever a command leaves, however briefly, so it can be `none` beside `lost=0.000`.
- A name that's added again is judged by its new required margin from then on. It keeps its place in the report, though `channels` lists it last.

Connections
- A blank line gets no reply. A connection closes after an hour of silence.
- An unfinished line also gets `incomplete-line` when the server shuts down, or when a full server gives its caller's place to another. There, `server-full` follows.
