# Notes

## Open questions about the spec
None.

## Rules that must always hold
1. A new channel never pushes an existing one below its margin, on either route, and nor does one that `undo` adds again. A refused one changes nothing.
2. No amplifier sends light into a cut fiber.
3. A single cut raises one alarm, which names the first broken span.
4. With no window open, traffic leaves the main route only for a better spare, and never stays on it when the spare is better. Better means that it loses fewer channels, or loses as many with fewer below their margin, or has no fault while the main route has one.
5. Once traffic has left, it returns only after the full waiting period passes without a fault on the main route, and then it does return. Time inside a window on the main route doesn't count, and the wait starts afresh at its `end`. No `begin` or `end` brings traffic back sooner.
6. Channels share an amplifier's power, and together never get more than it has.
7. A route with an open window never carries traffic, even if the other one fails. `begin` never moves traffic onto a route with a fault. A refused command changes nothing.
8. The report neither hides nor invents harm. Every moment that a listed channel spends lost or degraded during the count is counted once, and no other. Within a count, nothing lowers a total, and a finished report stays as it is.
9. After an accepted `undo`, every span, amplifier and channel is set exactly as it was before the undone command. A refused `undo` changes nothing.
10. `latest` names exactly the change that `undo` would take back, even where `undo` would be refused. An accepted `undo` names the one that it did take back, and looking changes nothing.
11. An unfinished line is never carried out, and a caller who's still listening is told so, unless it's blank.
12. A report says that it's incomplete exactly when it has left out a channel.

## Other rules
- Each channel has its own required margin, which applies on both routes. A new channel has to have its own margin too.
- No `add` is accepted while another channel would be below its margin, on either route, even if the new one isn't the cause. The team adds no load to a route that's already failing a channel.
- A cut doesn't stop a channel from being added. That route is judged as it will be once it's spliced, with its bends and gains as they are.
- If several channels would fall short, the refusal names one on the main route before the spare, and there the oldest.
- Bends, gains and drops are never refused for the harm that they'd do, since that's what is being rehearsed. A drop can hurt the other channels, by leaving them too much of an amplifier's power.
- `undo` is only refused for harm where a returning channel would take another from having its margin to not having it, with any cuts spliced. Unlike `add`, it's accepted if the returning channel would itself be short, or if another is short already.
- `undo` puts back settings, and not what came of them. Traffic that has left the main route still waits in full, a fault that comes back starts the wait again, and the report keeps the harm and the lines that it has counted.
- Only a cut makes a span "broken". A bend, however sharp, raises `low-margin` or `channels-lost`, which name no span.
- Only the amplifier that sends light into a cut span shuts down. Those before it stay on, and those after it have no light to amplify.
- A splice leaves the span's bend, adds no loss, and restarts its amplifier at once. A gain that's set while an amplifier is shut down applies from then.
- Cutting a span that's cut, or splicing one that's whole, is accepted and changes nothing.
- All traffic moves together, and routes are compared by counts, even where that gives up one channel to save two.
- Dropping the last channel moves traffic from a cut main route to a whole spare, however that's bent. Undoing the drop doesn't move it back.
- A failed spare doesn't shorten the wait. Traffic stays on it even while the main route is only degraded and could carry it, however long that lasts.
- A fault on the spare doesn't restart the wait, and nor does a change to the main route that causes no fault. Changing the machine's date doesn't affect it.
- A window doesn't stop a channel from being added, and it's still judged on both routes.
- Once traffic is on the spare, `begin main` is accepted even if the spare has a fault.
- Only the latest report is kept. A `begin` discards the one before, even if that's still `returning`.
- `worst` takes in whatever a command leaves, however briefly, so it can be `none` beside `lost=0.000`. A name that's added again is judged by its new required margin from then on.
- Margins are rounded down to 0.01 dB before they're shown or judged.
- A name is 1 to 32 letters, digits, `-` or `_`, and is kept in lower case.
- A blank line gets no reply. A connection closes after an hour of silence, or a minute of silence partway through a line.
- An unfinished line also gets `incomplete-line` when the server shuts down, or when a full server gives its caller's place to another. There, `server-full` follows.
