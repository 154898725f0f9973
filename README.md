# Amplified Fiber Link

This program lets a network team rehearse maintenance on the fiber between two data centers, and see what the work would cost their traffic. It's a TCP server that plays a main and a spare optical route. Each route is a chain of fiber spans and amplifiers, and both carry the same channels, each on its own color of light.

You add channels, take a route out of service, and then cut, bend or adjust it. The server works out the power and noise along both routes, raises alarms, and moves traffic when quality fails. A channel's quality is its margin, which is how many dB its signal has to spare before it's lost.

## Rehearsing a maintenance job
Build the server and start it. `--wait` is how long the main route must go without a fault before traffic returns to it.

    stet build
    tmp/main --listen 127.0.0.1:7400 --wait 10s

In another terminal, connect with a line client, such as `nc 127.0.0.1 7400`, and type what follows each `>`. First add two channels, and look at their margins on each route.

    > add cards 24 400g
    ok
    > add backup 1 100g
    ok
    > channels
    ok 2
    channel=cards color=24 rate=400g required=3.00 main=6.36 spare=3.84
    channel=backup color=1 rate=100g required=3.00 main=18.59 spare=16.21

Open a maintenance window on the main route, which moves traffic to the spare. Then do the work, which here is to cut the second span. That raises one alarm, and shuts down the amplifier that feeds the cut.

    > begin main
    ok
    > cut main 2
    ok
    > alarms
    ok 1
    route=main alarm=fiber-cut span=2
    > amps main
    ok 5
    amp=1 set=10.00 state=on gain=10.00 in=-4.99 out=5.01
    amp=2 set=17.00 state=shut-down
    amp=3 set=15.00 state=dark
    amp=4 set=18.00 state=dark
    amp=5 set=16.00 state=dark

Now suppose that someone bends the spare by mistake, while it carries the traffic.

    > bend spare 1 10
    ok

Wait 4 seconds. Then take back the mistake, mend the cut and close the window.

    > undo
    ok 1
    change=bend route=spare span=1 bend=10.00
    > splice main 2
    ok
    > end
    ok

Wait 10 seconds for traffic to return to the main route, and ask what the job cost.

    > report
    ok 3
    route=main state=finished length=14.000 switches=2
    channel=cards lost=4.000 degraded=0.000 worst=-5.36
    channel=backup lost=0.000 degraded=0.000 worst=7.29

The cut cost nothing, but the bend took cards down for as long as it lasted.

Two of these figures depend on your timing, so yours will differ. `length` is the time from `begin` to `end`, plus the 10 seconds of waiting. For cards, `lost` is the time from `bend` to `undo`. Everything else will be as shown, except that a report within 10 seconds of `end` has `state=returning`, `switches=1` and the `length` so far.

## Running the server
`--wait` is 5m by default. `--main 80,70,85,75` and `--spare 90,85,95,80,90` give the spans in km, and those are the defaults. A route has up to 32 spans of up to 150 km.

All callers share one link, and it's kept in memory, so a restart begins a new rehearsal. There's no sign-in: anyone who can reach the address can change anything.

## Commands
A command is one line, in either case. The reply is `ok`, or `ok N` followed by N lines, or `err` and a reason. A refused command changes nothing. ROUTE is `main` or `spare`. Figures are in dB, or dBm for a power, with up to two decimals.

| Command | What it does |
|-|-|
| `add NAME COLOR RATE [MARGIN [POWER]]` | Adds a channel to both routes. COLOR is 1 to 48, and RATE is `100g`, `200g` or `400g`. MARGIN is what it requires (0 to 30, default 3), and POWER is its transmitter's (-20 to 20, default 2) |
| `drop NAME` | Removes a channel |
| `cut ROUTE SPAN`, `splice ROUTE SPAN` | Cuts a fiber, or mends the cut |
| `bend ROUTE SPAN LOSS` | Sets a span's extra loss, from 0 (straight) to 40 |
| `gain ROUTE AMP GAIN` | Sets an amplifier's gain, from 0 to 35 |
| `undo` | Takes back the latest accepted `add`, `drop`, `cut`, `splice`, `bend` or `gain`, and names it |
| `latest` | Names the change that `undo` would take back |
| `begin ROUTE`, `end` | Takes a route out of service for a maintenance window, or puts it back |
| `status` | The active route, whether traffic is `good`, `degraded` or `lost`, the seconds until it returns, and each route's first broken span. While a window is open, a fourth line names its route |
| `channels` | Each channel's margin on both routes, or `none` where there's no light |
| `alarms` | Each route's root alarm, if it has one: `fiber-cut`, or else `channels-lost`, or else `low-margin` |
| `events [AFTER]` | The last 1,000 alarms, switches, and beginnings and ends of windows, or those after a number, with seconds since the start |
| `report` | What the latest window cost each channel |
| `spans ROUTE`, `amps ROUTE`, `receivers ROUTE` | The fibers, the amplifiers, and each channel's power and signal-to-noise ratio at the far end |
| `help` | Lists the commands |

The reasons are `usage`, `no-such-span`, `no-such-amp`, `no-such-channel`, `name-taken`, `color-taken`, `too-little-margin`, `nothing-to-undo`, `window-open`, `route-in-use`, `spare-has-fault` and `no-window`. A `usage` reply gives the command's form and ranges. After `unknown-command`, `line-too-long` (over 256 bytes), `incomplete-line` or `server-full`, the connection closes.

**A script goes on after a refusal,** unless it's one of those four. So if `begin main` is refused, a `cut main 2` that was sent with it still cuts the route that carries the traffic. Wait for each reply where the next command depends on it.

Every line needs its newline, even a script's last. One without it may have been cut short, so it isn't carried out. It gets `err incomplete-line`, after the earlier replies, once you close the sending side or stay silent for a minute. An unfinished line that's blank gets no reply, and one that's too long gets `line-too-long`.

## Adding a channel
`add` is refused with `too-little-margin` unless every channel, the new one included, would have its own required margin on both routes. So it's refused while another channel is short, even if the new one isn't the cause: the team adds no load to a route that's already failing a channel. A cut route is judged as it will be once it's spliced, with its bends and gains as they are.

## Undoing a slip
`undo` sets every span, amplifier and channel as it was before the latest change, whichever caller made it. A dropped channel comes back with all of its figures, in its old place. A change that was accepted but did nothing, such as a second cut of one span, is still the latest.

An accepted `undo` answers `ok 1` and a line for the change that it took back. `latest` gives that same reply beforehand, or `ok 0` if there's nothing to undo. Another caller can still make a change between the two, so read what `undo` says as well. The line gives the command as it was accepted, with two decimals to each figure, so LOSS and GAIN are what it set and not what `undo` puts back:

    change=add|drop channel=NAME color=COLOR rate=RATE required=MARGIN power=POWER
    change=cut|splice route=ROUTE span=SPAN
    change=bend route=ROUTE span=SPAN bend=LOSS
    change=gain route=ROUTE amp=AMP set=GAIN

`undo` goes back one step only. It answers `err nothing-to-undo` on a fresh server, and after an accepted `undo`, `begin` or `end`, until the next change. Refused commands, those that only show something, and time make no difference to it.

**A drop can't always be undone.** If the returning channel would push another below its margin, on either route with any cuts spliced, `undo` is refused with `too-little-margin`, worded as for `add`. That takes a link where the other channel was already short before the drop, and the drop cured it. `latest` still shows the drop, with all that you need to add the channel again. Ask before you make room for it, since that change becomes the latest.

**`undo` can lose a channel that's short already.** Unlike `add`, it's accepted if another channel is already below its margin, or if the returning one would be.

Alarms and traffic follow as they do after any other change, so traffic that a slip moved still waits in full. The log and the report keep what they have, and the log gains only what `undo` causes.

## Maintenance windows
`begin ROUTE` opens a window on that route. Until `end`, the other route carries all traffic, even if it fails. The window outlasts its caller's connection, and any caller may end it. Other commands, alarms and shutdowns work on both routes as usual.

`begin` is refused for the first of these that's true:
- `window-open route=ROUTE`: one is already open, on that route.
- `route-in-use`: it names the spare, and traffic is there.
- `spare-has-fault`: it names the main route, traffic is there, and the spare has a fault.

`end` is refused with `no-window` if none is open. After a window on the main route, the whole wait starts at `end`. After one on the spare, traffic moves at once if the spare is better.

`report` answers `ok 0` before the first window, and otherwise gives the count of what the latest one cost. A count starts once `begin` has moved any traffic. It's `open` until `end`, `returning` until traffic is on the main route, and then `finished`, after which it doesn't change. `switches` includes the one at `begin`, and the return.

Each channel is judged on whichever route carries the traffic. `lost` is its time with no light or a margin below 0, and `degraded` is the rest of its time below its required margin. `worst` is its lowest margin, or `none` if it ever had no light. Times are summed exactly, and shown in seconds, rounded up to a millisecond.

The lines are in the order of adding. A dropped channel keeps its line, which goes on if its name is added again. Only a count's first 1,000 names get a line. Once it has had to leave out a name, the report's first line ends with ` incomplete=yes`, until the next accepted `begin`.

## The model
    transmitters > amp 1 > span 1 > amp 2 > … > span N > amp N+1 > receivers

The figures are typical ones, and aren't calibrated to any real equipment.
- The colors are 100 GHz apart, from 191.4 THz. They lose 10 dB before the first amplifier.
- A span loses 1 dB, plus its bend, plus 0.2 dB/km at color 24 and 0.0001 dB/km more for each color higher. It adds distortion of 0.00002 P³ to a channel that enters with P mW, so too much gain hurts too. Distortion isn't taken from the signal, so it can make a span seem to lose up to 0.21 dB less than it does.
- An amplifier starts with the gain that makes up for the loss before it. Its noise figure is 5.5 dB. It has 17 dBm for all channels together, and when that runs out they all get less gain.
- A receiver adds -45 dBm of noise. Noise is measured in 12.5 GHz.
- A channel's **margin** is its signal-to-noise ratio less 12, 18 or 24 dB, by its rate. Below 0 it's **lost**.
- A route has a **fault** if it's cut, or if any channel is below its required margin.
- With no window open, all traffic moves together, and at once, when the spare is **better**: it loses fewer channels, or on a tie has fewer below their margin, or has no fault while the main route has one. So a spare that loses every channel is no better than a cut main route. Traffic then stays where it is, and needs no wait after the splice.

**A rehearsal can show a longer outage than you'd really have.** Once traffic is on the spare, it stays there until the main route has gone the whole waiting period without a fault, even if the spare fails. If the main route is only degraded, that wait doesn't even begin. Many real protection switches would go back at once.

## What's proved
`stet prove` shows that the rules in this section hold for every input. They're rules of the link inside the server, so "accepted" and "refused" mean the link's decisions, and the computed margins are taken as given. The next section has all that's only tested.

The proofs don't rule out a panic, which would end one connection and leave the link as it was.

**Any command**
- A refused command, or one that only shows something, leaves the link as it was.
- A line without its newline is never carried out.

**Adding**
- A channel is accepted exactly when its name and color are free and every channel would have its margin on both routes, with any cuts spliced.
- A refusal gives the first reason that applies, in the order name, color, main route, spare. On a route, it names the oldest channel that would fall short.

**Other changes**
- A cut, splice, bend, gain or drop is accepted exactly when what it names exists, and changes no other setting or channel.

**Undo**
- An accepted `undo` sets every span, amplifier and channel exactly as it was before the latest accepted change, with the channels in their order.
- The link remembers that change as it was accepted, and a drop with all of the channel's figures. It's the only difference between the link and what `undo` would put back.
- `latest` and an accepted `undo` give the same reply.
- There's nothing to undo on a new link, or after an accepted `undo`, `begin` or `end`. Time, refusals and commands that only show something don't affect what there is to undo.
- `undo` is refused exactly when there's nothing to undo, or when a returning channel would take another from having its margin to not having it, with any cuts spliced. This doesn't protect a channel that's already below its margin, which `undo` can leave lost.

**Shutdown**
- An amplifier is shut down exactly when the span that it feeds is cut. It's on exactly when neither that span nor an earlier one is cut.
- Light reaches the receivers exactly when no span is cut.

**Alarms**
- A route's alarm is its cut nearest to the transmitters, or else `channels-lost` if any channel is lost, or else `low-margin` if any is below its margin.
- A cut at or beyond an earlier one raises nothing. Any other cut raises one alarm, for its span, in place of any that the route had.

**Switching**
- With no window open, traffic leaves the main route exactly when the spare is better, as "The model" defines it. The counts that decide this are exact.
- Every such switch saves a channel from being lost or from being below its margin. With no channels, it leaves a cut route for a whole one.
- Traffic never leaves for a spare that loses more channels, though the spare may lose one that the main route carries.
- With no window open, cutting the main route under traffic causes a switch exactly when the spare is whole and can carry at least one channel. With no channels, it's enough that the spare is whole.

**Waiting**
- Traffic returns exactly when the main route has been free of faults and windows for the whole waiting period.
- A running wait goes down by exactly the time that passes. No command shortens it, and any fault or window on the main route starts it again.

**Windows**
- A route with an open window never carries traffic.
- `begin` only moves traffic to a route that gives every channel its margin.
- `begin` and `end` are refused exactly for the reasons under "Maintenance windows".

**The log**
- It's handed each alarm that's raised or cleared, each beginning and end of a window, and each switch, once, and nothing else. A window's beginning or end comes before the switch that it causes.
- Entries are numbered from 1. Each has the time of its command, or for a return, the time that it was due.

**The report**
- Each window starts a count from nothing. Until it finishes, every channel has a line, unless 1,000 names already do.
- A count is marked incomplete exactly when some channel has gone without a line during it.
- A line gains exactly the time that its channel spends lost or degraded on the route that carries the traffic. No line is removed, and no total is lowered.
- The count's length and its number of switches are exact, and no channel's harm adds up to more than that length.
- The count finishes at the moment when the window has ended and traffic is on the main route, and then stays as it is.

## What's only tested
These parts aren't proved. Tests try them on chosen and random cases.
- **The light.** Tests check the power and noise figures, and that channels together never get more power than an amplifier has.
- **Commands and replies.** Tests check that a command is read rightly and handed to the link, and that the caller gets the link's decision in the right words.
- **Listings.** Tests check what `status`, `report` and the other listings show.
- **Undo.** Tests check the line that names a change, and which reason and channel a refused `undo` gives.
- **Waiting.** Tests check that `--wait` reaches the link, and that the clock is read when the server starts.
- **The log.** Tests check that its entries are stored, and that the last 1,000 are kept.
- **The report.** Tests check `worst`, the order of the lines, that there are no extra lines, and that `incomplete=yes` reaches the caller.
- **Connections.** Tests check when a connection closes, and the reply to an unfinished line.

It isn't proved that the clock never goes back, either. The server checks that on every command.

`stet test --scripts` runs all the tests. These are the main ones:
- src/optics.tests compares the figures with budgets worked by hand, and with a separate model over the whole range of every setting.
- src/commands.tests runs random rehearsals against a separate model. After every step it compares the reply, and all of `latest`, `status`, `alarms`, `events`, `report`, `channels`, `amps` and `receivers`. It also compares reports that are close to their limit.
- src/windows.tests runs whole maintenance jobs, including the one above, and checks their reports to the millisecond.
- src/undo.tests takes back slips, and checks what that does to the wait, the log and the report.
- src/main.tests, src/switching.tests, src/alarms.tests and src/talk.tests run the server on a simulated network and clock, with clients that act at once, fall silent or leave.
- test/run.stet runs the built server at its largest sizes, and sends it a script that's cut short at each byte.
