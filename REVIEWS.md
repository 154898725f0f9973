# Reviews
The owner has settled questions 1 to 10 below. The server now says more for 1, 5, 6 and 7, and the rest stand as they were. README.md and NOTES.md have the rules.

## 2027-01-07, of 4a08476
No bug found.

### What was tried
All of it ran on the built server, over TCP.
- 50,000 random changes on 250 links of 1 to 32 spans, with waits of 0s and 1h, against a separate model. Every reply, margin, alarm, event and switch agreed, and so did each report's state, lines and `worst`. The wait and the report's times were checked by hand on the real clock.
- Odd input: numbers such as `1e1`, `0,5`, `-0`, `40.001` and ones past 64 bits, names of 32 and 33 letters, lines of 256 and 257 bytes, CR LF, tabs, upper case, bad UTF-8, half a line, an HTTP request, and waits from 1us to 292 years.
- The largest link, with 48 channels, a full log and a full report, and with every gain and bend of a route at its limits. The server peaked under 9 MB.
- 100 callers at once, 50 that undo one change (one is accepted), one that sends 1,000 commands before it reads, and a restart.

### For the owner to decide
Each is what README.md or NOTES.md says will happen, and could still hurt a user. They start on a fresh server with the defaults. CARDS is `add cards 24 400g`. CROWD is CARDS, `add a 25 100g 0 13`, `add b 26 100g 0 13` and `add video 27 100g 0 13`.

1. **Should a wrong `drop` always be undoable?** CROWD, `bend spare 1 0.5`, `drop video`, `undo` gives `err too-little-margin channel=cards route=spare margin=2.90 required=3.00`. Making room by `bend spare 1 0` doesn't help, since `undo` then takes back the bend. So video's power can't be recovered, which is the loss that `undo` was asked for to prevent. Its ticket names no such refusal, but SPEC.md's rule on new channels can be read as asking for it. It also happens at default powers, with CARDS, 40 channels of `100g` and `bend spare 1 0.2`. This is the open question in NOTES.md.
2. **Should dropping the last channel move traffic?** CARDS, `bend spare 1 40`, `cut main 1`, `drop cards`, `undo`, `splice main 1` shows `active=spare traffic=lost returns-in=300.000`. Without the drop and its `undo`, it shows `active=main traffic=good`. So a slip that's undone at once costs five minutes on a spare that carries nothing.
3. **May `undo` take down a channel that's short but still working?** CROWD, `begin main`, `bend spare 1 4`, `drop video` leaves cards at 0.52, with `traffic=degraded`. `undo` answers `ok` and leaves it at -0.31, with `traffic=lost`. That's how it was before the drop, but it's worse harm than the one refused in 1.
4. **Should `begin` discard a report that hasn't finished?** CARDS, `begin main`, `cut spare 1`, 2 s, `end` reports `state=returning`, with 2 s lost. Another `begin main`, from any caller, starts from nothing. It can't be undone, so the first job's cost is gone.
5. **Should a report say when it leaves channels out?** `begin main`, 1,000 names added and dropped, CARDS, `cut spare 1`: cards has no line, and every line says `lost=0.000` while it's down. Only a script is likely to get there.

## 2027-01-07, second review, of 1b3b13c
No bug found.

### What was tried
All of it ran on the built server, where the review above hadn't looked.
- Waits that run out among other changes: 40,000 random commands with `--wait 40ms`, against a separate model on the real clock, which took its margins from `channels`. It covered 729 returns and 11,369 reports. The active route, `returns-in` and every figure of each report agreed, the times to within rounding and the round trips.
- The default wait of five minutes in full, and a return that fell due while the process was paused. Each was logged and counted when it was due.
- Silence on the real clock. Half a line closes after 60 s, and a silent caller is still served after five minutes. The full hour wasn't tried.
- Rough callers: one that asks for 3,000 full logs before it reads, 20 million blank lines, commands sent a byte at a time, a closed sending side, 5,000 resets partway through a reply, and a full server. No reply was lost, nothing after a line that closes the connection was carried out, and the floods held up another caller for 2 ms at most.
- A long run of 240,000 changes on the largest link, through 60 full reports. Memory stayed under 5 MB, and the log's numbers had no gaps.
- Odd and repeated flags, a byte order mark, a no-break space, telnet's negotiation, a margin exactly at what's required, and the transcript in README.md.

### For the owner to decide
The five above are still open. Each of these is documented or deliberate, and could still hurt a user. They start on a fresh server with the defaults, and CARDS is as above.

6. **Should `undo` say what it took back, or let a caller see that first?** One caller sends CARDS, `begin main`, `cut spare 2` and the slip `gain main 2 5`. Another sends `splice spare 2`, and traffic is good. The first caller's `undo` answers `ok`, but cuts the spare again, so traffic is lost. The gain stays at 5.00, and a second `undo` is refused. The ticket asks for this, but no command shows which change is the latest.
7. **Should a last line with no newline get an error?** Send CARDS, `begin main`, `cut main 2`, `splice main 2` and `end` with no newline after `end`, as some editors save a file, and close the sending side. There are four `ok`s and no error, and the window stays open. A test asks that such a line isn't carried out, since it may be cut short, but neither README.md nor NOTES.md says so.
8. **Should a piped script go on after a refusal?** CARDS, `bend spare 1 40`, `begin main` and `cut main 2`, sent together, answer `err spare-has-fault` for the third, and then cut the route that still carries the traffic. A harmless `# comment`, by contrast, stops the script with `err unknown-command`.
9. **Should distortion add power?** CARDS, `gain main 1 25`, `amps main` shows `out=17.00` at amp 1 and `in=0.21` at amp 2, across a span that loses 17.00 dB. README.md's model adds the distortion without taking it from the signal, so a budget worked by hand is 0.21 dB off. This is the worst case, with one channel taking all of an amplifier's power.
10. **Should a `drop` warn of its harm?** CARDS, 23 channels of `100g` on colors 1 to 23, `gain main 1 25` and `gain spare 1 25` leave no fault. Dropping colors 1 to 17 answers `ok` each time, and loses cards on both routes (`main=-0.25 spare=-1.27`). NOTES.md says that a drop can do this, and `undo` only takes back the last one.
