# Reviews

## 2027-01-07, of 4a08476
No bug found.

### What was tried
All of it ran on the built server, over TCP.
- 50,000 random changes on 250 links of 1 to 32 spans, with waits of 0s and 1h, against a separate model. Every reply, margin, alarm, event and switch agreed, and so did each report's state, lines and `worst`. The wait and the report's times were checked by hand on the real clock.
- Odd input: numbers such as `1e1`, `0,5`, `-0`, `40.001` and ones past 64 bits, names of 32 and 33 letters, lines of 256 and 257 bytes, CR LF, tabs, upper case, bad UTF-8, half a line, an HTTP request, and waits from 1us to 292 years.
- The largest link, with 48 channels, a full log and a full report, and with every gain and bend of a route at its limits. The server peaked under 9 MB.
- 100 callers at once, 50 that undo one change (one is accepted), one that sends 1,000 commands before it reads, and a restart.

### For the owner to decide
Each is what README.md or NOTES.md says will happen, and could still hurt a user. They start on a fresh server with the defaults. CARDS is `add cards 24 400g`. CROWD is CARDS, `add a 25 100g 0 13`, `add b 26 100g 0 13` and `add video 27 100g 0 13`.

1. **Should a wrong `drop` always be undoable?** CROWD, `bend spare 1 0.5`, `drop video`, `undo` gives `err too-little-margin channel=cards route=spare margin=2.90 required=3.00`. Making room by `bend spare 1 0` doesn't help, since `undo` then takes back the bend. So video's power can't be recovered, which is the loss that `undo` was asked for to prevent. Its ticket names no such refusal, but SPEC.md's rule on new channels can be read as asking for it. It also happens at default powers, with CARDS, 40 channels of `100g` and `bend spare 1 0.2`. This is the open question in NOTES.md.
2. **Should dropping the last channel move traffic?** CARDS, `bend spare 1 40`, `cut main 1`, `drop cards`, `undo`, `splice main 1` shows `active=spare traffic=lost returns-in=300.000`. Without the drop and its `undo`, it shows `active=main traffic=good`. So a slip that's undone at once costs five minutes on a spare that carries nothing.
3. **May `undo` take down a channel that's short but still working?** CROWD, `begin main`, `bend spare 1 4`, `drop video` leaves cards at 0.52, with `traffic=degraded`. `undo` answers `ok` and leaves it at -0.31, with `traffic=lost`. That's how it was before the drop, but it's worse harm than the one refused in 1.
4. **Should `begin` discard a report that hasn't finished?** CARDS, `begin main`, `cut spare 1`, 2 s, `end` reports `state=returning`, with 2 s lost. Another `begin main`, from any caller, starts from nothing. It can't be undone, so the first job's cost is gone.
5. **Should a report say when it leaves channels out?** `begin main`, 1,000 names added and dropped, CARDS, `cut spare 1`: cards has no line, and every line says `lost=0.000` while it's down. Only a script is likely to get there.
