# Reviews

## 2027-01-07, at 5ae16af
One small bug, and four questions for the owner. "Minor" below is the lines `bells: 6`, `pattern: x16x16x16,12` and `bob: 14`.

### Bug: `l` freezes the viewer if the composition was pasted at the terminal
- **Input:** run `tmp/main /dev/stdin`, paste Minor's first two lines, and press Ctrl-D. It opens, with 60 changes. Press `l`.
- **Right answer:** a "Not reloaded: " warning, as for a pipe, and the viewer carries on. README.md promises that whenever the file can't be read, and the ticket says that `q` still quits.
- **What it did:** it showed nothing new, and answered no key, not even `q`, Ctrl-C, Ctrl-D or Ctrl-Z. It was still frozen 70 seconds later, and had to be ended by SIGTERM from outside.

### For the owner to decide
1. **Should `...` be able to end partway through a last listed lead that's plain?** Today a true spliced touch is called "Not sound" if it changes method for a plain last lead, and comes round within that lead:

       bells: 6
       method P Plain Bob: x16x16x16,12
       method L Little Bob: x16x14,12
       method C Cambridge: x36x14x12x36x14x56,12
       bob: 14
       single: 1234
       leads: Pb C Ls C ...

   Rounds comes at row 46, two changes into the last lead, with no repeat. The program rings past it to row 166, and says "Not sound: 14 rows repeat". Without the last `C`, the dots mean Little Bob, and it stops at row 44. Only a made-up call gets the 46 sound changes (`call e C: x at 1`, with `Ce ...`), and that's then counted as a call. This follows NOTES.md, where listed leads are rung "even if rounds comes up sooner", but ringers do finish this way.
2. **Should a count that's followed by a space be refused?** It goes with whatever comes next. `leads: P2 L` rings P L L, though the writer may have meant P P L. `calls: W 4 H` is a Wrong and four Homes, though ringers also write 4 for Fourths. Both get a verdict, while `calls: H3` is refused. Rule 5 says that a mistake is never guessed at.
3. **Should it say when `...` can't reach rounds?** Minor with `calls: W ...` shows 12 changes and "it ends at 123564, not in rounds", as though the dots weren't there. That follows NOTES.md, but the screen doesn't say why they did nothing.
4. **Is the cut warning acceptable?** This is the open question in NOTES.md. At 80 columns, reloading Minor with `calls: 200000p` gives a warning that ends "2,000,000 c…" beside "✓ Sound". Its line number can still be read.

### What was tried
All of it was in the built program, on a terminal, and found nothing else wrong.
- 600 generated files of both kinds, on 2 to 33 bells, reloaded one after another, with searches, links and zooms on screens down to 20 by 9. The counts, verdict, cursor, row, link, bell and table agreed with a separately written model.
- Reloading through a link, and after the link, the file or its folder was replaced. Reloading a folder, a pipe, a loop of links, and files that were empty or cut short. `l` under the help and the table.
- CRLF, Latin-1, UTF-16, control and wide characters, titles and comments that look like calls, a file pasted twice, and the two kinds mixed.
- Up to two million leads of one change each. They opened in about a second, and three keys took at most 1.3 s at any zoom. Sixteen reloads of two million changes leaked no memory.
- Redirected input. `cat c.txt | tmp/main /dev/stdin` and `tmp/main c.txt < /dev/null` are both refused with exit code 1, though the message is obscure: "can't use the terminal: the path or the operation is invalid".
