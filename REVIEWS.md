# Reviews

## 2027-01-08, at ad43eb7
Two small bugs, and four more questions for the owner. The code hasn't changed since the review below, and its freeze on `/dev/stdin` is still there. "Minor" is as it is below.

### Bug 1: a reload that runs short of memory leaves the old "✓ Sound", with no warning
- **Input:** run `ulimit -d 700000` in the shell, and open Minor with `calls: 3H`. Save it with `calls: 166000p`, press `l`, and then press Down. Under the same limit, that file opens afresh, as "✗ Not sound".
- **Right answer:** the new composition, or else a "Not reloaded: " warning that stays until a reload succeeds, as README.md and the ticket promise for a failed reload. NOTES.md gives a third answer, that the program stops with exit code 102. None of them lets the old composition pass for the new.
- **What it did:** it kept 180 changes and "✓ Sound", with the zoom and the bell in place of a warning. The bottom line said "A bug stopped the last change. Details are shown when you quit.", but Down cleared that, leaving no sign of the failure. `q` printed "task stopped: Memory" and a stack trace, with exit code 0. If an earlier reload had failed, its warning stayed, naming a mistake that had been mended.
- It needs a huge file and little memory. It also happened at `ulimit -d 1000000`, but not at 1500000. With no limit, even two million changes on 33 bells reloaded.

### Bug 2: Backspace does nothing on a terminal that sends it as Ctrl-H
- **Input:** use a terminal whose Backspace sends byte 8, with `TERM=vt220` and `stty erase ^H`. Open the sample, and press `r`, Enter and Backspace. Pressing Ctrl-H sends the same byte on other terminals.
- **Right answer:** row 1124. README.md and the help give Backspace as the way to where a row is next rung, and the status line says "again at 1124 (Backspace)".
- **What it did:** it stayed on row 582, and said nothing. Byte 127, which most terminals send, works.

### For the owner to decide
1. **Should `M` and `W` change places on an odd number of bells?** With `H`, they're the last three places at every stage, as README.md says, so in Triples `M` is fifths and `W` is sixths. As I know the custom, which I couldn't check here, Wrong is fifths and Middle is sixths. If so, a composition that's copied from a book gets other rows, without warning. Take `bells: 7`, `pattern: 7.1.7.1.7.1.7,127` and `bob: 147`, with `calls: 5(W M H)`. By that custom it's a sound 420. The program gives 840 changes and "Not sound: 505 rows repeat", and gives the 420 for `5(M W H)`.
2. **Should `pH` be refused, or else described?** It rings plain leads until the tenor is home, with no bob. A test asks for that, but README.md says that `p` can't be a call. So a missing space can turn the verdict: Minor with `calls: p p H` is "Not sound", and with `calls: ppH` it's "Sound", with 0 calls.
3. **Should a comment or a title be refused if it has another kind of line break in it?** Add `# one Home`, a lone carriage return or U+2028, and `calls: H` to Minor. Some editors show that as two lines, but the calls are taken as part of the comment, and the plain course is called "Sound". After a title, the calls at least show in the header.
4. **Should the mouse be left to the terminal?** The viewer takes it, but neither a click nor the wheel moves the cursor. While it's taken, most terminals need Shift to select a row for copying.

### What was tried
All of it was in the built program, on a terminal, and found nothing else wrong.
- 300 generated files of both kinds, on 2 to 33 bells, with 45 random keys and resizes each. A separately written model checked the parts, course names, leads, runs and searches. On wide screens it also checked the marks in the rows, leads and whole views, and the path in the rows view. No arrow or page key went the wrong way, and nothing panicked.
- Keys sent in one burst, other terminals' codes for them, pastes, clicks and stray bytes, with the help or the table open and closed. Paging through a long table from 9 lines up, and opening it again after a reload.
- Ctrl-Z, then a resize and an edit, and `fg` or `bg`. Four signals, which all restored the terminal, and closing the terminal. No color, screens from 1 by 1 to 1,000 by 400, bad arguments, and piping the program into itself.
- Files that are large in other ways: two million lines, a million nested brackets, a pattern of two million changes, 26 methods on 33 bells, and huge titles and comments. Each was opened or refused in about a second or less.

## 2027-01-07, at 5ae16af
One small bug, and four questions for the owner. "Minor" below is the lines `bells: 6`, `pattern: x16x16x16,12` and `bob: 14`.

### Bug: `l` freezes the viewer if the composition was pasted at the terminal
- **Input:** run `tmp/main /dev/stdin`, paste Minor's first two lines, and press Ctrl-D. It opens, with 60 changes. Press `l`.
- **Right answer:** a "Not reloaded: " warning, as for a pipe, and the viewer carries on. README.md promises that whenever the file can't be read, and the ticket says that `q` still quits.
- **What it did:** it showed nothing new, and answered no key, not even `q`, Ctrl-C, Ctrl-D or Ctrl-Z. It was still frozen 70 seconds later, and had to be ended by SIGTERM from outside.

### For the owner to decide
1. **Should `...` be able to end partway through a last listed lead that's plain?** Today a true spliced touch is called "Not sound" if it changes method for a plain last lead, and comes round within that lead:

       bells: 6
       method P Plain Bob: x16x16x16,12
       method L Little Bob: x16x14,12
       method C Cambridge: x36x14x12x36x14x56,12
       bob: 14
       single: 1234
       leads: Pb C Ls C ...

   Rounds comes at row 46, two changes into the last lead, with no repeat. The program rings past it to row 166, and says "Not sound: 14 rows repeat". Without the last `C`, the dots mean Little Bob, and it stops at row 44. Only a made-up call gets the 46 sound changes (`call e C: x at 1`, with `Ce ...`), and that's then counted as a call. This follows NOTES.md, where listed leads are rung "even if rounds comes up sooner", but ringers do finish this way.
2. **Should a count that's followed by a space be refused?** It goes with whatever comes next. `leads: P2 L` rings P L L, though the writer may have meant P P L. `calls: W 4 H` is a Wrong and four Homes, though ringers also write 4 for Fourths. Both get a verdict, while `calls: H3` is refused. Rule 5 says that a mistake is never guessed at.
3. **Should it say when `...` can't reach rounds?** Minor with `calls: W ...` shows 12 changes and "it ends at 123564, not in rounds", as though the dots weren't there. That follows NOTES.md, but the screen doesn't say why they did nothing.
4. **Is the cut warning acceptable?** This is the open question in NOTES.md. At 80 columns, reloading Minor with `calls: 200000p` gives a warning that ends "2,000,000 c…" beside "✓ Sound". Its line number can still be read.

### What was tried
All of it was in the built program, on a terminal, and found nothing else wrong.
- 600 generated files of both kinds, on 2 to 33 bells, reloaded one after another, with searches, links and zooms on screens down to 20 by 9. The counts, verdict, cursor, row, link, bell and table agreed with a separately written model.
- Reloading through a link, and after the link, the file or its folder was replaced. Reloading a folder, a pipe, a loop of links, and files that were empty or cut short. `l` under the help and the table.
- CRLF, Latin-1, UTF-16, control and wide characters, titles and comments that look like calls, a file pasted twice, and the two kinds mixed.
- Up to two million leads of one change each. They opened in about a second, and three keys took at most 1.3 s at any zoom. Sixteen reloads of two million changes leaked no memory.
- Redirected input. `cat c.txt | tmp/main /dev/stdin` and `tmp/main c.txt < /dev/null` are both refused with exit code 1, though the message is obscure: "can't use the terminal: the path or the operation is invalid".
