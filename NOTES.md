# Notes

## Rules that must always hold
Comments in the code cite these by number.

1. Every row contains each bell once.
2. No bell moves more than one place between rows.
3. A composition is declared sound exactly when it returns to the starting order with no other row repeated.
4. Every repeat links to its earlier occurrence, and a link never leads to a different row.
5. The rows are the ones that the conductor wrote. Each lead is rung in the method, and with the call, that was written for it. A call at a position leaves the tenor in the place that README.md gives for that number of bells. Three dots end the ringing at the first rounds after all the listed leads and calls have begun. A file with a mistake is refused, and never guessed at.
6. Zooming out never hides a repeat, and never loses the user's place.
7. A composition is refused for its length exactly when it has more than 2,000,000 changes. It's never cut short to fit.
8. Whenever the screen shows a composition, the user can read whether it's sound.
9. "All the work" is shown exactly when no working bell misses a working place of any method that's rung.
10. After a reload that succeeds, the rows, marks, links, counts and table are those that opening the file afresh would give.
11. A reload that fails changes neither the composition nor the user's place in it.
12. After `l`, the viewer still answers keys.

## Other rules

### Reading a file
- At the start, a file that can't be read, or has a mistake, is reported before the screen opens, with exit code 1. Of several mistakes, one is reported. A composition that isn't sound is no error.
- The first `pattern`, `calls`, `method` or `leads` line decides which kind a file is. In a file with `pattern`, `bob G` is refused for naming a method that isn't given.
- `bob G` needs no `bob`, and then only G has a bob. A call that every method replaces has to be well written, but needn't fit any of them.
- `...` adds no leads if plain ones would never reach rounds, even partway through a lead.
- A change may leave out its first place or its last, so `4` on eight bells is `14`. Any other gap, and `x` on an odd number of bells, is a mistake.
- A comment has a line to itself, and a bracket closes on the line that it opens on.
- Among the calls, a lone carriage return or a form feed is skipped, even after a count. A no-break space there or in a pattern is a mistake, except after `...`.

### What's counted
- Row 0 is the starting order. A lead, a course or a part starts with the row that its first change makes, and includes the row that it ends with.
- A row that's rung three times or more links to its nearest occurrences. The last row isn't counted as a repeat if it's rounds, but rounds anywhere else is.
- The header counts the rows that have a run, apart from row 0.
- Courses with the same methods and calls in the same leads share a letter and a color.
- A composition has parts if its leads' methods and calls repeat exactly from start to end, however they were written. One method with no calls is one part.
- The first lead isn't a change of method, whichever method the last one is in.

### The screen
- The second line's room, inside its margins, goes first to "✓ Sound" or "✗ Not sound". It goes next to a reload's warning, or else to the bell and then the zoom, each if it fits, with a gap of two columns before it.
- The verdict's reasons get what's left of that line, and are worded more briefly if they don't fit. Under 80 columns, on more than twelve bells or beside a warning, they may then be cut or left out.
- A call is marked at the row that its first change makes. Where several calls, or several changes of method, share a cell, the first is shown.
- In the two farthest views, a repeat is drawn in place of a change of method's letter. A line joins the cursor to the other end of its link, unless the cursor is on row 0 or the return to rounds.
- Every band starts at the start of a lead. A course is continued on another band after as many leads as there are bells. Its name is left off if a call, the cursor or a link's mark would cover any of it.
- A lead that's too long for a column is divided among several. If it doesn't divide evenly, later leads start partway down a column. In a spliced file each lead starts a new one, and only that one has its letter.
- The overview, which is the line above the status line, has every repeat at every zoom level. If the cursor there covers one, it's a highlighted ✗.
- A link beside a row is left out if the screen is too narrow for its whole number. If a column of leads is wider than the screen, its repeats are marked on the left.

### The keys
- The viewer starts by tracing the tenor. The searches for a repeat, a run, a call or a change of method go round from one end to the other.
- A page key moves by a screenful of rows, columns or bands, and passes over none.
- In a spliced file, Left and Right move by a column in the leads view, keeping to the same line, or to the foot of the column. In the two farthest views they go to the nearest lead end that's at least a cell's rows away.
- The help and the table of the work never cover the verdict. They scroll by the page keys, which the help needs under 24 lines. Esc, Enter and `?` close either, and `w` closes the table.
- On a screen that's too small, `q` and Ctrl-C quit, and other keys do nothing, even Ctrl-Z. If the help, the table or a notice was showing, it comes back with the view.
- A device that isn't a terminal, such as /dev/null, isn't reloaded, and gets the same warning as a terminal.

### Time and memory
- However large its counts, refusing a composition takes no more time or memory than opening the longest one.
- A row takes about 120 bytes on eight bells, and 370 on 33, and a lead about 40 more. A reload takes up to three times as much, since it holds the old composition and, for a moment, two of the new.
