# Notes

## Open questions
- In Plain Bob Doubles, should a bob at the first lead be a Wrong? It leaves the tenor in fourths, which the order `W`, `M`, `H` makes a Middle. That order is kept, since it's asked for on any odd number of bells.
- What should a reload do if it runs short of memory? Today the old composition and its verdict stay, with no "Not reloaded: " warning, and only a notice that the next key clears. REVIEWS.md has the input.

## Rules that must always hold
1. Every row contains each bell once.
2. No bell moves more than one place between rows.
3. A composition is declared sound exactly when it returns to the starting order with no other row repeated.
4. Every repeat links to its earlier occurrence, and a link never leads to a different row.
5. The rows are the ones that I wrote: my pattern, altered by my calls at the moments that I chose. Each lead is rung in the method, and with the call, that I wrote for it. A file with a mistake is refused, and never guessed at.
6. Zooming out never hides a repeat, and never loses my place.
7. A composition is refused for its length exactly when it has more than 2,000,000 changes. It's never cut short to fit.
8. Whenever the screen shows my composition, I can read whether it's sound.
9. "All the work" is shown exactly when no working bell misses a working place of any method that's rung.
10. After a reload that succeeds, the rows, marks, links, counts and table are those that opening the file afresh would give.
11. A reload that fails changes neither my composition nor my place in it.
12. A call at a position leaves the tenor in the place that the README gives for that number of bells.
13. Three dots end the ringing at the first rounds after all my listed leads and calls have begun.
14. After `l`, the viewer still answers my keys.

## Other rules
- Row 0 is the starting order. A lead, a course or a part includes the row that it ends with.
- A row that's rung three times or more links to its nearest occurrences. The last row isn't counted as a repeat if it's rounds, but rounds anywhere else is.
- A touch that rings every row equally often, more than once, isn't sound.
- The first `pattern`, `calls`, `method` or `leads` line decides which kind a file is. In a file with `pattern`, `bob G` is refused for naming a method that isn't given.
- `bob G` needs no `bob`, and then only G has a bob. A call that every method replaces has to be well written, but needn't fit any of them.
- `...` adds no leads if plain ones would never reach rounds, even partway through a lead.
- A change may leave out its first place or its last, so `4` on eight bells is `14`. Any other gap, and `x` on an odd number of bells, is a mistake.
- A comment has a line to itself, and a bracket closes on the line that it opens on. A no-break space in a pattern or among the calls is a mistake, except after `...`.
- A lone carriage return or a form feed after a count is skipped, so the count goes with what follows it.
- A run is four or more consecutive bells, up or down, anywhere in a row. The header counts the rows that have one, apart from row 0.
- A course ends when a lead leaves the tenor in last place. Courses with the same methods and calls in the same leads share a letter and a color.
- A composition has parts if its leads' methods and calls repeat exactly from start to end, however they were written. One method with no calls is one part.
- A call is marked at the row that its first change makes. Where several share a cell, the first is shown.
- A lead's first row is the one that its first change makes. The first lead isn't a change of method, whichever method the last one is in.
- In the two farthest views, a change of method has its letter under the band, unless that cell has a repeat. Where several share a cell, the first is shown.
- A course's name is left off its band if a call, the cursor or a link's mark would cover any of it.
- A page key moves by a screenful of rows, columns or bands, and passes over none.
- A lead that's too long for a column is divided among several. If it doesn't divide evenly, later leads start partway down a column. In a spliced file each lead starts a new one, and only that one has its letter.
- In a spliced file, Left and Right move by a column in the leads view, keeping to the same line, or to the foot of the column. In the two farthest views they go to the nearest lead end that's at least a cell's rows away.
- A course is continued on another band after as many leads as there are bells. Every band starts at the start of a lead.
- In the two farthest views, a line joins the cursor to the other end of its link, unless the cursor is on row 0 or the return to rounds.
- The overview, which is the line above the status line, has every repeat at every zoom level. If the cursor there covers one, it's a highlighted ✗.
- A link beside a row is left out if the screen is too narrow for its whole number. If a column of leads is wider than the screen, its repeats are marked on the left.
- The verdict's reasons are worded more briefly if they don't fit. Under 80 columns, or on more than twelve bells, they may then be cut or left out. The bell, and then the zoom, is shown if it still leaves room for "✓ Sound" or "✗ Not sound".
- A reload's warning may have all of the second line but its margins, the verdict's words and a gap of two columns. The verdict's reasons get what's left, at any width.
- The help and the table of the work never cover the verdict. They scroll by the page keys, which the help needs under 24 lines. Esc, Enter and `?` close either, and `w` closes the table.
- On a screen that's too small, `q` and Ctrl-C quit, and other keys do nothing, even Ctrl-Z. If the help, the table or a notice was showing, it comes back with the view.
- The viewer starts by tracing the tenor. The searches for a repeat, a run, a call or a change of method go round from one end to the other.
- However large its counts, refusing a composition takes no more time or memory than opening the longest one.
- A row takes about 120 bytes on eight bells, and 370 on 33, and a lead about 40 more. A reload takes up to three times as much, since it holds the old composition and, for a moment, two of the new.
- A device that isn't a terminal, such as /dev/null, isn't reloaded, and gets the same warning as a terminal.
- At the start, a file that can't be read, or has a mistake, is reported before the screen opens, with exit code 1. A composition that isn't sound is no error.
