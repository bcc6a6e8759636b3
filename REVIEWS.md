# Reviews

## 2027-01-08, after head starts (0a42995)

One bug, and no breach of the spec's three rules or of a proved rule.

### Bug

**1. In a narrow window, pressing a movement's Edit pencil removes the movement.**

- **Input:** Open the example in a window 700 px wide, go to "1 · Movements", and click the middle
  of K1's pencil. Or, on a touch screen 390 px wide, tap the pencil 2 px or more right of its middle.
- **Right answer:** K1's form opens and nothing changes, since the pencil is Edit.
- **What it did:** It removed K1, its 12 clearing times and its place in stage A, without asking. A
  message says so for a few seconds, and Undo brings them back, but not after a reload. The page
  then draws a chart without K1, under "No clashes" and "All demand is met".
- **Extent:** Every row. With a mouse, 12 of the pencil's 16 px act as Remove at widths of 700 and
  768 px. At 800 px and 900 px none do. No other icon on the three screens does this at 390 px.

### For the owner to decide

These are gaps that README.md or an earlier note names. Each was seen on the page. Here K1 goes
ahead and right from the north, F1 crosses the west arm, and the switch is off.

1. **A head start can be cut to nothing** (README.md's open question). Take the head start ticket's
   case 2 without K3, at 60 s. F1 and K1 both turn green at 0, with the warning "F1 gets 0 of its
   3 s". In the example, 4 s is cut for three of the four crossings. Should the changeover grow?
2. **The offered order can take a head start away, and the offer doesn't say so.** The stages are
   A: K1 F1, B: K2 and C: K3, and F1 has 3 s. There and back, K1–K2 are 8 and 6 s, K1–K3 6 and 8,
   F1–K2 4 and 7, F1–K3 5 and 4, and K2–K3 4 and 4. The page offers A → C → B with no warning.
   Only after using it does it say that F1 gets 0 of its 3 s. Should the offer warn?
3. **A head start can send people out into turning traffic, under "No clashes".** The ticket keeps
   both of these limits, but now they're met with the switch off too. F1 has 5 s, and no clearing
   time with K1. Should either get a warning?
   - With A: K1, B: K1 F1 and C: K2, F1 turned green 1 s after K1 did.
   - With A: K1, B: F1 K3 and C: K2, and 5 s from K1 to K3, F1 turned green as K1's amber began.
4. **A crossing can show red for just 1 s.** With A: K1 K3 F1, B: K3, C: K3 F1 and D: K2, and a
   head start of 10 s, B is held to 11 s and F1 is green "0–30, 31–46". Should it stay green?
5. **With the switch on, a left turn can start before oncoming traffic, under "No clashes".** A left
   turn from the north shares a stage with cars that go ahead from the south. With 4 s and 9 s to
   them from the stage before, it starts 5 s sooner than they do. Should that get a warning?
6. **An empty line after a pasted block clears one more time.** In the example, paste "7" and two
   line breaks at K1 to K5, and K2 to K5 goes blank. The missing time is then flagged in red. Should
   empty lines at the end be ignored?

### What was tried

All in Chromium, on the released build.

- 1,500 random junctions of up to 6 stages, with head starts and the switch on or off. Their charts,
  lists, cuts and capacities were read off the page, and all matched a separate model of README.md's
  rules. For up to 3 stages, a search of every split found no lower load and no shorter cycle.
- 3,860 drafts in which a movement has two greens, looking for the avoidable overload that README.md
  allows. Those with a highest load of 101% to 124% were searched, and none was avoidable.
- Odd numbers in the form, in English and Austrian browsers. Changing the mode partway, Ctrl+Z in
  the form, double clicks, two tabs, dragging, pasting, Undo and the print layout.
- Files that were cut short, doubled, opened twice or given bad head starts. A junction that the
  build before head starts had saved, and one that it had downloaded.
- 32 movements in 8 stages, with extreme times and demands. Each opened in under half a second.

## 2027-01-08, second review (668c309)

Two more bugs. The code hasn't changed since the review above, so its bug is still open too.

### Bugs

**1. A half-typed clearing time can overwrite a pasted one, with no message.**

- **Input:** In the example, go to "2 · Clearing times", click F1 to K1, which has 12, and type 1.
  Without ending the entry, paste the three cells 12, 9 and 12 from a spreadsheet (`12\t9\t12\r\n`).
- **Right answer:** F1 to K1 is 12 s. README.md says, under "Proved", that each pasted entry
  "replaces the time in its cell".
- **What it did:** It saved F1 to K1 as 1 s. The chart then turns K1 green 11 s after F1 ends, and
  not 12, under "No clashes". The cell does show the 1.
- **Extent:** It happens when the block's first entry equals the time that the cell had before the
  typing, as when she pastes to put a slip right. The rest of the block is taken, and so is a first
  entry that differs. One copied cell does it too. Delete and then the same paste leaves the cell
  blank, and typing 5 in K1 to K2 and pasting a blank over it leaves the 5. A test's `tab.type` and
  `tab.paste` show it as well.

**2. With a high-contrast theme, the timing chart is blank.**

- **Input:** Open the example with forced colors on, as under Windows' contrast themes. This was
  seen with Chromium's emulation of `forced-colors: active`, and not on Windows itself.
- **Right answer:** Each row shows its green, amber and red, since the spec asks for a drawn cycle.
- **What it did:** All 14 rows are empty, and so are the legend's samples and the load bars. The
  labels, the figures, the maps and the plot still show.

### For the owner to decide

1. **Two more meetings with a tram pass under "No clashes".** README.md names both gaps, but a tram
   can't stop in these either. Each pair shared a stage with no clearing time. Should they warn?
   - A car turns left from the north, over a tram that goes ahead from the north. The example gives
     this pair times, as K3 and T1, but deleting both brings no warning.
   - A tram turns right from the north, over a crossing of the west arm.
2. **A vehicle's signal can skip red.** K1, K2 and K3 are cars that go ahead from the north, south
   and west, with equal demands, and K3 has 5 s each way with the others. With A: K1 K2, B: K2,
   C: K1 K2 and D: K3 at 60 s, K1 has amber 12–15 and then red and amber 15–17. Should it stay green?
3. **A movement that's dropped far from the stages still goes into one.** In the example, drag F4
   from the list of all movements, and let go over the chart, below stage C. It joins C. Should that
   call the drag off, as Escape does?

### What was tried

All in Chromium, on the released build. Nothing else was found.

- 400 random junctions of up to 8 stages. The offered order matched a search of every order, and
  what's said beside it matched using it. The plot, the suggested cycle, the marks of clearing times
  and the player's map matched the charts. For 50, the page was also the same as a freshly opened one.
- 1,100 random steps of typing, moving, pasting, Undo and Redo in the matrix, by real key events,
  against a model. These left out pasting or Redo partway through an entry, which were tried singly.
- Killing the browser just after a change, full and blocked storage, and a tab that was frozen or
  brought back by Back after another tab's change.
- Dragging by keyboard and across rows of stages, touch, Ctrl+Z on a German keyboard, sorting the
  tables, and long labels.
- A4 PDFs in dark mode, of the largest junction, and partway through an entry.
