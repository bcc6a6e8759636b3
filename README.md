# Junction Signal Stages

A page for drafting the signal plan of a junction. You put its car, tram, bicycle and walking
movements into stages, and it shows the clashes, the time lost between stages, a timing chart and
the spare capacity. It runs in the browser, with no server.

It's written in Stet, whose pages are experimental, and has been tried only in Chromium. A draft is
a first proposal: it isn't checked against the RVS guidelines, and can't be safer than the clearing
times that you enter.

    stet run --watch    # serves it at http://127.0.0.1:8080, and needs Node 22.15 or later
    stet prove          # proves the claims
    stet test           # runs the tests, and with --scripts the one in test/, which needs Python 3
    stet release        # writes the site to site/dist

## Using it

It opens with an invented junction. **New** starts an empty one.

1. **Movements.** Enter each one's route, demand, flow and minimum green, and a crossing's head
   start. The form names each number that it refuses, with its range. Each movement's Edit and
   Remove are wholly in sight in any window from 320 px wide.
2. **Clearing times.** Fill in the seconds from the end of a row's green to the start of a column's,
   or paste them from a spreadsheet. Two movements conflict if they have a time, even of 0.
3. **Stages and cycle.** Drag movements into stages, or tick them in a stage's menu, and drag the
   stages into order. Then choose a cycle length. You can play the cycle on the map, and pick a
   label in the chart to see each of its clearing times beside the time that's given.

Unless something is flagged in red, the page offers the order of stages that loses least time.
Beside the offer is that order's highest load at the present cycle, or else the cycle length that it
needs. That's a warning if it would raise the highest load or lose the chart.

A clearing time has to be blank or 0 to 60 whole seconds, and the cycle length 20 to 180. Nothing is
rounded. Either is taken or refused as soon as you end the entry, by Enter, Tab, a click elsewhere,
printing or, in the matrix, a key that moves between cells. After a refusal, the field shows the
time that's in force again, and the junction and Undo are as they were. A message names the field,
quotes the entry and says why, and it stays until you dismiss it. A pasted block's times are read
in the same way, row by row. The first that's refused gets such a message, and nothing is pasted. A
block that runs past the matrix's edge is refused too, with a message that stays.

A block that's taken replaces the time in every cell that it covers, and drops whatever was half
typed or deleted there. A lone value, with no tab or line break, counts as typing. If a block has
a tab in it, wholly empty lines at its end are ignored, also in judging whether it fits. A line of
just tabs is a row of blanks. **In a single column, an empty line can't be told from a blank cell,**
so it clears its time even at the end.

The junction is saved in the browser as you work, and outlasts a crash of the browser. **Download**
and **Open** keep it as a file, and **Print** prints the screen that you're on.

**Undo** takes back a change, and so does Ctrl+Z, even in a field. If you're partway through an
entry, Ctrl+Z calls that off first.

With a **high-contrast theme**, light or dark, the chart and the load bars keep the signals' colors
and shapes, in shades that stand out from it. All else in the chart takes the theme's colors.

Every tab shows the same junction, and a change in one clears Undo in the others. A movement's form
can't be saved if another tab has changed that movement since the form was opened.

## Stretching greens

**Stretch greens into changeovers** is a switch on the third screen. It's part of the junction, so
it's saved, downloaded, opened and undone with it. It starts off, also for the example, older files
and what the browser had already saved. While it's off, a stage's greens start and end together,
apart from [head starts](#head-starts).

When it's on, stages and changeovers keep their rules. But in whole seconds:

1. First, every green that ends with a stage goes on as long as it can, at most to the end of the
   changeover after it.
2. Then every green that starts with a stage begins as early as it still can, at most from the start
   of the changeover before it. That includes the one from the last stage to the first.
3. A green stretches only as far as would honor its clearing times if every stage lasted just 5 s,
   and otherwise not at all. So stretches don't depend on the cycle or the demand. A green's end is
   judged by the times from it, and its start by the times to it.
4. Two movements that share no stage are never green together. If they have no clearing time,
   they're stretched as though it were 0 s. They still don't count as conflicting.
5. If a car, tram or bicycle movement starts with the same stage as a crossing that it turns over,
   it starts no earlier than that crossing. It turns over a crossing if it can leave by a left or
   right turn into that arm, and the crossing spans the whole road or the way out.

**Other traffic that gives way isn't allowed for.** A left turn may start before the oncoming traffic
of its stage. A crossing may also start while traffic that turns over it is still green from the
stage before, if the two share some stage and have no clearing time. And where two movements are
kept apart only by rule 4, one may turn green during the other's amber.

Stretched seconds are green like any others. They count towards a minimum green, capacity and load,
and so in the split, the shortest cycle, the plot and what's said beside an offered order. Switching
it on never raises the highest load, or loses the chart. The offered order is still the one that
loses least in changeovers, and second 0 is still the start of the first stage.

While it's on, or a crossing has a head start, a list under the chart says which movements end later
or start earlier in each changeover, and by how many seconds. It's printed too.

## Head starts

A crossing has a **head start** of 0 to 10 whole seconds, which is saved, downloaded, opened and
undone with it. It's 0 for a new crossing, the example, older files and what the browser had already
saved. Other modes have none: a crossing that's saved as another mode loses it, and a file that
gives one to another mode is refused.

- Each of a crossing's greens starts that many seconds before its stage, even the first stage, and
  ends as before. A crossing that's in every stage is always green.
- **It's cut short where the changeover has no room for it.** Each movement of the stage before
  keeps its clearing time to the crossing, or 0 s if they have none and share no stage. Nothing else
  cuts a head start. A warning names the crossing, the stage and the seconds that it gets there, and
  the chart and the list show just those.
- **A changeover never grows for a head start,** so the head start may be cut to nothing. In the
  example, F1 can have at most 2 s.
- If a clearing time to the crossing passes over a stage, that stage is held for long enough to
  cover the head start too.
- If all of the stage before can be green with the crossing, a head start may be longer than the
  changeover, and begin during that stage. The stage is then held so that it starts at least 1 s
  before the crossing does, which keeps two greens of one crossing from running together.
- With greens stretched, head starts come before rule 1, so no green ends so late that it takes one
  away. The crossing starts earlier still if rule 2 lets it. Under rule 5, traffic that turns over
  it starts at least the head start after it, or with its stage if the head start was cut short.

These seconds are green like any others, wherever stretched seconds count or are shown. They have
the same limits too: a crossing may start while traffic is still turning from the stage before, or
during the amber of a movement that has no clearing time to it. The offered order takes no account
of which head starts it would cut short.

## The rules that it keeps

### Proved

These hold for every junction, with the switch on or off. Stretches and head starts count as green
in all of them. The main claims are in [draft.stet](site/src/rules/draft.stet).

The proofs have two limits. They cover the numbers that the page works out, and how it draws and
words them is only tested. And two movements conflict only if you gave them a clearing time, so no
proof finds a conflict that you left out.

**Safety**

- **There's no draft while conflicting movements share a stage.** Nor is there one while a conflict
  has a time in only one direction, or a stage is empty, or there's no stage. A fault is flagged in
  just those cases.
- **Every clearing time is honored in its own direction.** After any second of a movement's green,
  no conflicting movement has green until that time has passed. That includes stages that aren't
  neighbors, and the way from the last stage back to the first.
- **Two movements that share no stage are never green together,** even with no clearing time.
- Once a movement turns green, it stays green for at least its minimum, even over the cycle's end.
- Every clash in a stage is found, and so is every movement that has no stage.

**The cycle**

- **Stage and changeover seconds add up exactly to the cycle** that was asked for.
- A stage lasts at least 5 s, and its movements are green throughout it. A changeover is exactly the
  longest clearing time between its two stages.
- A cycle is called too short only if no split of it into stages keeps these rules. The length
  that's named instead is the shortest that does. That's for the stages in their present order, with
  their stretches and head starts.
- **Where no movement has more than one green in a cycle, no other split of that cycle has a lower
  highest load,** in whole percent and with the same stretches. With two or more greens there may be
  a better split, so an overload that's reported then might be avoidable.
- An offered order changes nothing but the order, and loses less time in changeovers. No order loses
  less than it does, or than the present one if none is offered. It may still need a longer cycle,
  raise a load or cut a head start short.

**Head starts and stretches**

- **Each of a crossing's greens gets as much of its head start as there's room for, which may be
  none.** The movements of the stage before keep their clearing times to it. One that shares no
  stage with it has to end first, even with no clearing time. Every head start that's cut is found.
- A head start begins at least 1 s after the stage before it does.
- Each stretch is as long as the five rules under "Stretching greens" allow once head starts are
  given, and no longer. With the switch off, nothing is stretched but head starts.
- If a vehicle starts with the same stage as a crossing that it turns over, it never starts before
  that stage unless the crossing has had its whole head start. **It doesn't wait for a head start
  that was cut,** so the two may turn green in the same second. Telling which crossings a vehicle
  turns over is only tested.
- **Switching stretches on never raises the highest load, or loses the chart,** however many greens
  a movement has.

**The chart and its figures**

- A row fills the cycle, and is green in just the seconds that the rules above speak of. It flashes
  and shows amber as the decisions below say.
- A row's from–to times and its total are just those seconds. A mark of a clearing time has the
  matrix's time, and the seconds until the other movement next turns green.
- The early starts that are worked out for the list are exactly those in the chart.
- Capacity, spare capacity, load and the highest load come from the chart's green seconds, and
  rounding never hides an overload. The highest load leaves out movements that have no stage.

**Entries and edits**

- Setting a clearing time changes that pair in that direction, and nothing else. Each other edit of
  a movement or a stage changes only what it names, though a removed movement takes its times and
  its places with it.
- A clearing time or cycle length in plain digits is taken as just that number if it's in range, and
  refused if it isn't. One with a comma or a point is always refused. Spaces, invisible marks and
  other keyboards' digits are only tested. **So is every number in a movement's form,** including
  the head start. There an English browser takes a demand of "1,200" as 1200.
- A pasted block is taken just if it fits the matrix, and each entry off the diagonal could have
  been typed. Each entry then replaces the time in its cell, so a blank one clears it, and nothing
  else changes. Cutting the copied text into cells is only tested, including the empty lines at its
  end, and so is which entry a refusal names.

Planning is proved to end. It could still stop with an error, as on an overflow, which would give no
answer and never a wrong one. Only tests show that this doesn't happen.

### Checked at run time

A file that's opened, and the junction that the browser had saved, are checked as they're read. One
is refused if a number is out of range, two stages have one letter, it names a movement that it
lacks, or anything but a crossing has a head start. A file is also refused if two movements have one
label, as the form compares them. Such a junction that the browser had already saved still comes
back.

Each time that a cycle is split afresh, the new split is kept only if its highest load is lower. So
however many greens a movement has, a draft is never worse than handing out seconds one at a time.

### Only tested

- How spare green is shared, beyond the highest load.
- That the plot of load against cycle length has each cycle's own draft. That the suggested cycle is
  the right point of that plot is proved.
- That the list of stretches has the draft's own, and that the switch and head starts are saved and
  undone.
- That what's said beside an offered order is what using it gives, and when that's a warning.
- That once an entry is ended, the matrix shows exactly the clearing times that the chart honors,
  and that a refusal has its message.
- That a pasted block is saved and shown as it was read, even partway through an entry.
- That Edit and Remove are in sight and do only their own jobs, by mouse and by touch.
- That the chart, its legend and the load bars show in a high-contrast theme. A script reads their
  pixels under Chromium's emulation of forced colors. Windows' own themes haven't been tried.
- The warnings of paths that meet with no clearing time, and of times shorter than amber.
- That the junction is saved in the storage that outlasts a crash. Killing the browser has only been
  tried by hand.
- All that the page draws and does: the chart, the tables, the maps, the form, dragging, Undo and
  files. One test reads four charts off the page, and holds them against the rules. Another looks
  for text that's cut off in a printout, whose page breaks have only been looked at.

## Decisions where the brief is silent

- An unserved crossing is flagged, but doesn't hold back the chart. Its row is red throughout.
  While any movement has no stage, the line under "Spare capacity" names it as unserved, whatever
  its demand, and never says that all demand is met.
- Paths that meet with no clearing time get a warning, which doesn't hold back the chart. A left
  turn meets traffic that goes ahead from the opposite arm if either is a tram, even in a lane that
  also goes other ways. **Other traffic that can give way isn't warned of:** from the same arm or
  the opposite one, or turning over a crossing. It can share a stage under "No clashes".
- A missing reverse time is never guessed, whether as 0 or as the same both ways.
- A changeover is the longest clearing time between its two stages, whatever the stretches and head
  starts. A movement that's in both stays green through it. If a clearing time passes over a stage,
  that stage is held for long enough to cover it.
- Each stage lasts at least 5 s. Further seconds go one at a time to the minimums, and then to the
  stage with the most heavily loaded movement. Any second that the minimums can do without is taken
  back before the rest are shared. The cycle is then split afresh only if that lowers the highest
  load. With the switch on, the split that it would have with the switch off is used if that has a
  lower highest load still, once its greens are stretched.
- A cycle that's too short is refused, with an offer to lengthen it.
- Capacity is flow × green ÷ cycle, and up to 85% of it counts as comfortable. It doesn't allow for
  turning traffic that gives way, so lower such a movement's flow. The flows and minimum greens that
  a new movement starts with are only rough guides.
- A green's last 4 s flash, and a clearing time starts after those. Vehicles get 3 s of amber and
  2 s of red with amber. Trams are drawn with the same aspects as cars.
- **Red can be very short.** Between two close greens, a vehicle's signal may show no red, and a
  crossing's just 1 s.
- A movement that's dropped below a stage may still join it, even from over the chart. Escape calls
  a drag off.
- A junction has up to 4 arms, 32 movements and 8 stages. Times are in whole seconds: up to 60 for
  clearing, and 20 to 180 for the cycle.

## The code

site/src/rules/ has the rules, with no vars or views, and its proofs/ has their longer lemmas.
site/src/workspace.stet has the open junction and its history, and site/src/views/ draws it.

The page uses Stet's look, icons, data_table, sortable, undo, uploads, dialog, toasts, tabs, menus,
tooltips and shortcuts. It leaves these parts:

- **data_table's grid** edits only fields that a row's type declares, and the matrix has a column for
  each movement. So the matrix is a plain data_table with a field in each cell, and uses the grid's
  rules for keys and for the clipboard.
- **MultiSelect** could pick a stage's movements, but its chips can't be dragged between stages.
- **panes** and **zoomable** aren't needed, since the chart and the maps fit the page's width.
