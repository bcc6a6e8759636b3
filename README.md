# Junction Signal Stages

This page helps an engineer draft the signal plan of a junction. You enter its car, tram, bicycle
and walking movements, and put them into stages, which are groups that get green together. The page
shows the clashes, the time lost between stages, a timing chart and the spare capacity. It runs in
the browser, with no server.

A draft is a first proposal. It isn't checked against the RVS guidelines, and it can't be safer than
the clearing times that you enter. The page is written in Stet, whose pages are experimental, and it
has been tried only in Chromium.

## Drafting a first cycle

Run `stet run --watch`, which needs Node 22.15 or later, and go to http://127.0.0.1:8080. The page
opens with an invented junction, called the example. These steps draft a small one of your own,
where people cross a one-way street.

1. Press **New**, and choose **Empty junction**.
2. On **1 · Movements**, press **Add a movement**, enter a demand of 900, and save. That's the car
   movement K1. Add another, choose the mode **Walking**, enter a demand of 500, and save. That's
   the crossing F1. Leave the other fields as they are.
3. On **2 · Clearing times**, enter 5 in K1's row under F1, and 10 in F1's row under K1. A clearing
   time is the seconds from the end of the row's green to the start of the column's.
4. On **3 · Stages and cycle**, press **Add a stage** twice. Drag K1 into stage A and F1 into stage
   B, or tick them in each stage's menu. Leave the cycle length at 90 s.

The chart now shows stage A for 60 s, a changeover of 5 s, stage B for 15 s, and a changeover of
10 s back to A. The page gives these figures:

| Movement | Green from–to | Green, s | Demand/h | Capacity/h | Spare/h | Load |
|-|-|-|-|-|-|-|
| K1 | 0–60 | 60 | 900 | 1200 | 300 | 75% |
| F1 | 65–80 | 15 | 500 | 666 | 166 | 75% |

Beside them, the page plots the highest load against the cycle length, and suggests a cycle of 61 s.
You can play the cycle on the map, or pick a label in the chart to see each of its clearing times
beside the time that's given. With more stages, you can drag them into another order.

## What is proved, and what is only tested

The proofs hold for every junction, and they count every second of green, wherever it lies in the
cycle. They have three limits:

- They cover the numbers that the page works out. How it draws and words them is only tested.
- No proof finds a conflict that you left out of the clearing times.
- Planning is proved to end, but it could still stop with an error, as on an overflow. That would
  give no answer, and never a wrong one. Only tests show that it doesn't happen.

### These rules are proved

- **There's no draft while conflicting movements share a stage.** Nor is there one while a conflict
  has a time in only one direction, or a stage is empty, or there's no stage. A fault is flagged in
  red in just those cases.
- **Every clearing time is honored in its own direction.** After any second of a movement's green,
  no conflicting movement has green until that time has passed. That includes stages that aren't
  neighbors, and the way from the last stage back to the first.
- **Stage and changeover seconds add up exactly to the cycle** that was asked for.
- Two movements that share no stage are never green together, even if they have no clearing time.
- Once a movement turns green, it stays green for at least its minimum, even over the cycle's end.
- Every clash in a stage is found, and so is every movement that has no stage.
- A row of the chart fills the cycle, and is green in just the seconds that these rules speak of.
  Its from–to times and its total are just those seconds. A mark of a clearing time has the matrix's
  time, and the seconds until the other movement next turns green.
- Capacity, spare capacity, load and the highest load come from the chart's green seconds, and
  rounding never hides an overload.
- Setting a clearing time changes that pair in that direction, and nothing else. Each other edit of
  a movement or a stage changes only what it names, though a removed movement takes its times and
  its places with it.

### The detailed rules are proved in part

- **[Typing](#typing-a-time).** It's proved which times in plain digits are taken, and as what, and
  that one with a comma or a point is refused. Spaces, invisible marks and other keyboards' digits
  are only tested. So are the messages, what the matrix then shows, and every number in a movement's
  form.
- **[Pasting](#pasting-a-block).** It's proved which blocks are taken, and what each one changes.
  Cutting the copied text into cells is only tested, including the empty lines at its end. So is
  which entry a refusal names, and that a block is saved and shown as it was read.
- **[The cycle](#stages-and-the-cycle).** The rules for a stage, a changeover, a cycle that's too
  short and the lowest highest load are proved. How spare green is shared beyond that is only
  tested. That a fresh split lowers the highest load is checked on every call.
- **[The chart](#the-chart-and-its-figures).** It's proved when a signal flashes and shows amber,
  that the list's early starts are exactly those in the chart, and that the suggested cycle is the
  right point of the plot. It's only tested that the plot and the list have the drafts' own figures.
- **[The offered order](#the-offered-order).** Which order is offered is proved. What's said beside
  it is only tested.
- **[Head starts](#head-starts).** It's proved that each green gets as much of its head start as
  there's room for, that it begins after the stage before it does, and that every cut is found.
- **[Stretches](#stretching-greens).** It's proved that each is as long as its five rules allow, and
  no longer, and that switching them on can't raise the highest load or lose the chart. Rule 5 is
  also proved of the chart's seconds. Telling which crossings a vehicle turns over is only tested.

### The rest is only tested

Tests alone cover the warnings of paths that meet and of times shorter than amber, and all that the
page draws and does. That means the chart, the tables, the maps, the form, dragging, Undo, saving
and files. A junction's own rules are checked each time that one is read from a file or the browser.

One test reads four charts off the page, and holds them against the rules. Others press Edit and
Remove by mouse and by touch, and look for text that's cut off in a printout. A script reads the
chart's pixels under Chromium's emulation of forced colors.

A printout's page breaks have only been looked at, and killing the browser has only been tried by
hand. Windows' own high-contrast themes haven't been tried.

## The rules in detail

### Movements

- A junction has up to 4 arms, 32 movements and 8 stages.
- A movement has a route, a demand, a flow and a minimum green. The flow and the minimum green that
  a new one starts with are only rough guides.
- The form names each number that it refuses, with its range. An English browser takes a demand of
  "1,200" as 1200.
- Each movement's Edit and Remove are wholly in sight in any window from 320 px wide, and each does
  only its own job.

### Conflicts and warnings

- Two movements conflict if they have a clearing time, even of 0. A missing reverse time is never
  guessed, whether as 0 or as the same both ways.
- Paths that meet with no clearing time get a warning, which doesn't hold back the chart. A left
  turn meets traffic that goes ahead from the opposite arm if either is a tram, even in a lane that
  also goes other ways.
- **Other traffic that can give way isn't warned of,** whether it comes from the same arm or the
  opposite one, or turns over a crossing. It can share a stage under "No clashes".
- A vehicle's clearing time gets a warning if it's shorter than amber.
- An unserved crossing is flagged, but doesn't hold back the chart. Its row is red throughout.

### Typing a time

- A clearing time has to be blank or 0 to 60 whole seconds, and the cycle length 20 to 180. Nothing
  is rounded, so an entry with a comma or a point is always refused.
- Either is taken or refused as soon as you end the entry. You end it by Enter, Tab, a click
  elsewhere, printing or, in the matrix, a key that moves between cells. The matrix then shows
  exactly the clearing times that the chart honors.
- After a refusal, the field shows the time that's in force again, and the junction and Undo are as
  they were. A message names the field, quotes the entry and says why. It stays until it's
  dismissed.

### Pasting a block

- You can paste clearing times from a spreadsheet. A lone value, with no tab or line break, counts
  as typing.
- A block is taken just if it fits the matrix, and each entry off the diagonal could have been
  typed. Each entry then replaces the time in its cell, so a blank one clears it, and nothing else
  changes. Whatever was half typed or deleted there is dropped.
- Otherwise nothing is pasted. The entries are read row by row, and the first that's refused gets
  the message that it would if it were typed. A block that runs past the matrix's edge gets a
  message too, which also stays.
- If a block has a tab in it, wholly empty lines at its end are ignored, also in judging whether it
  fits. A line of just tabs is a row of blanks.
- **In a single column, an empty line can't be told from a blank cell,** so it clears its time even
  at the end.

### Stages and the cycle

- A movement that's dropped below a stage may still join it, even from over the chart. Escape calls
  a drag off.
- Times are in whole seconds, and second 0 is always the start of the first stage. A stage lasts at
  least 5 s, and its movements are green throughout it.
- A changeover is always exactly the longest clearing time between its two stages. A movement that's
  in both stays green through it. If a clearing time passes over a stage, that stage is held for
  long enough to cover it.
- A cycle is refused as too short only if no split of it into stages keeps the rules. The page then
  names the shortest length that does, and offers it if it's in range. That's for the stages in
  their present order, with the seconds that their greens gain outside them.
- Seconds beyond a stage's first 5 go one at a time to the minimums, and then to the stage with the
  most heavily loaded movement. Any second that the minimums can do without is taken back before the
  rest are shared. The cycle is then split afresh only if that lowers the highest load. So however
  many greens a movement has, a draft is never worse than handing out seconds one at a time.
- **Where no movement has more than one green in a cycle, no other split of that cycle has a lower
  highest load.** That's in whole percent, and with the same seconds gained outside the stages. With
  two or more greens there may be a better split, so an overload that's reported then might be
  avoidable.

### The chart and its figures

- A green's last 4 s flash, and a clearing time starts after those. Vehicles get 3 s of amber, and
  2 s of red with amber. Trams are drawn with the same aspects as cars.
- **Red can be very short.** Between two close greens, a vehicle's signal may show no red, and a
  crossing's just 1 s.
- Capacity is flow × green ÷ cycle, and up to 85% of it counts as comfortable. It doesn't allow for
  turning traffic that gives way, so lower such a movement's flow.
- The highest load leaves out movements that have no stage. While there's such a movement, the line
  under "Spare capacity" names it as unserved, whatever its demand, and never says that all demand
  is met.
- The plot has the highest load of each cycle length's own draft. The suggested cycle is the
  shortest that's comfortable, or else the one with the lowest load.
- With a high-contrast theme, light or dark, the chart, its legend and the load bars keep the
  signals' colors and shapes, in shades that stand out from it. All else in the chart takes the
  theme's colors.

### The offered order

- Unless something is flagged in red, the page offers the order of stages that loses least time in
  changeovers, if that's less than the present order loses. Using it changes nothing but the order.
- The offer goes by changeovers alone, so it may need a longer cycle or raise a load. It takes no
  account of which head starts it would cut short.
- Beside the offer is the highest load that using it gives at the present cycle, or else the cycle
  length that it needs. That's a warning if it would raise the highest load or lose the chart.

### Green outside a stage

A stage's greens start and end together, unless they have head starts or stretches. These rules are
for both kinds.

- Their seconds are green like any others. They count towards a minimum green, capacity and load,
  and so in the split, the shortest cycle, the plot and what's said beside an offered order.
- Both are part of the junction, so they're saved, downloaded, opened and undone with it. The
  example has neither, and nor does a file or a saved junction from before the page had them.
- While the switch is on or a crossing has a head start, a list under the chart says which movements
  end later or start earlier in each changeover, and by how many seconds. It's printed too.
- **A crossing may start while traffic that turns over it is still green** from the stage before, if
  the two share some stage and have no clearing time.
- Where two movements share no stage and have no clearing time, one may turn green during the
  other's amber.

#### Head starts

- A crossing has a head start of 0 to 10 whole seconds, which you enter in its form. It's 0 for a
  new one. Other modes have none, so a crossing that's saved as another mode loses it.
- Each of a crossing's greens starts that many seconds before its stage, even the first stage, and
  ends as it otherwise would. A crossing that's in every stage is always green.
- **It's cut short where the changeover has no room for it.** Each movement of the stage before
  keeps its clearing time to the crossing, or 0 s if they have none and share no stage. Nothing else
  cuts a head start. A warning names the crossing, the stage and the seconds that it gets there, and
  the chart and the list show just those.
- **A changeover never grows for a head start,** so the head start may be cut to nothing. In the
  example, F1 can have at most 2 s.
- If a clearing time to the crossing passes over a stage, that stage is held for long enough to
  cover the head start too.
- If all of the stage before can be green with the crossing, a head start may be longer than the
  changeover, and begin during that stage. The stage is then held so that it starts at least 1 s
  before the crossing does, which keeps two greens of one crossing from running together.

#### Stretching greens

**Stretch greens into changeovers** is a switch on the third screen, which starts off. When it's on,
stages and changeovers keep their rules. Head starts are given first, and no green ends so late that
it takes one away. Then greens are stretched by five rules:

1. First, every green that ends with a stage goes on as long as it can, at most to the end of the
   changeover after it.
2. Then every green that starts with a stage begins as early as it still can, at most from the start
   of the changeover before it. That includes the one from the last stage to the first. So a
   crossing may start earlier than its head start alone would have it.
3. A green stretches only as far as would honor its clearing times if every stage lasted just 5 s,
   and otherwise not at all. So stretches don't depend on the cycle or the demand. A green's end is
   judged by the times from it, and its start by the times to it.
4. Two movements that share no stage, and have no clearing time, are stretched as though it were
   0 s. They still don't count as conflicting.
5. If a car, tram or bicycle movement starts with the same stage as a crossing that it turns over,
   it starts no earlier than that crossing. It starts before that stage only if the crossing has had
   its whole head start by then. It turns over a crossing if it can leave by a left or right turn
   into that arm, and the crossing spans the whole road or the way out.

With the switch on or off, **a vehicle doesn't wait for a head start that was cut.** It starts with
its stage, so the two may turn green in the same second. **Stretches don't allow for other traffic
that gives way,** so a left turn may start before the oncoming traffic of its stage.

Switching stretches on never raises the highest load or loses the chart, however many greens a
movement has. The split that the cycle would have with the switch off is used if that has a lower
highest load still, once its greens are stretched.

### Saving, files and Undo

- The junction is saved in the browser as you work, and outlasts a crash of the browser.
  **Download** and **Open** keep it as a file, and **Print** prints the screen that you're on.
- A file or a saved junction is refused if a number is out of range, two stages have one letter, it
  names a movement that it lacks, or anything but a crossing has a head start.
- A file is also refused if two movements have one label, as the form compares them. Such a junction
  that the browser had already saved still comes back.
- **Undo** takes back a change, and so does Ctrl+Z, even in a field. If you're partway through an
  entry, Ctrl+Z calls that off first.
- Every tab shows the same junction, and a change in one clears Undo in the others. A movement's
  form can't be saved if another tab has changed that movement since the form was opened.

## The code

    stet prove      # proves the claims
    stet test       # runs the tests, and with --scripts the one in test/, which needs Python 3
    stet release    # writes the site to site/dist

The code is in site/src. Its folder rules/ has no vars or views, and each proofs/ folder there has
longer lemmas. Start with [draft.stet](site/src/rules/draft.stet), which says what a draft must
keep, and [guarantees.stet](site/src/rules/guarantees.stet), which has the main theorems.

| Where | What's there |
|-|-|
| rules/junction, movement, example | What the engineer enters, and the edits to it |
| rules/typing, pasting | Reading a typed time or a pasted block |
| rules/faults, warnings, paths, findings | What's flagged, whose paths meet, and the wording |
| rules/changeovers, timeline | Changeovers, and laying stages round a cycle |
| rules/extra_green, head_starts, stretches | Green outside a stage, with the helpers seconds and separation |
| rules/search/planning | The search for a split, and for each point of the plot |
| rules/search/minimums, sharing, shortening, raising | The parts of that search |
| rules/green_time, capacity | A movement's total green, its capacity and its load |
| rules/ordering | The offered order |
| rules/aspects, geometry | What each signal shows, and the map's shapes |
| workspace | The open junction, its saving and its history |
| app, navigation, views/ | The screens. Each view's styles are beside it, and shared ones are in site/style.css |

A file's tests are beside it, in a .tests file of the same name. The matrix has two,
matrix_typing.tests and matrix_pasting.tests, and tests that span several views are at the top of
site/src. They share helpers from pages.tests, rules/helpers.tests and rules/random_junctions.tests.
The slow models are in rules/extra_green.tests and rules/search/best_split.tests.

The page uses Stet's look, icons, data_table, sortable, undo, uploads, dialog, toasts, tabs, menus,
tooltips and shortcuts. It leaves these parts:

- **data_table's grid** edits only fields that a row's type declares, and the matrix has a column for
  each movement. So the matrix is a plain data_table with a field in each cell, and uses the grid's
  rules for keys and for the clipboard.
- **MultiSelect** could pick a stage's movements, but its chips can't be dragged between stages.
- **panes** and **zoomable** aren't needed, since the chart and the maps fit the page's width.
