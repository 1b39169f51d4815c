# The Shadow Parade

A town files past a lamp, poorest first, with shadows as tall as their incomes. If the parade took
an hour, when would the average person arrive? In Millbrook it's at 51:27, and the last few darken
the clouds.

This is a web page for an economics class. A teacher enters a town, and students drag a flat tax or
an equal dividend to see its parade change. It's written in Stet, whose pages are experimental, and
it has only been tried in Chromium.

## Run it

You need Stet, and Node 22.15 or later. The tests need Chromium too.

    stet run --watch    # serves the page, and prints its address
    stet test           # runs the tests
    stet prove          # proves the claims
    stet release        # writes the site to site/dist

The page opens on Millbrook, which is made up, like all the samples. Press **Start the parade,** or
move through it by the slider, by the four stops, or by dragging the street.

## March a town of your own

1. Press **Edit the town,** and type `Room 12` as its name.
2. Press **Paste a table,** and paste these lines. The gap before the 6 and the 4 is a tab.

```
Under $40,000	6
$100,000 and over	4
Mean income: $92,000
```

3. Press **Use this table.** There are now two rows. The second has been given a mean of $200,000,
   which brings the town's mean to $92,000.
4. Press **Line them up.** The average walker arrives at 36:00, after 6 of the 10 people.
5. Drag **Flat tax** to 50%. Everyone gets a dividend of $46,000, and the richest falls from $400,000
   to $246,000.01, leaving a pale outline at the old height. The total is still $920,000.00.
6. Press **End to end** to lay the shadows along the Lorenz curve. Click or drag on it to read who
   holds what. The gold band under it has what each fifth holds.

Room 12 is now saved in this browser, and **Copy link** shares it. You can also type the rows, paste
cells from a spreadsheet into them, or press **Invent a town.**

## The rules, and what is proved

The rules in bold must always hold. Whatever isn't marked as proved is only tested, apart from
the look of the scenery and the table's colors, which have only been checked by eye.

The proofs are about the arithmetic, and cover every town within the limits, under every tax and
dividend. They don't cover reading what's typed, pasted, saved or linked, handing the right town to
the arithmetic, or writing and painting its answers. Lining up a town, taxing it, finding the average
walker and aiming the camera are also proved to finish without crashing. The rest is proved to be
right whenever it gives an answer.

### Towns

A town has up to 50 brackets and 100,000 people, with incomes from $0 to $1 billion. Those limits are
checked whenever a town is typed, loaded or linked.

**Everyone marches, from poorest to richest. A bracket with a mean has exactly its people times that
mean,** before tax.

- A bracket's people are spread evenly over its range. If it has a mean, they're spread over the
  widest part of the range that's centered on it.
- If the highest income is blank, they all earn the lowest, and a mean can only be that sum.
- A bracket is open at the top if "and over" is ticked, or is typed or pasted as its highest income.
  It needs a mean, and a lowest income above $0. The richest fraction p of its people hold p to the
  power (lowest ÷ mean) of its income, each to within a dollar, and the page calls those incomes
  estimates. It's refused if its richest, to the nearest cent, would pass $1 billion.
- In a large crowd, some walkers slip by between frames, so that the show lasts a minute or two. All
  of them are counted.

*Proved:* A parade is in order, before the tax and after it. Each bracket has just its head count,
with incomes inside its range, and one with a mean has exactly that total. That holds for open
brackets too, and where brackets overlap.

*Only tested:* How a bracket's income is divided among its people, and so how tall an open bracket's
giants are and when it's refused.

### The tax and the dividend

**Redistribution keeps the town's total to the cent.** All the tax is paid back out, so either slider
settles the other. Each tax is rounded up to a cent, and the pot is shared equally. The leftover cents
go one each to the last walkers, since at the front they could lift someone past an equal. Whenever
rounding leaves anyone further from the mean than they began, the note under the sliders says so.

*Proved:*
- The total doesn't change, and each person gets exactly what that rule says. Nobody changes place,
  the poorest walker never loses, and the richest never gains. Everyone ends less than two cents from
  what they'd have if cents could be split.
- The tax is the chosen percent. A dividend is paid exactly if the town can afford it, and otherwise
  the town pays the most that it can. Zero on either slider changes nothing, and sharing everything
  leaves everyone within a cent of the mean.
- The counts of who gains, who loses and who ends further from the mean are right.
- A slider's thumb is at an end only if nothing, or everything, is taxed. That leaves out the
  dividend's slider in a town whose mean is a cent or less.

*Only tested:* Which percent or sum a notch stands for, and that the other slider follows.

### The average walker

**The marked average walker is the first whose income reaches the mean.** That's the exact mean, and
not a rounded one. A tax moves that walker only if everything is shared, or if rounding tips someone
across the mean, and the page explains each case. A walker's time is the share of the town that's
ahead of them, so the first arrives at 0:00.

*Proved:* There always is such a walker, and the one that's found is the first. They lead the parade
only if everyone has exactly the mean. If the tax collects everything, they're the first with a
leftover cent, or the very first if there are none.

*Only tested:* That both pictures, the slider's mark, the Average stop and the verdict all point to
that walker, by incomes after the tax, and that a march never skips them. So are the time and the
mean that are shown.

### The camera

**Giants are never shortened to fit,** and all the shadows in a picture share one scale. So the camera
pulls back as the walkers grow. Those who are still waiting cast no shadow. A sum on the ruler is left
out while the average walker's tag is in its way.

Ticking "Hold the camera" keeps the scale of that moment, so that shadows can be compared by eye.
**A held camera moves only for a shadow or an outline that wouldn't fit, and changes no income, time
or figure.**

- As such a shadow begins to show, the camera pulls back at once and just far enough, and the picture
  says so. The box stays ticked, and the held scale returns as soon as all the shadows fit it. To
  compare two towns with no pulling back, hold at the richer one's richest.
- The mean's line and the scenery go by the town on show. If that line is above the picture, its tag
  stays at the top, with an arrow.
- The hold lasts through any move, tax or change of town, and through End to end, where the box is
  hidden. In a resized window, each shadow keeps its share of the picture's room.
- Unticking the box brings back the usual camera. The hold isn't saved or put in a link.

*Proved:* The street's camera, held or not, has room for the walker at the lamp and all who have
passed it, before the tax and after it, and their heights are in proportion to their incomes. The
street keeps exactly the held scale while they all fit it, and otherwise pulls back just far enough
for the walker at the lamp.

*Only tested:* That the camera's room lies inside the picture, that the usual camera doesn't pull back
too far, which scale the box takes, how long the hold lasts, and the scale under End to end.

### The figures and the curve

**The figures describe the parade that's on show.**

- A town with no income has no shadows or curve. Its shares and its Gini coefficient are dashes.
- In an even crowd, the middle walker is the later of the two.
- A share that's nearly nothing or nearly all is written as <0.001% or >99.999%.
- End to end, a shadow is a person lying down, and a plainer one if it's small. It's a bare line if it
  has no income, if it's under 9 pixels long, or if it rises less than that in a town of 50 or more.

*Proved:* A bracket's means before and after are those of its own people, to the nearest cent.

*Only tested:* The curve, every share of income, the Gini coefficient, and who the middle walker is.

### Pasted tables

Each line has a range, a count or a percent (with %), and perhaps the bracket's mean, with tabs between
them. A percent is read exactly, to at most 16 decimal places.

- A range reads "$1 to $9", "$1–$9", "$1-$9", "$1 under $9", "Under $9", "Less than $9", "$9 and over",
  "$9 or more" or "$9+", in any letter case. It names the bracket too.
- A line whose first word is "Mean", in any letter case, gives the town's mean. It needs no tab if
  it's a single cell that ends with its only dollar sum. Otherwise, a dollar sum in its first cell
  makes it unreadable. It's passed over if it has no sum, or if a mean is typed in the dialog.
- Any other line whose first cell has no dollar sum is passed over.

**No two brackets of an accepted table overlap,** so subtotals and running totals have to be taken
out. Two overlap if each starts below the other's highest income, as two open ones always do. Sharing
just an end is fine, and a line with nobody in it overlaps nothing. Rows that are typed, pasted as
cells, saved or linked may overlap.

**A scaled table has exactly 10,000 walkers,** and each bracket is less than one from its exact share.
Counts that total 100,000 or less are kept. Larger counts, and percents, are scaled by the largest
remainders, and the later line wins a tie. A bracket with no walkers is left out, before the means and
the number of brackets are checked.

**An open bracket's missing mean is the one that brings the walkers to the town's mean,** to the
nearest cent, with halves going up. No mean is ever guessed.

A refused table changes nothing. It's refused for the first of these faults that it has:

1. A line can't be read, or has a fourth filled cell. The refusal gives its number.
2. Two ranges overlap. The refusal names the first line that overlaps an earlier one, and the first
   such earlier line.
3. It mixes counts and percents, its total is zero or too large to add up, or its percents don't total
   from 99 to 101.
4. A bracket's mean is outside its range.
5. It has over 50 brackets.
6. The town's mean that's typed isn't a sum.
7. A mean has to be worked out, but the table gives two different ones for the town, or the answer is
   below the bracket's lowest income or over $1 billion.

An accepted table replaces the rows. The editor says what it scaled, left out, passed over and worked
out, and at once points out any other fault in a row.

*Proved:* Of any two brackets that are kept, one ends at or below the other's start, and the check for
overlaps refuses a table only if two lines with people in them do overlap. Scaling any counts or
percents gives 10,000 walkers, with each bracket less than one from its share. Given the income that an
open bracket has to make up, its mean is right.

*Only tested:* Reading the lines and writing the rows, who gets the spare walkers, finding the income
to make up, the other refusals, their order, and the notes.

### The editor

- It asks before it's closed, cleared or reloaded with changes. Escape declines any question.
- A table's text counts as a change, and is kept until the editor is closed or cleared. Line them up
  takes only the rows, and doesn't ask about that text.
- A table asks before it replaces rows that have been changed, or that another table filled.
- Removing a row, or pasting cells over one, doesn't ask, and has no undo. A removed row passes the
  focus to the name of the row that takes its place, or else of the row above, or else to Add a bracket.
- The rows say "Scroll for more" while some are hidden below. On a phone they shrink, and then so do
  the words above them, to keep Cancel and Line them up in sight.

### Saved towns and links

Line them up saves a town in this browser, but an invented town isn't saved by itself. A link has the
town and not the tax. Back returns to the town before.

**Only an edit of a saved town replaces it without a question, and a pasted table never does.** Line
them up asks before it replaces any other town of the same name that differs from the new one. Once a
table has filled the rows, it asks even about the town that was opened, however the rows are changed
afterward. Declining keeps the editor as it is, and saves nothing.

**A town is listed as saved exactly when a new visit would find it.** One that storage won't take goes
on show under a notice that points to Copy link, and any earlier version stays saved. If Forget fails,
the town stays listed, and the page says so.

**A saved town that can be read is never lost because another can't.** The page lists those that it
can read, and says that something else couldn't be. If the list itself is broken, as when it's cut
short, none of its towns can be read. The next save or Forget keeps the readable towns, and copies the
damaged text to the storage key `towns.unread` (then `towns.unread.2`, and so on), which ends the
notice. If there's no room for that copy, the save or Forget fails.

**Old saved towns and links still open.** One from before brackets had means gives the same parade,
and is written the same.

*Proved:* When a table fills the rows, they stop counting as an edit of any saved town.

*Only tested:* That the question is then asked, and everything else about saving and links.

### Touch screens

**Scrolling the page never starts, stops or moves the parade, or changes the tax,** even if it starts
on the picture or on a slider. So those follow a finger once it has gone 16 pixels, more sideways than
up or down, or when it lifts. This is only tested, with emulated touches.

## The code

The code is in site/src. Each module's tests are beside it, and they share helpers.tests.

- rules/ has the plain functions and their claims. form.stet is what the editor holds, and `to_rows`
  in pasting.stet lists the steps that a table goes through.
- state/ has the vars.
- drawing/ paints the canvas. Its words go through the port in lettering.stet, so that tests can read
  them.
- views/ has the markup, the editor's questions, and swipes.stet, which tells a scroll from a drag.

The page uses Stet's look, data table, tabs, dialogs, toasts, icons and gestures. It leaves out
extra/zoomable, since the camera has to follow the giants and not the reader. It leaves out the data
table's grid, since plain fields can be tapped on a phone, and can hold a half-typed row. It has no
shortcuts or tooltips, since every control takes the keyboard and says what it does.
