# The Shadow Parade

A town files past a lamp, poorest first, with shadows as tall as their incomes. If the parade took
an hour, when would the average person arrive? In Millbrook it's at 51:27, and the last few darken
the clouds.

It's a web page for an economics class, written in Stet. Stet's pages are experimental, and this one
has only been tried in Chromium.

    stet run --watch    # serves the page, and prints its address
    stet test           # needs Node 22.15 or later, and Chromium
    stet prove
    stet release        # writes the site to site/dist

## Using it

- **Start the parade,** or move through it by the slider, by the four stops, or by dragging the street.
  A finger that scrolls the page does nothing else, even if it starts on the picture or on a slider. So
  those follow a finger once it has gone 16 pixels, more sideways than up or down, or when it lifts.
- **Hold the camera** keeps the street at the scale that it has when the box is ticked, so that the
  ruler stays put and shadows can be compared by eye. See below.
- **Drag the tax or the dividend.** All the tax is paid back out, so either one settles the other. A
  pale outline shows a shadow as it was before.
- **End to end** lays the shadows along the Lorenz curve. Click or drag on it to read who holds what.
  Under the scale of people, a gold band has what each fifth holds.
- **Edit the town** takes brackets and head counts, typed or pasted from a spreadsheet, and keeps
  them in this browser. It asks before it's closed, cleared or reloaded with changes, and before a
  town replaces a different saved one of the same name. Removing a row, or pasting over one, doesn't
  ask, and has no undo. A removed row passes the focus to the name of the row that takes its place,
  or else of the row above, or else to Add a bracket. Escape always declines a question. The rows say
  "Scroll for more" while some are hidden below. On a phone they shrink, and then so do the words
  above them, to keep Cancel and Line them up in sight.
- **Invent a town** makes one up, and doesn't save it. The samples are made up too.
- **Copy link** shares the town, though not the tax. Back returns to the town before.

A bracket's people are spread evenly over its range, and a blank highest income means that all earn
the same. If it has a **mean income,** they're spread over the widest part of the range that's
centered on the mean.

A bracket that's marked **and over** is open at the top. It needs a mean, and a lowest income above
$0. Its incomes have a Pareto tail: the richest fraction p of its people hold p to the power
(lowest ÷ mean) of its income, each to within a dollar. It's refused if the richest would pass
$1 billion. A note under the town's figures says that those incomes are estimated.

A town has up to 50 brackets and 100,000 people, with incomes from $0 to $1 billion. In a large crowd
some walkers slip by between frames, so that the show lasts a minute or two, but all of them are
counted.

### Hold the camera

- The hold lasts however the parade is moved, while the tax changes, and when another town goes on
  show. The mean's line and the scenery go by the town on show. In a resized window, each shadow keeps
  its share of the picture's room.
- If a shadow or its outline wouldn't fit, the camera pulls back just far enough, and the picture says
  so. The box stays ticked, and the held scale returns as soon as all the shadows fit it. To compare two
  towns with no pulling back, hold at the richer one's richest.
- Unticking it returns to the usual camera for the walker at the lamp.
- The box isn't shown under End to end, and the hold is still there on coming back. It isn't saved or
  put in a link.

### Paste a table

That button, in the editor, takes a published table. Each line has cells separated by tabs: a range,
a count or a percent (with %), and perhaps the bracket's mean.

- A range reads "$1 to $9", "$1–$9", "$1-$9", "$1 under $9", "Under $9", "Less than $9",
  "$9 and over", "$9 or more" or "$9+", in any letter case. It names the bracket too.
- A line whose first cell has no sum with a dollar sign is passed over. Any other line that can't be
  read, or has a fourth filled cell, refuses the table by its line number.
- Ranges can't overlap, so subtotals and running totals have to be taken out. Two overlap if each
  starts below the other's highest income, so two open ones always do. Sharing just an end is fine, and
  a line whose count or percent is zero overlaps nothing. The refusal names the first line that
  overlaps an earlier one, and the first such earlier line. Only an unreadable line is reported before
  it. Rows that are typed, pasted as cells, saved or linked may overlap.
- A table is also refused if nobody is in it, if it mixes counts and percents, or if its percents
  don't total from 99 to 101.
- Counts that total 100,000 or less are kept. Larger counts, and percents, are scaled to 10,000
  walkers by the largest remainders, and the later line wins a tie. A bracket with no walkers is left
  out.
- The town's mean is the one that's typed, or else the one on a line that starts with "Mean". If
  the open bracket lacks a mean, it gets the one that brings the walkers to the town's, to the nearest
  cent, halves up. The table is refused if that's below its lowest income. No mean is ever guessed.
- A "Mean" line needs no tab if it has just one filled cell, which ends with its only dollar sum, as
  in "Mean income: $92,000". Any other with a dollar sum in its first cell refuses the table.
- A refused table changes nothing. An accepted one replaces the rows, after a question if they've been
  changed, and the editor says what it scaled, passed over, left out and worked out.
- Once a table has filled the rows, Line them up asks before it replaces any different saved town of
  that name, even the one that's being edited, and even if the rows are then changed by hand.

## Its rules

The proofs cover every town within the limits, and every tax and dividend. The limits are checked
whenever a town is typed, loaded or linked.

The proofs are about the arithmetic. Everything around it is only tested: reading what's typed, pasted,
saved or linked, handing the right town to the arithmetic, and writing or painting its answers.

Lining up a town, taxing it, finding the average walker and aiming the camera are also proved to
finish without crashing. The rest is proved to be right whenever it gives an answer.

**Redistribution keeps the town's total to the cent.** Each tax is rounded up to a cent, and the pot
is shared equally. The leftover cents go one each to the last walkers, who paid the most. That
can cost someone just under the mean a cent. Whenever anyone ends further from the mean than they
began, the note under the sliders owns up to the rounding.
- Proved: the total doesn't change, and each person gets exactly what that rule says. Nobody changes
  place, the poorest walker never loses, and the richest never gains. Everyone ends less than two
  cents from what they'd have if cents could be split.
- Proved: the tax is the chosen percent. A dividend that the town can afford is paid exactly, and
  otherwise it pays the most that it can. Zero on either slider changes nothing, and sharing
  everything leaves everyone within a cent of the mean.
- Proved: the count of those who end further from the mean is right.
- Proved: a slider's thumb is at an end only if nothing, or everything, is taxed. That leaves out the
  dividend's slider in a town whose mean is a cent or less, where it has no notch between its ends.
- Only tested: which percent or sum a slider's notch stands for, and that the other slider follows.

**The marked average walker is the first whose income reaches the mean.** That's the exact mean, and
not a rounded one, so a leftover cent decides it when everything is shared. The sentence under the
time then says that everyone is within a cent of the mean, and that only leftover cents set the time.
- Proved: there always is such a walker, and the one that's found is the first. They lead the parade
  only if everyone has exactly the mean.
- Proved: if the tax collects everything, everyone ends within a cent of the mean, and the average
  walker is the first with a leftover cent, or the very first if there are none.
- Only tested: that the street, the curve, the slider's mark, the Average stop and the verdict all
  point to that walker, by incomes after the tax. So are the time and the mean that are shown, and
  that a march never skips that walker.

**Everyone marches, from poorest to richest.**
- Proved: a parade is always in order, before the tax and after it. In every town, each bracket has
  just its head count, with incomes inside its range, even where brackets overlap.
- Only tested: that a bracket's people are spread evenly over its range.

**A bracket with a mean has exactly its people times that mean,** before tax, with everyone inside its
range.
- Proved: that holds in every town, for open brackets too, and where brackets overlap.
- Only tested: how that total is divided among its people, and so how tall an open bracket's giants
  are. It's also only tested that an open bracket is refused when its richest would pass $1 billion.

**No two brackets of an accepted table overlap.**
- Proved: of any two brackets that are kept, one ends at or below the other's start. The check for
  overlaps refuses a table only if two lines with people in them do overlap.
- Only tested: reading the ranges and their counts, writing them into the rows, which lines the
  refusal names, and its order among the other refusals.

**A scaled table has exactly 10,000 walkers,** and each bracket is less than one from its exact share.
- Proved: scaling any counts or percents gives that.
- Only tested: which brackets get the spare walkers, which tables are refused, and the editor's notes.

**An open bracket's missing mean is the one that brings the walkers to the town's mean.**
- Proved: given the income that the bracket has to make up, its mean is right to the nearest cent,
  halves up.
- Only tested: finding that income, from the town's mean and the other brackets.

**A town that was saved or linked before brackets had means gives the same parade as it did.** It's
written the same, too. This is only tested.

**Giants are never shortened to fit,** even while the camera is held. All the shadows in a picture
share one scale.
- Proved: the street's camera, held or not, has room for the walker at the lamp and all who have
  passed it, both before the tax and after it. Their heights are in proportion to their incomes.
- Only tested: that the camera's room lies inside the picture, that the usual camera doesn't pull back
  too far, and that those who are still waiting cast no shadow. So is the scale under End to end.

**A held camera moves only for a shadow or an outline that wouldn't fit.**
- Proved: in any town, the street keeps exactly the held scale while all its shadows and outlines fit.
  When one doesn't, the camera pulls back just far enough for the walker at the lamp.
- Only tested: that ticking the box takes the scale of that moment, and how long the hold lasts.

**Holding the camera changes no income, time or figure.** With the box unticked, the street is drawn
just as it was before the box was added. This is only tested.

**Scrolling the page never starts, stops or moves the parade,** or changes the tax. This is only
tested, with emulated touches.

**The figures describe the parade that's on show.** A town with no income has no shadows, curve or
shares. Its shares and its Gini coefficient are dashes, and its average walker is the first, at 0:00.
- Proved: the counts of who gains and who loses are right. In the table, a bracket's means before and
  after are those of its own people, to the nearest cent.
- Only tested: the curve, every share of income, the Gini coefficient, and who the middle walker is.

**A town is listed as saved exactly when a new visit would find it.** One that storage won't take
goes on show without that label, under a notice that points to Copy link, and any earlier version
stays saved. If Forget fails, the town stays listed, and the page says so. This is only tested.

**A pasted table never replaces a saved town without asking.** Declining keeps the editor as it is,
and saves nothing. This is only tested.

**A saved town that can be read is never lost because another can't.** The page lists those that it
can read, and says that something else couldn't be. But if the saved list itself is broken, as when
it's cut short, none of its towns can be read. The next save or Forget keeps the readable towns, and
copies the damaged text to the storage key `towns.unread` (then `towns.unread.2`, and so on), which
ends the notice. If there's no room for that copy, the save or Forget fails. This is only tested.

The controls, the editor's questions and layout, and how sums are written, are only tested. So are the
figures and tags on the canvas: what they say, where they stand, and that they don't overlap. The
look of the scenery, and the table's colors, have only been checked by eye.

## Choices that the brief left open

- Leftover cents go to the back of the line because at the front they could lift someone past an
  equal, and reshuffle the parade.
- A flat tax and an equal dividend don't move the average walker, unless the tax is 100% or rounding
  tips someone across the mean. At 100%, it's the first walker with a leftover cent, or the very
  first if there are none. The page explains each case as it comes up.
- A walker's time is the share of the town that's ahead of them, so the first arrives at 0:00. In an
  even crowd, the middle walker is the later of the two.
- End to end, a shadow is a person lying down, in a plainer outline if it's small. It's a bare line
  if it has no income, if it's under 9 pixels long, or if it rises less than that in a town of 50
  or more.
- "and over" is a checkbox, and can also be typed or pasted as the highest income. With a blank
  highest income, a mean can only be the lowest. A tail's richest is rounded to a cent before it's
  compared with $1 billion.
- A table is also refused if over 50 of its brackets have walkers, if one of those has a mean outside
  its range, or if the mean that's worked out is over $1 billion. Any other fault in a row is pointed
  out once the rows are filled. A percent is read exactly, to at most 16 decimal places.
- "Mean" has to be a whole word, in any letter case. Its line is passed over if it has no sum, or if a
  mean is typed. If the table gives two different means for the town, and one is needed, it's refused.
  An open bracket that's left out doesn't count as lacking a mean.
- A table's text is kept until the editor is closed or cleared, and counts as a change to ask about.
  Line them up takes only the rows, and doesn't ask about that text. Rows that a table filled count
  as changed.
- A held camera pulls back at once, as a shadow that wouldn't fit begins to show, and not gradually as
  the usual one does. So the held scale lasts for as long as it can.
- A held camera doesn't pull back for the mean's line. If that's above the picture, its tag stays at
  the top, with an arrow.
- A share that's nearly nothing or nearly all is written as <0.001% or >99.999%.
- A sum on the street's ruler is left out while the average walker's tag is in its way.

## The code

In site/src, rules/ has the plain functions and their claims, state/ has the vars, drawing/ paints
the canvas, and views/ has the markup. The canvas's words go through the port in
drawing/lettering.stet, so that tests can read them.

It uses Stet's look, data table, tabs, dialogs, toasts, icons and gestures. It leaves out these:
- extra/zoomable, since the camera has to follow the giants and not the reader.
- The data table's grid, since plain fields can be tapped on a phone, and can hold a half-typed row.
- Shortcuts and tooltips, since every control takes the keyboard and says what it does.
