# The Shadow Parade

A town files past a lamp, poorest first, with shadows as tall as their incomes. If the parade took
an hour, when would the average person arrive? In Millbrook it's at 51:27, and the last few darken
the clouds.

It's a web page for an economics class, written in Stet. Stet's pages are experimental, and this one
has only been tried in Chromium.

    stet run --watch    # serves the page, and prints its address
    stet test           # needs Node 22.15 or later, and Chromium
    stet prove
    stet release        # writes the site to site/dist

## Using it

- **Start the parade,** or move through it by the slider, by the four stops, or by dragging the street.
- **Drag the tax or the dividend.** All the tax is paid back out, so either one settles the other. A
  pale outline shows a shadow as it was before.
- **End to end** lays the shadows along the Lorenz curve. Click or drag on it to read who holds what.
- **Edit the town** takes brackets and head counts, typed or pasted from a spreadsheet, and keeps
  them in this browser. **Invent a town** makes one up. The samples are made up too.
- **Copy link** shares the town, though not the tax. Back returns to the town before.

A bracket's people are spread evenly over its range. A town has up to 40 brackets and 100,000 people,
with incomes from $0 to $1 billion. In a large crowd some walkers slip by between frames, so that
the show lasts a minute or two, but all of them are counted.

## Its rules

The proofs cover every town and every rate, for calls that return. That they don't panic is only
tested, up to the largest town.

**Redistribution keeps the town's total to the cent.** Each tax is rounded up to a cent, and the pot
is shared equally. The leftover cents go one each to the last walkers, who paid the most.
- Proved: the total doesn't change, and each person gets exactly what that rule says. Nobody changes
  place, the poorest walker never loses, and the richest never gains.
- Only tested: turning a slider's setting into a rate, and that a dividend which the town can afford
  is paid exactly.

**The marked average walker is the first whose income reaches the mean.** That's the exact mean, and
not a rounded one.
- Proved: there always is such a walker, and the one that's found is the first.
- Only tested: that the page marks that walker, and the time that it gives for them.

**Everyone marches, from poorest to richest.**
- Proved: a parade is always in order, before the tax and after it. Each bracket lines up just its
  head count, with incomes inside its range.
- Only tested: that they're spread evenly, and reading what's typed, pasted, saved or linked.

**Giants are never shortened to fit.** All the shadows in a picture share one scale.
- Proved: on the street, the income that the camera makes room for is at least that of everyone up
  to the walker that it's framing, both before the tax and after it.
- Only tested: that it frames the walker at the lamp, and that the shadows are painted to its scale,
  which the tests read back from the canvas's pixels.

The curve, the shares, the Gini coefficient, the table of brackets and the controls are only tested.
The lettering on the canvas has only been checked by eye.

## Choices that the brief left open

- Leftover cents go to the back of the line because at the front they could lift someone past an
  equal, and reshuffle the parade.
- A flat tax and an equal dividend don't move the average walker, unless the tax is 100% or rounding
  tips someone across the mean. At 100%, it's the first walker with a leftover cent, or the very
  first if there are none. The page explains each case as it comes up.
- A walker's time is the share of the town that's ahead of them, so the first arrives at 0:00. In an
  even crowd, the middle walker is the later of the two.
- A town with no income at all counts as an equal one.

## The code

In site/src, rules/ has the plain functions and their claims, state/ has the vars, drawing/ paints
the canvas, and views/ has the markup.

It uses Stet's look, data table, tabs, dialogs, toasts, icons and gestures. It leaves out these:
- extra/zoomable, since the camera has to follow the giants and not the reader.
- The data table's grid, since plain fields can be tapped on a phone, and can hold a half-typed row.
- Shortcuts and tooltips, since every control takes the keyboard and says what it does.
