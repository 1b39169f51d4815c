# Reviews

## 2027-01-08, at 7a1e686

**No bug was found.** The built page was tried in Chromium, and in no other browser.

### What was tried

- **Money.** 596 settings of the two sliders, in 150 random towns of up to 50 brackets, 100,000 people
  and $1 billion, against a separate model in whole cents. The totals, the dividend, who gains and
  loses, the average walker, the time, the shares and the Gini coefficient all agreed. In seven open
  brackets, some at the limits, the total was exact, and the walkers sampled were within a cent of
  the formula.
- **Hold the camera.** Ticked by mouse and keyboard, and during a glide. Held through a march, a drag,
  taxes, End to end and Back, and between towns with no income, one cent and $1 billion each.
- **Pasting.** 34 tables, with counts near 2^63, percents at their limits, invisible characters,
  repeated lines and misleading "Mean" lines. Spreadsheet cells with quotes, blanks and too many columns.
- **Saving and links.** 13 odd names, 8 broken links, two tabs editing one town, Back and a reload
  during an edit, and replacing a town and getting it back. Storage that was full, blocked, cleared or
  cut short.
- **The page.** The editor on five touch screens, from 320 by 568 up, and 700 random steps with
  resizing. In a town of 100,000, a slider's step took about 50 ms.

### For the owner to decide

Each of these was seen, and either follows a stated rule or is a matter of taste. Worst first.

1. **A pasted table replaces a saved town with no question.** Save Millbrook's rows as Room 12. Edit
   it, paste any table, and press Line them up without changing the name. Room 12 now has just the
   table's rows, since that counts as an edit of itself. Back still reaches the old town, but only
   through that tab's history. Should it ask?
2. **Saved text that's cut short hides the whole towns in it.** With `towns` set to
   `[{"name":"K","brackets":[{"name":"k","people":1,"from":1,"to":1}]},{"name":"X`, K isn't listed,
   and a notice says that the saved towns couldn't be read. The next save ends the notice. K is then
   only under the key `towns.unread`, which nothing on the page can open. Should K be rescued?
3. **Under a close hold, all giants look equally tall.** In Millbrook, go to Middle and tick the box.
   The banker ($2,000,000) and the mill owner ($5,400,000) each fill 100% of the room at the lamp,
   where the usual camera gives 90.2% and 94.4%. The picture does say that it has pulled back. This is
   README.md's open question, and is the very comparison that the ticket wanted to mend.
4. **A line with people in it can be passed over.** Paste `No adjusted gross income | 4`,
   `Under $40,000 | 6`, `$100,000+ | 4` and `Mean income | 92,000`, with tabs for the bars. The town
   has 10 people and not 14, and the open bracket's mean is worked out as $200,000, where all 14 would
   need $292,000. The editor names the line as passed over, just as it would a heading. A range that
   has a tab before it goes the same way. Should it say that such a line had a count?
5. **Under a distant hold, short shadows can't be read.** Tick the box on a new visit. At a 50% tax,
   the middle walker's caption says "$36,530.77 (the outline)", but no outline is drawn. On a phone of
   375 by 667, with no tax, the mean's tag hides the top half of walker 393's shadow at the lamp.

## 2027-01-08, a second review, at 63f742b

**Two small bugs were found, both on phones.** Neither loses data or gives a wrong figure. The built
page was tried in Chromium alone, and its phones and touches were emulated.

### Bugs

1. **Scrolling the page with a finger on the picture stops the parade, or moves it.** On a touch
   screen of 375 by 667, open Millbrook and press Start the parade. Put a finger on the picture, and
   swipe straight up by 150 pixels, toward the tax sliders.
   - It should only scroll the page. The finger didn't move along the street, and neither a tap on the
     picture nor the same swipe on the caption stops the march. The picture fills half of that screen,
     and the sliders can't be reached without scrolling.
   - The page scrolls, and the parade stops, with the button reading March on. It did so in every try,
     slow or fast.
   - Under End to end, the same swipe loses the reader's place. Press Average, which reads "The poorest
     86% hold 36.3% of the income", and swipe up from the picture's middle. It now reads "The poorest
     44% hold 10.8%", and Past the lamp has walker 176 in place of 344.
2. **The Richest stop is cut off on a narrow phone.** Open Millbrook at 320 by 568, and scroll to the
   four stops. All four should be inside their panel. The last reads "Rich", since 35 of its 73 pixels
   are past the panel's edge. At 344 wide, 11 are. It fits at 360, and the part that shows still works.

### What was tried

- **The table and the curve.** 240 taxes in 120 random towns, with overlapping brackets and many ties,
  against a separate model. Each bracket's means, change and share, the fifths and the curve's caption
  all agreed. Also sorting the table, and pictures of both scenes in ten odd towns.
- **Scaling.** 150 random tables of counts or percents, with ties and a missing mean, against a separate
  model. The walkers and the means agreed, and so did the 13 refusals.
- **Whole marches.** Ten, with 1 to 100,000 walkers, at all three paces and down to four frames a
  second. None went backward, or skipped the average walker or the last. At March, a crowd took 78 to
  109 seconds.
- **Leaving and coming back.** Back from another site, with the browser's page cache and without, and
  after another tab had saved a town. No control or list was stale.
- **Keys and pointers.** All three sliders by keyboard. The editor's caret, undo, composed text, tab
  order, double clicks, a held Enter, and pastes through the clipboard. A drag that ends off the picture.
- **Screens.** Phones on their side, a window of 342 by 192, five pixel densities, and forced colors.

### For the owner to decide

Each of these was seen, and follows a stated rule. Worst first. A bar stands for a tab, and a slash for
a new line.

1. **A table's subtotals are counted twice, with no word of it.** Paste `Under $50,000 | 60 /
   $50,000 to $99,999 | 30 / $100,000 and over | 10 | $175,000 / $100,000 to $149,999 | 6 /
   $150,000 and over | 4 | $250,000`, whose third line sums the last two. The town has 110 people and a
   mean of about $65,908.93. Without that line it has 100, and $54,999.82. Running totals go the same
   way: `Under $25,000 | 50 / Under $50,000 | 80 / Under $100,000 | 100` gives 230 people. The editor
   says only that the counts were kept, and the dialog says "Headings and totals can stay in". Should
   it say when one of a table's ranges lies inside another?
2. **Four pasted columns keep the row's old mean.** In a row of 10 people from $0 to $40,000, with a
   mean of $5,000, paste `New | 10 | 0 | 100,000` at its name. The mean stays in its field, and the
   town's total is $50,000, where those four cells alone give $500,000. Should a new range clear it?
3. **`Mean income: $92,000`, with no tab, refuses the table,** as a line that "isn't a range". The
   dialog says that a line that starts with "Mean" gives the town's mean. Should this one?
