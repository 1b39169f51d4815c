# Reviews

## 2027-01-08, at 7a1e686

**No bug was found.** The built page was tried in Chromium, and in no other browser.

### What was tried

- **Money.** 596 settings of the two sliders, in 150 random towns of up to 50 brackets, 100,000 people
  and $1 billion, against a separate model in whole cents. The totals, the dividend, who gains and
  loses, the average walker, the time, the shares and the Gini coefficient all agreed. In seven open
  brackets, some at the limits, the total was exact, and the walkers sampled were within a cent of
  the formula.
- **Hold the camera.** Ticked by mouse and keyboard, and during a glide. Held through a march, a drag,
  taxes, End to end and Back, and between towns with no income, one cent and $1 billion each.
- **Pasting.** 34 tables, with counts near 2^63, percents at their limits, invisible characters,
  repeated lines and misleading "Mean" lines. Spreadsheet cells with quotes, blanks and too many columns.
- **Saving and links.** 13 odd names, 8 broken links, two tabs editing one town, Back and a reload
  during an edit, and replacing a town and getting it back. Storage that was full, blocked, cleared or
  cut short.
- **The page.** The editor on five touch screens, from 320 by 568 up, and 700 random steps with
  resizing. In a town of 100,000, a slider's step took about 50 ms.

### For the owner to decide

Each of these was seen, and either follows a stated rule or is a matter of taste. Worst first.

1. **A pasted table replaces a saved town with no question.** Save Millbrook's rows as Room 12. Edit
   it, paste any table, and press Line them up without changing the name. Room 12 now has just the
   table's rows, since that counts as an edit of itself. Back still reaches the old town, but only
   through that tab's history. Should it ask?
2. **Saved text that's cut short hides the whole towns in it.** With `towns` set to
   `[{"name":"K","brackets":[{"name":"k","people":1,"from":1,"to":1}]},{"name":"X`, K isn't listed,
   and a notice says that the saved towns couldn't be read. The next save ends the notice. K is then
   only under the key `towns.unread`, which nothing on the page can open. Should K be rescued?
3. **Under a close hold, all giants look equally tall.** In Millbrook, go to Middle and tick the box.
   The banker ($2,000,000) and the mill owner ($5,400,000) each fill 100% of the room at the lamp,
   where the usual camera gives 90.2% and 94.4%. The picture does say that it has pulled back. This is
   README.md's open question, and is the very comparison that the ticket wanted to mend.
4. **A line with people in it can be passed over.** Paste `No adjusted gross income | 4`,
   `Under $40,000 | 6`, `$100,000+ | 4` and `Mean income | 92,000`, with tabs for the bars. The town
   has 10 people and not 14, and the open bracket's mean is worked out as $200,000, where all 14 would
   need $292,000. The editor names the line as passed over, just as it would a heading. A range that
   has a tab before it goes the same way. Should it say that such a line had a count?
5. **Under a distant hold, short shadows can't be read.** Tick the box on a new visit. At a 50% tax,
   the middle walker's caption says "$36,530.77 (the outline)", but no outline is drawn. On a phone of
   375 by 667, with no tax, the mean's tag hides the top half of walker 393's shadow at the lamp.
