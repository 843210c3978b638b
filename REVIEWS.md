# Reviews

## 2027-01-08, of fd94151

**No bug was found.** All of this was tried on the release build, in Chromium.

- **The proved rules, against a separate model.** 300 random saves, with exact fits, the fields'
  limits, both sides of price breaks, ticks, allowances, filters and choices, were sent to an open
  page as another tab's changes. All 18,000 rows, 1,200 lanes and 1,200 newly opened sheets agreed
  with it on mounting, marks, verdict, tab, spare torque and price. The distances and times of 2,511
  runs agreed with a separate simulation to 0.3%, apart from rounding.
- **Entries:** over fifty unusual ones, full-width digits through an input method, a German browser, a
  wrong entry followed by an example or a slider, and fast typing on a slowed processor.
- **Saved work:** two tabs, a frozen tab, the Back button, full storage, a save cut short, and
  thirteen Undos on offer at once.
- **The rest:** the filters' ends and crossed thumbs, sorting, scrubbing, choosing during a race,
  reopening a sheet, Replace from a sheet, the largest toy, a phone's width and dark mode.

### Gaps for the owner to decide

README.md names each of these, so none is a bug. Each starts from a fresh page.

1. **An example and then a reload lose the design for good.** Type a length of 40, choose "Nose up"
   for Cricket 10, press Truck and reload. There's no Undo, and the browser keeps no copy. You
   settled on one toy before there were choices, and up to sixty of those now go with it. Should
   Undo outlast a reload?
2. **A match can break a filter with a spring that's within the allowance.** Limit the time to 23 s
   and allow 30%. Flea 5 matches, with 18.8 to 22.3 s. Allow 12%, and it's filtered out, with 18.8 to
   25.7 s. So raising the allowance can add a match. At 30%, over the four examples and five floors,
   the separate simulation ran up to 22% longer between the two springs than with either. You asked
   for just two springs. Is that much acceptable?
3. **A cavity that's enlarged as the sheet says may still not take the motor.** Ox 5 is "Too big", and
   "needs 42 × 24 × 28 mm". With that cavity, it's "Key on the wrong side". Should the sheet give
   every rule that an orientation breaks?
4. **A save that can't be read gives way to the duckling without a word.** Seen with one that was cut
   short by hand. Its text is kept in the browser, but the page doesn't say so. Should it?

The price filter's quote and "1.500" behave as you've already decided.

### Smaller things

- A double click on Undo can undo the Undo. Type a length of 40, press Truck, choose Carpet and
  double-click Undo: the truck is back. Nothing is lost, since another Undo is offered.
- A filter's thumb tells a screen reader its position, as in 200 for ¥2.00 or 1625 for 16.25 m. The
  text above it is right.
- In a window of 1366 × 650, the message for a wrong "Toys to make" is cut off by the form's edge.
