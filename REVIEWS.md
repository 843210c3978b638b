# Reviews

Each review describes the commit that it names. The bugs below have since been fixed, and the
owner's questions settled. README.md says what holds today.

## 2027-01-08, of fd94151

**No bug was found.** All of this was tried on the release build, in Chromium.

- **The proved rules, against a separate model.** 300 random saves, with exact fits, the fields'
  limits, both sides of price breaks, ticks, allowances, filters and choices, were sent to an open
  page as another tab's changes. All 18,000 rows, 1,200 lanes and 1,200 newly opened sheets agreed
  with it on mounting, marks, verdict, tab, spare torque and price. The distances and times of 2,511
  runs agreed with a separate simulation to 0.3%, apart from rounding.
- **Entries:** over fifty unusual ones, full-width digits through an input method, a German browser, a
  wrong entry followed by an example or a slider, and fast typing on a slowed processor.
- **Saved work:** two tabs, a frozen tab, the Back button, full storage, a save cut short, and
  thirteen Undos on offer at once.
- **The rest:** the filters' ends and crossed thumbs, sorting, scrubbing, choosing during a race,
  reopening a sheet, Replace from a sheet, the largest toy, a phone's width and dark mode.

### Gaps for the owner to decide

README.md names each of these, so none is a bug. Each starts from a fresh page.

1. **An example and then a reload lose the design for good.** Type a length of 40, choose "Nose up"
   for Cricket 10, press Truck and reload. There's no Undo, and the browser keeps no copy. You
   settled on one toy before there were choices, and up to sixty of those now go with it. Should
   Undo outlast a reload?
2. **A match can break a filter with a spring that's within the allowance.** Limit the time to 23 s
   and allow 30%. Flea 5 matches, with 18.8 to 22.3 s. Allow 12%, and it's filtered out, with 18.8 to
   25.7 s. So raising the allowance can add a match. At 30%, over the four examples and five floors,
   the separate simulation ran up to 22% longer between the two springs than with either. You asked
   for just two springs. Is that much acceptable?
3. **A cavity that's enlarged as the sheet says may still not take the motor.** Ox 5 is "Too big", and
   "needs 42 × 24 × 28 mm". With that cavity, it's "Key on the wrong side". Should the sheet give
   every rule that an orientation breaks?
4. **A save that can't be read gives way to the duckling without a word.** Seen with one that was cut
   short by hand. Its text is kept in the browser, but the page doesn't say so. Should it?

The price filter's quote and "1.500" behave as you've already decided.

### Smaller things

- A double click on Undo can undo the Undo. Type a length of 40, press Truck, choose Carpet and
  double-click Undo: the truck is back. Nothing is lost, since another Undo is offered.
- A filter's thumb tells a screen reader its position, as in 200 for ¥2.00 or 1625 for 16.25 m. The
  text above it is right.
- In a window of 1366 × 650, the message for a wrong "Toys to make" is cut off by the form's edge.

## 2027-01-08, a second review, of 35728a9

**Three bugs were found.** The first loses a figure, and the other two hide things. None is in a
calculation. This review looked where the one above didn't, on the release build in Chromium 156.
Touch, screen sizes and high contrast were Chromium's emulation, and no real device was tried.

### Bugs, worst first

Each starts from a fresh page.

1. **On a phone, scrolling from a slider overwrites the toy's weight or wheels.**
   - **Input:** on a touch screen of 390 × 844, type a weight of 48.5 and leave the field. Put a finger
     on the weight's slider, three quarters of the way along and well clear of its thumb, and swipe
     straight up to scroll down the page.
   - **Right answer:** the page scrolls, the weight stays 48.5 g and 23 motors match. She only
     scrolled, and the ticket in 017e9a7 says "A typed figure stays exactly as it is until I move the
     slider." Both sliders span the form, and she has to scroll past them to reach any result.
   - **What it did:** the page scrolled, and the weight became 890 g. The tabs went from 23, 0, 7, 30
     to 0, 0, 30, 30. There was no notice and no Undo, and it was still 890 g after a reload. A like
     swipe took the wheels from 28 to 94 mm. One from the price filter set "At least ¥4.50", which
     left one match. A bare slider on an empty page also jumps in this Chromium, so other browsers
     may differ.
2. **In high contrast, the form doesn't show the floor or the sides that are allowed for the key.**
   - **Input:** turn on `forced-colors: active`, as a contrast theme in Windows does. Press Carpet,
     Right and Left.
   - **Right answer:** Carpet looks chosen, and Left, Top and Rear look allowed. The verdicts depend
     on them, and she has to see whether a press allowed a side or forbade it.
   - **What it did:** all five sides look alike, and so do all five floors, before and after. The
     presses do count: the matches go from 23 to 16. The track's floor is blank too.
3. **From 736 to 768 px wide, as on an upright tablet, the catalog's figures have no labels.**
   - **Input:** open the page at 768 × 1024, and scroll to the matches.
   - **Right answer:** each figure is named, as it is by the cards' labels at 735 px and by the table's
     headings at 769 px. "Per toy" matters most, since it isn't always the motor's price.
   - **What it did:** there are neither labels nor headings. Carp 23 has a bare "59 mN·m", and a bare
     "¥8.30" above "minimum 5,000 × ¥3.32", with nothing to say what either is.

### Tried, with nothing wrong

- **Long use:** 4,675 random clicks, double clicks, taps, keys and entries, over three sessions. After
  every 25, the form, filters, histograms, rows and lanes were the same as on a newly opened page.
  Nothing panicked, and the script's memory ended at about 7 MB.
- **Upgrades:** saves made by real builds of 7d9368c, 8eba1dc and 1158ac0 open whole. An old build
  that's left open in another tab can't erase the choices, and says that it couldn't save.
- **A refused entry,** followed by Enter, Escape, a reload, Undo, a touch or another tab's change.
  Commas in the allowance and in the number of toys, and Ctrl+Z after an example.
- **The rest:** blocked storage, all fourteen sorts in a phone's menu, extreme toys at eleven sizes
  from 320 to 2,560 px, and text that was swapped as a browser's translator swaps it.

### For the owner to decide

The four gaps above are still open, and weren't tried again.

- **The released site runs only from the top of a web server.** Opened as a file, it says "This page
  doesn't run from a file", and from a server's subfolder, "This page did not load fully". README.md
  mentions neither. Does "no server" mean that it should open from a file?

### Smaller things

- On Glazed tile with 100 mm wheels, Flea 10's sheet says to try "less weight or a harder floor".
  There's no harder floor.
- Printed without backgrounds, the allowed sides and the chosen floor are in pale gray and the others
  in dark, which can be read the wrong way round.
- At 320 px, the ruler's labels run together from 100 m on.
