# Motors for a Windup Toy

This page helps a toy designer pick a clockwork motor. You describe your toy, and it tries sixty
made-up motors inside it. It tells you which ones fit, how far and how long each would run, and what
your order would cost, and then it races your finalists side by side.

It's written in Stet and has no server, so your work is saved in your browser. Stet's pages are
experimental, and this one has only been tried in Chromium.

## Starting and serving it

    stet run --watch    # serves the page at http://127.0.0.1:8080, and needs Node 22.15 or later
    stet release        # writes the site to site/dist
    python3 -m http.server --bind 127.0.0.1 --directory site/dist

Any host for static files will do, but the site has to be served over HTTP or HTTPS, from the top of
its address. It doesn't open from a file, or from a server's subfolder.

## An example

Say that you're making 1,800 toys. Each has to go 4 m on wood and on carpet, and its motor may cost
¥2.50. A fresh page shows a duckling on Wood, whose key may go on the right, the top or the rear.

1. Type a length of 32, a width of 16 and a height of 22, and press Left to allow the key there too.
   Type a weight of 35, a wheel diameter of 30 and 1800 toys to make. The tabs show that 33 motors
   match, 3 won't move and 24 won't mount.
2. Tick Carpet under "Must also work on", and allow 10% for a weak spring. That leaves 12 matches.
3. Slide Distance to "At least 4 m", and Price per toy to "Up to ¥2.50". That leaves Magpie 7,
   Magpie 11, Firefly 6 and Firefly 5. Only Magpie 11 has a "Clean start", and it goes 5.20 to 8.33 m.
4. Press Race in its row, and then "Let them go". It runs in lane 4, and stops at 8.33 m in 24.4 s.
5. Click its name to open its *sheet*. It mounts upright, with its key on the left and behind the
   wheel, and has 30% of its torque to spare. The price is "1,800 × ¥2.50 = ¥4,500.00".

site/src/readme.tests takes these same steps.

## The rules

A rule that's **proved** holds for any motor, toy, ticks, allowance and choices, and its claims are in
the files that are named, in site/src. The proofs have three gaps:

- They cover the calculations, and not the page. It's only tested that your entries, presses and saves
  reach them, and that the table, the track and the sheet show their answers.
- They take each run's distance and time as given, and the motors' and the floors' figures too.
- They hold whenever a calculation gives an answer, and don't say that it finishes.

### Describing the toy

These are proved (toy.stet, dial.stet):

- The key can be allowed on any side but the bottom, and that changes nothing else about the toy.
- The weight's and the wheel's sliders span their fields' limits. Unless it's at the limit, a step
  moves the figure its own way, by at most 10% or 2 g or mm, whichever is larger. Up to 300 g and 80 mm
  the steps are 1, and those take at least half of each slider.

These are only tested:

- Above that, the steps are 10 g and 2 mm. An arrow key takes one step from the figure that's shown,
  and a typed figure stays exactly as it is until its slider is moved.
- A cavity is 1 to 300 mm each way, and a wheel is 5 to 200 mm. A toy weighs 1 to 2,000 g without its
  motor, which is added. You can make 1 to 1,000,000 toys. Any other entry is refused.
- Sizes and weights go by tenths. Further zeros make no difference, so 12.50 is 12.5, but a finer
  figure is refused and never rounded.
- In a size or a weight, in any language, a point marks the decimals, and so does the Chinese full
  stop in 12。5. A comma can only mark the thousands, as in 1,500, so 1,50 and 12,5 are refused.

### Mounting

An orientation *works* if it drives forward, fits the cavity, puts the key on an allowed side and
keeps the casing from touching the floor. An exact fit counts, so take your tolerance off the cavity.
The axle and the key may come out anywhere on their sides.

These are proved (geometry.stet, mounting.stet, trial.stet, words.stet):

- A motor is offered only in an orientation that works, and is under "Won't mount" only if none of its
  24 does.
- A motor that won't mount is given the first of those four conditions that no orientation gets past.
  So "Too big" means that no orientation which drives forward fits, and curing that may leave a later
  condition unmet.
- Its sheet opens on its nearest miss. If it's too big, that needs the fewest millimeters added to the
  cavity, and if it scrapes the floor, that would work with the smallest wheels.
- Words such as "Upside down" and "in front" say where the motor and its key really point. No two
  sides share their words, and nor do two orientations with the axle across the toy.
- A motor is marked "Key behind wheel" exactly when it's mounted with its key on the left or the right,
  and the key's center is strictly inside the wheel's circle.

That mark is only a warning that you'll need a removable key and a hole for it. It's only tested that
a motor's row, its lane and its newly opened sheet agree on the mark, and on how it's mounted.

### Choosing an orientation

The page uses the first orientation that works, unless you make a *choice* on the motor's sheet.

These are proved (choices.stet, trial.stet, wishes.stet):

- A motor has at most one choice. It's mounted that way, and marked "Your choice", exactly when that
  orientation works. Otherwise it's mounted, or refused, as if you hadn't chosen.
- A choice changes no verdict, tab, distance, time, price or "Key behind wheel" mark, and nothing about
  a motor with another name.

These are only tested:

- "Use this way" chooses the orientation that you're looking at, if it works, even if it's the page's
  own. "Let the page choose" gives the choice up, and turns the sheet to the page's orientation.
- A choice is kept as the toy, the filters and the finalists change. While it doesn't work, its row and
  its sheet say "Choice set aside", and you can still replace it or give it up.

### Starting and running

The floors that *count* are the chosen one and those ticked under "Must also work on". The *allowance*
is a whole percent from 0 to 30. A *weak spring* has that much less torque throughout, with the same
turns, gearing and unloaded speed. A *try* is one floor that counts, with a full spring or a weak one.
Springs between those two aren't tried, though one may run farther or longer than either, and so break
a filter.

These are proved (launch.stet, demands.stet, performance.stet, trial.stet, wishes.stet):

- A motor that mounts is "Stalled" exactly when, in some try, it has less torque than the toy needs to
  start, so just enough is enough. What the motor and the tires can give is rounded down once, at the
  end, and what the toy needs is rounded up.
- More weight, a softer floor or a weaker spring never cures a stall, and a spring that's too weak
  even with perfect gears always stalls.
- A motor's verdict is the worst of its tries. From the worst, they're "Stalled", "Spins in place",
  "Wheelspin" and "Clean start". The first two are under "Won't move", and have no distance or time.
  The others have the least and the greatest of their tries.
- With more than one try, any verdict but "Clean start" blames the hardest floor where a full spring
  gets it. If only a weak spring does, it blames that spring, and the hardest floor where it does. With
  no ticks and 0%, the only try is the chosen floor with a full spring.
- *Spare torque* is the greatest whole percent that the spring can lose and stall on no floor that
  counts. So it may exceed 30, and a motor that spins in place may have some. A motor is stalled
  exactly when a full spring stalls, or the allowance exceeds its spare torque.
- A tick changes no other tick, nor the allowance. Neither of them changes how a motor mounts or what
  it costs.

These are only tested:

- Distance and time are within 0.2% of a slow simulation of the same physics, before they're rounded.
  All sixty motors are compared on every floor, with full and weak springs, in extreme toys, random
  toys and toys that barely use up the spring. Nothing was compared with a real toy. The page says how
  it estimates, and panics rather than show a figure that isn't finite.
- A run goes only forward, comes to rest, and slips just when it's marked as wheelspin.
- A sheet lists a motor's runs on all five floors, and charts the chosen floor with a full spring.
- The floors have these made-up figures. Grip is the tires' coefficient of friction, and sink is how
  far ahead of the axle the floor pushes back on a rolling wheel.

| Floor | Glazed tile | Wood | Foam mat | Carpet | Shaggy rug |
|-|-|-|-|-|-|
| Grip | 0.35 | 0.55 | 0.90 | 0.75 | 0.65 |
| Sink, mm | 0.35 | 0.6 | 1.3 | 2.2 | 3.6 |

### Prices

Prices are in yuan. These are proved (pricing.stet, trial.stet):

- A quote is exact to the fen. It's for your number of toys or the minimum order, whichever is more, at
  the price of the largest break that it reaches.
- The price per toy is the whole order divided among your toys and rounded up, so it includes the spare
  motors of a minimum order.
- When a sheet suggests a larger order, no order that covers your toys costs less.

### Filtering and sorting

Winding effort is the torque of the key's last turn, with a full spring. These are proved
(wishes.stet):

- The matches are exactly the motors that move, and are within all four filters, in every try.
- The price filter judges the quote for your own number of toys, so a match's whole bill is at most
  your top price times that number.
- Ticking a floor never adds a match. Raising the allowance never takes a motor off "Won't move",
  though it can turn one that's filtered out into a match, since the old weak spring is no longer tried.

These are only tested:

- The filters' sliders go evenly up to 20 m, 80 s and ¥8, and then by ever larger round numbers. Each
  sets the limit that it shows, and can set one just above any motor's figure. Its top means no limit.
- Sorting and the histograms go by a motor's least distance and time. A verdict sorts by its name, and
  not by the floor that it blames.

### The race

It's proved (lineup.stet) that a motor that's entered gets one of the four lanes whenever one is free,
and never a second, and that the other finalists stay in their lanes as it comes or goes. The rest is
only tested:

- On a full track, a new finalist may replace the one in the last lane. If that one has been replaced
  by the time you answer, you're asked again, and if the new one no longer mounts, you're told.
- The race is on the chosen floor, with full springs unless "Race the weak springs" is on. You can pause
  it or scrub through it. It goes back to the line when the toy, the finalists or its springs change,
  but not for a filter, a tick or a choice.
- A finalist keeps its lane even if it won't mount or won't move in some try. The lane then gives its
  row's verdict, and if it stays on the line, says why, as in "Spins in place here".
- The track shows a toy's right side, so a key on its left is a dashed outline.

### Examples and Undo

A *design* is a toy with its finalists and its choices. The page shows one at a time, and has four
examples to start from, which have no choices.

These are proved (saved.stet):

- An example or an Undo replaces just the design, and offers an Undo for the one that it replaced,
  unless that's an unchanged example. That Undo brings back exactly the same design, whatever was
  changed in between.
- Using or dismissing an Undo takes away only the offers that have its id.

It's only tested that the ids, which are random, differ, that every Undo stays on offer until it's used
or dismissed, and that F8 takes the keyboard to the newest. Only the browser's storage limits how many
are kept.

### Saving

It's proved (lineup.stet) that each of a save's finalists that's in the catalog keeps one lane, and
that the other lanes are free. The rest is only tested:

- The design, the number of toys, the ticks, the allowance, the filters and the Undos are saved, and
  every open tab shares them. The race's switch and speed aren't saved.
- An older save opens whole. Like a fresh page, it has no ticks, allowance, choices or Undos if it
  never had them. Each save is checked as it's read, and one that's unreadable or breaks a limit gives
  way to the duckling.

### Screens

These are only tested, and in Chromium's emulation, with no real phone and no real Windows theme.

- A finger sets a slider once it has set off sideways, or as it lifts from a tap, just as the mouse
  would. One that scrolls, zooms or stops a coasting page changes nothing, even for a moment.
- In a contrast theme, whatever is set is filled, and the track is drawn in lines. The floors'
  swatches, the toys, the keys and a sheet's pictures keep their own colors.
- From 320 px up, each of the catalog's figures has a heading or a label.

## Known flaws

- A filter's thumb tells a screen reader its position, as in 200 for ¥2.00. The text above it is right.
- In a window of 1366 × 650, the form's edge cuts off the message for a wrong "Toys to make".
- A stalled motor's sheet suggests "a harder floor" even on Glazed tile, which is the hardest.
- Printed without backgrounds, the allowed sides and the chosen floor are paler than the others.
- At 320 px, the labels on the track's ruler run together from 100 m on.

## For a programmer

A change has to pass `stet prove --thorough`, and then `stet test --thorough --scripts`, which needs
Chromium. If you change a type that's saved, run `stet accept` and commit what it writes in saved/.

These are the .stet files in site/src. A view's styles are in the .css file of the same name.

| Part | Files |
|-|-|
| The facts | `toy` and `motor` are the types, `catalog` has the sixty motors, and `examples` the four toys. |
| Mounting | `geometry` turns boxes, `mounting` judges an orientation, and `choices` keeps the designer's. |
| Running | `launch` decides a start, `run` estimates the rest, and `rounding` rounds it. `demands` turns the ticks and the allowance into tries, and `performance` sums those up. |
| The answer | `trial` joins a motor's mounting, its performance and its quote from `pricing`. `wishes` are the filters, which put each trial on a *shelf*, meaning one of the four tabs. |
| The state | `project` is what the views read and change, and `saved` is what's stored. A `design` has a `lineup` of finalists. |
| The page | `app` lays it out, `tray` is the row of keys at its top, `undo` has the toasts, and `method` explains the estimates. `words` writes figures, and `touch` steadies the sliders. |
| The form | `toy_form` draws it, `typed` reads its figures, and `dial` has its sliders' arithmetic. |
| The catalog | `filters` draws the sliders, with a `scale` and a `histogram` for each. `shelves` draws the tabs and the table, with the badges from `verdict` and the Race button from `finalists`. |
| A sheet | `sheet` has four parts. `fitting` shows how the motor mounts, drawn by `blueprint` from `drafting`. `coping` lists the floors, `fading` charts the torque, and `costing` gives the price. |
| The track | `race` has the runs and the clock, and `controls` works it. `track` draws the lanes, with a `runner` in each, over a `ruler`. |

Tests are filed by subject, in the .tests file of that name. helpers.tests has the page tests' steps
and readers, and samples.tests has a toy and a motor with round figures. The scripts in test/ read
forced colors and the cards' labels from Chromium, which a page test can't do.

The spec functions, the slow simulation in run.tests and the lists in site/src/golden repeat the code
on purpose, so keep them apart from it. Those lists began as copies of the catalog, so they only catch
a later slip, and a change that's meant has to be made in both. It's also only tested that the sixty
names differ. The build checks that each price list rises in quantity and falls in price, and that
each axle is inside its casing.

The page uses Stet's look, icons, extra/data_table, dialog, tabs, toasts, tooltips and range slider.
It leaves out four parts that might have fitted:

- The combobox's MultiSelect is slower to read and tick than five checkboxes.
- extra/sortable isn't needed, since the order of the lanes means nothing.
- extra/panes isn't needed, since the form has one useful width, and stacks on a phone.
- extra/zoomable isn't needed, since a drawing has only a few shapes, and its sizes are under it.
