# Motors for a Windup Toy

A catalog of sixty made-up spring motors, sorted by what each one would do inside your toy. It's a
web page with no server, written in Stet. Stet's pages are experimental, and this one has only been
tried in Chromium.

1. **Describe the toy:** its cavity, the sides where the key may go, its weight, its wheels, the
   floor and how many you'll make. Or start from one of four examples. Tick any other floors that it
   must work on, and allow for a weak spring.
2. **Filter** by distance, running time, winding effort and price. Motors that are filtered out,
   won't move or won't mount stay on tabs of their own. One whose key is behind a wheel is marked.
3. **Click a motor's name** for scale drawings of its orientations, its run on each floor, its spare
   torque, a chart of its fading torque and its price breaks. You can choose its orientation there.
4. **Press Race** on up to four motors, and let them go. You can pause the race or scrub through it.

Your toy, ticks, allowance, filters, finalists and chosen orientations are saved in the browser.

    stet run --watch    # serves the page, and needs Node 22.15 or later
    stet test           # some tests need Chromium
    stet prove
    stet release        # writes the site to site/dist

## Several floors, and a weak spring

- **The floors that count** are the chosen floor and those ticked under "Must also work on". Choosing
  another floor changes no tick.
- **The allowance** is a whole percent from 0 to 30. A weak motor has that much less torque
  throughout, with the same turns, gearing and unloaded speed. Its axle torque is rounded down once,
  at the end.
- A fresh page or an older save has no ticks and 0%. Examples, Undo and "Clear filters" leave both
  alone.
- **Each motor that mounts is tried on every floor that counts, with a full spring and a weak one.
  Springs between those aren't tried,** and one of them may run farther or longer than either.
- **Its verdict is the worst of its tries:** Stalled, then Spins in place, Wheelspin and Clean start.
  With more than one try, any verdict but Clean start names the hardest floor where a full spring
  gets it. If only a weak spring does, it names the hardest floor where that happens, and says "weak
  spring".
- A motor that moves shows its least and greatest distance and time. Sorting and the histograms go by
  the least, and a match has every try within the filters. Winding effort is the full spring's.
- **Spare torque** is the greatest whole percent that the spring can lose and stall on no floor that
  counts. It may exceed 30.
- **The track** runs on the chosen floor, with full springs unless its switch is on. A finalist that
  won't move in some try keeps its lane, which gives its row's verdict even if it runs there. Each
  key is drawn on the side that its row gives.

## Choosing a motor's orientation

- **"Use this way"** on a motor's sheet chooses the orientation that you're looking at, if it works.
  Only looking changes nothing. A motor has at most one choice, a new one replaces it, and **"Let the
  page choose"** gives it up. With no choice, it's mounted in the first orientation that works.
- **A motor's row, its key on the track and its newly opened sheet always agree on how it's
  mounted.** The row and the sheet's list mark a choice that's in use as "Your choice".
- **A choice changes no verdict, tab, distance, time or price, and nothing about another motor.**
- **If a change to the toy rules your choice out, it's set aside, and comes back by itself when it
  works again.** A motor is never offered in an orientation that doesn't work, so until then it's
  mounted, or refused, as if you hadn't chosen. Its row and its sheet say "Choice set aside" in place
  of "Your choice", and you can still replace the choice or give it up.
- Choices are part of your design, so an example clears them and Undo brings them back. "Clear
  filters" and leaving the track don't touch them. A fresh page or an older save has none.

## The rules, and what's proved

These are proved for any motor, toy, ticks, allowance and choices, whenever the calculation returns.
Each proof stops at the value that's handed to the page, so that the page shows it is only tested. The
files are in site/src.

- **A motor is offered only in an orientation that fits the cavity, puts the key on an allowed side,
  drives forward and clears the floor.** It's said not to mount only if none of its 24 orientations
  does all that. The reason that's given is the first rule broken by the orientation that comes
  nearest, so "Too big" means that none which drives forward fits. That orientation is then the one
  that would fit with the fewest millimeters added to the cavity, though it may still break a later
  rule. If the motor scrapes, it's the one that needs the smallest wheels. The claims describe this
  with vectors, apart from the code's own tables. (geometry.stet, mounting.stet, trial.stet)
- **A motor is mounted as you chose, and counts as "Your choice", exactly when that orientation works
  in the toy.** Otherwise it has the orientation that it would have with no choice. The row, the track
  and the sheet are handed that one orientation, and that they agree on it is only tested. (trial.stet)
- **A choice changes no verdict, tab, distance, time, price or key's mark.** Making one or giving it up
  replaces that motor's choice, and changes nothing about a motor with another name. That the sixty
  names differ is only tested. (choices.stet, trial.stet, wishes.stet)
- **The words for a posture and a key, such as "Upside down" and "in front", say where the motor and
  its key really point.** No two orientations with the axle across the toy share their words, and no
  two sides do. (words.stet)
- **A motor is marked "Key behind wheel" exactly when it mounts, and in the offered orientation its key
  points left or right with its center strictly inside the wheel's circle.** The sheet asks the same
  proved function. That the row, the lane and the sheet show the answer is only tested.
  (mounting.stet, trial.stet)
- **Each side but the bottom can be allowed for the key,** and allowing or forbidding one changes
  nothing else. (toy.stet)
- **A motor that mounts is marked as stalled exactly when, in some try, its torque is less than the
  toy needs to start.** That's just when a full spring stalls on a floor that counts, or the allowance
  exceeds its spare torque. Its distance and time are then zero, and it's always under "Won't move".
  More weight, a softer floor or a weaker spring never cures a stall, and a spring too weak even for
  perfect gears always stalls. The four torques follow their formulas, with supplies rounded down and
  needs rounded up. The claims read the floors' figures from the code's table, so those are only
  tested. (launch.stet, demands.stet, run.stet, trial.stet, wishes.stet)
- **The verdict is the worst of a motor's tries, and names the floor and spring that the rule above
  gives.** Putting that into words is only tested. The spare torque is the greatest loss that stalls
  on no floor that counts. (demands.stet, trial.stet)
- **Ticking a floor never adds a match, and raising the allowance never takes a motor off "Won't
  move".** Ticking or unticking one changes no other tick, nor the allowance. (wishes.stet,
  demands.stet)
- **Neither setting changes an orientation, a key's mark, a price or a refusal to mount.** With no
  ticks and 0%, a motor has the verdict and the figures of one run, on the chosen floor with a full
  spring, and names no floor. (trial.stet)
- **A quote is exact to the fen, for whatever price list the motor has.** It's for the number of toys
  or the minimum order, whichever is more, at the price of the largest break that it reaches. When a
  larger order is suggested, no order that covers your toys costs less. (pricing.stet)
- **The matches are exactly the motors that move and are within all four filters, on every floor that
  counts and with both springs.** A moving motor's least and greatest figures are those of its tries.
  A minimum order can't take a match's bill past your top price times your number of toys. Working
  out each try's distance and time is only tested, and so is turning a slider into a limit.
  (wishes.stet, trial.stet)
- **A motor gets a lane whenever one is free, and never a second.** Entering or withdrawing it leaves
  the other finalists in their lanes. Reading a save frees just the lanes whose motor isn't in the
  catalog, or is in an earlier lane too. What Race and Replace ask for is only tested. (lineup.stet)
- **From any weight or wheel, one step of its slider moves the figure that way, by at most 10% or 2 g
  or mm,** whichever is larger, and stays put only at the field's limit. The sliders end at those
  limits. Up to 300 g and 80 mm they go by ones, which takes at least half of each. That an arrow key
  makes one step, from the figure that's shown, is only tested. (dial.stet)

## What's only tested

- **Distance and time** are within 0.2% of a slow simulation of the same physics, before they're
  rounded for the page. All sixty motors are tried on every floor, with full springs and weak ones:
  in a grid of toys from the least to the greatest, in random toys, and in toys that barely use up
  the spring, where the time is hardest to get right. Neither was compared with a real toy. The page
  says how the estimate works.
- **The catalog's own figures.** Each motor is compared with its data sheet in site/src/golden, and
  is quoted on both sides of each break in its price list there. Those files began as copies of the
  catalog, so they catch a later slip. A change that's meant has to be made in both.
- **The floors' figures** are those in the table below. The slow simulation has its own copy.
- **That a run goes only forward and comes to rest,** and slips just when it's marked as wheelspin.
- **That a typed size or weight is used exactly,** with up to 500 zeros after its tenths, and that a
  comma is taken only for thousands.
- **That each filter can set a limit just above any motor's figure,** in random and extreme toys.
- **That Undo brings back whatever an example or another Undo replaced.**
- **That the ticks and the allowance are saved,** that an older save opens without them, and that
  examples, Undo and "Clear filters" leave them alone.
- **That choices are saved,** that an older save opens without them, that they outlast changes to the
  toy, the filters and the track, and that an example clears them.
- **All that the page shows and does:** the form, the table, the sliders, the drawings, the marks
  for a choice and for a key behind a wheel, the sheet's buttons and floors, the chart, the race, its
  keys and saving. Page tests read words, figures and shapes back, and compare them with answers that
  were worked out separately.
  For two toys with a single try, they compare every motor's verdict and figures in the table with
  what was calculated. They also try wrong entries, two tabs at once, narrow screens and random use.

## What's checked as it runs

- A number that's typed outside its limits is refused, and a save that breaks them gives way to the
  duckling.
- A distance or a time that isn't a finite number panics, and is never shown.
- When the page is built, each price list has to rise in quantity and fall in price, and each axle has
  to be inside its casing.

## Choices where the brief is silent

- A casing that would touch the floor is refused, and a key is never allowed underneath.
- An exact fit counts, so take your tolerance off the cavity. The axle and the key may come out
  anywhere on their sides.
- A key is behind a wheel if it's on the left or the right, and its center is strictly inside the
  wheel's circle. That takes a removable key and a hole, so a motor that mounts that way is marked
  "Key behind wheel" in its row, on whichever tab, and in its lane, and its sheet says so too. The
  mark changes no verdict, tab, orientation, run or price. A motor that won't mount has none.
- The toy's weight leaves out the motor, which is added. A run is the same in every orientation that
  works.
- You can choose the orientation that the page would have, and it then stays put as the toy changes.
- "Let the page choose" turns the sheet to the page's orientation. Neither button restarts the race.
- A motor with just enough torque is a "Clean start".
- A floor that's both chosen and ticked is tried once, and at 0% there's no weak spring to try.
- The sheet's chart shows the chosen floor and a full spring, whichever springs are racing.
- The track's switch isn't saved. The race goes back to the line when its springs change, but not
  when a floor is ticked.
- A finalist that stays on the line says why, as in "Spins in place here", beneath its row's verdict.
- The track shows a toy's right side, so a key on its left is drawn as a dashed outline.
- Spare torque is only about stalling, so a motor that spins in place may have some.
- Sorting by verdict goes by its name, and not by the floor that it blames.
- A motor that spins its wheels but gets away is offered, with a warning. One that spins in place
  isn't.
- Winding effort is the torque of the key's last turn.
- Prices are in yuan. The price per toy is the whole order divided among the toys and rounded up, so
  it counts the spare motors in a minimum order.
- The price filter judges the quote for the number of toys entered. Only the sheet suggests a larger,
  cheaper order.
- The weight's slider goes by 10 g above 300 g, and the wheel's by 2 mm above 80 mm. A typed figure
  stays exactly as it is until its slider is moved.
- The filters' sliders go evenly up to 20 m, 80 s and ¥8, and by ever larger round numbers after that.
- On a full track, a new finalist may replace the one in the last lane. If that one has been replaced
  by the time you answer, you're asked again, and if the new one no longer mounts, you're told.
- The page holds one toy. If an example or an Undo replaces your own, an Undo stays on offer until
  you dismiss it or leave the page. F8 takes the keyboard there.
- A finalist keeps its lane when the toy changes, and says so if it now stalls or won't mount.
- Sizes and weights go by tenths. A cavity is 1 to 300 mm each way, a wheel 5 to 200 mm and a toy 1
  to 2,000 g, and you can make up to 1,000,000.
- Zeros after the tenths make no difference, so 12.50 is 12.5. A finer figure is refused, and never
  rounded. In a size or a weight, whatever the browser's language, a comma can only mark the
  thousands, as in 1,500. So 1,50 and 12,5 are refused. A point always marks the decimals.

The floors have these made-up figures. Grip is the tires' coefficient of friction, and sink is how far
ahead of the axle the floor pushes back on a rolling wheel.

| Floor | Glazed tile | Wood | Foam mat | Carpet | Shaggy rug |
|-|-|-|-|-|-|
| Grip | 0.35 | 0.55 | 0.90 | 0.75 | 0.65 |
| Sink, mm | 0.35 | 0.6 | 1.3 | 2.2 | 3.6 |

## Stet's parts

The page uses the starter's look, icons, extra/data_table, and the dialog, tabs, toasts, tooltips and
range slider. It leaves out four that might have fitted:

- The combobox's MultiSelect, since five sides or floors are quicker to see and tick as checkboxes.
- extra/sortable, since the order of the lanes means nothing.
- extra/panes, since the form has one useful width, and stacks on a phone.
- extra/zoomable, since a drawing has only a few shapes, and its sizes are written under it.
