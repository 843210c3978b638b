# Motors for a Windup Toy

A catalog of sixty made-up spring motors, sorted by what each one would do inside your toy. It's a
web page with no server, written in Stet. Stet's pages are experimental, and this one has only been
tried in Chromium.

1. **Describe the toy:** its cavity, the sides where the key may go, its weight, its wheels, the
   floor and how many you'll make. Or start from one of four examples. Tick any other floors that it
   must work on, and allow for a weak spring.
2. **Filter** by distance, running time, winding effort and price. Motors that are filtered out,
   won't move or won't mount stay on tabs of their own. One whose key is behind a wheel is marked.
3. **Click a motor's name** for scale drawings of its orientations, its run on each floor, its spare
   torque, a chart of its fading torque and its price breaks. You can choose its orientation there.
4. **Press Race** on up to four motors, and let them go. You can pause the race or scrub through it.

Your toy, ticks, allowance, filters, finalists and chosen orientations are saved in the browser, and
so is every Undo that's on offer.

    stet run --watch    # serves the page, and needs Node 22.15 or later
    stet test --scripts # some tests, and the scripts in test/, need Chromium
    stet prove
    stet release        # writes the site to site/dist

**The released site has to be served over HTTP or HTTPS, from the top of its address.** Any host for
static files will do, as will `python3 -m http.server --bind 127.0.0.1 --directory site/dist`. It
doesn't open from a file, or from a server's subfolder.

## Several floors, and a weak spring

- **The floors that count** are the chosen floor and those ticked under "Must also work on". Choosing
  another floor changes no tick.
- **The allowance** is a whole percent from 0 to 30. A weak motor has that much less torque
  throughout, with the same turns, gearing and unloaded speed. Its axle torque is rounded down once,
  at the end.
- A fresh page or an older save has no ticks and 0%. Examples, Undo and "Clear filters" leave both
  alone.
- **Each motor that mounts is tried on every floor that counts, with a full spring and a weak one.
  Springs between those aren't tried,** and one of them may run farther or longer than either.
- **Its verdict is the worst of its tries:** Stalled, then Spins in place, Wheelspin and Clean start.
  With more than one try, any verdict but Clean start names the hardest floor where a full spring
  gets it. If only a weak spring does, it names the hardest floor where that happens, and says "weak
  spring".
- A motor that moves shows its least and greatest distance and time. Sorting and the histograms go by
  the least, and a match has every try within the filters. Winding effort is the full spring's.
- **Spare torque** is the greatest whole percent that the spring can lose and stall on no floor that
  counts. It may exceed 30.
- **The track** runs on the chosen floor, with full springs unless its switch is on. A finalist that
  won't move in some try keeps its lane, which gives its row's verdict even if it runs there. Each
  key is drawn on the side that its row gives.

## Choosing a motor's orientation

- **"Use this way"** on a motor's sheet chooses the orientation that you're looking at, if it works.
  Only looking changes nothing. A motor has at most one choice, a new one replaces it, and **"Let the
  page choose"** gives it up. With no choice, it's mounted in the first orientation that works.
- **A motor's row, its key on the track and its newly opened sheet always agree on how it's
  mounted.** The row and the sheet's list mark a choice that's in use as "Your choice".
- **A choice changes no verdict, tab, distance, time or price, and nothing about another motor.**
- **If a change to the toy rules your choice out, it's set aside, and comes back by itself when it
  works again.** A motor is never offered in an orientation that doesn't work, so until then it's
  mounted, or refused, as if you hadn't chosen. Its row and its sheet say "Choice set aside" in place
  of "Your choice", and you can still replace the choice or give it up.
- Choices are part of your design, so an example clears them and Undo brings them back. "Clear
  filters" and leaving the track don't touch them. A fresh page or an older save has none.

## Undo

- The page holds one *design*: a toy, its finalists and its choices. **If an example or an Undo
  replaces your own, an Undo is offered until you use or dismiss it,** even after a reload or when you
  next open the page. An example that you haven't changed needs none.
- **It brings back exactly the design that was replaced,** and leaves the rest alone.
- All of them are kept, with no limit but the browser's storage. Every open tab offers the same ones,
  and F8 takes the keyboard to the newest. A fresh page or an older save offers none.

## The rules, and what's proved

The rules below are proved for any motor, toy, ticks, allowance and choices. The claims are in the
files that are named, in site/src. A *try* is one floor that counts, with a full spring or a weak one.

The proofs share three gaps:

- **They cover the calculations, and not the page.** It's only tested that your entries, presses and
  saves reach them, and that the table, the track and the sheet show their answers.
- **They take each try's distance and time as given,** and the motors' and the floors' figures too.
  Those are only tested.
- **They don't say that a calculation finishes.** They hold whenever it gives an answer.

### Mounting

- **A motor is offered only in an orientation that works:** one that drives forward, fits the cavity,
  puts the key on an allowed side and clears the floor. It's under "Won't mount" only if none of its
  24 orientations works. (geometry.stet, mounting.stet, trial.stet)
- **A motor that won't mount is given the first of those four rules that no orientation gets past,**
  taking them in that order. So "Too big" means that no orientation which drives forward fits. Curing
  that may leave a later rule broken. (mounting.stet, trial.stet)
- **Its sheet opens on the nearest miss.** If it's too big, that's the orientation which drives forward
  and needs the fewest millimeters added to the cavity. If it scrapes the floor, it's the one that
  would work with the smallest wheels. (mounting.stet, trial.stet)
- **Words such as "Upside down" and "in front" say where the motor and its key really point.** No two
  orientations with the axle across the toy share their words, and no two sides do. (words.stet)
- **A motor is marked "Key behind wheel" exactly when it's mounted with its key on the left or the
  right, and the key's center is strictly inside the wheel's circle.** (mounting.stet, trial.stet)
- **Any side but the bottom can be allowed for the key.** Allowing or forbidding one changes nothing
  else about the toy. (toy.stet)

### Your choices

- **A motor is mounted as you chose, and marked "Your choice", exactly when that orientation works.**
  Otherwise it's mounted, or refused, as if you hadn't chosen. (trial.stet)
- **A choice changes no verdict, tab, distance, time, price or "Key behind wheel" mark.** (wishes.stet)
- **Making a choice or giving it up changes nothing about a motor with another name.** That the sixty
  names differ is only tested. (choices.stet, trial.stet)

### Examples and Undo

- **An example or an Undo sets just the design, and offers back the one that it replaced,** unless
  that's an unchanged example. Pressing that Undo gives exactly the same toy, finalists and choices,
  whatever was changed in between. (saved.stet)
- **Using or dismissing an Undo takes away only the offers with its id.** The ids are random. That
  they differ, and that the offers outlast a reload, is only tested. (saved.stet)

### Starting

- **A motor that mounts is marked as stalled exactly when, in some try, it has less torque than the toy
  needs to start.** It's then under "Won't move", and its row has no distance or time. The torques
  follow the formulas in launch.stet, with what the motor and the tires can give rounded down, and
  what the toy needs rounded up. (launch.stet, trial.stet, wishes.stet)
- **More weight, a softer floor or a weaker spring never cures a stall.** A spring that's too weak even
  with perfect gears always stalls. (launch.stet)
- **The verdict is the worst of a motor's tries,** and names a floor and a spring as "Several floors,
  and a weak spring" says above. (demands.stet, trial.stet)
- **Spare torque is the greatest whole percent that the spring can lose and stall on no floor that
  counts.** A motor that mounts is stalled exactly when a full spring stalls, or the allowance exceeds
  its spare torque. (demands.stet, trial.stet)

### Filters and prices

- **The matches are exactly the motors that move, and are within all four filters, in every try.** A
  moving motor's least and greatest figures are those of its tries. A spring between the full one
  and the weak one may still break a filter. (wishes.stet, trial.stet)
- **Ticking a floor never adds a match,** and changes no other tick, nor the allowance. (wishes.stet,
  demands.stet)
- **Raising the allowance never takes a motor off "Won't move".** It can turn one that's filtered out
  into a match, since the old weak spring is no longer tried. (wishes.stet)
- **The ticks and the allowance change no orientation, "Key behind wheel" mark, price or refusal to
  mount.** With no ticks and 0%, a motor has just one try, on the chosen floor with a full spring, and
  its verdict names no floor. (trial.stet)
- **A quote is exact to the fen.** It's for the number of toys or the minimum order, whichever is more,
  at the price of the largest break that it reaches. When a larger order is suggested, no order that
  covers your toys costs less. (pricing.stet)
- **A match's whole bill is at most your top price times your number of toys,** even with a minimum
  order. (wishes.stet)

### The lanes and the sliders

- **A motor that's entered gets a lane whenever one is free, and never a second.** Entering or
  withdrawing it leaves the other finalists in their lanes. When a save is read, each of its
  finalists that's in the catalog keeps one lane, and the other lanes are free. (lineup.stet)
- **One step of the weight's or the wheel's slider moves its figure in that step's direction, by at
  most 10% or 2 g or mm,** whichever is larger. The figure stays put only at its field's limit, which
  is where the slider ends. Up to 300 g and 80 mm the steps are 1, and those take at least half of
  each slider. (dial.stet)

## What's only tested

- **Distance and time** are within 0.2% of a slow simulation of the same physics, before they're
  rounded for the page. All sixty motors are tried on every floor, with full springs and weak ones:
  in a grid of toys from the least to the greatest, in random toys, and in toys that barely use up
  the spring, where the time is hardest to get right. Neither was compared with a real toy. The page
  says how the estimate works.
- **The catalog's own figures.** Each motor is compared with its data sheet in site/src/golden, and
  is quoted on both sides of each break in its price list there. Those files began as copies of the
  catalog, so they catch a later slip. A change that's meant has to be made in both.
- **The floors' figures** are those in the table below. The slow simulation has its own copy.
- **That a run goes only forward and comes to rest,** and slips just when it's marked as wheelspin.
- **That a typed size or weight is used exactly,** with up to 500 zeros after its tenths, that a
  comma is taken only for thousands, and that "。" follows the same rules as ".".
- **That a filter's slider sets the limit that it shows,** and can set one just above any motor's
  figure, in random and extreme toys.
- **That a motor's row, its key on the track and its newly opened sheet agree** on how it's mounted,
  and on whether the key is behind a wheel.
- **That Race and Replace enter and withdraw the right motors,** and that an arrow key moves a slider
  one step from the figure that's shown.
- **That scrolling never changes the toy, the filters or the race's time,** with six kinds of swipe
  from each of the eleven sliders, and that a tap or a sideways drag does what the mouse does. The
  fingers are Chromium's emulation, and no real phone was tried.
- **That Undo brings back whatever an example or another Undo replaced,** across reloads and tabs,
  and stays on offer until it's used or dismissed.
- **That the ticks and the allowance are saved,** that an older save opens without them, and that
  examples, Undo and "Clear filters" leave them alone.
- **That choices are saved,** that an older save opens without them, that they outlast changes to the
  toy, the filters and the track, and that an example clears them.
- **That a contrast theme hides nothing that's set.** test/contrast.mjs forces Chromium's light and
  dark colors, and reads the choices, words, filters and track back from the screen's pixels. Windows
  itself wasn't tried.
- **That each of the catalog's figures has a heading or a label,** on every tab. test/labels.mjs tries
  over 200 widths from 320 px up.
- **All that the page shows and does:** the form, the table, the sliders, the drawings, the marks
  for a choice and for a key behind a wheel, the sheet's buttons and floors, the chart, the race, its
  keys and saving. Page tests read words, figures and shapes back, and compare them with answers that
  were worked out separately.
  For two toys with a single try, they compare every motor's verdict and figures in the table with
  what was calculated. They also try wrong entries, two tabs at once, narrow screens and random use.

## What's checked as it runs

- A number that's typed outside its limits is refused, and a save that breaks them gives way to the
  duckling.
- A distance or a time that isn't a finite number panics, and is never shown.
- When the page is built, each price list has to rise in quantity and fall in price, and each axle has
  to be inside its casing.

## Choices where the brief is silent

- A casing that would touch the floor is refused, and a key is never allowed underneath.
- An exact fit counts, so take your tolerance off the cavity. The axle and the key may come out
  anywhere on their sides.
- A key is behind a wheel if it's on the left or the right, and its center is strictly inside the
  wheel's circle. That takes a removable key and a hole, so a motor that mounts that way is marked
  "Key behind wheel" in its row, on whichever tab, and in its lane, and its sheet says so too. The
  mark changes no verdict, tab, orientation, run or price. A motor that won't mount has none.
- The toy's weight leaves out the motor, which is added. A run is the same in every orientation that
  works.
- You can choose the orientation that the page would have, and it then stays put as the toy changes.
- "Let the page choose" turns the sheet to the page's orientation. Neither button restarts the race.
- A motor with just enough torque is a "Clean start".
- A floor that's both chosen and ticked is tried once, and at 0% there's no weak spring to try.
- The sheet's chart shows the chosen floor and a full spring, whichever springs are racing.
- The track's switch isn't saved. The race goes back to the line when its springs change, but not
  when a floor is ticked.
- A finalist that stays on the line says why, as in "Spins in place here", beneath its row's verdict.
- The track shows a toy's right side, so a key on its left is drawn as a dashed outline.
- Spare torque is only about stalling, so a motor that spins in place may have some.
- Sorting by verdict goes by its name, and not by the floor that it blames.
- A motor that spins its wheels but gets away is offered, with a warning. One that spins in place
  isn't.
- Winding effort is the torque of the key's last turn.
- Prices are in yuan. The price per toy is the whole order divided among the toys and rounded up, so
  it counts the spare motors in a minimum order.
- The price filter judges the quote for the number of toys entered. Only the sheet suggests a larger,
  cheaper order.
- The weight's slider goes by 10 g above 300 g, and the wheel's by 2 mm above 80 mm. A typed figure
  stays exactly as it is until its slider is moved.
- A finger sets a slider once it has set off sideways, or as it lifts from a tap. One that scrolls,
  zooms or stops a coasting page changes nothing, even for a moment.
- The filters' sliders go evenly up to 20 m, 80 s and ¥8, and by ever larger round numbers after that.
- On a full track, a new finalist may replace the one in the last lane. If that one has been replaced
  by the time you answer, you're asked again, and if the new one no longer mounts, you're told.
- In a contrast theme, whatever is set is filled, and the track is drawn in lines. The floors'
  swatches, the toys, the keys and a sheet's pictures keep their own colors.
- A finalist keeps its lane when the toy changes, and says so if it now stalls or won't mount.
- Sizes and weights go by tenths. A cavity is 1 to 300 mm each way, a wheel 5 to 200 mm and a toy 1
  to 2,000 g, and you can make up to 1,000,000.
- Zeros after the tenths make no difference, so 12.50 is 12.5. A finer figure is refused, and never
  rounded. In a size or a weight, whatever the browser's language, a comma can only mark the
  thousands, as in 1,500. So 1,50 and 12,5 are refused. A point always marks the decimals, and so
  does a Chinese keyboard's full stop, as in 12。5.

The floors have these made-up figures. Grip is the tires' coefficient of friction, and sink is how far
ahead of the axle the floor pushes back on a rolling wheel.

| Floor | Glazed tile | Wood | Foam mat | Carpet | Shaggy rug |
|-|-|-|-|-|-|
| Grip | 0.35 | 0.55 | 0.90 | 0.75 | 0.65 |
| Sink, mm | 0.35 | 0.6 | 1.3 | 2.2 | 3.6 |

## Stet's parts

The page uses the starter's look, icons, extra/data_table, and the dialog, tabs, toasts, tooltips and
range slider. It leaves out four that might have fitted:

- The combobox's MultiSelect, since five sides or floors are quicker to see and tick as checkboxes.
- extra/sortable, since the order of the lanes means nothing.
- extra/panes, since the form has one useful width, and stacks on a phone.
- extra/zoomable, since a drawing has only a few shapes, and its sizes are written under it.
