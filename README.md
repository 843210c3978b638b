# Motors for a Windup Toy

A catalog of sixty made-up spring motors, sorted by what each one would do inside your toy. It's a
web page with no server, written in Stet. Stet's pages are experimental, and this one has only been
tried in Chromium.

1. **Describe the toy:** its cavity, the sides where the key may go, its weight, its wheels, the
   floor and how many you'll make. Or start from one of four examples.
2. **Filter** by distance, running time, winding effort and price. Motors that are filtered out,
   won't move or won't mount stay on tabs of their own.
3. **Click a motor's name** for scale drawings of its orientations, a chart of its fading torque and
   its price breaks.
4. **Press Race** on up to four motors, and let them go. You can pause the race or scrub through it.

Your toy, filters and finalists are saved in the browser.

    stet run --watch    # serves the page, and needs Node 22.15 or later
    stet test           # some tests need Chromium
    stet prove
    stet release        # writes the site to site/dist

## The rules, and what's proved

These are proved for any motor and toy, whenever the calculation returns. The files are in site/src.

- **A motor is offered only in an orientation that fits the cavity, puts the key on an allowed side,
  drives forward and clears the floor.** It's said not to mount only if none of its 24 orientations
  does all that. The claims describe this with vectors, apart from the code's own tables.
  (geometry.stet, mounting.stet, trial.stet)
- **A motor that mounts is marked as stalled exactly when its torque is less than the toy needs to
  start.** Its run then ends where it began, and it's never a match. More weight never cures a stall,
  and a spring too weak even for perfect gears always stalls. Beyond that, the formulas for the
  torques are only tested. (launch.stet, run.stet, trial.stet)
- **A quote is exact to the fen.** It's for the number of toys or the minimum order, whichever is
  more, at the price of the largest break that it reaches. When a larger order is suggested, no
  order that covers your toys costs less. (pricing.stet)
- **The matches are exactly the motors that move and are within all four filters.** A minimum order
  can't take a match's bill past your top price times your number of toys. (wishes.stet)

## What's only tested

- **Distance and time.** For the example toys, and some other cases, they're within 1% of a slow
  simulation of the same physics, apart from rounding. Neither was compared with a real toy, and
  the figures for the floors are made up too. The page says how the estimate works.
- **Which reason is given** for a motor that won't mount.
- **All that the page shows and does:** the table, the sliders, the drawings, the chart, the race
  and saving. Page tests read figures and shapes back, and compare them with answers that were
  worked out separately. They also try wrong entries, narrow screens and random use.

## Choices where the brief is silent

- A casing that would touch the floor is refused, and a key is never allowed underneath.
- An exact fit counts, so take your tolerance off the cavity. The axle and the key may come out
  anywhere on their sides. If a key comes out behind a wheel, the motor's sheet says so, but it's
  still offered.
- The toy's weight leaves out the motor, which is added. A run is the same in every orientation that
  works.
- A motor that spins its wheels but gets away is offered, with a warning. One that spins in place
  isn't.
- Winding effort is the torque of the key's last turn.
- Prices are in yuan. The price per toy is the whole order divided among the toys and rounded up, so
  it counts the spare motors in a minimum order.
- A finalist keeps its lane when the toy changes, and says so if it now stalls or won't mount.
- Sizes and weights go by tenths. A cavity is 1 to 300 mm each way, a wheel 5 to 200 mm and a toy 1
  to 2,000 g, and you can make up to 1,000,000.

The floors have these made-up figures. Grip is the tires' coefficient of friction, and sink is how far
ahead of the axle the floor pushes back on a rolling wheel.

| Floor | Glazed tile | Wood | Foam mat | Carpet | Shaggy rug |
|-|-|-|-|-|-|
| Grip | 0.35 | 0.55 | 0.90 | 0.75 | 0.65 |
| Sink, mm | 0.35 | 0.6 | 1.3 | 2.2 | 3.6 |

## Stet's parts

The page uses the starter's look, icons, extra/data_table, and the dialog, tabs, toasts, tooltips and
range slider. It leaves out four that might have fitted:

- The combobox's MultiSelect, since five sides are quicker to see and tick as checkboxes.
- extra/sortable, since the order of the lanes means nothing.
- extra/panes, since the form has one useful width, and stacks on a phone.
- extra/zoomable, since a drawing has only a few shapes, and its sizes are written under it.
