// The panel in which the designer describes her toy. Each part reads the project, and writes to it.
import icons { Icon }
import ./demands { Allowance }
import ./dial { Dial }
import ./examples { Example }
import ./geometry { Block, Mm }
import ./pricing { Quantity }
import ./project { set_toy }
import ./toy { Floor, Grams, KeySide, Toy, possible_key_sides }
import ./typed { Typed, TypedDiameter, TypedLength, TypedWeight }

data Numbers {
  length: TypedLength,
  width: TypedLength,
  height: TypedLength,
  weight: TypedWeight,
  wheel: TypedDiameter,
  allowance: Allowance,
  toys: Quantity,
}

live saved_numbers = Numbers {
  length: Typed { tenths: project.toy.cavity.length.units },
  width: Typed { tenths: project.toy.cavity.width.units },
  height: Typed { tenths: project.toy.cavity.height.units },
  weight: Typed { tenths: project.toy.weight.units },
  wheel: Typed { tenths: project.toy.wheel.units },
  allowance: project.demands.allowance,
  toys: project.toys,
}

// A field keeps half-typed text only if it's tied to a var, so each is tied to its number here.
// That's saved at every key. If it waited for the focus to leave, the table would shift under the
// click that took the focus.
var draft = @saved_numbers

// A slider, an example, an Undo or another tab may change a number too.
task follow_project {
  restart on @saved_numbers

  @draft = @saved_numbers
}

fn save_measurements() {
  cavity = Block {
    length: @draft.length.mm(),
    width: @draft.width.mm(),
    height: @draft.height.mm(),
  }

  set_toy(Toy { ..project.toy, cavity, weight: @draft.weight.grams(), wheel: @draft.wheel.mm() })
}

pub view ToyForm() {
  <section class="toy" aria-label="Your toy">
    <h2>"Your toy"</h2>
    <Examples/>
    <Cavity/>
    <KeySides/>
    <Weight/>
    <Wheel/>
    <Floors/>
    <OtherFloors/>
    <WeakSpring/>
    <ToysToMake/>
  </section>
}

view Examples() {
  toy = project.toy

  <div class="segmented" role="group" aria-label="Examples">
    for example in Example.all {
      <button class="small" aria-pressed={example.toy() == toy} on.click={project.load(example)}>
        {example.label}
      </button>
    }
  </div>
}

view Cavity() {
  <fieldset on.input={save_measurements()}>
    <legend>"Motor cavity, mm"</legend>
    <div class="cavity">
      <label>"Length" <input inputmode="decimal" value={edit @draft.length}/></label>
      <label>"Width" <input inputmode="decimal" value={edit @draft.width}/></label>
      <label>"Height" <input inputmode="decimal" value={edit @draft.height}/></label>
    </div>
    <small class="limits">"Enter from 1 to 300 mm, to a tenth."</small>
  </fieldset>
}

fn allow_key(side: KeySide, is_allowed: Bool) { set_toy(project.toy.with_key(side, is_allowed)) }

view KeySides() {
  allowed = project.toy.key_sides

  <fieldset>
    <legend>"Sides where the key may go"</legend>
    <div class="choices">
      for side in possible_key_sides() {
        <label class="choice side-name">
          <input type="checkbox" checked={allowed.has(side)} on.change={allow_key(side, checked)}/>
          {side.name}
        </label>
      }
    </div>
    if allowed.is_empty() {
      <small class="danger" role="alert">"Allow at least one side, or nobody can wind it."</small>
    }
  </fieldset>
}

view Weight() {
  <DialEntry
    id="weight"
    dial={:weight}
    label="Weight without motor"
    unit="g"
    slider_label="Adjust the weight"
    figure={@draft.weight}
    value={edit @draft.weight}
    on.slide={set_toy(Toy { ..project.toy, weight: Grams(value) })}
  />
}

view Wheel() {
  <DialEntry
    id="wheel"
    dial={:wheel}
    label="Wheel diameter"
    unit="mm"
    slider_label="Adjust the wheels"
    figure={@draft.wheel}
    value={edit @draft.wheel}
    on.slide={set_toy(Toy { ..project.toy, wheel: Mm(value) })}
  />
}

view Floors() {
  <fieldset>
    <legend>"Floor"</legend>
    <div class="choices">
      for floor in Floor.all {
        <label class="choice">
          <input
            type="radio"
            name="floor"
            checked={floor == project.toy.floor}
            on.change={set_toy(Toy { ..project.toy, floor })}
          />
          <span class="swatch floor-{floor.name}"></span>
          {floor.label}
        </label>
      }
    </div>
  </fieldset>
}

view OtherFloors() {
  ticks = project.demands.ticks

  <fieldset>
    <legend>"Must also work on"</legend>
    <div class="choices">
      for floor in Floor.all {
        <label class="choice tick">
          <input
            type="checkbox"
            aria-label="Must also work on {floor.label}"
            checked={ticks.has(floor)}
            on.change={project.set_tick(floor, checked)}
          />
          <Icon name={if ticks.has(floor) { icons.square_check } else { icons.square }}/>
          {floor.label}
        </label>
      }
    </div>
  </fieldset>
}

view WeakSpring() {
  <div>
    <Entry
      id="allowance"
      label="Allow for a weak spring, %"
      limits="Enter a whole percent from 0 to 30."
      inputmode="numeric"
      aria-describedby="springs-tried"
      value={edit @draft.allowance}
      on.input={project.set_allowance(@draft.allowance)}
    />
    <small id="springs-tried" class="hint muted">
      "A full spring and one this much weaker are tried. Springs between those aren't."
    </small>
  </div>
}

view ToysToMake() {
  <Entry
    id="toys"
    label="Toys to make"
    limits="Enter a whole number from 1 to 1,000,000."
    inputmode="numeric"
    value={edit @draft.toys}
    on.input={project.set_toys(@draft.toys)}
  />
}

// A number's field, with its label beside it. Its `limits` show while the entry is wrong.
view Entry(id: HtmlName, label: Str, limits: Str, children: view(), ...input) {
  <div class="entry">
    <label for={id}>{label}</label>
    <input id={id} .../>
    <small class="limits">{limits}</small>
    children()
  </div>
}

// A measurement's field, with a slider under it that stands at `figure`.
view DialEntry(
  id: HtmlName,
  dial: Dial,
  label: Str,
  unit: Str,
  slider_label: Str,
  figure: Typed,
  on.slide: Int,
  ...Entry,
) {
  <Entry
    id={id}
    label="{label}, {unit}"
    limits="Enter from {dial.least} to {dial.most.with_commas()} {unit}, to a tenth."
    inputmode="decimal"
    on.input={save_measurements()}
    ...
  >
    <input
      type="range"
      aria-label={slider_label}
      aria-valuetext="{figure} {unit}"
      min={dial.least}
      max={dial.top()}
      value={dial.position_of(figure.tenths)}
      on.input={on.slide(dial.figure_at(value))}
    />
  </Entry>
}
