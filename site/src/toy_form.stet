// The panel in which the designer describes her toy.
import icons { Icon }
import ./demands { Allowance }
import ./dial { Dial }
import ./examples { Example }
import ./geometry { Block }
import ./pricing { Quantity }
import ./project { set_toy }
import ./toy { Floor, KeySide, Toy, possible_key_sides }
import ./typed { Typed, TypedDiameter, TypedLength, TypedWeight }

data Figures {
  length: TypedLength,
  width: TypedLength,
  height: TypedLength,
  weight: TypedWeight,
  wheel: TypedDiameter,
}

fn Figures.new(toy: Toy) -> Figures {
  Figures {
    length: Typed { tenths: toy.cavity.length.units },
    width: Typed { tenths: toy.cavity.width.units },
    height: Typed { tenths: toy.cavity.height.units },
    weight: Typed { tenths: toy.weight.units },
    wheel: Typed { tenths: toy.wheel.units },
  }
}

fn Figures.save(self) {
  cavity = Block { length: @length.mm(), width: @width.mm(), height: @height.mm() }
  set_toy(Toy { ..project.toy, cavity, weight: @weight.grams(), wheel: @wheel.mm() })
}

// A number takes effect as it's typed. If it waited for the focus to leave, the table would shift
// under the click that took the focus.
pub view ToyForm(toy: Toy, toys: Quantity) {
  var draft = Figures(toy)
  var draft_toys = toys

  task follow_project {
    restart on toy, toys

    (@draft, @draft_toys) = (Figures(toy), toys)
  }

  <section class="toy" aria-label="Your toy">
    <h2>"Your toy"</h2>
    <Examples toy={toy}/>
    <fieldset on.input={@draft.save()}>
      <legend>"Motor cavity, mm"</legend>
      <div class="cavity">
        <label>"Length" <input inputmode="decimal" value={edit @draft.length}/></label>
        <label>"Width" <input inputmode="decimal" value={edit @draft.width}/></label>
        <label>"Height" <input inputmode="decimal" value={edit @draft.height}/></label>
      </div>
      <small class="limits">"Enter from 1 to 300 mm, to a tenth."</small>
    </fieldset>
    <KeySides allowed={toy.key_sides}/>
    <div class="dial" on.input={@draft.save()}>
      <label for="weight">"Weight without motor, g"</label>
      <input id="weight" inputmode="decimal" value={edit @draft.weight}/>
      <small class="limits">"Enter from 1 to 2,000 g, to a tenth."</small>
      <Slider
        aria-label="Adjust the weight"
        aria-valuetext="{toy.weight} g"
        dial={:weight}
        tenths={toy.weight.units}
        on.slide={@draft.weight = Typed { tenths: value * 10 }}
      />
    </div>
    <div class="dial" on.input={@draft.save()}>
      <label for="wheel">"Wheel diameter, mm"</label>
      <input id="wheel" inputmode="decimal" value={edit @draft.wheel}/>
      <small class="limits">"Enter from 5 to 200 mm, to a tenth."</small>
      <Slider
        aria-label="Adjust the wheels"
        aria-valuetext="{toy.wheel} mm"
        dial={:wheel}
        tenths={toy.wheel.units}
        on.slide={@draft.wheel = Typed { tenths: value * 10 }}
      />
    </div>
    <Floors chosen={toy.floor}/>
    <OtherFloors ticks={project.demands.ticks}/>
    <WeakSpring allowance={project.demands.allowance}/>
    <div class="dial" on.input={project.set_toys(@draft_toys)}>
      <label for="toys">"Toys to make"</label>
      <input id="toys" inputmode="numeric" value={edit @draft_toys}/>
      <small class="limits">"Enter a whole number from 1 to 1,000,000."</small>
    </div>
  </section>
}

view Slider(dial: Dial, tenths: Int, on.slide: Int, ...input) {
  <input
    type="range"
    min={dial.least}
    max={dial.top()}
    value={dial.position_of(tenths)}
    on.input={on.slide(dial.figure_at(value))}
    ...
  />
}

view Examples(toy: Toy) {
  <div class="segmented" role="group" aria-label="Examples">
    for example in Example.all {
      <button class="small" aria-pressed={example.toy() == toy} on.click={project.load(example)}>
        {example.label}
      </button>
    }
  </div>
}

fn allow_key(side: KeySide, is_allowed: Bool) { set_toy(project.toy.with_key(side, is_allowed)) }

view KeySides(allowed: [KeySide]) {
  <fieldset>
    <legend>"Sides where the key may go"</legend>
    <div class="choices">
      for side in possible_key_sides() {
        <label class="choice side-name">
          <input type="checkbox" checked={allowed.has(side)} on.change={allow_key(side, checked)}/>
          {side.name}
        </label>
      }
    </div>
    if allowed.is_empty() {
      <small class="danger" role="alert">"Allow at least one side, or nobody can wind it."</small>
    }
  </fieldset>
}

view Floors(chosen: Floor) {
  <fieldset>
    <legend>"Floor"</legend>
    <div class="choices">
      for floor in Floor.all {
        <label class="choice">
          <input
            type="radio"
            name="floor"
            checked={floor == chosen}
            on.change={set_toy(Toy { ..project.toy, floor })}
          />
          <span class="swatch floor-{floor.name}"></span>
          {floor.label}
        </label>
      }
    </div>
  </fieldset>
}

view OtherFloors(ticks: [Floor]) {
  <fieldset>
    <legend>"Must also work on"</legend>
    <div class="choices">
      for floor in Floor.all {
        <label class="choice tick">
          <input
            type="checkbox"
            aria-label="Must also work on {floor.label}"
            checked={ticks.has(floor)}
            on.change={project.set_tick(floor, checked)}
          />
          <Icon name={if ticks.has(floor) { icons.square_check } else { icons.square }}/>
          {floor.label}
        </label>
      }
    </div>
  </fieldset>
}

view WeakSpring(allowance: Allowance) {
  var draft = allowance

  task follow_project {
    restart on allowance

    @draft = allowance
  }

  <div>
    <div class="dial" on.input={project.set_allowance(@draft)}>
      <label for="allowance">"Allow for a weak spring, %"</label>
      <input
        id="allowance"
        inputmode="numeric"
        aria-describedby="springs-tried"
        value={edit @draft}
      />
      <small class="limits">"Enter a whole percent from 0 to 30."</small>
    </div>
    <small id="springs-tried" class="hint muted">
      "A full spring and one this much weaker are tried. Springs between those aren't."
    </small>
  </div>
}
