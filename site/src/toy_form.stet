// The panel in which the designer describes her toy.
import widgets/toasts
import ./examples { Example }
import ./geometry { Block, Length }
import ./project { set_toy }
import ./toy { Floor, KeySide, Toy }

const key_sides: List<KeySide> = [:left, :right, :top, :front, :rear]

pub view ToyForm(toy: Toy) {
  <section class="toy" aria-label="Your toy">
    <h2>"Your toy"</h2>
    <Examples toy={toy}/>
    <Cavity cavity={toy.cavity} on.change={set_toy(Toy { ..project.toy, cavity: value })}/>
    <KeySides allowed={toy.key_sides}/>
    <div class="dial">
      <label for="weight">"Weight without motor, g"</label>
      <input
        id="weight"
        inputmode="decimal"
        value={toy.weight}
        on.change={set_toy(Toy { ..project.toy, weight: value })}
      />
      <input
        type="range"
        aria-label="Adjust the weight"
        min="1"
        max="300"
        value={toy.weight}
        on.input={set_toy(Toy { ..project.toy, weight: value })}
      />
    </div>
    <div class="dial">
      <label for="wheel">"Wheel diameter, mm"</label>
      <input
        id="wheel"
        inputmode="decimal"
        value={toy.wheel}
        on.change={set_toy(Toy { ..project.toy, wheel: value })}
      />
      <input
        type="range"
        aria-label="Adjust the wheels"
        min="5"
        max="80"
        value={toy.wheel}
        on.input={set_toy(Toy { ..project.toy, wheel: value })}
      />
    </div>
    <Floors chosen={toy.floor}/>
    <div class="dial">
      <label for="toys">"Toys to make"</label>
      <input
        id="toys"
        inputmode="numeric"
        value={project.toys}
        on.change={project.set_toys(value)}
      />
    </div>
  </section>
}

// An example replaces whatever was entered, so it can be undone.
action load(example: Example) {
  overlap if running

  before = project.toy
  set_toy(example.toy())
  if Example.all.any(other => other.toy() == before) { return }
  if await toasts.show_with_button("The {example.name} replaced your toy.", "Undo") {
    set_toy(before)
  }
}

view Examples(toy: Toy) {
  <div class="segmented" role="group" aria-label="Examples">
    for example in Example.all {
      <button class="small" aria-pressed={example.toy() == toy} on.click={load(example)}>
        {example.label}
      </button>
    }
  </div>
}

view Cavity(cavity: Block, on.change: Block) {
  <fieldset>
    <legend>"Motor cavity, mm"</legend>
    <div class="cavity">
      <LengthField
        label="Length"
        length={cavity.length}
        on.change={on.change(Block { ..cavity, length: value })}
      />
      <LengthField
        label="Width"
        length={cavity.width}
        on.change={on.change(Block { ..cavity, width: value })}
      />
      <LengthField
        label="Height"
        length={cavity.height}
        on.change={on.change(Block { ..cavity, height: value })}
      />
    </div>
  </fieldset>
}

view LengthField(label: Str, length: Length, on.change: Length) {
  <label>{label} <input inputmode="decimal" value={length} on.change={on.change(value)}/></label>
}

fn allow_key(side: KeySide, is_allowed: Bool) {
  toy = project.toy
  allowed =
    key_sides.filter(other => if other == side { is_allowed } else { toy.key_sides.has(other) })
  set_toy(Toy { ..toy, key_sides: allowed })
}

view KeySides(allowed: [KeySide]) {
  <fieldset>
    <legend>"Sides where the key may go"</legend>
    <div class="choices">
      for side in key_sides {
        <label class="choice side-name">
          <input type="checkbox" checked={allowed.has(side)} on.change={allow_key(side, checked)}/>
          {side.name}
        </label>
      }
    </div>
    if allowed.is_empty() {
      <small class="danger" role="alert">"Allow at least one side, or nobody can wind it."</small>
    }
  </fieldset>
}

view Floors(chosen: Floor) {
  <fieldset>
    <legend>"Floor"</legend>
    <div class="choices">
      for floor in Floor.all {
        <label class="choice">
          <input
            type="radio"
            name="floor"
            checked={floor == chosen}
            on.change={set_toy(Toy { ..project.toy, floor })}
          />
          <span class="swatch floor-{floor.name}"></span>
          {floor.label}
        </label>
      }
    </div>
  </fieldset>
}
