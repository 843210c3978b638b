// What the designer has entered, which is saved in the browser, and all that follows from it.
import json { Json }
import storage
import ./catalog
import ./choices { Choices }
import ./demands { Allowance, Demands }
import ./examples { Design, Example }
import ./geometry { Orientation }
import ./lineup { Lineup }
import ./pricing { Quantity }
import ./toy { Floor, Toy }
import ./trial { Trial, try_motor }
import ./wishes { Band, Measure, Wishes }

data Saved {
  toy: Toy,
  toys: Quantity = 2000,
  wishes: Wishes = Wishes {},
  lineup: Lineup = Example.duckling.lineup(),
  demands: Demands = Demands {},
  choices: Choices = Choices {},
}

Saved is Json

fn read_save(text: Str) -> Saved? {
  saved = try json.try_decode<Saved>(text)
  Saved { ..saved, lineup: saved.lineup.limited_to(catalog.motors.map(motor => motor.name)) }
}

live store = storage.slot("project", Saved { toy: Example.duckling.toy() }, from_text: read_save)

pub live toy = @store.value.toy
pub live toys = @store.value.toys
pub live wishes = @store.value.wishes
pub live lineup = @store.value.lineup
pub live demands = @store.value.demands
live choices = @store.value.choices
pub live trials = catalog.motors.map(motor => try_motor(motor, @toy, @toys, @demands, @choices))

pub fn trial_of(name: Str) -> Trial? { @trials.first_where(trial => trial.motor.name == name) }

pub fn set_toy(changed: Toy) { @store.change(saved => saved.toy = changed) }

// Returns the design that it replaced, as that was last saved by any tab.
pub fn swap_design(design: Design) -> Design {
  @store.change(saved => Design {
    toy: replace(edit saved.toy, design.toy),
    lineup: replace(edit saved.lineup, design.lineup),
    choices: replace(edit saved.choices, design.choices),
  })
}

pub fn set_toys(count: Quantity) { @store.change(saved => saved.toys = count) }

pub fn set_tick(floor: Floor, is_ticked: Bool) {
  @store.change(saved => saved.demands = saved.demands.with_tick(floor, is_ticked))
}

pub fn set_allowance(percent: Allowance) {
  @store.change(saved => saved.demands.allowance = percent)
}

// With none, the page chooses.
pub fn set_choice(name: Str, way: Orientation?) {
  @store.change(saved => saved.choices = saved.choices.with_way(name, way))
}

pub fn set_band(measure: Measure, band: Band) {
  @store.change(saved => saved.wishes.band(measure) = band)
}

pub fn clear_wishes() { @store.change(saved => saved.wishes = Wishes {}) }

pub fn enter(name: Str) -> Bool { @store.change(saved => saved.lineup.enter(name)) }

pub fn withdraw(name: Str) { @store.change(saved => saved.lineup.withdraw(name)) }
