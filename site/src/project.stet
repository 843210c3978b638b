// What the designer has entered, which is saved in the browser, and all that follows from it.
import page
import storage
import ./catalog
import ./demands { Allowance }
import ./examples { Example }
import ./geometry { Orientation }
import ./pricing { Quantity }
import ./saved { Saved, Undo, read_save }
import ./toy { Floor, Toy }
import ./trial { Trial, try_motor }
import ./wishes { Band, Measure, Wishes }

live store = storage.slot("project", Saved { toy: Example.duckling.toy() }, from_text: read_save)

pub live toy = @store.value.toy
pub live toys = @store.value.toys
pub live wishes = @store.value.wishes
pub live lineup = @store.value.lineup
pub live demands = @store.value.demands
live choices = @store.value.choices
pub live undos = @store.value.undos
pub live trials = catalog.motors.map(motor => try_motor(motor, @toy, @toys, @demands, @choices))

pub fn trial_of(name: Str) -> Trial? { @trials.first_where(trial => trial.motor.name == name) }

pub fn set_toy(changed: Toy) { @store.change(saved => saved.toy = changed) }

pub fn load(example: Example) {
  new_id = page.uuid()
  @store.change(saved => saved.load(example, new_id))
}

pub fn go_back(undo: Undo) {
  new_id = page.uuid()
  @store.change(saved => saved.go_back(undo, new_id))
}

pub fn dismiss(undo: Undo) { @store.change(saved => saved.dismiss(undo)) }

pub fn set_toys(count: Quantity) { @store.change(saved => saved.toys = count) }

pub fn set_tick(floor: Floor, is_ticked: Bool) {
  @store.change(saved => saved.demands = saved.demands.with_tick(floor, is_ticked))
}

pub fn set_allowance(percent: Allowance) {
  @store.change(saved => saved.demands.allowance = percent)
}

// With none, the page chooses.
pub fn set_choice(name: Str, way: Orientation?) {
  @store.change(saved => saved.choices = saved.choices.with_way(name, way))
}

pub fn set_band(measure: Measure, band: Band) {
  @store.change(saved => saved.wishes.band(measure) = band)
}

pub fn clear_wishes() { @store.change(saved => saved.wishes = Wishes {}) }

pub fn enter(name: Str) -> Bool { @store.change(saved => saved.lineup.enter(name)) }

pub fn withdraw(name: Str) { @store.change(saved => saved.lineup.withdraw(name)) }
