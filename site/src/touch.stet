// A browser sets a slider as soon as a finger lands on it, before it can know whether that finger
// has come to scroll. So the slider is held still until the touch proves to be a tap or a drag.
import browser

type Gesture = undecided | sliding | scrolling

// A slider that has a finger on it.
data Contact {
  slider: HTMLInputElement,
  top: F64,  // Where the slider was on the screen when the finger landed.
  landed: (F64, F64),
  position: Text,        // The slider's value, just before the browser last moved it.
  wanted: Text? = none,  // The value that the browser tried to give it.
  gesture: Gesture = :undecided,
}

// A finger that stops a coasting page looks like any other, except that the slider moves under it.
fn Contact.is_undecided(self) -> Bool {
  @gesture == :undecided and @slider.get_bounding_client_rect().top == @top
}

// A finger that has gone fewer pixels than this may still be tapping.
const wobble = 8.0

var contacts: List<Contact> = []

// This covers every slider inside `area`, and leaves the mouse and the keys alone.
pub fn steady_sliders(area: HTMLElement) {
  area.on_touchstart(event => land(event), passive: true)
  area.on_touchmove(event => follow(event), passive: true)
  area.on_input(event => hold_back(event), capture: true)
  area.on_pointercancel(_ => give_way())
  area.on_touchend(event => lift(event))
  area.on_touchcancel(event => {
    give_way()
    lift(event)
  })
}

fn contact_for(event: Event) -> Size? {
  input = try event.target_element?.as<HTMLInputElement>()
  @contacts.find_where(contact => contact.slider == input)
}

fn land(event: TouchEvent) {
  input = event.target_element?.as<HTMLInputElement>()
  if input is some(slider) and slider.type == "range" and contact_for(event) is none {
    finger = event.changed_touches[0]
    @contacts.push(Contact {
      slider,
      top: slider.get_bounding_client_rect().top,
      landed: (finger.client_x, finger.client_y),
      position: slider.value,
    })
  }

  if event.touches.size > 1 { give_way() }
}

// A true diagonal isn't a drag, since the browser scrolls for it.
fn follow(event: TouchEvent) {
  at = contact_for(event) else return
  edit contact = @contacts[at]
  contact.position = contact.slider.value
  finger = event.changed_touches[0]
  across = (finger.client_x - contact.landed.0).abs()
  down = (finger.client_y - contact.landed.1).abs()
  if contact.is_undecided() and max(across, down) >= wobble {
    contact.gesture = if across > down { :sliding } else { :scrolling }
  }
}

fn hold_back(event: Event) {
  at = contact_for(event) else return
  edit contact = @contacts[at]
  if contact.gesture == :sliding { return }
  event.stop_propagation()
  contact.wanted = contact.slider.value
  contact.slider.value = contact.position
}

fn give_way() {
  for edit contact in @contacts { contact.gesture = :scrolling }
}

// A finger that lifts before it has gone anywhere was tapping.
fn lift(event: TouchEvent) {
  at = contact_for(event) else return
  if not event.target_touches.is_empty() { return }
  contact = @contacts.remove(at)
  if contact.is_undecided() and contact.wanted is some(position) {
    let_through(contact.slider, position)
  }
}

action let_through(slider: HTMLInputElement, position: Text) {
  queue if running

  slider.value = position
  _ = await slider.dispatch_event(Event("input", bubbles: true))
}
