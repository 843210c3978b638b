// The part of a motor's sheet that shows each way it was tried, and lets the designer choose one.
import icons { Icon }
import ./blueprint { Blueprint }
import ./geometry { Orientation, orientations }
import ./motor { Casing }
import ./mounting { fault_of, is_key_behind_wheel }
import ./toy { Toy }
import ./trial { Trial }
import ./verdict { ChoiceMark }
import ./words

pub view Fitting(trial: Trial, toy: Toy, on.choose: Orientation?) {
  var picked: Orientation? = none
  live shown = @picked else trial.opening_way()

  // This disables its own button, so the focus moves on to the way that the page chose.
  fn give_up_choice() {
    on.choose(none)
    @picked = none
    Window.focus("shown-way")
  }

  casing = trial.motor.casing

  <section class="stack">
    <h3>"How it mounts"</h3>
    <Blueprint casing={casing} orientation={@shown} toy={toy}/>
    <p class="fit" role="status">{explain(casing, @shown, toy)}</p>
    <div class="ways" role="group" aria-label="Orientations">
      for at, way in orientations() key at {
        fault = fault_of(casing, way, toy)
        if fault == :axle_not_across { continue }
        <button
          id={if way == @shown { some("shown-way") } else { none }}
          class="plain way"
          class.works={fault is none}
          aria-pressed={way == @shown}
          on.click={@picked = way}
        >
          <Icon name={if fault is none { icons.check } else { icons.x }}/>
          <span>
            <b>{words.posture(way)}</b>
            <small>{fault?.label else "Works"}</small>
            if way == trial.choice { <ChoiceMark trial={trial}/> }
          </span>
        </button>
      }
    </div>
    if trial.choice is some(way) and not trial.is_as_chosen() {
      <p class="kept">
        "You chose “{words.posture(way)}”, which doesn't work in your toy now. It will be used again when it does."
      </p>
    }
    <div class="row">
      <button
        class="primary"
        disabled={fault_of(casing, @shown, toy) is not none}
        on.click={on.choose(@shown)}
      >
        "Use this way"
      </button>
      <button disabled={trial.choice is none} on.click={give_up_choice()}>
        "Let the page choose"
      </button>
    </div>
    <small class="muted">
      "“Turned” swaps the motor's left and right. In its other 16 orientations, the axle doesn't point at the wheels."
    </small>
  </section>
}

fn explain(casing: Casing, way: Orientation, toy: Toy) -> Text {
  (room, cavity) = (words.size(way.turn(casing.block)), words.size(toy.cavity))
  key = words.key_place(casing, way)
  match fault_of(casing, way, toy) {
    none if is_key_behind_wheel(casing, way, toy) => "It takes {room} of your {cavity}. The key is {key}, behind the wheel, so plan a removable key and a hole for it."
    none => "It takes {room} of your {cavity}. The key is {key}."
    some(:axle_not_across) => "This way, the axle doesn't point at the wheels."
    some(:backward) => "This way, the axle would drive the toy backward."
    some(:too_big) => "This way, it needs {room}, and your cavity is {cavity}."
    some(:key_blocked) => "This way, the key would be {key}, where it isn't allowed."
    some(:scrapes) => {
      least = casing.reach(way.face_at(:bottom)) * 2
      "This way, the casing would scrape the floor. It needs wheels larger than {words.mm(least)} mm."
    }
  }
}
