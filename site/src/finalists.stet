// Choosing the motors that go on the track.
import icons { Icon }
import widgets/toasts
import ./lineup { lane_count }
import ./project
import ./trial { Trial }

action enter(name: Text) {
  restart if running for name

  // It asks again if someone else has replaced `last` in the meantime.
  while not project.enter(name) {
    last = project.lineup.lanes[lane_count - 1] else panic("the track is full")
    question = "There's no lane free for {name}."
    if not await toasts.show_with_button(question, "Replace {last}") { return }

    // The toy may have changed, or a lane come free, while the question was showing.
    if project.trial_of(name)?.outcome is some(:refused(_)) {
      toasts.show("{name} no longer mounts in your toy.")
      return
    }

    if project.enter(name) { return }
    project.withdraw(last)
  }
}

// A motor that won't mount can't be entered, though it can be withdrawn if it's there already.
pub view FinalistButton(trial: Trial) {
  name = trial.motor.name
  lane = project.lineup.lane_of(name)

  if lane is none and trial.outcome is :refused(_) { return }

  <button
    class="small lane-{(lane else 0) + 1}"
    aria-label="Race {name}"
    aria-pressed={lane is not none}
    on.click={if lane is none { enter(name) } else { project.withdraw(name) }}
  >
    <Icon name={if lane is none { icons.plus } else { icons.check }}/>
    if lane is some(at) { "Lane {at + 1}" } else { "Race" }
  </button>
}
