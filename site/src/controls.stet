// The buttons and the slider that work the race's clock.
import icons { Icon }
import ./race
import ./rounding { to_seconds }

fn play_label() -> Text {
  if race.is_playing { return "Pause" }
  if race.seconds == 0.0 { return "Let them go" }
  if race.is_over { "Run again" } else { "Go on" }
}

pub view Controls() {
  live is_idle = race.duration == 0.0

  <div class="clock">
    <input
      type="range"
      aria-label="Race time"
      min="0"
      max={(race.duration * 10.0).ceil() / 10.0}
      step="0.1"
      disabled={@is_idle}
      value={race.seconds}
      on.input={race.pause_at(value)}
    />
    <span role="timer">"{to_seconds(race.seconds)} s"</span>
  </div>
  <div class="segmented" role="group" aria-label="Playback speed">
    for pace in [1, 3, 10] {
      <button class="small" aria-pressed={pace == race.pace} on.click={race.set_pace(pace)}>
        "{pace}×"
      </button>
    }
  </div>
  <button class="primary" disabled={@is_idle} on.click={race.play_or_pause()}>
    <Icon name={if race.is_playing { icons.pause } else { icons.play }}/>
    {play_label()}
  </button>
}
