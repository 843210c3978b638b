// All sixty motors at a glance, each as a key in the color of its shelf.
import ./project
import ./sheet
import ./wishes { Shelf }

pub view Tray() {
  live offered = project.trials.count(trial => project.wishes.shelf_of(trial) == :offered)

  <div class="tray">
    <p role="status"><b>{@offered}</b>" of {project.trials.size} match"</p>
    <div class="keys">
      for trial in project.trials key trial.motor.name {
        shelf = project.wishes.shelf_of(trial)
        fate = if shelf == :filtered { Text(shelf.label) } else { trial.verdict() }

        // The table reaches the same sheets, so the keyboard is spared sixty more stops.
        <button
          class="plain shelf-{shelf.name}"
          tabindex="-1"
          aria-label="{trial.motor.name}: {fate}"
          data-tip="{trial.motor.name}: {fate}"
          on.click={sheet.open(trial.motor.name)}
        >
          <svg viewBox="0 0 20 16" aria-hidden="true">
            <circle cx="5.5" cy="5.5" r="3.2"/>
            <circle cx="14.5" cy="5.5" r="3.2"/>
            <path d="M10 5v11"/>
          </svg>
        </button>
      }
    </div>
  </div>
}
