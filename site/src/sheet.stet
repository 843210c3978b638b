// A dialog with all that's known about one motor.
import icons { Icon }
import widgets/dialog
import ./coping { Coping }
import ./costing { Costing }
import ./fading { Fading }
import ./finalists { FinalistButton }
import ./fitting { Fitting }
import ./motor { Motor }
import ./project
import ./verdict { Verdict }
import ./words

var open_name: Text? = none

pub fn open(name: Str) { @open_name = name }

pub view SheetLink(name: Str) {
  <button class="link motor-name" aria-label="About {name}" on.click={open(name)}>{name}</button>
}

pub view Sheet() {
  name = @open_name else return
  trial = project.trial_of(name) else return

  <dialog.Dialog class="motor-sheet" aria-label={name} on.close={@open_name = none}>
    <div class="title-bar">
      <div class="row"><h2>{name}</h2><Verdict trial={trial}/></div>
      <FinalistButton trial={trial}/>
      <button class="ghost icon" aria-label="Close" autofocus on.click={@open_name = none}>
        <Icon name={icons.x}/>
      </button>
    </div>
    <p class="figures muted">{figures(trial.motor)}</p>
    <div class="parts">
      <Fitting trial={trial} toy={project.toy} on.choose={project.set_choice(name, value)}/>
      <div class="results">
        if trial.outcome is :mounted(_) {
          <Coping motor={trial.motor} toy={project.toy} demands={project.demands}/>
        }
        <Fading trial={trial} toy={project.toy}/>
        <Costing prices={trial.motor.prices} toys={project.toys}/>
      </div>
    </div>
  </dialog.Dialog>
}

fn figures(motor: Motor) -> Text {
  works = motor.works
  "{words.size(motor.casing.block)} · {motor.weight} g · {works.turns} turns at up to {works.key_torque} mN·m"
    + " · geared 1:{works.ratio} · {works.free_rpm} rpm unloaded"
}
