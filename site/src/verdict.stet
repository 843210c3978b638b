// A badge that says how a motor did, and the marks for a chosen orientation and a covered key.
import icons { Icon }
import ./launch { Launch }
import ./trial { Trial }

pub view Verdict(trial: Trial) {
  <Badge launch={trial.launch()} label={trial.verdict()}/>
}

// A refused motor has no launch, and its badge has no color.
pub view Badge(launch: Launch?, label: Str) {
  <span
    class="badge"
    class.success={launch is some(:clean)}
    class.warning={launch is some(:wheelspin)}
    class.danger={launch is some(:stalled | :stuck)}
  >
    {label}
  </span>
}

pub view ChoiceMark(trial: Trial) {
  if trial.is_as_chosen() {
    <span class="chosen"><Icon name={icons.pin}/>"Your choice"</span>
  } else if trial.choice is not none {
    <span class="chosen set-aside"><Icon name={icons.pin_off}/>"Choice set aside"</span>
  }
}

pub view KeyCaution(trial: Trial) {
  if trial.outcome is :mounted(mount) and mount.has_key_behind_wheel {
    <span class="caution"><Icon name={icons.triangle_alert}/>"Key behind wheel"</span>
  }
}
