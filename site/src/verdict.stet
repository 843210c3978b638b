// A badge that says how a motor did, and the marks for a chosen orientation and a covered key.
import icons { Icon }
import ./trial { Outcome, Trial }

pub view Verdict(trial: Trial) {
  <Badge outcome={trial.outcome} label={trial.verdict()}/>
}

pub view Badge(outcome: Outcome, label: Str) {
  <span
    class="badge"
    class.success={outcome is :mounted(:clean)}
    class.warning={outcome is :mounted(:wheelspin)}
    class.danger={outcome is :mounted(:stalled | :stuck)}
  >
    {label}
  </span>
}

pub view ChoiceMark(trial: Trial) {
  if trial.is_as_chosen() {
    <span class="chosen"><Icon name={icons.pin}/>"Your choice"</span>
  } else if trial.choice is not none {
    <span class="chosen set-aside"><Icon name={icons.pin_off}/>"Choice set aside"</span>
  }
}

pub view KeyCaution(trial: Trial) {
  if trial.has_key_behind_wheel {
    <span class="caution"><Icon name={icons.triangle_alert}/>"Key behind wheel"</span>
  }
}
