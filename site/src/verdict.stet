// A badge that says how a motor did.
import ./trial { Outcome }

pub view Verdict(outcome: Outcome) {
  <span
    class="badge"
    class.success={outcome is :mounted(:clean)}
    class.warning={outcome is :mounted(:wheelspin)}
    class.danger={outcome is :mounted(:stalled | :stuck)}
  >
    {outcome.label()}
  </span>
}
