// The part of a motor's sheet that charts its torque against what the toy needs.
import ./launch { Torque, axle_torque, grip_torque, launch_of, rolling_torque, starting_torque }
import ./motor { Motor }
import ./rounding { Finish, to_seconds }
import ./ruler { Ruler }
import ./run { Run, estimate }
import ./toy { Toy }
import ./trial { Trial }

const plot_width = 400.0
const plot_height = 130.0

table Threshold | label: Str {
  grip          | "Tires slip above"
  start         | "To start"
  roll          | "To keep rolling"
}

fn Threshold.torque(self, motor: Motor, toy: Toy) -> Torque {
  match self {
    :grip => grip_torque(motor, toy)
    :start => starting_torque(motor, toy)
    :roll => rolling_torque(motor, toy)
  }
}

pub view Fading(trial: Trial, toy: Toy) {
  run = estimate(trial.motor, toy)

  <section class="stack">
    <h3>
      "How it runs"
      if trial.outcome is :mounted(_) { " on {toy.floor.label}, with a full spring" }
    </h3>
    <p class="story">{story(trial, toy, run)}</p>
    if trial.outcome is :mounted(_) {
      <Chart motor={trial.motor} toy={toy} used={run.end().unwound}/>
      <dl class="legend">
        <div class="spring"><dt>"At full wind"</dt><dd>"{axle_torque(trial.motor)}"</dd></div>
        for threshold in Threshold.all {
          <div data-threshold={threshold}>
            <dt>{threshold.label}</dt><dd>"{threshold.torque(trial.motor, toy)}"</dd>
          </div>
        }
      </dl>
    }
  </section>
}

// This is about the chart's own run, and not the worst of the motor's tries.
fn story(trial: Trial, toy: Toy, run: Run) -> Text {
  if trial.outcome is :refused(_) {
    return "There's no run to estimate, since none of its orientations works in this toy."
  }

  match launch_of(trial.motor, toy) {
    :stalled =>
      "Even at full wind, it's too weak to start the toy. Try less weight or a harder floor."
    :stuck => "The tires slip before they can start the toy. Try larger wheels or a harder floor."
    :wheelspin => "Its wheels spin for {slip_time(run)}. {journey(run)}"
    :clean => journey(run)
  }
}

fn slip_time(run: Run) -> Text {
  seconds = to_seconds(run.samples.last_where(sample => sample.is_slipping)?.seconds else 0.0)
  if seconds == 0 { "an instant" } else { "{seconds} s" }
}

fn journey(run: Run) -> Text {
  left = ((1.0 - run.end().unwound) * 100.0).round()
  ending = if left == 0.0 {
    "uses the whole spring"
  } else {
    "fades to a stop with {left}% of the wind left"
  }

  "It goes {Finish(run).label()}, and {ending}."
}

// The shaded part of the spring is what the run has `used` by the time that it stops.
view Chart(motor: Motor, toy: Toy, used: F64) {
  full = F64(axle_torque(motor))
  ruler = Ruler(max(full, F64(max(grip_torque(motor, toy), starting_torque(motor, toy)))), 5)
  first = y_of(ruler, full)
  last = y_of(ruler, full * F64(motor.works.final_percent) / 100.0)

  <svg
    viewBox="-36 -24 {plot_width + 40.0} {plot_height + 42.0}"
    role="img"
    aria-label="The torque at the axle as the spring unwinds"
  >
    <text x="0" y="-12">"Torque at the axle, mN·m"</text>
    for at, mark in ruler.marks() key at {
      <path class="grid" d="M0 {y_of(ruler, mark)}h{plot_width}"/>
      <text x="-6" y={y_of(ruler, mark) + 3.5} text-anchor="end">"{mark}"</text>
    }
    <path
      class="used"
      d="M0 {plot_height}V{first}l{plot_width * used} {(last - first) * used}V{plot_height}z"
    />
    for threshold in Threshold.all {
      <path
        data-threshold={threshold}
        d="M0 {y_of(ruler, F64(threshold.torque(motor, toy)))}h{plot_width}"
      />
    }
    <path class="spring" d="M0 {first}L{plot_width} {last}"/>
    <text x="0" y={plot_height + 14.0}>"Fully wound"</text>
    <text x={plot_width} y={plot_height + 14.0} text-anchor="end">
      "{motor.works.turns} turns later"
    </text>
  </svg>
}

fn y_of(ruler: Ruler, torque: F64) -> F64 {
  (plot_height * (1.0 - ruler.share(torque))).round_to(1)
}
