import ./catalog
import ./demands { Allowance }
import ./examples { Example }
import ./launch { launch_of }
import ./run { slow_model }
import ./toy { Floor }

// The verdict by the ticket's own words, without the list of conditions.
fn plain_verdict(motor: Motor, toy: Toy, demands: Demands) -> Text {
  floors = Floor.all.filter(floor => floor == toy.floor or demands.ticks.has(floor))
  for launch in [Launch.stalled, :stuck, :wheelspin] {
    for (loss, note) in [(Allowance(0), ""), (demands.allowance, ", weak spring")] {
      for floor in floors {
        if launch_of(motor, Toy { ..toy, floor }, loss) != launch { continue }
        if floors.size == 1 and demands.allowance == 0 { return launch.label }
        return "{launch.label} on {floor.label}{note}"
      }
    }
  }

  "Clean start"
}

test "any motor's verdict is worded as the plain rule has it" (
  example: Example,
  floor: Floor,
  demands: Demands,
) {
  set_time_limit(120s)
  toy = Toy { ..example.toy(), floor }
  for motor in catalog.motors {
    trial = try_motor(motor, toy, 1000, demands)
    if trial.outcome is :mounted(_) {
      expect trial.verdict() == plain_verdict(motor, toy, demands)
    } else {
      expect trial.verdict() == trial.outcome.label()
    }
  }
}

test "the least and greatest figures are those of the slow model's four runs" {
  toy = Example.duckling.toy()
  trials = catalog.motors.map(motor => try_motor(motor, toy, 1000, Demands {
    ticks: [:carpet],
    allowance: 10,
  }))

  moving = trials.filter(trial => trial.outcome.moves())
  expect moving.size == 6
  for trial in moving {
    runs = [Floor.wood, :carpet].flat_map(
      floor => [0, 10].map(loss => slow_model(trial.motor, Toy { ..toy, floor }, loss))
    )
    for (shown, meters, seconds) in [
      (trial.least, runs.map(run => run.0).min(), runs.map(run => run.1).min()),
      (trial.greatest, runs.map(run => run.0).max(), runs.map(run => run.1).max()),
    ] {
      expect meters is some(far) and F64(shown.meters).is_near(far, far / 500.0 + 0.005)
      expect seconds is some(long) and F64(shown.seconds).is_near(long, long / 500.0 + 0.05)
    }
  }
}
