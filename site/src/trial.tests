import ./catalog
import ./demands { Allowance }
import ./examples { Example }
import ./geometry { orientations }
import ./launch { launch_of }
import ./run { slow_model }
import ./samples { cart, plain_motor }
import ./toy { Floor }

// The verdict as README.md words it, without the code's list of tries.
fn plain_verdict(motor: Motor, toy: Toy, demands: Demands) -> Text {
  floors = Floor.all.filter(floor => floor == toy.floor or demands.ticks.has(floor))
  for launch in [Launch.stalled, :stuck, :wheelspin] {
    for (loss, note) in [(Allowance(0), ""), (demands.allowance, ", weak spring")] {
      for floor in floors {
        if launch_of(motor, Toy { ..toy, floor }, loss) != launch { continue }
        if floors.size == 1 and demands.allowance == 0 { return launch.label }
        return "{launch.label} on {floor.label}{note}"
      }
    }
  }

  "Clean start"
}

test "any motor's verdict is worded as the plain rule has it" (
  example: Example,
  floor: Floor,
  demands: Demands,
) {
  set_time_limit(120s)
  toy = Toy { ..example.toy(), floor }
  for motor in catalog.motors {
    trial = try_motor(motor, toy, 1000, demands)
    expect trial.verdict() == match trial.outcome {
      :mounted(_) => plain_verdict(motor, toy, demands)
      :refused(refusal) => refusal.fault.label
    }
  }
}

test "the least and greatest figures are those of the slow model's four runs" {
  toy = Example.duckling.toy()
  trials = catalog.motors.map(motor => try_motor(motor, toy, 1000, Demands {
    ticks: [:carpet],
    allowance: 10,
  }))

  moving = trials.filter_map(trial => (trial.motor, try trial.spread()))
  expect moving.size == 6
  for (motor, spread) in moving {
    runs = [Floor.wood, :carpet].flat_map(
      floor => [0, 10].map(loss => slow_model(motor, Toy { ..toy, floor }, loss))
    )
    for (shown, meters, seconds) in [
      (spread.least, runs.map(run => run.0).min(), runs.map(run => run.1).min()),
      (spread.greatest, runs.map(run => run.0).max(), runs.map(run => run.1).max()),
    ] {
      expect meters is some(far) and F64(shown.meters).is_near(far, far / 500.0 + 0.005)
      expect seconds is some(long) and F64(shown.seconds).is_near(long, long / 500.0 + 0.05)
    }
  }
}

test "a choice is used just when it works, and changes nothing but the orientation" {
  set_time_limit(120s)
  toy = each(Example.all).toy()
  for motor in catalog.motors {
    plain = try_motor(motor, toy, 1000)
    for way in orientations() {
      trial = try_motor(motor, toy, 1000, choices: Choices {}.with_way(motor.name, way))
      works = fault_of(motor.casing, way, toy) is none
      expect trial.is_as_chosen() == works
      outcome: Outcome = match plain.outcome {
        :mounted(mount) if works => :mounted(Mount { ..mount, orientation: way })
        else => plain.outcome
      }

      expect trial == Trial { ..plain, choice: way, outcome }
    }
  }
}

test "a refused motor isn't mounted as chosen, though its nearest miss is the choice" {
  as_drawn = Orientation { left: :left, top: :top }
  choices = Choices {}.with_way("Plain", as_drawn)
  expect try_motor(plain_motor, cart, 1000, choices: choices).is_as_chosen()
  refused = try_motor(plain_motor, Toy { ..cart, key_sides: [] }, 1000, choices: choices)
  expect refused.opening_way() == as_drawn and not refused.is_as_chosen()
}
