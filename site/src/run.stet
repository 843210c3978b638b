// Estimates a run, from the moment that a toy is let go until it stops.
//
// The spring's push fades in a straight line as it unwinds, and the motor's governor takes a share
// that grows with the square of the wheels' speed. What's left drives the toy, up to the limit of
// the tires' grip. When the spring runs out, a clutch lets the toy coast.
import ./launch {
  FineTorque, Loss, fine_axle_torque, fine_grip_torque, fine_rolling_torque, launch_of,
}
import ./motor { Motor }
import ./toy { Toy }

pub const pi = 3.141592653589793

const slipping_steps = 16
const driven_steps = 240
const coasting_steps = 16

// `unwound` goes from 0 at full wind to 1 when the spring has run out.
pub data Sample {
  seconds: F64 = 0.0,
  meters: F64 = 0.0,
  speed: F64 = 0.0,
  unwound: F64 = 0.0,
  is_slipping: Bool = false,
}

pub data Run { samples: List<Sample> } where samples.size > 0

pub fn estimate(motor: Motor, toy: Toy, loss: Loss = 0) -> Run {
  claim if not launch_of(motor, toy, loss).moves { identical(result.end(), Sample {}) }

  launch = launch_of(motor, toy, loss)
  if not launch.moves { return Run { samples: [Sample {}] } }

  drive = Drive(motor, toy, loss)
  var now = Sample {}
  var samples: List<Sample> = [now]
  if launch == :wheelspin {
    for step in 1..=slipping_steps {
      now = drive.slip(F64(step) / F64(slipping_steps))
      samples.push(now)
    }
  }

  slipped = now.unwound
  for step in 1..=driven_steps {
    // The first steps are the shortest, since that's when the speed changes fastest.
    now = drive.roll(now, blend(slipped, 1.0, (F64(step) / F64(driven_steps)).powi(2)))
    samples.push(now)
    if now.speed == 0.0 { return Run { samples } }
  }

  for step in 1..=coasting_steps {
    samples.push(drive.coast(now, F64(step) / F64(coasting_steps)))
  }

  Run { samples }
}

pub fn Run.end(self) -> Sample { @samples[@samples.size - 1] }

// Where the toy is at any time. Once it has stopped, its clock stops too.
pub fn Run.at(self, seconds: F64) -> Sample {
  next = @samples.partition_point(sample => sample.seconds < seconds)
  if next == 0 { return @samples[0] }
  after = @samples.get(next) else return @end()
  before = @samples[next - 1]
  share = (seconds - before.seconds) / (after.seconds - before.seconds)
  Sample {
    seconds,
    meters: blend(before.meters, after.meters, share),
    speed: blend(before.speed, after.speed, share),
    unwound: blend(before.unwound, after.unwound, share),
    is_slipping: after.is_slipping,
  }
}

fn blend(from: F64, to: F64, share: F64) -> F64 { from + (to - from) * share }

// A toy and its motor in SI units, with each force as it acts at the rim of the wheels.
data Drive {
  mass: F64,
  rim_travel: F64,
  first_push: F64,
  fade: F64,  // The push that's lost with each meter of the rim's travel.
  governor: F64,
  resistance: F64,
  grip: F64,
}

// The torques aren't rounded, since a toy that ends in a crawl is driven by the small difference
// between two of them. A weak motor has the same unloaded speed, so its governor is weaker too.
fn Drive.new(motor: Motor, toy: Toy, loss: Loss) -> Drive {
  works = motor.works
  circumference = pi * F64(toy.wheel) / 1000.0
  first_push = force_at_rim(fine_axle_torque(motor, loss), toy)
  rim_travel = circumference * F64(works.turns * works.ratio)
  free_speed = circumference * F64(works.free_rpm) / 60.0
  Drive {
    mass: F64(toy.weight + motor.weight) / 1000.0,
    rim_travel,
    first_push,
    fade: first_push * F64(100 - works.final_percent) / 100.0 / rim_travel,
    governor: first_push / free_speed.powi(2),
    resistance: force_at_rim(fine_rolling_torque(motor, toy), toy),
    grip: force_at_rim(fine_grip_torque(motor, toy), toy),
  }
}

fn force_at_rim(torque: FineTorque, toy: Toy) -> F64 { F64(torque) / (F64(toy.wheel) / 2.0) }

// Slipping wheels turn just fast enough for the governor to take all the push that the floor can't.
// They slow down evenly as the spring fades, while the toy speeds up evenly. That lasts until it
// catches up with them or the spring runs out, and this is the toy after `share` of that time.
fn Drive.slip(self, share: F64) -> Sample {
  rim_speed = ((@first_push - @grip) / @governor).sqrt()
  slowing = @fade / (2.0 * @governor)
  gaining = (@grip - @resistance) / @mass
  var lasts = rim_speed / (slowing + gaining)
  last_square = rim_speed.powi(2) - 2.0 * slowing * @rim_travel
  if last_square > 0.0 {
    lasts = min(lasts, 2.0 * @rim_travel / (rim_speed + last_square.sqrt()))
  }

  seconds = share * lasts
  unwound = min((rim_speed - slowing * seconds / 2.0) * seconds / @rim_travel, 1.0)
  Sample { ..Sample {}.ramp(gaining * seconds, seconds), unwound, is_slipping: true }
}

// Stepping by the spring and not by the clock gives every run the same cost, however slow it is.
// The square of the speed settles exponentially with distance, on what the push would have kept up
// `lag` meters earlier, and falls evenly as that push fades.
fn Drive.roll(self, now: Sample, unwound: F64) -> Sample {
  meters = (unwound - now.unwound) * @rim_travel
  lag = @mass / (2.0 * @governor)
  push = @first_push - @fade * (now.unwound * @rim_travel - lag)
  settled = (push - @resistance) / @governor
  before = now.speed.powi(2)
  after = blend(before, settled, -(-meters / lag).expm1()) - @fade * meters / @governor

  // A square below zero means that the toy stops partway through the step.
  share = if after < 0.0 { before / (before - after) } else { 1.0 }
  speed = max(after, 0.0).sqrt()
  seconds = 2.0 * share * meters / (now.speed + speed)
  Sample { ..now.ramp(speed, seconds), unwound: blend(now.unwound, unwound, share) }
}

fn Drive.coast(self, from: Sample, share: F64) -> Sample {
  from.ramp(from.speed * (1.0 - share), share * from.speed * @mass / @resistance)
}

// Goes on for `seconds` while the speed changes evenly to `speed`.
fn Sample.ramp(self, speed: F64, seconds: F64) -> Sample {
  meters = @meters + (@speed + speed) / 2.0 * seconds
  Sample { seconds: @seconds + seconds, meters, speed, unwound: @unwound }
}
