// Estimates a run, from the moment that a toy is let go until it stops.
//
// The spring's push fades in a straight line as it unwinds, and the motor's governor takes a share
// that grows with the square of the wheels' speed. What's left drives the toy, up to the limit of
// the tires' grip. When the spring runs out, a clutch lets the toy coast.
import ./launch { Torque, axle_torque, grip_torque, launch_of, rolling_torque }
import ./motor { Motor }
import ./toy { Toy }

pub const pi = 3.141592653589793

const driven_steps = 240
const coasting_steps = 16

// `unwound` goes from 0 at full wind to 1 when the spring has run out.
pub data Sample {
  seconds: F64 = 0.0,
  meters: F64 = 0.0,
  speed: F64 = 0.0,
  unwound: F64 = 0.0,
  is_slipping: Bool = false,
}

pub data Run { samples: List<Sample> } where samples.size > 0

pub fn estimate(motor: Motor, toy: Toy) -> Run {
  claim if not launch_of(motor, toy).moves { identical(result.end(), Sample {}) }

  if not launch_of(motor, toy).moves { return Run { samples: [Sample {}] } }

  drive = Drive(motor, toy)
  var now = Sample {}
  var samples: List<Sample> = [now]
  for step in 1..=driven_steps {
    // The first steps are the shortest, since that's when the speed changes fastest.
    now = drive.unwind(now, (F64(step) / F64(driven_steps)).powi(2))
    samples.push(now)
    if now.speed == 0.0 { return Run { samples } }
  }

  for step in 1..=coasting_steps {
    samples.push(drive.coast(now, F64(step) / F64(coasting_steps)))
  }

  Run { samples }
}

pub fn Run.end(self) -> Sample { @samples[@samples.size - 1] }

// Where the toy is at any time. Once it has stopped, its clock stops too.
pub fn Run.at(self, seconds: F64) -> Sample {
  next = @samples.partition_point(sample => sample.seconds < seconds)
  if next == 0 { return @samples[0] }
  after = @samples.get(next) else return @end()
  before = @samples[next - 1]
  share = (seconds - before.seconds) / (after.seconds - before.seconds)
  Sample {
    seconds,
    meters: blend(before.meters, after.meters, share),
    speed: blend(before.speed, after.speed, share),
    unwound: blend(before.unwound, after.unwound, share),
    is_slipping: after.is_slipping,
  }
}

fn blend(from: F64, to: F64, share: F64) -> F64 { from + (to - from) * share }

// A toy and its motor in SI units, with each force as it acts at the rim of the wheels.
data Drive {
  mass: F64,
  rim_travel: F64,
  first_push: F64,
  last_push: F64,
  governor: F64,
  resistance: F64,
  grip: F64,
}

fn Drive.new(motor: Motor, toy: Toy) -> Drive {
  works = motor.works
  circumference = pi * F64(toy.wheel) / 1000.0
  first_push = force_at_rim(axle_torque(motor), toy)
  free_speed = circumference * F64(works.free_rpm) / 60.0
  Drive {
    mass: F64(toy.weight + motor.weight) / 1000.0,
    rim_travel: circumference * F64(works.turns * works.ratio),
    first_push,
    last_push: first_push * F64(works.final_percent) / 100.0,
    governor: first_push / free_speed.powi(2),
    resistance: force_at_rim(rolling_torque(motor, toy), toy),
    grip: force_at_rim(grip_torque(motor, toy), toy),
  }
}

fn force_at_rim(torque: Torque, toy: Toy) -> F64 { F64(torque) / (F64(toy.wheel) / 2.0) }

// Stepping by the spring and not by the clock gives every run the same cost, however slow it is.
fn Drive.unwind(self, now: Sample, unwound: F64) -> Sample {
  push = blend(@first_push, @last_push, (now.unwound + unwound) / 2.0)
  @slip(now, unwound, push) else @roll(now, unwound, push)
}

// Slipping wheels speed up until the governor takes all the push that the floor can't. This is none
// if they hold, or if the toy would catch up with them during the step.
fn Drive.slip(self, now: Sample, unwound: F64, push: F64) -> Sample? {
  if push <= @grip { return none }
  rim_speed = ((push - @grip) / @governor).sqrt()
  seconds = (unwound - now.unwound) * @rim_travel / rim_speed
  speed = now.speed + (@grip - @resistance) / @mass * seconds
  if speed >= rim_speed { return none }
  Sample { ..now.ramp(speed, seconds), unwound, is_slipping: true }
}

// Under a steady push, the square of the speed settles exponentially with distance.
fn Drive.roll(self, now: Sample, unwound: F64, push: F64) -> Sample {
  meters = (unwound - now.unwound) * @rim_travel
  settled = (push - @resistance) / @governor
  before = now.speed.powi(2)
  after = blend(before, settled, -(-2.0 * @governor * meters / @mass).expm1())

  // A square below zero means that the toy stops partway through the step.
  share = if after < 0.0 { before / (before - after) } else { 1.0 }
  speed = max(after, 0.0).sqrt()
  seconds = 2.0 * share * meters / (now.speed + speed)
  Sample { ..now.ramp(speed, seconds), unwound: blend(now.unwound, unwound, share) }
}

fn Drive.coast(self, from: Sample, share: F64) -> Sample {
  from.ramp(from.speed * (1.0 - share), share * from.speed * @mass / @resistance)
}

// Goes on for `seconds` while the speed changes evenly to `speed`.
fn Sample.ramp(self, speed: F64, seconds: F64) -> Sample {
  meters = @meters + (@speed + speed) / 2.0 * seconds
  Sample { seconds: @seconds + seconds, meters, speed, unwound: @unwound }
}
