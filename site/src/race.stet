// The finalists' runs, and the clock that they all share.
import ./geometry { Side }
import ./launch { Launch, Loss, launch_of }
import ./project
import ./ruler { Ruler }
import ./run { Run, estimate }
import ./trial { Trial }

// How a finalist does on the track, which may be better than its verdict.
pub data Heat { launch: Launch, run: Run, key_side: Side }

// A finalist that no longer mounts has no heat.
pub data Entrant { trial: Trial, heat: Heat? }

live loss: Loss = if @has_weak_springs { project.demands.allowance } else { 0 }

pub live lanes = project.lineup.lanes.map(name => entrant(try name))

live runs = @lanes.filter_map(lane => (try lane).heat?.run)
live farthest = @runs.map(run => run.end().meters).max() else 0.0

pub live ruler = Ruler(max(@farthest, 1.0), 8)

pub live duration = @runs.map(run => run.end().seconds).max() else 0.0
pub live beat = max(Ruler(@duration, 60).step, 1.0)  // The seconds between the dots on the track.
pub live is_over = @seconds >= @duration

pub var seconds = 0.0
pub var is_playing = false
pub var pace = 3
pub var has_weak_springs = false

fn entrant(name: Str) -> Entrant? {
  trial = try project.trial_of(name)
  :mounted(mount) = trial.outcome else return Entrant { trial, heat: none }
  (motor, toy) = (trial.motor, project.toy)
  heat = Heat {
    launch: launch_of(motor, toy, @loss),
    run: estimate(motor, toy, @loss),
    key_side: mount.key_side(motor.casing),
  }

  Entrant { trial, heat }
}

pub fn play_or_pause() {
  if @is_over { @seconds = 0.0 }
  @is_playing = not @is_playing
}

pub fn pause_at(time: F64) { (@seconds, @is_playing) = (min(time, @duration), false) }

pub fn set_pace(chosen: Int) { @pace = chosen }

pub fn set_weak_springs(is_on: Bool) { @has_weak_springs = is_on }

task advance {
  run while @is_playing

  var last_frame = await Window.next_frame()
  while not @is_over {
    frame = await Window.next_frame()

    // A hidden tab gets no frames, and the race shouldn't be over when it's shown again.
    elapsed = min(frame - last_frame, 250.0) / 1000.0
    last_frame = frame
    @seconds = min(@seconds + elapsed * F64(@pace), @duration)
  }

  @is_playing = false
}

task return_to_start {
  restart on project.toy, project.lineup, @loss

  pause_at(0.0)
}
