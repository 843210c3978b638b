// The finalists' runs.
import ./project
import ./ruler { Ruler }
import ./run { Run, estimate }
import ./trial { Trial }

// A finalist that no longer mounts has no run.
pub data Entrant { trial: Trial, run: Run? }

pub live lanes = project.lineup.lanes.map(name => entrant(try name))

live runs = @lanes.filter_map(lane => (try lane).run)
live farthest = @runs.map(run => run.end().meters).max() else 0.0

pub live ruler = Ruler(max(@farthest, 1.0), 8)

fn entrant(name: Str) -> Entrant? {
  trial = try project.trial_of(name)
  Entrant {
    trial,
    run: if trial.outcome is :mounted(_) { estimate(trial.motor, project.toy) } else { none },
  }
}
