// The track, where the finalists stand side by side.
import icons { Icon }
import ./project
import ./race { Entrant }
import ./run { Run }
import ./runner { Runner }
import ./trial { Trial }
import ./words

pub view Track() {
  <div class="title-bar"><h2>"The finalists"</h2></div>
  <ol class="track">
    for at, lane in race.lanes key at {
      <li class="lane lane-{at + 1}">
        <div class="entrant">
          <span class="bib">{at + 1}</span>
          if lane is some(entrant) { <Nameplate entrant={entrant}/> }
        </div>
        <div class="floor floor-{project.toy.floor.name}">
          if lane is some(entrant) and entrant.run is some(run) {
            <Course trial={entrant.trial} run={run}/>
          } else if lane is some(entrant) {
            <p class="notice">"Won't mount: {entrant.trial.outcome.label().lower_ascii()}"</p>
          } else {
            <p class="notice">"Free lane. Press Race beside a motor."</p>
          }
        </div>
      </li>
    }
  </ol>
  <div class="lane" aria-hidden="true">
    <div class="course ruler">
      for at, mark in race.ruler.marks() key at {
        <span style.left="{percent(mark)}%">"{mark} m"</span>
      }
    </div>
  </div>
}

fn percent(meters: F64) -> F64 { (race.ruler.share(meters) * 100.0).round_to(2) }

view Nameplate(entrant: Entrant) {
  trial = entrant.trial
  name = trial.motor.name

  <div class="nameplate">
    <b>{name}</b>
    if project.wishes.shelf_of(trial) == :filtered {
      <small class="warning">"Outside your filters"</small>
    } else {
      <small class="muted">"{words.money(trial.per_toy)} per toy"</small>
    }
  </div>
  <button class="ghost icon small" aria-label="Withdraw {name}" on.click={project.withdraw(name)}>
    <Icon name={icons.x}/>
  </button>
}

view Course(trial: Trial, run: Run) {
  live now = run.at(0.0)
  live finish = percent(run.end().meters)

  <div class="course">
    if trial.outcome.moves() {
      <div class="finish" class.is-near={@finish < 45.0} style.left="{@finish}%">
        <span>
          "{trial.meters} m in {trial.seconds} s"
          if trial.outcome is :mounted(:wheelspin) { " · wheelspin" }
        </span>
      </div>
    } else {
      <p class="notice failed">{trial.outcome.label()}</p>
    }
    <div class="toy" style.left="{percent(@now.meters)}%">
      <Runner shell={project.toy.shell} sample={@now} key_turns={trial.motor.works.turns}/>
    </div>
  </div>
}
