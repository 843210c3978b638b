// The track, where the finalists run side by side.
import icons { Icon }
import ./controls { Controls }
import ./project
import ./race { Entrant, Heat }
import ./rounding { Finish, to_meters }
import ./run { Run, Sample }
import ./runner { Runner }
import ./sheet { SheetLink }
import ./trial { Trial }
import ./verdict { KeyCaution }
import ./words

pub view Track() {
  <div class="title-bar"><h2>"The finalists"</h2><Controls/></div>
  if project.demands.allowance > 0 { <SpringSwitch/> }
  <ol class="track">
    for at, lane in race.lanes key at {
      <li class="lane lane-{at + 1}">
        <div class="entrant">
          <span class="bib">{at + 1}</span>
          if lane is some(entrant) { <Nameplate entrant={entrant}/> }
        </div>
        <div class="floor floor-{project.toy.floor.name}">
          if lane is some(entrant) and entrant.heat is some(heat) {
            if fails_a_try(entrant.trial) { <p class="worst">{entrant.trial.verdict()}</p> }
            <Course trial={entrant.trial} heat={heat}/>
          } else if lane is some(entrant) {
            <p class="notice">"Won't mount: {entrant.trial.verdict().lower_ascii()}"</p>
          } else {
            <p class="notice">"Free lane. Press Race beside a motor."</p>
          }
        </div>
      </li>
    }
  </ol>
  <div class="lane" aria-hidden="true">
    <div class="keys muted">
      if race.lanes.any(lane => lane is some(entrant) and has_hidden_key(entrant)) {
        <small>"A dashed key is on the toy's left"</small>
      }
      <small>"Bars show the spring left"</small>
      <small>"A dot for every {race.beat} s"</small>
    </div>
    <div class="course ruler">
      for at, mark in race.ruler.marks() key at {
        <span style.left="{percent(mark)}%">"{mark} m"</span>
      }
    </div>
  </div>
}

view SpringSwitch() {
  <label class="springs">
    <input
      type="checkbox"
      role="switch"
      checked={race.has_weak_springs}
      on.change={race.set_weak_springs(checked)}
    />
    "Race the weak springs"
  </label>
}

// With a single try, the course itself says all that there is to say.
fn fails_a_try(trial: Trial) -> Bool {
  :mounted(mount) = trial.outcome else return false
  mount.performance.blamed is not none and not mount.performance.launch.moves
}

fn has_hidden_key(entrant: Entrant) -> Bool { entrant.heat?.key_side == :left }

fn percent(meters: F64) -> F64 { (race.ruler.share(meters) * 100.0).round_to(2) }

view Nameplate(entrant: Entrant) {
  trial = entrant.trial
  name = trial.motor.name

  <div class="nameplate">
    <SheetLink name={name}/>
    if project.wishes.shelf_of(trial) == :filtered {
      <small class="warning">"Outside your filters"</small>
    } else {
      <small class="muted">"{words.money(trial.per_toy)} per toy"</small>
    }
    <KeyCaution trial={trial}/>
    if entrant.heat is some(heat) { <Gauges name={name} now={heat.run.at(race.seconds)}/> }
  </div>
  <button class="ghost icon small" aria-label="Withdraw {name}" on.click={project.withdraw(name)}>
    <Icon name={icons.x}/>
  </button>
}

view Gauges(name: Str, now: Sample) {
  <small class="gauges">
    <progress aria-label="Spring left in {name}" value={1.0 - now.unwound}></progress>
    <span class="odometer">"{to_meters(now.meters)} m"</span>
  </small>
}

// The dots are evenly spaced in time, so they bunch up as the spring fades.
view Footprints(run: Run) {
  for at in 1..=(run.end().seconds / race.beat).to_int_clamped(low: 0) {
    <i class="footprint" style.left="{percent(run.at(F64(at) * race.beat).meters)}%"></i>
  }
}

view Course(trial: Trial, heat: Heat) {
  live now = heat.run.at(race.seconds)
  live finish = percent(heat.run.end().meters)

  <div class="course">
    if heat.launch.moves {
      <Footprints run={heat.run}/>
      <div class="trail" style.width="{percent(@now.meters)}%"></div>
      <div class="finish" style.left="{@finish}%">
        // The sign slides along its post, so that it never sticks out past either end.
        <span style.translate="{-@finish}%">
          {Finish(heat.run).label()}
          if heat.launch == :wheelspin { " · wheelspin" }
        </span>
      </div>
    } else {
      <p class="notice failed">
        {heat.launch.label} if fails_a_try(trial) { " here" }
      </p>
    }
    <div class="toy" style.left="{percent(@now.meters)}%">
      <Runner
        shell={project.toy.shell}
        sample={@now}
        key_side={heat.key_side}
        key_turns={trial.motor.works.turns}
      />
    </div>
  </div>
}
