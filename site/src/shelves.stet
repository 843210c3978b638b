// The catalog as a table, with a tab for each shelf.
import fields
import extra/data_table { column }
import widgets/tabs
import ./catalog
import ./finalists { FinalistButton }
import ./pricing { Yuan }
import ./project
import ./rounding { Meters, Seconds }
import ./sheet { SheetLink }
import ./trial { Trial }
import ./verdict { ChoiceMark, KeyCaution, Verdict }
import ./wishes { Shelf }
import ./words

// The figures that the table sorts by. `at` is the motor's place in the list of trials.
data Row {
  at: Int,
  name: Text,
  verdict: Text,
  meters: Meters?,
  seconds: Seconds?,
  effort: Int,
  per_toy: Yuan,
  total: Yuan,
}

Row is fields.Fields

fn Row.new(at: Int, trial: Trial) -> Row {
  Row {
    at,
    name: trial.motor.name,
    verdict: trial.launch()?.label else trial.verdict(),  // It leaves out the floor that's blamed.
    meters: trial.spread()?.least.meters,
    seconds: trial.spread()?.least.seconds,
    effort: trial.motor.works.key_torque,
    per_toy: trial.per_toy,
    total: trial.quote.total,
  }
}

table empty_text(shelf: Shelf) -> Str {
  :offered  => "No motor matches. The other tabs show what rules each one out."
  :filtered => "Your filters aren't hiding any motor."
  :still    => "No motor stalls or spins in place."
  :refused  => "Every motor can be mounted in this toy."
}

fn rows_on(shelf: Shelf) -> List<Row> {
  var rows = List<Row>()
  for at, trial in project.trials {
    if project.wishes.shelf_of(trial) == shelf { rows.push(Row(at, trial)) }
  }

  rows
}

pub view Shelves() {
  var open = Shelf.offered
  var query = data_table.Query { page_size: catalog.motors.size }

  live columns = [
    column("name", "Motor"),
    column("verdict", "Verdict"),
    column("meters", "Distance"),
    column("seconds", "Time"),
    column("effort", "Winding"),
    column("per_toy", "Per toy"),
    column("total", "Order"),
    column("finalist", "Finalist", cell_class: "card-top", has_data: false),
  ]
  live table = data_table.table(
    rows_on(@open),
    row => row.name,
    @columns,
    query: @query,
    default_sort: "-meters",
    on.query: @query = value,
  )

  <tabs.Tabs
    id="shelves"
    class="shelves"
    aria-label="Shelves"
    items={Shelf.all}
    selected={@open}
    on.select={@open = value}
  >
    view label(shelf) {
      "{shelf.label} "
      <span class="count shelf-{shelf.name}">{rows_on(shelf).size}</span>
    }
  </tabs.Tabs>
  <tabs.Panel id="shelves">
    <data_table.Table table={@table} label="Motors" empty={empty_text(@open)} class="motors">
      view cell(row, field) {
        trial = project.trials[row.at]
        if field == "finalist" {
          <FinalistButton trial={trial}/>
        } else {
          <Cell trial={trial} field={field}/>
        }
      }
    </data_table.Table>
  </tabs.Panel>
}

view Cell(trial: Trial, field: Str) {
  (works, spread) = (trial.motor.works, trial.spread())
  spare = trial.quote.ordered - project.toys

  <div class="cell" data-figure={field}>
    match field {
      "name" => {
        <SheetLink name={trial.motor.name}/>
        <small>{mounting_text(trial)}</small>
        <ChoiceMark trial={trial}/>
        <KeyCaution trial={trial}/>
      }
      "verdict" => <Verdict trial={trial}/>
      "meters" => <Span
        least={spread?.least.meters.text()}
        greatest={spread?.greatest.meters.text()}
        unit="m"
      />
      "seconds" => <Span
        least={spread?.least.seconds.text()}
        greatest={spread?.greatest.seconds.text()}
        unit="s"
      />
      "effort" => {
        <b>"{works.key_torque} mN·m"</b>
        <small>"{works.turns} turns"</small>
      }
      "per_toy" => {
        <b>{words.money(trial.per_toy)}</b>
        if spare > 0 { <small class="warning">"{spare.with_commas()} spare"</small> }
      }
      else => {
        <b>{words.money(trial.quote.total)}</b>
        <small>
          if spare > 0 { "minimum " } {words.order(trial.quote)}
        </small>
      }
    }
  </div>
}

view Span(least: Text?, greatest: Text?, unit: Str) {
  <b class="span">
    if least is some(low) and greatest is some(high) {
      if low != high { <span>"{low} to"</span> " " }
      <span>"{high} {unit}"</span>
    } else {
      "–"
    }
  </b>
}

// A refused motor has no orientation to offer, so it gets its size instead.
fn mounting_text(trial: Trial) -> Text {
  casing = trial.motor.casing
  :mounted(mount) = trial.outcome else return words.size(casing.block)
  "{words.posture(mount.orientation)} · key {words.key_place(casing, mount.orientation)}"
}
