// The catalog as a table, with a tab for each shelf.
import fields
import extra/data_table
import widgets/tabs
import ./catalog
import ./finalists { FinalistButton }
import ./pricing { Yuan }
import ./project
import ./rounding { Meters, Seconds }
import ./sheet { SheetLink }
import ./trial { Trial }
import ./verdict { ChoiceMark, KeyCaution, Verdict }
import ./wishes { Shelf }
import ./words

// From left to right. A column that sorts goes by the field of Row that has its name, and
// data_table panics if there isn't one.
table Column | label: Str | sorts: Bool | class: HtmlName? {
  name       | "Motor"    | true        | none
  verdict    | "Verdict"  | true        | none
  meters     | "Distance" | true        | none
  seconds    | "Time"     | true        | none
  effort     | "Winding"  | true        | none
  per_toy    | "Per toy"  | true        | none
  total      | "Order"    | true        | none
  finalist   | "Finalist" | false       | "card-top"
}

// A trial, with the figures that it's sorted by.
data Row {
  name: Text,
  verdict: Text,
  meters: Meters?,
  seconds: Seconds?,
  effort: Int,
  per_toy: Yuan,
  total: Yuan,
  trial: Trial?,  // It's always there, but a field that data_table skips has to be optional.
}

Row is fields.Fields { skip trial }

fn Row.new(trial: Trial) -> Row {
  Row {
    name: trial.motor.name,
    verdict: trial.launch()?.label else trial.verdict(),  // It leaves out the floor that's blamed.
    meters: trial.spread()?.least.meters,
    seconds: trial.spread()?.least.seconds,
    effort: trial.motor.works.key_torque,
    per_toy: trial.per_toy,
    total: trial.quote.total,
    trial,
  }
}

table empty_text(shelf: Shelf) -> Str {
  :offered  => "No motor matches. The other tabs show what rules each one out."
  :filtered => "Your filters aren't hiding any motor."
  :still    => "No motor stalls or spins in place."
  :refused  => "Every motor can be mounted in this toy."
}

fn trials_on(shelf: Shelf) -> List<Trial> {
  project.trials.filter(trial => project.wishes.shelf_of(trial) == shelf)
}

pub view Shelves() {
  var open = Shelf.offered
  var query = data_table.Query { page_size: catalog.motors.size }

  live rows = trials_on(@open).map(trial => Row(trial))
  live columns = Column.all.map(
    shown => data_table.column(
      shown.name,
      shown.label,
      cell_class: shown.class,
      has_data: shown.sorts,
    )
  )
  live table = data_table.table(
    @rows,
    row => row.name,
    @columns,
    query: @query,
    default_sort: "-{Column.meters.name}",
    on.query: @query = value,
  )

  <tabs.Tabs
    id="shelves"
    class="shelves"
    aria-label="Shelves"
    items={Shelf.all}
    selected={@open}
    on.select={@open = value}
  >
    view label(shelf) {
      "{shelf.label} "
      <span class="count shelf-{shelf.name}">{trials_on(shelf).size}</span>
    }
  </tabs.Tabs>
  <tabs.Panel id="shelves">
    <data_table.Table
      table={@table}
      label="Motors"
      empty={empty_text(@open)}
      cell={Cell}
      class="motors"
    />
  </tabs.Panel>
}

view Cell(row: Row, field: Text) {
  trial = row.trial else panic("every row has its trial")
  column = Column.from_name(field) else panic("the table has no other columns")
  (works, spread, quote) = (trial.motor.works, trial.spread(), trial.quote)
  spare = quote.spare(project.toys)

  match column {
    :name => <div class="cell" data-figure={column}>
      <SheetLink name={trial.motor.name}/>
      <small>{mounting_text(trial)}</small>
      <ChoiceMark trial={trial}/>
      <KeyCaution trial={trial}/>
    </div>
    :verdict => <div class="cell" data-figure={column}><Verdict trial={trial}/></div>
    :meters => <div class="cell" data-figure={column}>
      <Span least={spread?.least.meters.text()} greatest={spread?.greatest.meters.text()} unit="m"/>
    </div>
    :seconds => <div class="cell" data-figure={column}>
      <Span
        least={spread?.least.seconds.text()}
        greatest={spread?.greatest.seconds.text()}
        unit="s"
      />
    </div>
    :effort => <div class="cell" data-figure={column}>
      <b>"{works.key_torque} mN·m"</b>
      <small>"{works.turns} turns"</small>
    </div>
    :per_toy => <div class="cell" data-figure={column}>
      <b>{words.money(trial.per_toy)}</b>
      if spare > 0 { <small class="warning">"{spare.with_commas()} spare"</small> }
    </div>
    :total => <div class="cell" data-figure={column}>
      <b>{words.money(quote.total)}</b>
      <small>
        if spare > 0 { "minimum " } {words.order(quote)}
      </small>
    </div>
    :finalist => <FinalistButton trial={trial}/>
  }
}

view Span(least: Text?, greatest: Text?, unit: Str) {
  <b class="span">
    if least is some(low) and greatest is some(high) {
      if low != high { <span>"{low} to"</span> " " }
      <span>"{high} {unit}"</span>
    } else {
      "–"
    }
  </b>
}

// A refused motor has no orientation to offer, so it gets its size instead.
fn mounting_text(trial: Trial) -> Text {
  casing = trial.motor.casing
  :mounted(mount) = trial.outcome else return words.size(casing.block)
  "{words.posture(mount.orientation)} · key {words.key_place(casing, mount.orientation)}"
}
