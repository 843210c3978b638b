// The part of a motor's sheet that tries it on all five floors.
import fields
import icons { Icon }
import extra/data_table { column }
import ./demands { Demands, Try }
import ./motor { Motor }
import ./performance { finish_of }
import ./toy { Floor, Toy }
import ./verdict { Badge }

data Row { floor: Floor }

Row is fields.Fields

pub view Coping(motor: Motor, toy: Toy, demands: Demands) {
  live columns = [
    column("floor", "Floor", sortable: false),
    column("full", "Full spring", has_data: false),
    column("weak", "{demands.allowance}% weak", has_data: false),
  ].filter(shown => shown.field != "weak" or demands.allowance > 0)
  live table =
    data_table.table(Floor.all.map(floor => Row { floor }), row => row.floor.name, @columns)

  <section class="stack">
    <h3>"How it does on each floor"</h3>
    <p class="spare">
      if demands.spare_torque(motor, toy) is some(percent) {
        <b>"Spare torque: {percent}%."</b>
        " The spring can lose that much, and stall on no floor that counts."
      } else {
        <b>"A full spring stalls"</b>
        " on a floor that counts, so there's no torque to spare."
      }
    </p>
    <data_table.Table table={@table} label="Floors" cards={false} class="floors">
      view cell(row, field) {
        if field == "floor" {
          <div class="floor-name">
            <span>{row.floor.label}</span>
            if demands.counts(row.floor, toy) {
              <small class="counts"><Icon name={icons.check}/>"Counts"</small>
            }
          </div>
        } else {
          loss = if field == "weak" { demands.allowance } else { 0 }
          <TryCell motor={motor} toy={toy} tried={Try { floor: row.floor, loss }}/>
        }
      }
    </data_table.Table>
  </section>
}

view TryCell(motor: Motor, toy: Toy, tried: Try) {
  launch = tried.launch(motor, toy)

  <div class="try">
    <Badge launch={launch} label={launch.label}/>
    if launch.moves {
      finish = finish_of(motor, toy, tried)
      <small><span>"{finish.meters} m"</span> " " <span>"in {finish.seconds} s"</span></small>
    }
  </div>
}
