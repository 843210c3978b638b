// Says how the estimates are made, so that the designer knows how far to trust them.
import ./launch { breakaway_percent, driven_percent, efficiency_percent }

pub view Method() {
  <details>
    <summary>"How these estimates are made"</summary>
    <ul>
      <li>
        <b>"Mounting. "</b>
        "Each motor is tried in all 24 square orientations. One works if it drives forward, fits "
        "the cavity, has its key on an allowed side and clears the floor. An exact fit counts, so "
        "take your own tolerance off the cavity."
      </li>
      <li>
        <b>"Starting. "</b>
        "The gears pass on {efficiency_percent}% of the spring's torque. Starting takes "
        "{breakaway_percent - 100}% more than rolling, and a motor with less than that stalls. The "
        "driven wheels carry {driven_percent}% of the weight, and spin if the torque beats their grip."
      </li>
      <li>
        <b>"Running. "</b>
        "The torque fades evenly as the spring unwinds, and a governor holds the speed down. The "
        "toy stops when it's too weak to roll on, or coasts once the spring has run out."
      </li>
      <li>
        <b>"Floors and springs. "</b>
        "A motor is tried on the chosen floor and each ticked one, with a full spring and with a weak "
        "one if you allow for it. Springs between those aren't tried. A weak spring has less torque "
        "throughout, with the same turns, gearing and unloaded speed. The verdict is the worst of the "
        "tries, and all of them have to pass the filters. Sorting and the histograms go by the least "
        "distance and time."
      </li>
      <li>
        <b>"Winding effort "</b>
        "is the torque that the last turn of the key takes, with a full spring."
      </li>
      <li>
        <b>"Price per toy "</b>
        "is the whole order shared among your toys and rounded up to the fen, so it includes any "
        "spare motors that a minimum order adds."
      </li>
      <li>"The motors and the floors are made up. Try a real sample before you cut a mold."</li>
    </ul>
  </details>
}
