// What an example or an Undo replaces: a toy, its finalists and its chosen orientations.
import ./catalog
import ./choices { Choices }
import ./lineup { Lineup }
import ./toy { Toy }

pub data Design { toy: Toy, lineup: Lineup, choices: Choices }

const motor_names: List<Text> = catalog.motors.map(motor => motor.name)

// A design that's read from a save may have a finalist twice, or one that has left the catalog.
pub fn Design.cleaned(take self) -> Design {
  Design { ..self, lineup: @lineup.limited_to(motor_names) }
}
