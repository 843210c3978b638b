// A toast for each Undo that's on offer, in every open tab.
import widgets/toasts
import ./project
import ./saved { Undo }

pub view Undos() {
  for undo in project.undos { <Offer undo={undo}/> }
}

// The toast goes with this view, as when another tab uses the Undo.
view Offer(undo: Undo) {
  task ask {
    is_wanted = await toasts.show_with_button(notice(undo), "Undo", duration: 0s)
    if is_wanted { project.go_back(undo) } else { project.dismiss(undo) }
  }
}

fn notice(undo: Undo) -> Text {
  has_choices = not undo.design.choices.ways.is_empty()
  parts = if has_choices { "toy, finalists and choices" } else { "toy and finalists" }
  match undo.replaced_by {
    some(example) => "The {example.name} replaced your {parts}."
    none => "Going back replaced your other {parts}."
  }
}
