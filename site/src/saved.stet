// All that's kept in the browser. An Undo is saved together with the change that it reverses, so
// there's no moment at which a design of hers is only in memory.
import json { Json }
import ./choices { Choices }
import ./demands { Demands }
import ./design { Design }
import ./examples { Example }
import ./lineup { Lineup }
import ./pricing { Quantity }
import ./toy { Toy }
import ./wishes { Wishes }

// `replaced_by` is none if it was another Undo that replaced the design.
pub data Undo { key id: Text, design: Design, replaced_by: Example? }

// `toy`, `lineup` and `choices` are the design that's showing. They're loose because a save has
// them at its top level, and may lack the last two. A format.Flat<Design> could read that only if
// Design had these defaults, and then an Undo that had lost its finalists would pass for whole.
pub data Saved {
  toy: Toy,
  toys: Quantity = 2000,
  wishes: Wishes = Wishes {},
  lineup: Lineup = Example.duckling.lineup(),
  demands: Demands = Demands {},
  choices: Choices = Choices {},
  undos: List<Undo> = [],  // Those that are on offer, with the newest last.
}

pub Saved is Json

fn Saved.design(self) -> Design { Design { toy: @toy, lineup: @lineup, choices: @choices } }

fn Saved.set_design(edit self, design: Design) {
  (@toy, @lineup, @choices) = (design.toy, design.lineup, design.choices)
}

pub fn read_save(text: Str) -> Saved? {
  var saved = try json.try_decode<Saved>(text)
  saved.set_design(saved.design().cleaned())
  for edit undo in saved.undos { undo.design = undo.design.cleaned() }
  saved
}

// Whenever her own work is replaced, even by an Undo, it's offered back under `new_id`.
fn Saved.replace_design(edit self, design: Design, replaced_by: Example?, new_id: Str) {
  replaced = @design()
  if Example.all.all(example => example.design() != replaced) {
    @undos.push(Undo { id: new_id, design: replaced, replaced_by })
  }

  @set_design(design)
}

pub fn Saved.load(edit self, example: Example, new_id: Str) {
  claim identical(@design(), example.design()) and has_same_settings(self, old self)
  claim identical(@undos, old @undos + offer_for(old self, example, new_id))

  @replace_design(example.design(), example, new_id)
}

pub fn Saved.go_back(edit self, undo: Undo, new_id: Str) {
  spec others = (old @undos).filter(other => other.id != undo.id)
  claim identical(@design(), undo.design) and has_same_settings(self, old self)
  claim identical(@undos, others + offer_for(old self, none, new_id))

  @dismiss(undo)
  @replace_design(undo.design, none, new_id)
}

pub fn Saved.dismiss(edit self, undo: Undo) {
  spec others = (old @undos).filter(other => other.id != undo.id)
  claim identical(self, Saved { ..old self, undos: @undos }) and identical(@undos, others)

  @undos.retain(other => other.id != undo.id)
}

spec fn has_same_settings(now: Saved, before: Saved) -> Bool {
  identical(now, Saved {
    ..before,
    toy: now.toy,
    lineup: now.lineup,
    choices: now.choices,
    undos: now.undos,
  })
}

spec fn is_an_example(design: Design) -> Bool {
  any example: Example { example.design() == design }
}

spec fn offer_for(before: Saved, replaced_by: Example?, id: Str) -> [Undo] {
  if is_an_example(before.design()) {
    []
  } else {
    [Undo { id, design: before.design(), replaced_by }]
  }
}

// For the claim below, this presses an example, and then its Undo once the save is `later`.
fn undone(before: Saved, example: Example, id: Text, later: Saved) -> Saved? {
  var loaded = before, restored = later
  loaded.load(example, id)
  restored.go_back(try loaded.undos.last(), id)
  restored
}

// No example loses any part of her own design, whatever she does before she presses Undo.
pub proof fn an_example_loses_nothing(before: Saved, example: Example, id: Text, later: Saved) {
  hers = Design { toy: before.toy, lineup: before.lineup, choices: before.choices }
  claim if not is_an_example(hers) {
    undone(before, example, id, later) is some(after)
      and identical(after.toy, before.toy)
      and identical(after.lineup, before.lineup)
      and identical(after.choices, before.choices)
  }
}
