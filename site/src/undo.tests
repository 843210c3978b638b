// Undo, across reloads and tabs.
import random
import test_tabs { BrowserTab, css, open_tab }
import ./helpers {
  allow, allowance_field, cell_of, choose, chosen_rows, enter, finalists, open_sheet, open_shelf,
  shelf_counts, tick, undos_on_offer,
}

with test_tabs

test "an Undo outlasts reloads until it's used, and brings back just the design" {
  set_time_limit(120s)
  tab = open_tab("/")
  enter(tab, "Length", "40")
  choose(tab, "Cricket 10", "Nose up")
  tab.click("Truck")
  tick(tab, "Carpet")
  for _ in 0..2 { tab.reload() }
  expect tab.value("Length") == "48.0" and undos_on_offer(tab) == 1
  expect tab.is_visible("The truck replaced your toy, finalists and choices.")
  tab.click("Undo")
  expect tab.value("Length") == "40.0" and finalists(tab) == ["Gecko 11", "Carp 15", "Firefly 6"]
  expect tab.is_checked("Must also work on Carpet") and shelf_counts(tab) == "9 0 21 30"
  open_shelf(tab, "still")
  row = cell_of(tab, "Cricket 10", "name")
  expect row.contains("Nose up · key at the rear") and row.contains("Your choice")
  tab.reload()
  expect tab.value("Length") == "40.0" and undos_on_offer(tab) == 0
}

test "an Undo that was dismissed doesn't come back" {
  tab = open_tab("/")
  expect undos_on_offer(tab) == 0
  enter(tab, "Length", "40")
  tab.click("Truck")
  expect undos_on_offer(tab) == 1
  tab.click("Dismiss")
  tab.reload()
  expect tab.value("Length") == "48.0" and undos_on_offer(tab) == 0
}

// All that the page shows but its toasts, which come last.
fn shown(tab: BrowserTab) -> Text { tab.screen().cut_text("How these estimates are made").0 }

fn press_on_toast(tab: BrowserTab, at: Int, button: Str) {
  toast = ".toast:nth-child({at + 1})"
  tab.click(
    if button == "Undo" {
      css("{toast} button", text: "Undo")
    } else {
      css("{toast} [aria-label={button}]")
    }
  )
}

type Step = measure | choose | example | undo | dismiss | reload | reopen | other_tab

// `owed` is what the page showed just before each Undo was offered, newest first like the toasts.
// `is_hers` says whether she has worked on the design that's showing.
test "in any session, each design of hers that's replaced is on offer until she uses or dismisses it" {
  set_time_limit(240s)
  var draws = random.new(each(0..4))
  var tab = open_tab("/"), other = open_tab("/")
  var owed = List<Text>(), is_hers = false
  var steps = List.filled_by(4, _ => Step.all.list() + [:measure, :example]).flat_map(all => all)
  draws.shuffle(edit steps)
  for turn, step in steps {
    before = shown(tab)
    match step {
      :measure => {
        enter(tab, "Length", "{50 + turn}.5")
        is_hers = true
      }
      :choose => {
        open_sheet(tab, "Cricket 10")
        if tab.is_enabled("Use this way") {
          tab.click("Use this way")
          is_hers = true
        }

        tab.click("Close")
      }
      :example => {
        tab.click(["Beetle", "Duckling", "Robot", "Truck"][draws.below(4)])
        if is_hers { owed.insert(0, before) }
        is_hers = false
      }
      :undo | :dismiss if owed.is_empty() => continue
      :undo => {
        at = draws.below(owed.size)
        press_on_toast(tab, at, "Undo")
        expect shown(tab) == owed.remove(at)
        if is_hers { owed.insert(0, before) }
        is_hers = true
      }
      :dismiss => {
        at = draws.below(owed.size)
        press_on_toast(tab, at, "Dismiss")
        _ = owed.remove(at)
      }
      :reload => tab.reload()
      :reopen => {
        tab.close()
        tab = open_tab("/")
      }
      :other_tab => (tab, other) = (other, tab)
    }

    if step is :dismiss | :reload | :reopen | :other_tab { expect shown(tab) == before }
    expect undos_on_offer(tab) == owed.size
  }
}

// The page wrote this before it saved an Undo.
const older_save = `{"toy":{"cavity":{"length":40.0,"width":18.0,"height":25.0},`
  + `"key_sides":["right","top","rear"],"weight":48.0,"wheel":28.0,"floor":"wood","shell":"duckling"},`
  + `"toys":700,"wishes":{"distance":{"low":0},"time":{"low":0},"effort":{"low":0},`
  + `"price":{"low":0,"high":300}},"lineup":{"lanes":["Gecko 11",null,"Firefly 6",null]},`
  + `"demands":{"ticks":["tile"],"allowance":5},`
  + `"choices":{"ways":{"Cricket 10":{"left":"left","top":"rear"}}}}`

test "a save from before there were Undos in it opens whole, and offers none" {
  tab = open_tab("/")
  tab.store(:local, "project", older_save)
  tab.reload()
  expect undos_on_offer(tab) == 0 and finalists(tab) == ["Gecko 11", "Firefly 6"]
  fields = ["Length", "Toys to make", "Most price", allowance_field]
  expect fields.map(label => tab.value(label)) == ["40.0", "700", "300", "5"]
  expect tab.is_checked("Must also work on Glazed tile")
  expect chosen_rows(tab) == ["Cricket 10"]
}

test "after a reload, F8 goes to the newest Undo, which leaves the other settings alone" {
  set_time_limit(120s)
  tab = open_tab("/")
  for length in ["41", "42", "43", "44", "45"] {
    enter(tab, "Length", length)
    tab.click("Truck")
  }

  tab.reload()
  enter(tab, "Toys to make", "700")
  tab.type("Most price", "300")
  allow(tab, 5)
  for key in ["F8", "enter"] { tab.press(key) }
  fields = ["Length", "Toys to make", "Most price", allowance_field]
  expect fields.map(label => tab.value(label)) == ["45.0", "700", "300", "5"]
  expect undos_on_offer(tab) == 4
}

test "a tab that missed another's example loses neither design by its own Undo" {
  (tab, other) = (open_tab("/"), open_tab("/", browser: "other"))
  enter(tab, "Length", "41")
  tab.click("Truck")
  other.store(:local, "project", tab.stored(:local, "project"))
  enter(other, "Length", "42")
  other.click("Robot")
  tab.store(:local, "project", other.stored(:local, "project"), is_heard: false)
  tab.click("Undo")
  expect tab.value("Length") == "41.0" and undos_on_offer(tab) == 1
  tab.click("Undo")
  expect tab.value("Length") == "42.0"
}

test "if an example can't be saved, an Undo or a reload still brings her design back" {
  tab = open_tab("/")
  enter(tab, "Length", "40")
  tab.set_storage_full(true)
  tab.click("Truck")
  expect tab.value("Length") == "48.0"
  if each(true, false) { tab.click("Undo") } else { tab.reload() }
  expect tab.value("Length") == "40.0" and undos_on_offer(tab) == 0
}

test "an Undo in a save brings back no finalist that isn't in the catalog" {
  tab = open_tab("/")
  enter(tab, "Length", "40")
  tab.click("Truck")
  tab.store(:local, "project", tab.stored(:local, "project")?.replace("Carp 15", "Dodo 1"))
  tab.reload()
  tab.click("Undo")
  for name in ["Race Hare 10", "Race Carp 23"] { tab.click(name) }
  expect finalists(tab) == ["Gecko 11", "Hare 10", "Firefly 6", "Carp 23"]
}
