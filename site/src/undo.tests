import random
import test_tabs { BrowserTab, css, open_tab, wait }
import ./helpers {
  allow, allowance_field, allowed_sides, cell_of, choose, chosen_rows, enter, finalists,
  form_numbers, mounting, open_sheet, open_shelf, shelf_counts, tick, ticks_and_allowance,
  undos_on_offer,
}
import ./toy { Floor }

with test_tabs

// What an Undo brings back

test "an example that replaces the designer's own toy can be undone" {
  tab = open_tab("/")
  enter(tab, "Length", "20")
  tab.click("Truck")
  expect tab.value("Length") == "48.0"
  tab.click("Robot")
  tab.click("Undo")
  expect tab.value("Length") == "20.0" and shelf_counts(tab) == "9 0 6 45"
  expect tab.is_visible("Withdraw Firefly 6")
}

test "an example clears the choices, and Undo brings them back, though nothing else had changed" {
  set_time_limit(120s)
  nose_up = "Nose up · key at the rear | Your choice"
  tab = open_tab("/")
  choose(tab, "Cricket 10", "Nose up")
  tab.click("Truck")
  for shelf in ["refused", "still", "offered"] {
    open_shelf(tab, shelf)
    expect chosen_rows(tab).is_empty()
  }

  expect tab.is_visible("The truck replaced your toy, finalists and choices.")
  tab.click("Undo")
  expect tab.value("Length") == "36.0" and mounting(tab, "Cricket 10") == nose_up
  tab.click("Duckling")
  expect mounting(tab, "Cricket 10") == "Upright · key on top"
  tab.click("Undo")
  expect mounting(tab, "Cricket 10") == nose_up
}

test "a choice that was given up leaves nothing to undo, or to mention" {
  tab = open_tab("/")
  choose(tab, "Cricket 10", "Nose up")
  open_sheet(tab, "Cricket 10")
  tab.click("Let the page choose")
  tab.click("Close")
  tab.click("Truck")
  expect not tab.is_visible("Undo")
  enter(tab, "Length", "20")
  tab.click("Robot")
  expect tab.is_visible("Undo") and tab.is_visible("The robot replaced your toy and finalists.")
}

test "the ticks and the allowance outlast an example, a reload, cleared filters and an Undo" {
  set_time_limit(120s)
  tab = open_tab("/")
  tick(tab, "Carpet")
  allow(tab, 10)
  tab.click("Truck")
  expect shelf_counts(tab) == "7 0 32 21"
  tab.reload()
  expect shelf_counts(tab) == "7 0 32 21"
  tab.type("Most price", "200")
  tab.click("Clear filters")
  expect shelf_counts(tab) == "7 0 32 21" and ticks_and_allowance(tab) == "carpet | 10"
  enter(tab, "Length", "20")
  tab.click("Beetle")
  tick(tab, "Glazed tile")
  allow(tab, 5)
  tab.click("Undo")
  expect tab.value("Length") == "20.0" and ticks_and_allowance(tab) == "tile carpet | 5"
}

test "an Undo in a save brings back no finalist that isn't in the catalog" {
  tab = open_tab("/")
  enter(tab, "Length", "40")
  tab.click("Truck")
  tab.store(:local, "project", tab.stored(:local, "project")?.replace("Carp 15", "Dodo 1"))
  tab.reload()
  tab.click("Undo")
  for name in ["Race Hare 10", "Race Carp 23"] { tab.click(name) }
  expect finalists(tab) == ["Gecko 11", "Hare 10", "Firefly 6", "Carp 23"]
}

// How long it stays on offer

test "her own toy can be had back after she has watched an example's race" {
  tab = open_tab("/")
  enter(tab, "Length", "20")
  tab.click("Truck")
  wait(1m)
  expect tab.is_visible("Undo")
  tab.click("Undo")
  expect tab.value("Length") == "20.0" and not tab.is_visible("Undo")
}

test "an Undo outlasts reloads until it's used, and brings back just the design" {
  set_time_limit(120s)
  tab = open_tab("/")
  enter(tab, "Length", "40")
  choose(tab, "Cricket 10", "Nose up")
  tab.click("Truck")
  tick(tab, "Carpet")
  for _ in 0..2 { tab.reload() }
  expect tab.value("Length") == "48.0" and undos_on_offer(tab) == 1
  expect tab.is_visible("The truck replaced your toy, finalists and choices.")
  tab.click("Undo")
  expect tab.value("Length") == "40.0" and finalists(tab) == ["Gecko 11", "Carp 15", "Firefly 6"]
  expect tab.is_checked("Must also work on Carpet") and shelf_counts(tab) == "9 0 21 30"
  open_shelf(tab, "still")
  row = cell_of(tab, "Cricket 10", "name")
  expect row.contains("Nose up · key at the rear") and row.contains("Your choice")
  tab.reload()
  expect tab.value("Length") == "40.0" and undos_on_offer(tab) == 0
}

test "an Undo that replaces her later work offers that back, after a reload and again" {
  tab = open_tab("/")
  notice = "Going back replaced your other toy and finalists."
  enter(tab, "Length", "40")
  tab.click("Truck")
  enter(tab, "Height", "33")
  tab.click("Undo")
  tab.reload()
  expect tab.value("Length") == "40.0" and undos_on_offer(tab) == 1 and tab.is_visible(notice)
  tab.click("Undo")
  expect tab.value("Length") == "48.0" and tab.value("Height") == "33.0"
  expect undos_on_offer(tab) == 1 and tab.is_visible(notice)
}

test "an Undo that was dismissed doesn't come back" {
  tab = open_tab("/")
  expect undos_on_offer(tab) == 0
  enter(tab, "Length", "40")
  tab.click("Truck")
  expect undos_on_offer(tab) == 1
  tab.click("Dismiss")
  tab.reload()
  expect tab.value("Length") == "48.0" and undos_on_offer(tab) == 0
}

test "after a reload, F8 goes to the newest Undo, which leaves the other settings alone" {
  set_time_limit(120s)
  tab = open_tab("/")
  for length in ["41", "42", "43", "44", "45"] {
    enter(tab, "Length", length)
    tab.click("Truck")
  }

  tab.reload()
  enter(tab, "Toys to make", "700")
  tab.type("Most price", "300")
  allow(tab, 5)
  for key in ["F8", "enter"] { tab.press(key) }
  fields = ["Length", "Toys to make", "Most price", allowance_field]
  expect fields.map(label => tab.value(label)) == ["45.0", "700", "300", "5"]
  expect undos_on_offer(tab) == 4
}

test "if an example can't be saved, an Undo or a reload still brings her design back" {
  tab = open_tab("/")
  enter(tab, "Length", "40")
  tab.set_storage_full(true)
  tab.click("Truck")
  expect tab.value("Length") == "48.0"
  if each(true, false) { tab.click("Undo") } else { tab.reload() }
  expect tab.value("Length") == "40.0" and undos_on_offer(tab) == 0
}

// Several tabs

test "an Undo that replaces another tab's later work can be undone too" {
  (tab, other) = (open_tab("/"), open_tab("/"))
  enter(tab, "Length", "20")
  tab.click("Truck")
  enter(other, "Height", "77")
  tab.click("Undo")
  expect form_numbers(other) == "20.0 18.0 25.0 48.0 28.0 2000"
  expect tab.is_visible("Undo")
  tab.click("Undo")
  expect form_numbers(other) == "48.0 26.0 77.0 95.0 44.0 2000"
}

test "a tab that missed another's example loses neither design by its own Undo" {
  (tab, other) = (open_tab("/"), open_tab("/", browser: "other"))
  enter(tab, "Length", "41")
  tab.click("Truck")
  other.store(:local, "project", tab.stored(:local, "project"))
  enter(other, "Length", "42")
  other.click("Robot")
  tab.store(:local, "project", other.stored(:local, "project"), is_heard: false)
  tab.click("Undo")
  expect tab.value("Length") == "41.0" and undos_on_offer(tab) == 1
  tab.click("Undo")
  expect tab.value("Length") == "42.0"
}

type Work = size | side | floor | finalist | choice

fn do_work(tab: BrowserTab, work: Work) {
  match work {
    :size => enter(tab, "Height", "77.0")
    :side => tab.click("front")
    :floor => tab.click("Carpet")
    :finalist => tab.click("Withdraw Ox 7")
    :choice => choose(tab, "Hare 13", "Nose up")
  }
}

fn design(tab: BrowserTab) -> Text {
  floor = Floor.all.first_where(choice => tab.is_checked(choice.label)) else panic("none is chosen")
  racing = finalists(tab).join(", ")
  "{form_numbers(tab)} | {allowed_sides(tab)} | {floor.label} | {racing} | {chosen_rows(tab).join(", ")}"
}

test "whatever replaces her work, and wherever it was done, the newest Undo brings it back" {
  set_time_limit(120s)
  (tab, other) = (open_tab("/"), open_tab("/"))
  enter(tab, "Length", "20")
  tab.click("Truck")
  work = each(Work.all)
  do_work(if work is :size | :floor { tab } else { other }, work)
  hers = design(tab)
  tab.click(each("Truck", "Undo"))
  expect design(tab) != hers
  wait(10m)
  for key in ["F8", "enter"] { tab.press(key) }  // F8 goes to the newest toast's button.
  expect design(tab) == hers and design(other) == hers
}

// Random sessions

// All that the page shows but its toasts, which come last.
fn shown(tab: BrowserTab) -> Text { tab.screen().cut_text("How these estimates are made").0 }

fn press_on_toast(tab: BrowserTab, at: Int, button: Str) {
  toast = ".toast:nth-child({at + 1})"
  tab.click(
    if button == "Undo" {
      css("{toast} button", text: "Undo")
    } else {
      css("{toast} [aria-label={button}]")
    }
  )
}

type Step = measure | choose | example | undo | dismiss | reload | reopen | other_tab

// `owed` is what the page showed just before each Undo was offered, newest first like the toasts.
// `is_hers` says whether she has worked on the design that's showing.
test "in any session, each design of hers that's replaced is on offer until she uses or dismisses it" {
  set_time_limit(240s)
  var draws = random.new(each(0..4))
  var tab = open_tab("/"), other = open_tab("/")
  var owed = List<Text>(), is_hers = false
  var steps = List.filled_by(4, _ => Step.all.list() + [:measure, :example]).flat_map(all => all)
  draws.shuffle(edit steps)
  for turn, step in steps {
    before = shown(tab)
    match step {
      :measure => {
        enter(tab, "Length", "{50 + turn}.5")
        is_hers = true
      }
      :choose => {
        open_sheet(tab, "Cricket 10")
        if tab.is_enabled("Use this way") {
          tab.click("Use this way")
          is_hers = true
        }

        tab.click("Close")
      }
      :example => {
        tab.click(["Beetle", "Duckling", "Robot", "Truck"][draws.below(4)])
        if is_hers { owed.insert(0, before) }
        is_hers = false
      }
      :undo | :dismiss if owed.is_empty() => continue
      :undo => {
        at = draws.below(owed.size)
        press_on_toast(tab, at, "Undo")
        expect shown(tab) == owed.remove(at)
        if is_hers { owed.insert(0, before) }
        is_hers = true
      }
      :dismiss => {
        at = draws.below(owed.size)
        press_on_toast(tab, at, "Dismiss")
        _ = owed.remove(at)
      }
      :reload => tab.reload()
      :reopen => {
        tab.close()
        tab = open_tab("/")
      }
      :other_tab => (tab, other) = (other, tab)
    }

    if step is :dismiss | :reload | :reopen | :other_tab { expect shown(tab) == before }
    expect undos_on_offer(tab) == owed.size
  }
}
