// Opening saves that are older than the page, damaged or written by hand.
import test_tabs { BrowserTab, css, open_tab }
import ./helpers {
  allowance_field, chosen_rows, enter, finalists, lanes, names, open_shelf, pressed_examples,
  shelf_counts, ticks_and_allowance, undos_on_offer,
}
import ./wishes { Shelf }
import ./catalog

with test_tabs

fn open_save(text: Str) -> BrowserTab {
  tab = open_tab("/")
  tab.store(:local, "project", text)
  tab.reload()
  tab
}

test "a save that can't be read gives way to the duckling" {
  tab = open_save(`{"toy": 7}`)
  expect shelf_counts(tab) == "23 0 7 30"
}

// The page wrote this before it had ticks or an allowance.
const first_save = `{"toy":{"cavity":{"length":21.0,"width":19.0,"height":38.0},`
  + `"key_sides":["left","rear"],"weight":70.0,"wheel":22.0,"floor":"wood","shell":"robot"},`
  + `"toys":700,"wishes":{"distance":{"low":0},"time":{"low":0},"effort":{"low":0},`
  + `"price":{"low":0,"high":300}},"lineup":{"lanes":["Gecko 11",null,"Magpie 14",null]}}`

// The same, with one more field at its end.
fn first_save_and(field: Str) -> Text { first_save.replace("]}}", "]}," + field + "}") }

test "an older save keeps all that it had, with no ticks and 0%" {
  tab = open_save(first_save)
  expect ticks_and_allowance(tab) == " | 0" and shelf_counts(tab) == "10 11 6 33"
  expect pressed_examples(tab) == ["Robot"]
  expect tab.value("Toys to make") == "700" and tab.value("Most price") == "300"
  expect finalists(tab) == ["Gecko 11", "Magpie 14"]
}

test "a save from before there were choices keeps all that it had, and has none" {
  tab = open_save(first_save_and(`"demands":{"ticks":["tile"],"allowance":5}`))
  expect ticks_and_allowance(tab) == "tile | 5"
  expect pressed_examples(tab) == ["Robot"]
  expect tab.value("Toys to make") == "700" and tab.value("Most price") == "300"
  expect finalists(tab) == ["Gecko 11", "Magpie 14"]
  for shelf in Shelf.all {
    open_shelf(tab, shelf.name)
    expect not names(tab).is_empty() and chosen_rows(tab).is_empty()
  }
}

// The page wrote this before it saved an Undo.
const save_before_undos = `{"toy":{"cavity":{"length":40.0,"width":18.0,"height":25.0},`
  + `"key_sides":["right","top","rear"],"weight":48.0,"wheel":28.0,"floor":"wood","shell":"duckling"},`
  + `"toys":700,"wishes":{"distance":{"low":0},"time":{"low":0},"effort":{"low":0},`
  + `"price":{"low":0,"high":300}},"lineup":{"lanes":["Gecko 11",null,"Firefly 6",null]},`
  + `"demands":{"ticks":["tile"],"allowance":5},`
  + `"choices":{"ways":{"Cricket 10":{"left":"left","top":"rear"}}}}`

test "a save from before there were Undos in it opens whole, and offers none" {
  tab = open_save(save_before_undos)
  expect undos_on_offer(tab) == 0 and finalists(tab) == ["Gecko 11", "Firefly 6"]
  fields = ["Length", "Toys to make", "Most price", allowance_field]
  expect fields.map(label => tab.value(label)) == ["40.0", "700", "300", "5"]
  expect tab.is_checked("Must also work on Glazed tile")
  expect chosen_rows(tab) == ["Cricket 10"]
}

test "a save may lack its finalists, but an Undo in it may not" {
  toy = first_save.cut_text(`,"toys"`).0 + "}"
  expect read_save(toy)?.lineup == Example.duckling.lineup()
  for (design, is_read) in [(save_before_undos, true), (toy, false)] {
    text = first_save_and(`"undos":[{"id":"a","design":` + design + "}]")
    expect (read_save(text) is not none) == is_read
  }
}

// Only a hand could have written most of these, since the page lets her choose just a way that
// works.
test "a save with a choice for every motor offers none in a way that doesn't work" {
  (left, top) = each(("left", "rear"), ("front", "top"))
  ways = (catalog.motors.map(motor => motor.name) + ["Dodo 1"]).map(
    name => `"` + name + `":{"left":"` + left + `","top":"` + top + `"}`
  )
  tab = open_save(first_save_and(`"choices":{"ways":{` + ways.join(",") + "}}"))
  expect shelf_counts(tab) == "10 11 6 33" and tab.count(css("tbody .chosen")) == 10
  expect chosen_rows(tab).has("Gecko 11") == (left == "left")
  if left == "front" { expect chosen_rows(tab).is_empty() }
}

// A motor's name has its gear ratio in it, so correcting a data sheet can rename it.
test "a saved finalist that has left the catalog gives up its lane" {
  tab = open_tab("/")
  tab.click("Race Carp 23")
  saved = tab.stored(:local, "project") else panic("nothing was saved")
  tab.store(:local, "project", saved.replace("Carp 15", "Carp 16"))
  tab.reload()
  expect tab.texts(css(".lane-2 .notice")) == ["Free lane. Press Race beside a motor."]
  tab.click("Race Hare 10")
  expect lanes(tab) == ["Gecko 11", "Hare 10", "Firefly 6", "Carp 23"]
}

test "whatever names a save has, a motor has one lane at most, and the rest can be filled" {
  set_time_limit(120s)
  (saved_lanes, shown) = each(
    (`["Ox 1","","ox 5","Ox 1"]`, ",,,"),
    (`["Ox 5","Ox 5",null,"Ox 5"]`, "Ox 5,,,"),
    (`[null,"Flea 10","Ox 5","Flea 10"]`, ",Flea 10,Ox 5,"),
    (`["Ox 1","Ox 5","Ox 2","Flea 5"]`, ",Ox 5,,Flea 5"),
  )
  tab = open_tab("/")
  enter(tab, "Length", "37")
  saved = tab.stored(:local, "project") else panic("nothing was saved")
  tab.store(
    :local,
    "project",
    saved.replace(`["Gecko 11","Carp 15","Firefly 6",null]`, saved_lanes),
  )
  expect lanes(tab).join(",") == shown
  for name in ["Carp 23", "Hare 10", "Gecko 11", "Carp 15"][..lanes(tab)
      .count(lane => lane == "")] {
    tab.click("Race {name}")
  }

  tab.reload()
  expect Set.of(finalists(tab)).size == 4 and tab.value("Length") == "37.0"
}
