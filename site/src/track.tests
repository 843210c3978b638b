import test_tabs { BrowserTab, css, open_tab }
import ./helpers { allow, enter, finalists, lanes, left_of, open_shelf, shelf_counts, tick }

with test_tabs

test "each finalist's flag stands at its distance on the ruler" {
  tab = open_tab("/")
  expect tab.texts(css(".finish"))
    == ["10.68 m in 26.8 s", "9.38 m in 17.0 s", "4.26 m in 14.3 s · wheelspin"]
  expect tab.texts(css(".ruler span")).last() == "12 m"
  expect left_of(tab, ".ruler span:last-child") == 100.0
  expect left_of(tab, ".lane-1 .finish").is_near(89.0, 0.1)
  expect left_of(tab, ".lane-3 .finish").is_near(35.5, 0.1)
}

test "each example comes with three finalists that run" {
  tab = open_tab("/")
  tab.click(each("Beetle", "Duckling", "Robot", "Truck"))
  expect tab.count(css(".finish")) == 3
}

test "a motor is entered and withdrawn, and the others keep their lanes" {
  tab = open_tab("/")
  tab.click("Withdraw Carp 15")
  expect tab.texts("Race Firefly 6") == ["Lane 3"]
  tab.click("Race Carp 23")
  tab.reload()
  expect finalists(tab) == ["Gecko 11", "Carp 23", "Firefly 6"]
  expect tab.texts(css(".ruler span")).last() == "20 m"
  tab.click("Race Carp 23")
  expect finalists(tab) == ["Gecko 11", "Firefly 6"]
}

test "a full track offers a swap, which drops nobody if a lane has come free since" {
  tab = open_tab("/")
  tab.click("Race Carp 23")
  tab.click("Race Hare 10")
  tab.click("Replace Carp 23")
  expect finalists(tab) == ["Gecko 11", "Carp 15", "Firefly 6", "Hare 10"]
  tab.click("Race Flea 5")
  tab.click("Withdraw Gecko 11")
  tab.click("Replace Hare 10")
  expect finalists(tab) == ["Flea 5", "Carp 15", "Firefly 6", "Hare 10"]
}

test "when two tabs replace the same finalist, the second is asked again" {
  (tab, other) = (open_tab("/"), open_tab("/"))
  tab.click("Race Carp 23")
  tab.click("Race Hare 10")
  other.click("Race Flea 5")
  tab.click("Replace Carp 23")
  other.click("Replace Carp 23")
  for shown in [tab, other] {
    expect finalists(shown) == ["Gecko 11", "Carp 15", "Firefly 6", "Hare 10"]
  }

  other.click("Replace Hare 10")
  expect finalists(tab) == ["Gecko 11", "Carp 15", "Firefly 6", "Flea 5"]
}

test "told that the track is full, she can free a lane and press Race again" {
  tab = open_tab("/")
  for button in ["Race Carp 23", "Race Hare 10", "Withdraw Gecko 11", "Race Hare 10"] {
    tab.click(button)
  }

  expect finalists(tab) == ["Hare 10", "Carp 15", "Firefly 6", "Carp 23"]
  expect not tab.is_visible("Replace Carp 23")
}

test "a finalist isn't replaced by a motor that has stopped fitting since she was asked" {
  tab = open_tab("/")
  tab.click("Race Carp 23")
  tab.click("Race Hare 10")
  enter(tab, "Width", "17")
  tab.click("Replace Carp 23")
  expect finalists(tab) == ["Gecko 11", "Carp 15", "Firefly 6", "Carp 23"]
  expect tab.is_visible("Hare 10 no longer mounts in your toy.")
}

test "whatever changes while she's asked, her next press acts on the track that she sees" {
  set_time_limit(120s)
  tab = open_tab("/")
  tab.click("Race Carp 23")
  tab.click("Race Hare 10")
  tab.click(each("1×", "Withdraw Carp 15", "Withdraw Carp 23", "rear", "Duckling", "Beetle"))

  // The table has a button for the motor only if it mounts.
  mounts = tab.is_visible("Race Hare 10")
  button = if mounts { each("Race Hare 10", "Replace Carp 23") } else { "Replace Carp 23" }
  var wanted = lanes(tab)
  if mounts and wanted.find("") is some(free) {
    wanted[free] = "Hare 10"
  } else if mounts and button == "Replace Carp 23" {
    wanted[3] = "Hare 10"
  }

  tab.click(button)
  expect lanes(tab) == wanted
}

test "a finalist says so when it's filtered out, stalls or no longer mounts" {
  tab = open_tab("/")
  tab.type("Most price", "300")
  expect tab.texts(css(".nameplate > :nth-child(2)"))
    == ["¥2.22 per toy", "Outside your filters", "¥1.45 per toy"]
  tab.click("Shaggy rug")
  enter(tab, "Width", "16")
  expect tab.texts(css(".lane-1 .notice")) == ["Stalled"]
  expect tab.texts(css(".lane-2 .notice")) == ["Won't mount: too big"]
  expect tab.count(css(".lane-1 .runner")) == 1 and tab.count(css(".lane-2 .runner")) == 0
}

test "a motor that won't mount can't be entered" {
  tab = open_tab("/")
  expect tab.count(css("tbody [aria-pressed]")) == 23
  open_shelf(tab, "refused")
  expect tab.count(css("tbody [aria-pressed]")) == 0
}

test "a finalist that no longer mounts can still be withdrawn from its row" {
  tab = open_tab("/")
  enter(tab, "Width", "16")
  expect shelf_counts(tab) == "20 0 7 33"
  open_shelf(tab, "refused")
  buttons = css("tbody [aria-pressed]")
  expect tab.texts(buttons) == ["Lane 2"]
  tab.click("Race Carp 15")
  expect tab.count(buttons) == 0
  expect tab.texts(css(".lane-2 .notice")) == ["Free lane. Press Race beside a motor."]
}

test "the track says what its gauges are, without a mouse to hover over them" {
  expect open_tab("/").is_visible("Bars show the spring left")
}

fn key_sides(tab: BrowserTab) -> List<Text> {
  List.filled_by(3, at => tab.attribute(css(".lane-{at + 1} .key"), "data-side") else "")
}

test "each key is drawn on the side that its row gives" {
  tab = open_tab("/")
  expect key_sides(tab) == ["top", "right", "right"] and tab.count(css(".key.is-hidden")) == 0
  expect not tab.is_visible("A dashed key is on the toy's left")
  tab.click("Robot")
  expect key_sides(tab) == ["rear", "left", "rear"]
  expect tab.is_visible("A dashed key is on the toy's left")
  expect tab.count(css(".key.is-hidden")) == 1 and tab.count(css(".lane-2 .key.is-hidden")) == 1
}

// The toy faces right, and its paint is the shell.
test "a key sticks out of its own side of the toy, or lies within its flank" {
  set_time_limit(120s)
  tab = open_tab("/")
  enter(tab, "Height", "40")
  for box in ["right", "top", "rear"] { tab.click(box) }
  for (side, name) in [
    ("left", "Gecko 5"),
    ("right", "Sparrow 7"),
    ("top", "Flea 5"),
    ("front", "Minnow 7"),
    ("rear", "Hare 10"),
  ] {
    tab.click(side)
    tab.click("Race {name}")
    (key, shell) = (tab.bounding_box(css(".lane-4 .key")), tab.bounding_box(css(".lane-4 .paint")))
    expect (key.y < shell.y - 2.0) == (side == "top")
    expect (key.x < shell.x - 4.0) == (side == "rear")
    expect (key.x + key.width > shell.x + shell.width + 4.0) == (side == "front")
    tab.click("Withdraw {name}")
    tab.click(side)
  }
}

test "on a phone, a marked lane's name stands clear of the lane above" {
  set_time_limit(120s)
  tab = open_tab("/")
  tab.click("Truck")
  tab.resize(360, 740)
  for lane in 2..=3 {
    above = tab.bounding_box(css(".lane-{lane - 1} .floor"))
    expect tab.bounding_box(css(".lane-{lane} .nameplate")).y - (above.y + above.height) >= 10.0
  }
}

test "the race is on the chosen floor, whatever happens on the others" {
  tab = open_tab("/")
  for floor in ["Glazed tile", "Shaggy rug"] { tick(tab, floor) }
  expect tab.texts(css(".finish"))
    == ["10.68 m in 26.8 s", "9.38 m in 17.0 s", "4.26 m in 14.3 s · wheelspin"]
}

const switch = "Race the weak springs"

test "a finalist that stalls in another try still runs here, and its lane gives the verdict" {
  tab = open_tab("/")
  tick(tab, "Carpet")
  expect tab.count(css(".worst")) == 0 and not tab.is_visible(switch)
  allow(tab, 10)
  expect tab.texts(css(".lane-1 .finish")) == ["10.68 m in 26.8 s"]
  expect tab.texts(css(".lane-1 .worst")) == ["Stalled on Carpet, weak spring"]
  expect tab.count(css(".worst")) == 2 and tab.count(css(".lane-3 .worst")) == 0
}

test "the switch races the weak springs, and changes nothing in the table" {
  set_time_limit(120s)
  tab = open_tab("/")
  tick(tab, "Carpet")
  allow(tab, 10)
  rows = tab.texts(css("tbody tr"))
  tab.click(switch)
  expect tab.texts(css(".lane-1 .finish")) == ["10.67 m in 28.5 s"]
  expect tab.texts(css("tbody tr")) == rows and shelf_counts(tab) == "6 0 24 30"
  tab.click("Carpet")
  tab.type("Race time", "10")
  expect tab.texts(css(".finish")) == ["3.13 m in 21.5 s"]
    and tab.count(css(".lane-3 .finish")) == 1
  expect tab.texts(css(".notice.failed")) == ["Stalled here", "Stalled here"]
  expect left_of(tab, ".lane-1 .toy") == 0.0 and left_of(tab, ".lane-2 .toy") == 0.0

  // Without an allowance there's no switch, and the springs are full.
  allow(tab, 0)
  expect not tab.is_visible(switch) and tab.count(css(".finish")) == 3
}

test "a lane tells what happens here apart from its row's verdict" {
  tab = open_tab("/")
  tab.click("Robot")
  tab.click("Race Gecko 5")
  tab.click("Shaggy rug")
  expect tab.texts(css(".lane-4 .floor p")) == ["Spins in place"]
  allow(tab, 10)
  expect tab.texts(css(".lane-4 .floor p"))
    == ["Stalled on Shaggy rug, weak spring", "Spins in place here"]
}
