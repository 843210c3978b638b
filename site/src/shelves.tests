import test_tabs { css, open_tab, role }
import ./examples { Example }
import ./helpers { enter, names, open_shelf, row_of, shelf_counts, wheel_field }
import ./toy { Toy }
import ./trial { Outcome, try_motor }

with test_tabs

// With no filters set: the shelf, the badge's words and its classes.
fn wanted_for(outcome: Outcome) -> (Text, Text, Text) {
  match outcome {
    :mounted(mount) => match mount.performance.launch {
      :clean => ("offered", "Clean start", ".success")
      :wheelspin => ("offered", "Wheelspin", ".warning")
      :stuck => ("still", "Spins in place", ".danger")
      :stalled => ("still", "Stalled", ".danger")
    }
    :refused(refusal) => match refusal.fault {
      :too_big => ("refused", "Too big", "")
      :key_blocked => ("refused", "Key on the wrong side", "")
      :scrapes => ("refused", "Scrapes the floor", "")
      else => panic("every motor can be turned to drive forward")
    }
  }
}

// A row from its mark or its verdict on, without the commas in its numbers.
fn wanted_figures(trial: Trial, toys: Int) -> Text {
  (works, quote) = (trial.motor.works, trial.quote)
  (shelf, verdict, _) = wanted_for(trial.outcome)
  run = if shelf == "offered" {
    spread = trial.spread() else panic("a match moves")
    "{spread.least.meters} m | {spread.least.seconds} s"
  } else {
    "– | –"
  }

  order = if quote.ordered > toys {
    "{quote.ordered - toys} spare | ¥{quote.total} | minimum {quote.ordered} × ¥{quote.each}"
  } else {
    "¥{quote.total} | {toys} × ¥{quote.each}"
  }

  is_marked = trial.outcome is :mounted(mount) and mount.has_key_behind_wheel
  mark = if is_marked { "Key behind wheel | " } else { "" }
  "{mark}{verdict} | {run} | {works.key_torque} mN·m | {works.turns} turns | ¥{trial.per_toy} | {order}"
}

// This sets the table beside the trials, whose rules are proved, and writes each figure out afresh.
test "every motor is on its own shelf, with its own verdict and figures" {
  set_time_limit(120s)
  duckling = Example.duckling.toy()
  (toy, toys) = each((duckling, 4999), (Toy { ..duckling, wheel: 20.0, floor: :rug }, 50_000))
  tab = open_tab("/")
  tab.click(toy.floor.label)
  enter(tab, wheel_field, "{toy.wheel}")
  enter(tab, "Toys to make", "{toys}")
  trials = catalog.motors.map(motor => try_motor(motor, toy, toys))
  for shelf in ["offered", "still", "refused"] {
    open_shelf(tab, shelf)
    wanted = trials.filter(trial => wanted_for(trial.outcome).0 == shelf)
    expect names(tab).sorted() == wanted.map(trial => trial.motor.name).sorted()
    for trial in wanted {
      row = row_of(tab, trial.motor.name).replace(",", "")
      expect row.cut_text(" | ").1 == wanted_figures(trial, toys)
    }

    for color in [".success", ".warning", ".danger"] {
      expect tab.count(css("tbody .badge{color}"))
        == wanted.count(trial => wanted_for(trial.outcome).2 == color)
    }
  }
}

test "the tabs and the columns are named for what they hold" {
  tab = open_tab("/")
  expect tab.texts(role(:tab)) == ["Matches 23", "Filtered out 0", "Won't move 7", "Won't mount 30"]
  expect tab.texts(css("thead th"))
    == ["Motor", "Verdict", "Distance", "Time", "Winding", "Per toy", "Order", "Finalist"]
}

test "sorting by verdict puts the clean starts before the wheelspins" {
  tab = open_tab("/")
  tab.click(role(:button, "Verdict"))
  verdicts = tab.texts(css("tbody .badge"))
  expect verdicts == verdicts.sorted()
  expect verdicts.first() == "Clean start" and verdicts.last() == "Wheelspin"
}

test "each column sorts by its own figure" {
  (heading, least) = each(
    ("Time", ["Sparrow 5", "Firefly 6"]),
    ("Winding", ["Flea 5", "Cricket 4"]),
    ("Per toy", ["Flea 5", "Cricket 6"]),
    ("Order", ["Flea 5", "Cricket 6"]),
  )
  tab = open_tab("/")
  tab.click(role(:button, heading))
  expect names(tab)[..2].join(", ") == least.join(", ")
}

test "a weak motor is marked as stalled, and a refused one says why" {
  tab = open_tab("/")
  open_shelf(tab, "still")
  expect tab.texts(css("tbody .badge")) == List.filled(7, Text("Stalled"))
  open_shelf(tab, "refused")
  expect names(tab).size == 30
  expect row_of(tab, "Ox 5").starts_with("42 × 24 × 28 mm | Too big | – | –")
  expect row_of(tab, "Flea 6").starts_with("14 × 8 × 10 mm | Key on the wrong side")
  expect row_of(tab, "Carp 18").starts_with("36 × 17 × 20 mm | Scrapes the floor")
}

test "an order follows the minimum and the breaks" {
  (toys, prices) = each(
    ("100", "¥6.25 | 400 spare | ¥625.00 | minimum 500 × ¥1.25"),
    ("1999", "¥1.25 | ¥2,498.75 | 1,999 × ¥1.25"),
    ("10,000", "¥0.92 | ¥9,200.00 | 10,000 × ¥0.92"),
  )
  tab = open_tab("/")
  enter(tab, "Toys to make", toys)
  expect row_of(tab, "Firefly 9").ends_with(prices)
}

test "a shelf with no motors says why" {
  tab = open_tab("/")
  open_shelf(tab, "filtered")
  expect tab.is_visible("Your filters aren't hiding any motor.")
  tab.click("Beetle")
  open_shelf(tab, "still")
  expect tab.is_visible("No motor stalls or spins in place.")
  for control in ["Truck", "top", "front", "rear"] { tab.click(control) }
  open_shelf(tab, "refused")
  expect shelf_counts(tab) == "19 0 41 0"
  expect tab.is_visible("Every motor can be mounted in this toy.")
}

test "a sort carries over to another shelf, where it can be changed" {
  tab = open_tab("/")
  tab.click(role(:button, "Per toy"))
  open_shelf(tab, "still")
  expect names(tab).join(", ")
    == "Flea 13, Flea 21, Flea 10, Cricket 16, Cricket 21, Firefly 22, Minnow 21"
  tab.click(role(:button, "Motor"))
  expect names(tab).join(", ")
    == "Cricket 16, Cricket 21, Firefly 22, Flea 10, Flea 13, Flea 21, Minnow 21"
}
