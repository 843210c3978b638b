import test_tabs { BrowserTab, css, open_tab, role }
import ./helpers { enter, open_sheet, open_shelf, row_of, wheel_field }

with test_tabs

fn rect(tab: BrowserTab, viewpoint: Str, part: Str) -> Text {
  target = css("[data-viewpoint={viewpoint}] .{part}")
  ["x", "y", "width", "height"].map(name => tab.attribute(target, name) else "?").join(" ")
}

fn key_placement(tab: BrowserTab, viewpoint: Str) -> Text? {
  tab.attribute(css("[data-viewpoint={viewpoint}] .key"), "transform")
}

test "the drawing shows the offered orientation to scale" {
  tab = open_tab("/")
  tab.click("About Hare 10")
  expect tab.texts(css(".figures"))
    == ["24 × 18 × 31 mm · 15.5 g · 10 turns at up to 48 mN·m · geared 1:10 · 380 rpm unloaded"]
  expect tab.texts(css(".way.works b")) == ["Nose up"]
  expect tab.texts(css(".fit"))
    == ["It takes 31 × 18 × 24 mm of your 36 × 18 × 25 mm. The key is at the rear."]

  // With its nose up, the axle is 7 mm from its leading face and 8 mm above the cavity's floor.
  expect rect(tab, "side", "motor") == "-24 -16 31 24"
  expect rect(tab, "side", "cavity") == "-26.5 -17 36 25"
  expect rect(tab, "plan", "motor") == "-24 -9 31 18"
  expect key_placement(tab, "side") == "translate(-8.5 -4) rotate(180)"
  expect tab.texts(css("[data-viewpoint=side] span")) == ["From the right", "forward →"]
  expect tab.texts(css("[data-viewpoint=plan] span")) == ["From above", "forward →"]
}

test "each orientation says what rules it out" {
  tab = open_tab("/")
  tab.click("About Hare 10")
  expect tab.texts(css(".way small"))[..5]
    == ["Too big", "Key on the wrong side", "Too big", "Works", "Drives backward"]
  tab.click(css(".way:first-child"))
  expect tab.is_visible("This way, it needs 24 × 18 × 31 mm, and your cavity is 36 × 18 × 25 mm.")
  expect rect(tab, "side", "motor") == "-8 -24 24 31"
  expect key_placement(tab, "side") == "translate(4 -8.5) rotate(270)"
}

test "another motor's sheet starts from its own orientation" {
  tab = open_tab("/")
  tab.click("About Hare 10")
  tab.click(css(".way:last-child"))
  tab.press("escape")
  expect tab.count(role(:dialog)) == 0
  tab.click("About Magpie 17")
  expect tab.texts(css(".way[aria-pressed=true] b")) == ["Upright, turned"]
  expect key_placement(tab, "plan") == "translate(-6 0) rotate(90)"
  expect tab.has_text(css(".fit"), "on the right, behind the wheel")
}

test "a refused motor opens on its nearest miss, and says what it needs" {
  tab = open_tab("/")
  open_shelf(tab, "refused")
  tab.click("About Carp 18")
  expect tab.has_text(css(".fit"), "It needs wheels larger than 28 mm.")
  expect tab.count(css(".way")) == 8 and tab.count(css(".way.works")) == 0
}

// Gecko 5 has to stand on end in the robot, and its axle is 25 mm from one end and 8 from the
// other.
test "a motor that scrapes every way opens on the way that needs the least wheels" {
  tab = open_tab("/")
  tab.click("Robot")
  enter(tab, wheel_field, "15")
  open_sheet(tab, "Gecko 5")
  expect tab.texts(css(".fit"))
    == ["This way, the casing would scrape the floor. It needs wheels larger than 16 mm."]
}

test "a motor that's too big every way opens on the way that most nearly fits" {
  tab = open_tab("/")
  tab.click("Robot")
  enter(tab, "Width", "13.5")
  open_sheet(tab, "Gecko 5")
  expect tab.texts(css(".fit"))
    == ["This way, it needs 12.5 × 14 × 33 mm, and your cavity is 21 × 13.5 × 38 mm."]
}

test "the wheel's arrow turns the way that the orientation would drive" {
  tab = open_tab("/")
  tab.click("About Hare 10")
  expect tab.attribute(css("circle.wheel"), "r") == "14"
  expect tab.attribute(css(".spin"), "transform") == "scale(14 14)"
  tab.click(css(".way:last-child"))
  expect tab.attribute(css(".spin"), "transform") == "scale(-14 14)"
  expect tab.texts(css(".fit")) == ["This way, the axle would drive the toy backward."]
}

// Both motors have the key in their top face. Hare 10 drives forward as it's drawn, and Firefly 13
// once it's turned. Their axles are 8 and 5.5 mm from the rear, and 7 and 4.5 mm from the bottom.
test "each of the eight postures has its own words, room, key and drawing" {
  tab = open_tab("/")
  tab.click("Truck")
  enter(tab, wheel_field, "50")
  for side in ["top", "front", "rear"] { tab.click(side) }
  for at, (posture, room, key, outline, angle) in [
    ("Upright", "24 × 18 × 31", "on top", "-8 -24 24 31", 270),
    ("Nose down", "31 × 18 × 24", "in front", "-7 -8 31 24", 0),
    ("Upside down", "24 × 18 × 31", "underneath", "-16 -7 24 31", 90),
    ("Nose up", "31 × 18 × 24", "at the rear", "-24 -16 31 24", 180),
    ("Upright, turned", "17 × 12 × 21", "on top", "-11.5 -16.5 17 21", 270),
    ("Nose down, turned", "21 × 12 × 17", "at the rear", "-16.5 -5.5 21 17", 180),
    ("Upside down, turned", "17 × 12 × 21", "underneath", "-5.5 -4.5 17 21", 90),
    ("Nose up, turned", "21 × 12 × 17", "in front", "-4.5 -11.5 21 17", 0),
  ] {
    open_sheet(tab, if at < 4 { "Hare 10" } else { "Firefly 13" })
    tab.click(css(".way:nth-child({at + 1})"))
    expect tab.texts(css(".way[aria-pressed=true] b")) == [posture]
    expect tab.texts(css(".fit"))[0]
      == if key == "underneath" {
        "This way, the key would be underneath, where it isn't allowed."
      } else {
        "It takes {room} mm of your 48 × 26 × 32 mm. The key is {key}."
      }

    expect rect(tab, "side", "motor") == outline
    expect (key_placement(tab, "side") else "").ends_with("rotate({angle})")
    tab.click("Close")
  }
}

// Gecko 13 has its key in its rear face, and would drive backward if it were turned.
test "a motor that only works upside down says so in the table" {
  tab = open_tab("/")
  for side in ["right", "top", "rear", "front"] { tab.click(side) }
  expect row_of(tab, "Gecko 13").starts_with("Upside down · key in front |")
  expect row_of(tab, "Minnow 7").starts_with("Upright, turned · key in front |")
}

// Both keys are √(8² + 4²) = 8.94 mm from the axle.
test "a key in a side is drawn there, and is behind the wheel only if that reaches it" {
  (name, side, angle, hidden_keys) = each(("Carp 11", "left", 270, 1), ("Carp 15", "right", 90, 0))
  tab = open_tab("/")
  tab.click("left")
  for (wheel, ending) in [
    ("17.8", "."),
    ("17.9", ", behind the wheel, so plan a removable key and a hole for it."),
  ] {
    enter(tab, wheel_field, wheel)
    open_sheet(tab, name)
    expect tab.texts(css(".fit"))[0].ends_with("The key is on the {side}{ending}")
    expect key_placement(tab, "plan") == "translate(8 0) rotate({angle})"
    expect tab.count(css("[data-viewpoint=side] .key.is-hidden")) == hidden_keys
    tab.click("Close")
  }
}

// Flea 5 is 10 mm tall, and stands on the floor of a cavity that's 38 mm tall.
test "a key underneath is drawn to just below the toy" {
  tab = open_tab("/")
  tab.click("Robot")
  open_sheet(tab, "Flea 5")
  tab.click(css(".way:nth-child(3)"))
  outline = tab.attribute(css("[data-viewpoint=side] .key"), "d") else panic("there's no key")
  expect outline.cut('c').0 == "M0 -0.6H10"
}

test "a refused motor's sheet has its mounting and its price, but no run" {
  tab = open_tab("/")
  open_sheet(tab, "Ox 5")
  expect tab.texts(css("dialog h3")) == ["How it mounts", "How it runs", "What it costs"]
  expect tab.count(css(".results svg")) == 0 and not tab.is_visible("Race Ox 5")
  expect tab.texts(css(".story"))
    == ["There's no run to estimate, since none of its orientations works in this toy."]
  expect tab.texts(css(".order")) == ["Your order is 2,000 × ¥4.33 = ¥8,660.00."]
}
