import test_tabs { BrowserTab, css, open_tab, role }
import ./reading { open_shelf }

with test_tabs

fn rect(tab: BrowserTab, viewpoint: Str, part: Str) -> Text {
  target = css("[data-viewpoint={viewpoint}] .{part}")
  ["x", "y", "width", "height"].map(name => tab.attribute(target, name) else "?").join(" ")
}

fn key_placement(tab: BrowserTab, viewpoint: Str) -> Text? {
  tab.attribute(css("[data-viewpoint={viewpoint}] .key"), "transform")
}

test "the drawing shows the offered orientation to scale" {
  tab = open_tab("/")
  tab.click("About Hare 10")
  expect tab.texts(css(".figures"))
    == ["24 × 18 × 31 mm · 15.5 g · 10 turns at up to 48 mN·m · geared 1:10 · 380 rpm unloaded"]
  expect tab.texts(css(".way.works b")) == ["Nose up"]
  expect tab.texts(css(".fit"))
    == ["It takes 31 × 18 × 24 mm of your 36 × 18 × 25 mm. The key is at the rear."]

  // With its nose up, the axle is 7 mm from its leading face and 8 mm above the cavity's floor.
  expect rect(tab, "side", "motor") == "-24 -16 31 24"
  expect rect(tab, "side", "cavity") == "-26.5 -17 36 25"
  expect rect(tab, "plan", "motor") == "-24 -9 31 18"
  expect key_placement(tab, "side") == "translate(-8.5 -4) rotate(180)"
}

test "each orientation says what rules it out" {
  tab = open_tab("/")
  tab.click("About Hare 10")
  expect tab.texts(css(".way small"))[..5]
    == ["Too big", "Key on the wrong side", "Too big", "Works", "Drives backward"]
  tab.click(css(".way:first-child"))
  expect tab.is_visible("This way, it needs 24 × 18 × 31 mm, and your cavity is 36 × 18 × 25 mm.")
  expect rect(tab, "side", "motor") == "-8 -24 24 31"
  expect key_placement(tab, "side") == "translate(4 -8.5) rotate(270)"
}

test "another motor's sheet starts from its own orientation" {
  tab = open_tab("/")
  tab.click("About Hare 10")
  tab.click(css(".way:last-child"))
  tab.press("escape")
  expect tab.count(role(:dialog)) == 0
  tab.click("About Magpie 17")
  expect tab.texts(css(".way[aria-pressed=true] b")) == ["Upright, turned"]
  expect key_placement(tab, "plan") == "translate(-6 0) rotate(90)"
  expect tab.has_text(css(".fit"), "on the right, behind the wheel")
}

test "a refused motor opens on its nearest miss, and says what it needs" {
  tab = open_tab("/")
  open_shelf(tab, "refused")
  tab.click("About Carp 18")
  expect tab.has_text(css(".fit"), "It needs wheels larger than 28 mm.")
  expect tab.count(css(".way")) == 8 and tab.count(css(".way.works")) == 0
}

test "the wheel's arrow turns the way that the orientation would drive" {
  tab = open_tab("/")
  tab.click("About Hare 10")
  expect tab.attribute(css("circle.wheel"), "r") == "14"
  expect tab.attribute(css(".spin"), "transform") == "scale(14 14)"
  tab.click(css(".way:last-child"))
  expect tab.attribute(css(".spin"), "transform") == "scale(-14 14)"
}
