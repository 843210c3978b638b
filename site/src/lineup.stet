// The finalists, by lane. A motor keeps its lane, and so its color, while others come and go.

pub const lane_count = 4

pub data Lineup { lanes: List<Text?> } where lanes.size == lane_count

pub fn Lineup.lane_of(self, name: Str) -> Size? { @lanes.find_where(lane => lane == name) }

// Returns false if every lane has another motor in it.
pub fn Lineup.enter(edit self, name: Str) -> Bool {
  spec before = old @lanes
  claim result == any lane in before { lane is none or lane == name }
  claim result == any lane in @lanes { lane == name }

  // Nobody else comes, goes or moves, and the motor never gets a second lane.
  claim every at in 0..lane_count {
    if @lanes[at] != before[at] {
      before[at] is none
        and every other in 0..lane_count { (@lanes[other] == name) == (other == at) }
    }
  }

  if @lane_of(name) is not none { return true }
  free = @lanes.find_where(lane => lane is none) else return false
  @lanes[free] = name
  true
}

pub fn Lineup.withdraw(edit self, name: Str) {
  spec before = old @lanes
  claim every at in 0..lane_count {
    if before[at] != name { @lanes[at] == before[at] }
  }

  claim if any lane in before { lane == name } {
    any at in 0..lane_count { before[at] == name and @lanes[at] is none }
  }

  if @lane_of(name) is some(lane) { @lanes[lane] = none }
}

// A save may be older than the catalog, or have been written by hand.
pub fn Lineup.limited_to(self, names: [Text]) -> Lineup {
  // A lane that's taken has a real motor in it, which was there before and is nowhere else.
  claim every at in 0..lane_count {
    if result.lanes[at] is some(name) {
      names.has(name)
        and @lanes[at] == name
        and every other in 0..at { result.lanes[other] != name }
    }
  }

  // No real finalist is lost.
  claim every name in names {
    if @lane_of(name) is some(at) { result.lanes[at] == name }
  }

  lanes = List.filled_by(lane_count, at => {
    name = try @lanes[at]
    if names.has(name) and @lane_of(name) == at { some(name) } else { none }
  })

  Lineup { lanes }
}

test "a motor takes the first free lane, and only one" {
  var lineup = Lineup { lanes: ["a", none, "b", none] }
  expect lineup.enter("c") and lineup.enter("c")
  expect lineup.lanes == ["a", "c", "b", none]
  expect lineup.enter("d") and not lineup.enter("e")
  lineup.withdraw("c")
  expect lineup.lanes == ["a", none, "b", "d"]
}
