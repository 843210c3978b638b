// The finalists, by lane. A motor keeps its lane, and so its color, while others come and go.

pub const lane_count = 4

pub data Lineup { lanes: List<Text?> } where lanes.size == lane_count

pub fn Lineup.lane_of(self, name: Str) -> Size? { @lanes.find_where(lane => lane == name) }

// Returns false if every lane has another motor in it.
pub fn Lineup.enter(edit self, name: Str) -> Bool {
  spec before = old @lanes
  claim result == any lane in before { lane is none or lane == name }
  claim result == any lane in @lanes { lane == name }

  // Nobody else comes, goes or moves, and the motor never gets a second lane.
  claim every at in 0..lane_count {
    if @lanes[at] != before[at] {
      before[at] is none
        and every other in 0..lane_count { (@lanes[other] == name) == (other == at) }
    }
  }

  if @lane_of(name) is not none { return true }
  free = @lanes.find_where(lane => lane is none) else return false
  @lanes[free] = name
  true
}

pub fn Lineup.withdraw(edit self, name: Str) {
  spec before = old @lanes
  claim every at in 0..lane_count {
    if before[at] != name { @lanes[at] == before[at] }
  }

  claim if any lane in before { lane == name } {
    any at in 0..lane_count { before[at] == name and @lanes[at] is none }
  }

  if @lane_of(name) is some(lane) { @lanes[lane] = none }
}

test "a motor takes the first free lane, and only one" {
  var lineup = Lineup { lanes: ["a", none, "b", none] }
  expect lineup.enter("c") and lineup.enter("c")
  expect lineup.lanes == ["a", "c", "b", none]
  expect lineup.enter("d") and not lineup.enter("e")
  lineup.withdraw("c")
  expect lineup.lanes == ["a", none, "b", "d"]
}
