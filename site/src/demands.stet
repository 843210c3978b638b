// The other floors and the weak spring that a motor has to cope with, and how it starts with them.
import ./launch { Launch, Loss, launch_of }
import ./motor { Motor }
import ./toy { Floor, Toy }

pub type Allowance = Int where 0 <= it <= 30

// These aren't part of the toy, so an example or an Undo can't replace them.
pub data Demands { ticks: List<Floor> = [], allowance: Allowance = 0 }

// A try is one floor, with a full spring or a weak one.
pub data Try { floor: Floor, loss: Loss }

pub fn Demands.with_tick(self, floor: Floor, is_ticked: Bool) -> Demands {
  claim result.ticks.has(floor) == is_ticked and result.allowance == @allowance
  claim every other: Floor {
    if other != floor { result.ticks.has(other) == @ticks.has(other) }
  }

  ticks = Floor.all.filter(other => if other == floor { is_ticked } else { @ticks.has(other) })
  Demands { ..self, ticks }
}

pub fn Demands.counts(self, floor: Floor, toy: Toy) -> Bool {
  floor == toy.floor or @ticks.has(floor)
}

pub fn Demands.tries(self, toy: Toy) -> List<Try> {
  claim every tried: Try { result.has(tried) == is_tried(tried, toy, self) }
  claim (result.size > 1) == has_several_tries(toy, self)

  floors = Floor.all.filter(floor => @counts(floor, toy))
  full = floors.map(floor => Try { floor, loss: 0 })
  if @allowance == 0 { return full }
  full + floors.map(floor => Try { floor, loss: @allowance })
}

pub fn Try.launch(self, motor: Motor, toy: Toy) -> Launch {
  launch_of(motor, toy.on(@floor), @loss)
}

// The try that gives a motor its verdict. Of those that are equally bad, a full spring comes before
// a weak one, and then a hard floor before a soft one.
pub fn Demands.worst_try(self, motor: Motor, toy: Toy) -> Try {
  claim is_worst_try(result, motor, toy, self)

  @tries(toy).min_by(tried => (-Int(tried.launch(motor, toy)), tried.loss, Int(tried.floor)))
    else panic("the chosen floor always counts")
}

// The most that the spring can lose and stall on no floor that counts, or none if a full one
// stalls.
pub fn Demands.spare_torque(self, motor: Motor, toy: Toy) -> Loss? {
  claim every loss: Loss {
    stalls_somewhere(motor, toy, self, loss) == (result is none or loss > (result else 0))
  }

  floors = Floor.all.filter(floor => @counts(floor, toy))
  for loss in reverse 0..=100 {
    if floors.all(floor => launch_of(motor, toy.on(floor), loss) != :stalled) { return loss }
  }

  none
}

pub spec fn is_tried(tried: Try, toy: Toy, demands: Demands) -> Bool {
  (tried.floor == toy.floor or demands.ticks.has(tried.floor))
    and (tried.loss == 0 or tried.loss == demands.allowance)
}

pub spec fn has_several_tries(toy: Toy, demands: Demands) -> Bool {
  demands.allowance > 0 or any floor in demands.ticks { floor != toy.floor }
}

pub spec fn is_worst_try(named: Try, motor: Motor, toy: Toy, demands: Demands) -> Bool {
  verdict = launch_in(named, motor, toy)
  is_tried(named, toy, demands) and every other: Try {
    if is_tried(other, toy, demands) {
      badness(launch_in(other, motor, toy)) <= badness(verdict)
        and if launch_in(other, motor, toy) == verdict {
          named.loss <= other.loss
            and if other.loss == named.loss { named.floor.sink <= other.floor.sink }
        }
    }
  }
}

pub spec fn launch_in(tried: Try, motor: Motor, toy: Toy) -> Launch {
  launch_of(motor, Toy { ..toy, floor: tried.floor }, tried.loss)
}

spec fn badness(launch: Launch) -> Int {
  match launch {
    :stalled => 3
    :stuck => 2
    :wheelspin => 1
    :clean => 0
  }
}

pub spec fn stalls_somewhere(motor: Motor, toy: Toy, demands: Demands, loss: Loss) -> Bool {
  any floor: Floor {
    (floor == toy.floor or demands.ticks.has(floor))
      and launch_of(motor, Toy { ..toy, floor }, loss) == :stalled
  }
}
