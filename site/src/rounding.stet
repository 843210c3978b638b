// Distances and times as the page shows them. They're rounded before the filters judge them, so
// that those go by the same figures that the designer sees.
import ./run { Run }

pub type Meters = Decimal(2)
pub type Seconds = Decimal(1)

pub fn to_meters(meters: F64) -> Meters {
  Meters.from_float(meters, :half_up) else panic("every run ends")
}

pub fn to_seconds(seconds: F64) -> Seconds {
  Seconds.from_float(seconds, :half_up) else panic("every run ends")
}

// The end of one run.
pub data Finish { meters: Meters, seconds: Seconds }

pub fn Finish.new(run: Run) -> Finish {
  Finish { meters: to_meters(run.end().meters), seconds: to_seconds(run.end().seconds) }
}

pub fn Finish.label(self) -> Text { "{@meters} m in {@seconds} s" }
