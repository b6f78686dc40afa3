// What the line between two reports says of a machine's speed, given that each may be 10 cm out.
import ./job { Limit }
import ./road { Millimeters }
import ./sweep { Fix, distance, scatter }

// Scatter mustn't sway the verdict on a speed that's this far from the limit, in meters an hour.
const margin = 1000

// The straight line between two reports.
pub data Stretch { length: Millimeters, ms: Size }

pub fn Stretch.new(from: Fix, to: Fix) -> Stretch {
  Stretch { length: distance(from, to), ms: (to.time - from.time).ms() }
}

// A meter an hour is a millimeter in 3,600 ms.
pub fn Stretch.is_over(self, meters_an_hour: Int) -> Bool { @length * 3600 > meters_an_hour * @ms }

// Whether it's over the limit, and too long to be scatter on a roller that's well under it.
pub fn Stretch.is_dash(self, limit: Limit) -> Bool {
  // Scatter never makes a dash of a stretch that was truly driven 1 km/h or more under the limit.
  claim every speed in 0..=limit.units - 1000 {
    if @could_be_driven_at(speed) { not result }
  }

  // Nor does it hide a second that was truly driven 1 km/h or more over it.
  claim every speed: Int {
    if speed >= limit.units + 1000 and @ms >= 1000 and @could_be_driven_at(speed) { result }
  }

  // Over a second or more, the limit alone decides.
  claim if @ms >= 1000 { result == (@length * 3600 > limit.units * @ms) }

  @is_over(limit.units) and (@length - scatter) * 3600 > (limit.units - margin) * @ms
}

pub fn Stretch.may_be_well_over(self, limit: Limit) -> Bool {
  (@length + scatter) * 3600 >= (limit.units + margin) * @ms
}

// Whether a straight run at this speed could be logged as this stretch, with each end 10 cm out.
spec fn Stretch.could_be_driven_at(self, meters_an_hour: Int) -> Bool {
  (@length - 200) * 3600 <= meters_an_hour * @ms <= (@length + 200) * 3600
}
