// Machines on a straight road, for tests. Distances are in millimeters.
import vectors { vec2 }
import ../job { Job }
import ../layer { Layer }
import ../road { Place }
import ../span { Span }
import ../sweep { Fix }

// The drum covers half of the road's 16 lanes, and the spray covers them all.
pub const small_job = Job { road_width_m: 4, drum_width_m: 2, spray_width_m: 4, target_passes: 2 }

pub fn at(elapsed: Duration) -> Moment { Moment.epoch() + elapsed }

pub fn fix_at(elapsed: Duration, station: Int, offset: Int = 0) -> Fix {
  Fix {
    time: at(elapsed),
    point: vec2(F64(offset), F64(station)) * 0.001,
    place: Place { station, offset },
    is_working: true,
  }
}

// Drives from one meter mark to another at 3.6 km/h, with a report each second.
pub fn drive(start: Duration, from_meter: Int, to_meter: Int, offset: Int = 0) -> List<Fix> {
  direction = (to_meter - from_meter).sign()
  List.filled_by((to_meter - from_meter).abs() + 1, second => {
    fix_at(start + 1s * second, (from_meter + direction * second) * 1000, offset)
  })
}

pub fn whole_road(layer: Layer) -> Span { Span { from: 0, to: layer.rows.size } }
