// Turns a machine's position reports into crossings.
//
// The drum or spray bar is taken as a bar across the road. It has crossed a row of patches once it
// has gone in at one edge and come out at the other. So the reports in between don't matter, and
// nor does the wander of a parked machine's position. Row n lies between the edges n and n + 1.
import ./job { Job, patch_length }
import ./road { Millimeters, Place }
import ./segment { Point }

pub type Machine = truck | roller

// One position report. A truck is working while its spray is on, and a roller always is.
pub data Fix { time: Moment, point: Point, place: Place, is_working: Bool }

// This is measured over the ground, since on a bend the station runs faster or slower than the
// machine does.
pub fn distance(from: Fix, to: Fix) -> Millimeters {
  road.to_millimeters((to.point - from.point).length())
}

// How far out a position can be, in millimeters.
const position_error = 100

// How far out a distance can be: that much at each end, and 1 for rounding.
pub const scatter = 2 * position_error + 1

pub spec fn is_in_order(fixes: [Fix]) -> Bool {
  every later in 0..fixes.size {
    every earlier in 0..later { fixes[earlier].time < fixes[later].time }
  }
}

// `time` is when the bar came out of the row. `travel` is the distance over the ground between the
// reports on either side of the row, and `first_report` is the time of the earlier one.
pub data Crossing {
  row: Int,
  time: Moment,
  first_report: Moment,
  entry_offset: Int,
  exit_offset: Int,
  travel: Millimeters,
  is_too_fast: Bool,
}

// Where the bar last touched an edge, the report that it came from, and whether it has gone too
// fast since.
pub data Entry { edge: Int, offset: Int, from: Fix, is_too_fast: Bool }

pub type Sweep { pub readonly last: Fix? = none, pub readonly entry: Entry? = none }
  // The bar is in one of the two rows beside the edge that it last touched.
  claim if @entry is some(entry) {
    @last is some(last)
      and (entry.edge - 1) * patch_length < last.place.station < (entry.edge + 1) * patch_length
  }

pub fn Sweep.new() -> Sweep { Sweep {} }

// Inside a bend, the station can run up to this many times as fast as the machine.
const max_stretch = 5

// Whether two reports are too far apart to say where the machine went between them. The distance is
// measured on the map too, since where a road loops back, a short step can be a long jump there.
pub fn is_gap(from: Fix, to: Fix, machine: Machine, job: Job) -> Bool {
  spec jump = max(to.place.station - from.place.station, from.place.station - to.place.station)
  spec micros = to.time.micros() - from.time.micros()
  claim result
    != (micros <= job.max_gap_seconds.units * 1000
      and distance(from, to) <= job.max_gap_m.units
      and jump <= job.max_gap_m.units
      and -job.max_gap_m.units <= to.place.offset - from.place.offset <= job.max_gap_m.units
      and (jump < 1000 or jump <= 5 * distance(from, to))
      and if machine is :truck and from.is_working and to.is_working {
        (distance(from, to) * 1000 - 200_500) * 3600 <= job.max_spray_kmh.units * micros
      })

  over_ground = distance(from, to)
  along = (to.place.station - from.place.station).abs()
  across = (to.place.offset - from.place.offset).abs()
  to.time - from.time > job.max_gap_time()
    or max(over_ground, max(along, across)) > job.max_gap_m.units
    or (along >= patch_length and along > max_stretch * over_ground)
    or (machine is :truck and sprays_too_fast(from, to, job))
}

// Whether a step with the spray on is over 20 cm longer than the truck's top speed covers. Both
// lengths are rounded to a millimeter, so that rounding can't make a gap of a step at the limit.
fn sprays_too_fast(from: Fix, to: Fix, job: Job) -> Bool {
  // A meter an hour is a millimeter in 3,600,000 microseconds.
  covered =
    (job.max_spray_kmh.units * (to.time - from.time).micros() + 1_800_000).floor_div(3_600_000)
  from.is_working and to.is_working and distance(from, to) > covered + 2 * position_error
}

pub spec fn is_painted(from: Fix, to: Fix, machine: Machine, job: Job) -> Bool {
  from.is_working and to.is_working and not is_gap(from, to, machine, job)
}

spec fn times_crossed(crossings: [Crossing], row: Int) -> Int {
  crossings.count(crossing => crossing.row == row)
}

spec fn touches(from: Fix, to: Fix, edge: Int) -> Bool {
  from.place.station <= edge * patch_length <= to.place.station
    or to.place.station <= edge * patch_length <= from.place.station
}

spec fn is_at(entry: Entry?, edge: Int) -> Bool { entry is some(touched) and touched.edge == edge }

// Whether this step reaches one edge of a row, having come from the other.
spec fn completes(entry: Entry?, from: Fix, to: Fix, row: Int) -> Bool {
  (touches(from, to, row) or is_at(entry, row))
    and (touches(from, to, row + 1) or is_at(entry, row + 1))
}

// Whether a report is between a row's edges, and not on either.
pub spec fn is_inside(fix: Fix, row: Int) -> Bool {
  row * patch_length < fix.place.station < (row + 1) * patch_length
}

// The edge of a row that faces a report that's outside it.
pub spec fn near_edge(fix: Fix, row: Size) -> Int {
  if fix.place.station <= row * patch_length { row } else { row + 1 }
}

// How far along the road a step goes to meet an edge, and how far it goes in all. A step that
// stands on the edge meets it at its end.
spec fn share(from: Fix, to: Fix, edge: Int) -> (Int, Int) {
  claim 0 <= result.0 <= result.1 and 0 < result.1 <= 200_000_000_000

  length = (to.place.station - from.place.station).abs()
  if length == 0 { return (1, 1) }
  (min((edge * patch_length - from.place.station).abs(), length), length)
}

pub spec fn time_at(from: Fix, to: Fix, edge: Int) -> Moment {
  opaque

  claim if from.time <= to.time { from.time <= result <= to.time }

  (part, length) = share(from, to, edge)
  from.time + (to.time - from.time) * part / length
}

pub spec fn offset_at(from: Fix, to: Fix, edge: Int) -> Int {
  opaque

  claim min(from.place.offset, to.place.offset) <= result <= max(from.place.offset, to.place.offset)

  (part, length) = share(from, to, edge)
  from.place.offset + (to.place.offset - from.place.offset) * part / length
}

// How the bar comes into a row: in this step, or else by the entry that it had already made.
pub spec fn way_in(entry: Entry?, from: Fix, to: Fix, is_too_fast: Bool, row: Size) -> Entry? {
  if is_inside(from, row) {
    made = try entry
    return Entry { ..made, is_too_fast: made.is_too_fast or is_too_fast }
  }

  edge = near_edge(from, row)
  Entry { edge, offset: offset_at(from, to, edge), from, is_too_fast }
}

// The crossing of a row that a step completes, if it leaves by the other edge than it came in by.
pub spec fn way_out(entry: Entry?, from: Fix, to: Fix, is_too_fast: Bool, row: Size) -> [Crossing] {
  came = way_in(entry, from, to, is_too_fast, row) else return []
  if is_inside(to, row) or near_edge(to, row) == came.edge { return [] }
  (time, exit_offset) =
    (time_at(from, to, near_edge(to, row)), offset_at(from, to, near_edge(to, row)))
  [
    Crossing {
      row,
      time,
      first_report: came.from.time,
      entry_offset: came.offset,
      exit_offset,
      travel: distance(came.from, to),
      is_too_fast: came.is_too_fast,
    },
  ]
}

pub spec fn in_row(crossings: [Crossing], row: Int) -> [Crossing] {
  crossings.filter(crossing => crossing.row == row)
}

// Moves the bar in a straight line to the next report, and returns the crossings that it completes.
pub fn Sweep.advance(
  edit self,
  to: Fix,
  is_too_fast: Bool,
  machine: Machine,
  job: Job,
) -> List<Crossing> {
  claim identical(@last, some(to))

  // Each row that's completed is crossed once, and no other is crossed at all.
  claim if old @last is some(start) and is_painted(start, to, machine, job) {
    every row: Int {
      times_crossed(result, row) == Int(completes(old @entry, start, to, row))
    }
  } else {
    // A gap crosses nothing, and a row that was entered before it can't be completed after it.
    result.is_empty() and @entry is none
  }

  // Nothing is painted between reports that are too far apart on the ground, wherever they're
  // placed.
  claim if old @last is some(start) and distance(start, to) > job.max_gap_m.units {
    result.is_empty() and @entry is none
  }

  // The entry is an edge that was really touched, and it's only forgotten at a gap.
  claim if old @last is some(start) and is_painted(start, to, machine, job) {
    match @entry {
      some(entry) => touches(start, to, entry.edge) or is_at(old @entry, entry.edge)
      none => old @entry is none and every edge: Int { not touches(start, to, edge) }
    }
  }

  // Speeding spoils the rows that are completed, and the one that's under way.
  claim if is_too_fast {
    result.all(crossing => crossing.is_too_fast) and if @entry is some(entry) { entry.is_too_fast }
  }

  // A slow step spoils nothing, and redeems nothing: its only crossing that's too fast is of a row
  // that it began inside, and that had been spoiled already.
  claim if old @last is some(start) and not is_too_fast {
    was_spoiled = old @entry is some(made) and made.is_too_fast
    every crossing in result {
      crossing.is_too_fast == (was_spoiled and is_inside(start, crossing.row))
    }
  }

  // Each crossing, and the entry to the row that's under way, has the place, the time and the speed
  // that the steps over that row give it.
  claim if old @last is some(start) and is_painted(start, to, machine, job) {
    every row: Size {
      in_row(result, row) == way_out(old @entry, start, to, is_too_fast, row)
    }
  }

  claim if old @last is some(start) and is_painted(start, to, machine, job) {
    every row: Size {
      if is_inside(to, row) {
        identical(@entry, way_in(old @entry, start, to, is_too_fast, row))
      }
    }
  }

  previous = replace(edit @last, to)
  from = previous else return []
  if is_gap(from, to, machine, job) or not from.is_working or not to.is_working {
    @entry = none
    return []
  }

  if edit @entry is some(entry) and is_too_fast { entry.is_too_fast = true }

  var crossings = List<Crossing>()
  spec before = @entry
  edges = Edges.between(from.place.station, to.place.station)
  for index in 0..edges.count {
    invariant if index == 0 {
      identical(@entry, before)
    } else {
      @entry is some(entry)
        and entry.edge == edges.nth(index - 1)
        and entry.offset == offset_at(from, to, entry.edge)
        and identical(entry.from, from)
        and entry.is_too_fast == is_too_fast
    }

    invariant every row: Int {
      times_crossed(crossings, row) == Int(
        (edges.is_met(row, index) or is_at(before, row))
          and (edges.is_met(row + 1, index) or is_at(before, row + 1))
      )
    }

    invariant every row: Size {
      in_row(crossings, row)
        == if times_crossed(crossings, row) == 0 {
          []
        } else {
          way_out(old @entry, from, to, is_too_fast, row)
        }
    }

    edge = edges.nth(index)
    (time, offset) = arrival(from, to, edge)
    if @entry is some(entry) and entry.edge != edge {
      crossings.push(Crossing {
        row: min(entry.edge, edge),
        time,
        first_report: entry.from.time,
        entry_offset: entry.offset,
        exit_offset: offset,
        travel: distance(entry.from, to),
        is_too_fast: entry.is_too_fast,
      })
    }

    @entry = Entry { edge, offset, from, is_too_fast }
  }

  crossings
}

// The edges that a step meets, in order, including any that's right at either end.
data Edges { first: Int, count: Int, is_forward: Bool }

fn Edges.between(from: Millimeters, to: Millimeters) -> Edges {
  low = min(from, to).ceil_div(patch_length)
  high = max(from, to).floor_div(patch_length)
  is_forward = from <= to
  Edges { first: if is_forward { low } else { high }, count: high - low + 1, is_forward }
}

fn Edges.nth(self, index: Int) -> Int {
  if @is_forward { @first + index } else { @first - index }
}

// Whether the edge is one of the first `count`.
spec fn Edges.is_met(self, edge: Int, count: Int) -> Bool {
  if @is_forward { @first <= edge < @first + count } else { @first - count < edge <= @first }
}

// Returns the time and the offset at which a step meets an edge.
fn arrival(from: Fix, to: Fix, edge: Int) -> (Moment, Int) {
  claim if touches(from, to, edge) {
    result.0 == time_at(from, to, edge) and result.1 == offset_at(from, to, edge)
  }

  whole = (to.place.station - from.place.station).abs()
  if whole == 0 { return (to.time, to.place.offset) }
  done = (edge * patch_length - from.place.station).abs()
  time = from.time + (to.time - from.time) * done / whole
  (time, from.place.offset + (to.place.offset - from.place.offset) * done / whole)
}
