// One machine's reports in order of time, and how far through them the map has got.
import ./job { Job }
import ./road
import ./sweep { Crossing, Fix, Sweep, is_gap }

// Speed is averaged over the reports of the last second, since with many reports a second, each
// step is too short to measure.
const speed_window = 1s

pub type Track { fixes: List<Fix> = [], swept: Size = 0, sweep: Sweep, pub readonly gaps: Size = 0 }
  where swept <= fixes.size

pub fn Track.new() -> Track { Track { sweep: Sweep.new() } }

// Returns the last report that has been swept.
pub fn Track.latest(self) -> Fix? { @fixes[..@swept].last() }

// Returns the reports whose time hasn't come yet.
pub fn Track.waiting(self) -> [Fix] { @fixes[@swept..] }

fn Track.has_time(self, time: Moment) -> Bool {
  @fixes.get(@fixes.partition_point(fix => fix.time < time))?.time == time
}

// Adds reports, in any order. Of two with the same time, the first is kept. Returns true if one of
// them belongs among those already swept, and then the track has been rewound.
pub fn Track.add(edit self, fixes: [Fix]) -> Bool {
  var fresh = fixes.filter(fix => not @has_time(fix.time))
  fresh.sort_by(fix => fix.time)
  fresh.dedup_by(fix => fix.time)
  earliest = fresh.first()?.time else return false

  is_late = @latest() is some(latest) and earliest < latest.time
  if is_late { @rewind() }
  first_moved = @fixes.partition_point(fix => fix.time < earliest)
  @fixes.append(fresh)
  @fixes[first_moved..].sort_by(fix => fix.time)
  is_late
}

// Goes back to the first report, so that every crossing is returned again.
pub fn Track.rewind(edit self) { (@swept, @sweep, @gaps) = (0, Sweep.new(), 0) }

// Sweeps on through the reports that are dated up to `now`, and returns their crossings.
pub fn Track.sweep_until(edit self, now: Moment, job: Job) -> List<Crossing> {
  var crossings = List<Crossing>()
  while @fixes.get(@swept) is some(fix) and fix.time <= now {
    if @latest() is some(latest) and is_gap(latest, fix, job) { @gaps += 1 }
    @swept += 1
    crossings.append(@sweep.advance(fix, ends_too_fast(@fixes[..@swept], job), job))
  }

  crossings
}

// Whether the last step was over the speed limit. It's measured over the ground, since on a bend
// the station runs faster or slower than the machine does.
fn ends_too_fast(fixes: [Fix], job: Job) -> Bool {
  var meters = 0.0, elapsed = 0s
  for index in reverse 1..fixes.size {
    (from, to) = (fixes[index - 1], fixes[index])
    total = elapsed + (to.time - from.time)
    if is_gap(from, to, job) or (elapsed > 0s and total > speed_window) { break }
    meters += (to.point - from.point).length()
    elapsed = total
  }

  // A meter an hour is a millimeter in 3,600 ms.
  road.to_millimeters(meters) * 3600 > job.max_speed_kmh.units * elapsed.ms()
}
