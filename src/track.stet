// One machine's reports in order of time, and how far through them the map has got.
import ./job { Job }
import ./speed
import ./sweep { Crossing, Fix, Sweep, is_gap }

pub type Track { fixes: List<Fix> = [], swept: Size = 0, sweep: Sweep, pub readonly gaps: Size = 0 }
  where swept <= fixes.size

pub fn Track.new() -> Track { Track { sweep: Sweep.new() } }

// Returns the last report that has been swept.
pub fn Track.latest(self) -> Fix? { @fixes[..@swept].last() }

// Returns the reports whose time hasn't come yet.
pub fn Track.waiting(self) -> [Fix] { @fixes[@swept..] }

fn Track.has_time(self, time: Moment) -> Bool {
  @fixes.get(@fixes.partition_point(fix => fix.time < time))?.time == time
}

// Adds reports, in any order. Of two with the same time, the first is kept. Returns true if one of
// them belongs among those already swept, and then the track has been rewound.
pub fn Track.add(edit self, fixes: [Fix]) -> Bool {
  var fresh = fixes.filter(fix => not @has_time(fix.time))
  fresh.sort_by(fix => fix.time)
  fresh.dedup_by(fix => fix.time)
  earliest = fresh.first()?.time else return false

  is_late = @latest() is some(latest) and earliest < latest.time
  if is_late { @rewind() }
  first_moved = @fixes.partition_point(fix => fix.time < earliest)
  @fixes.append(fresh)
  @fixes[first_moved..].sort_by(fix => fix.time)
  is_late
}

// Goes back to the first report, so that every crossing is returned again.
pub fn Track.rewind(edit self) { (@swept, @sweep, @gaps) = (0, Sweep.new(), 0) }

// Sweeps on through the reports that are dated up to `now`, and returns their crossings.
pub fn Track.sweep_until(edit self, now: Moment, job: Job) -> List<Crossing> {
  var crossings = List<Crossing>()
  while @fixes.get(@swept) is some(fix) and fix.time <= now {
    if @latest() is some(latest) and is_gap(latest, fix, job) { @gaps += 1 }
    @swept += 1
    crossings.append(@sweep.advance(fix, speed.ends_too_fast(@fixes[..@swept], job), job))
  }

  crossings
}
