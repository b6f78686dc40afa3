// One machine's reports in order of time, and how far through them the map has got.
import ./crossing_rules { crossings_of, entry_of, one_more_step }
import ./history { has_begun }
import ./job { Job }
import ./speed
import ./sweep { Crossing, Fix, Machine, Sweep, in_row, is_gap, is_in_order, is_inside }

pub type Track {
  pub readonly machine: Machine,
  pub readonly job: Job,
  pub readonly fixes: List<Fix> = [],
  pub readonly swept: Size = 0,
  sweep: Sweep,
  // The time of the report before each gap that has been swept.
  gap_starts: List<Moment> = [],
} where swept <= fixes.size
  claim is_in_order(@fixes)
  claim has_followed(@sweep, @fixes[..@swept], @machine, @job)

spec fn has_followed(sweep: Sweep, log: [Fix], machine: Machine, job: Job) -> Bool {
  require log.size <= crossing_rules.longest_list

  identical(sweep.last, log.last()) and every row: Size {
    if log.last() is some(last) and is_inside(last, row) {
      identical(sweep.entry, entry_of(log, row, machine, job))
    }
  }
}

pub spec fn Track.swept_fixes(self) -> [Fix] { @fixes[..@swept] }

// The crossings of a row that the swept reports hold.
pub spec fn Track.crossings(self, row: Size) -> [Crossing] {
  crossings_of(@fixes[..@swept], row, @machine, @job)
}

pub spec fn Track.is_swept_until(self, now: Moment) -> Bool {
  every index, fix in @fixes { (index < @swept) == (fix.time <= now) }
}

pub fn Track.new(machine: Machine, job: Job) -> Track { Track { machine, job, sweep: Sweep.new() } }

// Returns the last report that has been swept.
pub fn Track.latest(self) -> Fix? { @fixes[..@swept].last() }

// Returns the reports whose time hasn't come yet.
pub fn Track.waiting(self) -> [Fix] { @fixes[@swept..] }

// Counts the gaps between the swept reports that are dated after `since`.
pub fn Track.gaps(self, since: Moment? = none) -> Size {
  @gap_starts.size - @gap_starts.partition_point(time => not has_begun(since, time))
}

fn Track.has_time(self, time: Moment) -> Bool {
  claim result == @fixes.any(fix => fix.time == time)

  @fixes.get(@fixes.partition_point(fix => fix.time < time))?.time == time
}

pub spec fn holds(log: [Fix], fix: Fix) -> Bool {
  any other in log { identical(other, fix) }
}

// Adds reports, in any order. Of two with the same time, the first is kept. Returns true if one of
// them belongs among those already swept, and then the track has been rewound.
pub fn Track.add(edit self, fixes: [Fix]) -> Bool {
  claim @machine == old @machine and @job == old @job

  // No report is lost or made up.
  claim every fix in old @fixes { holds(@fixes, fix) }
  claim every fix in fixes { @fixes.any(kept => kept.time == fix.time) }
  claim every fix in @fixes { holds(old @fixes, fix) or holds(fixes, fix) }

  // What has been swept stays just as it was, or else it will all be swept again.
  claim if result {
    @swept == 0
  } else {
    @swept == old @swept and identical(@fixes[..@swept], (old @fixes)[..@swept])
  }

  fresh = one_for_each_time(fixes.filter(fix => not @has_time(fix.time)))
  earliest = fresh.first()?.time else return false

  is_late = @latest() is some(latest) and earliest < latest.time
  if is_late { @rewind() }
  merge(edit @fixes, fresh)
  is_late
}

fn one_for_each_time(take fixes: List<Fix>) -> List<Fix> {
  claim is_in_order(result)
  claim every fix in result { holds(fixes, fix) }
  claim every fix in fixes { result.any(kept => kept.time == fix.time) }

  spec given = fixes
  fixes.sort_by(fix => fix.time)
  proof permutation_has_same_items(fixes, given)
  fixes.dedup_by(fix => fix.time)
  fixes
}

// Only the reports after the first fresh one are sorted again, and usually there are none.
fn merge(edit fixes: List<Fix>, take fresh: List<Fix>) {
  require fresh.size > 0
  proved require is_in_order(fixes) and is_in_order(fresh)
  proved require every fix in fixes {
    every other in fresh { fix.time != other.time }
  }

  claim is_in_order(fixes)
  claim fixes.size >= old fixes.size
  claim every fix in old fixes { holds(fixes, fix) }
  claim every fix in fresh { holds(fixes, fix) }
  claim every fix in fixes { holds(old fixes, fix) or holds(fresh, fix) }
  claim every count in 0..=old fixes.size {
    if count == 0 or (old fixes)[count - 1].time < fresh[0].time {
      identical(fixes[..count], (old fixes)[..count])
    }
  }

  earliest = fresh[0].time
  first_moved = fixes.partition_point(fix => fix.time < earliest)
  fixes.append(fresh)
  spec joined = fixes
  fixes[first_moved..].sort_by(fix => fix.time)
  prove is_permutation(fixes, joined)
}

// Goes back to the first report, so that every crossing is returned again.
pub fn Track.rewind(edit self) { (@swept, @sweep, @gap_starts) = (0, Sweep.new(), []) }

// Sweeps on through the reports that are dated up to `now`, and returns their crossings.
pub fn Track.sweep_until(edit self, now: Moment) -> List<Crossing> {
  claim identical(@fixes, old @fixes) and @machine == old @machine and @job == old @job
  claim if (old self).latest() is some(latest) and now < latest.time {
    @swept == old @swept
  } else {
    @is_swept_until(now)
  }

  // It returns each crossing that the newly swept reports add, once and in order, and no other.
  claim every row: Size {
    @crossings(row) == (old self).crossings(row) + in_row(result, row)
  }

  var crossings = List<Crossing>()
  while @fixes.get(@swept) is some(fix) and fix.time <= now {
    invariant old @swept <= @swept
      and every index in old @swept..@swept { @fixes[index].time <= now }

    crossings.append(@sweep_next())
  }

  crossings
}

fn Track.sweep_next(edit self) -> List<Crossing> {
  require @swept < @fixes.size

  claim identical(@fixes, old @fixes)
    and @machine == old @machine
    and @job == old @job
    and @swept == old @swept + 1
  claim every row: Size {
    @crossings(row) == (old self).crossings(row) + in_row(result, row)
  }

  fix = @fixes[@swept]
  if @latest() is some(latest) and is_gap(latest, fix, @machine, @job) {
    @gap_starts.push(latest.time)
  }

  is_too_fast = speed.ends_too_fast(@fixes[..@swept + 1], @job)
  spec log = @fixes[..@swept + 1]
  prove every row: Size {
    if @swept > 0 {
      crossing_rules.agrees_with_step(log, @sweep.entry, is_too_fast, row, @machine, @job)
    }
  } by {
    one_more_step(log, @sweep.entry, is_too_fast, row, @machine, @job)
  }

  @swept += 1
  @sweep.advance(fix, is_too_fast, @machine, @job)
}
