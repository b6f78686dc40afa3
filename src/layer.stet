// One layer of gravel: every patch of the road, painted from the two machines' reports.
import ./job { Job, Width, patch_length }
import ./patch { Pass, Patch, Spell }
import ./sweep { Crossing, Fix, in_row, scatter }
import ./track { Track, holds }

pub type Layer {
  pub readonly job: Job,
  pub readonly number: Int,
  // The first layer has no start, and takes the logs from their beginning.
  pub readonly start: Moment?,
  pub readonly now: Moment = Moment.epoch(),
  pub readonly truck: Track,
  pub readonly roller: Track,
  // There's a row for each meter of road, and in it a patch for each lane.
  pub readonly rows: List<List<Patch>>,
}
  claim @truck.machine is :truck and @roller.machine is :roller
  // The map is drawn from just those reports that are dated after the start, and up to now.
  claim follows(@truck, @job, @start, @now) and follows(@roller, @job, @start, @now)
  // A patch has one damp spell for each time that the spray crossed it, and one pass for each time
  // that the drum did, and no others.
  claim every row, patches in @rows {
    every lane, patch in patches {
      patch.spells == spells_of(@truck.crossings(row), lane, @job)
        and patch.passes == passes_of(@roller.crossings(row), lane, @job)
    }
  }
  claim every patches in @rows { patches.size == @job.lane_count() }

spec fn follows(track: Track, job: Job, start: Moment?, now: Moment) -> Bool {
  track.job == job
    and track.is_swept_until(now)
    and if start is some(time) { track.fixes.all(fix => time < fix.time) }
}

// Whether the machine moved by more than scatter, with a lane's middle under the bar at both of the
// row's edges. Lanes are 250 mm apart.
pub spec fn covers(crossing: Crossing, bar_width: Width, lane: Int, job: Job) -> Bool {
  (middle, reach) = (250 * lane + 125 - 125 * job.lane_count(), bar_width.units / 2)
  crossing.travel > 201
    and -reach <= middle - crossing.entry_offset < reach
    and -reach <= middle - crossing.exit_offset < reach
}

pub spec fn spells_of(crossings: [Crossing], lane: Int, job: Job) -> [Spell] {
  crossings
    .filter(crossing => covers(crossing, job.spray_width_m, lane, job))
    .map(crossing => Spell { from: crossing.time, until: crossing.time + 1m * job.drying_minutes })
}

pub spec fn passes_of(crossings: [Crossing], lane: Int, job: Job) -> [Pass] {
  crossings
    .filter(crossing => covers(crossing, job.drum_width_m, lane, job))
    .map(crossing => Pass { time: crossing.time, is_too_fast: crossing.is_too_fast })
}

// `road_length` is in millimeters. `starts` says when each layer after the first began, up to this
// one.
pub fn Layer.new(job: Job, road_length: Size, starts: [Moment] = []) -> Layer {
  claim result.is_bare()
  claim result.job == job and result.start == starts.last() and result.number == starts.size + 1
  claim result.rows.size == road_length / 1000
  claim result.truck.fixes.is_empty() and result.roller.fixes.is_empty()

  rows = List.filled(road_length / patch_length, List.filled(job.lane_count(), Patch.new()))
  Layer {
    job,
    number: starts.size + 1,
    start: starts.last(),
    truck: Track.new(:truck, job),
    roller: Track.new(:roller, job),
    rows,
  }
}

pub spec fn Layer.is_bare(self) -> Bool {
  @rows.all(row => row.all(patch => patch.passes.is_empty() and patch.spells.is_empty()))
}

pub fn Layer.has_begun(self, time: Moment) -> Bool {
  if @start is some(start) { start < time } else { true }
}

// Whether a log has gained the reports that are dated after `start`, apart from those whose time is
// taken, and has neither lost a report nor made one up.
spec fn has_gained(log: [Fix], before: [Fix], reports: [Fix], start: Moment?) -> Bool {
  before.all(fix => holds(log, fix))
    and log.all(fix => holds(before, fix) or holds(reports, fix))
    and reports.all(
      fix => (start is some(time) and fix.time <= time) or log.any(kept => kept.time == fix.time)
    )
}

// Takes in new reports, apart from those of earlier layers, and paints the map up to `now`.
pub fn Layer.update(edit self, truck_fixes: [Fix], roller_fixes: [Fix], now: Moment) {
  claim has_gained(@truck.fixes, old @truck.fixes, truck_fixes, @start)
  claim has_gained(@roller.fixes, old @roller.fixes, roller_fixes, @start)
  claim @now == now and @rows.size == old @rows.size
  claim @job == old @job and @start == old @start and @number == old @number

  new_truck_fixes = truck_fixes.filter(fix => @has_begun(fix.time))
  new_roller_fixes = roller_fixes.filter(fix => @has_begun(fix.time))
  is_truck_late = @truck.add(new_truck_fixes)
  is_roller_late = @roller.add(new_roller_fixes)

  // A late report changes a path that's already painted, and so does a clock that was set back.
  if is_truck_late or is_roller_late or now < @now {
    @truck.rewind()
    @roller.rewind()
    wipe(edit @rows)
  }

  @now = now
  paint(edit @rows, @truck.sweep_until(now), :spray, @job)
  paint(edit @rows, @roller.sweep_until(now), :drum, @job)
}

spec fn has_same_shape(rows: [List<Patch>], others: [List<Patch>]) -> Bool {
  rows.size == others.size and every row, patches in rows { patches.size == others[row].size }
}

fn wipe(edit rows: List<List<Patch>>) {
  claim has_same_shape(rows, old rows)
  claim rows.all(row => row.all(patch => patch.passes.is_empty() and patch.spells.is_empty()))

  for edit row in rows {
    for edit patch in row { patch = Patch.new() }
  }
}

type Bar = spray | drum

// Whether a patch has gained just what these crossings of its row give it.
spec fn is_marked(
  patch: Patch,
  before: Patch,
  crossings: [Crossing],
  bar: Bar,
  lane: Int,
  job: Job,
) -> Bool {
  match bar {
    :spray => patch.spells == before.spells + spells_of(crossings, lane, job)
      and patch.passes == before.passes
    :drum => patch.passes == before.passes + passes_of(crossings, lane, job)
      and patch.spells == before.spells
  }
}

fn paint(edit rows: List<List<Patch>>, crossings: [Crossing], bar: Bar, job: Job) {
  claim has_same_shape(rows, old rows) and every row, patches in rows {
    every lane, patch in patches {
      is_marked(patch, (old rows)[row][lane], in_row(crossings, row), bar, lane, job)
    }
  }

  for done, crossing in crossings {
    invariant has_same_shape(rows, old rows) and every row, patches in rows {
      every lane, patch in patches {
        is_marked(patch, (old rows)[row][lane], in_row(crossings[..done], row), bar, lane, job)
      }
    }

    prove every row: Size {
      in_row(crossings[..done + 1], row)
        == in_row(crossings[..done], row) + if row == crossing.row { [crossing] } else { [] }
    }

    edit patches = rows.get(crossing.row) else continue  // The machine is past an end of the road.
    paint_row(edit patches, crossing, bar, job)
  }
}

// Marks each patch whose middle was under the bar, both where it entered the row and where it left.
fn paint_row(edit patches: List<Patch>, crossing: Crossing, bar: Bar, job: Job) {
  claim patches.size == old patches.size and every lane, patch in patches {
    is_marked(patch, (old patches)[lane], [crossing], bar, lane, job)
  }

  // Where a road folds over itself, a row can be so thin that a parked machine's scatter spans it.
  if crossing.travel <= scatter { return }

  width = if bar is :spray { job.spray_width_m } else { job.drum_width_m }
  reach = width.units / 2
  left = max(crossing.entry_offset, crossing.exit_offset) - reach
  right = min(crossing.entry_offset, crossing.exit_offset) + reach
  for lane, edit patch in patches {
    // One end is left out, so that two runs that only touch don't share a lane.
    if not left <= job.lane_offset(lane) < right { continue }
    match bar {
      :spray => patch.water(Spell { from: crossing.time, until: crossing.time + job.drying_time() })
      :drum => patch.roll(Pass { time: crossing.time, is_too_fast: crossing.is_too_fast })
    }
  }
}
