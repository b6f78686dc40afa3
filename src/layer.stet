// One layer of gravel: every patch of the road, painted from the two machines' reports.
import ./job { Job, Width, patch_length }
import ./patch { Pass, Patch, Spell }
import ./sweep { Crossing, Fix }
import ./track { Track }

pub type Layer {
  pub readonly job: Job,
  pub readonly number: Int,
  // The first layer has no start, and takes the logs from their beginning.
  pub readonly start: Moment?,
  pub readonly now: Moment = Moment.epoch(),
  pub readonly truck: Track,
  pub readonly roller: Track,
  // There's a row for each meter of road, and in it a patch for each lane.
  pub readonly rows: List<List<Patch>>,
}

// `road_length` is in millimeters. `starts` says when each layer after the first began, up to this
// one.
pub fn Layer.new(job: Job, road_length: Size, starts: [Moment] = []) -> Layer {
  claim result.rows.all(
    row => row.all(patch => patch.passes.is_empty() and patch.spells.is_empty())
  )

  rows = List.filled(road_length / patch_length, List.filled(job.lane_count(), Patch.new()))
  Layer {
    job,
    number: starts.size + 1,
    start: starts.last(),
    truck: Track.new(job),
    roller: Track.new(job),
    rows,
  }
}

pub fn Layer.has_begun(self, time: Moment) -> Bool {
  if @start is some(start) { start < time } else { true }
}

// Takes in new reports, apart from those of earlier layers, and paints the map up to `now`.
pub fn Layer.update(edit self, truck_fixes: [Fix], roller_fixes: [Fix], now: Moment) {
  is_truck_late = @truck.add(truck_fixes.filter(fix => @has_begun(fix.time)))
  is_roller_late = @roller.add(roller_fixes.filter(fix => @has_begun(fix.time)))

  // A late report changes a path that's already painted, and so does a clock that was set back.
  if is_truck_late or is_roller_late or now < @now { @wipe() }
  @now = now

  for crossing in @truck.sweep_until(now) {
    spell = Spell { from: crossing.time, until: crossing.time + @job.drying_time() }
    @paint(crossing, @job.spray_width_m, (edit patch) => patch.water(spell))
  }

  for crossing in @roller.sweep_until(now) {
    pass = Pass { time: crossing.time, is_too_fast: crossing.is_too_fast }
    @paint(crossing, @job.drum_width_m, (edit patch) => patch.roll(pass))
  }
}

// Clears the map, to be painted again from the first reports.
fn Layer.wipe(edit self) {
  @truck.rewind()
  @roller.rewind()
  for edit row in @rows {
    for edit patch in row { patch = Patch.new() }
  }
}

// Marks each patch whose middle was under the bar, both where it entered the row and where it left.
fn Layer.paint(edit self, crossing: Crossing, bar_width: Width, mark: fn(edit Patch)) {
  edit row = @rows.get(crossing.row) else return  // The machine is past an end of the road.
  reach = bar_width.units / 2
  left = max(crossing.entry_offset, crossing.exit_offset) - reach
  right = min(crossing.entry_offset, crossing.exit_offset) + reach
  for lane, edit patch in row {
    // One end is left out, so that two runs that only touch don't share a lane.
    if left <= @job.lane_offset(lane) < right { mark(edit patch) }
  }
}
