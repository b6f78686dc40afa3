// The top layer of gravel: every patch of the road, painted from the two machines' reports. Its
// number and its start can differ from one stretch to the next.
import ./crossing_rules { crossings_began_by }
import ./history { History, LayerId, LayerStart, SectionStart, add_layer, has_begun }
import ./job { Job, Width, patch_length }
import ./patch { Pass, Patch, Spell }
import ./sweep { Crossing, Fix, in_row, scatter }
import ./track { Track, holds }

pub type Layer {
  pub readonly job: Job,
  pub readonly history: History,
  pub readonly now: Moment = Moment.epoch(),
  pub readonly truck: Track,
  pub readonly roller: Track,
  // There's a row for each meter of road, and in it a patch for each lane.
  pub readonly rows: List<List<Patch>>,
  // Which layer each row is in.
  pub readonly ids: List<LayerId>,
}
  claim @ids.size == @rows.size and every row, id in @ids { @history.puts_in(row, id) }
  claim @truck.machine is :truck and @roller.machine is :roller
  // The map is drawn from just those reports that are dated after the whole road's last start, and
  // up to now.
  claim follows(@truck, @job, @history.starts.last(), @now)
    and follows(@roller, @job, @history.starts.last(), @now)
  // A patch has one damp spell for each time that the spray crossed it, and one pass for each time
  // that the drum did, since its own layer began, and no others.
  claim every row, patches in @rows {
    every lane, patch in patches {
      patch.spells == spells_of(@truck.crossings(row), @ids[row].start, lane, @job)
        and patch.passes == passes_of(@roller.crossings(row), @ids[row].start, lane, @job)
    }
  }
  claim every patches in @rows { patches.size == @job.lane_count() }

spec fn follows(track: Track, job: Job, start: Moment?, now: Moment) -> Bool {
  track.job == job
    and track.is_swept_until(now)
    and if start is some(time) { track.fixes.all(fix => time < fix.time) }
}

// Whether the machine moved by more than scatter, with a lane's middle under the bar at both of the
// row's edges. Lanes are 250 mm apart. A report that's dated up to `start` covers nothing.
pub spec fn covers(
  crossing: Crossing,
  start: Moment?,
  bar_width: Width,
  lane: Int,
  job: Job,
) -> Bool {
  (middle, reach) = (250 * lane + 125 - 125 * job.lane_count(), bar_width.units / 2)
  crossing.travel > 201
    and -reach <= middle - crossing.entry_offset < reach
    and -reach <= middle - crossing.exit_offset < reach
    and if start is some(time) { time < crossing.first_report }
}

pub spec fn spells_of(crossings: [Crossing], start: Moment?, lane: Int, job: Job) -> [Spell] {
  crossings
    .filter(crossing => covers(crossing, start, job.spray_width_m, lane, job))
    .map(crossing => Spell { from: crossing.time, until: crossing.time + 1m * job.drying_minutes })
}

pub spec fn passes_of(crossings: [Crossing], start: Moment?, lane: Int, job: Job) -> [Pass] {
  crossings
    .filter(crossing => covers(crossing, start, job.drum_width_m, lane, job))
    .map(crossing => Pass { time: crossing.time, is_too_fast: crossing.is_too_fast })
}

// `road_length` is in millimeters.
pub fn Layer.new(job: Job, road_length: Size, history: History = History {}) -> Layer {
  claim is_bare(result.rows)
  claim result.job == job and result.history == history
  claim result.rows.size == road_length / 1000
  claim result.truck.fixes.is_empty() and result.roller.fixes.is_empty()

  rows = List.filled(road_length / patch_length, List.filled(job.lane_count(), Patch.new()))
  Layer {
    job,
    history,
    truck: Track.new(:truck, job),
    roller: Track.new(:roller, job),
    ids: history.layer_ids(rows.size),
    rows,
  }
}

pub spec fn is_bare(rows: [List<Patch>]) -> Bool {
  rows.all(row => row.all(patch => patch.passes.is_empty() and patch.spells.is_empty()))
}

pub proof fn starts_bare(layer: Layer) {
  claim every row, patches in layer.rows {
    if not has_begun(layer.ids[row].start, layer.now) {
      patches.all(patch => patch.passes.is_empty() and patch.spells.is_empty())
    }
  } by {
    crossings_began_by(layer.truck.swept_fixes(), layer.now, row, :truck, layer.job)
    crossings_began_by(layer.roller.swept_fixes(), layer.now, row, :roller, layer.job)
  }
}

// Begins a new layer, at the time that the map has reached.
pub fn Layer.begin(edit self, start: LayerStart) {
  claim @rows.size == old @rows.size and @now == old @now

  // Just the rows that it covers change layer. They start now, unless the clock is behind them.
  claim every row, id in @ids {
    before = (old @ids)[row]
    if start is :section(section) and not section.has(row) {
      id == before
    } else {
      not has_begun(id.start, @now) and if has_begun(before.start, @now) { id.start == @now }
    }
  }

  match start {
    :whole_road(time) => @begin_whole_road(time)
    :section(section) => @begin_section(section)
  }
}

fn Layer.begin_whole_road(edit self, time: Moment) {
  require time == @now

  claim @rows.size == old @rows.size and @now == old @now
  claim every row, id in @ids {
    not has_begun(id.start, time) and if has_begun((old @ids)[row].start, time) { id.start == time }
  }

  var history = copy @history
  history.add(:whole_road(time))
  finished = replace(edit self, Layer.new(@job, @rows.size * patch_length, history))

  // Reports that are dated ahead of the clock belong to the new layer, and won't be read again.
  @update(finished.truck.waiting(), finished.roller.waiting(), time)
}

fn Layer.begin_section(edit self, start: SectionStart) {
  require start.time == @now and start.to_m <= @rows.size

  claim is_bare(@rows[start.from_m..start.to_m])
  claim @history.starts == old @history.starts
    and @history.section_starts == old @history.section_starts + [start]

  claim every row in start.from_m..start.to_m {
    @ids[row].start == max((old @ids)[row].start else @now, @now)
  }

  // No other row changes, and nor does a crossing that's under way.
  claim @rows.size == old @rows.size and every row in 0..@rows.size {
    start.has(row) or (@rows[row] == (old @rows)[row] and @ids[row] == (old @ids)[row])
  }

  claim identical(@truck, old @truck) and identical(@roller, old @roller)
  claim @job == old @job and @now == old @now

  prove every row: Size {
    every lane: Int {
      if row < @ids.size {
        since = max(@ids[row].start else @now, @now)
        spells_of(@truck.crossings(row), since, lane, @job).is_empty()
          and passes_of(@roller.crossings(row), since, lane, @job).is_empty()
      }
    }
  } by {
    crossings_began_by(@truck.swept_fixes(), @now, row, :truck, @job)
    crossings_began_by(@roller.swept_fixes(), @now, row, :roller, @job)
  }

  @history.add(:section(start))
  add_layer(edit @ids, start)
  wipe(edit @rows[start.from_m..start.to_m])
}

// Whether a log has gained the reports that are dated after `start`, apart from those whose time is
// taken, and has neither lost a report nor made one up.
spec fn has_gained(log: [Fix], before: [Fix], reports: [Fix], start: Moment?) -> Bool {
  before.all(fix => holds(log, fix))
    and log.all(fix => holds(before, fix) or holds(reports, fix))
    and reports.all(
      fix => (start is some(time) and fix.time <= time) or log.any(kept => kept.time == fix.time)
    )
}

// Takes in the new reports since the whole road's last start, and paints the map up to `now`.
pub fn Layer.update(edit self, truck_fixes: [Fix], roller_fixes: [Fix], now: Moment) {
  claim has_gained(@truck.fixes, old @truck.fixes, truck_fixes, @history.starts.last())
  claim has_gained(@roller.fixes, old @roller.fixes, roller_fixes, @history.starts.last())
  claim @now == now and @rows.size == old @rows.size
  claim @job == old @job and @history == old @history and @ids == old @ids

  new_truck_fixes = truck_fixes.filter(fix => @history.keeps_report(fix.time))
  new_roller_fixes = roller_fixes.filter(fix => @history.keeps_report(fix.time))
  is_truck_late = @truck.add(new_truck_fixes)
  is_roller_late = @roller.add(new_roller_fixes)

  // A late report changes a path that's already painted, and so does a clock that was set back.
  if is_truck_late or is_roller_late or now < @now {
    @truck.rewind()
    @roller.rewind()
    wipe(edit @rows)
  }

  @now = now
  paint(edit @rows, @ids, @truck.sweep_until(now), :spray, @job)
  paint(edit @rows, @ids, @roller.sweep_until(now), :drum, @job)
}

spec fn has_same_shape(rows: [List<Patch>], others: [List<Patch>]) -> Bool {
  rows.size == others.size and every row, patches in rows { patches.size == others[row].size }
}

fn wipe(edit rows: [List<Patch>]) {
  claim has_same_shape(rows, old rows)
  claim is_bare(rows)

  for edit row in rows {
    for edit patch in row { patch = Patch.new() }
  }
}

type Bar = spray | drum

// Whether a patch has gained just what these crossings of its row give it.
spec fn is_marked(
  patch: Patch,
  before: Patch,
  crossings: [Crossing],
  start: Moment?,
  bar: Bar,
  lane: Int,
  job: Job,
) -> Bool {
  match bar {
    :spray => patch.spells == before.spells + spells_of(crossings, start, lane, job)
      and patch.passes == before.passes
    :drum => patch.passes == before.passes + passes_of(crossings, start, lane, job)
      and patch.spells == before.spells
  }
}

fn paint(edit rows: List<List<Patch>>, ids: [LayerId], crossings: [Crossing], bar: Bar, job: Job) {
  require ids.size == rows.size

  claim has_same_shape(rows, old rows) and every row, patches in rows {
    every lane, patch in patches {
      is_marked(
        patch,
        (old rows)[row][lane],
        in_row(crossings, row),
        ids[row].start,
        bar,
        lane,
        job,
      )
    }
  }

  for done, crossing in crossings {
    invariant has_same_shape(rows, old rows) and every row, patches in rows {
      every lane, patch in patches {
        is_marked(
          patch,
          (old rows)[row][lane],
          in_row(crossings[..done], row),
          ids[row].start,
          bar,
          lane,
          job,
        )
      }
    }

    prove every row: Size {
      in_row(crossings[..done + 1], row)
        == in_row(crossings[..done], row) + if row == crossing.row { [crossing] } else { [] }
    }

    edit patches = rows.get(crossing.row) else continue  // The machine is past an end of the road.
    paint_row(edit patches, crossing, ids[crossing.row].start, bar, job)
  }
}

// Marks each patch whose middle was under the bar, both where it entered the row and where it left.
fn paint_row(edit patches: List<Patch>, crossing: Crossing, start: Moment?, bar: Bar, job: Job) {
  claim patches.size == old patches.size and every lane, patch in patches {
    is_marked(patch, (old patches)[lane], [crossing], start, bar, lane, job)
  }

  if not has_begun(start, crossing.first_report) { return }

  // Where a road folds over itself, a row can be so thin that a parked machine's scatter spans it.
  if crossing.travel <= scatter { return }

  width = if bar is :spray { job.spray_width_m } else { job.drum_width_m }
  reach = width.units / 2
  left = max(crossing.entry_offset, crossing.exit_offset) - reach
  right = min(crossing.entry_offset, crossing.exit_offset) + reach
  for lane, edit patch in patches {
    // One end is left out, so that two runs that only touch don't share a lane.
    if not left <= job.lane_offset(lane) < right { continue }
    match bar {
      :spray => patch.water(Spell { from: crossing.time, until: crossing.time + job.drying_time() })
      :drum => patch.roll(Pass { time: crossing.time, is_too_fast: crossing.is_too_fast })
    }
  }
}
