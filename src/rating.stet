// What state the gravel is in: for a patch, for an area, and for a stretch of road.
import ./job { Job, patch_length, patch_width }
import ./layer { Layer }
import ./patch { Patch }
import ./span { Area, Span }

// All but `done` are short of passes. A patch that's `drying` is still damp, but not for long.
pub table Condition | urgency: Int | label: Str {
  done              | 0            | "done"
  unwatered         | 1            | "not watered"
  damp              | 2            | "damp"
  dried             | 3            | "dried out"
  drying            | 4            | "drying"
}

pub fn Condition.or_worse(self, other: Condition) -> Condition {
  if other.urgency > @urgency { other } else { self }
}

pub fn condition_of(patch: Patch, job: Job, now: Moment) -> Condition {
  claim (result is :done) == (patch.counted >= job.target_passes)
  claim (result is :damp | :drying)
    == (patch.counted < job.target_passes and patch.spells.any(spell => now <= spell.until))
  claim (result is :unwatered) == (patch.counted < job.target_passes and patch.spells.is_empty())
  claim if result is :damp | :drying {
    (result is :drying) == patch.spells.all(spell => spell.until - now <= 1m * job.warning_minutes)
  }

  if patch.counted >= job.target_passes { return :done }
  until = patch.damp_until() else return :unwatered
  if now > until { :dried } else if until - now <= job.warning_time() { :drying } else { :damp }
}

// `is_swept` says that the drum has been over it, whether or not that counted.
pub data Reading { condition: Condition, passes: Size, is_swept: Bool }

// The order that NOTES.md gives. It's written out again so that a slip in the table can't pass.
spec fn rank(condition: Condition) -> Int {
  match condition {
    :drying => 1
    :dried => 2
    :damp => 3
    :unwatered => 4
    :done => 5
  }
}

// Whether no patch is in a more urgent condition than this.
spec fn is_none_worse(patches: [Patch], condition: Condition, layer: Layer) -> Bool {
  patches.all(patch => rank(condition) <= rank(condition_of(patch, layer.job, layer.now)))
}

spec fn is_any_in(patches: [Patch], condition: Condition, layer: Layer) -> Bool {
  patches.any(patch => condition_of(patch, layer.job, layer.now) == condition)
}

spec fn has_count(rows: [List<Patch>], lanes: Span, count: Size) -> Bool {
  any row in rows {
    lanes.to <= row.size and row[lanes.from..lanes.to].any(patch => patch.counted == count)
  }
}

// Sums up an area by the worst that's in it, so that zooming out hides nothing.
pub fn worst_in(layer: Layer, area: Area) -> Reading {
  claim (result.condition is :done) == every row in layer.rows[area.rows.from..area.rows.to] {
    row[area.lanes.from..area.lanes.to].all(patch => patch.counted >= layer.job.target_passes)
  }

  claim every row in layer.rows[area.rows.from..area.rows.to] {
    row[area.lanes.from..area.lanes.to].all(patch => result.passes <= patch.counted)
  }

  // The condition is the most urgent of its patches', and the count is one that a patch has.
  spec rows = layer.rows[area.rows.from..area.rows.to]
  spec left = area.lanes.from
  spec right = area.lanes.to
  claim every row in rows { is_none_worse(row[left..right], result.condition, layer) }
  claim result.condition is :done
    or any row in rows { is_any_in(row[left..right], result.condition, layer) }
  claim has_count(rows, area.lanes, result.passes)
  claim result.is_swept
    == every row in rows { row[left..right].all(patch => not patch.passes.is_empty()) }

  var worst = Reading { condition: :done, passes: Size.largest(), is_swept: true }
  for rows_seen, row in layer.rows[area.rows.from..area.rows.to] {
    invariant if rows_seen == 0 {
      worst.passes == Size.largest()
    } else {
      has_count(rows[..rows_seen], area.lanes, worst.passes)
    }

    for patch in row[area.lanes.from..area.lanes.to] {
      worst.condition = worst.condition.or_worse(condition_of(patch, layer.job, layer.now))
      worst.passes = min(worst.passes, patch.counted)
      if patch.passes.is_empty() { worst.is_swept = false }
    }
  }

  worst
}

pub type Totals {
  patches: [Size; 5] = [0; 5],
  pub readonly worst_by_row: List<Condition> = [],
  // From the first row with a patch that has dried out to the last.
  pub readonly dried_rows: Span? = none,
}

spec fn count_in(rows: [List<Patch>], condition: Condition, layer: Layer) -> Int {
  rows.sum(row => row.count(patch => condition_of(patch, layer.job, layer.now) == condition))
}

pub fn Totals.new(layer: Layer, stretch: Span) -> Totals {
  require stretch.to <= layer.rows.size

  spec rows = layer.rows[stretch.from..stretch.to]

  // Every patch of the stretch is counted once, under its own condition.
  claim every condition: Condition {
    result.patches[Int(condition)] == count_in(rows, condition, layer)
  }

  // Each row is rated by its most urgent patch.
  claim result.worst_by_row.size == rows.size and every index, worst in result.worst_by_row {
    is_none_worse(rows[index], worst, layer)
      and (worst is :done or is_any_in(rows[index], worst, layer))
  }

  var totals = Totals {}
  for index, row in layer.rows[stretch.from..stretch.to] {
    meter = stretch.from + index
    var worst = Condition.done
    for patch in row {
      condition = condition_of(patch, layer.job, layer.now)
      worst = worst.or_worse(condition)
      totals.patches[Int(condition)] += 1
      if condition is :dried {
        totals.dried_rows = Span { from: totals.dried_rows?.from else meter, to: meter + 1 }
      }
    }

    totals.worst_by_row.push(worst)
  }

  totals
}

pub fn Totals.square_meters(self, condition: Condition) -> F64 {
  F64(@patches[Int(condition)] * patch_length * patch_width) / 1_000_000.0
}

pub fn Totals.percent_done(self) -> Int {
  // This rounds down, so it's 100 only when every patch is done.
  claim (result == 100)
    == every condition: Condition { condition is :done or @patches[Int(condition)] == 0 }

  @patches[Int(Condition.done)] * 100 / @patches.sum()
}
