// What state the gravel is in: for a patch, for an area, and for a whole layer.
import ./job { Job, patch_length, patch_width }
import ./layer { Layer }
import ./patch { Patch }

// All but `done` are short of passes. A patch that's `drying` is still damp, but not for long.
pub table Condition | urgency: Int | label: Str {
  done              | 0            | "done"
  unwatered         | 1            | "not watered"
  damp              | 2            | "damp"
  dried             | 3            | "dried out"
  drying            | 4            | "drying"
}

pub fn Condition.or_worse(self, other: Condition) -> Condition {
  if other.urgency > @urgency { other } else { self }
}

pub fn condition_of(patch: Patch, job: Job, now: Moment) -> Condition {
  claim (result is :done) == (patch.counted >= job.target_passes)
  claim (result is :damp | :drying)
    == (patch.counted < job.target_passes and patch.spells.any(spell => now <= spell.until))

  if patch.counted >= job.target_passes { return :done }
  until = patch.damp_until() else return :unwatered
  if now > until { :dried } else if until - now <= job.warning_time() { :drying } else { :damp }
}

// Rows or lanes, up to but not including `to`.
pub data Span { from: Size, to: Size } where from < to

pub fn Span.size(self) -> Size { @to - @from }
pub fn Span.has(self, index: Int) -> Bool { @from <= index < @to }
pub fn Span.overlaps(self, other: Span) -> Bool { @from < other.to and other.from < @to }

pub fn middle_offset(job: Job, lanes: Span) -> Int {
  (job.lane_offset(lanes.from) + job.lane_offset(lanes.to - 1)) / 2
}

pub data Area { rows: Span, lanes: Span }

// `is_swept` says that the drum has been over it, whether or not that counted.
pub data Reading { condition: Condition, passes: Size, is_swept: Bool }

// Sums up an area by the worst that's in it, so that zooming out hides nothing.
pub fn worst_in(layer: Layer, area: Area) -> Reading {
  claim (result.condition is :done) == every row in layer.rows[area.rows.from..area.rows.to] {
    row[area.lanes.from..area.lanes.to].all(patch => patch.counted >= layer.job.target_passes)
  }

  claim every row in layer.rows[area.rows.from..area.rows.to] {
    row[area.lanes.from..area.lanes.to].all(patch => result.passes <= patch.counted)
  }

  var worst = Reading { condition: :done, passes: Size.largest(), is_swept: true }
  for row in layer.rows[area.rows.from..area.rows.to] {
    for patch in row[area.lanes.from..area.lanes.to] {
      worst.condition = worst.condition.or_worse(condition_of(patch, layer.job, layer.now))
      worst.passes = min(worst.passes, patch.counted)
      if patch.passes.is_empty() { worst.is_swept = false }
    }
  }

  worst
}

pub type Totals {
  patches: [Int; 5] = [0; 5],
  pub readonly worst_by_row: List<Condition> = [],
  // From the first row with a patch that has dried out to the last.
  pub readonly dried_rows: Span? = none,
}

pub fn Totals.new(layer: Layer) -> Totals {
  var totals = Totals {}
  for index, row in layer.rows {
    var worst = Condition.done
    for patch in row {
      condition = condition_of(patch, layer.job, layer.now)
      worst = worst.or_worse(condition)
      totals.patches[Int(condition)] += 1
      if condition is :dried {
        totals.dried_rows = Span { from: totals.dried_rows?.from else index, to: index + 1 }
      }
    }

    totals.worst_by_row.push(worst)
  }

  totals
}

pub fn Totals.square_meters(self, condition: Condition) -> F64 {
  F64(@patches[Int(condition)] * patch_length * patch_width) / 1_000_000.0
}

// This rounds down, so it's 100 only when every patch is done.
pub fn Totals.percent_done(self) -> Int { @patches[Int(Condition.done)] * 100 / @patches.sum() }
