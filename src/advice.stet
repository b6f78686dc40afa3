// Chooses the next strip to roll.
import ./job { patch_width }
import ./layer { Layer }
import ./patch { Patch }
import ./rating { condition_of }
import ./span { Area, Span }

// `dries_at` is the drying limit of its most urgent patch.
pub data Strip { area: Area, dries_at: Moment }

// Returns when a patch has to be rolled by, or none if rolling it now would be no use.
fn deadline(patch: Patch, layer: Layer) -> Moment? {
  claim (result is not none)
    == (patch.counted < layer.job.target_passes
      and patch.spells.any(spell => layer.now <= spell.until))
  claim if result is some(until) {
    patch.spells.any(spell => spell.until == until)
      and patch.spells.all(spell => spell.until <= until)
  }

  if condition_of(patch, layer.job, layer.now) is :damp | :drying {
    patch.damp_until()
  } else {
    none
  }
}

// Returns a strip as wide as the drum, through the section's patch that will dry first. Of those,
// it's the one that takes in the most patches that need rolling.
pub fn next_strip(layer: Layer, section: Span) -> Strip? {
  require section.to <= layer.rows.size

  // If any of its patches needs rolling then there's a strip, and none dries before the strip does.
  claim every row in layer.rows[section.from..section.to] {
    every patch in row {
      if deadline(patch, layer) is some(until) { result is some(strip) and strip.dries_at <= until }
    }
  }

  // The strip holds a patch that needs rolling by that time.
  claim if result is some(strip) {
    any row in strip.area.rows.from..strip.area.rows.to {
      any lane in strip.area.lanes.from..strip.area.lanes.to {
        layer.rows[row].get(lane) is some(patch) and deadline(patch, layer) == strip.dries_at
      }
    }
  }

  // It's as many whole lanes as fit under the drum, and it's inside the section.
  claim if result?.area is some(area) {
    area.lanes.size() == min(layer.job.drum_width_m.units / 250, layer.job.lane_count())
      and area.lanes.to <= layer.job.lane_count()
      and section.from <= area.rows.from
      and area.rows.to <= section.to
  }

  urgent = try most_urgent(layer, section)
  lane_count = layer.rows[urgent.row].size
  width = min(layer.job.drum_width_m.units / patch_width, lane_count)
  leftmost = max(urgent.lane - width + 1, 0)
  rightmost = min(urgent.lane, lane_count - width)
  candidates = List.filled_by(rightmost - leftmost + 1, shift => {
    lanes = Span { from: leftmost + shift, to: leftmost + shift + width }
    run_through(layer, section, urgent.row, lanes)
  })

  area = candidates.max_by(candidate => count_to_roll(layer, candidate))
    else panic("some strip holds the patch")
  Strip { area, dries_at: urgent.dries_at }
}

data Urgent { row: Size, lane: Size, dries_at: Moment }

fn most_urgent(layer: Layer, section: Span) -> Urgent? {
  require section.to <= layer.rows.size

  claim if result is some(found) {
    section.has(found.row)
      and found.lane < layer.rows[found.row].size
      and deadline(layer.rows[found.row][found.lane], layer) == found.dries_at
  }

  claim every row in layer.rows[section.from..section.to] {
    every patch in row {
      if deadline(patch, layer) is some(until) { result is some(found) and found.dries_at <= until }
    }
  }

  var urgent: Urgent? = none
  for row in section.from..section.to {
    for lane, patch in layer.rows[row] {
      dries_at = deadline(patch, layer) else continue
      if urgent is some(best) and best.dries_at <= dries_at { continue }
      urgent = Urgent { row, lane, dries_at }
    }
  }

  urgent
}

// Extends these lanes both ways from a row, for as long as they have something to roll.
fn run_through(layer: Layer, section: Span, row: Size, lanes: Span) -> Area {
  require section.has(row)

  claim result.rows.has(row) and result.lanes == lanes
  claim section.from <= result.rows.from and result.rows.to <= section.to

  var from = row, to = row + 1
  while from > section.from and count_in_row(layer, from - 1, lanes) > 0 { from -= 1 }
  while to < section.to and count_in_row(layer, to, lanes) > 0 { to += 1 }
  Area { rows: Span { from, to }, lanes }
}

fn count_in_row(layer: Layer, row: Size, lanes: Span) -> Size {
  layer.rows[row][lanes.from..lanes.to].count(patch => deadline(patch, layer) is not none)
}

fn count_to_roll(layer: Layer, area: Area) -> Int {
  var count = 0
  for row in area.rows.from..area.rows.to { count += count_in_row(layer, row, area.lanes) }
  count
}
