// Draws the road as a strip. Its start is on the left, and its left edge is at the top.
import extra/tui { Frame, Run, Style }
import ./camera { Window }
import ./job { Width, patch_length, patch_width }
import ./layer { Layer }
import ./log_health { silence }
import ./rating { Condition, Reading, worst_in }
import ./span { Area, Span, middle_offset }
import ./styles
import ./track { Track }
import ./wording

// The columns that the offsets take, to the left of the map.
pub const gutter = 6

const columns_per_tick = 10

// What needs attention is also reversed or underlined, for a screen with no color.
table style_of(condition: Condition) -> Style {
  :done      => Style { color: :black, background: :green }
  :unwatered => Style { dim: true }
  :damp      => Style { color: :white, background: :blue }
  :dried     => Style { color: :white, background: :red, underline: true }
  :drying    => Style { color: :yellow, background: :black, reverse: true }
}

table symbol_of(condition: Condition) -> Str {
  :done      => "#"
  :unwatered => "·"
  :damp      => "~"
  :dried     => "-"
  :drying    => "!"
}

fn glyph(reading: Reading) -> Text {
  if reading.condition is :done or not reading.is_swept { return symbol_of(reading.condition) }
  wording.pass_symbol(reading.passes)
}

pub fn legend() -> List<Run> {
  runs = [Condition.unwatered, :damp, :drying, :dried, :done].flat_map(condition => [
    Run { text: symbol_of(condition), style: style_of(condition) },
    Run { text: " {condition.label} " },
  ])
  runs + [Run { text: " 1-9 passes  x not counted" }]
}

// Splits a span into pieces of this size. The last may be shorter.
fn pieces(whole: Span, size: Size) -> List<Span> {
  List.filled_by(whole.size().ceil_div(size), index => {
    Span { from: whole.from + index * size, to: min(whole.from + (index + 1) * size, whole.to) }
  })
}

pub data SectionMarks { breaks: List<Size>, selected: Span }

table section_symbol(has_break: Bool, is_selected: Bool) -> Str {
  true  | true  => "╪"
  true  | false => "│"
  false | true  => "═"
  false | false => " "
}

// Draws a ruler, a line for any sections, and the map. The suggested strip is marked to the left of
// the map and below it.
pub fn draw(
  edit frame: Frame,
  layer: Layer,
  window: Window,
  suggested: Area?,
  sections: SectionMarks?,
) {
  top = if sections is none { 1 } else { 2 }
  height = frame.rows - top - 1
  if height < 1 { return }
  lane_count = layer.job.lane_count()
  lines = pieces(Span { from: 0, to: lane_count }, lane_count.ceil_div(height))
  columns = pieces(window.rows, window.scale)

  for x, rows in columns {
    tick = "╷{rows.from} m"
    if rows.from % (columns_per_tick * window.scale) == 0
        and gutter + x + tick.char_count() <= frame.columns {
      frame.put(gutter + x, 0, tick, Style {})
    }

    if sections is some(marks) {
      symbol =
        section_symbol(marks.breaks.any(meter => rows.has(meter)), rows.overlaps(marks.selected))
      frame.put(gutter + x, 1, symbol, Style {})
    }
  }

  for y, lanes in lines {
    frame.put(0, top + y, offset_label(middle_offset(layer.job, lanes)), Style { dim: true })
    for x, rows in columns {
      run = cell(layer, Area { rows, lanes })
      frame.put(gutter + x, top + y, run.text, run.style)
    }
  }

  strip = suggested else return
  for y, lanes in lines {
    if lanes.overlaps(strip.lanes) { frame.put(gutter - 1, top + y, ">", styles.suggestion) }
  }

  for x, rows in columns {
    if rows.overlaps(strip.rows) {
      frame.put(gutter + x, top + lines.size, "^", styles.suggestion)
    }
  }
}

fn offset_label(offset: Int) -> Text {
  side = if offset < 0 { "L" } else if offset > 0 { "R" } else { " " }
  "{wording.meters(offset.abs())}{side}".pad_start(gutter - 1)
}

fn cell(layer: Layer, area: Area) -> Run {
  marker = Style { bold: true, reverse: true }
  if is_over(layer.roller, layer.job.drum_width_m, layer, area) {
    return Run { text: "R", style: marker }
  }

  if is_over(layer.truck, layer.job.spray_width_m, layer, area) {
    return Run { text: "W", style: Style { ..marker, color: :cyan } }
  }

  reading = worst_in(layer, area)
  Run { text: glyph(reading), style: style_of(reading.condition) }
}

// A machine whose log has gone silent isn't drawn, since it could be anywhere.
fn is_over(track: Track, bar_width: Width, layer: Layer, area: Area) -> Bool {
  // A cell can be wider than the bar, and then it shows a machine that's anywhere in it.
  reach = max(bar_width.units, area.lanes.size() * patch_width) / 2
  track.latest() is some(fix)
    and area.rows.has(fix.place.station.floor_div(patch_length))
    and (middle_offset(layer.job, area.lanes) - fix.place.offset).abs() <= reach
    and silence(track, layer.now) is none
}

// Draws the whole road on one line, so that trouble outside the window still shows. Any selected
// section is marked on a second line.
pub fn draw_overview(edit frame: Frame, rows: [Condition], selected: Span?) {
  length = " {rows.size} m"
  width = frame.columns - gutter - length.size
  frame.put(0, 0, " Road", Style { dim: true })
  for x in 0..width {
    from = x * rows.size / width
    to = max((x + 1) * rows.size / width, from + 1)
    condition = rows[from..to].max_by(row => row.urgency) else panic("a column has a row")
    frame.put(gutter + x, 0, symbol_of(condition), style_of(condition))
    if selected is some(section) {
      frame.put(
        gutter + x,
        1,
        section_symbol(has_break: false, is_selected: section.overlaps(Span { from, to })),
        Style {},
      )
    }
  }

  frame.put(gutter + width, 0, length, Style { dim: true })
}
