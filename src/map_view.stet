// Puts strip_map's drawings on a screen. The keys that move the map are here, since they need its
// width.
import extra/term_ui as ui
import ./app { App }
import ./job { patch_length }
import ./section
import ./strip_map { SectionMarks }

pub fn show(edit app: App) {
  ui.with_size((columns, _) => {
    if columns <= strip_map.gutter { return }
    row_count = app.layer.rows.size
    roller_row = (app.layer.roller.latest()?.place.station else 0) / patch_length
    window = app.camera.window(row_count, columns - strip_map.gutter, roller_row)
    ui.canvas(
      (edit frame) => strip_map.draw(
        edit frame,
        app.layer,
        window,
        app.section().next_strip?.area,
        section_marks(app),
      )
    )

    if ui.is_pressed(:left) { app.camera.scroll(window, -1) }
    if ui.is_pressed(:right) { app.camera.scroll(window, 1) }
    if ui.is_pressed(:char('+')) or ui.is_pressed(:char('=')) { app.camera.zoom_in() }
    if ui.is_pressed(:char('-')) { app.camera.zoom_out(window, row_count) }
    if ui.is_pressed(:char('f')) { app.camera.center = none }
    if ui.is_pressed(:char('g')) and app.section().next_strip?.area.rows is some(rows) {
      app.camera.center = rows.from + min(rows.size(), window.rows.size()) / 2
    }
  })
}

pub fn show_overview(app: App) {
  rows = app.sections.flat_map(section => section.totals.worst_by_row)
  ui.canvas(
    height: :fixed(if app.has_breaks() { 2 } else { 1 }),
    (edit frame) => strip_map.draw_overview(edit frame, rows, section_marks(app)?.selected),
  )
}

fn section_marks(app: App) -> SectionMarks? {
  if not app.has_breaks() { return none }
  SectionMarks {
    breaks: app.sections[1..].map(section => section.rows.from),
    selected: app.section().rows,
  }
}
